// The handover or the abort, from when the source decides on it until the destination confirms it.
//
// Unlike a batch, it's small and someone is waiting on it. So it needs no stamp and no probe, and
// is simply repeated every `resend_after`.

import ./protocol { Ack, Content, Message, Plan, Position, Problem }
import ./settings { Interval }

pub type Announcement {
  pub readonly message: Message,
  resend_after: Interval,
  sent_at: MonotonicTime? = none,
}

// Its message comes right after `last`.
pub fn Announcement.new(
  take plan: Plan,
  take content: Content,
  last: Position,
  resend_after: Interval,
) -> Announcement {
  position = Position { ..last, number: last.number + 1 }
  Announcement { message: Message { plan, position, content }, resend_after }
}

// Returns the message, if it should be sent now.
pub fn Announcement.next(edit self, now: MonotonicTime) -> Message? {
  claim result is none or result == @message

  // A source that waits for the confirmation always has a time to wake at.
  claim @repeat_at() is not none

  if @repeat_at() is some(time) and now < time { return none }
  @sent_at = now
  @message
}

// When it's due again, if it has been sent.
pub fn Announcement.repeat_at(self) -> MonotonicTime? {
  claim if @sent_at is some(time) { result == time + @resend_after } else { result is none }

  (try @sent_at) + @resend_after
}

pub fn Announcement.is_confirmed_by(self, ack: Ack) -> Bool fails Problem {
  if ack.position.is_after(@message.position) { fail :never_sent }
  ack.position == @message.position
}
