// The source's messages that haven't been acknowledged. If no acknowledgment comes for a while, or
// one asks for it, all of them are sent again, oldest first.

import ./protocol { Ack, Content, Message, Plan, Position, Problem }

pub type Outbox {
  // The position of the newest message, whether or not it's still here.
  pub readonly last: Position,
  pub readonly messages: List<Message> = [],
  resend_after: Duration,
  // How many of the messages have gone out in this round.
  sent: Size = 0,
  resend_at: MonotonicTime = MonotonicTime.distant_past(),
}
  claim @sent <= @messages.size <= @last.number
  claim every i, message in @messages {
    message.position.attempt == @last.attempt and message.position.number == @acknowledged() + 1 + i
  }

// The first message will come right after `last`.
pub fn Outbox.new(last: Position, resend_after: Duration) -> Outbox {
  Outbox { last, resend_after }
}

// The number of the last message that was acknowledged.
pub fn Outbox.acknowledged(self) -> Int { @last.number - @messages.size }

pub fn Outbox.push(edit self, take plan: Plan, take content: Content) {
  @last.number += 1
  @messages.push(Message { plan, position: @last, content })
}

// Returns a message that should be sent now, if there is one.
pub fn Outbox.next(edit self, now: MonotonicTime) -> Message? {
  claim if result is some(message) { @messages.has(message) }

  if @sent == @messages.size and now >= @resend_at { @sent = 0 }
  message = try @messages.get(@sent)
  @sent += 1
  @resend_at = now + @resend_after
  message
}

// When `next` will have something to send again.
pub fn Outbox.wake_at(self) -> MonotonicTime? {
  if @messages.is_empty() { none } else { @resend_at }
}

pub fn Outbox.acknowledge(edit self, ack: Ack, now: MonotonicTime) fails Problem {
  position = ack.position

  // A destination can only be ahead if this source has lost its record, or the id was used twice.
  if position.is_after(@last) { fail :never_sent }
  if position.attempt != @last.attempt or position.number <= @acknowledged() { return }

  count = position.number - @acknowledged()
  @messages.remove_range(0, count)

  // Only an acknowledgment that's news gets this far, so repeats can't set off a flood.
  @sent = if ack.wants_resend { 0 } else { max(@sent - count, 0) }

  // The destination is keeping up, so the rest get a full wait from now.
  @resend_at = now + @resend_after
}
