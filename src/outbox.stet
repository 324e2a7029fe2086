// The source's batches that haven't been acknowledged.
//
// A late acknowledgment may only mean that a batch is large or the link is slow, and then copies
// would hold up all that follows them. So after a wait the source sends a small probe, which queues
// behind the batches. They're only sent again once an acknowledgment shows that the oldest is
// missing.

import ./pacer { Pacer }
import ./probe_timer { ProbeTimer }
import ./protocol { Ack, Batch, Count, Message, Plan, Position, Problem, Stamp }
import ./settings { Interval }
import ./silence { Silence }

pub type Outbox {
  // The position of the newest message, whether or not it's still here.
  pub readonly last: Position,
  pub readonly messages: List<Message> = [],
  // The stamps of the messages that have gone out in this round, which are the oldest.
  on_the_way: List<Stamp> = [],
  serial: Count = 0,
  pacer: Pacer = Pacer(),
  timer: ProbeTimer,
  pub readonly silence: Silence = Silence(),
}
  claim @on_the_way.size <= @silence.first_sent.size <= @messages.size <= @last.number
  claim every message in @messages { message.content is :batch(_) }
  claim every i, message in @messages {
    message.position.attempt == @last.attempt and message.position.number == @acknowledged() + 1 + i
  }

// The first message will come right after `last`.
pub fn Outbox.new(last: Position, resend_after: Interval) -> Outbox {
  Outbox { last, timer: ProbeTimer(resend_after) }
}

// The number of the last message that was acknowledged.
pub fn Outbox.acknowledged(self) -> Int { @last.number - @messages.size }

// Whether a batch is having to wait its turn. Any more that were read now would only go stale.
pub fn Outbox.is_backed_up(self) -> Bool {
  @pacer.max_batches is some(most) and @messages.size > most
}

pub fn Outbox.push(edit self, take plan: Plan, take batch: Batch) {
  @last.number += 1
  @messages.push(Message { plan, position: @last, content: :batch(batch) })
}

// Returns a message that should be sent now, if there is one.
pub fn Outbox.next(edit self, now: MonotonicTime) -> Message? {
  claim if result is some(message) {
    (message.is_probe() and message == @probe(message.stamp))
      or any kept in @messages { message == Message { ..kept, stamp: message.stamp } }
  }

  if not @on_the_way.is_empty() and now >= @timer.ends_at() {
    @timer.note_probe(@last.number, now)
    return @probe(@new_stamp())
  }

  sent = @on_the_way.size
  if sent == @messages.size or not @pacer.allows(sent) { return none }
  if sent == @silence.first_sent.size { @silence.note_first_copy(now) }
  if sent == 0 { @timer.start(now) }

  stamp = @new_stamp()
  @on_the_way.push(stamp)
  Message { ..@messages[sent], stamp }
}

fn Outbox.probe(self, stamp: Stamp?) -> Message {
  require not @messages.is_empty()

  position = Position { attempt: @last.attempt, number: 0 }
  Message { plan: @messages[0].plan, position, content: :batch(Batch {}), stamp }
}

fn Outbox.new_stamp(edit self) -> Stamp {
  @serial += 1
  Stamp { attempt: @last.attempt, serial: @serial }
}

// When `next` will have a probe to send.
pub fn Outbox.probe_at(self) -> MonotonicTime? {
  claim if @messages.is_empty() { result is none } else { result == @timer.ends_at() }

  if @messages.is_empty() { none } else { @timer.ends_at() }
}

// The bytes of keys and values in the messages that `ack` would be the first to cover, or none if
// there are no such messages.
pub fn Outbox.size_covered_by(self, ack: Ack) -> Count? {
  count = ack.position.number - @acknowledged()
  if ack.position.attempt != @last.attempt or not (1 <= count <= @messages.size) { return none }
  @messages[..count].sum(message => message.content.data_size())
}

pub fn Outbox.acknowledge(edit self, ack: Ack, now: MonotonicTime) fails Problem {
  position = ack.position

  // A destination can only be ahead if this source has lost its record, or the id was used twice.
  if position.is_after(@last) { fail :never_sent }
  is_news = position.attempt == @last.attempt and position.number > @acknowledged()
  if is_news { @remove_covered_by(ack, now) }

  // Only `heard` shows that a batch is missing. `wants_resend` tells a drop from a loss.
  missing = @missing_stamp(ack) else return
  if is_news and ack.wants_resend {
    have_all_arrived = ack.heard is some(heard) and @on_the_way.all(stamp => stamp <= heard)
    @pacer.note_drop(@on_the_way.size + 1, have_all_arrived, now)
  } else {
    @pacer.note_loss()
    @timer.presume_lost(missing)
  }

  // The destination takes nothing out of turn, so the rest have to follow the oldest again. Their
  // new stamps keep any other report about this round from setting off another.
  @on_the_way.clear()
}

// The stamp of the oldest batch, if `ack` shows that a later message has arrived in its place.
fn Outbox.missing_stamp(self, ack: Ack) -> Stamp? {
  oldest = try @on_the_way.first()
  if ack.heard is some(heard) and heard >= oldest { oldest } else { none }
}

fn Outbox.remove_covered_by(edit self, ack: Ack, now: MonotonicTime) {
  proved require @acknowledged() < ack.position.number <= @last.number

  count = ack.position.number - @acknowledged()
  @messages.remove_range(0, count)
  @on_the_way.remove_range(0, min(count, @on_the_way.size))

  went_out_at = @silence.first_sent.get(count - 1)
  @silence.note_acknowledged(count, now)
  if went_out_at is some(time) { @pacer.note_acknowledged(time, now) }
  @timer.note_acknowledged(ack, went_out_at, @last.number, now)
}
