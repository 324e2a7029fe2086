// The source's batches that haven't been acknowledged.
//
// A silence may only mean that a batch is large or the link is slow, and then copies would hold up
// all that follows them. So after a wait the source sends a small probe, which queues behind the
// batches. They're only sent again once an acknowledgment shows that the oldest is missing.
//
// Even probes can fill a link that's slow enough. So each one doubles the wait, and it's only short
// again once the link has proved to be quick.

import ./pacer { Pacer }
import ./protocol { Ack, Batch, Count, Message, Plan, Position, Problem, Stamp }
import ./settings { Interval }

// The longest wait, as a multiple of `resend_after`. A link that takes up to 30 of those for a
// window then clears the probes over twice as fast as they come.
const max_backoff = 64

pub type Outbox {
  // The position of the newest message, whether or not it's still here.
  pub readonly last: Position,
  pub readonly messages: List<Message> = [],
  resend_after: Interval,
  // The stamps of the messages that have gone out in this round, which are the oldest.
  on_the_way: List<Stamp> = [],
  serial: Count = 0,
  pacer: Pacer = Pacer(),
  // When each message first went out, for those that have.
  pub readonly first_sent: List<MonotonicTime> = [],
  // When the oldest message last went out, was asked about or became the oldest. Newer ones don't
  // move this.
  quiet_since: MonotonicTime = MonotonicTime.distant_past(),
  // Since when the destination has owed an answer, and acknowledged nothing new. Sending again
  // doesn't move this.
  pub readonly silent_since: MonotonicTime? = none,
  // How many times `resend_after` to wait for a batch, unless they're flowing.
  backoff: Int = 1,
  // The least that `backoff` shrinks to. It's raised on a link where probes overtake batches.
  least_backoff: Int = 1,
  // The stamp of the oldest batch, if a probe has shown it to be missing.
  presumed_lost: Stamp? = none,
  // Whether acknowledgments are following each other within `resend_after`. It ends when the outbox
  // is empty, since the next one then needs a whole round trip.
  is_flowing: Bool = false,
  // The newest message that has sat through a silence. Up to there, quick acknowledgments prove
  // nothing, since they may be a burst, or answer an earlier copy.
  delayed_through: Int = 0,
  // Whether the last acknowledgment that proved anything took longer than `resend_after`.
  was_slow: Bool = false,
}
  claim @on_the_way.size <= @first_sent.size <= @messages.size <= @last.number
  claim (@silent_since is none) == @first_sent.is_empty()
  claim if @silent_since is some(since) and @first_sent.first() is some(time) { time <= since }
  claim 1 <= @least_backoff <= @backoff <= max_backoff
  claim every message in @messages { message.content is :batch(_) }
  claim every i, message in @messages {
    message.position.attempt == @last.attempt and message.position.number == @acknowledged() + 1 + i
  }

// The first message will come right after `last`.
pub fn Outbox.new(last: Position, resend_after: Interval) -> Outbox {
  Outbox { last, resend_after }
}

// The number of the last message that was acknowledged.
pub fn Outbox.acknowledged(self) -> Int { @last.number - @messages.size }

// Whether a batch is having to wait its turn. Any more that were read now would only go stale.
pub fn Outbox.is_backed_up(self) -> Bool { @pacer.limit is some(limit) and @messages.size > limit }

pub fn Outbox.push(edit self, take plan: Plan, take batch: Batch) {
  @last.number += 1
  @messages.push(Message { plan, position: @last, content: :batch(batch) })
}

// Returns a message that should be sent now, if there is one.
pub fn Outbox.next(edit self, now: MonotonicTime) -> Message? {
  claim if result is some(message) {
    (message.is_probe() and message == @probe(message.stamp))
      or any kept in @messages { message == Message { ..kept, stamp: message.stamp } }
  }

  if not @on_the_way.is_empty() and @wake_at() is some(time) and now >= time {
    @quiet_since = now
    @backoff = min(@wait_factor() * 2, max_backoff)
    @is_flowing = false
    @delayed_through = @last.number
    return @probe(@new_stamp())
  }

  sent = @on_the_way.size
  if sent == @messages.size or not @pacer.allows(sent) { return none }
  if sent == @first_sent.size { @first_sent.push(now) }
  if sent == 0 { @quiet_since = now }
  @silent_since = @silent_since else now

  stamp = @new_stamp()
  @on_the_way.push(stamp)
  Message { ..@messages[sent], stamp }
}

fn Outbox.probe(self, stamp: Stamp?) -> Message {
  require not @messages.is_empty()

  position = Position { attempt: @last.attempt, number: 0 }
  Message { plan: @messages[0].plan, position, content: :batch(Batch {}), stamp }
}

fn Outbox.new_stamp(edit self) -> Stamp {
  @serial += 1
  Stamp { attempt: @last.attempt, serial: @serial }
}

// When `next` will have a probe to send.
pub fn Outbox.wake_at(self) -> MonotonicTime? {
  claim (result is none) == @messages.is_empty()
  claim if result is some(time) {
    @quiet_since + @resend_after <= time <= @quiet_since + @resend_after * 64
  }

  if @messages.is_empty() { none } else { @quiet_since + @resend_after * @wait_factor() }
}

fn Outbox.wait_factor(self) -> Int {
  if @is_flowing { @least_backoff } else { @backoff }
}

// The bytes of keys and values in the messages that `ack` would be the first to cover, or none if
// there are no such messages.
pub fn Outbox.size_covered_by(self, ack: Ack) -> Count? {
  count = ack.position.number - @acknowledged()
  if ack.position.attempt != @last.attempt or not (1 <= count <= @messages.size) { return none }
  @messages[..count].sum(message => message.content.data_size())
}

pub fn Outbox.acknowledge(edit self, ack: Ack, now: MonotonicTime) fails Problem {
  position = ack.position

  // A destination can only be ahead if this source has lost its record, or the id was used twice.
  if position.is_after(@last) { fail :never_sent }
  is_news = position.attempt == @last.attempt and position.number > @acknowledged()
  if is_news {
    @remove_through(position.number, now)
    @judge_loss(ack.stored)
  }

  missing = @missing_stamp(ack) else return
  if is_news and ack.wants_resend {
    have_all_arrived = ack.heard is some(heard) and @on_the_way.all(stamp => stamp <= heard)
    @pacer.note_drop(@on_the_way.size + 1, have_all_arrived, now)
  } else {
    @presume_lost(missing)
  }

  // The destination takes nothing out of turn, so the rest have to follow the oldest again. Their
  // new stamps keep any other report about this round from setting off another.
  @on_the_way.clear()
}

// The stamp of the oldest batch, if `ack` shows that a later message has arrived in its place.
fn Outbox.missing_stamp(self, ack: Ack) -> Stamp? {
  oldest = try @on_the_way.first()
  if ack.heard is some(heard) and heard >= oldest { oldest } else { none }
}

// The destination is answering, so the probes before this no longer count. But the batch may only
// have been overtaken, so each copy of it waits twice as long as the last.
fn Outbox.presume_lost(edit self, stamp: Stamp) {
  @pacer.note_loss()
  @presumed_lost = stamp
  @least_backoff = min(@least_backoff * 2, max_backoff)
  @backoff = @least_backoff
}

// If a batch that was presumed lost turns up after all, the wait stays long enough for the next.
fn Outbox.judge_loss(edit self, stored: Stamp?) {
  lost = @presumed_lost.take() else return
  if stored is some(stamp) and stamp <= lost { return }
  @least_backoff = 1
  @backoff = 1
}

fn Outbox.remove_through(edit self, number: Int, now: MonotonicTime) {
  proved require @acknowledged() < number <= @last.number

  count = number - @acknowledged()
  @messages.remove_range(0, count)
  @on_the_way.remove_range(0, min(count, @on_the_way.size))

  went_out_at = @first_sent.get(count - 1)
  @first_sent.remove_range(0, min(count, @first_sent.size))

  // Tasks may report their times out of order, and no answer is owed before its message went out.
  @silent_since = @first_sent.first().map(time => max(time, now))
  if went_out_at is some(time) { @pacer.note_acknowledged(time, now) }
  @judge_link(number, went_out_at, now)

  // The destination is keeping up, so the rest get a full wait from now.
  @quiet_since = now
}

// Learns what it can from the acknowledgment of a message. That may answer any copy of it, so the
// round trip is timed from the first.
fn Outbox.judge_link(edit self, number: Int, first_sent: MonotonicTime?, now: MonotonicTime) {
  if now - @quiet_since > @resend_after {
    @delayed_through = @last.number
    @was_slow = true
  } else if number > @delayed_through and first_sent is some(time) {
    // One quick round trip after a slow one may only be the short batch at the end of a pass.
    is_slow = now - time > @resend_after
    if not is_slow and not @was_slow { @backoff = @least_backoff }
    @was_slow = is_slow
  }

  @is_flowing = number > @delayed_through and not @messages.is_empty()
}
