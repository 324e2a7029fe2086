// The side that receives the range.

import bytes { Bytes }
import ./keys { Key }
import ./protocol { Ack, Batch, Message, Plan, Position, Problem, Route, Stamp }

pub type DestinationStage = receiving | owner | aborted

// What the destination saves for crash recovery. The position is that of the last message stored.
pub data DestinationRecord { plan: Plan, stage: DestinationStage, position: Position }
pub DestinationRecord is Bytes

// Make the batch durable, and then the record, or else both in one transaction. If that fails, it's
// safe to do it again.
pub data Update { batch: Batch, record: DestinationRecord }

pub table DropReason | why: Str {
  other_move         | "it belongs to another move"
  closed             | "the move is over"
  busy               | "an earlier update hasn't been reported as stored"
  too_early          | "an earlier message hasn't arrived"
  outside_range      | "it would change keys outside the range"
}

// What to do about a message. One that's dropped is sent again if it's still needed.
pub type Response = store(Update) | send(Ack) | drop(DropReason)

// The messages that were dropped only because their turn hadn't come. The two fields may be of
// different messages, since a batch that's sent again keeps its position and gets a new stamp.
data Missed {
  // Until this is stored, something that was dropped is still needed. It gives `wants_resend`.
  furthest: Position = Position { attempt: 0, number: 0 },
  // From this, the source can tell whether it has sent again since the drop. It gives `heard`.
  latest_stamp: Stamp? = none,
}

fn Missed.note(edit self, message: Message) {
  if message.position.is_after(@furthest) { @furthest = message.position }
  if message.stamp is some(stamp) { @latest_stamp = max(stamp, @latest_stamp else stamp) }
}

pub type Destination {
  // The last record that's known to be durable.
  pub readonly record: DestinationRecord,
  // The record of the update that's being stored, and its message's stamp.
  internal readonly storing: DestinationRecord? = none,
  storing_stamp: Stamp? = none,
  missed: Missed = Missed {},
}

pub fn Destination.start(take plan: Plan) -> Destination {
  position = Position { attempt: 0, number: 0 }
  Destination { record: DestinationRecord { plan, stage: :receiving, position } }
}

// Carries on after a crash, from the last record that reached the disk. If none did, use `start`.
pub fn Destination.recover(take record: DestinationRecord) -> Destination { Destination { record } }

// Says what to do with a read or a write.
pub fn Destination.route(self, key: [u8]) -> Route {
  claim (result is :outside) == not @record.plan.range.has(key)
  claim if result is not :outside {
    (result is :serve) == (@record.stage is :owner)
      and (result is :hold) == (@record.stage is not :owner and @storing?.stage is some(:owner))
  }

  if not @record.plan.range.has(key) { return :outside }
  if @record.stage is :owner { return :serve }
  if @storing is some(record) and record.stage is :owner { :hold } else { :redirect }
}

pub fn Destination.receive(edit self, take message: Message) -> Response {
  // Nothing outside the range is ever written or deleted.
  claim every key: Key {
    if result is :store(update) and update.batch.touches(key) { @record.plan.range.has(key) }
  }

  // Another move's message is neither stored nor acknowledged, and no other is mistaken for one.
  claim (result is :drop(:other_move)) == ((old message).plan != @record.plan)

  // A probe only asks.
  claim if (old message).is_probe() { result is not :store(_) }

  // A message that isn't stored changes nothing, except that one that's still needed is noted.
  claim if result is :drop(:busy | :too_early) {
    identical(self, Destination { ..old self, missed: @missed })
  } else {
    result is :store(_) or identical(self, old self)
  }

  if message.plan != @record.plan { return :drop(:other_move) }
  if message.is_probe() { return @answer_probe(message) }
  if not message.position.is_after(@record.position) { return :send(@ack()) }
  if @drop_reason(message) is some(reason) {
    if reason is :busy | :too_early { @missed.note(message) }
    return :drop(reason)
  }

  (stage, batch) = match take message.content {
    :batch(batch) => (DestinationStage.receiving, batch)
    :hand_over => (DestinationStage.owner, Batch {})
    :abort => (DestinationStage.aborted, Batch { erase: @record.plan.range })
  }

  record = DestinationRecord { ..@record, stage, position: message.position }
  @storing = record
  @storing_stamp = message.stamp
  :store(Update { batch, record })
}

// An answer with `heard` has the source send again whatever isn't stored. That would include a
// batch that's still being stored, so no such answer is given during an update.
fn Destination.answer_probe(edit self, probe: Message) -> Response {
  if @storing is none { return :send(Ack { ..@ack(), heard: probe.stamp }) }

  // The update's own acknowledgment will follow, and if that's lost, so will another probe.
  if not probe.position.is_after(@record.position) { return :send(@ack()) }

  // Nothing of the probe's attempt is stored yet, so there's no acknowledgment to repeat. `stored`
  // will say that it was heard.
  @missed.note(probe)
  :drop(:busy)
}

// Why a message that's new to this side can't be stored now.
fn Destination.drop_reason(self, message: Message) -> DropReason? {
  if @record.stage is not :receiving { return :closed }
  if @storing is not none { return :busy }
  if not message.position.comes_right_after(@record.position) { return :too_early }
  if message.content is :batch(batch) and not batch.stays_within(@record.plan.range) {
    return :outside_range
  }

  none
}

// Reports that the update from `receive` is durable, and returns the acknowledgment to send.
pub fn Destination.stored(edit self) -> Ack fails Problem {
  claim fails == (old @storing is none)
  claim if fails { identical(self, old self) }

  @record = @storing.take() else fail :not_asked
  Ack { ..@ack(), heard: @missed.latest_stamp, stored: @storing_stamp.take() }
}

fn Destination.ack(self) -> Ack {
  position = @record.position
  Ack { move_id: @record.plan.id, position, wants_resend: @missed.furthest.is_after(position) }
}
