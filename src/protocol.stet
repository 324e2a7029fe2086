// What the two sides say to each other. The source sends numbered messages, and the destination
// stores them strictly in order and acknowledges how far it has got. So the network may lose, delay
// or repeat anything.

import bytes { Bytes }
import ./keys { Key, Range, Value }

// Which move this is. Both sides are given the same plan, and no other move may use its id.
pub data Plan { id: Int, range: Range }
pub Plan is Bytes

pub type Count = Int where it >= 0

// A message's place in a move. Attempts and the messages in each are numbered from 1. A new attempt
// supersedes all that came before it.
pub data Position { attempt: Count, number: Count }

pub fn Position.is_after(self, other: Position) -> Bool {
  @attempt > other.attempt or (@attempt == other.attempt and @number > other.number)
}

pub fn Position.comes_right_after(self, other: Position) -> Bool {
  if @attempt == other.attempt {
    @number - 1 == other.number
  } else {
    @attempt > other.attempt and @number == 1
  }
}

// The position before the first message of the next attempt.
pub fn Position.next_attempt(self) -> Position { Position { attempt: @attempt + 1, number: 0 } }

// A key's new value, or none if it has been deleted.
pub data Change { key: Key, value: Value? }

internal fn Change.size(self) -> Count { @key.size + (@value?.size else 0) }

// To apply a batch, delete every key in `erase`, and then make the changes.
pub data Batch { erase: Range? = none, changes: List<Change> = [] }

pub fn Batch.stays_within(self, range: Range) -> Bool {
  claim every key: Key {
    if result and @touches(key) { range.has(key) }
  }

  if @erase is some(erased) and not range.encloses(erased) { return false }
  @changes.all(change => range.has(change.key))
}

// Whether applying the batch may write or delete this key.
pub spec fn Batch.touches(self, key: Key) -> Bool {
  (@erase is some(erased) and erased.has(key)) or any change in @changes { change.key == key }
}

// Whether applying the batch leaves this value under the key, whatever was there before.
pub spec fn Batch.sets(self, key: Key, value: Value?) -> Bool {
  @touches(key)
    and (every change in @changes { change.key != key or change.value == value })
    and (value is none or any change in @changes { change.key == key })
}

pub type Content = batch(Batch) | hand_over | abort

// The bytes of its keys and values.
pub fn Content.data_size(self) -> Count {
  :batch(batch) = self else return 0
  batch.changes.sum(change => change.size())
}

// Tells one sending of a batch or a probe from another. Whatever is sent later has a greater stamp.
pub data Stamp { attempt: Count, serial: Count }
pub Stamp is Ordered

// From the source to the destination. The handover and the abort have no stamp.
pub data Message { plan: Plan, position: Position, content: Content, stamp: Stamp? = none }
pub Message is Bytes

// A probe asks what has arrived. It's an empty batch with the number 0, so it's never stored.
pub fn Message.is_probe(self) -> Bool { @position.number == 0 }

// From the destination to the source: everything up to this position is durably stored.
pub data Ack {
  move_id: Int,
  position: Position,
  // Whether it has had to drop a later message. By itself this has nothing sent again. It says why
  // a batch is missing, since a drop calls for fewer batches at once, and a loss for a longer wait.
  wants_resend: Bool = false,
  // A message with this stamp has arrived, and nothing is being stored. So any other batch that
  // went out by then was dropped, lost or overtaken, and the source sends it again.
  heard: Stamp? = none,
  // The stamp of the message whose update has just been stored.
  stored: Stamp? = none,
}

pub Ack is Bytes

// What to do with a request. `hold` means ask again later, `redirect` that it belongs to the other
// side, and `outside` that its key isn't in the range.
pub type Route = serve | hold | redirect | outside

// A call that was refused, and changed nothing.
pub table Problem  | why: Str {
  not_asked        | "this wasn't asked for, or has already been reported"
  never_sent       | "the destination acknowledged a message that this source never sent"
  wrong_rows       | "a scan has to return ascending keys from its range, and one if there are more"
  wrong_count      | "a read has to return one answer for each key"
  unknown_ticket   | "this write wasn't begun here, or has already ended"
  ownership_passed | "the move can't be aborted, since ownership has passed"
}

pub Problem is Shown {
  fn text(self) -> Text { @why }
}
