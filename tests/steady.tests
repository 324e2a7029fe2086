// Moves in which nothing goes wrong, and the writers never let up. These have to end, and soon.

import shardmove { Settings, Source, Value }
import /demo/store { Store }
import ./helpers/clients { key_of }
import ./helpers/link { instant_link }
import ./helpers/whole_move { Move, full_plan, new_peer, usual_budget }

// Begins to move the rows with these numbers, to a destination that doesn't queue messages.
fn move_of_rows(first: Int, end: Int, settings: Settings = Settings {}) -> Move {
  var source_data = Store()
  for number in first..end { source_data.set(key_of(number), "old".bytes) }
  Move {
    source: Source.start(full_plan, usual_budget, settings),
    source_data,
    link: instant_link,
    peer: new_peer(store_time: 0s, queues_messages: false),
  }
}

// Takes one step, which lasts a millisecond.
fn Move.tick(edit self) {
  step = @source.next(@now)
  @follow(step)
  @now += 1ms
}

test "a move ends while rows keep being added after the last one" {
  var move = move_of_rows(0, 10)
  for number in 10..1000 {
    move.tick()
    _ = move.try_write(key_of(number), "new".bytes)
  }

  move.expect_moved()
}

test "200 batches that take 5 ms each to store are moved within 2 s" {
  var move = move_of_rows(0, 2000, Settings { batch_keys: 10 })
  move.peer.store_time = 5ms
  for _ in 0..2000 { move.tick() }
  move.expect_moved()
}

// Where the writes land. A queue adds rows at one end, and deletes them at the other.
type Pattern = upward | downward | queue | scattered | one_key

// The row and the value of the write that follows this many others.
fn Pattern.write(self, count: Int, rows: Int) -> (Int, Value?) {
  match self {
    :upward => (first_row + rows + count, "new".bytes)
    :downward => (first_row - 1 - count, "new".bytes)
    :queue if count % 2 == 0 => (first_row + rows + count / 2, "new".bytes)
    :queue => (first_row + count / 2, none)
    :scattered => (first_row + count * 7919 % 1000, "new".bytes)
    :one_key => (first_row + rows, "{count}".bytes)
  }
}

const first_row = 10_000

type RowCount = Int where 0 <= it <= 200
type WritesPerStep = Int where 0 <= it <= 3
type BatchKeys = Int where 12 <= it <= 300

// A batch takes two steps, so it holds at least twice as many keys as are written meanwhile.
test "a move ends wherever the writes land, if it copies faster than they come" (
  pattern: Pattern,
  rows: RowCount,
  rate: WritesPerStep,
  batch_keys: BatchKeys,
) {
  var move = move_of_rows(first_row, first_row + rows, Settings { batch_keys })
  for step in 0..200 {
    move.tick()
    for i in 0..rate {
      (number, value) = pattern.write(step * rate + i, rows)
      _ = move.try_write(key_of(number), value)
    }
  }

  move.expect_moved()
}
