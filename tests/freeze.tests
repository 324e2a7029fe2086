// Freezes that turn out to have more to copy than the remainder said. The clock never moves here.

import shardmove { Amount, Budget, Key, Settings, Source, Step, Ticket, Value }
import /demo/store { Store }
import ./helpers/link { instant_link }
import ./helpers/whole_move { Move, full_plan, new_peer, start }

const budget = Budget { keys: 100, bytes: 1000, time: 1h }

fn value_of(size: Size) -> Value { List.filled(size, u8(7)) }

// Returns a move whose first pass has copied these keys, each with a value of that size.
fn scanned_move(keys: [Str], size: Size, settings: Settings = Settings {}) -> Move {
  var source_data = Store()
  for key in keys { source_data.set(key.bytes, value_of(size)) }
  var move = Move {
    source: Source.start(full_plan, budget, settings),
    source_data,
    link: instant_link,
    peer: new_peer(store_time: 0s),
  }

  while move.peer.store.rows_in(full_plan.range).size < keys.size { _ = move.step() }
  move
}

fn Move.step(edit self) -> Step {
  step = @source.next(start)
  expect step is not :wait(_)
  @follow(step)
  step
}

fn Move.report(edit self, take keys: List<Key>) { @follow(:read(keys)) }

// Begins a freeze, and returns the keys that it asks for first.
fn Move.freeze(edit self) -> List<Key> {
  expect not @source.is_frozen()
  :read(keys) = @source.next(start) else panic("nothing was read")
  expect @source.is_frozen()
  keys
}

fn Move.ticket(edit self, key: Str, size: Size) -> Ticket {
  :serve(ticket) = @source.begin_write(key, size, start) else panic("the write wasn't served")
  ticket
}

fn Move.write(edit self, key: Str, size: Size) { expect @try_write(key.bytes, value_of(size)) }

// A deletion that times out, and leaves the value in place.
fn Move.fail_to_delete(edit self, key: Str) { @source.end_write(@ticket(key, 0)) }

// The freeze that's on has to be the one that leads to the handover.
fn Move.expect_handover(edit self) {
  while @source.stage() is :copying {
    expect @source.is_frozen() and @source.begin_write("z", 1, start) == :hold
    _ = @step()
  }

  while @step() is not :done {}
  @expect_moved()
  expect @tally.copies == 0 and @tally.probes == 0
}

test "a freeze that reads 5 MB under a budget of 1,000 bytes is given up, and another follows" {
  keys: List<Str> = ["k0", "k1", "k2", "k3", "k4"]
  var move = scanned_move(keys, 1_000_000)
  for key in keys { move.fail_to_delete(key) }
  expect move.source.remainder() == Amount { keys: 5, bytes: 10 }

  move.report(move.freeze())
  expect not move.source.is_frozen()
  move.write("z", 1)
  :send(message) = move.step() else panic("nothing was sent")
  expect message.content is :batch(batch) and batch.changes.size == 5

  move.report(move.freeze())
  move.expect_handover()
  expect move.peer.store.rows_in(full_plan.range).size == 6
}

test "a freeze that reads exactly its budget leads to the handover" {
  var move = scanned_move(["k0"], 998)
  move.fail_to_delete("k0")
  move.report(move.freeze())
  move.expect_handover()
}

test "one that reads a byte more is given up, and counts toward `freezes_expire`" {
  var move = scanned_move(["k0"], 999, Settings { patience: 1 })
  move.fail_to_delete("k0")
  keys = move.freeze()
  expect move.source.trend() == :converging
  move.report(keys)
  expect not move.source.is_frozen() and move.source.trend() == :freezes_expire
}

test "a key that's read twice in a freeze counts once" {
  var move = scanned_move(["k"], 5)
  move.write("k", 1)
  ticket = move.ticket("k", 600)
  expect move.source.remainder().bytes == 603

  keys = move.freeze()
  move.source_data.set("k".bytes, value_of(600))
  move.report(keys)
  move.source.end_write(ticket)
  expect move.step() is :send(_)
  expect move.step() == :read(keys)
  move.expect_handover()
}

test "what a freeze reads is held against the budget that it began under, and no other" {
  size = each(998, 999)
  var move = scanned_move(["k0"], size, Settings { patience: 1 })
  move.fail_to_delete("k0")
  keys = move.freeze()
  move.source.set_budget(Budget { ..budget, bytes: each(2, 1_000_000) })
  move.report(keys)
  expect move.source.is_frozen() == (size == 998) and move.source.trend() == :converging
}

test "the rest of the pass is copied while writes are served, and the next freeze starts from 0" {
  var move = scanned_move(["a", "b", "c"], 600, Settings { batch_keys: 1 })
  for key in ["a", "b", "c"] { move.fail_to_delete(key) }
  for is_frozen in [true, false, false] {
    expect move.step() is :read(_) and move.source.is_frozen() == is_frozen
    expect move.step() is :send(_)
  }

  move.write("z", 999)
  move.report(move.freeze())
  move.expect_handover()
}

type Name = a | b | c | d
type ValueSize = Int where 0 <= it <= 1200
type BatchKeys = Int where 1 <= it <= 4

// A write that has been served. It may take effect at any time before it ends, or never.
data Pending { name: Name, size: ValueSize, deletes: Bool, lands_at: Turn?, ends_at: Turn }
type Turn = Int where 0 <= it <= 8
type Writes = List<Pending> where it.size <= 5

fn Move.advance(edit self, write: Pending, ticket: Ticket, turn: Int) {
  if turn <= write.ends_at and write.lands_at == turn {
    @source_data.set(write.name.name.bytes, if write.deletes { none } else { value_of(write.size) })
  }

  if turn == write.ends_at { @source.end_write(ticket) }
}

test "a freeze goes on exactly as long as all that it has read fits its budget" (
  stored_size: ValueSize,
  batch_keys: BatchKeys,
  writes: Writes,
) {
  var move = scanned_move(["a", "b", "c"], stored_size, Settings { batch_keys })
  tickets =
    writes.map(write => move.ticket(write.name.name, if write.deletes { 0 } else { write.size }))

  var read_sizes = Map<Key, Int>()
  for turn in 0..60 {
    for i, write in writes { move.advance(write, tickets[i], turn) }
    if not move.source.is_frozen() { read_sizes.clear() }

    step = move.source.next(start)
    was_frozen = move.source.is_frozen()
    move.follow(step)
    if was_frozen and step is :read(keys) {
      for key in keys {
        size = key.size + (move.source_data.get(key)?.size else 0)
        read_sizes[key] = max(size, read_sizes.get(key) else 0)
      }

      expect move.source.is_frozen() == (read_sizes.values().sum() <= budget.bytes)
    }
  }

  move.expect_moved()
  expect move.tally.copies == 0 and move.tally.probes == 0
}
