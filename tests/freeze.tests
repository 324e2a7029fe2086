// Freezes that turn out to have more to copy than the remainder said. The clock never moves here.

import shardmove {
  Amount, Budget, Destination, Key, Plan, Range, Settings, Source, Step, Ticket, Value,
}
import /demo/store { Store }

const plan = Plan { id: 1, range: Range { start: [] } }
const budget = Budget { keys: 100, bytes: 1000, time: 1h }
const now = MonotonicTime.distant_past()

type Move {
  source: Source,
  source_data: Store,
  destination: Destination = Destination.start(plan),
  destination_data: Store = Store(),
}

fn value_of(size: Size) -> Value { List.filled(size, u8(7)) }

// Returns a move whose first pass has copied these keys, each with a value of that size.
fn Move.new(keys: [Str], size: Size, settings: Settings = Settings {}) -> Move {
  var source_data = Store()
  for key in keys { source_data.set(key.bytes, value_of(size)) }
  var move = Move { source: Source.start(plan, budget, settings), source_data }
  while move.destination_data.rows_in(plan.range).size < keys.size { _ = move.step() }
  move
}

// Does what the source asks for next, and all that follows from it at the destination.
fn Move.step(edit self) -> Step {
  step = @source.next(now)
  match step {
    :save(_) => @source.saved()
    :scan(scan) => {
      (rows, has_more) = @source_data.scan(scan)
      @source.scanned(rows, has_more)
    }
    :read(keys) => @report(keys)
    :send(message) => {
      :store(update) = @destination.receive(message) else panic("nothing is lost or repeated here")
      @destination_data.apply(update.batch)
      @source.receive(@destination.stored(), now)
    }
    :wait(_) => panic("there's never anything to wait for here")
    :done => {}
  }

  step
}

fn Move.report(edit self, keys: [Key]) { @source.copied(keys.map(key => @source_data.get(key))) }

// Begins a freeze, and returns the keys that it asks for first.
fn Move.freeze(edit self) -> List<Key> {
  expect not @source.is_frozen()
  :read(keys) = @source.next(now) else panic("nothing was read")
  expect @source.is_frozen()
  keys
}

fn Move.ticket(edit self, key: Str, size: Size) -> Ticket {
  :serve(ticket) = @source.begin_write(key, size, now) else panic("the write wasn't served")
  ticket
}

fn Move.write(edit self, key: Str, size: Size) {
  ticket = @ticket(key, size)
  @source_data.set(key.bytes, value_of(size))
  @source.end_write(ticket)
}

// A deletion that times out, and leaves the value in place.
fn Move.fail_to_delete(edit self, key: Str) { @source.end_write(@ticket(key, 0)) }

// The freeze that's on has to be the one that leads to the handover.
fn Move.expect_handover(edit self) {
  while @source.stage() is :copying {
    expect @source.is_frozen() and @source.begin_write("z", 1, now) == :hold
    _ = @step()
  }

  while @step() is not :done {}
  expect @source.stage() == :moved
  expect @destination_data.rows_in(plan.range) == @source_data.rows_in(plan.range)
}

test "a freeze that reads 5 MB under a budget of 1,000 bytes is given up, and another follows" {
  keys: List<Str> = ["k0", "k1", "k2", "k3", "k4"]
  var move = Move(keys, 1_000_000)
  for key in keys { move.fail_to_delete(key) }
  expect move.source.remainder() == Amount { keys: 5, bytes: 10 }

  move.report(move.freeze())
  expect not move.source.is_frozen()
  move.write("z", 1)
  :send(message) = move.step() else panic("nothing was sent")
  expect message.content is :batch(batch) and batch.changes.size == 5

  move.report(move.freeze())
  move.expect_handover()
  expect move.destination_data.rows_in(plan.range).size == 6
}
