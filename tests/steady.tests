// Moves in which nothing goes wrong, and the writers never let up. These have to end, and soon.

import shardmove { Budget, Destination, Key, Message, Plan, Range, Settings, Source, Value }
import /demo/store { Store }

const plan = Plan { id: 1, range: Range { start: [] } }
const budget = Budget { keys: 100, bytes: 64_000, time: 200ms }

type Move {
  source: Source,
  source_data: Store,
  destination: Destination = Destination.start(plan),
  destination_data: Store = Store(),
  // How long the destination takes to store an update, and when it'll be done with this one.
  store_time: Duration = 0s,
  stored_at: MonotonicTime? = none,
  now: MonotonicTime = MonotonicTime.distant_past(),
}

fn key_of(number: Int) -> Key { number.zero_pad(6).bytes }

// Begins to move the rows with these numbers.
fn Move.new(first: Int, end: Int, settings: Settings = Settings {}) -> Move {
  var source_data = Store()
  for number in first..end { source_data.set(key_of(number), "old".bytes) }
  Move { source: Source.start(plan, budget, settings), source_data }
}

// Takes one step, which lasts a millisecond.
fn Move.step(edit self) {
  match @source.next(@now) {
    :save(_) => @source.saved()
    :scan(scan) => {
      (rows, has_more) = @source_data.scan(scan)
      @source.scanned(rows, has_more)
    }
    :read(keys) => @source.copied(keys.map(key => @source_data.get(key)))
    :send(message) => @deliver(message)
    :wait(_) | :done => {}
  }

  if @stored_at is some(time) and @now >= time {
    @stored_at = none
    @source.receive(@destination.stored(), @now)
  }

  @now += 1ms
}

// The destination is handed each message as it arrives, even while it's storing another.
fn Move.deliver(edit self, take message: Message) {
  match @destination.receive(message) {
    :store(update) => {
      @destination_data.apply(update.batch)
      @stored_at = @now + @store_time
    }
    :send(ack) => @source.receive(ack, @now)
    :drop(reason) => expect reason is :busy | :too_early
  }
}

// A write that isn't served is left out.
fn Move.write(edit self, number: Int, value: Value?) {
  key = key_of(number)
  :serve(ticket) = @source.begin_write(key, value?.size else 0, @now) else return
  @source_data.set(key, value)
  @source.end_write(ticket)
}

fn Move.expect_moved(self) {
  expect @source.stage() == :moved
  expect @destination_data.rows_in(plan.range) == @source_data.rows_in(plan.range)
}

test "a move ends while rows keep being added after the last one" {
  var move = Move(0, 10)
  for number in 10..1000 {
    move.step()
    move.write(number, "new".bytes)
  }

  move.expect_moved()
}

test "200 batches that take 5 ms each to store are moved within 2 s" {
  var move = Move(0, 2000, Settings { batch_keys: 10 })
  move.store_time = 5ms
  for _ in 0..2000 { move.step() }
  move.expect_moved()
}

// Where the writes land. A queue adds rows at one end, and deletes them at the other.
type Pattern = upward | downward | queue | scattered | one_key

fn Move.write_in(edit self, pattern: Pattern, count: Int, rows: Int) {
  match pattern {
    :upward => @write(first_row + rows + count, "new".bytes)
    :downward => @write(first_row - 1 - count, "new".bytes)
    :queue if count % 2 == 0 => @write(first_row + rows + count / 2, "new".bytes)
    :queue => @write(first_row + count / 2, none)
    :scattered => @write(first_row + count * 7919 % 1000, "new".bytes)
    :one_key => @write(first_row + rows, "{count}".bytes)
  }
}

const first_row = 10_000

type RowCount = Int where 0 <= it <= 200
type WritesPerStep = Int where 0 <= it <= 3
type BatchKeys = Int where 12 <= it <= 300

// A batch takes two steps, so it holds at least twice as many keys as are written meanwhile.
test "a move ends wherever the writes land, if it copies faster than they come" (
  pattern: Pattern,
  rows: RowCount,
  rate: WritesPerStep,
  batch_keys: BatchKeys,
) {
  var move = Move(first_row, first_row + rows, Settings { batch_keys })
  for step in 0..200 {
    move.step()
    for i in 0..rate { move.write_in(pattern, step * rate + i, rows) }
  }

  move.expect_moved()
}
