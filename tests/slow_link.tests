// Moves over a link that loses nothing and queues without limit, so that whatever is sent twice
// holds up all that comes after it.

import shardmove { Budget, Settings, Source, SourceStage }
import ./link { Link, Move, key_of, plan, rows_of, start }

// The drawn moves have batches of three rows, and a message with one of those fits `message_size`.
const batch_keys = 3
const value_size = 200
const message_size = 720

// A client that never lets up, and rewrites each of the rows in turn.
data Writer { rows: Int, interval: Duration, count: Int = 0 }

fn Writer.due_at(self) -> MonotonicTime { start + @interval * (@count + 1) }

// A write that isn't served is left out.
fn Writer.write(edit self, edit move: Move) {
  if @due_at() > move.now { return }
  @count += 1

  key = key_of(@count % @rows)
  :serve(ticket) = move.source.begin_write(key, value_size, move.now) else return
  move.source_data.set(key, List.filled(value_size, u8.wrap(@count)))
  move.source.end_write(ticket)
}

// Runs until the move is done, and returns whether that took no longer than `limit`.
fn ends_within(edit move: Move, limit: Duration, take writer: Writer? = none) -> Bool {
  while move.now <= start + limit {
    move.deliver()
    if edit writer is some(client) { client.write(edit move) }
    if move.step(writer?.due_at()) { return true }
  }

  false
}

test "10 MB cross a link of 500 or 900 kB/s within 90 s, for at most 40 MB sent" {
  set_time_limit(120s)
  var move = Move {
    link: Link { bytes_per_second: each(500_000, 900_000), delay: 1ms, store_time: 3ms },
    source: Source.start(plan, Budget { keys: 1000, bytes: 1_000_000, time: 200ms }),
    source_data: rows_of(5000, 2000),
  }

  expect ends_within(edit move, 90s)
  expect move.sent_bytes <= 40_000_000
  move.expect_moved()
}

// Runs a move whose batches each take 2 s to cross, and returns how it ended.
fn outcome_under(settings: Settings) -> SourceStage {
  var move = Move {
    link: Link { bytes_per_second: 500_000, delay: 1ms, store_time: 3ms },
    source: Source.start(plan, Budget { keys: 1000, bytes: 1_000_000, time: 200ms }, settings),
    source_data: rows_of(5000, 2000),
  }

  expect ends_within(edit move, 90s)
  move.source.stage()
}

test "batches that take 2.1 s each don't make a longer silence than that" {
  set_time_limit(120s)
  expect outcome_under(Settings { max_silence: 2s }) == :aborted
  expect outcome_under(Settings { max_silence: 2.2s }) == :moved
  expect outcome_under(Settings { max_silence: 10s }) == :moved
}

type Window = Int where 1 <= it <= 12
type Tenths = Int where 1 <= it <= 300
type Share = Int where 0 <= it <= 9

// A link on which a full window gets across and is stored within `tenths` of a second. The shares
// say how much of that goes on queueing, on the delay and on storing.
data Conditions { window: Window, tenths: Tenths, queueing: Share, delay: Share, storing: Share }
  where queueing + delay + storing > 0

fn Conditions.time_for(self, share: Share) -> Duration {
  100ms * @tenths * share / (@queueing + @delay + @storing)
}

fn Conditions.round_trip(self) -> Duration { 100ms * @tenths + @time_for(@delay) }

// A move of 30 windows, whose freeze has time for one more if the link is clear.
fn Conditions.move(self) -> Move {
  queueing = max(@time_for(@queueing), 1us)
  link = Link {
    bytes_per_second: (@window * message_size * 1_000_000).ceil_div(queueing.micros()),
    delay: @time_for(@delay),
    store_time: @time_for(@storing) / @window,
  }

  keys = @window * batch_keys
  budget = Budget { keys, bytes: 1_000_000, time: @round_trip() + 1ms }
  source = Source.start(plan, budget, Settings { batch_keys, window: @window })
  Move { link, source, source_data: rows_of(30 * keys, value_size) }
}

// In each round trip, it changes `load` tenths of a window.
fn Conditions.writer(self, load: Share) -> Writer? {
  if load == 0 { return none }
  keys = @window * batch_keys
  Writer { rows: 30 * keys, interval: @round_trip() * 10 / (load * keys) }
}

// Each pass leaves the link idle for a while, so a writer with a load of over a half may outrun the
// move. The copies have to die out even then.
fn expect_few_copies(conditions: Conditions, load: Share) {
  var move = conditions.move()
  if ends_within(edit move, conditions.round_trip() * 200, conditions.writer(load)) {
    move.expect_moved()
  } else {
    expect load > 5
  }

  expect move.copies <= 10 * conditions.window
}

test "sending again only costs a few windows, on any link within the limit" (
  conditions: Conditions,
  load: Share,
) {
  set_time_limit(120s)
  expect_few_copies(conditions, load)
}

// Its batches are acknowledged every 0.9 s, but the first of each pass takes 1.15 s.
test "a link that's only slow at the start of each pass isn't taken for a quick one" {
  expect_few_copies(Conditions { window: 6, tenths: 69, queueing: 4, delay: 0, storing: 1 }, 9)
}

test "nor is one that's only quick for the short batch at the end of each pass" {
  expect_few_copies(Conditions { window: 1, tenths: 13, queueing: 1, delay: 0, storing: 0 }, 7)
  expect_few_copies(Conditions { window: 2, tenths: 14, queueing: 5, delay: 1, storing: 0 }, 9)
}

// It may then get a single batch from each window, and asks for the rest again.
test "a move ends even if the destination drops what arrives while it's storing" (
  conditions: Conditions,
) {
  set_time_limit(120s)
  var move = conditions.move()
  move.queues_messages = false
  expect ends_within(edit move, conditions.round_trip() * (30 * conditions.window + 20))
  move.expect_moved()
}
