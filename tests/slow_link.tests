// Moves over a link that loses nothing and queues without limit, so that whatever is sent twice
// holds up all that comes after it.

import shardmove { Budget, Destination, Plan, Range, Settings, Source, SourceStage }
import ./helpers/clients { Writer }
import ./helpers/link { Link }
import ./helpers/whole_move { Move, new_peer, plan, rows_of, start }

// The drawn moves have batches of three rows, and a message with one of those fits `message_size`.
const batch_keys = 3
const value_size = 200
const message_size = 720

test "10 MB cross a link of 500 or 900 kB/s within 90 s, for at most 40 MB sent" {
  set_time_limit(120s)
  var move = Move {
    link: Link { bytes_per_second: each(500_000, 900_000), delay: 1ms },
    source: Source.start(plan, Budget { keys: 1000, bytes: 1_000_000, time: 200ms }),
    source_data: rows_of(5000, 2000),
  }

  move.expect_moved_by(90s)
  expect move.tally.sent_bytes <= 40_000_000
}

// Runs a move whose batches each take 2 s to cross, and returns how it ended.
fn outcome_under(settings: Settings) -> SourceStage {
  var move = Move {
    link: Link { bytes_per_second: 500_000, delay: 1ms },
    source: Source.start(plan, Budget { keys: 1000, bytes: 1_000_000, time: 200ms }, settings),
    source_data: rows_of(5000, 2000),
  }

  expect move.is_done_by(90s)
  move.source.stage()
}

test "batches that take 2.1 s each don't make a longer silence than that" {
  set_time_limit(120s)
  expect outcome_under(Settings { max_silence: 2s }) == :aborted
  expect outcome_under(Settings { max_silence: 2.2s }) == :moved
  expect outcome_under(Settings { max_silence: 10s }) == :moved
}

type Window = Int where 1 <= it <= 12
type Tenths = Int where 1 <= it <= 300
type Share = Int where 0 <= it <= 9

// A link on which a full window gets across and is stored within `tenths` of a second. The shares
// say how much of that goes on queueing, on the delay and on storing.
data Conditions { window: Window, tenths: Tenths, queueing: Share, delay: Share, storing: Share }
  where queueing + delay + storing > 0

fn Conditions.time_for(self, share: Share) -> Duration {
  100ms * @tenths * share / (@queueing + @delay + @storing)
}

fn Conditions.round_trip(self) -> Duration { 100ms * @tenths + @time_for(@delay) }

// A move of 30 windows, whose freeze has time for one more if the link is clear.
fn Conditions.move(self, max_silence: Duration? = none) -> Move {
  queueing = max(@time_for(@queueing), 1us)
  link = Link {
    bytes_per_second: (@window * message_size * 1_000_000).ceil_div(queueing.micros()),
    delay: @time_for(@delay),
  }

  keys = @window * batch_keys
  budget = Budget { keys, bytes: 1_000_000, time: @round_trip() + 1ms }
  source = Source.start(plan, budget, Settings { batch_keys, window: @window, max_silence })
  peer = new_peer(store_time: @time_for(@storing) / @window)
  Move { link, peer, source, source_data: rows_of(30 * keys, value_size) }
}

// In each round trip, it changes `load` tenths of a window.
fn Conditions.writer(self, load: Share) -> Writer {
  keys = @window * batch_keys
  interval = @round_trip() * 10 / (load * keys)
  Writer { rows: 30 * keys, value_size, target: :in_turn, interval, starts_at: start + interval }
}

// Each pass leaves the link idle for a while, so a writer with a load of over a half may outrun the
// move. The probes have to die out even then.
fn expect_few_probes(conditions: Conditions, load: Share) {
  var move = conditions.move()
  if load > 0 { move.clients.writers = [conditions.writer(load)] }
  if move.is_done_by(conditions.round_trip() * 200) { move.expect_moved() } else { expect load > 5 }

  expect move.tally.copies == 0 and move.tally.probes <= 10
}

test "waits that end too soon only cost a few probes, on any link within the limit" (
  conditions: Conditions,
  load: Share,
) {
  set_time_limit(120s)
  expect_few_probes(conditions, load)
}

// Its batches are acknowledged every 0.9 s, but the first of each pass takes 1.15 s.
test "a link that's only slow at the start of each pass isn't taken for a quick one" {
  expect_few_probes(Conditions { window: 6, tenths: 69, queueing: 4, delay: 0, storing: 1 }, 9)
}

test "nor is one that's only quick for the short batch at the end of each pass" {
  expect_few_probes(Conditions { window: 1, tenths: 13, queueing: 1, delay: 0, storing: 0 }, 7)
  expect_few_probes(Conditions { window: 2, tenths: 14, queueing: 5, delay: 1, storing: 0 }, 9)
}

// It may then get a single batch from each window, and asks for the rest again.
test "a move ends even if the destination drops what arrives while it's storing" (
  conditions: Conditions,
) {
  set_time_limit(120s)
  var move = conditions.move()
  move.peer.queues_messages = false
  move.expect_moved_by(conditions.round_trip() * (30 * conditions.window + 20))
}

test "a `max_silence` of 65 s is enough on any link within the limit" (conditions: Conditions) {
  set_time_limit(120s)
  var move = conditions.move(max_silence: 65s)
  move.peer.queues_messages = each(true, false)
  move.expect_moved_by(24h)
}

test "one of 59 s isn't, if the time all goes on a delay that acknowledgments meet too" {
  conditions = Conditions { window: 4, tenths: 300, queueing: 0, delay: 1, storing: 0 }
  var move = conditions.move(max_silence: 59s)
  expect move.is_done_by(1h) and move.source.has_called_off()
}

// Each batch is a row of a few bytes, and every message has the range's long end, so a probe takes
// nearly as long to cross as a batch does.
fn outcome_of_tiny_batches(
  conditions: Conditions,
  max_silence: Duration,
  is_overtaken: Bool,
) -> SourceStage {
  range = Range { start: [], end: List.filled(message_size - 100, u8('z')) }
  long_plan = Plan { ..plan, range }
  settings = Settings { batch_keys: 1, window: conditions.window, max_silence }
  var move = Move {
    ..conditions.move(),
    source: Source.start(long_plan, Budget { keys: 1, bytes: 1, time: 1h }, settings),
    source_data: rows_of(20 * conditions.window, 0),
  }

  move.peer.destination = Destination.start(long_plan)
  move.link.faults.probes_overtake = is_overtaken
  expect move.is_done_by(24h)
  move.source.stage()
}

test "200 s is enough even if probes are as large as batches, or overtake them" (
  conditions: Conditions,
) {
  set_time_limit(120s)
  expect outcome_of_tiny_batches(conditions, 200s, is_overtaken: each(false, true)) == :moved
}

test "120 s isn't, then" {
  conditions = Conditions { window: 1, tenths: 300, queueing: 1, delay: 0, storing: 0 }
  expect outcome_of_tiny_batches(conditions, 120s, is_overtaken: each(false, true)) == :aborted
}
