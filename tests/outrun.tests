// Whole moves whose clients would outrun them without a throttle. Most rows have 208 bytes.

import shardmove { Budget, Percent, Settings, Source, Throttle, ThrottleStart }
import ./helpers/clients { Clients, Crowd, Target, Writer, key_of }
import ./helpers/link { Link }
import ./helpers/whole_move { Move, full_plan, new_peer, rows_of, start }

const value_size = 200

// Writes half again as fast as a link of 1 MB/s carries.
fn fast_writer(target: Target, rows: Int) -> Writer {
  Writer { rows, value_size, target, interval: 1s, per_interval: 7200 }
}

fn crowd_of(count: Int, write_time: Duration, target: Target, rows: Int) -> Crowd {
  var crowd = Crowd { rows, value_size, target, write_time }
  for client in 0..count { crowd.ready.push_back(client) }
  crowd
}

const on_stall = Throttle { share: 50, floor: 10_000, starts: :on_stall }

fn megabyte_move(rows: Int, throttle: Throttle?, settings: Settings = Settings {}) -> Move {
  var source =
    Source.start(full_plan, Budget { keys: 300, bytes: 1_000_000, time: 200ms }, settings)
  source.set_throttle(throttle)
  link = Link { bytes_per_second: 1_000_000, delay: 1ms }
  Move { link, source, source_data: rows_of(rows, value_size) }
}

test "a throttled move ends within 30 s, under writes half again as fast as its link" {
  set_time_limit(120s)
  var move = megabyte_move(20_000, on_stall)
  move.clients.writers = [fast_writer(:scattered, 20_000)]
  move.expect_moved_by(30s)
}

test "without the throttle, it's still copying after 60 s" {
  set_time_limit(120s)
  var move = megabyte_move(20_000, none)
  move.clients.writers = [fast_writer(:scattered, 20_000)]
  move.expect_copying_until(60s)
}

test "it also ends within 30 s if every write appends a row" {
  set_time_limit(120s)
  var move = megabyte_move(10_000, on_stall, Settings { expected_keys: 10_000 })
  move.clients.writers = [fast_writer(:appended, 10_000)]
  move.expect_moved_by(30s)
}

test "500 clients that each keep rewriting a key let a move end within 10 s, if it's throttled" {
  set_time_limit(120s)
  throttle = each(some(on_stall), none)
  var move = megabyte_move(500, throttle)
  move.clients.crowd = crowd_of(500, 5ms, :own, 500)
  if throttle is none { move.expect_copying_until(10s) } else { move.expect_moved_by(10s) }
}

test "a throttle starts at a stall that follows three freezes that ran out of time" {
  set_time_limit(120s)
  var move = Move {
    link: Link { bytes_per_second: 1_000_000, delay: 5ms },
    source: Source.start(full_plan, Budget { keys: 100, bytes: 64_000, time: 200ms }),
    source_data: rows_of(2000, 992),
    clients: Clients {
      writers: [Writer { rows: 2000, value_size: 992, interval: 500us, starts_at: start + 9s }],
    },
  }

  move.source.set_throttle(on_stall)
  :serve(slow_write) = move.source.begin_write(key_of(0), 10, start) else panic("it wasn't served")
  expect not move.is_done_by(8s)
  expect move.source.trend() == :freezes_expire and move.source.limit() is none

  while move.source.trend() is not :stalled {
    expect move.now < start + 10s and not move.is_done_by(move.now - start + 1ms)
  }

  expect move.source.limit() is not none and not move.is_done_by(10s)
  move.source_data.set(key_of(0), List.filled(10, u8(1)))
  move.source.end_write(slow_write)
  move.expect_moved_by(30s)
}

type Rows = Int where 1 <= it <= 300
type ClientCount = Int where 1 <= it <= 30
type Milliseconds = Int where 1 <= it <= 20
type BudgetKeys = Int where 0 <= it <= 30

data Trial {
  target: Target,
  rows: Rows,
  clients: ClientCount,
  write_ms: Milliseconds,
  delay_ms: Milliseconds,
  budget_keys: BudgetKeys,
  share: Percent,
  starts: ThrottleStart,
}

// If the speed of a pass is no guide to the next, no floor is low enough. The two tests after this
// one show how. Even then, a lower share ends the move.
test "at the lowest floor, a move ends however fast its clients try to write" (trial: Trial) {
  set_time_limit(120s)
  budget = Budget { keys: trial.budget_keys, bytes: 1_000_000, time: 1s }

  // With more patience, the backlog that builds up before the stall takes long to simulate.
  settings = Settings { batch_keys: 20, patience: 1, expected_keys: trial.rows }
  link = Link { bytes_per_second: 1_000_000, delay: 1ms * trial.delay_ms }
  source = Source.start(full_plan, budget, settings)
  var move = Move {
    link,
    source,
    source_data: rows_of(trial.rows, value_size),
    peer: new_peer(store_time: 1ms),
  }

  move.clients.crowd = crowd_of(trial.clients, 1ms * trial.write_ms, trial.target, trial.rows)

  throttle = Throttle { share: trial.share, floor: 1, starts: trial.starts }
  move.source.set_throttle(throttle)
  if move.is_done_by(60s) { return move.expect_moved() }

  expect move.source.stage() == :copying
  expect trial.share > 50 or trial.write_ms > trial.delay_ms * 2
  move.source.set_throttle(Throttle { share: 5, floor: 1, starts: :at_once })
  move.expect_moved_by(120s)
}

// Expects that these clients outrun a move under this share, on a link with a round trip of 5 ms,
// and that it ends under a share of 10.
fn expect_lower_share_needed(take crowd: Crowd, share: Percent) {
  var move = megabyte_move(500, Throttle { share, floor: 1, starts: :at_once })
  move.link.bytes_per_second = 100_000_000
  move.clients.crowd = crowd
  move.expect_copying_until(2s)
  expect move.source.trend() == :stalled
  move.source.set_throttle(Throttle { share: 10, floor: 1, starts: :at_once })
  move.expect_moved_by(3s)
}

// The source is idle while they write, so the allowance fills, and they can all begin again.
test "writes that each take several round trips need a low share, whatever the floor" {
  set_time_limit(120s)
  expect_lower_share_needed(crowd_of(400, 30ms, :own, 500), share: 50)
}

// The first batch sets a speed that the pass as a whole doesn't keep up.
test "a share near 100 can keep each pass at just over one batch, whatever the floor" {
  set_time_limit(120s)
  expect_lower_share_needed(crowd_of(400, 1ms, :appended, 500), share: 90)
}
