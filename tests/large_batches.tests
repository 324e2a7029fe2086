// Batches that take longer than `resend_after` to cross a link that loses nothing.

import shardmove { Budget, Settings, Source }
import ./helpers/clients { Clients, Writer, key_of }
import ./helpers/link { Link, usual_link }
import ./helpers/whole_move { Move, new_peer, full_plan, rows_of, start }

const megabyte_link = Link { ..usual_link, bytes_per_second: 1_000_000 }

test "a freeze that copies 8 MB at 1 MB/s and its handover last at most 9 s" {
  set_time_limit(120s)
  var move = Move {
    link: megabyte_link,
    source: Source.start(full_plan, Budget { keys: 100, bytes: 10_000_000, time: 10s }),
    source_data: rows_of(20_000, 92),
    clients: Clients {
      writers: [Writer { rows: 1, value_size: 8_000_000, interval: 24h, starts_at: start + 1s }],
    },
  }

  move.expect_moved_by(1h)
  expect move.tally.freeze_time >= 8s
  expect move.tally.freeze_time + move.tally.handover_time <= 9s and move.tally.handover_time < 1s
}

test "a freeze with nothing to copy is short, however slow the batches before it were" {
  set_time_limit(120s)
  var move = Move {
    link: Link { ..usual_link, bytes_per_second: each(500_000, 150_000) },
    source: Source.start(full_plan, Budget { keys: 50_000, bytes: 4_000_000, time: 30s }),
    source_data: rows_of(5000, 992),
  }

  move.expect_moved_by(1h)
  expect move.tally.freeze_time < 1s and move.tally.handover_time < 1s
}

// One row of 5 MB is rewritten every 15 s, and 500 small ones a second, which is 43% of the link.
fn move_with_large_row() -> Move {
  var source_data = rows_of(50_000, 192)
  source_data.set(key_of(0), List.filled(5_000_000, u8(7)))
  Move {
    link: megabyte_link,
    source: Source.start(full_plan, Budget { keys: 100, bytes: 100_000, time: 200ms }),
    source_data,
    clients: Clients {
      writers: [
        Writer { rows: 1, value_size: 5_000_000, interval: 15s, starts_at: start + 15s },
        Writer { rows: 50_000, value_size: 192, interval: 2ms },
      ],
    },
  }
}

test "a large row that keeps being rewritten doesn't keep a move from ending" {
  set_time_limit(120s)
  var move = move_with_large_row()
  move.expect_moved_by(25s)
}

test "nor does it if probes overtake it, so that it's taken for lost at first" {
  set_time_limit(120s)
  var move = move_with_large_row()
  move.link.faults.probes_overtake = true
  move.expect_moved_by(60s)
}

type Window = Int where 1 <= it <= 16
type Milliseconds = Int where 0 <= it <= 5000
type KilobytesPerSecond = Int where 1 <= it <= 100
type ValueSize = Int where 0 <= it <= 30_000
type ValueSizes = List<ValueSize> where it.size <= 30

// Small rows, with others of any size among them, on a link of any speed.
data Trial {
  window: Window,
  speed: KilobytesPerSecond,
  delay_ms: Milliseconds,
  store_ms: Milliseconds,
  sizes: ValueSizes,
  rewritten_size: ValueSize,
}

fn Trial.move(self, resend_after: Duration) -> Move {
  var source_data = rows_of(90, 20)
  for i, size in @sizes { source_data.set(key_of(3 * i), List.filled(size, u8(7))) }

  budget = Budget { keys: 5, bytes: 100_000, time: 1h }
  settings = Settings { batch_keys: 4, batch_bytes: 1000, window: @window, resend_after }
  Move {
    link: Link { bytes_per_second: 1000 * @speed, delay: 1ms * @delay_ms },
    peer: new_peer(store_time: 1ms * @store_ms),
    source: Source.start(full_plan, budget, settings),
    source_data,
    clients: Clients { writers: [Writer { rows: 1, value_size: @rewritten_size, interval: 1s }] },
  }
}

test "if nothing is lost or dropped, no batch is sent twice, and no client waits any longer" (
  trial: Trial,
) {
  set_time_limit(120s)
  var move = trial.move(resend_after: 1s), patient = trial.move(resend_after: 24h)
  move.expect_moved_by(1h)
  patient.expect_moved_by(1h)
  expect move.tally.copies == 0

  // A few small messages may be ahead of the freeze's batch, or of the handover.
  leeway = 1s * 500 / move.link.bytes_per_second
  expect move.tally.freeze_time + move.tally.handover_time
    <= patient.tally.freeze_time + patient.tally.handover_time + leeway
}

// A `resend_after` that only just lets a window of the largest batches across within 30 of it.
fn Trial.least_resend_after(self) -> Duration {
  largest = 1200 + max(@sizes.max() else 0, @rewritten_size)
  ((1ms * largest / @speed + 1ms * @store_ms) * @window + 1ms * @delay_ms) / 30 + 1us
}

test "if probes overtake batches, the wait grows until they don't" (trial: Trial) {
  set_time_limit(120s)
  var move = trial.move(trial.least_resend_after())
  move.link.faults.probes_overtake = true
  move.expect_moved_by(1h)
  expect move.tally.copies <= 10 * trial.window
}
