// Batches that take longer than `resend_after` to cross a link that loses nothing.

import shardmove { Budget, Source }
import ./link { Link, Move, Writer, key_of, plan, rows_of, start, usual_link }

const megabyte_link = Link { ..usual_link, bytes_per_second: 1_000_000 }

test "a freeze that copies 8 MB at 1 MB/s and its handover last at most 9 s" {
  set_time_limit(120s)
  var move = Move {
    link: megabyte_link,
    source: Source.start(plan, Budget { keys: 100, bytes: 10_000_000, time: 10s }),
    source_data: rows_of(20_000, 92),
    writers: [Writer { rows: 1, value_size: 8_000_000, interval: 24h, due_at: start + 1s }],
  }

  move.expect_moved_by(1h)
  expect move.freeze_time >= 8s
  expect move.freeze_time + move.handover_time <= 9s and move.handover_time < 1s
}

test "a freeze with nothing to copy is short, however slow the batches before it were" {
  set_time_limit(120s)
  var move = Move {
    link: Link { ..usual_link, bytes_per_second: each(500_000, 150_000) },
    source: Source.start(plan, Budget { keys: 50_000, bytes: 4_000_000, time: 30s }),
    source_data: rows_of(5000, 992),
  }

  move.expect_moved_by(1h)
  expect move.freeze_time < 1s and move.handover_time < 1s
}

// One row of 5 MB is rewritten every 15 s, and 500 small ones a second, which is 43% of the link.
fn move_with_large_row() -> Move {
  var source_data = rows_of(50_000, 192)
  source_data.set(key_of(0), List.filled(5_000_000, u8(7)))
  Move {
    link: megabyte_link,
    source: Source.start(plan, Budget { keys: 100, bytes: 100_000, time: 200ms }),
    source_data,
    writers: [
      Writer { rows: 1, value_size: 5_000_000, interval: 15s, due_at: start + 15s },
      Writer { rows: 50_000, value_size: 192, interval: 2ms },
    ],
  }
}

test "a large row that keeps being rewritten doesn't keep a move from ending" {
  set_time_limit(120s)
  var move = move_with_large_row()
  move.expect_moved_by(25s)
}
