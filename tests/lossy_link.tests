// What it costs when a link loses a message, or swaps two.

import shardmove { Settings, Source }
import ./link { Move, plan, rows_of, usual_budget, usual_link }

test "a lost batch is sent again by 5 s, though scans of 700 ms keep bringing new ones" {
  set_time_limit(120s)
  var move = Move {
    link: usual_link,
    source: Source.start(plan, usual_budget, Settings { window: 16, max_silence: 10s }),
    source_data: rows_of(50_000, 992),
    scan_time: 700ms,
    lost: Set.of([5]),
  }

  move.expect_moved_by(45s)
  expect move.sent_at[5] is [first, second] and first == 3.5s and second <= 5s
}
