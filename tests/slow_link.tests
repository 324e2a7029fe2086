// Moves over a link that loses nothing and queues without limit, so that whatever is sent twice
// holds up all that comes after it.

import shardmove { Budget, Source }
import ./helpers/conditions { Conditions, Share }
import ./helpers/link { Link }
import ./helpers/whole_move { Move, full_plan, rows_of }

test "10 MB cross a link of 500 or 900 kB/s within 90 s, for at most 40 MB sent" {
  set_time_limit(120s)
  var move = Move {
    link: Link { bytes_per_second: each(500_000, 900_000), delay: 1ms },
    source: Source.start(full_plan, Budget { keys: 1000, bytes: 1_000_000, time: 200ms }),
    source_data: rows_of(5000, 2000),
  }

  move.expect_moved_by(90s)
  expect move.tally.sent_bytes <= 40_000_000
}

// Each pass leaves the link idle for a while, so a writer with a load of over a half may outrun the
// move. The probes have to die out even then.
fn expect_few_probes(conditions: Conditions, load: Share) {
  var move = conditions.move()
  if load > 0 { move.clients.writers = [conditions.writer(load)] }
  if move.is_done_by(conditions.round_trip() * 200) { move.expect_moved() } else { expect load > 5 }

  expect move.tally.copies == 0 and move.tally.probes <= 10
}

test "waits that end too soon only cost a few probes, on any link within the limit" (
  conditions: Conditions,
  load: Share,
) {
  set_time_limit(120s)
  expect_few_probes(conditions, load)
}

// Its batches are acknowledged every 0.9 s, but the first of each pass takes 1.15 s.
test "a link that's only slow at the start of each pass isn't taken for a quick one" {
  expect_few_probes(Conditions { window: 6, tenths: 69, queueing: 4, delay: 0, storing: 1 }, 9)
}

test "nor is one that's only quick for the short batch at the end of each pass" {
  expect_few_probes(Conditions { window: 1, tenths: 13, queueing: 1, delay: 0, storing: 0 }, 7)
  expect_few_probes(Conditions { window: 2, tenths: 14, queueing: 5, delay: 1, storing: 0 }, 9)
}
