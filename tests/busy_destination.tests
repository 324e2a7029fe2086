// Moves to a destination that's given each message as it arrives, and drops it if it's busy.

import shardmove { Budget, Settings, Source }
import ./link { Link, Move, Writer, plan, rows_of, usual_link }

// The writers use 30% of the link, and an update takes a little longer than a batch does to cross.
fn move_to_slow_store(window: Int, queues_messages: Bool) -> Move {
  budget = Budget { keys: 2000, bytes: 2_000_000, time: 1s }
  Move {
    link: Link { ..usual_link, store_time: 120ms },
    source: Source.start(plan, budget, Settings { window }),
    source_data: rows_of(100_000, 992),
    queues_messages,
    writers: List.filled(3, Writer { rows: 100_000, value_size: 992, interval: 1ms }),
  }
}

test "100 MB are moved within 90 s under writers, whatever the window" {
  set_time_limit(120s)
  var move = move_to_slow_store(each(4, 16, 1_000_000), queues_messages: false)
  move.expect_moved_by(90s)
}

test "that takes at most 18 s if the destination queues messages" {
  set_time_limit(120s)
  var move = move_to_slow_store(each(4, 16), queues_messages: true)
  move.expect_moved_by(18s)
}
