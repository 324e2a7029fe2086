// What it costs when a link loses a message, or swaps two.

import shardmove { Budget, Settings, Source }
import ./helpers/clients { Writer }
import ./helpers/link { usual_link }
import ./helpers/whole_move { Move, full_plan, rows_of, start, usual_budget }

test "a lost batch is sent again by 5 s, though scans of 700 ms keep bringing new ones" {
  set_time_limit(120s)
  var move = Move {
    link: usual_link,
    source: Source.start(full_plan, usual_budget, Settings { window: 16, max_silence: 10s }),
    source_data: rows_of(50_000, 992),
    scan_time: 700ms,
  }

  move.link.faults.lost.add(5)
  move.expect_moved_by(45s)
  expect move.tally.sent_at[5] is [first, second] and first == 3.5s and second <= 5s
}

fn move_of_200_megabytes(budget: Budget, window: Int) -> Move {
  source = Source.start(full_plan, budget, Settings { window })
  Move { link: usual_link, source, source_data: rows_of(200_000, 992) }
}

test "200 MB are moved within 21 s under a window of 64, and no batch is sent twice" {
  set_time_limit(120s)
  var move = move_of_200_megabytes(usual_budget, window: 64)
  move.expect_moved_by(21s)
  expect move.tally.copies == 0
}

test "if the tenth batch is lost, that takes at most 45 s and 400 MB" {
  set_time_limit(120s)
  var move = move_of_200_megabytes(usual_budget, window: 64)
  move.link.faults.lost.add(10)
  move.expect_moved_by(45s)
  expect move.tally.sent_data <= 400_000_000
}

test "with every 50th batch swapped and writers at 40% of the link, a move ends within 120 s" {
  set_time_limit(120s)
  budget = Budget { keys: 500, bytes: 500_000, time: 200ms }
  var move = move_of_200_megabytes(budget, window: each(16, 128))
  move.link.faults.swapped = Set.of(List.filled_by(1000, i => 50 * (i + 1)))
  move.clients.writers = [Writer { rows: 200_000, value_size: 992, interval: 250us }]
  move.expect_moved_by(120s)
}

type Window = Int where 1 <= it <= 40
type BatchNumber = Int where 1 <= it <= 60
type ScanMilliseconds = Int where 0 <= it <= 2500

// A move of 60 batches, each with one row.
fn small_move(window: Window) -> Move {
  source = Source.start(full_plan, usual_budget, Settings { batch_keys: 1, window })
  Move { link: usual_link, source, source_data: rows_of(60, 992) }
}

test "a lost batch is sent again after one wait, whatever is sent meanwhile" (
  window: Window,
  scan_ms: ScanMilliseconds,
  number: BatchNumber,
) {
  var move = Move { ..small_move(window), scan_time: 1ms * scan_ms }
  move.link.faults.lost.add(number)
  move.expect_moved_by(1h)

  // The wait begins once the batches before it are acknowledged, and takes 1 s.
  times = move.tally.sent_at[number]
  expect times[1] - times[0] <= 1s + 5ms * window + 30ms
}

type Fault = lose(BatchNumber) | swap(BatchNumber)
type Faults = List<Fault> where it.size <= 3
type BatchMilliseconds = Int where 1 <= it <= 200

test "each loss or swap costs at most a wait and a window of copies" (
  window: Window,
  batch_ms: BatchMilliseconds,
  faults: Faults,
) {
  var move = small_move(window)
  move.link.bytes_per_second = 1_100_000 / batch_ms
  var without_faults = copy move
  without_faults.expect_moved_by(1h)

  for fault in faults {
    match fault {
      :lose(number) => move.link.faults.lost.add(number)
      :swap(number) => move.link.faults.swapped.add(number)
    }
  }

  // The third of three waits in a row may take 4 s.
  cost = 4s + 1ms * batch_ms * window
  move.expect_moved_by(without_faults.now - start + 1us + cost * faults.size)
  expect move.tally.copies <= window * faults.size
}
