// When the source sends probes and copies, and what they cost.

import shardmove { Budget, Content, Message, Settings, Source }
import ./helpers/by_hand { acknowledge, plan, report_loss, save, send_all, sent, waits_until }
import ./helpers/clients { Clients, Writer, key_of }
import ./helpers/conditions { Conditions, Share }
import ./helpers/link { Link, usual_link }
import ./helpers/whole_move { Move, full_plan, new_peer, rows_of, start, usual_budget }

// The length of the wait, call by call.

// Expects one message to be sent at this time, and returns it.
fn only_message(edit source: Source, time: Duration) -> Message {
  [message] = send_all(edit source, time) else panic("there wasn't exactly one message")
  message
}

// With a window of 1, leaves three probes unanswered and then acknowledges a batch at each of these
// times. Returns when the wait that follows each one ends.
fn waits_after_probes(acknowledged_at: [Duration]) -> List<Duration> {
  var source = Source.start(plan, by_hand.budget, Settings { window: 1 })
  var batch = only_message(edit source, 0s)
  for time in [1s, 3s, 7s] {
    expect waits_until(edit source, time - 1us) == time
    expect only_message(edit source, time).is_probe()
  }

  var ends = List<Duration>()
  for i, time in acknowledged_at {
    acknowledge(edit source, batch, time)
    batch = only_message(edit source, time)
    expect batch.position.number == i + 2
    ends.push(waits_until(edit source, time))
  }

  ends
}

test "the wait is short again once a batch that followed the probes is acknowledged quickly" {
  expect waits_after_probes([7.5s, 7.6s]) == [15.5s, 8.6s]
}

test "that takes two such batches if the link had been slow" {
  expect waits_after_probes([10s, 10.1s, 10.2s]) == [18s, 18.1s, 11.2s]
}

// Loses all that's sent for an hour, and returns when the source next sends.
fn lose_an_hour(edit source: Source) -> Duration {
  var now = 0s
  while now < 1h {
    _ = send_all(edit source, now, rows: 25)
    now = waits_until(edit source, now)
  }

  now
}

test "after an hour's silence, quick acknowledgments bring the wait back to `resend_after`" {
  var source = Source.start(plan, by_hand.budget, Settings { window: each(1, 4) })
  var now = lose_an_hour(edit source)
  expect now <= 1h + 64s

  report_loss(edit source, now)
  var on_the_way = send_all(edit source, now, rows: 25)
  for _ in 0..24 {
    now += 2ms
    acknowledge(edit source, on_the_way.remove(0), now)
    on_the_way.append(send_all(edit source, now, rows: 25))
  }

  // The last batch is lost.
  expect on_the_way.size == 1 and waits_until(edit source, now) == now + 1s
  report_loss(edit source, now + 1s)
  expect send_all(edit source, now + 1s, rows: 25) is [again]
    and Message { ..again, stamp: on_the_way[0].stamp } == on_the_way[0]
}

test "the handover and the abort are repeated every `resend_after`, however slow the batches were" {
  var source = Source.start(plan, Budget { ..by_hand.budget, time: 100ms })
  for batch in send_all(edit source, 0s, rows: 1) { acknowledge(edit source, batch) }
  empty_batch = sent(edit source)
  source.set_budget(Budget { ..by_hand.budget, time: 24h })
  var now = lose_an_hour(edit source)
  acknowledge(edit source, empty_batch, now)
  next_empty_batch = sent(edit source, now)
  expect waits_until(edit source, now) == now + 64s

  content: Content = each(:hand_over, :abort)
  if content is :abort { source.abort() } else { acknowledge(edit source, next_empty_batch, now) }
  save(edit source, now)
  for _ in 0..100 {
    expect sent(edit source, now).content == content and waits_until(edit source, now) == now + 1s
    now += 1s
  }
}

// Links that lose a message, or swap two.

test "a lost batch is sent again by 5 s, though scans of 700 ms keep bringing new ones" {
  set_time_limit(120s)
  var move = Move {
    link: usual_link,
    source: Source.start(full_plan, usual_budget, Settings { window: 16, max_silence: 10s }),
    source_data: rows_of(50_000, 992),
    scan_time: 700ms,
  }

  move.link.faults.lost.add(5)
  move.expect_moved_by(45s)
  expect move.tally.sent_at[5] is [first, second] and first == 3.5s and second <= 5s
}

fn move_of_200_megabytes(budget: Budget, window: Int) -> Move {
  source = Source.start(full_plan, budget, Settings { window })
  Move { link: usual_link, source, source_data: rows_of(200_000, 992) }
}

test "200 MB are moved within 21 s under a window of 64, and no batch is sent twice" {
  set_time_limit(120s)
  var move = move_of_200_megabytes(usual_budget, window: 64)
  move.expect_moved_by(21s)
  expect move.tally.copies == 0
}

test "if the tenth batch is lost, that takes at most 45 s and 400 MB" {
  set_time_limit(120s)
  var move = move_of_200_megabytes(usual_budget, window: 64)
  move.link.faults.lost.add(10)
  move.expect_moved_by(45s)
  expect move.tally.sent_data <= 400_000_000
}

test "with every 50th batch swapped and writers at 40% of the link, a move ends within 120 s" {
  set_time_limit(120s)
  budget = Budget { keys: 500, bytes: 500_000, time: 200ms }
  var move = move_of_200_megabytes(budget, window: each(16, 128))
  move.link.faults.swapped = Set.of(List.filled_by(1000, i => 50 * (i + 1)))
  move.clients.writers = [Writer { rows: 200_000, value_size: 992, interval: 250us }]
  move.expect_moved_by(120s)
}

type WideWindow = Int where 1 <= it <= 40
type BatchNumber = Int where 1 <= it <= 60
type ScanMilliseconds = Int where 0 <= it <= 2500

// A move of 60 batches, each with one row.
fn small_move(window: WideWindow) -> Move {
  source = Source.start(full_plan, usual_budget, Settings { batch_keys: 1, window })
  Move { link: usual_link, source, source_data: rows_of(60, 992) }
}

test "a lost batch is sent again after one wait, whatever is sent meanwhile" (
  window: WideWindow,
  scan_ms: ScanMilliseconds,
  number: BatchNumber,
) {
  var move = Move { ..small_move(window), scan_time: 1ms * scan_ms }
  move.link.faults.lost.add(number)
  move.expect_moved_by(1h)

  // The wait begins once the batches before it are acknowledged, and takes 1 s.
  times = move.tally.sent_at[number]
  expect times[1] - times[0] <= 1s + 5ms * window + 30ms
}

type Fault = lose(BatchNumber) | swap(BatchNumber)
type Faults = List<Fault> where it.size <= 3
type BatchMilliseconds = Int where 1 <= it <= 200

test "each loss or swap costs at most a wait and a window of copies" (
  window: WideWindow,
  batch_ms: BatchMilliseconds,
  faults: Faults,
) {
  var move = small_move(window)
  move.link.bytes_per_second = 1_100_000 / batch_ms
  var without_faults = copy move
  without_faults.expect_moved_by(1h)

  for fault in faults {
    match fault {
      :lose(number) => move.link.faults.lost.add(number)
      :swap(number) => move.link.faults.swapped.add(number)
    }
  }

  // The third of three waits in a row may take 4 s.
  cost = 4s + 1ms * batch_ms * window
  move.expect_moved_by(without_faults.now - start + 1us + cost * faults.size)
  expect move.tally.copies <= window * faults.size
}

// Batches that take longer than `resend_after` to cross a link that loses nothing.

const megabyte_link = Link { ..usual_link, bytes_per_second: 1_000_000 }

test "a freeze that copies 8 MB at 1 MB/s and its handover last at most 9 s" {
  set_time_limit(120s)
  var move = Move {
    link: megabyte_link,
    source: Source.start(full_plan, Budget { keys: 100, bytes: 10_000_000, time: 10s }),
    source_data: rows_of(20_000, 92),
    clients: Clients {
      writers: [Writer { rows: 1, value_size: 8_000_000, interval: 24h, starts_at: start + 1s }],
    },
  }

  move.expect_moved_by(1h)
  expect move.tally.freeze_time >= 8s
  expect move.tally.freeze_time + move.tally.handover_time <= 9s and move.tally.handover_time < 1s
}

test "a freeze with nothing to copy is short, however slow the batches before it were" {
  set_time_limit(120s)
  var move = Move {
    link: Link { ..usual_link, bytes_per_second: each(500_000, 150_000) },
    source: Source.start(full_plan, Budget { keys: 50_000, bytes: 4_000_000, time: 30s }),
    source_data: rows_of(5000, 992),
  }

  move.expect_moved_by(1h)
  expect move.tally.freeze_time < 1s and move.tally.handover_time < 1s
}

// One row of 5 MB is rewritten every 15 s, and 500 small ones a second, which is 43% of the link.
fn move_with_large_row() -> Move {
  var source_data = rows_of(50_000, 192)
  source_data.set(key_of(0), List.filled(5_000_000, u8(7)))
  Move {
    link: megabyte_link,
    source: Source.start(full_plan, Budget { keys: 100, bytes: 100_000, time: 200ms }),
    source_data,
    clients: Clients {
      writers: [
        Writer { rows: 1, value_size: 5_000_000, interval: 15s, starts_at: start + 15s },
        Writer { rows: 50_000, value_size: 192, interval: 2ms },
      ],
    },
  }
}

test "a large row that keeps being rewritten doesn't keep a move from ending" {
  set_time_limit(120s)
  var move = move_with_large_row()
  move.expect_moved_by(25s)
}

test "nor does it if probes overtake it, so that it's taken for lost at first" {
  set_time_limit(120s)
  var move = move_with_large_row()
  move.link.faults.probes_overtake = true
  move.expect_moved_by(60s)
}

type Window = Int where 1 <= it <= 16
type Milliseconds = Int where 0 <= it <= 5000
type KilobytesPerSecond = Int where 1 <= it <= 100
type ValueSize = Int where 0 <= it <= 30_000
type ValueSizes = List<ValueSize> where it.size <= 30

// Small rows, with others of any size among them, on a link of any speed.
data Trial {
  window: Window,
  speed: KilobytesPerSecond,
  delay_ms: Milliseconds,
  store_ms: Milliseconds,
  sizes: ValueSizes,
  rewritten_size: ValueSize,
}

fn Trial.move(self, resend_after: Duration) -> Move {
  var source_data = rows_of(90, 20)
  for i, size in @sizes { source_data.set(key_of(3 * i), List.filled(size, u8(7))) }

  budget = Budget { keys: 5, bytes: 100_000, time: 1h }
  settings = Settings { batch_keys: 4, batch_bytes: 1000, window: @window, resend_after }
  Move {
    link: Link { bytes_per_second: 1000 * @speed, delay: 1ms * @delay_ms },
    peer: new_peer(store_time: 1ms * @store_ms),
    source: Source.start(full_plan, budget, settings),
    source_data,
    clients: Clients { writers: [Writer { rows: 1, value_size: @rewritten_size, interval: 1s }] },
  }
}

test "if nothing is lost or dropped, no batch is sent twice, and no client waits any longer" (
  trial: Trial,
) {
  set_time_limit(120s)
  var move = trial.move(resend_after: 1s), patient = trial.move(resend_after: 24h)
  move.expect_moved_by(1h)
  patient.expect_moved_by(1h)
  expect move.tally.copies == 0

  // A few small messages may be ahead of the freeze's batch, or of the handover.
  leeway = 1s * 500 / move.link.bytes_per_second
  expect move.tally.freeze_time + move.tally.handover_time
    <= patient.tally.freeze_time + patient.tally.handover_time + leeway
}

// A `resend_after` that only just lets a window of the largest batches across within 30 of it.
fn Trial.least_resend_after(self) -> Duration {
  largest = 1200 + max(@sizes.max() else 0, @rewritten_size)
  ((1ms * largest / @speed + 1ms * @store_ms) * @window + 1ms * @delay_ms) / 30 + 1us
}

test "if probes overtake batches, the wait grows until they don't" (trial: Trial) {
  set_time_limit(120s)
  var move = trial.move(trial.least_resend_after())
  move.link.faults.probes_overtake = true
  move.expect_moved_by(1h)
  expect move.tally.copies <= 10 * trial.window
}

// Slow links that lose nothing, where whatever is sent twice holds up all that comes after it.

test "10 MB cross a link of 500 or 900 kB/s within 90 s, for at most 40 MB sent" {
  set_time_limit(120s)
  var move = Move {
    link: Link { bytes_per_second: each(500_000, 900_000), delay: 1ms },
    source: Source.start(full_plan, Budget { keys: 1000, bytes: 1_000_000, time: 200ms }),
    source_data: rows_of(5000, 2000),
  }

  move.expect_moved_by(90s)
  expect move.tally.sent_bytes <= 40_000_000
}

// Each pass leaves the link idle for a while, so a writer with a load of over a half may outrun the
// move. The probes have to die out even then.
fn expect_few_probes(conditions: Conditions, load: Share) {
  var move = conditions.move()
  if load > 0 { move.clients.writers = [conditions.writer(load)] }
  if move.is_done_by(conditions.round_trip() * 200) { move.expect_moved() } else { expect load > 5 }

  expect move.tally.copies == 0 and move.tally.probes <= 10
}

test "waits that end too soon only cost a few probes, on any link within the limit" (
  conditions: Conditions,
  load: Share,
) {
  set_time_limit(120s)
  expect_few_probes(conditions, load)
}

// Its batches are acknowledged every 0.9 s, but the first of each pass takes 1.15 s.
test "a link that's only slow at the start of each pass isn't taken for a quick one" {
  expect_few_probes(Conditions { window: 6, tenths: 69, queueing: 4, delay: 0, storing: 1 }, 9)
}

test "nor is one that's only quick for the short batch at the end of each pass" {
  expect_few_probes(Conditions { window: 1, tenths: 13, queueing: 1, delay: 0, storing: 0 }, 7)
  expect_few_probes(Conditions { window: 2, tenths: 14, queueing: 5, delay: 1, storing: 0 }, 9)
}
