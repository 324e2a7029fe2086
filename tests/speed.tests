// The speed that the source reports.

import shardmove { Ack, Budget, Position, Settings, Source }
import ./helpers/by_hand {
  acknowledge, at, begin_copy, begin_write, budget, copy_keys, end_first_pass, plan, recovered, row,
  save, sent, write,
}

// Returns a source whose first batch, of 10,000 bytes, was acknowledged at 1 s.
fn measured_source(settings: Settings = Settings {}) -> Source {
  var source = Source.start(plan, budget, settings)
  batch = begin_copy(edit source)
  expect source.speed() is none
  acknowledge(edit source, batch, 1s)
  expect source.speed() == 10_000
  source
}

fn speed_if_acknowledged_at(time: Duration) -> Int? {
  var source = Source.start(plan, budget)
  batch = begin_copy(edit source)
  acknowledge(edit source, batch, time)
  source.speed()
}

test speed_if_acknowledged_at {
  -1us => none
  0s   => none
  1us  => 10_000_000_000
  6s   => 1666
  3h   => 0
}

test "a batch counts once, whether it's acknowledged in no time, by itself or with the next" {
  var source = Source.start(plan, budget)
  first = begin_copy(edit source)
  source.scanned([row("m0")], has_more: true)
  second = sent(edit source, 0s)
  for time in each<List<Duration>>([], [0s], [500ms, 600ms]) {
    acknowledge(edit source, first, time)
  }

  acknowledge(edit source, second, 2s)
  expect source.speed() == 5500
}

test "an acknowledgment that's a repeat, a stray or refused leaves the speed alone" {
  var source = measured_source()
  source.scanned([], has_more: false)
  for (move_id, attempt, number) in [(1, 1, 1), (1, 0, 2), (2, 1, 2)] {
    source.receive(Ack { move_id, position: Position { attempt, number } }, at(5s))
  }

  ahead = Ack { move_id: 1, position: Position { attempt: 1, number: 3 } }
  expect source.receive(ahead, at(5s)) fails :never_sent
  expect source.speed() == 10_000
}

test "an empty batch lowers the speed, unless it's a freeze's" {
  var source = measured_source()
  end_first_pass(edit source)
  expect source.speed() == 5000

  empty_batch = sent(edit source, 2s)
  expect source.is_frozen()
  acknowledge(edit source, empty_batch, 2.5s)
  expect source.speed() == 5000
}

test "a later pass is timed by itself, from its first read, and a deletion counts for its key" {
  var source = measured_source(Settings { batch_keys: 1 })
  for key in ["k0", "k1"] { write(edit source, key, 998, 1s) }
  end_first_pass(edit source)

  first = copy_keys(edit source, 10s)
  expect source.speed() == 5000
  acknowledge(edit source, first, 10.5s)
  expect source.speed() == 2000

  expect source.next(at(10.6s)) is :read(_)
  source.copied([none])
  second = sent(edit source, 10.6s)
  acknowledge(edit source, second, 11s)
  expect source.speed() == 1002
}

test "a pass that began within the budget leaves the speed alone, even if no freeze may begin" {
  var source = measured_source()
  end_first_pass(edit source)
  empty_batch = sent(edit source, 2s)
  acknowledge(edit source, empty_batch, 2h)

  size = each(8, 9)
  write(edit source, "k0", size, 2h)
  batch = copy_keys(edit source, 2h)
  expect not source.is_frozen()
  acknowledge(edit source, batch, 2h + 1s)
  expect source.speed() == if size == 8 { 5000 } else { 1000 }
}

test "so does a pass during a freeze, whatever the budget has become" {
  var source = measured_source()
  ticket = begin_write(edit source, "k0", 998, 1s)
  source.set_budget(Budget { ..budget, bytes: 1000 })
  end_first_pass(edit source)
  empty_batch = sent(edit source, 2s)
  source.set_budget(budget)
  source.end_write(ticket)
  acknowledge(edit source, empty_batch, 3s)

  batch = copy_keys(edit source, 3s)
  acknowledge(edit source, batch, 4s)
  expect source.is_frozen() and source.speed() == 5000
}

test "the speed outlasts an abort, but not a crash" {
  var source = measured_source()
  source.abort()
  source.scanned([], has_more: false)
  save(edit source, 2s)
  abort = sent(edit source, 2s)
  acknowledge(edit source, abort, 3s)
  expect source.stage() == :aborted and source.speed() == 10_000
  expect recovered().speed() is none
}
