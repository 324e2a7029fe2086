// The throttle, call by call.

import shardmove { Budget, Settings, Source, Throttle }
import ./by_hand {
  acknowledge, at, begin_copy, budget, copy_keys, end_first_pass, plan, recovered, sent, write,
}

const half = Throttle { share: 50, floor: 100, starts: :at_once }
const half_on_stall = Throttle { ..half, starts: :on_stall }

// Gives the source a throttle, and has a batch of 10,000 bytes acknowledged at 1 s.
fn begin_throttled_copy(edit source: Source, throttle: Throttle) {
  source.set_throttle(throttle)
  batch = begin_copy(edit source)
  expect source.speed() is none and source.limit() is none
  acknowledge(edit source, batch, 1s)
  expect source.speed() == 10_000
}

fn throttled(throttle: Throttle = half, settings: Settings = Settings {}) -> Source {
  var source = Source.start(plan, budget, settings)
  begin_throttled_copy(edit source, throttle)
  source
}

test "the limit is a share of the speed, rounded down, or the floor if that's more" {
  expect throttled().limit() == 5000
  expect throttled(Throttle { ..half, floor: 8000 }).limit() == 8000

  var source = throttled(Throttle { ..half, share: 99 })
  source.scanned([], has_more: false)
  batch = sent(edit source, 1s)
  acknowledge(edit source, batch, 3s)
  expect source.speed() == 3333 and source.limit() == 3299
}

test "the limit follows the speed from pass to pass" {
  var source = throttled()
  write(edit source, "k0", 998, 1s)
  end_first_pass(edit source)
  batch = copy_keys(edit source, 2s)
  acknowledge(edit source, batch, 2.5s)
  expect source.speed() == 2000 and source.limit() == 1000
}

test "a throttle that waits for a stall has no limit until then, and stays on afterward" {
  expect throttled(half_on_stall, Settings { expected_keys: 4 }).limit() is none

  var source = throttled(half_on_stall, Settings { expected_keys: 3 })
  expect source.limit() == 5000
  end_first_pass(edit source)
  source.set_throttle(half_on_stall)
  expect source.trend() != :stalled and source.speed() == 5000 and source.limit() == 2500

  source.set_throttle(Throttle { ..half_on_stall, share: 60 })
  _ = source.next(at(2s))
  expect source.limit() is none
}

test "one that's given during a stall starts with the next step, even a wait" {
  var source = throttled(half, Settings { expected_keys: 3 })
  source.set_throttle(half_on_stall)
  expect source.trend() == :stalled and source.limit() is none
  expect source.next(at(1s)) is :wait(_) and source.limit() == 5000
}

test "the step that begins a pass starts the throttle, if that pass makes the stall" {
  var source = throttled(half_on_stall, Settings { patience: 1 })
  write(edit source, "k0", 998, 1s)
  end_first_pass(edit source)
  batch = copy_keys(edit source, 2s)
  write(edit source, "k0", 998, 2s)
  acknowledge(edit source, batch, 3s)
  expect source.limit() is none
  expect source.next(at(3s)) is :read(_) and source.limit() == 500
}

test "there's no limit once the copying is over, whatever is given then" {
  var source = throttled()
  if each(true, false) {
    source.abort()
  } else {
    end_first_pass(edit source)
    probe = sent(edit source, 2s)
    acknowledge(edit source, probe, 3s)
    expect source.next(at(3s)) is :save(_) and source.stage() == :handing_over
  }

  expect source.limit() is none
  source.set_throttle(Throttle { ..half, share: 60 })
  expect source.limit() is none
}
