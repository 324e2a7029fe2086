// The throttle, call by call.

import shardmove { Budget, Settings, Source, Throttle }
import ./helpers/by_hand {
  acknowledge, at, begin_copy, begin_write, budget, copy_keys, end_first_pass, plan, recovered, row,
  sent, write,
}

const half = Throttle { share: 50, floor: 100, starts: :at_once }
const half_on_stall = Throttle { ..half, starts: :on_stall }

// Gives the source a throttle, and has a batch of 10,000 bytes acknowledged at 1 s.
fn begin_throttled_copy(edit source: Source, throttle: Throttle) {
  source.set_throttle(throttle)
  batch = begin_copy(edit source)
  expect source.speed() is none and source.limit() is none
  acknowledge(edit source, batch, 1s)
  expect source.speed() == 10_000
}

fn throttled(throttle: Throttle = half, settings: Settings = Settings {}) -> Source {
  var source = Source.start(plan, budget, settings)
  begin_throttled_copy(edit source, throttle)
  source
}

test "the limit is a share of the speed, rounded down, or the floor if that's more" {
  expect throttled().limit() == 5000
  expect throttled(Throttle { ..half, floor: 8000 }).limit() == 8000

  var source = throttled(Throttle { ..half, share: 99 })
  source.scanned([], has_more: false)
  batch = sent(edit source, 1s)
  acknowledge(edit source, batch, 3s)
  expect source.speed() == 3333 and source.limit() == 3299
}

test "the limit follows the speed from pass to pass" {
  var source = throttled()
  write(edit source, "k0", 998, 1s)
  end_first_pass(edit source)
  batch = copy_keys(edit source, 2s)
  acknowledge(edit source, batch, 2.5s)
  expect source.speed() == 2000 and source.limit() == 1000
}

test "a throttle that waits for a stall has no limit until then, and stays on afterward" {
  expect throttled(half_on_stall, Settings { expected_keys: 4 }).limit() is none

  var source = throttled(half_on_stall, Settings { expected_keys: 3 })
  expect source.limit() == 5000
  end_first_pass(edit source)
  source.set_throttle(half_on_stall)
  expect source.trend() != :stalled and source.speed() == 5000 and source.limit() == 2500

  source.set_throttle(Throttle { ..half_on_stall, share: 60 })
  _ = source.next(at(2s))
  expect source.limit() is none
}

test "one that's given during a stall starts with the next step, even a wait" {
  var source = throttled(half, Settings { expected_keys: 3 })
  source.set_throttle(half_on_stall)
  expect source.trend() == :stalled and source.limit() is none
  expect source.next(at(1s)) is :wait(_) and source.limit() == 5000
}

test "the step that begins a pass starts the throttle, if that pass makes the stall" {
  var source = throttled(half_on_stall, Settings { patience: 1 })
  write(edit source, "k0", 998, 1s)
  end_first_pass(edit source)
  batch = copy_keys(edit source, 2s)
  write(edit source, "k0", 998, 2s)
  acknowledge(edit source, batch, 3s)
  expect source.limit() is none
  expect source.next(at(3s)) is :read(_) and source.limit() == 500
}

test "there's no limit once the copying is over, whatever is given then" {
  var source = throttled()
  if each(true, false) {
    source.abort()
  } else {
    end_first_pass(edit source)
    empty_batch = sent(edit source, 2s)
    acknowledge(edit source, empty_batch, 3s)
    expect source.next(at(3s)) is :save(_) and source.stage() == :handing_over
  }

  expect source.limit() is none
  source.set_throttle(Throttle { ..half, share: 60 })
  expect source.limit() is none
}

// Expects that a write is held until exactly this time, and that a wait ends then.
fn expect_held_until(source: Source, time: Duration) {
  var twin = copy source
  expect twin.next(at(time - 1us)) == :wait(at(time))
  expect twin.begin_write("k1", 0, at(time - 1us)) == :hold
  expect twin.begin_write("k1", 0, at(time)) is :serve(_)
}

// Returns a source whose allowance of 500 bytes has been charged 1,500 at 1 s.
fn overdrawn() -> Source {
  var source = throttled()
  write(edit source, "k0", 1498, 1s)
  source
}

test "writes to the range are held while the allowance is below zero, and nothing else is" {
  var source = overdrawn()
  expect source.begin_write("k1", 1, at(1s)) == :hold
  expect source.route_read("k1") == :serve and source.begin_write("A", 1, at(1s)) == :outside
  expect source.next(at(1s)) == :wait(at(1.2s))
  expect source.begin_write("k1", 1, at(1.199s)) == :hold
  expect source.begin_write("k1", 1, at(1.2s)) is :serve(_)
}

test "writes go on at the floor while the destination is silent, and idle time isn't saved up" {
  var source = throttled(Throttle { ..half, floor: 8000 })
  var served = List<Duration>()
  for ms in 1000..=11_000 {
    while source.begin_write("n{served.size.zero_pad(3)}", 996, at(1ms * ms)) is :serve(ticket) {
      source.end_write(ticket)
      served.push(1ms * ms)
    }
  }

  expect served == [1s] + List.filled_by(80, i => 1.025s + 125ms * i)
  for i in 0..9 { write(edit source, "p{i}", 98, 71s) }
  expect source.begin_write("p9", 98, at(71s)) == :hold
}

test "giving the same throttle again keeps the allowance as it is" {
  var source = overdrawn()
  source.set_throttle(half)
  expect_held_until(source, 1.2s)
}

test "a different throttle starts with a full allowance" {
  var source = overdrawn()
  source.set_throttle(Throttle { ..half, share: 60 })
  expect source.limit() == 6000
  write(edit source, "k1", 1198, 1s)
  expect_held_until(source, 1.1s)
}

test "removing the throttle or aborting serves a held write at once" {
  var source = overdrawn()
  if each(true, false) { source.set_throttle(none) } else { source.abort() }
  expect source.limit() is none
  for _ in 0..2 { write(edit source, "k1", 1_000_000, 1s) }
}

test "after a crash, the throttle holds nothing until a batch is acknowledged" {
  var source = recovered()
  source.set_throttle(half)
  for _ in 0..2 { write(edit source, "z", 1_000_000, -5s) }
  begin_throttled_copy(edit source, half)
  write(edit source, "k0", 1498, 1s)
  expect_held_until(source, 1.2s)
}

test "a freeze holds a write though the allowance is full, and charges nothing for it" {
  var source = throttled()
  end_first_pass(edit source)
  empty_batch = sent(edit source, 2s)
  expect source.is_frozen() and source.begin_write("k1", 1 << 50, at(2s)) == :hold
  acknowledge(edit source, empty_batch, 2.5s)
  expect source.speed() == 5000
  expect source.begin_write("k1", 1, at(2h)) is :serve(_)
}

// Has the second scan find this many rows, and acknowledges its batch at 2 s.
fn scan_more(edit source: Source, rows: Size) {
  source.scanned(List.filled_by(rows, i => row("m{i.zero_pad(2)}")), has_more: true)
  batch = sent(edit source, 1s)
  expect source.next(at(1s)) is :scan(_)
  acknowledge(edit source, batch, 2s)
}

test "the allowance grows at the limit of the moment" {
  var source = throttled()
  write(edit source, "k0", 8248, 1s)
  scan_more(edit source, 1)
  expect source.limit() == 2750
  expect_held_until(source, 3s)
}

test "a lower limit cuts a full allowance, and a higher one doesn't fill it" {
  (rows, left) = each((Size(1), 275), (40, 500))
  var source = throttled()
  scan_more(edit source, rows)
  limit = source.limit() else panic("the throttle is on")
  write(edit source, "z", left + limit - 1, 2s)
  expect_held_until(source, 3s)
}

test "parts of a byte add up, and a wait is rounded up to the microsecond" {
  var source = throttled(Throttle { ..half, floor: 7001 })
  write(edit source, "z", 700, 1s)
  for byte in 1..=1000 {
    // The allowance started at 700.1 bytes.
    time = 1s + 1us * (byte * 1_000_000 - 100_000).ceil_div(7001)
    expect_held_until(source, time)
    write(edit source, "y", 0, time)
  }
}

test "a time that's reported out of order adds nothing, and takes nothing away" {
  var source = throttled()
  write(edit source, "x", 499, 5s)
  write(edit source, "y", 499, 4s)
  expect_held_until(source, 5.1s)
}

test "the largest write overflows nothing, under the lowest limit or the highest" {
  var source = Source.start(plan, budget)
  floor = each(1, Int.max_value())
  source.set_throttle(Throttle { ..half, floor })
  batch = begin_copy(edit source)
  acknowledge(edit source, batch, 3h)
  write(edit source, "z", 1 << 56, 3h)
  expect source.limit() == floor
  expect source.next(at(3h))
    == :wait(if floor == 1 { MonotonicTime.distant_future() } else { none })
  expect (source.begin_write("z", 0, MonotonicTime.distant_future()) == :hold) == (floor == 1)
}

test "a rewrite gets back the size at which its key was waiting, and a refused write gets all" {
  var source = throttled()
  for _ in 0..100 { write(edit source, "k0", 398, 1s) }
  for _ in 0..100 {
    ticket = begin_write(edit source, "k1", 398, 1s)
    source.end_refused_write(ticket)
  }

  write(edit source, "k0", 598, 1s)
  expect_held_until(source, 1.02s)

  // The first pass has yet to cover this key, though it has raced with the scan.
  write(edit source, "z", 599, 1.02s)
  expect_held_until(source, 1.14s)
  write(edit source, "z", 599, 1.14s)
  expect_held_until(source, 1.26s)
}

test "a rewrite gets back no more than it cost" {
  var source = overdrawn()
  write(edit source, "k0", 0, 1.2s)
  write(edit source, "z", 4, 1.2s)
  expect_held_until(source, 1.201s)
}

test "a key waits until its read is handed out, in this pass or the next" {
  var source = throttled(Throttle { ..half, floor: 5000 }, Settings { batch_keys: 1 })
  for key in ["k0", "k1"] { write(edit source, key, 98, 1s) }
  end_first_pass(edit source)
  expect source.next(at(2s)) == :read(["k1".bytes])
  for key in ["k0", "k1", "k0", "k1"] { write(edit source, key, 98, 2s) }
  write(edit source, "z", 499, 2s)
  expect_held_until(source, 2.02s)
}

test "what's given back doesn't take the allowance past full" {
  var source = throttled()
  ticket = begin_write(edit source, "k0", 998, 1s)
  write(edit source, "k1", 0, 5s)
  source.end_refused_write(ticket)
  write(edit source, "z", 999, 5s)
  expect_held_until(source, 5.1s)
}

test "a write gets nothing back from a throttle that didn't charge it" {
  var source = throttled()
  write(edit source, "k0", 398, 1s)
  was_charged = each(true, false)
  if not was_charged { source.set_throttle(none) }
  ticket = begin_write(edit source, "k0", 398, 1s)
  source.set_throttle(each(none, some(Throttle { ..half, share: 60 })))
  source.set_throttle(half)

  write(edit source, "z", 999, 1s)
  if each(true, false) { source.end_write(ticket) } else { source.end_refused_write(ticket) }
  expect_held_until(source, 1.1s)
}

test "nor does one that began before there was a speed" {
  var source = Source.start(plan, budget)
  source.set_throttle(half)
  ticket = begin_write(edit source, "k0", 398, -5s)
  begin_throttled_copy(edit source, half)
  write(edit source, "z", 999, 1s)
  source.end_refused_write(ticket)
  expect_held_until(source, 1.1s)
}
