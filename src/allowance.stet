// The bytes that writes may still use under a limit. They're counted in millionths, so that each
// microsecond adds a whole number of them, and nothing is lost to rounding.

import ./protocol { Count }
import ./settings { Positive }

const parts_per_byte = 1_000_000

// These two are for claims, which mustn't share a slip in `parts_per_byte` or `full_at`.
pub spec fn in_millionths(bytes: Int) -> Int { bytes * 1_000_000 }

pub spec fn full_level(limit: Int) -> Int { in_millionths(limit) / 10 }

pub type Allowance {
  // In bytes a second, which is also millionths a microsecond.
  pub readonly limit: Positive,
  balance: i128,
  // The time up to which the balance has grown.
  pub readonly as_of: MonotonicTime = MonotonicTime.distant_past(),
}
  claim @balance <= full_level(@limit)

// What it comes to at this time, if nothing else happens.
pub spec fn Allowance.level(self, now: MonotonicTime) -> Int {
  if now <= @as_of { return @balance }
  min(@balance + @limit * (now - @as_of).micros(), full_level(@limit))
}

// A tenth of a second's worth.
fn full_at(limit: Positive) -> i128 { i128(limit) * 100ms.micros() }

// It starts full.
pub fn Allowance.new(limit: Positive) -> Allowance { Allowance { limit, balance: full_at(limit) } }

// Tasks that share a source may report their times out of order, and an earlier one adds nothing.
fn Allowance.balance_at(self, now: MonotonicTime) -> i128 {
  min(@balance + i128(@limit) * max(now - @as_of, 0s).micros(), full_at(@limit))
}

fn Allowance.grow_until(edit self, now: MonotonicTime) {
  @balance = @balance_at(now)
  @as_of = max(@as_of, now)
}

pub fn Allowance.set_limit(edit self, limit: Positive, now: MonotonicTime) {
  @grow_until(now)
  @limit = limit
  @balance = min(@balance, full_at(limit))
}

pub fn Allowance.charge(edit self, bytes: Count, now: MonotonicTime) {
  @grow_until(now)
  @balance -= i128(bytes) * parts_per_byte
}

// This needs no time, since the balance comes to the same whether it grows before or after.
pub fn Allowance.give_back(edit self, bytes: Count) {
  @balance = min(@balance + i128(bytes) * parts_per_byte, full_at(@limit))
}

// If it's below zero now, the first moment when it's back at zero.
pub fn Allowance.overdrawn_until(self, now: MonotonicTime) -> MonotonicTime? {
  claim (result is none) == (@level(now) >= 0)
  claim every time: MonotonicTime {
    if result is some(until) and time < until { @level(time) < 0 }
  }

  if @balance_at(now) >= 0 { return none }

  micros = (@limit - 1 - @balance) / @limit
  distance = MonotonicTime.distant_future() - @as_of
  if micros > distance.micros() {
    MonotonicTime.distant_future()
  } else {
    @as_of + 1us * Int(micros)
  }
}
