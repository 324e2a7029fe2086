// This file is only here for its proofs. A Ledger is a real Source and a clock, with accounts of
// what its throttle has charged and allowed. Each method is one thing that can happen, and every
// method has to keep the claims below. Acknowledgments may say anything, or never come.
//
// The accounts cover one stretch of time, which may begin at any moment.

import ./allowance { full_level, in_millionths }
import ./keys { Key, Value }
import ./protocol { Ack, Count }
import ./settings { Budget, Throttle }
import ./source { Admission, Row, Source }
import ./writes { Ticket }

// The accounts do their own sums, since they're a check on the allowance's.
const millionths_per_byte = 1_000_000

// In millionths of a byte: a stretch's charges less what was given back, what the limit allowed
// meanwhile, and a full allowance at its start.
data Accounts { spent: i128 = 0, allowed: i128 = 0, full: i128 }

// For a stretch that begins now. A full allowance is a tenth of a second's worth.
fn Accounts.new(source: Source) -> Accounts {
  Accounts { full: i128(source.limit() else 0) * millionths_per_byte / 10 }
}

pub type Ledger {
  source: Source,
  now: MonotonicTime,
  // The last write that this throttle served under a limit.
  last_cost: Count = 0,
  last_served_at: MonotonicTime,
  accounts: Accounts,
}
  // Over any stretch, the writers get no more than the limit allowed, a full allowance and one
  // write.
  claim @accounts.spent <= @accounts.allowed + @accounts.full + in_millionths(@last_cost)
  // The remaining claims say why. All that was spent came out of the allowance, and any debt is
  // what's left of the last write, which is paid off at the floor or faster.
  claim @last_served_at <= @now
  claim if @source.limiter is some(limiter) and limiter.allowance is some(allowance) {
    allowance.as_of <= @now
      and @accounts.spent + allowance.level(@now) <= @accounts.allowed + @accounts.full
      and allowance.level(@now)
        >= min(0, @paid_at(limiter.throttle.floor) - in_millionths(@last_cost))
  }

// How much of the last write this many bytes a second would have paid for by now.
spec fn Ledger.paid_at(self, rate: Int) -> Int { rate * (@now - @last_served_at).micros() }

// Any source will do, such as one that has just recovered, once its throttle has been removed.
pub fn Ledger.new(take source: Source, now: MonotonicTime) -> Ledger {
  source.set_throttle(none)
  Ledger { accounts: Accounts(source), source, now, last_served_at: now }
}

pub fn Ledger.begin_stretch(edit self) { @accounts = Accounts(@source) }

pub fn Ledger.pass_time(edit self, until: MonotonicTime) {
  if until < @now { return }

  // The allowance grows at the limit until it's full, and that's no slower than the floor.
  spec micros = (until - @now).micros()
  prove if @source.limiter is some(limiter) and limiter.allowance is some(allowance) {
    allowance.level(until)
        == min(allowance.level(@now) + allowance.limit * micros, full_level(allowance.limit))
      and allowance.limit * micros >= limiter.throttle.floor * micros
      and limiter.throttle.floor * (until - @last_served_at).micros()
        == @paid_at(limiter.throttle.floor) + limiter.throttle.floor * micros
  }

  @accounts.allowed += i128(@source.limit() else 0) * (until - @now).micros()
  @now = until
}

pub fn Ledger.begin_write(edit self, key: Key, value_size: Size) -> Admission {
  // A throttle holds writes no longer than the last one that it served takes at the floor.
  claim if result is :hold and @source.stage() is not :handing_over and not @source.is_frozen() {
    @source.limiter is some(limiter)
      and @paid_at(limiter.throttle.floor) < in_millionths(@last_cost)
  }

  admission = @source.begin_write(key, value_size, @now)
  if admission is :serve(_) and @source.limit() is not none {
    (@last_cost, @last_served_at) = (key.size + value_size, @now)
    @accounts.spent += i128(@last_cost) * millionths_per_byte
  }

  admission
}

pub fn Ledger.end_write(edit self, ticket: Ticket, is_refused: Bool) {
  write = @source.open.writes.get(ticket) else return
  due = if is_refused {
    write.bytes
  } else {
    min(@source.tracker.waiting_size(write.key), write.bytes)
  }

  given_back = if @source.has_charged(ticket) { due } else { 0 }

  {
    if is_refused { @source.end_refused_write(ticket) } else { @source.end_write(ticket) }
  } catch _ {
    return
  }

  @accounts.spent -= i128(given_back) * millionths_per_byte
}

// A different throttle has accounts of its own.
pub fn Ledger.set_throttle(edit self, throttle: Throttle?) {
  if throttle == @source.limiter?.throttle { return @source.set_throttle(throttle) }
  @source.set_throttle(throttle)
  @accounts = Accounts(@source)
  @last_cost = 0
}

// These two may bring the first limit, and nothing is charged before that.

pub fn Ledger.ask_source(edit self) {
  had_limit = @source.limit() is not none
  _ = @source.next(@now)
  if not had_limit { @accounts = Accounts(@source) }
}

pub fn Ledger.deliver_ack(edit self, ack: Ack) {
  had_limit = @source.limit() is not none
  @source.receive(ack, @now) catch _ {}
  if not had_limit { @accounts = Accounts(@source) }
}

// The rest make no difference to the accounts.

pub fn Ledger.report_save(edit self) {
  @source.saved() catch _ {}
}

pub fn Ledger.report_scan(edit self, rows: List<Row>, has_more: Bool) {
  @source.scanned(rows, has_more) catch _ {}
}

pub fn Ledger.report_read(edit self, values: List<Value?>) {
  @source.copied(values) catch _ {}
}

pub fn Ledger.set_budget(edit self, budget: Budget) { @source.set_budget(budget) }

pub fn Ledger.abort(edit self) {
  @source.abort() catch _ {}
}
