// Judges whether the passes are getting anywhere.

import ./backlog { Amount }
import ./settings { Budget, Positive }

pub type Trend =
  // There haven't been enough passes to tell.
  | unknown
  // The remainder fits the budget, or is shrinking toward it.
  | converging
  // Keys change or are added as fast as they're copied. Slow the writers down, raise the budget or
  // abort.
  | stalled
  // The passes aren't stalled, but the freezes run out of time, or read more than the budget's
  // bytes. Change the budget or abort.
  | freezes_expire

pub type History {
  patience: Positive,
  // How many rows the first pass has found.
  scanned_rows: Int = 0,
  // The remainders that the latest passes left, oldest first.
  remainders: List<Amount> = [],
  // How many freezes under the current budget have run out of time or read too much.
  given_up_freezes: Int = 0,
}
  // Only the passes decide whether there's a stall. A throttle may be waiting for one.
  claim every pub method except [note_scan, note_pass] {
    every budget: Budget {
      every expected_keys: Size? {
        (@trend(budget, expected_keys) is :stalled)
          == ((old self).trend(budget, expected_keys) is :stalled)
      }
    }
  }

pub fn History.new(patience: Positive) -> History { History { patience } }

pub fn History.note_scan(edit self, rows: Size) { @scanned_rows += rows }

pub fn History.note_pass(edit self, remainder: Amount) {
  @remainders.push(remainder)
  if @remainders.size - @patience > @patience { @remainders.remove(0) }
}

pub fn History.note_given_up_freeze(edit self) { @given_up_freezes += 1 }

pub fn History.forget_given_up_freezes(edit self) { @given_up_freezes = 0 }

// `expected_keys` is what the first pass is judged by, so it's none once that pass is over.
pub fn History.trend(self, budget: Budget, expected_keys: Size? = none) -> Trend {
  if expected_keys is some(expected) and @is_first_pass_outrun(expected) { return :stalled }

  of_passes = @trend_of_passes(budget)
  if of_passes is not :stalled and @given_up_freezes >= @patience {
    :freezes_expire
  } else {
    of_passes
  }
}

// A new row looks like any other, so only the number of them shows that the range is growing.
fn History.is_first_pass_outrun(self, expected_keys: Size) -> Bool {
  @scanned_rows > i128(expected_keys) * @patience
}

// Compares the best of the last `patience` passes with the best of as many before them, so that one
// burst of writes doesn't look like a stall, nor a seesaw like progress.
fn History.trend_of_passes(self, budget: Budget) -> Trend {
  latest = @remainders.last() else return :unknown
  if budget.fits(latest) { return :converging }
  if @remainders.size <= @patience { return :unknown }

  split = @remainders.size - @patience
  earlier = least(@remainders[..split])
  recent = least(@remainders[split..])
  keys_improve = latest.keys <= budget.keys or has_shrunk(earlier.keys, recent.keys)
  bytes_improve = latest.bytes <= budget.bytes or has_shrunk(earlier.bytes, recent.bytes)
  if keys_improve and bytes_improve { :converging } else { :stalled }
}

// The fewest keys and the fewest bytes, which may be from different passes.
fn least(amounts: [Amount]) -> Amount {
  require not amounts.is_empty()

  var low = amounts[0]
  for amount in amounts {
    low = Amount { keys: min(low.keys, amount.keys), bytes: min(low.bytes, amount.bytes) }
  }

  low
}

// A drop of less than a tenth is taken for noise.
fn has_shrunk(before: i128, after: i128) -> Bool { after < before and after * 10 <= before * 9 }
