// Keeps the freeze that's on, gives it up if it costs more than its budget allows, and lets the
// writers rest before the next.

import ./backlog { Backlog }
import ./keys { Key }
import ./protocol { Change }
import ./settings { Budget }

// A freeze is judged by the budget that it began under. `read` has each key that it has read, at
// the largest size that was found.
pub data Freeze { until: MonotonicTime, budget: Budget, read: Backlog = Backlog.empty() }

pub spec fn Freeze.size_read(self, key: Key) -> Int { @read.sizes.get(key) else 0 }

pub type Freezer {
  pub readonly freeze: Freeze? = none,
  // No freeze begins before this.
  rest_until: MonotonicTime = MonotonicTime.distant_past(),
}

pub fn Freezer.new() -> Freezer { Freezer {} }

// If it's too soon for another freeze, when it no longer will be.
pub fn Freezer.resting_until(self, now: MonotonicTime) -> MonotonicTime? {
  if now < @rest_until { @rest_until } else { none }
}

pub fn Freezer.begin(edit self, budget: Budget, now: MonotonicTime) {
  @freeze = Freeze { until: now + budget.time, budget }
}

// Ends the freeze, if one is on, and returns its budget.
pub fn Freezer.thaw(edit self) -> Budget? { @freeze.take()?.budget }

// Gives the freeze up if its time has run out, and then returns its budget.
pub fn Freezer.note_time(edit self, now: MonotonicTime) -> Budget? {
  freeze = try @freeze
  if now < freeze.until { return none }

  // The remainder may still fit, so without a rest the writers would be frozen again at once.
  @rest_until = now + freeze.budget.time
  @thaw()
}

// Gives the freeze up if it has now read too much, and then returns its budget. That can happen
// though the remainder fit, because a write that fails leaves a value of any size to copy.
pub fn Freezer.note_read(edit self, changes: [Change]) -> Budget? {
  edit freeze = @freeze else return none
  freeze.note_read(changes)
  if freeze.read.amount().bytes > freeze.budget.bytes { @thaw() } else { none }
}

fn Freeze.note_read(edit self, changes: [Change]) {
  claim @until == old @until and @budget == old @budget
  claim every key: Key { @size_read(key) >= (old self).size_read(key) }
  claim every change in changes {
    @size_read(change.key) >= change.key.size + (change.value?.size else 0)
  }

  for change in changes { @read.put(change.key, change.size()) }
}
