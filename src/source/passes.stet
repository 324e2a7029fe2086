// What follows each pass: another pass, a freeze or the handover.

part of source

// The keys that changed since they were copied, and the writes in progress. It leaves out what the
// first pass hasn't reached, and what's on its way to the destination.
pub fn Source.remainder(self) -> Amount {
  claim result.keys == @tracker.changed().keys + @open.writes.size
  claim result.bytes == @tracker.changed().bytes + @open.writes.values().sum(write => write.bytes)

  @tracker.changed().plus(@open.amount())
}

// Whether the passes are converging. The source keeps copying whatever this says.
pub fn Source.trend(self) -> Trend {
  is_first_pass = @tracker.unscanned is not none
  @history.trend(@budget, if is_first_pass { @settings.expected_keys } else { none })
}

// Whether everything in the last pass has been read, sent and acknowledged.
fn Source.is_between_passes(self) -> Bool {
  @record.stage is :copying
    and @tracker.is_pass_over()
    and @job is :idle
    and @outbox.messages.is_empty()
}

// Decides what follows a pass that has been acknowledged.
fn Source.plan_pass(edit self, now: MonotonicTime) {
  proved require @is_between_passes()

  if @is_frozen() {
    // No write has begun since the remainder fit the budget that this freeze began under.
    @gauge.begin_pass(is_too_small: true)

    // Ownership passes here, since the record may reach the disk even if that's never reported.
    if not @tracker.has_changes() and @open.is_empty() { @enter(:handing_over, @outbox.last) }
  } else {
    remainder = @remainder()
    fits = @budget.fits(remainder)
    freezes = fits and @freezer.resting_until(now) is none
    @gauge.begin_pass(is_too_small: fits)

    // Otherwise the source is only waiting, and would count the same pass on every call.
    if freezes or @tracker.has_changes() { @history.note_pass(remainder) }
    if freezes { @begin_freeze(now) }
  }

  @tracker.begin_pass()
}

fn Source.begin_freeze(edit self, now: MonotonicTime) {
  proved require @is_between_passes()

  @freezer.begin(@budget, now)

  // A handover can't be taken back, so the destination has to answer during the freeze, even if
  // there's nothing left to copy.
  if not @tracker.has_changes() { @add_batch(Batch {}) }
}

pub fn Source.is_frozen(self) -> Bool { @freezer.freeze is not none }

fn Source.thaw_if_late(edit self, now: MonotonicTime) {
  if @freezer.note_time(now) is some(budget) { @note_given_up_freeze(budget) }
}

// One that began under another budget says nothing about this one.
fn Source.note_given_up_freeze(edit self, budget: Budget) {
  if budget == @budget { @history.note_given_up_freeze() }
}

// Changes the budget for later freezes.
pub fn Source.set_budget(edit self, budget: Budget) {
  if budget != @budget { @history.forget_given_up_freezes() }
  @budget = budget
}
