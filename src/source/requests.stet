// The clients' reads and writes: which are served, and what each write leaves to be copied.

part of source

// Says what to do with a read. Reads carry on during a freeze.
pub fn Source.route_read(self, key: [u8]) -> Route {
  claim (result is :outside) == not @record.plan.range.has(key)
  claim if result is not :outside {
    (result is :hold) == (@stage() is :handing_over)
      and (result is :redirect) == (@stage() is :moved)
  }

  if not @record.plan.range.has(key) { return :outside }
  match @record.stage {
    :copying | :aborting | :aborted => :serve
    // Until the destination has the range, it would only send the request back here.
    :handing_over => :hold
    :moved => :redirect
  }
}

// Asks whether a write may go ahead. `value_size` is the size of the new value, or 0 for a
// deletion.
pub fn Source.begin_write(edit self, key: [u8], value_size: Size, now: MonotonicTime) -> Admission {
  spec calls_off = (old self).is_silent_too_long(now)

  // A write to the range is served unless ownership has passed, a freeze still has time left, or
  // the allowance is below zero. Calling the move off ends the last two.
  claim (result is :serve(_))
    == (@record.plan.range.has(key)
      and @stage() is :copying | :aborting | :aborted
      and (calls_off
        or (not (old @freezer.freeze is some(freeze) and now < freeze.until)
          and not (old self).is_overdrawn(now))))

  // Any other is held until the move is confirmed. One that got `outside` would go untracked.
  claim (result is :redirect) == (@record.plan.range.has(key) and @stage() is :moved)
  claim (result is :outside) == not @record.plan.range.has(key)

  // It counts for its key and the size that was given.
  claim if result is :serve(ticket) {
    @open.writes.get(ticket) is some(write)
      and write.key == key
      and write.bytes == key.size + value_size
  }

  // Under a limit, that's also what it costs. One that isn't served costs nothing.
  claim if calls_off {
    @limiter is none
  } else if result is :serve(ticket) and (old self).allowance_at(now) is some(before) {
    @allowance_at(now) == before - in_millionths(key.size + value_size) and @has_charged(ticket)
  } else {
    identical(@limiter, old @limiter)
  }

  @call_off_if_silent(now)
  @thaw_if_late(now)
  match @route_read(key) {
    :serve if @is_frozen() or @throttled_until(now) is not none => :hold
    :serve => {
      bytes = key.size + value_size
      ticket = @open.begin(Write { key, bytes })
      if edit @limiter is some(limiter) { limiter.charge(ticket, bytes, now) }
      :serve(ticket)
    }
    :hold => :hold
    :redirect => :redirect
    :outside => :outside
  }
}

// Reports that a write is over: it's durable and reads can see it, or else it has failed for good
// and may have changed something.
pub fn Source.end_write(edit self, ticket: Ticket) fails Problem {
  claim fails == not (old @open).writes.has(ticket)

  // Its key now waits at that size, or at a larger one that it already had.
  claim if @stage() is :copying and (old @open).writes.get(ticket) is some(write) {
    @tracker.awaits_scan(write.key)
      or @tracker.size_of(write.key) == max(write.bytes, (old @tracker).size_of(write.key) else 0)
  }

  // It gets back the size that its key already had, up to its cost, unless it may be a new row.
  claim if (old @open).writes.get(ticket) is some(write) {
    waiting = if @tracker.is_unscanned(write.key) {
      0
    } else {
      (old @tracker).size_of(write.key) else 0
    }

    @has_given_back(old self, ticket, min(waiting, write.bytes))
  }

  write = @open.end(ticket) else fail :unknown_ticket

  // Rewriting a key that's already waiting adds nothing to copy.
  if edit @limiter is some(limiter) {
    limiter.settle(ticket, min(@tracker.waiting_size(write.key), write.bytes))
  }

  if @record.stage is :copying { @tracker.note_write(write.key, write.bytes) }
}

// Takes the place of `end_write` for a write that certainly changed nothing, even for a moment,
// such as a failed compare-and-set. Its key isn't copied again, so if in doubt, use `end_write`.
pub fn Source.end_refused_write(edit self, ticket: Ticket) fails Problem {
  claim fails == not (old @open).writes.has(ticket)

  // It no longer counts, and leaves nothing to copy.
  claim not @open.writes.has(ticket)
    and identical(self, Source { ..old self, open: @open, limiter: @limiter })

  claim if (old @open).writes.get(ticket) is some(write) {
    @has_given_back(old self, ticket, write.bytes)
  }

  write = @open.end(ticket) else fail :unknown_ticket
  if edit @limiter is some(limiter) { limiter.settle(ticket, write.bytes) }
}
