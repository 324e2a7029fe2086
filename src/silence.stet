// Knows how long the destination has owed an answer, which is what `max_silence` limits. Only a
// batch's first copy counts, so neither a probe nor sending again restarts a silence.

pub type Silence {
  // When each unacknowledged batch first went out, oldest first, for those that have.
  pub readonly first_sent: List<MonotonicTime> = [],
  // Since when the destination has owed an answer, and acknowledged nothing new.
  pub readonly since: MonotonicTime? = none,
}
  claim (@since is none) == @first_sent.is_empty()
  claim if @since is some(since) and @first_sent.first() is some(time) { time <= since }

pub fn Silence.new() -> Silence { Silence {} }

pub fn Silence.note_first_copy(edit self, now: MonotonicTime) {
  @first_sent.push(now)
  @since = @since else now
}

// Notes that this many of the oldest batches have been acknowledged. Some may never have gone out.
pub fn Silence.note_acknowledged(edit self, count: Size, now: MonotonicTime) {
  @first_sent.remove_range(0, min(count, @first_sent.size))

  // Tasks may report their times out of order, and no answer is owed before its batch went out.
  @since = @first_sent.first().map(time => max(time, now))
}
