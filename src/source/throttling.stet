// The copy's speed, and the throttle that holds the writers to a share of it.

part of source

// How fast the copy is going, in bytes of keys and values a second. There's none until a batch has
// been acknowledged.
pub fn Source.speed(self) -> Int? { @gauge.speed }

fn Source.update_speed(edit self, bytes: Count, now: MonotonicTime) {
  proved require @is_saved

  @gauge.note_acknowledged(bytes, now)
  speed = @gauge.speed else return
  if edit @limiter is some(limiter) { limiter.follow_speed(speed, now) }
}

// Gives, changes or removes the throttle. Giving the same one again changes nothing, and a
// different one starts afresh. It isn't saved, and does nothing once the copying is over.
pub fn Source.set_throttle(edit self, throttle: Throttle?) {
  claim if @stage() is not :copying or throttle == (old @limiter)?.throttle {
    identical(self, old self)
  } else {
    @limiter?.throttle == throttle
      and @limiter?.is_on == throttle.map(given => given.starts is :at_once)
  }

  if @record.stage is not :copying or throttle == @limiter?.throttle { return }
  @limiter = throttle.map(given => Limiter(given, @gauge.speed))
}

fn Source.throttle_if_stalled(edit self) {
  awaits_stall = @limiter is some(given) and not given.is_on
  if not awaits_stall or @trend() is not :stalled { return }
  if edit @limiter is some(limiter) { limiter.turn_on(@gauge.speed) }
}

// How many bytes a second the writers may write, if a throttle is on and there's a speed.
pub fn Source.limit(self) -> Int? {
  claim if @limiter is some(limiter) and limiter.is_on and @speed() is some(speed) {
    @stage() is :copying
      and result == max(speed * limiter.throttle.share / 100, limiter.throttle.floor)
  } else {
    result is none
  }

  @limiter?.allowance?.limit
}

// If the throttle is holding writes now, when it will stop.
fn Source.throttled_until(self, now: MonotonicTime) -> MonotonicTime? {
  (try @limiter?.allowance).overdrawn_until(now)
}

// The rest is for claims.

spec fn Source.is_throttle_on(self) -> Bool { @limiter is some(limiter) and limiter.is_on }

// In millionths of a byte, if there's a limit.
internal spec fn Source.allowance_at(self, now: MonotonicTime) -> Int? {
  if @limiter?.allowance is some(allowance) { allowance.level(now) } else { none }
}

spec fn Source.is_overdrawn(self, now: MonotonicTime) -> Bool {
  @allowance_at(now) is some(level) and level < 0
}

// Whether the throttle that's in force charged this write.
internal fn Source.has_charged(self, ticket: Ticket) -> Bool {
  @limiter is some(limiter) and limiter.charged.has(ticket)
}

// Whether the allowance has gained these bytes, as far as they fit, if that write was charged.
spec fn Source.has_given_back(self, before: Source, ticket: Ticket, bytes: Int) -> Bool {
  gain = if before.has_charged(ticket) { in_millionths(bytes) } else { 0 }
  every time: MonotonicTime {
    if before.allowance_at(time) is some(level) and before.limiter?.allowance is some(allowance) {
      @allowance_at(time) == min(level + gain, full_level(allowance.limit))
    }
  }
}
