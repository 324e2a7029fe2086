// A throttle that the source has been given, and what it has done so far.

import ./protocol { Count }
import ./settings { Positive, Throttle }

pub type Limiter { pub readonly throttle: Throttle, pub readonly is_on: Bool }

pub fn Limiter.new(throttle: Throttle) -> Limiter {
  Limiter { throttle, is_on: throttle.starts is :at_once }
}

pub fn Limiter.turn_on(edit self) { @is_on = true }

pub fn Limiter.limit(self, speed: Count?) -> Positive? {
  if @is_on { @throttle.limit_at(try speed) } else { none }
}
