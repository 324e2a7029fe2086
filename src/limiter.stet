// A throttle that the source has been given, and what it has done so far.

import ./allowance { Allowance }
import ./protocol { Count }
import ./settings { Throttle }
import ./writes { Ticket }

pub type Limiter {
  pub readonly throttle: Throttle,
  pub readonly is_on: Bool = false,
  // There's one from when the throttle is on and there's a speed.
  pub readonly allowance: Allowance? = none,
  // The writes in progress that this throttle has charged.
  pub readonly charged: Set<Ticket> = Set(),
}

pub spec fn Limiter.is_set_for(self, speed: Count?) -> Bool {
  if @is_on and speed is some(known) {
    @allowance is some(allowance)
      and allowance.limit == max(known * @throttle.share / 100, @throttle.floor)
  } else {
    @allowance is none
  }
}

pub fn Limiter.new(throttle: Throttle, speed: Count?) -> Limiter {
  var limiter = Limiter { throttle }
  if throttle.starts is :at_once { limiter.turn_on(speed) }
  limiter
}

pub fn Limiter.turn_on(edit self, speed: Count?) {
  @is_on = true
  if speed is some(known) { @allowance = Allowance(@throttle.limit_at(known)) }
}

pub fn Limiter.follow_speed(edit self, speed: Count, now: MonotonicTime) {
  if edit @allowance is some(allowance) {
    allowance.set_limit(@throttle.limit_at(speed), now)
  } else if @is_on {
    @allowance = Allowance(@throttle.limit_at(speed))
  }
}

pub fn Limiter.charge(edit self, ticket: Ticket, cost: Count, now: MonotonicTime) {
  edit allowance = @allowance else return
  allowance.charge(cost, now)
  @charged.add(ticket)
}

// Notes that a write has ended, and gives back these bytes if it was charged.
pub fn Limiter.settle(edit self, ticket: Ticket, bytes: Count) {
  edit allowance = @allowance else return
  if @charged.swap_remove(ticket) { allowance.give_back(bytes) }
}
