// A plain model of the speed and the throttle, for tests/simulation.tests to compare a source with.
// It's told of every tick of the clock, and keeps every batch's size.

import shardmove { Message, Position, Throttle, Ticket }

pub data ThrottleModel {
  speed: Int? = none,
  // The batches that have been sent since the last crash, and not acknowledged.
  batches: List<(Position, Int)> = [],
  newest: Int = 0,
  pass_time: Duration? = none,
  pass_bytes: Int = 0,
  is_pass_small: Bool = false,
  throttle: Throttle? = none,
  is_on: Bool = false,
  // In millionths of a byte. There's none without a limit.
  allowance: Int? = none,
  costs: Map<Ticket, Int> = Map(),
}

pub fn ThrottleModel.limit(self) -> Int? {
  throttle = try @throttle
  if @is_on { max((try @speed) * throttle.share / 100, throttle.floor) } else { none }
}

// Starts the allowance full, and keeps it to a tenth of a second's worth.
fn ThrottleModel.add(edit self, millionths: Int) {
  limit = @limit() else return
  full = limit * 1_000_000 / 10
  @allowance = min((@allowance else full) + millionths, full)
}

pub fn ThrottleModel.holds_writes(self) -> Bool { @allowance is some(left) and left < 0 }

pub fn ThrottleModel.pass(edit self, time: Duration) {
  @pass_time = @pass_time.map(so_far => so_far + time)
  if @limit() is some(limit) { @add(limit * time.micros()) }
}

pub fn ThrottleModel.begin_pass(edit self, is_small: Bool) {
  (@pass_time, @pass_bytes, @is_pass_small) = (0s, 0, is_small)
}

pub fn ThrottleModel.send(edit self, message: Message) {
  :batch(batch) = message.content else return
  if message.position.number <= @newest { return }
  @newest = message.position.number

  var bytes = 0
  for change in batch.changes { bytes += change.key.size + (change.value else []).size }
  @batches.push((message.position, bytes))
}

pub fn ThrottleModel.acknowledge(edit self, through: Position) {
  while @batches.first() is some((position, bytes))
      and position.attempt == through.attempt
      and position.number <= through.number {
    @pass_bytes += bytes
    _ = @batches.remove(0)
    if not @is_pass_small and @pass_time is some(time) and time > 0s and position == through {
      @speed = @pass_bytes * 1_000_000 / time.micros()
      @add(0)
    }
  }
}

pub fn ThrottleModel.set_throttle(edit self, throttle: Throttle?) {
  if throttle == @throttle { return }
  (@throttle, @allowance, @costs) = (throttle, none, Map())
  @is_on = throttle?.starts is some(:at_once)
  @add(0)
}

pub fn ThrottleModel.stall(edit self) {
  @is_on = @throttle is not none
  @add(0)
}

pub fn ThrottleModel.end_copying(edit self) {
  @set_throttle(none)
  @batches.clear()
}

pub fn ThrottleModel.serve(edit self, ticket: Ticket, cost: Int) {
  if @limit() is none { return }
  @costs[ticket] = cost
  @add(-cost * 1_000_000)
}

// Gives a write back up to this many bytes.
pub fn ThrottleModel.end_write(edit self, ticket: Ticket, most: Int) {
  if @costs.get(ticket) is some(cost) { @add(min(cost, most) * 1_000_000) }
}
