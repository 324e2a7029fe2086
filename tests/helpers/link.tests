// A link that queues without limit, and has no faults unless told to.

import bytes
import shardmove { Ack, Message }

pub data Faults {
  // The batches whose first copy is lost, by their numbers.
  lost: Set<Int> = Set(),
  // Those whose first copy arrives just after the next message, or else 1 s late.
  swapped: Set<Int> = Set(),
  // Whether a probe skips the queue, as it might if each message had its own connection.
  probes_overtake: Bool = false,
}

pub data Link {
  // On the way to the destination. Acknowledgments only meet the delay.
  bytes_per_second: Int,
  delay: Duration,
  faults: Faults = Faults {},
  // When the link will have taken all that's queued.
  free_at: MonotonicTime = MonotonicTime.distant_past(),
  // What's on its way, and when it arrives.
  messages: List<(MonotonicTime, Message)> = [],
  acks: List<(MonotonicTime, Ack)> = [],
  // A swapped batch, until the next message is sent.
  late: Message? = none,
}

pub const usual_link = Link { bytes_per_second: 10_000_000, delay: 5ms }
pub const instant_link = Link { bytes_per_second: Int.max_value(), delay: 0s }

pub fn Link.keeps_batches_in_order(self) -> Bool {
  @faults.lost.is_empty() and @faults.swapped.is_empty()
}

pub fn Link.send(edit self, take message: Message, is_new_batch: Bool, now: MonotonicTime) {
  if @faults.probes_overtake and message.is_probe() { return @arrive_at(now + @delay, message) }

  @free_at = max(@free_at, now) + 1s * bytes.encode(message).size / @bytes_per_second
  arrival = @free_at + @delay

  if is_new_batch and @faults.lost.has(message.position.number) { return }
  if is_new_batch and @faults.swapped.has(message.position.number) {
    @late = message
    return @arrive_at(arrival + 1s, message)
  }

  @arrive_at(arrival, message)
  late = @late.take() else return
  at = @messages.find_where(((time, other)) => time > arrival and other == late) else return
  @messages.remove(at)
  @arrive_at(arrival, late)
}

fn Link.arrive_at(edit self, time: MonotonicTime, take message: Message) {
  @messages.insert(@messages.partition_point(((other, _)) => other <= time), (time, message))
}

pub fn Link.send_ack(edit self, ack: Ack, now: MonotonicTime) { @acks.push((now + @delay, ack)) }

pub fn Link.take_message(edit self, now: MonotonicTime) -> Message? {
  take_due(edit @messages, now)
}

pub fn Link.take_ack(edit self, now: MonotonicTime) -> Ack? { take_due(edit @acks, now) }

fn take_due<T: Owned>(edit queue: List<(MonotonicTime, T)>, now: MonotonicTime) -> T? {
  if (try queue.first()).0 > now { return none }
  (_, packet) = queue.remove(0)
  packet
}
