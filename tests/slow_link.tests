// Moves over a link that loses nothing and queues without limit, so that whatever is sent twice
// holds up all that comes after it.

import bytes
import shardmove { Ack, Budget, Destination, Key, Message, Plan, Range, Settings, Source }
import /demo/store { Store }

const plan = Plan { id: 1, range: Range { start: [] } }
const start = MonotonicTime.distant_past()

// The way to the destination's disk. Acknowledgments only meet the delay.
data Link { bytes_per_second: Int, delay: Duration, store_time: Duration }

type Move {
  link: Link,
  source: Source,
  source_data: Store,
  destination: Destination = Destination.start(plan),
  destination_data: Store = Store(),
  now: MonotonicTime = start,
  sent_bytes: Int = 0,
  // When the link will have taken all that's queued.
  free_at: MonotonicTime = start,
  // What's on its way, and when it arrives.
  messages: Deque<(MonotonicTime, Message)> = Deque(),
  acks: Deque<(MonotonicTime, Ack)> = Deque(),
  // When the update that's being stored will be durable. Messages wait until then.
  stored_at: MonotonicTime? = none,
}

fn key_of(number: Int) -> Key { number.zero_pad(8).bytes }

fn rows_of(count: Int, value_size: Size) -> Store {
  var store = Store()
  for number in 0..count { store.set(key_of(number), List.filled(value_size, u8(7))) }
  store
}

// Runs until the move is done, and returns whether that took no longer than `limit`.
fn Move.ends_within(edit self, limit: Duration) -> Bool {
  while @now <= start + limit {
    @deliver()
    match @source.next(@now) {
      :save(_) => @source.saved()
      :scan(scan) => {
        (rows, has_more) = @source_data.scan(scan)
        @source.scanned(rows, has_more)
      }
      :read(keys) => @source.copied(keys.map(key => @source_data.get(key)))
      :send(message) => @send(message)
      :wait(until) => @sleep(until)
      :done => return true
    }
  }

  false
}

fn Move.send(edit self, take message: Message) {
  size = bytes.encode(message).size
  @sent_bytes += size
  @free_at = max(@free_at, @now) + 1s * size / @link.bytes_per_second
  @messages.push_back((@free_at + @link.delay, message))
}

// Moves the clock on to the next thing that happens.
fn Move.sleep(edit self, until: MonotonicTime?) {
  destination_wakes = @stored_at else @messages.first()?.0
  times = [until, destination_wakes, @acks.first()?.0].filter_map(time => time)
  @now = max(@now, times.min() else panic("the move is stuck"))
}

// Takes one step at the destination, and hands the source an acknowledgment, if either is due.
fn Move.deliver(edit self) {
  if @stored_at is some(time) {
    if time <= @now {
      @stored_at = none
      @acks.push_back((@now + @link.delay, @destination.stored()))
    }
  } else if take_due(edit @messages, @now) is some(message) {
    match @destination.receive(message) {
      :store(update) => {
        @destination_data.apply(update.batch)
        @stored_at = @now + @link.store_time
      }
      :send(ack) => @acks.push_back((@now + @link.delay, ack))
      :drop(reason) => panic("a message was dropped, because {reason.why}")
    }
  }

  if take_due(edit @acks, @now) is some(ack) { @source.receive(ack, @now) }
}

fn take_due<T: Owned>(edit queue: Deque<(MonotonicTime, T)>, now: MonotonicTime) -> T? {
  if (try queue.first()).0 > now { return none }
  (_, packet) = try queue.pop_front()
  packet
}

fn Move.expect_moved(self) {
  expect @source.stage() == :moved
  expect @destination_data.rows_in(plan.range) == @source_data.rows_in(plan.range)
}

test "10 MB cross a link of 500 or 900 kB/s within 90 s, for at most 40 MB sent" {
  set_time_limit(120s)
  var move = Move {
    link: Link { bytes_per_second: each(500_000, 900_000), delay: 1ms, store_time: 3ms },
    source: Source.start(plan, Budget { keys: 1000, bytes: 1_000_000, time: 200ms }),
    source_data: rows_of(5000, 2000),
  }

  expect move.ends_within(90s)
  expect move.sent_bytes <= 40_000_000
  move.expect_moved()
}
