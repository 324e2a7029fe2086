// Moves over a link that loses nothing and queues without limit, so that whatever is sent twice
// holds up all that comes after it.

import bytes
import shardmove { Ack, Budget, Destination, Key, Message, Plan, Range, Settings, Source }
import /demo/store { Store }

const plan = Plan { id: 1, range: Range { start: [] } }
const start = MonotonicTime.distant_past()

// The drawn moves have batches of three rows, and a message with one of those fits `message_size`.
const batch_keys = 3
const value_size = 200
const message_size = 720

// The way to the destination's disk. Acknowledgments only meet the delay.
data Link { bytes_per_second: Int, delay: Duration, store_time: Duration }

type Move {
  link: Link,
  source: Source,
  source_data: Store,
  destination: Destination = Destination.start(plan),
  destination_data: Store = Store(),
  now: MonotonicTime = start,
  sent_bytes: Int = 0,
  // The number of the newest message that has been sent, and how many batches were sent again.
  newest: Int = 0,
  copies: Int = 0,
  // When the link will have taken all that's queued.
  free_at: MonotonicTime = start,
  // What's on its way, and when it arrives.
  messages: Deque<(MonotonicTime, Message)> = Deque(),
  acks: Deque<(MonotonicTime, Ack)> = Deque(),
  // When the update that's being stored will be durable, and whether messages wait until then.
  stored_at: MonotonicTime? = none,
  queues_messages: Bool = true,
  writer: Writer? = none,
}

// A client that never lets up, and rewrites each of the rows in turn.
data Writer { rows: Int, interval: Duration, count: Int = 0 }

fn Writer.due_at(self) -> MonotonicTime { start + @interval * (@count + 1) }

fn key_of(number: Int) -> Key { number.zero_pad(8).bytes }

fn rows_of(count: Int, size: Size) -> Store {
  var store = Store()
  for number in 0..count { store.set(key_of(number), List.filled(size, u8(7))) }
  store
}

// Runs until the move is done, and returns whether that took no longer than `limit`.
fn Move.ends_within(edit self, limit: Duration) -> Bool {
  while @now <= start + limit {
    @deliver()
    @write()
    match @source.next(@now) {
      :save(_) => @source.saved()
      :scan(scan) => {
        (rows, has_more) = @source_data.scan(scan)
        @source.scanned(rows, has_more)
      }
      :read(keys) => @source.copied(keys.map(key => @source_data.get(key)))
      :send(message) => @send(message)
      :wait(until) => @sleep(until)
      :done => return true
    }
  }

  false
}

fn Move.send(edit self, take message: Message) {
  if message.content is :batch(_) and message.position.number <= @newest { @copies += 1 }
  @newest = max(@newest, message.position.number)

  size = bytes.encode(message).size
  @sent_bytes += size
  @free_at = max(@free_at, @now) + 1s * size / @link.bytes_per_second
  @messages.push_back((@free_at + @link.delay, message))
}

// Moves the clock on to the next thing that happens.
fn Move.sleep(edit self, until: MonotonicTime?) {
  arrival = if @takes_messages() { @messages.first()?.0 } else { none }
  times = [until, @stored_at, arrival, @acks.first()?.0, @writer?.due_at()]
  @now = max(@now, times.filter_map(time => time).min() else panic("the move is stuck"))
}

fn Move.takes_messages(self) -> Bool { @stored_at is none or not @queues_messages }

// A write that isn't served is left out.
fn Move.write(edit self) {
  edit writer = @writer else return
  if writer.due_at() > @now { return }
  writer.count += 1

  key = key_of(writer.count % writer.rows)
  :serve(ticket) = @source.begin_write(key, value_size, @now) else return
  @source_data.set(key, List.filled(value_size, u8.wrap(writer.count)))
  @source.end_write(ticket)
}

// Takes one step at the destination, and hands the source an acknowledgment, if either is due.
fn Move.deliver(edit self) {
  if @stored_at is some(time) and time <= @now {
    @stored_at = none
    @acks.push_back((@now + @link.delay, @destination.stored()))
  } else if @takes_messages() and take_due(edit @messages, @now) is some(message) {
    match @destination.receive(message) {
      :store(update) => {
        @destination_data.apply(update.batch)
        @stored_at = @now + @link.store_time
      }
      :send(ack) => @acks.push_back((@now + @link.delay, ack))
      :drop(reason) => expect not @queues_messages and reason is :busy | :too_early
    }
  }

  if take_due(edit @acks, @now) is some(ack) { @source.receive(ack, @now) }
}

fn take_due<T: Owned>(edit queue: Deque<(MonotonicTime, T)>, now: MonotonicTime) -> T? {
  if (try queue.first()).0 > now { return none }
  (_, packet) = try queue.pop_front()
  packet
}

fn Move.expect_moved(self) {
  expect @source.stage() == :moved
  expect @destination_data.rows_in(plan.range) == @source_data.rows_in(plan.range)
}

test "10 MB cross a link of 500 or 900 kB/s within 90 s, for at most 40 MB sent" {
  set_time_limit(120s)
  var move = Move {
    link: Link { bytes_per_second: each(500_000, 900_000), delay: 1ms, store_time: 3ms },
    source: Source.start(plan, Budget { keys: 1000, bytes: 1_000_000, time: 200ms }),
    source_data: rows_of(5000, 2000),
  }

  expect move.ends_within(90s)
  expect move.sent_bytes <= 40_000_000
  move.expect_moved()
}

type Window = Int where 1 <= it <= 12
type Tenths = Int where 1 <= it <= 300
type Share = Int where 0 <= it <= 9

// A link on which a full window gets across and is stored within `tenths` of a second. The shares
// say how much of that goes on queueing, on the delay and on storing.
data Conditions { window: Window, tenths: Tenths, queueing: Share, delay: Share, storing: Share }
  where queueing + delay + storing > 0

fn Conditions.time_for(self, share: Share) -> Duration {
  100ms * @tenths * share / (@queueing + @delay + @storing)
}

fn Conditions.round_trip(self) -> Duration { 100ms * @tenths + @time_for(@delay) }

// A move of 30 windows, whose freeze has time for one more if the link is clear. In each round
// trip, a writer changes `load` tenths of a window.
fn Conditions.move(self, load: Share) -> Move {
  queueing = max(@time_for(@queueing), 1us)
  link = Link {
    bytes_per_second: (@window * message_size * 1_000_000).ceil_div(queueing.micros()),
    delay: @time_for(@delay),
    store_time: @time_for(@storing) / @window,
  }

  keys = @window * batch_keys
  budget = Budget { keys, bytes: 1_000_000, time: @round_trip() + 1ms }
  source = Source.start(plan, budget, Settings { batch_keys, window: @window })
  var move = Move { link, source, source_data: rows_of(30 * keys, value_size) }
  if load > 0 {
    move.writer = Writer { rows: 30 * keys, interval: @round_trip() * 10 / (load * keys) }
  }

  move
}

// Each pass leaves the link idle for a while, so a writer with a load of over a half may outrun the
// move. The copies have to die out even then.
fn expect_few_copies(conditions: Conditions, load: Share) {
  var move = conditions.move(load)
  if move.ends_within(conditions.round_trip() * 200) {
    move.expect_moved()
  } else {
    expect load > 5
  }

  expect move.copies <= 10 * conditions.window
}

test "sending again only costs a few windows, on any link within the limit" (
  conditions: Conditions,
  load: Share,
) {
  set_time_limit(120s)
  expect_few_copies(conditions, load)
}

// Its batches are acknowledged every 0.9 s, but the first of each pass takes 1.15 s.
test "a link that's only slow at the start of each pass isn't taken for a quick one" {
  expect_few_copies(Conditions { window: 6, tenths: 69, queueing: 4, delay: 0, storing: 1 }, 9)
}

test "nor is one that's only quick for the short batch at the end of each pass" {
  expect_few_copies(Conditions { window: 1, tenths: 13, queueing: 1, delay: 0, storing: 0 }, 7)
  expect_few_copies(Conditions { window: 2, tenths: 14, queueing: 5, delay: 1, storing: 0 }, 9)
}

// It may then get a single batch from each window, and asks for the rest again.
test "a move ends even if the destination drops what arrives while it's storing" (
  conditions: Conditions,
) {
  set_time_limit(120s)
  var move = conditions.move(load: 0)
  move.queues_messages = false
  expect move.ends_within(conditions.round_trip() * (30 * conditions.window + 20))
  move.expect_moved()
}
