// Helpers that run a move over a link that queues without limit, and has no faults unless told to.

import bytes
import random { Rng }
import shardmove { Ack, Budget, Destination, Key, Message, Plan, Range, Scan, Source }
import /demo/store { Store }

pub const plan = Plan { id: 1, range: Range { start: [] } }
pub const start = MonotonicTime.distant_past()

// The way to the destination's disk. Acknowledgments only meet the delay.
pub data Link { bytes_per_second: Int, delay: Duration, store_time: Duration }

// Rewrites one of the first `rows` rows at random, and gives up on a write that's held.
pub data Writer { rows: Int, value_size: Size, interval: Duration, due_at: MonotonicTime = start }

pub data Move {
  link: Link,
  source: Source,
  source_data: Store,
  destination: Destination = Destination.start(plan),
  destination_data: Store = Store(),
  now: MonotonicTime = start,
  // All that has been sent, and the keys and values in it.
  sent_bytes: Int = 0,
  sent_data: Int = 0,
  // The times when each batch was sent, by its number, and how many of them were repeats.
  sent_at: Map<Int, List<Duration>> = Map(),
  copies: Int = 0,
  probes: Int = 0,
  // How long all the freezes have lasted, and the handover.
  freeze_time: Duration = 0s,
  handover_time: Duration = 0s,
  // When the link will have taken all that's queued.
  free_at: MonotonicTime = start,
  // What's on its way, and when it arrives.
  messages: List<(MonotonicTime, Message)> = [],
  acks: List<(MonotonicTime, Ack)> = [],
  // When the update that's being stored will be durable, and whether messages wait until then.
  stored_at: MonotonicTime? = none,
  queues_messages: Bool = true,
  // How long a scan takes, and when the one that's out will be over.
  scan_time: Duration = 0s,
  scan: (MonotonicTime, Scan)? = none,
  // The batches whose first copy is lost, by their numbers.
  lost: Set<Int> = Set(),
  // Those whose first copy arrives just after the next message, or else 1 s late.
  swapped: Set<Int> = Set(),
  late: Message? = none,
  // Whether a probe skips the queue, as it might if each message had its own connection.
  probes_overtake: Bool = false,
  writers: List<Writer> = [],
  rng: Rng = random.new(1),
}

pub const usual_link = Link { bytes_per_second: 10_000_000, delay: 5ms, store_time: 3ms }
pub const usual_budget = Budget { keys: 100, bytes: 64_000, time: 200ms }

pub fn key_of(number: Int) -> Key { number.zero_pad(8).bytes }

pub fn rows_of(count: Int, size: Size) -> Store {
  var store = Store()
  for number in 0..count { store.set(key_of(number), List.filled(size, u8(7))) }
  store
}

// Takes one step at the source, and returns whether the move is done. A wait is cut short if the
// clients have something to do at `clients_due`.
pub fn Move.step(edit self, clients_due: MonotonicTime?) -> Bool {
  match @source.next(@now) {
    :save(_) => @source.saved()
    :scan(scan) => {
      @scan = (@now + @scan_time, scan)
      @report_scan()
    }
    :read(keys) => @source.copied(keys.map(key => @source_data.get(key)))
    :send(message) => @send(message)
    :wait(until) => @sleep(until, clients_due)
    :done => return true
  }

  false
}

fn Move.report_scan(edit self) {
  (over_at, scan) = @scan else return
  if over_at > @now { return }
  (rows, has_more) = @source_data.scan(scan)
  @source.scanned(rows, has_more)
  @scan = none
}

// Returns the message's number if it's the first copy of a batch.
fn Move.note_sent(edit self, message: Message) -> Int? {
  if message.content is not :batch(_) or message.is_probe() { return none }
  edit times = @sent_at.get_or_insert(message.position.number, [])
  times.push(@now - start)
  if times.size == 1 { return message.position.number }
  @copies += 1
  none
}

fn Move.send(edit self, take message: Message) {
  size = bytes.encode(message).size
  @sent_bytes += size
  @sent_data += message.content.data_size()
  if message.is_probe() { @probes += 1 }
  if @probes_overtake and message.is_probe() { return @arrive_at(@now + @link.delay, message) }

  @free_at = max(@free_at, @now) + 1s * size / @link.bytes_per_second
  arrival = @free_at + @link.delay

  new_number = @note_sent(message)
  if new_number is some(number) and @lost.has(number) { return }
  if new_number is some(number) and @swapped.has(number) {
    @late = message
    return @arrive_at(arrival + 1s, message)
  }

  @arrive_at(arrival, message)
  late = @late.take() else return
  at = @messages.find_where(((time, other)) => time > arrival and other == late) else return
  @messages.remove(at)
  @arrive_at(arrival, late)
}

fn Move.arrive_at(edit self, time: MonotonicTime, take message: Message) {
  @messages.insert(@messages.partition_point(((other, _)) => other <= time), (time, message))
}

// Moves the clock on to the next thing that happens.
fn Move.sleep(edit self, until: MonotonicTime?, clients_due: MonotonicTime?) {
  arrival = if @takes_messages() { @messages.first()?.0 } else { none }
  times = [until, @stored_at, arrival, @acks.first()?.0, @scan?.0, clients_due]
  then = max(@now, times.filter_map(time => time).min() else panic("the move is stuck"))
  if @source.is_frozen() { @freeze_time += then - @now }
  if @source.stage() is :handing_over { @handover_time += then - @now }
  @now = then
}

fn Move.takes_messages(self) -> Bool { @stored_at is none or not @queues_messages }

// Takes one step at the destination, and reports a scan and an acknowledgment, if any is due.
pub fn Move.deliver(edit self) {
  @report_scan()
  if @stored_at is some(time) and time <= @now {
    @stored_at = none
    @acks.push((@now + @link.delay, @destination.stored()))
  } else if @takes_messages() and take_due(edit @messages, @now) is some(message) {
    match @destination.receive(message) {
      :store(update) => {
        @destination_data.apply(update.batch)
        @stored_at = @now + @link.store_time
      }
      :send(ack) => @acks.push((@now + @link.delay, ack))
      :drop(:too_early) if not (@lost.is_empty() and @swapped.is_empty()) => {}
      :drop(reason) => expect not @queues_messages and reason is :busy | :too_early
    }
  }

  if take_due(edit @acks, @now) is some(ack) { @source.receive(ack, @now) }
}

fn take_due<T: Owned>(edit queue: List<(MonotonicTime, T)>, now: MonotonicTime) -> T? {
  if (try queue.first()).0 > now { return none }
  (_, packet) = queue.remove(0)
  packet
}

fn Move.write(edit self) {
  for edit writer in @writers {
    if writer.due_at > @now { continue }
    writer.due_at += writer.interval

    key = key_of(@rng.below(writer.rows))
    :serve(ticket) = @source.begin_write(key, writer.value_size, @now) else continue
    @source_data.set(key, List.filled(writer.value_size, u8(@rng.below(256))))
    @source.end_write(ticket)
  }
}

// Runs the move and its writers until `limit` after the start, or until it's done.
pub fn Move.is_done_by(edit self, limit: Duration) -> Bool {
  end = start + limit
  while @now < end {
    @deliver()
    @write()
    if @step(min(@writers.map(writer => writer.due_at).min() else end, end)) { return true }
  }

  false
}

pub fn Move.expect_moved_by(edit self, limit: Duration) {
  expect @is_done_by(limit)
  @expect_moved()
}

pub fn Move.expect_moved(self) {
  expect @source.stage() == :moved
  expect @destination_data.rows_in(plan.range) == @source_data.rows_in(plan.range)
}
