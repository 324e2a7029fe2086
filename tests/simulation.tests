// Runs both sides, several clients and a hostile network in a random order, through the public
// interface. Every job is done in small parts, so that writes and crashes can come between them.

import bytes
import random { Rng }
import shardmove {
  Ack, Amount, Budget, Destination, DestinationRecord, Key, Message, Plan, Range, Row, Settings,
  Source, SourceRecord, Step, Throttle, Ticket, Update, Value,
}
import ./helpers/silence_model { SilenceModel }
import ./helpers/throttle_model { ThrottleModel }

type Data = Map<Key, Value>

const first_plan = Plan { id: 1, range: Range { start: [2], end: [6] } }
const inside: List<Key> = [[2], [2, 0], [2, 0, 0], [3], [4], [4, 255], [5], [5, 255]]
const outside: List<Key> = [[], [1, 255], [6], [6, 0]]

// A client's write that the source has let through.
data ServedWrite { ticket: Ticket, key: Key, value: Value?, outcome: Outcome? = none }

// What the client hears from the store. A write that timed out may or may not have taken effect.
type Outcome = written | refused | timed_out

// The source's job, with what has been read for it so far.
data Job { step: Step, rows: List<Row>? = none, has_more: Bool = false, values: List<Value?> = [] }

// The destination's update, with the parts that are left to do.
data Storing { update: Update, is_saved: Bool = false }

type Network =
  // Packets arrive in order, and a message waits until the destination is free.
  | calm
  // Packets arrive in any order and at any time, but each arrives once.
  | jumbled
  // They may also be lost or repeated.
  | hostile

type Cluster {
  rng: Rng,
  now: MonotonicTime = MonotonicTime.distant_past(),
  plan: Plan = first_plan,
  budget: Budget,
  settings: Settings,
  // Values and limits come in multiples of this many bytes.
  unit: Size,
  source: Source,
  source_data: Data,
  source_disk: List<u8>? = none,
  job: Job? = none,
  writes: List<ServedWrite> = [],
  // Slow writers are still at work when a freeze has copied everything else.
  writer_speed: F64 = 1.0,
  // The keys that may have changed since they were last asked for, each at its largest size.
  changed: Map<Key, Int> = Map(),
  // The keys that the latest freeze has read, each at its largest size.
  read_in_freeze: Map<Key, Int> = Map(),
  // The keys that this pass has yet to ask for.
  left_in_pass: Set<Key> = Set(),
  // The last key that the first pass has found.
  scanned_through: Key? = none,
  is_scanned: Bool = false,
  uses_throttles: Bool = false,
  model: ThrottleModel = ThrottleModel {},
  silence: SilenceModel = SilenceModel {},
  is_done: Bool = false,
  destination: Destination = Destination.start(first_plan),
  destination_data: Data,
  destination_disk: List<u8>? = none,
  storing: Storing? = none,
  messages: List<List<u8>> = [],
  acks: List<List<u8>> = [],
  // Every packet that any move has sent. A hostile network may bring one back at any time.
  past_messages: List<List<u8>> = [],
  past_acks: List<List<u8>> = [],
  // What one machine would hold, had it taken all the writes.
  expected: Data,
}

fn Cluster.new(seed: Int) -> Cluster {
  var rng = random.new(seed)
  unit = if rng.chance(0.7) { 1 } else { 700 }
  time = (20 + rng.below(200)) * 1ms
  budget = Budget { keys: rng.below(5), bytes: rng.below(20) * unit, time }
  settings = Settings {
    batch_keys: 1 + rng.below(4),
    batch_bytes: 1 + rng.below(12) * unit,
    window: 1 + rng.below(6),
    resend_after: 30ms,
  }

  // The destination starts with leftovers in the range, and with data of its own around it.
  source_data = Map.of(inside.filter(_ => rng.chance(0.6)), key => (key, rng.bytes(2)))
  destination_data = Map.of(inside + outside, key => (key, copy "there".bytes))
  source = Source.start(first_plan, budget, settings)
  expected = copy source_data
  Cluster { rng, budget, settings, unit, source, source_data, destination_data, expected }
}

fn set(edit data: Data, key: Key, value: Value?) {
  if value is some(bytes) { data[key] = bytes } else { data.swap_remove(key) }
}

fn is_in(range: Range, key: Key) -> Bool {
  key >= range.start and not (range.end is some(end) and key >= end)
}

fn weight(key: Key, value: Value?) -> Int { key.size + (value?.size else 0) }

fn Cluster.random_value(edit self) -> Value? {
  if @rng.chance(0.3) { none } else { @rng.bytes(@rng.below(4) * @unit) }
}

// Tells the models that a step or a write is about to be asked for.
fn Cluster.note_request(edit self) {
  if @source.stage() is not :copying { return }
  @silence.request(@settings.max_silence)
  if @silence.has_called_off { @model.end_copying() }
}

// A client asks both sides about a key.
fn Cluster.request(edit self) {
  key = inside[@rng.below(inside.size)]
  if @source.route_read(key) is :serve { expect @source_data.get(key) == @expected.get(key) }
  value = @random_value()
  @note_request()
  match @source.begin_write(key, value?.size else 0, @now) {
    :serve(ticket) => {
      expect not @model.holds_writes()
      @model.serve(ticket, weight(key, value))
      @writes.push(ServedWrite { ticket, key, value })
    }
    :hold => expect @source.is_frozen() or @source.stage() is :handing_over or @model.holds_writes()
    :redirect => expect @destination.route(key) == :serve
    :outside => panic("the key is in the range")
  }

  if @destination.route(key) is :serve {
    set(edit @destination_data, key, value)
    set(edit @expected, key, value)
  }
}

fn Cluster.advance_write(edit self) {
  if @writes.is_empty() { return }
  at = @rng.below(@writes.size)
  if @writes[at].outcome is not none { return @end_write(@writes.remove(at)) }

  outcome: Outcome = match @rng.below(10) {
    0 => :refused
    1 | 2 => :timed_out
    else => :written
  }

  @writes[at].outcome = outcome
  if outcome is :refused or (outcome is :timed_out and @rng.chance(0.5)) { return }
  set(edit @source_data, @writes[at].key, @writes[at].value)
  set(edit @expected, @writes[at].key, @writes[at].value)
}

fn Cluster.end_write(edit self, write: ServedWrite) {
  if write.outcome is some(:refused) {
    @model.end_write(write.ticket, Int.max_value())
    return @source.end_refused_write(write.ticket)
  }

  is_covered = @is_scanned or (@scanned_through is some(last) and write.key <= last)
  @model.end_write(write.ticket, if is_covered { @changed.get(write.key) else 0 } else { 0 })
  @source.end_write(write.ticket)
  @changed[write.key] = max(weight(write.key, write.value), @changed.get(write.key) else 0)
}

fn Cluster.check_remainder(self) {
  if not @is_scanned or @source.stage() is not :copying { return }
  sizes = @changed.values() + @writes.map(write => weight(write.key, write.value))
  expect @source.remainder() == Amount { keys: sizes.size, bytes: sizes.sum() }
}

// What the destination really lacks has to fit the budget.
fn Cluster.check_new_freeze(self) {
  stale = inside.filter(key => @source_data.get(key) != @destination_data.get(key))
  expect stale.size <= @budget.keys and @writes.size <= @budget.keys
  expect stale.sum(key => weight(key, @source_data.get(key))) <= @budget.bytes
}

// A user who sleeps for as long as they're told mustn't miss anything.
fn Cluster.check_wait(self, until: MonotonicTime?) {
  wakes_at = until else (@now + 1h)
  expect wakes_at > @now

  var source = copy @source
  expect source.next(wakes_at - 1us) is :wait(_) and source.is_frozen() == @source.is_frozen()
  expect source.stage() == @source.stage()

  // Writes that are held now are still held just before the wait ends.
  var model = copy @model
  model.pass(wakes_at - 1us - @now)
  expect model.holds_writes() == @model.holds_writes()
}

// Tells the model of a step. `remainder` is from before it.
fn Cluster.note_step(edit self, step: Step, remainder: Amount) {
  match step {
    :scan(_) => if @model.pass_time is none { @model.begin_pass(is_small: false) }
    :read(keys) => {
      if @left_in_pass.is_empty() {
        @model.begin_pass(remainder.keys <= @budget.keys and remainder.bytes <= @budget.bytes)
        @left_in_pass = Set.of(@changed.keys())
      }

      for key in keys { expect @left_in_pass.swap_remove(key) }
    }
    :send(message) => {
      @model.send(message)
      @silence.send(message.position)
    }
    :save(_) | :wait(_) | :done => {}
  }

  if @source.trend() is :stalled { @model.stall() }
  if @source.stage() is not :copying { @model.end_copying() }
}

// There are few to choose from, so the same one often comes again.
fn Cluster.change_throttle(edit self) {
  throttle: Throttle? = match @rng.below(6) {
    0 => none
    1 => Throttle { share: 33, floor: 7 * @unit, starts: :on_stall }
    2 => Throttle { share: 1, floor: 61 * @unit, starts: :at_once }
    else => Throttle { share: 77, floor: 1, starts: :at_once }
  }

  @source.set_throttle(throttle)
  if @source.stage() is :copying { @model.set_throttle(throttle) }
}

// Notes the keys that a step is about to copy.
fn Cluster.note_copy(edit self, step: Step) {
  if step is :scan(scan) { @changed.retain((key, _) => not is_in(scan.range, key)) }
  :read(keys) = step else return

  // Any other key's value would be copied without having counted toward any limit.
  expect keys.all(key => @changed.has(key))
  expect keys.size <= @settings.batch_keys
  expect keys.size == 1 or keys.sum(key => @changed[key]) <= @settings.batch_bytes
  for key in keys { @changed.swap_remove(key) }
}

fn Cluster.ask_source(edit self) {
  was_frozen = @source.is_frozen()
  remainder = @source.remainder()
  @note_request()
  step = @source.next(@now)
  if @source.is_frozen() and not was_frozen {
    @check_new_freeze()
    @read_in_freeze.clear()
    @model.begin_pass(is_small: true)
  }

  @note_step(step, remainder)
  @note_copy(step)
  @check_remainder()

  match step {
    :save(_) | :scan(_) | :read(_) => {
      expect @job is none
      @job = Job { step }
    }
    :send(message) => {
      @messages.push(bytes.encode(message))
      @past_messages.push(bytes.encode(message))
    }
    :wait(until) => @check_wait(until)
    :done => @is_done = true
  }
}

fn Cluster.advance_job(edit self) {
  var job = @job.take() else return
  match copy job.step {
    :save(record) => {
      if @source_disk == bytes.encode(record) { return @source.saved() }
      @source_disk = bytes.encode(record)
    }
    :scan(scan) => {
      if job.rows is some(rows) {
        @is_scanned = not job.has_more
        @scanned_through = rows.last()?.key
        return @source.scanned(rows, job.has_more)
      }

      keys = @source_data.keys().filter(key => is_in(scan.range, key)).sorted()
      job.rows = keys.first_items(scan.max_keys).map(key => Row { key, value: @source_data[key] })

      // A store can't always tell that it has reached the end.
      job.has_more = keys.size > scan.max_keys or (not keys.is_empty() and @rng.chance(0.5))
    }
    :read(keys) => {
      key = keys.get(job.values.size) else return @report_read(keys, job.values)
      job.values.push(@source_data.get(key))
    }
    else => panic("that isn't a job")
  }

  @job = job
}

// A freeze goes on exactly as long as all that it has read fits the budget.
fn Cluster.report_read(edit self, keys: [Key], values: List<Value?>) {
  was_frozen = @source.is_frozen()
  @source.copied(values)
  if not was_frozen { return }

  for i, key in keys {
    @read_in_freeze[key] = max(weight(key, values[i]), @read_in_freeze.get(key) else 0)
  }

  expect @source.is_frozen() == (@read_in_freeze.values().sum() <= @budget.bytes)
}

fn Cluster.advance_update(edit self) {
  edit storing = @storing else return
  if storing.update.batch.erase.take() is some(range) {
    @destination_data.retain((key, _) => not is_in(range, key))
  } else if storing.update.batch.changes.pop() is some(change) {
    set(edit @destination_data, change.key, change.value)
  } else if not storing.is_saved {
    @destination_disk = bytes.encode(storing.update.record)
    storing.is_saved = true
  } else {
    @storing = none
    @send_ack(@destination.stored())
  }
}

fn Cluster.send_ack(edit self, ack: Ack) {
  @acks.push(bytes.encode(ack))
  @past_acks.push(bytes.encode(ack))
}

// Takes a packet off the network.
fn next_packet(edit packets: List<List<u8>>, edit rng: Rng, network: Network) -> List<u8>? {
  if packets.is_empty() { return none }
  if network is :calm { return packets.remove(0) }
  packet = packets.remove(rng.below(packets.size))
  if network is :jumbled { return packet }
  if rng.chance(0.3) { packets.push(packet) }
  if rng.chance(0.2) { none } else { packet }
}

fn Cluster.deliver_message(edit self, network: Network) {
  if @storing is not none and network is :calm { return }
  packet = next_packet(edit @messages, edit @rng, network) else return
  message = bytes.try_decode<Message>(packet) else panic("a bad message")
  if message.plan != @plan {
    expect @destination.receive(message) == :drop(:other_move)
    return
  }

  match @destination.receive(message) {
    :store(update) => {
      expect @storing is none
      @storing = Storing { update }
    }
    :send(ack) => @send_ack(ack)
    :drop(reason) => expect reason is :busy | :too_early
  }
}

fn Cluster.deliver_ack(edit self, network: Network) {
  packet = next_packet(edit @acks, edit @rng, network) else return
  ack = bytes.try_decode<Ack>(packet) else panic("a bad acknowledgment")
  @source.receive(ack, @now)
  if ack.move_id != @plan.id { return }
  @model.acknowledge(ack.position)
  @silence.acknowledge(ack.position)
}

fn Cluster.bring_back_packets(edit self) {
  if @rng.choice(@past_messages) is some(packet) { @messages.push(packet) }
  if @rng.choice(@past_acks) is some(packet) { @acks.push(packet) }
}

fn Cluster.crash_source(edit self) {
  @job = none
  @writes.clear()
  @left_in_pass.clear()
  @scanned_through = none
  @is_scanned = false
  @model = ThrottleModel {}
  @silence = SilenceModel {}
  @is_done = false
  @source = if @source_disk is some(saved) {
    record = bytes.try_decode<SourceRecord>(saved) else panic("a bad record")
    Source.recover(record, @budget, @settings)
  } else {
    Source.start(@plan, @budget, @settings)
  }
}

fn Cluster.crash_destination(edit self) {
  @storing = none
  @destination = if @destination_disk is some(saved) {
    Destination.recover(bytes.try_decode<DestinationRecord>(saved) else panic("a bad record"))
  } else {
    Destination.start(@plan)
  }
}

fn Cluster.try_abort(edit self) {
  may_be_taken = @source.route_read(inside[0]) is not :serve
  if may_be_taken {
    expect @source.abort() fails :ownership_passed
  } else {
    @source.abort()
    @model.end_copying()
    :serve(ticket) = @source.begin_write(inside[0], 0, @now) else panic("still frozen")
    @writes.push(ServedWrite { ticket, key: inside[0], value: none })
  }
}

fn Cluster.check_rules(self) {
  key = inside[0]
  if @destination.route(key) is :serve {
    var source = copy @source
    expect source.begin_write(key, 0, @now + 1h) is not :serve(_) and @writes.is_empty()
    expect @source.route_read(key) is not :serve
    expect inside.all(each_key => @destination_data.get(each_key) == @expected.get(each_key))
  }

  if @source.route_read(key) is :redirect { expect @destination.route(key) == :serve }
  expect @source.speed() == @model.speed and @source.limit() == @model.limit()
  expect @source.has_called_off() == @silence.has_called_off
  if @silence.has_called_off { expect @source.stage() is :aborting | :aborted }
  expect outside.all(other => @destination_data.get(other) == "there".bytes)
}

// Lets one part of the cluster do a little of its work.
fn Cluster.work(edit self, network: Network) {
  match @rng.below(7) {
    0 => @ask_source()
    1 => @advance_job()
    2 => if network is not :hostile or @rng.chance(@writer_speed) { @advance_write() }
    3 => @advance_update()
    4 => @deliver_message(network)
    5 => @deliver_ack(network)
    else => {
      time = if network is :hostile { @rng.below(4) * 1ms } else { 100us }
      @now += time
      @model.pass(time)
      @silence.pass(time)
    }
  }

  @check_rules()
}

fn Cluster.suffer(edit self, steps: Int, may_abort: Bool) {
  if @rng.chance(0.5) { @writer_speed = 0.1 }
  request_rate = @rng.float() * @writer_speed / 15.0
  for _ in 0..steps {
    if @rng.chance(request_rate) { @request() }
    if @rng.chance(0.01) { @bring_back_packets() }
    if @uses_throttles and @rng.chance(0.005) { @change_throttle() }

    // Trouble is made likelier around the handover, which would otherwise seldom meet any.
    risk = if @source.is_frozen() or @source.stage() is not :copying { 0.01 } else { 0.001 }
    if @rng.chance(risk) { @crash_source() }
    if @rng.chance(risk) { @crash_destination() }
    if may_abort and @rng.chance(risk) { @try_abort() }
    @work(:hostile)
  }
}

// Once the trouble stops, the move has to end.
fn Cluster.finish(edit self, network: Network) {
  for _ in 0..100_000 {
    if @is_done { return }
    @work(network)
  }

  panic("the move never ended")
}

// Lets the move end, and returns whether the range ended up at the destination.
fn Cluster.settle(edit self) -> Bool {
  @finish(:calm)

  // The outcome has to survive a crash of both sides.
  @crash_source()
  @crash_destination()
  @check_rules()
  if @source.stage() is :moved { return true }

  expect @source.stage() == :aborted and @source_data == @expected
  expect not inside.any(key => @destination_data.has(key))
  false
}

// Runs one whole move.
fn run(seed: Int, may_abort: Bool) -> Bool {
  var cluster = Cluster(seed)
  cluster.suffer(cluster.rng.below(3000), may_abort)
  cluster.settle()
}

// Begins another move of the same range, between the same machines and over the same network.
fn Cluster.start_over(edit self, id: Int) {
  @plan.id = id
  (@source_disk, @destination_disk) = (none, none)
  @crash_source()
  @crash_destination()
}

test "a move that isn't aborted gets there, whatever goes wrong" (seed: Int) {
  expect run(seed, may_abort: false)
}

test "a move that may be aborted ends with exactly one owner" (seed: Int) {
  _ = run(seed, may_abort: true)
}

test "throttles that come and go follow the model, and lose no write, whatever goes wrong" (
  seed: Int,
) {
  var cluster = Cluster(seed)
  cluster.uses_throttles = true
  cluster.settings = Settings { ..cluster.settings, patience: 1, expected_keys: 4 }
  cluster.source = Source.start(first_plan, cluster.budget, cluster.settings)
  may_abort = cluster.rng.chance(0.2)
  cluster.suffer(cluster.rng.below(3000), may_abort)
  expect cluster.settle() or may_abort
}

// Runs one whole move that only the source may abort.
fn run_with_max_silence(seed: Int) -> Bool {
  var cluster = Cluster(seed)
  cluster.uses_throttles = cluster.rng.chance(0.5)
  cluster.settings.max_silence = 1ms * (1 + cluster.rng.below(150))
  cluster.source = Source.start(first_plan, cluster.budget, cluster.settings)
  cluster.suffer(cluster.rng.below(3000), may_abort: false)
  cluster.settle()
}

test "a move is called off just when the model says, and loses no write, whatever goes wrong" (
  seed: Int,
) {
  _ = run_with_max_silence(seed)
}

test "some of those moves are called off, and some get there" {
  set_time_limit(120s)
  var moved = 0
  for seed in 0..200 {
    if run_with_max_silence(seed) { moved += 1 }
  }

  expect 20 <= moved <= 180
}

test "a range can be moved again after an abort, amid that move's late packets" (seed: Int) {
  var cluster = Cluster(seed)
  cluster.suffer(cluster.rng.below(500), may_abort: false)
  cluster.source.abort() catch :ownership_passed { return }
  cluster.model.end_copying()
  expect not cluster.settle()

  cluster.start_over(first_plan.id + each(-1, 1))
  cluster.messages.extend(cluster.past_messages)
  cluster.acks.extend(cluster.past_acks)
  cluster.suffer(cluster.rng.below(3000), may_abort: false)
  expect cluster.settle()
}

test "a move never has to wait for `resend_after` unless a packet is lost" (seed: Int) {
  var cluster = Cluster(seed)
  cluster.settings.resend_after = 24h
  cluster.source = Source.start(first_plan, cluster.budget, cluster.settings)
  for _ in 0..cluster.rng.below(1000) {
    if cluster.rng.chance(0.05) { cluster.request() }
    cluster.work(:jumbled)
  }

  cluster.finish(:jumbled)
  expect cluster.settle()
}

test "the runs reach both outcomes" {
  set_time_limit(120s)
  var moved = 0
  for seed in 0..200 {
    if run(seed, may_abort: true) { moved += 1 }
  }

  expect 20 <= moved <= 180
}
