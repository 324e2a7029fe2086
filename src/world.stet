// This file is only here for its proofs. A World is a real Source and a real Destination, with
// their disks and the network between them. Each method is one thing that can happen, and every
// method has to keep the claims below, so those hold whatever happens, in whatever order.
//
// A World follows one key, which can be any key in the range.

import ./destination { Destination, DestinationRecord, DestinationStage, Update }
import ./keys { Key, Value }
import ./protocol { Ack, Batch, Content, Message, Plan, Position }
import ./settings { Budget, Settings, Throttle }
import ./source { Admission, Row, Source, SourceRecord, Step }
import ./writes { Ticket }

// What the job that's out has found under the key.
data Reading { value: Value? }

// The newest batch of this attempt that touches the key, and what it sets the key to.
data LastCopy { number: Int, value: Value? }

pub type World {
  plan: Plan,
  key: Key,
  // The budget that the source was last given.
  budget: Budget,
  // What the last write to either side left under the key. A deleted key is none.
  latest: Value?,
  source: Source,
  source_value: Value?,
  // The write that left that value, and the size that it reported.
  source_writer: Ticket? = none,
  source_size: Size = 0,
  source_disk: SourceRecord? = none,
  // The source's job that hasn't been reported.
  job: Step? = none,
  reading: Reading? = none,
  // The tickets for the key that the source has given out and not had back, with their sizes.
  writers: Map<Ticket, Size> = Map(),
  destination: Destination,
  destination_value: Value?,
  destination_disk: DestinationRecord,
  // The destination's update that hasn't been reported.
  update: Update? = none,
  is_applied: Bool = false,
  // All that was ever sent. Each may be delivered at any time, and any number of times.
  messages: List<Message> = [],
  acks: List<Ack> = [],
  last_copy: ProofOnly<LastCopy?> = proof_only(none),
}
  // From the handover until it takes writes of its own, the destination holds exactly what the
  // source does.
  claim if @source.stage().has_ownership_passed() and @destination.route(@key) is not :serve {
    @destination_value == @source_value
  }
  // Whichever side serves the key has its latest value.
  claim if @source.route_read(@key) is :serve { @source_value == @latest }
  claim if @destination.route(@key) is :serve { @destination_value == @latest }
  // The two sides never accept writes at once. When the destination serves, no write is still in
  // progress at the source, which serves nothing and can't abort.
  claim if @destination.route(@key) is :serve {
    @writers.is_empty()
      and @source.route_read(@key) is not :serve
      and @source.stage().has_ownership_passed()
  }
  // Until ownership passes, the destination sends every request to the source.
  claim if @source.stage() is :copying | :aborting | :aborted {
    @destination.route(@key) is :redirect
  }
  // A read that the source redirects is never sent back. `begin_write` says the same of a write.
  claim if @source.route_read(@key) is :redirect { @destination.route(@key) is :serve }
  // Neither side disowns the key, which would have its user serve it unasked.
  claim @source.route_read(@key) is not :outside and @destination.route(@key) is not :outside
  // Once an abort is confirmed, the destination's copy is gone, and a crash won't bring it back.
  claim if @source.stage() is :aborted {
    @destination_value is none and @destination_disk.stage is :aborted
  }
  // Once either outcome is confirmed, the destination stores nothing more. So a late message can't
  // overwrite a newer write, or erase what a later move has copied.
  claim if @source.stage() is :moved | :aborted {
    @update is none and @destination.record.stage is not :receiving
  }
  // The remaining claims say why those hold. First, the source's records only move forward.
  claim @plan.range.has(@key) and @source.record.plan == @plan and @source.budget == @budget
  claim @source.record.position.attempt >= 1
  claim if @source_disk is some(disk) { leads_to(disk, @source.record) }
  claim if @source.is_saved { @source_disk == @source.record }
  claim if @job is some(:save(record)) {
    @source.job == :save(record)
      and leads_to(record, @source.record)
      and if @source_disk is some(disk) { leads_to(disk, record) } else { true }
  }
  claim if @source.stage() is :handing_over | :aborting {
    @source.announcement?.message.position is some(position)
      and position.attempt == @source.record.position.attempt
      and position.number == @source.record.position.number + 1
  }
  claim every ticket, size in @writers {
    @source.open.writes.get(ticket) is some(w) and w.key == @key and w.bytes == @key.size + size
  }
  // The destination's disk is at most one update ahead of it.
  claim @destination.record.plan == @plan
  claim @destination.storing == @update?.record
  claim @destination_disk == @destination.record or @destination_disk == @update?.record
  claim if @update is some(update) {
    @destination.record.stage is :receiving
      and update.record.plan == @plan
      and update.record.position.comes_right_after(@destination.record.position)
  }
  // Nothing anywhere is ahead of the source's disk.
  claim every message in @messages { @allows(stage_after(message.content), message.position) }
  claim if @update is some(update) { @allows(update.record.stage, update.record.position) }
  claim @allows(@destination.record.stage, @destination.record.position)
  claim every ack in @acks { not ack.position.is_after(@destination.record.position) }
  // While copying, the key is either going to be read again, or was read after its last write.
  claim if @destination.record.stage is not :owner { @source_value == @latest }
  claim if @source.stage() is :copying { @is_tracked() and @is_job_known() }
  // What was read is on its way, and nothing later overwrites it.
  claim if @source.stage() is :copying { @is_copy_arriving() }
  claim if @source.stage() is :copying {
    every message in @source.outbox.messages { @carries_copy(message) }
  }
  claim if @source.stage() is :copying {
    every message in @messages { @carries_copy(message) }
  }
  claim if @update is some(update) {
    (update.record.stage is not :owner or update.batch == Batch {})
      and (@is_applied or @destination_disk == @destination.record)
  }
  // By the handover, every batch has been stored.
  claim if @source.stage() is :handing_over and @destination.record.stage is not :owner {
    not @source.record.position.is_after(@destination.record.position)
  }
  // An abort is only recorded once it has erased the key.
  claim if @update is some(update) and update.record.stage is :aborted {
    update.batch == Batch { erase: @plan.range } and (not @is_applied or @destination_value is none)
  }
  claim if @destination.record.stage is :aborted { @destination_value is none }

// Whether a source can get from one record to the other.
spec fn leads_to(earlier: SourceRecord, later: SourceRecord) -> Bool {
  earlier.plan == later.plan
    and 1 <= earlier.position.attempt <= later.position.attempt
    and match earlier.stage {
      :copying => true
      :handing_over => later == earlier or later.stage is :moved
      :aborting => later == earlier or later.stage is :aborted
      :moved | :aborted => later == earlier
    }
}

spec fn stage_after(content: Content) -> DestinationStage {
  match content {
    :batch(_) => :receiving
    :hand_over => :owner
    :abort => :aborted
  }
}

// Whether the source has done enough for the destination to be in this stage, at this position.
spec fn World.allows(self, stage: DestinationStage, position: Position) -> Bool {
  disk = @source_disk
    else return stage is :receiving and position == Position { attempt: 0, number: 0 }
  match stage {
    :owner => disk.stage.has_ownership_passed()
    :aborted => disk.stage is :aborting | :aborted
    :receiving => position.attempt <= disk.position.attempt and match @source.stage() {
      :copying => not position.is_after(@source.outbox.last)
      :handing_over =>
        @destination.record.stage is :owner or not position.is_after(@source.record.position)
      :aborting =>
        @destination.record.stage is :aborted or position.attempt < @source.record.position.attempt
      :moved | :aborted => true
    }
  }
}

// Whether the job that's out may copy the key.
spec fn World.is_key_in_job(self) -> Bool {
  match @job {
    some(:scan(scan)) => scan.range.has(@key)
    some(:read(keys)) => keys.has(@key)
    else => false
  }
}

spec fn World.is_job_known(self) -> Bool {
  match @source.job {
    :idle => @job is none
    :save(_) => @job is some(:save(_))
    :scan => @job is some(:scan(scan)) and @source.tracker.unscanned == scan.range
    :read(keys) => @job == some(:read(keys))
  }
}

// Whether the remainder has the key, at no less than the size that was reported for its value.
spec fn World.is_counted(self) -> Bool {
  bytes = @key.size + @source_size
  (@source.tracker.size_of(@key) is some(waiting) and waiting >= bytes)
    or (@source_writer is some(ticket)
      and @writers.get(ticket) is some(size)
      and size >= @source_size)
}

proof fn counted_key_is_in_total(world: World) {
  claim if world.source.stage() is :copying and world.source.job is :idle and world.is_counted() {
    world.source.remainder().keys >= 1
      and world.source.remainder().bytes >= world.key.size + world.source_size
  }
}

spec fn World.is_tracked(self) -> Bool {
  if @source.tracker.awaits_scan(@key) or @is_counted() { return true }
  if @reading is some(reading) and reading.value != @source_value { return false }
  @is_key_in_job() or (@last_copy is some(made) and made.value == @source_value)
}

// Whether a batch at this position agrees with `last_copy`.
spec fn World.agrees(self, position: Position, batch: Batch) -> Bool {
  if position.attempt != @source.record.position.attempt { return true }
  made = @last_copy else return not batch.touches(@key)
  if position.number == made.number { return batch.sets(@key, made.value) }
  position.number < made.number or not batch.touches(@key)
}

spec fn World.carries_copy(self, message: Message) -> Bool {
  if message.content is :batch(batch) { @agrees(message.position, batch) } else { true }
}

spec fn World.has_reached(self, position: Position, number: Int) -> Bool {
  position.attempt == @source.record.position.attempt and position.number >= number
}

spec fn World.is_copy_arriving(self) -> Bool {
  acknowledged = @source.outbox.acknowledged()
  if acknowledged > 0 and not @has_reached(@destination.record.position, acknowledged) {
    return false
  }

  if @update is some(update) and not @agrees(update.record.position, update.batch) { return false }

  made = @last_copy else return true
  is_stored = @has_reached(@destination.record.position, made.number)
    or (@is_applied
      and @update is some(update)
      and @has_reached(update.record.position, made.number))
  1 <= made.number <= @source.outbox.last.number
    and (not is_stored or @destination_value == made.value)
}

// The destination may start with anything under the key.
pub fn World.new(
  plan: Plan,
  key: Key,
  values: (Value?, Value?),
  budget: Budget,
  settings: Settings,
) -> World? {
  if not plan.range.has(key) { return none }
  source = Source.start(plan, budget, settings)
  destination = Destination.start(plan)
  World {
    plan,
    key,
    budget,
    latest: values.0,
    source,
    source_value: values.0,
    destination,
    destination_value: values.1,
    destination_disk: destination.record,
  }
}

// What happens at the source.

pub fn World.begin_write(edit self, key: Key, value_size: Size, now: MonotonicTime) -> Admission {
  // A write is never sent back, never let through untracked, and never served by both sides.
  claim if key == @key {
    match result {
      :serve(_) => @destination.route(key) is :redirect
      :hold => true
      :redirect => @destination.route(key) is :serve
      :outside => false
    }
  }

  admission = @source.begin_write(key, value_size, now)
  if admission is :serve(ticket) and key == @key { @writers[ticket] = value_size }
  admission
}

// Writes may take effect in any order, and one that fails may never do so.
pub fn World.write_at_source(edit self, ticket: Ticket, value: Value?) {
  @source_size = @writers.get(ticket) else return
  @source_writer = ticket
  @source_value = value
  @latest = value
}

pub fn World.end_write(edit self, ticket: Ticket) {
  @source.end_write(ticket) catch _ { return }
  @writers.swap_remove(ticket)
}

// A refused write never took effect, so it isn't the one that left the key's value.
pub fn World.end_refused_write(edit self, ticket: Ticket) {
  if @source_writer == ticket { return }
  @source.end_refused_write(ticket) catch _ { return }
  @writers.swap_remove(ticket)
}

pub fn World.ask_source(edit self, now: MonotonicTime) -> Step {
  // A move is only done once its outcome is confirmed, and on the source's disk.
  claim if result is :done {
    @source.stage() is :moved | :aborted and @source_disk == @source.record
  }

  // When a freeze begins, the remainder fits the budget, and has each value that's still to copy.
  claim if @source.is_frozen() and not (old @source).is_frozen() {
    (old @source).remainder().keys <= @budget.keys
      and (old @source).remainder().bytes <= @budget.bytes
      and (@destination_value == @source_value or (old self).is_counted())
  }

  // So nobody is frozen out while a value that's over the budget is copied.
  claim if @source.is_frozen() and not (old @source).is_frozen() {
    @destination_value == @source_value
      or (@budget.keys >= 1 and @key.size + @source_size <= @budget.bytes)
  }

  // Without this, the proof of the last claim takes a long search.
  proof counted_key_is_in_total(self)

  step = @source.next(now)
  match step {
    :save(_) | :scan(_) | :read(_) => (@job, @reading) = (step, none)
    :send(message) => @messages.push(message)
    :wait(_) | :done => {}
  }

  spec was_due = (old @source).tracker.awaits_scan(@key) or (old self).is_counted()

  // Unless the move is called off, the key is still tracked: it stays due unless it's in a new job.
  prove if @source.stage() is :copying and was_due {
    @source.tracker.awaits_scan(@key) or @is_counted() or (@is_key_in_job() and @reading is none)
  }

  // A job that was out, and what it has read, are as they were.
  prove if @source.stage() is :copying and old @job is not none {
    @job == old @job and @reading == old @reading
  }

  step
}

pub fn World.write_source_disk(edit self) {
  if @job is some(:save(record)) { @source_disk = record }
}

pub fn World.report_save(edit self) {
  if @job is some(:save(record)) and @source_disk == record {
    @source.saved() catch _ { return }
    @job = none
  }
}

// A scan or a read looks at the key at any moment between being handed out and being reported.
pub fn World.look_at_key(edit self) { @reading = Reading { value: @source_value } }

// The rows can be anything, so long as they tell the truth about the key.
pub fn World.report_scan(edit self, rows: List<Row>, has_more: Bool) {
  some(:scan(scan)) = @job else return
  reading = @reading else return
  if rows.any(row => row.key == @key and row.value != reading.value) { return }

  stopped_short = has_more and rows.last() is some(last) and last.key < @key
  was_passed = scan.range.has(@key) and not stopped_short
  if was_passed and reading.value is not none and not rows.any(row => row.key == @key) { return }

  @source.scanned(rows, has_more) catch _ { return }
  @job = none
  @last_copy = proof_only(newest_copy(@source, @key, reading, @last_copy))

  // The key is still tracked: one that was counted stays due, since the scan may have missed it.
  prove if @source.stage() is :copying and (old self).is_counted() {
    @source.tracker.awaits_scan(@key) or @is_counted()
  }

  // One in the scan's range is either in its batch or left for a later scan.
  prove if @source.stage() is :copying and (old self).is_key_in_job() {
    @source.tracker.awaits_scan(@key) or (@last_copy is some(made) and made.value == reading.value)
  }
}

pub fn World.report_read(edit self, values: List<Value?>) {
  some(:read(keys)) = @job else return
  reading = @reading else return
  if values.size != keys.size { return }
  if any i in 0..keys.size { keys[i] == @key and values[i] != reading.value } { return }

  @source.copied(values) catch _ { return }
  @job = none
  @last_copy = proof_only(newest_copy(@source, @key, reading, @last_copy))
}

spec fn newest_copy(source: Source, key: Key, reading: Reading, before: LastCopy?) -> LastCopy? {
  if source.outbox.messages.last()?.content is some(:batch(batch)) and batch.touches(key) {
    LastCopy { number: source.outbox.last.number, value: reading.value }
  } else {
    before
  }
}

pub fn World.deliver_ack(edit self, index: Int, now: MonotonicTime) {
  ack = @acks.get(index) else return
  @source.receive(ack, now) catch _ {}
}

// An acknowledgment with another id may say anything, whether its move is earlier or later.
pub fn World.deliver_stray_ack(edit self, ack: Ack, now: MonotonicTime) {
  if ack.move_id == @plan.id { return }
  @source.receive(ack, now) catch _ {}
}

pub fn World.set_budget(edit self, budget: Budget) {
  @budget = budget
  @source.set_budget(budget)
}

pub fn World.set_throttle(edit self, throttle: Throttle?) { @source.set_throttle(throttle) }

pub fn World.abort(edit self) {
  @source.abort() catch _ {}
}

pub fn World.crash_source(edit self, budget: Budget, settings: Settings) {
  @budget = budget
  @job = none
  @writers.clear()
  @source_writer = none
  @last_copy = proof_only(none)
  @source = match @source_disk {
    some(record) => Source.recover(record, budget, settings)
    none => Source.start(@plan, budget, settings)
  }
}

// What happens at the destination.

pub fn World.deliver_message(edit self, index: Int) {
  message = @messages.get(index) else return
  @deliver(message)
}

// Another move's message may say anything, and may be for the same range.
pub fn World.deliver_stray_message(edit self, message: Message) {
  if message.plan != @plan { @deliver(message) }
}

fn World.deliver(edit self, message: Message) {
  proved require message.plan != @plan or @messages.has(message)

  match @destination.receive(message) {
    :store(update) => (@update, @is_applied) = (update, false)
    :send(ack) => @acks.push(ack)
    :drop(_) => {}
  }
}

// Until a batch has been applied in full, a key that it touches may hold anything.
pub fn World.apply_in_part(edit self, value: Value?) {
  update = @update else return
  is_erased = update.batch.erase is some(range) and range.has(@key)
  is_changed = update.batch.changes.any(change => change.key == @key)
  if not @is_applied and (is_erased or is_changed) { @destination_value = value }
}

pub fn World.apply(edit self) {
  update = @update else return
  if update.batch.changes.last_where(change => change.key == @key) is some(change) {
    @destination_value = change.value
  } else if update.batch.erase is some(range) and range.has(@key) {
    @destination_value = none
  }

  @is_applied = true
}

pub fn World.write_destination_disk(edit self) {
  if @is_applied and @update is some(update) { @destination_disk = update.record }
}

pub fn World.report_stored(edit self) {
  if @destination_disk != @update?.record { return }
  @acks.push(@destination.stored() catch _ { return })
  @update = none
}

pub fn World.write_at_destination(edit self, value: Value?) {
  if @destination.route(@key) is not :serve { return }
  @destination_value = value
  @latest = value
}

pub fn World.crash_destination(edit self) {
  @update = none
  @destination = Destination.recover(@destination_disk)
}
