// This file is only here for its proofs. A World is a real Source and a real Destination, with
// their disks and the network between them. Each method is one thing that can happen, and every
// method has to keep the claims below, so those hold whatever happens, in whatever order.
//
// A World follows one key, which can be any key in the range.

import ./destination { Destination, DestinationRecord, DestinationStage, Update }
import ./keys { Key, Value }
import ./protocol { Ack, Content, Message, Plan, Position }
import ./settings { Budget, Settings }
import ./source { Row, Source, SourceRecord, Step }
import ./writes { Ticket }

pub type World {
  plan: Plan,
  key: Key,
  source: Source,
  source_disk: SourceRecord? = none,
  // The source's job that hasn't been reported.
  job: Step? = none,
  // The tickets for the key that the source has given out, and not had back.
  writers: Set<Ticket> = Set(),
  destination: Destination,
  destination_disk: DestinationRecord,
  // The destination's update that hasn't been reported.
  update: Update? = none,
  // All that was ever sent. Each may be delivered at any time, and any number of times.
  messages: List<Message> = [],
  acks: List<Ack> = [],
}
  // The two sides never accept writes at once. When the destination serves, no write is still in
  // progress at the source, which serves nothing and can't abort.
  claim if @destination.route(@key) is :serve {
    @writers.is_empty()
      and @source.route_read(@key) is not :serve
      and @source.stage().has_ownership_passed()
  }
  // A request that the source redirects is never sent back.
  claim if @source.route_read(@key) is :redirect { @destination.route(@key) is :serve }
  // The remaining claims say why those hold. First, the source's records only move forward.
  claim @plan.range.has(@key) and @source.record.plan == @plan
  claim if @source_disk is some(disk) { leads_to(disk, @source.record) }
  claim if @source.is_saved { @source_disk == @source.record }
  claim if @job is some(:save(record)) {
    @source.job == :save(record)
      and leads_to(record, @source.record)
      and if @source_disk is some(disk) { leads_to(disk, record) } else { true }
  }
  claim if @source.stage() is :handing_over {
    @source.outbox.messages.size == 1
      and @source.outbox.last.number == @source.record.position.number + 1
  }
  claim every ticket in @writers { @source.open.writes.get(ticket) is some(w) and w.key == @key }
  // The destination's disk is at most one update ahead of it.
  claim @destination.record.plan == @plan
  claim @destination.storing == @update?.record
  claim @destination_disk == @destination.record or @destination_disk == @update?.record
  claim if @update is some(update) {
    @destination.record.stage is :receiving
      and update.record.plan == @plan
      and update.record.position.comes_right_after(@destination.record.position)
  }
  // Nothing anywhere is ahead of the source's disk.
  claim every message in @messages { @allows(stage_after(message.content), message.position) }
  claim if @update is some(update) { @allows(update.record.stage, update.record.position) }
  claim @allows(@destination.record.stage, @destination.record.position)
  claim every ack in @acks { not ack.position.is_after(@destination.record.position) }

// Whether a source can get from one record to the other.
spec fn leads_to(earlier: SourceRecord, later: SourceRecord) -> Bool {
  earlier.plan == later.plan
    and earlier.position.attempt <= later.position.attempt
    and match earlier.stage {
      :copying => true
      :handing_over => later == earlier or later.stage is :moved
      :aborting => later == earlier or later.stage is :aborted
      :moved | :aborted => later == earlier
    }
}

spec fn stage_after(content: Content) -> DestinationStage {
  match content {
    :batch(_) => :receiving
    :hand_over => :owner
    :abort => :aborted
  }
}

// Whether the source has done enough for the destination to be in this stage, at this position.
spec fn World.allows(self, stage: DestinationStage, position: Position) -> Bool {
  disk = @source_disk
    else return stage is :receiving and position == Position { attempt: 0, number: 0 }
  match stage {
    :owner => disk.stage.has_ownership_passed()
    :aborted => disk.stage is :aborting | :aborted
    :receiving => position.attempt <= disk.position.attempt and match @source.stage() {
      :copying => not position.is_after(@source.outbox.last)
      :handing_over =>
        @destination.record.stage is :owner or not position.is_after(@source.record.position)
      :moved | :aborting | :aborted => true
    }
  }
}

pub fn World.new(plan: Plan, key: Key, budget: Budget, settings: Settings) -> World? {
  if not plan.range.has(key) { return none }
  source = Source.start(plan, budget, settings)
  destination = Destination.start(plan)
  World { plan, key, source, destination, destination_disk: destination.record }
}

// What happens at the source.

pub fn World.begin_write(edit self, key: Key, value_size: Size, now: MonotonicTime) {
  admission = @source.begin_write(key, value_size, now)
  if admission is :serve(ticket) and key == @key { @writers.add(ticket) }
}

pub fn World.end_write(edit self, ticket: Ticket) {
  @source.end_write(ticket) catch _ { return }
  @writers.swap_remove(ticket)
}

pub fn World.ask_source(edit self, now: MonotonicTime) {
  step = @source.next(now)
  match step {
    :save(_) | :scan(_) | :read(_) => @job = step
    :send(message) => @messages.push(message)
    :wait(_) | :done => {}
  }
}

pub fn World.write_source_disk(edit self) {
  if @job is some(:save(record)) { @source_disk = record }
}

pub fn World.report_save(edit self) {
  if @job is some(:save(record)) and @source_disk == record {
    @source.saved() catch _ { return }
    @job = none
  }
}

pub fn World.report_scan(edit self, rows: List<Row>) {
  @source.scanned(rows) catch _ { return }
  @job = none
}

pub fn World.report_read(edit self, values: List<Value?>) {
  @source.copied(values) catch _ { return }
  @job = none
}

pub fn World.deliver_ack(edit self, index: Int, now: MonotonicTime) {
  ack = @acks.get(index) else return
  @source.receive(ack, now) catch _ {}
}

pub fn World.set_budget(edit self, budget: Budget) { @source.set_budget(budget) }

pub fn World.abort(edit self) {
  @source.abort() catch _ {}
}

pub fn World.crash_source(edit self, budget: Budget, settings: Settings) {
  @job = none
  @writers.clear()
  @source = match @source_disk {
    some(record) => Source.recover(record, budget, settings)
    none => Source.start(@plan, budget, settings)
  }
}

// What happens at the destination.

pub fn World.deliver_message(edit self, index: Int) {
  message = @messages.get(index) else return
  match @destination.receive(message) {
    :store(update) => @update = update
    :send(ack) => @acks.push(ack)
    :drop(_) => {}
  }
}

pub fn World.write_destination_disk(edit self) {
  if @update is some(update) { @destination_disk = update.record }
}

pub fn World.report_stored(edit self) {
  if @destination_disk != @update?.record { return }
  @acks.push(@destination.stored() catch _ { return })
  @update = none
}

pub fn World.crash_destination(edit self) {
  @update = none
  @destination = Destination.recover(@destination_disk)
}
