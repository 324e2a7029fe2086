// The side that gives up the range. It decides what happens next, and its user does the work.
//
// This file has its state, the rules that every call keeps, and `next`, which drives a move. The
// parts have the rest, in about the order that a move meets them.

part source/requests, source/batches, source/passes, source/throttling, source/ending

import bytes { Bytes }
import ./allowance { full_level, in_millionths }
import ./announcement { Announcement }
import ./backlog { Amount }
import ./freezer { Freeze, Freezer }
import ./gauge { Gauge }
import ./history { History, Trend }
import ./keys { Key, Range, Value }
import ./limiter { Limiter }
import ./outbox { Outbox }
import ./protocol { Ack, Batch, Change, Content, Count, Message, Plan, Position, Problem, Route }
import ./settings { Budget, Settings, Throttle }
import ./tracker { Tracker }
import ./writes { OpenWrites, Ticket, Write }

pub type SourceStage =
  // The source owns the range. This includes a freeze.
  | copying
  // The source has given the range up, and the destination hasn't confirmed that it has it.
  | handing_over
  | moved
  // The source keeps the range, and the destination hasn't confirmed that it has erased its copy.
  | aborting
  | aborted

pub fn SourceStage.has_ownership_passed(self) -> Bool { self is :handing_over | :moved }

spec fn SourceStage.sends(self, content: Content) -> Bool {
  match content {
    :batch(_) => self is :copying
    :hand_over => self is :handing_over
    :abort => self is :aborting
  }
}

// What the source saves for crash recovery. Its next message comes right after `position`.
pub data SourceRecord { plan: Plan, stage: SourceStage, position: Position }
pub SourceRecord is Bytes

// Asks for the first rows in `range`, in key order. Return at least one unless there are none. The
// limits are only advice.
pub data Scan { range: Range, max_keys: Int, max_bytes: Int }
pub data Row { key: Key, value: Value }

// What the user should do next. A save, a scan or a read is a job. Each job is handed out once, and
// no other is until it has been reported, so if one fails, do it again.
pub type Step =
  // Make this record durable in place of the last one, and then call `saved`.
  | save(SourceRecord)
  // Pass the rows to `scanned`.
  | scan(Scan)
  // Pass these keys' values to `copied`.
  | read(List<Key>)
  | send(Message)
  // Ask again at this time, or after any other call that changes the source.
  | wait(MonotonicTime?)
  // The move is over, and its outcome is saved.
  | done

// The Route for a write. Pass its ticket to `end_write` once it's over.
pub type Admission = serve(Ticket) | hold | redirect | outside

internal type Job = idle | save(SourceRecord) | scan | read(List<Key>)

pub type Source {
  pub readonly budget: Budget,
  internal readonly settings: Settings,
  internal readonly record: SourceRecord,
  // Nothing is sent under a record until it's durable.
  internal readonly is_saved: Bool = false,
  internal readonly job: Job = :idle,
  internal readonly tracker: Tracker,
  internal readonly outbox: Outbox,
  internal readonly announcement: Announcement?,
  internal readonly open: OpenWrites,
  history: History,
  gauge: Gauge = Gauge(),
  internal readonly limiter: Limiter? = none,
  freezer: Freezer = Freezer(),
  is_called_off: Bool = false,
}
  claim if @freezer.freeze is not none { @record.stage is :copying }
  claim if @limiter is some(limiter) { @record.stage is :copying and limiter.is_set_for(@speed()) }
  claim if @record.stage.has_ownership_passed() { @open.is_empty() }
  claim if @is_called_off { @record.stage is :aborting | :aborted }
  claim if @job is :save(_) { not @is_saved }
  // Nothing is copied before the first save, so no write is throttled while that's awaited.
  claim if @record.stage is :copying and not @is_saved {
    @speed() is none
      and @outbox.messages.is_empty()
      and @job is :idle | :save(_)
      and not @tracker.is_pass_over()
  }
  claim if @record.stage is :copying { (@job is :scan) == (@tracker.raced is not none) }
  // The window is the most that may be unacknowledged, so a scan or a read needs room for its
  // batch.
  claim @outbox.messages.size <= @settings.window
  claim if @record.stage is :copying and @job is :scan | :read(_) {
    @outbox.messages.size < @settings.window
  }
  claim @outbox.last.attempt == @record.position.attempt
  claim every message in @outbox.messages { @record.stage.sends(message.content) }
  claim if @announcement is some(announcement) {
    @record.stage is not :copying and @record.stage.sends(announcement.message.content)
  } else {
    @record.stage is :copying | :moved | :aborted
  }
  // Once ownership has passed, it never comes back.
  claim every pub method {
    if (old self).stage().has_ownership_passed() { @stage().has_ownership_passed() }
  }
  // A call that's refused changes nothing.
  claim every pub method {
    if fails { identical(self, old self) }
  }
  // Until the copying is over, a throttle stays as it was given, and stays on once it has started.
  claim every pub method except [set_throttle] {
    if @stage() is :copying {
      @limiter?.throttle == (old @limiter)?.throttle
        and (@is_throttle_on() or not (old self).is_throttle_on())
    }
  }
  // Only a request calls the move off. src/watch.stet says when.
  claim every pub method except [next, begin_write] { @is_called_off == old @is_called_off }
  // Only `next` begins a freeze, and nothing extends one. `copied` adds to what a freeze has read,
  // so it has claims of its own in place of this and the next.
  claim every pub method except [next, copied] {
    @freezer.freeze is none or @freezer.freeze == old @freezer.freeze
  }
  // A freeze begins only when everything else has been acknowledged, and the remainder fits.
  claim every pub method except [copied] {
    if @is_frozen() and @freezer.freeze != old @freezer.freeze {
      (old self).is_between_passes()
        and (old @outbox).messages.is_empty()
        and (old self).remainder().keys <= old @budget.keys
        and (old self).remainder().bytes <= old @budget.bytes
    }
  }

// Begins a move. From now on, every write to the range has to go through `begin_write`. Let any
// earlier writes end before the first call of `next`.
pub fn Source.start(take plan: Plan, budget: Budget, settings: Settings = Settings {}) -> Source {
  position = Position { attempt: 1, number: 0 }
  Source.under(SourceRecord { plan, stage: :copying, position }, budget, settings)
}

// Carries on after a crash, from the last record that reached the disk.
pub fn Source.recover(
  take record: SourceRecord,
  budget: Budget,
  settings: Settings = Settings {},
) -> Source {
  claim result.stage() == (old record).stage and not result.is_frozen()

  // The list of changed keys is gone, so the copying has to start over.
  if record.stage is :copying { record.position = record.position.next_attempt() }
  Source.under(record, budget, settings)
}

fn Source.under(record: SourceRecord, budget: Budget, settings: Settings) -> Source {
  Source {
    budget,
    settings,
    record,
    tracker: if record.stage is :copying { Tracker(record.plan.range) } else { Tracker.empty() },
    outbox: Outbox(record.position, settings.resend_after),
    announcement: announcement_of(record, settings),
    open: OpenWrites(record.plan.id, record.position.attempt),
    history: History(settings.patience),
  }
}

pub fn Source.stage(self) -> SourceStage { @record.stage }

pub fn Source.next(edit self, now: MonotonicTime) -> Step {
  claim if @is_frozen() and @freezer.freeze != old @freezer.freeze {
    @freezer.freeze == Freeze { until: now + @budget.time, budget: @budget }
  }

  spec calls_off = (old self).is_silent_too_long(now)

  // Unless the move is called off, a key keeps its place and its size until it's handed out to be
  // read or scanned.
  claim every key: Key {
    if calls_off or (result is :read(keys) and keys.has(key)) {
      @tracker.size_of(key) is none
    } else {
      @tracker.size_of(key) == (old @tracker).size_of(key)
    }
  }

  claim every key: Key {
    if not calls_off and (old @tracker).awaits_scan(key) {
      @tracker.awaits_scan(key) or (result is :scan(scan) and scan.range.has(key))
    }
  }

  // No step leaves a throttle waiting for a stall that has come.
  claim if @trend() is :stalled and @limiter is not none { @is_throttle_on() }

  // A writer that the throttle holds isn't left waiting once it could be served.
  claim if result is :wait(until) and @is_overdrawn(now) {
    until is some(end) and every time: MonotonicTime { time >= end or @is_overdrawn(time) }
  }

  @call_off_if_silent(now)
  @thaw_if_late(now)
  if @is_between_passes() { @plan_pass(now) }
  @throttle_if_stalled()
  if not @is_saved { return @next_save() }
  if @record.stage is not :copying { return @next_after_copying(now) }
  if @outbox.next(now) is some(message) { return :send(message) }
  @next_copy(now) else :wait(@next_deadline(now))
}

// The next time at which something is due to happen by itself during the copying.
fn Source.next_deadline(self, now: MonotonicTime) -> MonotonicTime? {
  rest_ends = @freezer.resting_until(now)
  [@outbox.probe_at(), @freezer.freeze?.until, rest_ends, @throttled_until(now), @call_off_at()]
    .filter_map(time => time)
    .min()
}

fn Source.next_save(edit self) -> Step {
  proved require not @is_saved

  if @job is not :idle { return :wait(none) }
  @job = :save(@record)
  :save(@record)
}

// Reports that the record from a `save` step is durable.
pub fn Source.saved(edit self) fails Problem {
  claim fails == (old @job is not :save(_))

  :save(record) = @job else fail :not_asked
  @is_saved = record == @record
  @job = :idle
}

// Reports an acknowledgment. One that's out of date, or from another move, is ignored.
pub fn Source.receive(edit self, ack: Ack, now: MonotonicTime) fails Problem {
  spec newest = (old @announcement)?.message.position else (old @outbox).last

  claim if ack.move_id != @record.plan.id { succeeds and identical(self, old self) }
  claim if ack.move_id == @record.plan.id { fails == ack.position.is_after(newest) }

  if ack.move_id != @record.plan.id { return }
  announcement = @announcement else return @acknowledge_batches(ack, now)
  if announcement.is_confirmed_by(ack) {
    @enter(if @record.stage is :handing_over { :moved } else { :aborted }, ack.position)
  }
}
