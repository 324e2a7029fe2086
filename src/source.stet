// The side that gives up the range. It decides what happens next, and its user does the work.

import bytes { Bytes }
import ./allowance { full_level, in_millionths }
import ./announcement { Announcement }
import ./backlog { Amount }
import ./freezer { Freeze, Freezer }
import ./gauge { Gauge }
import ./history { History, Trend }
import ./keys { Key, Range, Value }
import ./limiter { Limiter }
import ./outbox { Outbox }
import ./protocol { Ack, Batch, Change, Content, Count, Message, Plan, Position, Problem, Route }
import ./settings { Budget, Settings, Throttle }
import ./tracker { Tracker }
import ./writes { OpenWrites, Ticket, Write }

pub type SourceStage =
  // The source owns the range. This includes a freeze.
  | copying
  // The source has given the range up, and the destination hasn't confirmed that it has it.
  | handing_over
  | moved
  // The source keeps the range, and the destination hasn't confirmed that it has erased its copy.
  | aborting
  | aborted

pub fn SourceStage.has_ownership_passed(self) -> Bool { self is :handing_over | :moved }

spec fn SourceStage.sends(self, content: Content) -> Bool {
  match content {
    :batch(_) => self is :copying
    :hand_over => self is :handing_over
    :abort => self is :aborting
  }
}

// What the source saves for crash recovery. Its next message comes right after `position`.
pub data SourceRecord { plan: Plan, stage: SourceStage, position: Position }
pub SourceRecord is Bytes

// Asks for the first rows in `range`, in key order. Return at least one unless there are none. The
// limits are only advice.
pub data Scan { range: Range, max_keys: Int, max_bytes: Int }
pub data Row { key: Key, value: Value }

// What the user should do next. A save, a scan or a read is a job. Each job is handed out once, and
// no other is until it has been reported, so if one fails, do it again.
pub type Step =
  // Make this record durable in place of the last one, and then call `saved`.
  | save(SourceRecord)
  // Pass the rows to `scanned`.
  | scan(Scan)
  // Pass these keys' values to `copied`.
  | read(List<Key>)
  | send(Message)
  // Ask again at this time, or after any other call that changes the source.
  | wait(MonotonicTime?)
  // The move is over, and its outcome is saved.
  | done

// The Route for a write. Pass its ticket to `end_write` once it's over.
pub type Admission = serve(Ticket) | hold | redirect | outside

internal type Job = idle | save(SourceRecord) | scan | read(List<Key>)

pub type Source {
  pub readonly budget: Budget,
  internal readonly settings: Settings,
  internal readonly record: SourceRecord,
  // Nothing is sent under a record until it's durable.
  internal readonly is_saved: Bool = false,
  internal readonly job: Job = :idle,
  internal readonly tracker: Tracker,
  internal readonly outbox: Outbox,
  internal readonly announcement: Announcement?,
  internal readonly open: OpenWrites,
  history: History,
  gauge: Gauge = Gauge(),
  internal readonly limiter: Limiter? = none,
  freezer: Freezer = Freezer(),
  is_called_off: Bool = false,
}
  claim if @freezer.freeze is not none { @record.stage is :copying }
  claim if @limiter is some(limiter) { @record.stage is :copying and limiter.is_set_for(@speed()) }
  claim if @record.stage.has_ownership_passed() { @open.is_empty() }
  claim if @is_called_off { @record.stage is :aborting | :aborted }
  claim if @job is :save(_) { not @is_saved }
  // Nothing is copied before the first save, so no write is throttled while that's awaited.
  claim if @record.stage is :copying and not @is_saved {
    @speed() is none
      and @outbox.messages.is_empty()
      and @job is :idle | :save(_)
      and not @tracker.is_pass_over()
  }
  claim if @record.stage is :copying { (@job is :scan) == (@tracker.raced is not none) }
  // The window is the most that may be unacknowledged, so a scan or a read needs room for its
  // batch.
  claim @outbox.messages.size <= @settings.window
  claim if @record.stage is :copying and @job is :scan | :read(_) {
    @outbox.messages.size < @settings.window
  }
  claim @outbox.last.attempt == @record.position.attempt
  claim every message in @outbox.messages { @record.stage.sends(message.content) }
  claim if @announcement is some(announcement) {
    @record.stage is not :copying and @record.stage.sends(announcement.message.content)
  } else {
    @record.stage is :copying | :moved | :aborted
  }
  // Once ownership has passed, it never comes back.
  claim every pub method {
    if (old self).stage().has_ownership_passed() { @stage().has_ownership_passed() }
  }
  // A call that's refused changes nothing.
  claim every pub method {
    if fails { identical(self, old self) }
  }
  // Until the copying is over, a throttle stays as it was given, and stays on once it has started.
  claim every pub method except [set_throttle] {
    if @stage() is :copying {
      @limiter?.throttle == (old @limiter)?.throttle
        and (@is_throttle_on() or not (old self).is_throttle_on())
    }
  }
  // Only a request calls the move off. src/watch.stet says when.
  claim every pub method except [next, begin_write] { @is_called_off == old @is_called_off }
  // Only `next` begins a freeze, and nothing extends one. `copied` adds to what a freeze has read,
  // so it has claims of its own in place of this and the next.
  claim every pub method except [next, copied] {
    @freezer.freeze is none or @freezer.freeze == old @freezer.freeze
  }
  // A freeze begins only when everything else has been acknowledged, and the remainder fits.
  claim every pub method except [copied] {
    if @is_frozen() and @freezer.freeze != old @freezer.freeze {
      (old self).is_between_passes()
        and (old @outbox).messages.is_empty()
        and (old self).remainder().keys <= old @budget.keys
        and (old self).remainder().bytes <= old @budget.bytes
    }
  }

// Begins a move. From now on, every write to the range has to go through `begin_write`. Let any
// earlier writes end before the first call of `next`.
pub fn Source.start(take plan: Plan, budget: Budget, settings: Settings = Settings {}) -> Source {
  position = Position { attempt: 1, number: 0 }
  Source.under(SourceRecord { plan, stage: :copying, position }, budget, settings)
}

// Carries on after a crash, from the last record that reached the disk.
pub fn Source.recover(
  take record: SourceRecord,
  budget: Budget,
  settings: Settings = Settings {},
) -> Source {
  claim result.stage() == (old record).stage and not result.is_frozen()

  // The list of changed keys is gone, so the copying has to start over.
  if record.stage is :copying { record.position = record.position.next_attempt() }
  Source.under(record, budget, settings)
}

fn Source.under(record: SourceRecord, budget: Budget, settings: Settings) -> Source {
  Source {
    budget,
    settings,
    record,
    tracker: if record.stage is :copying { Tracker(record.plan.range) } else { Tracker.empty() },
    outbox: Outbox(record.position, settings.resend_after),
    announcement: announcement_of(record, settings),
    open: OpenWrites(record.plan.id, record.position.attempt),
    history: History(settings.patience),
  }
}

// What the destination has to be told under this record, if anything.
fn announcement_of(record: SourceRecord, settings: Settings) -> Announcement? {
  content: Content = match record.stage {
    :handing_over => :hand_over
    :aborting => :abort
    :copying | :moved | :aborted => return none
  }

  Announcement(record.plan, content, record.position, settings.resend_after)
}

pub fn Source.stage(self) -> SourceStage { @record.stage }

// Whether the source aborted the move by itself, because a silence lasted `max_silence`. A crash
// forgets this.
pub fn Source.has_called_off(self) -> Bool { @is_called_off }

// Says what to do with a read. Reads carry on during a freeze.
pub fn Source.route_read(self, key: [u8]) -> Route {
  claim (result is :outside) == not @record.plan.range.has(key)
  claim if result is not :outside {
    (result is :hold) == (@stage() is :handing_over)
      and (result is :redirect) == (@stage() is :moved)
  }

  if not @record.plan.range.has(key) { return :outside }
  match @record.stage {
    :copying | :aborting | :aborted => :serve
    // Until the destination has the range, it would only send the request back here.
    :handing_over => :hold
    :moved => :redirect
  }
}

// Asks whether a write may go ahead. `value_size` is the size of the new value, or 0 for a
// deletion.
pub fn Source.begin_write(edit self, key: [u8], value_size: Size, now: MonotonicTime) -> Admission {
  spec calls_off = (old self).is_silent_too_long(now)

  // A write to the range is served unless ownership has passed, a freeze still has time left, or
  // the allowance is below zero. Calling the move off ends the last two.
  claim (result is :serve(_))
    == (@record.plan.range.has(key)
      and @stage() is :copying | :aborting | :aborted
      and (calls_off
        or (not (old @freezer.freeze is some(freeze) and now < freeze.until)
          and not (old self).is_overdrawn(now))))

  // Any other is held until the move is confirmed. One that got `outside` would go untracked.
  claim (result is :redirect) == (@record.plan.range.has(key) and @stage() is :moved)
  claim (result is :outside) == not @record.plan.range.has(key)

  // It counts for its key and the size that was given.
  claim if result is :serve(ticket) {
    @open.writes.get(ticket) is some(write)
      and write.key == key
      and write.bytes == key.size + value_size
  }

  // Under a limit, that's also what it costs. One that isn't served costs nothing.
  claim if calls_off {
    @limiter is none
  } else if result is :serve(ticket) and (old self).allowance_at(now) is some(before) {
    @allowance_at(now) == before - in_millionths(key.size + value_size) and @has_charged(ticket)
  } else {
    identical(@limiter, old @limiter)
  }

  @call_off_if_silent(now)
  @thaw_if_late(now)
  match @route_read(key) {
    :serve if @is_frozen() or @throttled_until(now) is not none => :hold
    :serve => {
      bytes = key.size + value_size
      ticket = @open.begin(Write { key, bytes })
      if edit @limiter is some(limiter) { limiter.charge(ticket, bytes, now) }
      :serve(ticket)
    }
    :hold => :hold
    :redirect => :redirect
    :outside => :outside
  }
}

// Reports that a write is over: it's durable and reads can see it, or else it has failed for good
// and may have changed something.
pub fn Source.end_write(edit self, ticket: Ticket) fails Problem {
  claim fails == not (old @open).writes.has(ticket)

  // Its key now waits at that size, or at a larger one that it already had.
  claim if @stage() is :copying and (old @open).writes.get(ticket) is some(write) {
    @tracker.awaits_scan(write.key)
      or @tracker.size_of(write.key) == max(write.bytes, (old @tracker).size_of(write.key) else 0)
  }

  // It gets back the size that its key already had, up to its cost, unless it may be a new row.
  claim if (old @open).writes.get(ticket) is some(write) {
    waiting = if @tracker.is_unscanned(write.key) {
      0
    } else {
      (old @tracker).size_of(write.key) else 0
    }

    @has_given_back(old self, ticket, min(waiting, write.bytes))
  }

  write = @open.end(ticket) else fail :unknown_ticket

  // Rewriting a key that's already waiting adds nothing to copy.
  if edit @limiter is some(limiter) {
    limiter.settle(ticket, min(@tracker.waiting_size(write.key), write.bytes))
  }

  if @record.stage is :copying { @tracker.note_write(write.key, write.bytes) }
}

// Takes the place of `end_write` for a write that certainly changed nothing, even for a moment,
// such as a failed compare-and-set. Its key isn't copied again, so if in doubt, use `end_write`.
pub fn Source.end_refused_write(edit self, ticket: Ticket) fails Problem {
  claim fails == not (old @open).writes.has(ticket)

  // It no longer counts, and leaves nothing to copy.
  claim not @open.writes.has(ticket)
    and identical(self, Source { ..old self, open: @open, limiter: @limiter })

  claim if (old @open).writes.get(ticket) is some(write) {
    @has_given_back(old self, ticket, write.bytes)
  }

  write = @open.end(ticket) else fail :unknown_ticket
  if edit @limiter is some(limiter) { limiter.settle(ticket, write.bytes) }
}

// The keys that changed since they were copied, and the writes in progress. It leaves out what the
// first pass hasn't reached, and what's on its way to the destination.
pub fn Source.remainder(self) -> Amount {
  claim result.keys == @tracker.changed().keys + @open.writes.size
  claim result.bytes == @tracker.changed().bytes + @open.writes.values().sum(write => write.bytes)

  @tracker.changed().plus(@open.amount())
}

pub fn Source.is_frozen(self) -> Bool { @freezer.freeze is not none }

// Changes the budget for later freezes.
pub fn Source.set_budget(edit self, budget: Budget) {
  if budget != @budget { @history.forget_given_up_freezes() }
  @budget = budget
}

// Whether the passes are converging. The source keeps copying whatever this says.
pub fn Source.trend(self) -> Trend {
  is_first_pass = @tracker.unscanned is not none
  @history.trend(@budget, if is_first_pass { @settings.expected_keys } else { none })
}

// How fast the copy is going, in bytes of keys and values a second. There's none until a batch has
// been acknowledged.
pub fn Source.speed(self) -> Int? { @gauge.speed }

// Gives, changes or removes the throttle. Giving the same one again changes nothing, and a
// different one starts afresh. It isn't saved, and does nothing once the copying is over.
pub fn Source.set_throttle(edit self, throttle: Throttle?) {
  claim if @stage() is not :copying or throttle == (old @limiter)?.throttle {
    identical(self, old self)
  } else {
    @limiter?.throttle == throttle
      and @limiter?.is_on == throttle.map(given => given.starts is :at_once)
  }

  if @record.stage is not :copying or throttle == @limiter?.throttle { return }
  @limiter = throttle.map(given => Limiter(given, @gauge.speed))
}

// How many bytes a second the writers may write, if a throttle is on and there's a speed.
pub fn Source.limit(self) -> Int? {
  claim if @limiter is some(limiter) and limiter.is_on and @speed() is some(speed) {
    @stage() is :copying
      and result == max(speed * limiter.throttle.share / 100, limiter.throttle.floor)
  } else {
    result is none
  }

  @limiter?.allowance?.limit
}

spec fn Source.is_throttle_on(self) -> Bool { @limiter is some(limiter) and limiter.is_on }

// In millionths of a byte, if there's a limit.
internal spec fn Source.allowance_at(self, now: MonotonicTime) -> Int? {
  if @limiter?.allowance is some(allowance) { allowance.level(now) } else { none }
}

spec fn Source.is_overdrawn(self, now: MonotonicTime) -> Bool {
  @allowance_at(now) is some(level) and level < 0
}

// Whether the throttle that's in force charged this write.
internal fn Source.has_charged(self, ticket: Ticket) -> Bool {
  @limiter is some(limiter) and limiter.charged.has(ticket)
}

// Whether the allowance has gained these bytes, as far as they fit, if that write was charged.
spec fn Source.has_given_back(self, before: Source, ticket: Ticket, bytes: Int) -> Bool {
  gain = if before.has_charged(ticket) { in_millionths(bytes) } else { 0 }
  every time: MonotonicTime {
    if before.allowance_at(time) is some(level) and before.limiter?.allowance is some(allowance) {
      @allowance_at(time) == min(level + gain, full_level(allowance.limit))
    }
  }
}

// If the throttle is holding writes now, when it will stop.
fn Source.throttled_until(self, now: MonotonicTime) -> MonotonicTime? {
  (try @limiter?.allowance).overdrawn_until(now)
}

pub fn Source.next(edit self, now: MonotonicTime) -> Step {
  claim if @is_frozen() and @freezer.freeze != old @freezer.freeze {
    @freezer.freeze == Freeze { until: now + @budget.time, budget: @budget }
  }

  spec calls_off = (old self).is_silent_too_long(now)

  // Unless the move is called off, a key keeps its place and its size until it's handed out to be
  // read or scanned.
  claim every key: Key {
    if calls_off or (result is :read(keys) and keys.has(key)) {
      @tracker.size_of(key) is none
    } else {
      @tracker.size_of(key) == (old @tracker).size_of(key)
    }
  }

  claim every key: Key {
    if not calls_off and (old @tracker).awaits_scan(key) {
      @tracker.awaits_scan(key) or (result is :scan(scan) and scan.range.has(key))
    }
  }

  // No step leaves a throttle waiting for a stall that has come.
  claim if @trend() is :stalled and @limiter is not none { @is_throttle_on() }

  // A writer that the throttle holds isn't left waiting once it could be served.
  claim if result is :wait(until) and @is_overdrawn(now) {
    until is some(end) and every time: MonotonicTime { time >= end or @is_overdrawn(time) }
  }

  @call_off_if_silent(now)
  @thaw_if_late(now)
  if @is_between_passes() { @plan_pass(now) }
  @throttle_if_stalled()
  if not @is_saved { return @next_save() }
  if @record.stage is not :copying { return @next_after_copying(now) }
  if @outbox.next(now) is some(message) { return :send(message) }
  @next_copy(now) else :wait(@wake_at(now))
}

fn Source.next_after_copying(edit self, now: MonotonicTime) -> Step {
  edit announcement = @announcement else return :done
  if announcement.next(now) is some(message) { return :send(message) }
  :wait(announcement.repeat_at())
}

fn Source.next_save(edit self) -> Step {
  proved require not @is_saved

  if @job is not :idle { return :wait(none) }
  @job = :save(@record)
  :save(@record)
}

// The next time at which something is due to happen by itself.
fn Source.wake_at(self, now: MonotonicTime) -> MonotonicTime? {
  rest_ends = @freezer.resting_until(now)
  [@outbox.probe_at(), @freezer.freeze?.until, rest_ends, @throttled_until(now), @call_off_at()]
    .filter_map(time => time)
    .min()
}

fn Source.call_off_at(self) -> MonotonicTime? {
  (try @outbox.silence.since) + (try @settings.max_silence)
}

// After the copying, it's either too late to abort or there's no need.
fn Source.is_silent_too_long(self, now: MonotonicTime) -> Bool {
  max_silence = @settings.max_silence else return false
  @record.stage is :copying and @outbox.silence.since is some(since) and now - since >= max_silence
}

fn Source.call_off_if_silent(edit self, now: MonotonicTime) {
  if not @is_silent_too_long(now) { return }
  @begin_abort()
  @is_called_off = true
}

fn Source.thaw_if_late(edit self, now: MonotonicTime) {
  if @freezer.note_time(now) is some(budget) { @note_given_up_freeze(budget) }
}

// One that began under another budget says nothing about this one.
fn Source.note_given_up_freeze(edit self, budget: Budget) {
  if budget == @budget { @history.note_given_up_freeze() }
}

fn Source.throttle_if_stalled(edit self) {
  awaits_stall = @limiter is some(given) and not given.is_on
  if not awaits_stall or @trend() is not :stalled { return }
  if edit @limiter is some(limiter) { limiter.turn_on(@gauge.speed) }
}

// Decides what follows a pass that has been acknowledged.
fn Source.plan_pass(edit self, now: MonotonicTime) {
  proved require @is_between_passes()

  if @is_frozen() {
    // No write has begun since the remainder fit the budget that this freeze began under.
    @gauge.begin_pass(is_too_small: true)

    // Ownership passes here, since the record may reach the disk even if that's never reported.
    if not @tracker.has_changes() and @open.is_empty() { @enter(:handing_over, @outbox.last) }
  } else {
    remainder = @remainder()
    fits = @budget.fits(remainder)
    freezes = fits and @freezer.resting_until(now) is none
    @gauge.begin_pass(is_too_small: fits)

    // Otherwise the source is only waiting, and would count the same pass on every call.
    if freezes or @tracker.has_changes() { @history.note_pass(remainder) }
    if freezes { @begin_freeze(now) }
  }

  @tracker.begin_pass()
}

fn Source.begin_freeze(edit self, now: MonotonicTime) {
  proved require @is_between_passes()

  @freezer.begin(@budget, now)

  // A handover can't be taken back, so the destination has to answer during the freeze, even if
  // there's nothing left to copy.
  if not @tracker.has_changes() { @add_batch(Batch {}) }
}

// Calls the move off. The source serves every request again at once. Keep calling `next` until it's
// done, so that the destination erases its copy.
pub fn Source.abort(edit self) fails Problem {
  claim fails == ((old self).stage() is :handing_over | :moved)
  claim if succeeds { @stage() is :aborting | :aborted and not @is_frozen() }

  if @record.stage.has_ownership_passed() { fail :ownership_passed }
  if @record.stage is :copying { @begin_abort() }
}

// As a new attempt, the abort needn't wait for the batches that are on their way.
fn Source.begin_abort(edit self) { @enter(:aborting, @record.position.next_attempt()) }

// Moves on to a stage that comes after the copying.
fn Source.enter(edit self, stage: SourceStage, position: Position) {
  proved require stage is not :copying
  proved require if stage.has_ownership_passed() { @open.is_empty() and not @is_called_off }

  @record = SourceRecord { ..@record, stage, position }
  @is_saved = false
  _ = @freezer.thaw()
  @limiter = none
  @tracker = Tracker.empty()
  @outbox = Outbox(position, @settings.resend_after)
  @announcement = announcement_of(@record, @settings)
}

// Whether everything in the last pass has been read, sent and acknowledged.
fn Source.is_between_passes(self) -> Bool {
  @record.stage is :copying
    and @tracker.is_pass_over()
    and @job is :idle
    and @outbox.messages.is_empty()
}

// Hands out a scan or a read, if there's one to do and room for its batch.
fn Source.next_copy(edit self, now: MonotonicTime) -> Step? {
  proved require @record.stage is :copying and @is_saved

  if @job is not :idle or @outbox.messages.size >= @settings.window { return none }
  if @outbox.is_backed_up() { return none }

  if @tracker.unscanned is some(range) {
    scan = Scan { range, max_keys: @settings.batch_keys, max_bytes: @settings.batch_bytes }
    @tracker.begin_scan()
    @gauge.note_job(now)
    @job = :scan
    return :scan(scan)
  }

  keys = @tracker.take_keys(@settings.batch_keys, @settings.batch_bytes)
  if keys.is_empty() { return none }
  @gauge.note_job(now)
  @job = :read(keys)
  :read(keys)
}

// Reports that the record from a `save` step is durable.
pub fn Source.saved(edit self) fails Problem {
  claim fails == (old @job is not :save(_))

  :save(record) = @job else fail :not_asked
  @is_saved = record == @record
  @job = :idle
}

// Reports the rows that a `scan` step found. `has_more` is true if the scan stopped early, and
// false if it ran to the end of its range. Don't wait for an empty scan to say so, since there may
// never be one while rows are being appended.
pub fn Source.scanned(edit self, take rows: List<Row>, has_more: Bool) fails Problem {
  // After an abort, the rows are thrown away unread.
  claim succeeds
    == (old @job is :scan
      and (@stage() is not :copying or (old self).is_scan_result(old rows, has_more)))

  // The first pass ends with the scan that reaches the end, whatever has been written since.
  claim if succeeds and @stage() is :copying { (@tracker.unscanned is none) == not has_more }

  // A key that the scan could have found is either in its batch or left for a later scan.
  claim every key: Key {
    if succeeds and @stage() is :copying and (old @tracker).is_unscanned(key) {
      @tracker.awaits_scan(key)
        or (@outbox.messages.last()?.content is some(:batch(batch)) and batch.touches(key))
    }
  }

  if @job is not :scan { fail :not_asked }
  if @record.stage is not :copying { return @drop_job() }
  if not rows.all(row => @tracker.is_unscanned(row.key)) or not is_ascending(rows) {
    fail :wrong_rows
  }

  // A scan that stops without a row doesn't say how far it got.
  if has_more and rows.is_empty() { fail :wrong_rows }

  // The destination erases the span first, since an earlier attempt may have left keys in it.
  span = @tracker.end_scan(if has_more { rows.last()?.key } else { none })
  @history.note_scan(rows.size)
  @job = :idle
  @add_batch(Batch { erase: span, changes: changes_from(rows) })
}

spec fn Source.is_scan_result(self, rows: [Row], has_more: Bool) -> Bool {
  if has_more and rows.is_empty() { return false }
  every i, row in rows {
    @tracker.unscanned is some(range)
      and range.has(row.key)
      and (i == 0 or rows[i - 1].key < row.key)
  }
}

fn changes_from(take rows: List<Row>) -> List<Change> {
  claim result.size == (old rows).size
  claim every i, row in old rows { result[i].key == row.key and result[i].value == row.value }

  var changes = List<Change>()
  for row in take rows { changes.push(Change { key: row.key, value: row.value }) }
  changes
}

fn is_ascending(rows: [Row]) -> Bool {
  every i in 1..rows.size { rows[i - 1].key < rows[i].key }
}

// Reports the values of a `read` step's keys, in the same order, with none for a key that's absent.
// If they take a freeze over its budget, it ends, so ask again about any writes that are held.
pub fn Source.copied(edit self, take values: List<Value?>) fails Problem {
  claim succeeds == (old @job is :read(asked) and asked.size == (old values).size)

  // It neither begins nor extends a freeze, and forgets nothing that one has read.
  claim if @freezer.freeze is some(after) {
    old @freezer.freeze is some(before)
      and after.until == before.until
      and after.budget == before.budget
      and every key: Key { after.size_read(key) >= before.size_read(key) }
  }

  // A freeze only goes on if all that it has read, with these values, is within its budget.
  claim if succeeds and @freezer.freeze is some(freeze) and old @job is :read(asked) {
    freeze.read.sizes.values().sum() <= freeze.budget.bytes and every i, key in asked {
      freeze.size_read(key) >= key.size + ((old values)[i]?.size else 0)
    }
  }

  :read(keys) = @job else fail :not_asked
  if values.size != keys.size { fail :wrong_count }
  if @record.stage is not :copying { return @drop_job() }

  changes = changes_to(keys, values)
  if @freezer.note_read(changes) is some(budget) { @note_given_up_freeze(budget) }

  @job = :idle
  @add_batch(Batch { changes })
}

fn changes_to(keys: [Key], take values: List<Value?>) -> List<Change> {
  require keys.size == values.size
  claim result.size == keys.size
  claim every i, change in result { change.key == keys[i] and change.value == (old values)[i] }

  var changes = List<Change>()
  for i, value in take values { changes.push(Change { key: keys[i], value }) }
  changes
}

// Ends a job that was handed out before an abort.
fn Source.drop_job(edit self) {
  proved require @record.stage is not :copying

  @job = :idle
}

fn Source.add_batch(edit self, take batch: Batch) {
  proved require @record.stage is :copying and @is_saved
  proved require @job is :idle and @outbox.messages.size < @settings.window

  @outbox.push(@record.plan, batch)
}

// Reports an acknowledgment. One that's out of date, or from another move, is ignored.
pub fn Source.receive(edit self, ack: Ack, now: MonotonicTime) fails Problem {
  spec newest = (old @announcement)?.message.position else (old @outbox).last

  claim if ack.move_id != @record.plan.id { succeeds and identical(self, old self) }
  claim if ack.move_id == @record.plan.id { fails == ack.position.is_after(newest) }

  if ack.move_id != @record.plan.id { return }
  announcement = @announcement else return @acknowledge_batches(ack, now)
  if announcement.is_confirmed_by(ack) {
    @enter(if @record.stage is :handing_over { :moved } else { :aborted }, ack.position)
  }
}

fn Source.acknowledge_batches(edit self, ack: Ack, now: MonotonicTime) fails Problem {
  covered = @outbox.size_covered_by(ack)
  @outbox.acknowledge(ack, now)
  if covered is some(bytes) { @update_speed(bytes, now) }
}

fn Source.update_speed(edit self, bytes: Count, now: MonotonicTime) {
  proved require @is_saved

  @gauge.note_acknowledged(bytes, now)
  speed = @gauge.speed else return
  if edit @limiter is some(limiter) { limiter.follow_speed(speed, now) }
}
