// This file is only here for its proofs. A Watch is a real Source and a clock, with its user's own
// notes of what was sent and answered. Each method is one thing that can happen, and every method
// has to keep the claims below. Acknowledgments may say anything, or never come, and any amount of
// time may pass before a job or a write is reported.

import ./keys { Key, Value }
import ./protocol { Ack, Count, Plan }
import ./settings { Budget, Interval, Settings, Throttle }
import ./source { Row, Source, SourceRecord, Step }
import ./writes { Ticket }

pub type Watch {
  source: Source,
  now: MonotonicTime,
  max_silence: Interval?,
  // When each batch was first sent, by its number.
  first_sent: Map<Int, MonotonicTime> = Map(),
  // The highest numbers that have been sent, and acknowledged.
  newest: Count = 0,
  answered: Count = 0,
  silent_since: MonotonicTime? = none,
  // Whether a step or a write has ever been asked for while a batch was overdue.
  was_overdue: Bool = false,
}
  // If every batch is acknowledged in time, the move is never called off.
  claim if @source.has_called_off() { @was_overdue }
  // The remaining claims say why. The source's outbox agrees with the notes.
  claim @source.settings.max_silence == @max_silence
  claim if @source.stage() is :copying {
    @source.outbox.silence.since == @silent_since
      and @source.outbox.acknowledged() == @answered
      and @source.outbox.silence.first_sent.size == max(@newest - @answered, 0)
  }
  claim if @source.stage() is :copying {
    every i, time in @source.outbox.silence.first_sent {
      @first_sent.get(@answered + 1 + i) == time
    }
  }
  claim every number, time in @first_sent { number <= @newest and time <= @now }

// Whether the oldest batch that's unanswered was first sent at least `max_silence` ago.
fn Watch.is_overdue(self) -> Bool {
  most = @max_silence else return false
  @first_sent.get(@answered + 1) is some(time) and @now - time >= most
}

spec fn Watch.is_silence_up_at(self, time: MonotonicTime) -> Bool {
  most = @max_silence else return false
  @source.stage() is :copying and @silent_since is some(since) and time - since >= most
}

// A request calls the move off exactly when a silence has lasted long enough, and says so.
spec fn Watch.follows_request(self, before: Watch) -> Bool {
  if before.is_silence_up_at(@now) {
    @source.stage() is :aborting and @source.has_called_off()
  } else {
    (@source.stage() is :aborting) == (before.source.stage() is :aborting)
      and @source.has_called_off() == before.source.has_called_off()
  }
}

// A source that has just started, or has recovered from this record.
pub fn Watch.new(
  plan: Plan,
  record: SourceRecord?,
  budget: Budget,
  settings: Settings,
  now: MonotonicTime,
) -> Watch {
  source = match record {
    some(saved) => Source.recover(saved, budget, settings)
    none => Source.start(plan, budget, settings)
  }

  Watch { source, now, max_silence: settings.max_silence }
}

pub fn Watch.pass_time(edit self, until: MonotonicTime) { @now = max(@now, until) }

pub fn Watch.ask_source(edit self) -> Step {
  claim @follows_request(old self)

  // A wait ends no later than the moment when the move would be called off.
  claim every time: MonotonicTime {
    if result is :wait(until) and @is_silence_up_at(time) { until is some(end) and end <= time }
  }

  if @is_overdue() { @was_overdue = true }
  step = @source.next(@now)
  if step is :send(message) and message.content is :batch(_) and not message.is_probe() {
    number = message.position.number
    if not @first_sent.has(number) { @first_sent[number] = @now }
    @newest = max(@newest, number)
    if @silent_since is none { @silent_since = @now }
  }

  step
}

pub fn Watch.begin_write(edit self, key: Key, value_size: Size) {
  claim @follows_request(old self)

  if @is_overdue() { @was_overdue = true }
  _ = @source.begin_write(key, value_size, @now)
}

pub fn Watch.deliver_ack(edit self, ack: Ack) {
  is_new = ack.move_id == @source.record.plan.id
    and ack.position.attempt == @source.record.position.attempt
    and ack.position.number > @answered

  @source.receive(ack, @now) catch _ { return }
  if not is_new { return }
  @answered = ack.position.number
  @silent_since = if @newest > @answered { @now } else { none }
}

// The rest make no difference to the notes.

pub fn Watch.end_write(edit self, ticket: Ticket, is_refused: Bool) {
  {
    if is_refused { @source.end_refused_write(ticket) } else { @source.end_write(ticket) }
  } catch _ {}
}

pub fn Watch.report_save(edit self) {
  @source.saved() catch _ {}
}

pub fn Watch.report_scan(edit self, rows: List<Row>, has_more: Bool) {
  @source.scanned(rows, has_more) catch _ {}
}

pub fn Watch.report_read(edit self, values: List<Value?>) {
  @source.copied(values) catch _ {}
}

pub fn Watch.set_budget(edit self, budget: Budget) { @source.set_budget(budget) }

pub fn Watch.set_throttle(edit self, throttle: Throttle?) { @source.set_throttle(throttle) }

pub fn Watch.abort(edit self) {
  @source.abort() catch _ {}
}
