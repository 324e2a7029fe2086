// How the copying ends: by the user's abort, by a silence or by the handover.

part of source

// Calls the move off. The source serves every request again at once. Keep calling `next` until it's
// done, so that the destination erases its copy.
pub fn Source.abort(edit self) fails Problem {
  claim fails == ((old self).stage() is :handing_over | :moved)
  claim if succeeds { @stage() is :aborting | :aborted and not @is_frozen() }

  if @record.stage.has_ownership_passed() { fail :ownership_passed }
  if @record.stage is :copying { @begin_abort() }
}

// As a new attempt, the abort needn't wait for the batches that are on their way.
fn Source.begin_abort(edit self) { @enter(:aborting, @record.position.next_attempt()) }

// Whether the source aborted the move by itself, because a silence lasted `max_silence`. A crash
// forgets this.
pub fn Source.has_called_off(self) -> Bool { @is_called_off }

fn Source.call_off_if_silent(edit self, now: MonotonicTime) {
  if not @is_silent_too_long(now) { return }
  @begin_abort()
  @is_called_off = true
}

// After the copying, it's either too late to abort or there's no need.
fn Source.is_silent_too_long(self, now: MonotonicTime) -> Bool {
  max_silence = @settings.max_silence else return false
  @record.stage is :copying and @outbox.silence.since is some(since) and now - since >= max_silence
}

fn Source.call_off_at(self) -> MonotonicTime? {
  (try @outbox.silence.since) + (try @settings.max_silence)
}

// Moves on to a stage that comes after the copying.
fn Source.enter(edit self, stage: SourceStage, position: Position) {
  proved require stage is not :copying
  proved require if stage.has_ownership_passed() { @open.is_empty() and not @is_called_off }

  @record = SourceRecord { ..@record, stage, position }
  @is_saved = false
  _ = @freezer.thaw()
  @limiter = none
  @tracker = Tracker.empty()
  @outbox = Outbox(position, @settings.resend_after)
  @announcement = announcement_of(@record, @settings)
}

// What the destination has to be told under this record, if anything.
fn announcement_of(record: SourceRecord, settings: Settings) -> Announcement? {
  content: Content = match record.stage {
    :handing_over => :hand_over
    :aborting => :abort
    :copying | :moved | :aborted => return none
  }

  Announcement(record.plan, content, record.position, settings.resend_after)
}

fn Source.next_after_copying(edit self, now: MonotonicTime) -> Step {
  edit announcement = @announcement else return :done
  if announcement.next(now) is some(message) { return :send(message) }
  :wait(announcement.repeat_at())
}
