// Decides how long to wait for the oldest batch's acknowledgment before sending a probe.
//
// A short wait finds a loss soon, but even probes can fill a link that's slow enough. So the wait
// is `resend_after` times a backoff, which follows these rules:
// - Each probe doubles it (`note_probe`).
// - If a probe finds the batch missing, the probes no longer count. Instead, each copy of the batch
//   doubles the least that the backoff can be (`presume_lost`).
// - Once a copy makes good a real loss, both are back at 1 (`judge_loss`).
// - Once a round trip proves the link quick, the backoff is back at its least (`judge_link`).
// - While acknowledgments are flowing, the least is used in its place (`factor`).

import ./protocol { Ack, Stamp }
import ./settings { Interval }

// A link that takes up to 30 times `resend_after` for a window then clears the probes over twice as
// fast as they come.
const max_backoff = 64

pub type ProbeTimer {
  resend_after: Interval,
  // When the oldest batch last went out, was asked about or became the oldest. Newer ones don't
  // move this.
  started_at: MonotonicTime = MonotonicTime.distant_past(),
  backoff: Int = 1,
  // This stays raised on a link where probes overtake batches.
  least_backoff: Int = 1,
  // The stamp of the oldest batch, if a probe has shown it to be missing.
  presumed_lost: Stamp? = none,
  // Whether acknowledgments are following each other within `resend_after`. It ends when no batch
  // is left, since the next one then needs a whole round trip.
  is_flowing: Bool = false,
  // The newest batch that has sat through a long wait. Up to there, quick acknowledgments prove
  // nothing, since they may be a burst, or answer an earlier copy.
  delayed_through: Int = 0,
  // Whether the last acknowledgment that proved anything took longer than `resend_after`.
  was_slow: Bool = false,
}
  claim 1 <= @least_backoff <= @backoff <= max_backoff

pub fn ProbeTimer.new(resend_after: Interval) -> ProbeTimer { ProbeTimer { resend_after } }

pub fn ProbeTimer.ends_at(self) -> MonotonicTime {
  claim @started_at + @resend_after <= result <= @started_at + @resend_after * 64

  @started_at + @resend_after * @factor()
}

fn ProbeTimer.factor(self) -> Int {
  if @is_flowing { @least_backoff } else { @backoff }
}

// Notes that the oldest batch has gone out.
pub fn ProbeTimer.start(edit self, now: MonotonicTime) { @started_at = now }

// `newest` is the number of the newest batch.
pub fn ProbeTimer.note_probe(edit self, newest: Int, now: MonotonicTime) {
  @backoff = min(@factor() * 2, max_backoff)
  @is_flowing = false
  @delayed_through = newest
  @started_at = now
}

// The destination is answering, so the probes before this no longer count. But the batch may only
// have been overtaken, so each copy of it waits twice as long as the last.
pub fn ProbeTimer.presume_lost(edit self, stamp: Stamp) {
  @presumed_lost = stamp
  @least_backoff = min(@least_backoff * 2, max_backoff)
  @backoff = @least_backoff
}

// Notes an acknowledgment of something new. That may answer any copy of its batch, so the round
// trip is timed from `first_sent`.
pub fn ProbeTimer.note_acknowledged(
  edit self,
  ack: Ack,
  first_sent: MonotonicTime?,
  newest: Int,
  now: MonotonicTime,
) {
  @judge_link(ack.position.number, first_sent, newest, now)
  @judge_loss(ack.stored)

  // The destination is keeping up, so the rest get a full wait from now.
  @started_at = now
}

fn ProbeTimer.judge_link(
  edit self,
  number: Int,
  first_sent: MonotonicTime?,
  newest: Int,
  now: MonotonicTime,
) {
  if now - @started_at > @resend_after {
    @delayed_through = newest
    @was_slow = true
  } else if number > @delayed_through and first_sent is some(time) {
    // One quick round trip after a slow one may only be the short batch at the end of a pass.
    is_slow = now - time > @resend_after
    if not is_slow and not @was_slow { @backoff = @least_backoff }
    @was_slow = is_slow
  }

  @is_flowing = @delayed_through < number < newest
}

// If a batch that was presumed lost turns up after all, the wait stays long enough for the next.
fn ProbeTimer.judge_loss(edit self, stored: Stamp?) {
  lost = @presumed_lost.take() else return
  if stored is some(stamp) and stamp <= lost { return }
  @least_backoff = 1
  @backoff = 1
}
