// Caps how many batches are on their way at once, after the destination has dropped one.
//
// It takes nothing out of turn, so each drop wastes all that was sent behind that batch. The number
// is cut where that waste did harm. It grows back more slowly after each cut, so the harm dies out.

import ./protocol { Count }
import ./settings { Positive }

// When a drop was reported, how many batches had been on their way, and how long the one that got
// through had taken.
data Drop { time: MonotonicTime, batches: Positive, round_trip: Duration }

pub type Pacer {
  // Until the first cut, there's only the window in the settings.
  pub readonly max_batches: Positive? = none,
  cuts: Count = 0,
  // How many acknowledgments there have been since the last drop.
  run: Count = 0,
  // The shortest round trip so far, which stands for one that didn't queue, and the latest.
  quickest: Duration? = none,
  latest: Duration = 0s,
  // The last drop, until the batch's new copy is acknowledged.
  drop: Drop? = none,
}
  claim (@max_batches is none) == (@cuts == 0)

pub fn Pacer.new() -> Pacer { Pacer {} }

// Whether one more batch may follow this many.
pub fn Pacer.allows(self, batches: Size) -> Bool {
  // Nothing ever waits for an idle link.
  claim if batches == 0 { result }

  not (@max_batches is some(most) and batches >= most)
}

// Notes that one of this many batches has been acknowledged, and the rest have to be sent again. If
// they've all arrived, none is in the way of the copies, however long the destination took.
pub fn Pacer.note_drop(edit self, batches: Positive, have_all_arrived: Bool, now: MonotonicTime) {
  // Only one got through, as happens if each arrives while the one before is being stored.
  if @run == 1 { @cut_to(max(batches / 2, 1)) }
  @run = 0
  if not have_all_arrived { @drop = Drop { time: now, batches, round_trip: @latest } }
}

// The next acknowledgment follows a wait, so its time says nothing about a drop.
pub fn Pacer.note_loss(edit self) { @drop = none }

// Notes an acknowledgment of something new, which first went out at `first_sent`.
pub fn Pacer.note_acknowledged(edit self, first_sent: MonotonicTime, now: MonotonicTime) {
  // The clock may be coarse, and tasks may report their times out of order.
  @latest = now - first_sent
  if @latest > 0s { @quickest = min(@latest, @quickest else @latest) }

  @run += 1
  if @max_batches is some(most) and @run % @cuts == 0 { @max_batches = most + 1 }

  // Batches of mixed sizes can hide a queue from either of these times.
  drop = @drop.take() else return
  @cut_if_queued(drop.batches, max(drop.round_trip, now - drop.time))
}

// If batches were queueing on the link, keeps only as many as fill a round trip. Two are always
// allowed, since a batch that's dropped as the last of them has already left the link.
fn Pacer.cut_if_queued(edit self, batches: Positive, round_trip: Duration) {
  quickest = @quickest else return
  if round_trip <= quickest { return }

  enough = max(Int(i128(batches) * quickest.micros() / round_trip.micros()) + 1, 2)
  if enough < batches { @cut_to(enough) }
}

fn Pacer.cut_to(edit self, batches: Positive) {
  if not @allows(batches) { return }
  @max_batches = batches
  @cuts += 1
}
