// Measures how fast the copy is going, one pass at a time.

import ./protocol { Count }

pub type Gauge {
  // In bytes a second. It stands until a later acknowledgment gives another.
  pub readonly speed: Count? = none,
  is_pass_too_small: Bool = false,
  // When this pass's first scan or read was handed out.
  started_at: MonotonicTime? = none,
  // The keys and values in this pass's acknowledged batches.
  bytes: Count = 0,
}

pub fn Gauge.new() -> Gauge { Gauge {} }

// Begins a pass after the first. A small one's time is mostly the link's delay, so it's left out.
pub fn Gauge.begin_pass(edit self, is_too_small: Bool) {
  self = Gauge { speed: @speed, is_pass_too_small: is_too_small }
}

// Notes that a scan or a read has been handed out.
pub fn Gauge.note_job(edit self, now: MonotonicTime) { @started_at = @started_at else now }

// Notes that batches with this many bytes have been acknowledged for the first time.
pub fn Gauge.note_acknowledged(edit self, bytes: Count, now: MonotonicTime) {
  @bytes += bytes
  if not @is_pass_too_small and @started_at is some(start) and now > start {
    @speed = Int(i128(@bytes) * 1s.micros() / (now - start).micros())
  }
}
