pub type Positive = Int where it >= 1
pub type Interval = Duration where it > 0s

pub data Settings {
  // A batch has at most this many keys, and about this many bytes.
  batch_keys: Positive = 1000,
  batch_bytes: Positive = 1 << 20,
  // How many batches may be waiting for an acknowledgment. The source keeps these in memory.
  window: Positive = 4,
  // How long to wait for an acknowledgment before sending again.
  resend_after: Interval = 1s,
}
