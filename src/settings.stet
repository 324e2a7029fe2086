import ./backlog { Amount }

pub type Positive = Int where it >= 1
pub type Interval = Duration where it > 0s

// What a freeze may cost. It begins only when the remainder is within `keys` and `bytes`, and it's
// given up if the copying isn't done after `time`, or once it has read more than `bytes`.
pub data Budget { keys: Size, bytes: Size, time: Interval }

pub fn Budget.fits(self, amount: Amount) -> Bool { amount.keys <= @keys and amount.bytes <= @bytes }

pub type Percent = Int where 1 <= it <= 99

// `on_stall` is the first time that a step is handed out with the trend `stalled`.
pub type ThrottleStart = at_once | on_stall

// Limits the writers to a share of the copy's speed, but never to less than `floor` bytes a second.
pub data Throttle { share: Percent, floor: Positive, starts: ThrottleStart }

pub fn Throttle.limit_at(self, speed: Int) -> Positive {
  max(Int(i128(speed) * @share / 100), @floor)
}

pub data Settings {
  // A batch has at most this many keys, and about this many bytes.
  batch_keys: Positive = 1000,
  batch_bytes: Positive = 1 << 20,
  // How many batches may be waiting for an acknowledgment. The source keeps these in memory. It
  // sends fewer at once while the destination keeps dropping them.
  window: Positive = 4,
  // How long to wait for an acknowledgment before asking what's missing, and sending that again.
  // On a link that's slow or silent, batches wait up to 64 times as long.
  resend_after: Interval = 1s,
  // How many passes without progress, or freezes that are given up, count as not converging.
  patience: Positive = 3,
  // About how many keys the range holds. A first pass that has scanned more than `patience` times
  // as many rows is reported as stalled. Without this, the first pass isn't judged.
  expected_keys: Size? = none,
  // The source aborts the move by itself once it has waited this long for the destination to
  // acknowledge anything new. Without this, it waits forever.
  max_silence: Interval? = none,
}
