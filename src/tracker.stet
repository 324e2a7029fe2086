// Knows which keys still have to be copied.
//
// The first pass scans the range in key order, so it needs no list of keys. Each later pass copies
// the keys that changed since they were last read. A key counts as copied from the moment that its
// read is handed out, so a write that races with the read always leads to another copy.

import ./backlog { Amount, Backlog }
import ./keys { Key, Range }

pub type Tracker {
  // The part of the range that the first pass hasn't reached, or none once that pass is over.
  pub readonly unscanned: Range?,
  // While a scan is out, nobody knows where it will stop. These are the unscanned keys that have
  // been written since it was handed out.
  raced: Backlog? = none,
  this_pass: Backlog = Backlog.empty(),
  next_pass: Backlog = Backlog.empty(),
}

pub fn Tracker.new(take range: Range) -> Tracker {
  claim every key: Key {
    if (old range).has(key) { result.is_due(key) }
  }

  Tracker { unscanned: range }
}

// A tracker with nothing to copy.
pub fn Tracker.empty() -> Tracker { Tracker { unscanned: none } }

// Whether the key is certain to be in a scan or a read that hasn't been handed out yet.
pub spec fn Tracker.is_due(self, key: Key) -> Bool {
  @this_pass.has(key)
    or @next_pass.has(key)
    or (@is_unscanned(key) and if @raced is some(raced) { raced.has(key) } else { true })
}

pub fn Tracker.is_unscanned(self, key: Key) -> Bool { @unscanned is some(rest) and rest.has(key) }

pub fn Tracker.note_write(edit self, take key: Key, bytes: Int) {
  claim @is_due(old key)
  claim every other: Key {
    if (old self).is_due(other) { @is_due(other) }
  }

  if @is_unscanned(key) {
    if edit @raced is some(raced) { raced.put(key, bytes) }
  } else if @this_pass.has(key) {
    @this_pass.put(key, bytes)
  } else {
    @next_pass.put(key, bytes)
  }
}

pub fn Tracker.begin_scan(edit self) {
  claim every key: Key {
    if (old self).is_due(key) { @is_due(key) or @is_unscanned(key) }
  }

  @raced = Backlog.empty()
}

// Ends a scan that got as far as `last`, or that found nothing. Returns the span that it covered.
pub fn Tracker.end_scan(edit self, last: Key?) -> Range {
  claim every key: Key {
    if (old self).is_due(key) { @is_due(key) }
  }

  claim every key: Key {
    if (old self).is_unscanned(key) { result.has(key) or @is_due(key) }
  }

  claim every key: Key {
    if result.has(key) and (last is none or last is some(row) and (old self).is_unscanned(row)) {
      (old self).is_unscanned(key) and not (last is some(row) and row < key)
    }
  }

  var span = @unscanned.take() else panic("a scan has a range")
  if last is some(key) { (span, @unscanned) = span.split_after(key) }

  raced = @raced.take() else panic("a scan was begun")
  for key, bytes in raced.sizes {
    if not @is_unscanned(key) { @next_pass.put(key, bytes) }
  }

  span
}

// Hands out the next keys of this pass to be read.
pub fn Tracker.take_keys(edit self, max_keys: Int, max_bytes: Int) -> List<Key> {
  claim every key: Key {
    if (old self).is_due(key) { @is_due(key) or result.has(key) }
  }

  @this_pass.take_some(max_keys, max_bytes)
}

// Whether everything in this pass has been handed out.
pub fn Tracker.is_pass_over(self) -> Bool { @unscanned is none and @this_pass.is_empty() }

pub fn Tracker.has_changes(self) -> Bool { not @next_pass.is_empty() }

pub fn Tracker.begin_pass(edit self) {
  claim every key: Key { @is_due(key) == (old self).is_due(key) }

  swap(edit @this_pass, edit @next_pass)
}

// The keys that changed since they were copied.
pub fn Tracker.changed(self) -> Amount {
  claim result.keys == @this_pass.sizes.size + @next_pass.sizes.size
  claim result.bytes == @this_pass.sizes.values().sum() + @next_pass.sizes.values().sum()

  @this_pass.amount().plus(@next_pass.amount())
}
