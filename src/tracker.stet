// Knows which keys still have to be copied.
//
// The first pass scans the range in key order, so it needs no list of keys. Each later pass copies
// the keys that changed since they were last read. A key counts as copied from the moment that its
// read is handed out, so a write that races with the read always leads to another copy.

import ./backlog { Amount, Backlog }
import ./keys { Key, Range }
import ./protocol { Count }

pub type Tracker {
  // The part of the range that the first pass hasn't reached, or none once that pass is over.
  pub readonly unscanned: Range?,
  // While a scan is out, nobody knows where it will stop. These are the unscanned keys that have
  // been written since it was handed out.
  pub readonly raced: Backlog? = none,
  this_pass: Backlog = Backlog.empty(),
  next_pass: Backlog = Backlog.empty(),
}
  // A key waits in one place at most, so it counts once.
  claim @unscanned is none or @this_pass.is_empty()
  claim every key, _ in @next_pass.sizes { not @this_pass.has(key) and not @is_unscanned(key) }
  claim if @raced is some(raced) {
    @unscanned is not none and every key, _ in raced.sizes { @is_unscanned(key) }
  }

pub fn Tracker.new(take range: Range) -> Tracker {
  claim every key: Key {
    if (old range).has(key) { result.is_due(key) }
  }

  Tracker { unscanned: range }
}

// A tracker with nothing to copy.
pub fn Tracker.empty() -> Tracker { Tracker { unscanned: none } }

// The size at which a written key is waiting to be copied, or none if it isn't.
pub spec fn Tracker.size_of(self, key: Key) -> Int? {
  if @raced is some(raced) and raced.has(key) { return raced.sizes.get(key) }
  if @this_pass.has(key) { @this_pass.sizes.get(key) } else { @next_pass.sizes.get(key) }
}

// Whether a scan that hasn't been handed out yet is certain to reach the key.
pub spec fn Tracker.awaits_scan(self, key: Key) -> Bool { @is_unscanned(key) and @raced is none }

// Whether the key is certain to be in a scan or a read that hasn't been handed out yet.
pub spec fn Tracker.is_due(self, key: Key) -> Bool {
  @size_of(key) is not none or @awaits_scan(key)
}

pub fn Tracker.is_unscanned(self, key: Key) -> Bool { @unscanned is some(rest) and rest.has(key) }

// The size at which a key is already waiting to be copied again. It's 0 if the key isn't waiting,
// or if the first pass has yet to cover it.
pub fn Tracker.waiting_size(self, key: Key) -> Count {
  @this_pass.sizes.get(key) else @next_pass.sizes.get(key) else 0
}

pub fn Tracker.note_write(edit self, take key: Key, bytes: Int) {
  claim @is_due(old key)
  claim every other: Key {
    if (old self).is_due(other) { @is_due(other) }
  }

  claim @awaits_scan(old key) or @size_of(old key) == max(bytes, (old self).size_of(old key) else 0)
  claim every other: Key {
    other == old key or @size_of(other) == (old self).size_of(other)
  }

  if @is_unscanned(key) {
    if edit @raced is some(raced) { raced.put(key, bytes) }
  } else if @this_pass.has(key) {
    @this_pass.put(key, bytes)
  } else {
    @next_pass.put(key, bytes)
  }
}

pub fn Tracker.begin_scan(edit self) {
  proved require @unscanned is not none and @raced is none
  claim @raced is not none
  claim every key: Key { @size_of(key) == (old self).size_of(key) }
  claim every key: Key {
    if (old self).is_due(key) { @is_due(key) or @is_unscanned(key) }
  }

  @raced = Backlog.empty()
}

// Ends a scan that stopped at `last`, or else ran to the end. Returns the span that it covered.
pub fn Tracker.end_scan(edit self, last: Key?) -> Range {
  proved require @raced is not none and (last is none or last is some(row) and @is_unscanned(row))
  claim @raced is none

  // A write that raced with the scan keeps its size, unless a later scan will reach its key.
  claim every key: Key {
    @is_unscanned(key) or @size_of(key) == (old self).size_of(key)
  }

  claim every key: Key {
    if (old self).is_due(key) { @is_due(key) }
  }

  claim every key: Key {
    if (old self).is_unscanned(key) { result.has(key) or @is_due(key) }
  }

  claim every key: Key {
    if result.has(key) {
      (old self).is_unscanned(key) and not (last is some(row) and row < key)
    }
  }

  var span = @unscanned.take() else panic("a scan has a range")
  if last is some(key) { (span, @unscanned) = span.split_after(key) }

  raced = @raced.take() else panic("a scan was begun")
  for key, bytes in raced.sizes {
    if not @is_unscanned(key) { @next_pass.put(key, bytes) }
  }

  span
}

// Hands out the next keys of this pass to be read.
pub fn Tracker.take_keys(edit self, max_keys: Int, max_bytes: Int) -> List<Key> {
  claim every key: Key {
    if (old self).is_due(key) { @is_due(key) or result.has(key) }
  }

  claim every key: Key {
    if result.has(key) { @size_of(key) is none } else { @size_of(key) == (old self).size_of(key) }
  }

  @this_pass.take_some(max_keys, max_bytes)
}

// Whether everything in this pass has been handed out.
pub fn Tracker.is_pass_over(self) -> Bool { @unscanned is none and @this_pass.is_empty() }

pub fn Tracker.has_changes(self) -> Bool { not @next_pass.is_empty() }

pub fn Tracker.begin_pass(edit self) {
  proved require @is_pass_over()
  claim every key: Key { @is_due(key) == (old self).is_due(key) }
  claim every key: Key { @size_of(key) == (old self).size_of(key) }

  swap(edit @this_pass, edit @next_pass)
}

// The keys that changed since they were copied.
pub fn Tracker.changed(self) -> Amount {
  claim result.keys == @this_pass.sizes.size + @next_pass.sizes.size
  claim result.bytes == @this_pass.sizes.values().sum() + @next_pass.sizes.values().sum()

  @this_pass.amount().plus(@next_pass.amount())
}
