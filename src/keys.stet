// Keys and values are bytes, and keys are ordered byte by byte.

import bytes { Bytes }

pub type Key = List<u8>
pub type Value = List<u8>

// The keys from `start` up to, but not including, `end`. With no end, it's every key from `start`.
pub data Range { start: Key, end: Key? = none }
pub Range is Bytes

pub fn Range.has(self, key: [u8]) -> Bool {
  // Most other claims lean on this function, so it has one of its own.
  claim result == not (key.less(@start) or (@end is some(end) and not key.less(end)))

  @start[..] <= key and (if @end is some(end) { key < end[..] } else { true })
}

// Whether `inner` starts no earlier and ends no later than this range.
pub fn Range.encloses(self, inner: Range) -> Bool {
  claim every key: Key {
    if result and inner.has(key) { @has(key) }
  }

  if inner.start < @start { return false }
  end = @end else return true
  inner.end is some(inner_end) and inner_end <= end
}

// Cuts the range just after `key`, which goes in the first part.
pub fn Range.split_after(take self, key: [u8]) -> (Range, Range) {
  claim every other: Key {
    if (old self).has(other) { result.0.has(other) or result.1.has(other) }
  }

  claim every other: Key {
    result.0.has(other) == (old @start <= other and other[..] <= key)
  }

  prove every other: Key { other.less(key + [0]) != key.less(other) } by {
    none_between(key, other)
  }

  var next = copy key
  next.push(0)
  (Range { start: @start, end: next }, Range { start: next, end: @end })
}

// No key sorts between a key and that key followed by a zero.
proof fn none_between(key: [u8], other: [u8]) { claim other.less(key + [0]) != key.less(other) }
