// A set of keys, such as those that are waiting to be copied, with a running total of their sizes.

import ./keys { Key }

// An amount of data. Each key counts for its own length plus its value's.
pub data Amount { keys: Int, bytes: i128 }

pub fn Amount.plus(self, other: Amount) -> Amount {
  Amount { keys: @keys + other.keys, bytes: @bytes + other.bytes }
}

pub type Backlog { pub readonly sizes: Map<Key, Int> = Map(), bytes: i128 = 0 }
  claim @bytes == @sizes.values().sum()
  claim every _, size in @sizes { size >= 0 }

pub fn Backlog.empty() -> Backlog { Backlog {} }

pub fn Backlog.has(self, key: Key) -> Bool { @sizes.has(key) }

pub fn Backlog.is_empty(self) -> Bool { @sizes.is_empty() }

pub fn Backlog.amount(self) -> Amount {
  claim result.keys == @sizes.size and result.bytes == @sizes.values().sum()

  Amount { keys: @sizes.size, bytes: @bytes }
}

// Adds a key, or raises its size if it's already here. A size never drops, since the smaller write
// may have failed or been overwritten, which would leave the larger value to be copied.
pub fn Backlog.put(edit self, take key: Key, bytes: Int) {
  claim @sizes.get(old key) == max(bytes, (old @sizes).get(old key) else 0)
  claim every other: Key {
    other == old key or @sizes.get(other) == (old @sizes).get(other)
  }

  edit size = @sizes.get_or_insert(key, 0)
  if bytes <= size { return }
  @bytes += bytes - size
  size = bytes
}

// Removes as many keys as fit the limits. One that's too large to fit at all is taken by itself.
pub fn Backlog.take_some(edit self, max_keys: Int, max_bytes: Int) -> List<Key> {
  claim every key: Key {
    if result.has(key) {
      (old self).has(key) and not @has(key)
    } else {
      @sizes.get(key) == (old @sizes).get(key)
    }
  }

  var taken = List<Key>(), taken_bytes: i128 = 0
  while not @sizes.is_empty() and taken.size < max_keys {
    invariant every key: Key {
      if taken.has(key) {
        (old @sizes).has(key) and not @sizes.has(key)
      } else {
        @sizes.get(key) == (old @sizes).get(key)
      }
    }

    decreases @sizes.size

    key = copy @sizes.key_at(@sizes.size - 1)
    bytes = copy @sizes.value_at(@sizes.size - 1)
    if not taken.is_empty() and taken_bytes + bytes > max_bytes { break }
    @sizes.swap_remove(key)
    @bytes -= bytes
    taken_bytes += bytes
    taken.push(key)
  }

  taken
}
