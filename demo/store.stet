// A stand-in for your own database. A real one has to make each change durable before it returns.

import shardmove { Batch, Key, Range, Row, Scan, Value }
import sorted { SortedMap }

pub type Store { rows: SortedMap<Key, Value> }

pub fn Store.new() -> Store { Store { rows: SortedMap.new() } }

pub fn Store.get(self, key: Key) -> Value? { @rows.get(key) }

// A value of none deletes the key.
pub fn Store.set(edit self, take key: Key, take value: Value?) {
  match take value {
    some(bytes) => _ = @rows.put(key, bytes)
    none => _ = @rows.remove(key)
  }
}

// Returns the first rows in the scan's range, and whether it has more.
pub fn Store.scan(self, scan: Scan) -> (List<Row>, Bool) {
  var rows = List<Row>(), size = 0
  for entry in @rows.iter().at_least(scan.range.start) {
    if not scan.range.has(entry.key) { break }
    if rows.size >= scan.max_keys or size >= scan.max_bytes { return (rows, true) }

    size += entry.key.size + entry.value.size
    rows.push(Row { key: entry.key, value: entry.value })
  }

  (rows, false)
}

pub fn Store.rows_in(self, range: Range) -> List<Row> {
  @scan(Scan { range, max_keys: Int.max_value(), max_bytes: Int.max_value() }).0
}

pub fn Store.apply(edit self, take batch: Batch) {
  if batch.erase is some(range) {
    for row in take @rows_in(range) { @set(row.key, none) }
  }

  for change in take batch.changes { @set(change.key, change.value) }
}
