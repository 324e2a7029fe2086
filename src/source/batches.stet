// How each batch comes about: a scan or a read is handed out, its result goes in the outbox, and
// the destination acknowledges it.

part of source

// Hands out a scan or a read, if there's one to do and room for its batch.
fn Source.next_copy(edit self, now: MonotonicTime) -> Step? {
  proved require @record.stage is :copying and @is_saved

  if @job is not :idle or @outbox.messages.size >= @settings.window { return none }
  if @outbox.is_backed_up() { return none }

  if @tracker.unscanned is some(range) {
    scan = Scan { range, max_keys: @settings.batch_keys, max_bytes: @settings.batch_bytes }
    @tracker.begin_scan()
    @gauge.note_job(now)
    @job = :scan
    return :scan(scan)
  }

  keys = @tracker.take_keys(@settings.batch_keys, @settings.batch_bytes)
  if keys.is_empty() { return none }
  @gauge.note_job(now)
  @job = :read(keys)
  :read(keys)
}

// Reports the rows that a `scan` step found. `has_more` is true if the scan stopped early, and
// false if it ran to the end of its range. Don't wait for an empty scan to say so, since there may
// never be one while rows are being appended.
pub fn Source.scanned(edit self, take rows: List<Row>, has_more: Bool) fails Problem {
  // After an abort, the rows are thrown away unread.
  claim succeeds
    == (old @job is :scan
      and (@stage() is not :copying or (old self).is_scan_result(old rows, has_more)))

  // The first pass ends with the scan that reaches the end, whatever has been written since.
  claim if succeeds and @stage() is :copying { (@tracker.unscanned is none) == not has_more }

  // A key that the scan could have found is either in its batch or left for a later scan.
  claim every key: Key {
    if succeeds and @stage() is :copying and (old @tracker).is_unscanned(key) {
      @tracker.awaits_scan(key)
        or (@outbox.messages.last()?.content is some(:batch(batch)) and batch.touches(key))
    }
  }

  if @job is not :scan { fail :not_asked }
  if @record.stage is not :copying { return @drop_job() }
  if not rows.all(row => @tracker.is_unscanned(row.key)) or not is_ascending(rows) {
    fail :wrong_rows
  }

  // A scan that stops without a row doesn't say how far it got.
  if has_more and rows.is_empty() { fail :wrong_rows }

  // The destination erases the span first, since an earlier attempt may have left keys in it.
  span = @tracker.end_scan(if has_more { rows.last()?.key } else { none })
  @history.note_scan(rows.size)
  @job = :idle
  @add_batch(Batch { erase: span, changes: changes_from(rows) })
}

spec fn Source.is_scan_result(self, rows: [Row], has_more: Bool) -> Bool {
  if has_more and rows.is_empty() { return false }
  every i, row in rows {
    @tracker.unscanned is some(range)
      and range.has(row.key)
      and (i == 0 or rows[i - 1].key < row.key)
  }
}

fn is_ascending(rows: [Row]) -> Bool {
  every i in 1..rows.size { rows[i - 1].key < rows[i].key }
}

fn changes_from(take rows: List<Row>) -> List<Change> {
  claim result.size == (old rows).size
  claim every i, row in old rows { result[i].key == row.key and result[i].value == row.value }

  var changes = List<Change>()
  for row in take rows { changes.push(Change { key: row.key, value: row.value }) }
  changes
}

// Reports the values of a `read` step's keys, in the same order, with none for a key that's absent.
// If they take a freeze over its budget, it ends, so ask again about any writes that are held.
pub fn Source.copied(edit self, take values: List<Value?>) fails Problem {
  claim succeeds == (old @job is :read(asked) and asked.size == (old values).size)

  // It neither begins nor extends a freeze, and forgets nothing that one has read.
  claim if @freezer.freeze is some(after) {
    old @freezer.freeze is some(before)
      and after.until == before.until
      and after.budget == before.budget
      and every key: Key { after.size_read(key) >= before.size_read(key) }
  }

  // A freeze only goes on if all that it has read, with these values, is within its budget.
  claim if succeeds and @freezer.freeze is some(freeze) and old @job is :read(asked) {
    freeze.read.sizes.values().sum() <= freeze.budget.bytes and every i, key in asked {
      freeze.size_read(key) >= key.size + ((old values)[i]?.size else 0)
    }
  }

  :read(keys) = @job else fail :not_asked
  if values.size != keys.size { fail :wrong_count }
  if @record.stage is not :copying { return @drop_job() }

  changes = changes_to(keys, values)
  if @freezer.note_read(changes) is some(budget) { @note_given_up_freeze(budget) }

  @job = :idle
  @add_batch(Batch { changes })
}

fn changes_to(keys: [Key], take values: List<Value?>) -> List<Change> {
  require keys.size == values.size
  claim result.size == keys.size
  claim every i, change in result { change.key == keys[i] and change.value == (old values)[i] }

  var changes = List<Change>()
  for i, value in take values { changes.push(Change { key: keys[i], value }) }
  changes
}

// Ends a job that was handed out before an abort.
fn Source.drop_job(edit self) {
  proved require @record.stage is not :copying

  @job = :idle
}

fn Source.add_batch(edit self, take batch: Batch) {
  proved require @record.stage is :copying and @is_saved
  proved require @job is :idle and @outbox.messages.size < @settings.window

  @outbox.push(@record.plan, batch)
}

fn Source.acknowledge_batches(edit self, ack: Ack, now: MonotonicTime) fails Problem {
  covered = @outbox.size_covered_by(ack)
  @outbox.acknowledge(ack, now)
  if covered is some(bytes) { @update_speed(bytes, now) }
}
