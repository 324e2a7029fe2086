const everything = Range { start: [] }

fn Tracker.scan(edit self, last: Key?) -> Range {
  @begin_scan()
  @end_scan(last)
}

test "scans cover the range without gaps" {
  var tracker = Tracker.new(Range { start: [1], end: [9] })
  expect tracker.scan([4]) == Range { start: [1], end: [4, 0] }
  expect not tracker.is_pass_over()
  expect tracker.scan(none) == Range { start: [4, 0], end: [9] }
  expect tracker.is_pass_over()
}

test "a write is tracked only if the scan has passed its key" {
  var tracker = Tracker.new(everything)
  _ = tracker.scan([4])
  tracker.note_write([4], 10)
  tracker.note_write([5], 20)
  expect tracker.changed() == Amount { keys: 1, bytes: 10 }
}

test "a write that races with a scan is tracked if that scan reaches its key" {
  var tracker = Tracker.new(everything)
  tracker.begin_scan()
  tracker.note_write([4], 10)
  tracker.note_write([5], 20)
  _ = tracker.end_scan([4])
  expect tracker.changed() == Amount { keys: 1, bytes: 10 }
}

test "a key waits for the next pass only if this pass has already read it" {
  var tracker = Tracker.new(everything)
  _ = tracker.scan(none)
  for key in [u8(1), 2] { tracker.note_write([key], 1) }
  tracker.begin_pass()
  expect tracker.take_keys(1, 100) == [[2]]

  for key in [u8(1), 2] { tracker.note_write([key], 1) }
  expect tracker.take_keys(9, 100) == [[1]]
  expect tracker.is_pass_over() and tracker.has_changes()
  tracker.begin_pass()
  expect tracker.take_keys(9, 100) == [[2]]
}
