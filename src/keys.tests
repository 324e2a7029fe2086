test "a range has its start and not its end" {
  range = Range { start: "b".bytes, end: "d".bytes }
  expect ["a", "b", "c", "czz", "d", ""].filter(key => range.has(key)) == ["b", "c", "czz"]
}

test "a range with no end has every later key" {
  expect Range { start: [] }.has("") and Range { start: [] }.has([255, 255])
}

test "the parts of a split meet just after the key" (other: Key) {
  (first, rest) = Range { start: [] }.split_after([1])
  expect first.has(other) == (other <= [1])
  expect rest.has(other) != first.has(other)
}

// If it didn't, the destination would drop a scan's batch for ever.
test "a range encloses itself and both parts of a split" {
  range = each(Range { start: [1] }, Range { start: [1], end: [4, 0] })
  (first, rest) = range.split_after(each([1], [4]))
  expect range.encloses(range) and range.encloses(first) and range.encloses(rest)
}
