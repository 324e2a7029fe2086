test "a key counts once, at its largest size" {
  var backlog = Backlog.empty()
  backlog.put([1], 10)
  backlog.put([2], 5)
  backlog.put([1], 3)
  expect backlog.amount() == Amount { keys: 2, bytes: 15 }
  backlog.put([1], 12)
  expect backlog.amount() == Amount { keys: 2, bytes: 17 }
}

test "keys are taken within both limits, and one that's too large goes alone" {
  var backlog = Backlog.empty()
  for key, bytes in [99, 1, 1, 1, 6, 5] { backlog.put([u8(key)], bytes) }
  expect backlog.take_some(3, 10) == [[5]]
  expect backlog.take_some(3, 10) == [[4], [3], [2]]
  expect backlog.take_some(3, 10) == [[1]]
  expect backlog.take_some(3, 10) == [[0]]
  expect backlog.amount() == Amount { keys: 0, bytes: 0 }
}
