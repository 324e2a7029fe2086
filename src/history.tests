const budget = Budget { keys: 10, bytes: 1000, time: 1s }

// The trend after passes that left this many keys, of one byte each.
fn trend_after(key_counts: [Int]) -> Trend {
  var history = History(3)
  for keys in key_counts { history.note_pass(Amount { keys, bytes: keys }) }
  history.trend(budget)
}

test trend_after {
  []                                 => :unknown
  [900, 800, 700]                    => :unknown
  [10]                               => :converging
  [900, 800, 700, 600]               => :converging
  [100, 99, 95, 90]                  => :converging
  [100, 99, 95, 91]                  => :stalled
  [100, 200, 300, 400]               => :stalled
  [900, 500, 50, 50, 50, 50]         => :stalled
  [100, 300, 100, 300, 100, 300]     => :stalled
  [300, 100, 300, 100, 300, 100]     => :stalled
  [800, 400, 200, 100, 900]          => :converging
  [20, 900, 800, 700, 600, 500, 400] => :converging
  [50, 50, 50, 50, 10]               => :converging
  [0, 0, 50, 0, 50]                  => :stalled
}

test "fewer keys don't help if the bytes stay over the budget" {
  var history = History(3)
  for keys in [800, 400, 200, 100] { history.note_pass(Amount { keys, bytes: 5000 }) }
  expect history.trend(budget) == :stalled
  expect history.trend(Budget { ..budget, bytes: 5000 }) == :converging
}

// The trend after passes that left this many bytes, in one key.
fn trend_after_bytes(byte_counts: [Int]) -> Trend {
  var history = History(3)
  for bytes in byte_counts { history.note_pass(Amount { keys: 1, bytes }) }
  history.trend(budget)
}

test trend_after_bytes {
  [9000, 8000, 7000, 6000] => :converging
  [9000, 2000, 9000, 9000] => :converging
  [9000, 8900, 8800, 8700] => :stalled
}
