const start = MonotonicTime.distant_past()

// Has this many batches acknowledged, each after 100 ms.
fn Pacer.acknowledge(edit self, count: Int) {
  for _ in 0..count { @note_acknowledged(start, start + 100ms) }
}

// How many batches are allowed once one of 16 has been dropped, and its copy has taken this long.
fn max_batches_after_copy(time: Duration) -> Int? {
  var pacer = Pacer()
  pacer.acknowledge(20)
  pacer.note_drop(16, have_all_arrived: false, now: start + 1s)
  pacer.note_acknowledged(start, start + 1s + time)
  pacer.max_batches
}

test max_batches_after_copy {
  -1s   => none
  100ms => none
  105ms => none
  200ms => 9
  400ms => 5
  1h    => 2
}

test "a copy that had to wait for a probe cuts nothing" {
  var pacer = Pacer()
  pacer.acknowledge(20)
  pacer.note_drop(16, have_all_arrived: false, now: start)
  pacer.note_loss()
  pacer.note_acknowledged(start, start + 2s)
  expect pacer.max_batches is none
}

test "`max_batches` is halved if only one batch got through, and each cut slows its growth" {
  var pacer = Pacer()
  for batches in [16, 8, 4, 2] {
    pacer.acknowledge(1)
    pacer.note_drop(batches, have_all_arrived: false, now: start + 100ms)
    expect pacer.max_batches == batches / 2
  }

  for batches in 1..10 {
    pacer.acknowledge(3)
    expect pacer.max_batches == batches
    pacer.acknowledge(1)
  }
}
