// When the source sends probes and copies, and what they cost.

import shardmove { Message, Settings, Source }
import ./helpers/by_hand { acknowledge, budget, plan, send_all, waits_until }

// Expects one message to be sent at this time, and returns it.
fn only_message(edit source: Source, time: Duration) -> Message {
  [message] = send_all(edit source, time) else panic("there wasn't exactly one message")
  message
}

// With a window of 1, leaves three probes unanswered and then acknowledges a batch at each of these
// times. Returns when the wait that follows each one ends.
fn waits_after_probes(acknowledged_at: [Duration]) -> List<Duration> {
  var source = Source.start(plan, budget, Settings { window: 1 })
  var batch = only_message(edit source, 0s)
  for time in [1s, 3s, 7s] {
    expect waits_until(edit source, time - 1us) == time
    expect only_message(edit source, time).is_probe()
  }

  var ends = List<Duration>()
  for i, time in acknowledged_at {
    acknowledge(edit source, batch, time)
    batch = only_message(edit source, time)
    expect batch.position.number == i + 2
    ends.push(waits_until(edit source, time))
  }

  ends
}

test "the wait is short again once a batch that followed the probes is acknowledged quickly" {
  expect waits_after_probes([7.5s, 7.6s]) == [15.5s, 8.6s]
}

test "that takes two such batches if the link had been slow" {
  expect waits_after_probes([10s, 10.1s, 10.2s]) == [18s, 18.1s, 11.2s]
}
