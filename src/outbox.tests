import ./keys { Range }
import ./protocol { Batch, Count }

const start = MonotonicTime.distant_past()

fn outbox_of_three() -> Outbox {
  var outbox = Outbox(Position { attempt: 2, number: 0 }, 1s)
  for _ in 0..3 {
    outbox.push(Plan { id: 7, range: Range { start: [] } }, :batch(Batch {}))
  }

  outbox
}

fn ack(attempt: Count, number: Count) -> Ack {
  Ack { move_id: 7, position: Position { attempt, number } }
}

fn Outbox.numbers_sent(edit self, now: MonotonicTime) -> List<Int> {
  var numbers = List<Int>()
  while @next(now) is some(message) { numbers.push(message.position.number) }
  numbers
}

test "messages are sent once, and again after a silence" {
  var outbox = outbox_of_three()
  expect outbox.numbers_sent(start) == [1, 2, 3]
  expect outbox.numbers_sent(start + 999ms) == []
  expect outbox.wake_at() == start + 1s
  expect outbox.numbers_sent(start + 1s) == [1, 2, 3]
}

test "an acknowledgment covers earlier messages, and puts off the resend" {
  var outbox = outbox_of_three()
  _ = outbox.numbers_sent(start)
  outbox.acknowledge(ack(2, 2), start + 500ms)
  expect outbox.numbers_sent(start + 1s) == []
  expect outbox.numbers_sent(start + 1500ms) == [3]
  outbox.acknowledge(ack(2, 3), start + 2s)
  expect outbox.wake_at() is none
}

test "an acknowledgment can ask for the rest at once, but a repeat of it can't" {
  var outbox = outbox_of_three()
  _ = outbox.numbers_sent(start)
  asking = Ack { ..ack(2, 1), wants_resend: true }
  outbox.acknowledge(asking, start)
  expect outbox.numbers_sent(start) == [2, 3]
  outbox.acknowledge(asking, start)
  expect outbox.numbers_sent(start) == []
}

test "an acknowledgment from an earlier attempt counts for nothing" {
  var outbox = outbox_of_three()
  outbox.acknowledge(ack(1, 3), start)
  expect outbox.numbers_sent(start) == [1, 2, 3]
}

test "an acknowledgment of what was never sent is refused" {
  var outbox = outbox_of_three()
  expect outbox.acknowledge(each(ack(2, 4), ack(3, 1)), start) fails :never_sent
}
