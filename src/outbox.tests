import ./keys { Range }
import ./protocol { Batch }

const start = MonotonicTime.distant_past()

fn outbox_of_three() -> Outbox {
  var outbox = Outbox(Position { attempt: 2, number: 0 }, 1s)
  for _ in 0..3 {
    outbox.push(Plan { id: 7, range: Range { start: [] } }, :batch(Batch {}))
  }

  outbox
}

fn Outbox.numbers_sent(edit self, now: MonotonicTime) -> List<Int> {
  var numbers = List<Int>()
  while @next(now) is some(message) { numbers.push(message.position.number) }
  numbers
}

test "messages are sent once, and again after a silence" {
  var outbox = outbox_of_three()
  expect outbox.numbers_sent(start) == [1, 2, 3]
  expect outbox.numbers_sent(start + 999ms) == []
  expect outbox.wake_at() == start + 1s
  expect outbox.numbers_sent(start + 1s) == [1, 2, 3]
}

test "an acknowledgment covers earlier messages, and puts off the resend" {
  var outbox = outbox_of_three()
  _ = outbox.numbers_sent(start)
  outbox.acknowledge(Position { attempt: 2, number: 2 }, start + 500ms)
  expect outbox.numbers_sent(start + 1s) == []
  expect outbox.numbers_sent(start + 1500ms) == [3]
  outbox.acknowledge(Position { attempt: 2, number: 3 }, start + 2s)
  expect outbox.wake_at() is none
}

test "an acknowledgment from an earlier attempt counts for nothing" {
  var outbox = outbox_of_three()
  outbox.acknowledge(Position { attempt: 1, number: 3 }, start)
  expect outbox.numbers_sent(start) == [1, 2, 3]
}

test "an acknowledgment of what was never sent is refused" {
  var outbox = outbox_of_three()
  position = each(Position { attempt: 2, number: 4 }, Position { attempt: 3, number: 1 })
  expect outbox.acknowledge(position, start) fails :never_sent
}
