import ./keys { Range }
import ./protocol { Batch, Count }

const start = MonotonicTime.distant_past()

fn Outbox.push_batch(edit self) { @push(Plan { id: 7, range: Range { start: [] } }, Batch {}) }

fn outbox_of_three() -> Outbox {
  var outbox = Outbox(Position { attempt: 2, number: 0 }, 1s)
  for _ in 0..3 { outbox.push_batch() }
  outbox
}

fn ack(attempt: Count, number: Count) -> Ack {
  Ack { move_id: 7, position: Position { attempt, number } }
}

fn Outbox.numbers_sent(edit self, now: MonotonicTime) -> List<Int> {
  var numbers = List<Int>()
  while @next(now) is some(message) { numbers.push(message.position.number) }
  numbers
}

// Has a probe go out now, and returns the answer of a destination that has stored nothing new.
fn Outbox.answer_to_probe(edit self, now: MonotonicTime) -> Ack {
  message = @next(now) else panic("nothing was sent")
  expect message.is_probe() and @numbers_sent(now) == []
  Ack { ..ack(2, @acknowledged()), heard: message.stamp }
}

test "messages are sent once, and again only when a probe's answer shows that they're missing" {
  var outbox = outbox_of_three()
  expect outbox.numbers_sent(start) == [1, 2, 3]
  expect outbox.numbers_sent(start + 999ms) == []
  expect outbox.probe_at() == start + 1s
  answer = outbox.answer_to_probe(start + 1s)
  outbox.acknowledge(answer, start + 1s)
  expect outbox.numbers_sent(start + 1s) == [1, 2, 3]
  outbox.acknowledge(answer, start + 1s)
  expect outbox.numbers_sent(start + 1s) == []
}

test "an answer says nothing of a batch that went out after its probe" {
  var outbox = outbox_of_three()
  _ = outbox.numbers_sent(start)
  answer = outbox.answer_to_probe(start + 1s)
  outbox.push_batch()
  expect outbox.numbers_sent(start + 1s) == [4]
  outbox.acknowledge(Ack { ..ack(2, 3), heard: answer.heard }, start + 1s)
  expect outbox.numbers_sent(start + 1s) == []
}

test "nor does the answer to an earlier attempt's probe" {
  var outbox = outbox_of_three()
  _ = outbox.numbers_sent(start)
  outbox.acknowledge(Ack { ..ack(1, 3), heard: Stamp { attempt: 1, serial: 99 } }, start)
  expect outbox.numbers_sent(start) == []
}

test "an acknowledgment covers earlier messages, and puts off the probe" {
  var outbox = outbox_of_three()
  _ = outbox.numbers_sent(start)
  outbox.acknowledge(ack(2, 2), start + 500ms)
  expect outbox.numbers_sent(start + 1s) == []
  outbox.acknowledge(outbox.answer_to_probe(start + 1500ms), start + 1500ms)
  expect outbox.numbers_sent(start + 1500ms) == [3]
  outbox.acknowledge(ack(2, 3), start + 2s)
  expect outbox.probe_at() is none
}

// Acknowledges a message, and says that the one that went out with this serial number has arrived.
fn having_heard(number: Count, serial: Count) -> Ack {
  Ack { ..ack(2, number), wants_resend: true, heard: Stamp { attempt: 2, serial } }
}

test "an acknowledgment can ask for the rest at once, but a repeat of it can't" {
  var outbox = outbox_of_three()
  outbox.push_batch()
  _ = outbox.numbers_sent(start)
  outbox.acknowledge(ack(2, 1), start)
  asking = having_heard(2, serial: each(3, 4))
  outbox.acknowledge(asking, start)
  expect outbox.numbers_sent(start) == [3, 4]
  outbox.acknowledge(asking, start)
  expect outbox.numbers_sent(start) == []

  // Nor can a later one that only tells of the same drop.
  outbox.acknowledge(having_heard(3, serial: 4), start)
  expect outbox.numbers_sent(start) == []
}

test "if only one batch got through, the rest follow more slowly" {
  var outbox = outbox_of_three()
  _ = outbox.numbers_sent(start)
  outbox.acknowledge(having_heard(1, serial: 3), start)
  expect outbox.numbers_sent(start) == [2] and outbox.is_backed_up()
  outbox.acknowledge(having_heard(2, serial: 3), start)
  expect outbox.numbers_sent(start) == [3] and not outbox.is_backed_up()
}

test "an acknowledgment from an earlier attempt counts for nothing" {
  var outbox = outbox_of_three()
  outbox.acknowledge(ack(1, 3), start)
  expect outbox.numbers_sent(start) == [1, 2, 3]
}

test "an acknowledgment of what was never sent is refused" {
  var outbox = outbox_of_three()
  expect outbox.acknowledge(each(ack(2, 4), ack(3, 1)), start) fails :never_sent
}

// Sends all that's due, sleeps until the next probe is, and returns how long that was.
fn Outbox.sit_out(edit self, edit now: MonotonicTime) -> Duration {
  expect not @numbers_sent(now).is_empty()
  wait = (@probe_at() else panic("a message is waiting")) - now
  now += wait
  expect @numbers_sent(now - 1us) == []
  wait
}

test "each probe doubles the wait, up to 64 times the first" {
  var outbox = outbox_of_three(), now = start
  for seconds in [1, 2, 4, 8, 16, 32, 64, 64, 64] {
    expect outbox.sit_out(edit now) == 1s * seconds
  }
}

test "having nothing to send doesn't lengthen the wait" {
  var outbox = Outbox(Position { attempt: 2, number: 0 }, 1s), now = start + 1h
  for _ in 0..3 { expect outbox.numbers_sent(now) == [] }
  outbox.push_batch()
  expect outbox.sit_out(edit now) == 1s
}

test "on a quick link, every other batch can be lost without the wait growing" {
  var outbox = Outbox(Position { attempt: 2, number: 0 }, 1s), now = start
  round_trip = each(10ms, 1s)
  for number in 1..=20 {
    outbox.push_batch()
    if number % 2 == 0 {
      expect outbox.sit_out(edit now) == 1s
      answer = outbox.answer_to_probe(now)
      now += round_trip
      outbox.acknowledge(answer, now)
    }

    expect outbox.numbers_sent(now) == [number]
    now += round_trip
    outbox.acknowledge(ack(2, number), now)
  }
}

// Has the oldest batch presumed lost when its wait ends, sends it again, and returns that wait.
fn Outbox.lose_oldest(edit self, edit now: MonotonicTime) -> Duration {
  wait = (@probe_at() else panic("a message is waiting")) - now
  now += wait
  @acknowledge(@answer_to_probe(now), now)
  expect not @numbers_sent(now).is_empty()
  wait
}

test "each copy of a batch waits twice as long, and the next loss only waits `resend_after`" {
  var outbox = outbox_of_three(), now = start
  _ = outbox.numbers_sent(now)
  for seconds in [1, 2, 4, 8, 16, 32, 64, 64] {
    expect outbox.lose_oldest(edit now) == 1s * seconds
  }

  outbox.acknowledge(Ack { ..ack(2, 1), stored: each(none, outbox.on_the_way.first()) }, now)
  expect outbox.lose_oldest(edit now) == 1s
}

test "if the first copy turns up after all, the wait stays as long, until a batch is really lost" {
  var outbox = outbox_of_three(), now = start
  _ = outbox.numbers_sent(now)
  first_copy = outbox.on_the_way[0]
  for seconds in [1, 2] { expect outbox.lose_oldest(edit now) == 1s * seconds }
  outbox.acknowledge(Ack { ..ack(2, 1), stored: first_copy }, now)
  for number in 3..10 {
    outbox.push_batch()
    _ = outbox.numbers_sent(now)
    outbox.acknowledge(ack(2, number), now)
  }

  expect outbox.lose_oldest(edit now) == 4s
  outbox.acknowledge(Ack { ..ack(2, 10), stored: outbox.on_the_way[0] }, now)
  outbox.push_batch()
  expect outbox.sit_out(edit now) == 1s
}

test "a steady run of acknowledgments shortens the wait, even if each batch queues for longer" {
  var outbox = outbox_of_three(), now = start
  for _ in 0..7 { _ = outbox.sit_out(edit now) }
  _ = outbox.numbers_sent(now)
  for number in 1..=4 {
    expect outbox.probe_at() == now + 64s
    now += 1s
    outbox.acknowledge(ack(2, number), now)
    outbox.push_batch()
    expect outbox.numbers_sent(now) == [number + 3]
  }

  expect outbox.probe_at() == now + 1s
  now += 1s
  expect outbox.sit_out(edit now) == 2s
}

test "an acknowledgment may cover messages that haven't gone out yet" {
  var outbox = outbox_of_three(), now = start
  outbox.acknowledge(ack(2, 2), now)
  expect outbox.sit_out(edit now) == 1s
}

test "a silence begins when a message goes out, and nothing that's sent later restarts it" {
  var outbox = outbox_of_three()
  expect outbox.silence.since is none
  _ = outbox.numbers_sent(start + 1s)
  outbox.push_batch()
  expect outbox.numbers_sent(start + 1.5s) == [4]
  outbox.acknowledge(outbox.answer_to_probe(start + 2s), start + 2s)
  expect outbox.numbers_sent(start + 2s) == [1, 2, 3, 4]
  expect outbox.silence.since == start + 1s
}

test "an acknowledgment ends a silence, and begins another if more that went out is unanswered" {
  var outbox = outbox_of_three()
  _ = outbox.numbers_sent(start)
  outbox.push_batch()
  outbox.acknowledge(Ack { ..ack(2, 2), wants_resend: each(false, true) }, start + 1s)
  expect outbox.silence.since == start + 1s
  outbox.acknowledge(ack(2, 3), start + 2s)
  expect outbox.messages.size == 1 and outbox.silence.since is none
}

test "one that's repeated, or from an earlier attempt, leaves a silence as it is" {
  var outbox = outbox_of_three()
  _ = outbox.numbers_sent(start)
  outbox.acknowledge(ack(2, 2), start + 1s)
  outbox.acknowledge(each(ack(2, 2), ack(2, 1), ack(1, 3)), start + 2s)
  expect outbox.silence.since == start + 1s
}

test "a silence doesn't begin before its message went out, even if times come out of order" {
  var outbox = outbox_of_three()
  _ = outbox.numbers_sent(start)
  outbox.push_batch()
  expect outbox.numbers_sent(start + 5s).has(4)
  outbox.acknowledge(ack(2, 3), start + 1s)
  expect outbox.silence.since == start + 5s
}

test "one slow update doesn't slow the rest, unless some of them are still on the link" {
  var outbox = outbox_of_three()
  for _ in 0..3 { outbox.push_batch() }
  _ = outbox.numbers_sent(start)
  outbox.acknowledge(ack(2, 1), start + 10ms)

  serial = each(3, 6)
  outbox.acknowledge(having_heard(2, serial), start + 900ms)
  expect outbox.numbers_sent(start + 900ms) == [3, 4, 5, 6]
  outbox.acknowledge(ack(2, 3), start + 910ms)
  expect outbox.is_backed_up() == (serial < 6)
}
