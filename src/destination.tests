import ./keys { Range }
import ./protocol { Change, Content, Count }

const plan = Plan { id: 7, range: Range { start: "b".bytes, end: "m".bytes } }

fn message(attempt: Count, number: Count, take content: Content = :batch(Batch {})) -> Message {
  Message { plan, position: Position { attempt, number }, content }
}

fn ack(attempt: Count, number: Count) -> Ack {
  Ack { move_id: 7, position: Position { attempt, number } }
}

fn ack_wanting_resend(attempt: Count, number: Count) -> Ack {
  Ack { ..ack(attempt, number), wants_resend: true }
}

fn Destination.store(edit self, take sent: Message) -> Ack {
  expect @receive(sent) is :store(_)
  @stored()
}

test "a batch is acknowledged only once it's stored" {
  var destination = Destination.start(plan)
  batch = Batch { changes: [Change { key: "c".bytes, value: none }] }
  expect destination.receive(message(1, 1, :batch(batch))) is :store(update)
    and update.batch == batch
  expect destination.receive(message(1, 1)) == :drop(:busy)
  expect destination.stored() == ack(1, 1)
  expect destination.stored() fails :not_asked
}

test "messages are stored in order, and only once" {
  var destination = Destination.start(plan)
  expect destination.receive(message(1, 2)) == :drop(:too_early)
  expect destination.store(message(1, 1)) == ack_wanting_resend(1, 1)
  expect destination.store(message(1, 2)) == ack(1, 2)
  expect destination.receive(message(1, 1)) == :send(ack(1, 2))
  expect destination.receive(message(1, 4)) == :drop(:too_early)
}

test "acknowledgments ask for a resend until the furthest dropped message is stored" {
  var destination = Destination.start(plan)
  expect destination.receive(message(1, 1)) is :store(_)
  for number in [3, 2] {
    expect destination.receive(message(1, number)) == :drop(:busy)
  }

  expect destination.stored() == ack_wanting_resend(1, 1)
  expect destination.store(message(1, 2)) == ack_wanting_resend(1, 2)
  expect destination.store(message(1, 3)) == ack(1, 3)
}

test "a new attempt supersedes the one before" {
  var destination = Destination.start(plan)
  _ = destination.store(message(1, 1))
  expect destination.receive(message(3, 2)) == :drop(:too_early)
  expect destination.store(message(3, 1)) == ack_wanting_resend(3, 1)
  expect destination.receive(message(1, 2)) == :send(ack_wanting_resend(3, 1))
}

test "a message with another id or range is dropped" {
  var destination = Destination.start(plan)
  if each(false, true) { _ = destination.store(message(1, 1)) }
  before = copy destination
  other = each(
    Plan { ..plan, id: 6 },
    Plan { ..plan, id: 8 },
    Plan { ..plan, range: Range { start: "b".bytes } },
  )
  sent = each(message(1, 1), message(1, 2), message(1, 2, :hand_over), message(2, 1, :abort))
  expect destination.receive(Message { ..sent, plan: other }) == :drop(:other_move)
  expect destination == before
}

test "an acknowledgment names its move, whatever the id" (id: Int) {
  own = Plan { ..plan, id }
  var destination = Destination.start(own)
  expect destination.store(Message { ..message(1, 1), plan: own }).move_id == id
}

test "a batch that reaches outside the range is dropped" {
  var destination = Destination.start(plan)
  batch = each(
    Batch { changes: [Change { key: "m".bytes, value: none }] },
    Batch { erase: Range { start: "a".bytes, end: "c".bytes } },
    Batch { erase: Range { start: "c".bytes, end: "n".bytes } },
    Batch { erase: Range { start: "c".bytes } },
  )
  expect destination.receive(message(1, 1, :batch(batch))) == :drop(:outside_range)
}

test "requests are redirected, then held while the handover is saved, and then served" {
  var destination = Destination.start(plan)
  _ = destination.store(message(1, 1))
  expect destination.receive(message(1, 3, :hand_over)) == :drop(:too_early)
  expect destination.route("c") == :redirect
  expect destination.receive(message(1, 2, :hand_over)) is :store(_)
  expect destination.route("c") == :hold
  expect destination.stored() == ack_wanting_resend(1, 2)
  expect destination.route("c") == :serve and destination.route("m") == :outside
}

test "no message changes an owner's data" {
  var destination = Destination.start(plan)
  _ = destination.store(message(1, 1))
  _ = destination.store(message(1, 2, :hand_over))
  expect destination.receive(message(1, 1)) == :send(ack(1, 2))
  expect destination.receive(each(message(1, 3), message(2, 1))) == :drop(:closed)
}

test "an abort erases the copy, and late batches can't bring it back" {
  var destination = Destination.start(plan)
  _ = destination.store(message(1, 1))
  expect destination.receive(message(2, 1, :abort)) is :store(update)
    and update.batch == Batch { erase: plan.range }
  expect destination.stored() == ack(2, 1)
  expect destination.receive(message(1, 2)) == :send(ack(2, 1))
  expect destination.receive(each(message(2, 2, :hand_over), message(3, 1))) == :drop(:closed)
  expect destination.route("c") == :redirect
}

test "an owner can't be told to abort" {
  var destination = Destination.start(plan)
  _ = destination.store(message(1, 1, :hand_over))
  expect destination.receive(message(2, 1, :abort)) == :drop(:closed)
}

test "a recovered destination carries on where its record says" {
  var before = Destination.start(plan)
  _ = before.store(message(1, 1))
  expect before.receive(message(1, 2, :hand_over)) is :store(_)

  var without = Destination.recover(before.record)
  expect without.route("c") == :redirect
  expect without.store(message(1, 2, :hand_over)) == ack(1, 2)
  expect without.record.stage == :owner

  var owner = Destination.recover(without.record)
  expect owner.route("c") == :serve
  expect owner.receive(message(1, 2, :hand_over)) == :send(ack(1, 2))
}

fn stamped(number: Count, serial: Count) -> Message {
  Message { ..message(1, number), stamp: Stamp { attempt: 1, serial } }
}

test "an update's acknowledgment names its message, and the last to be sent of those dropped" {
  var destination = Destination.start(plan)
  expect destination.receive(stamped(2, serial: 5)) == :drop(:too_early)
  expect destination.receive(stamped(1, serial: 4)) is :store(_)
  expect destination.receive(stamped(3, serial: 3)) == :drop(:busy)
  answer = destination.stored()
  expect answer.heard == Stamp { attempt: 1, serial: 5 }
  expect answer.stored == Stamp { attempt: 1, serial: 4 }
}

test "a probe is answered and never stored, even before anything of its attempt has been" {
  var destination = Destination.start(plan)
  if each(false, true) { _ = destination.store(message(1, 1)) }
  before = copy destination
  probe = stamped(0, serial: 9)
  answer = Ack { move_id: 7, position: before.record.position, heard: probe.stamp }
  expect destination.receive(probe) == :send(answer) and destination == before
}

test "a probe that comes during an update doesn't have that batch taken for missing" {
  var destination = Destination.start(plan)
  _ = destination.store(stamped(1, serial: 1))
  expect destination.receive(stamped(2, serial: 2)) is :store(_)
  expect destination.receive(stamped(0, serial: 3)) == :send(ack(1, 1))
}

test "one that comes during an attempt's first update is answered when that's stored" {
  var destination = Destination.start(plan)
  expect destination.receive(stamped(1, serial: 1)) is :store(_)
  probe = stamped(0, serial: 2)
  expect destination.receive(probe) == :drop(:busy)
  answer = destination.stored()
  expect answer.heard == probe.stamp and not answer.wants_resend
}
