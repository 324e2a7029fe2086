// Calling off a move whose destination has gone silent.

import shardmove {
  Ack, Budget, Destination, Message, Plan, Position, Range, Settings, Source, SourceStage, Throttle,
}
import ./helpers/by_hand {
  acknowledge, at, begin_copy, begin_write, budget, plan, row, save, sent, write,
}
import ./helpers/conditions { Conditions, message_size }
import ./helpers/link { Link, instant_link }
import ./helpers/peer { Peer }
import ./helpers/whole_move { Move, full_plan, new_peer, rows_of }

const ten_seconds = Settings { max_silence: 10s }

// Call by call.

// Has the first scan find k0 to k9 and reach the end, and returns its batch.
fn send_only_batch(edit source: Source, time: Duration = 0s) -> Message {
  save(edit source, time)
  expect source.next(at(time)) is :scan(_)
  source.scanned(List.filled_by(10, i => row("k{i}")), has_more: false)
  sent(edit source, time)
}

// Asks for a step at `from`, and whenever a wait ends before `until`. Nothing is answered. Returns
// the times when something was sent.
fn sit_out(edit source: Source, from: Duration, until: Duration) -> List<Duration> {
  var time = from, sends = List<Duration>()
  while time < until {
    match source.next(at(time)) {
      :send(_) => sends.push(time)
      :wait(some(end)) => time = end - at(0s)
      else => panic("there's nothing to do but send and wait")
    }
  }

  sends
}

// Expects the move to be copying a microsecond before this time, and to be called off at it.
fn expect_called_off_at(edit source: Source, time: Duration) {
  _ = source.next(at(time - 1us))
  expect source.stage() == :copying and not source.has_called_off()
  _ = source.next(at(time))
  expect source.stage() == :aborting and source.has_called_off()
}

fn Peer.answer(edit self, message: Message) -> Ack {
  :store(update) = @destination.receive(message) else panic("the message wasn't new")
  @store.apply(update.batch)
  @destination.stored()
}

// Does every save and answers every message at once, until the move is done.
fn Peer.finish(edit self, edit source: Source, time: Duration) {
  loop {
    match source.next(at(time)) {
      :save(_) => source.saved()
      :send(message) => source.receive(@answer(message), at(time))
      :done => return
      else => panic("there's nothing left to copy or to wait for")
    }
  }
}

test "a silent destination's move is called off, and its copy is erased once it's back" {
  var source = Source.start(plan, budget, ten_seconds)
  var peer = Peer { destination: Destination.start(plan) }
  _ = peer.answer(send_only_batch(edit source))
  expect peer.store.rows_in(plan.range).size == 10
  expect sit_out(edit source, 0s, 8s) == [1s, 3s, 7s]
  expect source.next(at(7s)) == :wait(at(10s))

  write(edit source, "k0", 5, 9.999s)
  expect source.stage() == :copying and not source.has_called_off()
  expect source.next(at(10s)) is :save(record) and record.stage == :aborting
  expect source.stage() == :aborting and source.has_called_off()

  source.saved()
  _ = sit_out(edit source, 10s, 60s)
  peer.finish(edit source, 60s)
  expect source.stage() == :aborted and source.has_called_off()
  expect peer.store.rows_in(plan.range).is_empty()
}

test "without the setting, or with one as good as forever, it's still copying after an hour" {
  max_silence = each(none, some(Duration.from_ms(Int.max_value())))
  var source = Source.start(plan, budget, Settings { max_silence })
  _ = send_only_batch(edit source)
  expect sit_out(edit source, 0s, 8s) == [1s, 3s, 7s]
  expect source.next(at(7s)) == :wait(at(15s))
  _ = sit_out(edit source, 15s, 1h + 1s)
  write(edit source, "k0", 5, 1h + 1s)
  _ = source.next(MonotonicTime.distant_future())
  expect source.stage() == :copying and not source.has_called_off()
}

test "the setting can be shorter than the wait before sending again" {
  var source = Source.start(plan, budget, Settings { max_silence: 1us })
  _ = send_only_batch(edit source)
  expect source.next(at(0s)) == :wait(at(1us))
  expect_called_off_at(edit source, 1us)
}

test "an acknowledgment restarts the silence for what's unanswered, but a repeat of it doesn't" {
  var source = Source.start(plan, budget, ten_seconds)
  first = begin_copy(edit source)
  source.scanned([row("m")], has_more: false)
  _ = sit_out(edit source, 0s, 6s)
  acknowledge(edit source, first, 6s)
  _ = sit_out(edit source, 6s, 12s)
  acknowledge(edit source, first, 12s)
  _ = sit_out(edit source, 12s, 15.999s)
  expect source.next(at(15.999s)) == :wait(at(16s))
  expect_called_off_at(edit source, 16s)
}

test "nor does another move's acknowledgment, or one that's refused" {
  var source = Source.start(plan, budget, ten_seconds)
  batch = send_only_batch(edit source)
  source.receive(Ack { move_id: plan.id + 1, position: batch.position }, at(5s))
  ahead = Ack { move_id: plan.id, position: Position { attempt: 1, number: 2 } }
  expect source.receive(ahead, at(5s)) fails :never_sent
  expect_called_off_at(edit source, 10s)
}

test "a slow scan isn't a silence" {
  var source = Source.start(plan, budget, ten_seconds)
  first = begin_copy(edit source)
  acknowledge(edit source, first, 0.5s)
  expect source.next(at(50s)) == :wait(none)
  source.scanned([row("m")], has_more: false)
  expect sit_out(edit source, 100s, 110s) == [100s, 101s, 103s, 107s]
  expect_called_off_at(edit source, 110s)
}

test "nor is the time that a batch waits to be handed out" {
  var source = Source.start(plan, budget, ten_seconds)
  first = begin_copy(edit source)
  source.scanned([row("m")], has_more: false)
  acknowledge(edit source, first, 0.5s)
  _ = sent(edit source, 100s)
  expect_called_off_at(edit source, 110s)
}

test "a write can call the move off, and isn't held by its freeze" {
  var source = Source.start(plan, budget, ten_seconds)
  batch = send_only_batch(edit source)
  acknowledge(edit source, batch, 1s)
  expect sit_out(edit source, 1s, 11s) == [1s, 2s, 4s, 8s] and source.is_frozen()
  expect source.begin_write("k0", 5, at(10.999s)) == :hold
  expect source.begin_write("k0", 5, at(11s)) is :serve(_)
  expect source.stage() == :aborting and not source.is_frozen() and source.has_called_off()
}

test "nor is it held by the throttle" {
  var source = Source.start(plan, budget, ten_seconds)
  source.set_throttle(Throttle { share: 1, floor: 1, starts: :at_once })
  first = begin_copy(edit source)
  acknowledge(edit source, first, 1s)
  source.scanned([], has_more: false)
  _ = sent(edit source, 1s)
  ticket = begin_write(edit source, "k0", 1_000_000, 1s)
  expect source.begin_write("k1", 5, at(10.999s)) == :hold
  expect source.begin_write("k1", 5, at(11s)) is :serve(_) and source.limit() is none
  source.end_write(ticket)
}

test "a write outside the range calls the move off too" {
  var source = Source.start(plan, budget, ten_seconds)
  _ = send_only_batch(edit source)
  expect source.begin_write("A", 5, at(10s)) == :outside and source.has_called_off()
}

test "a scan that's out when the move is called off is reported before the save" {
  var source = Source.start(plan, budget, ten_seconds)
  _ = begin_copy(edit source)
  expect source.next(at(10s)) == :wait(none) and source.has_called_off()
  source.scanned([row("m")], has_more: false)
  expect source.next(at(11s)) is :save(record) and record.stage == :aborting
}

test "a late acknowledgment counts if it's reported before the next request" {
  var source = Source.start(plan, budget, ten_seconds)
  var peer = Peer { destination: Destination.start(plan) }
  ack = peer.answer(send_only_batch(edit source))
  expect sit_out(edit source, 0s, 8s) == [1s, 3s, 7s]
  source.receive(ack, at(20s))
  peer.finish(edit source, 20s)
  expect source.stage() == :moved and not source.has_called_off()
}

test "after an outage has slowed the resending, one lost batch can be enough" {
  var source = Source.start(plan, budget, Settings { max_silence: 16s })
  first = begin_copy(edit source)

  // The destination is back at 7.5 s, but nothing is sent to it until 15 s.
  expect sit_out(edit source, 0s, 15s) == [1s, 3s, 7s]
  _ = sent(edit source, 15s)
  acknowledge(edit source, first, 15s)

  source.scanned([row("m")], has_more: false)
  expect sit_out(edit source, 15s, 31s) == [15s]
  expect_called_off_at(edit source, 31s)
}

test "a call that calls the move off does just what it would after an abort" {
  settings = Settings { ..ten_seconds, patience: 1 }
  var source = Source.start(plan, Budget { ..budget, time: 10s }, settings)
  batch = send_only_batch(edit source)
  acknowledge(edit source, batch, 1s)
  _ = sent(edit source, 1s)

  // The freeze's time is up at the same moment, but the abort comes first.
  var aborted = copy source
  aborted.abort()
  if each(false, true) {
    expect source.begin_write("k0", 5, at(11s)) == aborted.begin_write("k0", 5, at(11s))
  }

  expect source.next(at(11s)) == aborted.next(at(11s))
  expect source.trend() == aborted.trend() and source.remainder() == aborted.remainder()
}

test "the user's own abort isn't reported as the source's, and goes on being sent" {
  var source = Source.start(plan, budget, ten_seconds)
  _ = send_only_batch(edit source)
  _ = sit_out(edit source, 0s, 5s)
  source.abort()
  save(edit source, 5s)
  expect sit_out(edit source, 5s, 61s) == List.filled_by(56, i => 5s + 1s * i)
  expect source.stage() == :aborting and not source.has_called_off()
}

test "if both abort, the one that was first is reported" {
  var source = Source.start(plan, budget, ten_seconds)
  _ = send_only_batch(edit source)
  is_source_first = each(false, true)
  if is_source_first { _ = source.next(at(20s)) }
  source.abort()
  _ = source.next(at(20s))
  expect source.stage() == :aborting and source.has_called_off() == is_source_first
}

test "a silence after ownership has passed calls nothing off" {
  var source = Source.start(plan, budget, ten_seconds)
  batch = send_only_batch(edit source)
  acknowledge(edit source, batch, 1s)
  empty_batch = sent(edit source, 1s)
  acknowledge(edit source, empty_batch, 2s)
  save(edit source, 2s)
  expect sit_out(edit source, 2s, 60s) == List.filled_by(58, i => 2s + 1s * i)
  expect source.begin_write("k0", 5, at(60s)) == :hold
  expect source.stage() == :handing_over and not source.has_called_off()
}

test "a crash forgets the silence, and that the source called the move off" {
  var source = Source.start(plan, budget, ten_seconds)
  var twin = copy source
  :save(first_record) = twin.next(at(0s)) else panic("nothing was saved")
  _ = send_only_batch(edit source)
  _ = sit_out(edit source, 0s, 9s)

  source = Source.recover(first_record, budget, ten_seconds)
  _ = send_only_batch(edit source, 9s)
  expect sit_out(edit source, 9s, 19s) == [10s, 12s, 16s]
  :save(record) = source.next(at(19s)) else panic("nothing was saved")
  source.saved()
  expect source.has_called_off()

  source = Source.recover(record, budget, ten_seconds)
  expect source.stage() == :aborting and not source.has_called_off()
}

// Whole moves.

test "freezes that keep running out of time aren't a silence, and don't start a throttle" {
  var move = Move {
    source: Source.start(full_plan, Budget { ..budget, time: 200ms }, ten_seconds),
    source_data: rows_of(10, 992),
    link: Link { ..instant_link, delay: 150ms },
    peer: new_peer(store_time: 0s),
  }

  move.source.set_throttle(Throttle { share: 50, floor: 100, starts: :on_stall })
  move.expect_copying_until(61s)
  expect move.source.trend() == :freezes_expire and move.tally.sent_data == 10_000
  expect move.source.speed() is not none and move.source.limit() is none
}

// Runs a move whose batches each take 2 s to cross, and returns how it ended.
fn outcome_under(settings: Settings) -> SourceStage {
  var move = Move {
    link: Link { bytes_per_second: 500_000, delay: 1ms },
    source: Source.start(full_plan, Budget { keys: 1000, bytes: 1_000_000, time: 200ms }, settings),
    source_data: rows_of(5000, 2000),
  }

  expect move.is_done_by(90s)
  move.source.stage()
}

test "batches that take 2.1 s each don't make a longer silence than that" {
  set_time_limit(120s)
  expect outcome_under(Settings { max_silence: 2s }) == :aborted
  expect outcome_under(Settings { max_silence: 2.2s }) == :moved
  expect outcome_under(Settings { max_silence: 10s }) == :moved
}

test "a `max_silence` of 65 s is enough on any link within the limit" (conditions: Conditions) {
  set_time_limit(120s)
  var move = conditions.move(max_silence: 65s)
  move.peer.queues_messages = each(true, false)
  move.expect_moved_by(24h)
}

test "one of 59 s isn't, if the time all goes on a delay that acknowledgments meet too" {
  conditions = Conditions { window: 4, tenths: 300, queueing: 0, delay: 1, storing: 0 }
  var move = conditions.move(max_silence: 59s)
  expect move.is_done_by(1h) and move.source.has_called_off()
}

// Each batch is a row of a few bytes, and every message has the range's long end, so a probe takes
// nearly as long to cross as a batch does.
fn outcome_of_tiny_batches(
  conditions: Conditions,
  max_silence: Duration,
  is_overtaken: Bool,
) -> SourceStage {
  range = Range { start: [], end: List.filled(message_size - 100, u8('z')) }
  long_plan = Plan { ..full_plan, range }
  settings = Settings { batch_keys: 1, window: conditions.window, max_silence }
  var move = Move {
    ..conditions.move(),
    source: Source.start(long_plan, Budget { keys: 1, bytes: 1, time: 1h }, settings),
    source_data: rows_of(20 * conditions.window, 0),
  }

  move.peer.destination = Destination.start(long_plan)
  move.link.faults.probes_overtake = is_overtaken
  expect move.is_done_by(24h)
  move.source.stage()
}

test "200 s is enough even if probes are as large as batches, or overtake them" (
  conditions: Conditions,
) {
  set_time_limit(120s)
  expect outcome_of_tiny_batches(conditions, 200s, is_overtaken: each(false, true)) == :moved
}

test "120 s isn't, then" {
  conditions = Conditions { window: 1, tenths: 300, queueing: 1, delay: 0, storing: 0 }
  expect outcome_of_tiny_batches(conditions, 120s, is_overtaken: each(false, true)) == :aborted
}
