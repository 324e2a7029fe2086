// Moves to a destination that's given each message as it arrives, and drops it if it's busy.

import shardmove { Budget, Destination, Settings, Source }
import ./helpers/by_hand { at, plan, send_all, sent, waits_until }
import ./helpers/clients { Clients, Writer, key_of }
import ./helpers/conditions { Conditions }
import ./helpers/link { Link, usual_link }
import ./helpers/whole_move { Move, full_plan, new_peer, rows_of, start }

test "nothing more is scanned while a dropped batch waits its turn to be sent again" {
  var source = Source.start(plan, by_hand.budget)
  var destination = Destination.start(plan)
  batches = send_all(edit source, 0s)
  expect batches.map(batch => batch.position.number) == [1, 2, 3, 4]
  expect destination.receive(batches[0]) is :store(_)
  for batch in batches[1..] { expect destination.receive(batch) == :drop(:busy) }

  source.receive(destination.stored(), at(0.1s))
  for number in [2, 3] { expect sent(edit source, 0.1s).position.number == number }
  expect waits_until(edit source, 0.1s) == 1.1s
}

// The writers use 30% of the link, and an update takes a little longer than a batch does to cross.
fn move_to_slow_store(window: Int, queues_messages: Bool) -> Move {
  budget = Budget { keys: 2000, bytes: 2_000_000, time: 1s }
  Move {
    link: usual_link,
    peer: new_peer(store_time: 120ms, queues_messages: queues_messages),
    source: Source.start(full_plan, budget, Settings { window }),
    source_data: rows_of(100_000, 992),
    clients: Clients {
      writers: List.filled(3, Writer { rows: 100_000, value_size: 992, interval: 1ms }),
    },
  }
}

test "100 MB are moved within 90 s under writers, whatever the window" {
  set_time_limit(120s)
  var move = move_to_slow_store(each(4, 16, 1_000_000), queues_messages: false)
  move.expect_moved_by(90s)
}

test "that takes at most 18 s if the destination queues messages" {
  set_time_limit(120s)
  var move = move_to_slow_store(each(4, 16), queues_messages: true)
  move.expect_moved_by(18s)
}

type Window = Int where 2 <= it <= 40
type Milliseconds = Int where 0 <= it <= 200
type KilobytesPerSecond = Int where 10 <= it <= 1000
type ValueSize = Int where 0 <= it <= 10_000
type ValueSizes = List<ValueSize> where 1 <= it.size <= 12
type Percent = Int where 1 <= it <= 70

const row_count = 400

// Each row is a batch, and their sizes repeat.
data Trial {
  speed: KilobytesPerSecond,
  delay_ms: Milliseconds,
  store_ms: Milliseconds,
  sizes: ValueSizes,
}

fn Trial.move(self, window: Int) -> Move {
  var source_data = rows_of(0, 0)
  for i in 0..row_count {
    source_data.set(key_of(i), List.filled(@sizes[i % @sizes.size], u8(7)))
  }

  budget = Budget { keys: 10, bytes: 1_000_000, time: 1m }
  Move {
    link: Link { bytes_per_second: 1000 * @speed, delay: 1ms * @delay_ms },
    peer: new_peer(store_time: 1ms * @store_ms, queues_messages: false),
    source: Source.start(full_plan, budget, Settings { batch_keys: 1, window }),
    source_data,
  }
}

fn Trial.largest(self) -> Size { @sizes.max() else panic("there's at least one size") }

// How long one of the largest batches takes to cross.
fn Trial.crossing(self) -> Duration { 1ms * (@largest() + 100) / @speed }

// A window of 1 never has anything dropped.
fn Trial.expect_as_fast_as_single(self, window: Window) {
  var single = @move(window: 1), move = @move(window)
  single.expect_moved_by(1h)
  move.expect_moved_by((single.now - start) * 11 / 10 + @crossing() * window * 3)
}

test "a window costs no more time than one batch at a time does, but for a few windows" (
  trial: Trial,
  window: Window,
) {
  set_time_limit(120s)
  trial.expect_as_fast_as_single(window)
}

test "that's so even if every small batch is dropped, so that none shows how quick the link is" {
  sizes: ValueSizes = each([51, 0], [5000, 0], [5000, 5000, 5000, 0])
  Trial { speed: 10, delay_ms: 0, store_ms: 9, sizes }.expect_as_fast_as_single(each(3, 4))
}

test "a move ends under any window, if one batch at a time would outpace the writers" (
  trial: Trial,
  window: Window,
  load: Percent,
) {
  set_time_limit(120s)
  round_trip = trial.crossing() + 1ms * (2 * trial.delay_ms + trial.store_ms)
  var move = trial.move(window)
  interval = round_trip * 100 / load
  move.clients.writers = [Writer { rows: row_count, value_size: trial.largest(), interval }]
  move.expect_moved_by(round_trip * row_count * 5)
}

// It may then get a single batch from each window, and asks for the rest again.
test "a move ends even if the destination drops what arrives while it's storing" (
  conditions: Conditions,
) {
  set_time_limit(120s)
  var move = conditions.move()
  move.peer.queues_messages = false
  move.expect_moved_by(conditions.round_trip() * (30 * conditions.window + 20))
}
