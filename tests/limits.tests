// Limits that README.md warns of.

import shardmove { Amount, Destination, Message, Row, Settings, Source, Throttle }
import ./helpers/by_hand { acknowledge, at, budget, plan, save, send_all, sent, waits_until, write }

// Gives a message to the destination, and reports any answer at once.
fn deliver(edit source: Source, edit destination: Destination, message: Message, time: Duration) {
  match destination.receive(message) {
    :store(_) => source.receive(destination.stored(), at(time))
    :send(ack) => source.receive(ack, at(time))
    :drop(_) => {}
  }
}

// Delivers all that's sent for an hour, or until the move is done. Returns whether it is.
fn run_an_hour(edit source: Source, edit destination: Destination, from: Duration) -> Bool {
  var time = from
  while time <= from + 1h {
    messages = send_all(edit source, time)
    for message in messages { deliver(edit source, edit destination, message, time) }
    if not messages.is_empty() { continue }
    if source.next(at(time)) is :done { return true }
    time = waits_until(edit source, time)
  }

  false
}

test "a destination that's replaced during the copying never catches up, but an abort works" {
  var source = Source.start(plan, budget, Settings { window: 1 })
  var destination = Destination.start(plan)
  [batch] = send_all(edit source, 0s) else panic("the window is 1")
  deliver(edit source, edit destination, batch, 0s)

  destination = Destination.start(plan)
  expect not run_an_hour(edit source, edit destination, from: 0s)
  expect source.stage() == :copying and source.trend() == :unknown

  source.abort()
  expect run_an_hour(edit source, edit destination, from: 1h) and source.stage() == :aborted
}

test "one that's replaced during the handover leaves the range held" {
  var source = Source.start(plan, budget), destination = Destination.start(plan)
  loop {
    [message] = send_all(edit source, 0s, rows: 1) else panic("each message waits for the last")
    if message.content is :hand_over { destination = Destination.start(plan) }
    deliver(edit source, edit destination, message, 0s)
    if message.content is :hand_over { break }
  }

  expect not run_an_hour(edit source, edit destination, from: 0s)
  expect source.stage() == :handing_over and destination.route("a") == :redirect
  expect source.route_read("a") == :hold and source.begin_write("a", 1, at(1h)) == :hold
  expect source.abort() fails :ownership_passed
}

test "small writes that fail on large rows get past the lowest throttle, and past `batch_bytes`" {
  names: List<Str> = ["k0", "k1", "k2", "k3", "k4"]
  value = List.filled(1_000_000, u8(7))
  var source = Source.start(plan, budget)
  source.set_throttle(Throttle { share: 1, floor: 1, starts: :at_once })
  save(edit source, 0s)
  expect source.next(at(0s)) is :scan(_)
  rows = names.map(name => Row { key: name.bytes, value })
  source.scanned(rows, has_more: false)
  batch = sent(edit source, 0s)
  acknowledge(edit source, batch, 1s)
  expect source.limit() == 50_000

  // Each deletion times out, and leaves the value in place.
  for name in names { write(edit source, name, 0, 1s) }
  expect source.remainder() == Amount { keys: 5, bytes: 10 }

  :read(keys) = source.next(at(1s)) else panic("nothing was read")
  expect keys.sorted() == rows.map(row => row.key) and not source.is_frozen()
  source.copied(keys.map(_ => some(value)))
  expect sent(edit source, 1s).content.data_size() == 5_000_010
}
