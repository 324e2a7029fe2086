// Helpers that take a source through a move call by call, with the destination left out.

import shardmove { Ack, Budget, Message, Plan, Position, Range, Row, Settings, Source, Ticket }

pub const plan = Plan { id: 1, range: Range { start: "a".bytes } }
pub const budget = Budget { keys: 1, bytes: 10, time: 1h }

// The time that long after the first scan was handed out.
pub fn at(time: Duration) -> MonotonicTime { MonotonicTime.distant_past() + 1h + time }

// A row of 1,000 bytes, if its key has two.
pub fn row(key: Str) -> Row { Row { key: key.bytes, value: List.filled(998, u8(7)) } }

// Hands out the first scan at 0 s, which finds k0 to k9. Sends that batch, and hands out the second
// scan. Returns the batch.
pub fn begin_copy(edit source: Source) -> Message {
  save(edit source, -5s)
  expect source.next(at(0s)) is :scan(_)
  source.scanned(List.filled_by(10, i => row("k{i}")), has_more: true)
  batch = sent(edit source, 0s)
  expect source.next(at(0s)) is :scan(_)
  batch
}

// Has the scan that's out find nothing and reach the end, and acknowledges its batch at 2 s.
pub fn end_first_pass(edit source: Source) {
  source.scanned([], has_more: false)
  batch = sent(edit source, 1s)
  acknowledge(edit source, batch, 2s)
}

// Does a read at this time, and returns its batch. It finds values of this size, or else none.
pub fn copy_keys(edit source: Source, time: Duration = 0s, size: Size? = 998) -> Message {
  :read(keys) = source.next(at(time)) else panic("nothing was read")
  source.copied(keys.map(_ => size.map(bytes => List.filled(bytes, u8(7)))))
  sent(edit source, time)
}

pub fn save(edit source: Source, time: Duration = 0s) {
  expect source.next(at(time)) is :save(_)
  source.saved()
}

pub fn sent(edit source: Source, time: Duration = 0s) -> Message {
  :send(message) = source.next(at(time)) else panic("nothing was sent")
  message
}

pub fn acknowledge(edit source: Source, message: Message, time: Duration = 0s) {
  source.receive(Ack { move_id: message.plan.id, position: message.position }, at(time))
}

// Has a probe go out at this time, and answers that nothing has been stored.
pub fn report_loss(edit source: Source, time: Duration) {
  probe = sent(edit source, time)
  expect probe.is_probe()
  position = Position { attempt: 0, number: 0 }
  source.receive(Ack { move_id: probe.plan.id, position, heard: probe.stamp }, at(time))
}

pub fn begin_write(edit source: Source, key: Str, size: Size = 5, time: Duration = 0s) -> Ticket {
  :serve(ticket) = source.begin_write(key, size, at(time)) else panic("the write wasn't served")
  ticket
}

pub fn write(edit source: Source, key: Str, size: Size = 5, time: Duration = 0s) {
  ticket = begin_write(edit source, key, size, time)
  source.end_write(ticket)
}

// The source that a crash during the first attempt's copying leaves.
pub fn recovered() -> Source {
  var first = Source.start(plan, budget)
  :save(record) = first.next(at(0s)) else panic("nothing was saved")
  Source.recover(record, budget)
}

// Takes steps at this time until the source waits, and returns what it sent. Each scan finds one
// new row, until it has found this many.
pub fn send_all(edit source: Source, time: Duration, rows: Int = Int.max_value()) -> List<Message> {
  var messages = List<Message>()
  loop {
    match source.next(at(time)) {
      :save(_) => source.saved()
      :scan(scan) => {
        // Each scan starts at the last key followed by a zero, so the nth row's key has n bytes.
        key = scan.range.start
        source.scanned([Row { key, value: "value".bytes }], has_more: key.size < rows)
      }
      :send(message) => messages.push(message)
      :read(_) => panic("nothing has been written")
      :wait(_) | :done => return messages
    }
  }
}

// Expects the source to wait at this time, and returns until when.
pub fn waits_until(edit source: Source, time: Duration) -> Duration {
  :wait(some(end)) = source.next(at(time)) else panic("the source isn't waiting for a time")
  end - at(0s)
}
