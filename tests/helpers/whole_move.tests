// Runs a whole move on a simulated clock: a source and its store, a link, a peer and clients.

import shardmove { Budget, Destination, Key, Plan, Range, Scan, Source, Step, Value }
import /demo/store { Store }
import ./clients { Clients, key_of }
import ./link { Link }
import ./peer { Peer }
import ./tally { Tally }

// Its range has every key.
pub const full_plan = Plan { id: 1, range: Range { start: [] } }

pub const start = MonotonicTime.distant_past()
pub const usual_budget = Budget { keys: 100, bytes: 64_000, time: 200ms }

pub data Move {
  source: Source,
  source_data: Store,
  // How long a scan takes, and when the one that's out will be over.
  scan_time: Duration = 0s,
  scan: (MonotonicTime, Scan)? = none,
  link: Link,
  peer: Peer = new_peer(store_time: 3ms),
  clients: Clients = Clients {},
  tally: Tally = Tally {},
  now: MonotonicTime = start,
}

pub fn new_peer(store_time: Duration, queues_messages: Bool = true) -> Peer {
  Peer { destination: Destination.start(full_plan), store_time, queues_messages }
}

pub fn rows_of(count: Int, size: Size) -> Store {
  var store = Store()
  for number in 0..count { store.set(key_of(number), List.filled(size, u8(7))) }
  store
}

// Runs the move and its clients until `limit` after the start, or until it's done.
pub fn Move.is_done_by(edit self, limit: Duration) -> Bool {
  end = start + limit
  while @now < end {
    @deliver()
    @clients.act(edit @source, edit @source_data, @now)
    step = @source.next(@now)
    if step is :done { return true }
    if step is :wait(until) { @sleep(until, end) } else { @carry_out(step) }
  }

  false
}

pub fn Move.expect_moved_by(edit self, limit: Duration) {
  expect @is_done_by(limit)
  @expect_moved()
}

pub fn Move.expect_copying_until(edit self, limit: Duration) {
  expect not @is_done_by(limit) and @source.stage() == :copying
}

pub fn Move.expect_moved(self) {
  expect @source.stage() == :moved and not @clients.are_writing()
  expect @peer.store.rows_in(full_plan.range) == @source_data.rows_in(full_plan.range)
}

// For a test that asks for each step itself. Does that step, and all that follows from it without
// the clock moving.
pub fn Move.follow(edit self, take step: Step) {
  @carry_out(step)
  @deliver_message()
  _ = @finish_update()
  while @link.take_ack(@now) is some(ack) { @source.receive(ack, @now) }
}

// Does a whole write at once, and returns whether it was served. A value of none deletes the key.
pub fn Move.try_write(edit self, key: Key, take value: Value?) -> Bool {
  :serve(ticket) = @source.begin_write(key, value?.size else 0, @now) else return false
  @source_data.set(key, value)
  @source.end_write(ticket)
  true
}

fn Move.carry_out(edit self, take step: Step) {
  match take step {
    :save(_) => @source.saved()
    :scan(scan) => {
      @scan = (@now + @scan_time, scan)
      @report_scan()
    }
    :read(keys) => @source.copied(keys.map(key => @source_data.get(key)))
    :send(message) => {
      is_new_batch = @tally.note_sent(message, @now - start)
      @link.send(message, is_new_batch, @now)
    }
    :wait(_) | :done => {}
  }
}

// Moves the clock on to the next thing that happens, but not past `end`.
fn Move.sleep(edit self, until: MonotonicTime?, end: MonotonicTime) {
  arrival = if @peer.takes_messages() { @link.messages.first()?.0 } else { none }
  times = [until, @peer.stored_at, arrival, @link.acks.first()?.0, @scan?.0, @clients.due_at()]
  soonest = times.filter_map(time => time).min() else panic("the move is stuck")
  then = max(@now, min(soonest, end))
  @tally.note_wait(@source, then - @now)
  @now = then
}

// Takes one step at the destination, and reports a scan and an acknowledgment, if any is due.
fn Move.deliver(edit self) {
  @report_scan()
  if not @finish_update() { @deliver_message() }
  if @link.take_ack(@now) is some(ack) { @source.receive(ack, @now) }
}

fn Move.report_scan(edit self) {
  (over_at, scan) = @scan else return
  if over_at > @now { return }
  (rows, has_more) = @source_data.scan(scan)
  @source.scanned(rows, has_more)
  @scan = none
}

// Returns whether one was due.
fn Move.finish_update(edit self) -> Bool {
  ack = @peer.finish_update(@now) else return false
  @link.send_ack(ack, @now)
  true
}

fn Move.deliver_message(edit self) {
  if not @peer.takes_messages() { return }
  message = @link.take_message(@now) else return
  ack = @peer.receive(message, @link.keeps_batches_in_order(), @now) else return
  @link.send_ack(ack, @now)
}
