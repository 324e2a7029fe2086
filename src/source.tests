const plan = Plan { id: 7, range: Range { start: "b".bytes, end: "m".bytes } }
const start = MonotonicTime.distant_past()
const budget = Budget { keys: 2, bytes: 20, time: 100ms }

fn row(key: Str) -> Row { Row { key: key.bytes, value: "value".bytes } }

fn saved_source(settings: Settings = Settings {}) -> Source {
  var source = Source.start(plan, budget, settings)
  expect source.next(start) is :save(_)
  source.saved()
  source
}

// Does a scan that stops after these rows, or finds none, and returns its message.
fn Source.scan(edit self, take rows: List<Row>) -> Message {
  expect @next(start) is :scan(_)
  @scanned(rows, has_more: not rows.is_empty())
  @sent(start)
}

fn Source.sent(edit self, now: MonotonicTime) -> Message {
  :send(message) = @next(now) else panic("nothing was sent")
  message
}

fn Source.acknowledge(edit self, message: Message, now: MonotonicTime = start) {
  @receive(Ack { move_id: plan.id, position: message.position }, now)
}

// Has a probe go out now, and answers that nothing has been stored.
fn Source.report_loss(edit self, now: MonotonicTime) {
  probe = @sent(now)
  expect probe.is_probe()
  position = Position { attempt: 0, number: 0 }
  @receive(Ack { move_id: plan.id, position, heard: probe.stamp }, now)
}

test "nothing happens until the first record is saved" {
  var source = Source.start(plan, budget)
  expect source.saved() fails :not_asked
  expect source.next(start) is :save(_)
  expect source.next(start) == :wait(none)
  source.saved()
  expect source.next(start) == :scan(Scan { range: plan.range, max_keys: 1000, max_bytes: 1 << 20 })
}

test "the settings give a scan's limits, and when to send again" {
  var source = saved_source(Settings { batch_keys: 5, batch_bytes: 60, resend_after: 7s })
  expect source.next(start) == :scan(Scan { range: plan.range, max_keys: 5, max_bytes: 60 })
  source.scanned([], has_more: false)
  message = source.sent(start)
  expect source.next(start) == :wait(start + 7s)
  source.report_loss(start + 7s)
  expect Message { ..source.sent(start + 7s), stamp: message.stamp } == message
}

test "each scan's batch replaces the span that it covered" {
  var source = saved_source()
  after_c: Key = ['c', 0]
  expect source.scan([row("c")]).content == :batch(Batch {
    erase: Range { start: "b".bytes, end: after_c },
    changes: [Change { key: "c".bytes, value: "value".bytes }],
  })

  expect source.scan([]).content == :batch(Batch { erase: Range { ..plan.range, start: after_c } })
}

test "a scan that runs to the end covers the rest of the range, and what was appended meanwhile" {
  var source = saved_source()
  expect source.next(start) is :scan(_)
  source.write("d")
  source.scanned([row("c")], has_more: false)

  message = source.sent(start)
  expect message.content is :batch(batch) and batch.erase == plan.range
  source.acknowledge(message)
  expect source.next(start) == :read(["d".bytes])
}

test "an empty scan that has more isn't taken for the end" {
  var source = saved_source()
  expect source.next(start) is :scan(_)
  expect source.scanned([], has_more: true) fails :wrong_rows
}

test "rows that are out of order, repeated or outside the scan are refused" {
  var source = saved_source()
  expect source.scanned([], has_more: false) fails :not_asked
  _ = source.scan([row("c")])
  expect source.next(start) is :scan(_)
  keys: List<Str> = each(["e", "d"], ["d", "d"], ["c"], ["d", "m"])
  expect source.scanned(keys.map(row), has_more: each(true, false)) fails :wrong_rows
  expect source.scanned([row("d")], has_more: true) succeeds
}

test "copying waits while the window is full" {
  var source = saved_source(Settings { window: 2 })
  first = source.scan([row("c")])
  _ = source.scan([row("d")])
  expect source.next(start) == :wait(start + 1s)

  source.receive(Ack { move_id: 8, position: first.position }, start)
  expect source.next(start) is :wait(_)
  source.acknowledge(first)
  expect source.next(start) is :scan(_)
}

test "another move's acknowledgment is ignored, whatever its id and its position" {
  var source = saved_source()
  _ = source.scan([])
  before = copy source
  position = Position { attempt: each(1, 2), number: each(1, 2) }
  source.receive(Ack { move_id: each(6, 8), position }, start)
  expect source == before
}

fn Source.write(edit self, key: Str, value_size: Size = 5) { @end_write(@ticket(key, value_size)) }

fn Source.ticket(edit self, key: Str, value_size: Size = 5) -> Ticket {
  :serve(ticket) = @begin_write(key, value_size, start) else panic("the write wasn't served")
  ticket
}

// Returns a source whose first pass has been acknowledged.
fn scanned_source(settings: Settings = Settings {}) -> Source {
  var source = saved_source(settings)
  source.acknowledge(source.scan([]))
  source
}

test "the next pass copies changes and deletions" {
  var source = scanned_source()
  source.write("c")
  source.write("d", 0)
  expect source.remainder() == Amount { keys: 2, bytes: 7 }
  expect source.copied([]) fails :not_asked

  expect source.next(start) == :read(["d".bytes, "c".bytes])
  expect source.copied([none]) fails :wrong_count
  source.copied([none, "value".bytes])
  expect source.sent(start).content == :batch(Batch {
    changes: [
      Change { key: "d".bytes, value: none },
      Change { key: "c".bytes, value: "value".bytes },
    ],
  })
}

test "a write that ends during a read of its key is copied again, in the next pass" {
  var source = scanned_source()
  source.write("c")
  ticket = source.ticket("c")
  expect source.next(start) is :read(_)
  source.end_write(ticket)
  source.copied(["stale".bytes])

  message = source.sent(start)
  expect source.next(start) is :wait(_)
  source.acknowledge(message)
  expect source.next(start) == :read(["c".bytes])
}

test "a ticket works once, and only where it was given out" {
  var source = Source.start(plan, budget)
  var other = Source.start(Plan { ..plan, id: each(6, 8) }, budget)
  ticket = source.ticket("c")
  expect source.end_write(other.ticket("c")) fails :unknown_ticket
  source.end_write(ticket)
  expect source.end_write(ticket) fails :unknown_ticket
}

test "a write outside the range is none of the move's business" {
  var source = scanned_source()
  expect source.begin_write(each("a", "m"), 5, start) == :outside
  expect source.remainder() == Amount { keys: 0, bytes: 0 }
}

// Does a read, and returns its message.
fn Source.copy_keys(edit self, now: MonotonicTime = start) -> Message {
  :read(keys) = @next(now) else panic("nothing was read")
  @copied(keys.map(_ => none))
  @sent(now)
}

// Whether a freeze follows writes of these sizes, each to a key of one byte.
fn freezes_after(value_sizes: [Size]) -> Bool {
  var source = scanned_source()
  for i, size in value_sizes { source.write(["c", "d", "e"][i], size) }
  _ = source.next(start)
  source.is_frozen()
}

test freezes_after {
  []        => true
  [9, 9]    => true
  [9, 10]   => false
  [0, 0, 0] => false
}

test "a write in progress counts toward the remainder" {
  var source = scanned_source()
  _ = source.ticket("c", 20)
  expect source.next(start) == :wait(none) and not source.is_frozen()

  source.set_budget(Budget { ..budget, bytes: 21 })
  _ = source.next(start)
  expect source.is_frozen()
}

test "a write counts at the size that was given, even if it races with a scan" (size: Size) {
  var source = saved_source()
  expect source.next(start) is :scan(_)
  ticket = source.ticket("cc", size)
  expect source.remainder() == Amount { keys: 1, bytes: 2 + size }
  source.end_write(ticket)
  source.scanned([], has_more: false)
  expect source.remainder() == Amount { keys: 1, bytes: 2 + size }
}

test "a small write that fails doesn't hide a large value from the budget" {
  var source = scanned_source()
  source.write("c", 5_000_000)
  source.write("c", 0)  // This deletion fails, so the value still has to be copied.
  expect source.next(start) == :read(["c".bytes]) and not source.is_frozen()
}

test "nor does one that was overwritten by that value, but ends later" {
  var source = scanned_source()
  ticket = source.ticket("c", 0)
  source.write("c", 5_000_000)
  source.end_write(ticket)
  expect source.next(start) == :read(["c".bytes]) and not source.is_frozen()
}

test "a large value stops counting once it has been copied" {
  var source = scanned_source()
  source.write("c", 5_000_000)
  source.acknowledge(source.copy_keys())
  source.write("c", 1)
  expect source.remainder() == Amount { keys: 1, bytes: 2 }
}

test "a write that changed nothing doesn't have a large value copied during a freeze" {
  var source = scanned_source()
  source.write("c", 5_000_000)
  source.acknowledge(source.copy_keys())
  source.end_refused_write(source.ticket("c", 0))
  expect source.next(start) is :send(message) and message.content == :batch(Batch {})
  expect source.is_frozen()
}

test "a refused write ends once, and doesn't hide another write to its key" {
  var source = scanned_source()
  ticket = source.ticket("c", 9)
  source.write("c", 5)
  source.end_refused_write(ticket)
  expect source.remainder() == Amount { keys: 1, bytes: 6 }
  expect source.end_refused_write(ticket) fails :unknown_ticket
  expect source.end_write(ticket) fails :unknown_ticket
}

test "no freeze begins while a batch is on its way" {
  var source = saved_source()
  _ = source.scan([])
  expect source.next(start) is :wait(_) and not source.is_frozen()
}

test "a freeze holds writes until its time is up" {
  var source = scanned_source()
  source.write("c")
  _ = source.copy_keys()
  expect source.next(start) == :wait(start + 100ms)
  expect source.begin_write("d", 1, start + 99ms) == :hold
  expect source.begin_write("d", 1, start + 100ms) is :serve(_)
}

test "a new budget doesn't affect a freeze that has begun" {
  var source = scanned_source()
  source.write("c")
  _ = source.copy_keys()
  source.set_budget(Budget { keys: 0, bytes: 0, time: each(1ms, 1h) })
  expect source.begin_write("d", 1, start + 99ms) == :hold
  expect source.begin_write("d", 1, start + 100ms) is :serve(_)
}

test "writers get a rest after a freeze that was given up" {
  var source = scanned_source()
  source.write("c")
  source.acknowledge(source.copy_keys())
  expect source.next(start + 150ms) == :wait(start + 250ms) and not source.is_frozen()
  source.set_budget(Budget { ..budget, keys: 9 })
  expect source.next(start + 249ms) == :wait(start + 250ms) and not source.is_frozen()
  _ = source.next(start + 250ms)
  expect source.is_frozen()
}

// Returns a source whose freeze began at the start, and has nothing left to copy.
fn frozen_source(settings: Settings = Settings {}) -> Source {
  var source = scanned_source(settings)
  source.acknowledge(source.sent(start))
  source
}

test "allowing more time during a freeze doesn't put off the next one" {
  var source = frozen_source()
  source.set_budget(Budget { ..budget, time: 1h })
  expect source.next(start + 100ms) == :wait(start + 200ms)
}

test "a freeze that runs out of time isn't held against a newer budget" {
  var source = frozen_source(Settings { patience: 1 })
  source.set_budget(Budget { ..budget, time: 1h })
  _ = source.next(start + 100ms)
  expect source.trend() == :converging
}

test "it's all the same whether a budget is set during a freeze or just after it" (next: Budget) {
  var during = frozen_source(Settings { patience: each(1, 2) })
  var after = copy during
  now = start + each(100ms, 150ms, 1h)

  during.set_budget(next)
  expect during.begin_write("c", 1, now) == after.begin_write("c", 1, now)
  after.set_budget(next)
  expect during == after
}

// Returns a source that has just asked for its handover to be saved.
fn handing_over_source() -> Source {
  var source = frozen_source()
  expect source.next(start) is :save(record) and record.stage is :handing_over
  source
}

test "the handover is saved before it's sent, and requests are held until it's confirmed" {
  var source = handing_over_source()
  expect source.next(start) == :wait(none)
  source.saved()
  message = source.sent(start)
  expect message.content is :hand_over and source.sent(start + 1s) == message
  expect source.route_read("c") == :hold and source.begin_write("c", 1, start + 1h) == :hold

  source.acknowledge(message)
  expect source.route_read("c") == :redirect and source.begin_write("c", 1, start) == :redirect
  expect source.route_read("a") == :outside
  expect source.next(start) is :save(record) and record.stage is :moved
  source.saved()
  expect source.next(start) == :done
}

test "only the handover's own acknowledgment confirms it" {
  var source = handing_over_source()
  source.saved()
  position = source.sent(start).position
  behind = Ack { move_id: plan.id, position: Position { ..position, number: position.number - 1 } }
  ahead = Ack { move_id: plan.id, position: Position { ..position, number: position.number + 1 } }
  source.receive(behind, start)
  expect source.receive(ahead, start) fails :never_sent
  expect source.stage() == :handing_over
}

test "the handover waits for a write that began before the freeze, and copies it" {
  var source = scanned_source()
  ticket = source.ticket("c")
  source.acknowledge(source.sent(start))
  expect source.next(start) == :wait(start + 100ms)
  expect source.is_frozen() and source.route_read("c") == :serve

  source.end_write(ticket)
  message = source.copy_keys()
  expect source.next(start) is :wait(_) and source.stage() == :copying
  source.acknowledge(message)
  expect source.next(start) is :save(_) and source.stage() == :handing_over
}

test "the range isn't handed to a destination that's silent during the freeze" {
  var source = scanned_source()
  expect source.sent(start).content == :batch(Batch {}) and source.is_frozen()
  expect source.next(start + 100ms) is :wait(_)
  expect source.stage() == :copying and not source.is_frozen()
}

test "an abort ends a freeze at once, and is saved before it's sent" {
  var source = scanned_source()
  empty_batch = source.sent(start)
  source.abort()
  source.write("c")
  expect source.remainder() == Amount { keys: 0, bytes: 0 }
  source.acknowledge(empty_batch)

  expect source.next(start) is :save(record) and record.stage is :aborting
  source.saved()
  message = source.sent(start)
  expect message.content is :abort
  source.abort()
  source.acknowledge(message)
  expect source.next(start) is :save(last) and last.stage is :aborted
  source.saved()
  expect source.next(start) == :done and source.route_read("c") == :serve
}

test "an abort waits for the job that's out, and throws its result away" {
  var source = saved_source()
  expect source.next(start) is :scan(_)
  source.abort()
  expect source.next(start) == :wait(none)
  source.scanned([row("c")], has_more: true)
  expect source.next(start) is :save(_)
  source.saved()
  expect source.sent(start).content is :abort
}

test "a save that began before an abort doesn't count as saving it" {
  var source = Source.start(plan, budget)
  expect source.next(start) is :save(_)
  source.abort()
  source.saved()
  expect source.next(start) is :save(record) and record.stage is :aborting
}

test "abort is refused as soon as the handover might be on disk" {
  var source = handing_over_source()
  expect source.abort() fails :ownership_passed
  source.saved()
  source.acknowledge(source.sent(start))
  expect source.abort() fails :ownership_passed
}

// Returns the source that a crash and a restart would leave, once it has saved its record again.
fn Source.restarted(self) -> Source {
  record = bytes.try_decode<SourceRecord>(bytes.encode(@record)) else panic("it was just encoded")
  var source = Source.recover(record, budget, @settings)
  expect source.next(start) is :save(_)
  source.saved()
  source
}

test "a crash during a freeze thaws the range, and starts a new attempt" {
  var before = scanned_source()
  empty_batch = before.sent(start)
  var source = before.restarted()
  source.write("c")

  message = source.scan([])
  expect message.position == Position { attempt: 2, number: 1 }
  expect message.content == :batch(Batch { erase: plan.range })
  source.acknowledge(empty_batch)
  expect source.next(start) is :wait(_) and not source.is_frozen()
}

test "a ticket from the attempt before a crash doesn't end a newer write" {
  var before = saved_source()
  stale = before.ticket("c")
  var source = before.restarted()
  _ = source.ticket("d")
  expect source.end_write(stale) fails :unknown_ticket
}

test "a crash after the handover is saved never gives the range back" {
  var before = handing_over_source()
  var source = before.restarted()
  expect source.begin_write("c", 1, start) == :hold
  expect source.abort() fails :ownership_passed

  before.saved()
  message = source.sent(start)
  expect message == before.sent(start)
  source.acknowledge(message)
  source = source.restarted()
  expect source.route_read("c") == :redirect and source.next(start) == :done
}

test "an abort carries on after a crash" {
  var source = scanned_source()
  source.abort()
  source = source.restarted()
  expect source.route_read("c") == :serve and source.sent(start).content is :abort
}

test "passes that leave as much as they copy are stalled, until the budget allows for it" {
  var source = scanned_source()
  for _ in 0..4 {
    expect source.trend() == :unknown
    for key in ["c", "d", "e"] { source.write(key) }
    source.acknowledge(source.copy_keys())
  }

  expect source.trend() == :stalled
  source.set_budget(Budget { ..budget, keys: 3 })
  expect source.trend() == :converging
}

test "waiting doesn't count as passes" {
  var source = scanned_source()
  _ = source.ticket("c", 99)
  for _ in 0..9 { expect source.next(start) == :wait(none) }
  expect source.trend() == :unknown
}

test "freezes that keep running out of time are reported" {
  patience = each(1, 3, 5)
  var source = scanned_source(Settings { patience }), now = start
  for _ in 0..patience {
    empty_batch = source.sent(now)
    expect source.trend() == :converging
    expect source.next(now + 100ms) is :wait(_)
    now += 200ms
    source.acknowledge(empty_batch, now)
  }

  expect source.trend() == :freezes_expire
  source.set_budget(budget)
  expect source.trend() == :freezes_expire
  source.set_budget(Budget { ..budget, time: 1s })
  expect source.trend() == :converging
}

// Does the scans of a first pass of 25 batches, and returns what's sent before the source waits.
fn Source.run_first_pass(edit self, now: MonotonicTime) -> List<Message> {
  var messages = List<Message>()
  loop {
    match @next(now) {
      :scan(_) => {
        number = @outbox.last.number + 1
        @scanned([row("c{number.zero_pad(2)}")], has_more: number < 25)
      }
      :send(message) => messages.push(message)
      else => return messages
    }
  }
}

fn Source.wakes_at(edit self, now: MonotonicTime) -> MonotonicTime {
  :wait(some(time)) = @next(now) else panic("the source isn't waiting for a time")
  time
}

// Loses all that's sent for an hour, and returns when the source next sends.
fn Source.lose_an_hour(edit self) -> MonotonicTime {
  var now = start
  while now < start + 1h {
    _ = @run_first_pass(now)
    now = @wakes_at(now)
  }

  now
}

test "after an hour's silence, quick acknowledgments bring the wait back to `resend_after`" {
  var source = saved_source(Settings { window: each(1, 4) })
  var now = source.lose_an_hour()
  expect now <= start + 1h + 64s

  source.report_loss(now)
  var on_the_way = source.run_first_pass(now)
  for _ in 0..24 {
    now += 2ms
    source.acknowledge(on_the_way.remove(0), now)
    on_the_way.append(source.run_first_pass(now))
  }

  // The last batch is lost.
  expect on_the_way.size == 1 and source.wakes_at(now) == now + 1s
  source.report_loss(now + 1s)
  expect source.run_first_pass(now + 1s) is [again]
    and Message { ..again, stamp: on_the_way[0].stamp } == on_the_way[0]
}

test "the handover and the abort are repeated every `resend_after`, however slow the batches were" {
  var source = scanned_source()
  empty_batch = source.sent(start)
  source.set_budget(Budget { ..budget, time: 24h })
  var now = source.lose_an_hour()
  source.acknowledge(empty_batch, now)
  next_empty_batch = source.sent(now)
  expect source.wakes_at(now) == now + 64s

  content: Content = each(:hand_over, :abort)
  if content is :abort { source.abort() } else { source.acknowledge(next_empty_batch, now) }
  expect source.next(now) is :save(_)
  source.saved()
  for _ in 0..100 {
    expect source.sent(now).content == content and source.wakes_at(now) == now + 1s
    now += 1s
  }
}

// Does a scan that finds this many new rows, and has its batch acknowledged.
fn Source.scan_rows(edit self, count: Size, has_more: Bool = true) {
  prefix = "c{@outbox.last.number.zero_pad(4)}"
  expect @next(start) is :scan(_)
  @scanned(List.filled_by(count, i => row("{prefix}{i.zero_pad(4)}")), has_more)
  @acknowledge(@sent(start))
}

// Does four scans of 100 rows, in a range that's said to hold 100 keys.
fn Source.outrun(edit self) {
  for _ in 0..4 {
    expect @trend() == :unknown
    @scan_rows(100)
  }

  expect @trend() == :stalled
}

test "a first pass that has scanned far more rows than expected is stalled, until it ends" {
  var source = saved_source(Settings { expected_keys: 100 })
  source.outrun()
  source.scan_rows(100, has_more: false)
  expect source.trend() == :unknown
}

test "the count of rows starts over after a crash" {
  var source = saved_source(Settings { expected_keys: 100 })
  source.outrun()
  source = source.restarted()
  source.outrun()
}

test "the first pass isn't judged without an expected number of keys, or with a vast one" {
  vast = Settings { expected_keys: 1 << 56, patience: Int.max_value() }
  var source = saved_source(each(Settings {}, vast))
  for _ in 0..1000 { source.scan_rows(100) }
  expect source.trend() == :unknown
}

type Few = Int where 0 <= it <= 12
type Patience = Int where 1 <= it <= 4
type Event = scan(Few) | last_scan(Few) | refused_scan | write | crash | abort

// Returns whether that was possible.
fn Source.undergo(edit self, event: Event) -> Bool {
  if @stage() is not :copying or @tracker.unscanned is none { return false }
  match event {
    :scan(rows) => if rows == 0 { return false } else { @scan_rows(rows) }
    :last_scan(rows) => @scan_rows(rows, has_more: false)
    :refused_scan => expect @scanned([row("c")], has_more: true) fails :not_asked
    :write => @write("b")
    :crash => self = @restarted()
    :abort => @abort()
  }

  true
}

test "the expected number of keys decides when a first pass is stalled, and nothing else" (
  expected_keys: Few,
  patience: Patience,
  events: List<Event>,
) {
  var told = saved_source(Settings { patience, expected_keys })
  var untold = saved_source(Settings { patience })
  var rows = 0
  for event in events {
    if not told.undergo(event) { continue }
    expect untold.undergo(event)
    rows = match event {
      :scan(count) => rows + count
      :last_scan(_) | :crash | :abort => 0
      :refused_scan | :write => rows
    }

    expect untold.trend() == :unknown
    expect told.trend() == if rows > patience * expected_keys { :stalled } else { :unknown }
    expect Source { ..told, settings: untold.settings } == untold
  }
}
