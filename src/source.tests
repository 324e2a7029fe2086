import /tests/helpers/by_hand {
  acknowledge, at, begin_write, copy_keys, report_loss, row, save, sent, write,
}

const plan = Plan { id: 7, range: Range { start: "b".bytes, end: "m".bytes } }
const budget = Budget { keys: 2, bytes: 20, time: 100ms }

fn saved_source(settings: Settings = Settings {}) -> Source {
  var source = Source.start(plan, budget, settings)
  save(edit source)
  source
}

// Does a scan that stops after these rows, or finds none, and returns its message.
fn Source.scan(edit self, take rows: List<Row>) -> Message {
  expect @next(at(0s)) is :scan(_)
  @scanned(rows, has_more: not rows.is_empty())
  sent(edit self)
}

test "nothing happens until the first record is saved" {
  var source = Source.start(plan, budget)
  expect source.saved() fails :not_asked
  expect source.next(at(0s)) is :save(_)
  expect source.next(at(0s)) == :wait(none)
  source.saved()
  expect source.next(at(0s))
    == :scan(Scan { range: plan.range, max_keys: 1000, max_bytes: 1 << 20 })
}

test "the settings give a scan's limits, and when to send again" {
  var source = saved_source(Settings { batch_keys: 5, batch_bytes: 60, resend_after: 7s })
  expect source.next(at(0s)) == :scan(Scan { range: plan.range, max_keys: 5, max_bytes: 60 })
  source.scanned([], has_more: false)
  message = sent(edit source)
  expect message.plan == plan and source.next(at(0s)) == :wait(at(7s))
  report_loss(edit source, 7s)
  expect Message { ..sent(edit source, 7s), stamp: message.stamp } == message
}

test "each scan's batch replaces the span that it covered" {
  var source = saved_source()
  after_c: Key = ['c', 0]
  expect source.scan([row("c")]).content == :batch(Batch {
    erase: Range { start: "b".bytes, end: after_c },
    changes: [Change { key: "c".bytes, value: row("c").value }],
  })

  expect source.scan([]).content == :batch(Batch { erase: Range { ..plan.range, start: after_c } })
}

test "a scan that runs to the end covers the rest of the range, and what was appended meanwhile" {
  var source = saved_source()
  expect source.next(at(0s)) is :scan(_)
  write(edit source, "d")
  source.scanned([row("c")], has_more: false)

  message = sent(edit source)
  expect message.content is :batch(batch) and batch.erase == plan.range
  acknowledge(edit source, message)
  expect source.next(at(0s)) == :read(["d".bytes])
}

test "an empty scan that has more isn't taken for the end" {
  var source = saved_source()
  expect source.next(at(0s)) is :scan(_)
  expect source.scanned([], has_more: true) fails :wrong_rows
}

test "rows that are out of order, repeated or outside the scan are refused" {
  var source = saved_source()
  expect source.scanned([], has_more: false) fails :not_asked
  _ = source.scan([row("c")])
  expect source.next(at(0s)) is :scan(_)
  keys: List<Str> = each(["e", "d"], ["d", "d"], ["c"], ["d", "m"])
  expect source.scanned(keys.map(row), has_more: each(true, false)) fails :wrong_rows
  expect source.scanned([row("d")], has_more: true) succeeds
}

test "copying waits while the window is full" {
  var source = saved_source(Settings { window: 2 })
  first = source.scan([row("c")])
  _ = source.scan([row("d")])
  expect source.next(at(0s)) == :wait(at(1s))

  source.receive(Ack { move_id: 8, position: first.position }, at(0s))
  expect source.next(at(0s)) is :wait(_)
  acknowledge(edit source, first)
  expect source.next(at(0s)) is :scan(_)
}

test "another move's acknowledgment is ignored, whatever its id and its position" {
  var source = saved_source()
  _ = source.scan([])
  before = copy source
  position = Position { attempt: each(1, 2), number: each(1, 2) }
  source.receive(Ack { move_id: each(6, 8), position }, at(0s))
  expect source == before
}

// Returns a source whose first pass has been acknowledged.
fn scanned_source(settings: Settings = Settings {}) -> Source {
  var source = saved_source(settings)
  acknowledge(edit source, source.scan([]))
  source
}

test "the next pass copies changes and deletions" {
  var source = scanned_source()
  write(edit source, "c")
  write(edit source, "d", 0)
  expect source.remainder() == Amount { keys: 2, bytes: 7 }
  expect source.copied([]) fails :not_asked

  expect source.next(at(0s)) == :read(["d".bytes, "c".bytes])
  expect source.copied([none]) fails :wrong_count
  source.copied([none, "value".bytes])
  expect sent(edit source).content == :batch(Batch {
    changes: [
      Change { key: "d".bytes, value: none },
      Change { key: "c".bytes, value: "value".bytes },
    ],
  })
}

test "a write that ends during a read of its key is copied again, in the next pass" {
  var source = scanned_source()
  write(edit source, "c")
  ticket = begin_write(edit source, "c")
  expect source.next(at(0s)) is :read(_)
  source.end_write(ticket)
  source.copied(["stale".bytes])

  message = sent(edit source)
  expect source.next(at(0s)) is :wait(_)
  acknowledge(edit source, message)
  expect source.next(at(0s)) == :read(["c".bytes])
}

test "a ticket works once, and only where it was given out" {
  var source = Source.start(plan, budget)
  var other = Source.start(Plan { ..plan, id: each(6, 8) }, budget)
  ticket = begin_write(edit source, "c")
  expect source.end_write(begin_write(edit other, "c")) fails :unknown_ticket
  source.end_write(ticket)
  expect source.end_write(ticket) fails :unknown_ticket
}

test "a write outside the range is none of the move's business" {
  var source = scanned_source()
  expect source.begin_write(each("a", "m"), 5, at(0s)) == :outside
  expect source.remainder() == Amount { keys: 0, bytes: 0 }
}

// Whether a freeze follows writes of these sizes, each to a key of one byte.
fn freezes_after(value_sizes: [Size]) -> Bool {
  var source = scanned_source()
  for i, size in value_sizes { write(edit source, ["c", "d", "e"][i], size) }
  _ = source.next(at(0s))
  source.is_frozen()
}

test freezes_after {
  []        => true
  [9, 9]    => true
  [9, 10]   => false
  [0, 0, 0] => false
}

test "a write in progress counts toward the remainder" {
  var source = scanned_source()
  _ = begin_write(edit source, "c", 20)
  expect source.next(at(0s)) == :wait(none) and not source.is_frozen()

  source.set_budget(Budget { ..budget, bytes: 21 })
  _ = source.next(at(0s))
  expect source.is_frozen()
}

test "a write counts at the size that was given, even if it races with a scan" (size: Size) {
  var source = saved_source()
  expect source.next(at(0s)) is :scan(_)
  ticket = begin_write(edit source, "cc", size)
  expect source.remainder() == Amount { keys: 1, bytes: 2 + size }
  source.end_write(ticket)
  source.scanned([], has_more: false)
  expect source.remainder() == Amount { keys: 1, bytes: 2 + size }
}

test "a small write that fails doesn't hide a large value from the budget" {
  var source = scanned_source()
  write(edit source, "c", 5_000_000)
  write(edit source, "c", 0)  // This deletion fails, so the value still has to be copied.
  expect source.next(at(0s)) == :read(["c".bytes]) and not source.is_frozen()
}

test "nor does one that was overwritten by that value, but ends later" {
  var source = scanned_source()
  ticket = begin_write(edit source, "c", 0)
  write(edit source, "c", 5_000_000)
  source.end_write(ticket)
  expect source.next(at(0s)) == :read(["c".bytes]) and not source.is_frozen()
}

test "a large value stops counting once it has been copied" {
  var source = scanned_source()
  write(edit source, "c", 5_000_000)
  acknowledge(edit source, copy_keys(edit source, size: none))
  write(edit source, "c", 1)
  expect source.remainder() == Amount { keys: 1, bytes: 2 }
}

test "a write that changed nothing doesn't have a large value copied during a freeze" {
  var source = scanned_source()
  write(edit source, "c", 5_000_000)
  acknowledge(edit source, copy_keys(edit source, size: none))
  source.end_refused_write(begin_write(edit source, "c", 0))
  expect source.next(at(0s)) is :send(message) and message.content == :batch(Batch {})
  expect source.is_frozen()
}

test "a refused write ends once, and doesn't hide another write to its key" {
  var source = scanned_source()
  ticket = begin_write(edit source, "c", 9)
  write(edit source, "c", 5)
  source.end_refused_write(ticket)
  expect source.remainder() == Amount { keys: 1, bytes: 6 }
  expect source.end_refused_write(ticket) fails :unknown_ticket
  expect source.end_write(ticket) fails :unknown_ticket
}

test "no freeze begins while a batch is on its way" {
  var source = saved_source()
  _ = source.scan([])
  expect source.next(at(0s)) is :wait(_) and not source.is_frozen()
}

test "a freeze holds writes until its time is up" {
  var source = scanned_source()
  write(edit source, "c")
  _ = copy_keys(edit source, size: none)
  expect source.next(at(0s)) == :wait(at(100ms))
  expect source.begin_write("d", 1, at(99ms)) == :hold
  expect source.begin_write("d", 1, at(100ms)) is :serve(_)
}

test "a new budget doesn't affect a freeze that has begun" {
  var source = scanned_source()
  write(edit source, "c")
  _ = copy_keys(edit source, size: none)
  source.set_budget(Budget { keys: 0, bytes: 0, time: each(1ms, 1h) })
  expect source.begin_write("d", 1, at(99ms)) == :hold
  expect source.begin_write("d", 1, at(100ms)) is :serve(_)
}

test "writers get a rest after a freeze that was given up" {
  var source = scanned_source()
  write(edit source, "c")
  acknowledge(edit source, copy_keys(edit source, size: none))
  expect source.next(at(150ms)) == :wait(at(250ms)) and not source.is_frozen()
  source.set_budget(Budget { ..budget, keys: 9 })
  expect source.next(at(249ms)) == :wait(at(250ms)) and not source.is_frozen()
  _ = source.next(at(250ms))
  expect source.is_frozen()
}

// Returns a source whose freeze began at the start, and has nothing left to copy.
fn frozen_source(settings: Settings = Settings {}) -> Source {
  var source = scanned_source(settings)
  acknowledge(edit source, sent(edit source))
  source
}

test "allowing more time during a freeze doesn't put off the next one" {
  var source = frozen_source()
  source.set_budget(Budget { ..budget, time: 1h })
  expect source.next(at(100ms)) == :wait(at(200ms))
}

test "a freeze that runs out of time isn't held against a newer budget" {
  var source = frozen_source(Settings { patience: 1 })
  source.set_budget(Budget { ..budget, time: 1h })
  _ = source.next(at(100ms))
  expect source.trend() == :converging
}

test "it's all the same whether a budget is set during a freeze or just after it" (next: Budget) {
  var during = frozen_source(Settings { patience: each(1, 2) })
  var after = copy during
  now = each(100ms, 150ms, 1h)

  during.set_budget(next)
  expect during.begin_write("c", 1, at(now)) == after.begin_write("c", 1, at(now))
  after.set_budget(next)
  expect during == after
}

// Returns a source that has just asked for its handover to be saved.
fn handing_over_source() -> Source {
  var source = frozen_source()
  expect source.next(at(0s)) is :save(record) and record.stage is :handing_over
  source
}

test "the handover is saved before it's sent, and requests are held until it's confirmed" {
  var source = handing_over_source()
  expect source.next(at(0s)) == :wait(none)
  source.saved()
  message = sent(edit source)
  expect message.content is :hand_over and sent(edit source, 1s) == message
  expect source.route_read("c") == :hold and source.begin_write("c", 1, at(1h)) == :hold

  acknowledge(edit source, message)
  expect source.route_read("c") == :redirect and source.begin_write("c", 1, at(0s)) == :redirect
  expect source.route_read("a") == :outside
  expect source.next(at(0s)) is :save(record) and record.stage is :moved
  source.saved()
  expect source.next(at(0s)) == :done
}

test "only the handover's own acknowledgment confirms it" {
  var source = handing_over_source()
  source.saved()
  position = sent(edit source).position
  behind = Ack { move_id: plan.id, position: Position { ..position, number: position.number - 1 } }
  ahead = Ack { move_id: plan.id, position: Position { ..position, number: position.number + 1 } }
  source.receive(behind, at(0s))
  expect source.receive(ahead, at(0s)) fails :never_sent
  expect source.stage() == :handing_over
}

test "the handover waits for a write that began before the freeze, and copies it" {
  var source = scanned_source()
  ticket = begin_write(edit source, "c")
  acknowledge(edit source, sent(edit source))
  expect source.next(at(0s)) == :wait(at(100ms))
  expect source.is_frozen() and source.route_read("c") == :serve

  source.end_write(ticket)
  message = copy_keys(edit source, size: none)
  expect source.next(at(0s)) is :wait(_) and source.stage() == :copying
  acknowledge(edit source, message)
  expect source.next(at(0s)) is :save(_) and source.stage() == :handing_over
}

test "the range isn't handed to a destination that's silent during the freeze" {
  var source = scanned_source()
  expect sent(edit source).content == :batch(Batch {}) and source.is_frozen()
  expect source.next(at(100ms)) is :wait(_)
  expect source.stage() == :copying and not source.is_frozen()
}

test "an abort ends a freeze at once, and is saved before it's sent" {
  var source = scanned_source()
  empty_batch = sent(edit source)
  source.abort()
  write(edit source, "c")
  expect source.remainder() == Amount { keys: 0, bytes: 0 }
  acknowledge(edit source, empty_batch)

  expect source.next(at(0s)) is :save(record) and record.stage is :aborting
  source.saved()
  message = sent(edit source)
  expect message.content is :abort
  source.abort()
  acknowledge(edit source, message)
  expect source.next(at(0s)) is :save(last) and last.stage is :aborted
  source.saved()
  expect source.next(at(0s)) == :done and source.route_read("c") == :serve
}

test "an abort waits for the job that's out, and throws its result away" {
  var source = saved_source()
  expect source.next(at(0s)) is :scan(_)
  source.abort()
  expect source.next(at(0s)) == :wait(none)
  source.scanned([row("c")], has_more: true)
  save(edit source)
  expect sent(edit source).content is :abort
}

test "a save that began before an abort doesn't count as saving it" {
  var source = Source.start(plan, budget)
  expect source.next(at(0s)) is :save(_)
  source.abort()
  source.saved()
  expect source.next(at(0s)) is :save(record) and record.stage is :aborting
}

test "abort is refused as soon as the handover might be on disk" {
  var source = handing_over_source()
  expect source.abort() fails :ownership_passed
  source.saved()
  acknowledge(edit source, sent(edit source))
  expect source.abort() fails :ownership_passed
}

// Returns the source that a crash and a restart would leave, once it has saved its record again.
fn Source.restarted(self) -> Source {
  record = bytes.try_decode<SourceRecord>(bytes.encode(@record)) else panic("it was just encoded")
  var source = Source.recover(record, budget, @settings)
  save(edit source)
  source
}

test "a crash during a freeze thaws the range, and starts a new attempt" {
  var before = scanned_source()
  empty_batch = sent(edit before)
  var source = before.restarted()
  write(edit source, "c")

  message = source.scan([])
  expect message.position == Position { attempt: 2, number: 1 }
  expect message.content == :batch(Batch { erase: plan.range })
  acknowledge(edit source, empty_batch)
  expect source.next(at(0s)) is :wait(_) and not source.is_frozen()
}

test "a ticket from the attempt before a crash doesn't end a newer write" {
  var before = saved_source()
  stale = begin_write(edit before, "c")
  var source = before.restarted()
  _ = begin_write(edit source, "d")
  expect source.end_write(stale) fails :unknown_ticket
}

test "a crash after the handover is saved never gives the range back" {
  var before = handing_over_source()
  var source = before.restarted()
  expect source.begin_write("c", 1, at(0s)) == :hold
  expect source.abort() fails :ownership_passed

  before.saved()
  message = sent(edit source)
  expect message == sent(edit before)
  acknowledge(edit source, message)
  source = source.restarted()
  expect source.route_read("c") == :redirect and source.next(at(0s)) == :done
}

test "an abort carries on after a crash" {
  var source = scanned_source()
  source.abort()
  source = source.restarted()
  expect source.route_read("c") == :serve and sent(edit source).content is :abort
}

test "passes that leave as much as they copy are stalled, until the budget allows for it" {
  var source = scanned_source()
  for _ in 0..4 {
    expect source.trend() == :unknown
    for key in ["c", "d", "e"] { write(edit source, key) }
    acknowledge(edit source, copy_keys(edit source, size: none))
  }

  expect source.trend() == :stalled
  source.set_budget(Budget { ..budget, keys: 3 })
  expect source.trend() == :converging
}

test "waiting doesn't count as passes" {
  var source = scanned_source()
  _ = begin_write(edit source, "c", 99)
  for _ in 0..9 { expect source.next(at(0s)) == :wait(none) }
  expect source.trend() == :unknown
}

test "freezes that keep running out of time are reported" {
  patience = each(1, 3, 5)
  var source = scanned_source(Settings { patience }), now = 0s
  for _ in 0..patience {
    empty_batch = sent(edit source, now)
    expect source.trend() == :converging
    expect source.next(at(now + 100ms)) is :wait(_)
    now += 200ms
    acknowledge(edit source, empty_batch, now)
  }

  expect source.trend() == :freezes_expire
  source.set_budget(budget)
  expect source.trend() == :freezes_expire
  source.set_budget(Budget { ..budget, time: 1s })
  expect source.trend() == :converging
}

// Does a scan that finds this many new rows, and has its batch acknowledged.
fn Source.scan_rows(edit self, count: Size, has_more: Bool = true) {
  prefix = "c{@outbox.last.number.zero_pad(4)}"
  expect @next(at(0s)) is :scan(_)
  @scanned(List.filled_by(count, i => row("{prefix}{i.zero_pad(4)}")), has_more)
  acknowledge(edit self, sent(edit self))
}

// Does four scans of 100 rows, in a range that's said to hold 100 keys.
fn Source.outrun(edit self) {
  for _ in 0..4 {
    expect @trend() == :unknown
    @scan_rows(100)
  }

  expect @trend() == :stalled
}

test "a first pass that has scanned far more rows than expected is stalled, until it ends" {
  var source = saved_source(Settings { expected_keys: 100 })
  source.outrun()
  source.scan_rows(100, has_more: false)
  expect source.trend() == :unknown
}

test "the count of rows starts over after a crash" {
  var source = saved_source(Settings { expected_keys: 100 })
  source.outrun()
  source = source.restarted()
  source.outrun()
}

test "the first pass isn't judged without an expected number of keys, or with a vast one" {
  vast = Settings { expected_keys: 1 << 56, patience: Int.max_value() }
  var source = saved_source(each(Settings {}, vast))
  for _ in 0..1000 { source.scan_rows(100) }
  expect source.trend() == :unknown
}

type Few = Int where 0 <= it <= 12
type Patience = Int where 1 <= it <= 4
type Event = scan(Few) | last_scan(Few) | refused_scan | write | crash | abort

// Returns whether that was possible.
fn Source.undergo(edit self, event: Event) -> Bool {
  if @stage() is not :copying or @tracker.unscanned is none { return false }
  match event {
    :scan(rows) => if rows == 0 { return false } else { @scan_rows(rows) }
    :last_scan(rows) => @scan_rows(rows, has_more: false)
    :refused_scan => expect @scanned([row("c")], has_more: true) fails :not_asked
    :write => write(edit self, "b")
    :crash => self = @restarted()
    :abort => @abort()
  }

  true
}

test "the expected number of keys decides when a first pass is stalled, and nothing else" (
  expected_keys: Few,
  patience: Patience,
  events: List<Event>,
) {
  var told = saved_source(Settings { patience, expected_keys })
  var untold = saved_source(Settings { patience })
  var rows = 0
  for event in events {
    if not told.undergo(event) { continue }
    expect untold.undergo(event)
    rows = match event {
      :scan(count) => rows + count
      :last_scan(_) | :crash | :abort => 0
      :refused_scan | :write => rows
    }

    expect untold.trend() == :unknown
    expect told.trend() == if rows > patience * expected_keys { :stalled } else { :unknown }
    expect Source { ..told, settings: untold.settings } == untold
  }
}
