import ./keys { Range }
import ./protocol { Plan, Position }

const start = MonotonicTime.distant_past()

// The proofs would say little if a Ledger never got a limit, or if its bounds were far from tight.
test "a Ledger's writers can use all that its claims allow" {
  plan = Plan { id: 1, range: Range { start: [] } }
  var ledger = Ledger(Source.start(plan, Budget { keys: 1, bytes: 1, time: 1s }), start)
  ledger.set_throttle(Throttle { share: 1, floor: 1000, starts: :at_once })
  ledger.ask_source()
  ledger.report_save()
  ledger.ask_source()
  ledger.report_scan([Row { key: [1], value: [] }], has_more: true)
  ledger.pass_time(start + 1s)
  ledger.deliver_ack(Ack { move_id: 1, position: Position { attempt: 1, number: 1 } })

  for size in [99, 499] { expect ledger.begin_write([5], size) is :serve(_) }
  ledger.pass_time(start + 1.5s - 1us)
  expect ledger.begin_write([5], 0) == :hold
  ledger.pass_time(start + 1.5s)
  expect ledger.begin_write([5], 6) is :serve(_)
  expect ledger.accounts.spent == ledger.accounts.allowed + ledger.accounts.full + 7_000_000
}
