import ./keys { Range }
import ./protocol { Position }

const start = MonotonicTime.distant_past()

// The proofs would say little if a Watch found every batch overdue, or never got one sent.
test "a Watch finds a batch overdue only once its time is up" {
  plan = Plan { id: 1, range: Range { start: [] } }
  budget = Budget { keys: 1, bytes: 1, time: 1s }
  var watch = Watch(plan, none, budget, Settings { max_silence: 10s }, start)
  _ = watch.ask_source()
  watch.report_save()
  _ = watch.ask_source()
  watch.report_scan([Row { key: [1], value: [] }], has_more: true)
  expect watch.ask_source() is :send(_)
  watch.pass_time(start + 10s - 1us)
  watch.begin_write([5], 0)
  expect not watch.was_overdue

  is_answered = each(false, true)
  ack = Ack { move_id: 1, position: Position { attempt: 1, number: 1 } }
  if is_answered { watch.deliver_ack(ack) }
  watch.pass_time(start + 10s)
  _ = watch.ask_source()
  expect watch.was_overdue != is_answered and watch.source.has_called_off() != is_answered
}
