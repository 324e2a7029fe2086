import ./keys { Range }

// The proofs would say little if the World's own conditions kept it from ever getting that far.
test "a World can get through a deletion and a handover" {
  now = MonotonicTime.distant_past()
  plan = Plan { id: 1, range: Range { start: [] } }
  budget = Budget { keys: 1, bytes: 1, time: 1s }
  var world = World(plan, [5], ("old".bytes, "stale".bytes), budget, Settings {})
    else panic("the key is in the range")

  for round in 0..20 {
    if round == 3 {
      expect world.destination_value == "old".bytes
      :serve(ticket) = world.begin_write([5], 0, now) else panic("the write wasn't served")
      world.write_at_source(ticket, none)
      world.end_write(ticket)
    }

    world.ask_source(now)
    world.write_source_disk()
    world.report_save()
    world.look_at_key()
    world.report_scan(if round == 1 { [Row { key: [5], value: "old".bytes }] } else { [] })
    world.report_read([none])
    world.deliver_message(world.messages.size - 1)
    world.apply()
    world.write_destination_disk()
    world.report_stored()
    world.deliver_ack(world.acks.size - 1, now)
  }

  expect world.source.stage() == :moved and world.destination_value is none
}
