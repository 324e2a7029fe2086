import ./keys { Range }

const now = MonotonicTime.distant_past()

fn new_world() -> World {
  plan = Plan { id: 1, range: Range { start: [] } }
  budget = Budget { keys: 1, bytes: 1, time: 1s }
  World(plan, [5], ("old".bytes, "stale".bytes), budget, Settings {})
    else panic("the key is in the range")
}

// Takes one step at the source, and does all that follows from it.
fn World.play(edit self, round: Int) {
  _ = @ask_source(now)
  @write_source_disk()
  @report_save()
  @look_at_key()
  rows: List<Row> = if round == 1 { [Row { key: [5], value: "old".bytes }] } else { [] }
  @report_scan(rows, has_more: round == 1)
  @report_read([none])
  @deliver_message(@messages.size - 1)
  @apply()
  @write_destination_disk()
  @report_stored()
  @deliver_ack(@acks.size - 1, now)
}

// The proofs would say little if the World's own conditions kept it from ever getting that far.
test "a World can get through a deletion and a handover" {
  var world = new_world()
  for round in 0..20 {
    if round == 3 {
      expect world.destination_value == "old".bytes
      :serve(ticket) = world.begin_write([5], 0, now) else panic("the write wasn't served")
      world.write_at_source(ticket, none)
      world.end_write(ticket)
    }

    world.play(round)
  }

  expect world.source.stage() == :moved and world.destination_value is none
}

test "a World can get through an abort, with a crash of each side" {
  var world = new_world()
  for round in 0..3 { world.play(round) }
  expect world.destination_value == "old".bytes

  world.abort()
  world.play(3)
  world.crash_source(world.budget, Settings {})
  world.crash_destination()
  for round in 4..9 { world.play(round) }
  expect world.ask_source(now) == :done and world.source.stage() == :aborted
  expect world.source_value == "old".bytes and world.destination_value is none
}
