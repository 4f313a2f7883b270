import ./plan { parse }

fn long_trip() -> Plan {
  parse("school A\nstick s 1MB\nday 1 trip s" + " A".repeat(200))
}

fn with_luck(chance: Percent, seed: Int) -> Plan {
  var plan = long_trip()
  add_mishaps(edit plan, chance, seed)
  plan
}

test "no chance adds nothing, and a certainty adds a mishap for each stop" (seed: Int) {
  expect with_luck(0, seed) == long_trip()

  plan = with_luck(100, seed)
  expect plan.cuts.size + plan.sticks[0].mishaps.size == 200
}

test "the seed decides, and every kind happens" {
  plan = with_luck(50, 1)
  expect plan == with_luck(50, 1) and plan != with_luck(50, 2)

  kinds = plan.sticks[0].mishaps.map(mishap => mishap.kind)
  expect kinds.has(:lost) and kinds.has(:read_twice) and kinds.has(:delayed(7))
  expect plan.cuts.size > 0
}
