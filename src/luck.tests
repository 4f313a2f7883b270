import ./plan { parse }

fn long_trip() -> Plan {
  parse("school A\nstick s 1MB\nday 1 trip s" + " A".repeat(200))
}

fn with_luck(chance: Percent, seed: Int) -> Plan {
  var plan = long_trip()
  add_mishaps(edit plan, chance, seed)
  plan
}

test "no chance adds nothing, and a certainty adds a mishap for each stop" (seed: Int) {
  expect with_luck(0, seed) == long_trip()

  plan = with_luck(100, seed)
  expect plan.cuts.size + plan.sticks[0].mishaps.size == 200
}

test "the seed decides, and every kind happens" {
  plan = with_luck(50, 1)
  expect plan == with_luck(50, 1) and plan != with_luck(50, 2)

  kinds = plan.sticks[0].mishaps.map(mishap => mishap.kind)
  expect kinds.has(:lost) and kinds.has(:read_twice) and kinds.has(:delayed(7))
  expect plan.cuts.size > 0
}

test "a random mishap falls on a planned stop, within its limits" (seed: Int) {
  var plan = parse("school A\nschool B\nstick s 1MB\nday 5 trip s" + " A B".repeat(100))
  add_mishaps(edit plan, 100, seed)
  mishaps = plan.sticks[0].mishaps
  days = mishaps.map(mishap => mishap.day) + plan.cuts.map(cut => cut.day)
  expect days.sorted() == List.filled_by(200, at => 5 + at)
  expect plan.cuts.all(cut => cut.school == (cut.day - 5) % 2 and cut.writes <= 12)
  expect not mishaps.any(mishap => mishap.kind is :delayed(delay) and delay > 7)
}
