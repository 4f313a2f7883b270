import ./model_timetable { day_by_day }
import ./plan { parse }
import ./sketches { Sketch }

// Describes each event in a few words, with schools A, B and C as 0, 1 and 2.
fn timetable(actions: [Str]) -> List<Text> {
  input = "school A\nschool B\nschool C\nstick s 1MB\n" + actions.join("\n")
  events(parse(input)).map(event => match event.kind {
    :cut(_) => "{event.day} cut"
    :delay(_, _) => "{event.day} delay"
    :loss(_, missed) => "{event.day} loss {missed}"
    :edit_lesson(_) => "{event.day} edit"
    :visit(visit) => "{event.day} at {visit.school} for {visit.remaining([])}"
      + if visit.is_read_twice { " twice" } else { "" }
  })
}

test "a trip makes a stop a day, and its last loads for the next trip" {
  expect timetable(["day 9 trip s A C", "day 1 trip s A B A C"]) == [
    "1 at 0 for [1, 2]", "2 at 1 for [0, 2]", "3 at 0 for [2]", "4 at 2 for [0]", "9 at 0 for [2]",
    "10 at 2 for []",
  ]
}

test "a next trip that stays at this school doesn't hide the one after it" {
  expect timetable(["day 1 trip s A", "day 2 trip s A", "day 3 trip s B", "day 4 trip s C"])
    == ["1 at 0 for [1]", "2 at 0 for [1]", "3 at 1 for [2]", "4 at 2 for []"]
}

test "a stick is parked when its next stop is at the same school" {
  plan = parse(
    "school A\nschool B\nstick s 1MB\nday 1 trip s A A B A\nday 9 trip s A B\nday 20 trip s A"
  )
  expect events(plan).map(event => event.kind is :visit(visit) and visit.departure is :parked)
    == [true, false, false, true, false, false, false]
}

test "a stick is out and back until it next comes to the school on the same trip" {
  plan =
    parse("school A\nschool B\nschool C\nstick s 1MB\nday 1 trip s A B A C B A\nday 9 trip s C A")
  expect events(plan)
      .filter_map(event => if event.kind is :visit(visit) { visit.departure } else { none })
    == [
      :out_and_back([1]),
      :out_and_back([0, 2]),
      :out_and_back([2, 1]),
      :onward,
      :onward,
      :onward,
      :onward,
      :onward,
    ]
}

test "a delay holds up the rest of the trip, and the next if it has to" {
  expect timetable(["day 1 trip s A B", "day 4 trip s C", "day 2 delay s 5"])
    == ["1 at 0 for [1]", "2 delay", "7 at 1 for [2]", "8 at 2 for []"]
}

test "a loss ends the trip, and a replacement makes the next" {
  expect timetable(["day 1 trip s A B C", "day 2 delay s 50", "day 3 lose s", "day 6 trip s C"])
    == ["1 at 0 for [1, 2]", "2 delay", "3 loss [1, 2]", "6 at 2 for []"]
}

test "a loss between trips or after them misses no stop" {
  expect timetable(["day 1 lose s", "day 1 trip s A", "day 5 lose s"])
    == ["1 loss []", "1 at 0 for []", "5 loss []"]
}

test "only the next stop reads twice" {
  expect timetable(["day 1 reread s", "day 3 trip s A B"])
    == ["3 at 0 for [1] twice", "4 at 1 for []"]
}

test "a day's cuts come before its edits, and those before its stops" {
  expect timetable(["day 1 trip s A", "day 1 edit A maps 1B", "day 1 cut A"])
    == ["1 cut", "1 edit", "1 at 0 for []"]
}

test "the timetable agrees with going through a drawn plan day by day" (sketch: Sketch) {
  plan = sketch.plan()
  expect events(plan) == day_by_day(plan)
}

test "a stick makes at most one stop a day, and each planned stop is made or said to be missed" (
  sketch: Sketch,
) {
  plan = sketch.plan()
  all = events(plan)
  for id, stick in plan.sticks {
    var stops = List<SchoolId>(), days = Set<Int>()
    for event in all {
      if event.kind is :loss(lost, missed) and lost == id { stops.extend(missed) }
      if event.kind is :visit(visit) and visit.stick == id {
        stops.push(visit.school)
        expect days.add(event.day)
      }
    }

    expect stops == stick.trips.sorted_by(trip => trip.day).flat_map(trip => trip.stops)
  }
}
