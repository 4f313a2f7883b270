// How lessons and receipts that are needed equally take turns, and how their ties are broken.
import server/scenarios
import ../main { expect_as_modeled, expect_output, loaded_on, weekly_trips, with_tool }
import ../sketches { Silence }

// Only one of these fits, and Lira never answers. Days 1 and 3 load maps and then verbs.
const two_lessons = """
  day 1 edit Gulu maps 600B
  day 1 edit Gulu verbs 600B
  day 1 trip red Gulu Lira Gulu
  day 2 cut Lira
  day 9 cut Lira

  """

// --- Worked examples ---

test "lessons take turns when no receipt comes back" with scenarios {
  plan = """
    school Gulu
    school Lira
    stick red 1MB
    day 1 edit Gulu atlas 900KB
    day 1 edit Gulu choir 900KB
    day 1 edit Gulu soil 900KB
    day 2 lose red
    day 10 lose red
    day 17 lose red
    day 24 lose red
    day 1 trip red Gulu Lira
    day 8 trip red Gulu Lira
    day 15 trip red Gulu Lira
    day 22 trip red Gulu Lira
    """
  expected = """
    How far each change has spread, and how many receipts for it its author has
      change  lesson   size  day  held by  receipts  spread
      Gulu#1  atlas   900KB    1   2 of 2    0 of 1  everywhere by day 23
      Gulu#2  choir   900KB    1   2 of 2    0 of 1  everywhere by day 9
      Gulu#3  soil    900KB    1   2 of 2    0 of 1  everywhere by day 16

    Which versions the schools show
      atlas  Gulu#1  everywhere
      choir  Gulu#2  everywhere
      soil   Gulu#3  everywhere

    """
  expect_output(plan, "--summary", expected)
}

test "a large lesson goes out again when a receipt shows that it was lost" with scenarios {
  plan = """
    school Gulu
    school Lira
    stick red 1MB
    day 1 edit Gulu atlas 900KB
    day 2 lose red
    day 1 trip red Gulu Lira
    day 8 edit Gulu quiz1 200KB
    day 8 trip red Gulu Lira
    day 15 edit Gulu quiz2 200KB
    day 15 trip red Gulu Lira
    day 22 edit Gulu quiz3 200KB
    day 22 trip red Gulu Lira
    day 29 edit Gulu quiz4 200KB
    day 29 trip red Gulu Lira
    """
  expected = """
    How far each change has spread, and how many receipts for it its author has
      change  lesson   size  day  held by  receipts  spread
      Gulu#1  atlas   900KB    1   2 of 2    1 of 1  everywhere by day 16
      Gulu#2  quiz1   200KB    8   2 of 2    1 of 1  everywhere by day 9
      Gulu#3  quiz2   200KB   15   2 of 2    1 of 1  everywhere by day 23
      Gulu#4  quiz3   200KB   22   2 of 2    1 of 1  everywhere by day 23
      Gulu#5  quiz4   200KB   29   2 of 2    0 of 1  everywhere by day 30

    Which versions the schools show
      atlas  Gulu#1  everywhere
      quiz1  Gulu#2  everywhere
      quiz2  Gulu#3  everywhere
      quiz3  Gulu#4  everywhere
      quiz4  Gulu#5  everywhere

    """
  expect_output(plan, "--summary", expected)
}

test "a large lesson goes out again when a receipt shows that its stop had no power"
    with scenarios {
  plan = """
    school Gulu
    school Lira
    stick red 1MB
    day 1 edit Gulu atlas 900KB
    day 2 cut Lira
    day 1 trip red Gulu Lira Gulu
    day 8 edit Gulu quiz1 200KB
    day 8 trip red Gulu Lira Gulu
    day 15 edit Gulu quiz2 200KB
    day 15 trip red Gulu Lira Gulu
    day 22 edit Gulu quiz3 200KB
    day 22 trip red Gulu Lira Gulu
    day 29 edit Gulu quiz4 200KB
    day 29 trip red Gulu Lira Gulu
    """
  expected = """
    How far each change has spread, and how many receipts for it its author has
      change  lesson   size  day  held by  receipts  spread
      Gulu#1  atlas   900KB    1   2 of 2    1 of 1  everywhere by day 16
      Gulu#2  quiz1   200KB    8   2 of 2    1 of 1  everywhere by day 9
      Gulu#3  quiz2   200KB   15   2 of 2    1 of 1  everywhere by day 23
      Gulu#4  quiz3   200KB   22   2 of 2    1 of 1  everywhere by day 23
      Gulu#5  quiz4   200KB   29   2 of 2    1 of 1  everywhere by day 30

    Which versions the schools show
      atlas  Gulu#1  everywhere
      quiz1  Gulu#2  everywhere
      quiz2  Gulu#3  everywhere
      quiz3  Gulu#4  everywhere
      quiz4  Gulu#5  everywhere

    """
  expect_output(plan, "--summary", expected)
}

test "a large lesson that's loaded at the end of one trip goes out on the next" with scenarios {
  plan = """
    school Gulu
    school Lira
    stick red 1MB
    day 2 edit Gulu atlas 900KB
    day 1 trip red Gulu Lira Gulu
    day 8 edit Gulu quiz1 200KB
    day 8 trip red Gulu Lira Gulu
    day 15 edit Gulu quiz2 200KB
    day 15 trip red Gulu Lira Gulu
    day 22 edit Gulu quiz3 200KB
    day 22 trip red Gulu Lira Gulu
    day 29 edit Gulu quiz4 200KB
    day 29 trip red Gulu Lira Gulu
    """
  expected = """
    How far each change has spread, and how many receipts for it its author has
      change  lesson   size  day  held by  receipts  spread
      Gulu#1  atlas   900KB    2   2 of 2    1 of 1  everywhere by day 9
      Gulu#2  quiz1   200KB    8   2 of 2    1 of 1  everywhere by day 16
      Gulu#3  quiz2   200KB   15   2 of 2    1 of 1  everywhere by day 16
      Gulu#4  quiz3   200KB   22   2 of 2    1 of 1  everywhere by day 23
      Gulu#5  quiz4   200KB   29   2 of 2    1 of 1  everywhere by day 30

    Which versions the schools show
      atlas  Gulu#1  everywhere
      quiz1  Gulu#2  everywhere
      quiz2  Gulu#3  everywhere
      quiz3  Gulu#4  everywhere
      quiz4  Gulu#5  everywhere

    """
  expect_output(plan, "--summary", expected)
}

test "a load that's done over is printed, and costs its lesson no turn" with scenarios {
  plan = """
    school Gulu
    school Lira
    stick red 1MB
    day 2 edit Gulu atlas 900KB
    day 1 trip red Gulu Lira Gulu
    day 8 edit Gulu quiz1 200KB
    day 8 trip red Gulu Lira Gulu
    """
  expected = """
    Day 1: red is at Gulu, bound for Lira
      read: nothing new
      load: 8 of 1,000,000 bytes
        receipts: Gulu
    Day 2: Gulu edits atlas, as Gulu#1 (900KB)
    Day 2: red is at Lira, bound for Gulu
      read: receipts from Gulu
      load: 16 of 1,000,000 bytes
        receipts: Gulu, Lira
    Day 3: red is at Gulu, bound for Lira
      read: receipts from Lira
      load: 900,028 of 1,000,000 bytes
        Gulu#1  atlas  900KB  lacked by Lira
        receipts: Gulu, Lira
    Day 8: Gulu edits quiz1, as Gulu#2 (200KB)
    Day 8: red is at Gulu, bound for Lira
      read: nothing new
      load: 900,028 of 1,000,000 bytes
        Gulu#1  atlas  900KB  lacked by Lira
        receipts: Gulu, Lira
      no room for: Gulu#2
    Day 9: red is at Lira, bound for Gulu
      read: Gulu#1; receipts from Gulu
      load: 900,040 of 1,000,000 bytes
        spare: Gulu#1
        receipts: Gulu, Lira
    Day 10: red is at Gulu, with no stops to come
      read: receipts from Lira
      load: 900,040 of 1,000,000 bytes
        spare: Gulu#1
        receipts: Gulu, Lira

    How far each change has spread, and how many receipts for it its author has
      change  lesson   size  day  held by  receipts  spread
      Gulu#1  atlas   900KB    2   2 of 2    1 of 1  everywhere by day 9
      Gulu#2  quiz1   200KB    8   1 of 2    0 of 1  not at Lira

    Which versions the schools show
      atlas  Gulu#1  everywhere
      quiz1  Gulu#2  at Gulu
      quiz1  none    at Lira

    """
  expect_output(plan, "", expected)
}

test "a parked load is a turn only if the stick leaves with it, or is lost" with scenarios {
  (actions, day, lesson) = each(
    ("day 8 trip red Gulu Lira", 8, "verbs"),
    ("day 6 trip red Gulu Gulu Gulu Lira", 8, "verbs"),
    ("day 6 trip red Gulu Gulu Gulu Lira\nday 7 cut Gulu", 8, "verbs"),
    ("day 8 trip red Gulu Lira\nday 3 cut Gulu", 8, "verbs"),
    ("day 8 trip red Gulu Lira\nday 5 lose red", 8, "maps"),
    ("day 8 trip red Gulu Lira Gulu Lira\nday 8 cut Gulu", 10, "maps"),
    ("day 8 trip red Gulu Lira\nstick blue 1KB\nday 5 trip blue Gulu Lira", 5, "verbs"),
  )
  with_tool(() => {
    expect loaded_on(day, two_lessons + actions).contains(lesson)
  })
}

test "a receipt starts over the turn of a parked load that left" with scenarios {
  actions = """
    day 1 edit Gulu maps 600B
    day 1 edit Gulu verbs 600B
    day 1 trip red Gulu
    day 2 cut Gulu
    day 2 trip red Gulu Lira Gulu Lira
    day 3 cut Lira
    stick blue 1KB
    day 2 trip blue Lira Gulu
    """
  with_tool(() => { expect loaded_on(4, actions).contains("maps") })
}

test "a load on the way out doesn't use up a turn for the way home" with scenarios {
  plan = """
    school Gulu
    school Lira
    school Soroti
    stick red 1MB
    day 1 edit Lira atlas 900KB
    day 1 edit Lira quiz1 200KB
    day 1 trip red Gulu Lira Soroti Lira Gulu
    day 8 edit Lira quiz2 200KB
    day 8 trip red Gulu Lira Soroti Lira Gulu
    day 15 edit Lira quiz3 200KB
    day 15 trip red Gulu Lira Soroti Lira Gulu
    """
  expected = """
    How far each change has spread, and how many receipts for it its author has
      change  lesson   size  day  held by  receipts  spread
      Lira#1  atlas   900KB    1   3 of 3    2 of 2  everywhere by day 5
      Lira#2  quiz1   200KB    1   3 of 3    2 of 2  everywhere by day 12
      Lira#3  quiz2   200KB    8   3 of 3    2 of 2  everywhere by day 12
      Lira#4  quiz3   200KB   15   3 of 3    1 of 2  everywhere by day 19

    Which versions the schools show
      atlas  Lira#1  everywhere
      quiz1  Lira#2  everywhere
      quiz2  Lira#3  everywhere
      quiz3  Lira#4  everywhere

    """
  expect_output(plan, "--summary", expected)
}

test "after nine loads each, two lessons take long turns" with scenarios {
  var plan: Text = """
    school Gulu
    school Lira
    stick red 1MB
    day 1 trip red Lira Gulu
    day 3 edit Gulu atlas 900KB
    day 3 edit Gulu choir 900KB

    """
  plan += weekly_trips(lost: 19, arriving: 7)
  expected = """
    How far each change has spread, and how many receipts for it its author has
      change  lesson   size  day  held by  receipts  spread
      Gulu#1  atlas   900KB    3   2 of 2    0 of 1  everywhere by day 142
      Gulu#2  choir   900KB    3   2 of 2    0 of 1  everywhere by day 184

    Which versions the schools show
      atlas  Gulu#1  everywhere
      choir  Gulu#2  everywhere

    """
  expect_output(plan, "--summary", expected)
}

test "a lesson that fills the stick takes turns with receipts" with scenarios {
  plan = """
    school Gulu
    school Lira
    stick red 1MB
    day 1 edit Gulu atlas 1MB
    day 1 trip red Gulu Lira
    day 2 lose red
    day 3 trip red Gulu Lira
    day 5 lose red
    day 6 trip red Gulu Lira Gulu
    """
  expected = """
    Day 1: Gulu edits atlas, as Gulu#1 (1MB)
    Day 1: red is at Gulu, bound for Lira
      read: nothing new
      load: 1,000,000 of 1,000,000 bytes
        Gulu#1  atlas  1MB  no word from Lira
    Day 2: red is lost, and misses Lira
    Day 3: red is at Gulu, bound for Lira
      read: nothing new
      load: 20 of 1,000,000 bytes
        receipts: Gulu
      no room for: Gulu#1
    Day 4: red is at Lira, bound for Gulu
      read: receipts from Gulu
      load: 28 of 1,000,000 bytes
        receipts: Gulu, Lira
    Day 5: red is lost
    Day 6: red is at Gulu, bound for Lira
      read: nothing new
      load: 1,000,000 of 1,000,000 bytes
        Gulu#1  atlas  1MB  no word from Lira
    Day 7: red is at Lira, bound for Gulu
      read: Gulu#1
      load: 40 of 1,000,000 bytes
        receipts: Gulu, Lira
      gave way: Gulu#1
    Day 8: red is at Gulu, with no stops to come
      read: receipts from Lira
      load: 40 of 1,000,000 bytes
        receipts: Gulu, Lira

    How far each change has spread, and how many receipts for it its author has
      change  lesson  size  day  held by  receipts  spread
      Gulu#1  atlas    1MB    1   2 of 2    1 of 1  everywhere by day 7

    Which versions the schools show
      atlas  Gulu#1  everywhere

    """
  expect_output(plan, "", expected)
}

test "a load that's done over doesn't cost a receipt its place" with scenarios {
  var actions = "stick tiny 8B\n"
  for day in [1, 8, 15] { actions += "day {day} trip tiny Gulu Lira Gulu\n" }
  with_tool(() => {
    expect [1, 8, 15].map(day => loaded_on(day, actions, "receipts: "))[..]
      == ["Gulu", "Lira", "Gulu"]
  })
}

test "a lesson that the next stop lacks goes before one that was saved first" with scenarios {
  plan = """
    school Gulu
    school Lira
    school Soroti
    stick red 1MB
    day 1 trip red Soroti Lira Gulu
    day 4 edit Gulu maps 600KB
    day 4 trip red Gulu Lira Gulu
    day 8 edit Gulu songs 600KB
    day 8 trip red Gulu Lira Soroti
    """
  expected = """
    Day 1: red is at Soroti, bound for Lira, Gulu
      read: nothing new
      load: 8 of 1,000,000 bytes
        receipts: Soroti
    Day 2: red is at Lira, bound for Gulu
      read: receipts from Soroti
      load: 16 of 1,000,000 bytes
        receipts: Lira, Soroti
    Day 3: red is at Gulu, bound for Lira
      read: receipts from Lira, Soroti
      load: 24 of 1,000,000 bytes
        receipts: Gulu, Lira, Soroti
    Day 4: Gulu edits maps, as Gulu#1 (600KB)
    Day 4: red is at Gulu, bound for Lira
      read: nothing new
      load: 600,036 of 1,000,000 bytes
        Gulu#1  maps  600KB  lacked by Lira
        receipts: Gulu, Lira, Soroti
    Day 5: red is at Lira, bound for Gulu
      read: Gulu#1; receipts from Gulu
      load: 600,048 of 1,000,000 bytes
        spare: Gulu#1
        receipts: Gulu, Lira, Soroti
    Day 6: red is at Gulu, bound for Lira, Soroti
      read: receipts from Lira
      load: 600,048 of 1,000,000 bytes
        Gulu#1  maps  600KB  lacked by Soroti
        receipts: Gulu, Lira, Soroti
    Day 8: Gulu edits songs, as Gulu#2 (600KB)
    Day 8: red is at Gulu, bound for Lira, Soroti
      read: nothing new
      load: 600,048 of 1,000,000 bytes
        Gulu#2  songs  600KB  lacked by Lira, Soroti
        receipts: Gulu, Lira, Soroti
      no room for: Gulu#1
    Day 9: red is at Lira, bound for Soroti
      read: Gulu#2; receipts from Gulu
      load: 600,048 of 1,000,000 bytes
        Gulu#1  maps  600KB  lacked by Soroti
        receipts: Gulu, Lira, Soroti
      no room for: Gulu#2
    Day 10: red is at Soroti, with no stops to come
      read: Gulu#1; receipts from Gulu, Lira
      load: 600,060 of 1,000,000 bytes
        spare: Gulu#1
        receipts: Gulu, Lira, Soroti

    How far each change has spread, and how many receipts for it its author has
      change  lesson   size  day  held by  receipts  spread
      Gulu#1  maps    600KB    4   3 of 3    1 of 2  everywhere by day 10
      Gulu#2  songs   600KB    8   2 of 3    0 of 2  not at Soroti

    Which versions the schools show
      maps   Gulu#1  everywhere
      songs  Gulu#2  at Gulu, Lira
      songs  none    at Soroti

    """
  expect_output(plan, "", expected)
}

// --- Comparisons with the model ---

test "all that's printed once turns grow long is what the model says" (silence: Silence)
    with scenarios {
  expect_as_modeled(silence.plan())
}

// Drawn plans seldom have a lesson whose long turns are out of step at two stops.
test "receipts leave room by the stop that has had the most long turns" with scenarios {
  silence = Silence {
    stops: [2, 1, 2],
    sizes: [1, 1, 1],
    authors: [0, 0, 2],
    last_days: [1, 1, none, none],
  }

  expect_as_modeled(silence.plan())
}
