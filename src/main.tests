// These tests run the real main on a simulated machine.
import server/scenarios { CommandResult, run_command, write_file }
import ./model_output { expected_lines }
import ./sketches { Losses, Marks, PartBytes, Rush, Silence, Sketch, marked, typed }

const declarations = "school Gulu\nschool Lira\nschool Soroti\nstick red 1KB\n"

fn with_tool(scene: fn()) { scenarios.run(main, autostart: false, scene) }

fn output_of(actions: Str, options: Str = "") -> Text {
  result = run_command(options, input: declarations + actions)
  expect result.exit_code == 0 and result.stderr == ""
  result.stdout
}

test "each load is printed, with its reasons" with scenarios {
  actions = """
    day 1 edit Gulu maps 600B
    day 1 edit Gulu film 2KB
    day 1 edit Lira verbs 500B
    day 2 trip red Gulu Lira Gulu Soroti
    day 3 reread red
    """
  expected = """
    Day 1: Gulu edits maps, as Gulu#1 (600B)
    Day 1: Gulu edits film, as Gulu#2 (2KB)
    Day 1: Lira edits verbs, as Lira#1 (500B)
    Day 2: red is at Gulu, bound for Lira, Soroti
      read: nothing new
      load: 620 of 1,000 bytes
        Gulu#1  maps  600B  no word from Lira, Soroti
        receipts: Gulu
      too large for this stick: Gulu#2
    Day 3: red is at Lira, bound for Gulu, Soroti
      read: Gulu#1; receipts from Gulu
      read again: nothing new
      load: 552 of 1,000 bytes
        Lira#1  verbs  500B  lacked by Gulu; no word from Soroti
        receipts: Gulu, Lira
      no room for: Gulu#1
    Day 4: red is at Gulu, bound for Soroti
      read: Lira#1; receipts from Lira
      load: 664 of 1,000 bytes
        Gulu#1  maps  600B  no word from Soroti
        receipts: Gulu, Lira
      no room for: Lira#1
      too large for this stick: Gulu#2
    Day 5: red is at Soroti, with no stops to come
      read: Gulu#1; receipts from Gulu, Lira
      load: 684 of 1,000 bytes
        spare: Gulu#1
        receipts: Gulu, Lira, Soroti

    How far each change has spread, and how many receipts for it its author has
      change  lesson  size  day  held by  receipts  spread
      Gulu#1  maps    600B    1   3 of 3    1 of 2  everywhere by day 5
      Gulu#2  film     2KB    1   1 of 3    0 of 2  not at Lira, Soroti
      Lira#1  verbs   500B    1   2 of 3    0 of 2  not at Soroti

    Which versions the schools show
      maps   Gulu#1  everywhere
      film   Gulu#2  at Gulu
      film   none    at Lira, Soroti
      verbs  Lira#1  at Gulu, Lira
      verbs  none    at Soroti

    """
  with_tool(() => { expect output_of(actions) == expected })
}

test "mishaps are printed, and a cut lasts only for its day" with scenarios {
  actions = """
    day 1 edit Gulu maps 100B
    day 1 edit Gulu verbs 100B
    day 2 cut Gulu after 4
    day 2 cut Gulu after 9
    day 2 cut Lira
    day 2 edit Lira soil 100B
    day 2 trip red Gulu Lira Soroti
    day 3 delay red 1
    day 5 lose red
    """
  expected = """
    Day 1: Gulu edits maps, as Gulu#1 (100B)
    Day 1: Gulu edits verbs, as Gulu#2 (100B)
    Day 2: Gulu has power for 4 writes
    Day 2: Gulu has power for 4 writes
    Day 2: Lira has no power
    Day 2: Lira edits soil, but has no power to save it
    Day 2: red is at Gulu, bound for Lira, Soroti
      read: nothing new
      the power is out, so the load isn't finished
      load: 120 of 1,000 bytes
        Gulu#1  maps  100B  no word from Lira, Soroti
        receipts: Gulu
    Day 3: red is held up for 1 day
    Day 4: red is at Lira, bound for Soroti
      read: Gulu#1; receipts from Gulu
      load: 140 of 1,000 bytes
        Gulu#1  maps  100B  no word from Soroti
        receipts: Gulu, Lira
    Day 5: red is lost, and misses Soroti

    How far each change has spread, and how many receipts for it its author has
      change  lesson  size  day  held by  receipts  spread
      Gulu#1  maps    100B    1   2 of 3    0 of 2  not at Soroti
      Gulu#2  verbs   100B    1   1 of 3    0 of 2  not at Lira, Soroti

    Which versions the schools show
      maps   Gulu#1  at Gulu, Lira
      maps   none    at Soroti
      verbs  Gulu#2  at Gulu
      verbs  none    at Lira, Soroti

    Edits that weren't saved
      soil at Lira, day 2

    """
  with_tool(() => { expect output_of(actions) == expected })
}

test "the summary shows edits that crossed" with scenarios {
  actions = """
    day 1 edit Gulu maps 100B
    day 1 edit Lira maps 100B
    day 2 trip red Gulu Lira Gulu
    """
  expected = """
    How far each change has spread, and how many receipts for it its author has
      change  lesson  size  day  held by  receipts  spread
      Gulu#1  maps    100B    1   2 of 3    1 of 2  not at Soroti
      Lira#1  maps    100B    1   2 of 3    0 of 2  not at Soroti

    Which versions the schools show
      maps  Gulu#1, Lira#1 (in conflict)  at Gulu, Lira
      maps  none                          at Soroti

    """
  with_tool(() => {
    expect output_of(actions, "--summary") == expected
    expect output_of("", "--summary") == "No changes were saved.\n"
  })
}

test "two sticks that meet at one school get everything through a bad year" with scenarios {
  var actions = "stick blue 700B\n"
  for day in 1..=4 {
    for school in ["Gulu", "Lira", "Soroti"] { actions += "day {day} edit {school} maps 300B\n" }
  }

  for week in 0..52 {
    actions += "day {1 + week * 7} trip red Gulu Lira Gulu\n"
    actions += "day {1 + week * 7} trip blue Soroti Lira Soroti\n"
  }

  seed = each(1..=10)
  with_tool(() => {
    output = output_of(actions, "--mishaps 30 --seed {seed}")
    expect output.contains("is lost") and output.contains("gave way")
    expect output.count("3 of 3    2 of 2  everywhere by day") == 12
    expect output.ends_with("  maps  Gulu#4, Lira#4, Soroti#4 (in conflict)  everywhere\n")
  })
}

fn expect_output(plan: Str, options: Str, expected: Str) {
  with_tool(() => {
    expect run_command(options, input: plan) == CommandResult { exit_code: 0, stdout: expected }
  })
}

test "a large lesson that's loaded at the end of one trip goes out on the next" with scenarios {
  plan = """
    school Gulu
    school Lira
    stick red 1MB
    day 2 edit Gulu atlas 900KB
    day 1 trip red Gulu Lira Gulu
    day 8 edit Gulu quiz1 200KB
    day 8 trip red Gulu Lira Gulu
    day 15 edit Gulu quiz2 200KB
    day 15 trip red Gulu Lira Gulu
    day 22 edit Gulu quiz3 200KB
    day 22 trip red Gulu Lira Gulu
    day 29 edit Gulu quiz4 200KB
    day 29 trip red Gulu Lira Gulu
    """
  expected = """
    How far each change has spread, and how many receipts for it its author has
      change  lesson   size  day  held by  receipts  spread
      Gulu#1  atlas   900KB    2   2 of 2    1 of 1  everywhere by day 9
      Gulu#2  quiz1   200KB    8   2 of 2    1 of 1  everywhere by day 16
      Gulu#3  quiz2   200KB   15   2 of 2    1 of 1  everywhere by day 16
      Gulu#4  quiz3   200KB   22   2 of 2    1 of 1  everywhere by day 23
      Gulu#5  quiz4   200KB   29   2 of 2    1 of 1  everywhere by day 30

    Which versions the schools show
      atlas  Gulu#1  everywhere
      quiz1  Gulu#2  everywhere
      quiz2  Gulu#3  everywhere
      quiz3  Gulu#4  everywhere
      quiz4  Gulu#5  everywhere

    """
  expect_output(plan, "--summary", expected)
}

test "a load that's done over is printed, and costs its lesson no turn" with scenarios {
  plan = """
    school Gulu
    school Lira
    stick red 1MB
    day 2 edit Gulu atlas 900KB
    day 1 trip red Gulu Lira Gulu
    day 8 edit Gulu quiz1 200KB
    day 8 trip red Gulu Lira Gulu
    """
  expected = """
    Day 1: red is at Gulu, bound for Lira
      read: nothing new
      load: 8 of 1,000,000 bytes
        receipts: Gulu
    Day 2: Gulu edits atlas, as Gulu#1 (900KB)
    Day 2: red is at Lira, bound for Gulu
      read: receipts from Gulu
      load: 16 of 1,000,000 bytes
        receipts: Gulu, Lira
    Day 3: red is at Gulu, bound for Lira
      read: receipts from Lira
      load: 900,028 of 1,000,000 bytes
        Gulu#1  atlas  900KB  lacked by Lira
        receipts: Gulu, Lira
    Day 8: Gulu edits quiz1, as Gulu#2 (200KB)
    Day 8: red is at Gulu, bound for Lira
      read: nothing new
      load: 900,028 of 1,000,000 bytes
        Gulu#1  atlas  900KB  lacked by Lira
        receipts: Gulu, Lira
      no room for: Gulu#2
    Day 9: red is at Lira, bound for Gulu
      read: Gulu#1; receipts from Gulu
      load: 900,040 of 1,000,000 bytes
        spare: Gulu#1
        receipts: Gulu, Lira
    Day 10: red is at Gulu, with no stops to come
      read: receipts from Lira
      load: 900,040 of 1,000,000 bytes
        spare: Gulu#1
        receipts: Gulu, Lira

    How far each change has spread, and how many receipts for it its author has
      change  lesson   size  day  held by  receipts  spread
      Gulu#1  atlas   900KB    2   2 of 2    1 of 1  everywhere by day 9
      Gulu#2  quiz1   200KB    8   1 of 2    0 of 1  not at Lira

    Which versions the schools show
      atlas  Gulu#1  everywhere
      quiz1  Gulu#2  at Gulu
      quiz1  none    at Lira

    """
  expect_output(plan, "", expected)
}

test "a large lesson goes out again when a receipt shows that it was lost" with scenarios {
  plan = """
    school Gulu
    school Lira
    stick red 1MB
    day 1 edit Gulu atlas 900KB
    day 2 lose red
    day 1 trip red Gulu Lira
    day 8 edit Gulu quiz1 200KB
    day 8 trip red Gulu Lira
    day 15 edit Gulu quiz2 200KB
    day 15 trip red Gulu Lira
    day 22 edit Gulu quiz3 200KB
    day 22 trip red Gulu Lira
    day 29 edit Gulu quiz4 200KB
    day 29 trip red Gulu Lira
    """
  expected = """
    How far each change has spread, and how many receipts for it its author has
      change  lesson   size  day  held by  receipts  spread
      Gulu#1  atlas   900KB    1   2 of 2    1 of 1  everywhere by day 16
      Gulu#2  quiz1   200KB    8   2 of 2    1 of 1  everywhere by day 9
      Gulu#3  quiz2   200KB   15   2 of 2    1 of 1  everywhere by day 23
      Gulu#4  quiz3   200KB   22   2 of 2    1 of 1  everywhere by day 23
      Gulu#5  quiz4   200KB   29   2 of 2    0 of 1  everywhere by day 30

    Which versions the schools show
      atlas  Gulu#1  everywhere
      quiz1  Gulu#2  everywhere
      quiz2  Gulu#3  everywhere
      quiz3  Gulu#4  everywhere
      quiz4  Gulu#5  everywhere

    """
  expect_output(plan, "--summary", expected)
}

test "a large lesson goes out again when a receipt shows that its stop had no power"
    with scenarios {
  plan = """
    school Gulu
    school Lira
    stick red 1MB
    day 1 edit Gulu atlas 900KB
    day 2 cut Lira
    day 1 trip red Gulu Lira Gulu
    day 8 edit Gulu quiz1 200KB
    day 8 trip red Gulu Lira Gulu
    day 15 edit Gulu quiz2 200KB
    day 15 trip red Gulu Lira Gulu
    day 22 edit Gulu quiz3 200KB
    day 22 trip red Gulu Lira Gulu
    day 29 edit Gulu quiz4 200KB
    day 29 trip red Gulu Lira Gulu
    """
  expected = """
    How far each change has spread, and how many receipts for it its author has
      change  lesson   size  day  held by  receipts  spread
      Gulu#1  atlas   900KB    1   2 of 2    1 of 1  everywhere by day 16
      Gulu#2  quiz1   200KB    8   2 of 2    1 of 1  everywhere by day 9
      Gulu#3  quiz2   200KB   15   2 of 2    1 of 1  everywhere by day 23
      Gulu#4  quiz3   200KB   22   2 of 2    1 of 1  everywhere by day 23
      Gulu#5  quiz4   200KB   29   2 of 2    1 of 1  everywhere by day 30

    Which versions the schools show
      atlas  Gulu#1  everywhere
      quiz1  Gulu#2  everywhere
      quiz2  Gulu#3  everywhere
      quiz3  Gulu#4  everywhere
      quiz4  Gulu#5  everywhere

    """
  expect_output(plan, "--summary", expected)
}

test "a silent school doesn't keep new lessons from the others" with scenarios {
  plan = """
    school Gulu
    school Lira
    school Soroti
    stick red 1MB
    day 8 edit Gulu atlas 900KB
    day 10 cut Soroti
    day 17 cut Soroti
    day 24 cut Soroti
    day 31 cut Soroti
    day 1 trip red Gulu Lira Soroti Gulu
    day 8 trip red Gulu Lira Soroti Gulu
    day 15 edit Gulu quiz2 200KB
    day 15 trip red Gulu Lira Soroti Gulu
    day 22 edit Gulu quiz3 200KB
    day 22 trip red Gulu Lira Soroti Gulu
    day 29 edit Gulu quiz4 200KB
    day 29 trip red Gulu Lira Soroti Gulu
    """
  expected = """
    How far each change has spread, and how many receipts for it its author has
      change  lesson   size  day  held by  receipts  spread
      Gulu#1  atlas   900KB    8   2 of 3    1 of 2  not at Soroti
      Gulu#2  quiz2   200KB   15   2 of 3    1 of 2  not at Soroti
      Gulu#3  quiz3   200KB   22   2 of 3    1 of 2  not at Soroti
      Gulu#4  quiz4   200KB   29   2 of 3    1 of 2  not at Soroti

    Which versions the schools show
      atlas  Gulu#1  at Gulu, Lira
      atlas  none    at Soroti
      quiz2  Gulu#2  at Gulu, Lira
      quiz2  none    at Soroti
      quiz3  Gulu#3  at Gulu, Lira
      quiz3  none    at Soroti
      quiz4  Gulu#4  at Gulu, Lira
      quiz4  none    at Soroti

    """
  expect_output(plan, "--summary", expected)
}

test "lessons take turns when no receipt comes back" with scenarios {
  plan = """
    school Gulu
    school Lira
    stick red 1MB
    day 1 edit Gulu atlas 900KB
    day 1 edit Gulu choir 900KB
    day 1 edit Gulu soil 900KB
    day 2 lose red
    day 10 lose red
    day 17 lose red
    day 24 lose red
    day 1 trip red Gulu Lira
    day 8 trip red Gulu Lira
    day 15 trip red Gulu Lira
    day 22 trip red Gulu Lira
    """
  expected = """
    How far each change has spread, and how many receipts for it its author has
      change  lesson   size  day  held by  receipts  spread
      Gulu#1  atlas   900KB    1   2 of 2    0 of 1  everywhere by day 23
      Gulu#2  choir   900KB    1   2 of 2    0 of 1  everywhere by day 9
      Gulu#3  soil    900KB    1   2 of 2    0 of 1  everywhere by day 16

    Which versions the schools show
      atlas  Gulu#1  everywhere
      choir  Gulu#2  everywhere
      soil   Gulu#3  everywhere

    """
  expect_output(plan, "--summary", expected)
}

test "a silent school whose receipts come home on another stick doesn't hold the room"
    with scenarios {
  plan = """
    school Gulu
    school Lira
    school Soroti
    stick red 1MB
    stick blue 300KB
    day 1 edit Gulu atlas 900KB
    day 1 edit Gulu quiz1 200KB
    day 1 trip red Gulu Lira Soroti Gulu
    day 3 cut Soroti
    day 4 trip blue Gulu Soroti Gulu
    day 8 edit Gulu quiz2 200KB
    day 8 trip red Gulu Lira Soroti Gulu
    day 10 cut Soroti
    day 11 trip blue Gulu Soroti Gulu
    day 15 edit Gulu quiz3 200KB
    day 15 trip red Gulu Lira Soroti Gulu
    day 17 cut Soroti
    day 18 trip blue Gulu Soroti Gulu
    day 22 edit Gulu quiz4 200KB
    day 22 trip red Gulu Lira Soroti Gulu
    day 24 cut Soroti
    day 25 trip blue Gulu Soroti Gulu
    day 29 edit Gulu quiz5 200KB
    day 29 trip red Gulu Lira Soroti Gulu
    day 31 cut Soroti
    day 32 trip blue Gulu Soroti Gulu
    day 36 edit Gulu quiz6 200KB
    day 36 trip red Gulu Lira Soroti Gulu
    day 38 cut Soroti
    day 39 trip blue Gulu Soroti Gulu
    """
  expected = """
    How far each change has spread, and how many receipts for it its author has
      change  lesson   size  day  held by  receipts  spread
      Gulu#1  atlas   900KB    1   2 of 3    1 of 2  not at Soroti
      Gulu#2  quiz1   200KB    1   3 of 3    2 of 2  everywhere by day 9
      Gulu#3  quiz2   200KB    8   3 of 3    2 of 2  everywhere by day 12
      Gulu#4  quiz3   200KB   15   3 of 3    2 of 2  everywhere by day 19
      Gulu#5  quiz4   200KB   22   3 of 3    2 of 2  everywhere by day 26
      Gulu#6  quiz5   200KB   29   3 of 3    2 of 2  everywhere by day 33
      Gulu#7  quiz6   200KB   36   3 of 3    2 of 2  everywhere by day 40

    Which versions the schools show
      atlas  Gulu#1  at Gulu, Lira
      atlas  none    at Soroti
      quiz1  Gulu#2  everywhere
      quiz2  Gulu#3  everywhere
      quiz3  Gulu#4  everywhere
      quiz4  Gulu#5  everywhere
      quiz5  Gulu#6  everywhere
      quiz6  Gulu#7  everywhere

    """
  expect_output(plan, "--summary", expected)
}

test "a lesson gets past a school whose power fails in every load" with scenarios {
  plan = """
    school Gulu
    school Lira
    school Soroti
    stick red 1MB
    day 8 edit Lira atlas 900KB
    day 1 edit Soroti quiz1 200KB
    day 1 trip red Gulu Lira Soroti
    day 3 cut Soroti after 5
    day 8 edit Soroti quiz2 200KB
    day 8 trip red Gulu Lira Soroti
    day 10 cut Soroti after 5
    day 15 edit Soroti quiz3 200KB
    day 15 trip red Gulu Lira Soroti
    day 17 cut Soroti after 5
    day 22 edit Soroti quiz4 200KB
    day 22 trip red Gulu Lira Soroti
    day 24 cut Soroti after 5
    day 29 edit Soroti quiz5 200KB
    day 29 trip red Gulu Lira Soroti
    day 31 cut Soroti after 5
    day 36 edit Soroti quiz6 200KB
    day 36 trip red Gulu Lira Soroti
    day 38 cut Soroti after 5
    """
  expected = """
    How far each change has spread, and how many receipts for it its author has
      change    lesson   size  day  held by  receipts  spread
      Soroti#1  quiz1   200KB    1   3 of 3    2 of 2  everywhere by day 30
      Lira#1    atlas   900KB    8   3 of 3    2 of 2  everywhere by day 22
      Soroti#2  quiz2   200KB    8   1 of 3    0 of 2  not at Gulu, Lira
      Soroti#3  quiz3   200KB   15   1 of 3    0 of 2  not at Gulu, Lira
      Soroti#4  quiz4   200KB   22   1 of 3    0 of 2  not at Gulu, Lira
      Soroti#5  quiz5   200KB   29   1 of 3    0 of 2  not at Gulu, Lira
      Soroti#6  quiz6   200KB   36   1 of 3    0 of 2  not at Gulu, Lira

    Which versions the schools show
      quiz1  Soroti#1  everywhere
      atlas  Lira#1    everywhere
      quiz2  none      at Gulu, Lira
      quiz2  Soroti#2  at Soroti
      quiz3  none      at Gulu, Lira
      quiz3  Soroti#3  at Soroti
      quiz4  none      at Gulu, Lira
      quiz4  Soroti#4  at Soroti
      quiz5  none      at Gulu, Lira
      quiz5  Soroti#5  at Soroti
      quiz6  none      at Gulu, Lira
      quiz6  Soroti#6  at Soroti

    """
  expect_output(plan, "--summary", expected)
}

test "receipts that are already aboard outlast a power cut" with scenarios {
  plan = """
    school Gulu
    school Lira
    school Soroti
    stick red 1MB
    day 1 edit Gulu maps 100KB
    day 1 trip red Gulu Lira Soroti Gulu
    day 3 cut Soroti after 5
    """
  expected = """
    Day 1: Gulu edits maps, as Gulu#1 (100KB)
    Day 1: red is at Gulu, bound for Lira, Soroti
      read: nothing new
      load: 100,020 of 1,000,000 bytes
        Gulu#1  maps  100KB  no word from Lira, Soroti
        receipts: Gulu
    Day 2: red is at Lira, bound for Soroti, Gulu
      read: Gulu#1; receipts from Gulu
      load: 100,040 of 1,000,000 bytes
        Gulu#1  maps  100KB  no word from Soroti
        receipts: Gulu, Lira
    Day 3: Soroti has power for 5 writes
    Day 3: red is at Soroti, bound for Gulu
      read: Gulu#1; receipts from Gulu, Lira
      the power is out, so the load isn't finished
      load: 100,040 of 1,000,000 bytes
        spare: Gulu#1
        receipts: Gulu, Lira
    Day 4: red is at Gulu, with no stops to come
      read: receipts from Lira
      load: 100,040 of 1,000,000 bytes
        spare: Gulu#1
        receipts: Gulu, Lira

    How far each change has spread, and how many receipts for it its author has
      change  lesson   size  day  held by  receipts  spread
      Gulu#1  maps    100KB    1   3 of 3    1 of 2  everywhere by day 3

    Which versions the schools show
      maps  Gulu#1  everywhere

    """
  expect_output(plan, "", expected)
}

test "a silent school leaves a lesson aboard before it adds its own" with scenarios {
  plan = """
    school Gulu
    school Lira
    school Soroti
    stick red 1MB
    day 1 edit Soroti quiz 200KB
    day 1 trip red Soroti Soroti Soroti
    day 1 cut Soroti after 1
    day 2 cut Soroti
    day 3 cut Soroti
    day 4 edit Lira atlas 900KB
    day 4 trip red Lira Soroti Gulu
    day 5 cut Soroti after 4
    """
  expected = """
    Day 1: Soroti has power for 1 write
    Day 1: Soroti edits quiz, as Soroti#1 (200KB)
    Day 1: red is at Soroti, bound for Lira, Gulu
      read: nothing new
      the power is out, so the load isn't finished
      load: 0 of 1,000,000 bytes
    Day 2: Soroti has no power
    Day 2: red is at Soroti, bound for Lira, Gulu
      read: nothing new
      the power is out, so the load isn't finished
      load: 0 of 1,000,000 bytes
    Day 3: Soroti has no power
    Day 3: red is at Soroti, bound for Lira, Gulu
      read: nothing new
      the power is out, so the load isn't finished
      load: 0 of 1,000,000 bytes
    Day 4: Lira edits atlas, as Lira#1 (900KB)
    Day 4: red is at Lira, bound for Soroti, Gulu
      read: nothing new
      load: 900,020 of 1,000,000 bytes
        Lira#1  atlas  900KB  no word from Soroti, Gulu
        receipts: Lira
    Day 5: Soroti has power for 4 writes
    Day 5: red is at Soroti, bound for Gulu
      read: Lira#1; receipts from Lira
      the power is out, so the load isn't finished
      load: 900,020 of 1,000,000 bytes
        Lira#1  atlas  900KB  no word from Gulu
        receipts: Lira
    Day 6: red is at Gulu, with no stops to come
      read: Lira#1; receipts from Lira
      load: 900,040 of 1,000,000 bytes
        spare: Lira#1
        receipts: Gulu, Lira

    How far each change has spread, and how many receipts for it its author has
      change    lesson   size  day  held by  receipts  spread
      Soroti#1  quiz    200KB    1   1 of 3    0 of 2  not at Gulu, Lira
      Lira#1    atlas   900KB    4   3 of 3    0 of 2  everywhere by day 6

    Which versions the schools show
      quiz   none      at Gulu, Lira
      quiz   Soroti#1  at Soroti
      atlas  Lira#1    everywhere

    """
  expect_output(plan, "", expected)
}

test "a load on the way out doesn't use up a turn for the way home" with scenarios {
  plan = """
    school Gulu
    school Lira
    school Soroti
    stick red 1MB
    day 1 edit Lira atlas 900KB
    day 1 edit Lira quiz1 200KB
    day 1 trip red Gulu Lira Soroti Lira Gulu
    day 8 edit Lira quiz2 200KB
    day 8 trip red Gulu Lira Soroti Lira Gulu
    day 15 edit Lira quiz3 200KB
    day 15 trip red Gulu Lira Soroti Lira Gulu
    """
  expected = """
    How far each change has spread, and how many receipts for it its author has
      change  lesson   size  day  held by  receipts  spread
      Lira#1  atlas   900KB    1   3 of 3    2 of 2  everywhere by day 5
      Lira#2  quiz1   200KB    1   3 of 3    2 of 2  everywhere by day 12
      Lira#3  quiz2   200KB    8   3 of 3    2 of 2  everywhere by day 12
      Lira#4  quiz3   200KB   15   3 of 3    1 of 2  everywhere by day 19

    Which versions the schools show
      atlas  Lira#1  everywhere
      quiz1  Lira#2  everywhere
      quiz2  Lira#3  everywhere
      quiz3  Lira#4  everywhere

    """
  expect_output(plan, "--summary", expected)
}

test "a read that the power cuts short says so, unless there was nothing new" with scenarios {
  plan = """
    school Gulu
    school Lira
    stick red 1MB
    day 1 edit Gulu maps 100KB
    day 1 edit Gulu sums 100KB
    day 1 trip red Gulu Lira Lira Lira Lira
    day 2 cut Lira
    day 3 cut Lira after 1
    day 3 reread red
    day 5 cut Lira
    """
  expected = """
    Day 1: Gulu edits maps, as Gulu#1 (100KB)
    Day 1: Gulu edits sums, as Gulu#2 (100KB)
    Day 1: red is at Gulu, bound for Lira
      read: nothing new
      load: 200,020 of 1,000,000 bytes
        Gulu#1  maps  100KB  no word from Lira
        Gulu#2  sums  100KB  no word from Lira
        receipts: Gulu
    Day 2: Lira has no power
    Day 2: red is at Lira, with no stops to come
      read: cut short
      the power is out, so the load isn't finished
      load: 200,020 of 1,000,000 bytes
        spare: Gulu#1-2
        receipts: Gulu
    Day 3: Lira has power for 1 write
    Day 3: red is at Lira, with no stops to come
      read: Gulu#1; cut short
      read again: cut short
      the power is out, so the load isn't finished
      load: 200,020 of 1,000,000 bytes
        spare: Gulu#1-2
        receipts: Gulu
    Day 4: red is at Lira, with no stops to come
      read: Gulu#2; receipts from Gulu
      load: 200,040 of 1,000,000 bytes
        spare: Gulu#1-2
        receipts: Gulu, Lira
    Day 5: Lira has no power
    Day 5: red is at Lira, with no stops to come
      read: nothing new
      the power is out, so the load isn't finished
      load: 200,040 of 1,000,000 bytes
        spare: Gulu#1-2
        receipts: Gulu, Lira

    How far each change has spread, and how many receipts for it its author has
      change  lesson   size  day  held by  receipts  spread
      Gulu#1  maps    100KB    1   2 of 2    0 of 1  everywhere by day 3
      Gulu#2  sums    100KB    1   2 of 2    0 of 1  everywhere by day 4

    Which versions the schools show
      maps  Gulu#1  everywhere
      sums  Gulu#2  everywhere

    """
  expect_output(plan, "", expected)
}

test "a film that's larger than the stick gets round in two trips" with scenarios {
  plan = """
    school Gulu
    school Lira
    school Soroti
    stick red 1MB
    parts 450KB
    day 1 edit Gulu film 1500KB
    day 1 trip red Gulu Lira Soroti Gulu
    day 8 trip red Gulu Lira Soroti Gulu
    """
  expected = """
    Day 1: Gulu edits film, as Gulu#1 (1500KB, 4 parts)
    Day 1: red is at Gulu, bound for Lira, Soroti
      read: nothing new
      load: 900,020 of 1,000,000 bytes
        Gulu#1/1-2  film  900KB  no word from Lira, Soroti
        receipts: Gulu
      no room for: Gulu#1/3-4
    Day 2: red is at Lira, bound for Soroti, Gulu
      read: Gulu#1/1-2; receipts from Gulu
      load: 900,040 of 1,000,000 bytes
        Gulu#1/1-2  film  900KB  no word from Soroti
        receipts: Gulu, Lira
    Day 3: red is at Soroti, bound for Gulu
      read: Gulu#1/1-2; receipts from Gulu, Lira
      load: 900,060 of 1,000,000 bytes
        spare: Gulu#1/1-2
        receipts: Gulu, Lira, Soroti
    Day 4: red is at Gulu, bound for Lira, Soroti
      read: receipts from Lira, Soroti
      load: 600,060 of 1,000,000 bytes
        Gulu#1/3-4  film  600KB  lacked by Lira, Soroti
        receipts: Gulu, Lira, Soroti
      gave way: Gulu#1/1-2
    Day 8: red is at Gulu, bound for Lira, Soroti
      read: nothing new
      load: 600,060 of 1,000,000 bytes
        Gulu#1/3-4  film  600KB  lacked by Lira, Soroti
        receipts: Gulu, Lira, Soroti
    Day 9: red is at Lira, bound for Soroti, Gulu
      read: Gulu#1/3-4; completes Gulu#1; receipts from Soroti
      load: 600,060 of 1,000,000 bytes
        Gulu#1/3-4  film  600KB  lacked by Soroti
        receipts: Gulu, Lira, Soroti
    Day 10: red is at Soroti, bound for Gulu
      read: Gulu#1/3-4; completes Gulu#1; receipts from Lira
      load: 600,060 of 1,000,000 bytes
        spare: Gulu#1/3-4
        receipts: Gulu, Lira, Soroti
    Day 11: red is at Gulu, with no stops to come
      read: receipts from Lira, Soroti
      load: 600,060 of 1,000,000 bytes
        spare: Gulu#1/3-4
        receipts: Gulu, Lira, Soroti

    How far each change has spread, and how many receipts for it its author has
      change  lesson    size  day  held by  receipts  spread
      Gulu#1  film    1500KB    1   3 of 3    2 of 2  everywhere by day 10

    Which versions the schools show
      film  Gulu#1  everywhere

    """
  expect_output(plan, "", expected)
}

test "parts outlast a power cut and a lost stick, and are passed on" with scenarios {
  plan = """
    school Gulu
    school Lira
    school Soroti
    stick red 1MB
    parts 300KB
    day 1 edit Gulu film 1250KB
    day 1 trip red Gulu Lira Soroti
    day 2 cut Lira after 2
    day 2 reread red
    day 3 lose red
    day 5 trip red Lira Soroti Gulu Lira
    """
  expected = """
    Day 1: Gulu edits film, as Gulu#1 (1250KB, 5 parts)
    Day 1: red is at Gulu, bound for Lira, Soroti
      read: nothing new
      load: 950,020 of 1,000,000 bytes
        Gulu#1/1-3  film  900KB  no word from Lira, Soroti
        Gulu#1/5    film   50KB  no word from Lira, Soroti
        receipts: Gulu
      no room for: Gulu#1/4
    Day 2: Lira has power for 2 writes
    Day 2: red is at Lira, bound for Soroti
      read: Gulu#1/1-2; cut short
      read again: cut short
      the power is out, so the load isn't finished
      load: 950,020 of 1,000,000 bytes
        Gulu#1/1-3  film  900KB  no word from Soroti
        Gulu#1/5    film   50KB  no word from Soroti
        receipts: Gulu
    Day 3: red is lost, and misses Soroti
    Day 5: red is at Lira, bound for Soroti, Gulu
      read: nothing new
      load: 600,020 of 1,000,000 bytes
        Gulu#1/1-2  film  600KB  no word from Soroti
        receipts: Lira
    Day 6: red is at Soroti, bound for Gulu, Lira
      read: Gulu#1/1-2; receipts from Lira
      load: 600,040 of 1,000,000 bytes
        spare: Gulu#1/1-2
        receipts: Lira, Soroti
    Day 7: red is at Gulu, bound for Lira
      read: receipts from Lira, Soroti
      load: 950,060 of 1,000,000 bytes
        Gulu#1/3-5  film  650KB  lacked by Lira
        spare: Gulu#1/1
        receipts: Gulu, Lira, Soroti
      gave way: Gulu#1/2
    Day 8: red is at Lira, with no stops to come
      read: Gulu#1/3-5; completes Gulu#1; receipts from Gulu, Soroti
      load: 950,060 of 1,000,000 bytes
        spare: Gulu#1/1, Gulu#1/3-5
        receipts: Gulu, Lira, Soroti

    How far each change has spread, and how many receipts for it its author has
      change  lesson    size  day  held by  receipts  spread
      Gulu#1  film    1250KB    1   2 of 3    0 of 2  not at Soroti (2 of 5 parts)

    Which versions the schools show
      film  Gulu#1  at Gulu, Lira
      film  none    at Soroti

    """
  expect_output(plan, "", expected)
}

test "a school shows the old version until it has every part of the new" with scenarios {
  plan = """
    school Gulu
    school Lira
    stick red 1MB
    parts 600KB
    day 1 edit Gulu maps 100KB
    day 1 edit Gulu maps 1200KB
    day 1 trip red Gulu Lira
    """
  expected = """
    Day 1: Gulu edits maps, as Gulu#1 (100KB)
    Day 1: Gulu edits maps, as Gulu#2 (1200KB, 2 parts)
    Day 1: red is at Gulu, bound for Lira
      read: nothing new
      load: 700,020 of 1,000,000 bytes
        Gulu#2/1  maps  600KB  no word from Lira
        Gulu#1    maps  100KB  no word from Lira
        receipts: Gulu
      no room for: Gulu#2/2
    Day 2: red is at Lira, with no stops to come
      read: Gulu#1, Gulu#2/1; receipts from Gulu
      load: 700,052 of 1,000,000 bytes
        spare: Gulu#1, Gulu#2/1
        receipts: Gulu, Lira

    How far each change has spread, and how many receipts for it its author has
      change  lesson    size  day  held by  receipts  spread
      Gulu#1  maps     100KB    1   2 of 2    0 of 1  everywhere by day 2
      Gulu#2  maps    1200KB    1   1 of 2    0 of 1  not at Lira (1 of 2 parts)

    Which versions the schools show
      maps  Gulu#2  at Gulu
      maps  Gulu#1  at Lira

    """
  expect_output(plan, "", expected)
}

test "an edit crosses a change that its school has only some parts of" with scenarios {
  plan = """
    school Gulu
    school Lira
    stick red 1MB
    parts 600KB
    day 1 edit Gulu maps 100KB
    day 1 edit Gulu maps 1200KB
    day 1 trip red Gulu Lira Gulu Lira Gulu
    day 3 edit Lira maps 200KB
    """
  expected = """
    Day 1: Gulu edits maps, as Gulu#1 (100KB)
    Day 1: Gulu edits maps, as Gulu#2 (1200KB, 2 parts)
    Day 1: red is at Gulu, bound for Lira
      read: nothing new
      load: 700,020 of 1,000,000 bytes
        Gulu#2/1  maps  600KB  no word from Lira
        Gulu#1    maps  100KB  no word from Lira
        receipts: Gulu
      no room for: Gulu#2/2
    Day 2: red is at Lira, bound for Gulu
      read: Gulu#1, Gulu#2/1; receipts from Gulu
      load: 700,052 of 1,000,000 bytes
        spare: Gulu#1, Gulu#2/1
        receipts: Gulu, Lira
    Day 3: Lira edits maps, as Lira#1 (200KB)
    Day 3: red is at Gulu, bound for Lira
      read: receipts from Lira
      load: 700,052 of 1,000,000 bytes
        Gulu#2/2  maps  600KB  lacked by Lira
        spare: Gulu#1
        receipts: Gulu, Lira
      gave way: Gulu#2/1
    Day 4: red is at Lira, bound for Gulu
      read: Gulu#2/2; completes Gulu#2
      load: 900,052 of 1,000,000 bytes
        Lira#1  maps  200KB  lacked by Gulu
        spare: Gulu#1, Gulu#2/2
        receipts: Gulu, Lira
    Day 5: red is at Gulu, with no stops to come
      read: Lira#1; receipts from Lira
      load: 900,064 of 1,000,000 bytes
        spare: Gulu#1, Gulu#2/2, Lira#1
        receipts: Gulu, Lira

    How far each change has spread, and how many receipts for it its author has
      change  lesson    size  day  held by  receipts  spread
      Gulu#1  maps     100KB    1   2 of 2    1 of 1  everywhere by day 2
      Gulu#2  maps    1200KB    1   2 of 2    1 of 1  everywhere by day 4
      Lira#1  maps     200KB    3   2 of 2    0 of 1  everywhere by day 5

    Which versions the schools show
      maps  Gulu#2, Lira#1 (in conflict)  everywhere

    """
  expect_output(plan, "", expected)
}

test "a part that's too large for one stick goes on another" with scenarios {
  plan = """
    school Gulu
    school Lira
    stick red 1500B
    stick blue 600B
    parts 1KB
    day 1 edit Gulu song 1500B
    day 1 edit Gulu quiz 1KB
    day 1 trip blue Gulu Lira
    day 3 trip red Lira Gulu Lira
    day 6 cut Lira after 1
    day 6 edit Lira film 1MB
    """
  expected = """
    Day 1: Gulu edits song, as Gulu#1 (1500B, 2 parts)
    Day 1: Gulu edits quiz, as Gulu#2 (1KB)
    Day 1: blue is at Gulu, bound for Lira
      read: nothing new
      load: 520 of 600 bytes
        Gulu#1/2  song  500B  no word from Lira
        receipts: Gulu
      too large for this stick: Gulu#1/1, Gulu#2
    Day 2: blue is at Lira, with no stops to come
      read: Gulu#1/2; receipts from Gulu
      load: 540 of 600 bytes
        spare: Gulu#1/2
        receipts: Gulu, Lira
    Day 3: red is at Lira, bound for Gulu
      read: nothing new
      load: 40 of 1,500 bytes
        receipts: Gulu, Lira
    Day 4: red is at Gulu, bound for Lira
      read: receipts from Lira
      load: 1,040 of 1,500 bytes
        Gulu#1/1  song  1KB  lacked by Lira
        receipts: Gulu, Lira
      no room for: Gulu#2
    Day 5: red is at Lira, with no stops to come
      read: Gulu#1/1; completes Gulu#1
      load: 1,040 of 1,500 bytes
        spare: Gulu#1/1
        receipts: Gulu, Lira
    Day 6: Lira has power for 1 write
    Day 6: Lira edits film, as Lira#1 (1MB, 1,000 parts)

    How far each change has spread, and how many receipts for it its author has
      change  lesson   size  day  held by  receipts  spread
      Gulu#1  song    1500B    1   2 of 2    0 of 1  everywhere by day 5
      Gulu#2  quiz      1KB    1   1 of 2    0 of 1  not at Lira
      Lira#1  film      1MB    6   1 of 2    0 of 1  not at Gulu

    Which versions the schools show
      song  Gulu#1  everywhere
      quiz  Gulu#2  at Gulu
      quiz  none    at Lira
      film  none    at Gulu
      film  Lira#1  at Lira

    """
  expect_output(plan, "", expected)
}

test "films share a quarter of the stick, and then let other lessons go first" with scenarios {
  plan = """
    school Gulu
    school Lira
    stick red 1MB
    parts 125KB
    day 1 edit Gulu film 2MB
    day 1 edit Gulu choir 1100KB
    day 1 edit Gulu atlas 400KB
    day 1 edit Gulu quiz 100KB
    day 1 trip red Gulu Lira Gulu
    """
  expected = """
    Day 1: Gulu edits film, as Gulu#1 (2MB, 16 parts)
    Day 1: Gulu edits choir, as Gulu#2 (1100KB, 9 parts)
    Day 1: Gulu edits atlas, as Gulu#3 (400KB, 4 parts)
    Day 1: Gulu edits quiz, as Gulu#4 (100KB)
    Day 1: red is at Gulu, bound for Lira
      read: nothing new
      load: 975,020 of 1,000,000 bytes
        Gulu#1/1-2  film   250KB  no word from Lira
        Gulu#3/1-4  atlas  400KB  no word from Lira
        Gulu#4      quiz   100KB  no word from Lira
        Gulu#1/3    film   125KB  no word from Lira
        Gulu#2/9    choir  100KB  no word from Lira
        receipts: Gulu
      no room for: Gulu#1/4-16, Gulu#2/1-8
    Day 2: red is at Lira, bound for Gulu
      read: Gulu#1/1-3, Gulu#2/9, Gulu#3/1-4, Gulu#4; completes Gulu#3; receipts from Gulu
      load: 975,064 of 1,000,000 bytes
        spare: Gulu#1/1-3, Gulu#2/9, Gulu#3/1-4, Gulu#4
        receipts: Gulu, Lira
    Day 3: red is at Gulu, with no stops to come
      read: receipts from Lira
      load: 975,064 of 1,000,000 bytes
        spare: Gulu#1/1-3, Gulu#2/9, Gulu#3/1-4, Gulu#4
        receipts: Gulu, Lira

    How far each change has spread, and how many receipts for it its author has
      change  lesson    size  day  held by  receipts  spread
      Gulu#1  film       2MB    1   1 of 2    0 of 1  not at Lira (3 of 16 parts)
      Gulu#2  choir   1100KB    1   1 of 2    0 of 1  not at Lira (1 of 9 parts)
      Gulu#3  atlas    400KB    1   2 of 2    1 of 1  everywhere by day 2
      Gulu#4  quiz     100KB    1   2 of 2    1 of 1  everywhere by day 2

    Which versions the schools show
      film   Gulu#1  at Gulu
      film   none    at Lira
      choir  Gulu#2  at Gulu
      choir  none    at Lira
      atlas  Gulu#3  everywhere
      quiz   Gulu#4  everywhere

    """
  expect_output(plan, "", expected)
}

test "an edit says whether it's urgent" with scenarios {
  actions = """
    parts 300KB
    day 1 edit Gulu exam 200KB urgent
    day 1 edit Gulu exam 200KB
    day 1 edit Gulu film 700KB urgent
    """
  with_tool(() => {
    expect output_of(actions).lines()[..3] == [
      "Day 1: Gulu edits exam, as Gulu#1 (200KB, urgent)",
      "Day 1: Gulu edits exam, as Gulu#2 (200KB)",
      "Day 1: Gulu edits film, as Gulu#3 (700KB, 3 parts, urgent)",
    ]
  })
}

test "urgent changes go before one that was saved first, until they're spare" with scenarios {
  plan = """
    school Gulu
    school Lira
    stick red 1MB
    day 1 edit Gulu atlas 900KB
    day 1 edit Gulu exam 200KB urgent
    day 1 edit Gulu key 50KB urgent
    day 1 trip red Gulu Lira Gulu Lira
    """
  expected = """
    Day 1: Gulu edits atlas, as Gulu#1 (900KB)
    Day 1: Gulu edits exam, as Gulu#2 (200KB, urgent)
    Day 1: Gulu edits key, as Gulu#3 (50KB, urgent)
    Day 1: red is at Gulu, bound for Lira
      read: nothing new
      load: 250,020 of 1,000,000 bytes
        Gulu#2  exam  200KB  urgent; no word from Lira
        Gulu#3  key    50KB  urgent; no word from Lira
        receipts: Gulu
      no room for: Gulu#1
    Day 2: red is at Lira, bound for Gulu
      read: Gulu#2-3; receipts from Gulu
      load: 250,040 of 1,000,000 bytes
        spare: Gulu#2-3
        receipts: Gulu, Lira
    Day 3: red is at Gulu, bound for Lira
      read: receipts from Lira
      load: 950,040 of 1,000,000 bytes
        Gulu#1  atlas  900KB  lacked by Lira
        spare: Gulu#3
        receipts: Gulu, Lira
      gave way: Gulu#2
    Day 4: red is at Lira, with no stops to come
      read: Gulu#1
      load: 950,040 of 1,000,000 bytes
        spare: Gulu#1, Gulu#3
        receipts: Gulu, Lira

    How far each change has spread, and how many receipts for it its author has
      change  lesson   size  day  held by  receipts  spread
      Gulu#1  atlas   900KB    1   2 of 2    0 of 1  everywhere by day 4
      Gulu#2  exam    200KB    1   2 of 2    1 of 1  everywhere by day 2
      Gulu#3  key      50KB    1   2 of 2    1 of 1  everywhere by day 2

    Which versions the schools show
      atlas  Gulu#1  everywhere
      exam   Gulu#2  everywhere
      key    Gulu#3  everywhere

    """
  expect_output(plan, "", expected)
}

test "a school that passes an urgent change on puts it before its own" with scenarios {
  plan = """
    school Gulu
    school Lira
    school Soroti
    stick red 1MB
    day 1 edit Lira atlas 900KB
    day 1 edit Gulu exam 200KB urgent
    day 1 trip red Gulu Lira Soroti
    """
  expected = """
    Day 1: Lira edits atlas, as Lira#1 (900KB)
    Day 1: Gulu edits exam, as Gulu#1 (200KB, urgent)
    Day 1: red is at Gulu, bound for Lira, Soroti
      read: nothing new
      load: 200,020 of 1,000,000 bytes
        Gulu#1  exam  200KB  urgent; no word from Lira, Soroti
        receipts: Gulu
    Day 2: red is at Lira, bound for Soroti
      read: Gulu#1; receipts from Gulu
      load: 200,052 of 1,000,000 bytes
        Gulu#1  exam  200KB  urgent; no word from Soroti
        receipts: Gulu, Lira
      no room for: Lira#1
    Day 3: red is at Soroti, with no stops to come
      read: Gulu#1; receipts from Gulu, Lira
      load: 200,072 of 1,000,000 bytes
        spare: Gulu#1
        receipts: Gulu, Lira, Soroti

    How far each change has spread, and how many receipts for it its author has
      change  lesson   size  day  held by  receipts  spread
      Lira#1  atlas   900KB    1   1 of 3    0 of 2  not at Gulu, Soroti
      Gulu#1  exam    200KB    1   3 of 3    0 of 2  everywhere by day 3

    Which versions the schools show
      atlas  none    at Gulu, Soroti
      atlas  Lira#1  at Lira
      exam   Gulu#1  everywhere

    """
  expect_output(plan, "", expected)
}

test "an urgent change goes first though it has had more turns" with scenarios {
  plan = """
    school Gulu
    school Lira
    stick red 1MB
    day 1 edit Gulu exam 600KB urgent
    day 1 trip red Gulu Lira
    day 2 lose red
    day 3 edit Gulu atlas 600KB
    day 8 trip red Gulu Lira
    """
  expected = """
    Day 1: Gulu edits exam, as Gulu#1 (600KB, urgent)
    Day 1: red is at Gulu, bound for Lira
      read: nothing new
      load: 600,020 of 1,000,000 bytes
        Gulu#1  exam  600KB  urgent; no word from Lira
        receipts: Gulu
    Day 2: red is lost, and misses Lira
    Day 3: Gulu edits atlas, as Gulu#2 (600KB)
    Day 8: red is at Gulu, bound for Lira
      read: nothing new
      load: 600,020 of 1,000,000 bytes
        Gulu#1  exam  600KB  urgent; no word from Lira
        receipts: Gulu
      no room for: Gulu#2
    Day 9: red is at Lira, with no stops to come
      read: Gulu#1; receipts from Gulu
      load: 600,040 of 1,000,000 bytes
        spare: Gulu#1
        receipts: Gulu, Lira

    How far each change has spread, and how many receipts for it its author has
      change  lesson   size  day  held by  receipts  spread
      Gulu#1  exam    600KB    1   2 of 2    0 of 1  everywhere by day 9
      Gulu#2  atlas   600KB    3   1 of 2    0 of 1  not at Lira

    Which versions the schools show
      exam   Gulu#1  everywhere
      atlas  Gulu#2  at Gulu
      atlas  none    at Lira

    """
  expect_output(plan, "", expected)
}

test "an urgent change doesn't go before one that's needed more" with scenarios {
  plan = """
    school Gulu
    school Lira
    school Soroti
    stick red 1MB
    day 1 edit Gulu exam 200KB urgent
    day 1 trip red Gulu Lira Gulu
    day 5 edit Gulu atlas 900KB
    day 8 trip red Gulu Lira Soroti
    """
  expected = """
    Day 1: Gulu edits exam, as Gulu#1 (200KB, urgent)
    Day 1: red is at Gulu, bound for Lira
      read: nothing new
      load: 200,020 of 1,000,000 bytes
        Gulu#1  exam  200KB  urgent; no word from Lira
        receipts: Gulu
    Day 2: red is at Lira, bound for Gulu
      read: Gulu#1; receipts from Gulu
      load: 200,040 of 1,000,000 bytes
        spare: Gulu#1
        receipts: Gulu, Lira
    Day 3: red is at Gulu, bound for Lira, Soroti
      read: receipts from Lira
      load: 200,040 of 1,000,000 bytes
        Gulu#1  exam  200KB  urgent; no word from Soroti
        receipts: Gulu, Lira
    Day 5: Gulu edits atlas, as Gulu#2 (900KB)
    Day 8: red is at Gulu, bound for Lira, Soroti
      read: nothing new
      load: 900,040 of 1,000,000 bytes
        Gulu#2  atlas  900KB  lacked by Lira; no word from Soroti
        receipts: Gulu, Lira
      no room for: Gulu#1
    Day 9: red is at Lira, bound for Soroti
      read: Gulu#2; receipts from Gulu
      load: 200,040 of 1,000,000 bytes
        Gulu#1  exam  200KB  urgent; no word from Soroti
        receipts: Gulu, Lira
      no room for: Gulu#2
    Day 10: red is at Soroti, with no stops to come
      read: Gulu#1; receipts from Gulu, Lira
      load: 200,060 of 1,000,000 bytes
        spare: Gulu#1
        receipts: Gulu, Lira, Soroti

    How far each change has spread, and how many receipts for it its author has
      change  lesson   size  day  held by  receipts  spread
      Gulu#1  exam    200KB    1   3 of 3    1 of 2  everywhere by day 10
      Gulu#2  atlas   900KB    5   2 of 3    0 of 2  not at Soroti

    Which versions the schools show
      exam   Gulu#1  everywhere
      atlas  Gulu#2  at Gulu, Lira
      atlas  none    at Soroti

    """
  expect_output(plan, "", expected)
}

test "a replaced change's mark counts for nothing, and its next version doesn't inherit it"
    with scenarios {
  plan = """
    school Gulu
    school Lira
    stick red 1MB
    day 1 edit Gulu urgent 300KB
    day 1 edit Gulu exam 400KB urgent
    day 2 edit Gulu exam 400KB
    day 3 trip red Gulu Lira
    """
  expected = """
    Day 1: Gulu edits urgent, as Gulu#1 (300KB)
    Day 1: Gulu edits exam, as Gulu#2 (400KB, urgent)
    Day 2: Gulu edits exam, as Gulu#3 (400KB)
    Day 3: red is at Gulu, bound for Lira
      read: nothing new
      load: 700,020 of 1,000,000 bytes
        Gulu#1  urgent  300KB  no word from Lira
        Gulu#3  exam    400KB  no word from Lira
        receipts: Gulu
      no room for: Gulu#2
    Day 4: red is at Lira, with no stops to come
      read: Gulu#1, Gulu#3; receipts from Gulu
      load: 700,052 of 1,000,000 bytes
        spare: Gulu#1, Gulu#3
        receipts: Gulu, Lira

    How far each change has spread, and how many receipts for it its author has
      change  lesson   size  day  held by  receipts  spread
      Gulu#1  urgent  300KB    1   2 of 2    0 of 1  everywhere by day 4
      Gulu#2  exam    400KB    1   1 of 2    0 of 1  not at Lira
      Gulu#3  exam    400KB    2   2 of 2    0 of 1  everywhere by day 4

    Which versions the schools show
      urgent  Gulu#1  everywhere
      exam    Gulu#3  everywhere

    """
  expect_output(plan, "", expected)
}

test "an urgent part that's put back stays ahead of what isn't urgent" with scenarios {
  plan = """
    school Gulu
    school Lira
    stick red 1MB
    parts 300KB
    day 1 edit Gulu quiz 200KB
    day 1 edit Gulu film 1100KB urgent
    day 1 trip red Gulu Lira Gulu Lira
    """
  expected = """
    Day 1: Gulu edits quiz, as Gulu#1 (200KB)
    Day 1: Gulu edits film, as Gulu#2 (1100KB, 4 parts, urgent)
    Day 1: red is at Gulu, bound for Lira
      read: nothing new
      load: 900,020 of 1,000,000 bytes
        Gulu#2/1-3  film  900KB  urgent; no word from Lira
        receipts: Gulu
      no room for: Gulu#1, Gulu#2/4
    Day 2: red is at Lira, bound for Gulu
      read: Gulu#2/1-3; receipts from Gulu
      load: 900,040 of 1,000,000 bytes
        spare: Gulu#2/1-3
        receipts: Gulu, Lira
    Day 3: red is at Gulu, bound for Lira
      read: receipts from Lira
      load: 700,040 of 1,000,000 bytes
        Gulu#2/4  film  200KB  urgent; lacked by Lira
        Gulu#1    quiz  200KB  lacked by Lira
        spare: Gulu#2/1
        receipts: Gulu, Lira
      gave way: Gulu#2/2-3
    Day 4: red is at Lira, with no stops to come
      read: Gulu#1, Gulu#2/4; completes Gulu#2
      load: 700,040 of 1,000,000 bytes
        spare: Gulu#1, Gulu#2/1, Gulu#2/4
        receipts: Gulu, Lira

    How far each change has spread, and how many receipts for it its author has
      change  lesson    size  day  held by  receipts  spread
      Gulu#1  quiz     200KB    1   2 of 2    0 of 1  everywhere by day 4
      Gulu#2  film    1100KB    1   2 of 2    0 of 1  everywhere by day 4

    Which versions the schools show
      quiz  Gulu#1  everywhere
      film  Gulu#2  everywhere

    """
  expect_output(plan, "", expected)
}

test "a lesson that the next stop lacks goes before one that was saved first" with scenarios {
  plan = """
    school Gulu
    school Lira
    school Soroti
    stick red 1MB
    day 1 trip red Soroti Lira Gulu
    day 4 edit Gulu maps 600KB
    day 4 trip red Gulu Lira Gulu
    day 8 edit Gulu songs 600KB
    day 8 trip red Gulu Lira Soroti
    """
  expected = """
    Day 1: red is at Soroti, bound for Lira, Gulu
      read: nothing new
      load: 8 of 1,000,000 bytes
        receipts: Soroti
    Day 2: red is at Lira, bound for Gulu
      read: receipts from Soroti
      load: 16 of 1,000,000 bytes
        receipts: Lira, Soroti
    Day 3: red is at Gulu, bound for Lira
      read: receipts from Lira, Soroti
      load: 24 of 1,000,000 bytes
        receipts: Gulu, Lira, Soroti
    Day 4: Gulu edits maps, as Gulu#1 (600KB)
    Day 4: red is at Gulu, bound for Lira
      read: nothing new
      load: 600,036 of 1,000,000 bytes
        Gulu#1  maps  600KB  lacked by Lira
        receipts: Gulu, Lira, Soroti
    Day 5: red is at Lira, bound for Gulu
      read: Gulu#1; receipts from Gulu
      load: 600,048 of 1,000,000 bytes
        spare: Gulu#1
        receipts: Gulu, Lira, Soroti
    Day 6: red is at Gulu, bound for Lira, Soroti
      read: receipts from Lira
      load: 600,048 of 1,000,000 bytes
        Gulu#1  maps  600KB  lacked by Soroti
        receipts: Gulu, Lira, Soroti
    Day 8: Gulu edits songs, as Gulu#2 (600KB)
    Day 8: red is at Gulu, bound for Lira, Soroti
      read: nothing new
      load: 600,048 of 1,000,000 bytes
        Gulu#2  songs  600KB  lacked by Lira, Soroti
        receipts: Gulu, Lira, Soroti
      no room for: Gulu#1
    Day 9: red is at Lira, bound for Soroti
      read: Gulu#2; receipts from Gulu
      load: 600,048 of 1,000,000 bytes
        Gulu#1  maps  600KB  lacked by Soroti
        receipts: Gulu, Lira, Soroti
      no room for: Gulu#2
    Day 10: red is at Soroti, with no stops to come
      read: Gulu#1; receipts from Gulu, Lira
      load: 600,060 of 1,000,000 bytes
        spare: Gulu#1
        receipts: Gulu, Lira, Soroti

    How far each change has spread, and how many receipts for it its author has
      change  lesson   size  day  held by  receipts  spread
      Gulu#1  maps    600KB    4   3 of 3    1 of 2  everywhere by day 10
      Gulu#2  songs   600KB    8   2 of 3    0 of 2  not at Soroti

    Which versions the schools show
      maps   Gulu#1  everywhere
      songs  Gulu#2  at Gulu, Lira
      songs  none    at Soroti

    """
  expect_output(plan, "", expected)
}

test "a part that's put back goes behind a lesson that the next stop already has" with scenarios {
  plan = """
    school Gulu
    school Lira
    school Soroti
    stick red 1MB
    parts 300KB
    day 1 edit Lira quiz 200KB
    day 1 trip red Soroti Lira Gulu
    day 8 edit Gulu film 1500KB
    day 8 trip red Gulu Lira Soroti
    """
  expected = """
    Day 1: Lira edits quiz, as Lira#1 (200KB)
    Day 1: red is at Soroti, bound for Lira, Gulu
      read: nothing new
      load: 8 of 1,000,000 bytes
        receipts: Soroti
    Day 2: red is at Lira, bound for Gulu
      read: receipts from Soroti
      load: 200,028 of 1,000,000 bytes
        Lira#1  quiz  200KB  no word from Gulu
        receipts: Lira, Soroti
    Day 3: red is at Gulu, bound for Lira, Soroti
      read: Lira#1; receipts from Lira, Soroti
      load: 200,048 of 1,000,000 bytes
        Lira#1  quiz  200KB  lacked by Soroti
        receipts: Gulu, Lira, Soroti
    Day 8: Gulu edits film, as Gulu#1 (1500KB, 5 parts)
    Day 8: red is at Gulu, bound for Lira, Soroti
      read: nothing new
      load: 800,060 of 1,000,000 bytes
        Gulu#1/1  film  300KB  lacked by Lira, Soroti
        Lira#1    quiz  200KB  lacked by Soroti
        Gulu#1/2  film  300KB  lacked by Lira, Soroti
        receipts: Gulu, Lira, Soroti
      no room for: Gulu#1/3-5
    Day 9: red is at Lira, bound for Soroti
      read: Gulu#1/1-2; receipts from Gulu
      load: 800,072 of 1,000,000 bytes
        Lira#1      quiz  200KB  lacked by Soroti
        Gulu#1/1-2  film  600KB  lacked by Soroti
        receipts: Gulu, Lira, Soroti
    Day 10: red is at Soroti, with no stops to come
      read: Gulu#1/1-2, Lira#1; receipts from Gulu, Lira
      load: 800,096 of 1,000,000 bytes
        spare: Gulu#1/1-2, Lira#1
        receipts: Gulu, Lira, Soroti

    How far each change has spread, and how many receipts for it its author has
      change  lesson    size  day  held by  receipts  spread
      Lira#1  quiz     200KB    1   3 of 3    1 of 2  everywhere by day 10
      Gulu#1  film    1500KB    8   1 of 3    0 of 2  not at Lira (2 of 5 parts), Soroti (2 of 5 parts)

    Which versions the schools show
      quiz  Lira#1  everywhere
      film  Gulu#1  at Gulu
      film  none    at Lira, Soroti

    """
  expect_output(plan, "", expected)
}

const atlas_and_exam = """
  school Gulu
  school Lira
  stick red 1MB
  day 1 edit Gulu atlas 900KB
  day 1 edit Gulu exam 200KB urgent

  """

test "a delivered exam doesn't block a one-way road" with scenarios {
  var plan: Text = atlas_and_exam
  for day in 1..=78 by 7 {
    plan += "day {day} trip red Gulu Lira\nday {day + 3} lose red\n"
  }

  expected = """
    How far each change has spread, and how many receipts for it its author has
      change  lesson   size  day  held by  receipts  spread
      Gulu#1  atlas   900KB    1   2 of 2    0 of 1  everywhere by day 65
      Gulu#2  exam    200KB    1   2 of 2    0 of 1  everywhere by day 2

    Which versions the schools show
      atlas  Gulu#1  everywhere
      exam   Gulu#2  everywhere

    """
  expect_output(plan, "--summary", expected)
}

test "a stop's first receipt brings back a mark that had worn off" with scenarios {
  var plan: Text = atlas_and_exam
  for day in 1..=64 by 7 {
    plan += "day {day} trip red Gulu Lira\nday {day + 1} lose red\n"
  }

  plan += "day 71 trip red Lira Gulu Lira Gulu Lira\n"
  expected = """
    How far each change has spread, and how many receipts for it its author has
      change  lesson   size  day  held by  receipts  spread
      Gulu#1  atlas   900KB    1   2 of 2    0 of 1  everywhere by day 75
      Gulu#2  exam    200KB    1   2 of 2    1 of 1  everywhere by day 73

    Which versions the schools show
      atlas  Gulu#1  everywhere
      exam   Gulu#2  everywhere

    """
  expect_output(plan, "--summary", expected)
}

test "the summary ends with the edits that weren't saved, even if a later one was" with scenarios {
  plan = """
    school Gulu
    school Lira
    stick red 1MB
    day 1 edit Gulu quiz1 20KB
    day 1 trip red Gulu Lira Gulu
    day 8 cut Gulu after 1
    day 8 edit Gulu quiz2 20KB
    day 8 edit Gulu exam 200KB urgent
    day 5 cut Lira
    day 5 edit Lira maps 300KB
    day 9 edit Gulu exam 200KB urgent
    day 9 trip red Gulu Lira Gulu
    """
  expected = """
    How far each change has spread, and how many receipts for it its author has
      change  lesson   size  day  held by  receipts  spread
      Gulu#1  quiz1    20KB    1   2 of 2    1 of 1  everywhere by day 2
      Gulu#2  quiz2    20KB    8   2 of 2    1 of 1  everywhere by day 10
      Gulu#3  exam    200KB    9   2 of 2    1 of 1  everywhere by day 10

    Which versions the schools show
      quiz1  Gulu#1  everywhere
      quiz2  Gulu#2  everywhere
      exam   Gulu#3  everywhere

    Edits that weren't saved
      maps at Lira, day 5
      exam at Gulu, day 8

    """
  expect_output(plan, "--summary", expected)
}

test "an edit that wasn't saved is listed though no change was" with scenarios {
  plan = """
    school Gulu
    school Lira
    stick red 1MB
    day 1 cut Gulu
    day 1 edit Gulu quiz 20KB
    """
  expected = """
    Day 1: Gulu has no power
    Day 1: Gulu edits quiz, but has no power to save it

    No changes were saved.

    Edits that weren't saved
      quiz at Gulu, day 1

    """
  expect_output(plan, "", expected)
}

// The rest of the first line of a load that begins with `label`, from `day` on.
fn loaded_on(day: Int, actions: Str, label: Str = "Gulu#") -> Text {
  stop = output_of(actions).cut_text("Day {day}: ").1 else panic("nothing happens that day")
  line = stop.cut_text("\n    {label}").1 else panic("nothing is loaded")
  line.cut('\n').0
}

// Only one of these fits, and Lira never answers. Days 1 and 3 load maps and then verbs.
const two_lessons = """
  day 1 edit Gulu maps 600B
  day 1 edit Gulu verbs 600B
  day 1 trip red Gulu Lira Gulu
  day 2 cut Lira
  day 9 cut Lira

  """

test "a parked load is a turn only if the stick leaves with it, or is lost" with scenarios {
  (actions, day, lesson) = each(
    ("day 8 trip red Gulu Lira", 8, "verbs"),
    ("day 6 trip red Gulu Gulu Gulu Lira", 8, "verbs"),
    ("day 6 trip red Gulu Gulu Gulu Lira\nday 7 cut Gulu", 8, "verbs"),
    ("day 8 trip red Gulu Lira\nday 3 cut Gulu", 8, "verbs"),
    ("day 8 trip red Gulu Lira\nday 5 lose red", 8, "maps"),
    ("day 8 trip red Gulu Lira Gulu Lira\nday 8 cut Gulu", 10, "maps"),
    ("day 8 trip red Gulu Lira\nstick blue 1KB\nday 5 trip blue Gulu Lira", 5, "verbs"),
  )
  with_tool(() => {
    expect loaded_on(day, two_lessons + actions).contains(lesson)
  })
}

test "a receipt starts over the turn of a parked load that left" with scenarios {
  actions = """
    day 1 edit Gulu maps 600B
    day 1 edit Gulu verbs 600B
    day 1 trip red Gulu
    day 2 cut Gulu
    day 2 trip red Gulu Lira Gulu Lira
    day 3 cut Lira
    stick blue 1KB
    day 2 trip blue Lira Gulu
    """
  with_tool(() => { expect loaded_on(4, actions).contains("maps") })
}

test "a load that's done over doesn't cost a receipt its place" with scenarios {
  var actions = "stick tiny 8B\n"
  for day in [1, 8, 15] { actions += "day {day} trip tiny Gulu Lira Gulu\n" }
  with_tool(() => {
    expect [1, 8, 15].map(day => loaded_on(day, actions, "receipts: "))[..]
      == ["Gulu", "Lira", "Gulu"]
  })
}

test "a stick is loaded for its next trip too while its last stop is silent" with scenarios {
  var actions = "day 3 cut Soroti\nday 10 cut Soroti after 1\nday 17 cut Soroti\n"
  for week in 0..6 { actions += "day {1 + week * 7} trip red Gulu Lira Soroti\n" }
  with_tool(() => {
    expect output_of(actions).lines().filter(line => line.contains("is at Lira")) == [
      "Day 2: red is at Lira, bound for Soroti",
      "Day 9: red is at Lira, bound for Soroti",
      "Day 16: red is at Lira, bound for Soroti",
      "Day 23: red is at Lira, bound for Soroti, Gulu",
      "Day 30: red is at Lira, bound for Soroti",
      "Day 37: red is at Lira, bound for Soroti",
    ]
  })
}

test "a replaced change's row says urgent only at a school that lacks the replacement"
    with scenarios {
  actions = """
    day 1 edit Gulu exam 200B urgent
    day 1 edit Gulu exam 2KB
    day 1 trip red Gulu Lira Soroti
    """
  with_tool(() => {
    expect loaded_on(1, actions) == "1  exam  200B  no word from Lira, Soroti"
    expect loaded_on(2, actions) == "1  exam  200B  urgent; no word from Soroti"
  })
}

// Compares line by line, so that a failure shows the first that differs.
fn expect_lines(plan: Plan, options: Str, expected: [Text]) {
  result = run_command(options, input: typed(plan))
  expect result.exit_code == 0 and result.stderr == ""
  printed = result.stdout.lines().map(line => line.words().list().join(" "))
  for at, line in expected { expect printed.get(at) == line }
  expect printed.size == expected.size
}

test "all that's printed for a drawn plan is what the model says" (sketch: Sketch) with scenarios {
  plan = sketch.plan()
  (days, report) = expected_lines(plan)
  with_tool(() => {
    expect_lines(plan, "", days + [""] + report)
    expect_lines(plan, "--summary", report)
  })
}

test "all that's printed with random mishaps is what the model says" (
  sketch: Sketch,
  chance: luck.Percent,
  seed: u16,
) with scenarios {
  var unlucky = sketch.plan()
  luck.add_mishaps(edit unlucky, chance, seed)
  (days, report) = expected_lines(unlucky)
  with_tool(() => {
    expect_lines(sketch.plan(), "--mishaps {chance} --seed {seed}", days + [""] + report)
  })
}

// The edit that a line of the report is about, whether it was saved or not.
fn edit_in(line: Str) -> Text? {
  match line.words().list() {
    [change, lesson, _, day, _, "of", ..] => "{lesson} at {change.cut('#').0}, day {day}"
    [_, "at", _, "day", _] => "{line.trim()}"
    else => none
  }
}

test "every edit in a plan is in the report just once" (
  sketch: Sketch,
  chance: luck.Percent,
  seed: u16,
) with scenarios {
  plan = sketch.plan()
  edits = plan.edits.map(each => "{each.lesson} at {plan.schools[each.school]}, day {each.day}")
  with_tool(() => {
    report = run_command("--summary --mishaps {chance} --seed {seed}", input: typed(plan)).stdout
    expect report.lines().filter_map(edit_in).sorted() == edits.sorted()
  })
}

fn expect_as_modeled(plan: Plan) {
  (days, report) = expected_lines(plan)
  with_tool(() => expect_lines(plan, "", days + [""] + report))
}

test "all that's printed once turns grow long is what the model says" (silence: Silence)
    with scenarios {
  expect_as_modeled(silence.plan())
}

test "all that's printed for a drawn plan with parts is what the model says" (
  sketch: Sketch,
  part_size: PartBytes,
  chance: luck.Percent,
) with scenarios {
  set_time_limit(120s)
  var plan = Plan { ..sketch.plan(), part_size }
  luck.add_mishaps(edit plan, chance, 1)

  // This makes more of the changes larger than a stick.
  for edit change in plan.edits { change.size *= 2 }
  expect_as_modeled(plan)
}

test "all that's printed once parts' turns grow long is what the model says" (
  silence: Silence,
  part_size: PartBytes,
) with scenarios {
  set_time_limit(120s)
  var plan = Plan { ..silence.plan(), part_size }
  for edit change in plan.edits { change.size *= 2 }
  expect_as_modeled(plan)
}

test "all that's printed for a drawn plan with urgent edits is what the model says" (
  sketch: Sketch,
  marks: Marks,
  part_size: PartBytes?,
  chance: luck.Percent,
) with scenarios {
  set_time_limit(120s)
  var plan = marked(Plan { ..sketch.plan(), part_size }, marks)
  luck.add_mishaps(edit plan, chance, 1)
  expect_as_modeled(plan)
}

test "all that's printed for urgent edits and silent schools is what the model says" (
  silence: Silence,
  marks: Marks,
) with scenarios {
  expect_as_modeled(marked(silence.plan(), marks))
}

test "all that's printed once lessons are overdue is what the model says" (
  rush: Rush,
  part_size: PartBytes?,
  is_unlucky: Bool,
) with scenarios {
  set_time_limit(120s)
  var plan = Plan { ..rush.plan(), part_size }
  luck.add_mishaps(edit plan, if is_unlucky { 20 } else { 0 }, 1)
  expect_as_modeled(plan)
}

test "all that's printed once marks wear off is what the model says" (losses: Losses, marks: Marks)
    with scenarios {
  set_time_limit(120s)
  expect_as_modeled(marked(losses.plan(), marks))
}

// Drawn plans seldom have a lesson whose long turns are out of step at two stops.
test "receipts leave room by the stop that has had the most long turns" with scenarios {
  silence = Silence {
    stops: [2, 1, 2],
    sizes: [1, 1, 1],
    authors: [0, 0, 2],
    last_days: [1, 1, none, none],
  }

  expect_as_modeled(silence.plan())
}

test "too many parts, or a parts line below an edit, is a mistake in the plan" with scenarios {
  (input, message) = each(
    (
      "school Gulu\nparts 1KB\nday 1 edit Gulu film 1000001B\n",
      "line 3: this edit would make over 1,000 parts",
    ),
    (
      "school Gulu\nschool Lira\nday 1 edit Gulu film 2MB\nparts 300KB\n",
      "line 4: the parts line has to be above every edit",
    ),
  )
  with_tool(() => {
    expect run_command("", input: input)
      == CommandResult { exit_code: 1, stderr: "sticks: {message}\n" }
  })
}

test "each exit code" with scenarios {
  with_tool(() => {
    expect run_command("", input: "day 1 cut Gulu") == CommandResult {
      exit_code: 1,
      stderr: "sticks: line 1: no school called Gulu is declared above\n",
    }

    expect run_command("x")
      == CommandResult { exit_code: 2, stderr: "sticks: \"x\": no such file or folder\n" }
    expect run_command("--mishaps 101").exit_code == 2
    expect run_command("--help").stdout.contains("usage")
  })
}

// Trips from Gulu to Lira, from day 8. The first are lost on the way, and the rest once they've
// arrived, so no receipt comes back.
fn weekly_trips(lost: Size, arriving: Size) -> Text {
  var lines = ""
  for week in 0..lost + arriving {
    day = 8 + week * 7
    lines += "day {day} trip red Gulu Lira\nday {day + if week < lost { 1 } else { 2 }} lose red\n"
  }

  lines
}

test "delays overlap, a late trip holds up the next, and a loss ends a delay" with scenarios {
  plan = """
    school Gulu
    school Lira
    school Soroti
    stick red 1MB
    day 1 edit Gulu maps 300KB
    day 1 trip red Gulu Lira
    day 2 delay red 4
    day 3 delay red 2
    day 4 trip red Soroti Gulu
    day 8 delay red 30
    day 9 lose red
    day 10 trip red Lira Gulu
    """
  expected = """
    Day 1: Gulu edits maps, as Gulu#1 (300KB)
    Day 1: red is at Gulu, bound for Lira
      read: nothing new
      load: 300,020 of 1,000,000 bytes
        Gulu#1  maps  300KB  no word from Lira
        receipts: Gulu
    Day 2: red is held up for 4 days
    Day 3: red is held up for 2 days
    Day 6: red is at Lira, bound for Soroti, Gulu
      read: Gulu#1; receipts from Gulu
      load: 300,040 of 1,000,000 bytes
        Gulu#1  maps  300KB  no word from Soroti
        receipts: Gulu, Lira
    Day 7: red is at Soroti, bound for Gulu
      read: Gulu#1; receipts from Gulu, Lira
      load: 300,060 of 1,000,000 bytes
        spare: Gulu#1
        receipts: Gulu, Lira, Soroti
    Day 8: red is held up for 30 days
    Day 9: red is lost, and misses Gulu
    Day 10: red is at Lira, bound for Gulu
      read: nothing new
      load: 40 of 1,000,000 bytes
        receipts: Gulu, Lira
    Day 11: red is at Gulu, with no stops to come
      read: receipts from Lira
      load: 40 of 1,000,000 bytes
        receipts: Gulu, Lira

    How far each change has spread, and how many receipts for it its author has
      change  lesson   size  day  held by  receipts  spread
      Gulu#1  maps    300KB    1   3 of 3    1 of 2  everywhere by day 7

    Which versions the schools show
      maps  Gulu#1  everywhere

    """
  expect_output(plan, "", expected)
}

test "a plan from Notepad is read, and an edit settles a conflict where two sticks meet"
    with scenarios {
  plan = """
    # Two sticks meet at Lira.
    school Gulu
    school Lira
    school Soroti
    stick red 1MB
    stick blue 1MB

    day 5 trip blue Lira Soroti
    day 5 trip red Lira Gulu
    day 4 edit Lira maps 300KB  # Lira has both versions by now.
    day 1 trip blue Soroti Lira
    day 1 trip red Gulu Lira
    day 1 edit Soroti maps 200KB
    day 1 edit Gulu maps 100KB

    """
  expected = """
    Day 1: Soroti edits maps, as Soroti#1 (200KB)
    Day 1: Gulu edits maps, as Gulu#1 (100KB)
    Day 1: red is at Gulu, bound for Lira
      read: nothing new
      load: 100,020 of 1,000,000 bytes
        Gulu#1  maps  100KB  no word from Lira
        receipts: Gulu
    Day 1: blue is at Soroti, bound for Lira
      read: nothing new
      load: 200,020 of 1,000,000 bytes
        Soroti#1  maps  200KB  no word from Lira
        receipts: Soroti
    Day 2: red is at Lira, bound for Gulu
      read: Gulu#1; receipts from Gulu
      load: 100,040 of 1,000,000 bytes
        spare: Gulu#1
        receipts: Gulu, Lira
    Day 2: blue is at Lira, bound for Soroti
      read: Soroti#1; receipts from Soroti
      load: 300,072 of 1,000,000 bytes
        Gulu#1  maps  100KB  lacked by Soroti
        spare: Soroti#1
        receipts: Gulu, Lira, Soroti
    Day 4: Lira edits maps, as Lira#1 (300KB)
    Day 5: red is at Lira, bound for Gulu
      read: nothing new
      load: 600,084 of 1,000,000 bytes
        Lira#1    maps  300KB  lacked by Gulu
        Soroti#1  maps  200KB  lacked by Gulu
        spare: Gulu#1
        receipts: Gulu, Lira, Soroti
    Day 5: blue is at Lira, bound for Soroti
      read: nothing new
      load: 600,084 of 1,000,000 bytes
        Lira#1  maps  300KB  lacked by Soroti
        Gulu#1  maps  100KB  lacked by Soroti
        spare: Soroti#1
        receipts: Gulu, Lira, Soroti
    Day 6: red is at Gulu, with no stops to come
      read: Lira#1, Soroti#1; receipts from Lira, Soroti
      load: 600,108 of 1,000,000 bytes
        spare: Gulu#1, Lira#1, Soroti#1
        receipts: Gulu, Lira, Soroti
    Day 6: blue is at Soroti, with no stops to come
      read: Gulu#1, Lira#1; receipts from Gulu, Lira
      load: 600,108 of 1,000,000 bytes
        spare: Gulu#1, Lira#1, Soroti#1
        receipts: Gulu, Lira, Soroti

    How far each change has spread, and how many receipts for it its author has
      change    lesson   size  day  held by  receipts  spread
      Soroti#1  maps    200KB    1   3 of 3    1 of 2  everywhere by day 6
      Gulu#1    maps    100KB    1   3 of 3    1 of 2  everywhere by day 6
      Lira#1    maps    300KB    4   3 of 3    0 of 2  everywhere by day 6

    Which versions the schools show
      maps  Lira#1  everywhere

    """
  with_tool(() => {
    write_file("term.plan", "\u{feff}" + plan.replace("\n", "\r\n"))
    expect run_command("term.plan") == CommandResult { exit_code: 0, stdout: expected }
  })
}

test "an atlas is overdue after nine urgent quizzes, and goes before the tenth" with scenarios {
  var plan: Text = """
    school Gulu
    school Lira
    stick red 1MB
    day 1 trip red Gulu Lira Gulu
    day 8 edit Gulu atlas 900KB

    """
  for week in 1..=11 {
    day = 1 + week * 7
    plan += "day {day} edit Gulu quiz{week} 200KB urgent\nday {day} trip red Gulu Lira Gulu\n"
  }

  expected = """
    How far each change has spread, and how many receipts for it its author has
      change   lesson   size  day  held by  receipts  spread
      Gulu#1   atlas   900KB    8   2 of 2    1 of 1  everywhere by day 72
      Gulu#2   quiz1   200KB    8   2 of 2    1 of 1  everywhere by day 9
      Gulu#3   quiz2   200KB   15   2 of 2    1 of 1  everywhere by day 16
      Gulu#4   quiz3   200KB   22   2 of 2    1 of 1  everywhere by day 23
      Gulu#5   quiz4   200KB   29   2 of 2    1 of 1  everywhere by day 30
      Gulu#6   quiz5   200KB   36   2 of 2    1 of 1  everywhere by day 37
      Gulu#7   quiz6   200KB   43   2 of 2    1 of 1  everywhere by day 44
      Gulu#8   quiz7   200KB   50   2 of 2    1 of 1  everywhere by day 51
      Gulu#9   quiz8   200KB   57   2 of 2    1 of 1  everywhere by day 58
      Gulu#10  quiz9   200KB   64   2 of 2    1 of 1  everywhere by day 65
      Gulu#11  quiz10  200KB   71   2 of 2    1 of 1  everywhere by day 79
      Gulu#12  quiz11  200KB   78   2 of 2    1 of 1  everywhere by day 79

    Which versions the schools show
      atlas   Gulu#1   everywhere
      quiz1   Gulu#2   everywhere
      quiz2   Gulu#3   everywhere
      quiz3   Gulu#4   everywhere
      quiz4   Gulu#5   everywhere
      quiz5   Gulu#6   everywhere
      quiz6   Gulu#7   everywhere
      quiz7   Gulu#8   everywhere
      quiz8   Gulu#9   everywhere
      quiz9   Gulu#10  everywhere
      quiz10  Gulu#11  everywhere
      quiz11  Gulu#12  everywhere

    """
  expect_output(plan, "--summary", expected)
}

test "a mark wears off after 36 loads for a stop that's known to lack the change" with scenarios {
  var plan: Text = """
    school Gulu
    school Lira
    stick red 1MB
    day 1 trip red Lira Gulu
    day 3 edit Gulu atlas 900KB
    day 3 edit Gulu exam 200KB urgent

    """
  plan += weekly_trips(lost: 35, arriving: 3)
  expected = """
    How far each change has spread, and how many receipts for it its author has
      change  lesson   size  day  held by  receipts  spread
      Gulu#1  atlas   900KB    3   2 of 2    0 of 1  everywhere by day 261
      Gulu#2  exam    200KB    3   2 of 2    0 of 1  everywhere by day 254

    Which versions the schools show
      atlas  Gulu#1  everywhere
      exam   Gulu#2  everywhere

    """
  expect_output(plan, "--summary", expected)
}

test "after nine loads each, two lessons take long turns" with scenarios {
  var plan: Text = """
    school Gulu
    school Lira
    stick red 1MB
    day 1 trip red Lira Gulu
    day 3 edit Gulu atlas 900KB
    day 3 edit Gulu choir 900KB

    """
  plan += weekly_trips(lost: 19, arriving: 7)
  expected = """
    How far each change has spread, and how many receipts for it its author has
      change  lesson   size  day  held by  receipts  spread
      Gulu#1  atlas   900KB    3   2 of 2    0 of 1  everywhere by day 142
      Gulu#2  choir   900KB    3   2 of 2    0 of 1  everywhere by day 184

    Which versions the schools show
      atlas  Gulu#1  everywhere
      choir  Gulu#2  everywhere

    """
  expect_output(plan, "--summary", expected)
}

test "a lesson that fills the stick takes turns with receipts" with scenarios {
  plan = """
    school Gulu
    school Lira
    stick red 1MB
    day 1 edit Gulu atlas 1MB
    day 1 trip red Gulu Lira
    day 2 lose red
    day 3 trip red Gulu Lira
    day 5 lose red
    day 6 trip red Gulu Lira Gulu
    """
  expected = """
    Day 1: Gulu edits atlas, as Gulu#1 (1MB)
    Day 1: red is at Gulu, bound for Lira
      read: nothing new
      load: 1,000,000 of 1,000,000 bytes
        Gulu#1  atlas  1MB  no word from Lira
    Day 2: red is lost, and misses Lira
    Day 3: red is at Gulu, bound for Lira
      read: nothing new
      load: 20 of 1,000,000 bytes
        receipts: Gulu
      no room for: Gulu#1
    Day 4: red is at Lira, bound for Gulu
      read: receipts from Gulu
      load: 28 of 1,000,000 bytes
        receipts: Gulu, Lira
    Day 5: red is lost
    Day 6: red is at Gulu, bound for Lira
      read: nothing new
      load: 1,000,000 of 1,000,000 bytes
        Gulu#1  atlas  1MB  no word from Lira
    Day 7: red is at Lira, bound for Gulu
      read: Gulu#1
      load: 40 of 1,000,000 bytes
        receipts: Gulu, Lira
      gave way: Gulu#1
    Day 8: red is at Gulu, with no stops to come
      read: receipts from Lira
      load: 40 of 1,000,000 bytes
        receipts: Gulu, Lira

    How far each change has spread, and how many receipts for it its author has
      change  lesson  size  day  held by  receipts  spread
      Gulu#1  atlas    1MB    1   2 of 2    1 of 1  everywhere by day 7

    Which versions the schools show
      atlas  Gulu#1  everywhere

    """
  expect_output(plan, "", expected)
}

test "a silent school isn't counted as the next stop" with scenarios {
  plan = """
    school Gulu
    school Lira
    school Soroti
    school Mbale
    stick red 1MB
    stick blue 1MB
    day 1 trip red Mbale Mbale Mbale
    day 1 cut Mbale
    day 2 cut Mbale
    day 3 cut Mbale
    day 1 edit Lira maps 600KB
    day 1 trip blue Soroti Lira Gulu
    day 8 edit Gulu songs 600KB
    day 8 trip red Gulu Mbale Lira Soroti
    day 9 cut Mbale
    """
  expected = """
    Day 1: Mbale has no power
    Day 1: Lira edits maps, as Lira#1 (600KB)
    Day 1: red is at Mbale, bound for Gulu, Lira, Soroti
      read: nothing new
      the power is out, so the load isn't finished
      load: 0 of 1,000,000 bytes
    Day 1: blue is at Soroti, bound for Lira, Gulu
      read: nothing new
      load: 8 of 1,000,000 bytes
        receipts: Soroti
    Day 2: Mbale has no power
    Day 2: red is at Mbale, bound for Gulu, Lira, Soroti
      read: nothing new
      the power is out, so the load isn't finished
      load: 0 of 1,000,000 bytes
    Day 2: blue is at Lira, bound for Gulu
      read: receipts from Soroti
      load: 600,028 of 1,000,000 bytes
        Lira#1  maps  600KB  no word from Gulu
        receipts: Lira, Soroti
    Day 3: Mbale has no power
    Day 3: red is at Mbale, bound for Gulu, Lira, Soroti
      read: nothing new
      the power is out, so the load isn't finished
      load: 0 of 1,000,000 bytes
    Day 3: blue is at Gulu, with no stops to come
      read: Lira#1; receipts from Lira, Soroti
      load: 600,048 of 1,000,000 bytes
        spare: Lira#1
        receipts: Gulu, Lira, Soroti
    Day 8: Gulu edits songs, as Gulu#1 (600KB)
    Day 8: red is at Gulu, bound for Mbale, Lira, Soroti
      read: nothing new
      load: 600,060 of 1,000,000 bytes
        Gulu#1  songs  600KB  lacked by Lira, Soroti; no word from Mbale
        receipts: Gulu, Lira, Soroti
      no room for: Lira#1
    Day 9: Mbale has no power
    Day 9: red is at Mbale, bound for Lira, Soroti
      read: cut short
      the power is out, so the load isn't finished
      load: 600,060 of 1,000,000 bytes
        Gulu#1  songs  600KB  no word from Lira, Soroti
        receipts: Gulu, Lira, Soroti
    Day 10: red is at Lira, bound for Soroti
      read: Gulu#1; receipts from Gulu
      load: 600,072 of 1,000,000 bytes
        Lira#1  maps  600KB  lacked by Soroti
        receipts: Gulu, Lira, Soroti
      no room for: Gulu#1
    Day 11: red is at Soroti, with no stops to come
      read: Lira#1; receipts from Gulu, Lira
      load: 600,084 of 1,000,000 bytes
        spare: Lira#1
        receipts: Gulu, Lira, Soroti

    How far each change has spread, and how many receipts for it its author has
      change  lesson   size  day  held by  receipts  spread
      Lira#1  maps    600KB    1   3 of 4    1 of 3  not at Mbale
      Gulu#1  songs   600KB    8   2 of 4    0 of 3  not at Soroti, Mbale

    Which versions the schools show
      maps   Lira#1  at Gulu, Lira, Soroti
      maps   none    at Mbale
      songs  Gulu#1  at Gulu, Lira
      songs  none    at Soroti, Mbale

    """
  expect_output(plan, "", expected)
}

test "a file that's missing is named" with scenarios {
  with_tool(() => {
    expect run_command("missing.plan") == CommandResult {
      exit_code: 2,
      stderr: "sticks: \"missing.plan\": no such file or folder\n",
    }
  })
}
