// What the command prints for ordinary stops and mishaps, and its closing report.
import server/scenarios { run_command }
import ../luck
import ../main { expect_lines, expect_output, output_of, with_tool }
import ../model_output { expected_lines }
import ../sketches { Sketch, typed }

// The edit that a line of the report is about, whether it was saved or not.
fn edit_in(line: Str) -> Text? {
  match line.words().list() {
    [change, lesson, _, day, _, "of", ..] => "{lesson} at {change.cut('#').0}, day {day}"
    [_, "at", _, "day", _] => "{line.trim()}"
    else => none
  }
}

// --- Worked examples ---

test "each load is printed, with its reasons" with scenarios {
  actions = """
    day 1 edit Gulu maps 600B
    day 1 edit Gulu film 2KB
    day 1 edit Lira verbs 500B
    day 2 trip red Gulu Lira Gulu Soroti
    day 3 reread red
    """
  expected = """
    Day 1: Gulu edits maps, as Gulu#1 (600B)
    Day 1: Gulu edits film, as Gulu#2 (2KB)
    Day 1: Lira edits verbs, as Lira#1 (500B)
    Day 2: red is at Gulu, bound for Lira, Soroti
      read: nothing new
      load: 620 of 1,000 bytes
        Gulu#1  maps  600B  no word from Lira, Soroti
        receipts: Gulu
      too large for this stick: Gulu#2
    Day 3: red is at Lira, bound for Gulu, Soroti
      read: Gulu#1; receipts from Gulu
      read again: nothing new
      load: 552 of 1,000 bytes
        Lira#1  verbs  500B  lacked by Gulu; no word from Soroti
        receipts: Gulu, Lira
      no room for: Gulu#1
    Day 4: red is at Gulu, bound for Soroti
      read: Lira#1; receipts from Lira
      load: 664 of 1,000 bytes
        Gulu#1  maps  600B  no word from Soroti
        receipts: Gulu, Lira
      no room for: Lira#1
      too large for this stick: Gulu#2
    Day 5: red is at Soroti, with no stops to come
      read: Gulu#1; receipts from Gulu, Lira
      load: 684 of 1,000 bytes
        spare: Gulu#1
        receipts: Gulu, Lira, Soroti

    How far each change has spread, and how many receipts for it its author has
      change  lesson  size  day  held by  receipts  spread
      Gulu#1  maps    600B    1   3 of 3    1 of 2  everywhere by day 5
      Gulu#2  film     2KB    1   1 of 3    0 of 2  not at Lira, Soroti
      Lira#1  verbs   500B    1   2 of 3    0 of 2  not at Soroti

    Which versions the schools show
      maps   Gulu#1  everywhere
      film   Gulu#2  at Gulu
      film   none    at Lira, Soroti
      verbs  Lira#1  at Gulu, Lira
      verbs  none    at Soroti

    """
  with_tool(() => { expect output_of(actions) == expected })
}

test "mishaps are printed, and a cut lasts only for its day" with scenarios {
  actions = """
    day 1 edit Gulu maps 100B
    day 1 edit Gulu verbs 100B
    day 2 cut Gulu after 4
    day 2 cut Gulu after 9
    day 2 cut Lira
    day 2 edit Lira soil 100B
    day 2 trip red Gulu Lira Soroti
    day 3 delay red 1
    day 5 lose red
    """
  expected = """
    Day 1: Gulu edits maps, as Gulu#1 (100B)
    Day 1: Gulu edits verbs, as Gulu#2 (100B)
    Day 2: Gulu has power for 4 writes
    Day 2: Gulu has power for 4 writes
    Day 2: Lira has no power
    Day 2: Lira edits soil, but has no power to save it
    Day 2: red is at Gulu, bound for Lira, Soroti
      read: nothing new
      the power is out, so the load isn't finished
      load: 120 of 1,000 bytes
        Gulu#1  maps  100B  no word from Lira, Soroti
        receipts: Gulu
    Day 3: red is held up for 1 day
    Day 4: red is at Lira, bound for Soroti
      read: Gulu#1; receipts from Gulu
      load: 140 of 1,000 bytes
        Gulu#1  maps  100B  no word from Soroti
        receipts: Gulu, Lira
    Day 5: red is lost, and misses Soroti

    How far each change has spread, and how many receipts for it its author has
      change  lesson  size  day  held by  receipts  spread
      Gulu#1  maps    100B    1   2 of 3    0 of 2  not at Soroti
      Gulu#2  verbs   100B    1   1 of 3    0 of 2  not at Lira, Soroti

    Which versions the schools show
      maps   Gulu#1  at Gulu, Lira
      maps   none    at Soroti
      verbs  Gulu#2  at Gulu
      verbs  none    at Lira, Soroti

    Edits that weren't saved
      soil at Lira, day 2

    """
  with_tool(() => { expect output_of(actions) == expected })
}

test "delays overlap, a late trip holds up the next, and a loss ends a delay" with scenarios {
  plan = """
    school Gulu
    school Lira
    school Soroti
    stick red 1MB
    day 1 edit Gulu maps 300KB
    day 1 trip red Gulu Lira
    day 2 delay red 4
    day 3 delay red 2
    day 4 trip red Soroti Gulu
    day 8 delay red 30
    day 9 lose red
    day 10 trip red Lira Gulu
    """
  expected = """
    Day 1: Gulu edits maps, as Gulu#1 (300KB)
    Day 1: red is at Gulu, bound for Lira
      read: nothing new
      load: 300,020 of 1,000,000 bytes
        Gulu#1  maps  300KB  no word from Lira
        receipts: Gulu
    Day 2: red is held up for 4 days
    Day 3: red is held up for 2 days
    Day 6: red is at Lira, bound for Soroti, Gulu
      read: Gulu#1; receipts from Gulu
      load: 300,040 of 1,000,000 bytes
        Gulu#1  maps  300KB  no word from Soroti
        receipts: Gulu, Lira
    Day 7: red is at Soroti, bound for Gulu
      read: Gulu#1; receipts from Gulu, Lira
      load: 300,060 of 1,000,000 bytes
        spare: Gulu#1
        receipts: Gulu, Lira, Soroti
    Day 8: red is held up for 30 days
    Day 9: red is lost, and misses Gulu
    Day 10: red is at Lira, bound for Gulu
      read: nothing new
      load: 40 of 1,000,000 bytes
        receipts: Gulu, Lira
    Day 11: red is at Gulu, with no stops to come
      read: receipts from Lira
      load: 40 of 1,000,000 bytes
        receipts: Gulu, Lira

    How far each change has spread, and how many receipts for it its author has
      change  lesson   size  day  held by  receipts  spread
      Gulu#1  maps    300KB    1   3 of 3    1 of 2  everywhere by day 7

    Which versions the schools show
      maps  Gulu#1  everywhere

    """
  expect_output(plan, "", expected)
}

test "a read that the power cuts short says so, unless there was nothing new" with scenarios {
  plan = """
    school Gulu
    school Lira
    stick red 1MB
    day 1 edit Gulu maps 100KB
    day 1 edit Gulu sums 100KB
    day 1 trip red Gulu Lira Lira Lira Lira
    day 2 cut Lira
    day 3 cut Lira after 1
    day 3 reread red
    day 5 cut Lira
    """
  expected = """
    Day 1: Gulu edits maps, as Gulu#1 (100KB)
    Day 1: Gulu edits sums, as Gulu#2 (100KB)
    Day 1: red is at Gulu, bound for Lira
      read: nothing new
      load: 200,020 of 1,000,000 bytes
        Gulu#1  maps  100KB  no word from Lira
        Gulu#2  sums  100KB  no word from Lira
        receipts: Gulu
    Day 2: Lira has no power
    Day 2: red is at Lira, with no stops to come
      read: cut short
      the power is out, so the load isn't finished
      load: 200,020 of 1,000,000 bytes
        spare: Gulu#1-2
        receipts: Gulu
    Day 3: Lira has power for 1 write
    Day 3: red is at Lira, with no stops to come
      read: Gulu#1; cut short
      read again: cut short
      the power is out, so the load isn't finished
      load: 200,020 of 1,000,000 bytes
        spare: Gulu#1-2
        receipts: Gulu
    Day 4: red is at Lira, with no stops to come
      read: Gulu#2; receipts from Gulu
      load: 200,040 of 1,000,000 bytes
        spare: Gulu#1-2
        receipts: Gulu, Lira
    Day 5: Lira has no power
    Day 5: red is at Lira, with no stops to come
      read: nothing new
      the power is out, so the load isn't finished
      load: 200,040 of 1,000,000 bytes
        spare: Gulu#1-2
        receipts: Gulu, Lira

    How far each change has spread, and how many receipts for it its author has
      change  lesson   size  day  held by  receipts  spread
      Gulu#1  maps    100KB    1   2 of 2    0 of 1  everywhere by day 3
      Gulu#2  sums    100KB    1   2 of 2    0 of 1  everywhere by day 4

    Which versions the schools show
      maps  Gulu#1  everywhere
      sums  Gulu#2  everywhere

    """
  expect_output(plan, "", expected)
}

test "receipts that are already aboard outlast a power cut" with scenarios {
  plan = """
    school Gulu
    school Lira
    school Soroti
    stick red 1MB
    day 1 edit Gulu maps 100KB
    day 1 trip red Gulu Lira Soroti Gulu
    day 3 cut Soroti after 5
    """
  expected = """
    Day 1: Gulu edits maps, as Gulu#1 (100KB)
    Day 1: red is at Gulu, bound for Lira, Soroti
      read: nothing new
      load: 100,020 of 1,000,000 bytes
        Gulu#1  maps  100KB  no word from Lira, Soroti
        receipts: Gulu
    Day 2: red is at Lira, bound for Soroti, Gulu
      read: Gulu#1; receipts from Gulu
      load: 100,040 of 1,000,000 bytes
        Gulu#1  maps  100KB  no word from Soroti
        receipts: Gulu, Lira
    Day 3: Soroti has power for 5 writes
    Day 3: red is at Soroti, bound for Gulu
      read: Gulu#1; receipts from Gulu, Lira
      the power is out, so the load isn't finished
      load: 100,040 of 1,000,000 bytes
        spare: Gulu#1
        receipts: Gulu, Lira
    Day 4: red is at Gulu, with no stops to come
      read: receipts from Lira
      load: 100,040 of 1,000,000 bytes
        spare: Gulu#1
        receipts: Gulu, Lira

    How far each change has spread, and how many receipts for it its author has
      change  lesson   size  day  held by  receipts  spread
      Gulu#1  maps    100KB    1   3 of 3    1 of 2  everywhere by day 3

    Which versions the schools show
      maps  Gulu#1  everywhere

    """
  expect_output(plan, "", expected)
}

test "two sticks that meet at one school get everything through a bad year" with scenarios {
  var actions = "stick blue 700B\n"
  for day in 1..=4 {
    for school in ["Gulu", "Lira", "Soroti"] { actions += "day {day} edit {school} maps 300B\n" }
  }

  for week in 0..52 {
    actions += "day {1 + week * 7} trip red Gulu Lira Gulu\n"
    actions += "day {1 + week * 7} trip blue Soroti Lira Soroti\n"
  }

  seed = each(1..=10)
  with_tool(() => {
    output = output_of(actions, "--mishaps 30 --seed {seed}")
    expect output.contains("is lost") and output.contains("gave way")
    expect output.count("3 of 3    2 of 2  everywhere by day") == 12
    expect output.ends_with("  maps  Gulu#4, Lira#4, Soroti#4 (in conflict)  everywhere\n")
  })
}

test "the summary shows edits that crossed" with scenarios {
  actions = """
    day 1 edit Gulu maps 100B
    day 1 edit Lira maps 100B
    day 2 trip red Gulu Lira Gulu
    """
  expected = """
    How far each change has spread, and how many receipts for it its author has
      change  lesson  size  day  held by  receipts  spread
      Gulu#1  maps    100B    1   2 of 3    1 of 2  not at Soroti
      Lira#1  maps    100B    1   2 of 3    0 of 2  not at Soroti

    Which versions the schools show
      maps  Gulu#1, Lira#1 (in conflict)  at Gulu, Lira
      maps  none                          at Soroti

    """
  with_tool(() => {
    expect output_of(actions, "--summary") == expected
    expect output_of("", "--summary") == "No changes were saved.\n"
  })
}

test "the summary ends with the edits that weren't saved, even if a later one was" with scenarios {
  plan = """
    school Gulu
    school Lira
    stick red 1MB
    day 1 edit Gulu quiz1 20KB
    day 1 trip red Gulu Lira Gulu
    day 8 cut Gulu after 1
    day 8 edit Gulu quiz2 20KB
    day 8 edit Gulu exam 200KB urgent
    day 5 cut Lira
    day 5 edit Lira maps 300KB
    day 9 edit Gulu exam 200KB urgent
    day 9 trip red Gulu Lira Gulu
    """
  expected = """
    How far each change has spread, and how many receipts for it its author has
      change  lesson   size  day  held by  receipts  spread
      Gulu#1  quiz1    20KB    1   2 of 2    1 of 1  everywhere by day 2
      Gulu#2  quiz2    20KB    8   2 of 2    1 of 1  everywhere by day 10
      Gulu#3  exam    200KB    9   2 of 2    1 of 1  everywhere by day 10

    Which versions the schools show
      quiz1  Gulu#1  everywhere
      quiz2  Gulu#2  everywhere
      exam   Gulu#3  everywhere

    Edits that weren't saved
      maps at Lira, day 5
      exam at Gulu, day 8

    """
  expect_output(plan, "--summary", expected)
}

test "an edit that wasn't saved is listed though no change was" with scenarios {
  plan = """
    school Gulu
    school Lira
    stick red 1MB
    day 1 cut Gulu
    day 1 edit Gulu quiz 20KB
    """
  expected = """
    Day 1: Gulu has no power
    Day 1: Gulu edits quiz, but has no power to save it

    No changes were saved.

    Edits that weren't saved
      quiz at Gulu, day 1

    """
  expect_output(plan, "", expected)
}

// --- Drawn plans, against the model and against their own edits ---

test "all that's printed for a drawn plan is what the model says" (sketch: Sketch) with scenarios {
  plan = sketch.plan()
  (days, report) = expected_lines(plan)
  with_tool(() => {
    expect_lines(plan, "", days + [""] + report)
    expect_lines(plan, "--summary", report)
  })
}

test "all that's printed with random mishaps is what the model says" (
  sketch: Sketch,
  chance: luck.Percent,
  seed: u16,
) with scenarios {
  var unlucky = sketch.plan()
  luck.add_mishaps(edit unlucky, chance, seed)
  (days, report) = expected_lines(unlucky)
  with_tool(() => {
    expect_lines(sketch.plan(), "--mishaps {chance} --seed {seed}", days + [""] + report)
  })
}

test "every edit in a plan is in the report just once" (
  sketch: Sketch,
  chance: luck.Percent,
  seed: u16,
) with scenarios {
  plan = sketch.plan()
  edits = plan.edits.map(each => "{each.lesson} at {plan.schools[each.school]}, day {each.day}")
  with_tool(() => {
    report = run_command("--summary --mishaps {chance} --seed {seed}", input: typed(plan)).stdout
    expect report.lines().filter_map(edit_in).sorted() == edits.sorted()
  })
}
