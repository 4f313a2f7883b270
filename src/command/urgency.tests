// Urgent changes, the lessons that fall overdue behind them, and marks that wear off.
import server/scenarios
import ../luck
import ../main { expect_as_modeled, expect_output, loaded_on, output_of, weekly_trips, with_tool }
import ../plan { Plan }
import ../sketches { Losses, Marks, PartBytes, Rush, Silence, Sketch, marked }

const atlas_and_exam = """
  school Gulu
  school Lira
  stick red 1MB
  day 1 edit Gulu atlas 900KB
  day 1 edit Gulu exam 200KB urgent

  """

// --- Worked examples ---

test "an edit says whether it's urgent" with scenarios {
  actions = """
    parts 300KB
    day 1 edit Gulu exam 200KB urgent
    day 1 edit Gulu exam 200KB
    day 1 edit Gulu film 700KB urgent
    """
  with_tool(() => {
    expect output_of(actions).lines()[..3] == [
      "Day 1: Gulu edits exam, as Gulu#1 (200KB, urgent)",
      "Day 1: Gulu edits exam, as Gulu#2 (200KB)",
      "Day 1: Gulu edits film, as Gulu#3 (700KB, 3 parts, urgent)",
    ]
  })
}

test "urgent changes go before one that was saved first, until they're spare" with scenarios {
  plan = """
    school Gulu
    school Lira
    stick red 1MB
    day 1 edit Gulu atlas 900KB
    day 1 edit Gulu exam 200KB urgent
    day 1 edit Gulu key 50KB urgent
    day 1 trip red Gulu Lira Gulu Lira
    """
  expected = """
    Day 1: Gulu edits atlas, as Gulu#1 (900KB)
    Day 1: Gulu edits exam, as Gulu#2 (200KB, urgent)
    Day 1: Gulu edits key, as Gulu#3 (50KB, urgent)
    Day 1: red is at Gulu, bound for Lira
      read: nothing new
      load: 250,020 of 1,000,000 bytes
        Gulu#2  exam  200KB  urgent; no word from Lira
        Gulu#3  key    50KB  urgent; no word from Lira
        receipts: Gulu
      no room for: Gulu#1
    Day 2: red is at Lira, bound for Gulu
      read: Gulu#2-3; receipts from Gulu
      load: 250,040 of 1,000,000 bytes
        spare: Gulu#2-3
        receipts: Gulu, Lira
    Day 3: red is at Gulu, bound for Lira
      read: receipts from Lira
      load: 950,040 of 1,000,000 bytes
        Gulu#1  atlas  900KB  lacked by Lira
        spare: Gulu#3
        receipts: Gulu, Lira
      gave way: Gulu#2
    Day 4: red is at Lira, with no stops to come
      read: Gulu#1
      load: 950,040 of 1,000,000 bytes
        spare: Gulu#1, Gulu#3
        receipts: Gulu, Lira

    How far each change has spread, and how many receipts for it its author has
      change  lesson   size  day  held by  receipts  spread
      Gulu#1  atlas   900KB    1   2 of 2    0 of 1  everywhere by day 4
      Gulu#2  exam    200KB    1   2 of 2    1 of 1  everywhere by day 2
      Gulu#3  key      50KB    1   2 of 2    1 of 1  everywhere by day 2

    Which versions the schools show
      atlas  Gulu#1  everywhere
      exam   Gulu#2  everywhere
      key    Gulu#3  everywhere

    """
  expect_output(plan, "", expected)
}

test "a school that passes an urgent change on puts it before its own" with scenarios {
  plan = """
    school Gulu
    school Lira
    school Soroti
    stick red 1MB
    day 1 edit Lira atlas 900KB
    day 1 edit Gulu exam 200KB urgent
    day 1 trip red Gulu Lira Soroti
    """
  expected = """
    Day 1: Lira edits atlas, as Lira#1 (900KB)
    Day 1: Gulu edits exam, as Gulu#1 (200KB, urgent)
    Day 1: red is at Gulu, bound for Lira, Soroti
      read: nothing new
      load: 200,020 of 1,000,000 bytes
        Gulu#1  exam  200KB  urgent; no word from Lira, Soroti
        receipts: Gulu
    Day 2: red is at Lira, bound for Soroti
      read: Gulu#1; receipts from Gulu
      load: 200,052 of 1,000,000 bytes
        Gulu#1  exam  200KB  urgent; no word from Soroti
        receipts: Gulu, Lira
      no room for: Lira#1
    Day 3: red is at Soroti, with no stops to come
      read: Gulu#1; receipts from Gulu, Lira
      load: 200,072 of 1,000,000 bytes
        spare: Gulu#1
        receipts: Gulu, Lira, Soroti

    How far each change has spread, and how many receipts for it its author has
      change  lesson   size  day  held by  receipts  spread
      Lira#1  atlas   900KB    1   1 of 3    0 of 2  not at Gulu, Soroti
      Gulu#1  exam    200KB    1   3 of 3    0 of 2  everywhere by day 3

    Which versions the schools show
      atlas  none    at Gulu, Soroti
      atlas  Lira#1  at Lira
      exam   Gulu#1  everywhere

    """
  expect_output(plan, "", expected)
}

test "an urgent change goes first though it has had more turns" with scenarios {
  plan = """
    school Gulu
    school Lira
    stick red 1MB
    day 1 edit Gulu exam 600KB urgent
    day 1 trip red Gulu Lira
    day 2 lose red
    day 3 edit Gulu atlas 600KB
    day 8 trip red Gulu Lira
    """
  expected = """
    Day 1: Gulu edits exam, as Gulu#1 (600KB, urgent)
    Day 1: red is at Gulu, bound for Lira
      read: nothing new
      load: 600,020 of 1,000,000 bytes
        Gulu#1  exam  600KB  urgent; no word from Lira
        receipts: Gulu
    Day 2: red is lost, and misses Lira
    Day 3: Gulu edits atlas, as Gulu#2 (600KB)
    Day 8: red is at Gulu, bound for Lira
      read: nothing new
      load: 600,020 of 1,000,000 bytes
        Gulu#1  exam  600KB  urgent; no word from Lira
        receipts: Gulu
      no room for: Gulu#2
    Day 9: red is at Lira, with no stops to come
      read: Gulu#1; receipts from Gulu
      load: 600,040 of 1,000,000 bytes
        spare: Gulu#1
        receipts: Gulu, Lira

    How far each change has spread, and how many receipts for it its author has
      change  lesson   size  day  held by  receipts  spread
      Gulu#1  exam    600KB    1   2 of 2    0 of 1  everywhere by day 9
      Gulu#2  atlas   600KB    3   1 of 2    0 of 1  not at Lira

    Which versions the schools show
      exam   Gulu#1  everywhere
      atlas  Gulu#2  at Gulu
      atlas  none    at Lira

    """
  expect_output(plan, "", expected)
}

test "an urgent change doesn't go before one that's needed more" with scenarios {
  plan = """
    school Gulu
    school Lira
    school Soroti
    stick red 1MB
    day 1 edit Gulu exam 200KB urgent
    day 1 trip red Gulu Lira Gulu
    day 5 edit Gulu atlas 900KB
    day 8 trip red Gulu Lira Soroti
    """
  expected = """
    Day 1: Gulu edits exam, as Gulu#1 (200KB, urgent)
    Day 1: red is at Gulu, bound for Lira
      read: nothing new
      load: 200,020 of 1,000,000 bytes
        Gulu#1  exam  200KB  urgent; no word from Lira
        receipts: Gulu
    Day 2: red is at Lira, bound for Gulu
      read: Gulu#1; receipts from Gulu
      load: 200,040 of 1,000,000 bytes
        spare: Gulu#1
        receipts: Gulu, Lira
    Day 3: red is at Gulu, bound for Lira, Soroti
      read: receipts from Lira
      load: 200,040 of 1,000,000 bytes
        Gulu#1  exam  200KB  urgent; no word from Soroti
        receipts: Gulu, Lira
    Day 5: Gulu edits atlas, as Gulu#2 (900KB)
    Day 8: red is at Gulu, bound for Lira, Soroti
      read: nothing new
      load: 900,040 of 1,000,000 bytes
        Gulu#2  atlas  900KB  lacked by Lira; no word from Soroti
        receipts: Gulu, Lira
      no room for: Gulu#1
    Day 9: red is at Lira, bound for Soroti
      read: Gulu#2; receipts from Gulu
      load: 200,040 of 1,000,000 bytes
        Gulu#1  exam  200KB  urgent; no word from Soroti
        receipts: Gulu, Lira
      no room for: Gulu#2
    Day 10: red is at Soroti, with no stops to come
      read: Gulu#1; receipts from Gulu, Lira
      load: 200,060 of 1,000,000 bytes
        spare: Gulu#1
        receipts: Gulu, Lira, Soroti

    How far each change has spread, and how many receipts for it its author has
      change  lesson   size  day  held by  receipts  spread
      Gulu#1  exam    200KB    1   3 of 3    1 of 2  everywhere by day 10
      Gulu#2  atlas   900KB    5   2 of 3    0 of 2  not at Soroti

    Which versions the schools show
      exam   Gulu#1  everywhere
      atlas  Gulu#2  at Gulu, Lira
      atlas  none    at Soroti

    """
  expect_output(plan, "", expected)
}

test "a replaced change's mark counts for nothing, and its next version doesn't inherit it"
    with scenarios {
  plan = """
    school Gulu
    school Lira
    stick red 1MB
    day 1 edit Gulu urgent 300KB
    day 1 edit Gulu exam 400KB urgent
    day 2 edit Gulu exam 400KB
    day 3 trip red Gulu Lira
    """
  expected = """
    Day 1: Gulu edits urgent, as Gulu#1 (300KB)
    Day 1: Gulu edits exam, as Gulu#2 (400KB, urgent)
    Day 2: Gulu edits exam, as Gulu#3 (400KB)
    Day 3: red is at Gulu, bound for Lira
      read: nothing new
      load: 700,020 of 1,000,000 bytes
        Gulu#1  urgent  300KB  no word from Lira
        Gulu#3  exam    400KB  no word from Lira
        receipts: Gulu
      no room for: Gulu#2
    Day 4: red is at Lira, with no stops to come
      read: Gulu#1, Gulu#3; receipts from Gulu
      load: 700,052 of 1,000,000 bytes
        spare: Gulu#1, Gulu#3
        receipts: Gulu, Lira

    How far each change has spread, and how many receipts for it its author has
      change  lesson   size  day  held by  receipts  spread
      Gulu#1  urgent  300KB    1   2 of 2    0 of 1  everywhere by day 4
      Gulu#2  exam    400KB    1   1 of 2    0 of 1  not at Lira
      Gulu#3  exam    400KB    2   2 of 2    0 of 1  everywhere by day 4

    Which versions the schools show
      urgent  Gulu#1  everywhere
      exam    Gulu#3  everywhere

    """
  expect_output(plan, "", expected)
}

test "a replaced change's row says urgent only at a school that lacks the replacement"
    with scenarios {
  actions = """
    day 1 edit Gulu exam 200B urgent
    day 1 edit Gulu exam 2KB
    day 1 trip red Gulu Lira Soroti
    """
  with_tool(() => {
    expect loaded_on(1, actions) == "1  exam  200B  no word from Lira, Soroti"
    expect loaded_on(2, actions) == "1  exam  200B  urgent; no word from Soroti"
  })
}

test "an urgent part that's put back stays ahead of what isn't urgent" with scenarios {
  plan = """
    school Gulu
    school Lira
    stick red 1MB
    parts 300KB
    day 1 edit Gulu quiz 200KB
    day 1 edit Gulu film 1100KB urgent
    day 1 trip red Gulu Lira Gulu Lira
    """
  expected = """
    Day 1: Gulu edits quiz, as Gulu#1 (200KB)
    Day 1: Gulu edits film, as Gulu#2 (1100KB, 4 parts, urgent)
    Day 1: red is at Gulu, bound for Lira
      read: nothing new
      load: 900,020 of 1,000,000 bytes
        Gulu#2/1-3  film  900KB  urgent; no word from Lira
        receipts: Gulu
      no room for: Gulu#1, Gulu#2/4
    Day 2: red is at Lira, bound for Gulu
      read: Gulu#2/1-3; receipts from Gulu
      load: 900,040 of 1,000,000 bytes
        spare: Gulu#2/1-3
        receipts: Gulu, Lira
    Day 3: red is at Gulu, bound for Lira
      read: receipts from Lira
      load: 700,040 of 1,000,000 bytes
        Gulu#2/4  film  200KB  urgent; lacked by Lira
        Gulu#1    quiz  200KB  lacked by Lira
        spare: Gulu#2/1
        receipts: Gulu, Lira
      gave way: Gulu#2/2-3
    Day 4: red is at Lira, with no stops to come
      read: Gulu#1, Gulu#2/4; completes Gulu#2
      load: 700,040 of 1,000,000 bytes
        spare: Gulu#1, Gulu#2/1, Gulu#2/4
        receipts: Gulu, Lira

    How far each change has spread, and how many receipts for it its author has
      change  lesson    size  day  held by  receipts  spread
      Gulu#1  quiz     200KB    1   2 of 2    0 of 1  everywhere by day 4
      Gulu#2  film    1100KB    1   2 of 2    0 of 1  everywhere by day 4

    Which versions the schools show
      quiz  Gulu#1  everywhere
      film  Gulu#2  everywhere

    """
  expect_output(plan, "", expected)
}

test "an atlas is overdue after nine urgent quizzes, and goes before the tenth" with scenarios {
  var plan: Text = """
    school Gulu
    school Lira
    stick red 1MB
    day 1 trip red Gulu Lira Gulu
    day 8 edit Gulu atlas 900KB

    """
  for week in 1..=11 {
    day = 1 + week * 7
    plan += "day {day} edit Gulu quiz{week} 200KB urgent\nday {day} trip red Gulu Lira Gulu\n"
  }

  expected = """
    How far each change has spread, and how many receipts for it its author has
      change   lesson   size  day  held by  receipts  spread
      Gulu#1   atlas   900KB    8   2 of 2    1 of 1  everywhere by day 72
      Gulu#2   quiz1   200KB    8   2 of 2    1 of 1  everywhere by day 9
      Gulu#3   quiz2   200KB   15   2 of 2    1 of 1  everywhere by day 16
      Gulu#4   quiz3   200KB   22   2 of 2    1 of 1  everywhere by day 23
      Gulu#5   quiz4   200KB   29   2 of 2    1 of 1  everywhere by day 30
      Gulu#6   quiz5   200KB   36   2 of 2    1 of 1  everywhere by day 37
      Gulu#7   quiz6   200KB   43   2 of 2    1 of 1  everywhere by day 44
      Gulu#8   quiz7   200KB   50   2 of 2    1 of 1  everywhere by day 51
      Gulu#9   quiz8   200KB   57   2 of 2    1 of 1  everywhere by day 58
      Gulu#10  quiz9   200KB   64   2 of 2    1 of 1  everywhere by day 65
      Gulu#11  quiz10  200KB   71   2 of 2    1 of 1  everywhere by day 79
      Gulu#12  quiz11  200KB   78   2 of 2    1 of 1  everywhere by day 79

    Which versions the schools show
      atlas   Gulu#1   everywhere
      quiz1   Gulu#2   everywhere
      quiz2   Gulu#3   everywhere
      quiz3   Gulu#4   everywhere
      quiz4   Gulu#5   everywhere
      quiz5   Gulu#6   everywhere
      quiz6   Gulu#7   everywhere
      quiz7   Gulu#8   everywhere
      quiz8   Gulu#9   everywhere
      quiz9   Gulu#10  everywhere
      quiz10  Gulu#11  everywhere
      quiz11  Gulu#12  everywhere

    """
  expect_output(plan, "--summary", expected)
}

test "a mark wears off after 36 loads for a stop that's known to lack the change" with scenarios {
  var plan: Text = """
    school Gulu
    school Lira
    stick red 1MB
    day 1 trip red Lira Gulu
    day 3 edit Gulu atlas 900KB
    day 3 edit Gulu exam 200KB urgent

    """
  plan += weekly_trips(lost: 35, arriving: 3)
  expected = """
    How far each change has spread, and how many receipts for it its author has
      change  lesson   size  day  held by  receipts  spread
      Gulu#1  atlas   900KB    3   2 of 2    0 of 1  everywhere by day 261
      Gulu#2  exam    200KB    3   2 of 2    0 of 1  everywhere by day 254

    Which versions the schools show
      atlas  Gulu#1  everywhere
      exam   Gulu#2  everywhere

    """
  expect_output(plan, "--summary", expected)
}

test "a delivered exam doesn't block a one-way road" with scenarios {
  var plan: Text = atlas_and_exam
  for day in 1..=78 by 7 {
    plan += "day {day} trip red Gulu Lira\nday {day + 3} lose red\n"
  }

  expected = """
    How far each change has spread, and how many receipts for it its author has
      change  lesson   size  day  held by  receipts  spread
      Gulu#1  atlas   900KB    1   2 of 2    0 of 1  everywhere by day 65
      Gulu#2  exam    200KB    1   2 of 2    0 of 1  everywhere by day 2

    Which versions the schools show
      atlas  Gulu#1  everywhere
      exam   Gulu#2  everywhere

    """
  expect_output(plan, "--summary", expected)
}

test "a stop's first receipt brings back a mark that had worn off" with scenarios {
  var plan: Text = atlas_and_exam
  for day in 1..=64 by 7 {
    plan += "day {day} trip red Gulu Lira\nday {day + 1} lose red\n"
  }

  plan += "day 71 trip red Lira Gulu Lira Gulu Lira\n"
  expected = """
    How far each change has spread, and how many receipts for it its author has
      change  lesson   size  day  held by  receipts  spread
      Gulu#1  atlas   900KB    1   2 of 2    0 of 1  everywhere by day 75
      Gulu#2  exam    200KB    1   2 of 2    1 of 1  everywhere by day 73

    Which versions the schools show
      atlas  Gulu#1  everywhere
      exam   Gulu#2  everywhere

    """
  expect_output(plan, "--summary", expected)
}

// --- Comparisons with the model ---

test "all that's printed for a drawn plan with urgent edits is what the model says" (
  sketch: Sketch,
  marks: Marks,
  part_size: PartBytes?,
  chance: luck.Percent,
) with scenarios {
  set_time_limit(120s)
  var plan = marked(Plan { ..sketch.plan(), part_size }, marks)
  luck.add_mishaps(edit plan, chance, 1)
  expect_as_modeled(plan)
}

test "all that's printed for urgent edits and silent schools is what the model says" (
  silence: Silence,
  marks: Marks,
) with scenarios {
  expect_as_modeled(marked(silence.plan(), marks))
}

test "all that's printed once lessons are overdue is what the model says" (
  rush: Rush,
  part_size: PartBytes?,
  is_unlucky: Bool,
) with scenarios {
  set_time_limit(120s)
  var plan = Plan { ..rush.plan(), part_size }
  luck.add_mishaps(edit plan, if is_unlucky { 20 } else { 0 }, 1)
  expect_as_modeled(plan)
}

test "all that's printed once marks wear off is what the model says" (losses: Losses, marks: Marks)
    with scenarios {
  set_time_limit(120s)
  expect_as_modeled(marked(losses.plan(), marks))
}
