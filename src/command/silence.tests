// Schools that have gone silent. The model is compared on silent schools in turns.tests,
// parts.tests and urgency.tests, as that's where turns grow long.
import server/scenarios
import ../main { expect_output, output_of, with_tool }

test "a silent school doesn't keep new lessons from the others" with scenarios {
  plan = """
    school Gulu
    school Lira
    school Soroti
    stick red 1MB
    day 8 edit Gulu atlas 900KB
    day 10 cut Soroti
    day 17 cut Soroti
    day 24 cut Soroti
    day 31 cut Soroti
    day 1 trip red Gulu Lira Soroti Gulu
    day 8 trip red Gulu Lira Soroti Gulu
    day 15 edit Gulu quiz2 200KB
    day 15 trip red Gulu Lira Soroti Gulu
    day 22 edit Gulu quiz3 200KB
    day 22 trip red Gulu Lira Soroti Gulu
    day 29 edit Gulu quiz4 200KB
    day 29 trip red Gulu Lira Soroti Gulu
    """
  expected = """
    How far each change has spread, and how many receipts for it its author has
      change  lesson   size  day  held by  receipts  spread
      Gulu#1  atlas   900KB    8   2 of 3    1 of 2  not at Soroti
      Gulu#2  quiz2   200KB   15   2 of 3    1 of 2  not at Soroti
      Gulu#3  quiz3   200KB   22   2 of 3    1 of 2  not at Soroti
      Gulu#4  quiz4   200KB   29   2 of 3    1 of 2  not at Soroti

    Which versions the schools show
      atlas  Gulu#1  at Gulu, Lira
      atlas  none    at Soroti
      quiz2  Gulu#2  at Gulu, Lira
      quiz2  none    at Soroti
      quiz3  Gulu#3  at Gulu, Lira
      quiz3  none    at Soroti
      quiz4  Gulu#4  at Gulu, Lira
      quiz4  none    at Soroti

    """
  expect_output(plan, "--summary", expected)
}

test "a silent school whose receipts come home on another stick doesn't hold the room"
    with scenarios {
  plan = """
    school Gulu
    school Lira
    school Soroti
    stick red 1MB
    stick blue 300KB
    day 1 edit Gulu atlas 900KB
    day 1 edit Gulu quiz1 200KB
    day 1 trip red Gulu Lira Soroti Gulu
    day 3 cut Soroti
    day 4 trip blue Gulu Soroti Gulu
    day 8 edit Gulu quiz2 200KB
    day 8 trip red Gulu Lira Soroti Gulu
    day 10 cut Soroti
    day 11 trip blue Gulu Soroti Gulu
    day 15 edit Gulu quiz3 200KB
    day 15 trip red Gulu Lira Soroti Gulu
    day 17 cut Soroti
    day 18 trip blue Gulu Soroti Gulu
    day 22 edit Gulu quiz4 200KB
    day 22 trip red Gulu Lira Soroti Gulu
    day 24 cut Soroti
    day 25 trip blue Gulu Soroti Gulu
    day 29 edit Gulu quiz5 200KB
    day 29 trip red Gulu Lira Soroti Gulu
    day 31 cut Soroti
    day 32 trip blue Gulu Soroti Gulu
    day 36 edit Gulu quiz6 200KB
    day 36 trip red Gulu Lira Soroti Gulu
    day 38 cut Soroti
    day 39 trip blue Gulu Soroti Gulu
    """
  expected = """
    How far each change has spread, and how many receipts for it its author has
      change  lesson   size  day  held by  receipts  spread
      Gulu#1  atlas   900KB    1   2 of 3    1 of 2  not at Soroti
      Gulu#2  quiz1   200KB    1   3 of 3    2 of 2  everywhere by day 9
      Gulu#3  quiz2   200KB    8   3 of 3    2 of 2  everywhere by day 12
      Gulu#4  quiz3   200KB   15   3 of 3    2 of 2  everywhere by day 19
      Gulu#5  quiz4   200KB   22   3 of 3    2 of 2  everywhere by day 26
      Gulu#6  quiz5   200KB   29   3 of 3    2 of 2  everywhere by day 33
      Gulu#7  quiz6   200KB   36   3 of 3    2 of 2  everywhere by day 40

    Which versions the schools show
      atlas  Gulu#1  at Gulu, Lira
      atlas  none    at Soroti
      quiz1  Gulu#2  everywhere
      quiz2  Gulu#3  everywhere
      quiz3  Gulu#4  everywhere
      quiz4  Gulu#5  everywhere
      quiz5  Gulu#6  everywhere
      quiz6  Gulu#7  everywhere

    """
  expect_output(plan, "--summary", expected)
}

test "a silent school isn't counted as the next stop" with scenarios {
  plan = """
    school Gulu
    school Lira
    school Soroti
    school Mbale
    stick red 1MB
    stick blue 1MB
    day 1 trip red Mbale Mbale Mbale
    day 1 cut Mbale
    day 2 cut Mbale
    day 3 cut Mbale
    day 1 edit Lira maps 600KB
    day 1 trip blue Soroti Lira Gulu
    day 8 edit Gulu songs 600KB
    day 8 trip red Gulu Mbale Lira Soroti
    day 9 cut Mbale
    """
  expected = """
    Day 1: Mbale has no power
    Day 1: Lira edits maps, as Lira#1 (600KB)
    Day 1: red is at Mbale, bound for Gulu, Lira, Soroti
      read: nothing new
      the power is out, so the load isn't finished
      load: 0 of 1,000,000 bytes
    Day 1: blue is at Soroti, bound for Lira, Gulu
      read: nothing new
      load: 8 of 1,000,000 bytes
        receipts: Soroti
    Day 2: Mbale has no power
    Day 2: red is at Mbale, bound for Gulu, Lira, Soroti
      read: nothing new
      the power is out, so the load isn't finished
      load: 0 of 1,000,000 bytes
    Day 2: blue is at Lira, bound for Gulu
      read: receipts from Soroti
      load: 600,028 of 1,000,000 bytes
        Lira#1  maps  600KB  no word from Gulu
        receipts: Lira, Soroti
    Day 3: Mbale has no power
    Day 3: red is at Mbale, bound for Gulu, Lira, Soroti
      read: nothing new
      the power is out, so the load isn't finished
      load: 0 of 1,000,000 bytes
    Day 3: blue is at Gulu, with no stops to come
      read: Lira#1; receipts from Lira, Soroti
      load: 600,048 of 1,000,000 bytes
        spare: Lira#1
        receipts: Gulu, Lira, Soroti
    Day 8: Gulu edits songs, as Gulu#1 (600KB)
    Day 8: red is at Gulu, bound for Mbale, Lira, Soroti
      read: nothing new
      load: 600,060 of 1,000,000 bytes
        Gulu#1  songs  600KB  lacked by Lira, Soroti; no word from Mbale
        receipts: Gulu, Lira, Soroti
      no room for: Lira#1
    Day 9: Mbale has no power
    Day 9: red is at Mbale, bound for Lira, Soroti
      read: cut short
      the power is out, so the load isn't finished
      load: 600,060 of 1,000,000 bytes
        Gulu#1  songs  600KB  no word from Lira, Soroti
        receipts: Gulu, Lira, Soroti
    Day 10: red is at Lira, bound for Soroti
      read: Gulu#1; receipts from Gulu
      load: 600,072 of 1,000,000 bytes
        Lira#1  maps  600KB  lacked by Soroti
        receipts: Gulu, Lira, Soroti
      no room for: Gulu#1
    Day 11: red is at Soroti, with no stops to come
      read: Lira#1; receipts from Gulu, Lira
      load: 600,084 of 1,000,000 bytes
        spare: Lira#1
        receipts: Gulu, Lira, Soroti

    How far each change has spread, and how many receipts for it its author has
      change  lesson   size  day  held by  receipts  spread
      Lira#1  maps    600KB    1   3 of 4    1 of 3  not at Mbale
      Gulu#1  songs   600KB    8   2 of 4    0 of 3  not at Soroti, Mbale

    Which versions the schools show
      maps   Lira#1  at Gulu, Lira, Soroti
      maps   none    at Mbale
      songs  Gulu#1  at Gulu, Lira
      songs  none    at Soroti, Mbale

    """
  expect_output(plan, "", expected)
}

test "a stick is loaded for its next trip too while its last stop is silent" with scenarios {
  var actions = "day 3 cut Soroti\nday 10 cut Soroti after 1\nday 17 cut Soroti\n"
  for week in 0..6 { actions += "day {1 + week * 7} trip red Gulu Lira Soroti\n" }
  with_tool(() => {
    expect output_of(actions).lines().filter(line => line.contains("is at Lira")) == [
      "Day 2: red is at Lira, bound for Soroti",
      "Day 9: red is at Lira, bound for Soroti",
      "Day 16: red is at Lira, bound for Soroti",
      "Day 23: red is at Lira, bound for Soroti, Gulu",
      "Day 30: red is at Lira, bound for Soroti",
      "Day 37: red is at Lira, bound for Soroti",
    ]
  })
}

test "a lesson gets past a school whose power fails in every load" with scenarios {
  plan = """
    school Gulu
    school Lira
    school Soroti
    stick red 1MB
    day 8 edit Lira atlas 900KB
    day 1 edit Soroti quiz1 200KB
    day 1 trip red Gulu Lira Soroti
    day 3 cut Soroti after 5
    day 8 edit Soroti quiz2 200KB
    day 8 trip red Gulu Lira Soroti
    day 10 cut Soroti after 5
    day 15 edit Soroti quiz3 200KB
    day 15 trip red Gulu Lira Soroti
    day 17 cut Soroti after 5
    day 22 edit Soroti quiz4 200KB
    day 22 trip red Gulu Lira Soroti
    day 24 cut Soroti after 5
    day 29 edit Soroti quiz5 200KB
    day 29 trip red Gulu Lira Soroti
    day 31 cut Soroti after 5
    day 36 edit Soroti quiz6 200KB
    day 36 trip red Gulu Lira Soroti
    day 38 cut Soroti after 5
    """
  expected = """
    How far each change has spread, and how many receipts for it its author has
      change    lesson   size  day  held by  receipts  spread
      Soroti#1  quiz1   200KB    1   3 of 3    2 of 2  everywhere by day 30
      Lira#1    atlas   900KB    8   3 of 3    2 of 2  everywhere by day 22
      Soroti#2  quiz2   200KB    8   1 of 3    0 of 2  not at Gulu, Lira
      Soroti#3  quiz3   200KB   15   1 of 3    0 of 2  not at Gulu, Lira
      Soroti#4  quiz4   200KB   22   1 of 3    0 of 2  not at Gulu, Lira
      Soroti#5  quiz5   200KB   29   1 of 3    0 of 2  not at Gulu, Lira
      Soroti#6  quiz6   200KB   36   1 of 3    0 of 2  not at Gulu, Lira

    Which versions the schools show
      quiz1  Soroti#1  everywhere
      atlas  Lira#1    everywhere
      quiz2  none      at Gulu, Lira
      quiz2  Soroti#2  at Soroti
      quiz3  none      at Gulu, Lira
      quiz3  Soroti#3  at Soroti
      quiz4  none      at Gulu, Lira
      quiz4  Soroti#4  at Soroti
      quiz5  none      at Gulu, Lira
      quiz5  Soroti#5  at Soroti
      quiz6  none      at Gulu, Lira
      quiz6  Soroti#6  at Soroti

    """
  expect_output(plan, "--summary", expected)
}

test "a silent school leaves a lesson aboard before it adds its own" with scenarios {
  plan = """
    school Gulu
    school Lira
    school Soroti
    stick red 1MB
    day 1 edit Soroti quiz 200KB
    day 1 trip red Soroti Soroti Soroti
    day 1 cut Soroti after 1
    day 2 cut Soroti
    day 3 cut Soroti
    day 4 edit Lira atlas 900KB
    day 4 trip red Lira Soroti Gulu
    day 5 cut Soroti after 4
    """
  expected = """
    Day 1: Soroti has power for 1 write
    Day 1: Soroti edits quiz, as Soroti#1 (200KB)
    Day 1: red is at Soroti, bound for Lira, Gulu
      read: nothing new
      the power is out, so the load isn't finished
      load: 0 of 1,000,000 bytes
    Day 2: Soroti has no power
    Day 2: red is at Soroti, bound for Lira, Gulu
      read: nothing new
      the power is out, so the load isn't finished
      load: 0 of 1,000,000 bytes
    Day 3: Soroti has no power
    Day 3: red is at Soroti, bound for Lira, Gulu
      read: nothing new
      the power is out, so the load isn't finished
      load: 0 of 1,000,000 bytes
    Day 4: Lira edits atlas, as Lira#1 (900KB)
    Day 4: red is at Lira, bound for Soroti, Gulu
      read: nothing new
      load: 900,020 of 1,000,000 bytes
        Lira#1  atlas  900KB  no word from Soroti, Gulu
        receipts: Lira
    Day 5: Soroti has power for 4 writes
    Day 5: red is at Soroti, bound for Gulu
      read: Lira#1; receipts from Lira
      the power is out, so the load isn't finished
      load: 900,020 of 1,000,000 bytes
        Lira#1  atlas  900KB  no word from Gulu
        receipts: Lira
    Day 6: red is at Gulu, with no stops to come
      read: Lira#1; receipts from Lira
      load: 900,040 of 1,000,000 bytes
        spare: Lira#1
        receipts: Gulu, Lira

    How far each change has spread, and how many receipts for it its author has
      change    lesson   size  day  held by  receipts  spread
      Soroti#1  quiz    200KB    1   1 of 3    0 of 2  not at Gulu, Lira
      Lira#1    atlas   900KB    4   3 of 3    0 of 2  everywhere by day 6

    Which versions the schools show
      quiz   none      at Gulu, Lira
      quiz   Soroti#1  at Soroti
      atlas  Lira#1    everywhere

    """
  expect_output(plan, "", expected)
}
