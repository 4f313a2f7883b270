// Changes that are split into parts.
import server/scenarios
import ../luck
import ../main { expect_as_modeled, expect_output }
import ../plan { Plan }
import ../sketches { PartBytes, Silence, Sketch }

// --- Worked examples ---

test "a film that's larger than the stick gets round in two trips" with scenarios {
  plan = """
    school Gulu
    school Lira
    school Soroti
    stick red 1MB
    parts 450KB
    day 1 edit Gulu film 1500KB
    day 1 trip red Gulu Lira Soroti Gulu
    day 8 trip red Gulu Lira Soroti Gulu
    """
  expected = """
    Day 1: Gulu edits film, as Gulu#1 (1500KB, 4 parts)
    Day 1: red is at Gulu, bound for Lira, Soroti
      read: nothing new
      load: 900,020 of 1,000,000 bytes
        Gulu#1/1-2  film  900KB  no word from Lira, Soroti
        receipts: Gulu
      no room for: Gulu#1/3-4
    Day 2: red is at Lira, bound for Soroti, Gulu
      read: Gulu#1/1-2; receipts from Gulu
      load: 900,040 of 1,000,000 bytes
        Gulu#1/1-2  film  900KB  no word from Soroti
        receipts: Gulu, Lira
    Day 3: red is at Soroti, bound for Gulu
      read: Gulu#1/1-2; receipts from Gulu, Lira
      load: 900,060 of 1,000,000 bytes
        spare: Gulu#1/1-2
        receipts: Gulu, Lira, Soroti
    Day 4: red is at Gulu, bound for Lira, Soroti
      read: receipts from Lira, Soroti
      load: 600,060 of 1,000,000 bytes
        Gulu#1/3-4  film  600KB  lacked by Lira, Soroti
        receipts: Gulu, Lira, Soroti
      gave way: Gulu#1/1-2
    Day 8: red is at Gulu, bound for Lira, Soroti
      read: nothing new
      load: 600,060 of 1,000,000 bytes
        Gulu#1/3-4  film  600KB  lacked by Lira, Soroti
        receipts: Gulu, Lira, Soroti
    Day 9: red is at Lira, bound for Soroti, Gulu
      read: Gulu#1/3-4; completes Gulu#1; receipts from Soroti
      load: 600,060 of 1,000,000 bytes
        Gulu#1/3-4  film  600KB  lacked by Soroti
        receipts: Gulu, Lira, Soroti
    Day 10: red is at Soroti, bound for Gulu
      read: Gulu#1/3-4; completes Gulu#1; receipts from Lira
      load: 600,060 of 1,000,000 bytes
        spare: Gulu#1/3-4
        receipts: Gulu, Lira, Soroti
    Day 11: red is at Gulu, with no stops to come
      read: receipts from Lira, Soroti
      load: 600,060 of 1,000,000 bytes
        spare: Gulu#1/3-4
        receipts: Gulu, Lira, Soroti

    How far each change has spread, and how many receipts for it its author has
      change  lesson    size  day  held by  receipts  spread
      Gulu#1  film    1500KB    1   3 of 3    2 of 2  everywhere by day 10

    Which versions the schools show
      film  Gulu#1  everywhere

    """
  expect_output(plan, "", expected)
}

test "parts outlast a power cut and a lost stick, and are passed on" with scenarios {
  plan = """
    school Gulu
    school Lira
    school Soroti
    stick red 1MB
    parts 300KB
    day 1 edit Gulu film 1250KB
    day 1 trip red Gulu Lira Soroti
    day 2 cut Lira after 2
    day 2 reread red
    day 3 lose red
    day 5 trip red Lira Soroti Gulu Lira
    """
  expected = """
    Day 1: Gulu edits film, as Gulu#1 (1250KB, 5 parts)
    Day 1: red is at Gulu, bound for Lira, Soroti
      read: nothing new
      load: 950,020 of 1,000,000 bytes
        Gulu#1/1-3  film  900KB  no word from Lira, Soroti
        Gulu#1/5    film   50KB  no word from Lira, Soroti
        receipts: Gulu
      no room for: Gulu#1/4
    Day 2: Lira has power for 2 writes
    Day 2: red is at Lira, bound for Soroti
      read: Gulu#1/1-2; cut short
      read again: cut short
      the power is out, so the load isn't finished
      load: 950,020 of 1,000,000 bytes
        Gulu#1/1-3  film  900KB  no word from Soroti
        Gulu#1/5    film   50KB  no word from Soroti
        receipts: Gulu
    Day 3: red is lost, and misses Soroti
    Day 5: red is at Lira, bound for Soroti, Gulu
      read: nothing new
      load: 600,020 of 1,000,000 bytes
        Gulu#1/1-2  film  600KB  no word from Soroti
        receipts: Lira
    Day 6: red is at Soroti, bound for Gulu, Lira
      read: Gulu#1/1-2; receipts from Lira
      load: 600,040 of 1,000,000 bytes
        spare: Gulu#1/1-2
        receipts: Lira, Soroti
    Day 7: red is at Gulu, bound for Lira
      read: receipts from Lira, Soroti
      load: 950,060 of 1,000,000 bytes
        Gulu#1/3-5  film  650KB  lacked by Lira
        spare: Gulu#1/1
        receipts: Gulu, Lira, Soroti
      gave way: Gulu#1/2
    Day 8: red is at Lira, with no stops to come
      read: Gulu#1/3-5; completes Gulu#1; receipts from Gulu, Soroti
      load: 950,060 of 1,000,000 bytes
        spare: Gulu#1/1, Gulu#1/3-5
        receipts: Gulu, Lira, Soroti

    How far each change has spread, and how many receipts for it its author has
      change  lesson    size  day  held by  receipts  spread
      Gulu#1  film    1250KB    1   2 of 3    0 of 2  not at Soroti (2 of 5 parts)

    Which versions the schools show
      film  Gulu#1  at Gulu, Lira
      film  none    at Soroti

    """
  expect_output(plan, "", expected)
}

test "a school shows the old version until it has every part of the new" with scenarios {
  plan = """
    school Gulu
    school Lira
    stick red 1MB
    parts 600KB
    day 1 edit Gulu maps 100KB
    day 1 edit Gulu maps 1200KB
    day 1 trip red Gulu Lira
    """
  expected = """
    Day 1: Gulu edits maps, as Gulu#1 (100KB)
    Day 1: Gulu edits maps, as Gulu#2 (1200KB, 2 parts)
    Day 1: red is at Gulu, bound for Lira
      read: nothing new
      load: 700,020 of 1,000,000 bytes
        Gulu#2/1  maps  600KB  no word from Lira
        Gulu#1    maps  100KB  no word from Lira
        receipts: Gulu
      no room for: Gulu#2/2
    Day 2: red is at Lira, with no stops to come
      read: Gulu#1, Gulu#2/1; receipts from Gulu
      load: 700,052 of 1,000,000 bytes
        spare: Gulu#1, Gulu#2/1
        receipts: Gulu, Lira

    How far each change has spread, and how many receipts for it its author has
      change  lesson    size  day  held by  receipts  spread
      Gulu#1  maps     100KB    1   2 of 2    0 of 1  everywhere by day 2
      Gulu#2  maps    1200KB    1   1 of 2    0 of 1  not at Lira (1 of 2 parts)

    Which versions the schools show
      maps  Gulu#2  at Gulu
      maps  Gulu#1  at Lira

    """
  expect_output(plan, "", expected)
}

test "an edit crosses a change that its school has only some parts of" with scenarios {
  plan = """
    school Gulu
    school Lira
    stick red 1MB
    parts 600KB
    day 1 edit Gulu maps 100KB
    day 1 edit Gulu maps 1200KB
    day 1 trip red Gulu Lira Gulu Lira Gulu
    day 3 edit Lira maps 200KB
    """
  expected = """
    Day 1: Gulu edits maps, as Gulu#1 (100KB)
    Day 1: Gulu edits maps, as Gulu#2 (1200KB, 2 parts)
    Day 1: red is at Gulu, bound for Lira
      read: nothing new
      load: 700,020 of 1,000,000 bytes
        Gulu#2/1  maps  600KB  no word from Lira
        Gulu#1    maps  100KB  no word from Lira
        receipts: Gulu
      no room for: Gulu#2/2
    Day 2: red is at Lira, bound for Gulu
      read: Gulu#1, Gulu#2/1; receipts from Gulu
      load: 700,052 of 1,000,000 bytes
        spare: Gulu#1, Gulu#2/1
        receipts: Gulu, Lira
    Day 3: Lira edits maps, as Lira#1 (200KB)
    Day 3: red is at Gulu, bound for Lira
      read: receipts from Lira
      load: 700,052 of 1,000,000 bytes
        Gulu#2/2  maps  600KB  lacked by Lira
        spare: Gulu#1
        receipts: Gulu, Lira
      gave way: Gulu#2/1
    Day 4: red is at Lira, bound for Gulu
      read: Gulu#2/2; completes Gulu#2
      load: 900,052 of 1,000,000 bytes
        Lira#1  maps  200KB  lacked by Gulu
        spare: Gulu#1, Gulu#2/2
        receipts: Gulu, Lira
    Day 5: red is at Gulu, with no stops to come
      read: Lira#1; receipts from Lira
      load: 900,064 of 1,000,000 bytes
        spare: Gulu#1, Gulu#2/2, Lira#1
        receipts: Gulu, Lira

    How far each change has spread, and how many receipts for it its author has
      change  lesson    size  day  held by  receipts  spread
      Gulu#1  maps     100KB    1   2 of 2    1 of 1  everywhere by day 2
      Gulu#2  maps    1200KB    1   2 of 2    1 of 1  everywhere by day 4
      Lira#1  maps     200KB    3   2 of 2    0 of 1  everywhere by day 5

    Which versions the schools show
      maps  Gulu#2, Lira#1 (in conflict)  everywhere

    """
  expect_output(plan, "", expected)
}

test "a part that's too large for one stick goes on another" with scenarios {
  plan = """
    school Gulu
    school Lira
    stick red 1500B
    stick blue 600B
    parts 1KB
    day 1 edit Gulu song 1500B
    day 1 edit Gulu quiz 1KB
    day 1 trip blue Gulu Lira
    day 3 trip red Lira Gulu Lira
    day 6 cut Lira after 1
    day 6 edit Lira film 1MB
    """
  expected = """
    Day 1: Gulu edits song, as Gulu#1 (1500B, 2 parts)
    Day 1: Gulu edits quiz, as Gulu#2 (1KB)
    Day 1: blue is at Gulu, bound for Lira
      read: nothing new
      load: 520 of 600 bytes
        Gulu#1/2  song  500B  no word from Lira
        receipts: Gulu
      too large for this stick: Gulu#1/1, Gulu#2
    Day 2: blue is at Lira, with no stops to come
      read: Gulu#1/2; receipts from Gulu
      load: 540 of 600 bytes
        spare: Gulu#1/2
        receipts: Gulu, Lira
    Day 3: red is at Lira, bound for Gulu
      read: nothing new
      load: 40 of 1,500 bytes
        receipts: Gulu, Lira
    Day 4: red is at Gulu, bound for Lira
      read: receipts from Lira
      load: 1,040 of 1,500 bytes
        Gulu#1/1  song  1KB  lacked by Lira
        receipts: Gulu, Lira
      no room for: Gulu#2
    Day 5: red is at Lira, with no stops to come
      read: Gulu#1/1; completes Gulu#1
      load: 1,040 of 1,500 bytes
        spare: Gulu#1/1
        receipts: Gulu, Lira
    Day 6: Lira has power for 1 write
    Day 6: Lira edits film, as Lira#1 (1MB, 1,000 parts)

    How far each change has spread, and how many receipts for it its author has
      change  lesson   size  day  held by  receipts  spread
      Gulu#1  song    1500B    1   2 of 2    0 of 1  everywhere by day 5
      Gulu#2  quiz      1KB    1   1 of 2    0 of 1  not at Lira
      Lira#1  film      1MB    6   1 of 2    0 of 1  not at Gulu

    Which versions the schools show
      song  Gulu#1  everywhere
      quiz  Gulu#2  at Gulu
      quiz  none    at Lira
      film  none    at Gulu
      film  Lira#1  at Lira

    """
  expect_output(plan, "", expected)
}

test "films share a quarter of the stick, and then let other lessons go first" with scenarios {
  plan = """
    school Gulu
    school Lira
    stick red 1MB
    parts 125KB
    day 1 edit Gulu film 2MB
    day 1 edit Gulu choir 1100KB
    day 1 edit Gulu atlas 400KB
    day 1 edit Gulu quiz 100KB
    day 1 trip red Gulu Lira Gulu
    """
  expected = """
    Day 1: Gulu edits film, as Gulu#1 (2MB, 16 parts)
    Day 1: Gulu edits choir, as Gulu#2 (1100KB, 9 parts)
    Day 1: Gulu edits atlas, as Gulu#3 (400KB, 4 parts)
    Day 1: Gulu edits quiz, as Gulu#4 (100KB)
    Day 1: red is at Gulu, bound for Lira
      read: nothing new
      load: 975,020 of 1,000,000 bytes
        Gulu#1/1-2  film   250KB  no word from Lira
        Gulu#3/1-4  atlas  400KB  no word from Lira
        Gulu#4      quiz   100KB  no word from Lira
        Gulu#1/3    film   125KB  no word from Lira
        Gulu#2/9    choir  100KB  no word from Lira
        receipts: Gulu
      no room for: Gulu#1/4-16, Gulu#2/1-8
    Day 2: red is at Lira, bound for Gulu
      read: Gulu#1/1-3, Gulu#2/9, Gulu#3/1-4, Gulu#4; completes Gulu#3; receipts from Gulu
      load: 975,064 of 1,000,000 bytes
        spare: Gulu#1/1-3, Gulu#2/9, Gulu#3/1-4, Gulu#4
        receipts: Gulu, Lira
    Day 3: red is at Gulu, with no stops to come
      read: receipts from Lira
      load: 975,064 of 1,000,000 bytes
        spare: Gulu#1/1-3, Gulu#2/9, Gulu#3/1-4, Gulu#4
        receipts: Gulu, Lira

    How far each change has spread, and how many receipts for it its author has
      change  lesson    size  day  held by  receipts  spread
      Gulu#1  film       2MB    1   1 of 2    0 of 1  not at Lira (3 of 16 parts)
      Gulu#2  choir   1100KB    1   1 of 2    0 of 1  not at Lira (1 of 9 parts)
      Gulu#3  atlas    400KB    1   2 of 2    1 of 1  everywhere by day 2
      Gulu#4  quiz     100KB    1   2 of 2    1 of 1  everywhere by day 2

    Which versions the schools show
      film   Gulu#1  at Gulu
      film   none    at Lira
      choir  Gulu#2  at Gulu
      choir  none    at Lira
      atlas  Gulu#3  everywhere
      quiz   Gulu#4  everywhere

    """
  expect_output(plan, "", expected)
}

test "a part that's put back goes behind a lesson that the next stop already has" with scenarios {
  plan = """
    school Gulu
    school Lira
    school Soroti
    stick red 1MB
    parts 300KB
    day 1 edit Lira quiz 200KB
    day 1 trip red Soroti Lira Gulu
    day 8 edit Gulu film 1500KB
    day 8 trip red Gulu Lira Soroti
    """
  expected = """
    Day 1: Lira edits quiz, as Lira#1 (200KB)
    Day 1: red is at Soroti, bound for Lira, Gulu
      read: nothing new
      load: 8 of 1,000,000 bytes
        receipts: Soroti
    Day 2: red is at Lira, bound for Gulu
      read: receipts from Soroti
      load: 200,028 of 1,000,000 bytes
        Lira#1  quiz  200KB  no word from Gulu
        receipts: Lira, Soroti
    Day 3: red is at Gulu, bound for Lira, Soroti
      read: Lira#1; receipts from Lira, Soroti
      load: 200,048 of 1,000,000 bytes
        Lira#1  quiz  200KB  lacked by Soroti
        receipts: Gulu, Lira, Soroti
    Day 8: Gulu edits film, as Gulu#1 (1500KB, 5 parts)
    Day 8: red is at Gulu, bound for Lira, Soroti
      read: nothing new
      load: 800,060 of 1,000,000 bytes
        Gulu#1/1  film  300KB  lacked by Lira, Soroti
        Lira#1    quiz  200KB  lacked by Soroti
        Gulu#1/2  film  300KB  lacked by Lira, Soroti
        receipts: Gulu, Lira, Soroti
      no room for: Gulu#1/3-5
    Day 9: red is at Lira, bound for Soroti
      read: Gulu#1/1-2; receipts from Gulu
      load: 800,072 of 1,000,000 bytes
        Lira#1      quiz  200KB  lacked by Soroti
        Gulu#1/1-2  film  600KB  lacked by Soroti
        receipts: Gulu, Lira, Soroti
    Day 10: red is at Soroti, with no stops to come
      read: Gulu#1/1-2, Lira#1; receipts from Gulu, Lira
      load: 800,096 of 1,000,000 bytes
        spare: Gulu#1/1-2, Lira#1
        receipts: Gulu, Lira, Soroti

    How far each change has spread, and how many receipts for it its author has
      change  lesson    size  day  held by  receipts  spread
      Lira#1  quiz     200KB    1   3 of 3    1 of 2  everywhere by day 10
      Gulu#1  film    1500KB    8   1 of 3    0 of 2  not at Lira (2 of 5 parts), Soroti (2 of 5 parts)

    Which versions the schools show
      quiz  Lira#1  everywhere
      film  Gulu#1  at Gulu
      film  none    at Lira, Soroti

    """
  expect_output(plan, "", expected)
}

// --- Comparisons with the model ---

test "all that's printed for a drawn plan with parts is what the model says" (
  sketch: Sketch,
  part_size: PartBytes,
  chance: luck.Percent,
) with scenarios {
  set_time_limit(120s)
  var plan = Plan { ..sketch.plan(), part_size }
  luck.add_mishaps(edit plan, chance, 1)

  // This makes more of the changes larger than a stick.
  for edit change in plan.edits { change.size *= 2 }
  expect_as_modeled(plan)
}

test "all that's printed once parts' turns grow long is what the model says" (
  silence: Silence,
  part_size: PartBytes,
) with scenarios {
  set_time_limit(120s)
  var plan = Plan { ..silence.plan(), part_size }
  for edit change in plan.edits { change.size *= 2 }
  expect_as_modeled(plan)
}
