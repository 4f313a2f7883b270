import ./sketches { Marks, Sketch, marked, typed }

const declarations = "school Gulu\nschool Lira\nstick red 4MB\n"

test "every kind of line is read" {
  actions = """
    day 1 edit Lira maps 300KB  # A comment.

    day 2 trip red Gulu Lira Gulu
    day 3 delay red 4
    day 4 reread red
    day 5 lose red
    day 6 cut Gulu
    day 7 cut Lira after 2
    """
  red = StickPlan {
    name: "red",
    capacity: 4_000_000,
    trips: [Trip { day: 2, stops: [0, 1, 0] }],
    mishaps: [
      Mishap { day: 3, kind: :delayed(4) },
      Mishap { day: 4, kind: :read_twice },
      Mishap { day: 5, kind: :lost },
    ],
  }

  expect parse(declarations + actions) == Plan {
    schools: ["Gulu", "Lira"],
    sticks: [red],
    edits: [Edit { day: 1, school: 1, lesson: "maps", size: 300_000 }],
    cuts: [Cut { day: 6, school: 0, writes: 0 }, Cut { day: 7, school: 1, writes: 2 }],
  }
}

test "a drawn plan reads back as it's typed" (sketch: Sketch, part_size: PartSize?, marks: Marks) {
  plan = marked(Plan { ..sketch.plan(), part_size }, marks)
  expect parse(typed(plan)) == plan
}

test "a file from Notepad is read" {
  expect parse("\u{feff}school Gulu\r\n\r\n") == Plan { schools: ["Gulu"] }
}

fn mistake_in(line: Str) -> Text {
  _ = parse(declarations + line) catch mistake {
    expect mistake.line_number == 4
    return mistake.message
  }

  "no mistake"
}

test "a mistake is explained, with its line" {
  expect mistake_in("school Gulu") == "Gulu is declared twice"
  expect mistake_in("stick red 1B") == "red is declared twice"
  expect mistake_in("school St Mary") == "expected school NAME"
  expect mistake_in("school \u{1b}[2J") == "this isn't plain UTF-8 text"
  expect mistake_in("stick blue 4") == "4 isn't a size in range, such as 500B, 300KB, 4MB or 2GB"
  expect mistake_in("day 0 lose red") == "0 isn't a number from 1 to 4,294,967,295"
  expect mistake_in("day 1 delay red -1") == "-1 isn't a number from 1 to 4,294,967,295"
  expect mistake_in("day 1 lose blue") == "no stick called blue is declared above"
  expect mistake_in("day 1 trip red Gulu Arua") == "no school called Arua is declared above"
  expect mistake_in("day 1 trip red") == "expected day N trip STICK SCHOOL..."
  expect mistake_in("day 1 cut Gulu after -1") == "-1 isn't a number of writes"
  expect mistake_in(each("day", "day 1", "day 1 fly red", "hello", "part 300KB"))
    == "expected school, stick, parts, or day N and then edit, trip, lose, delay, reread or cut"
  expect parse([0xff]) fails Mistake { line_number: 1, .. }
}

test "the parts line comes once, above every edit, and allows an edit 1,000 parts" {
  expect parse(declarations + "day 1 lose red\nparts 1KB\nday 1 edit Gulu film 1MB").part_size
    == 1000
  expect mistake_in(each("parts", "parts 1KB 2KB")) == "expected parts SIZE"
  expect mistake_in("parts 0B") == "0B isn't a size in range, such as 500B, 300KB, 4MB or 2GB"
  expect parse("parts 1KB\nparts 1KB") fails Mistake {
    line_number: 2,
    message: "the parts line is given twice",
  }
}

test "an edit may end in the word urgent, which may also name a lesson" {
  (words, is_urgent) = each(("urgent 1KB", false), ("urgent 1KB urgent", true))
  expect parse(declarations + "day 1 edit Gulu {words}").edits
    == [Edit { day: 1, school: 0, lesson: "urgent", size: 1000, is_urgent }]
}

test "any other word after an edit's size is a mistake" {
  word = each("soon", "Urgent", "urgent urgent", "urgent soon")
  expect mistake_in("day 1 edit Gulu exam 200KB {word}")
    == "expected day N edit SCHOOL LESSON SIZE [urgent]"
}
