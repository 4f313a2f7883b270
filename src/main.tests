// These tests run the real main on a simulated machine. This file has its input and exit codes, and
// the helpers for the tests in command/, which has a file for each topic.
import server/scenarios { CommandResult, run_command, write_file }
import ./model_output { expected_lines }
import ./sketches { typed }

const declarations = "school Gulu\nschool Lira\nschool Soroti\nstick red 1KB\n"

pub fn with_tool(scene: fn()) { scenarios.run(main, autostart: false, scene) }

pub fn expect_output(plan: Str, options: Str, expected: Str) {
  with_tool(() => {
    expect run_command(options, input: plan) == CommandResult { exit_code: 0, stdout: expected }
  })
}

// What's printed for `declarations` and then these lines.
pub fn output_of(actions: Str, options: Str = "") -> Text {
  result = run_command(options, input: declarations + actions)
  expect result.exit_code == 0 and result.stderr == ""
  result.stdout
}

// The rest of the first line of a load that begins with `label`, from `day` on.
pub fn loaded_on(day: Int, actions: Str, label: Str = "Gulu#") -> Text {
  stop = output_of(actions).cut_text("Day {day}: ").1 else panic("nothing happens that day")
  line = stop.cut_text("\n    {label}").1 else panic("nothing is loaded")
  line.cut('\n').0
}

// Trips from Gulu to Lira, from day 8. The first are lost on the way, and the rest once they've
// arrived, so no receipt comes back.
pub fn weekly_trips(lost: Size, arriving: Size) -> Text {
  var lines = ""
  for week in 0..lost + arriving {
    day = 8 + week * 7
    lines += "day {day} trip red Gulu Lira\nday {day + if week < lost { 1 } else { 2 }} lose red\n"
  }

  lines
}

// Compares line by line, so that a failure shows the first that differs.
pub fn expect_lines(plan: Plan, options: Str, expected: [Text]) {
  result = run_command(options, input: typed(plan))
  expect result.exit_code == 0 and result.stderr == ""
  printed = result.stdout.lines().map(line => line.words().list().join(" "))
  for at, line in expected { expect printed.get(at) == line }
  expect printed.size == expected.size
}

pub fn expect_as_modeled(plan: Plan) {
  (days, report) = expected_lines(plan)
  with_tool(() => expect_lines(plan, "", days + [""] + report))
}

// --- Input and exit codes ---

test "a plan from Notepad is read, and an edit settles a conflict where two sticks meet"
    with scenarios {
  plan = """
    # Two sticks meet at Lira.
    school Gulu
    school Lira
    school Soroti
    stick red 1MB
    stick blue 1MB

    day 5 trip blue Lira Soroti
    day 5 trip red Lira Gulu
    day 4 edit Lira maps 300KB  # Lira has both versions by now.
    day 1 trip blue Soroti Lira
    day 1 trip red Gulu Lira
    day 1 edit Soroti maps 200KB
    day 1 edit Gulu maps 100KB

    """
  expected = """
    Day 1: Soroti edits maps, as Soroti#1 (200KB)
    Day 1: Gulu edits maps, as Gulu#1 (100KB)
    Day 1: red is at Gulu, bound for Lira
      read: nothing new
      load: 100,020 of 1,000,000 bytes
        Gulu#1  maps  100KB  no word from Lira
        receipts: Gulu
    Day 1: blue is at Soroti, bound for Lira
      read: nothing new
      load: 200,020 of 1,000,000 bytes
        Soroti#1  maps  200KB  no word from Lira
        receipts: Soroti
    Day 2: red is at Lira, bound for Gulu
      read: Gulu#1; receipts from Gulu
      load: 100,040 of 1,000,000 bytes
        spare: Gulu#1
        receipts: Gulu, Lira
    Day 2: blue is at Lira, bound for Soroti
      read: Soroti#1; receipts from Soroti
      load: 300,072 of 1,000,000 bytes
        Gulu#1  maps  100KB  lacked by Soroti
        spare: Soroti#1
        receipts: Gulu, Lira, Soroti
    Day 4: Lira edits maps, as Lira#1 (300KB)
    Day 5: red is at Lira, bound for Gulu
      read: nothing new
      load: 600,084 of 1,000,000 bytes
        Lira#1    maps  300KB  lacked by Gulu
        Soroti#1  maps  200KB  lacked by Gulu
        spare: Gulu#1
        receipts: Gulu, Lira, Soroti
    Day 5: blue is at Lira, bound for Soroti
      read: nothing new
      load: 600,084 of 1,000,000 bytes
        Lira#1  maps  300KB  lacked by Soroti
        Gulu#1  maps  100KB  lacked by Soroti
        spare: Soroti#1
        receipts: Gulu, Lira, Soroti
    Day 6: red is at Gulu, with no stops to come
      read: Lira#1, Soroti#1; receipts from Lira, Soroti
      load: 600,108 of 1,000,000 bytes
        spare: Gulu#1, Lira#1, Soroti#1
        receipts: Gulu, Lira, Soroti
    Day 6: blue is at Soroti, with no stops to come
      read: Gulu#1, Lira#1; receipts from Gulu, Lira
      load: 600,108 of 1,000,000 bytes
        spare: Gulu#1, Lira#1, Soroti#1
        receipts: Gulu, Lira, Soroti

    How far each change has spread, and how many receipts for it its author has
      change    lesson   size  day  held by  receipts  spread
      Soroti#1  maps    200KB    1   3 of 3    1 of 2  everywhere by day 6
      Gulu#1    maps    100KB    1   3 of 3    1 of 2  everywhere by day 6
      Lira#1    maps    300KB    4   3 of 3    0 of 2  everywhere by day 6

    Which versions the schools show
      maps  Lira#1  everywhere

    """
  with_tool(() => {
    write_file("term.plan", "\u{feff}" + plan.replace("\n", "\r\n"))
    expect run_command("term.plan") == CommandResult { exit_code: 0, stdout: expected }
  })
}

test "a file that's missing is named" with scenarios {
  with_tool(() => {
    expect run_command("missing.plan") == CommandResult {
      exit_code: 2,
      stderr: "sticks: \"missing.plan\": no such file or folder\n",
    }
  })
}

test "too many parts, or a parts line below an edit, is a mistake in the plan" with scenarios {
  (input, message) = each(
    (
      "school Gulu\nparts 1KB\nday 1 edit Gulu film 1000001B\n",
      "line 3: this edit would make over 1,000 parts",
    ),
    (
      "school Gulu\nschool Lira\nday 1 edit Gulu film 2MB\nparts 300KB\n",
      "line 4: the parts line has to be above every edit",
    ),
  )
  with_tool(() => {
    expect run_command("", input: input)
      == CommandResult { exit_code: 1, stderr: "sticks: {message}\n" }
  })
}

test "each exit code" with scenarios {
  with_tool(() => {
    expect run_command("", input: "day 1 cut Gulu") == CommandResult {
      exit_code: 1,
      stderr: "sticks: line 1: no school called Gulu is declared above\n",
    }

    expect run_command("x")
      == CommandResult { exit_code: 2, stderr: "sticks: \"x\": no such file or folder\n" }
    expect run_command("--mishaps 101").exit_code == 2
    expect run_command("--help").stdout.contains("usage")
  })
}
