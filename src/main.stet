// The command `sticks`, which reads a plan, plays it and prints what happens.
import cli
import io
import system
import ./luck
import ./plan { Plan }
import ./simulation { Simulation }
import ./timetable

// Simulates schools that share lessons on memory sticks, and prints each load and how far every
// change has spread.
data Options {
  file: cli.File?,            // the plan, or else standard input
  summary: Bool,              // print only the closing report
  mishaps: luck.Percent = 0,  // the chance that a stop brings a random mishap
  seed: Int = 1,              // chooses the random mishaps
}

Options is cli.Cli { file as "PLAN", mishaps as "--mishaps PERCENT" }

fn print_run(schedule: Plan, is_summary: Bool, print: fn([u8]) fails io.Error) {
  var simulation = Simulation.new(schedule)
  for event in timetable.events(schedule) {
    story = simulation.play(event)
    if not is_summary { print(story) }
  }

  if not is_summary { print("\n") }
  print(simulation.report())
}

fn report_error(exit_code: u8, message: Str) -> u8 {
  io.report(exit_code, "sticks: {system.unquoted_line(message)}")
}

fn main() -> u8 {
  options = cli.read<Options>("sticks") catch e { return cli.report(e) }
  input = io.reader_or_stdin(options.file?.path()).read_all() catch e {
    return report_error(2, "{e}")
  }

  var schedule = plan.parse(input) catch mistake {
    return report_error(1, "line {mistake.line_number}: {mistake.message}")
  }

  luck.add_mishaps(edit schedule, options.mishaps, options.seed)
  io.with_stdout(print => print_run(schedule, options.summary, print)) catch e {
    return report_error(3, "the output is incomplete: {e.text()}")
  }

  0
}
