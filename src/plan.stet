// A plan says which schools and sticks there are, and what happens on each day. README.md has its
// format.
import ./lessons { SchoolId, max_parts }
import ./logbook { StickId }
import ./parts { PartSize, count_parts }
import ./sizes

// Days fit in 32 bits, so that adding delays to them can't overflow.
const max_days = 4_294_967_295

pub type Days = Int where 1 <= it <= max_days

pub data Plan {
  schools: List<Text> = [],
  sticks: List<StickPlan> = [],
  part_size: PartSize? = none,
  edits: List<Edit> = [],
  cuts: List<Cut> = [],
}

pub data StickPlan {
  name: Text,
  capacity: Size,
  trips: List<Trip> = [],
  mishaps: List<Mishap> = [],
}

pub data Trip { day: Int, stops: List<SchoolId> }
pub data Mishap { day: Int, kind: MishapKind }
pub type MishapKind = lost | delayed(Days) | read_twice
pub data Edit { day: Int, school: SchoolId, lesson: Text, size: Size, is_urgent: Bool = false }

// The school's computer manages this many writes, and is then off for the rest of the day.
pub data Cut { day: Int, school: SchoolId, writes: Size }

type Problem =
  | not_text
  | unknown_line
  | usage(Text)
  | declared_twice(Text)
  | undeclared(kind: Text, name: Text)
  | bad_size(Text)
  | bad_days(Text)
  | bad_writes(Text)
  | parts_twice
  | parts_below_edit
  | too_many_parts

fn Problem.message(self) -> Text {
  match self {
    :not_text => "this isn't plain UTF-8 text"
    :unknown_line =>
      "expected school, stick, parts, or day N and then edit, trip, lose, delay, reread or cut"
    :usage(form) => "expected {form}"
    :declared_twice(name) => "{name} is declared twice"
    :undeclared(kind, name) => "no {kind} called {name} is declared above"
    :bad_size(word) => "{word} isn't a size in range, such as 500B, 300KB, 4MB or 2GB"
    :bad_days(word) => "{word} isn't a number from 1 to {max_days.with_commas()}"
    :bad_writes(word) => "{word} isn't a number of writes"
    :parts_twice => "the parts line is given twice"
    :parts_below_edit => "the parts line has to be above every edit"
    :too_many_parts => "this edit would make over {max_parts.with_commas()} parts"
  }
}

pub data Mistake { line_number: Int, message: Text }

pub fn parse(input: [u8]) -> Plan {
  var plan = Plan {}, line_number = 0
  lines = input.strip_prefix("\u{feff}") else input
  for line in lines.split('\n') {
    line_number += 1
    plan.add_line(line) catch problem { fail Mistake { line_number, message: problem.message() } }
  }

  plan
}

fn Plan.add_line(edit self, line: [u8]) {
  text = line.cut('#').0.utf8() else fail Problem.not_text
  words = text.words().list()
  if words.any(word => word.chars.any(char => char.is_unsafe_to_print())) { fail Problem.not_text }
  match words {
    [] => {}
    ["school", name] => {
      if @schools.has(name) { fail Problem.declared_twice(name) }
      @schools.push(name)
    }
    ["stick", name, size] => {
      if @sticks.any(stick => stick.name == name) { fail Problem.declared_twice(name) }
      @sticks.push(StickPlan { name, capacity: parse_size(size) })
    }
    ["parts", size] => {
      if @part_size is not none { fail Problem.parts_twice }
      if @edits.size > 0 { fail Problem.parts_below_edit }
      @part_size = parse_size(size)
    }
    ["day", day, ..] => @add_action(parse_days(day), words[2..])
    ["school", ..] => fail Problem.usage("school NAME")
    ["stick", ..] => fail Problem.usage("stick NAME SIZE")
    ["parts", ..] => fail Problem.usage("parts SIZE")
    else => fail Problem.unknown_line
  }
}

fn Plan.add_action(edit self, day: Days, words: [Str]) {
  match words {
    ["edit", school, lesson, size] | ["edit", school, lesson, size, "urgent"] => {
      is_urgent = words.size == 5
      change = Edit { day, school: @find_school(school), lesson, size: parse_size(size), is_urgent }
      if count_parts(change.size, @part_size) is none { fail Problem.too_many_parts }
      @edits.push(change)
    }
    ["trip", name, _, ..] => {
      stick = @find_stick(name)
      stops = words[2..].map(school => @find_school(school))
      @sticks[stick].trips.push(Trip { day, stops })
    }
    ["lose", stick] => @add_mishap(day, stick, :lost)
    ["delay", stick, days] => @add_mishap(day, stick, :delayed(parse_days(days)))
    ["reread", stick] => @add_mishap(day, stick, :read_twice)
    ["cut", school] => @cuts.push(Cut { day, school: @find_school(school), writes: 0 })
    ["cut", school, "after", writes] =>
      @cuts.push(Cut { day, school: @find_school(school), writes: parse_writes(writes) })
    ["edit", ..] => fail Problem.usage("day N edit SCHOOL LESSON SIZE [urgent]")
    ["trip", ..] => fail Problem.usage("day N trip STICK SCHOOL...")
    ["lose", ..] => fail Problem.usage("day N lose STICK")
    ["delay", ..] => fail Problem.usage("day N delay STICK DAYS")
    ["reread", ..] => fail Problem.usage("day N reread STICK")
    ["cut", ..] => fail Problem.usage("day N cut SCHOOL [after WRITES]")
    else => fail Problem.unknown_line
  }
}

fn Plan.add_mishap(edit self, day: Days, name: Str, kind: MishapKind) {
  stick = @find_stick(name)
  @sticks[stick].mishaps.push(Mishap { day, kind })
}

fn Plan.find_school(self, name: Str) -> SchoolId {
  @schools.find_where(school => school == name) else fail Problem.undeclared("school", name)
}

fn Plan.find_stick(self, name: Str) -> StickId {
  @sticks.find_where(stick => stick.name == name) else fail Problem.undeclared("stick", name)
}

fn parse_size(word: Str) -> Size { sizes.parse(word) else fail Problem.bad_size(word) }

fn parse_days(word: Str) -> Days {
  number = word.to_int() else fail Problem.bad_days(word)
  Days.of(number) else fail Problem.bad_days(word)
}

fn parse_writes(word: Str) -> Size {
  number = word.to_int() else fail Problem.bad_writes(word)
  Size.of(number) else fail Problem.bad_writes(word)
}
