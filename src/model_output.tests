// Plays a plan on the models of the timetable and the schools, and says what should be printed. It
// puts one space between columns, and leaves their padding to the examples in command/.
import ./lessons { SchoolId }
import ./logbook { StickId }
import ./model_school { Computer, Drive, Id, Piece, PieceId, Version }
import ./model_timetable { day_by_day, stops_to_come }
import ./plan { Edit, Plan }
import ./timetable { Event, Visit }

type World {
  plan: Plan,
  computers: List<Computer>,
  drives: List<Drive>,
  day: Int = 0,
  written: List<(Version, Int)> = [],  // Each change, and its day.
  unsaved: List<Text> = [],
  last_arrival: Map<Id, Int> = Map(),
  outages: Map<(StickId, SchoolId), List<Bool>> = Map(),  // Whether the power was out at each stop.
  lines: List<Text> = [],
}

// The lines about each day, and those of the closing report. Sizes have to be under 1,000 bytes.
pub fn expected_lines(plan: Plan) -> (List<Text>, List<Text>) {
  var world = World {
    plan,
    computers: List.filled_by(plan.schools.size, id => Computer.new(id)),
    drives: plan.sticks.map(stick => Drive { capacity: stick.capacity }),
  }

  for event in day_by_day(plan) { world.play(event) }
  var report = world.report()
  if world.unsaved.size > 0 {
    report.append(["", "Edits that weren't saved"] + world.unsaved)
  }

  (world.lines, report)
}

fn World.play(edit self, event: Event) {
  if event.day != @day {
    for edit computer in @computers { computer.writes_left = none }
  }

  @day = event.day
  match event.kind {
    :cut(cut) => {
      writes = min(cut.writes, @computers[cut.school].writes_left else cut.writes)
      @computers[cut.school].writes_left = writes
      supply = match writes {
        0 => "no power"
        1 => "power for 1 write"
        else => "power for {writes} writes"
      }

      @announce("{@plan.schools[cut.school]} has {supply}")
    }
    :delay(stick, days) => {
      delay = if days == 1 { "1 day" } else { "{days} days" }
      @announce("{@plan.sticks[stick].name} is held up for {delay}")
    }
    :loss(stick, missed) => {
      @drives[stick] = Drive { capacity: @plan.sticks[stick].capacity }
      for edit computer in @computers { computer.see_off(stick) }
      rest = if missed.is_empty() { "" } else { ", and misses {@names(missed)}" }
      @announce("{@plan.sticks[stick].name} is lost{rest}")
    }
    :edit_lesson(change) => @write(change)
    :visit(visit) => @visit(visit)
  }
}

fn World.announce(edit self, story: Str) { @lines.push("Day {@day}: {story}") }

fn World.write(edit self, change: Edit) {
  what = "{@plan.schools[change.school]} edits {change.lesson}"
  saved =
    @computers[change.school].write(change.lesson, change.size, @plan.part_size, change.is_urgent)
  if saved is some(version) {
    @written.push((version, @day))
    split = if version.part_count == 1 { "" } else { ", {version.part_count} parts" }
    ending = if version.is_marked { ", urgent)" } else { ")" }
    @announce("{what}, as {@changes([version.id])} ({change.size}B{split}{ending}")
  } else {
    @announce("{what}, but has no power to save it")
    @unsaved.push("{change.lesson} at {@names([change.school])}, day {@day}")
  }
}

fn World.visit(edit self, visit: Visit) {
  Visit { stick, school, departure, is_read_twice, .. } = visit
  silent = @computers.map(computer => computer.id).filter(stop => {
    @outages.get((stick, stop)) is some(outages) and outages.last_items(3).count(out => out) == 3
  })

  remaining = stops_to_come(visit, stop => silent.has(stop))

  ahead = if remaining.is_empty() {
    "with no stops to come"
  } else {
    "bound for {@names(remaining)}"
  }

  @announce("{@plan.sticks[stick].name} is at {@plan.schools[school]}, {ahead}")
  for edit computer in @computers {
    if computer.id != school { computer.see_off(stick) }
  }

  held_before = @computers[school].versions.size
  (ids, signers) = @computers[school].read(@drives[stick])
  arrived = @computers[school].versions[held_before..].map(version => version.id)
  for id in arrived { @last_arrival[id] = @day }
  ending = if @computers[school].has_more_to_read(@drives[stick]) { "cut short" } else { "" }
  news = parts([
    ("", @runs(ids)),
    ("completes ", @changes(arrived.filter(id => not ids.has((id, 0))))),
    ("receipts from ", @names(signers.sorted())),
    ("", ending),
  ])
  @lines.push(if news.is_empty() { "read: nothing new" } else { "read: {news}" })

  // The model doesn't read again, since that should make no difference.
  if is_read_twice {
    @lines.push("read again: " + if ending.is_empty() { "nothing new" } else { ending })
  }

  left = @computers[school].load(stick, edit @drives[stick], remaining, silent, departure)
  @outages.get_or_insert((stick, school), []).push(@computers[school].is_out())
  @lines.append(@describe_load(@computers[school], @drives[stick], remaining, left))
}

fn World.describe_load(
  self,
  computer: Computer,
  drive: Drive,
  stops: [SchoolId],
  left: [Piece],
) -> List<Text> {
  var lines = List<Text>()
  if computer.is_out() { lines.push("the power is out, so the load isn't finished") }
  lines.push("load: {drive.used()} of {drive.capacity} bytes")
  lines.append(@rows(computer, drive, stops))
  spare = drive.pieces.filter(piece => computer.in_need(stops, piece.id).is_empty())
  lines.push(parts([("spare: ", @list(spare))]))
  lines.push(parts([
    ("receipts: ", @names(drive.receipts.map(receipt => receipt.signer).sorted())),
  ]))
  if not computer.is_out() {
    needed = left.filter(piece => computer.in_need(stops, piece.id).size > 0)
    lines.push(parts([("gave way: ", @list(left.filter(piece => not needed.has(piece))))]))
    lines.push(parts([
      ("no room for: ", @list(needed.filter(piece => piece.size <= drive.capacity))),
    ]))
    lines.push(parts([
      ("too large for this stick: ", @list(needed.filter(piece => piece.size > drive.capacity))),
    ]))
  }

  lines.filter(line => not line.is_empty())
}

fn World.rows(self, computer: Computer, drive: Drive, stops: [SchoolId]) -> List<Text> {
  needed = drive.pieces.filter(piece => computer.in_need(stops, piece.id).size > 0)
  reasons = needed.map(piece => parts([
    ("", if computer.heeds_mark(stops, piece) { "urgent" } else { "" }),
    ("lacked by ", @names(computer.lacking(stops, piece.id))),
    ("no word from ", @names(computer.unheard(stops, piece.id))),
  ]))

  var rows = List<Text>(), row = List<Piece>()
  for at, piece in needed {
    row.push(piece)
    if needed.get(at + 1) is some(next)
        and next.id == (piece.id.0, piece.id.1 + 1)
        and reasons[at + 1] == reasons[at] {
      continue
    }

    rows.push("{@list(row)} {piece.version.lesson} {row.sum(each => each.size)}B {reasons[at]}")
    row.clear()
  }

  rows
}

fn World.report(self) -> List<Text> {
  if @written.is_empty() { return ["No changes were saved."] }
  var lines: List<Text> = [
    "How far each change has spread, and how many receipts for it its author has",
    "change lesson size day held by receipts spread",
  ]
  var lessons = List<Text>()
  for (version, day) in @written {
    lines.push(@spread(version, day))
    lessons.push_unique(version.lesson)
  }

  lines.append(["", "Which versions the schools show"])
  for lesson in lessons {
    for computer in @computers {
      shown = @shown(computer, lesson)
      alike =
        @computers.filter_map(other => if @shown(other, lesson) == shown { other.id } else { none })
      places = if alike.size == @computers.size { "everywhere" } else { "at {@names(alike)}" }
      if alike[0] == computer.id { lines.push("{lesson} {shown} {places}") }
    }
  }

  lines
}

fn World.spread(self, version: Version, day: Int) -> Text {
  Version { id, lesson, size, .. } = version
  missing = @computers.filter_map(computer => if computer.holds(id) { none } else { computer.id })
  held_by = "{@computers.count(computer => computer.holds(id))} of {@computers.size}"
  receipts = "{@computers[id.0].receipts.count((_, receipt) => receipt.held.has(id))} of {@computers.size - 1}"
  spread = if missing.is_empty() {
    "everywhere by day {@last_arrival.get(id) else day}"
  } else {
    "not at " + missing.map(school => @progress(school, version)).join(", ")
  }

  "{@changes([id])} {lesson} {size}B {day} {held_by} {receipts} {spread}"
}

fn World.progress(self, school: SchoolId, version: Version) -> Text {
  count = @computers[school].count_pieces(version.id)
  @names([school]) + if count > 0 { " ({count} of {version.part_count} parts)" } else { "" }
}

fn World.shown(self, computer: Computer, lesson: Str) -> Text {
  versions =
    computer.versions.filter(version => version.lesson == lesson and computer.is_current(version))
  if versions.is_empty() { return "none" }
  @changes(versions.map(version => version.id))
    + if versions.size > 1 { " (in conflict)" } else { "" }
}

fn World.names(self, schools: [SchoolId]) -> Text {
  schools.map(school => @plan.schools[school]).join(", ")
}

fn World.list(self, pieces: [Piece]) -> Text { @runs(pieces.map(piece => piece.id)) }

fn World.changes(self, ids: [Id]) -> Text { @runs(ids.map(id => (id, Size(0)))) }

fn World.runs(self, ids: [PieceId]) -> Text {
  var runs = List<Text>()
  for ((author, change), part) in ids.sorted() {
    (before, first) = if part == 0 {
      (((author, change - 1), part), change)
    } else {
      (((author, change), part - 1), part)
    }

    if ids.has(before) { continue }
    var last = first
    while ids.has(if part == 0 { ((author, last + 1), 0) } else { ((author, change), last + 1) }) {
      last += 1
    }

    name = "{@plan.schools[author]}#{change}" + if part == 0 { "" } else { "/{part}" }
    runs.push(name + if last > first { "-{last}" } else { "" })
  }

  runs.join(", ")
}

// Joins the lists that aren't empty, each after its label.
fn parts(labeled: [(Str, Text)]) -> Text {
  labeled
    .filter(((_, list)) => not list.is_empty())
    .map(((label, list)) => "{label}{list}")
    .join("; ")
}
