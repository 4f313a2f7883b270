// Says what happened at a stop: what the school read, and what the stick left with.
import unicode
import ./lessons { SchoolId }
import ./needs { Needs }
import ./packing { Load }
import ./parts { Part, PartId }
import ./plan { Plan }
import ./school { News, School }
import ./sizes
import ./stick { Stick }
import ./timetable { Visit }
import ./wording { change_list, part_list, run_name, school_list }

pub fn arrival(plan: Plan, visit: Visit, stops: [SchoolId]) -> Text {
  ahead = if stops.is_empty() {
    "with no stops to come"
  } else {
    "bound for {school_list(plan, stops)}"
  }

  "{plan.sticks[visit.stick].name} is at {plan.schools[visit.school]}, {ahead}"
}

pub fn news(plan: Plan, found: News) -> Text {
  var clauses = List<Text>()
  if found.parts.size > 0 { clauses.push(part_list(plan, found.parts)) }
  split = Set.of(found.parts.filter_map(id => if id.is_split() { id.change } else { none }))
  completed = found.changes.filter(id => split.has(id))
  if completed.size > 0 { clauses.push("completes {change_list(plan, completed)}") }
  if found.receipts.size > 0 {
    clauses.push("receipts from {school_list(plan, found.receipts.sorted())}")
  }

  if found.is_cut_short { clauses.push("cut short") }
  if clauses.is_empty() { "nothing new" } else { clauses.join("; ") }
}

// Consecutive parts of one change that are aboard for the same reason, and their total size.
data Row { first: Part, last: PartId, size: Size, why: Text }

// Describes what's really on the stick, which after a power cut isn't all that was meant to be.
pub fn contents(plan: Plan, school: School, stick: Stick, stops: [SchoolId]) -> List<Text> {
  needs = Needs.new(school.receipts, stops, stick.parts.map(part => part.id))
  var rows = List<Row>(), spare = List<PartId>()
  for part in stick.parts {
    if needs.greatest(part.id) == :spare {
      spare.push(part.id)
      continue
    }

    why = reason(plan, school, needs, part)
    if edit rows.last() is some(row) and part.id.follows(row.last) and row.why == why {
      row.last = part.id
      row.size += part.size
    } else {
      rows.push(Row { first: part, last: part.id, size: part.size, why })
    }
  }

  var lines: List<Text> = [
    "  load: {stick.used().with_commas()} of {stick.capacity.with_commas()} bytes",
  ]
  cells = rows.map(row => row.cells(plan))
  for row in unicode.format_table(cells, [:left, :left, :right]).lines() { lines.push("    {row}") }
  if spare.size > 0 { lines.push("    spare: {part_list(plan, spare)}") }
  signers = stick.receipts.map(receipt => receipt.school).sorted()
  if signers.size > 0 { lines.push("    receipts: {school_list(plan, signers)}") }
  lines
}

fn Row.cells(self, plan: Plan) -> List<Text> {
  [run_name(plan, @first.id, @last), @first.change.lesson, sizes.show(@size), @why]
}

fn reason(plan: Plan, school: School, needs: Needs, part: Part) -> Text {
  lacking = needs.stops.filter(stop => needs.at(stop, part.id) == :lacked)
  unheard = needs.stops.filter(stop => needs.at(stop, part.id) == :unheard)
  var clauses = List<Text>()
  if part.change.is_urgent and school.collection.is_current(part.change) { clauses.push("urgent") }
  if lacking.size > 0 { clauses.push("lacked by {school_list(plan, lacking)}") }
  if unheard.size > 0 { clauses.push("no word from {school_list(plan, unheard)}") }
  clauses.join("; ")
}

pub fn leftovers(plan: Plan, load: Load, capacity: Size) -> List<Text> {
  var gave_way = List<PartId>(), waiting = List<PartId>(), too_large = List<PartId>()
  for each in load.left_behind {
    if each.need == :spare {
      gave_way.push(each.part.id)
    } else if each.part.size > capacity {
      too_large.push(each.part.id)
    } else {
      waiting.push(each.part.id)
    }
  }

  var lines = List<Text>()
  if gave_way.size > 0 { lines.push("  gave way: {part_list(plan, gave_way)}") }
  if waiting.size > 0 { lines.push("  no room for: {part_list(plan, waiting)}") }
  if too_large.size > 0 {
    lines.push("  too large for this stick: {part_list(plan, too_large)}")
  }

  lines
}
