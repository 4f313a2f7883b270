// Says what happened at a stop: what the school read, and what the stick left with.
import unicode
import ./lessons { ChangeId, SchoolId }
import ./packing { Load }
import ./plan { Plan }
import ./school { News, School }
import ./sizes
import ./stick { Stick }
import ./timetable { Visit }
import ./wording { change_list, change_name, school_list }

pub fn arrival(plan: Plan, visit: Visit, stops: [SchoolId]) -> Text {
  ahead = if stops.is_empty() {
    "with no stops to come"
  } else {
    "bound for {school_list(plan, stops)}"
  }

  "{plan.sticks[visit.stick].name} is at {plan.schools[visit.school]}, {ahead}"
}

pub fn news(plan: Plan, found: News) -> Text {
  var parts = List<Text>()
  if found.changes.size > 0 { parts.push(change_list(plan, found.changes)) }
  if found.receipts.size > 0 {
    parts.push("receipts from {school_list(plan, found.receipts.sorted())}")
  }

  if found.is_cut_short { parts.push("cut short") }
  if parts.is_empty() { "nothing new" } else { parts.join("; ") }
}

// Describes what's really on the stick, which after a power cut isn't all that was meant to be.
pub fn contents(plan: Plan, school: School, stick: Stick, stops: [SchoolId]) -> List<Text> {
  var rows = List<List<Text>>(), spare = List<ChangeId>()
  for change in stick.changes {
    if school.stops_in_need(stops, change.id).is_empty() {
      spare.push(change.id)
      continue
    }

    why = reason(plan, school, stops, change.id)
    rows.push([change_name(plan, change.id), change.lesson, sizes.show(change.size), why])
  }

  var lines: List<Text> = [
    "  load: {stick.used().with_commas()} of {stick.capacity.with_commas()} bytes",
  ]
  for row in unicode.format_table(rows, [:left, :left, :right]).lines() { lines.push("    {row}") }
  if spare.size > 0 { lines.push("    spare: {change_list(plan, spare)}") }
  signers = stick.receipts.map(receipt => receipt.school).sorted()
  if signers.size > 0 { lines.push("    receipts: {school_list(plan, signers)}") }
  lines
}

fn reason(plan: Plan, school: School, stops: [SchoolId], id: ChangeId) -> Text {
  lacking = stops.filter(stop => school.need_at(stop, id) == :lacked)
  unheard = stops.filter(stop => school.need_at(stop, id) == :unheard)
  var parts = List<Text>()
  if lacking.size > 0 { parts.push("lacked by {school_list(plan, lacking)}") }
  if unheard.size > 0 { parts.push("no word from {school_list(plan, unheard)}") }
  parts.join("; ")
}

pub fn leftovers(plan: Plan, load: Load, capacity: Size) -> List<Text> {
  var gave_way = List<ChangeId>(), waiting = List<ChangeId>(), too_large = List<ChangeId>()
  for each in load.left_behind {
    if each.need == :spare {
      gave_way.push(each.change.id)
    } else if each.change.size > capacity {
      too_large.push(each.change.id)
    } else {
      waiting.push(each.change.id)
    }
  }

  var lines = List<Text>()
  if gave_way.size > 0 { lines.push("  gave way: {change_list(plan, gave_way)}") }
  if waiting.size > 0 { lines.push("  no room for: {change_list(plan, waiting)}") }
  if too_large.size > 0 {
    lines.push("  too large for this stick: {change_list(plan, too_large)}")
  }

  lines
}
