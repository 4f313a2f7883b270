// The closing report. It sees every disk, as no school can, and so sets how far each change has
// really spread beside what its author has receipts for.
import unicode
import ./lessons { Change, ChangeId, SchoolId }
import ./network { Network, full_receipt_is_true }
import ./parts { whole_of }
import ./plan { Edit, Plan }
import ./school { School }
import ./sizes
import ./wording { change_list, change_name, school_list }

// The day on which a change was written, and the last on which it reached a new school.
pub data Dates { written: Int, last_arrival: Int }

// How far one change has spread.
data Reach {
  held_by: Int,
  missing: List<SchoolId>,
  receipts: Int,  // The schools from which its author has a receipt for it.
}

pub fn report(plan: Plan, network: Network, dates: Map<ChangeId, Dates>) -> Text {
  if dates.is_empty() { return "No changes were saved.\n" }
  schools = network.schools
  changes = dates.keys().map(id => schools[id.author].collection.changes[id])
  var rows: List<List<Text>> = [
    ["change", "lesson", "size", "day", "held by", "receipts", "spread"],
  ]
  for change in changes {
    rows.push(change_row(plan, network, change, dates[change.id]))
  }

  var text = "How far each change has spread, and how many receipts for it its author has\n"
  text += indented(unicode.format_table(rows, [:left, :left, :right, :right, :right, :right]))
  text += "\nWhich versions the schools show\n"
  lessons = Set.of(changes.map(change => change.lesson)).keys()
  text + indented(
    unicode.format_table(lessons.flat_map(lesson => lesson_rows(plan, schools, lesson)), [])
  )
}

// The end of the report, which is empty if every edit was saved.
pub fn unsaved_edits(plan: Plan, edits: [Edit]) -> Text {
  if edits.is_empty() { return "" }
  lines = edits.map(each => "  {each.lesson} at {plan.schools[each.school]}, day {each.day}\n")
  "\nEdits that weren't saved\n" + lines.join("")
}

fn indented(block: Str) -> Text { block.lines().map(line => "  {line}\n").join("") }

fn reach_of(network: Network, change: Change) -> Reach {
  spec all = network.schools
  claim result.held_by == all.count(school => school.has(change.id))
  claim every at: SchoolId {
    result.missing.has(at) == (at < all.size and not all[at].has(change.id))
  }

  claim result.receipts
    == all.count(school => all[change.id.author].has_full_receipt(school.id, change))

  // Receipts never make a change look more widespread than it is.
  claim if all[change.id.author].has(change.id) { result.receipts <= result.held_by - 1 }

  schools = network.schools
  author = schools[change.id.author]
  prove every school in schools {
    if author.has_full_receipt(school.id, change) {
      school.id != author.id and school.has(change.id)
    }
  } by {
    full_receipt_is_true(network, author.id, school.id, change)
  }

  Reach {
    held_by: schools.count(school => school.has(change.id)),
    missing: schools.filter_map(school => if school.has(change.id) { none } else { school.id }),
    receipts: schools.count(school => {
      author.receipts.get(school.id) is some(receipt) and receipt.lists_whole(whole_of(change))
    }),
  }
}

fn change_row(plan: Plan, network: Network, change: Change, dates: Dates) -> List<Text> {
  Reach { held_by, missing, receipts } = reach_of(network, change)
  [
    change_name(plan, change.id),
    change.lesson,
    sizes.show(change.size),
    "{dates.written}",
    "{held_by} of {network.schools.size}",
    "{receipts} of {network.schools.size - 1}",
    if missing.is_empty() {
      "everywhere by day {dates.last_arrival}"
    } else {
      "not at " + missing.map(at => progress(plan, network.schools[at], change)).join(", ")
    },
  ]
}

// Names a school that doesn't hold the change, with how many of its parts it has, if any.
fn progress(plan: Plan, school: School, change: Change) -> Text {
  name = plan.schools[school.id]
  saved = school.shelf.count_of(change)
  if saved == 0 { return name }
  "{name} ({saved} of {change.part_count.with_commas()} parts)"
}

// There's a row for each group of schools that show the same thing.
fn lesson_rows(plan: Plan, schools: [School], lesson: Str) -> List<List<Text>> {
  var groups = Map<List<ChangeId>, List<SchoolId>>()
  for school in schools {
    groups.get_or_insert(school.collection.versions(lesson), []).push(school.id)
  }

  var rows = List<List<Text>>()
  for versions, group in groups {
    shown = match versions.size {
      0 => "none"
      1 => change_list(plan, versions)
      else => "{change_list(plan, versions)} (in conflict)"
    }

    places = if group.size == schools.size { "everywhere" } else { "at {school_list(plan, group)}" }
    rows.push([lesson, shown, places])
  }

  rows
}
