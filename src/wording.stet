// How schools and changes are named in the output.
import ./lessons { ChangeId, SchoolId }
import ./parts { PartId }
import ./plan { Plan }

pub fn school_list(plan: Plan, schools: [SchoolId]) -> Text {
  schools.map(school => plan.schools[school]).join(", ")
}

pub fn change_name(plan: Plan, id: ChangeId) -> Text { "{plan.schools[id.author]}#{id.number}" }

// Lists changes by author, with runs shortened, as in "Gulu#1-3, Gulu#5, Lira#2".
pub fn change_list(plan: Plan, ids: [ChangeId]) -> Text {
  var runs = List<(ChangeId, Size)>()
  for id in ids.sorted_by(id => (id.author, id.number)) {
    if edit runs.last() is some(run) and run.0.author == id.author and run.1 + 1 == id.number {
      run.1 = id.number
    } else {
      runs.push((id, id.number))
    }
  }

  names = runs.map(
    ((first, last)) => change_name(plan, first) + if last > first.number { "-{last}" } else { "" }
  )
  names.join(", ")
}

pub fn part_list(plan: Plan, ids: [PartId]) -> Text { change_list(plan, ids.map(id => id.change)) }

test "runs of changes are shortened" {
  ids = [(1, 6), (0, 5), (0, 2), (0, 1), (0, 3)].map(((author, number)) => ChangeId {
    author,
    number,
  })

  expect change_list(Plan { schools: ["Gulu", "Lira"] }, ids[..]) == "Gulu#1-3, Gulu#5, Lira#6"
}
