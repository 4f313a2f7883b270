// How schools, changes and parts are named in the output.
import ./lessons { ChangeId, SchoolId }
import ./parts { PartId }
import ./plan { Plan }

pub fn school_list(plan: Plan, schools: [SchoolId]) -> Text {
  schools.map(school => plan.schools[school]).join(", ")
}

pub fn change_name(plan: Plan, id: ChangeId) -> Text { "{plan.schools[id.author]}#{id.number}" }

// Lists changes by author, with runs shortened, as in "Gulu#1-3, Gulu#5, Lira#2".
pub fn change_list(plan: Plan, ids: [ChangeId]) -> Text {
  part_list(plan, ids.map(change => PartId { change }))
}

// As above, but names a split change by its parts, as in "Gulu#1, Gulu#2/1-3, Gulu#3-4".
pub fn part_list(plan: Plan, ids: [PartId]) -> Text {
  var runs = List<(PartId, PartId)>()
  for id in ids.sorted_by(id => (id.change.author, id.change.number, id.number)) {
    if edit runs.last() is some(run) and is_one_run(run.1, id) {
      run.1 = id
    } else {
      runs.push((id, id))
    }
  }

  runs.map(((first, last)) => run_name(plan, first, last)).join(", ")
}

fn is_one_run(last: PartId, next: PartId) -> Bool {
  if last.is_split() or next.is_split() { return next.follows(last) }
  last.change.author == next.change.author and last.change.number + 1 == next.change.number
}

// Names a run of one change's parts, or of changes that aren't split.
pub fn run_name(plan: Plan, first: PartId, last: PartId) -> Text {
  var name = change_name(plan, first.change)
  if first.is_split() { name += "/{first.number}" }
  if last != first {
    name += "-{if last.is_split() { last.number } else { last.change.number }}"
  }

  name
}

test "runs of changes are shortened" {
  ids = [(1, 6), (0, 5), (0, 2), (0, 1), (0, 3)].map(((author, number)) => ChangeId {
    author,
    number,
  })

  expect change_list(Plan { schools: ["Gulu", "Lira"] }, ids[..]) == "Gulu#1-3, Gulu#5, Lira#6"
}

test "a split change is named by its parts, and is in no run with another change" {
  ids = [
    (4, 1, 1),
    (2, 3, 3),
    (1, 1, 1),
    (2, 1, 3),
    (3, 1, 1),
    (2, 2, 3),
    (5, 1, 2),
    (6, 2, 1000),
    (6, 1000, 1000),
  ].map(((change, number, count)) => PartId {
    change: ChangeId { author: 0, number: change },
    number,
    count,
  })

  expect part_list(Plan { schools: ["Gulu"] }, ids[..])
    == "Gulu#1, Gulu#2/1-3, Gulu#3-4, Gulu#5/1, Gulu#6/2, Gulu#6/1000"
}
