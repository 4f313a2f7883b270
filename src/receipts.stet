// A receipt is a school's own word for what's on its disk. Other schools only keep it and pass it
// on.
import ./lessons { ChangeId, PartCount, SchoolId }
import ./parts { PartId }

// On a stick, a receipt is a header and a list of runs, such as "Gulu's changes 1 to 40" or
// "parts 2 to 4 of Lira's change 7". So it doesn't grow with the collection, only with its gaps.
const header_bytes = 8
const run_bytes = 12

pub type Receipt {
  pub readonly school: SchoolId,
  pub readonly ids: Frozen<Set<PartId>>,
  pub readonly size: Size,
  completed: Frozen<Map<ChangeId, PartCount>>,
}
  claim lists_completed(@ids, @completed)

  // A receipt takes no more room than its runs need, and no less.
  claim @size == 8 + 12 * @ids.keys().count(id => starts_run(@ids, id))

// A run of complete changes is counted at its first change's first part.
spec fn starts_run(ids: Set<PartId>, id: PartId) -> Bool {
  if not has_every_part(ids, id) {
    return not any other in ids {
      other.change == id.change and other.count == id.count and other.number + 1 == id.number
    }
  }

  id.number == 1 and not any other in ids {
    other.change.author == id.change.author
      and other.change.number + 1 == id.change.number
      and has_every_part(ids, other)
  }
}

spec fn has_every_part(ids: Set<PartId>, id: PartId) -> Bool {
  every other: PartId {
    if other.change == id.change and other.count == id.count { ids.has(other) }
  }
}

pub fn issue(school: SchoolId, saved: [PartId]) -> Receipt {
  claim result.school == school
  claim if saved.all_distinct(id => id) { result.ids.keys() == saved }
  claim every id: PartId { result.lists(id) == saved.has(id) }

  ids = Set.of(saved)
  completed = completed_changes(ids)
  size = header_bytes + run_bytes * ids.count(id => not continues_run(ids, completed, id))
  Receipt { school, ids: Frozen.of(ids), size, completed: Frozen.of(completed) }
}

// The split changes that have all their parts here. Most changes aren't split, and need no entry.
fn completed_changes(ids: Set<PartId>) -> Map<ChangeId, PartCount> {
  claim lists_completed(ids, result)

  var completed = Map<ChangeId, PartCount>()
  for id in ids {
    invariant every change, count in completed { has_every_part(ids, PartId { change, count }) }

    invariant every each in ids {
      if not _rest.has(each)
          and each.is_split()
          and each.number == 1
          and has_every_part(ids, each) {
        completed.has(each.change)
      }
    }

    if id.is_split() and id.number == 1 and id.is_complete(each => ids.has(each)) {
      completed[id.change] = id.count
    }
  }

  prove every id in ids {
    if id.is_split() and has_every_part(ids, id) { completed.has(id.change) }
  } by {
    spec first = PartId { ..id, number: 1 }
    prove ids.has(first) and has_every_part(ids, first)
  }

  completed
}

spec fn lists_completed(ids: Set<PartId>, completed: Map<ChangeId, PartCount>) -> Bool {
  (every change, count in completed { has_every_part(ids, PartId { change, count }) })
    and every id in ids {
      if id.is_split() and has_every_part(ids, id) { completed.has(id.change) }
    }
}

fn continues_run(ids: Set<PartId>, completed: Map<ChangeId, PartCount>, id: PartId) -> Bool {
  claim if ids.has(id) and lists_completed(ids, completed) { result == not starts_run(ids, id) }

  if id.number > 1 { return ids.has(PartId { ..id, number: id.number - 1 }) }
  if id.change.number == 0 or (id.is_split() and not id.is_complete(each => ids.has(each))) {
    return false
  }

  previous = ChangeId { ..id.change, number: id.change.number - 1 }
  ids.has(PartId { change: previous }) or completed.has(previous)
}

pub fn Receipt.lists(self, id: PartId) -> Bool { @ids.has(id) }

// Whether it lists all the parts of this one's change. That takes one look, however many there are.
pub fn Receipt.lists_whole(self, id: PartId) -> Bool {
  claim every other: PartId {
    if result and other.is_of(id.change, id.count) { @lists(other) }
  }

  if id.is_split() { @completed.get(id.change) == id.count } else { @lists(id) }
}

// Compares two receipts from one school. It never gives up a part, so the longer list is the
// later one, and no clock has to survive a power cut.
pub fn Receipt.is_newer_than(self, other: Receipt) -> Bool { @ids.size > other.ids.size }

// Whether this is `other` over again. As above, its school's lists differ only if their lengths do.
pub fn Receipt.repeats(self, other: Receipt) -> Bool {
  @school == other.school and @ids.size == other.ids.size
}
