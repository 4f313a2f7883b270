// A receipt is a school's own word for what's on its disk. Other schools only keep it and pass it
// on.
import ./lessons { ChangeId, SchoolId }
import ./parts { PartId, Whole }

// On a stick, a receipt is a header and a list of runs, such as "Gulu's changes 1 to 40" or
// "parts 2 to 4 of Lira's change 7". So it doesn't grow with the collection, only with its gaps.
const header_bytes = 8
const run_bytes = 12

pub type Receipt {
  pub readonly school: SchoolId,
  pub readonly ids: Frozen<Set<PartId>>,
  pub readonly size: Size,
  // The split changes that it lists every part of. Most changes aren't split, and need no entry.
  wholes: Frozen<Set<Whole>>,
}
  claim are_wholes_of(@ids, @wholes)

  // A receipt takes no more room than its runs need, and no less.
  claim @size == 8 + 12 * @ids.keys().count(id => starts_run(@ids, id))

// A run of complete changes is counted at its first change's first part.
spec fn starts_run(ids: Set<PartId>, id: PartId) -> Bool {
  if not has_every_part(ids, id) {
    return not any other in ids {
      other.change == id.change and other.count == id.count and other.number + 1 == id.number
    }
  }

  id.number == 1 and not any other in ids {
    other.change.author == id.change.author
      and other.change.number + 1 == id.change.number
      and has_every_part(ids, other)
  }
}

spec fn has_every_part(ids: Set<PartId>, id: PartId) -> Bool {
  every other: PartId {
    if other.change == id.change and other.count == id.count { ids.has(other) }
  }
}

spec fn are_wholes_of(ids: Set<PartId>, wholes: Set<Whole>) -> Bool {
  every id: PartId {
    wholes.has(id.whole()) == (id.is_split() and has_every_part(ids, id))
  }
}

spec fn are_whole_changes_of(ids: Set<PartId>, changes: Set<ChangeId>) -> Bool {
  every change: ChangeId {
    changes.has(change) == any id in ids {
      id.change == change and id.is_split() and has_every_part(ids, id)
    }
  }
}

pub fn issue(school: SchoolId, saved: [PartId]) -> Receipt {
  claim result.school == school
  claim if saved.all_distinct(id => id) { result.ids.keys() == saved }
  claim every id: PartId { result.lists(id) == saved.has(id) }

  ids = Set.of(saved)
  wholes = find_wholes(ids)
  whole_changes = Set.of(wholes.keys().map(whole => whole.change))
  prove every whole in wholes {
    ids.has(whole.part(1)) and has_every_part(ids, whole.part(1))
  }

  prove are_whole_changes_of(ids, whole_changes)
  size = header_bytes + run_bytes * ids.count(id => not continues_run(ids, whole_changes, id))
  Receipt { school, ids: Frozen.of(ids), size, wholes: Frozen.of(wholes) }
}

fn find_wholes(ids: Set<PartId>) -> Set<Whole> {
  claim are_wholes_of(ids, result)

  var wholes = Set<Whole>()
  for id in ids {
    invariant every whole in wholes { whole.count > 1 and has_every_part(ids, whole.part(1)) }
    invariant every each in ids {
      if not _rest.has(each)
          and each.is_split()
          and each.number == 1
          and has_every_part(ids, each) {
        wholes.has(each.whole())
      }
    }

    if id.is_split() and id.number == 1 and id.whole().all_parts(each => ids.has(each)) {
      wholes.add(id.whole())
    }
  }

  prove every id: PartId {
    if id.is_split() and has_every_part(ids, id) { wholes.has(id.whole()) }
  } by {
    spec first = id.whole().part(1)
    prove ids.has(first) and has_every_part(ids, first)
  }

  wholes
}

fn continues_run(ids: Set<PartId>, whole_changes: Set<ChangeId>, id: PartId) -> Bool {
  claim if ids.has(id) and are_whole_changes_of(ids, whole_changes) {
    result == not starts_run(ids, id)
  }

  if id.number > 1 { return ids.has(PartId { ..id, number: id.number - 1 }) }
  if id.change.number == 0 or (id.is_split() and not id.whole().all_parts(each => ids.has(each))) {
    return false
  }

  previous = ChangeId { ..id.change, number: id.change.number - 1 }
  ids.has(PartId { change: previous }) or whole_changes.has(previous)
}

pub fn Receipt.lists(self, id: PartId) -> Bool { @ids.has(id) }

// Whether it lists every part of the change. That takes one look, however many there are.
pub fn Receipt.lists_whole(self, whole: Whole) -> Bool {
  claim result == every id: PartId {
    if id.is_of(whole.change, whole.count) { @lists(id) }
  }

  if whole.count == 1 { @lists(whole.part(1)) } else { @wholes.has(whole) }
}

// Compares two receipts from one school. It never gives up a part, so the longer list is the
// later one, and no clock has to survive a power cut.
pub fn Receipt.is_newer_than(self, other: Receipt) -> Bool { @ids.size > other.ids.size }

// Whether this is `other` over again. As above, its school's lists differ only if their lengths do.
pub fn Receipt.repeats(self, other: Receipt) -> Bool {
  @school == other.school and @ids.size == other.ids.size
}
