// A receipt is a school's own word for what's on its disk. Other schools only keep it and pass it
// on.
import ./lessons { ChangeId, PartCount, SchoolId }
import ./parts { PartId, Whole }

// On a stick, a receipt is a header and a list of runs, such as "Gulu's changes 1 to 40" or
// "parts 2 to 4 of Lira's change 7". So it doesn't grow with the collection, only with its gaps.
const header_bytes = 8
const run_bytes = 12

pub type Receipt {
  pub readonly school: SchoolId,
  pub readonly ids: Frozen<Set<PartId>>,
  pub readonly size: Size,
  // The split changes that it lists every part of. Most changes aren't split, and need no entry.
  wholes: Frozen<Map<ChangeId, PartCount>>,
}
  claim are_wholes_of(@ids, @wholes)

  // A receipt takes no more room than its runs need, and no less.
  claim @size == 8 + 12 * @ids.keys().count(id => starts_run(@ids, id))

// A run of complete changes is counted at its first change's first part.
spec fn starts_run(ids: Set<PartId>, id: PartId) -> Bool {
  if not has_every_part(ids, id) {
    return not any other in ids {
      other.change == id.change and other.count == id.count and other.number + 1 == id.number
    }
  }

  id.number == 1 and not any other in ids {
    other.change.author == id.change.author
      and other.change.number + 1 == id.change.number
      and has_every_part(ids, other)
  }
}

spec fn has_every_part(ids: Set<PartId>, id: PartId) -> Bool {
  every other: PartId {
    if other.change == id.change and other.count == id.count { ids.has(other) }
  }
}

spec fn are_wholes_of(ids: Set<PartId>, wholes: Map<ChangeId, PartCount>) -> Bool {
  (every change, count in wholes { has_every_part(ids, PartId { change, count }) })
    and every id in ids {
      if id.is_split() and has_every_part(ids, id) { wholes.has(id.change) }
    }
}

pub fn issue(school: SchoolId, saved: [PartId]) -> Receipt {
  claim result.school == school
  claim if saved.all_distinct(id => id) { result.ids.keys() == saved }
  claim every id: PartId { result.lists(id) == saved.has(id) }

  ids = Set.of(saved)
  wholes = find_wholes(ids)
  size = header_bytes + run_bytes * ids.count(id => not continues_run(ids, wholes, id))
  Receipt { school, ids: Frozen.of(ids), size, wholes: Frozen.of(wholes) }
}

fn find_wholes(ids: Set<PartId>) -> Map<ChangeId, PartCount> {
  claim are_wholes_of(ids, result)

  var wholes = Map<ChangeId, PartCount>()
  for id in ids {
    invariant every change, count in wholes { has_every_part(ids, PartId { change, count }) }
    invariant every each in ids {
      if not _rest.has(each)
          and each.is_split()
          and each.number == 1
          and has_every_part(ids, each) {
        wholes.has(each.change)
      }
    }

    if id.is_split() and id.number == 1 and id.whole().all_parts(each => ids.has(each)) {
      wholes[id.change] = id.count
    }
  }

  prove every id in ids {
    if id.is_split() and has_every_part(ids, id) { wholes.has(id.change) }
  } by {
    spec first = id.whole().part(1)
    prove ids.has(first) and has_every_part(ids, first)
  }

  wholes
}

// Looks a split change up in `wholes`, to save going through its parts.
inline fn has_whole(ids: Set<PartId>, wholes: Map<ChangeId, PartCount>, whole: Whole) -> Bool {
  claim if are_wholes_of(ids, wholes) { result == has_every_part(ids, whole.part(1)) }

  if whole.count == 1 { return ids.has(whole.part(1)) }
  count = wholes.get(whole.change) else return false

  // The counts differ only if two changes share a number, which Network rules out but this can't.
  count == whole.count or whole.all_parts(id => ids.has(id))
}

fn continues_run(ids: Set<PartId>, wholes: Map<ChangeId, PartCount>, id: PartId) -> Bool {
  claim if ids.has(id) and are_wholes_of(ids, wholes) { result == not starts_run(ids, id) }

  if id.number > 1 { return ids.has(PartId { ..id, number: id.number - 1 }) }
  if id.change.number == 0 or (id.is_split() and not has_whole(ids, wholes, id.whole())) {
    return false
  }

  previous = ChangeId { ..id.change, number: id.change.number - 1 }
  ids.has(PartId { change: previous }) or wholes.has(previous)
}

pub fn Receipt.lists(self, id: PartId) -> Bool { @ids.has(id) }

// Whether it lists every part of the change. That takes one look, however many there are.
pub fn Receipt.lists_whole(self, whole: Whole) -> Bool {
  claim result == every id: PartId {
    if id.is_of(whole.change, whole.count) { @lists(id) }
  }

  has_whole(@ids, @wholes, whole)
}

// Compares two receipts from one school. It never gives up a part, so the longer list is the
// later one, and no clock has to survive a power cut.
pub fn Receipt.is_newer_than(self, other: Receipt) -> Bool { @ids.size > other.ids.size }

// Whether this is `other` over again. As above, its school's lists differ only if their lengths do.
pub fn Receipt.repeats(self, other: Receipt) -> Bool {
  @school == other.school and @ids.size == other.ids.size
}
