// A receipt is a school's own word for what's on its disk. Other schools only keep it and pass it
// on.
import ./lessons { ChangeId, SchoolId }
import ./parts { PartId }

// On a stick, a receipt is a header and a list of runs, such as "Gulu's changes 1 to 40". So it
// doesn't grow with the collection, only with the gaps in it.
const header_bytes = 8
const run_bytes = 12

pub type Receipt {
  pub readonly school: SchoolId,
  pub readonly ids: Frozen<Set<PartId>>,
  pub readonly size: Size,
}
  // A receipt takes no more room than its runs need, and no less.
  claim @size == 8 + 12 * @ids.keys().count(id => starts_run(@ids, id))

spec fn starts_run(ids: Set<PartId>, id: PartId) -> Bool {
  not any other in ids {
    other.change.author == id.change.author and other.change.number + 1 == id.change.number
  }
}

pub fn issue(school: SchoolId, saved: [PartId]) -> Receipt {
  claim result.school == school
  claim if saved.all_distinct(id => id) { result.ids.keys() == saved }
  claim every id: PartId { result.lists(id) == saved.has(id) }

  ids = Set.of(saved)
  held = Set.of(saved.map(id => id.change))
  runs = held.count(id => id.number == 0 or not held.has(ChangeId { ..id, number: id.number - 1 }))
  Receipt { school, ids: Frozen.of(ids), size: header_bytes + run_bytes * runs }
}

pub fn Receipt.lists(self, id: PartId) -> Bool { @ids.has(id) }

// Compares two receipts from one school. It never gives up a part, so the longer list is the
// later one, and no clock has to survive a power cut.
pub fn Receipt.is_newer_than(self, other: Receipt) -> Bool { @ids.size > other.ids.size }

// Whether this is `other` over again. As above, its school's lists differ only if their lengths do.
pub fn Receipt.repeats(self, other: Receipt) -> Bool {
  @school == other.school and @ids.size == other.ids.size
}
