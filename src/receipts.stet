// A receipt is a school's own word for what's on its disk. Other schools only keep it and pass it
// on.
import ./lessons { ChangeId, SchoolId }

// On a stick, a receipt is a header and a list of runs, such as "Gulu's changes 1 to 40". So it
// doesn't grow with the collection, only with the gaps in it.
const header_bytes = 8
const run_bytes = 12

pub type Receipt {
  pub readonly school: SchoolId,
  pub readonly ids: Frozen<Set<ChangeId>>,
  pub readonly size: Size,
}
  // A receipt takes no more room than its runs need, and no less.
  claim @size == 8 + 12 * @ids.keys().count(id => starts_run(@ids, id))

spec fn starts_run(ids: Set<ChangeId>, id: ChangeId) -> Bool {
  not any other in ids { other.author == id.author and other.number + 1 == id.number }
}

pub fn issue(school: SchoolId, saved: [ChangeId]) -> Receipt {
  claim result.school == school
  claim if saved.all_distinct(id => id) { result.ids.keys() == saved }
  claim every id: ChangeId { result.lists(id) == saved.has(id) }

  ids = Set.of(saved)
  runs = ids.count(id => id.number == 0 or not ids.has(ChangeId { ..id, number: id.number - 1 }))
  Receipt { school, ids: Frozen.of(ids), size: header_bytes + run_bytes * runs }
}

pub fn Receipt.lists(self, id: ChangeId) -> Bool { @ids.has(id) }

// Compares two receipts from one school. It never gives up a change, so the longer list is the
// later one, and no clock has to survive a power cut.
pub fn Receipt.is_newer_than(self, other: Receipt) -> Bool { @ids.size > other.ids.size }

// Whether this is `other` over again. As above, its school's lists differ only if their lengths do.
pub fn Receipt.repeats(self, other: Receipt) -> Bool {
  @school == other.school and @ids.size == other.ids.size
}

test "a receipt's size depends on its runs" {
  expect issue(0, []).size == 8
  expect issue(0, [1, 2, 3].map(number => ChangeId { author: 1, number })[..]).size == 20
  expect issue(0, [4, 1, 2].map(number => ChangeId { author: 1, number })[..]).size == 32
  expect issue(0, [ChangeId { author: 1, number: 1 }, ChangeId { author: 2, number: 2 }]).size == 32
}
