fn unsplit(author: SchoolId, number: Size) -> PartId {
  PartId { change: ChangeId { author, number } }
}

test "a receipt's size depends on its runs" {
  expect issue(0, []).size == 8
  expect issue(0, [unsplit(1, 1), unsplit(1, 2), unsplit(1, 3)]).size == 20
  expect issue(0, [unsplit(1, 4), unsplit(1, 1), unsplit(1, 2)]).size == 32
  expect issue(0, [unsplit(1, 1), unsplit(2, 2)]).size == 32
}

// Some of the four parts of school 1's change.
fn parts_of(change: Size, numbers: [Int]) -> List<PartId> {
  numbers.map(number => PartId { change: ChangeId { author: 1, number: change }, number, count: 4 })
}

test "each run of parts of an incomplete change takes room of its own" {
  expect issue(0, parts_of(2, [1, 2, 3])).size == 20
  expect issue(0, parts_of(2, [4, 1, 2])).size == 32
  expect issue(0, parts_of(2, [3, 4]) + parts_of(3, [1])).size == 32
  expect issue(0, parts_of(2, [1, 2, 3, 4]) + parts_of(3, [1])).size == 32
}

test "the last part joins a change to its neighbors' run, in a newer and smaller receipt" {
  saved = parts_of(2, [1, 2, 4]) + [unsplit(1, 1), unsplit(1, 3)]
  (before, after) = (issue(0, saved), issue(0, saved + parts_of(2, [3])))
  expect before.size == 56 and after.size == 20
  expect after.is_newer_than(before) and not before.is_newer_than(after)
}

test "a receipt lists a change whole only if it lists every part" {
  receipt = issue(0, [unsplit(1, 1)] + parts_of(2, [4, 2, 3, 1]) + parts_of(3, [1, 2, 4]))
  expect receipt.lists_whole(each(unsplit(1, 1), parts_of(2, [1])[0], parts_of(2, [3])[0]).whole())
  expect not receipt.lists_whole(each(parts_of(3, [1])[0], unsplit(1, 4)).whole())
}
