fn whole(author: SchoolId, number: Size) -> PartId {
  PartId { change: ChangeId { author, number } }
}

test "a receipt's size depends on its runs" {
  expect issue(0, []).size == 8
  expect issue(0, [whole(1, 1), whole(1, 2), whole(1, 3)]).size == 20
  expect issue(0, [whole(1, 4), whole(1, 1), whole(1, 2)]).size == 32
  expect issue(0, [whole(1, 1), whole(2, 2)]).size == 32
}
