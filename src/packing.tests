import ./lessons { ChangeId, Collection }
import ./parts { split }
import ./receipts { issue }

fn candidate(number: Size, size: Size, need: Need, turns: Size = 0) -> Candidate {
  change = Collection.new().draft(ChangeId { author: 0, number }, "maps", size)
  Candidate { part: split(Frozen.of(change), none)[0], need, turns, is_current: true }
}

fn Load.numbers(self) -> List<Size> { @parts.map(each => each.part.change.id.number) }

test "a lacked change goes before an unheard one, and that before a spare one" {
  candidates = [candidate(1, 10, :spare), candidate(2, 10, :unheard), candidate(3, 10, :lacked, 9)]
  expect pack(9, [], candidates).numbers() == []
  expect pack(10, [], candidates).numbers() == [3]
  expect pack(29, [], candidates).numbers() == [3, 2]
  expect pack(30, [], candidates).numbers() == [3, 2, 1]
}

test "a change that's too large doesn't hold up the rest" {
  load =
    pack(20, [], [candidate(1, 21, :lacked), candidate(2, 15, :lacked), candidate(3, 5, :spare)])
  expect load.numbers() == [2, 3]
  expect load.left_behind.map(each => each.part.change.id.number) == [1]
  expect load.leader?.part.change.id.number == 2
}

test "among equals, fewer turns go first, and then current versions" {
  replaced = Candidate { ..candidate(2, 10, :lacked), is_current: false }
  load = pack(30, [], [candidate(1, 10, :lacked, 1), replaced, candidate(3, 10, :lacked)])
  expect load.numbers() == [3, 2, 1]
}

test "a change that fills the stick takes turns with the receipts" {
  first = pack(100, [issue(0, [])], [candidate(1, 100, :lacked, 0)])
  expect first.numbers() == [1] and first.receipts.is_empty()

  second = pack(100, [issue(0, [])], [candidate(1, 100, :lacked, 1)])
  expect second.numbers() == [] and second.receipts.size == 1
}

test "once its turns are long, a change that fills the stick goes by those" {
  (turns, long_turns) = (each(0..2), each(0..3))
  load = pack(100, [issue(0, [])], [Candidate { ..candidate(1, 100, :lacked, turns), long_turns }])
  expect load.receipts.is_empty() == (long_turns != 1)
  expect load.parts.is_empty() == (long_turns == 1)
}

test "receipts leave half of a tight stick for changes, but needn't for spare ones" {
  receipts = List.filled_by(5, school => issue(school, []))
  expect pack(40, receipts, [candidate(1, 1, :lacked)]).receipts.size == 2
  expect pack(40, receipts, [candidate(1, 1, :spare)]).receipts.size == 5
}
