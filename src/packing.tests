import ./lessons { ChangeId, Collection }
import ./parts { PartSize, count_parts, split }
import ./receipts { issue }

fn candidate(number: Size, size: Size, need: Need, turns: Size = 0) -> Candidate {
  change = Collection.new().draft(ChangeId { author: 0, number }, "maps", size)
  Candidate { part: split(Frozen.of(change), none)[0], need, turns, is_current: true }
}

fn Load.numbers(self) -> List<Size> { @parts.map(each => each.part.change.id.number) }

test "a lacked change goes before an unheard one, and that before a spare one" {
  candidates = [candidate(1, 10, :spare), candidate(2, 10, :unheard), candidate(3, 10, :lacked, 9)]
  expect pack(9, [], candidates).numbers() == []
  expect pack(10, [], candidates).numbers() == [3]
  expect pack(29, [], candidates).numbers() == [3, 2]
  expect pack(30, [], candidates).numbers() == [3, 2, 1]
}

test "a change that's too large doesn't hold up the rest" {
  load =
    pack(20, [], [candidate(1, 21, :lacked), candidate(2, 15, :lacked), candidate(3, 5, :spare)])
  expect load.numbers() == [2, 3]
  expect load.left_behind.map(each => each.part.change.id.number) == [1]
  expect load.leader?.part.change.id.number == 2
}

test "among equals, fewer turns go first, and then current versions" {
  replaced = Candidate { ..candidate(2, 10, :lacked), is_current: false }
  load = pack(30, [], [candidate(1, 10, :lacked, 1), replaced, candidate(3, 10, :lacked)])
  expect load.numbers() == [3, 2, 1]
}

test "being wanted at the next stop outranks only having been saved first" {
  (first, wanted) =
    (candidate(1, 10, :lacked), Candidate { ..candidate(2, 10, :lacked), is_wanted_next: true })
  expect pack(10, [], [first, wanted]).numbers() == [2]

  pair = each(
    [Candidate { ..wanted, need: :unheard }, first],
    [wanted, Candidate { ..first, is_held_over: true }],
    [wanted, Candidate { ..first, is_hurried: true }],
    [Candidate { ..wanted, turns: 1 }, first],
    [Candidate { ..wanted, is_current: false }, first],
  )
  expect pack(10, [], pair).numbers() == [1]
}

test "a change that fills the stick takes turns with the receipts" {
  first = pack(100, [issue(0, [])], [candidate(1, 100, :lacked, 0)])
  expect first.numbers() == [1] and first.receipts.is_empty()

  second = pack(100, [issue(0, [])], [candidate(1, 100, :lacked, 1)])
  expect second.numbers() == [] and second.receipts.size == 1
}

test "once its turns are long, a change that fills the stick goes by those" {
  (turns, long_turns) = (each(0..2), each(0..3))
  load = pack(100, [issue(0, [])], [Candidate { ..candidate(1, 100, :lacked, turns), long_turns }])
  expect load.receipts.is_empty() == (long_turns != 1)
  expect load.parts.is_empty() == (long_turns == 1)
}

test "receipts leave half of a tight stick for changes, but needn't for spare ones" {
  receipts = List.filled_by(5, school => issue(school, []))
  expect pack(40, receipts, [candidate(1, 1, :lacked)]).receipts.size == 2
  expect pack(40, receipts, [candidate(1, 1, :spare)]).receipts.size == 5
}

// All the parts of a change that a stop lacks.
fn film(number: Size, size: Size, part_size: PartSize) -> List<Candidate> {
  count = count_parts(size, part_size) else panic("there are too many parts")
  change = Collection.new().draft(ChangeId { author: 0, number }, "film", size, count)
  split(Frozen.of(change), part_size)
    .map(part => Candidate { part, need: :lacked, turns: 0, is_current: true })
}

test "parts are put back once they reach a quarter of the stick, with no rounding" {
  candidates = film(1, 50, 10) + [candidate(2, 10, :lacked)]
  expect pack(40, [], candidates).numbers() == [1, 2, 1, 1]
  expect pack(41, [], candidates).numbers() == [1, 1, 2, 1]
}

test "a change that's no larger than the stick isn't put back, and doesn't count" {
  expect pack(40, [], film(1, 40, 10) + [candidate(2, 10, :lacked)]).numbers() == [1, 1, 1, 1]
  expect pack(40, [], film(1, 20, 10) + film(2, 50, 10) + [candidate(3, 10, :lacked)]).numbers()
    == [1, 1, 2, 3]
}

test "a part that's put back goes only behind its equals" {
  quiz = candidate(2, 10, :lacked)
  later = each(
    Candidate { ..quiz, need: :unheard },
    Candidate { ..quiz, is_only_for_silent: true },
    Candidate { ..quiz, turns: 1 },
    Candidate { ..quiz, is_current: false },
  )
  expect pack(40, [], film(1, 50, 10) + [later]).numbers() == [1, 1, 1, 1]
}

test "one total runs down the whole line, over all large changes" {
  waiting =
    (film(2, 50, 10) + [candidate(3, 10, :lacked)]).map(each => Candidate { ..each, turns: 1 })
  expect pack(40, [], waiting + [film(1, 50, 10)[0]]).numbers() == [1, 3, 2, 2]
}

test "a part that's too large for the stick counts toward the quarter, but an unsplit change doesn't" {
  (parts, quiz) = (film(2, 60, 50), candidate(3, 10, :lacked))
  expect pack(40, [], parts + [quiz]).numbers() == [3, 2]
  expect pack(40, [], [candidate(1, 50, :lacked), parts[1], quiz]).numbers() == [2, 3]
}

test "the film that the next stop wants gets the quarter, and leads the parts that are put back" {
  wanted = film(2, 50, 10).map(each => Candidate { ..each, is_wanted_next: true })
  expect pack(40, [], film(1, 50, 10) + wanted + [candidate(3, 10, :lacked)]).numbers()
    == [2, 3, 2, 2]
}
