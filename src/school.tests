import ./receipts { issue }

const gulu = 0
const lira = 1
const soroti = 2

fn School.write(edit self, lesson: Str, size: Size = 100, is_urgent: Bool = false) -> PartId {
  var mains = Power.steady
  change = @edit_lesson(lesson, size, none, edit mains, is_urgent) else panic("the power is steady")
  PartId { change }
}

fn School.take_in(edit self, stick: Stick, take power: Power = :steady) -> News {
  @read(stick, edit power)
}

// Loads the stick for the road, and returns the lessons on it. The `silent` schools have finished
// no load at the stick's last three stops there.
fn School.send(
  edit self,
  edit stick: Stick,
  stops: [SchoolId],
  silent: [SchoolId] = [],
) -> List<Text> {
  var mains = Power.steady, logbook = Logbook.new(0)
  for school in silent {
    for _ in 0..3 { logbook.record_load(school, is_finished: false) }
  }

  _ = @load(edit stick, stops, logbook, edit mains)
  stick.parts.map(part => part.change.lesson)
}

fn stick_with(receipts: [Receipt], parts: [Part] = []) -> Stick {
  require Set.of(receipts.map(receipt => receipt.school)).size == receipts.size
  require Set.of(parts.map(part => part.id)).size == parts.size
  require receipts.sum(receipt => receipt.size) + parts.sum(part => part.size) <= 1000

  var stick = Stick.blank(1000), mains = Power.steady
  stick.rewrite(receipts, parts, edit mains)
  stick
}

test "an edit that isn't saved doesn't use up a number" {
  var school = School.new(gulu), power = Power.failing(1)
  expect school.edit_lesson("maps", 1, none, edit power) == ChangeId { author: gulu, number: 1 }
  expect school.edit_lesson("verbs", 1, none, edit power) is none
  expect school.write("soil").change.number == 2
}

test "a read that's cut short is finished by the next, and a third finds nothing" {
  var author = School.new(gulu), reader = School.new(lira)
  ids = [author.write("maps"), author.write("verbs")]
  stick = stick_with([issue(gulu, ids)], author.shelf.parts.values())
  expect reader.take_in(stick, :failing(1))
    == News { parts: [ids[0]], changes: [ids[0].change], is_cut_short: true }
  expect reader.take_in(stick)
    == News { parts: [ids[1]], changes: [ids[1].change], receipts: [gulu] }
  expect reader.take_in(stick) == News {}
}

test "a late receipt doesn't undo a newer one" {
  var school = School.new(gulu)
  id = school.write("maps")
  _ = school.take_in(stick_with([issue(lira, [id])]))
  expect school.take_in(stick_with([issue(lira, [])])) == News {}
  expect school.has_receipt(lira, id) and not school.has_receipt(soroti, id)
}

test "a change is loaded again and again, until the stop's own receipt comes back" {
  var home = School.new(gulu), away = School.new(lira), stick = Stick.blank(200)
  id = home.write("maps")
  for _ in 0..3 {
    stick = Stick.blank(200)
    expect home.send(edit stick, [lira]) == ["maps"]
    expect not home.has_receipt(lira, id)
  }

  _ = away.take_in(stick)
  _ = away.send(edit stick, [gulu])
  _ = home.take_in(stick)
  expect home.has_receipt(lira, id)

  stick = Stick.blank(200)
  expect home.send(edit stick, [lira]) == []
}

test "a change that the remaining stops have stays aboard until its room is needed" {
  var home = School.new(gulu), stick = Stick.blank(200)
  id = home.write("maps")
  _ = home.send(edit stick, [lira])
  _ = home.take_in(stick_with([issue(lira, [id])]))
  expect home.send(edit stick, [lira]) == ["maps"]

  _ = home.write("verbs")
  expect home.send(edit stick, [lira]) == ["verbs"]
}

test "a stop that's known to lack a change comes before one that's never been heard from" {
  var home = School.new(gulu), stick = Stick.blank(200)
  id = home.write("maps")
  _ = home.write("verbs")
  _ = home.take_in(stick_with([issue(lira, [id])]))
  expect home.send(edit stick, [soroti, lira]) == ["verbs"]
}

test "without receipts, changes take turns for each stop" {
  var home = School.new(gulu), stick = Stick.blank(200)
  _ = home.write("maps")
  _ = home.write("verbs")
  for lesson in ["maps", "verbs", "maps"] {
    expect home.send(edit stick, [lira]) == [lesson]
    expect home.send(edit stick, [soroti]) == [lesson]
  }
}

test "a first or newer receipt starts that stop's turns over, and no other does" {
  var home = School.new(gulu), stick = Stick.blank(200)
  _ = home.write("maps")
  _ = home.write("verbs")
  first = stick_with([issue(lira, [])])
  newer = stick_with([issue(lira, [PartId { change: ChangeId { author: lira, number: 1 } }])])
  expect home.send(edit stick, [soroti]) == ["maps"]
  expect home.send(edit stick, [lira]) == ["maps"]

  for receipt in [first, newer] {
    _ = home.take_in(receipt)
    expect home.send(edit stick, [lira]) == ["maps"]
  }

  // These are old, the same, and not saved.
  _ = home.take_in(first)
  _ = home.take_in(newer)
  _ = home.take_in(stick_with([issue(soroti, [])]), :failing(0))
  expect home.send(edit stick, [lira]) == ["verbs"]
  expect home.send(edit stick, [soroti]) == ["verbs"]
}

test "what only a silent stop lacks goes after what another lacks, but before no word" {
  var home = School.new(gulu), stick = Stick.blank(200)
  (maps, verbs) = (home.write("maps"), home.write("verbs"))
  _ = home.take_in(stick_with([issue(soroti, [verbs])]))
  for _ in 0..3 {
    expect home.send(edit stick, [soroti, lira], silent: [soroti]) == ["maps"]
  }

  _ = home.take_in(stick_with([issue(lira, [maps])]))
  for _ in 0..5 {
    expect home.send(edit stick, [soroti, lira], silent: [soroti]) == ["verbs"]
  }
}

test "a silent stop's turns are counted, but order only what no other stop needs" {
  var home = School.new(gulu), stick = Stick.blank(200)
  _ = home.write("maps")
  _ = home.write("verbs")
  expect home.send(edit stick, [lira]) == ["maps"]
  expect home.send(edit stick, [soroti, lira], silent: [soroti]) == ["verbs"]
  for lesson in ["maps", "maps", "verbs"] {
    expect home.send(edit stick, [soroti], silent: [soroti]) == [lesson]
  }
}

test "a silent school keeps what's aboard whatever its turns, but not before a greater need" {
  var home = School.new(gulu), stick = Stick.blank(200)
  maps = home.write("maps")
  expect home.send(edit stick, [lira]) == ["maps"]

  _ = home.write("verbs")
  for _ in 0..3 {
    expect home.send(edit stick, [lira], silent: [gulu]) == ["maps"]
  }

  _ = home.take_in(stick_with([issue(soroti, [maps])]))
  expect home.send(edit stick, [lira, soroti], silent: [gulu]) == ["verbs"]
}

test "a silent school keeps what's aboard even if only another silent stop needs it" {
  var home = School.new(gulu), stick = Stick.blank(200)
  (maps, verbs) = (home.write("maps"), home.write("verbs"))
  _ = home.take_in(stick_with([issue(lira, [maps]), issue(soroti, [verbs])]))
  expect home.send(edit stick, [soroti]) == ["maps"]
  expect home.send(edit stick, [soroti, lira], silent: [gulu, soroti]) == ["maps"]
}

test "after nine loads, turns grow longer for a stop that's known to lack a change" {
  (is_heard, expected) =
    each((false, "ab".repeat(25)), (true, "ab".repeat(9) + "aaaaaaabbbbbbb" + "aaaaaaaaabbbbbbbbb"))
  var home = School.new(gulu), stick = Stick.blank(200), sent = ""
  _ = home.write("a")
  _ = home.write("b")
  if is_heard { _ = home.take_in(stick_with([issue(lira, [])])) }
  for _ in 0..50 { sent += home.send(edit stick, [lira]).join("") }
  expect sent == expected
}

test "loads on the way out count neither as turns nor toward long turns for the stops after" {
  var home = School.new(gulu)
  var stick = Stick.blank(200)
  var mains = Power.steady
  var logbook = Logbook.new(0)
  (maps, verbs) = (home.write("maps"), home.write("verbs"))
  _ = home.take_in(stick_with([issue(lira, [maps, verbs]), issue(soroti, [])]))
  logbook.record_stop(gulu, :out_and_back([lira]))
  for _ in 0..11 {
    _ = home.load(edit stick, [lira, soroti], logbook, edit mains)
    expect stick.parts.map(part => part.id) == [maps]
  }

  for lesson in ["maps", "verbs", "maps"] { expect home.send(edit stick, [soroti]) == [lesson] }
}

test "receipts take turns when only one fits" {
  var home = School.new(gulu), stick = Stick.blank(8)
  _ = home.take_in(stick_with([issue(soroti, [])]))
  for school in [gulu, soroti, gulu] {
    _ = home.send(edit stick, [lira])
    expect stick.receipts.map(receipt => receipt.school) == [school]
  }
}

test "a receipt that has gone out often doesn't have to wait for a newcomer's to catch up" {
  var home = School.new(gulu), stick = Stick.blank(8)
  for _ in 0..50 { _ = home.send(edit stick, [lira]) }

  _ = home.take_in(stick_with([issue(soroti, [])]))
  for school in [soroti, gulu, soroti] {
    _ = home.send(edit stick, [lira])
    expect stick.receipts.map(receipt => receipt.school) == [school]
  }
}

test "after nine loads with no room for a receipt, it goes first and costs no lesson its turn" {
  var home = School.new(gulu), stick = Stick.blank(100), sent = List<Text>()
  for week in 1..=22 {
    _ = home.write("{week}")
    sent.push(home.send(edit stick, [lira]).first() else "receipt")
  }

  expect sent.join(" ") == "1 2 3 4 5 6 7 8 9 receipt 10 11 12 13 14 15 16 17 18 receipt 19 20"
}

// Returns the parts of a new version, which take 100 bytes each.
fn School.write_parts(edit self, lesson: Str, count: Size) -> List<Part> {
  var power = Power.failing(1)
  id = @edit_lesson(lesson, 100 * count, 100, edit power) else panic("an edit is one write")
  @shelf.parts.values().filter(part => part.change.id == id)
}

test "a change is held once its last part is saved, in any order and with no extra write" {
  var author = School.new(gulu), reader = School.new(lira)
  parts = author.write_parts("film", 3)
  film = parts[0].change
  for step, at in each([0, 1, 2], [2, 1, 0], [2, 0, 1]) {
    held: List<ChangeId> = if step == 2 { [film.id] } else { [] }
    news = reader.take_in(stick_with([], [parts[at]]), :failing(1))
    expect news == News { parts: [parts[at].id], changes: held }
    expect reader.collection.versions("film") == held

    _ = author.take_in(stick_with([issue(lira, reader.shelf.parts.keys())]))
    expect author.has_receipt(lira, parts[at].id)
    expect author.receipts[lira].lists_whole(parts[at].id.whole()) == (step == 2)
  }
}

test "an incomplete change is passed on, replaces nothing, and isn't replaced by an edit" {
  var author = School.new(gulu), reader = School.new(lira), stick = Stick.blank(1000)
  (first, second) = (author.write_parts("maps", 1), author.write_parts("maps", 2))
  _ = reader.take_in(stick_with([], [first[0], second[0]]))
  expect reader.collection.versions("maps") == [first[0].change.id]

  // The first version is now replaced, so it goes last.
  own = reader.write("maps")
  _ = reader.send(edit stick, [soroti])
  expect stick.parts.map(part => part.id) == [second[0].id, own, first[0].id]

  _ = reader.take_in(stick_with([], second))
  expect reader.collection.versions("maps") == [second[0].change.id, own.change]
}

test "a part isn't current if the school holds a change that replaces its own" {
  var author = School.new(gulu), reader = School.new(lira), stick = Stick.blank(1000)
  (first, second) = (author.write_parts("maps", 2), author.write_parts("maps", 1))
  _ = reader.take_in(stick_with([], [first[0], second[0]]))
  _ = reader.send(edit stick, [soroti])
  expect stick.parts == [second[0], first[0]]
}

type Capacity = Int where 8 <= it <= 120
type Sizes = List<Capacity> where 1 <= it.size <= 3
type OtherSchools = Int where 0 <= it <= 12

test "neither receipts nor lessons keep the other off a stick for good, whatever is written" (
  capacity: Capacity,
  sizes: Sizes,
  others: OtherSchools,
) {
  set_time_limit(120s)
  var home = School.new(gulu), signers = Set<SchoolId>(), lessons = Set<Text>()
  for school in 1..=others { _ = home.take_in(stick_with([issue(school, [])])) }
  for week in 0..150 {
    _ = home.write("lesson{week}", min(sizes[week % sizes.size], capacity))
    var stick = Stick.blank(capacity)
    lessons.extend(home.send(edit stick, [lira]))
    signers.extend(stick.receipts.map(receipt => receipt.school))
  }

  // The school's own receipt takes 20 bytes, and the others 8.
  for school in 0..=others {
    expect signers.has(school) == (school != gulu or capacity >= 20)
  }

  for week in 0..20 { expect lessons.has("lesson{week}") }
}

// Writes an urgent quiz before each load for Lira, by way of the `silent` schools. Returns what
// went on each blank stick, which has room for one lesson.
fn School.send_quizzes(edit self, weeks: Size, silent: [SchoolId] = []) -> List<Text> {
  var sent = List<Text>()
  for _ in 0..weeks {
    _ = @write("quiz", is_urgent: true)
    var stick = Stick.blank(199)
    sent.push(@send(edit stick, silent + [lira], silent).join(" "))
  }

  sent
}

test "a lesson is overdue after nine urgent ones, for the first stop that isn't silent" {
  var home = School.new(gulu)
  maps = home.write("maps")
  _ = home.take_in(stick_with([issue(lira, []), issue(soroti, [maps])]))
  silent: List<SchoolId> = each([], [soroti])
  expect home.send_quizzes(10, silent) == List<Text>.filled(9, "quiz") + ["maps"]
}

test "an overdue lesson that's left behind doesn't keep the next from falling overdue" {
  var home = School.new(gulu)
  _ = home.write("maps")
  _ = home.write("verbs")
  _ = home.take_in(stick_with([issue(lira, [])]))
  expect home.send_quizzes(20).find("verbs") == 18
}

test "a lesson that's only overdue isn't noted against another" {
  var home = School.new(gulu), stick = Stick.blank(199)
  _ = home.write("maps")
  _ = home.write("verbs")
  _ = home.take_in(stick_with([issue(lira, [])]))
  expect home.send_quizzes(10).last() == "maps"

  // One quiz has been noted against verbs. With the quiz replaced, maps is all that's hurried.
  _ = home.write("quiz")
  expect home.send(edit stick, [lira]) == ["maps"]
  expect home.send_quizzes(10).find("verbs") == 8
}

test "a mark wears off after 36 loads, or 9 with no word, but not for a stop that's silent" {
  (is_heard, is_silent) = (each(false, true), each(false, true))
  var home = School.new(gulu), sent = List<Text>()
  _ = home.write("maps")
  _ = home.write("exam", is_urgent: true)
  if is_heard { _ = home.take_in(stick_with([issue(lira, [])])) }
  for _ in 0..50 {
    var stick = Stick.blank(199)
    sent.extend(home.send(edit stick, [lira], silent: if is_silent { [lira] } else { [] }))
  }

  expect sent.find("maps") == if is_silent { none } else if is_heard { 36 } else { 9 }
}

test "a stop's first receipt gives a mark all 36 loads, however many came before" {
  var home = School.new(gulu), stick = Stick.blank(199)
  _ = home.write("maps")
  _ = home.write("exam", is_urgent: true)
  for _ in 0..each(8, 9, 100) { _ = home.send(edit stick, [lira]) }

  _ = home.take_in(stick_with([issue(lira, [])]))
  for _ in 0..36 { expect home.send(edit stick, [lira]) == ["exam"] }

  expect home.send(edit stick, [lira]) == ["maps"]
}

test "a mark that has worn off for one stop still counts for another" {
  var home = School.new(gulu), stick = Stick.blank(199)
  _ = home.write("maps")
  _ = home.write("exam", is_urgent: true)
  _ = home.take_in(stick_with([issue(lira, []), issue(soroti, [])]))
  for _ in 0..36 { expect home.send(edit stick, [lira]) == ["exam"] }

  expect home.send(edit stick, [lira, soroti]) == ["exam"]
  expect home.send(edit stick, [lira, soroti], silent: [soroti]) == ["maps"]
}

test "a change whose mark has worn off falls overdue as an unmarked one does" {
  var home = School.new(gulu), stick = Stick.blank(199)
  _ = home.write("exam", is_urgent: true)
  _ = home.take_in(stick_with([issue(lira, [])]))
  for _ in 0..36 { _ = home.send(edit stick, [lira]) }

  quizzes = each(8, 9)
  expect home.send_quizzes(quizzes).all(lesson => lesson == "quiz")

  // A newer receipt starts the exam's turns over, but doesn't bring its mark back.
  first_quiz = PartId { change: ChangeId { author: gulu, number: 2 } }
  _ = home.take_in(stick_with([issue(lira, [first_quiz])]))
  expect home.send_quizzes(1) == [if quizzes == 9 { "exam" } else { "quiz" }]
}
