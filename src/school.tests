import ./receipts { issue }

const gulu = 0
const lira = 1
const soroti = 2

fn School.write(edit self, lesson: Str, size: Size = 100) -> ChangeId {
  var mains = Power.steady
  @edit_lesson(lesson, size, edit mains) else panic("the power is steady")
}

fn School.take_in(edit self, stick: Stick, take power: Power = :steady) -> News {
  @read(stick, edit power)
}

fn stick_with(receipts: [Receipt], changes: [Frozen<Change>] = []) -> Stick {
  var stick = Stick.blank(1000), mains = Power.steady
  stick.rewrite(receipts, changes, edit mains)
  stick
}

test "an edit that isn't saved doesn't use up a number" {
  var school = School.new(gulu), power = Power.failing(1)
  expect school.edit_lesson("maps", 1, edit power) == ChangeId { author: gulu, number: 1 }
  expect school.edit_lesson("verbs", 1, edit power) is none
  expect school.write("soil").number == 2
}

test "a read that's cut short is finished by the next, and a third finds nothing" {
  var author = School.new(gulu), reader = School.new(lira)
  ids = [author.write("maps"), author.write("verbs")]
  stick = stick_with([issue(gulu, ids)], author.collection.changes.values())
  expect reader.take_in(stick, :failing(1)) == News { changes: [ids[0]] }
  expect reader.take_in(stick) == News { changes: [ids[1]], receipts: [gulu] }
  expect reader.take_in(stick) == News {}
}

test "a late receipt doesn't undo a newer one" {
  var school = School.new(gulu)
  id = school.write("maps")
  _ = school.take_in(stick_with([issue(lira, [id])]))
  expect school.take_in(stick_with([issue(lira, [])])) == News {}
  expect school.has_receipt(lira, id) and not school.has_receipt(soroti, id)
}
