// All the schools and sticks. Its methods may be called in any order, so what's claimed here holds
// whatever the routes, delays and power cuts.
import ./lessons { ChangeId, SchoolId }
import ./logbook { Logbook, StickId }
import ./packing { Load }
import ./power { Power }
import ./receipts { Receipt }
import ./school { News, School }
import ./stick { Stick }

pub type Network {
  pub readonly schools: List<School>,
  pub readonly sticks: List<Stick>,
  logbooks: List<Logbook>,  // One for each stick.
}
  claim every at, school in @schools { school.id == at }

  // Nobody believes that a school has a change unless it does, and no stick says so either.
  claim every school in @schools {
    every _, receipt in school.receipts { is_true(receipt, @schools) }
  }
  claim every stick in @sticks {
    every receipt in stick.receipts { is_true(receipt, @schools) }
  }

  // A saved change is never lost, and a stick never grows.
  claim every method { keeps_changes(old @schools, @schools) }
  claim every method {
    @sticks.size == old @sticks.size
      and every at, stick in @sticks { stick.capacity == (old @sticks)[at].capacity }
  }

spec fn is_true(receipt: Receipt, schools: [School]) -> Bool {
  every id: ChangeId {
    if receipt.lists(id) {
      receipt.school < schools.size and schools[receipt.school].has(id)
    }
  }
}

spec fn keeps_changes(before: [School], after: [School]) -> Bool {
  after.size == before.size and every at, school in before {
    every id: ChangeId {
      if school.has(id) { after[at].has(id) }
    }
  }
}

pub fn Network.new(school_count: Size, capacities: [Size]) -> Network {
  Network {
    schools: List.filled_by(school_count, id => School.new(id)),
    sticks: capacities.map(capacity => Stick.blank(capacity)),
    logbooks: List.filled_by(capacities.size, stick => Logbook.new(stick)),
  }
}

pub fn Network.edit_lesson(
  edit self,
  school: SchoolId,
  lesson: Str,
  size: Size,
  edit power: Power,
) -> ChangeId? {
  @schools[school].edit_lesson(lesson, size, edit power)
}

pub fn Network.read(edit self, school: SchoolId, stick: StickId, edit power: Power) -> News {
  @schools[school].read(@sticks[stick], edit power)
}

// Every stop ends with this, even at a school with no power. `is_parked` says that the stick's next
// stop is at this same school.
pub fn Network.load(
  edit self,
  school: SchoolId,
  stick: StickId,
  stops: [SchoolId],
  is_parked: Bool,
  edit power: Power,
) -> Load? {
  @logbooks[stick].record_stop(school, is_parked)
  @schools[school].load(edit @sticks[stick], stops, @logbooks[stick], edit power)
}

// All that the stick held is gone, and a blank one of the same size takes its place.
pub fn Network.lose(edit self, stick: StickId) {
  @sticks[stick] = Stick.blank(@sticks[stick].capacity)
  @logbooks[stick].record_loss()
}
