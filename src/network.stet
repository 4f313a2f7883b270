// All the schools and sticks. Its methods may be called in any order, so what's claimed here holds
// whatever the routes, delays and power cuts.
part proofs/network

import ./lessons { Change, ChangeId, SchoolId, reaches }
import ./logbook { Departure, Logbook, StickId }
import ./packing { Load }
import ./parts { Part, PartId, PartSize, whole_of }
import ./power { Power }
import ./receipts { Receipt }
import ./school { News, School }
import ./stick { Stick }

pub type Network {
  pub readonly schools: List<School>,
  pub readonly sticks: List<Stick>,
  pub readonly logbooks: List<Logbook>,  // One for each stick.
}
  claim every at, school in @schools { school.id == at }

  // Nobody believes that a school has a part unless it does, and no stick says so either.
  claim every school in @schools {
    every _, receipt in school.receipts { is_true(receipt, @schools) }
  }
  claim every stick in @sticks {
    every receipt in stick.receipts { is_true(receipt, @schools) }
  }

  // Each receipt lists all that its school had saved at some time. So of two from one school, the
  // longer lists all that the shorter does.
  claim every school in @schools {
    every _, receipt in school.receipts { is_snapshot(receipt, @schools) }
  }
  claim every stick in @sticks {
    every receipt in stick.receipts { is_snapshot(receipt, @schools) }
  }

  // What a school has marked as received stays marked, however late a stick is read.
  claim every method {
    every at, school in old @schools {
      every other: SchoolId, id: PartId {
        if school.has_receipt(other, id) { @schools[at].has_receipt(other, id) }
      }
    }
  }

  // Only reading a stick marks anything as received.
  claim every method except [read] {
    every at, school in @schools { identical(school.receipts, (old @schools)[at].receipts) }
  }

  // Every copy of a change or a part, on a disk or a stick, is the same as the one on its author's
  // disk.
  claim every school in @schools {
    every _, change in school.collection.changes { is_genuine(change, @schools) }
  }
  claim every school in @schools {
    every _, part in school.shelf.parts { is_genuine_part(part, @schools) }
  }
  claim every stick in @sticks {
    every part in stick.parts { is_genuine_part(part, @schools) }
  }

  // No change descends from one that hasn't been written, and all of their histories agree. So each
  // school shows just the latest versions that it has, as Collection.versions claims.
  claim histories_agree(@schools)
  claim every school in @schools { school.collection.is_consistent() }

  // A school's own changes are numbered from 1 with no gaps, and only an edit makes another.
  claim every school in @schools {
    every id: ChangeId {
      if id.author == school.id { school.has(id) == (1 <= id.number <= school.edit_count) }
    }
  }
  claim every method except [edit_lesson] {
    every at, school in @schools { school.edit_count == (old @schools)[at].edit_count }
  }

  // A saved change or part is never lost or altered, and a stick never grows.
  claim every method { keeps_changes(old @schools, @schools) }
  claim every method {
    @sticks.size == old @sticks.size
      and every at, stick in @sticks { stick.capacity == (old @sticks)[at].capacity }
  }

// Schools that have the same changes show the same versions of every lesson.
pub proof fn same_changes_show_the_same(
  network: Network,
  one: SchoolId,
  other: SchoolId,
  lesson: Str,
) {
  require one < network.schools.size, other < network.schools.size
  require every id: ChangeId {
    network.schools[one].has(id) == network.schools[other].has(id)
  }

  claim every id: ChangeId {
    network.schools[one].collection.versions(lesson).has(id)
      == network.schools[other].collection.versions(lesson).has(id)
  }

  spec ours = network.schools[one].collection
  spec theirs = network.schools[other].collection
  prove every id, change in ours.changes { theirs.holds(change) } by {
    prove network.schools[other].has(id)
  }

  prove every id, change in theirs.changes { ours.holds(change) } by {
    prove network.schools[one].has(id)
  }
}

// No school shows a change, or holds it, or is marked anywhere as holding it, while it lacks any
// part that the author made.
pub proof fn every_part_is_needed(
  network: Network,
  change: Frozen<Change>,
  part: PartId,
  at: SchoolId,
) {
  require at < network.schools.size, is_genuine(change, network.schools)
  require part.change == change.id, network.schools[change.id.author].shelf.has(part)
  require not network.schools[at].shelf.has(part)

  claim not network.schools[at].has(change.id)
  claim not network.schools[at].collection.versions(change.lesson).has(change.id)
  claim every school in network.schools { not school.has_full_receipt(at, change) }
}

// A school is marked as holding a change only if it does.
pub proof fn full_receipt_is_true(
  network: Network,
  marker: SchoolId,
  at: SchoolId,
  change: Change,
) {
  require marker < network.schools.size, at < network.schools.size
  claim if network.schools[marker].has_full_receipt(at, change) {
    at != marker and network.schools[at].has(change.id)
  }

  if network.schools[marker].has_full_receipt(at, change) {
    prove network.schools[at].shelf.has(whole_of(change).part(1))
  }
}

// Every copy of a change, on any disk or stick, has the mark that's on its author's.
pub proof fn copies_keep_the_mark(network: Network, original: Frozen<Change>) {
  require is_genuine(original, network.schools)

  claim every school in network.schools {
    if school.collection.changes.get(original.id) is some(change) {
      change.is_urgent == original.is_urgent
    }
  }

  claim every school in network.schools {
    every _, part in school.shelf.parts { has_mark_of(original, part) }
  }

  claim every stick in network.sticks {
    every part in stick.parts { has_mark_of(original, part) }
  }
}

spec fn has_mark_of(original: Change, part: Part) -> Bool {
  part.change.id != original.id or part.change.is_urgent == original.is_urgent
}

spec fn is_true(receipt: Receipt, schools: [School]) -> Bool {
  every id: PartId {
    if receipt.lists(id) {
      receipt.school < schools.size and schools[receipt.school].shelf.has(id)
    }
  }
}

spec fn is_snapshot(receipt: Receipt, schools: [School]) -> Bool {
  receipt.school < schools.size
    and receipt.ids.keys().is_prefix_of(schools[receipt.school].shelf.parts.keys())
}

spec fn is_genuine(change: Frozen<Change>, schools: [School]) -> Bool {
  change.id.author < schools.size and schools[change.id.author].collection.holds(change)
}

spec fn is_genuine_part(part: Part, schools: [School]) -> Bool {
  is_genuine(part.change, schools) and schools[part.change.id.author].shelf.holds(part)
}

spec fn histories_agree(schools: [School]) -> Bool {
  every school in schools {
    every _, change in school.collection.changes {
      has_written_history(change, schools) and agrees_with_all(change, schools)
    }
  }
}

spec fn has_written_history(change: Change, schools: [School]) -> Bool {
  every author, number in change.history {
    author < schools.size and number <= schools[author].edit_count
  }
}

spec fn agrees_with_all(change: Change, schools: [School]) -> Bool {
  every school in schools {
    every _, other in school.collection.changes {
      change.agrees_with(other) and other.agrees_with(change)
    }
  }
}

spec fn keeps_changes(before: [School], after: [School]) -> Bool {
  after.size == before.size and every at, school in before {
    after[at].collection.keeps(school.collection) and after[at].shelf.keeps(school.shelf)
  }
}

pub fn Network.new(school_count: Size, capacities: [Size]) -> Network {
  Network {
    schools: List.filled_by(school_count, id => School.new(id)),
    sticks: capacities.map(capacity => Stick.blank(capacity)),
    logbooks: List.filled_by(capacities.size, stick => Logbook.new(stick)),
  }
}

pub fn Network.edit_lesson(
  edit self,
  school: SchoolId,
  lesson: Str,
  size: Size,
  part_size: PartSize?,
  edit power: Power,
  is_urgent: Bool = false,
) -> ChangeId? {
  // An edit is saved as it was written, under a number that's on no disk and no stick.
  claim if result is some(id) {
    id.author == school
      and @schools[school].collection.changes.get(id) is some(change)
      and change.lesson == lesson
      and change.size == size
      and change.is_urgent == is_urgent
  }

  claim if result is some(id) {
    (every other in old @schools { not other.has(id) }) and every stick in old @sticks {
      every part in stick.parts { part.change.id != id }
    }
  }

  // It replaces just the versions that its author has, and those that they had replaced.
  claim if result is some(id) {
    every other in old @schools {
      every _, earlier in other.collection.changes {
        @schools[school].collection.changes[id].covers(earlier)
          == (earlier.lesson == lesson and (old @schools)[school].collection.knows_of(earlier))
      }
    }
  }

  // It adds nothing else anywhere, and only a power cut can stop it.
  claim every at, other in @schools {
    every id: ChangeId {
      other.has(id) == ((old @schools)[at].has(id) or (at == school and result == id))
    }
  }

  claim every at, other in @schools { at == school or identical(other, (old @schools)[at]) }
  claim if old power is :steady { result is not none }

  spec before = @schools
  saved = @schools[school].edit_lesson(lesson, size, part_size, edit power, is_urgent)
  prove keeps_changes(before, @schools)
  prove if saved is some(id) { not before[school].has(id) }
  prove every _, part in @schools[school].shelf.parts { is_genuine_part(part, @schools) } by {
    if before[school].shelf.holds(part) {
      prove is_genuine_part(part, before)
    } else {
      prove part.change.id.author == school and @schools[school].shelf.holds(part)
    }
  }

  prove histories_agree(@schools) by {
    if saved is some(id) {
      editing_keeps_histories(before, @schools, @schools[school].collection.changes[id])
    }
  }

  if saved is some(id) {
    spec new = @schools[school].collection.changes[id]
    prove every other in before {
      every _, earlier in other.collection.changes {
        new.covers(earlier)
          == (earlier.lesson == lesson and before[school].collection.knows_of(earlier))
      }
    } by {
      new_change_agrees(new, earlier, before)
    }
  }

  saved
}

pub fn Network.read(edit self, school: SchoolId, stick: StickId, edit power: Power) -> News {
  claim identical(@sticks, old @sticks)
  claim every at, other in @schools { at == school or identical(other, (old @schools)[at]) }
  claim if old power is :steady { power is :steady }
  claim if power is not :out { @schools[school].is_up_to_date_with(@sticks[stick]) }

  // Unless the power fails, all that another school's receipt on the stick lists is now marked.
  claim if power is not :out {
    every receipt in @sticks[stick].receipts {
      every id in receipt.ids {
        receipt.school == school or @schools[school].has_receipt(receipt.school, id)
      }
    }
  }

  // A stick that has nothing new, as when it's read twice, changes nothing anywhere.
  claim if (old @schools)[school].is_up_to_date_with(@sticks[stick]) {
    identical(self, old self) and power == old power and result == News {}
  }

  spec before = @schools
  news = @schools[school].read(@sticks[stick], edit power)
  spec reader = @schools[school]
  prove keeps_changes(before, @schools)
  proof copying_keeps_histories(before, @schools)
  prove every _, receipt in reader.receipts { is_snapshot(receipt, before) }
  prove every _, receipt in before[school].receipts {
    every id: PartId {
      if receipt.lists(id) { reader.has_receipt(receipt.school, id) }
    }
  } by {
    marks_all(reader, receipt, before)
  }

  prove every receipt in @sticks[stick].receipts {
    if reader.has_caught_up_with(receipt) {
      every id: PartId {
        if receipt.lists(id) { reader.has_receipt(receipt.school, id) }
      }
    }
  } by {
    marks_all(reader, receipt, before)
  }

  news
}

// Every stop ends with this, even at a school with no power.
pub fn Network.load(
  edit self,
  school: SchoolId,
  stick: StickId,
  stops: [SchoolId],
  departure: Departure,
  edit power: Power,
) -> Load? {
  // Loading delivers nothing, and touches no other school or stick.
  claim identical(@schools[school].collection, (old @schools)[school].collection)
  claim identical(@schools[school].shelf, (old @schools)[school].shelf)
  claim every at, other in @schools { at == school or identical(other, (old @schools)[at]) }
  claim every at, other in @sticks { at == stick or identical(other, (old @sticks)[at]) }

  @logbooks[stick].record_stop(school, departure)
  load = @schools[school].load(edit @sticks[stick], stops, @logbooks[stick], edit power)
  @logbooks[stick].record_load(school, is_finished: load is not none)
  load
}

// All that the stick held is gone, and a blank one of the same size takes its place.
pub fn Network.lose(edit self, stick: StickId) {
  claim @sticks[stick].receipts.is_empty() and @sticks[stick].parts.is_empty()
  claim identical(@schools, old @schools)

  @sticks[stick] = Stick.blank(@sticks[stick].capacity)
  @logbooks[stick].record_loss()
}
