// The rules that each school's computer follows. It sees only its own disk, the stick that's
// plugged in, and the stops that the technician says are still to come.
import ./lessons { Change, ChangeId, Collection, SchoolId }
import ./power { Power }
import ./receipts { Receipt }
import ./stick { Stick }

// All of this is on the disk, and each change to it follows a `power.spend()`. Nothing is kept only
// in memory, so there's nothing to recover after a power cut.
pub type School {
  pub readonly id: SchoolId,
  pub readonly collection: Collection,
  pub readonly receipts: Map<SchoolId, Receipt> = Map(),  // The newest from each other school.
  edit_count: Size = 0,
}
  claim every school, receipt in @receipts { receipt.school == school }

// What a school found on a stick that it didn't have.
pub data News { changes: List<ChangeId> = [], receipts: List<SchoolId> = [] }

pub fn School.new(id: SchoolId) -> School { School { id, collection: Collection.new() } }

pub fn School.has(self, id: ChangeId) -> Bool { @collection.has(id) }

// Whether this school has marked the change as received by `other`.
pub fn School.has_receipt(self, other: SchoolId, id: ChangeId) -> Bool {
  @receipts.get(other) is some(receipt) and receipt.lists(id)
}

// Saves a new version of a lesson. Returns none if the power fails first.
pub fn School.edit_lesson(edit self, lesson: Str, size: Size, edit power: Power) -> ChangeId? {
  claim @id == old @id and identical(@receipts, old @receipts)
  claim every id: ChangeId { @has(id) == (result == id or (old self).has(id)) }

  if not power.spend() { return none }
  @edit_count += 1
  id = ChangeId { author: @id, number: @edit_count }
  @collection.add(Frozen.of(@collection.draft(id, lesson, size)))
  id
}

// Saves what's new on the stick, one item at a time, for as long as the power lasts.
pub fn School.read(edit self, stick: Stick, edit power: Power) -> News {
  claim @id == old @id

  // No change is lost, and unless the power fails, every change on the stick is saved.
  claim every id: ChangeId {
    if (old self).has(id) { @has(id) }
  }

  claim if power is not :out {
    every change in stick.changes { @has(change.id) }
  }

  // Receipts come only from the stick.
  claim every school, receipt in @receipts {
    (old @receipts).get(school) == receipt or stick.receipts.has(receipt)
  }

  var news = News {}
  for change in stick.changes {
    if not @has(change.id) and power.spend() {
      @collection.add(change)
      news.changes.push(change.id)
    }
  }

  for receipt in stick.receipts {
    if @is_news(receipt) and power.spend() {
      @receipts[receipt.school] = receipt
      news.receipts.push(receipt.school)
    }
  }

  news
}

fn School.is_news(self, receipt: Receipt) -> Bool {
  if receipt.school == @id { return false }
  known = @receipts.get(receipt.school) else return true
  receipt.is_newer_than(known)
}
