// The rules that each school's computer follows. It sees only its own disk, the stick that's
// plugged in, and what the technician says of where that has been and where it's going.
import ./lessons { Change, ChangeId, Collection, SchoolId }
import ./load_notes { LoadNotes }
import ./logbook { Logbook }
import ./needs { Needs, rank_of }
import ./outlook { Outlook }
import ./packing { Load, bytes_not_yielding, pack, receipt_bytes }
import ./parts { Part, PartId, PartSize, count_parts, split }
import ./power { Power }
import ./receipts { Receipt, issue }
import ./shelf { Shelf }
import ./stick { Stick }

// All of this is on the disk, and each change to it follows a `power.spend()`. Nothing is kept only
// in memory, so there's nothing to recover after a power cut.
pub type School {
  pub readonly id: SchoolId,
  pub readonly collection: Collection,  // The changes that have all their parts on the shelf.
  pub readonly shelf: Shelf = Shelf.new(),
  pub readonly receipts: Map<SchoolId, Receipt> = Map(),  // The newest from each other school.
  pub readonly edit_count: Size = 0,
  notes: LoadNotes = LoadNotes.new(),
}
  claim every school, receipt in @receipts { receipt.school == school }
  claim not @receipts.has(@id)

  // A school holds a change just when it has saved every part.
  claim every id, change in @collection.changes { @shelf.has_every_part(id, change.part_count) }
  claim every id, _ in @shelf.parts {
    if @shelf.has_every_part(id.change, id.count) { @collection.has(id.change) }
  }

// What a school found on a stick that it didn't have.
pub data News {
  parts: List<PartId> = [],
  changes: List<ChangeId> = [],  // Those that the parts completed.
  receipts: List<SchoolId> = [],
  is_cut_short: Bool = false,  // There was more, which the power didn't last for.
}

pub fn School.new(id: SchoolId) -> School { School { id, collection: Collection.new() } }

pub fn School.has(self, id: ChangeId) -> Bool { @collection.has(id) }

// Whether this school has marked the part as received by `other`.
pub fn School.has_receipt(self, other: SchoolId, id: PartId) -> Bool {
  @receipts.get(other) is some(receipt) and receipt.lists(id)
}

// Whether it has marked every part of the change.
pub spec fn School.has_full_receipt(self, other: SchoolId, change: Change) -> Bool {
  every id: PartId {
    if id.is_of(change.id, change.part_count) { @has_receipt(other, id) }
  }
}

// Saves a new version of a lesson, with all its parts. Returns none if the power fails first.
pub fn School.edit_lesson(
  edit self,
  lesson: Str,
  size: Size,
  part_size: PartSize?,
  edit power: Power,
  is_urgent: Bool = false,
) -> ChangeId? {
  claim @id == old @id and identical(@receipts, old @receipts)
  claim every id: ChangeId { @has(id) == (result == id or (old self).has(id)) }
  claim every _, part in @shelf.parts {
    (old @shelf).holds(part)
      or (result == part.change.id
        and ((old self).has(part.change.id) or @collection.holds(part.change)))
  }

  claim @collection.keeps(old @collection) and @shelf.keeps(old @shelf)
  claim if result is some(id) {
    id.author == @id and id.number == @edit_count and @edit_count == old @edit_count + 1
  } else {
    power is :out and identical(self, old self)
  }

  claim if result is some(id) and not (old self).has(id) {
    @collection.changes[id].lesson == lesson
      and @collection.changes[id].size == size
      and @collection.changes[id].is_urgent == is_urgent
      and if (old @collection).is_consistent() {
        (old @collection).leads_to(@collection.changes[id])
      }
  }

  claim if old power is :steady { power is :steady }

  count = count_parts(size, part_size) else panic("a plan has no edit with too many parts")
  if not power.spend() { return none }
  @edit_count += 1
  id = ChangeId { author: @id, number: @edit_count }
  change = Frozen.of(@collection.draft(id, lesson, size, count, is_urgent))
  parts = split(change, part_size)
  @shelf.add_all(parts)

  // That completes this change, and no other.
  prove every each: PartId {
    if each.is_of(id, count) { @shelf.has(each) }
  }

  prove every each, _ in @shelf.parts {
    if each.change != id and @shelf.has_every_part(each.change, each.count) {
      @collection.has(each.change)
    }
  } by {
    prove (old @shelf).has(each) and (old @shelf).has_every_part(each.change, each.count)
  }

  @collection.add(change)
  id
}

// Saves what's new on the stick, one item at a time, for as long as the power lasts.
pub fn School.read(edit self, stick: Stick, edit power: Power) -> News {
  claim @id == old @id and @edit_count == old @edit_count
  claim if old power is :steady { power is :steady }

  // Nothing is lost, and unless the power fails, every part on the stick is saved.
  claim @collection.keeps(old @collection) and @shelf.keeps(old @shelf)
  claim if power is not :out {
    every part in stick.parts { @shelf.has(part.id) }
  }

  // Parts, changes and receipts come only from the stick.
  claim every _, part in @shelf.parts { (old @shelf).holds(part) or stick.carries(part) }
  claim every _, change in @collection.changes {
    (old @collection).holds(change) or any part in stick.parts { identical(part.change, change) }
  }

  claim every school, receipt in @receipts {
    identical((old @receipts).get(school), receipt) or stick.carries_receipt(receipt)
  }

  // Unless the power fails, nothing on the stick is left to learn, whether a part or a receipt.
  claim if power is not :out { @is_up_to_date_with(stick) }

  // So a second read changes nothing and takes no write, and nor does a late one that's all old
  // news.
  claim if (old self).is_up_to_date_with(stick) {
    identical(self, old self) and power == old power and result == News {}
  }

  // And it reports nothing only then, whatever the power does.
  claim if result == News {} { (old self).is_up_to_date_with(stick) }

  // It's cut short just when it leaves something new unsaved.
  claim result.is_cut_short == not @is_up_to_date_with(stick)

  // A receipt gives way only to a longer one.
  claim every _, receipt in old @receipts { @has_caught_up_with(receipt) }

  // It reports just the parts that it saved, and the changes that it now holds.
  claim every id: PartId {
    result.parts.has(id) == (@shelf.has(id) and not (old @shelf).has(id))
  }

  claim every id: ChangeId {
    result.changes.has(id) == (@has(id) and not (old self).has(id))
  }

  // A stop's turns start over just when a newer receipt from it is saved.
  claim every stop: SchoolId, id: PartId {
    @notes.turns.count(stop, id)
      == if result.receipts.has(stop) { 0 } else { (old @notes.turns).count(stop, id) }
  }

  claim every stop: SchoolId {
    if result.receipts.has(stop) {
      @receipts.has(stop)
        and (not (old @receipts).has(stop) or @receipts[stop].is_newer_than((old @receipts)[stop]))
    } else {
      @receipts.get(stop) == (old @receipts).get(stop)
    }
  }

  var news = News {}
  for part in stick.parts {
    invariant if news.parts.is_empty() {
      identical(self, old self) and power == old power and news == News {}
    }

    invariant if (old self).is_up_to_date_with(stick) { news.parts.is_empty() }

    if @shelf.has(part.id) { continue }
    if not power.spend() { return News { ..news, is_cut_short: true } }
    news.parts.push(part.id)
    if @save(part) { news.changes.push(part.change.id) }
  }

  for at, receipt in stick.receipts {
    invariant every each in stick.receipts[..at] { each.school == @id or @has_caught_up_with(each) }
    invariant if news == News {} { identical(self, old self) }

    if not @is_news(receipt) { continue }
    if not power.spend() { return News { ..news, is_cut_short: true } }
    @receipts[receipt.school] = receipt
    @notes.record_receipt(receipt.school)
    news.receipts.push(receipt.school)
  }

  news
}

// Returns whether the part completes its change.
fn School.save(edit self, part: Part) -> Bool {
  claim identical(self, School { ..old self, shelf: @shelf, collection: @collection })
  claim every id: PartId { @shelf.has(id) == (id == part.id or (old @shelf).has(id)) }
  claim every id: ChangeId {
    @has(id) == ((result and id == part.change.id) or (old self).has(id))
  }

  claim if result { not (old self).has(part.change.id) }

  @shelf.add(part)
  if @collection.has(part.change.id) or not @shelf.has_whole(part.id.whole()) { return false }
  @collection.add(part.change)
  true
}

// Whether the stick has nothing new for this school.
pub spec fn School.is_up_to_date_with(self, stick: Stick) -> Bool {
  (every part in stick.parts { @shelf.has(part.id) })
    and every receipt in stick.receipts { receipt.school == @id or @has_caught_up_with(receipt) }
}

// Whether this school has a receipt from the same school that lists at least as many parts.
pub spec fn School.has_caught_up_with(self, receipt: Receipt) -> Bool {
  @receipts.get(receipt.school) is some(known) and known.ids.size >= receipt.ids.size
}

fn School.is_news(self, receipt: Receipt) -> Bool {
  if receipt.school == @id { return false }
  known = @receipts.get(receipt.school) else return true
  receipt.is_newer_than(known)
}

// Fills the stick for the remaining `stops`. Returns the load, or none if the power failed, and
// then the stick may hold only some of it.
pub fn School.load(
  edit self,
  edit stick: Stick,
  stops: [SchoolId],
  logbook: Logbook,
  edit power: Power,
) -> Load? {
  // Loading marks nothing as received.
  claim @id == old @id and identical(@collection, old @collection) and identical(@shelf, old @shelf)
  claim identical(@receipts, old @receipts) and @edit_count == old @edit_count
  claim stick.capacity == old stick.capacity
  claim every part in stick.parts { (old stick).carries(part) or @shelf.holds(part) }
  claim every receipt in stick.receipts {
    (old stick).carries_receipt(receipt) or (old self).is_newest(receipt)
  }

  claim (result is none) == (power is :out)
  claim if old power is :steady { power is :steady }

  // A finished load has only parts from this disk, and no spare one that wasn't already aboard.
  claim if result is not none {
    every part in stick.parts {
      @shelf.holds(part)
        and (rank_of(@receipts, stops, part.id) > 0
          or any aboard in old stick.parts { aboard.id == part.id })
    }
  }

  // Its receipts are the newest that this school has, and its own lists all that's on its disk.
  claim if result is not none {
    every receipt in stick.receipts { @is_newest(receipt) }
  }

  // A needed part is left behind only if it wouldn't fit with every less needed one taken off.
  // Stick's own claims rule out using up the room on repeats.
  claim if result is not none {
    every id, part in @shelf.parts {
      spec rank = rank_of(@receipts, stops, id)
      rank == 0
        or stick.parts.has(part)
        or receipt_bytes(stick.receipts)
            + bytes_at_rank(@receipts, stops, stick.parts, rank)
            + part.size
          > stick.capacity
    }
  }

  // The notes on this load are saved in one write.
  if not power.spend() { return none }
  @notes.settle(logbook)
  silent = logbook.silent_schools()
  outlook =
    Outlook.new(Needs.new(@receipts, stops, @shelf.parts.keys()), silent, @collection, @notes)
  candidates = outlook.candidates(@id, @shelf, stick)
  load = pack(
    stick.capacity,
    @receipts_to_send(stops.first()),
    candidates,
    @notes.receipt_waits.have_waited_too_long(stops.first()),
  )

  // What doesn't yield to a part is needed at least as badly, so pack's claim gives the one above.
  prove every each in candidates {
    bytes_not_yielding(load.parts, each)
      <= bytes_at_rank(@receipts, stops, load.parts.map(chosen => chosen.part), each.need.rank)
  }

  sent = outlook.sent(load, candidates, stick.capacity, logbook.departure)
  @notes.record_load(sent, logbook)
  stick.rewrite(load.receipts, load.parts.map(each => each.part), edit power)
  if power is :out { none } else { load }
}

// Whether this is the school's own receipt as of now, or the one that it keeps from another school.
pub spec fn School.is_newest(self, receipt: Receipt) -> Bool {
  if receipt.school != @id { return identical(@receipts.get(receipt.school), receipt) }
  receipt.ids.keys() == @shelf.parts.keys()
}

spec fn bytes_at_rank(
  receipts: Map<SchoolId, Receipt>,
  stops: [SchoolId],
  parts: [Part],
  rank: Int,
) -> Int {
  parts.sum(part => if rank_of(receipts, stops, part.id) >= rank { part.size } else { 0 })
}

// A fresh receipt of this school's, and the others', with the one that has waited longest first.
fn School.receipts_to_send(self, first_stop: SchoolId?) -> List<Receipt> {
  claim result.all_distinct(receipt => receipt.school)
  claim every receipt in result { @is_newest(receipt) }

  all = [issue(@id, @shelf.parts.keys())] + @receipts.values()
  all.sorted_by(receipt => @notes.receipt_waits.last_sent(first_stop, receipt.school))
}
