// The rules that each school's computer follows. It sees only its own disk, the stick that's
// plugged in, and what the technician says of where that has been and where it's going.
import ./lessons { Change, ChangeId, Collection, SchoolId }
import ./load_notes { Attempt, LoadNotes, Sent }
import ./logbook { Departure, Logbook }
import ./needs { Needs, rank_of }
import ./packing { Candidate, Load, bytes_from, pack, receipt_bytes }
import ./parts { Part, PartId, PartSize, count_parts, split }
import ./passes { Pass }
import ./power { Power }
import ./receipts { Receipt, issue }
import ./shelf { Shelf }
import ./stick { Stick }

// All of this is on the disk, and each change to it follows a `power.spend()`. Nothing is kept only
// in memory, so there's nothing to recover after a power cut.
pub type School {
  pub readonly id: SchoolId,
  pub readonly collection: Collection,  // The changes that have all their parts on the shelf.
  pub readonly shelf: Shelf = Shelf.new(),
  pub readonly receipts: Map<SchoolId, Receipt> = Map(),  // The newest from each other school.
  pub readonly edit_count: Size = 0,
  notes: LoadNotes = LoadNotes.new(),
}
  claim every school, receipt in @receipts { receipt.school == school }
  claim not @receipts.has(@id)

  // A school holds a change just when it has saved every part.
  claim every id, change in @collection.changes { @shelf.has_every_part(id, change.part_count) }
  claim every id, _ in @shelf.parts {
    if @shelf.has_every_part(id.change, id.count) { @collection.has(id.change) }
  }

// What a school found on a stick that it didn't have.
pub data News {
  parts: List<PartId> = [],
  changes: List<ChangeId> = [],  // Those that the parts completed.
  receipts: List<SchoolId> = [],
  is_cut_short: Bool = false,  // There was more, which the power didn't last for.
}

pub fn School.new(id: SchoolId) -> School { School { id, collection: Collection.new() } }

pub fn School.has(self, id: ChangeId) -> Bool { @collection.has(id) }

// Whether this school has marked the part as received by `other`.
pub fn School.has_receipt(self, other: SchoolId, id: PartId) -> Bool {
  @receipts.get(other) is some(receipt) and receipt.lists(id)
}

// Whether it has marked every part of the change.
pub spec fn School.has_full_receipt(self, other: SchoolId, change: Change) -> Bool {
  every id: PartId {
    if id.is_of(change.id, change.part_count) { @has_receipt(other, id) }
  }
}

// Saves a new version of a lesson, with all its parts. Returns none if the power fails first.
pub fn School.edit_lesson(
  edit self,
  lesson: Str,
  size: Size,
  part_size: PartSize?,
  edit power: Power,
  is_urgent: Bool = false,
) -> ChangeId? {
  claim @id == old @id and identical(@receipts, old @receipts)
  claim every id: ChangeId { @has(id) == (result == id or (old self).has(id)) }
  claim every _, part in @shelf.parts {
    (old @shelf).holds(part)
      or (result == part.change.id
        and ((old self).has(part.change.id) or @collection.holds(part.change)))
  }

  claim @collection.keeps(old @collection) and @shelf.keeps(old @shelf)
  claim if result is some(id) {
    id.author == @id and id.number == @edit_count and @edit_count == old @edit_count + 1
  } else {
    power is :out and identical(self, old self)
  }

  claim if result is some(id) and not (old self).has(id) {
    @collection.changes[id].lesson == lesson
      and @collection.changes[id].size == size
      and @collection.changes[id].is_urgent == is_urgent
      and if (old @collection).is_consistent() {
        (old @collection).leads_to(@collection.changes[id])
      }
  }

  claim if old power is :steady { power is :steady }

  count = count_parts(size, part_size) else panic("a plan has no edit with too many parts")
  if not power.spend() { return none }
  @edit_count += 1
  id = ChangeId { author: @id, number: @edit_count }
  change = Frozen.of(@collection.draft(id, lesson, size, count, is_urgent))
  parts = split(change, part_size)
  @shelf.add_all(parts)

  // That completes this change, and no other.
  prove every each: PartId {
    if each.is_of(id, count) { @shelf.has(each) }
  }

  prove every each, _ in @shelf.parts {
    if each.change != id and @shelf.has_every_part(each.change, each.count) {
      @collection.has(each.change)
    }
  } by {
    prove (old @shelf).has(each) and (old @shelf).has_every_part(each.change, each.count)
  }

  @collection.add(change)
  id
}

// Saves what's new on the stick, one item at a time, for as long as the power lasts.
pub fn School.read(edit self, stick: Stick, edit power: Power) -> News {
  claim @id == old @id and @edit_count == old @edit_count
  claim if old power is :steady { power is :steady }

  // Nothing is lost, and unless the power fails, every part on the stick is saved.
  claim @collection.keeps(old @collection) and @shelf.keeps(old @shelf)
  claim if power is not :out {
    every part in stick.parts { @shelf.has(part.id) }
  }

  // Parts, changes and receipts come only from the stick.
  claim every _, part in @shelf.parts { (old @shelf).holds(part) or stick.carries(part) }
  claim every _, change in @collection.changes {
    (old @collection).holds(change) or any part in stick.parts { identical(part.change, change) }
  }

  claim every school, receipt in @receipts {
    identical((old @receipts).get(school), receipt) or stick.carries_receipt(receipt)
  }

  // Unless the power fails, nothing on the stick is left to learn, whether a part or a receipt.
  claim if power is not :out { @is_up_to_date_with(stick) }

  // So a second read changes nothing and takes no write, and nor does a late one that's all old
  // news.
  claim if (old self).is_up_to_date_with(stick) {
    identical(self, old self) and power == old power and result == News {}
  }

  // And it reports nothing only then, whatever the power does.
  claim if result == News {} { (old self).is_up_to_date_with(stick) }

  // It's cut short just when it leaves something new unsaved.
  claim result.is_cut_short == not @is_up_to_date_with(stick)

  // A receipt gives way only to a longer one.
  claim every _, receipt in old @receipts { @has_caught_up_with(receipt) }

  // It reports just the parts that it saved, and the changes that it now holds.
  claim every id: PartId {
    result.parts.has(id) == (@shelf.has(id) and not (old @shelf).has(id))
  }

  claim every id: ChangeId {
    result.changes.has(id) == (@has(id) and not (old self).has(id))
  }

  // A stop's turns start over just when a newer receipt from it is saved.
  claim every stop: SchoolId, id: PartId {
    @notes.turns.count(stop, id)
      == if result.receipts.has(stop) { 0 } else { (old @notes.turns).count(stop, id) }
  }

  claim every stop: SchoolId {
    if result.receipts.has(stop) {
      @receipts.has(stop)
        and (not (old @receipts).has(stop) or @receipts[stop].is_newer_than((old @receipts)[stop]))
    } else {
      @receipts.get(stop) == (old @receipts).get(stop)
    }
  }

  var news = News {}
  for part in stick.parts {
    invariant if news.parts.is_empty() {
      identical(self, old self) and power == old power and news == News {}
    }

    invariant if (old self).is_up_to_date_with(stick) { news.parts.is_empty() }

    if @shelf.has(part.id) { continue }
    if not power.spend() { return News { ..news, is_cut_short: true } }
    news.parts.push(part.id)
    if @save(part) { news.changes.push(part.change.id) }
  }

  for at, receipt in stick.receipts {
    invariant every each in stick.receipts[..at] { each.school == @id or @has_caught_up_with(each) }
    invariant if news == News {} { identical(self, old self) }

    if not @is_news(receipt) { continue }
    if not power.spend() { return News { ..news, is_cut_short: true } }
    @receipts[receipt.school] = receipt
    @notes.record_receipt(receipt.school)
    news.receipts.push(receipt.school)
  }

  news
}

// Returns whether the part completes its change.
fn School.save(edit self, part: Part) -> Bool {
  claim identical(self, School { ..old self, shelf: @shelf, collection: @collection })
  claim every id: PartId { @shelf.has(id) == (id == part.id or (old @shelf).has(id)) }
  claim every id: ChangeId {
    @has(id) == ((result and id == part.change.id) or (old self).has(id))
  }

  claim if result { not (old self).has(part.change.id) }

  @shelf.add(part)
  if @collection.has(part.change.id) or not @shelf.has_whole(part.id.whole()) { return false }
  @collection.add(part.change)
  true
}

// Whether the stick has nothing new for this school.
pub spec fn School.is_up_to_date_with(self, stick: Stick) -> Bool {
  (every part in stick.parts { @shelf.has(part.id) })
    and every receipt in stick.receipts { receipt.school == @id or @has_caught_up_with(receipt) }
}

// Whether this school has a receipt from the same school that lists at least as many parts.
pub spec fn School.has_caught_up_with(self, receipt: Receipt) -> Bool {
  @receipts.get(receipt.school) is some(known) and known.ids.size >= receipt.ids.size
}

fn School.is_news(self, receipt: Receipt) -> Bool {
  if receipt.school == @id { return false }
  known = @receipts.get(receipt.school) else return true
  receipt.is_newer_than(known)
}

// Fills the stick for the remaining `stops`. Returns the load, or none if the power failed, and
// then the stick may hold only some of it.
pub fn School.load(
  edit self,
  edit stick: Stick,
  stops: [SchoolId],
  logbook: Logbook,
  edit power: Power,
) -> Load? {
  // Loading marks nothing as received.
  claim @id == old @id and identical(@collection, old @collection) and identical(@shelf, old @shelf)
  claim identical(@receipts, old @receipts) and @edit_count == old @edit_count
  claim stick.capacity == old stick.capacity
  claim every part in stick.parts { (old stick).carries(part) or @shelf.holds(part) }
  claim every receipt in stick.receipts {
    (old stick).carries_receipt(receipt) or (old self).is_newest(receipt)
  }

  claim (result is none) == (power is :out)
  claim if old power is :steady { power is :steady }

  // A finished load has only parts from this disk, and no spare one that wasn't already aboard.
  claim if result is not none {
    every part in stick.parts {
      @shelf.holds(part)
        and (rank_of(@receipts, stops, part.id) > 0
          or any aboard in old stick.parts { aboard.id == part.id })
    }
  }

  // Its receipts are the newest that this school has, and its own lists all that's on its disk.
  claim if result is not none {
    every receipt in stick.receipts { @is_newest(receipt) }
  }

  // A needed part is left behind only if it wouldn't fit with every less needed one taken off.
  // Stick's own claims rule out using up the room on repeats.
  claim if result is not none {
    every id, part in @shelf.parts {
      spec rank = rank_of(@receipts, stops, id)
      rank == 0
        or stick.parts.has(part)
        or receipt_bytes(stick.receipts)
            + bytes_at_rank(@receipts, stops, stick.parts, rank)
            + part.size
          > stick.capacity
    }
  }

  // The notes on this load are saved in one write.
  if not power.spend() { return none }
  @notes.settle(logbook)
  silent = logbook.silent_schools()
  needs = Needs.new(@receipts, stops, @shelf.parts.keys())
  candidates = @candidates(stick, needs, silent)
  load = pack(
    stick.capacity,
    @receipts_to_send(stops),
    candidates,
    @notes.receipt_waits.have_waited_too_long(stops.first()),
  )
  passes = passes_of(needs, load, candidates, first_not_silent(stops, silent), stick.capacity)
  @notes.record_load(sent(needs, load, passes, logbook.departure), logbook)
  stick.rewrite(load.receipts, load.parts.map(each => each.part), edit power)
  if power is :out { none } else { load }
}

// Whether this is the school's own receipt as of now, or the one that it keeps from another school.
pub spec fn School.is_newest(self, receipt: Receipt) -> Bool {
  if receipt.school != @id { return identical(@receipts.get(receipt.school), receipt) }
  receipt.ids.keys() == @shelf.parts.keys()
}

spec fn bytes_at_rank(
  receipts: Map<SchoolId, Receipt>,
  stops: [SchoolId],
  parts: [Part],
  rank: Int,
) -> Int {
  parts.sum(part => if rank_of(receipts, stops, part.id) >= rank { part.size } else { 0 })
}

// Every part that a stop may need, oldest first, and the spare ones that are already on the
// stick.
fn School.candidates(self, stick: Stick, needs: Needs, silent: [SchoolId]) -> List<Candidate> {
  claim result.all_distinct(each => each.part.id)
  claim every each in result {
    each.need.rank == rank_of(needs.receipts, needs.stops, each.part.id)
  }

  claim every each in result { @shelf.holds(each.part) }
  claim every each in result {
    each.need != :spare or any aboard in stick.parts { aboard.id == each.part.id }
  }

  claim every id, part in @shelf.parts {
    rank_of(needs.receipts, needs.stops, id) == 0
      or any each in result { identical(each.part, part) }
  }

  // Only a needed and current part is hurried. If it's unmarked, it's lacked and overdue too.
  claim every each in result { each.is_current == @collection.is_current(each.part.change) }
  claim every each in result {
    if each.is_hurried {
      each.need != :spare
        and each.is_current
        and (each.part.change.is_urgent
          or (each.need == :lacked and @notes.passes.is_passed_too_often(each.part.id)))
    }
  }

  // A current part's mark counts for as long as it's fresh for any stop in need that isn't silent.
  claim every each in result {
    every stop in needs.stops {
      if each.part.change.is_urgent and each.is_current and needs.at(stop, each.part.id) != :spare {
        each.is_hurried or silent.has(stop) or @notes.turns.is_mark_worn(stop, each.part.id)
      }
    }
  }

  // A part is wanted next just if the first stop that isn't silent lacks it, or may.
  claim every each in result {
    each.is_wanted_next
      == (first_not_silent(needs.stops, silent) is some(next)
        and needs.at(next, each.part.id) != :spare)
  }

  aboard = Set.of(stick.parts.map(part => part.id))
  next_stop = first_not_silent(needs.stops, silent)
  var candidates = List<Candidate>()
  for id, part in @shelf.parts {
    invariant every each in candidates { not _rest.has(each.part.id) }
    invariant candidates.all_distinct(each => each.part.id)

    need = needs.greatest(id)
    if need == :spare and not aboard.has(id) { continue }
    in_need: List<SchoolId> = if need == :spare { [] } else { needs.stops_in_need(needs.stops, id) }
    prove every stop in needs.stops { in_need.has(stop) == (needs.at(stop, id) != :spare) }
    prove if is_lacked_at(needs, next_stop, id) { need == :lacked }
    is_only_for_silent = in_need.all(stop => silent.has(stop))
    served = in_need.filter(stop => is_only_for_silent or not silent.has(stop))
    is_current = @collection.is_current(part.change)
    has_fresh_mark = part.change.is_urgent
      and (is_only_for_silent or served.any(stop => not @notes.turns.is_mark_worn(stop, id)))
    candidates.push(Candidate {
      part,
      need,
      turns: served.map(stop => @notes.turns.count(stop, id)).min() else 0,
      is_current,
      long_turns: in_need.filter_map(stop => @notes.turns.long_turns(stop, id)).max(),
      is_only_for_silent,
      is_held_over: silent.has(@id) and aboard.has(id),
      is_hurried: need != :spare
        and is_current
        and (has_fresh_mark or @is_overdue(needs, next_stop, id)),
      is_wanted_next: next_stop is some(next) and in_need.has(next),
    })
  }

  candidates
}

fn first_not_silent(stops: [SchoolId], silent: [SchoolId]) -> SchoolId? {
  claim if result is some(stop) { stops.has(stop) and not silent.has(stop) }
  claim (result is none) == every stop in stops { silent.has(stop) }
  claim every at, stop in stops {
    if not silent.has(stop) and every earlier in 0..at { silent.has(stops[earlier]) } {
      result == stop
    }
  }

  stops.first_where(stop => not silent.has(stop))
}

fn is_lacked_at(needs: Needs, stop: SchoolId?, id: PartId) -> Bool {
  stop is some(school) and needs.at(school, id) == :lacked
}

// An overdue part is hurried only as far as the next stop. That school may not pass it on for a
// while, and urgent changes shouldn't wait behind it meanwhile.
fn School.is_overdue(self, needs: Needs, next_stop: SchoolId?, id: PartId) -> Bool {
  @notes.passes.is_passed_too_often(id) and is_lacked_at(needs, next_stop, id)
}

// If an urgent change is in line, it has passed the first stickful that's left waiting for the next
// stop. The rest of a backlog isn't counted, or it would all be overdue at once.
fn passes_of(
  needs: Needs,
  load: Load,
  candidates: [Candidate],
  next_stop: SchoolId?,
  capacity: Size,
) -> List<Pass> {
  urgent =
    candidates.last_where(each => each.is_hurried and each.part.change.is_urgent) else return []
  var passes = List<Pass>(), room = capacity
  for Candidate { part, is_current, is_hurried, .. } in load.left_behind {
    if part.size > room or is_hurried or not is_current { continue }
    if not is_lacked_at(needs, next_stop, part.id) { continue }
    room -= part.size
    passes.push(Pass { id: part.id, by: urgent.part.change.id })
  }

  passes
}

// A fresh receipt of this school's, and the others', with the one that has waited longest first.
fn School.receipts_to_send(self, stops: [SchoolId]) -> List<Receipt> {
  claim result.all_distinct(receipt => receipt.school)
  claim every receipt in result { @is_newest(receipt) }

  all = [issue(@id, @shelf.parts.keys())] + @receipts.values()
  all.sorted_by(receipt => @notes.receipt_waits.last_sent(stops.first(), receipt.school))
}

fn sent(needs: Needs, load: Load, passes: [Pass], departure: Departure) -> Sent {
  // If the stick is coming back, it's loaded again before it goes on to the other stops.
  served = needs.stops.filter(stop => departure is not :out_and_back(between) or between.has(stop))
  var ids = load.parts.filter_map(each => if each.need == :spare { none } else { each.part.id })
  if load.leader is some(leader) { ids.push_unique(leader.part.id) }
  Sent {
    first_stop: needs.stops.first(),
    attempts: ids.flat_map(id => needs.stops_in_need(served, id).map(stop => Attempt { stop, id })),
    passes,
    receipts: load.receipts.map(receipt => receipt.school),
    keeps_receipt_waiting: load.keeps_receipt_waiting,
  }
}
