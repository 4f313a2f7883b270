// What a school makes of the road ahead for one load: how each part stands in line, and what the
// load then counts as in its notes. packing.stet chooses from the line.
//
// The *first stop* is the first that remains, and receipts' waits go by it. The *next stop* is the
// first that isn't silent, and what's wanted next or overdue goes by that.
import ./lessons { Collection, SchoolId }
import ./load_notes { Attempt, LoadNotes, Sent }
import ./logbook { Departure }
import ./needs { Need, Needs, rank_of }
import ./packing { Candidate, Load }
import ./parts { Part, PartId }
import ./passes { Pass }
import ./shelf { Shelf }
import ./stick { Stick }

pub type Outlook {
  pub readonly needs: Needs,
  pub readonly silent: [SchoolId],
  pub readonly collection: read Collection,
  pub readonly notes: read LoadNotes,
  next_stop: SchoolId?,
}
  claim @next_stop == first_not_silent(@needs.stops, @silent)

pub fn Outlook.new(
  take needs: Needs,
  silent: [SchoolId],
  collection: Collection,
  notes: LoadNotes,
) -> Outlook {
  next_stop = first_not_silent(needs.stops, silent)
  Outlook { needs, silent, collection, notes, next_stop }
}

fn first_not_silent(stops: [SchoolId], silent: [SchoolId]) -> SchoolId? {
  claim if result is some(stop) { stops.has(stop) and not silent.has(stop) }
  claim (result is none) == every stop in stops { silent.has(stop) }
  claim every at, stop in stops {
    if not silent.has(stop) and every earlier in 0..at { silent.has(stops[earlier]) } {
      result == stop
    }
  }

  stops.first_where(stop => not silent.has(stop))
}

// Every part on the school's shelf that a stop may need, oldest first, and the spare ones that are
// already on the stick.
pub fn Outlook.candidates(self, school: SchoolId, shelf: Shelf, stick: Stick) -> List<Candidate> {
  claim result.all_distinct(each => each.part.id)
  claim every each in result {
    each.need.rank == rank_of(@needs.receipts, @needs.stops, each.part.id)
  }

  claim every each in result { shelf.holds(each.part) }
  claim every each in result {
    each.need != :spare or any aboard in stick.parts { aboard.id == each.part.id }
  }

  claim every id, part in shelf.parts {
    rank_of(@needs.receipts, @needs.stops, id) == 0
      or any each in result { identical(each.part, part) }
  }

  // Only a needed and current part is hurried. If it's unmarked, it's lacked and overdue too.
  claim every each in result { each.is_current == @collection.is_current(each.part.change) }
  claim every each in result {
    if each.is_hurried {
      each.need != :spare
        and each.is_current
        and (each.part.change.is_urgent
          or (each.need == :lacked and @notes.passes.is_passed_too_often(each.part.id)))
    }
  }

  // A current part's mark counts for as long as it's fresh for any stop in need that isn't silent.
  claim every each in result {
    every stop in @needs.stops {
      if each.part.change.is_urgent
          and each.is_current
          and @needs.at(stop, each.part.id) != :spare {
        each.is_hurried or @silent.has(stop) or @notes.turns.is_mark_worn(stop, each.part.id)
      }
    }
  }

  // A part is wanted next just if the next stop lacks it, or may.
  claim every each in result {
    each.is_wanted_next == (@next_stop is some(next) and @needs.at(next, each.part.id) != :spare)
  }

  aboard = Set.of(stick.parts.map(part => part.id))
  is_school_silent = @silent.has(school)
  var candidates = List<Candidate>()
  for id, part in shelf.parts {
    invariant every each in candidates { not _rest.has(each.part.id) }
    invariant candidates.all_distinct(each => each.part.id)

    need = @needs.greatest(id)
    if need == :spare and not aboard.has(id) { continue }
    candidates.push(@candidate(part, need, is_held_over: is_school_silent and aboard.has(id)))
  }

  candidates
}

fn Outlook.candidate(self, part: Part, need: Need, is_held_over: Bool) -> Candidate {
  proved require need.rank == rank_of(@needs.receipts, @needs.stops, part.id)

  id = part.id
  in_need: List<SchoolId> = if need == :spare { [] } else { @needs.stops_in_need(@needs.stops, id) }
  prove every stop in @needs.stops { in_need.has(stop) == (@needs.at(stop, id) != :spare) }
  prove if @is_lacked_next(id) { need == :lacked }
  not_silent = in_need.filter(stop => not @silent.has(stop))
  is_current = @collection.is_current(part.change)
  Candidate {
    part,
    need,
    turns: @fewest_turns(if not_silent.is_empty() { in_need[..] } else { not_silent[..] }, id),
    is_current,
    long_turns: @most_long_turns(in_need, id),
    is_only_for_silent: not_silent.is_empty(),
    is_held_over,
    is_hurried: need != :spare
      and is_current
      and (@has_fresh_mark(part, not_silent) or @is_overdue(id)),
    is_wanted_next: @next_stop is some(next) and in_need.has(next),
  }
}

fn Outlook.fewest_turns(self, stops: [SchoolId], id: PartId) -> Size {
  stops.map(stop => @notes.turns.count(stop, id)).min() else 0
}

fn Outlook.most_long_turns(self, stops: [SchoolId], id: PartId) -> Size? {
  stops.filter_map(stop => @notes.turns.long_turns(stop, id)).max()
}

// `not_silent` has the stops in need that aren't silent. A mark wears off once it has for all of
// those, and never if there are none.
fn Outlook.has_fresh_mark(self, part: Part, not_silent: [SchoolId]) -> Bool {
  part.change.is_urgent
    and (not_silent.is_empty()
      or not_silent.any(stop => not @notes.turns.is_mark_worn(stop, part.id)))
}

// A part is overdue only as far as the next stop. That school may not pass it on for a while, and
// urgent changes shouldn't wait behind it meanwhile.
fn Outlook.is_overdue(self, id: PartId) -> Bool {
  @notes.passes.is_passed_too_often(id) and @is_lacked_next(id)
}

fn Outlook.is_lacked_next(self, id: PartId) -> Bool {
  @next_stop is some(next) and @needs.at(next, id) == :lacked
}

// What to note of a load that was packed from `candidates`.
pub fn Outlook.sent(
  self,
  load: Load,
  candidates: [Candidate],
  capacity: Size,
  departure: Departure,
) -> Sent {
  Sent {
    first_stop: @needs.stops.first(),
    attempts: @attempts(load, departure),
    passes: @passes(load, candidates, capacity),
    receipts: load.receipts.map(receipt => receipt.school),
    keeps_receipt_waiting: load.keeps_receipt_waiting,
  }
}

// A load counts for its needed parts, and for its leader even if receipts kept that off.
fn Outlook.attempts(self, load: Load, departure: Departure) -> List<Attempt> {
  // If the stick is coming back, it's loaded again before it goes on to the other stops.
  before_return =
    @needs.stops.filter(stop => departure is not :out_and_back(between) or between.has(stop))
  var ids = load.parts.filter_map(each => if each.need == :spare { none } else { each.part.id })
  if load.leader is some(leader) { ids.push_unique(leader.part.id) }
  ids.flat_map(id => @needs.stops_in_need(before_return, id).map(stop => Attempt { stop, id }))
}

// If an urgent change is in line, it has passed the first stickful that's left waiting for the next
// stop. The rest of a backlog isn't counted, or it would all be overdue at once.
fn Outlook.passes(self, load: Load, candidates: [Candidate], capacity: Size) -> List<Pass> {
  urgent =
    candidates.last_where(each => each.is_hurried and each.part.change.is_urgent) else return []
  var passes = List<Pass>(), room = capacity
  for Candidate { part, is_current, is_hurried, .. } in load.left_behind {
    if part.size > room or is_hurried or not is_current { continue }
    if not @is_lacked_next(part.id) { continue }
    room -= part.size
    passes.push(Pass { id: part.id, by: urgent.part.change.id })
  }

  passes
}
