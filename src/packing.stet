// Chooses what goes on a stick when there isn't room for everything.
import ./needs { Need }
import ./parts { Part, PartId }
import ./receipts { Receipt }

pub data Candidate {
  part: Part,
  need: Need,  // The greatest among the remaining stops.
  // How many turns the part has had for the stop in need that has had fewest. Silent stops
  // are left out, unless it's only for them.
  turns: Size,
  is_current: Bool,                  // False if a later version has replaced its change.
  long_turns: Size? = none,          // The most that it has had for a stop that needs it.
  is_only_for_silent: Bool = false,  // No stop needs it that isn't silent.
  is_held_over: Bool = false,        // It's aboard, and the school that's loading is silent.
  is_hurried: Bool = false,          // Its mark counts in this load, or it's overdue.
  is_wanted_next: Bool = false,      // The next stop lacks it, or may.
}

pub data Load {
  receipts: List<Receipt>,
  parts: List<Candidate>,
  left_behind: List<Candidate>,
  // The first needed part that the stick could hold, unless receipts had waited too long. It has
  // had a turn, even if it's left behind.
  leader: Candidate?,
  keeps_receipt_waiting: Bool,  // The first that the stick could hold was left off.
}

pub spec fn receipt_bytes(receipts: [Receipt]) -> Int { receipts.sum(receipt => receipt.size) }

// Whether `part` has to go after `other`, whichever was saved first.
spec fn yields(part: Candidate, other: Candidate) -> Bool {
  if part.need != other.need { return part.need.rank < other.need.rank }
  if part.is_held_over != other.is_held_over { return other.is_held_over }
  if part.is_only_for_silent != other.is_only_for_silent { return part.is_only_for_silent }
  if part.is_hurried != other.is_hurried { return other.is_hurried }
  if part.turns != other.turns { return part.turns > other.turns }
  if part.is_current != other.is_current { return other.is_current }

  // A part of a split change may be put back, though it's wanted.
  other.is_wanted_next and not part.is_wanted_next and not other.part.id.is_split()
}

spec fn is_in_line(parts: [Candidate]) -> Bool {
  every i in 0..parts.size {
    every j in 0..i { not yields(parts[j], parts[i]) }
  }
}

pub spec fn bytes_not_yielding(parts: [Candidate], other: Candidate) -> Int {
  parts.sum(each => if yields(each, other) { 0 } else { each.part.size })
}

spec fn has_first_that_fits(chosen: [Receipt], receipts: [Receipt], room: Int) -> Bool {
  every at, receipt in receipts {
    receipt.size > room
      or chosen.has(receipt)
      or any earlier in 0..at { receipts[earlier].size <= room }
  }
}

// `receipts` are in order of preference. Parts that are needed equally take turns, so they all
// get out in the end, even if no receipt ever comes back, except that hurried ones go before the
// rest. Ties go to what the next stop wants, and then to the earlier candidate, unless it's put
// back.
pub fn pack(
  capacity: Size,
  receipts: [Receipt],
  candidates: [Candidate],
  have_receipts_waited_too_long: Bool = false,
) -> Load {
  proved require receipts.all_distinct(receipt => receipt.school)
  proved require candidates.all_distinct(each => each.part.id)
  claim receipt_bytes(result.receipts) + result.parts.sum(each => each.part.size) <= capacity
  claim every chosen in result.receipts {
    any receipt in receipts { identical(chosen, receipt) }
  }

  claim every chosen in result.parts {
    any each in candidates { identical(chosen, each) }
  }

  claim result.receipts.all_distinct(receipt => receipt.school)
  claim result.parts.all_distinct(each => each.part.id)

  // No part goes before one that it yields to, or takes its room. So none is left behind for one
  // that's needed less, and what the next stop wants isn't left behind for an equal that it has.
  claim is_in_line(result.parts)
  claim every each in candidates {
    result.parts.has(each)
      or receipt_bytes(result.receipts) + bytes_not_yielding(result.parts, each) + each.part.size
        > capacity
  }

  // Once receipts have waited too long, no part keeps off the first that fits.
  claim if have_receipts_waited_too_long {
    has_first_that_fits(result.receipts, receipts, capacity)
  }

  ranked = line_up(candidates, capacity)
  leader: Candidate? = if have_receipts_waited_too_long {
    none
  } else {
    ranked.first_where(each => each.need != :spare and each.part.size <= capacity)
  }

  chosen_receipts = fit_receipts(receipts, room_for_receipts(capacity, leader))
  room = capacity - chosen_receipts.sum(receipt => receipt.size)
  parts = fit_parts(ranked, room)
  chosen_ids = Set.of(parts.map(each => each.part.id))
  left_behind = ranked.filter(each => not chosen_ids.has(each.part.id))
  first_receipt = receipts.first_where(receipt => receipt.size <= capacity)
  keeps_receipt_waiting = first_receipt?.school != chosen_receipts.first()?.school
  Load { receipts: chosen_receipts, parts, left_behind, leader, keeps_receipt_waiting }
}

// A part's place in line. The fields are compared from the top, and the least goes first.
data Place {
  negated_need: Int,
  // Silence comes before hurry, or a silent school could keep lessons from the others for good.
  is_not_held_over: Bool,
  is_only_for_silent: Bool,
  is_not_hurried: Bool,
  turns: Size,
  is_replaced: Bool,
  is_put_back: Bool,
  is_not_wanted_next: Bool,
}

Place is Ordered

fn Candidate.place(self, is_put_back: Bool) -> Place {
  Place {
    negated_need: -@need.rank,
    is_not_held_over: not @is_held_over,
    is_only_for_silent: @is_only_for_silent,
    is_not_hurried: not @is_hurried,
    turns: @turns,
    is_replaced: not @is_current,
    is_put_back,
    is_not_wanted_next: not @is_wanted_next,
  }
}

// Which parts are put back depends on the line, so it's first formed with none put back. Candidates
// with the same place keep their order.
fn line_up(candidates: [Candidate], capacity: Size) -> List<Candidate> {
  var line = candidates.sorted_by(each => each.place(is_put_back: false))
  put_back = parts_to_put_back(line, capacity)
  if put_back.size > 0 { line.sort_by(each => each.place(put_back.has(each.part.id))) }
  line
}

// Changes that are larger than the stick share a quarter of it, and then let their equals go first.
// Otherwise a film's parts would fill every load until the last had gone.
fn parts_to_put_back(line: [Candidate], capacity: Size) -> Set<PartId> {
  claim every id in result { id.is_split() }

  var put_back = Set<PartId>(), total = 0
  for Candidate { part, .. } in line {
    if not part.id.is_split() or part.change.size <= capacity { continue }
    if total * 4 >= capacity { put_back.add(part.id) } else { total += part.size }
  }

  put_back
}

// Receipts are small, and go on first. But on a tight stick they could keep a part off for ever,
// or it them, so on every other one of the leader's turns they have to leave room. A part
// that's slow to arrive goes by its long turns, since each newer receipt puts the others back to 0.
fn room_for_receipts(capacity: Size, leader: Candidate?) -> Size {
  claim result <= capacity

  if leader is some(first) and (first.long_turns else first.turns) % 2 == 0 {
    return min(capacity / 2, capacity - first.part.size)
  }

  capacity
}

fn fit_receipts(receipts: [Receipt], room: Size) -> List<Receipt> {
  proved require receipts.all_distinct(receipt => receipt.school)
  claim result.all_distinct(receipt => receipt.school)
  claim receipt_bytes(result) <= room
  claim every chosen in result {
    any receipt in receipts { identical(chosen, receipt) }
  }

  claim has_first_that_fits(result, receipts, room)

  var chosen = List<Receipt>(), left = room
  for at, receipt in receipts {
    invariant left == room or any earlier in 0..at { receipts[earlier].size <= room }

    if receipt.size > left { continue }
    left -= receipt.size
    chosen.push(receipt)
  }

  chosen
}

fn fit_parts(ranked: [Candidate], room: Size) -> List<Candidate> {
  proved require is_in_line(ranked)
  proved require ranked.all_distinct(each => each.part.id)
  claim is_in_line(result)
  claim result.all_distinct(each => each.part.id)
  claim result.sum(each => each.part.size) <= room
  claim every chosen in result {
    any each in ranked { identical(chosen, each) }
  }

  claim every each in ranked {
    result.has(each) or bytes_not_yielding(result, each) + each.part.size > room
  }

  var chosen = List<Candidate>(), left = room
  for candidate in ranked {
    if candidate.part.size > left { continue }
    left -= candidate.part.size
    chosen.push(candidate)
  }

  chosen
}
