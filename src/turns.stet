// Counts the loads and the turns that each part has had for each stop. Parts that are needed
// equally go by their turns, and so does the room that receipts leave them. A count of loads says
// when an urgent mark has worn off.
import ./lessons { SchoolId }
import ./parts { PartId }

// A route can repeat so that a part's turn always falls on a load that doesn't get it there. So
// after this many loads for a stop that's known to lack it, its turns last for several loads: they
// end at the 16th, the 25th, the 36th and so on. They grow until one outlasts a round of any route,
// and each still ends, so that a silent school can't hold the room for good.
const short_turns = 9

// Schools that disagree on which of two urgent changes is current can each send one that the other
// won't pass on, for ever. So a mark wears off for a stop that's known to lack the part, once it
// has been loaded for that stop this many times. That's the end of its third long turn.
const most_urgent_loads = 36

// On a one-way road no receipt ever says that a part has arrived. So a mark wears off sooner for a
// stop that there's no word from.
const most_unheard_loads = 9

type Counts = Map<PartId, Size>

// What has been counted for one stop. Until it sends a receipt, every load for it is a whole turn.
type Tally =
  | unheard(loads: Counts)
  | heard(loads_since_first_receipt: Counts, turns_since_newest_receipt: Counts)

pub type Turns { by_stop: Map<SchoolId, Tally> = Map() }

pub fn Turns.new() -> Turns { Turns {} }

// How many turns the part has had for `stop`, since its newest receipt if there is one.
pub fn Turns.count(self, stop: SchoolId, id: PartId) -> Size {
  tally = @by_stop.get(stop) else return 0
  match tally {
    :unheard(loads) => loads.get(id) else 0
    :heard(_, turns) => turns.get(id) else 0
  }
}

// How many long turns the part has had for `stop`, whatever receipts have come since. It's none
// while its turns are still short.
pub fn Turns.long_turns(self, stop: SchoolId, id: PartId) -> Size? {
  :heard(loads, _) = try @by_stop.get(stop) else return none
  load_count = try loads.get(id)
  if load_count < short_turns { none } else { load_count.isqrt() - short_turns.isqrt() }
}

pub fn Turns.is_mark_worn(self, stop: SchoolId, id: PartId) -> Bool {
  tally = @by_stop.get(stop) else return false
  match tally {
    :unheard(loads) => (loads.get(id) else 0) >= most_unheard_loads
    :heard(loads, _) => (loads.get(id) else 0) >= most_urgent_loads
  }
}

pub fn Turns.record_load(edit self, stop: SchoolId, id: PartId) {
  match edit @by_stop.get_or_insert(stop, :unheard(Map())) {
    :unheard(loads) => loads.get_or_insert(id, 0) += 1
    :heard(loads, turns) => {
      edit load_count = loads.get_or_insert(id, 0)
      load_count += 1
      if ends_turn(load_count) { turns.get_or_insert(id, 0) += 1 }
    }
  }
}

fn ends_turn(load_count: Size) -> Bool {
  load_count <= short_turns or load_count.isqrt().pow(2) == load_count
}

// A newer receipt has come from `stop`, so the turns so far didn't deliver what it still lacks, and
// they start over. Its loads start over only at its first receipt.
pub fn Turns.record_receipt(edit self, stop: SchoolId) {
  claim every other: SchoolId, id: PartId {
    @count(other, id) == if other == stop { 0 } else { (old self).count(other, id) }
  }

  if edit @by_stop.get(stop) is some(:heard(_, turns)) {
    turns = Map()
  } else {
    @by_stop[stop] = :heard(Map(), Map())
  }
}
