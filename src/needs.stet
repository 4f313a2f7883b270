// What the remaining stops need, going by the receipts that one school has.
import ./lessons { SchoolId }
import ./parts { PartId, Whole }
import ./receipts { Receipt }

// How badly a stop needs a part, as far as the loading school knows.
pub table Need | rank: Int {
  spare        | 0  // It wrote the part, or its receipt lists it.
  unheard      | 1  // No receipt has come from it.
  lacked       | 2  // Its newest receipt doesn't list the part.
}

// This is 2 if a stop is known to lack the part, 1 if one may lack it, and 0 if they all have it.
pub spec fn rank_of(receipts: Map<SchoolId, Receipt>, stops: [SchoolId], id: PartId) -> Int {
  if any stop in stops {
    stop != id.change.author and receipts.has(stop) and not receipts[stop].ids.has(id)
  } {
    return 2
  }

  if any stop in stops { stop != id.change.author and not receipts.has(stop) } { 1 } else { 0 }
}

pub type Needs {
  pub readonly receipts: read Map<SchoolId, Receipt>,
  pub readonly stops: [SchoolId],
  // Changes that every stop has whole. In time that's nearly all of them, so the stops are asked
  // once a change, and not once a part.
  delivered: Set<Whole>,
}
  claim every id: PartId {
    if @delivered.has(id.whole()) { rank_of(@receipts, @stops, id) == 0 }
  }

// It gives the right answer for any part, and is quickest for those in `ids`.
pub fn Needs.new(receipts: Map<SchoolId, Receipt>, stops: [SchoolId], ids: [PartId]) -> Needs {
  Needs { receipts, stops, delivered: find_delivered(receipts, stops, ids) }
}

fn find_delivered(
  receipts: Map<SchoolId, Receipt>,
  stops: [SchoolId],
  ids: [PartId],
) -> Set<Whole> {
  claim every id: PartId {
    if result.has(id.whole()) { rank_of(receipts, stops, id) == 0 }
  }

  var wholes = ids.map(id => id.whole())
  wholes.dedup()
  for at, stop in stops {
    invariant every id: PartId {
      if wholes.has(id.whole()) {
        every asked in stops[..at] {
          asked == id.change.author or (receipts.get(asked) is some(newest) and newest.lists(id))
        }
      }
    }

    receipt = receipts.get(stop)
    wholes.retain(whole => {
      stop == whole.change.author or (receipt is some(newest) and newest.lists_whole(whole))
    })
  }

  Set.of(wholes)
}

pub fn Needs.at(self, stop: SchoolId, id: PartId) -> Need {
  if stop == id.change.author { return :spare }
  receipt = @receipts.get(stop) else return :unheard
  if receipt.lists(id) { :spare } else { :lacked }
}

pub fn Needs.greatest(self, id: PartId) -> Need {
  claim result.rank == rank_of(@receipts, @stops, id)

  if @delivered.has(id.whole()) { return :spare }
  var greatest = Need.spare
  for stop in @stops {
    match @at(stop, id) {
      :lacked => return :lacked
      :unheard => greatest = :unheard
      :spare => {}
    }
  }

  greatest
}

// Those of `stops` that lack the part, or may.
pub fn Needs.stops_in_need(self, stops: [SchoolId], id: PartId) -> List<SchoolId> {
  stops.filter(stop => @at(stop, id) != :spare)
}
