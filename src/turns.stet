// A school's notes on what it has sent. They only order things that are needed equally, and never
// stand for a delivery.
import ./lessons { ChangeId, SchoolId }

// One change's turn on a stick, for one stop that needs it.
pub data Turn { stop: SchoolId, id: ChangeId }

// What one load took, and which way.
pub data Sent { next_stop: SchoolId?, turns: List<Turn>, receipts: List<SchoolId> }

pub type Turns {
  counts: Map<SchoolId, Map<ChangeId, Size>> = Map(),  // For each stop, since its newest receipt.
  load_count: Size = 0,
  // The last load that took each school's receipt to each next stop. A count of turns wouldn't do,
  // as a school's new receipt would be kept waiting for all the turns that its old ones had.
  receipt_last_sent: Map<(SchoolId?, SchoolId), Size> = Map(),
}

pub fn Turns.new() -> Turns { Turns {} }

pub fn Turns.count(self, stop: SchoolId, id: ChangeId) -> Size {
  counts = @counts.get(stop) else return 0
  counts.get(id) else 0
}

pub fn Turns.last_sent(self, next_stop: SchoolId?, signer: SchoolId) -> Size {
  @receipt_last_sent.get((next_stop, signer)) else 0
}

// A newer receipt has come from `stop`, so the turns so far didn't deliver what it still lacks.
pub fn Turns.start_over(edit self, stop: SchoolId) {
  claim every other: SchoolId, id: ChangeId {
    @count(other, id) == if other == stop { 0 } else { (old self).count(other, id) }
  }

  _ = @counts.swap_remove(stop)
}

pub fn Turns.record(edit self, sent: Sent) {
  for turn in sent.turns {
    @counts.get_or_insert(turn.stop, Map()).get_or_insert(turn.id, 0) += 1
  }

  @load_count += 1
  for signer in sent.receipts { @receipt_last_sent[(sent.next_stop, signer)] = @load_count }
}
