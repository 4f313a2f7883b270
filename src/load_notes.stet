// A school's notes on its own loads. They order what's needed equally, and share out the room
// between receipts and parts. They never stand for a delivery.
import ./lessons { SchoolId }
import ./logbook { Logbook, StickId }
import ./parts { PartId }
import ./passes { Pass, Passes }
import ./receipt_waits { ReceiptWaits }
import ./turns { Turns }

// A part that a load counts for, and one stop that needs it.
pub data Attempt { stop: SchoolId, id: PartId }

// What one load took, and which way.
pub data Sent {
  first_stop: SchoolId?,
  attempts: List<Attempt>,
  passes: List<Pass>,
  receipts: List<SchoolId>,
  keeps_receipt_waiting: Bool,
}

// A load that's due to be done over, and the stick's moves when it was made.
data ParkedLoad { sent: Sent, moves: Size }

pub type LoadNotes {
  pub readonly turns: Turns = Turns.new(),
  pub readonly passes: Passes = Passes.new(),
  pub readonly receipt_waits: ReceiptWaits = ReceiptWaits.new(),
  // These aren't counted yet. If they were, two parked sticks could each keep a part off the
  // other.
  parked: Map<StickId, ParkedLoad> = Map(),
}

pub fn LoadNotes.new() -> LoadNotes { LoadNotes {} }

// A first or newer receipt starts the stop's turns over, even those of a parked load.
pub fn LoadNotes.record_receipt(edit self, stop: SchoolId) {
  @turns.record_receipt(stop)
  for _, edit load in @parked { load.sent.attempts.retain(attempt => attempt.stop != stop) }
}

// Call this before each load. A parked load counts after all if the stick left with it or was lost.
pub fn LoadNotes.settle(edit self, logbook: Logbook) {
  claim if (old @parked).get(logbook.stick) is some(load) and load.moves == logbook.moves {
    identical(self, LoadNotes { ..old self, parked: @parked })
  }

  load = @parked.swap_remove(logbook.stick) else return
  if load.moves != logbook.moves { @count(load.sent) }
}

pub fn LoadNotes.record_load(edit self, sent: Sent, logbook: Logbook) {
  // A load that's due to be done over costs nothing its place, on this stick or any other.
  claim if logbook.departure is :parked {
    identical(self, LoadNotes { ..old self, parked: @parked })
  }

  if logbook.departure is :parked {
    @parked[logbook.stick] = ParkedLoad { sent, moves: logbook.moves }
  } else {
    @count(sent)
  }
}

fn LoadNotes.count(edit self, sent: Sent) {
  for Attempt { stop, id } in sent.attempts { @turns.record_load(stop, id) }
  for pass in sent.passes { @passes.record(pass) }
  @receipt_waits.record_load(sent.first_stop, sent.receipts, sent.keeps_receipt_waiting)
}
