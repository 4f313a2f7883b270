// A school's notes on what it has sent. They only order things that are needed equally, and never
// stand for a delivery.
import ./lessons { ChangeId, SchoolId }
import ./logbook { Logbook, StickId }
import ./parts { PartId }

// A route can repeat so that a part's turn always falls on a load that doesn't get it there. So
// after this many loads for a stop that's known to lack it, its turns last for several loads: they
// end at the 16th, the 25th, the 36th and so on. They grow until one outlasts a round of any route,
// and each still ends, so that a silent school can't hold the room for good.
const short_turns = 9

// Receipts leave room for a part on its first turn, so new parts could keep them off for ever.
// After this many loads in a row that keep the first in line waiting, they're overdue.
const longest_receipt_wait = 9

// New urgent changes could keep a part off for ever. Once this many have, each on a different load,
// it's overdue. A single batch of exams, or one that keeps being lost, doesn't get that far, since
// the same change is noted each time.
const most_passes = 9

// Schools that disagree on which of two urgent changes is current can each send one that the other
// won't pass on, for ever. So a mark wears off for a stop that's known to lack the part, once it
// has been loaded for that stop this many times. That's the end of its third long turn.
const most_urgent_loads = 36

// On a one-way road no receipt ever says that a part has arrived. So a mark wears off sooner for a
// stop that there's no word from.
const most_unheard_loads = 9

// A part that was left behind though the next stop lacks it, and the urgent change in that line
// that was saved last.
pub data Pass { id: PartId, by: ChangeId }

// One part's turn on a stick, for one stop that needs it.
pub data Turn { stop: SchoolId, id: PartId }

// What one load took, and which way.
pub data Sent {
  next_stop: SchoolId?,
  turns: List<Turn>,
  passes: List<Pass>,
  receipts: List<SchoolId>,
  keeps_receipt_waiting: Bool,
}

// A load that's due to be done over, and the stick's moves when it was made.
data ParkedLoad { sent: Sent, moves: Size }

pub type Turns {
  counts: Map<SchoolId, Map<PartId, Size>> = Map(),  // For each stop, since its newest receipt.
  // For each stop that has sent a receipt, all the loads since its first.
  tries: Map<SchoolId, Map<PartId, Size>> = Map(),
  passed_by: Map<PartId, Set<ChangeId>> = Map(),
  load_count: Size = 0,
  // The last load that took each school's receipt to each next stop. A count of turns wouldn't do,
  // as a school's new receipt would be kept waiting for all the turns that its old ones had.
  receipt_last_sent: Map<(SchoolId?, SchoolId), Size> = Map(),
  // For each next stop, how many loads in a row have kept the first receipt in line waiting.
  receipt_waits: Map<SchoolId?, Size> = Map(),
  // These aren't counted yet. If they were, two parked sticks could each keep a part off the
  // other.
  parked: Map<StickId, ParkedLoad> = Map(),
}

pub fn Turns.new() -> Turns { Turns {} }

pub fn Turns.count(self, stop: SchoolId, id: PartId) -> Size {
  counts = @counts.get(stop) else return 0
  counts.get(id) else 0
}

// How many long turns the part has had for `stop`, whatever receipts have come since. It's none
// while its turns are still short.
pub fn Turns.long_turns(self, stop: SchoolId, id: PartId) -> Size? {
  for_stop = try @tries.get(stop)
  tries = try for_stop.get(id)
  if tries < short_turns { none } else { tries.isqrt() - short_turns.isqrt() }
}

pub fn Turns.is_mark_worn(self, stop: SchoolId, id: PartId) -> Bool {
  // Until the stop's first receipt, every load for it is a turn, and nothing starts those over.
  tries = @tries.get(stop) else return @count(stop, id) >= most_unheard_loads
  (tries.get(id) else 0) >= most_urgent_loads
}

pub fn Turns.is_overdue(self, id: PartId) -> Bool {
  @passed_by.get(id) is some(changes) and changes.size >= most_passes
}

pub fn Turns.last_sent(self, next_stop: SchoolId?, signer: SchoolId) -> Size {
  @receipt_last_sent.get((next_stop, signer)) else 0
}

pub fn Turns.are_receipts_overdue(self, next_stop: SchoolId?) -> Bool {
  (@receipt_waits.get(next_stop) else 0) >= longest_receipt_wait
}

// A newer receipt has come from `stop`, so the turns so far didn't deliver what it still lacks.
pub fn Turns.start_over(edit self, stop: SchoolId) {
  claim every other: SchoolId, id: PartId {
    @count(other, id) == if other == stop { 0 } else { (old self).count(other, id) }
  }

  _ = @counts.swap_remove(stop)
  if not @tries.has(stop) { @tries[stop] = Map() }
  for _, edit load in @parked { load.sent.turns.retain(turn => turn.stop != stop) }
}

// Call this before each load. A parked load counts after all if the stick left with it or was lost.
pub fn Turns.settle(edit self, logbook: Logbook) {
  claim if (old @parked).get(logbook.stick) is some(load) and load.moves == logbook.moves {
    identical(self, Turns { ..old self, parked: @parked })
  }

  load = @parked.swap_remove(logbook.stick) else return
  if load.moves != logbook.moves { @add(load.sent) }
}

pub fn Turns.record(edit self, sent: Sent, logbook: Logbook) {
  // A load that's due to be done over costs nothing its place, on this stick or any other.
  claim if logbook.departure is :parked { identical(self, Turns { ..old self, parked: @parked }) }

  if logbook.departure is :parked {
    @parked[logbook.stick] = ParkedLoad { sent, moves: logbook.moves }
  } else {
    @add(sent)
  }
}

fn Turns.add(edit self, sent: Sent) {
  for turn in sent.turns {
    if edit @tries.get(turn.stop) is some(tries) {
      tries.get_or_insert(turn.id, 0) += 1
      if not ends_turn(tries[turn.id]) { continue }
    }

    @counts.get_or_insert(turn.stop, Map()).get_or_insert(turn.id, 0) += 1
  }

  for pass in sent.passes { @passed_by.get_or_insert(pass.id, Set()).add(pass.by) }

  @load_count += 1
  for signer in sent.receipts { @receipt_last_sent[(sent.next_stop, signer)] = @load_count }
  edit wait = @receipt_waits.get_or_insert(sent.next_stop, 0)
  wait = if sent.keeps_receipt_waiting { wait + 1 } else { 0 }
}

fn ends_turn(tries: Size) -> Bool { tries <= short_turns or tries.isqrt().pow(2) == tries }
