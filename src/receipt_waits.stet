// Notes how long receipts have waited to go on a stick, which decides their order and whether they
// leave room for a part. It's counted apart for each load's first stop, silent or not, if it has
// one.
import ./lessons { SchoolId }

// Receipts leave room for a part on its first turn, so new parts could keep them off for ever.
// After this many loads in a row that keep the first in line waiting, they leave none.
const longest_wait = 9

pub type ReceiptWaits {
  load_count: Size = 0,
  // The last load that took each school's receipt to each first stop. A count of turns wouldn't do,
  // as a school's new receipt would be kept waiting for all the turns that its old ones had.
  last_loads: Map<(SchoolId?, SchoolId), Size> = Map(),
  // For each first stop, how many loads in a row have kept the first receipt in line waiting.
  waits: Map<SchoolId?, Size> = Map(),
}

pub fn ReceiptWaits.new() -> ReceiptWaits { ReceiptWaits {} }

pub fn ReceiptWaits.last_sent(self, first_stop: SchoolId?, signer: SchoolId) -> Size {
  @last_loads.get((first_stop, signer)) else 0
}

pub fn ReceiptWaits.have_waited_too_long(self, first_stop: SchoolId?) -> Bool {
  (@waits.get(first_stop) else 0) >= longest_wait
}

pub fn ReceiptWaits.record_load(
  edit self,
  first_stop: SchoolId?,
  signers: [SchoolId],
  keeps_receipt_waiting: Bool,
) {
  @load_count += 1
  for signer in signers { @last_loads[(first_stop, signer)] = @load_count }
  edit wait = @waits.get_or_insert(first_stop, 0)
  wait = if keeps_receipt_waiting { wait + 1 } else { 0 }
}
