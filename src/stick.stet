// A memory stick, which carries receipts and changes.
import ./lessons { Change }
import ./power { Power }
import ./receipts { Receipt }

pub type Stick {
  pub readonly capacity: Size,
  pub readonly receipts: List<Receipt> = [],
  pub readonly changes: List<Frozen<Change>> = [],
}
  // A stick's contents never exceed its capacity.
  claim @receipts.sum(receipt => receipt.size) + @changes.sum(change => change.size) <= @capacity

  // No room is spent on a second copy of anything.
  claim @receipts.all_distinct(receipt => receipt.school)
  claim @changes.all_distinct(change => change.id)

pub fn Stick.blank(capacity: Size) -> Stick { Stick { capacity } }

pub spec fn Stick.carries(self, change: Frozen<Change>) -> Bool {
  any aboard in @changes { identical(aboard, change) }
}

pub spec fn Stick.carries_receipt(self, receipt: Receipt) -> Bool {
  any aboard in @receipts { identical(aboard, receipt) }
}

pub fn Stick.used(self) -> Size {
  @receipts.sum(receipt => receipt.size) + @changes.sum(change => change.size)
}

// Replaces the contents, or leaves a part of the new ones if the power fails. The first write
// erases all that isn't staying, so there's room for each write after it. What's staying takes no
// write.
pub fn Stick.rewrite(edit self, receipts: [Receipt], changes: [Frozen<Change>], edit power: Power) {
  proved require receipts.sum(receipt => receipt.size) + changes.sum(change => change.size)
    <= @capacity
  proved require receipts.all_distinct(receipt => receipt.school)
  proved require changes.all_distinct(change => change.id)
  claim @capacity == old @capacity
  claim if old power is :steady { power is :steady }
  claim if power is not :out {
    identical(@receipts[..], receipts) and identical(@changes[..], changes)
  }

  claim every receipt in @receipts {
    (old self).carries_receipt(receipt) or any wanted in receipts { identical(wanted, receipt) }
  }

  claim every change in @changes {
    (old self).carries(change) or any wanted in changes { identical(wanted, change) }
  }

  // Wherever the power fails, nothing that was aboard and is staying is lost.
  claim every receipt in receipts {
    if (old self).carries_receipt(receipt) { @carries_receipt(receipt) }
  }

  claim every change in changes {
    if (old self).carries(change) { @carries(change) }
  }

  if not power.spend() { return }
  aboard = Set.of(@changes.map(change => change.id))
  var written_receipts = List<Receipt>(), written_changes = List<Frozen<Change>>()
  for at, receipt in receipts {
    invariant written_receipts.sum(each => each.size) <= receipts[..at].sum(each => each.size)

    // What's written is a selection of the receipts so far, so it has no repeats.
    invariant written_receipts.all_distinct(each => each.school)
    invariant every written in written_receipts {
      any each in receipts[..at] { identical(each, written) }
    }

    is_aboard = @receipts.any(each => receipt.repeats(each))
    if is_aboard or power.spend() { written_receipts.push(receipt) }
  }

  for at, change in changes {
    invariant written_changes.sum(each => each.size) <= changes[..at].sum(each => each.size)

    // The same goes for the changes.
    invariant written_changes.all_distinct(each => each.id)
    invariant every written in written_changes {
      any each in changes[..at] { identical(each, written) }
    }

    if aboard.has(change.id) or power.spend() { written_changes.push(change) }
  }

  self = Stick { capacity: @capacity, receipts: written_receipts, changes: written_changes }
}
