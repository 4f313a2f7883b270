// A memory stick, which carries receipts and parts.
import ./parts { Part }
import ./power { Power }
import ./receipts { Receipt }

pub type Stick {
  pub readonly capacity: Size,
  pub readonly receipts: List<Receipt> = [],
  pub readonly parts: List<Part> = [],
}
  // A stick's contents never exceed its capacity.
  claim @receipts.sum(receipt => receipt.size) + @parts.sum(part => part.size) <= @capacity

  // No room is spent on a second copy of anything.
  claim @receipts.all_distinct(receipt => receipt.school)
  claim @parts.all_distinct(part => part.id)

pub fn Stick.blank(capacity: Size) -> Stick { Stick { capacity } }

pub spec fn Stick.carries(self, part: Part) -> Bool {
  any aboard in @parts { identical(aboard, part) }
}

pub spec fn Stick.carries_receipt(self, receipt: Receipt) -> Bool {
  any aboard in @receipts { identical(aboard, receipt) }
}

pub fn Stick.used(self) -> Size {
  @receipts.sum(receipt => receipt.size) + @parts.sum(part => part.size)
}

// Replaces the contents, or leaves some of the new ones if the power fails. The first write
// erases all that isn't staying, so there's room for each write after it. What's staying takes no
// write.
pub fn Stick.rewrite(edit self, receipts: [Receipt], parts: [Part], edit power: Power) {
  proved require receipts.sum(receipt => receipt.size) + parts.sum(part => part.size) <= @capacity
  proved require receipts.all_distinct(receipt => receipt.school)
  proved require parts.all_distinct(part => part.id)
  claim @capacity == old @capacity
  claim if old power is :steady { power is :steady }
  claim if power is not :out {
    identical(@receipts[..], receipts) and identical(@parts[..], parts)
  }

  claim every receipt in @receipts {
    (old self).carries_receipt(receipt) or any wanted in receipts { identical(wanted, receipt) }
  }

  claim every part in @parts {
    (old self).carries(part) or any wanted in parts { identical(wanted, part) }
  }

  // Wherever the power fails, nothing that was aboard and is staying is lost.
  claim every receipt in receipts {
    if (old self).carries_receipt(receipt) { @carries_receipt(receipt) }
  }

  claim every part in parts {
    if (old self).carries(part) { @carries(part) }
  }

  if not power.spend() { return }
  aboard = Set.of(@parts.map(part => part.id))
  var written_receipts = List<Receipt>(), written_parts = List<Part>()
  for at, receipt in receipts {
    invariant written_receipts.sum(each => each.size) <= receipts[..at].sum(each => each.size)

    // What's written is a selection of the receipts so far, so it has no repeats.
    invariant written_receipts.all_distinct(each => each.school)
    invariant every written in written_receipts {
      any each in receipts[..at] { identical(each, written) }
    }

    is_aboard = @receipts.any(each => receipt.repeats(each))
    if is_aboard or power.spend() { written_receipts.push(receipt) }
  }

  for at, part in parts {
    invariant written_parts.sum(each => each.size) <= parts[..at].sum(each => each.size)

    // The same goes for the parts.
    invariant written_parts.all_distinct(each => each.id)
    invariant every written in written_parts {
      any each in parts[..at] { identical(each, written) }
    }

    if aboard.has(part.id) or power.spend() { written_parts.push(part) }
  }

  self = Stick { capacity: @capacity, receipts: written_receipts, parts: written_parts }
}
