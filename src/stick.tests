import ./lessons { ChangeId, Collection }
import ./parts { split }
import ./receipts { issue }

fn change(number: Size, size: Size) -> Part {
  split(Frozen.of(Collection.new().draft(ChangeId { author: 0, number }, "maps", size)), none)[0]
}

// Swaps change 1 for a receipt and change 3 on a full stick. Returns the numbers and bytes left on
// it.
fn swap_with(take power: Power) -> (List<Size>, Size) {
  var stick = Stick.blank(100), mains = Power.steady
  stick.rewrite([], [change(1, 60), change(2, 40)], edit mains)
  stick.rewrite([issue(0, [])], [change(3, 52), change(2, 40)], edit power)
  (stick.parts.map(each => each.change.id.number), stick.used())
}

test "a power cut at any write leaves whole items that fit, and spares what was staying" {
  expect swap_with(:failing(0)) == ([1, 2], 100)
  expect swap_with(:failing(1)) == ([2], 40)
  expect swap_with(:failing(2)) == ([2], 48)
  expect swap_with(:failing(3)) == ([3, 2], 100)
  expect swap_with(:steady) == ([3, 2], 100)
}

test "a receipt that's aboard takes no write, unless it has changed" {
  writes = each(1..=3)
  signers: List<List<Size>> = [[0], [1, 0], [1, 0, 2]]
  var stick = Stick.blank(100), mains = Power.steady, power = Power.failing(writes)
  stick.rewrite([issue(0, []), issue(1, [])], [], edit mains)
  stick.rewrite([issue(1, [change(1, 60).id]), issue(0, []), issue(2, [])], [], edit power)
  expect stick.receipts.map(receipt => receipt.school) == signers[writes - 1]
  expect (power is :out) == (writes < 3)
}
