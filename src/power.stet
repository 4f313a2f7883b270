// A computer's electricity. Each write to a disk or a stick is either whole or absent, as with
// checksummed files, and the power may fail between any two.
pub type Power = steady | failing(writes_left: Size) | out

// Returns whether there's power for one more write.
pub fn Power.spend(edit self) -> Bool {
  match self {
    :steady => true
    :failing(left) if left > 0 => {
      self = :failing(left - 1)
      true
    }
    :failing(_) | :out => {
      self = :out
      false
    }
  }
}

test "failing power lasts for its writes, and then stays out" {
  var power = Power.failing(2)
  expect power.spend() and power.spend() and power is not :out
  expect not power.spend() and not power.spend() and power is :out
}
