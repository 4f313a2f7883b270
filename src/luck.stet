// Adds random mishaps to a plan. A seed always gives the same ones.
import random
import ./plan { Cut, Mishap, MishapKind, Plan }

pub type Percent = Int where 0 <= it <= 100

const longest_delay = 7
const most_writes_before_a_cut = 12

// Each planned stop has `chance` of bringing a mishap on its day. The four kinds are equally
// likely.
pub fn add_mishaps(edit plan: Plan, chance: Percent, seed: Int) {
  var rng = random.new(seed), cuts = List<Cut>()
  for edit stick in plan.sticks {
    var mishaps = List<Mishap>()
    for trip in stick.trips {
      for at, school in trip.stops {
        if rng.below(100) >= chance { continue }
        day = trip.day + at
        match rng.below(4) {
          0 => mishaps.push(Mishap { day, kind: :lost })
          1 => mishaps.push(Mishap { day, kind: :delayed(1 + rng.below(longest_delay)) })
          2 => mishaps.push(Mishap { day, kind: :read_twice })
          else => cuts.push(Cut { day, school, writes: rng.below(most_writes_before_a_cut + 1) })
        }
      }
    }

    stick.mishaps.append(mishaps)
  }

  plan.cuts.append(cuts)
}
