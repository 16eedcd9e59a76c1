// Bounds what a copy costs under every radix at once. A lift is a whole number of units that's
// added to the radix, and so to every row. The bound only goes by the entries that count as
// legible, and lets them carry any amount, so a lift can only change what it costs to start.
import ./carries { carry_cost, slip_cost }
import ./method { Method }
import ./numeral { Units }
import ./patches { Patch }
import ./synopsis { Observation }

pub data Costs {
  by_lift: Map<Units, Int>,  // For each lift that may make one of those entries right.
  otherwise: Int,
}

pub fn Costs.least(self) -> Int { @by_lift.values().min() else @otherwise }

// What several copies cost together.
pub fn total(all: [Costs]) -> Costs {
  otherwise = all.sum(each => each.otherwise)
  var by_lift = Map<Units, Int>()
  for each in all {
    for lift, cost in each.by_lift {
      by_lift.get_or_insert(lift, otherwise) -= each.otherwise - cost
    }
  }

  Costs { by_lift, otherwise }
}

// No pair explains the entries for less. This tries every value that the pairs give each row, so
// it's only for small patches.
pub fn costs(legible: [Observation], method: Method, pairs: [Patch]) -> Costs {
  // How much less than a slip in each of them the entries below cost, by the lift that they start
  // at.
  var savings = Map<Units, Int>(), best = 0
  for observation in reverse legible {
    after_mistake = max(best - carry_cost, 0)
    for lift in fitting(observation, method, pairs) {
      edit saving = savings.get_or_insert(lift, 0)
      saving = max(saving, after_mistake) + slip_cost
      best = max(best, saving)
    }
  }

  all_slips = legible.size * slip_cost
  otherwise = all_slips - max(best - carry_cost, 0)
  var by_lift = Map<Units, Int>()
  for lift, saving in savings { by_lift[lift] = min(all_slips - saving, otherwise) }
  Costs { by_lift, otherwise }
}

// The lifts that may bring the row into the entry's window, each of them once.
fn fitting(observation: Observation, method: Method, pairs: [Patch]) -> List<Units> {
  window = observation.window else panic("an entry that counts as legible has a window")
  totals = method.totals(pairs, observation.steps)
  lifts = window.plus(-totals.most, -totals.least)
  count = min(lifts.spread + 1, method.circle)
  List.filled_by(Int(count), more => (lifts.least + more).floor_mod(method.circle))
}
