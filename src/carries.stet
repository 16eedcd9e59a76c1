// Tells slips from mistakes that are carried into later rows, for one copy and a known constant.
import ./constants { Constant }
import ./method { Method }
import ./numeral { Units }
import ./synopsis { Observation }

// A carried mistake costs more than one slip and less than two, so it takes two entries to show it.
pub const slip_cost = 3
pub const carry_cost = 4

pub data Explanation {
  carried: List<Units>,  // For each entry, how far earlier mistakes have put it out.
  cost: Int,
}

// The cheapest explanation so far among those that end with this amount being carried.
data Run { carried: Units, start: Size, cost: Int }

pub fn explain(observations: [Observation], method: Method, constant: Constant) -> Explanation {
  var runs = amounts_seen(observations, method, constant)
    .map(carried => Run { carried, start: 0, cost: if carried == 0 { 0 } else { carry_cost } })

  // cheapest[n] is the last run in the best explanation of the first n entries.
  var cheapest: List<Run> = [Run { carried: 0, start: 0, cost: 0 }]
  for at, observation in observations {
    restart_cost = cheapest[at].cost + carry_cost
    computed = method.value(constant, observation.steps)
    for edit run in runs {
      // On a tie the run starts later, so that it starts at the first entry that shows it.
      if restart_cost <= run.cost { run = Run { ..run, start: at, cost: restart_cost } }
      if not fits(observation, (computed + run.carried) % method.circle) { run.cost += slip_cost }
    }

    cheapest.push(runs.min_by(run => run.cost) else panic("there's always a run that carries 0"))
  }

  var carried = List<Units>()
  while carried.size < observations.size {
    end = observations.size - carried.size
    carried.grow_by(end - cheapest[end].start, cheapest[end].carried)
  }

  Explanation { carried: carried.reversed(), cost: cheapest[observations.size].cost }
}

// Zero, and each amount by which a legible entry is out.
fn amounts_seen(observations: [Observation], method: Method, constant: Constant) -> List<Units> {
  var amounts: List<Units> = [0]
  for observation in observations {
    if observation.value is some(value) {
      amounts.push_unique(method.distance(method.value(constant, observation.steps), value))
    }
  }

  amounts
}

// Most entries are legible, and comparing their values is much quicker than going place by place.
fn fits(observation: Observation, expected: Units) -> Bool {
  claim result == observation.entry.reading.admits(expected)

  if observation.value is some(value) { return value == expected }
  observation.entry.reading.admits(expected)
}
