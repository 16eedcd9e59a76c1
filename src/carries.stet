// Tells slips from mistakes that are carried into later rows, for one copy and a known constant.
import ./constants { Constant, Range }
import ./method { Method }
import ./numeral { Units }
import ./synopsis { Observation }

// A carried mistake costs more than one slip and less than two, so it takes two entries to show it.
pub const slip_cost = 3
pub const carry_cost = 4

pub data Explanation {
  carried: List<Units>,  // For each entry, how far earlier mistakes have put it out.
  cost: Int,
}

// The best explanation so far among those that end with this amount being carried. `saving` is how
// much less it costs than a slip in every entry, so it only changes at an entry that fits.
data Run { carried: Units, start: Size, saving: Int, rank: Size }

// On a tie, the amount that was seen first wins.
fn Run.beats(self, other: Run) -> Bool {
  @saving > other.saving or (@saving == other.saving and @rank < other.rank)
}

pub fn explain(observations: [Observation], method: Method, constant: Constant) -> Explanation {
  best = best_runs(observations, method, Range { low: constant, high: constant })
  var carried = List<Units>()
  while carried.size < observations.size {
    end = observations.size - carried.size
    carried.grow_by(end - best[end].start, best[end].carried)
  }

  Explanation { carried: carried.reversed(), cost: cost_of(best) }
}

// No constant in the range explains the copy for less. This tries every value that the range gives
// each row, so it's only for narrow ranges.
pub fn cost_at_least(observations: [Observation], method: Method, range: Range) -> Int {
  cost_of(best_runs(observations, method, range))
}

fn cost_of(best: [Run]) -> Int {
  entries = best.size - 1
  entries * slip_cost - best[entries].saving
}

// Item n is the last run in the best explanation of the first n entries. An entry counts as fitting
// if it does under any constant in the range.
fn best_runs(observations: [Observation], method: Method, range: Range) -> List<Run> {
  var runs = runs_to_try(observations, method, range)
  var best: List<Run> = [Run { carried: 0, start: 0, saving: 0, rank: 0 }]
  for at, observation in observations {
    var leader = best[at]
    restart = leader.saving - carry_cost
    for_each_fitting(edit runs, observation, method, range, (edit run) => {
      // On a tie the run starts later, so that it starts at the first entry that shows it.
      if restart >= run.saving { run = Run { ..run, start: at, saving: restart } }
      run.saving += slip_cost
      if run.beats(leader) { leader = run }
    })

    best.push(leader)
  }

  best
}

// There's a run for zero, and for each amount by which a legible entry is out.
fn runs_to_try(observations: [Observation], method: Method, range: Range) -> Map<Units, Run> {
  var runs = Map<Units, Run>()
  runs[0] = Run { carried: 0, start: 0, saving: 0, rank: 0 }
  for observation in observations {
    value = observation.value else continue
    for computed in method.each_value(range, observation.steps) {
      carried = method.distance(computed, value)
      if not runs.has(carried) {
        runs[carried] = Run { carried, start: 0, saving: -carry_cost, rank: runs.size }
      }
    }
  }

  runs
}

// A legible entry says what it would have to carry, so the other amounts needn't be tried.
fn for_each_fitting(
  edit runs: Map<Units, Run>,
  observation: Observation,
  method: Method,
  range: Range,
  visit: fn(edit Run),
) {
  values = method.each_value(range, observation.steps)
  if observation.value is some(value) {
    for computed in values { visit(edit runs[method.distance(computed, value)]) }
    return
  }

  reading = observation.entry.reading
  for carried, edit run in runs {
    if values.any(computed => reading.admits((computed + carried) % method.circle)) {
      visit(edit run)
    }
  }
}
