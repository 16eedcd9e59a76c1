// Tells slips from mistakes that are carried into later rows, for one copy and a known radix and
// constant.
import ./constants { Range, Steps }
import ./method { Method }
import ./numeral { Units }
import ./patches { Pair, Patch }
import ./synopsis { Observation }
import ./windows { Index, Window }

// A carried mistake costs more than one slip and less than two, so it takes two entries to show it.
pub const slip_cost = 3
pub const carry_cost = 4

pub data Explanation {
  carried: List<Units>,  // For each entry, how far earlier mistakes have put it out.
  cost: Int,
}

// The best explanation so far among those that end with this amount being carried. `saving` is how
// much less it costs than a slip in every readable entry, so it only changes at one that fits.
data Run {
  carried: Units,
  rank: Size,
  remoteness: i128 = 0,  // How far the amount is from zero, if only damaged entries offer it.
  start: Size = 0,
  saving: Int,
  guesswork: i128 = 0,  // The remoteness of this run and of those before it.
}

// On a tie, the explanation that guesses least wins.
fn Run.merit(self) -> (Int, i128) { (@saving, -@guesswork) }

// If that's a tie too, the amount that was seen first wins.
fn Run.beats(self, other: Run) -> Bool { (@merit(), -@rank) > (other.merit(), -other.rank) }

// The same amount, as a new mistake that's made at this entry.
fn Run.after(self, previous: Run, start: Size) -> Run {
  Run {
    ..self,
    start,
    saving: previous.saving - carry_cost,
    guesswork: previous.guesswork + @remoteness,
  }
}

pub fn explain(observations: [Observation], method: Method, pair: Pair) -> Explanation {
  point = Patch.with_radix(pair.radix, Range { low: pair.constant, high: pair.constant })
  best = best_runs(observations, method, [point])
  var carried = List<Units>()
  while carried.size < observations.size {
    end = observations.size - carried.size
    carried.grow_by(end - best[end].start, best[end].carried)
  }

  Explanation { carried: carried.reversed(), cost: cost_of(best, observations) }
}

// Says for each entry whether the amount that it carries is a guess.
pub fn guesses(
  observations: [Observation],
  carried: [Units],
  method: Method,
  pair: Pair,
) -> List<Bool> {
  require carried.size == observations.size
  claim result.size == carried.size
  claim every at in 0..carried.size {
    result[at] == is_guess(at, observations, carried, method, pair)
  }

  var found = List<Bool>()
  while found.size < carried.size {
    // Each turn starts a new stretch, and the entries above it are already marked rightly.
    invariant if 0 < found.size < carried.size { carried[found.size - 1] != carried[found.size] }
    invariant every at in 0..found.size {
      found[at] == is_guess(at, observations, carried, method, pair)
    }

    start = found.size
    amount = carried[start]
    end = end_of_stretch(start, carried)
    is_shown = any row in start..end {
      observations[row].value == method.value(pair, observations[row].steps, amount)
    }

    prove every at in start..end {
      is_guess(at, observations, carried, method, pair) == (amount != 0 and not is_shown)
    }

    found.grow_by(end - start, amount != 0 and not is_shown)
  }

  found
}

fn end_of_stretch(start: Size, carried: [Units]) -> Size {
  require start < carried.size
  claim start < result <= carried.size and carried.get(result) != carried[start]
  claim every at in start..result { carried[at] == carried[start] }

  var end = start + 1
  while end < carried.size and carried[end] == carried[start] { end += 1 }
  end
}

// An amount is a guess unless a wholly legible entry shows it in the stretch that carries it.
spec fn is_guess(
  at: Int,
  observations: [Observation],
  carried: [Units],
  method: Method,
  pair: Pair,
) -> Bool {
  amount = carried.get(at) else return false
  amount != 0 and not any row, each in observations {
    each.value == method.gives(pair, each.steps, amount) and are_in_one_stretch(at, row, carried)
  }
}

spec fn are_in_one_stretch(at: Int, row: Int, carried: [Units]) -> Bool {
  every between in min(at, row)..max(at, row) + 1 { carried.get(between) == carried.get(at) }
}

// No pair explains the copy for less. This tries every value that the pairs give each row, so it's
// only for small patches.
pub fn cost_at_least(observations: [Observation], method: Method, pairs: [Patch]) -> Int {
  cost_of(best_runs(observations, method, pairs), observations)
}

// The rows where the pairs differ in a way that may change the explanation, or an entry's verdict.
pub fn unsettled_rows(observations: [Observation], method: Method, pairs: [Patch]) -> List<Steps> {
  amounts = runs_to_try(observations, method, pairs).keys()
  observations.filter(each => is_unsettled(each, amounts, method, pairs)).map(each => each.steps)
}

fn is_unsettled(
  observation: Observation,
  amounts: [Units],
  method: Method,
  pairs: [Patch],
) -> Bool {
  reading = observation.entry.reading
  if reading.is_lost() { return false }

  values = method.each_value(pairs, observation.steps)
  values[1..].any(value => {
    amount_offered(observation, value, method) != amount_offered(observation, values[0], method)
      or amounts.any(amount => {
        reading.admits((value + amount) % method.circle)
          != reading.admits((values[0] + amount) % method.circle)
      })
  })
}

fn cost_of(best: [Run], observations: [Observation]) -> Int {
  readable = observations.count(each => not each.entry.reading.is_lost())
  readable * slip_cost - best[observations.size].saving
}

// Item n is the last run in the best explanation of the first n entries. An entry counts as fitting
// if it does under any of the pairs.
fn best_runs(observations: [Observation], method: Method, pairs: [Patch]) -> List<Run> {
  var runs = runs_to_try(observations, method, pairs)
  var amounts = Index(runs.keys())
  var best: List<Run> = [runs[0]]
  for at, observation in observations {
    var leader = best[at]

    // A lost entry fits every run alike, so it can't change which one leads.
    if observation.entry.reading.is_lost() {
      best.push(leader)
      continue
    }

    for_each_fitting(edit amounts, observation, method, pairs, carried => {
      edit run = runs[carried]

      // On a tie the run starts later, so that it starts at the first entry that shows it.
      restarted = run.after(best[at], at)
      if restarted.merit() >= run.merit() { run = restarted }
      run.saving += slip_cost
      if run.beats(leader) { leader = run }
    })

    best.push(leader)
  }

  best
}

// There's a run for zero, and for each amount that an entry offers. The legible entries go first,
// so that an amount that any of them shows wins a tie.
fn runs_to_try(observations: [Observation], method: Method, pairs: [Patch]) -> Map<Units, Run> {
  var runs = Map<Units, Run>()
  runs[0] = Run { carried: 0, rank: 0, saving: 0 }
  for is_damaged in [false, true] {
    for observation in observations {
      if (observation.value is none) != is_damaged { continue }
      if is_damaged and observation.entry.reading.is_lost() { continue }
      for computed in method.each_value(pairs, observation.steps) {
        carried = amount_offered(observation, computed, method) else continue
        if runs.has(carried) { continue }
        remoteness = if is_damaged { remoteness_of(carried, method) } else { 0 }
        runs[carried] = Run {
          carried,
          rank: runs.size,
          remoteness,
          saving: -carry_cost,
          guesswork: remoteness,
        }
      }
    }
  }

  runs
}

// How far the entry is from the recomputed value, once whatever is lost of it is filled in from
// that value. There's no amount if that makes a number that's out of range.
pub fn amount_offered(observation: Observation, computed: Units, method: Method) -> Units? {
  if observation.value is some(value) { return method.distance(computed, value) }
  if observation.entry.reading.is_lost() { return none }
  filled = try observation.entry.reading.filled_from(computed)
  if filled < method.circle { method.distance(computed, filled) } else { none }
}

// Puts the amounts in the order +1, -1, +2, -2 and so on.
fn remoteness_of(amount: Units, method: Method) -> i128 {
  min(2 * amount - 1, 2 * (method.circle - amount))
}

// A legible entry says what it would have to carry, and a damaged one's window rules out most of
// the amounts. Every entry may offer a different one, so trying them all would be slow.
fn for_each_fitting(
  edit amounts: Index,
  observation: Observation,
  method: Method,
  pairs: [Patch],
  visit: fn(Units),
) {
  values = method.each_value(pairs, observation.steps)
  if observation.value is some(value) {
    for computed in values { visit(method.distance(computed, value)) }
    return
  }

  window: Window = observation.window else windows.everything
  reading = observation.entry.reading
  amounts.for_each_in(window.plus(-values[0] - (values.size - 1), -values[0]), carried => {
    if values.any(computed => reading.admits((computed + carried) % method.circle)) {
      visit(carried)
    }
  })
}
