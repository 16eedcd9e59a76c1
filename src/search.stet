// Finds the constants that explain the copies with the fewest errors, by branch and bound. It
// starts from every constant below a full circle, and drops a range once it's sure to cost too
// much.
import ./carries { slip_cost }
import ./constants { Constant, Radix, Range, Rule, Steps, per_unit }
import ./fit { Fit }
import ./method { Method }
import ./patches { Pair, Patch }
import ./radix_search
import ./synopsis { Observation, Synopsis }
import ./windows { Window }

// A rule is given up once it's this many slips behind the other. The wrong rule fits a long table
// about equally badly with very many constants, and the best of those is slow to find and no use.
pub const max_slips_behind = 10

// The best that one rule can do.
pub data Outcome {
  rule: Rule,
  cost: Int,
  fits: List<Fit>,  // Every fit with that cost, the one with the widest range first.
}

// No constant in the range costs less than `cost`.
data Candidate { method: Method, radix: Radix, range: Range, cost: Int }

fn is_cheaper(a: Candidate, b: Candidate) -> Bool { a.cost < b.cost }

// Returns an outcome for each rule that fits, the cheaper first.
pub fn outcomes(copies: Synopsis) -> List<Outcome> {
  // Each fit is under its own rule, uses the table's circle and one of its radices, and has a
  // verdict on every entry.
  claim if succeeds {
    every outcome in result {
      every each in outcome.fits { is_fit_of(each, outcome.rule, copies) }
    }
  }

  if copies.is_radix_sought { return radix_search.outcomes(copies) }

  candidates = cheapest_candidates(copies)
  var found = List<Outcome>()
  for rule in Rule.all {
    under_rule = candidates.filter(each => each.method.rule == rule)
    if under_rule.first() is some(first) {
      found.push(Outcome { rule, cost: first.cost, fits: joined_fits(under_rule, copies) })
    }
  }

  found.sorted_by(outcome => outcome.cost)
}

pub spec fn is_fit_of(fitted: Fit, rule: Rule, copies: Synopsis) -> Bool {
  fitted.method == Method { rule, circle: copies.circle }
    and (copies.is_radix_sought or any radix in copies.radices { fitted.pairs.has_only(radix) })
    and fit.are_all_of(fitted.findings, copies)
}

spec fn Candidate.is_for(self, copies: Synopsis) -> Bool {
  @method.circle == copies.circle and copies.radices.has(@radix)
}

// If it takes more than a slip in every third legible entry, there's no pattern to speak of.
// An entry at the epoch only counts if the radix is sought.
pub fn max_cost(copies: Synopsis) -> Int {
  legible = copies.columns.sum(column => {
    column.observations.count(each => {
      (each.steps > 0 or copies.is_radix_sought) and each.counts_as_legible(copies.circle)
    })
  })

  legible * slip_cost / 3
}

// Each range that's returned gives just one value to every row that can be read, and has its exact
// cost.
fn cheapest_candidates(copies: Synopsis) -> List<Candidate> {
  claim every each in result { each.is_for(copies) }

  // With no legible entry, nothing would narrow the search.
  if max_cost(copies) == 0 { return [] }

  // No other row tells two constants apart.
  readable = steps_where(copies, each => not each.entry.reading.is_lost())
  var limits = List.filled(Rule.all.size, max_cost(copies))
  var pending = Heap<Candidate>(), found = List<Candidate>()
  for rule in Rule.all {
    invariant every each in pending.items() { each.is_for(copies) }

    for radix in copies.radices {
      method = Method { rule, circle: copies.circle }
      pending.push(
        Candidate { method, radix, range: Range.below(copies.circle), cost: 0 },
        is_cheaper,
      )
    }
  }

  while pending.pop(is_cheaper) is some(Candidate { method, radix, range, cost: least_cost }) {
    invariant every each in pending.items() { each.is_for(copies) }
    invariant every each in found { each.is_for(copies) }

    if least_cost > limits[Int(method.rule)] { continue }
    if halves(range, method.rule, radix, readable) is some((lower, upper)) {
      for half in [lower, upper] {
        cost = cost_at_least(radix, half, method, copies, furthest: readable[readable.size - 1])
        pending.push(Candidate { method, radix, range: half, cost }, is_cheaper)
      }

      continue
    }

    pair = Pair { radix, constant: range.low }
    cost = copies.columns.sum(column => carries.explain(column.observations, method, pair).cost)
    found.push(Candidate { method, radix, range, cost })
    for rule in Rule.all {
      allowance = if rule == method.rule { 0 } else { max_slips_behind * slip_cost }
      limits[Int(rule)] = min(limits[Int(rule)], cost + allowance)
    }
  }

  found.filter(each => each.cost <= limits[Int(each.method.rule)])
}

// The rows at which some copy has such an entry, in order.
pub fn steps_where(copies: Synopsis, is_wanted: fn(Observation) -> Bool) -> List<Steps> {
  var steps = copies.columns.flat_map(column => {
    column.observations.filter(each => is_wanted(each)).map(each => each.steps)
  })

  steps.sort()
  steps.dedup()
  steps
}

// Returns none if every constant in the range gives those rows the same values.
fn halves(range: Range, rule: Rule, radix: Radix, rows: [Steps]) -> (Range, Range)? {
  for steps in reverse rows {
    if range.split(rule, radix, steps) is some(both) { return both }
  }

  none
}

// A range is narrow once it leaves the furthest readable row's total within about this many units.
const narrow_spread = 4

// Breaks are quick to count in any range. But they miss half the errors in a copy that's wrong
// throughout, and some of those in damaged entries, so a narrow range gets a closer look.
fn cost_at_least(
  radix: Radix,
  range: Range,
  method: Method,
  copies: Synopsis,
  furthest: Steps,
) -> Int {
  is_narrow = (range.high - range.low) * furthest <= narrow_spread * per_unit
  start = Point {
    steps: 0,
    total: Window { period: method.circle * per_unit, least: radix + method.rule.bias, spread: 0 },
  }

  copies.columns.sum(column => {
    for_breaks = breaks_in(column.observations, range, start) * slip_cost
    if not is_narrow { return for_breaks }
    max(for_breaks, carries.cost_at_least(column.observations, method, [
      Patch.with_radix(radix, range),
    ]))
  })
}

// Where a copy's running total may be at one row, with the hidden places that the entry leaves out.
pub data Point { steps: Steps, total: Window }

// Counts the places where an entry can't follow those since the last break. Each needs an error,
// though one slip accounts for the breaks on both sides of it.
pub fn breaks_in(observations: [Observation], range: Range, start: Point? = none) -> Int {
  var breaks = 0, previous = start
  for observation in observations {
    window = observation.window else continue
    point = Point { steps: observation.steps, total: window.in_parts(per_unit) }
    previous = if previous is some(earlier) { following(earlier, point, range) } else { point }
    if previous is none { breaks += 1 }
  }

  breaks
}

// Narrows the later point to what can be reached from the earlier.
fn following(earlier: Point, later: Point, range: Range) -> Point? {
  require earlier.steps <= later.steps

  // It never sees a break between entries that some constant in the range reproduces, whatever
  // they carry.
  claim every constant: Constant {
    every total: i128 {
      every next: i128 {
        if range.has(constant)
            and next == total + constant * (later.steps - earlier.steps)
            and earlier.total.has(total)
            and later.total.has(next) {
          result is some(point) and point.steps == later.steps and point.total.has(next)
        }
      }
    }
  }

  gap = later.steps - earlier.steps
  reached = earlier.total.plus(range.low * gap, range.high * gap)
  Point { steps: later.steps, total: try reached.meet(later.total) }
}

fn joined_fits(candidates: [Candidate], copies: Synopsis) -> List<Fit> {
  claim every each in result {
    fit.are_all_of(each.findings, copies) and any candidate in candidates {
      candidate.method == each.method and each.pairs.has_only(candidate.radix)
    }
  }

  var fits = List<Fit>()
  for candidate in candidates.sorted_by(each => (each.radix, each.range.low)) {
    next = Fit.around(candidate.radix, candidate.range.low, candidate.method, copies)
    if fits.is_empty() or not fits[fits.size - 1].absorb(next) { fits.push(next) }
  }

  fits.sort_by(each => each.pairs.constants().low - each.pairs.constants().high)
  fits
}
