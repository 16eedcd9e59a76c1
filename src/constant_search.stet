// Finds the constants that explain the copies with the fewest errors, if the radix is known. It
// goes by branch and bound: it starts from every constant below a full circle, and drops a range
// once it's sure to cost too much.
import ./breaks { Point }
import ./carries { slip_cost }
import ./constants { Radix, Range, Rule, Steps, per_unit }
import ./fit { Fit }
import ./method { Method }
import ./outcomes { Outcome, is_fit_of, max_cost }
import ./patches { Pair, Patch }
import ./synopsis { Synopsis }
import ./windows { Window }

// A rule is given up once it's this many slips behind the other. The wrong rule fits a long table
// about equally badly with very many constants, and the best of those is slow to find and no use.
const max_slips_behind = 10

// No constant in the range costs less than `cost`.
data Candidate { method: Method, radix: Radix, range: Range, cost: Int }

fn is_cheaper(a: Candidate, b: Candidate) -> Bool { a.cost < b.cost }

// Returns an outcome for each rule that fits, the cheaper first.
pub fn outcomes(copies: Synopsis, radices: [Radix]) -> List<Outcome> {
  proved require copies.radices is :known(known) and known == radices
  claim if succeeds {
    every outcome in result {
      every each in outcome.fits { is_fit_of(each, outcome.rule, copies) }
    }
  }

  candidates = cheapest_candidates(copies, radices)
  var found = List<Outcome>()
  for rule in Rule.all {
    under_rule = candidates.filter(each => each.method.rule == rule)
    if under_rule.first() is some(first) {
      found.push(Outcome { rule, cost: first.cost, fits: joined_fits(under_rule, copies) })
    }
  }

  found.sorted_by(outcome => outcome.cost)
}

spec fn Candidate.is_for(self, copies: Synopsis, radices: [Radix]) -> Bool {
  @method.circle == copies.circle and radices.has(@radix)
}

// Each range that's returned gives just one value to every row that can be read, and has its exact
// cost.
fn cheapest_candidates(copies: Synopsis, radices: [Radix]) -> List<Candidate> {
  claim every each in result { each.is_for(copies, radices) }

  // With no legible entry, nothing would narrow the search.
  if max_cost(copies) == 0 { return [] }

  // No other row tells two constants apart.
  readable = copies.steps_where(each => not each.entry.reading.is_lost())
  var limits = List.filled(Rule.all.size, max_cost(copies))
  var pending = Heap<Candidate>(), found = List<Candidate>()
  for rule in Rule.all {
    invariant every each in pending.items() { each.is_for(copies, radices) }

    for radix in radices {
      method = Method { rule, circle: copies.circle }
      pending.push(
        Candidate { method, radix, range: Range.below(copies.circle), cost: 0 },
        is_cheaper,
      )
    }
  }

  while pending.pop(is_cheaper) is some(Candidate { method, radix, range, cost: least_cost }) {
    invariant every each in pending.items() { each.is_for(copies, radices) }
    invariant every each in found { each.is_for(copies, radices) }

    if least_cost > limits[Int(method.rule)] { continue }
    if halves(range, method.rule, radix, readable) is some((lower, upper)) {
      for half in [lower, upper] {
        cost = cost_at_least(radix, half, method, copies, furthest: readable[readable.size - 1])
        pending.push(Candidate { method, radix, range: half, cost }, is_cheaper)
      }

      continue
    }

    pair = Pair { radix, constant: range.low }
    cost = copies.columns.sum(column => carries.explain(column.observations, method, pair).cost)
    found.push(Candidate { method, radix, range, cost })
    for rule in Rule.all {
      allowance = if rule == method.rule { 0 } else { max_slips_behind * slip_cost }
      limits[Int(rule)] = min(limits[Int(rule)], cost + allowance)
    }
  }

  found.filter(each => each.cost <= limits[Int(each.method.rule)])
}

// Returns none if every constant in the range gives those rows the same values.
fn halves(range: Range, rule: Rule, radix: Radix, rows: [Steps]) -> (Range, Range)? {
  for steps in reverse rows {
    if range.split(rule, radix, steps) is some(both) { return both }
  }

  none
}

// A range gets a closer look once it leaves the furthest readable row's total within about this
// many units. That look tries each of a row's values, so they have to be few. It only affects the
// speed.
const closer_look_spread = 4

// Breaks are quick to count in any range. But they miss half the errors in a copy that's wrong
// throughout, and some of those in damaged entries, so a narrow range gets a closer look.
fn cost_at_least(
  radix: Radix,
  range: Range,
  method: Method,
  copies: Synopsis,
  furthest: Steps,
) -> Int {
  is_narrow = (range.high - range.low) * furthest <= closer_look_spread * per_unit
  start = Point {
    steps: 0,
    total: Window { period: method.circle * per_unit, least: radix + method.rule.bias, spread: 0 },
  }

  copies.columns.sum(column => {
    for_breaks = breaks.count(column.observations, range, start) * slip_cost
    if not is_narrow { return for_breaks }
    max(for_breaks, carries.cost_at_least(column.observations, method, [
      Patch.with_radix(radix, range),
    ]))
  })
}

fn joined_fits(candidates: [Candidate], copies: Synopsis) -> List<Fit> {
  claim every each in result {
    fit.are_all_of(each.findings, copies) and any candidate in candidates {
      candidate.method == each.method and each.pairs.has_only(candidate.radix)
    }
  }

  var fits = List<Fit>()
  for candidate in candidates.sorted_by(each => (each.radix, each.range.low)) {
    next = Fit.around(candidate.radix, candidate.range.low, candidate.method, copies)
    if fits.is_empty() or not fits[fits.size - 1].absorb(next) { fits.push(next) }
  }

  fits.sort_by(each => each.pairs.constants().low - each.pairs.constants().high)
  fits
}
