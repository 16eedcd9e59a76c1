// Compares the search for an unknown radix with a model that tries every radix. It tries every
// constant too on the smallest circle, and those near the author's on the others.
import ./constants { Rule }
import ./fit { Fit }
import ./scribes { Copy, Sample, Tradition, fine, parts }
import ./search
import ./shapes_model { least_cost }

// `totals` has the rows' totals, with the first brought below a circle.
data Trial { pair: Sample, totals: List<Int>, cost: Int }

fn from_first(totals: [Int], circle: Int) -> List<Int> {
  totals.map(each => each - totals[0].floor_div(circle) * circle)
}

fn trials(made: Tradition, copies: [Copy], rule: Rule, wholes: [Int]) -> List<Trial> {
  circle = made.shape.circle
  step = made.step_shown(copies)
  steps = copies.map(each => each.lines.map(line => (line.argument - made.first_argument()) / step))
  rows = Set.of(steps.flat_map(each => each)).keys().sorted()
  var tried = List<Trial>()
  for sample in scribes.sample_pairs(rows, rule) {
    for whole in wholes {
      for lift in 0..circle {
        pair = Sample {
          radix: sample.radix + lift * fine,
          constant: sample.constant + whole * fine,
        }

        var cost = 0
        for at, each in copies {
          values = steps[at].map(row => scribes.total(pair.radix, pair.constant, rule, row, fine))
          cost += least_cost(each.lines, values, circle)
        }

        totals = rows.map(row => scribes.total(pair.radix, pair.constant, rule, row, fine))
        tried.push(Trial { pair, totals: from_first(totals, circle), cost })
      }
    }
  }

  tried
}

// Counts the sets of tables that have the same findings, and are linked by changes of one unit in
// one row. Each table comes with the position of its fit.
fn count_connected(tables: Map<List<Int>, Size>, fits: [Fit], circle: Int) -> Int {
  var seen = Set<List<Int>>(), count = 0
  for first, holder in tables {
    if seen.has(first) { continue }
    count += 1
    var pending: List<List<Int>> = [first]
    while pending.pop() is some(totals) {
      other = tables.get(totals) else continue
      if seen.has(totals) or fits[other].findings != fits[holder].findings { continue }
      expect other == holder
      seen.add(totals)
      for at in 0..totals.size {
        for change in [-1, 1] {
          var next = copy totals
          next[at] += change
          pending.push(from_first(next, circle))
        }
      }
    }
  }

  count
}

test "the search finds the least cost and just its pairs, in connected ranges" (
  drawn: Tradition,
  rule: Rule,
) {
  set_time_limit(240s)
  made = Tradition { ..drawn, is_sought: true }
  var copies = made.copies()

  // The last row would make for four times as many tables.
  for edit each in copies {
    each.lines.retain(line => line.argument < made.first_argument() + 12 * made.step)
  }

  legible = copies.flat_map(each => each.lines).filter(line => line.counts_as_legible)
  lined_up = made.lined_up(copies)
  expect (lined_up is none) == (Set.of(legible.map(line => line.argument)).size < 3)
  found = search.outcomes(lined_up else return)

  circle = made.shape.circle
  is_complete = made.shape is :hours
  authors = Int(made.constant) * made.step_shown(copies) / made.step / parts
  wholes = List.filled_by(if is_complete { circle } else { 2 }, at => (authors + at) % circle)
  tried = trials(made, copies, rule, wholes)
  least = tried.map(each => each.cost).min() else panic("there are pairs")
  outcome = found.first_where(each => each.rule == rule) else {
    expect found.is_empty() and least > legible.size
    return
  }

  expect outcome.cost <= legible.size
  expect if is_complete { outcome.cost == least } else { outcome.cost <= least }
  var tables = Map<List<Int>, Size>()
  for trial in tried {
    holders = outcome.fits.count(each => scribes.is_in(trial.pair, each))
    expect holders == if trial.cost == outcome.cost { 1 } else { 0 }
    if outcome.fits.find_where(each => scribes.is_in(trial.pair, each)) is some(holder) {
      tables[trial.totals] = holder
    }
  }

  if is_complete {
    expect count_connected(tables, outcome.fits, circle) == outcome.fits.size
  }
}
