// Compares the search with a model that tries every constant, on tables that have a radix, an
// epoch, a step, a fraction, missing rows and several notations.
import ./constants { Rule, per_unit }
import ./scribes { Line, Tradition, parts }
import ./search

// The least cost of one copy, if its rows should have these values.
pub fn least_cost(lines: [Line], values: [Int], circle: Int) -> Int {
  // An amount can be carried if an entry shows it, once its lost digits are filled in.
  var amounts: List<Int> = [0]
  for at, line in lines {
    value = line.filled[values[at] % circle] else continue
    amounts.push_unique((value - values[at]).floor_mod(circle))
  }

  var costs = amounts.map(amount => if amount == 0 { 0 } else { 4 })
  for at, line in lines {
    after_new_mistake = (costs.min() else panic("there are costs")) + 4
    for which, amount in amounts {
      is_right = line.agrees[(values[at] + amount) % circle]
      costs[which] = min(costs[which], after_new_mistake) + if is_right { 0 } else { 3 }
    }
  }

  costs.min() else panic("there are costs")
}

// They're in parts of a unit. It's empty if the copies don't say where the table starts.
fn radices_of(made: Tradition, lines: [Line]) -> List<Int> {
  if made.start is :given { return [made.first_value()] }

  at_epoch = lines.filter(line => line.argument == made.first_argument())
  var radices = at_epoch.filter_map(line => line.value).map(value => value * parts)
  if made.first_argument() == 0 and (at_epoch.is_empty() or not radices.is_empty()) {
    radices.push(0)
  }

  Set.of(radices).keys()
}

data Trial { rule: Rule, radix: Int, constant: Int, cost: Int }

test "the search finds the least cost and just its constants, whatever the table's shape" (
  drawn: Tradition,
) {
  set_time_limit(120s)
  made = Tradition { ..drawn, is_sought: false }  // radix_model.tests has the others.
  copies = made.copies()
  lines = copies.flat_map(each => each.lines)
  radices = radices_of(made, lines)
  lined_up = made.lined_up(copies)
  expect (lined_up is none) == radices.is_empty()
  found = search.outcomes(lined_up else return)

  circle = made.shape.circle
  step = made.step_shown(copies)
  var trials = List<Trial>()
  for rule in Rule.all {
    for radix in radices {
      for constant in 0..circle * parts {
        cost = copies.sum(each => {
          values = each.lines.map(line => {
            scribes.total(radix, constant, rule, (line.argument - made.first_argument()) / step)
          })

          least_cost(each.lines, values, circle)
        })

        trials.push(Trial { rule, radix, constant, cost })
      }
    }
  }

  legible = lines.count(line => line.argument > made.first_argument() and line.counts_as_legible)
  least_of_all = trials.map(trial => trial.cost).min() else panic("there are constants")
  if found.first() is some(best) { expect best.cost == least_of_all }
  for rule in Rule.all {
    under_rule = trials.filter(trial => trial.rule == rule)
    least = under_rule.map(trial => trial.cost).min() else panic("there are constants")
    is_reported = legible > 0 and least <= legible and least <= least_of_all + 30
    expect found.any(each => each.rule == rule) == is_reported
    outcome = found.first_where(each => each.rule == rule) else continue
    expect outcome.cost == least
    expect outcome.fits.all(fit => radices.any(radix => radix * per_unit / parts == fit.radix()))

    // Two ranges that touch are one, unless they explain the copies differently.
    for lower in outcome.fits {
      for upper in outcome.fits.filter(
        each => each.pairs.constants().low == lower.pairs.constants().high + 1
      ) {
        expect upper.radix() != lower.radix() or upper.findings != lower.findings
      }
    }

    for trial in under_rule {
      constant = trial.constant * per_unit / parts
      holders = outcome.fits.count(
        fit => fit.radix() == trial.radix * per_unit / parts and fit.pairs.constants().has(constant)
      )
      expect holders == if trial.cost == least { 1 } else { 0 }
    }
  }
}
