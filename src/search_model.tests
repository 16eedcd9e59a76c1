// Compares the search with a model that tries every constant, on a circle small enough for that.
import ./constants { Rule, per_unit }
import ./samples
import ./search
import ./synopsis { Settings }

const circle = 12
const arguments = [1, 2, 3, 4, 5, 6, 10, 12]
const parts = 120  // These rows' entries only change at multiples of 1/120.

type Number = Int where 0 <= it < circle
type Numerator = Int where 0 <= it < circle * parts
type Mishap = slip(Number) | carry(Number) | tens_lost | units_lost | all_lost
type RowIndex = Int where 0 <= it < 8
type Mishaps = List<(RowIndex, Mishap)> where it.size <= 5

data Written { tens: Int?, units: Int? }

fn computed(numerator: Int, rule: Rule, argument: Int) -> Int {
  exact = numerator * argument
  exact / parts + if rule == :rounding and exact % parts >= parts / 2 { 1 } else { 0 }
}

fn copied(numerator: Int, rule: Rule, mishaps: Mishaps) -> List<Written> {
  List.filled_by(arguments.size, row => {
    var value = computed(numerator, rule, arguments[row])
    for (at, mishap) in mishaps {
      if mishap is :slip(amount) and at == row { value += amount }
      if mishap is :carry(amount) and at <= row { value += amount }
    }

    here = mishaps.filter(each => each.0 == row).map(each => each.1)
    Written {
      tens: if here.has(:tens_lost) or here.has(:all_lost) { none } else { value % circle / 10 },
      units: if here.has(:units_lost) or here.has(:all_lost) { none } else { value % circle % 10 },
    }
  })
}

fn digit_text(digit: Int?) -> Text {
  if digit is some(known) { "{known}" } else { "?" }
}

fn file_of(entries: [Written]) -> Text {
  var file = ""
  for row, entry in entries {
    file.add("{arguments[row]} {digit_text(entry.tens)}{digit_text(entry.units)}\n")
  }

  file
}

// Keeps the least cost for each amount that might be being carried.
fn least_cost(entries: [Written], numerator: Int, rule: Rule) -> Int {
  // An amount can be carried if an entry shows it, once its lost digits are filled in.
  var is_shown = [false; circle]
  is_shown[0] = true
  for row, entry in entries {
    right = computed(numerator, rule, arguments[row]) % circle
    filled = 10 * (entry.tens else right / 10) + (entry.units else right % 10)
    if filled < circle { is_shown[(filled - right).floor_mod(circle)] = true }
  }

  var costs = [4; circle]
  costs[0] = 0
  for row, entry in entries {
    after_new_mistake = (costs.min() else panic("there are costs")) + 4
    total = computed(numerator, rule, arguments[row])
    for carried in 0..circle {
      value = (total + carried) % circle
      is_right = is_shown[carried]
        and (entry.tens is none or entry.tens == value / 10)
        and (entry.units is none or entry.units == value % 10)
      costs[carried] = min(costs[carried], after_new_mistake) + if is_right { 0 } else { 3 }
    }
  }

  costs.min() else panic("there are costs")
}

fn cost_of_each_constant(copies: [List<Written>], rule: Rule) -> List<Int> {
  List.filled_by(circle * parts, numerator => copies.sum(each => least_cost(each, numerator, rule)))
}

test "the search finds the least cost, and just the constants that have it" (
  numerator: Numerator,
  habit: Rule,
  in_first: Mishaps,
  in_second: Mishaps?,
) {
  var copies: List<List<Written>> = [copied(numerator, habit, in_first)]
  if in_second is some(mishaps) { copies.push(copied(numerator, habit, mishaps)) }
  files = copies.map(each => file_of(each))
  lined_up = samples.from_files(files.map(file => file[..]), Settings { modulus: circle })
  found = search.outcomes(lined_up)

  costs = Rule.all.map(rule => cost_of_each_constant(copies, rule))
  least = costs.map(each => each.min() else panic("there are constants"))
  legible =
    copies.sum(each => each.count(entry => entry.tens is not none and entry.units is not none))
  for at, rule in Rule.all {
    is_reported = legible > 0 and least[at] <= legible and least[at] <= least[1 - at] + 30
    expect found.any(each => each.rule == rule) == is_reported
    outcome = found.first_where(each => each.rule == rule) else continue
    expect outcome.cost == least[at]
    for tried, cost in costs[at] {
      constant = tried * per_unit / parts
      expect outcome.fits.any(fit => fit.pairs.constants().has(constant)) == (cost == least[at])
    }
  }
}
