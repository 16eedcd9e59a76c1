// Lemmas about the values that a range gives.
part of method

// A connected range gives a row every total between its extremes.
pub proof fn no_total_is_skipped(
  method: Method,
  pairs: Region,
  steps: Steps,
  totals: Span,
  total: Int,
) {
  require method.are_ends_of(totals, pairs.patches, steps), totals.least <= total <= totals.most
  claim any pair: Pair { pairs.has(pair) and method.total_of(pair, steps) == total }

  region.no_unit_is_skipped(pairs, steps, total * per_unit - method.rule.bias)
}

pub spec fn is_in_span(value: Int, low: Int, high: Int, circle: Int) -> Bool {
  require circle > 0

  first = low.floor_mod(circle)
  last = high.floor_mod(circle)
  high - low >= circle
    or if first <= last { first <= value <= last } else { first <= value or value <= last }
}

proof fn span_is_reached(low: Int, high: Int, value: Int, circle: Int) {
  require low <= high, 0 <= value < circle, is_in_span(value, low, high, circle)

  spec reached = low + (value - low).floor_mod(circle)
  claim reached <= high and reached.floor_mod(circle) == value
}

pub proof fn span_has_all(low: Int, high: Int, number: Int, circle: Int) {
  require circle > 0
  claim if low <= number <= high { is_in_span(number.floor_mod(circle), low, high, circle) }
}

proof fn value_is_reached(
  method: Method,
  pairs: Region,
  steps: Steps,
  carried: Units,
  totals: Span,
  value: Units,
) {
  require method.are_ends_of(totals, pairs.patches, steps)
  claim if value < method.circle
      and is_in_span(value, totals.least + carried, totals.most + carried, method.circle) {
    any pair: Pair {
      pairs.has(pair) and method.gives(pair, steps, carried) == value
    }
  }

  if value < method.circle
      and is_in_span(value, totals.least + carried, totals.most + carried, method.circle) {
    span_is_reached(totals.least + carried, totals.most + carried, value, method.circle)
    spec total = totals.least + (value - carried - totals.least).floor_mod(method.circle)
    no_total_is_skipped(method, pairs, steps, totals, total)
  }
}

pub proof fn turns_change_no_value(method: Method, pair: Pair, steps: Steps, carried: Units) {
  spec turned = Pair { ..pair, radix: pair.radix_on(method.circle) }
  claim method.gives(turned, steps, carried) == method.gives(pair, steps, carried)

  spec turns = pair.radix.floor_div(method.circle * per_unit)
  prove method.total_of(pair, steps) == method.total_of(turned, steps) + turns * method.circle
}
