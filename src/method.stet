// How the author made each entry, apart from the constant itself.
import ./constants { Constant, Radix, Range, Rule, Steps }
import ./numeral { Units, Weight }

pub data Method { rule: Rule, radix: Radix, circle: Weight }

// The entry that belongs in a row, if mistakes above it have put it out by `carried`.
pub fn Method.value(self, constant: Constant, steps: Steps, carried: Units = 0) -> Units {
  claim result == (@rule.total(@radix + constant * steps) + carried) % @circle

  (@rule.total(@radix + constant * steps) + carried) % @circle
}

// How far it is from one value to another, going up and round the circle.
pub fn Method.distance(self, from: Units, to: Units) -> Units {
  claim result < @circle and (from + result) % @circle == to % @circle

  (to - from).floor_mod(@circle)
}

// The values that a row may have. A span goes up from `first`, and may pass zero on its way.
pub type Values = span(first: Units, last: Units) | anything

pub spec fn Values.has(self, value: Int) -> Bool {
  :span(first, last) = self else return true
  if first <= last { first <= value <= last } else { first <= value or value <= last }
}

pub fn Method.values(self, range: Range, steps: Steps, carried: Units = 0) -> Values {
  claim if result is :span(first, last) { first < @circle and last < @circle }

  // It has the value that each constant in the range gives, and no other.
  claim every constant: Constant {
    if range.has(constant) { result.has(@value(constant, steps, carried)) }
  }

  claim every value: Units {
    if value < @circle and result.has(value) {
      any constant: Constant {
        range.has(constant) and @value(constant, steps, carried) == value
      }
    }
  } by {
    spec low = @rule.total(@radix + range.low * steps)
    spec high = @rule.total(@radix + range.high * steps)
    span_is_reached(carried + low, carried + high, value, @circle)
    constants.no_total_is_skipped(
      @rule,
      @radix,
      range,
      steps,
      low + (value - carried - low).floor_mod(@circle),
    )
  }

  if @rule.total(@radix + range.high * steps) - @rule.total(@radix + range.low * steps) >= @circle {
    return :anything
  }

  :span(@value(range.low, steps, carried), @value(range.high, steps, carried))
}

// Lists the values that the range gives a row, each of them once.
pub fn Method.each_value(self, range: Range, steps: Steps) -> List<Units> {
  least = @rule.total(@radix + range.low * steps)
  count = min(@rule.total(@radix + range.high * steps) - least + 1, @circle)
  List.filled_by(Int(count), more => (least + more) % @circle)
}

spec fn is_in_span(value: Int, low: Int, high: Int, circle: Int) -> Bool {
  require circle > 0

  first = low % circle
  last = high % circle
  high - low >= circle
    or if first <= last { first <= value <= last } else { first <= value or value <= last }
}

proof fn span_is_reached(low: Int, high: Int, value: Int, circle: Int) {
  require 0 <= low <= high, 0 <= value < circle, is_in_span(value, low, high, circle)

  spec reached = low + (value - low).floor_mod(circle)
  claim reached <= high and reached % circle == value
}
