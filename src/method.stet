// How the author made each entry from the radix and the constant.
import ./constants { Rule, Steps, per_unit }
import ./numeral { Units, Weight }
import ./patches { Pair, Patch, Span }
import ./region { Region }

pub data Method { rule: Rule, circle: Weight }

// The entry that belongs in a row, if mistakes above it have put it out by `carried`.
pub spec fn Method.gives(self, pair: Pair, steps: Int, carried: Int) -> Units {
  (@total_of(pair, steps) + carried).floor_mod(@circle)
}

pub spec fn Method.total_of(self, pair: Pair, steps: Int) -> Int {
  (pair.sum(steps) + @rule.bias).floor_div(per_unit)
}

pub fn Method.value(self, pair: Pair, steps: Steps, carried: Units = 0) -> Units {
  claim result == @gives(pair, steps, carried)

  (@rule.total(pair.radix + pair.constant * steps) + carried).floor_mod(@circle)
}

// How far it is from one value to another, going up and round the circle.
pub fn Method.distance(self, from: Units, to: Units) -> Units {
  claim result < @circle and (from + result) % @circle == to % @circle

  (to - from).floor_mod(@circle)
}

// The values that a row may have. A span goes up from `first`, and may pass zero on its way.
pub type Values = span(first: Units, last: Units) | anything

pub spec fn Values.has(self, value: Int) -> Bool {
  :span(first, last) = self else return true
  if first <= last { first <= value <= last } else { first <= value or value <= last }
}

// From the least to the most that the patches give a row, in units.
pub fn Method.totals(self, all: [Patch], steps: Steps) -> Span {
  require all.size > 0

  sums = patches.sums(all, steps)
  Span { least: @rule.total(sums.least), most: @rule.total(sums.most) }
}

pub fn Method.values(self, pairs: Region, steps: Steps, carried: Units = 0) -> Values {
  claim if result is :span(first, last) { first < @circle and last < @circle }

  // It has the value that each pair gives, and no other.
  claim every pair: Pair {
    if pairs.has(pair) { result.has(@gives(pair, steps, carried)) }
  }

  claim every value: Units {
    if value < @circle and result.has(value) {
      any pair: Pair { pairs.has(pair) and @gives(pair, steps, carried) == value }
    }
  }

  Span { least, most } = @totals(pairs.patches, steps)
  if most - least >= @circle { return :anything }
  :span((least + carried).floor_mod(@circle), (most + carried).floor_mod(@circle))
}

// Lists the values that the patches give a row, each of them once.
pub fn Method.each_value(self, all: [Patch], steps: Steps) -> List<Units> {
  Span { least, most } = @totals(all, steps)
  List.filled_by(Int(min(most - least + 1, @circle)), more => (least + more).floor_mod(@circle))
}

spec fn is_in_span(value: Int, low: Int, high: Int, circle: Int) -> Bool {
  require circle > 0

  first = low % circle
  last = high % circle
  high - low >= circle
    or if first <= last { first <= value <= last } else { first <= value or value <= last }
}

proof fn span_is_reached(low: Int, high: Int, value: Int, circle: Int) {
  require 0 <= low <= high, 0 <= value < circle, is_in_span(value, low, high, circle)

  spec reached = low + (value - low).floor_mod(circle)
  claim reached <= high and reached % circle == value
}
