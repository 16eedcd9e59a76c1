// How the author made each entry from the radix and the constant.
part proofs/method

import ./constants { Rule, Steps, per_unit }
import ./numeral { Units, Weight }
import ./patches { Pair, Patch, Span }
import ./region { Region }

pub data Method { rule: Rule, circle: Weight }

// The entry that belongs in a row, if mistakes above it have put it out by `carried`.
pub spec fn Method.gives(self, pair: Pair, steps: Int, carried: Int) -> Units {
  total: Int = @total_of(pair, steps) + carried
  total.floor_mod(@circle)
}

pub spec fn Method.total_of(self, pair: Pair, steps: Int) -> Int {
  biased: Int = pair.sum(steps) + @rule.bias
  biased.floor_div(per_unit)
}

pub fn Method.value(self, pair: Pair, steps: Steps, carried: Units = 0) -> Units {
  claim result == @gives(pair, steps, carried)

  (@rule.total(pair.radix + pair.constant * steps) + carried).floor_mod(@circle)
}

// How far it is from one value to another, going up and round the circle.
pub fn Method.distance(self, from: Units, to: Units) -> Units {
  claim result < @circle and (from + result) % @circle == to % @circle

  (to - from).floor_mod(@circle)
}

// The values that a row may have. A span goes up from `first`, and may pass zero on its way.
pub type Values = span(first: Units, last: Units) | anything

pub spec fn Values.has(self, value: Int) -> Bool {
  :span(first, last) = self else return true
  if first <= last { first <= value <= last } else { first <= value or value <= last }
}

// Some patch goes as low as these totals do, and some patch goes as high.
pub spec fn Method.are_ends_of(self, totals: Span, all: [Patch], steps: Steps) -> Bool {
  totals.least <= totals.most
    and (any patch in all {
      (patch.sums(steps).least + @rule.bias).floor_div(per_unit) == totals.least
    })
    and (any patch in all {
      (patch.sums(steps).most + @rule.bias).floor_div(per_unit) == totals.most
    })
}

// From the least to the most that the patches give a row, in units.
pub inline fn Method.totals(self, all: [Patch], steps: Steps) -> Span {
  require all.size > 0
  claim every pair: Pair {
    every patch in all {
      if patch.has(pair) { result.least <= @total_of(pair, steps) <= result.most }
    }
  }

  claim @are_ends_of(result, all, steps)

  sums = patches.sums(all, steps)
  prove all[0].has(all[0].corner())
  Span { least: @rule.total(sums.least), most: @rule.total(sums.most) }
}

pub fn Method.values(self, pairs: Region, steps: Steps, carried: Units = 0) -> Values {
  claim if result is :span(first, last) { first < @circle and last < @circle }

  // It has the value that each pair gives, and no other.
  claim every pair: Pair {
    if pairs.has(pair) { result.has(@gives(pair, steps, carried)) }
  } by {
    spec totals = @totals(pairs.patches, steps)
    span_has_all(
      totals.least + carried,
      totals.most + carried,
      @total_of(pair, steps) + carried,
      @circle,
    )
  }

  claim every value: Units {
    if value < @circle and result.has(value) {
      any pair: Pair { pairs.has(pair) and @gives(pair, steps, carried) == value }
    }
  } by {
    value_is_reached(self, pairs, steps, carried, @totals(pairs.patches, steps), value)
  }

  Span { least, most } = @totals(pairs.patches, steps)
  if most - least >= @circle { return :anything }
  :span((least + carried).floor_mod(@circle), (most + carried).floor_mod(@circle))
}

// Lists the values that the patches give a row, each of them once.
pub fn Method.each_value(self, all: [Patch], steps: Steps) -> List<Units> {
  claim every pair: Pair {
    every patch in all {
      if patch.has(pair) { result.has(@gives(pair, steps, 0)) }
    }
  }

  Span { least, most } = @totals(all, steps)
  count = Int(min(most - least + 1, @circle))
  values: List<Units> = List.filled_by(count, more => (least + more).floor_mod(@circle))
  prove every pair: Pair {
    if least <= @total_of(pair, steps) <= most { values.has(@gives(pair, steps, 0)) }
  } by {
    spec at = (@total_of(pair, steps) - least).floor_mod(@circle)
    prove 0 <= at < count and values[at] == @gives(pair, steps, 0)
  }

  values
}
