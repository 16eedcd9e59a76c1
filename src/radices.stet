// What the report says about the radices of a range, when the radix was sought.
import ./constants { Constant, Radix, Range, per_unit }
import ./method
import ./numeral { Weight }
import ./patches { Pair, Patch, Span }
import ./region { Region }

// They go up from `low`, and may pass zero on their way.
pub type Bounds = between(low: Radix, high: Radix) | whole_circle

pub spec fn Bounds.has(self, radix: Int) -> Bool {
  :between(low, high) = self else return true
  if low <= high { low <= radix <= high } else { low <= radix or radix <= high }
}

// The bounds have one more place than the table.
const bound_weight = per_unit / 60

pub fn bounds(pairs: Region, circle: Weight) -> Bounds {
  claim every pair: Pair {
    if pairs.has(pair) { result.has(pair.radix_on(circle)) }
  }

  // The radices that are too fine to count go on up to the next one that isn't.
  radices = patches.sums(pairs.patches, 0)
  low = radices.least.floor_div(bound_weight) * bound_weight
  high = (radices.most.floor_div(bound_weight) + 1) * bound_weight
  turn = circle * per_unit
  prove every pair: Pair {
    if pairs.has(pair) {
      method.is_in_span(pair.radix.floor_mod(turn), low, high, turn)
    }
  } by {
    method.span_has_all(low, high, pair.radix, turn)
  }

  if high - low >= turn {
    :whole_circle
  } else {
    :between(low.floor_mod(turn), high.floor_mod(turn))
  }
}

// Bounds that pass zero have no lower radix than that.
pub fn Bounds.lowest(self) -> Radix {
  if self is :between(low, high) and (low < high or high == 0) { low } else { 0 }
}

// Pairs the constant with the least of its radices that have the fewest places.
pub fn shortest(pairs: Region, constant: Constant, circle: Weight) -> Pair {
  claim pairs.has(result) and result.constant == constant

  choices = pairs.patches.filter_map(patch => shortest_in(patch, constant, circle))
  choices.min_by(pair => (-trailing_zeros(pair.radix_on(circle)), pair.radix_on(circle)))
    else panic("each constant in a range has a radix")
}

fn shortest_in(patch: Patch, constant: Constant, circle: Weight) -> Pair? {
  claim if result is some(pair) { patch.has(pair) and pair.constant == constant }

  if not patch.range.has(constant) { return none }

  Span { least, most } = patch.radices(constant)
  turn = circle * per_unit
  low = least.floor_mod(turn)
  high = low + most - least
  chosen = if high >= turn { turn } else { Range { low, high }.shortest() }
  Pair { radix: least + chosen - low, constant }
}

// How many of its last places are zero. Zero itself has no end of them.
fn trailing_zeros(radix: Radix) -> Int {
  if radix == 0 { return Int.max_value() }
  if radix % 60 == 0 { trailing_zeros(radix / 60) + 1 } else { 0 }
}
