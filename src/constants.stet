// The constant that each row adds, and what it comes to under each rounding rule.
//
// Constants and radices are whole numbers, counted six places below the table's last place. With a
// radix of whole units that loses nothing: a row's total only changes at fractions of a unit whose
// denominator is at most 2 * max_steps, and under one rule there's a constant between any two of
// those.
import ./numeral { Reading, Weight, max_units }
import ./writing

pub const hidden_places = 6
pub const per_unit: i128 = 46_656_000_000  // 60 to the power of hidden_places
pub const max_steps = 100_000

// How many times a row has had the constant added.
pub type Steps = Int where 0 <= it <= max_steps
pub type Constant = i128 where 0 <= it < max_units * per_unit
pub type Radix = Constant

pub table Rule | bias: i128 {
  truncation   | 0
  rounding     | per_unit / 2
}

// What a radix and its additions come to, in units.
pub fn Rule.total(self, sum: i128) -> i128 {
  // Truncation drops less than a unit. Rounding gives the nearest unit, and a half goes up.
  claim match self {
    :truncation => 0 <= sum - result * per_unit < per_unit
    :rounding => -per_unit <= 2 * (sum - result * per_unit) < per_unit
  }

  (sum + @bias).floor_div(per_unit)
}

// A constant with more places than we keep, `constant + part / parts`, gives a row the same total
// as one of its two neighbors. So what holds of a row throughout a range holds for those constants
// too.
pub proof fn finer_constants_add_nothing(
  rule: Rule,
  radix: Radix,
  constant: Constant,
  next: Constant,
  part: Int,
  parts: Int,
  steps: Steps,
) {
  require next == constant + 1, 0 <= part < parts
  claim [rule.total(radix + constant * steps), rule.total(radix + next * steps)].any(total => {
    total * per_unit * parts
      <= (constant * parts + part) * steps + (radix + rule.bias) * parts
      < (total + 1) * per_unit * parts
  })
}

// Includes both of its ends.
pub data Range { low: Constant, high: Constant } where low <= high

pub fn Range.below(circle: Weight) -> Range { Range { low: 0, high: circle * per_unit - 1 } }

pub fn Range.has(self, constant: Constant) -> Bool { @low <= constant <= @high }

pub fn Range.joined(self, other: Range) -> Range {
  Range { low: min(@low, other.low), high: max(@high, other.high) }
}

// The least constant whose total is at least `total`.
fn Rule.first_to_reach(self, total: i128, radix: Radix, steps: Steps) -> i128 {
  require steps > 0

  (total * per_unit - @bias - radix + steps - 1).floor_div(steps)
}

// The part of this range that gives a row the same total as `constant` does.
pub fn Range.agreeing_with(
  self,
  constant: Constant,
  rule: Rule,
  radix: Radix,
  steps: Steps,
) -> Range {
  require @has(constant)
  claim every other: Constant {
    result.has(other)
      == (@has(other) and rule.total(radix + other * steps) == rule.total(radix + constant * steps))
  }

  if steps == 0 { return self }
  total = rule.total(radix + constant * steps)
  Range {
    low: max(@low, rule.first_to_reach(total, radix, steps)),
    high: min(@high, rule.first_to_reach(total + 1, radix, steps) - 1),
  }
}

// Cuts the range near its middle, where a row's total changes. Returns none if it never does.
pub fn Range.split(self, rule: Rule, radix: Radix, steps: Steps) -> (Range, Range)? {
  claim (result is none) == (rule.total(radix + @low * steps) == rule.total(radix + @high * steps))
  claim if result is some((lower, upper)) {
    lower.low == @low and lower.high + 1 == upper.low and upper.high == @high
  }

  least = rule.total(radix + @low * steps)
  most = rule.total(radix + @high * steps)
  if least == most { return none }
  cut = rule.first_to_reach((least + most + 1) / 2, radix, steps)
  (Range { low: @low, high: cut - 1 }, Range { low: cut, high: @high })
}

// The least constant in the range among those with the fewest places.
pub fn Range.shortest(self) -> Constant {
  claim @has(result)

  if @low == 0 { return 0 }
  var shortest = @low, weight: i128 = 60
  while weight <= @high and round_up(@low, weight) <= @high {
    shortest = round_up(@low, weight)
    weight *= 60
  }

  shortest
}

// Rounds both ends inward, so that they can be printed without places that mean nothing. Each end
// moves by less than a tenth of the range's width.
pub fn Range.trimmed(self) -> Range {
  claim @low <= result.low and result.high <= @high

  var weight: i128 = 1
  while weight * 60 * 10 <= @high - @low { weight *= 60 }
  Range { low: round_up(@low, weight), high: @high - @high % weight }
}

fn round_up(constant: Constant, weight: i128) -> i128 {
  require weight > 0
  claim constant <= result < constant + weight

  constant + (-constant).floor_mod(weight)
}

// The constant that a text stands for, in a table with this many fraction places.
pub spec fn written_as(text: [u8], fraction_places: Int) -> Int {
  writing.worth(text) * 60.power(fraction_places + hidden_places - writing.fraction(text).size)
}

// Writes a constant or a radix for a table with this many fraction places, without trailing hidden
// zeros. A daily constant doesn't wrap, so it may be too large for a Constant.
pub fn spell(
  constant: i128,
  fraction_places: Size,
  notation: Reading = numeral.in_decimal,
) -> Text {
  require constant >= 0
  claim written_as(result, fraction_places) == constant
  claim fraction_places <= writing.fraction(result).size <= fraction_places + hidden_places

  var count = constant, places = fraction_places + hidden_places
  while places > fraction_places and count % 60 == 0 {
    count /= 60
    places -= 1
  }

  text = numeral.spell(count, places, notation)
  proof writing.spelling_reads_back(text, count, places)
  text
}
