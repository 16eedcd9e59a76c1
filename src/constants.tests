expect per_unit == 60.pow(hidden_places)
expect per_unit >= 2 * max_steps * max_steps

test "rounding takes a half up, and truncation drops it" {
  one_and_a_half = per_unit * 3 / 2
  expect Rule.truncation.total(one_and_a_half * 3) == 4
  expect Rule.rounding.total(one_and_a_half * 3) == 5
  expect Rule.rounding.total((one_and_a_half - 1) * 3) == 4
}

test "the constants that agree on a row end just where its total changes" (
  offset: u64,
  radix: Radix,
  steps: Steps,
  rule: Rule,
) {
  all = Range.below(max_units)
  constant = per_unit + offset
  range = all.agreeing_with(constant, rule, radix, steps)
  if steps == 0 {
    expect range == all
    return
  }

  total = rule.total(radix + constant * steps)
  expect rule.total(radix + range.low * steps) == total
    and rule.total(radix + (range.low - 1) * steps) < total
  expect rule.total(radix + range.high * steps) == total
    and rule.total(radix + (range.high + 1) * steps) > total
}

test "a range is split where a total changes" {
  (lower, upper) = Range.below(1).split(:truncation, 0, 2) else panic("row 2 has two totals")
  expect lower.high == per_unit / 2 - 1 and upper.low == per_unit / 2
  expect lower.split(:truncation, 0, 2) is none
  expect Range.below(max_units).split(:rounding, 0, max_steps) is not none
}

test "a range is printed with few places, and never wider than it is" {
  range = Range { low: per_unit / 7, high: per_unit / 6 - 1 }
  expect spell(range.low, 0) == "0;08,34,17,08,34,17"
  expect spell(range.trimmed().low, 0) == "0;08,35"
  expect spell(range.trimmed().high, 0) == "0;09,59"
  expect spell(range.shortest(), 0) == "0;09"
  expect spell(60 * per_unit, 1) == "1;00"
}
