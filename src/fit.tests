import ./constants { per_unit }
import ./samples

fn truncated(constant: Constant, entries: Str) -> Fit {
  method = Method { rule: :truncation, circle: 360 }
  Fit.around(0, constant, method, samples.from_entries([entries]))
}

test "every entry gets a verdict" {
  verdicts = truncated(10 * per_unit, "10 27 3? ? 51 61").findings.map(each => each.verdict)
  expect verdicts == [:accepted, :slip, :accepted, :lost, :carried, :carried]
}

test "the range has just the constants that give the same table" {
  // Row 3 needs at least 10 1/3, and row 2 needs less than 10 1/2.
  expect truncated(52 * per_unit / 5, "10 20 31").pairs.constants()
    == Range { low: 31 * per_unit / 3, high: 21 * per_unit / 2 - 1 }
}

test "a range grows across a digit that's lost, but not across one that's legible" {
  entries = each("10 2?", "10 20")
  var fit = truncated(10 * per_unit, entries)
  is_absorbed = fit.absorb(truncated(21 * per_unit / 2, entries))
  expect is_absorbed == (entries == "10 2?")
  expect fit.pairs.constants().high + 1
    == if is_absorbed { 11 * per_unit } else { 21 * per_unit / 2 }
}

test "a range doesn't grow across a gap" {
  var fit = truncated(15 * per_unit, "?5")
  expect not fit.absorb(truncated(25 * per_unit, "?5"))
}

test "a range of pairs gets the verdicts that they all give" {
  ten = Patch.with_radix(0, Range { low: 10 * per_unit, high: 11 * per_unit - 1 })
  method = Method { rule: :truncation, circle: 360 }
  fit = Fit.throughout(Region.of(ten), method, samples.from_entries(["10 2? ? 77"]))
  expect fit.findings.map(each => each.verdict) == [:accepted, :accepted, :lost, :slip]

  twenty = truncated(10 * per_unit, "10 20").findings[1]
  expect not holds_throughout(twenty, Region.of(ten), method)
}
