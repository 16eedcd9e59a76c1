import ./constants { Range, per_unit }
import ./numeral
import ./samples
import ./synopsis { Settings }

const circle = 3 * 3600
const truncating = Method { rule: :truncation, circle }

table Damage | pattern: Str {
  whole      | "#;##,##"
  cropped    | "#;##,??"
  torn       | "#;??,??"
  ragged     | "#;#?,??"
  headless   | "?;##,##"
  tail_only  | "?;??,##"
  holed      | "#;??,##"
  smudged    | "?;?#,#?"
  too_large  | "4;##,??"
  unwritable | "#;7#,##"
  lost       | "?;??,??"
}

table Offset | units: Int {
  right      | 0
  second     | 1
  minute     | 60
  half       | 1800
  degree     | 3600
}

// Rows of 0;41,17 each, with the digits that the damage leaves.
fn entries(rows: [(Damage, Offset)]) -> List<Observation> {
  texts = List.filled_by(rows.size, at => {
    digits = numeral.spell(((at + 1) * 2477 + rows[at].1.units) % circle, 2)
    pattern = rows[at].0.pattern
    List
      .filled_by(7, place => if pattern[place] == '#' { digits[place] } else { pattern[place] })
      .utf8_lossy()
  })

  samples.from_entries([texts.join(" ")], Settings { modulus: 3 }).columns[0].observations
}

// Short spans are drawn as often as long ones, and many of them near a lift that fits.
fn span_of(start: u16, is_near: Bool, width: u16, scale: u8) -> Span {
  least = if is_near {
    (Int(start) % 8 * 1800 + Int(start) / 8 % 128 - 64).floor_mod(circle)
  } else {
    Int(start) % circle
  }

  Span { least, most: min(least + Int(width) % 2.pow(Int(scale) % 15), circle - 1) }
}

// The search drops a span by this cost, so it would miss a radix that did better.
test "no lift costs less than its span does" (
  rows: [(Damage, Offset); 6],
  drawn: (u16, Bool, u16, u8),
  picks: [u16; 8],
  is_unsettled: Bool,
) {
  observations = entries(rows)
  lifts = span_of(drawn.0, drawn.1, drawn.2, drawn.3)
  range = Range {
    low: 2477 * per_unit,
    high: 2477 * per_unit + if is_unsettled { per_unit / 3 } else { 0 },
  }

  least = cost_at_least(observations, lifts, truncating, [Patch.with_radix(0, range)])
  inside = picks.map(pick => lifts.least + Int(pick) % (lifts.most - lifts.least + 1))
  for lift in [lifts.least, lifts.most] + copy inside[..] {
    for constant in [range.low, range.high] {
      expect least
        <= carries.explain(observations, truncating, Pair { radix: lift * per_unit, constant }).cost
    }
  }
}

test "a span of torn entries costs what each of its lifts does, if none of them crosses a degree" {
  observations = entries([(:torn, :right), (:torn, :right), (:torn, :degree), (:torn, :degree)])
  exact = [Patch.with_radix(0, Range { low: 2477 * per_unit, high: 2477 * per_unit })]
  expect cost_at_least(observations, Span { least: 1, most: 600 }, truncating, exact) == carry_cost
}

test "just the lifts that make fewer than two entries right are passed over" (
  rows: [(Damage, Offset); 4],
  drawn: (u16, Bool, u16, u8),
) {
  observations = entries(rows)
  lifts = span_of(drawn.0, drawn.1, drawn.2, drawn.3)
  pair = Pair { radix: 0, constant: 2477 * per_unit }
  var least = lifts.least
  while least <= lifts.most and misfits(observations, least, truncating, pair).size > 2 {
    least += 1
  }

  expect from_first_for_two(that_may_agree(observations, truncating, pair), lifts, truncating, pair)
    == if least <= lifts.most { Span { ..lifts, least } } else { none }
}
