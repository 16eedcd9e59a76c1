import ./samples

// Explains a table that should go up by 10 a row.
fn by_tens(entries: Str) -> Explanation {
  observations = samples.from_entries([entries]).columns[0].observations
  method = Method { rule: :truncation, radix: 0, circle: 360 }
  explain(observations, method, 10 * constants.per_unit)
}

test "an entry that's out by itself is a slip, even at either end" {
  entries = each("17 20 30 40", "10 27 30 40", "10 20 30 47", "10 20 ?7 40", "10 380 30 40")
  expect by_tens(entries) == Explanation { carried: [0, 0, 0, 0], cost: slip_cost }
}

test "a mistake that's carried on counts once" {
  expect by_tens("10 20 31 41 51") == Explanation { carried: [0, 0, 1, 1, 1], cost: carry_cost }
  expect by_tens("9 19 29") == Explanation { carried: [359, 359, 359], cost: carry_cost }
}

test "a mistake is carried past slips and lost entries" {
  expect by_tens("10 21 31 77 ? 61 71")
    == Explanation { carried: [0, 1, 1, 1, 1, 1, 1], cost: carry_cost + slip_cost }
}

test "a mistake can be added to, or put right" {
  expect by_tens("10 21 31 43 53").carried == [0, 1, 1, 3, 3]
  expect by_tens("10 21 31 41 50 60").carried == [0, 1, 1, 1, 0, 0]
  expect by_tens("10 21 31 40 50").carried == [0, 0, 0, 0, 0]
}

test "a carried mistake starts at the first entry that shows it, even a damaged one" {
  expect by_tens("10 ?1 31 41") == Explanation { carried: [0, 1, 1, 1], cost: carry_cost }
  expect by_tens("10 2? 31 41") == Explanation { carried: [0, 0, 1, 1], cost: carry_cost }
}

test "an amount that only shows in damaged entries isn't carried" {
  expect by_tens("10 20 ?3 ?3") == Explanation { carried: [0, 0, 0, 0], cost: 2 * slip_cost }
}

type Entry = sound | over(u8) | tens_lost | units_lost | lost

// The search drops a range by this cost, so it would miss a constant that did better.
test "no constant costs less than its range does" (
  entries: [Entry; 8],
  low: u8,
  width: u8,
  rule: constants.Rule,
) {
  texts = List.filled_by(8, at => match entries[at] {
    :sound => "{at + 1}0"
    :over(more) => "{at + 1}{more % 4}"
    :tens_lost => "?1"
    :units_lost => "{at + 1}?"
    :lost => "?"
  })

  observations = samples.from_entries(["0 {texts.join(" ")}"]).columns[0].observations
  method = Method { rule, radix: 350, circle: 360 }
  tried =
    List.filled_by(1 + Int(width) % 32, at => (570 + Int(low) % 64 + at) * constants.per_unit / 60)
  least = cost_at_least(observations, method, Range { low: tried[0], high: tried[tried.size - 1] })
  expect tried.all(constant => least <= explain(observations, method, constant).cost)
}
