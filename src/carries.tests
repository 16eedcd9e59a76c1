import ./samples

fn explained(entries: Str, increment: Int) -> Explanation {
  observations = samples.from_entries([entries]).columns[0].observations
  method = Method { rule: :truncation, circle: 360 }
  explain(observations, method, Pair { radix: 0, constant: increment * constants.per_unit })
}

// Explains a table that should go up by 10 a row.
fn explained_by_tens(entries: Str) -> Explanation { explained(entries, 10) }

fn guesses_by_tens(entries: Str) -> List<Bool> {
  observations = samples.from_entries([entries]).columns[0].observations
  method = Method { rule: :truncation, circle: 360 }
  pair = Pair { radix: 0, constant: 10 * constants.per_unit }
  guesses(observations, explained_by_tens(entries).carried, method, pair)
}

test "an entry that's out by itself is a slip, even at either end" {
  entries = each("17 20 30 40", "10 27 30 40", "10 20 30 47", "10 20 ?7 40", "10 380 30 40")
  expect explained_by_tens(entries) == Explanation { carried: [0, 0, 0, 0], cost: slip_cost }
}

test "a mistake that's carried on counts once" {
  expect explained_by_tens("10 20 31 41 51")
    == Explanation { carried: [0, 0, 1, 1, 1], cost: carry_cost }
  expect explained_by_tens("9 19 29") == Explanation { carried: [359, 359, 359], cost: carry_cost }
}

test "a mistake is carried past slips and lost entries" {
  expect explained_by_tens("10 21 31 77 ? 61 71")
    == Explanation { carried: [0, 1, 1, 1, 1, 1, 1], cost: carry_cost + slip_cost }
}

test "a mistake can be added to, or put right" {
  expect explained_by_tens("10 21 31 43 53").carried == [0, 1, 1, 3, 3]
  expect explained_by_tens("10 21 31 41 50 60").carried == [0, 1, 1, 1, 0, 0]
  expect explained_by_tens("10 21 31 40 50").carried == [0, 0, 0, 0, 0]
}

test "a carried mistake starts at the first entry that shows it, even a damaged one" {
  expect explained_by_tens("10 ?1 31 41") == Explanation { carried: [0, 1, 1, 1], cost: carry_cost }
  expect explained_by_tens("10 2? 31 41") == Explanation { carried: [0, 0, 1, 1], cost: carry_cost }
}

test "an amount that only shows in damaged entries is guessed, if two of them show it" {
  expect explained_by_tens("10 20 ?3 ?3") == Explanation { carried: [0, 0, 3, 3], cost: carry_cost }
  expect guesses_by_tens("10 20 ?3 ?3") == [false, false, true, true]
  expect explained_by_tens(each("10 20 30 ?3", "10 20 ?3 ?", "10 20 ?3 4?"))
    == Explanation { carried: [0, 0, 0, 0], cost: slip_cost }
}

test "an entry offers no guess if filling it in goes out of range" {
  // These would be 380 and 360. Both would fit an amount of -60, but neither offers that.
  expect explained("?8? ?6?", 340) == Explanation { carried: [0, 0], cost: 2 * slip_cost }
}

test "on a tie the guess nearest zero wins, and then the positive one" {
  // Each pair of rows offers two amounts that are 10 apart, and fits both.
  expect explained("?0 ?7", 7).carried == [3, 3]
  expect explained("?9 ?1", 12).carried == [357, 357]
  expect explained("?9 ?3", 14).carried == [5, 5]
  expect explained("?2 ?9", 7).carried == [5, 5]
}

test "on a tie an amount that a legible entry shows wins, wherever that entry is" {
  expect explained_by_tens("23 20 30 40 ?3 ?3")
    == Explanation { carried: [0, 0, 0, 0, 13, 13], cost: slip_cost + carry_cost }
  expect guesses_by_tens("23 20 30 40 ?3 ?3") == [false, false, false, false, true, true]

  // A guess of +10 would fit one row more, but the next mistake may as well take that row.
  expect explained_by_tens("10 33 30 40 50 7? 8? ??0 110 120") == Explanation {
    carried: [0, 0, 0, 0, 0, 13, 13, 20, 20, 20],
    cost: slip_cost + 2 * carry_cost,
  }
}

type Entry = sound | over(u8) | tens_lost | units_lost | lost

// The search drops a range by this cost, so it would miss a constant that did better.
test "no constant costs less than its range does" (
  entries: [Entry; 8],
  low: u8,
  width: u8,
  rule: constants.Rule,
) {
  texts = List.filled_by(8, at => match entries[at] {
    :sound => "{at + 1}0"
    :over(more) => "{at + 1}{more % 4}"
    :tens_lost => "?1"
    :units_lost => "{at + 1}?"
    :lost => "?"
  })

  observations = samples.from_entries(["0 {texts.join(" ")}"]).columns[0].observations
  method = Method { rule, circle: 360 }
  radix = 350 * constants.per_unit
  tried =
    List.filled_by(1 + Int(width) % 32, at => (570 + Int(low) % 64 + at) * constants.per_unit / 60)
  range = Range { low: tried[0], high: tried[tried.size - 1] }
  least = cost_at_least(observations, method, [Patch.with_radix(radix, range)])
  expect tried.all(
    constant => least <= explain(observations, method, Pair { radix, constant }).cost
  )
}
