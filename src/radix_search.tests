import ./carries { slip_cost }
import ./mistakes
import ./numeral
import ./patches { Patch }
import ./samples { from_entries, from_files }
import ./scribes { Tradition }
import ./search
import ./synopsis { Settings }

const sought = Settings { radix: :sought }

fn best_of(copies: Synopsis) -> Outcome { search.outcomes(copies)[0] }

type Rows = List<u16> where it.size <= 8
type Places = Int where 0 <= it <= 11

// The radix and the constant are far finer than the program counts.
test "a table that's computed without a fault gets no errors, however fine its radix" (
  radix: (u64, u64),
  constant: (u64, u64),
  rule: Rule,
  places: Places,
  first: u16,
  more: Rows,
) {
  var circle: i128 = 360
  for _ in 0..places { circle *= 60 }
  fine = i128(u64.max_value()) + 1
  var file = ""
  for row in Set.of([0, 1, 2] + more.map(each => Int(each) % 1000)).keys().sorted() {
    steps = Int(first) + row
    fraction = i128(radix.1)
      + i128(constant.1) * steps
      + if rule is :rounding { fine / 2 } else { 0 }
    total = i128(radix.0) + i128(constant.0) * steps + fraction / fine
    file.add("{steps} {numeral.spell(total % circle, places)}\n")
  }

  found = search.outcomes(from_files([file], Settings { ..sought, epoch: 0 }))
  expect found.map(each => each.cost) == [0, 0]
  expect found.all(outcome => outcome.fits.all(each => mistakes.in_fit(each).is_empty()))
}

test "fragments of a row or three are enough, however many places they have" {
  zeros = ",0".repeat(10)
  singles = from_files(["1 10;0{zeros}", "2 20;0{zeros}", "3 30;0{zeros}"], sought)
  expect best_of(singles).cost == 0 and best_of(singles).fits.size == 1

  // Any of the three may be the slip, and two constants lead from the first row to the third.
  uneven = best_of(from_entries(["10;0{zeros} 20;0{zeros} 37;0{zeros}"], sought))
  expect uneven.cost == slip_cost and uneven.fits.size == 4
}

test "a range may pass a radix of zero, but not a constant of zero" {
  expect best_of(from_entries(["0;? 10;? 20;?"], Settings { ..sought, epoch: 0 })).fits.size == 1
  expect best_of(from_entries(["7 7 7"], sought)).fits.size == 2
}

test "nothing fits a table with no pattern" {
  expect search.outcomes(from_entries(["1 4 9 16 25 36"], sought)).is_empty()
}

test "damaged copies may outvote a legible one on the radix" {
  best = best_of(from_entries(["10 20 30 40", "?3 ?3 ?3 ?3", "?3 ?3 ?3 ?3"], sought))
  expect best.cost == carries.carry_cost
  expect best.fits.all(each => mistakes.in_fit(each).map(error => error.column) == [0])

  // They fit any radix that ends in 3 and has two digits.
  expect best.fits.size == 7
}

test "a torn opening doesn't have its many radices tried, if the legible entries agree with it" {
  zeros = ",0".repeat(10)
  torn = ",?".repeat(10)
  entries = "10;?{torn} 20;?{torn} 37;?{torn} 40;0{zeros} 50;0{zeros} 66;0{zeros} 70;0{zeros} 80;0{zeros} 90;0{zeros}"
  expect best_of(from_entries([entries], sought)).cost == 2 * slip_cost
}

test "the same pairs are found, however little room there is for candidates to wait" (
  drawn: Tradition,
  room: u8,
) {
  set_time_limit(120s)
  made = Tradition { ..drawn, is_sought: true }
  copies = made.lined_up(made.copies()) else return
  splitter = Splitter(copies)
  cramped = cheapest(splitter, 1 + Int(room) % 16)
  roomy = cheapest(splitter)
  expect cramped.cost == roomy.cost and patches_in(cramped) == patches_in(roomy)
}

// Counts how often each was found.
fn patches_in(best: Best) -> Map<Patch, Int> {
  var counts = Map<Patch, Int>()
  for each in best.tied.ranges(0, 1 << 40).flat_map(each => each.patches) { counts.increment(each) }
  counts
}
