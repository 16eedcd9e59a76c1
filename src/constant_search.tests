import ./constants { per_unit }
import ./samples { from_entries, from_files }
import ./search
import ./synopsis { Settings }
import ./numeral

test "the author's rule is the one that needs no slips" {
  // These are the multiples of 10.3.
  truncated = search.outcomes(from_entries(["10 20 30 41 51 61 72 82 92 103"]))
  expect truncated[0].rule == :truncation and truncated[0].cost == 0 and truncated[1].cost > 0

  rounded = search.outcomes(from_entries(["10 21 31 41 52 62 72 82 93 103"]))
  expect rounded[0].rule == :rounding and rounded[0].cost == 0 and rounded[1].cost > 0
}

test "neither a slip nor an unreadable place narrows the range" {
  last = each("-", "?", "40;?", "47;00")
  found = search.outcomes(from_entries(["10;00 20;00 30;00 {last}"]))[0]
  expect found.fits.map(each => each.pairs.constants())
    == [Range { low: 600 * per_unit, high: 600 * per_unit + per_unit / 3 - 1 }]
}

test "far rows fix the constant, though they've been round the circle many times" {
  // Ptolemy's daily motion of the moon.
  moon = numeral.parse("13;10,34,58,33,30,30,0,0").value() else panic("it's legible")
  file = "1 13;10,34\n2 26;21,09\n3 39;31,44\n30 35;17,29\n365 129;22,46\n36500 337;57,03"
  found = search.outcomes(from_files([file]))[0]
  expect found.rule == :truncation and found.cost == 0 and found.fits.size == 1
  expect found.fits[0].pairs.constants().has(moon)
  expect found.fits[0].pairs.constants().high - found.fits[0].pairs.constants().low
    <= per_unit / 36500
}

test "a table that goes down adds a constant just short of a circle" {
  expect search.outcomes(from_entries(["357 354 351"]))[0].fits[0].pairs.constants().low
    == 357 * per_unit
}

test "a slip in one copy's radix isn't blamed on the other" {
  copies = from_files(["5 3\n6 17\n7 27", "5 7\n6 17\n7 27"], Settings { epoch: 5 })
  found = search.outcomes(copies)[0]
  expect found.cost == slip_cost and found.fits[0].radix() == 7 * per_unit
}

test "each of two radices that fit equally well keeps its range in one piece" {
  copies = from_files(["5 3\n6 13\n7 23\n11 ?", "5 4\n6 14\n7 24"], Settings { epoch: 5 })
  fits = search.outcomes(copies)[0].fits
  expect fits.map(each => each.radix()) == [3 * per_unit, 4 * per_unit]
  expect fits.all(
    each => each.pairs.constants() == Range { low: 10 * per_unit, high: 21 * per_unit / 2 - 1 }
  )
}

test "ranges that fit equally well are all kept" {
  // 10 1/2 makes row 3 a slip, and 10 makes row 2 one.
  expect search.outcomes(from_entries(["10 21 30"]))[0].fits.size == 2
}

test "nothing fits a table with no pattern, or with no legible entry" {
  expect search.outcomes(from_entries([each("1 4 9 16 25 36", "?;10 ?;20 ?;30")])).is_empty()
}
