import ./samples
import ./search

fn found_in(copies: [Str]) -> List<Mistake> {
  in_fit(search.outcomes(samples.from_entries(copies))[0].fits[0])
}

const sound = "10 20 30 40 50 60 70 80"

test "a carried mistake is listed once, with what it added" {
  expect found_in([sound, "10 20 33 43 53 68 78 88"]) == [
    Mistake { column: 1, kind: :carried(3), row: 3, earliest: 3 },
    Mistake { column: 1, kind: :carried(5), row: 6, earliest: 6 },
  ]
}

test "going back to the true values isn't another carried mistake" {
  kinds = found_in([sound, "10 23 33 43 53 60 70 80"]).map(each => each.kind)
  expect kinds == [:carried(3), :put_right]
}

test "a carried mistake may have begun in rows that are lost, missing or damaged" {
  expect found_in([sound, "10 20 ? - 5? 63 73 83"])
    == [Mistake { column: 1, kind: :carried(3), row: 6, earliest: 3 }]
}

test "a carried mistake may have begun in a damaged row if any constant in the range lets it" {
  // Row 2 is 20 or 21, so with the mistake it's 19 or 20.
  odd_rows = "10 - 31 - 52 - 73"
  expect found_in([odd_rows, odd_rows, "10 2? 30 - 51 - 72"])
    == [Mistake { column: 2, kind: :carried(359), row: 3, earliest: 2 }]
}

test "a mistake in a copy's first row has nothing to do with the copy before it" {
  expect found_in([sound, sound, "10 20 30 40 50 60 73 83", "13 23 33 43 53 63 73 83"]) == [
    Mistake { column: 2, kind: :carried(3), row: 7, earliest: 7 },
    Mistake { column: 3, kind: :carried(3), row: 1, earliest: 0 },
  ]
}

test "a slip is found among the rows that carry a mistake" {
  [carried, slip] = found_in(["10 23 33 43 99 63 73 83", sound]) else panic("expected two errors")
  expect carried.row == 2 and slip.row == 5
  expect slip.kind is :slip(entry) and entry.transcription == "99"
}
