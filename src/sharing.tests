import ./samples { eight_cropped, eight_whole }
import ./search

// Gives a line for each shared error: its row, its first copy, those that share it and those that
// may.
fn shared_by(copies: [Str]) -> List<Text> {
  fitted = search.outcomes(samples.from_entries(copies))[0].fits[0]
  in_fit(fitted).map(error => {
    same = error.same.map(each => each.column)
    perhaps = error.perhaps.map(each => each.column)
    "row {error.mistake.row}: {error.mistake.column} {same} {perhaps}"
  })
}

test "a slip is shared only by copies with the same wrong number in the same row" {
  expect shared_by(["10 27 30 40", "10 28 30 40", "10 027 30 40", "10 20 27 40"])
    == ["row 2: 0 [2] []"]
}

test "a damaged slip is only perhaps the same as each that it matches" {
  expect shared_by(["10 7? 30 40", "10 70 30 40", "10 75 30 40", "10 ? 30 40"])
    == ["row 2: 1 [] [0]", "row 2: 2 [] [0]"]
}

test "a slip that's damaged or out of range is matched across notations" {
  expect shared_by(["10;00 47;3? 30;00 40;00", "0s10;00 1s17;3? 1s0;00 1s10;00"])
    == ["row 2: 0 [] [1]"]
  expect shared_by(["10;00 20;73 30;00 40;00", "0s10;00 0s20;73 1s0;00 1s10;00"])
    == ["row 2: 0 [1] []"]
}

test "a carried mistake is shared once, by copies that have the same amount" {
  expect shared_by(["10 20 33 43 53 63", "10 20 33 43 53 63", "10 20 35 45 55 65"])
    == ["row 3: 0 [1] []"]
}

test "a carried mistake is shared even on top of one that isn't" {
  expect shared_by(["10 25 35 45 58 68 78", "10 20 30 40 53 63 73"]) == ["row 5: 0 [1] []"]
}

test "a copy that has lost the deciding row only perhaps shares either mistake" {
  expect shared_by(["10 20 33 43 53 63", "10 20 ? 43 53 63", "10 20 30 43 53 63"])
    == ["row 3: 0 [] [1]", "row 4: 2 [] [1]"]
}

test "two copies still share a mistake when a third only perhaps has it" {
  sound = "10 20 30 40 50 60"
  clear = "10 20 30 43 53 63"
  unclear = "10 20 ? 43 53 63"
  expect shared_by([unclear, clear, clear, sound]) == ["row 4: 1 [2] [0]"]
  expect shared_by(["10 20 33 43 53 63", unclear, unclear, sound])
    == ["row 3: 0 [] [1, 2]", "row 4: 1 [2] [0]"]
}

test "two damaged slips may be the same, though each may be another copy's" {
  expect shared_by(["10 70 30 40", "10 7? 30 40", "10 ?5 30 40", "10 85 30 40"])
    == ["row 2: 0 [] [1]", "row 2: 3 [] [2]", "row 2: 1 [] [0, 2]"]
}

test "a slip only perhaps shares a carried mistake that starts on the very same number" {
  sound = "10 20 30 40 50 60 70 80"
  carrying = "10 23 33 43 53 63 73 83"
  expect shared_by([carrying, each("10 23 30 40 50 60 70 80", "10 023 ? 40"), sound])
    == ["row 2: 0 [] [1]"]
  expect shared_by([carrying, each("10 24 30 40", "10 ?3 30 40", "10 20 33 40", "10 20 23"), sound])
    .is_empty()
}

test "going back to the true values isn't shared" {
  sound = "10 20 30 40 50 60 70 80"
  expect shared_by(["10 23 33 43 53 60 70 80", "10 25 35 45 55 60 70 80", sound]).is_empty()
}

test "a slip isn't taken for a trace of a carried mistake that its copy is seen to lack" {
  sound = "10 20 30 40 50 60 70 80"
  carrying = "10 20 33 43 53 63 73 83"
  expect shared_by([carrying, "10 20 30 - 53", sound]).is_empty()
  expect shared_by([carrying, "10 20 - 43 ? 60", sound]).is_empty()
  expect shared_by([carrying, "10 20 34", sound]).is_empty()
  expect shared_by(["10 20 30 43 53 63", "10 20 33", sound]).is_empty()
  expect shared_by(["- - - - 53 63 73", "10 23 30 40", sound]).is_empty()
  expect shared_by(["10 23 33 43 50 60 70", "10 - - - - - 73", sound]).is_empty()
}

test "a fragment perhaps shares a mistake that may have begun before the other copy does" {
  expect shared_by(["- - - 43 53 63", "10 20 33", "10 20 30 40 50 60"]) == ["row 3: 1 [] [0]"]
}

test "the author's rounding isn't a shared error" {
  rounded = "10 21 31 41 52 62 72 82 93 103"
  expect shared_by([rounded, rounded]).is_empty()
}

test "a guess is listed under a mistake that isn't guessed, even one that shows later" {
  expect shared_by([eight_cropped, "10;17 20;34 - - 52;25 62;42 72;59 83;16", eight_whole])
    == ["row 5: 1 [] [0]"]
  expect shared_by([eight_cropped, "10;17 20;34 - - 52;20 62;37 72;54 83;11", eight_whole])
    == ["row 5: 1 [] [0]"]
}

test "two guesses that are both under a later mistake get no line of their own" {
  expect shared_by([
    eight_cropped,
    eight_cropped,
    "10;17 20;34 - - 52;25 62;42 72;59 83;16",
    eight_whole,
  ]) == ["row 5: 2 [] [0, 1]"]
}

test "a guess is only compared with a mistake while that runs" {
  expect shared_by([eight_cropped, "10;17 20;34 31;53 42;10 55;27 65;44 76;01 86;18", eight_whole])
    == ["row 3: 1 [] [0]"]
}

test "a guess doesn't share a mistake that its entries rule out, in any row" {
  expect shared_by([eight_cropped, "10;17 20;34 32;51 43;08 53;25 63;42", eight_whole]).is_empty()
  expect shared_by([eight_cropped, "10;17 20;34 31;53 42;10", eight_whole]).is_empty()
  expect shared_by([eight_cropped, "10;17 20;34 30;51 41;08 52;25 62;42", eight_whole]).is_empty()
  expect shared_by(["10 20 ?3 ?3", "10 20 - - ?5 ?5", "10 20 30 40 50 60"]).is_empty()
}

test "two different guesses perhaps share a mistake if one amount fits both" {
  // Both copies may be out by -1;02.
  expect shared_by([
    "10;? 20;? 29;? 40;?",
    each("?;17 ?;34 ?;49 ?;06", "?;17 ?;34 - - ?;23 ?;40"),
    eight_whole,
  ]) == ["row 3: 0 [] [1]"]

  // Rows 3 and 4 call for whole degrees, and the rows below them don't.
  expect shared_by([eight_cropped, "?;17 ?;34 ?;51 ?;08 ?;20 ?;37", eight_whole]).is_empty()
}

test "a fragment perhaps shares a guessed mistake, though it's out by another amount" {
  expect shared_by([eight_cropped, "10;17 20;34 31;45", eight_whole]) == ["row 3: 1 [] [0]"]
  expect shared_by(["10;? 20;? ? 42;? 52;? 62;?", "10;17 20;34 31;53", eight_whole])
    == ["row 3: 1 [] [0]"]
}

test "a slip that cropping would hide isn't shared with a cropped copy" {
  expect shared_by([eight_cropped, "10;17 20;34 31;51 42;08 52;35 62;42 72;59", eight_whole])
    == ["row 3: 1 [] [0]"]
}

test "a mistake on top of a guess is never certainly shared, though its own entries are legible" {
  legible = "10;17 20;34 31;51 42;08 52;25 63;47 74;04 84;21"
  expect shared_by([
    "10;? 20;? 31;? 42;? 52;? 63;47 74;04 84;21",
    legible,
    eight_whole,
    eight_whole,
  ]) == ["row 3: 1 [] [0]", "row 6: 1 [] [0]"]
}

test "an entry that's wholly lost doesn't tell a copy apart from a cropped one" {
  expect shared_by([eight_cropped, "10;17 20;34 31;53 ?", eight_whole]) == ["row 3: 1 [] [0]"]
}
