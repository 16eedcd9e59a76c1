import ./printed { shared_by, shared_in }
import ./samples { by_tens, eight_cropped, eight_whole, six_cropped, six_whole }

test "a slip is shared only by copies with the same wrong number in the same row" {
  expect shared_by(["10 27 30 40", "10 28 30 40", "10 027 30 40", "10 20 27 40"])
    == ["row 2: 0 [2] []"]
}

test "a damaged slip is only perhaps the same as each that it matches" {
  expect shared_by(["10 7? 30 40", "10 70 30 40", "10 75 30 40", "10 ? 30 40"])
    == ["row 2: 1 [] [0]", "row 2: 2 [] [0]"]
}

test "a slip that's damaged or out of range is matched across notations" {
  expect shared_by(["10;00 47;3? 30;00 40;00", "0s10;00 1s17;3? 1s0;00 1s10;00"])
    == ["row 2: 0 [] [1]"]
  expect shared_by(["10;00 20;73 30;00 40;00", "0s10;00 0s20;73 1s0;00 1s10;00"])
    == ["row 2: 0 [1] []"]
}

test "a carried mistake is shared once, by copies that have the same amount" {
  expect shared_by(["10 20 33 43 53 63", "10 20 33 43 53 63", "10 20 35 45 55 65"])
    == ["row 3: 0 [1] []"]
}

test "a carried mistake is shared even on top of one that isn't" {
  expect shared_by(["10 25 35 45 58 68 78", "10 20 30 40 53 63 73"]) == ["row 5: 0 [1] []"]
}

test "a copy that has lost the deciding row only perhaps shares either mistake" {
  expect shared_by(["10 20 33 43 53 63", "10 20 ? 43 53 63", "10 20 30 43 53 63"])
    == ["row 3: 0 [] [1]", "row 4: 2 [] [1]"]
}

test "two copies still share a mistake when a third only perhaps has it" {
  sound = "10 20 30 40 50 60"
  clear = "10 20 30 43 53 63"
  unclear = "10 20 ? 43 53 63"
  expect shared_by([unclear, clear, clear, sound]) == ["row 4: 1 [2] [0]"]
  expect shared_by(["10 20 33 43 53 63", unclear, unclear, sound])
    == ["row 3: 0 [] [1, 2]", "row 4: 1 [2] [0]"]
}

test "two damaged slips may be the same, though each may be another copy's" {
  expect shared_by(["10 70 30 40", "10 7? 30 40", "10 ?5 30 40", "10 85 30 40"])
    == ["row 2: 0 [] [1]", "row 2: 3 [] [2]", "row 2: 1 [] [0, 2]"]
}

test "going back to the true values isn't shared" {
  sound = "10 20 30 40 50 60 70 80"
  expect shared_by(["10 23 33 43 53 60 70 80", "10 25 35 45 55 60 70 80", sound]).is_empty()
}

test "the author's rounding isn't a shared error" {
  rounded = "10 21 31 41 52 62 72 82 93 103"
  expect shared_by([rounded, rounded]).is_empty()
}

test "a guess is listed under a mistake that isn't guessed, even one that shows later" {
  expect shared_by([eight_cropped, "10;17 20;34 - - 52;25 62;42 72;59 83;16", eight_whole])
    == ["row 5: 1 [] [0]"]
  expect shared_by([eight_cropped, "10;17 20;34 - - 52;20 62;37 72;54 83;11", eight_whole])
    == ["row 5: 1 [] [0]"]
}

test "two guesses that are both under a later mistake get no line of their own" {
  expect shared_by([
    eight_cropped,
    eight_cropped,
    "10;17 20;34 - - 52;25 62;42 72;59 83;16",
    eight_whole,
  ]) == ["row 5: 2 [] [0, 1]"]
}

test "a mistake on top of a guess is never certainly shared, though its own entries are legible" {
  legible = "10;17 20;34 31;51 42;08 52;25 63;47 74;04 84;21"
  expect shared_by([
    "10;? 20;? 31;? 42;? 52;? 63;47 74;04 84;21",
    legible,
    eight_whole,
    eight_whole,
  ]) == ["row 3: 1 [] [0]", "row 6: 1 [] [0]"]
}

test "copies with one slip are listed once, though only one of them may be carrying it" {
  copies: List<Str> = [by_tens, "10 20 33 40 50 60", "10 20 33", "- - 33 43 53 63"]
  expect shared_in(copies) == ["slip at row 3 (33) | B, C | D"]
}

test "two equal guesses are only perhaps the same" {
  expect shared_in([six_whole, six_cropped, six_cropped])
    == ["+1;00 carried from row 3 (amount guessed) | B | C"]
}
