// These go through the ways in which an error may match a run, and then try them on drawn copies.
import ./faults { Copying, Degrees, Increment, by_25s, copied, written }
import ./printed { shared_by, shared_in, summary_of, text_on }
import ./report
import ./samples { by_tens, eight_cropped, eight_whole, from_entries, six_cropped, six_whole }

test "a slip with the first wrong number of a carried mistake perhaps shares it" {
  copies: List<Str> = ["10 20 33 43 53 63 73", "10 20 33 40 53 63 73", "10 20 30 40 50 60 70"]
  expect text_on(from_entries(copies)).contains("slip at row 3 (33); +3 carried from row 5")
  expect shared_in(copies) == ["+3 carried from row 3 | A | B"]
}

test "a slip only perhaps shares a carried mistake that starts on the very same number" {
  sound = "10 20 30 40 50 60 70 80"
  carrying = "10 23 33 43 53 63 73 83"
  expect shared_by([carrying, each("10 23 30 40 50 60 70 80", "10 023 ? 40"), sound])
    == ["row 2: 0 [] [1]"]
  expect shared_by([carrying, each("10 24 30 40", "10 ?3 30 40", "10 20 33 40", "10 20 23"), sound])
    .is_empty()
}

test "a copy that breaks off just after a carried mistake perhaps shares it" {
  expect shared_in([by_tens, "10 20 33 43 53 63 73 83 93", "10 20 33"])
    == ["+3 carried from row 3 | B | C"]
}

test "a copy with too little of a carried mistake to call it one perhaps shares it" {
  expect shared_in([by_tens, "10 20 33 43 53 60 70 80 90", "10 20 33 ? 53 60 70 80 90"])
    == ["+3 carried from row 3 | B | C"]
  expect shared_in([by_tens, by_tens, "10 20 33 43 53 63 73 83 93", "10 20 ?3 ?3 ?3 ?3 ?3 ?3 ?3"])
    == ["+3 carried from row 3 | C | D"]
}

test "a copy that only shows the sum of two carried mistakes perhaps shares the second" {
  expect shared_in([by_tens, "10 20 33 43 58 68 78 88 98", "- - - - - 68 78 88 98"])
    == ["+5 carried from row 5 | B | C"]
}

test "carried mistakes of different amounts aren't shared, though no row tells them apart" {
  copies: List<Str> = ["10 20 33 43", "10 20 - - 55 65", "10 20 30 40 50 60"]
  text = text_on(from_entries(copies))
  expect summary_of("A", text).ends_with("  +3 carried from row 3")
  expect summary_of("B", text).ends_with("  +5 carried from row 5")
  expect text.ends_with("Shared errors\nNone.\n")
}

test "a slip isn't taken for a trace of a carried mistake that its copy is seen to lack" {
  sound = "10 20 30 40 50 60 70 80"
  carrying = "10 20 33 43 53 63 73 83"
  expect shared_by([carrying, "10 20 30 - 53", sound]).is_empty()
  expect shared_by([carrying, "10 20 - 43 ? 60", sound]).is_empty()
  expect shared_by([carrying, "10 20 34", sound]).is_empty()
  expect shared_by(["10 20 30 43 53 63", "10 20 33", sound]).is_empty()
  expect shared_by(["- - - - 53 63 73", "10 23 30 40", sound]).is_empty()
  expect shared_by(["10 23 33 43 50 60 70", "10 - - - - - 73", sound]).is_empty()
}

test "a fragment perhaps shares a mistake that may have begun before the other copy does" {
  expect shared_by(["- - - 43 53 63", "10 20 33", "10 20 30 40 50 60"]) == ["row 3: 1 [] [0]"]
}

test "a guess perhaps shares a mistake of another amount, which heads the line" {
  legible = "10;17 20;34 31;53 42;10 52;27 62;44"
  text = text_on(from_entries([six_whole, six_cropped, legible]))
  expect text.contains("31;? [read 31;51, carries +1;00, doubtful]  31;53 [carries +1;02]\n")
  expect shared_in([six_whole, six_cropped, legible]) == ["+1;02 carried from row 3 | C | B"]
}

test "a guess is only compared with a mistake while that runs" {
  expect shared_by([eight_cropped, "10;17 20;34 31;53 42;10 55;27 65;44 76;01 86;18", eight_whole])
    == ["row 3: 1 [] [0]"]
}

test "a guess doesn't share a mistake that its entries rule out, in any row" {
  expect shared_by([eight_cropped, "10;17 20;34 32;51 43;08 53;25 63;42", eight_whole]).is_empty()
  expect shared_by([eight_cropped, "10;17 20;34 31;53 42;10", eight_whole]).is_empty()
  expect shared_by([eight_cropped, "10;17 20;34 30;51 41;08 52;25 62;42", eight_whole]).is_empty()
  expect shared_by(["10 20 ?3 ?3", "10 20 - - ?5 ?5", "10 20 30 40 50 60"]).is_empty()
}

test "two different guesses perhaps share a mistake if one amount fits both" {
  // Both copies may be out by -1;02.
  expect shared_by([
    "10;? 20;? 29;? 40;?",
    each("?;17 ?;34 ?;49 ?;06", "?;17 ?;34 - - ?;23 ?;40"),
    eight_whole,
  ]) == ["row 3: 0 [] [1]"]

  // Rows 3 and 4 call for whole degrees, and the rows below them don't.
  expect shared_by([eight_cropped, "?;17 ?;34 ?;51 ?;08 ?;20 ?;37", eight_whole]).is_empty()
}

test "a fragment perhaps shares a guessed mistake, though it's out by another amount" {
  expect shared_by([eight_cropped, "10;17 20;34 31;45", eight_whole]) == ["row 3: 1 [] [0]"]
  expect shared_by(["10;? 20;? ? 42;? 52;? 62;?", "10;17 20;34 31;53", eight_whole])
    == ["row 3: 1 [] [0]"]
}

test "a slip that cropping would hide isn't shared with a cropped copy" {
  expect shared_by([eight_cropped, "10;17 20;34 31;51 42;08 52;35 62;42 72;59", eight_whole])
    == ["row 3: 1 [] [0]"]
}

test "an entry that's wholly lost doesn't tell a copy apart from a cropped one" {
  expect shared_by([eight_cropped, "10;17 20;34 31;53 ?", eight_whole]) == ["row 3: 1 [] [0]"]
}

const adds_62 = "10;17 20;34 30;51 42;10 52;27 62;44"

test "a cropped copy perhaps shares a mistake that it adds to one of its own" {
  expect text_on(from_entries([six_whole, adds_62, "10;17 22;34 32;51 44;? 54;? 64;?"])) == """
    Rounding habit: undecided, since truncation and rounding fit equally well
    Constants are for a step of 1 in the argument.

    Under truncation
    Constant: 10;17 to 10;17,09,59 (shortest: 10;17)
    Copy  Accepted  Carrying  Slips  Lost  Errors
    A            6         0      0     0
    B            3         3      0     0  +1;02 carried from row 4
    C            1         5      0     0  +2;00 carried from row 2; +1;00 carried from row 4 (amount guessed)

    Under rounding
    Constant: 10;16,55 to 10;17,04,59 (shortest: 10;17)
    Copy  Accepted  Carrying  Slips  Lost  Errors
    A            6         0      0     0
    B            3         3      0     0  +1;02 carried from row 4
    C            1         5      0     0  +2;00 carried from row 2; +1;00 carried from row 4 (amount guessed)

    Annotated table, by truncation
    Row  Recomputed  A      B                      C
      1  10;17       10;17  10;17                  10;17
      2  20;34       20;34  20;34                  22;34 [carries +2;00]
      3  30;51       30;51  30;51                  32;51 [carries +2;00]
      4  41;08       41;08  42;10 [carries +1;02]  44;? [read 44;08, carries +3;00, doubtful]
      5  51;25       51;25  52;27 [carries +1;02]  54;? [read 54;25, carries +3;00, doubtful]
      6  61;42       61;42  62;44 [carries +1;02]  64;? [read 64;42, carries +3;00, doubtful]

    Shared errors
    Error                     In  Perhaps in
    +1;02 carried from row 4  B   C

    """
}

test "it makes no difference which copy has the earlier mistake, or if the trace is a slip" {
  expected: List<Text> = ["+1;02 carried from row 4 | B | C"]
  expect shared_in([
    six_whole,
    "10;17 22;34 32;51 44;10 54;27 64;44",
    "10;17 20;34 30;51 42;? 52;? 62;?",
  ]) == expected
  expect shared_in([six_whole, adds_62, "10;17 22;34 32;51 44;10"]) == expected
}

test "a mistake of its own doesn't link a copy whose entries rule the other's out" {
  rest = each("45;? 55;? 65;?", "44;11", "44;10 53;25 63;42", "43;08 54;? 64;?", "43;08 54;27")
  expect shared_in([six_whole, adds_62, "10;17 22;34 32;51 {rest}"]).is_empty()
}

const adds_60 = "10;17 20;34 30;51 42;08 52;25 62;42 72;59 83;16"
const opens_cropped = "10;17 20;34 30;51 42;? 52;? 62;47 73;04 83;21"

test "a mistake that opens with damaged entries perhaps shares one that those fit" {
  expect text_on(from_entries([eight_whole, adds_60, opens_cropped])) == """
    Rounding habit: undecided, since truncation and rounding fit equally well
    Constants are for a step of 1 in the argument.

    Under truncation
    Constant: 10;17 to 10;17,07,29 (shortest: 10;17)
    Copy  Accepted  Carrying  Slips  Lost  Errors
    A            8         0      0     0
    B            3         5      0     0  +1;00 carried from row 4
    C            3         5      0     0  +1;05 carried from row 4

    Under rounding
    Constant: 10;16,56,15 to 10;17,03,44 (shortest: 10;17)
    Copy  Accepted  Carrying  Slips  Lost  Errors
    A            8         0      0     0
    B            3         5      0     0  +1;00 carried from row 4
    C            3         5      0     0  +1;05 carried from row 4

    Annotated table, by truncation
    Row  Recomputed  A      B                      C
      1  10;17       10;17  10;17                  10;17
      2  20;34       20;34  20;34                  20;34
      3  30;51       30;51  30;51                  30;51
      4  41;08       41;08  42;08 [carries +1;00]  42;? [read 42;13, carries +1;05]
      5  51;25       51;25  52;25 [carries +1;00]  52;? [read 52;30, carries +1;05]
      6  61;42       61;42  62;42 [carries +1;00]  62;47 [carries +1;05]
      7  71;59       71;59  72;59 [carries +1;00]  73;04 [carries +1;05]
      8  82;16       82;16  83;16 [carries +1;00]  83;21 [carries +1;05]

    Shared errors
    Error                     In  Perhaps in
    +1;00 carried from row 4  B   C

    """
}

test "it's listed under the mistake that it may share, and not the other way round" {
  expect shared_in([eight_whole, opens_cropped, adds_60]) == ["+1;00 carried from row 4 | C | B"]
  expect shared_in([eight_whole, adds_60, opens_cropped, opens_cropped])
    == ["+1;00 carried from row 4 | B | C, D", "+1;05 carried from row 4 | C, D"]

  // A guess can't head that line, though.
  guessed = "10;17 20;34 30;51 42;? 52;? 62;? 72;? 83;?"
  expect shared_in([eight_whole, guessed, opens_cropped]) == ["+1;05 carried from row 4 | C | B"]
}

test "every damaged entry that it opens with has to fit, from the same row" {
  opening = each("30;51 42;? 52;3?", "30;51 42;? 57;?", "30;51 42;13 52;?", "31;? 42;? 52;?")
  copies: List<Str> = [eight_whole, adds_60, "10;17 20;34 {opening} 62;47 73;04 83;21"]
  expect shared_in(copies).is_empty()
}

type Wear = whole | torn_off | lost | digit_lost(Bool)

fn worn(entry: Str, wear: Wear) -> Text {
  match wear {
    :whole => entry
    :torn_off => "-"
    :lost => "?"
    :digit_lost(is_last) => if is_last { "{entry[..2]}?" } else { "{entry[..1]}?{entry[2..]}" }
  }
}

test "a worn copy that still shows an error is listed with the copy that it once matched" (
  rows: [(Copying, Wear); 9],
) {
  if rows.all(row => row.1 is :torn_off) { return }
  entries = copied(rows.map(row => row.0))
  remains = List.filled_by(9, at => worn(entries[at], rows[at].1)).join(" ")
  copies: List<Str> = [by_25s, by_25s, entries.join(" "), remains]
  text = report.on(from_entries(copies)) else return
  if summary_of("D", text).contains(" row ") {
    expect shared_in(copies).any(line => line.has('C') and line.has('D'))
  }
}

test "a slip is listed with any error that starts on the same number, whatever follows" (
  above: [Copying; 3],
  ours: [Copying; 6],
  theirs: [Copying; 6],
) {
  entries = [ours, theirs].map(below => copied(copy above[..] + copy below[..]))
  copies: List<Str> = [by_25s, by_25s, entries[0].join(" "), entries[1].join(" ")]
  text = report.on(from_entries(copies)) else return
  for row in 1..=9 {
    slip = "slip at row {row}"
    errors = ["C", "D"].map(name => summary_of(name, text))
    if entries[0][row - 1] == entries[1][row - 1]
        and errors.any(each => each.contains(slip))
        and errors.all(each => each.contains(slip) or each.contains("carried from row {row}")) {
      expect shared_in(copies).any(line => {
        line.contains("row {row}") and line.has('C') and line.has('D')
      })
    }
  }
}

type Minutes = Int where 0 <= it < 60
type Remains = minutes_lost | degrees_lost | one_row

// Twelve rows, with each amount carried from its row.
fn carrying(increment: Increment, mistakes: [(Int, Int)]) -> List<Int> {
  List.filled_by(12, at => {
    (at + 1) * increment + mistakes.sum(((row, amount)) => if row <= at + 1 { amount } else { 0 })
  })
}

fn in_full(values: [Int]) -> Text { values.map(value => written(value, :sound)).join(" ") }

fn what_remains(values: [Int], remains: Remains) -> Text {
  match remains {
    :minutes_lost => values.map(value => "{value / 60 % 360};?").join(" ")
    :degrees_lost => values.map(value => written(value, :blotted)).join(" ")
    :one_row => in_full(values[..1])
  }
}

test "what's left of a shared mistake is listed, whatever either copy carried before it" (
  increment: Increment,
  degrees: Degrees,
  minutes: Minutes,
  earlier: (u8, u8),
  remains: Remains,
) {
  shared = (7, 60 * degrees + minutes)
  sound = in_full(carrying(increment, []))
  clear = in_full(carrying(increment, [(2, Int(earlier.0)), shared]))
  values = carrying(increment, [(3, Int(earlier.1)), shared])
  worn_down = "{in_full(values[..6])} {what_remains(values[6..], remains)}"
  copies: List<Str> = [sound, sound, clear, worn_down]

  // If what's left has the true values, it either shows nothing or is put right, which isn't
  // shared.
  errors = summary_of("D", text_on(from_entries(copies)))
  expect shared_in(copies).any(line => line.ends_with("carried from row 7 | C | D"))
    == (errors.contains("slip at row 7") or errors.contains("carried from row 7"))
}

test "damaged entries that share a mistake are listed, whatever their copy adds after them" (
  increment: Increment,
  degrees: Degrees,
  minutes: Minutes,
  earlier: u8,
  later: u8,
  is_cropped: Bool,
) {
  shared = (6, 60 * degrees + minutes)
  sound = in_full(carrying(increment, []))
  clear = in_full(carrying(increment, [shared]))

  // The later mistake is in the place that's lost, so that the damaged entries may fit it too.
  own = (8, if is_cropped { Int(later) % 60 } else { Int(later) * 60 })
  values = carrying(increment, [(2, Int(earlier)), shared, own])
  damaged = what_remains(values[5..7], if is_cropped { :minutes_lost } else { :degrees_lost })
  copies: List<Str> = [
    sound,
    sound,
    "{in_full(values[..5])} {damaged} {in_full(values[7..])}",
    clear,
  ]
  if summary_of("C", text_on(from_entries(copies))).contains("carried from row 6") {
    expect shared_in(copies).any(line => line.contains("row 6") and line.has('C') and line.has('D'))
  }
}
