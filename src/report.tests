import ./printed { shared_in, summary_of, text_on }
import ./samples { by_tens, eight_whole, from_entries, from_files, six_cropped, six_whole }
import ./scribes
import ./synopsis { Settings }

test "a whole report" {
  expect text_on(from_entries(["10 27 30 40 53 63", "10 27 30 40 50 60", "10 ?7 30 ? 50"])) == """
    Rounding habit: undecided, since truncation and rounding fit equally well
    Constants are for a step of 1 in the argument.

    Under truncation
    Constant: 10 to 10;09,59 (shortest: 10)
    Copy  Accepted  Carrying  Slips  Lost  Errors
    A            3         2      1     0  slip at row 2 (27); +3 carried from row 5
    B            5         0      1     0  slip at row 2 (27)
    C            3         0      1     1  slip at row 2 (?7)

    Under rounding
    Constant: 9;55 to 10;04,59 (shortest: 10)
    Copy  Accepted  Carrying  Slips  Lost  Errors
    A            3         2      1     0  slip at row 2 (27); +3 carried from row 5
    B            5         0      1     0  slip at row 2 (27)
    C            3         0      1     1  slip at row 2 (?7)

    Annotated table, by truncation
    Row  Recomputed  A                 B                 C
      1  10          10                10                10
      2  20          27 [slip for 20]  27 [slip for 20]  ?7 [slip for 20]
      3  30          30                30                30
      4  40          40                40                ? [read 40]
      5  50          53 [carries +3]   50                50
      6  60          63 [carries +3]   60                -

    Shared errors
    Error               In    Perhaps in
    slip at row 2 (27)  A, B  C

    """
}

test "an error that's only shared under one of two equal fits is doubtful" {
  text = text_on(from_entries(["10 20 31 42", "10 20 31 42"]))
  expect text.cut_text("Shared errors").1 is some(list) and list.contains("[doubtful]  A, B")
}

test "a shared error is doubtful if another fit explains it away in any of its copies" {
  // With a larger constant, the second copy's 41 carries -1, and only the first copy's is a slip.
  var copies: List<Str> = ["10 22 32 41 53 64 74", "10 21 31 41 52 63 73"]
  if each(false, true) { copies.reverse() }
  expect text_on(from_entries(copies)).ends_with("slip at row 4 (41) [doubtful]  A, B\n")
}

test "a rule that can't fit is said to" {
  text = text_on(from_entries(["10 21 31"]))
  expect text.contains("Shared errors\nNone.")
  expect text_on(from_entries(["11 21"]))
    .contains("Under truncation\nEvery constant needs too many")
}

test "a table with a radix gets a hint, until its epoch is given" {
  file = "20 107\n21 117\n22 127\n23 137\n24 147"
  expect text_on(from_files([file])).contains("use --epoch or --radix")

  with_epoch = text_on(from_files([file], Settings { epoch: 20 }))
  expect with_epoch.contains("Radix: 107") and not with_epoch.contains("--epoch")
}

test "the hint is given though the first row is lost, or the radix is miscopied" {
  lost = from_files(["20 ?\n21 117\n22 127\n23 137\n24 147"])
  expect text_on(lost).contains("use --epoch or --radix")

  miscopied = from_files(["20 101\n21 117\n22 127\n23 137\n24 147"], Settings { epoch: 20 })
  expect text_on(miscopied).contains("use --epoch or --radix")
}

test "a cropped table gets a report, and no hint about a radix" {
  expect text_on(from_entries(["10;? 20;? 30;? 47;? 51;? 61;?"])) == """
    Rounding habit: undecided, since truncation and rounding fit equally well
    Constants are for a step of 1 in the argument.

    Under truncation
    Constant: 10;12 to 10;19,59 (shortest: 10;12)
    Copy  Accepted  Carrying  Slips  Lost  Errors
    A            5         0      1     0  slip at row 4 (47;?)

    Under rounding
    Constant: 10;11,54 to 10;19,49 (shortest: 10;12)
    Copy  Accepted  Carrying  Slips  Lost  Errors
    A            5         0      1     0  slip at row 4 (47;?)

    Annotated table, by truncation
    Row  Recomputed      A
      1  10;12 to 10;19  10;? [read 10;12 to 10;19, doubtful]
      2  20;24 to 20;39  20;? [read 20;24 to 20;39, doubtful]
      3  30;36 to 30;59  30;? [read 30;36 to 30;59]
      4  40;48 to 41;19  47;? [slip for 40;48 to 41;19]
      5  51;00 to 51;39  51;? [read 51;00 to 51;39]
      6  61;12 to 61;59  61;? [read 61;12 to 61;59, doubtful]

    Shared errors
    None.

    """
}

test "an entry only counts as legible if all its damage is in the last place of its fraction" {
  expect on(from_entries([each("10;1?", "10;?7", "10;??", "10;17,?", "0s10;?")])) is not none
  expect on(from_entries([each("1?", "0,1?", "1?;?", "10;?,05", "10;1?,?", "370;?", "10;7?")]))
    is none
}

test "ranges that aren't listed are counted" {
  expect text_on(from_files(["1 ?\n7 70"])).contains("In all, 7 ranges fit equally well.")
}

type Fate = sound | one_over | out_of_range | blotted | smudged | lost | in_signs
type Increment = Int where 0 <= it < 360 * 60

fn written(value: Int, fate: Fate) -> Text {
  degrees = value / 60 % 360
  minutes = value % 60
  match fate {
    :sound => "{degrees};{minutes}"
    :one_over => "{degrees};{minutes + 1}"
    :out_of_range => "{degrees + 360};{minutes + 60}"
    :blotted => "?;{minutes}"
    :smudged => "{degrees};{minutes / 10}?"
    :lost => "?"
    :in_signs => "{degrees / 30}s{degrees % 30};{minutes}"
  }
}

test "whatever befalls a copy, each of its entries is printed unchanged in its row" (
  increment: Increment,
  fates: [Fate; 8],
) {
  sound = List.filled_by(8, at => written((at + 1) * increment, :sound)).join(" ")
  entries = List.filled_by(8, at => written((at + 1) * increment, fates[at]))
  text = text_on(from_entries([sound, sound, sound, entries.join(" ")]))
  lines = (text.cut_text("Annotated table").1 else panic("there's no table")).lines()
  for at, entry in entries {
    cell = (lines[2 + at].split_text("  ").last() else panic("there's no cell")).trim()
    expect cell.cut(' ').0 == entry

    is_wrong = fates[at] is :one_over | :out_of_range
    if is_wrong {
      expect cell.contains("[slip for") or cell.contains("[carries")
    }

    if not is_wrong { expect not cell.contains("slip") }
  }
}

type Radix = Int where 0 <= it < 360

test "just the tables that start from a radix get the hint, whatever befalls their first row" (
  radix: Radix,
  fates: [Fate; 2],
) {
  copies = fates.map(fate => {
    List
      .filled_by(
        12,
        at => written(radix * 60 + (at + 1) * 617, if at == 0 { fate } else { :sound }),
      )
      .join(" ")
  })

  text = text_on(from_entries(copies.map(each => each[..])))
  expect text.contains("use --epoch or --radix") == (radix != 0)
}

test "a copy that breaks off just after a carried mistake perhaps shares it" {
  expect shared_in([by_tens, "10 20 33 43 53 63 73 83 93", "10 20 33"])
    == ["+3 carried from row 3 | B | C"]
}

test "a copy with too little of a carried mistake to call it one perhaps shares it" {
  expect shared_in([by_tens, "10 20 33 43 53 60 70 80 90", "10 20 33 ? 53 60 70 80 90"])
    == ["+3 carried from row 3 | B | C"]
  expect shared_in([by_tens, by_tens, "10 20 33 43 53 63 73 83 93", "10 20 ?3 ?3 ?3 ?3 ?3 ?3 ?3"])
    == ["+3 carried from row 3 | C | D"]
}

test "a copy that only shows the sum of two carried mistakes perhaps shares the second" {
  expect shared_in([by_tens, "10 20 33 43 58 68 78 88 98", "- - - - - 68 78 88 98"])
    == ["+5 carried from row 5 | B | C"]
}

test "copies with one slip are listed once, though only one of them may be carrying it" {
  copies: List<Str> = [by_tens, "10 20 33 40 50 60", "10 20 33", "- - 33 43 53 63"]
  expect shared_in(copies) == ["slip at row 3 (33) | B, C | D"]
}

test "an error that's only shared under a range that the table isn't annotated by is listed" {
  // With a constant of 10;30, both copies have 30 for 31 or 32.
  expect shared_in(["10 ? 30 42", "10 21 30 ?"]) == ["slip at row 3 (30) [doubtful] | A, B"]
}

test "a slip with the first wrong number of a carried mistake perhaps shares it" {
  copies: List<Str> = ["10 20 33 43 53 63 73", "10 20 33 40 53 63 73", "10 20 30 40 50 60 70"]
  expect text_on(from_entries(copies)).contains("slip at row 3 (33); +3 carried from row 5")
  expect shared_in(copies) == ["+3 carried from row 3 | A | B"]
}

test "carried mistakes of different amounts aren't shared, though no row tells them apart" {
  copies: List<Str> = ["10 20 33 43", "10 20 - - 55 65", "10 20 30 40 50 60"]
  text = text_on(from_entries(copies))
  expect summary_of("A", text).ends_with("  +3 carried from row 3")
  expect summary_of("B", text).ends_with("  +5 carried from row 5")
  expect text.ends_with("Shared errors\nNone.\n")
}

test "a cropped copy's carried mistake is one error, whose amount is guessed" {
  expect text_on(from_entries([six_whole, six_cropped])) == """
    Rounding habit: undecided, since truncation and rounding fit equally well
    Constants are for a step of 1 in the argument.

    Under truncation
    Constant: 10;17 to 10;17,09,59 (shortest: 10;17)
    Copy  Accepted  Carrying  Slips  Lost  Errors
    A            6         0      0     0
    B            2         4      0     0  +1;00 carried from row 3 (amount guessed)

    Under rounding
    Constant: 10;16,55 to 10;17,04,59 (shortest: 10;17)
    Copy  Accepted  Carrying  Slips  Lost  Errors
    A            6         0      0     0
    B            2         4      0     0  +1;00 carried from row 3 (amount guessed)

    Annotated table, by truncation
    Row  Recomputed  A      B
      1  10;17       10;17  10;? [read 10;17]
      2  20;34       20;34  20;? [read 20;34]
      3  30;51       30;51  31;? [read 31;51, carries +1;00, doubtful]
      4  41;08       41;08  42;? [read 42;08, carries +1;00, doubtful]
      5  51;25       51;25  52;? [read 52;25, carries +1;00, doubtful]
      6  61;42       61;42  62;? [read 62;42, carries +1;00, doubtful]

    Shared errors
    None.

    """
}

test "an amount is guessed from single digits too" {
  text = text_on(from_entries(["10 20 30 40 50 60", "10 20 ?3 ?3 ?3 ?3"]))
  expect summary_of("B", text)
    .ends_with("2         4      0     0  +3 carried from row 3 (amount guessed)")
  for tens in 3..=6 {
    expect text.contains("?3 [read {tens}3, carries +3, doubtful]\n")
  }
}

test "a guess perhaps shares a mistake of another amount, which heads the line" {
  legible = "10;17 20;34 31;53 42;10 52;27 62;44"
  text = text_on(from_entries([six_whole, six_cropped, legible]))
  expect text.contains("31;? [read 31;51, carries +1;00, doubtful]  31;53 [carries +1;02]\n")
  expect shared_in([six_whole, six_cropped, legible]) == ["+1;02 carried from row 3 | C | B"]
}

test "two equal guesses are only perhaps the same" {
  expect shared_in([six_whole, six_cropped, six_cropped])
    == ["+1;00 carried from row 3 (amount guessed) | B | C"]
}

test "a slip elsewhere in the copy doesn't make a guess certain" {
  legible = "10;17 20;34 30;51 42;08 52;25 62;42"
  expect text_on(from_entries([six_whole, legible, "10;17 21;34 30;51 42;? 52;? 62;?"])) == """
    Rounding habit: undecided, since truncation and rounding fit equally well
    Constants are for a step of 1 in the argument.

    Under truncation
    Constant: 10;17 to 10;17,09,59 (shortest: 10;17)
    Copy  Accepted  Carrying  Slips  Lost  Errors
    A            6         0      0     0
    B            3         3      0     0  +1;00 carried from row 4
    C            2         3      1     0  slip at row 2 (21;34); +1;00 carried from row 4 (amount guessed)

    Under rounding
    Constant: 10;16,55 to 10;17,04,59 (shortest: 10;17)
    Copy  Accepted  Carrying  Slips  Lost  Errors
    A            6         0      0     0
    B            3         3      0     0  +1;00 carried from row 4
    C            2         3      1     0  slip at row 2 (21;34); +1;00 carried from row 4 (amount guessed)

    Annotated table, by truncation
    Row  Recomputed  A      B                      C
      1  10;17       10;17  10;17                  10;17
      2  20;34       20;34  20;34                  21;34 [slip for 20;34]
      3  30;51       30;51  30;51                  30;51
      4  41;08       41;08  42;08 [carries +1;00]  42;? [read 42;08, carries +1;00, doubtful]
      5  51;25       51;25  52;25 [carries +1;00]  52;? [read 52;25, carries +1;00, doubtful]
      6  61;42       61;42  62;42 [carries +1;00]  62;? [read 62;42, carries +1;00, doubtful]

    Shared errors
    Error                     In  Perhaps in
    +1;00 carried from row 4  B   C

    """
}

test "an amount that's legible in one stretch is still a guess in another" {
  text = text_on(from_entries([by_tens, "13 23 33 40 50 60 ?3 ?3 ?3"]))
  expect summary_of("B", text).ends_with(
    "  +3 carried from row 1; put right at row 4; +3 carried from row 7 (amount guessed)"
  )
  expect text.count("carries +3]") == 3 and text.count("carries +3, doubtful]") == 3
}

const adds_62 = "10;17 20;34 30;51 42;10 52;27 62;44"

test "a cropped copy perhaps shares a mistake that it adds to one of its own" {
  expect text_on(from_entries([six_whole, adds_62, "10;17 22;34 32;51 44;? 54;? 64;?"])) == """
    Rounding habit: undecided, since truncation and rounding fit equally well
    Constants are for a step of 1 in the argument.

    Under truncation
    Constant: 10;17 to 10;17,09,59 (shortest: 10;17)
    Copy  Accepted  Carrying  Slips  Lost  Errors
    A            6         0      0     0
    B            3         3      0     0  +1;02 carried from row 4
    C            1         5      0     0  +2;00 carried from row 2; +1;00 carried from row 4 (amount guessed)

    Under rounding
    Constant: 10;16,55 to 10;17,04,59 (shortest: 10;17)
    Copy  Accepted  Carrying  Slips  Lost  Errors
    A            6         0      0     0
    B            3         3      0     0  +1;02 carried from row 4
    C            1         5      0     0  +2;00 carried from row 2; +1;00 carried from row 4 (amount guessed)

    Annotated table, by truncation
    Row  Recomputed  A      B                      C
      1  10;17       10;17  10;17                  10;17
      2  20;34       20;34  20;34                  22;34 [carries +2;00]
      3  30;51       30;51  30;51                  32;51 [carries +2;00]
      4  41;08       41;08  42;10 [carries +1;02]  44;? [read 44;08, carries +3;00, doubtful]
      5  51;25       51;25  52;27 [carries +1;02]  54;? [read 54;25, carries +3;00, doubtful]
      6  61;42       61;42  62;44 [carries +1;02]  64;? [read 64;42, carries +3;00, doubtful]

    Shared errors
    Error                     In  Perhaps in
    +1;02 carried from row 4  B   C

    """
}

test "it makes no difference which copy has the earlier mistake, or if the trace is a slip" {
  expected: List<Text> = ["+1;02 carried from row 4 | B | C"]
  expect shared_in([
    six_whole,
    "10;17 22;34 32;51 44;10 54;27 64;44",
    "10;17 20;34 30;51 42;? 52;? 62;?",
  ]) == expected
  expect shared_in([six_whole, adds_62, "10;17 22;34 32;51 44;10"]) == expected
}

test "a mistake of its own doesn't link a copy whose entries rule the other's out" {
  rest = each("45;? 55;? 65;?", "44;11", "44;10 53;25 63;42", "43;08 54;? 64;?", "43;08 54;27")
  expect shared_in([six_whole, adds_62, "10;17 22;34 32;51 {rest}"]).is_empty()
}

const adds_60 = "10;17 20;34 30;51 42;08 52;25 62;42 72;59 83;16"
const opens_cropped = "10;17 20;34 30;51 42;? 52;? 62;47 73;04 83;21"

test "a mistake that opens with damaged entries perhaps shares one that those fit" {
  expect text_on(from_entries([eight_whole, adds_60, opens_cropped])) == """
    Rounding habit: undecided, since truncation and rounding fit equally well
    Constants are for a step of 1 in the argument.

    Under truncation
    Constant: 10;17 to 10;17,07,29 (shortest: 10;17)
    Copy  Accepted  Carrying  Slips  Lost  Errors
    A            8         0      0     0
    B            3         5      0     0  +1;00 carried from row 4
    C            3         5      0     0  +1;05 carried from row 4

    Under rounding
    Constant: 10;16,56,15 to 10;17,03,44 (shortest: 10;17)
    Copy  Accepted  Carrying  Slips  Lost  Errors
    A            8         0      0     0
    B            3         5      0     0  +1;00 carried from row 4
    C            3         5      0     0  +1;05 carried from row 4

    Annotated table, by truncation
    Row  Recomputed  A      B                      C
      1  10;17       10;17  10;17                  10;17
      2  20;34       20;34  20;34                  20;34
      3  30;51       30;51  30;51                  30;51
      4  41;08       41;08  42;08 [carries +1;00]  42;? [read 42;13, carries +1;05]
      5  51;25       51;25  52;25 [carries +1;00]  52;? [read 52;30, carries +1;05]
      6  61;42       61;42  62;42 [carries +1;00]  62;47 [carries +1;05]
      7  71;59       71;59  72;59 [carries +1;00]  73;04 [carries +1;05]
      8  82;16       82;16  83;16 [carries +1;00]  83;21 [carries +1;05]

    Shared errors
    Error                     In  Perhaps in
    +1;00 carried from row 4  B   C

    """
}

test "it's listed under the mistake that it may share, and not the other way round" {
  expect shared_in([eight_whole, opens_cropped, adds_60]) == ["+1;00 carried from row 4 | C | B"]
  expect shared_in([eight_whole, adds_60, opens_cropped, opens_cropped])
    == ["+1;00 carried from row 4 | B | C, D", "+1;05 carried from row 4 | C, D"]

  // A guess can't head that line, though.
  guessed = "10;17 20;34 30;51 42;? 52;? 62;? 72;? 83;?"
  expect shared_in([eight_whole, guessed, opens_cropped]) == ["+1;05 carried from row 4 | C | B"]
}

test "every damaged entry that it opens with has to fit, from the same row" {
  opening = each("30;51 42;? 52;3?", "30;51 42;? 57;?", "30;51 42;13 52;?", "31;? 42;? 52;?")
  copies: List<Str> = [eight_whole, adds_60, "10;17 20;34 {opening} 62;47 73;04 83;21"]
  expect shared_in(copies).is_empty()
}

type Copying = right | slip(scribes.Amount) | carry(scribes.Amount) | put_right
type Wear = whole | torn_off | lost | digit_lost(Bool)

fn worn(entry: Str, wear: Wear) -> Text {
  match wear {
    :whole => entry
    :torn_off => "-"
    :lost => "?"
    :digit_lost(is_last) => if is_last { "{entry[..2]}?" } else { "{entry[..1]}?{entry[2..]}" }
  }
}

const by_25s = "25 50 75 100 125 150 175 200 225"

// What a scribe makes of that table.
fn copied(rows: [Copying]) -> List<Text> {
  var entries = List<Text>(), carried = 0
  for at, copying in rows {
    if copying is :carry(amount) { carried += amount.units }
    if copying is :put_right { carried = 0 }
    slip = if copying is :slip(amount) { amount.units } else { 0 }
    entries.push((25 * (at + 1) + carried + slip).zero_pad(3))
  }

  entries
}

test "a worn copy that still shows an error is listed with the copy that it once matched" (
  rows: [(Copying, Wear); 9],
) {
  if rows.all(row => row.1 is :torn_off) { return }
  entries = copied(rows.map(row => row.0))
  remains = List.filled_by(9, at => worn(entries[at], rows[at].1)).join(" ")
  copies: List<Str> = [by_25s, by_25s, entries.join(" "), remains]
  text = on(from_entries(copies)) else return
  if summary_of("D", text).contains(" row ") {
    expect shared_in(copies).any(line => line.has('C') and line.has('D'))
  }
}

test "a slip is listed with any error that starts on the same number, whatever follows" (
  above: [Copying; 3],
  ours: [Copying; 6],
  theirs: [Copying; 6],
) {
  entries = [ours, theirs].map(below => copied(copy above[..] + copy below[..]))
  copies: List<Str> = [by_25s, by_25s, entries[0].join(" "), entries[1].join(" ")]
  text = on(from_entries(copies)) else return
  for row in 1..=9 {
    slip = "slip at row {row}"
    errors = ["C", "D"].map(name => summary_of(name, text))
    if entries[0][row - 1] == entries[1][row - 1]
        and errors.any(each => each.contains(slip))
        and errors.all(each => each.contains(slip) or each.contains("carried from row {row}")) {
      expect shared_in(copies).any(line => {
        line.contains("row {row}") and line.has('C') and line.has('D')
      })
    }
  }
}

type Degrees = Int where 1 <= it <= 9
type FirstRow = Int where 1 <= it <= 29

test "a cropped copy's mistake in the degrees is one error, and is never given as certain" (
  increment: Increment,
  degrees: Degrees,
  first: FirstRow,
) {
  sound = List.filled_by(30, at => written((at + 1) * increment, :sound))
  trimmed = List.filled_by(30, at => {
    "{((at + 1) * increment / 60 + if at + 1 >= first { degrees } else { 0 }) % 360};?"
  })

  text = text_on(from_entries([sound.join(" "), trimmed.join(" ")]))
  expect summary_of("B", text)
    .ends_with("  +{degrees};00 carried from row {first} (amount guessed)")
  expect text.count("carries") == 31 - first
  expect text.count("carries +{degrees};00, doubtful]") == 31 - first
}

test "an amount is a guess just if no wholly legible entry carries it in its own stretch" (
  rows: [(Copying, Bool); 9],
) {
  entries = copied(rows.map(row => row.0))
  remains = List.filled_by(9, at => if rows[at].1 { "??{entries[at][2..]}" } else { entries[at] })
  copies = from_entries([by_25s, by_25s, by_25s, remains.join(" ")])
  findings = (search.outcomes(copies).first() else return).fits[0].findings[27..]
  for stretch in findings.chunks_by(each => each.carried) {
    is_shown = stretch.any(each => {
      each.verdict is :carried and not each.observation.entry.transcription.has('?')
    })

    expect stretch.all(each => each.is_guessed == (each.carried != 0 and not is_shown))
  }
}

type Minutes = Int where 0 <= it < 60
type Remains = minutes_lost | degrees_lost | one_row

// Twelve rows, with each amount carried from its row.
fn carrying(increment: Increment, mistakes: [(Int, Int)]) -> List<Int> {
  List.filled_by(12, at => {
    (at + 1) * increment + mistakes.sum(((row, amount)) => if row <= at + 1 { amount } else { 0 })
  })
}

fn in_full(values: [Int]) -> Text { values.map(value => written(value, :sound)).join(" ") }

fn what_remains(values: [Int], remains: Remains) -> Text {
  match remains {
    :minutes_lost => values.map(value => "{value / 60 % 360};?").join(" ")
    :degrees_lost => values.map(value => written(value, :blotted)).join(" ")
    :one_row => in_full(values[..1])
  }
}

test "what's left of a shared mistake is listed, whatever either copy carried before it" (
  increment: Increment,
  degrees: Degrees,
  minutes: Minutes,
  earlier: (u8, u8),
  remains: Remains,
) {
  shared = (7, 60 * degrees + minutes)
  sound = in_full(carrying(increment, []))
  clear = in_full(carrying(increment, [(2, Int(earlier.0)), shared]))
  values = carrying(increment, [(3, Int(earlier.1)), shared])
  worn_down = "{in_full(values[..6])} {what_remains(values[6..], remains)}"
  copies: List<Str> = [sound, sound, clear, worn_down]

  // If what's left has the true values, it either shows nothing or is put right, which isn't
  // shared.
  errors = summary_of("D", text_on(from_entries(copies)))
  expect shared_in(copies).any(line => line.ends_with("carried from row 7 | C | D"))
    == (errors.contains("slip at row 7") or errors.contains("carried from row 7"))
}

test "damaged entries that share a mistake are listed, whatever their copy adds after them" (
  increment: Increment,
  degrees: Degrees,
  minutes: Minutes,
  earlier: u8,
  later: u8,
  is_cropped: Bool,
) {
  shared = (6, 60 * degrees + minutes)
  sound = in_full(carrying(increment, []))
  clear = in_full(carrying(increment, [shared]))

  // The later mistake is in the place that's lost, so that the damaged entries may fit it too.
  own = (8, if is_cropped { Int(later) % 60 } else { Int(later) * 60 })
  values = carrying(increment, [(2, Int(earlier)), shared, own])
  damaged = what_remains(values[5..7], if is_cropped { :minutes_lost } else { :degrees_lost })
  copies: List<Str> = [
    sound,
    sound,
    "{in_full(values[..5])} {damaged} {in_full(values[7..])}",
    clear,
  ]
  if summary_of("C", text_on(from_entries(copies))).contains("carried from row 6") {
    expect shared_in(copies).any(line => line.contains("row 6") and line.has('C') and line.has('D'))
  }
}
