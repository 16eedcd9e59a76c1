import ./faults { Copying, Degrees, Fate, Increment, by_25s, copied, written }
import ./printed { shared_in, summary_of, text_on }
import ./samples { by_tens, from_entries, from_files, six_cropped, six_whole }
import ./synopsis { Settings }

test "a whole report" {
  expect text_on(from_entries(["10 27 30 40 53 63", "10 27 30 40 50 60", "10 ?7 30 ? 50"])) == """
    Rounding habit: undecided, since truncation and rounding fit equally well
    Constants are for a step of 1 in the argument.

    Under truncation
    Constant: 10 to 10;09,59 (shortest: 10)
    Copy  Accepted  Carrying  Slips  Lost  Errors
    A            3         2      1     0  slip at row 2 (27); +3 carried from row 5
    B            5         0      1     0  slip at row 2 (27)
    C            3         0      1     1  slip at row 2 (?7)

    Under rounding
    Constant: 9;55 to 10;04,59 (shortest: 10)
    Copy  Accepted  Carrying  Slips  Lost  Errors
    A            3         2      1     0  slip at row 2 (27); +3 carried from row 5
    B            5         0      1     0  slip at row 2 (27)
    C            3         0      1     1  slip at row 2 (?7)

    Annotated table, by truncation
    Row  Recomputed  A                 B                 C
      1  10          10                10                10
      2  20          27 [slip for 20]  27 [slip for 20]  ?7 [slip for 20]
      3  30          30                30                30
      4  40          40                40                ? [read 40]
      5  50          53 [carries +3]   50                50
      6  60          63 [carries +3]   60                -

    Shared errors
    Error               In    Perhaps in
    slip at row 2 (27)  A, B  C

    """
}

test "an error that's only shared under one of two equal fits is doubtful" {
  text = text_on(from_entries(["10 20 31 42", "10 20 31 42"]))
  expect text.cut_text("Shared errors").1 is some(list) and list.contains("[doubtful]  A, B")
}

test "a shared error is doubtful if another fit explains it away in any of its copies" {
  // With a larger constant, the second copy's 41 carries -1, and only the first copy's is a slip.
  var copies: List<Str> = ["10 22 32 41 53 64 74", "10 21 31 41 52 63 73"]
  if each(false, true) { copies.reverse() }
  expect text_on(from_entries(copies)).ends_with("slip at row 4 (41) [doubtful]  A, B\n")
}

test "a rule that can't fit is said to" {
  text = text_on(from_entries(["10 21 31"]))
  expect text.contains("Shared errors\nNone.")
  expect text_on(from_entries(["11 21"]))
    .contains("Under truncation\nEvery constant needs too many")
}

test "a table with a radix gets a hint, until its epoch is given" {
  file = "20 107\n21 117\n22 127\n23 137\n24 147"
  expect text_on(from_files([file])).contains("use --epoch or --radix")

  with_epoch = text_on(from_files([file], Settings { epoch: 20 }))
  expect with_epoch.contains("Radix: 107") and not with_epoch.contains("--epoch")
}

test "the hint is given though the first row is lost, or the radix is miscopied" {
  lost = from_files(["20 ?\n21 117\n22 127\n23 137\n24 147"])
  expect text_on(lost).contains("use --epoch or --radix")

  miscopied = from_files(["20 101\n21 117\n22 127\n23 137\n24 147"], Settings { epoch: 20 })
  expect text_on(miscopied).contains("use --epoch or --radix")
}

test "a cropped table gets a report, and no hint about a radix" {
  expect text_on(from_entries(["10;? 20;? 30;? 47;? 51;? 61;?"])) == """
    Rounding habit: undecided, since truncation and rounding fit equally well
    Constants are for a step of 1 in the argument.

    Under truncation
    Constant: 10;12 to 10;19,59 (shortest: 10;12)
    Copy  Accepted  Carrying  Slips  Lost  Errors
    A            5         0      1     0  slip at row 4 (47;?)

    Under rounding
    Constant: 10;11,54 to 10;19,49 (shortest: 10;12)
    Copy  Accepted  Carrying  Slips  Lost  Errors
    A            5         0      1     0  slip at row 4 (47;?)

    Annotated table, by truncation
    Row  Recomputed      A
      1  10;12 to 10;19  10;? [read 10;12 to 10;19, doubtful]
      2  20;24 to 20;39  20;? [read 20;24 to 20;39, doubtful]
      3  30;36 to 30;59  30;? [read 30;36 to 30;59]
      4  40;48 to 41;19  47;? [slip for 40;48 to 41;19]
      5  51;00 to 51;39  51;? [read 51;00 to 51;39]
      6  61;12 to 61;59  61;? [read 61;12 to 61;59, doubtful]

    Shared errors
    None.

    """
}

test "an entry only counts as legible if all its damage is in the last place of its fraction" {
  expect on(from_entries([each("10;1?", "10;?7", "10;??", "10;17,?", "0s10;?")])) is not none
  expect on(from_entries([each("1?", "0,1?", "1?;?", "10;?,05", "10;1?,?", "370;?", "10;7?")]))
    is none
}

test "ranges that aren't listed are counted" {
  expect text_on(from_files(["1 ?\n7 70"])).contains("In all, 7 ranges fit equally well.")
}

test "whatever befalls a copy, each of its entries is printed unchanged in its row" (
  increment: Increment,
  fates: [Fate; 8],
) {
  sound = List.filled_by(8, at => written((at + 1) * increment, :sound)).join(" ")
  entries = List.filled_by(8, at => written((at + 1) * increment, fates[at]))
  text = text_on(from_entries([sound, sound, sound, entries.join(" ")]))
  lines = (text.cut_text("Annotated table").1 else panic("there's no table")).lines()
  for at, entry in entries {
    cell = (lines[2 + at].split_text("  ").last() else panic("there's no cell")).trim()
    expect cell.cut(' ').0 == entry

    is_wrong = fates[at] is :one_over | :out_of_range
    if is_wrong {
      expect cell.contains("[slip for") or cell.contains("[carries")
    }

    if not is_wrong { expect not cell.contains("slip") }
  }
}

type Radix = Int where 0 <= it < 360

test "just the tables that start from a radix get the hint, whatever befalls their first row" (
  radix: Radix,
  fates: [Fate; 2],
) {
  copies = fates.map(fate => {
    List
      .filled_by(
        12,
        at => written(radix * 60 + (at + 1) * 617, if at == 0 { fate } else { :sound }),
      )
      .join(" ")
  })

  text = text_on(from_entries(copies.map(each => each[..])))
  expect text.contains("use --epoch or --radix") == (radix != 0)
}

test "an error that's only shared under a range that the table isn't annotated by is listed" {
  // With a constant of 10;30, both copies have 30 for 31 or 32.
  expect shared_in(["10 ? 30 42", "10 21 30 ?"]) == ["slip at row 3 (30) [doubtful] | A, B"]
}

test "a cropped copy's carried mistake is one error, whose amount is guessed" {
  expect text_on(from_entries([six_whole, six_cropped])) == """
    Rounding habit: undecided, since truncation and rounding fit equally well
    Constants are for a step of 1 in the argument.

    Under truncation
    Constant: 10;17 to 10;17,09,59 (shortest: 10;17)
    Copy  Accepted  Carrying  Slips  Lost  Errors
    A            6         0      0     0
    B            2         4      0     0  +1;00 carried from row 3 (amount guessed)

    Under rounding
    Constant: 10;16,55 to 10;17,04,59 (shortest: 10;17)
    Copy  Accepted  Carrying  Slips  Lost  Errors
    A            6         0      0     0
    B            2         4      0     0  +1;00 carried from row 3 (amount guessed)

    Annotated table, by truncation
    Row  Recomputed  A      B
      1  10;17       10;17  10;? [read 10;17]
      2  20;34       20;34  20;? [read 20;34]
      3  30;51       30;51  31;? [read 31;51, carries +1;00, doubtful]
      4  41;08       41;08  42;? [read 42;08, carries +1;00, doubtful]
      5  51;25       51;25  52;? [read 52;25, carries +1;00, doubtful]
      6  61;42       61;42  62;? [read 62;42, carries +1;00, doubtful]

    Shared errors
    None.

    """
}

test "an amount is guessed from single digits too" {
  text = text_on(from_entries(["10 20 30 40 50 60", "10 20 ?3 ?3 ?3 ?3"]))
  expect summary_of("B", text)
    .ends_with("2         4      0     0  +3 carried from row 3 (amount guessed)")
  for tens in 3..=6 {
    expect text.contains("?3 [read {tens}3, carries +3, doubtful]\n")
  }
}

test "a slip elsewhere in the copy doesn't make a guess certain" {
  legible = "10;17 20;34 30;51 42;08 52;25 62;42"
  expect text_on(from_entries([six_whole, legible, "10;17 21;34 30;51 42;? 52;? 62;?"])) == """
    Rounding habit: undecided, since truncation and rounding fit equally well
    Constants are for a step of 1 in the argument.

    Under truncation
    Constant: 10;17 to 10;17,09,59 (shortest: 10;17)
    Copy  Accepted  Carrying  Slips  Lost  Errors
    A            6         0      0     0
    B            3         3      0     0  +1;00 carried from row 4
    C            2         3      1     0  slip at row 2 (21;34); +1;00 carried from row 4 (amount guessed)

    Under rounding
    Constant: 10;16,55 to 10;17,04,59 (shortest: 10;17)
    Copy  Accepted  Carrying  Slips  Lost  Errors
    A            6         0      0     0
    B            3         3      0     0  +1;00 carried from row 4
    C            2         3      1     0  slip at row 2 (21;34); +1;00 carried from row 4 (amount guessed)

    Annotated table, by truncation
    Row  Recomputed  A      B                      C
      1  10;17       10;17  10;17                  10;17
      2  20;34       20;34  20;34                  21;34 [slip for 20;34]
      3  30;51       30;51  30;51                  30;51
      4  41;08       41;08  42;08 [carries +1;00]  42;? [read 42;08, carries +1;00, doubtful]
      5  51;25       51;25  52;25 [carries +1;00]  52;? [read 52;25, carries +1;00, doubtful]
      6  61;42       61;42  62;42 [carries +1;00]  62;? [read 62;42, carries +1;00, doubtful]

    Shared errors
    Error                     In  Perhaps in
    +1;00 carried from row 4  B   C

    """
}

test "an amount that's legible in one stretch is still a guess in another" {
  text = text_on(from_entries([by_tens, "13 23 33 40 50 60 ?3 ?3 ?3"]))
  expect summary_of("B", text).ends_with(
    "  +3 carried from row 1; put right at row 4; +3 carried from row 7 (amount guessed)"
  )
  expect text.count("carries +3]") == 3 and text.count("carries +3, doubtful]") == 3
}

type FirstRow = Int where 1 <= it <= 29

test "a cropped copy's mistake in the degrees is one error, and is never given as certain" (
  increment: Increment,
  degrees: Degrees,
  first: FirstRow,
) {
  sound = List.filled_by(30, at => written((at + 1) * increment, :sound))
  trimmed = List.filled_by(30, at => {
    "{((at + 1) * increment / 60 + if at + 1 >= first { degrees } else { 0 }) % 360};?"
  })

  text = text_on(from_entries([sound.join(" "), trimmed.join(" ")]))
  expect summary_of("B", text)
    .ends_with("  +{degrees};00 carried from row {first} (amount guessed)")
  expect text.count("carries") == 31 - first
  expect text.count("carries +{degrees};00, doubtful]") == 31 - first
}

test "an amount is a guess just if no wholly legible entry carries it in its own stretch" (
  rows: [(Copying, Bool); 9],
) {
  entries = copied(rows.map(row => row.0))
  remains = List.filled_by(9, at => if rows[at].1 { "??{entries[at][2..]}" } else { entries[at] })
  copies = from_entries([by_25s, by_25s, by_25s, remains.join(" ")])
  findings = (search.outcomes(copies).first() else return).fits[0].findings[27..]
  for stretch in findings.chunks_by(each => each.carried) {
    is_shown = stretch.any(each => {
      each.verdict is :carried and not each.observation.entry.transcription.has('?')
    })

    expect stretch.all(each => each.is_guessed == (each.carried != 0 and not is_shown))
  }
}
