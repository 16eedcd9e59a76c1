import server/scenarios
import ./commands { refusal, report_on }
import ./numeral { max_units }
import ./report
import ./scribes { Tradition }

fn spelled(range: Range, circle: Weight, places: Size, days: Days, turns: Turns = 0) -> Text? {
  (low, high) = try Period { days, turns }.spell(range, circle, places)
  "{low} to {high}"
}

test "the turns are added before dividing, and the result doesn't wrap" {
  range = Range { low: 6 * per_unit, high: 16 * per_unit }
  expect spelled(range, 24, 0, days: 10, turns: 1) == "3 to 4"
  expect spelled(range, 360, 0, days: 2, turns: 3) == "543 to 548"
}

test "an end is kept if it can be written, and otherwise moves inward" {
  expected = "0;00,00,00,00,00,01 to 0;00,00,00,00,00,02"
  expect spelled(Range { low: each(1, 2, 3), high: each(6, 7, 8) }, 360, 0, days: 3) == expected
  expect spelled(Range { low: each(1, 60), high: each(120, 179) }, 360 * 60, 1, days: 1) == expected
}

test "further places are only used until they give two numbers" {
  expect spelled(Range { low: 3_599, high: 3_660 }, 360 * 3600, 2, days: 1)
    == "0;00,00,00,00,00,01 to 0;00,00,00,00,00,01,01"
  expect spelled(Range { low: 3_599, high: 3_659 }, 360 * 3600, 2, days: 1)
    == "0;00,00,00,00,00,00,59,59 to 0;00,00,00,00,00,01,00,59"
  expect spelled(Range { low: each(3, 4), high: 5 }, 360 * 3600, 2, days: 3) is none
}

test "the largest constants take the most turns, and keep the table's places" {
  largest = Range { low: (max_units - 2) * per_unit, high: max_units * per_unit - 1 }
  nines = ",59".repeat(9)
  expect spelled(largest, max_units, 11, days: 1, turns: 100_000)
    == "36000359;59{nines},58 to 36000359;59{nines},59"
  expect spelled(largest, max_units, 11, days: 100_000, turns: 100_000)
    == "360;00,12,57,35{nines},56 to 360;00,12,57,35{nines},59"
}

test "a range that has fewer than two daily constants in any places says so" with scenarios {
  // Under truncation, the constant is between 10 + 1/100,000 and 10 + 1/99,999.
  files: List<Text> = ["1 10\n100 280\n1000 280\n10000 280\n99999 270\n100000 281\n"]
  expect report_on(files, "--days 100000").contains("\nDaily constant: too narrow to write\n")
}

test "each rule's range gets a daily constant" with scenarios {
  files: List<Text> = [
    "30 29;34,09\n60 59;08,17\n90 88;42,26\n120 118;16,34\n150 147;50,43\n180 177;24,52\n",
  ]

  expect report_on(files, "--days 30") == """
    Rounding habit: rounding
    Constants are for a step of 30 in the argument.

    Under rounding
    Constant: 29;34,08,35 to 29;34,08,37,29 (shortest: 29;34,08,35)
    Daily constant: 0;59,08,17,10 to 0;59,08,17,14,59,59
    Copy  Accepted  Carrying  Slips  Lost  Errors
    A            6         0      0     0

    Under truncation
    Constant: 29;34,08,40 to 29;34,08,44,59 (shortest: 29;34,08,40)
    Daily constant: 0;59,08,17,20 to 0;59,08,17,29,59,59
    Copy  Accepted  Carrying  Slips  Lost  Errors
    A            5         0      1     0  slip at row 30 (29;34,09)

    Annotated table, by rounding
    Row  Recomputed  A
     30  29;34,09    29;34,09
     60  59;08,17    59;08,17
     90  88;42,26    88;42,26
    120  118;16,34   118;16,34
    150  147;50,43   147;50,43
    180  177;24,52   177;24,52

    Shared errors
    None.

    """
}

test "a turn is added, and a slip and a lost place are reported as ever" with scenarios {
  files: List<Text> = [
    "1 35;17\n2 70;35\n3 105;52\n4 141;10\n5 176;27\n6 211;45\n",
    "1 35;17\n2 70;?\n3 105;52\n4 141;40\n5 176;27\n6 211;45\n",
  ]

  expect report_on(files, "--days 30 --turns 1") == """
    Rounding habit: undecided, since truncation and rounding fit equally well
    Constants are for a step of 1 in the argument.

    Under truncation
    Constant: 35;17,30 to 35;17,35,59 (shortest: 35;17,30)
    Daily constant: 13;10,35 to 13;10,35,11,59,59,59
    Copy  Accepted  Carrying  Slips  Lost  Errors
    A            6         0      0     0
    B            5         0      1     0  slip at row 4 (141;40)

    Under rounding
    Constant: 35;17,25 to 35;17,29,59 (shortest: 35;17,25)
    Daily constant: 13;10,34,50 to 13;10,34,59,59,59,59
    Copy  Accepted  Carrying  Slips  Lost  Errors
    A            6         0      0     0
    B            5         0      1     0  slip at row 4 (141;40)

    Annotated table, by truncation
    Row  Recomputed  A       B
      1  35;17       35;17   35;17
      2  70;35       70;35   70;? [read 70;35]
      3  105;52      105;52  105;52
      4  141;10      141;10  141;40 [slip for 141;10]
      5  176;27      176;27  176;27
      6  211;45      211;45  211;45

    Shared errors
    None.

    """
}

test "a daily constant follows a sought radix, and isn't written in signs" with scenarios {
  files: List<Text> = [
    "1320 9s 18;02,53\n1340 9s 18;11,42\n1360 9s 18;20,31\n"
      + "1380 9s 18;29,20\n1400 9s 18;38,09\n1420 9s 18;46,58\n",
  ]

  expect report_on(files, "--find-radix --days 7305 --turns 20") == """
    Rounding habit: undecided, since the radix is unknown
    Constants are for a step of 20 in the argument.
    Radices are for row 1320.

    Under truncation
    Constant: 0;08,48,49 to 0;08,49,11 (shortest: 0;08,49)
    Radix: 9s 18;02,53 to 9s 18;02,54 (with the shortest constant: 9s 18;02,53)
    Daily constant: 0;59,08,19,37,13,56 to 0;59,08,19,37,25,44
    Copy  Accepted  Carrying  Slips  Lost  Errors
    A            6         0      0     0

    Under rounding
    Constant: 0;08,48,49 to 0;08,49,11 (shortest: 0;08,49)
    Radix: 9s 18;02,52,30 to 9s 18;02,53,30 (with the shortest constant: 9s 18;02,53)
    Daily constant: 0;59,08,19,37,13,56 to 0;59,08,19,37,25,44
    Copy  Accepted  Carrying  Slips  Lost  Errors
    A            6         0      0     0

    Annotated table, by truncation
     Row  Recomputed   A
    1320  9s 18;02,53  9s 18;02,53
    1340  9s 18;11,42  9s 18;11,42
    1360  9s 18;20,31  9s 18;20,31
    1380  9s 18;29,20  9s 18;29,20
    1400  9s 18;38,09  9s 18;38,09
    1420  9s 18;46,58  9s 18;46,58

    Shared errors
    None.

    """
}

test "a daily constant follows a given radix" with scenarios {
  files: List<Text> = ["1 330;45,00\n2 330;30,25\n3 330;15,50\n4 330;01,14\n5 329;46,39\n"]
  expect report_on(files, "--epoch 1 --radix 330;45,00,04 --days 365 --turns 0") == """
    Rounding habit: undecided, since truncation and rounding fit equally well
    Constants are for a step of 1 in the argument.

    Under truncation
    Constant: 359;45,24,58 to 359;45,24,58,39 (shortest: 359;45,24,58)
    Radix: 330;45,00,04
    Daily constant: 0;59,08,17,15,17,16 to 0;59,08,17,15,23,50
    Copy  Accepted  Carrying  Slips  Lost  Errors
    A            5         0      0     0

    Under rounding
    Constant: 359;45,24,43 to 359;45,24,48,39 (shortest: 359;45,24,43)
    Radix: 330;45,00,04
    Daily constant: 0;59,08,17,12,49,19 to 0;59,08,17,13,45,12
    Copy  Accepted  Carrying  Slips  Lost  Errors
    A            5         0      0     0

    Annotated table, by truncation
    Row  Recomputed  A
      1  330;45,00   330;45,00
      2  330;30,25   330;30,25
      3  330;15,50   330;15,50
      4  330;01,14   330;01,14
      5  329;46,39   329;46,39

    Shared errors
    None.

    """
}

test "a turn is as large as the modulus" with scenarios {
  files: List<Text> = ["1 6;00\n2 12;00\n3 18;00\n4 0;00\n"]
  expect report_on(files, "--modulus 24 --days 10 --turns 1") == """
    Rounding habit: undecided, since truncation and rounding fit equally well
    Constants are for a step of 1 in the argument.

    Under truncation
    Constant: 6;00 to 6;00,14 (shortest: 6;00)
    Daily constant: 3;00 to 3;00,01,29,59,59,59
    Copy  Accepted  Carrying  Slips  Lost  Errors
    A            4         0      0     0

    Under rounding
    Constant: 5;59,53 to 6;00,07 (shortest: 6;00)
    Daily constant: 2;59,59,15 to 3;00,00,44,59,59,59
    Copy  Accepted  Carrying  Slips  Lost  Errors
    A            4         0      0     0

    Annotated table, by truncation
    Row  Recomputed  A
      1  6;00        6;00
      2  12;00       12;00
      3  18;00       18;00
      4  0;00        0;00

    Shared errors
    None.

    """
}

test "each range that's as good has its own daily constant" with scenarios {
  files: List<Text> = ["1 5;00\n2 5;00\n3 5;00\n"]
  expect report_on(files, "--find-radix --days 2") == """
    Rounding habit: undecided, since the radix is unknown
    Constants are for a step of 1 in the argument.
    Radices are for row 1.

    Under truncation
    Constant: 0;00 to 0;00,29 (shortest: 0;00)
    Radix: 5;00 to 5;01 (with the shortest constant: 5;00)
    Daily constant: 0;00 to 0;00,14,59,59,59,59
    Copy  Accepted  Carrying  Slips  Lost  Errors
    A            3         0      0     0
    Or, just as well:
    Constant: 359;59,31 to 359;59,59 (shortest: 359;59,31)
    Radix: 5;00 to 5;01 (with the shortest constant: 5;00,58)
    Daily constant: 179;59,45,00,00,00,01 to 179;59,59,59,59,59,59
    Copy  Accepted  Carrying  Slips  Lost  Errors
    A            3         0      0     0

    Under rounding
    Constant: 0;00 to 0;00,29 (shortest: 0;00)
    Radix: 4;59,30 to 5;00,30 (with the shortest constant: 5;00)
    Daily constant: 0;00 to 0;00,14,59,59,59,59
    Copy  Accepted  Carrying  Slips  Lost  Errors
    A            3         0      0     0
    Or, just as well:
    Constant: 359;59,31 to 359;59,59 (shortest: 359;59,31)
    Radix: 4;59,30 to 5;00,30 (with the shortest constant: 5;00,28)
    Daily constant: 179;59,45,00,00,00,01 to 179;59,59,59,59,59,59
    Copy  Accepted  Carrying  Slips  Lost  Errors
    A            3         0      0     0

    Annotated table, by truncation
    Row  Recomputed  A
      1  5;00        5;00
      2  5;00        5;00
      3  5;00        5;00

    Shared errors
    None.

    """
}

test "one range may be too narrow to write beside others that aren't" with scenarios {
  expect report_on(["1 10\n999 270\n1000 281\n"], "--days 100000") == """
    Rounding habit: undecided, since truncation and rounding fit equally well
    Constants are for a step of 1 in the argument.

    Under truncation
    Constant: 10;43,15,36 to 10;43,18,11 (shortest: 10;43,16)
    Daily constant: 0;00,00,23,09,26,30 to 0;00,00,23,09,32,06
    Copy  Accepted  Carrying  Slips  Lost  Errors
    A            3         0      0     0
    Or, just as well:
    Constant: 10;21,39,36 to 10;21,40,54 (shortest: 10;21,40)
    Daily constant: 0;00,00,22,22,47,09 to 0;00,00,22,22,49,56
    Copy  Accepted  Carrying  Slips  Lost  Errors
    A            3         0      0     0
    Or, just as well:
    Constant: 10;00,03,36 to 10;00,03,36,12 (shortest: 10;00,03,36)
    Daily constant: too narrow to write
    Copy  Accepted  Carrying  Slips  Lost  Errors
    A            3         0      0     0

    Under rounding
    Constant: 10;21,37,48 to 10;21,39,05 (shortest: 10;21,38)
    Daily constant: 0;00,00,22,22,43,15 to 0;00,00,22,22,46,03
    Copy  Accepted  Carrying  Slips  Lost  Errors
    A            3         0      0     0
    Or, just as well:
    Constant: 10;00,01,48 to 10;00,01,48,06,29 (shortest: 10;00,01,48)
    Daily constant: too narrow to write
    Copy  Accepted  Carrying  Slips  Lost  Errors
    A            3         0      0     0

    Annotated table, by truncation
     Row  Recomputed  A
       1  10          10
     999  270         270
    1000  281         281

    Shared errors
    None.

    """
}

test "a daily constant's ends are rounded inward, so that they fit every row" with scenarios {
  files: List<Text> = ["1 0;08,49\n2 0;17,38\n3 0;26,27\n4 0;35,16\n5 0;44,05\n6 0;52,54\n"]

  expect report_on(files, "--days 7305 --turns 20") == """
    Rounding habit: undecided, since truncation and rounding fit equally well
    Constants are for a step of 1 in the argument.

    Under truncation
    Constant: 0;08,49 to 0;08,49,09,59 (shortest: 0;08,49)
    Daily constant: 0;59,08,19,37,19,51 to 0;59,08,19,37,24,45
    Copy  Accepted  Carrying  Slips  Lost  Errors
    A            6         0      0     0

    Under rounding
    Constant: 0;08,48,55 to 0;08,49,04,59 (shortest: 0;08,49)
    Daily constant: 0;59,08,19,37,17,23 to 0;59,08,19,37,22,17
    Copy  Accepted  Carrying  Slips  Lost  Errors
    A            6         0      0     0

    Annotated table, by truncation
    Row  Recomputed  A
      1  0;08,49     0;08,49
      2  0;17,38     0;17,38
      3  0;26,27     0;26,27
      4  0;35,16     0;35,16
      5  0;44,05     0;44,05
      6  0;52,54     0;52,54

    Shared errors
    None.

    """
}

test "a range with fewer than two six-place daily constants gets a further place" with scenarios {
  files: List<Text> = [
    "1 0;08,48,58,47\n2 0;17,37,57,33\n3 0;26,26,56,20\n"
      + "4 0;35,15,55,06\n5 0;44,04,53,53\n6 0;52,53,52,39\n",
  ]

  expect report_on(files, "--days 7305 --turns 20") == """
    Rounding habit: rounding
    Constants are for a step of 1 in the argument.

    Under rounding
    Constant: 0;08,48,58,46,30 to 0;08,48,58,46,34,59 (shortest: 0;08,48,58,46,30)
    Daily constant: 0;59,08,19,37,19,13,56 to 0;59,08,19,37,19,13,57
    Copy  Accepted  Carrying  Slips  Lost  Errors
    A            6         0      0     0

    Under truncation
    Constant: 0;08,48,58,46,24 to 0;08,48,58,46,29,59 (shortest: 0;08,48,58,46,24)
    Daily constant: 0;59,08,19,37,19,13,53 to 0;59,08,19,37,19,13,55
    Copy  Accepted  Carrying  Slips  Lost  Errors
    A            0         6      0     0  +0;00,00,00,01 carried from row 1

    Annotated table, by rounding
    Row  Recomputed     A
      1  0;08,48,58,47  0;08,48,58,47
      2  0;17,37,57,33  0;17,37,57,33
      3  0;26,26,56,20  0;26,26,56,20
      4  0;35,15,55,06  0;35,15,55,06
      5  0;44,04,53,53  0;44,04,53,53
      6  0;52,53,52,39  0;52,53,52,39

    Shared errors
    None.

    """
}

test "a table with more than six places has its daily constants worked out to those"
    with scenarios {
  files: List<Text> = [
    "1 0;59,08,19,37,19,13,56,00\n2 1;58,16,39,14,38,27,52,00\n"
      + "3 2;57,24,58,51,57,41,48,00\n4 3;56,33,18,29,16,55,44,00\n"
      + "5 4;55,41,38,06,36,09,40,00\n6 5;54,49,57,43,55,23,36,00\n",
  ]

  expect report_on(files, "--days 1") == """
    Rounding habit: undecided, since truncation and rounding fit equally well
    Constants are for a step of 1 in the argument.

    Under truncation
    Constant: 0;59,08,19,37,19,13,56,00 to 0;59,08,19,37,19,13,56,00,09,59 (shortest: 0;59,08,19,37,19,13,56,00)
    Daily constant: 0;59,08,19,37,19,13,56,00 to 0;59,08,19,37,19,13,56,00,09
    Copy  Accepted  Carrying  Slips  Lost  Errors
    A            6         0      0     0

    Under rounding
    Constant: 0;59,08,19,37,19,13,55,59,55 to 0;59,08,19,37,19,13,56,00,04,59 (shortest: 0;59,08,19,37,19,13,56,00)
    Daily constant: 0;59,08,19,37,19,13,55,59,55 to 0;59,08,19,37,19,13,56,00,04
    Copy  Accepted  Carrying  Slips  Lost  Errors
    A            6         0      0     0

    Annotated table, by truncation
    Row  Recomputed                 A
      1  0;59,08,19,37,19,13,56,00  0;59,08,19,37,19,13,56,00
      2  1;58,16,39,14,38,27,52,00  1;58,16,39,14,38,27,52,00
      3  2;57,24,58,51,57,41,48,00  2;57,24,58,51,57,41,48,00
      4  3;56,33,18,29,16,55,44,00  3;56,33,18,29,16,55,44,00
      5  4;55,41,38,06,36,09,40,00  4;55,41,38,06,36,09,40,00
      6  5;54,49,57,43,55,23,36,00  5;54,49,57,43,55,23,36,00

    Shared errors
    None.

    """
}

test "the author's parameter is between the ends, though the Constant line stops short of it"
    with scenarios {
  daily = numeral.parse("0;03,36,22,31,53,20").value() else panic("it's legible")
  rows = List.filled_by(20, at => {
    "{at + 1} {numeral.spell((at + 1) * 365 * daily / 60.pow(4) % (360 * 3600), 2)}\n"
  })

  line =
    report_on([rows.join("")], "--days 365").lines().first_where(each => each.starts_with("Daily"))
  expect line == "Daily constant: 0;03,36,22,31,50,58 to 0;03,36,22,31,53,25"
}

const short_table: List<Text> = ["1 10;17\n2 20;34\n3 30;51\n"]

test "--turns is refused without --days, even if it's 0" with scenarios {
  expect refusal(short_table, "--turns {each(0, 1)}").contains("--turns needs --days")
}

test "a value outside its limits is refused by its option's name" with scenarios {
  for days in ["0", "-1", "100001", "365.25", "99999999999999999999"] {
    expect refusal(short_table, "--days {days}").starts_with("collate: --days ")
  }

  for turns in ["-1", "100001", "0.5", "99999999999999999999"] {
    expect refusal(short_table, "--days 1 --turns {turns}").starts_with("collate: --turns ")
  }
}

test "the limits themselves are accepted" with scenarios {
  expect report_on(short_table, "--days 1 --turns 100000")
    .contains("\nDaily constant: 36000010;17 to 36000010;17,19,59,59,59,59\n")
  expect report_on(short_table, "--days 100000 --turns 0")
    .contains("\nDaily constant: 0;00,00,22,12,43,12 to 0;00,00,22,13,26,23\n")
}

test "a period adds one line to each range, and changes nothing else" (
  made: Tradition,
  period: Period,
) {
  set_time_limit(120s)
  lined_up = made.lined_up(made.copies()) else return
  plain = report.on(lined_up)
  text = report.on(lined_up, period)
  expect (text is none) == (plain is none)

  lines = (text else return).lines()
  expect lines.filter(line => not line.starts_with("Daily ")) == (plain else return).lines()
  for at in 1..lines.size {
    expect lines[at - 1].starts_with("Daily ") == lines[at].starts_with("Copy  Accepted")
  }
}
