// Runs the real main with the options for a radix: --epoch, --radix and --find-radix.
import server/scenarios
import ./commands { refusal, report_on }
import ./numeral

test "with neither option, the radix is the entry at the epoch that fits best" with scenarios {
  files: List<Text> = [
    "1320 107;30\n1340 117;47\n1360 128;04\n1380 138;21\n",
    "1320 101;30\n1340 117;47\n1360 128;04\n1380 138;21\n",
  ]

  expect report_on(files, "--epoch 1320") == """
    Rounding habit: undecided, since truncation and rounding fit equally well
    Constants are for a step of 20 in the argument.

    Under truncation
    Constant: 10;17 to 10;17,19 (shortest: 10;17)
    Radix: 107;30
    Copy  Accepted  Carrying  Slips  Lost  Errors
    A            4         0      0     0
    B            3         0      1     0  slip at row 1320 (101;30)

    Under rounding
    Constant: 10;16,50 to 10;17,09 (shortest: 10;17)
    Radix: 107;30
    Copy  Accepted  Carrying  Slips  Lost  Errors
    A            4         0      0     0
    B            3         0      1     0  slip at row 1320 (101;30)

    Annotated table, by truncation
     Row  Recomputed  A       B
    1320  107;30      107;30  101;30 [slip for 107;30]
    1340  117;47      117;47  117;47
    1360  128;04      128;04  128;04
    1380  138;21      138;21  138;21

    Shared errors
    None.

    """
}

test "a finer radix is truncated or rounded at the epoch too" with scenarios {
  files: List<Text> = [
    "1320 107;30\n1340 241;04\n1360 14;38\n1380 148;12\n1400 281;45\n1420 55;19\n",
    "1320 107;30\n1340 241;04\n1360 14;38\n1380 148;12\n1400 281;45\n1420 55;19\n",
  ]

  expect report_on(files, "--epoch 1320 --radix 107;30,40") == """
    Rounding habit: truncation
    Constants are for a step of 20 in the argument.

    Under truncation
    Constant: 133;33,46,40 to 133;33,49,59 (shortest: 133;33,47)
    Radix: 107;30,40
    Copy  Accepted  Carrying  Slips  Lost  Errors
    A            6         0      0     0
    B            6         0      0     0

    Under rounding
    Constant: 133;33,36,40 to 133;33,42,29 (shortest: 133;33,37)
    Radix: 107;30,40
    Copy  Accepted  Carrying  Slips  Lost  Errors
    A            5         0      1     0  slip at row 1320 (107;30)
    B            5         0      1     0  slip at row 1320 (107;30)

    Annotated table, by truncation
     Row  Recomputed  A       B
    1320  107;30      107;30  107;30
    1340  241;04      241;04  241;04
    1360  14;38       14;38   14;38
    1380  148;12      148;12  148;12
    1400  281;45      281;45  281;45
    1420  55;19       55;19   55;19

    Shared errors
    None.

    """
}

test "a radix is written in the table's notation, without zeros beyond its places" with scenarios {
  signs: List<Text> = ["1 1s 20;00\n2 2s 00;00"]
  expect report_on(signs, "--radix 40;00,00,07,00").contains("\nRadix: 1s 10;00,00,07\n")
  expect report_on(signs, "--radix 40;00,00").contains("\nRadix: 1s 10;00\n")
  expect report_on(["1 1,10\n2 1,20"], "--radix 60;05").contains("\nRadix: 1,00;05\n")
}

test "a radix that rounds up to a full circle gives zero" with scenarios {
  text = report_on(["0 0\n1 10\n2 20"], "--radix 359;45")
  expect text.starts_with("Rounding habit: rounding") and not text.contains("[")
}

test "an unknown radix is sought along with the constant" with scenarios {
  files: List<Text> = [
    "1320 107;30\n1340 241;04\n1360 14;38\n1380 148;12\n1400 281;45\n1420 55;19\n",
    "1320 107;30\n1340 241;04\n1360 14;38\n1380 148;12\n1400 281;45\n1420 55;19\n",
  ]

  expect report_on(files, "--find-radix") == """
    Rounding habit: undecided, since the radix is unknown
    Constants are for a step of 20 in the argument.
    Radices are for row 1320.

    Under truncation
    Constant: 133;33,41 to 133;33,59 (shortest: 133;33,41)
    Radix: 107;30 to 107;31 (with the shortest constant: 107;30,57)
    Copy  Accepted  Carrying  Slips  Lost  Errors
    A            6         0      0     0
    B            6         0      0     0

    Under rounding
    Constant: 133;33,41 to 133;33,59 (shortest: 133;33,41)
    Radix: 107;29,30 to 107;30,30 (with the shortest constant: 107;30,27)
    Copy  Accepted  Carrying  Slips  Lost  Errors
    A            6         0      0     0
    B            6         0      0     0

    Annotated table, by truncation
     Row  Recomputed  A       B
    1320  107;30      107;30  107;30
    1340  241;04      241;04  241;04
    1360  14;38       14;38   14;38
    1380  148;12      148;12  148;12
    1400  281;45      281;45  281;45
    1420  55;19       55;19   55;19

    Shared errors
    None.

    """
}

test "an entry at the epoch may be a slip" with scenarios {
  files: List<Text> = [
    "1320 8s 23;11,18\n1340 1s 07;15,05\n1360 5s 20;48,53\n1380 10s 04;22,40\n"
      + "1400 2s 17;56,28\n1420 7s 01;30,15\n1440 11s 15;04,03\n1460 3s 28;37,51\n",
    "1320 8s 23;11,18\n1340 1s 07;15,05\n1360 5s 20;48,53\n1380 10s 04;22,40\n"
      + "1400 2s 17;56,28\n1420 7s 01;30,15\n1440 11s 15;04,03\n1460 3s 28;37,51\n",
    "1320 263;41,18\n1340 37;15,05\n1360 170;48,53\n1380 304;22,40\n"
      + "1400 77;56,28\n1420 211;31,15\n1440 345;05,03\n1460 118;38,51\n",
  ]

  expect report_on(files, "--find-radix") == """
    Rounding habit: undecided, since the radix is unknown
    Constants are for a step of 20 in the argument.
    Radices are for row 1320.

    Under truncation
    Constant: 133;33,47,30,01 to 133;33,47,35,59 (shortest: 133;33,47,31)
    Radix: 8s 23;41,18 to 8s 23;41,18,30 (with the shortest constant: 8s 23;41,18,23)
    Copy  Accepted  Carrying  Slips  Lost  Errors
    A            7         0      1     0  slip at row 1320 (8s 23;11,18)
    B            7         0      1     0  slip at row 1320 (8s 23;11,18)
    C            5         3      0     0  +0;01,00 carried from row 1420

    Under rounding
    Constant: 133;33,47,30,01 to 133;33,47,35,59 (shortest: 133;33,47,31)
    Radix: 8s 23;41,17,30 to 8s 23;41,18 (with the shortest constant: 8s 23;41,17,53)
    Copy  Accepted  Carrying  Slips  Lost  Errors
    A            7         0      1     0  slip at row 1320 (8s 23;11,18)
    B            7         0      1     0  slip at row 1320 (8s 23;11,18)
    C            5         3      0     0  +0;01,00 carried from row 1420

    Annotated table, by truncation
     Row  Recomputed    A                                   B                                   C
    1320  8s 23;41,18   8s 23;11,18 [slip for 8s 23;41,18]  8s 23;11,18 [slip for 8s 23;41,18]  263;41,18
    1340  1s 07;15,05   1s 07;15,05                         1s 07;15,05                         37;15,05
    1360  5s 20;48,53   5s 20;48,53                         5s 20;48,53                         170;48,53
    1380  10s 04;22,40  10s 04;22,40                        10s 04;22,40                        304;22,40
    1400  2s 17;56,28   2s 17;56,28                         2s 17;56,28                         77;56,28
    1420  7s 01;30,15   7s 01;30,15                         7s 01;30,15                         211;31,15 [carries +0;01,00]
    1440  11s 15;04,03  11s 15;04,03                        11s 15;04,03                        345;05,03 [carries +0;01,00]
    1460  3s 28;37,51   3s 28;37,51                         3s 28;37,51                         118;38,51 [carries +0;01,00]

    Shared errors
    Error                           In    Perhaps in
    slip at row 1320 (8s 23;11,18)  A, B

    """
}

test "the radix may be for a row that no copy has" with scenarios {
  files: List<Text> = [
    "1320 ?\n1340 241;?\n1360 14;38\n1380 148;12\n1400 281;45\n1420 55;19\n" + "1440 188;53\n",
  ]

  expect report_on(files, "--find-radix --epoch 1300") == """
    Rounding habit: undecided, since the radix is unknown
    Constants are for a step of 20 in the argument.
    Radices are for row 1300.

    Under truncation
    Constant: 133;33,31 to 133;33,59 (shortest: 133;33,31)
    Radix: 333;56 to 333;58,30 (with the shortest constant: 333;58,23)
    Copy  Accepted  Carrying  Slips  Lost  Errors
    A            6         0      0     1

    Under rounding
    Constant: 133;33,31 to 133;33,59 (shortest: 133;33,31)
    Radix: 333;55,30 to 333;58 (with the shortest constant: 333;57,53)
    Copy  Accepted  Carrying  Slips  Lost  Errors
    A            6         0      0     1

    Annotated table, by truncation
     Row  Recomputed        A
    1320  107;30 to 107;31  ? [read 107;30 to 107;31]
    1340  241;04 to 241;05  241;? [read 241;04 to 241;05]
    1360  14;38             14;38
    1380  148;12            148;12
    1400  281;45            281;45
    1420  55;19             55;19
    1440  188;53            188;53

    Shared errors
    None.

    """
}

test "the bounds on a radix may pass zero" with scenarios {
  files: List<Text> = ["1 10;17\n2 20;34\n3 30;51\n4 41;09\n5 51;26\n"]

  expect report_on(files, "--find-radix --epoch 0") == """
    Rounding habit: undecided, since the radix is unknown
    Constants are for a step of 1 in the argument.
    Radices are for row 0.

    Under truncation
    Constant: 10;17,01 to 10;17,29 (shortest: 10;17,01)
    Radix: 359;59,30 to 0;01 (with the shortest constant: 0;00,56)
    Copy  Accepted  Carrying  Slips  Lost  Errors
    A            5         0      0     0

    Under rounding
    Constant: 10;17,01 to 10;17,29 (shortest: 10;17,01)
    Radix: 359;59 to 0;00,30 (with the shortest constant: 0;00,26)
    Copy  Accepted  Carrying  Slips  Lost  Errors
    A            5         0      0     0

    Annotated table, by truncation
    Row  Recomputed  A
      1  10;17       10;17
      2  20;34       20;34
      3  30;51       30;51
      4  41;09       41;09
      5  51;26       51;26

    Shared errors
    None.

    """
}

test "of two ranges that are equally wide, the one with the lower radix comes first"
    with scenarios {
  files: List<Text> = [
    "1320 107;30\n1340 241;04\n1360 14;38\n1380 148;12\n1400 281;45\n",
    "1320 107;04\n1340 240;38\n1360 14;12\n1380 147;46\n1400 281;19\n",
  ]

  expect report_on(files, "--find-radix") == """
    Rounding habit: undecided, since the radix is unknown
    Constants are for a step of 20 in the argument.
    Radices are for row 1320.

    Under truncation
    Constant: 133;33,41 to 133;33,59 (shortest: 133;33,41)
    Radix: 107;04 to 107;05 (with the shortest constant: 107;04,57)
    Copy  Accepted  Carrying  Slips  Lost  Errors
    A            0         5      0     0  +0;26 carried from row 1320
    B            5         0      0     0
    Or, just as well:
    Constant: 133;33,41 to 133;33,59 (shortest: 133;33,41)
    Radix: 107;30 to 107;31 (with the shortest constant: 107;30,57)
    Copy  Accepted  Carrying  Slips  Lost  Errors
    A            5         0      0     0
    B            0         5      0     0  -0;26 carried from row 1320

    Under rounding
    Constant: 133;33,41 to 133;33,59 (shortest: 133;33,41)
    Radix: 107;03,30 to 107;04,30 (with the shortest constant: 107;04,27)
    Copy  Accepted  Carrying  Slips  Lost  Errors
    A            0         5      0     0  +0;26 carried from row 1320
    B            5         0      0     0
    Or, just as well:
    Constant: 133;33,41 to 133;33,59 (shortest: 133;33,41)
    Radix: 107;29,30 to 107;30,30 (with the shortest constant: 107;30,27)
    Copy  Accepted  Carrying  Slips  Lost  Errors
    A            5         0      0     0
    B            0         5      0     0  -0;26 carried from row 1320

    Annotated table, by truncation
     Row  Recomputed  A                                 B
    1320  107;04      107;30 [carries +0;26, doubtful]  107;04 [doubtful]
    1340  240;38      241;04 [carries +0;26, doubtful]  240;38 [doubtful]
    1360  14;12       14;38 [carries +0;26, doubtful]   14;12 [doubtful]
    1380  147;46      148;12 [carries +0;26, doubtful]  147;46 [doubtful]
    1400  281;19      281;45 [carries +0;26, doubtful]  281;19 [doubtful]

    Shared errors
    None.

    """
}

test "--find-radix needs three legible rows, and no --radix" with scenarios {
  two_rows = "1320 107;30\n1340 241;04\n"
  expect refusal([two_rows + "1360 ?\n", two_rows + "1360 1?;38\n"], "--find-radix")
    .contains("three")
  expect refusal([two_rows + "1360 14;38\n"], "--find-radix --radix 107;30").contains("along with")
  expect refusal(["1 1\n2 2\n3 3"], "--radix 0 --find-radix")
    == "collate: --find-radix can't be used along with --radix\n"
}

test "a radix that's lost is refused with a mention of --find-radix" with scenarios {
  file = "1320 ?\n1340 241;?\n1360 14;38\n1380 148;12\n1400 281;45\n1420 55;19\n1440 188;53\n"
  expect refusal([file], "--epoch 1320").contains("--find-radix")
}

test "a far epoch may have any radix" with scenarios {
  expect report_on(["1000 10\n1001 20\n1002 30"], "--find-radix --epoch 0")
    .contains("(shortest: 10)\nRadix: any (with the shortest constant: 90)\n")
}

test "the radix in brackets has the fewest places, even among cropped entries" with scenarios {
  expect report_on(["1 20;?\n2 30;?\n3 41;?\n4 51;?"], "--find-radix")
    .contains("(shortest: 10;01)\nRadix: 20;00 to 21;00 (with the shortest constant: 20;58)\n")
}

test "ranges whose constants are a seventh of a circle apart go by their radices" with scenarios {
  text = report_on(["1 10\n8 80\n15 150"], "--find-radix --epoch 0")
  expect text.lines()
      .filter(line => line.starts_with("Radix: "))
      .first_items(5)
      .map(line => line.words().list()[1])
    == ["359;55", "51;21", "102;47", "154;12", "205;38"]
}

test "a range that passes a radix of zero comes before one that's as wide" with scenarios {
  text = report_on(["0 0\n1 10\n2 20", "0 5\n1 15\n2 25"], "--find-radix")
  expect text.lines().filter(line => line.starts_with("Radix: ")) == [
    "Radix: 0 to 1 (with the shortest constant: 0)",
    "Radix: 5 to 6 (with the shortest constant: 5)",
    "Radix: 359;30 to 0;30 (with the shortest constant: 0)",
    "Radix: 4;30 to 5;30 (with the shortest constant: 5)",
  ]
}

test "a row that's lost far from the others may have any value" with scenarios {
  expect report_on(["0 0\n1 10\n2 20\n100000 ?"], "--find-radix").contains("? [read any value]")
}

// The Moon's daily motion, truncated to four places. `spell` writes each row's entry.
fn moon(rows: Int, spell: fn(Int, i128) -> Text) -> Text {
  daily = numeral.parse("13;10,35,01,15,11,04,35").value() else panic("it's legible")
  List.filled_by(rows, at => "{at + 1} {spell(at + 1, (at + 1) * daily / 60.pow(3))}\n").join("")
}

test "a copy with just its degrees has a slip where its carried mistake starts" with scenarios {
  whole = moon(24, (_, value) => numeral.spell(value, 4))
  degrees = moon(24, (row, value) => {
    added = if row < 8 { 0 } else if row == 8 { 11 } else { 1 }
    "{value / 60.pow(4) + added};?,?,?,?"
  })

  expect report_on([whole, degrees], "--find-radix") == """
    Rounding habit: undecided, since the radix is unknown
    Constants are for a step of 1 in the argument.
    Radices are for row 1.

    Under truncation
    Constant: 13;10,35,01,15,10,36 to 13;10,35,01,15,11,59 (shortest: 13;10,35,01,15,11)
    Radix: 13;10,35,01,15 to 13;10,35,01,15,18 (with the shortest constant: 13;10,35,01,15,10)
    Copy  Accepted  Carrying  Slips  Lost  Errors
    A           24         0      0     0
    B            7        16      1     0  slip at row 8 (116;?,?,?,?); +1;00,00,00,00 carried from row 9 (amount guessed)

    Under rounding
    Constant: 13;10,35,01,15,10,36 to 13;10,35,01,15,11,59 (shortest: 13;10,35,01,15,11)
    Radix: 13;10,35,01,14,30 to 13;10,35,01,14,48 (with the shortest constant: 13;10,35,01,14,40)
    Copy  Accepted  Carrying  Slips  Lost  Errors
    A           24         0      0     0
    B            7        16      1     0  slip at row 8 (116;?,?,?,?); +1;00,00,00,00 carried from row 9 (amount guessed)

    Annotated table, by truncation
    Row  Recomputed       A                B
      1  13;10,35,01,15   13;10,35,01,15   13;?,?,?,? [read 13;10,35,01,15]
      2  26;21,10,02,30   26;21,10,02,30   26;?,?,?,? [read 26;21,10,02,30]
      3  39;31,45,03,45   39;31,45,03,45   39;?,?,?,? [read 39;31,45,03,45]
      4  52;42,20,05,00   52;42,20,05,00   52;?,?,?,? [read 52;42,20,05,00]
      5  65;52,55,06,15   65;52,55,06,15   65;?,?,?,? [read 65;52,55,06,15]
      6  79;03,30,07,31   79;03,30,07,31   79;?,?,?,? [read 79;03,30,07,31]
      7  92;14,05,08,46   92;14,05,08,46   92;?,?,?,? [read 92;14,05,08,46]
      8  105;24,40,10,01  105;24,40,10,01  116;?,?,?,? [slip for 105;24,40,10,01, doubtful]
      9  118;35,15,11,16  118;35,15,11,16  119;?,?,?,? [read 119;35,15,11,16, carries +1;00,00,00,00, doubtful]
     10  131;45,50,12,31  131;45,50,12,31  132;?,?,?,? [read 132;45,50,12,31, carries +1;00,00,00,00, doubtful]
     11  144;56,25,13,47  144;56,25,13,47  145;?,?,?,? [read 145;56,25,13,47, carries +1;00,00,00,00, doubtful]
     12  158;07,00,15,02  158;07,00,15,02  159;?,?,?,? [read 159;07,00,15,02, carries +1;00,00,00,00, doubtful]
     13  171;17,35,16,17  171;17,35,16,17  172;?,?,?,? [read 172;17,35,16,17, carries +1;00,00,00,00, doubtful]
     14  184;28,10,17,32  184;28,10,17,32  185;?,?,?,? [read 185;28,10,17,32, carries +1;00,00,00,00, doubtful]
     15  197;38,45,18,47  197;38,45,18,47  198;?,?,?,? [read 198;38,45,18,47, carries +1;00,00,00,00, doubtful]
     16  210;49,20,20,02  210;49,20,20,02  211;?,?,?,? [read 211;49,20,20,02, carries +1;00,00,00,00, doubtful]
     17  223;59,55,21,18  223;59,55,21,18  224;?,?,?,? [read 224;59,55,21,18, carries +1;00,00,00,00, doubtful]
     18  237;10,30,22,33  237;10,30,22,33  238;?,?,?,? [read 238;10,30,22,33, carries +1;00,00,00,00, doubtful]
     19  250;21,05,23,48  250;21,05,23,48  251;?,?,?,? [read 251;21,05,23,48, carries +1;00,00,00,00, doubtful]
     20  263;31,40,25,03  263;31,40,25,03  264;?,?,?,? [read 264;31,40,25,03, carries +1;00,00,00,00, doubtful]
     21  276;42,15,26,18  276;42,15,26,18  277;?,?,?,? [read 277;42,15,26,18, carries +1;00,00,00,00, doubtful]
     22  289;52,50,27,34  289;52,50,27,34  290;?,?,?,? [read 290;52,50,27,34, carries +1;00,00,00,00, doubtful]
     23  303;03,25,28,49  303;03,25,28,49  304;?,?,?,? [read 304;03,25,28,49, carries +1;00,00,00,00, doubtful]
     24  316;14,00,30,04  316;14,00,30,04  317;?,?,?,? [read 317;14,00,30,04, carries +1;00,00,00,00, doubtful]

    Shared errors
    None.

    """
}
