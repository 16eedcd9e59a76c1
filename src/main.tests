// These tests run the real main on a simulated machine.
import server/scenarios { CommandResult, run_command, start_command }
import ./commands { refusal, report_on }

fn with_tool(scene: fn()) {
  files = [
    ("paris.txt", "1 10;30\n2 21;00\n3 31;50\n4 42;00\n"),
    ("paris.old", "1 10;30\n2 21;00\n"),
    ("paris.txt.bak", "1 10;30\n2 21;00\n"),
    ("oxford", "1 0s 10;30\n2 0s 21;?\n3 1s 1;50\n4 1s 12;00\n"),
    ("hours", "1321 20;00\n1341 7;00\n1361 18;00\n1381 5;00\n"),
    ("squares", "1 1\n2 4\n3 9\n4 16\n5 25\n"),
    ("faded", "1 ?;17\n2 ?;34\n3 ?;51\n4 ?;08\n"),
    (
      "torn",
      "1 10;?,?,?,?\n2 20;?,?,?,?\n3 31;30,0,0,0\n4 41;30,0,0,0\n5 51;30,0,0,0\n6 61;30,0,0,0\n",
    ),
    (
      "corner",
      "1 0;59,08,?,?,?,?\n2 1;58,16,?,?,?,?\n3 3;57,24,58,51,57,41\n4 4;56,33,18,29,16,55\n5 5;55,41,38,06,36,09\n6 6;54,49,57,43,55,23\n",
    ),
    ("huge", "1 10;17\n2 20;34\n3 9999999999999999999;00\n4 41;08\n"),
    ("far", "1 10;17\n9999999999999999999 20;34\n"),
    ("typo", "1 10;30\n2 21;O0\n"),
  ]

  scenarios.run(main, autostart: false, files: files.map(x => (x.0, x.1.bytes)), scene)
}

fn refused(message: Str) -> CommandResult {
  CommandResult { exit_code: 2, stderr: "collate: {message}\n" }
}

test "copies in different notations share a slip" with scenarios {
  with_tool(() => {
    run = run_command("paris.txt oxford")
    expect run.exit_code == 0 and run.stderr == ""
    expect run.stdout.contains("31;50 [slip for 31;30]  1s 1;50 [slip for 1s 01;30]")
    expect run.stdout.ends_with("slip at row 3 (31;50)  paris, oxford\n")
  })
}

test "copies in different notations share a slip that's out of range" with scenarios {
  files: List<Text> = [
    "1 10;17\n2 20;34\n3 30;51\n4 41;08\n5 51;25\n6 61;42\n",
    "1 10;17\n2 20;34\n3 30;73\n4 41;08\n5 51;25\n6 61;42\n",
    "1 0s 10;17\n2 0s 20;34\n3 1s 00;73\n4 1s 11;08\n5 1s 21;25\n6 2s 01;42\n",
  ]

  expect report_on(files, "") == """
    Rounding habit: undecided, since truncation and rounding fit equally well
    Constants are for a step of 1 in the argument.

    Under truncation
    Constant: 10;17 to 10;17,09,59 (shortest: 10;17)
    Copy  Accepted  Carrying  Slips  Lost  Errors
    A            6         0      0     0
    B            5         0      1     0  slip at row 3 (30;73)
    C            5         0      1     0  slip at row 3 (1s 00;73)

    Under rounding
    Constant: 10;16,55 to 10;17,04,59 (shortest: 10;17)
    Copy  Accepted  Carrying  Slips  Lost  Errors
    A            6         0      0     0
    B            5         0      1     0  slip at row 3 (30;73)
    C            5         0      1     0  slip at row 3 (1s 00;73)

    Annotated table, by truncation
    Row  Recomputed  A      B                       C
      1  10;17       10;17  10;17                   0s 10;17
      2  20;34       20;34  20;34                   0s 20;34
      3  30;51       30;51  30;73 [slip for 30;51]  1s 00;73 [slip for 1s 00;51]
      4  41;08       41;08  41;08                   1s 11;08
      5  51;25       51;25  51;25                   1s 21;25
      6  61;42       61;42  61;42                   2s 01;42

    Shared errors
    Error                  In    Perhaps in
    slip at row 3 (30;73)  B, C

    """
}

test "comments, CR LF and folders are left out of a report on a mistake that's put right"
    with scenarios {
  entries = "0,10;17 0,20;34 0,30;51 0,41;08 0,51;25 1,01;42 1,11;59 1,22;16 1,32;33".words().list()
  paris =
    "# f. 12r\r\n\r\n" + List.filled_by(9, at => "{at + 1} {entries[at]}  # clear\r\n").join("")
  oxford = "1 10;17\n2 20;34\n3 29;51\n4 40;08\n5 50;25\n6 60;42\n7 71;59\n8 82;16\n"
  files = [("mss/paris.txt", paris.bytes), ("mss/oxford.txt", oxford.bytes)]
  expected = """
    Rounding habit: undecided, since truncation and rounding fit equally well
    Constants are for a step of 1 in the argument.

    Under truncation
    Constant: 10;17 to 10;17,06,39 (shortest: 10;17)
    Copy    Accepted  Carrying  Slips  Lost  Errors
    paris          9         0      0     0
    oxford         4         4      0     0  -1;00 carried from row 3; put right at row 7

    Under rounding
    Constant: 10;16,56,40 to 10;17,03,19 (shortest: 10;17)
    Copy    Accepted  Carrying  Slips  Lost  Errors
    paris          9         0      0     0
    oxford         4         4      0     0  -1;00 carried from row 3; put right at row 7

    Annotated table, by truncation
    Row  Recomputed  paris    oxford
      1  0,10;17     0,10;17  10;17
      2  0,20;34     0,20;34  20;34
      3  0,30;51     0,30;51  29;51 [carries -1;00]
      4  0,41;08     0,41;08  40;08 [carries -1;00]
      5  0,51;25     0,51;25  50;25 [carries -1;00]
      6  1,01;42     1,01;42  60;42 [carries -1;00]
      7  1,11;59     1,11;59  71;59
      8  1,22;16     1,22;16  82;16
      9  1,32;33     1,32;33  -

    Shared errors
    None.

    """

  scenarios.run(main, autostart: false, files: files, () => {
    expect run_command("mss/paris.txt mss/oxford.txt") == CommandResult { stdout: expected }
  })
}

test "a rule that needs too many errors gets no range" with scenarios {
  expect report_on(["1 11\n2 21\n"], "") == """
    Rounding habit: rounding
    Constants are for a step of 1 in the argument.

    Under rounding
    Constant: 10;30 to 10;44 (shortest: 10;30)
    Copy  Accepted  Carrying  Slips  Lost  Errors
    A            2         0      0     0

    Under truncation
    Every constant needs too many errors.

    Annotated table, by rounding
    Row  Recomputed  A
      1  11          11
      2  21          21

    Shared errors
    None.

    """
}

test "five equal ranges are listed for each rule, and the rest are counted" with scenarios {
  expect report_on(["1 ?\n6 60\n"], "") == """
    Rounding habit: undecided, since truncation and rounding fit equally well
    Constants are for a step of 1 in the argument.

    Under truncation
    Constant: 10 to 10;09,59 (shortest: 10)
    Copy  Accepted  Carrying  Slips  Lost  Errors
    A            1         0      0     1
    Or, just as well:
    Constant: 70 to 70;09,59 (shortest: 70)
    Copy  Accepted  Carrying  Slips  Lost  Errors
    A            1         0      0     1
    Or, just as well:
    Constant: 130 to 130;09,59 (shortest: 130)
    Copy  Accepted  Carrying  Slips  Lost  Errors
    A            1         0      0     1
    Or, just as well:
    Constant: 190 to 190;09,59 (shortest: 190)
    Copy  Accepted  Carrying  Slips  Lost  Errors
    A            1         0      0     1
    Or, just as well:
    Constant: 250 to 250;09,59 (shortest: 250)
    Copy  Accepted  Carrying  Slips  Lost  Errors
    A            1         0      0     1
    In all, 6 ranges fit equally well.

    Under rounding
    Constant: 9;55 to 10;04,59 (shortest: 10)
    Copy  Accepted  Carrying  Slips  Lost  Errors
    A            1         0      0     1
    Or, just as well:
    Constant: 69;55 to 70;04,59 (shortest: 70)
    Copy  Accepted  Carrying  Slips  Lost  Errors
    A            1         0      0     1
    Or, just as well:
    Constant: 129;55 to 130;04,59 (shortest: 130)
    Copy  Accepted  Carrying  Slips  Lost  Errors
    A            1         0      0     1
    Or, just as well:
    Constant: 189;55 to 190;04,59 (shortest: 190)
    Copy  Accepted  Carrying  Slips  Lost  Errors
    A            1         0      0     1
    Or, just as well:
    Constant: 249;55 to 250;04,59 (shortest: 250)
    Copy  Accepted  Carrying  Slips  Lost  Errors
    A            1         0      0     1
    In all, 6 ranges fit equally well.

    Annotated table, by truncation
    Row  Recomputed  A
      1  10          ? [read 10, doubtful]
      6  60          60

    Shared errors
    None.

    """
}

test "copies with the same short name keep their paths" with scenarios {
  with_tool(() => {
    expect run_command("paris.txt paris.old").stdout.contains("\nparis.old  ")
  })
}

// The names over the columns of the annotated table.
fn names_in(report: Str) -> List<Text> {
  heading = report.lines().first_where(line => line.starts_with("Row ")) else panic("no table")
  heading.words().list()[2..].map(name => "{name}")
}

test "a copy's short name isn't the path that another is called by" with scenarios {
  with_tool(() => {
    expect names_in(run_command("paris.txt paris.old paris.txt.bak").stdout)
      == ["paris.txt", "paris.old", "paris.txt.bak"]
  })
}

const paths: List<Text> = [
  "p", "p.a", "p.b", "p.a.a", "p.a.a.b", ".p", "q", "d/p", "d/p.a", "d/q.a",
]

test "every copy has a name of its own, which is part of its path" (is_given: [Bool; 10])
    with scenarios {
  given = paths.filter(path => paths.find(path) is some(at) and is_given[at])
  if given.is_empty() { return }

  files = given.map(path => (path[..], "1 10\n2 20\n".bytes))
  scenarios.run(main, autostart: false, files: files, () => {
    names = names_in(run_command(given.join(" ")).stdout)
    expect Set.of(names).size == given.size
    for at, name in names { expect given[at].contains(name) }
  })
}

expect short_name("scans/v1.2/paris.7286.txt") == "paris.7286"

test "the options describe a table of hours that starts from a radix" with scenarios {
  with_tool(() => {
    text = run_command("hours --modulus 24 --epoch 1321").stdout
    expect text.contains("a step of 20") and text.contains("(shortest: 11;00)\nRadix: 20;00")
    expect not text.contains("[")

    earlier = run_command("hours --modulus 24 --epoch 1301 --radix 9;00").stdout
    expect earlier.contains("(shortest: 11;00)\nRadix: 9;00") and not earlier.contains("[")
  })
}

test "a table with no pattern, or no entry that counts as legible, exits with 1" with scenarios {
  with_tool(() => {
    run = run_command(each("squares", "faded"))
    expect run.exit_code == 1 and run.stdout == ""
    expect run.stderr.contains("no constant fits enough legible entries")
  })
}

test "a table with too many equal ranges exits with 1, and can be run with --radix" with scenarios {
  set_time_limit(120s)
  with_tool(() => {
    run = run_command("torn --find-radix")
    expect run.exit_code == 1 and run.stdout == ""
    expect run.stderr.contains("too many ranges fit equally well: give the radix with --radix")
    expect run_command("torn --epoch 1 --radix 10;30,0,0,0").exit_code == 0
  })
}

test "a torn corner above a carried mistake leaves too many equal ranges" with scenarios {
  set_time_limit(120s)
  with_tool(() => {
    run = run_command("corner --find-radix")
    expect run.exit_code == 1 and run.stdout == "" and run.stderr.contains("--radix")
  })
}

test "input that can't be used exits with 2" with scenarios {
  with_tool(() => {
    needs_digits = "each place needs digits, or ? if it can't be read, as in 13;10,?"
    expect run_command("x") == refused("\"x\": no such file or folder")
    expect run_command("typo") == refused("typo:2: {needs_digits}")
    expect run_command("oxford --radix 1.5") == refused("--radix: {needs_digits}")
    expect run_command("oxford ./oxford") == refused("./oxford is given twice")
    expect run_command("oxford --epoch 2") == refused("row 1 comes before --epoch")
    expect run_command("oxford --modulus 0").exit_code == 2
    expect run_command("").exit_code == 2
    expect run_command("--help").stdout.contains("usage")
  })
}

test "a file that's given twice is refused, however its path is spelled" with scenarios {
  expect refusal(["1 10;17\n2 20;34\n3 30;51\n"], "./A") == "collate: ./A is given twice\n"
}

test "a number that's too large is refused as that" with scenarios {
  with_tool(() => {
    too_large = "the number is too large to compute with exactly"
    expect run_command("huge") == refused("huge:3: {too_large}")
    expect run_command("oxford --radix 0;00,9999999999999999999") == refused("--radix: {too_large}")
    expect run_command("far") == refused("far:2: the argument is too large")
  })
}

test "a reader that goes away ends the tool with 141" with scenarios {
  with_tool(() => {
    process = start_command("oxford")
    process.close_output()
    expect process.wait_for_exit(1m) == 141
  })
}
