// These tests run the real main on a simulated machine.
import server/scenarios { CommandResult, run_command, start_command }

fn with_tool(scene: fn()) {
  files = [
    ("paris.txt", "1 10;30\n2 21;00\n3 31;50\n4 42;00\n"),
    ("paris.old", "1 10;30\n2 21;00\n"),
    ("paris.txt.bak", "1 10;30\n2 21;00\n"),
    ("oxford", "1 0s 10;30\n2 0s 21;?\n3 1s 1;50\n4 1s 12;00\n"),
    ("hours", "1321 20;00\n1341 7;00\n1361 18;00\n1381 5;00\n"),
    ("squares", "1 1\n2 4\n3 9\n4 16\n5 25\n"),
    ("faded", "1 ?;17\n2 ?;34\n3 ?;51\n4 ?;08\n"),
    (
      "torn",
      "1 10;?,?,?,?\n2 20;?,?,?,?\n3 31;30,0,0,0\n4 41;30,0,0,0\n5 51;30,0,0,0\n6 61;30,0,0,0\n",
    ),
    ("huge", "1 10;17\n2 20;34\n3 9999999999999999999;00\n4 41;08\n"),
    ("far", "1 10;17\n9999999999999999999 20;34\n"),
    ("typo", "1 10;30\n2 21;O0\n"),
  ]

  scenarios.run(main, autostart: false, files: files.map(x => (x.0, x.1.bytes)), scene)
}

fn refused(message: Str) -> CommandResult {
  CommandResult { exit_code: 2, stderr: "collate: {message}\n" }
}

test "copies in different notations share a slip" with scenarios {
  with_tool(() => {
    run = run_command("paris.txt oxford")
    expect run.exit_code == 0 and run.stderr == ""
    expect run.stdout.contains("31;50 [slip for 31;30]  1s 1;50 [slip for 1s 01;30]")
    expect run.stdout.ends_with("slip at row 3 (31;50)  paris, oxford\n")
  })
}

test "copies with the same short name keep their paths" with scenarios {
  with_tool(() => {
    expect run_command("paris.txt paris.old").stdout.contains("\nparis.old  ")
  })
}

// The names over the columns of the annotated table.
fn names_in(report: Str) -> List<Text> {
  heading = report.lines().first_where(line => line.starts_with("Row ")) else panic("no table")
  heading.words().list()[2..].map(name => "{name}")
}

test "a copy's short name isn't the path that another is called by" with scenarios {
  with_tool(() => {
    expect names_in(run_command("paris.txt paris.old paris.txt.bak").stdout)
      == ["paris.txt", "paris.old", "paris.txt.bak"]
  })
}

const paths: List<Text> = [
  "p", "p.a", "p.b", "p.a.a", "p.a.a.b", ".p", "q", "d/p", "d/p.a", "d/q.a",
]

test "every copy has a name of its own, which is part of its path" (is_given: [Bool; 10])
    with scenarios {
  given = paths.filter(path => paths.find(path) is some(at) and is_given[at])
  if given.is_empty() { return }

  files = given.map(path => (path[..], "1 10\n2 20\n".bytes))
  scenarios.run(main, autostart: false, files: files, () => {
    names = names_in(run_command(given.join(" ")).stdout)
    expect Set.of(names).size == given.size
    for at, name in names { expect given[at].contains(name) }
  })
}

expect short_name("scans/v1.2/paris.7286.txt") == "paris.7286"

test "the options describe a table of hours that starts from a radix" with scenarios {
  with_tool(() => {
    text = run_command("hours --modulus 24 --epoch 1321").stdout
    expect text.contains("a step of 20") and text.contains("(shortest: 11;00)\nRadix: 20;00")
    expect not text.contains("[")

    earlier = run_command("hours --modulus 24 --epoch 1301 --radix 9;00").stdout
    expect earlier.contains("(shortest: 11;00)\nRadix: 9;00") and not earlier.contains("[")
  })
}

test "a table with no pattern, or no entry that counts as legible, exits with 1" with scenarios {
  with_tool(() => {
    run = run_command(each("squares", "faded"))
    expect run.exit_code == 1 and run.stdout == ""
    expect run.stderr.contains("no constant fits enough legible entries")
  })
}

test "a table with too many equal ranges exits with 1, and can be run with --radix" with scenarios {
  set_time_limit(120s)
  with_tool(() => {
    run = run_command("torn --find-radix")
    expect run.exit_code == 1 and run.stdout == ""
    expect run.stderr.contains("too many ranges fit equally well: give the radix with --radix")
    expect run_command("torn --epoch 1 --radix 10;30,0,0,0").exit_code == 0
  })
}

test "input that can't be used exits with 2" with scenarios {
  with_tool(() => {
    needs_digits = "each place needs digits, or ? if it can't be read, as in 13;10,?"
    expect run_command("x") == refused("\"x\": no such file or folder")
    expect run_command("typo") == refused("typo:2: {needs_digits}")
    expect run_command("oxford --radix 1.5") == refused("--radix: {needs_digits}")
    expect run_command("oxford ./oxford") == refused("./oxford is given twice")
    expect run_command("oxford --epoch 2") == refused("row 1 comes before --epoch")
    expect run_command("oxford --modulus 0").exit_code == 2
    expect run_command("").exit_code == 2
    expect run_command("--help").stdout.contains("usage")
  })
}

test "a number that's too large is refused as that" with scenarios {
  with_tool(() => {
    too_large = "the number is too large to compute with exactly"
    expect run_command("huge") == refused("huge:3: {too_large}")
    expect run_command("oxford --radix 0;00,9999999999999999999") == refused("--radix: {too_large}")
    expect run_command("far") == refused("far:2: the argument is too large")
  })
}

test "a reader that goes away ends the tool with 141" with scenarios {
  with_tool(() => {
    process = start_command("oxford")
    process.close_output()
    expect process.wait_for_exit(1m) == 141
  })
}
