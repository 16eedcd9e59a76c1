// Runs the real main on tables whose radix is finer than their entries, or unknown.
import server/scenarios { CommandResult, run_command }
import ./main
import ./samples { names }

fn run_on(texts: [Text], options: Str) -> CommandResult {
  var run = CommandResult {}
  files = List.filled_by(texts.size, at => (names[at][..], texts[at].bytes))
  scenarios.run(main.main, autostart: false, files: files, () => {
    run = run_command("{names[..texts.size].join(" ")} {options}")
  })

  run
}

fn report_on(texts: [Text], options: Str) -> Text {
  run = run_on(texts, options)
  expect run.exit_code == 0 and run.stderr == ""
  run.stdout
}

test "a finer radix is truncated or rounded at the epoch too" with scenarios {
  files: List<Text> = [
    "1320 107;30\n1340 241;04\n1360 14;38\n1380 148;12\n1400 281;45\n1420 55;19\n",
    "1320 107;30\n1340 241;04\n1360 14;38\n1380 148;12\n1400 281;45\n1420 55;19\n",
  ]

  expect report_on(files, "--epoch 1320 --radix 107;30,40") == """
    Rounding habit: truncation
    Constants are for a step of 20 in the argument.

    Under truncation
    Constant: 133;33,46,40 to 133;33,49,59 (shortest: 133;33,47)
    Radix: 107;30,40
    Copy  Accepted  Carrying  Slips  Lost  Errors
    A            6         0      0     0
    B            6         0      0     0

    Under rounding
    Constant: 133;33,36,40 to 133;33,42,29 (shortest: 133;33,37)
    Radix: 107;30,40
    Copy  Accepted  Carrying  Slips  Lost  Errors
    A            5         0      1     0  slip at row 1320 (107;30)
    B            5         0      1     0  slip at row 1320 (107;30)

    Annotated table, by truncation
     Row  Recomputed  A       B
    1320  107;30      107;30  107;30
    1340  241;04      241;04  241;04
    1360  14;38       14;38   14;38
    1380  148;12      148;12  148;12
    1400  281;45      281;45  281;45
    1420  55;19       55;19   55;19

    Shared errors
    None.

    """
}

test "a radix is written in the table's notation, without zeros beyond its places" with scenarios {
  signs: List<Text> = ["1 1s 20;00\n2 2s 00;00"]
  expect report_on(signs, "--radix 40;00,00,07,00").contains("\nRadix: 1s 10;00,00,07\n")
  expect report_on(signs, "--radix 40;00,00").contains("\nRadix: 1s 10;00\n")
  expect report_on(["1 1,10\n2 1,20"], "--radix 60;05").contains("\nRadix: 1,00;05\n")
}

test "a radix that rounds up to a full circle gives zero" with scenarios {
  text = report_on(["0 0\n1 10\n2 20"], "--radix 359;45")
  expect text.starts_with("Rounding habit: rounding") and not text.contains("[")
}
