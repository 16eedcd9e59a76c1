// Runs the real main for the other tests, with each text in a file of its own.
import server/scenarios { CommandResult, run_command }
import ./main
import ./samples { names }

fn run_on(texts: [Text], options: Str) -> CommandResult {
  var run = CommandResult {}
  files = List.filled_by(texts.size, at => (names[at][..], texts[at].bytes))
  scenarios.run(main.main, autostart: false, files: files, () => {
    run = run_command("{names[..texts.size].join(" ")} {options}")
  })

  run
}

pub fn report_on(texts: [Text], options: Str) -> Text {
  run = run_on(texts, options)
  expect run.exit_code == 0 and run.stderr == ""
  run.stdout
}

pub fn refusal(texts: [Text], options: Str) -> Text {
  run = run_on(texts, options)
  expect run.exit_code == 2 and run.stdout == ""
  run.stderr
}
