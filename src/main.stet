// The command: reads each copy's file, and prints the report.
import cli
import io
import system
import ./daily { Days, Period, Turns }
import ./given_radix { Given }
import ./report
import ./synopsis { Modulus, RadixSource, Settings, Synopsis, Unusable }
import ./ties
import ./witness { Witness }

// Recomputes a base-sixty table from its copies, and compares their errors. Each FILE is one copy,
// with a line such as "7 85;20,?" for each row, where ? is a place that can't be read.
data Options {
  files: Files,
  modulus: Modulus = 360,  // the entries wrap round to zero at N
  epoch: Size?,            // the argument that the table counts from (0 by default)
  radix: Text?,            // the exact value at the epoch, if not the one in the copies
  find_radix: Bool,        // seek the radix too, counting from the first row by default
  days: Days?,             // give the constant for one day too, if the report's step has N days
  turns: Turns?,           // the full circles that this step drops (0 by default)
} where turns is none or days is not none, "--turns needs --days"

type Files = List<cli.File> where it.size > 0

Options is cli.Cli { files as "FILE", radix as "--radix VALUE" }

fn load(options: Options) -> Synopsis {
  given = parse_radix(options.radix)
  var witnesses = List<Witness>()
  for at, file in options.files {
    // A copy would share all its errors with itself.
    for earlier in options.files[..at] {
      if io.is_same_file(earlier.path(), file.path()) {
        fail Unusable { message: "{file} is given twice" }
      }
    }

    witnesses.push(read_witness(file, name_of(file, options.files)))
  }

  radix = radix_source(given, options.find_radix)
  synopsis.of(witnesses, Settings { modulus: options.modulus, epoch: options.epoch, radix })
}

fn radix_source(given: Given?, is_sought: Bool) -> RadixSource {
  match (given, is_sought) {
    (none, false) => :in_copies
    (none, true) => :sought
    (some(radix), false) => :given(radix)
    (some(_), true) => fail Unusable { message: "--find-radix can't be used along with --radix" }
  }
}

fn parse_radix(text: Text?) -> Given? {
  given_radix.parse(try text) catch e { fail Unusable { message: "--radix: {e.message}" } }
}

fn read_witness(file: cli.File, name: Str) -> Witness {
  text = io.read_text(file.path())
  witness.parse(name, text) catch e {
    fail Unusable { message: "{file}:{e.line_number}: {e.message}" }
  }
}

// A copy is called after its file, by the whole path if the short name would be ambiguous.
fn name_of(file: cli.File, files: [cli.File]) -> Text {
  name = short_name("{file}")
  answering = files.count(each => short_name("{each}") == name or "{each}" == name)
  if answering > 1 { "{file}" } else { name }
}

fn short_name(path: Str) -> Text {
  file_name = path.cut_last('/').1 else path
  stem = file_name.cut_last('.').0
  if stem.is_empty() { file_name } else { stem }
}

// Prints the message on standard error, with any control characters escaped, and returns the code.
fn report_error(exit_code: u8, message: Str) -> u8 {
  io.report(exit_code, "collate: {system.unquoted_line(message)}")
}

fn main() -> u8 {
  options = cli.read<Options>("collate") catch e { return cli.report(e) }
  copies = load(options) catch e {
    return match e {
      Unusable(problem) => report_error(2, problem.message)
      io.Error(problem) => report_error(2, "{problem}")
    }
  }

  period = options.days.map(days => Period { days, turns: options.turns else 0 })
  found = report.on(copies, period) catch ties.TooMany(_) {
    return report_error(
      1,
      "too many ranges fit equally well: give the radix with --radix, or leave out the entries that are badly damaged",
    )
  }

  text = found else return report_error(
    1,
    "no constant fits enough legible entries: check --modulus and --epoch, or try each copy alone",
  )

  io.with_stdout(add => add(text)) catch e {
    return report_error(3, "the output is incomplete: {e.text()}")
  }

  0
}
