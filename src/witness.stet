// A witness is one copy of the table. Its file has a line for each row, such as "7  92;14,04".
import ./numeral { Reading }

pub data Entry {
  argument: Size,  // The row's label: a number of days, hours or years.
  transcription: Text,
  reading: Reading,
}

// Its entries are in order of their arguments, and it may lack rows that other copies have.
pub data Witness { name: Text, entries: List<Entry> }

pub data BadLine { line_number: Int, message: Text }

fn parse_entry(line: Str, line_number: Int) -> Entry {
  gap = line.find_in(blank) else fail BadLine {
    line_number,
    message: "expected an argument and an entry, as in 7 92;14,04",
  }

  argument = parse_argument(line[..gap])
    else fail BadLine { line_number, message: "the argument has to be a whole number" }

  transcription = line[gap..].trim()
  reading = numeral.parse(transcription) catch e {
    fail BadLine { line_number, message: e.message }
  }

  Entry { argument, transcription, reading }
}

const blank = ascii_set(" \t")

fn parse_argument(text: Str) -> Size? { Size.of(try text.parse_digits(10)) }

pub fn parse(name: Str, text: Str) -> Witness {
  var entries = List<Entry>()
  for index, line in text.trim_prefix("\u{feff}").lines() {
    line_number = index + 1
    (content, _comment) = line.cut('#')
    if content.is_blank() { continue }

    entry = parse_entry(content.trim(), line_number)
    if entries.last() is some(previous) and previous.argument >= entry.argument {
      fail BadLine { line_number, message: "the argument has to be above {previous.argument}" }
    }

    entries.push(entry)
  }

  Witness { name, entries }
}
