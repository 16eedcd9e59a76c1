// A witness is one copy of the table. Its file has a line for each row, such as "7  92;14,04".
import ./numeral { Reading }

pub type Entry {
  pub readonly argument: Size,  // The row's label: a number of days, hours or years.
  pub readonly transcription: Text,
  pub readonly reading: Reading,
}
  // The entry is judged by the same text that's printed for it.
  claim @reading.is_read_from(@transcription)

// It may lack rows that other copies have.
pub type Witness { pub readonly name: Text, pub readonly entries: List<Entry> }
  claim every later in 0..@entries.size {
    every earlier in 0..later { @entries[earlier].argument < @entries[later].argument }
  }

// Apart from white space, the line has just the entry's argument and then its transcription.
pub spec fn Entry.is_all_of(self, line: [u8]) -> Bool {
  any gap in 0..line.size {
    blank.has(line[gap])
      and line[..gap].parse_digits(10) == @argument
      and line[gap..].trim() == @transcription
  }
}

pub spec fn without_comment(line: [u8]) -> [u8] { line.cut('#').0 }

pub spec fn has_entry(line: [u8]) -> Bool {
  any character in utf8_chars(without_comment(line)) { not is_blank_char(character) }
}

pub data BadLine { line_number: Int, message: Text }

fn parse_entry(line: Str, line_number: Int) -> Entry {
  claim if succeeds { result.is_all_of(line) }

  gap = line.find_in(blank) else fail BadLine {
    line_number,
    message: "expected an argument and an entry, as in 7 92;14,04",
  }

  if not line[..gap].bytes.all(byte => byte.is_digit()) {
    fail BadLine { line_number, message: "the argument has to be a whole number" }
  }

  argument = parse_argument(line[..gap])
    else fail BadLine { line_number, message: "the argument is too large" }

  transcription = line[gap..].trim()
  reading = numeral.parse(transcription) catch e {
    fail BadLine { line_number, message: e.message }
  }

  Entry { argument, transcription, reading }
}

const blank = ascii_set(" \t")

fn parse_argument(text: Str) -> Size? { Size.of(try text.parse_digits(10)) }

// A line may end with LF, CR LF or CR.
fn with_line_feeds(text: Str) -> Text {
  claim not result.bytes.has('\r')

  text.replace("\r\n", "\n").replace("\r", "\n")
}

pub fn parse(name: Str, text: Str) -> Witness {
  // There's one entry for each line that isn't blank or a comment, in order and as it was typed.
  spec written =
    with_line_feeds(text).trim_prefix("\u{feff}").lines().filter(line => has_entry(line))
  claim if succeeds {
    result.name == name
      and result.entries.size == written.size
      and every at, entry in result.entries { entry.is_all_of(without_comment(written[at]).trim()) }
  }

  var entries = List<Entry>()
  plain = with_line_feeds(text)
  lines = plain.trim_prefix("\u{feff}").lines()
  for index, line in lines {
    spec done = lines[..index].filter(each => has_entry(each))

    invariant entries.size == done.size
    invariant every at, entry in entries { entry.is_all_of(without_comment(done[at]).trim()) }

    line_number = index + 1
    (content, _comment) = line.cut('#')
    if content.is_blank() { continue }

    entry = parse_entry(content.trim(), line_number)
    if entries.last() is some(previous) and previous.argument >= entry.argument {
      fail BadLine { line_number, message: "the argument has to be above {previous.argument}" }
    }

    entries.push(entry)
  }

  Witness { name, entries }
}
