test "an entry is kept just as it was typed" {
  entries = parse("A", "\u{feff}# f. 12r\r\n\r\n1\t013; 9,??  # blot\r\n 20 8s 23;3?,0").entries
  expect entries.map(entry => entry.argument) == [1, 20]
  expect entries.map(entry => entry.transcription) == ["013; 9,??", "8s 23;3?,0"]
}

test "a bad line is reported by its number" {
  line = each("2", "? 26;21", "-2 26;21", "2 26;2x", "1 26;21", "0 26;21")
  expect parse("A", "1 13;10\n\n{line}\n") fails BadLine { line_number: 3, .. }
}

test "damaged input is read or refused, and never crashes" (position: u8, byte: u8) {
  var input = copy "# note\n1 0s 13;1?,35\n2 0,26;?,10\n3 ?\n".bytes
  input[Int(position) % input.size] = byte
  _ = parse("A", input.utf8_lossy()) catch e { expect 1 <= e.line_number <= 5 }
}

test "a comment ends with its line, in a file from an old Mac too" {
  entries = parse("A", "1 10 # faint\r2 20\r3 37\r4 40\r").entries
  expect entries.map(entry => entry.transcription) == ["10", "20", "37", "40"]
}

table LineEnd | text: Str {
  unix        | "\n"
  windows     | "\r\n"
  old_mac     | "\r"
}

data Line { has_entry: Bool, has_comment: Bool, end: LineEnd }

test "every line that an editor sees is read and numbered, however it ends" (lines: List<Line>) {
  var file = "", arguments = List<Int>()
  for at, line in lines {
    file.add(if line.has_entry { "{at} 13;10" } else { " " })
    file.add(if line.has_comment { "# faint{line.end.text}" } else { line.end.text })
    if line.has_entry { arguments.push(at) }
  }

  expect parse("A", file).entries.map(entry => Int(entry.argument)) == arguments
  expect parse("A", file + "oops") fails BadLine { line_number, .. }
    and line_number == lines.size + 1
}

test "a line of digits in the right places is only refused for a number that's too large" (
  digits: u64,
  zeros: u8,
) {
  number = "{digits}" + "0".repeat(Int(zeros) % 25)
  line =
    each("{number} 1;00", "1 {number};00", "1 1,{number};00", "1 1s {number};00", "1 1;{number},?")
  _ = parse("A", line) catch e { expect e.message.contains("too large") }
}
