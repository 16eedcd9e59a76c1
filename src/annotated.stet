// The annotated table: every copy's transcription side by side, with notes in brackets.
part proofs/annotated

import unicode
import ./fit { Finding, Fit }
import ./method { Values }
import ./mistakes { Mistake }
import ./numeral { Reading, Units }
import ./synopsis { Row, Synopsis }
import ./witness { Entry }
import ./writing

// `rivals` are the other fits that are just as good. Where one of them disagrees, a note says so.
pub fn draw(best: Fit, rivals: [Fit], copies: Synopsis) -> Text {
  proved require fit.are_all_of(best.findings, copies)

  var lines = grid(best, rivals, copies)
  heading: List<Text> = ["Row", "Recomputed"]
  lines.insert(0, heading + copies.columns.map(column => column.name))
  unicode.format_table(lines, [:right])
}

// Has a line for each row: its argument, its recomputed value, and then a cell for each copy.
fn grid(best: Fit, rivals: [Fit], copies: Synopsis) -> List<List<Text>> {
  proved require fit.are_all_of(best.findings, copies)
  claim has_rows(result, best, copies)

  // Every entry is in its own row and its own copy's column, with the notes that belong to it.
  claim every at, finding in best.findings {
    is_in_place(
      result,
      finding,
      cell(finding, best, is_in_doubt(at, best, rivals, mistakes.in_fit(best)), copies),
      copies,
    )
  }

  claim every at, column in copies.columns {
    every each in column.observations { has_entry(result, at, each.entry) }
  }

  // A row that a copy lacks has a dash.
  claim has_dashes(result, best.findings, copies)

  var lines = copies.rows.map(row => empty_line(row, best, copies))
  errors = mistakes.in_fit(best)
  for at, finding in best.findings {
    // Each entry has a cell of its own, so filling one in leaves all the others alone.
    invariant has_rows(lines, best, copies) and has_dashes(lines, best.findings[..at], copies)
    invariant every done in best.findings[..at] { is_shown(lines, done, copies) }
    invariant every done in 0..at {
      is_in_place(
        lines,
        best.findings[done],
        cell(best.findings[done], best, is_in_doubt(done, best, rivals, errors), copies),
        copies,
      )
    }

    line = line_of(finding, copies)
    lines[line][2 + finding.column] =
      cell(finding, best, is_in_doubt(at, best, rivals, errors), copies)
  }

  proof entries_are_shown(lines, best, copies)
  lines
}

spec fn has_entry(lines: [List<Text>], column: Int, entry: Entry) -> Bool {
  any line in lines {
    line.get(0) == "{entry.argument}"
      and line.get(2 + column) is some(text)
      and is_cell_of(text, entry.transcription)
  }
}

spec fn has_rows(lines: [List<Text>], best: Fit, copies: Synopsis) -> Bool {
  lines.size == copies.rows.size and every at, line in lines {
    line.size == 2 + copies.columns.size
      and begins_row(line[0], line[1], copies.rows[at], best, copies)
  }
}

spec fn begins_row(label: [u8], recomputed: [u8], row: Row, best: Fit, copies: Synopsis) -> Bool {
  label == "{row.argument}"
    and says(recomputed, best.method.values(best.pairs, row.steps), copies.notation.fraction_places)
}

spec fn is_in_place(lines: [List<Text>], finding: Finding, text: [u8], copies: Synopsis) -> Bool {
  every at, row in copies.rows {
    if row.argument == finding.observation.entry.argument {
      lines.get(at) is some(line) and line.get(2 + finding.column) == text
    }
  }
}

spec fn has_dashes(lines: [List<Text>], findings: [Finding], copies: Synopsis) -> Bool {
  every at, row in copies.rows {
    every column in 0..copies.columns.size {
      (lines.get(at) is some(line) and line.get(2 + column) == "-") or any finding in findings {
        finding.column == column and finding.observation.entry.argument == row.argument
      }
    }
  }
}

fn empty_line(row: Row, best: Fit, copies: Synopsis) -> List<Text> {
  claim result.size == 2 + copies.columns.size
    and begins_row(result[0], result[1], row, best, copies)
  claim every at in 2..result.size { result[at] == "-" }

  var cells: List<Text> = [
    "{row.argument}",
    spell(best.method.values(best.pairs, row.steps), copies.notation),
  ]
  cells.grow_by(copies.columns.size, "-")
  cells
}

fn line_of(finding: Finding, copies: Synopsis) -> Size {
  proved require fit.is_from(finding, copies)
  claim result < copies.rows.size
  claim every at, row in copies.rows {
    (row.argument == finding.observation.entry.argument) == (at == result)
  }

  copies.rows.partition_point(row => row.steps < finding.observation.steps)
}

fn is_in_doubt(at: Size, best: Fit, rivals: [Fit], errors: [Mistake]) -> Bool {
  // No cell gives a guessed amount as certain.
  claim if best.findings.get(at) is some(each) and each.is_guessed and each.carried != 0 {
    result or each.verdict is :accepted
  }

  finding = best.findings[at]
  (finding.is_guessed and finding.out_by() != 0)
    or rivals.any(rival => disagree(best, rival, at))
    or errors.any(mistake => may_have_reached(mistake, finding))
}

// Whether two fits would put different notes on an entry.
fn disagree(ours: Fit, theirs: Fit, at: Size) -> Bool {
  finding = ours.findings[at]
  steps = finding.observation.steps
  finding.carried != theirs.findings[at].carried
    or ours.method.values(ours.pairs, steps) != theirs.method.values(theirs.pairs, steps)
}

fn may_have_reached(mistake: Mistake, finding: Finding) -> Bool {
  mistake.column == finding.column
    and mistake.earliest <= finding.observation.entry.argument < mistake.row
}

fn cell(finding: Finding, best: Fit, is_doubtful: Bool, copies: Synopsis) -> Text {
  spec entry = finding.observation.entry

  // The transcription comes first and unchanged, and a note follows any entry that's wrong.
  claim result.starts_with(entry.transcription)
  claim if finding.verdict is not :accepted { result.size > entry.transcription.size }
  claim is_cell_of(result, entry.transcription)

  // A slip, or an entry with a ? in it, has its correction straight after it.
  claim if finding.verdict is :slip {
    has_first_note(result, entry.transcription, "slip for " + correction(finding, best, copies))
  } else if not writing.is_legible(entry.transcription) {
    has_first_note(result, entry.transcription, "read " + correction(finding, best, copies))
  }

  // An entry that's right and legible is never corrected.
  claim if finding.verdict is :accepted and writing.is_legible(entry.transcription) {
    result == entry.transcription + if is_doubtful { " [doubtful]" } else { "" }
  }

  claim if is_doubtful { result.ends_with("doubtful]") }

  var remarks = notes(finding, best, copies)
  if is_doubtful { remarks.push("doubtful") }
  transcription = finding.observation.entry.transcription
  proof if remarks.size > 0 { join_keeps_the_first(remarks) }
  if remarks.is_empty() { transcription } else { "{transcription} [{remarks.join(", ")}]" }
}

// The text is the whole transcription, with nothing more but a note in brackets.
spec fn is_cell_of(text: [u8], transcription: [u8]) -> Bool {
  text == transcription or (text.starts_with(transcription + " [") and text.ends_with("]"))
}

spec fn has_first_note(text: [u8], transcription: [u8], note: [u8]) -> Bool {
  text == transcription + " [" + note + "]" or text.starts_with(transcription + " [" + note + ", ")
}

fn notes(finding: Finding, best: Fit, copies: Synopsis) -> List<Text> {
  claim if finding.verdict is not :accepted and finding.carried != 0 {
    result.has("carries " + signed(finding.carried, copies))
  }

  var remarks = List<Text>()
  if finding.verdict is :slip {
    remarks.push("slip for {correction(finding, best, copies)}")
  } else if finding.verdict is :lost or not finding.observation.entry.reading.is_legible() {
    remarks.push("read {correction(finding, best, copies)}")
  }

  carried = finding.out_by()
  if finding.verdict is :carried or carried != 0 {
    remarks.push("carries {signed(carried, copies)}")
  }

  remarks
}

// The X in "slip for X" or "read X", in the entry's own notation if it has one.
fn correction(finding: Finding, best: Fit, copies: Synopsis) -> Text {
  claim if fit.is_from(finding, copies) {
    says(result, intended(finding, best), copies.notation.fraction_places)
  }

  reading = finding.observation.entry.reading
  spell(intended(finding, best), if reading.places.is_empty() { copies.notation } else { reading })
}

// What an entry should have been.
fn intended(finding: Finding, best: Fit) -> Values {
  // It's what the range gives, with whatever the entry is said to carry.
  spec carried = if finding.verdict is :accepted { 0 } else { finding.carried }
  claim result == best.method.values(best.pairs, finding.observation.steps, carried)

  // A slip is never corrected to a value that it agrees with. For any other entry, each value
  // that's offered has all of its legible digits.
  claim every value: Units {
    if best.findings.has(finding) and value < best.method.circle and result.has(value) {
      writing.agrees(finding.observation.entry.transcription, value)
        == (finding.verdict is not :slip)
    }
  }

  best.method.values(best.pairs, finding.observation.steps, finding.out_by())
}

// Whether the text gives just these values.
spec fn says(text: [u8], values: Values, places: Int) -> Bool {
  :span(first, last) = values else return text == "any value"
  if first == last { return writing.spells(text, first, places) }
  any at in 0..text.size - 4 {
    text[at..at + 4] == " to "
      and writing.spells(text[..at], first, places)
      and writing.spells(text[at + 4..], last, places)
  }
}

fn spell(values: Values, notation: Reading) -> Text {
  claim if not notation.places.is_empty() { says(result, values, notation.fraction_places) }

  :span(first, last) = values else return "any value"
  if first == last { return notation.spell(first) }
  from = notation.spell(first)
  to = notation.spell(last)
  text = "{from} to {to}"
  prove text[..from.size] == from
    and text[from.size..from.size + 4] == " to "
    and text[from.size + 4..] == to
  prove if not notation.places.is_empty() { writing.place(to, 0).size > 0 and to.size > 0 }
  text
}

// Writes a carried amount the short way round the circle.
pub fn signed(amount: Units, copies: Synopsis) -> Text {
  claim result.starts_with("+")
      and writing.spells(result.bytes[1..], amount, copies.notation.fraction_places)
    or result.starts_with("-")
      and writing.spells(result.bytes[1..], copies.circle - amount, copies.notation.fraction_places)

  places = copies.notation.fraction_places
  if amount * 2 <= copies.circle { return "+{numeral.spell(amount, places)}" }
  "-{numeral.spell(copies.circle - amount, places)}"
}
