// Lemmas for the claims in annotated.stet.
part of annotated

spec fn is_shown(lines: [List<Text>], finding: Finding, copies: Synopsis) -> Bool {
  every at, row in copies.rows {
    if row.argument == finding.observation.entry.argument {
      lines.get(at) is some(line)
        and line.get(2 + finding.column) is some(text)
        and is_cell_of(text, finding.observation.entry.transcription)
    }
  }
}

proof fn entries_are_shown(lines: [List<Text>], best: Fit, copies: Synopsis) {
  require fit.are_all_of(best.findings, copies), has_rows(lines, best, copies)
  require every finding in best.findings { is_shown(lines, finding, copies) }
  claim every at, column in copies.columns {
    every each in column.observations { has_entry(lines, at, each.entry) }
  }
}

proof fn join_keeps_the_first(remarks: [[u8]]) {
  require remarks.size > 0
  claim remarks.join(", ") == remarks[0] or remarks.join(", ").starts_with(remarks[0] + ", ")

  if remarks.size > 1 { join_keeps_the_first(remarks[..remarks.size - 1]) }
}
