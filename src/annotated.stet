// The annotated table: every copy's transcription side by side, with notes in brackets.
import unicode
import ./fit { Finding, Fit }
import ./mistakes { Mistake }
import ./numeral { Reading, Units }
import ./constants { Steps }
import ./synopsis { Synopsis }

// `rivals` are the other fits that are just as good. Where one of them disagrees, a note says so.
pub fn draw(best: Fit, rivals: [Fit], copies: Synopsis) -> Text {
  var lines = copies.rows.map(row => {
    var cells: List<Text> = ["{row.argument}", computed(best, row.steps, 0, copies.notation)]
    cells.grow_by(copies.columns.size, "-")
    cells
  })

  errors = mistakes.in_fit(best)
  for at, finding in best.findings {
    is_doubtful = rivals.any(rival => disagree(best, rival, at))
      or errors.any(mistake => may_have_reached(mistake, finding))
    line = copies.rows.partition_point(row => row.steps < finding.observation.steps)
    lines[line][2 + finding.column] = cell(finding, best, is_doubtful, copies)
  }

  heading: List<Text> = ["Row", "Recomputed"]
  lines.insert(0, heading + copies.columns.map(column => column.name))
  unicode.format_table(lines, [:right])
}

// Whether two fits would put different notes on an entry.
fn disagree(ours: Fit, theirs: Fit, at: Size) -> Bool {
  finding = ours.findings[at]
  steps = finding.observation.steps
  finding.carried != theirs.findings[at].carried or ends(ours, steps, 0) != ends(theirs, steps, 0)
}

fn may_have_reached(mistake: Mistake, finding: Finding) -> Bool {
  mistake.column == finding.column
    and mistake.earliest <= finding.observation.entry.argument < mistake.row
}

fn cell(finding: Finding, best: Fit, is_doubtful: Bool, copies: Synopsis) -> Text {
  // The transcription comes first and unchanged, and a note follows any entry that's wrong.
  claim result.starts_with(finding.observation.entry.transcription)
  claim if finding.verdict is not :accepted {
    result.size > finding.observation.entry.transcription.size
  }

  var remarks = notes(finding, best, copies)
  if is_doubtful { remarks.push("doubtful") }
  transcription = finding.observation.entry.transcription
  if remarks.is_empty() { transcription } else { "{transcription} [{remarks.join(", ")}]" }
}

fn notes(finding: Finding, best: Fit, copies: Synopsis) -> List<Text> {
  reading = finding.observation.entry.reading
  notation = if reading.places.is_empty() { copies.notation } else { reading }
  carried: Units = if finding.verdict is :accepted { 0 } else { finding.carried }
  intended = computed(best, finding.observation.steps, carried, notation)

  var remarks = List<Text>()
  if finding.verdict is :slip {
    remarks.push("slip for {intended}")
  } else if finding.verdict is :lost or not reading.is_legible() {
    remarks.push("read {intended}")
  }

  if finding.verdict is :carried or carried != 0 {
    remarks.push("carries {signed(carried, copies)}")
  }

  remarks
}

// What the two ends of the fit's range give for a row.
fn ends(fitted: Fit, steps: Steps, carried: Units) -> (Units, Units) {
  method = fitted.method
  (method.value(fitted.range.low, steps, carried), method.value(fitted.range.high, steps, carried))
}

fn computed(fitted: Fit, steps: Steps, carried: Units, notation: Reading) -> Text {
  rule = fitted.method.rule
  spread = rule.total(fitted.range.high, steps) - rule.total(fitted.range.low, steps)
  if spread >= fitted.method.circle { return "any value" }

  (least, most) = ends(fitted, steps, carried)
  if least == most { return notation.spell(least) }
  "{notation.spell(least)} to {notation.spell(most)}"
}

// Writes a carried amount the short way round the circle.
pub fn signed(amount: Units, copies: Synopsis) -> Text {
  places = copies.notation.fraction_places
  if amount * 2 <= copies.circle { return "+{numeral.spell(amount, places)}" }
  "-{numeral.spell(copies.circle - amount, places)}"
}
