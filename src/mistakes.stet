// Turns the verdicts on entries into a list of errors, in which a carried mistake counts once.
import ./fit { Finding, Fit }
import ./numeral { Units }
import ./witness { Entry }

pub type Kind =
  | slip(Entry)
  | carried(amount: Units)
  | put_right  // The copy goes back to the true values, after carrying a mistake.

pub data Mistake {
  column: Size,
  kind: Kind,
  row: Size,  // The argument at which it first shows.
  // A carried mistake may have been made as early as this, in entries that are lost or spoiled.
  earliest: Size,
}

// In order of copy, and then of row.
pub fn in_fit(fitted: Fit) -> List<Mistake> {
  var found = List<Mistake>()
  for findings in fitted.findings.chunks_by(finding => finding.column) {
    for at, finding in findings {
      column = finding.column
      row = finding.observation.entry.argument
      before: Units = if at == 0 { 0 } else { findings[at - 1].carried }
      if finding.carried != before {
        amount = fitted.method.distance(before, finding.carried)
        found.push(Mistake {
          column,
          kind: if finding.carried == 0 { :put_right } else { :carried(amount) },
          row,
          earliest: earliest_start(findings[..at], finding.carried, fitted),
        })
      }

      if finding.verdict is :slip {
        found.push(Mistake { column, kind: :slip(finding.observation.entry), row, earliest: row })
      }
    }
  }

  found
}

// The argument just after the last of these entries that shows that `carried` wasn't there yet.
fn earliest_start(above: [Finding], carried: Units, fitted: Fit) -> Size {
  last_clear = above.last_where(finding => {
    with_mistake = fitted.method.value(fitted.range.low, finding.observation.steps, carried)
    finding.verdict is not :slip and not finding.observation.entry.reading.admits(with_mistake)
  })

  if last_clear is some(finding) { finding.observation.entry.argument + 1 } else { 0 }
}
