// Turns the verdicts on entries into a list of errors, in which a carried mistake counts once.
import ./fit { Finding, Fit }
import ./numeral { Units }
import ./witness { Entry }

pub type Kind =
  | slip(Entry)
  | carried(amount: Units)
  | put_right  // The copy goes back to the true values, after carrying a mistake.

pub data Mistake {
  column: Size,
  kind: Kind,
  row: Size,  // The argument at which it first shows.
  // A carried mistake may have been made as early as this, in entries that are lost or spoiled.
  earliest: Size,
}

// In order of copy, and then of row.
pub fn in_fit(fitted: Fit) -> List<Mistake> {
  spec findings = fitted.findings

  // Each slip is listed, and so is each change in what a copy carries.
  claim every finding in findings {
    if finding.verdict is :slip {
      any mistake in result { is_slip_in(mistake, finding) }
    }
  }

  claim every at in 0..findings.size {
    if changes_at(findings, at) {
      any mistake in result { is_change_at(mistake, fitted, at) }
    }
  }

  // Nothing else is, so a mistake counts once however many rows carry it.
  claim every mistake in result {
    any at, finding in findings {
      is_slip_in(mistake, finding) or is_change_at(mistake, fitted, at)
    }
  }

  claim result.size
    == findings.count(finding => finding.verdict is :slip)
      + range_list(0, findings.size).count(at => changes_at(findings, at))

  var found = List<Mistake>()
  for at, finding in fitted.findings {
    invariant every done in findings[..at] {
      if done.verdict is :slip {
        any mistake in found { is_slip_in(mistake, done) }
      }
    }

    invariant every done in 0..at {
      if changes_at(findings, done) {
        any mistake in found { is_change_at(mistake, fitted, done) }
      }
    }

    invariant every mistake in found {
      any done in 0..at {
        is_slip_in(mistake, findings[done]) or is_change_at(mistake, fitted, done)
      }
    }

    invariant found.size
      == findings[..at].count(each => each.verdict is :slip)
        + range_list(0, at).count(done => changes_at(findings, done))

    if change_at(fitted, at) is some(change) { found.push(change) }
    if finding.verdict is :slip {
      entry = finding.observation.entry
      found.push(Mistake {
        column: finding.column,
        kind: :slip(entry),
        row: entry.argument,
        earliest: entry.argument,
      })
    }
  }

  found
}

spec fn is_slip_in(mistake: Mistake, finding: Finding) -> Bool {
  entry = finding.observation.entry
  finding.verdict is :slip
    and mistake.kind is :slip(written)
    and written == entry
    and mistake.column == finding.column
    and mistake.row == entry.argument
    and mistake.earliest == entry.argument
}

// What the same copy's entry before this one carries. A copy starts with nothing.
spec fn carried_above(findings: [Finding], at: Int) -> Int {
  if findings.get(at - 1) is some(above)
      and findings.get(at) is some(here)
      and above.column == here.column {
    above.carried
  } else {
    0
  }
}

spec fn changes_at(findings: [Finding], at: Int) -> Bool {
  findings.get(at) is some(finding) and finding.carried != carried_above(findings, at)
}

spec fn is_change_at(mistake: Mistake, fitted: Fit, at: Int) -> Bool {
  finding = fitted.findings.get(at) else return false
  circle = fitted.method.circle
  changes_at(fitted.findings, at)
    and mistake.column == finding.column
    and mistake.row == finding.observation.entry.argument
    and match mistake.kind {
      :slip(_) => false
      :carried(amount) => finding.carried != 0
        and (carried_above(fitted.findings, at) + amount) % circle == finding.carried % circle
      :put_right => finding.carried == 0
    }
}

// The mistake that makes this entry carry a different amount from the one before it.
fn change_at(fitted: Fit, at: Size) -> Mistake? {
  require at < fitted.findings.size
  claim (result is not none) == changes_at(fitted.findings, at)
  claim if result is some(mistake) { is_change_at(mistake, fitted, at) }

  finding = fitted.findings[at]
  above = fitted.findings[..at]
  before: Units = if above.last() is some(last) and last.column == finding.column {
    last.carried
  } else {
    0
  }

  if finding.carried == before { return none }

  amount = fitted.method.distance(before, finding.carried)
  Mistake {
    column: finding.column,
    kind: if finding.carried == 0 { :put_right } else { :carried(amount) },
    row: finding.observation.entry.argument,
    earliest: earliest_start(above, finding, fitted),
  }
}

// The argument just after the copy's last entry that shows that the mistake wasn't there yet.
fn earliest_start(above: [Finding], first_to_show: Finding, fitted: Fit) -> Size {
  for finding in reverse above {
    if finding.column != first_to_show.column { break }
    with_mistake =
      fitted.method.value(fitted.range.low, finding.observation.steps, first_to_show.carried)
    if finding.verdict is not :slip and not finding.observation.entry.reading.admits(with_mistake) {
      return finding.observation.entry.argument + 1
    }
  }

  0
}
