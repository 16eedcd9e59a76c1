// Turns the verdicts on entries into a list of errors, in which a carried mistake counts once.
import ./fit { Finding, Fit }
import ./method
import ./numeral { Units }
import ./patches { Pair }
import ./witness { Entry }

pub type Kind =
  | slip(Entry)
  | carried(amount: Units)
  | put_right  // The copy goes back to the true values, after carrying a mistake.

pub data Mistake {
  column: Size,
  kind: Kind,
  row: Size,  // The argument at which it first shows.
  // A carried mistake may have been made as early as this, in entries that are lost or spoiled.
  earliest: Size,
  // A carried amount rests on a guess at what the copy is out by, either below this row or above
  // it.
  is_guessed: Bool = false,
}

// In order of copy, and then of row.
pub fn in_fit(fitted: Fit) -> List<Mistake> {
  spec findings = fitted.findings

  // Each slip is listed, and so is each change in what a copy carries.
  claim every finding in findings {
    if finding.verdict is :slip {
      any mistake in result { is_slip_in(mistake, finding) }
    }
  }

  claim every at in 0..findings.size {
    if changes_at(findings, at) {
      any mistake in result { is_change_at(mistake, fitted, at) }
    }
  }

  // Nothing else is, so a mistake counts once however many rows carry it.
  claim every mistake in result {
    any at, finding in findings {
      is_slip_in(mistake, finding) or is_change_at(mistake, fitted, at)
    }
  }

  claim result.size
    == findings.count(finding => finding.verdict is :slip)
      + range_list(0, findings.size).count(at => changes_at(findings, at))

  var found = List<Mistake>()
  for at, finding in fitted.findings {
    if change_at(fitted, at) is some(change) { found.push(change) }
    if finding.verdict is :slip {
      entry = finding.observation.entry
      found.push(Mistake {
        column: finding.column,
        kind: :slip(entry),
        row: entry.argument,
        earliest: entry.argument,
      })
    }
  }

  found
}

spec fn is_slip_in(mistake: Mistake, finding: Finding) -> Bool {
  entry = finding.observation.entry
  finding.verdict is :slip
    and mistake.kind is :slip(written)
    and written == entry
    and mistake.column == finding.column
    and mistake.row == entry.argument
    and mistake.earliest == entry.argument
    and not mistake.is_guessed
}

// What the same copy's entry before this one carries. A copy starts with nothing.
spec fn carried_above(findings: [Finding], at: Int) -> Int {
  if findings.get(at - 1) is some(above)
      and findings.get(at) is some(here)
      and above.column == here.column {
    above.carried
  } else {
    0
  }
}

spec fn rests_on_guess(findings: [Finding], at: Int) -> Bool {
  here = findings.get(at) else return false
  here.is_guessed
    or (findings.get(at - 1) is some(above) and above.column == here.column and above.is_guessed)
}

spec fn changes_at(findings: [Finding], at: Int) -> Bool {
  findings.get(at) is some(finding) and finding.carried != carried_above(findings, at)
}

spec fn is_change_at(mistake: Mistake, fitted: Fit, at: Int) -> Bool {
  finding = fitted.findings.get(at) else return false
  circle = fitted.method.circle
  changes_at(fitted.findings, at)
    and mistake.column == finding.column
    and mistake.row == finding.observation.entry.argument
    and (not fit.are_in_order(fitted.findings) or may_start_at(mistake.earliest, fitted, at))
    and match mistake.kind {
      :slip(_) => false
      :carried(amount) => finding.carried != 0
        and (carried_above(fitted.findings, at) + amount) % circle == finding.carried % circle
        and mistake.is_guessed == rests_on_guess(fitted.findings, at)
      :put_right => finding.carried == 0 and not mistake.is_guessed
    }
}

// The mistake that makes this entry carry a different amount from the one before it.
fn change_at(fitted: Fit, at: Size) -> Mistake? {
  require at < fitted.findings.size
  claim (result is not none) == changes_at(fitted.findings, at)
  claim if result is some(mistake) { is_change_at(mistake, fitted, at) }

  finding = fitted.findings[at]
  above = fitted.findings[..at]
  (before, was_guessed) = if above.last() is some(last) and last.column == finding.column {
    (last.carried, last.is_guessed)
  } else {
    (0, false)
  }

  if finding.carried == before { return none }

  amount = fitted.method.distance(before, finding.carried)
  Mistake {
    column: finding.column,
    kind: if finding.carried == 0 { :put_right } else { :carried(amount) },
    row: finding.observation.entry.argument,
    earliest: earliest_start(fitted, at),
    is_guessed: finding.carried != 0 and (finding.is_guessed or was_guessed),
  }
}

// The entry is sound, and doesn't fit the mistake under any pair in the range.
spec fn rules_out(finding: Finding, carried: Units, fitted: Fit) -> Bool {
  finding.verdict is not :slip and every pair: Pair {
    if fitted.pairs.has(pair) {
      not finding.observation.entry.reading.admits(
        fitted.method.gives(pair, finding.observation.steps, carried)
      )
    }
  }
}

// `earliest` is just after the last of the copy's entries above this one that rules its mistake
// out.
spec fn may_start_at(earliest: Int, fitted: Fit, at: Int) -> Bool {
  shown = fitted.findings.get(at) else return false
  last_clear = fitted.findings[..at].last_where(finding => {
    finding.column == shown.column and rules_out(finding, shown.carried, fitted)
  })

  earliest == if last_clear is some(finding) { finding.observation.entry.argument + 1 } else { 0 }
}

fn earliest_start(fitted: Fit, at: Size) -> Size {
  require at < fitted.findings.size
  claim if fit.are_in_order(fitted.findings) { may_start_at(result, fitted, at) }

  shown = fitted.findings[at]
  for finding in reverse fitted.findings[..at] {
    if finding.column != shown.column { break }
    if finding.verdict is not :slip and not may_carry(finding, shown.carried, fitted) {
      return finding.observation.entry.argument + 1
    }
  }

  0
}

pub fn may_carry(finding: Finding, carried: Units, fitted: Fit) -> Bool {
  spec reading = finding.observation.entry.reading
  claim result == any pair: Pair {
    fitted.pairs.has(pair)
      and reading.admits(fitted.method.gives(pair, finding.observation.steps, carried))
  }

  steps = finding.observation.steps
  totals = fitted.method.totals(fitted.pairs.patches, steps)
  var total = totals.least
  while total <= totals.most {
    invariant every pair: Pair {
      if fitted.pairs.has(pair) and fitted.method.total_of(pair, steps) < total {
        not reading.admits(fitted.method.gives(pair, steps, carried))
      }
    }

    proof method.no_total_is_skipped(fitted.method, fitted.pairs, steps, totals, total)
    value = (total + carried).floor_mod(fitted.method.circle)
    if finding.observation.entry.reading.admits(value) { return true }
    total += 1
  }

  false
}
