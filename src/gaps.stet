// Each copy is explained alone, so a gap can make one error look like two different ones. What's
// left of a carried mistake may be taken for slips, and two mistakes may be taken for their sum.
import ./carries
import ./fit { Finding, Fit }
import ./mistakes { Mistake }
import ./numeral { Units }

pub type Lookalikes = List<(Mistake, Mistake)>

// An error with its entries, which are `findings[first..end]`.
data Stretch { mistake: Mistake, first: Size, end: Size }

// Pairs each carried mistake, in both orders, with the errors of other copies that may be traces of
// it.
pub fn lookalikes(all: [Mistake], fitted: Fit) -> Lookalikes {
  stretches = all.map(mistake => stretch_of(mistake, fitted.findings))
  var pairs = Lookalikes()
  for run in stretches {
    if run.mistake.kind is not :carried(_) { continue }
    for other in stretches {
      if other.mistake.column == run.mistake.column { continue }
      if has_first_number(other, run, fitted.findings) or may_be_trace(other, run, fitted) {
        pairs.append([(run.mistake, other.mistake), (other.mistake, run.mistake)])
      }
    }
  }

  pairs
}

fn row_of(finding: Finding) -> Size { finding.observation.entry.argument }

fn position(column: Size, row: Size, findings: [Finding]) -> Size {
  findings.partition_point(each => (each.column, row_of(each)) < (column, row))
}

fn finding_at(column: Size, row: Size, findings: [Finding]) -> read Finding? {
  found = try findings.get(position(column, row, findings))
  if found.column == column and row_of(found) == row { found } else { none }
}

fn stretch_of(mistake: Mistake, findings: [Finding]) -> Stretch {
  first = position(mistake.column, mistake.row, findings)
  var end = first + 1
  while mistake.kind is :carried(_)
      and findings.get(end) is some(next)
      and next.column == mistake.column
      and next.carried == findings[first].carried {
    end += 1
  }

  Stretch { mistake, first, end }
}

// Whether the error is a slip with the very number that the run starts on. Later rows can't tell
// the two apart, since one scribe may have copied that number and the other added to it.
fn has_first_number(other: Stretch, run: Stretch, findings: [Finding]) -> Bool {
  other.mistake.kind is :slip(entry)
    and other.mistake.row == run.mistake.row
    and entry.reading.is_same_as(findings[run.first].observation.entry.reading)
}

fn may_be_trace(other: Stretch, run: Stretch, fitted: Fit) -> Bool {
  findings = fitted.findings[..]
  row = other.mistake.row
  is_settled = other.mistake.kind is :carried(_) and not findings[other.first].is_guessed
  from = if is_settled { run.mistake.row } else { run.mistake.earliest }
  if row < from or is_over(run, row, findings) { return false }

  agrees = is_hidden_in_guess(other, run, fitted)
    or common_amounts(other, run, fitted).any(amount => shows_nearby(other, run, amount, fitted))
  agrees and not are_told_apart(other, run, findings)
}

fn is_over(run: Stretch, row: Size, findings: [Finding]) -> Bool {
  findings.get(run.end) is some(next) and next.column == run.mistake.column and row_of(next) <= row
}

// What's taken for a guessed run may really be several slips. So a slip may be any entry of it that
// could be the same number, and that's wrong in a way that the slip's copy otherwise isn't.
fn is_hidden_in_guess(other: Stretch, run: Stretch, fitted: Fit) -> Bool {
  :slip(entry) = other.mistake.kind else return false
  ours = finding_at(run.mistake.column, entry.argument, fitted.findings) else return false
  entry.argument >= run.mistake.row
    and ours.is_guessed
    and ours.verdict is :carried
    and ours.observation.entry.reading.may_be(entry.reading)
    and not mistakes.may_carry(ours, fitted.findings[other.first].carried, fitted)
}

// What both copies may be out by, if the other's error is the run's.
fn common_amounts(other: Stretch, run: Stretch, fitted: Fit) -> List<Units> {
  ours = fitted.findings[run.first]
  theirs = fitted.findings[other.first]
  is_slip = other.mistake.kind is :slip(_)
  if other.mistake.kind is :put_right { return [] }
  if not is_slip and not theirs.is_guessed {
    return if theirs.carried == ours.carried { [ours.carried] } else { [] }
  }

  // Where the run's amount is a guess, the other's entries may have the digits that it lacks.
  shown = entries_showing(other, run, fitted)
  var amounts = Set.of([ours.carried])
  if ours.is_guessed {
    for each in shown {
      for value in fitted.method.each_value(fitted.range, each.observation.steps) {
        guess = (value + ours.carried) % fitted.method.circle
        more = carries.amount_offered(each.observation, guess, fitted.method) else continue
        amounts.add((ours.carried + more) % fitted.method.circle)
      }
    }
  }

  amounts.keys().filter(amount => {
    shown.all(each => mistakes.may_carry(each, amount, fitted))
      and (not ours.is_guessed or may_run_in_both(amount, other, run, fitted))
  })
}

// The error's first entry, and those after it that carry it and can't be right, until the run is
// over.
fn entries_showing(other: Stretch, run: Stretch, fitted: Fit) -> List<Finding> {
  fitted.findings[other.first..other.end].filter(each => {
    row_of(each) == other.mistake.row
      or (each.verdict is :carried
        and not is_over(run, row_of(each), fitted.findings)
        and not mistakes.may_carry(each, 0, fitted))
  })
}

// Whether a guessed run's entries may carry this amount, along with the other copy's in the same
// rows above its error.
fn may_run_in_both(amount: Units, other: Stretch, run: Stretch, fitted: Fit) -> Bool {
  amount != 0 and fitted.findings[run.first..run.end].all(ours => {
    is_lacking = row_of(ours) < other.mistake.row
      and finding_at(other.mistake.column, row_of(ours), fitted.findings) is some(theirs)
      and is_without(theirs, amount, fitted)
    ours.verdict is not :carried or (mistakes.may_carry(ours, amount, fitted) and not is_lacking)
  })
}

// Whether the other copy has a sound entry that's unlike the run's in the same row. One that's
// after a further mistake of its own doesn't count.
fn are_told_apart(other: Stretch, run: Stretch, findings: [Finding]) -> Bool {
  findings[run.first..run.end].any(ours => {
    theirs = finding_at(other.mistake.column, row_of(ours), findings) else return false
    ours.verdict is :carried
      and theirs.verdict is not :slip
      and (row_of(theirs) < other.mistake.row or theirs.carried == findings[other.first].carried)
      and not ours.observation.entry.reading.may_be(theirs.observation.entry.reading)
  })
}

// Whether the run shows between the other copy's nearest entries that can't be carrying it.
fn shows_nearby(other: Stretch, run: Stretch, carried: Units, fitted: Fit) -> Bool {
  findings = fitted.findings[..]
  column = other.mistake.column
  above = findings[position(column, 0, findings)..other.first]
  below = findings[other.end..position(column + 1, 0, findings)]
  after = above.last_where(each => is_without(each, carried, fitted)).map(row_of) else -1
  before =
    below.first_where(each => is_without(each, carried, fitted)).map(row_of) else Int.max_value()

  entries = findings[run.first..run.end]
  entries.any(ours => ours.verdict is :carried and after < row_of(ours) < before)
}

fn is_without(finding: Finding, carried: Units, fitted: Fit) -> Bool {
  finding.verdict is not :slip and not mistakes.may_carry(finding, carried, fitted)
}
