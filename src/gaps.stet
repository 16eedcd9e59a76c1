// Each copy is explained alone, so a gap can make one error look like two different ones. What's
// left of a carried mistake may be taken for slips, and two mistakes may be taken for their sum.
import ./fit { Finding, Fit }
import ./mistakes { Mistake }
import ./numeral { Units }

pub type Lookalikes = List<(Mistake, Mistake)>

// An error with its entries, which are `findings[first..end]`.
data Stretch { mistake: Mistake, first: Size, end: Size }

// Pairs each carried mistake, in both orders, with the errors of other copies that may be traces of
// it.
pub fn lookalikes(all: [Mistake], fitted: Fit) -> Lookalikes {
  stretches = all.map(mistake => stretch_of(mistake, fitted.findings))
  var pairs = Lookalikes()
  for run in stretches {
    if run.mistake.kind is not :carried(_) { continue }
    for other in stretches {
      if other.mistake.column == run.mistake.column { continue }
      if has_first_number(other, run, fitted.findings) or may_be_trace(other, run, fitted) {
        pairs.append([(run.mistake, other.mistake), (other.mistake, run.mistake)])
      }
    }
  }

  pairs
}

fn row_of(finding: Finding) -> Size { finding.observation.entry.argument }

fn position(column: Size, row: Size, findings: [Finding]) -> Size {
  findings.partition_point(each => (each.column, row_of(each)) < (column, row))
}

fn stretch_of(mistake: Mistake, findings: [Finding]) -> Stretch {
  first = position(mistake.column, mistake.row, findings)
  var end = first + 1
  while mistake.kind is :carried(_)
      and findings.get(end) is some(next)
      and next.column == mistake.column
      and next.carried == findings[first].carried {
    end += 1
  }

  Stretch { mistake, first, end }
}

// Whether the error is a slip with the very number that the run starts on. Later rows can't tell
// the two apart, since one scribe may have copied that number and the other added to it.
fn has_first_number(other: Stretch, run: Stretch, findings: [Finding]) -> Bool {
  other.mistake.kind is :slip(entry)
    and other.mistake.row == run.mistake.row
    and entry.reading.is_same_as(findings[run.first].observation.entry.reading)
}

fn may_be_trace(other: Stretch, run: Stretch, fitted: Fit) -> Bool {
  findings = fitted.findings[..]
  carried = findings[run.first].carried
  row = other.mistake.row
  agrees = match other.mistake.kind {
    :slip(_) =>
      row >= run.mistake.earliest and mistakes.may_carry(findings[other.first], carried, fitted)
    :carried(_) => row >= run.mistake.row and findings[other.first].carried == carried
    :put_right => false
  }

  is_over = findings.get(run.end) is some(next)
    and next.column == run.mistake.column
    and row_of(next) <= row

  agrees
    and not is_over
    and not are_told_apart(other, run, findings)
    and shows_nearby(other, run, fitted)
}

// Whether the other copy has a sound entry that's unlike the run's in the same row. One that's
// after a further mistake of its own doesn't count.
fn are_told_apart(other: Stretch, run: Stretch, findings: [Finding]) -> Bool {
  findings[run.first..run.end].any(ours => {
    theirs = findings.get(position(other.mistake.column, row_of(ours), findings)) else return false
    ours.verdict is :carried
      and theirs.column == other.mistake.column
      and row_of(theirs) == row_of(ours)
      and theirs.verdict is not :slip
      and (row_of(theirs) < other.mistake.row or theirs.carried == findings[other.first].carried)
      and not ours.observation.entry.reading.may_be(theirs.observation.entry.reading)
  })
}

// Whether the run shows between the other copy's nearest entries that can't be carrying it.
fn shows_nearby(other: Stretch, run: Stretch, fitted: Fit) -> Bool {
  findings = fitted.findings[..]
  column = other.mistake.column
  carried = findings[run.first].carried
  above = findings[position(column, 0, findings)..other.first]
  below = findings[other.end..position(column + 1, 0, findings)]
  after = above.last_where(each => is_without(each, carried, fitted)).map(row_of) else -1
  before =
    below.first_where(each => is_without(each, carried, fitted)).map(row_of) else Int.max_value()

  entries = findings[run.first..run.end]
  entries.any(ours => ours.verdict is :carried and after < row_of(ours) < before)
}

fn is_without(finding: Finding, carried: Units, fitted: Fit) -> Bool {
  finding.verdict is not :slip and not mistakes.may_carry(finding, carried, fitted)
}
