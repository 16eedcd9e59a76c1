// Finds the errors that may be another copy's carried mistake, though they're reported differently.
// Each copy is explained alone, so where rows are lost or damaged, what's left of a carried mistake
// may be taken for slips, and two mistakes may be taken for their sum.
import ./carries
import ./fit { Finding, Fit }
import ./mistakes { Mistake }
import ./numeral { Units }

// Lets `listed` go under "Perhaps in" on the line of shared errors that `head` heads.
pub data Link { head: Mistake, listed: Mistake }

pub fn Link.reversed(self) -> Link { Link { head: @listed, listed: @head } }

// An error with its entries, which are `findings[first..end]`.
data Stretch { mistake: Mistake, first: Size, end: Size }

spec fn Stretch.is_in(self, findings: [Finding]) -> Bool {
  @first < @end <= findings.size and is_at(findings[@first], @mistake.column, @mistake.row)
}

// Whether the other error may be the carried mistake `run`, going by the entries that they start
// at.
pub spec fn may_stand_for(other: Mistake, run: Mistake, fitted: Fit) -> Bool {
  run.kind is :carried(_)
    and other.kind is not :put_right
    and other.column != run.column
    and (other.row >= run.earliest or other.row >= run.row)
    and any ours in fitted.findings {
      any theirs in fitted.findings {
        is_at(ours, run.column, run.row)
          and is_at(theirs, other.column, other.row)
          and (may_carry_alike(ours, theirs, 0, other, fitted)
            or may_carry_alike(
              ours,
              theirs,
              lead_between(run, ours, other, theirs, fitted),
              other,
              fitted,
            )
            or is_entry_of(other, run, ours, fitted)
            or may_open_alike(run, ours, other, theirs, fitted))
      }
    }
}

spec fn is_at(finding: Finding, column: Int, row: Int) -> Bool {
  finding.column == column and finding.observation.entry.argument == row
}

// How far the other copy was ahead of the run's, before either made its error.
spec fn lead_between(
  run: Mistake,
  ours: Finding,
  other: Mistake,
  theirs: Finding,
  fitted: Fit,
) -> Int {
  we_add: Int = if run.kind is :carried(amount) { amount } else { 0 }
  they_add: Int = if other.kind is :carried(amount) { amount } else { 0 }
  gap: Int = (theirs.carried - they_add) - (ours.carried - we_add)
  gap.floor_mod(fitted.method.circle)
}

// The other copy may be out by `lead` more than ours. Only a guess leaves any room for either to be
// out by another amount than the one that's reported.
spec fn may_carry_alike(
  ours: Finding,
  theirs: Finding,
  lead: Int,
  other: Mistake,
  fitted: Fit,
) -> Bool {
  if other.kind is :carried(_) and not theirs.is_guessed {
    return theirs.carried == (ours.carried + lead) % fitted.method.circle
  }

  may_fit_both(ours, theirs, lead, fitted)
}

spec fn may_fit_both(ours: Finding, theirs: Finding, lead: Int, fitted: Fit) -> Bool {
  any amount: Units {
    lead >= 0
      and mistakes.may_carry(theirs, (amount + lead) % fitted.method.circle, fitted)
      and if ours.is_guessed {
        ours.verdict is not :carried or mistakes.may_carry(ours, amount, fitted)
      } else {
        amount == ours.carried
      }
  }
}

// Both are carried from one row, where the other's entry is damaged and fits the run.
spec fn may_open_alike(
  run: Mistake,
  ours: Finding,
  other: Mistake,
  theirs: Finding,
  fitted: Fit,
) -> Bool {
  other.kind is :carried(_)
    and other.row == run.row
    and not theirs.observation.entry.reading.is_legible()
    and (may_fit_both(ours, theirs, 0, fitted)
      or may_fit_both(ours, theirs, lead_between(run, ours, other, theirs, fitted), fitted))
}

// The error is a slip with the very number that the run starts on, or that may be the number in the
// same row of a guessed run.
spec fn is_entry_of(other: Mistake, run: Mistake, first: Finding, fitted: Fit) -> Bool {
  :slip(entry) = other.kind else return false
  (other.row == run.row and entry.reading.is_same_as(first.observation.entry.reading))
    or any ours in fitted.findings {
      is_at(ours, run.column, other.row)
        and first.is_guessed
        and ours.verdict is :carried
        and ours.observation.entry.reading.may_be(entry.reading)
    }
}

// Links each carried mistake, both ways, with the errors of other copies that may be traces of it.
// One that only opens like it is just listed under it, unless it's a guess, which can't head their
// line.
pub fn among(all: [Mistake], fitted: Fit) -> List<Link> {
  claim every link in result {
    may_stand_for(link.head, link.listed, fitted) or may_stand_for(link.listed, link.head, fitted)
  }

  claim every link in result {
    result.has(link.reversed())
      or (not link.head.is_guessed
        and link.listed.kind is :carried(_)
        and link.listed.row == link.head.row)
  }

  stretches = all.map(mistake => stretch_of(mistake, fitted.findings))
  var links = List<Link>()
  for run in stretches {
    if run.mistake.kind is not :carried(_) { continue }
    for other in stretches {
      link = Link { head: run.mistake, listed: other.mistake }
      if is_lookalike(other, run, fitted) {
        links.append([link, link.reversed()])
      } else if opens_like(other, run, fitted) {
        links.push(link)
        if run.mistake.is_guessed { links.push(link.reversed()) }
      }
    }
  }

  links
}

fn is_lookalike(other: Stretch, run: Stretch, fitted: Fit) -> Bool {
  proved require run.mistake.kind is :carried(_)
  proved require other.is_in(fitted.findings) and run.is_in(fitted.findings)
  claim if result { may_stand_for(other.mistake, run.mistake, fitted) }

  other.mistake.column != run.mistake.column
    and (has_first_number(other, run, fitted.findings) or may_be_trace(other, run, fitted))
}

// Whether the error is carried from the run's row, and opens with damaged entries that all fit the
// run. The legible ones after them may show a further mistake of its own.
fn opens_like(other: Stretch, run: Stretch, fitted: Fit) -> Bool {
  proved require run.mistake.kind is :carried(_)
  proved require other.is_in(fitted.findings) and run.is_in(fitted.findings)
  claim if result { may_stand_for(other.mistake, run.mistake, fitted) }

  if other.mistake.kind is not :carried(_)
      or other.mistake.column == run.mistake.column
      or other.mistake.row != run.mistake.row {
    return false
  }

  entries = fitted.findings[other.first..other.end]
  opening = entries[
    ..entries.find_where(each => each.observation.entry.reading.is_legible()) else entries.size
  ]
  not opening.is_empty() and [0, lead_of(other, run, fitted)].any(lead => {
    not amounts_fitting(opening, other, run, lead, fitted).is_empty()
  })
}

fn row_of(finding: Finding) -> Size { finding.observation.entry.argument }

fn position(column: Size, row: Size, findings: [Finding]) -> Size {
  findings.partition_point(each => (each.column, row_of(each)) < (column, row))
}

fn find(column: Size, row: Size, findings: [Finding]) -> Size? {
  at = position(column, row, findings)
  found = try findings.get(at)
  if found.column == column and row_of(found) == row { at } else { none }
}

fn finding_at(column: Size, row: Size, findings: [Finding]) -> read Finding? {
  findings[try find(column, row, findings)]
}

fn stretch_of(mistake: Mistake, findings: [Finding]) -> Stretch {
  claim result.mistake == mistake and result.is_in(findings)

  first = find(mistake.column, mistake.row, findings) else panic("every error starts at an entry")
  var end = first + 1
  while mistake.kind is :carried(_)
      and findings.get(end) is some(next)
      and next.column == mistake.column
      and next.carried == findings[first].carried {
    end += 1
  }

  Stretch { mistake, first, end }
}

// Whether the error is a slip with the very number that the run starts on. Later rows can't tell
// the two apart, since one scribe may have copied that number and the other added to it.
fn has_first_number(other: Stretch, run: Stretch, findings: [Finding]) -> Bool {
  other.mistake.kind is :slip(entry)
    and other.mistake.row == run.mistake.row
    and entry.reading.is_same_as(findings[run.first].observation.entry.reading)
}

fn may_be_trace(other: Stretch, run: Stretch, fitted: Fit) -> Bool {
  proved require other.is_in(fitted.findings) and run.is_in(fitted.findings)

  findings = fitted.findings[..]
  row = other.mistake.row
  is_settled = other.mistake.kind is :carried(_) and not findings[other.first].is_guessed
  from = if is_settled { run.mistake.row } else { run.mistake.earliest }
  if row < from or is_over(run, row, findings) { return false }

  gives_same_numbers(other, run, fitted) or adds_same_amount(other, run, fitted)
}

fn gives_same_numbers(other: Stretch, run: Stretch, fitted: Fit) -> Bool {
  proved require other.is_in(fitted.findings) and run.is_in(fitted.findings)

  agrees = is_hidden_in_guess(other, run, fitted)
    or common_amounts(other, run, 0, fitted).any(amount => shows_nearby(other, run, amount, fitted))
  agrees and not are_told_apart(other, run, fitted.findings, (ours, theirs) => {
    ours.observation.entry.reading.may_be(theirs.observation.entry.reading)
  })
}

// Copies that were already apart have different numbers, even where they make the same mistake.
fn adds_same_amount(other: Stretch, run: Stretch, fitted: Fit) -> Bool {
  proved require other.is_in(fitted.findings) and run.is_in(fitted.findings)

  lead = lead_of(other, run, fitted)
  lead != 0 and common_amounts(other, run, lead, fitted).any(amount => {
    total = (amount + lead) % fitted.method.circle
    shows_nearby(other, run, total, fitted)
      and not are_told_apart(other, run, fitted.findings, (ours, theirs) => {
        mistakes.may_carry(theirs, total, fitted)
          or mistakes.may_carry(ours, fitted.method.distance(lead, theirs.out_by()), fitted)
      })
  })
}

// How much more the other's copy was already carrying than the run's was.
fn lead_of(other: Stretch, run: Stretch, fitted: Fit) -> Units {
  proved require other.is_in(fitted.findings) and run.is_in(fitted.findings)
  claim result == lead_between(
    run.mistake,
    fitted.findings[run.first],
    other.mistake,
    fitted.findings[other.first],
    fitted,
  )

  fitted.method.distance(run.carried_before(fitted), other.carried_before(fitted))
}

fn Stretch.carried_before(self, fitted: Fit) -> Units {
  carried = fitted.findings[@first].carried
  if @mistake.kind is :carried(amount) { fitted.method.distance(amount, carried) } else { carried }
}

fn is_over(run: Stretch, row: Size, findings: [Finding]) -> Bool {
  findings.get(run.end) is some(next) and next.column == run.mistake.column and row_of(next) <= row
}

// What's taken for a guessed run may really be several slips. So a slip may be any entry of it that
// could be the same number, and that's wrong in a way that the slip's copy otherwise isn't.
fn is_hidden_in_guess(other: Stretch, run: Stretch, fitted: Fit) -> Bool {
  :slip(entry) = other.mistake.kind else return false
  ours = finding_at(run.mistake.column, other.mistake.row, fitted.findings) else return false
  other.mistake.row >= run.mistake.row
    and fitted.findings[run.first].is_guessed
    and ours.verdict is :carried
    and ours.observation.entry.reading.may_be(entry.reading)
    and not mistakes.may_carry(ours, fitted.findings[other.first].carried, fitted)
}

// What the run's copy may be out by, if the other's error is the run's and puts it out by `lead`
// more.
fn common_amounts(other: Stretch, run: Stretch, lead: Units, fitted: Fit) -> List<Units> {
  proved require other.is_in(fitted.findings) and run.is_in(fitted.findings)
  claim if not result.is_empty() {
    other.mistake.kind is not :put_right
      and may_carry_alike(
        fitted.findings[run.first],
        fitted.findings[other.first],
        lead,
        other.mistake,
        fitted,
      )
  }

  ours = fitted.findings[run.first]
  theirs = fitted.findings[other.first]
  is_slip = other.mistake.kind is :slip(_)
  if other.mistake.kind is :put_right { return [] }
  if not is_slip and not theirs.is_guessed {
    return if theirs.carried == (ours.carried + lead) % fitted.method.circle {
      [ours.carried]
    } else {
      []
    }
  }

  amounts_fitting(entries_showing(other, run, fitted), other, run, lead, fitted)
}

// The same, going by just these entries of the other's.
fn amounts_fitting(
  shown: [Finding],
  other: Stretch,
  run: Stretch,
  lead: Units,
  fitted: Fit,
) -> List<Units> {
  proved require run.is_in(fitted.findings)
  claim every theirs in shown {
    result.is_empty() or may_fit_both(fitted.findings[run.first], theirs, lead, fitted)
  }

  // Where the run's amount is a guess, the other's entries may have the digits that it lacks.
  ours = fitted.findings[run.first]
  circle = fitted.method.circle
  var amounts = Set.of([ours.carried])
  if ours.is_guessed {
    for each in shown {
      for value in fitted.method.each_value(fitted.pairs.patches, each.observation.steps) {
        guess = (value + ours.carried + lead) % circle
        more = carries.amount_offered(each.observation, guess, fitted.method) else continue
        amounts.add((ours.carried + more) % circle)
      }
    }
  }

  amounts.keys().filter(amount => {
    shown.all(each => mistakes.may_carry(each, (amount + lead) % circle, fitted))
      and (not ours.is_guessed or may_run_in_both(amount, lead, other, run, fitted))
  })
}

// The error's first entry, and those after it that carry it and can't be right, until the run is
// over.
fn entries_showing(other: Stretch, run: Stretch, fitted: Fit) -> List<Finding> {
  fitted.findings[other.first..other.end].filter(each => {
    row_of(each) == other.mistake.row
      or (each.verdict is :carried
        and not is_over(run, row_of(each), fitted.findings)
        and not mistakes.may_carry(each, 0, fitted))
  })
}

// Whether a guessed run's entries may carry this amount, along with the other copy's in the same
// rows above its error.
fn may_run_in_both(amount: Units, lead: Units, other: Stretch, run: Stretch, fitted: Fit) -> Bool {
  amount != 0 and fitted.findings[run.first..run.end].all(ours => {
    is_lacking = row_of(ours) < other.mistake.row
      and finding_at(other.mistake.column, row_of(ours), fitted.findings) is some(theirs)
      and is_without(theirs, (amount + lead) % fitted.method.circle, fitted)
    ours.verdict is not :carried or (mistakes.may_carry(ours, amount, fitted) and not is_lacking)
  })
}

// Whether the other copy has a sound entry that's unlike the run's in the same row. One that's
// after a further mistake of its own doesn't count.
fn are_told_apart(
  other: Stretch,
  run: Stretch,
  findings: [Finding],
  are_alike: fn(Finding, Finding) -> Bool,
) -> Bool {
  findings[run.first..run.end].any(ours => {
    theirs = finding_at(other.mistake.column, row_of(ours), findings) else return false
    ours.verdict is :carried
      and theirs.verdict is not :slip
      and (row_of(theirs) < other.mistake.row or theirs.carried == findings[other.first].carried)
      and not are_alike(ours, theirs)
  })
}

// Whether the run shows between the other copy's nearest entries that can't be carrying it.
fn shows_nearby(other: Stretch, run: Stretch, carried: Units, fitted: Fit) -> Bool {
  findings = fitted.findings[..]
  column = other.mistake.column
  above = findings[position(column, 0, findings)..other.first]
  below = findings[other.end..position(column + 1, 0, findings)]
  after = above.last_where(each => is_without(each, carried, fitted)).map(row_of) else -1
  before =
    below.first_where(each => is_without(each, carried, fitted)).map(row_of) else Int.max_value()

  entries = findings[run.first..run.end]
  entries.any(ours => ours.verdict is :carried and after < row_of(ours) < before)
}

fn is_without(finding: Finding, carried: Units, fitted: Fit) -> Bool {
  finding.verdict is not :slip and not mistakes.may_carry(finding, carried, fitted)
}
