// Finds the errors that may be another copy's carried mistake, though they're reported differently.
// Each copy is explained alone, so where rows are lost or damaged, what's left of a carried mistake
// may be taken for slips, and two mistakes may be taken for their sum.
//
// The carried mistake is called the run, and its copy's entries are ours. The other error's copy
// has theirs. A lead is how much more their copy is out by than ours.
import ./carries
import ./fit { Finding, Fit }
import ./mistakes { Mistake }
import ./numeral { Units }

// The ways in which another copy's error may match a run.
type Likeness =
  | first_number  // It's a slip with the very number that the run starts on.
  | guessed_entry  // It's a slip that may have the same number as a guessed run has in its row.
  | trace  // Its entries may carry the run's amount, and no sound entry tells the two apart.
  | opening  // It's carried from the run's row, and opens with damaged entries that fit the run.

// An error that only opens like the run doesn't head their line, since the run's copy may be seen
// to lack its amount. But it has to if the run is a guess, which can't head a line with a surer
// error.
table may_other_head(likeness: Likeness, is_run_guessed: Bool) -> Bool {
  :first_number or :guessed_entry or :trace | _     => true
  :opening                                  | true  => true
  :opening                                  | false => false
}

// Lets `listed` go under "Perhaps in" on the line of shared errors that `head` heads.
pub data Link { head: Mistake, listed: Mistake }

fn Link.reversed(self) -> Link { Link { head: @listed, listed: @head } }

// The two copies have the same wrong numbers.
const no_lead: Units = 0

// An error with its entries, which are `findings[first..end]`.
data Stretch { mistake: Mistake, first: Size, end: Size }

spec fn Stretch.is_in(self, findings: [Finding]) -> Bool {
  @first < @end <= findings.size and is_at(findings[@first], @mistake.column, @mistake.row)
}

// Whether the other error may be the carried mistake `run`, going by the entries that they start
// at.
pub spec fn may_stand_for(other: Mistake, run: Mistake, fitted: Fit) -> Bool {
  run.kind is :carried(_)
    and other.kind is not :put_right
    and other.column != run.column
    and (other.row >= run.earliest or other.row >= run.row)
    and any ours in fitted.findings {
      any theirs in fitted.findings {
        is_at(ours, run.column, run.row)
          and is_at(theirs, other.column, other.row)
          and (may_carry_alike(ours, theirs, lead: 0, other: other, fitted: fitted)
            or may_carry_alike(
              ours,
              theirs,
              lead_between(run, ours, other, theirs, fitted),
              other,
              fitted,
            )
            or is_entry_of(other, run, ours, fitted)
            or may_open_alike(run, ours, other, theirs, fitted))
      }
    }
}

spec fn is_at(finding: Finding, column: Int, row: Int) -> Bool {
  finding.column == column and finding.observation.entry.argument == row
}

// How far the other copy was ahead of the run's, before either made its error.
spec fn lead_between(
  run: Mistake,
  ours: Finding,
  other: Mistake,
  theirs: Finding,
  fitted: Fit,
) -> Int {
  we_add: Int = if run.kind is :carried(amount) { amount } else { 0 }
  they_add: Int = if other.kind is :carried(amount) { amount } else { 0 }
  lead: Int = (theirs.carried - they_add) - (ours.carried - we_add)
  lead.floor_mod(fitted.method.circle)
}

// The other copy may be out by `lead` more than ours. Only a guess leaves any room for either to be
// out by another amount than the one that's reported.
spec fn may_carry_alike(
  ours: Finding,
  theirs: Finding,
  lead: Int,
  other: Mistake,
  fitted: Fit,
) -> Bool {
  if other.kind is :carried(_) and not theirs.is_guessed {
    return theirs.carried == (ours.carried + lead) % fitted.method.circle
  }

  may_fit_both(ours, theirs, lead, fitted)
}

spec fn may_fit_both(ours: Finding, theirs: Finding, lead: Int, fitted: Fit) -> Bool {
  any amount: Units {
    lead >= 0
      and mistakes.may_carry(theirs, (amount + lead) % fitted.method.circle, fitted)
      and if ours.is_guessed {
        ours.verdict is not :carried or mistakes.may_carry(ours, amount, fitted)
      } else {
        amount == ours.carried
      }
  }
}

// Both are carried from one row, where the other's entry is damaged and fits the run.
spec fn may_open_alike(
  run: Mistake,
  ours: Finding,
  other: Mistake,
  theirs: Finding,
  fitted: Fit,
) -> Bool {
  other.kind is :carried(_)
    and other.row == run.row
    and not theirs.observation.entry.reading.is_legible()
    and (may_fit_both(ours, theirs, lead: 0, fitted: fitted)
      or may_fit_both(ours, theirs, lead_between(run, ours, other, theirs, fitted), fitted))
}

// The error is a slip with the very number that the run starts on, or that may be the number in the
// same row of a guessed run.
spec fn is_entry_of(other: Mistake, run: Mistake, first: Finding, fitted: Fit) -> Bool {
  :slip(entry) = other.kind else return false
  (other.row == run.row and entry.reading.is_same_as(first.observation.entry.reading))
    or any ours in fitted.findings {
      is_at(ours, run.column, other.row)
        and first.is_guessed
        and ours.verdict is :carried
        and ours.observation.entry.reading.may_be(entry.reading)
    }
}

// Links each carried mistake with the errors of other copies that may match it.
pub fn among(all: [Mistake], fitted: Fit) -> List<Link> {
  claim every link in result {
    may_stand_for(link.head, link.listed, fitted) or may_stand_for(link.listed, link.head, fitted)
  }

  // A link goes both ways, unless it lists a mistake from the same row under one that isn't a
  // guess.
  claim every link in result {
    result.has(Link { head: link.listed, listed: link.head })
      or (not link.head.is_guessed
        and link.listed.kind is :carried(_)
        and link.listed.row == link.head.row)
  }

  stretches = all.map(mistake => stretch_of(mistake, fitted.findings))
  var links = List<Link>()
  for run in stretches {
    if run.mistake.kind is not :carried(_) { continue }
    for other in stretches {
      likeness = likeness_of(other, run, fitted) else continue
      link = Link { head: copy run.mistake, listed: other.mistake }
      links.push(link)
      if may_other_head(likeness, run.mistake.is_guessed) { links.push(link.reversed()) }
    }
  }

  links
}

fn likeness_of(other: Stretch, run: Stretch, fitted: Fit) -> Likeness? {
  proved require run.mistake.kind is :carried(_)
  proved require other.is_in(fitted.findings) and run.is_in(fitted.findings)
  claim if result is not none { may_stand_for(other.mistake, run.mistake, fitted) }
  claim if result is some(:opening) {
    other.mistake.kind is :carried(_) and other.mistake.row == run.mistake.row
  }

  if other.mistake.column == run.mistake.column { return none }
  if has_first_number(other, run, fitted.findings) { return :first_number }
  if not starts_during(other, run, fitted.findings) { return none }
  if is_guessed_entry(other, run, fitted) { return :guessed_entry }

  // Copies that were already apart have different numbers, even where they make the same mistake.
  var leads: List<Units> = [no_lead]
  leads.push_unique(lead_of(other, run, fitted))
  if leads.any(lead => may_be_trace(other, run, lead, fitted)) { return :trace }
  if leads.any(lead => opens_like(other, run, lead, fitted)) { return :opening }
  none
}

// Whether the error is a slip with the very number that the run starts on. Later rows can't tell
// the two apart, since one scribe may have copied that number and the other added to it.
fn has_first_number(other: Stretch, run: Stretch, findings: [Finding]) -> Bool {
  other.mistake.kind is :slip(entry)
    and other.mistake.row == run.mistake.row
    and entry.reading.is_same_as(findings[run.first].observation.entry.reading)
}

// Whether the error first shows while the run may be going on. One that's settled has its own
// amount, so it can't stand for a run that only shows later.
fn starts_during(other: Stretch, run: Stretch, findings: [Finding]) -> Bool {
  is_settled = other.mistake.kind is :carried(_) and not findings[other.first].is_guessed
  from = if is_settled { run.mistake.row } else { run.mistake.earliest }
  other.mistake.row >= from and not is_over(run, other.mistake.row, findings)
}

// What's taken for a guessed run may really be several slips. So a slip may be any entry of it that
// could be the same number, and that's wrong in a way that the slip's copy otherwise isn't.
fn is_guessed_entry(other: Stretch, run: Stretch, fitted: Fit) -> Bool {
  :slip(entry) = other.mistake.kind else return false
  ours = finding_at(run.mistake.column, other.mistake.row, fitted.findings) else return false
  other.mistake.row >= run.mistake.row
    and fitted.findings[run.first].is_guessed
    and ours.verdict is :carried
    and ours.observation.entry.reading.may_be(entry.reading)
    and not mistakes.may_carry(ours, fitted.findings[other.first].carried, fitted)
    and not are_told_apart(other, run, ours.carried, no_lead, fitted)
}

fn may_be_trace(other: Stretch, run: Stretch, lead: Units, fitted: Fit) -> Bool {
  proved require other.is_in(fitted.findings) and run.is_in(fitted.findings)

  common_amounts(other, run, lead, fitted).any(amount => {
    shows_nearby(other, run, (amount + lead) % fitted.method.circle, fitted)
      and not are_told_apart(other, run, amount, lead, fitted)
  })
}

// Only the damaged entries that the error opens with are compared, since the legible ones after
// them may show a further mistake of its own.
fn opens_like(other: Stretch, run: Stretch, lead: Units, fitted: Fit) -> Bool {
  proved require other.is_in(fitted.findings) and run.is_in(fitted.findings)

  if other.mistake.kind is not :carried(_) or other.mistake.row != run.mistake.row { return false }

  entries = fitted.findings[other.first..other.end]
  end = entries.find_where(each => each.observation.entry.reading.is_legible()) else entries.size
  end > 0 and not amounts_fitting(entries[..end], other, run, lead, fitted).is_empty()
}

// How much more the other's copy was already carrying than the run's was.
fn lead_of(other: Stretch, run: Stretch, fitted: Fit) -> Units {
  proved require other.is_in(fitted.findings) and run.is_in(fitted.findings)
  claim result == lead_between(
    run.mistake,
    fitted.findings[run.first],
    other.mistake,
    fitted.findings[other.first],
    fitted,
  )

  fitted.method.distance(run.carried_before(fitted), other.carried_before(fitted))
}

fn Stretch.carried_before(self, fitted: Fit) -> Units {
  carried = fitted.findings[@first].carried
  if @mistake.kind is :carried(amount) { fitted.method.distance(amount, carried) } else { carried }
}

fn is_over(run: Stretch, row: Size, findings: [Finding]) -> Bool {
  findings.get(run.end) is some(next) and next.column == run.mistake.column and row_of(next) <= row
}

// What the run's copy may be out by, if the other's error is the run's and puts it out by `lead`
// more.
fn common_amounts(other: Stretch, run: Stretch, lead: Units, fitted: Fit) -> List<Units> {
  proved require other.is_in(fitted.findings) and run.is_in(fitted.findings)
  claim if not result.is_empty() {
    other.mistake.kind is not :put_right
      and may_carry_alike(
        fitted.findings[run.first],
        fitted.findings[other.first],
        lead,
        other.mistake,
        fitted,
      )
  }

  ours = fitted.findings[run.first]
  theirs = fitted.findings[other.first]
  is_slip = other.mistake.kind is :slip(_)
  if other.mistake.kind is :put_right { return [] }
  if not is_slip and not theirs.is_guessed {
    return if theirs.carried == (ours.carried + lead) % fitted.method.circle {
      [ours.carried]
    } else {
      []
    }
  }

  amounts_fitting(entries_showing(other, run, fitted), other, run, lead, fitted)
}

// The same, going by just these entries of the other's.
fn amounts_fitting(
  shown: [Finding],
  other: Stretch,
  run: Stretch,
  lead: Units,
  fitted: Fit,
) -> List<Units> {
  proved require run.is_in(fitted.findings)
  claim every theirs in shown {
    result.is_empty() or may_fit_both(fitted.findings[run.first], theirs, lead, fitted)
  }

  // Where the run's amount is a guess, the other's entries may have the digits that it lacks.
  ours = fitted.findings[run.first]
  circle = fitted.method.circle
  var amounts = Set.of([ours.carried])
  if ours.is_guessed {
    for each in shown {
      for value in fitted.method.each_value(fitted.pairs.patches, each.observation.steps) {
        guess = (value + ours.carried + lead) % circle
        more = carries.amount_offered(each.observation, guess, fitted.method) else continue
        amounts.add((ours.carried + more) % circle)
      }
    }
  }

  amounts.keys().filter(amount => {
    shown.all(each => mistakes.may_carry(each, (amount + lead) % circle, fitted))
      and (not ours.is_guessed or may_run_in_both(amount, lead, other, run, fitted))
  })
}

// The error's first entry, and those after it that carry it and can't be right, until the run is
// over.
fn entries_showing(other: Stretch, run: Stretch, fitted: Fit) -> List<Finding> {
  fitted.findings[other.first..other.end].filter(each => {
    row_of(each) == other.mistake.row
      or (each.verdict is :carried
        and not is_over(run, row_of(each), fitted.findings)
        and not mistakes.may_carry(each, 0, fitted))
  })
}

// Whether a guessed run's entries may carry this amount, along with the other copy's in the same
// rows above its error.
fn may_run_in_both(amount: Units, lead: Units, other: Stretch, run: Stretch, fitted: Fit) -> Bool {
  amount != 0 and fitted.findings[run.first..run.end].all(ours => {
    is_lacking = row_of(ours) < other.mistake.row
      and finding_at(other.mistake.column, row_of(ours), fitted.findings) is some(theirs)
      and is_without(theirs, (amount + lead) % fitted.method.circle, fitted)
    ours.verdict is not :carried or (mistakes.may_carry(ours, amount, fitted) and not is_lacking)
  })
}

// Whether the other copy has a sound entry that's unlike the run's in the same row. One that's
// after a further mistake of its own doesn't count.
fn are_told_apart(other: Stretch, run: Stretch, amount: Units, lead: Units, fitted: Fit) -> Bool {
  findings = fitted.findings[..]
  findings[run.first..run.end].any(ours => {
    theirs = finding_at(other.mistake.column, row_of(ours), findings) else return false
    ours.verdict is :carried
      and theirs.verdict is not :slip
      and (row_of(theirs) < other.mistake.row or theirs.carried == findings[other.first].carried)
      and not may_keep_lead(ours, theirs, amount, lead, fitted)
  })
}

// Whether two entries of one row may be `lead` apart, if ours is out by `amount`.
fn may_keep_lead(ours: Finding, theirs: Finding, amount: Units, lead: Units, fitted: Fit) -> Bool {
  if lead == no_lead {
    return ours.observation.entry.reading.may_be(theirs.observation.entry.reading)
  }

  mistakes.may_carry(theirs, (amount + lead) % fitted.method.circle, fitted)
    or mistakes.may_carry(ours, fitted.method.distance(lead, theirs.out_by()), fitted)
}

// Whether the run shows between the other copy's nearest entries that can't be carrying it.
fn shows_nearby(other: Stretch, run: Stretch, carried: Units, fitted: Fit) -> Bool {
  findings = fitted.findings[..]
  column = other.mistake.column
  above = findings[position(column, 0, findings)..other.first]
  below = findings[other.end..position(column + 1, 0, findings)]
  after = above.last_where(each => is_without(each, carried, fitted)).map(row_of) else -1
  before =
    below.first_where(each => is_without(each, carried, fitted)).map(row_of) else Int.max_value()

  entries = findings[run.first..run.end]
  entries.any(ours => ours.verdict is :carried and after < row_of(ours) < before)
}

fn is_without(finding: Finding, carried: Units, fitted: Fit) -> Bool {
  finding.verdict is not :slip and not mistakes.may_carry(finding, carried, fitted)
}

fn row_of(finding: Finding) -> Size { finding.observation.entry.argument }

fn position(column: Size, row: Size, findings: [Finding]) -> Size {
  findings.partition_point(each => (each.column, row_of(each)) < (column, row))
}

fn find(column: Size, row: Size, findings: [Finding]) -> Size? {
  at = position(column, row, findings)
  found = try findings.get(at)
  if found.column == column and row_of(found) == row { at } else { none }
}

fn finding_at(column: Size, row: Size, findings: [Finding]) -> read Finding? {
  findings[try find(column, row, findings)]
}

fn stretch_of(mistake: Mistake, findings: [Finding]) -> Stretch {
  claim result.mistake == mistake and result.is_in(findings)

  first = find(mistake.column, mistake.row, findings) else panic("every error starts at an entry")
  var end = first + 1
  while mistake.kind is :carried(_)
      and findings.get(end) is some(next)
      and next.column == mistake.column
      and next.carried == findings[first].carried {
    end += 1
  }

  Stretch { mistake, first, end }
}
