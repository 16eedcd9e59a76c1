// The whole report: what each rule needs, the annotated table, and the shared errors.
import unicode
import ./annotated
import ./constants { Constant, written_as }
import ./daily { Period }
import ./fit { Finding, Fit, Verdict }
import ./method
import ./mistakes { Mistake }
import ./outcomes { Outcome }
import ./patches { Pair }
import ./radices
import ./search
import ./sharing { SharedError }
import ./synopsis { Synopsis }

// A very sparse table can be fitted by thousands of ranges. Those after these are only counted.
const max_fits_listed = 5

// Returns none if no constant fits the copies. With a period, each range gets a daily constant.
pub fn on(copies: Synopsis, period: Period? = none) -> Text? {
  outcomes = search.outcomes(copies)
  least_cost = (try outcomes.first()).cost

  var sections: List<Text> = [heading(outcomes, outcomes[0].fits[0], copies)]
  for outcome in outcomes { sections.push(under_rule(outcome, copies, period)) }
  for rule in constants.Rule.all {
    if outcomes.all(each => each.rule != rule) {
      sections.push("Under {rule.name}\nEvery constant needs too many errors.\n")
    }
  }

  // There may be very many fits, so they're moved and not copied.
  var best_fits = List<Fit>()
  for outcome in take outcomes {
    invariant every each in best_fits { fit.are_all_of(each.findings, copies) }

    if outcome.cost == least_cost { best_fits.append(take outcome.fits) }
  }

  best = best_fits[0]
  rivals = best_fits[1..]
  sections.push(
    "Annotated table, by {best.method.rule.name}\n{annotated.draw(best, rivals, copies)}"
  )

  sections.push("Shared errors\n{shared_errors(best_fits, copies)}")
  sections.join("\n")
}

fn heading(outcomes: [Outcome], best: Fit, copies: Synopsis) -> Text {
  habit = if copies.radices is :sought {
    "undecided, since the radix is unknown"
  } else if outcomes is [first, second] and first.cost == second.cost {
    "undecided, since truncation and rounding fit equally well"
  } else {
    best.method.rule.name
  }

  var text = "Rounding habit: {habit}\nConstants are for a step of {copies.step} in the argument.\n"
  if copies.radices is :sought {
    text.add("Radices are for row {copies.epoch}.\n")
  } else if not best.findings.any(finding => confirms_radix(finding)) {
    text.add(
      "Every copy is out from its first row. If the table has a radix, use --epoch or --radix.\n"
    )
  }

  text
}

// The entry at the epoch only states the radix, and a badly damaged one may fit by chance.
fn confirms_radix(finding: Finding) -> Bool {
  finding.verdict is :accepted
    and finding.carried == 0
    and finding.observation.steps > 0
    and finding.observation.counts_as_legible
}

fn under_rule(outcome: Outcome, copies: Synopsis, period: Period?) -> Text {
  listed = outcome.fits.first_items(max_fits_listed).map(each => summary(each, copies, period))
  var text = "Under {outcome.rule.name}\n{listed.join("Or, just as well:\n")}"
  if outcome.fits.size > listed.size {
    text.add("In all, {outcome.fits.size} ranges fit equally well.\n")
  }

  text
}

data PrintedRange { low: Text, high: Text, shortest: Text }

fn printed_range(fitted: Fit, places: Size) -> PrintedRange {
  claim written_as(result.low, places)
    <= written_as(result.shortest, places)
    <= written_as(result.high, places)
  claim written_as(result.low, places) == fitted.reported_range().low
  claim written_as(result.high, places) == fitted.reported_range().high
  claim written_as(result.shortest, places) == fitted.reported_range().shortest()

  // Each constant that a reader finds between the two ends is in a pair of the fit's.
  claim every constant: Constant {
    if written_as(result.low, places) <= constant <= written_as(result.high, places) {
      fitted.pairs.has_constant(constant)
    }
  }

  // If the fit has one radix, every verdict is true of that with each of those constants.
  claim every radix: constants.Radix {
    every constant: Constant {
      if fitted.pairs.has_only(radix)
          and written_as(result.low, places) <= constant <= written_as(result.high, places) {
        explains(Pair { radix, constant }, fitted)
      }
    }
  }

  range = fitted.reported_range()
  PrintedRange {
    low: constants.spell(range.low, places),
    high: constants.spell(range.high, places),
    shortest: constants.spell(range.shortest(), places),
  }
}

spec fn explains(pair: Pair, fitted: Fit) -> Bool {
  every finding in fitted.findings { fit.is_true_of(finding, fitted.method, pair) }
}

fn spell_radix(radix: constants.Radix, copies: Synopsis) -> Text {
  claim written_as(result, copies.notation.fraction_places) == radix

  constants.spell(radix, copies.notation.fraction_places, copies.notation)
}

// There are no bounds if they'd go round the whole circle.
data PrintedRadices { bounds: (Text, Text)?, shortest: Text }

// Whether a reader finds the radix between the bounds, which may pass zero.
spec fn PrintedRadices.enclose(self, radix: Int, places: Int) -> Bool {
  some((first, last)) = @bounds else return true
  low = written_as(first, places)
  high = written_as(last, places)
  if low <= high { low <= radix <= high } else { low <= radix or radix <= high }
}

fn printed_radices(fitted: Fit, copies: Synopsis) -> PrintedRadices {
  spec places = copies.notation.fraction_places

  // Every verdict is true of the shortest constant, with the radix in brackets as it's spelled.
  claim every radix: constants.Radix {
    if radix == written_as(result.shortest, places) {
      explains(Pair { radix, constant: fitted.reported_range().shortest() }, fitted)
    }
  }

  // Each pair's radix is between the bounds, and makes every verdict true with its constant.
  claim every pair: Pair {
    if fitted.pairs.has(pair) {
      result.enclose(pair.radix_on(fitted.method.circle), places)
        and explains(Pair { ..pair, radix: pair.radix_on(fitted.method.circle) }, fitted)
    }
  } by {
    turns_change_no_verdict(pair, fitted)
  }

  circle = fitted.method.circle
  shortest = radices.shortest(fitted.pairs, fitted.reported_range().shortest(), circle)
  PrintedRadices {
    bounds: match radices.bounds(fitted.pairs, circle) {
      :between(low, high) => (spell_radix(low, copies), spell_radix(high, copies))
      :whole_circle => none
    },
    shortest: spell_radix(shortest.radix_on(circle), copies),
  }
}

proof fn turns_change_no_verdict(pair: Pair, fitted: Fit) {
  spec turned = Pair { ..pair, radix: pair.radix_on(fitted.method.circle) }
  claim if fitted.pairs.has(pair) { explains(turned, fitted) }

  prove every finding in fitted.findings {
    fit.is_true_of(finding, fitted.method, turned) == fit.is_true_of(finding, fitted.method, pair)
  } by {
    method.turns_change_no_value(fitted.method, pair, finding.observation.steps, 0)
  }
}

fn daily_ends(fitted: Fit, period: Period, places: Size) -> (Text, Text)? {
  spec circle = fitted.method.circle

  // Each daily constant that a reader finds between the ends adds up to a constant of the fit's.
  claim every listed: Int {
    if result is some((low, high))
        and written_as(low, places) <= listed <= written_as(high, places) {
      any constant: Constant {
        constant == period.over_step(listed, circle) and fitted.pairs.has_constant(constant)
      }
    }
  }

  // An editor never misses a six-place parameter that adds up to one of them.
  claim every listed: Int {
    every pair: Pair {
      if result is some((low, high))
          and fitted.pairs.has(pair)
          and pair.constant == period.over_step(listed, circle)
          and daily.is_writable(listed, 6, places) {
        written_as(low, places) <= listed <= written_as(high, places)
      }
    }
  }

  period.spell(fitted.pairs.constants(), fitted.method.circle, places)
}

fn summary(fitted: Fit, copies: Synopsis, period: Period?) -> Text {
  places = copies.notation.fraction_places
  range = printed_range(fitted, places)
  var text = "Constant: {range.low} to {range.high} (shortest: {range.shortest})\n"
  if copies.radices is :sought {
    printed = printed_radices(fitted, copies)
    bounds = if printed.bounds is some((low, high)) { "{low} to {high}" } else { "any" }
    text.add("Radix: {bounds} (with the shortest constant: {printed.shortest})\n")
  } else if fitted.radix() != 0 {
    text.add("Radix: {spell_radix(fitted.radix(), copies)}\n")
  }

  if period is some(given) {
    text.add(match daily_ends(fitted, given, places) {
      some((low, high)) => "Daily constant: {low} to {high}\n"
      none => "Daily constant: too narrow to write\n"
    })
  }

  errors = mistakes.in_fit(fitted)
  var lines: List<List<Text>> = [["Copy", "Accepted", "Carrying", "Slips", "Lost", "Errors"]]
  for at, column in copies.columns {
    counts = Verdict.all.map(verdict => {
      "{fitted.findings.count(each => each.column == at and each.verdict == verdict)}"
    })

    described = errors.filter(each => each.column == at).map(each => describe(each, copies))
    lines.push([column.name] + counts + [described.join("; ")])
  }

  text + unicode.format_table(lines, [:left, :right, :right, :right, :right])
}

fn describe(mistake: Mistake, copies: Synopsis) -> Text {
  match mistake.kind {
    :slip(entry) => "slip at row {mistake.row} ({entry.transcription})"
    :carried(amount) => "{annotated.signed(amount, copies)} carried from row {mistake.row}"
      + if mistake.is_guessed { " (amount guessed)" } else { "" }
    :put_right => "put right at row {mistake.row}"
  }
}

fn shared_errors(best_fits: [Fit], copies: Synopsis) -> Text {
  var errors = sharing.in_fit(best_fits[0])
  for rival in best_fits[1..] {
    for error in sharing.in_fit(rival) {
      if error.adds_to(errors) { errors.push(error) }
    }
  }

  if errors.is_empty() { return "None.\n" }

  errors.sort_by(error => error.mistake.row)
  doubted = doubted_by(best_fits, errors)
  var lines: List<List<Text>> = [["Error", "In", "Perhaps in"]]
  for at, error in errors {
    shared = [error.mistake] + error.same
    lines.push([
      describe(error.mistake, copies) + if doubted[at] { " [doubtful]" } else { "" },
      names(shared, copies),
      names(error.perhaps.filter(each => shared.all(sure => sure.column != each.column)), copies),
    ])
  }

  unicode.format_table(lines, [])
}

// Says for each error whether some fit doesn't give it to every copy under "In". It goes a fit at a
// time, since all their mistakes together could take a lot of memory.
fn doubted_by(fits: [Fit], errors: [SharedError]) -> List<Bool> {
  var doubted = List.filled(errors.size, false)
  for each in fits {
    found = mistakes.in_fit(each)
    for at, error in errors {
      if not found.has(error.mistake) or error.same.any(other => not found.has(other)) {
        doubted[at] = true
      }
    }
  }

  doubted
}

fn names(errors: [Mistake], copies: Synopsis) -> Text {
  var columns = errors.map(each => each.column)
  columns.dedup()
  columns.map(column => copies.columns[column].name).join(", ")
}
