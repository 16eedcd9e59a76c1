// A range of radices and constants, with a verdict on every entry. Every range that's reported
// comes from a Fit, so the claims here hold whatever the search proposes.
import ./carries
import ./constants { Constant, Radix, Range }
import ./method { Method }
import ./numeral { Units }
import ./patches { Pair, Patch }
import ./region { Region }
import ./synopsis { Observation, Synopsis }

pub type Verdict =
  | accepted  // All that can be read is what the constant gives.
  | carried   // It's that plus a mistake that's carried down the table.
  | slip      // It breaks the pattern.
  | lost      // None of it can be read.

pub data Finding {
  column: Size,  // Which copy it's in.
  observation: Observation,
  carried: Units,    // What this stretch of the copy is out by.
  is_guessed: Bool,  // No wholly legible entry of the stretch shows that amount.
  verdict: Verdict,
}

// An accepted entry carries nothing, even among rows that do.
pub fn Finding.out_by(self) -> Units {
  if @verdict is :accepted { 0 } else { @carried }
}

// What each verdict says about a pair.
pub spec fn is_true_of(finding: Finding, method: Method, pair: Pair) -> Bool {
  is_true(finding.verdict, finding.observation, finding.carried, method, pair)
}

pub spec fn is_true(
  verdict: Verdict,
  observation: Observation,
  carried: Units,
  method: Method,
  pair: Pair,
) -> Bool {
  reading = observation.entry.reading
  steps = observation.steps
  match verdict {
    :accepted => reading.admits(method.gives(pair, steps, 0))
    :carried => carried != 0 and reading.admits(method.gives(pair, steps, carried))
    :slip => not reading.admits(method.gives(pair, steps, 0))
      and not reading.admits(method.gives(pair, steps, carried))
    :lost => reading.is_lost()
  }
}

pub type Fit {
  pub readonly method: Method,
  pub readonly pairs: Region,
  pub readonly findings: List<Finding>,  // In order of copy, and then of row.
}
  // Every verdict is true of every pair.
  claim every pair: Pair {
    every finding in @findings {
      if @pairs.has(pair) { is_true_of(finding, @method, pair) }
    }
  }

// The findings are those copies' entries: each of them once, in order of copy and then of row.
pub spec fn are_all_of(findings: [Finding], copies: Synopsis) -> Bool {
  (every finding in findings { is_from(finding, copies) })
    and (every at, column in copies.columns { are_judged(column.observations, at, findings) })
    and are_in_order(findings)
}

pub spec fn is_from(finding: Finding, copies: Synopsis) -> Bool {
  copies.columns.get(finding.column) is some(column)
    and column.observations.has(finding.observation)
}

pub spec fn are_judged(observations: [Observation], column: Int, findings: [Finding]) -> Bool {
  every observation in observations {
    any finding in findings {
      finding.column == column and finding.observation == observation
    }
  }
}

pub spec fn are_in_order(findings: [Finding]) -> Bool {
  every later in 0..findings.size {
    every earlier in 0..later {
      comes_before(
        findings[earlier],
        findings[later].column,
        findings[later].observation.entry.argument,
      )
    }
  }
}

pub spec fn comes_before(finding: Finding, column: Int, argument: Int) -> Bool {
  finding.column < column
    or (finding.column == column and finding.observation.entry.argument < argument)
}

// Judges every entry by one pair.
pub fn findings_under(pair: Pair, method: Method, copies: Synopsis) -> List<Finding> {
  claim are_all_of(result, copies)
  claim every finding in result { is_true_of(finding, method, pair) }

  var findings = List<Finding>()
  findings.reserve(copies.entry_count())  // There may be very many fits, so none has room to spare.
  for at, column in copies.columns {
    invariant are_in_order(findings)

    explanation = carries.explain(column.observations, method, pair)
    guesses = carries.guesses(column.observations, explanation.carried, method, pair)
    for row, observation in column.observations {
      invariant every finding in findings {
        is_from(finding, copies)
          and finding.column <= at
          and (row == column.observations.size
            or comes_before(finding, at, column.observations[row].entry.argument))
      }

      invariant every finding in findings { is_true_of(finding, method, pair) }
      invariant every done in 0..at {
        are_judged(copies.columns[done].observations, done, findings)
      }

      invariant are_judged(column.observations[..row], at, findings)

      carried = explanation.carried[row]
      verdict = judge(observation, method.value(pair, observation.steps), carried, method)
      is_guessed = guesses[row]
      findings.push(Finding { column: at, observation, carried, is_guessed, verdict })
    }
  }

  findings
}

// The range has the other constants that give the same values to the rows that can be read.
pub fn Fit.around(radix: Radix, constant: Constant, method: Method, copies: Synopsis) -> Fit {
  require Range.below(method.circle).has(constant)
  claim result.pairs.has(Pair { radix, constant }) and result.method == method
  claim result.pairs.has_only(radix) and are_all_of(result.findings, copies)

  findings = findings_under(Pair { radix, constant }, method, copies)
  var range = Range.below(method.circle)
  for at, finding in findings {
    invariant every other: Constant {
      every done in findings[..at] {
        if range.has(other) { is_true_of(done, method, Pair { radix, constant: other }) }
      }
    }

    if finding.verdict is not :lost {
      range = range.agreeing_with(constant, method.rule, radix, finding.observation.steps)
    }
  }

  Fit { method, pairs: Region.of(Patch.with_radix(radix, range)), findings }
}

// The search has to have found that all these pairs judge the entries alike. That's checked here.
pub fn Fit.throughout(take pairs: Region, method: Method, copies: Synopsis) -> Fit {
  claim result.method == method and are_all_of(result.findings, copies)

  findings = findings_under(pairs.patches[0].corner(), method, copies)
  for finding in findings {
    if not holds_throughout(finding, pairs, method) { panic("a range judges an entry in two ways") }
  }

  Fit { method, pairs, findings }
}

fn holds_throughout(finding: Finding, pairs: Region, method: Method) -> Bool {
  claim every pair: Pair {
    if result and pairs.has(pair) { is_true_of(finding, method, pair) }
  }

  observation = finding.observation
  if finding.verdict is :lost { return observation.entry.reading.is_lost() }
  values = method.each_value(pairs.patches, observation.steps)
  for value in values {
    if judge(observation, value, finding.carried, method) != finding.verdict { return false }
  }

  true
}

// The radix, for a fit that has just one.
pub fn Fit.radix(self) -> Radix {
  claim every only: Radix {
    if @pairs.has_only(only) { result == only }
  }

  @pairs.patches[0].corner().radix
}

// `value` is what belongs in the entry's row.
fn judge(observation: Observation, value: Units, carried: Units, method: Method) -> Verdict {
  claim every pair: Pair {
    if method.gives(pair, observation.steps, 0) == value {
      is_true(result, observation, carried, method, pair)
    }
  } by {
    prove if method.gives(pair, observation.steps, 0) == value {
      method.gives(pair, observation.steps, carried) == (value + carried) % method.circle
    }
  }

  reading = observation.entry.reading
  has_mistake = carried != 0 and reading.admits((value + carried) % method.circle)
  verdict_on(reading.is_lost(), has_mistake, reading.admits(value))
}

// An entry with the true value is accepted even among rows that carry a mistake, since it may have
// been worked out afresh.
table verdict_on(is_lost: Bool, has_carried_mistake: Bool, is_right: Bool) -> Verdict {
  true | _    | _    => :lost
  _    | true | _    => :carried
  _    | _    | true => :accepted
  _    | _    | _    => :slip
}

// Takes in the range just above this one, if it has the same findings. That happens where the two
// only differ on a slip or a place that's lost, which mustn't narrow the range.
pub fn Fit.absorb(edit self, next: Fit) -> Bool {
  claim @findings == old @findings and @method == old @method
  claim every radix: Radix {
    if (old @pairs).has_only(radix) { @pairs.has_only(radix) }
  }

  next.method == @method and next.findings == @findings and @pairs.absorb(next.pairs)
}

// The constants as they're reported.
pub fn Fit.reported_range(self) -> Range {
  claim every constant: Constant {
    if result.has(constant) { @pairs.has_constant(constant) }
  }

  @pairs.constants().trimmed()
}
