// A range of constants, with a verdict on every entry. Every range that's reported comes from a
// Fit, so the claims here hold whatever the search proposes.
import ./carries
import ./constants { Constant, Range }
import ./method { Method }
import ./numeral { Units }
import ./synopsis { Observation, Synopsis }

pub type Verdict =
  | accepted  // All that can be read is what the constant gives.
  | carried   // It's that plus a mistake that's carried down the table.
  | slip      // It breaks the pattern.
  | lost      // None of it can be read.

pub data Finding {
  column: Size,  // Which copy it's in.
  observation: Observation,
  carried: Units,    // What this stretch of the copy is out by.
  is_guessed: Bool,  // No wholly legible entry of the copy shows that amount.
  verdict: Verdict,
}

// What each verdict says about a constant.
pub spec fn is_true_of(finding: Finding, method: Method, constant: Constant) -> Bool {
  reading = finding.observation.entry.reading
  steps = finding.observation.steps
  match finding.verdict {
    :accepted => reading.admits(method.value(constant, steps, 0))
    :carried =>
      finding.carried != 0 and reading.admits(method.value(constant, steps, finding.carried))
    :slip => not reading.admits(method.value(constant, steps, 0))
      and not reading.admits(method.value(constant, steps, finding.carried))
    :lost => reading.is_lost()
  }
}

pub type Fit {
  pub readonly method: Method,
  pub readonly range: Range,
  pub readonly findings: List<Finding>,  // In order of copy, and then of row.
}
  // Every verdict is true of every constant in the range.
  claim every constant: Constant {
    every finding in @findings {
      if @range.has(constant) { is_true_of(finding, @method, constant) }
    }
  }

// The findings are those copies' entries: each of them once, in order of copy and then of row.
pub spec fn are_all_of(findings: [Finding], copies: Synopsis) -> Bool {
  (every finding in findings { is_from(finding, copies) })
    and (every at, column in copies.columns { are_judged(column.observations, at, findings) })
    and are_in_order(findings)
}

pub spec fn is_from(finding: Finding, copies: Synopsis) -> Bool {
  copies.columns.get(finding.column) is some(column)
    and column.observations.has(finding.observation)
}

pub spec fn are_judged(observations: [Observation], column: Int, findings: [Finding]) -> Bool {
  every observation in observations {
    any finding in findings {
      finding.column == column and finding.observation == observation
    }
  }
}

pub spec fn are_in_order(findings: [Finding]) -> Bool {
  every later in 0..findings.size {
    every earlier in 0..later {
      comes_before(
        findings[earlier],
        findings[later].column,
        findings[later].observation.entry.argument,
      )
    }
  }
}

pub spec fn comes_before(finding: Finding, column: Int, argument: Int) -> Bool {
  finding.column < column
    or (finding.column == column and finding.observation.entry.argument < argument)
}

// Judges every entry by one constant. The range has the others that give the same values to the
// rows that can be read.
pub fn Fit.around(constant: Constant, method: Method, copies: Synopsis) -> Fit {
  require Range.below(method.circle).has(constant)
  claim result.range.has(constant) and result.method == method
  claim are_all_of(result.findings, copies)

  var fit = Fit { method, range: Range.below(method.circle), findings: [] }
  for at, column in copies.columns {
    invariant are_in_order(fit.findings)

    explanation = carries.explain(column.observations, method, constant)
    for row, observation in column.observations {
      invariant every finding in fit.findings {
        is_from(finding, copies)
          and finding.column <= at
          and (row == column.observations.size
            or comes_before(finding, at, column.observations[row].entry.argument))
      }

      invariant are_judged(column.observations[..row], at, fit.findings)

      carried = explanation.carried[row]
      fit.judge(at, observation, carried, explanation.guessed.has(carried), constant)
    }
  }

  fit
}

fn Fit.judge(
  edit self,
  column: Size,
  observation: Observation,
  carried: Units,
  is_guessed: Bool,
  constant: Constant,
) {
  require @range.has(constant)
  claim @range.has(constant) and @method == old @method
  claim @findings.last() is some(added)
    and @findings == old @findings + [added]
    and added.column == column
    and added.observation == observation

  reading = observation.entry.reading
  is_right = reading.admits(@method.value(constant, observation.steps))
  has_mistake = carried != 0 and reading.admits(@method.value(constant, observation.steps, carried))
  verdict = verdict_on(reading.is_lost(), has_mistake, is_right)
  if verdict is not :lost {
    @range = @range.agreeing_with(constant, @method.rule, @method.radix, observation.steps)
  }

  @findings.push(Finding { column, observation, carried, is_guessed, verdict })
}

// An entry with the true value is accepted even among rows that carry a mistake, since it may have
// been worked out afresh.
table verdict_on(is_lost: Bool, has_carried_mistake: Bool, is_right: Bool) -> Verdict {
  true | _    | _    => :lost
  _    | true | _    => :carried
  _    | _    | true => :accepted
  _    | _    | _    => :slip
}

// Takes in the range just above this one, if it has the same findings. That happens where the two
// only differ on a slip or a place that's lost, which mustn't narrow the range.
pub fn Fit.absorb(edit self, next: Fit) -> Bool {
  claim @findings == old @findings and @method == old @method

  if next.range.low != @range.high + 1 or next.method != @method or next.findings != @findings {
    return false
  }

  @range = Range { low: @range.low, high: next.range.high }
  true
}

// The range as it's reported.
pub fn Fit.reported_range(self) -> Range {
  claim every constant: Constant {
    every finding in @findings {
      if result.has(constant) { is_true_of(finding, @method, constant) }
    }
  }

  @range.trimmed()
}
