// Compares the printed report with a model of what README.md says that it means. The model only
// takes from the search which constants fit and what each entry carries, and checks that those add
// up to the cost that search_shapes.tests finds.
import ./constants { per_unit }
import ./fit { Fit }
import ./report
import ./samples { names }
import ./scribes { Copy, Line, Tradition, parts }
import ./search

type Verdict = accepted | carrying | slip | lost

// What one fit makes of one entry. `values` has what each of its constants gives, lowest first.
data Judged { line: Line, values: List<Int>, carried: Int, verdict: Verdict }

type Fault = slip(Line) | carry(Int) | put_right
data Error { source: Int, fault: Fault, row: Int, earliest: Int }
data Account { entries: List<List<Judged>>, errors: List<Error> }

fn may_carry(line: Line, value: Int, amount: Int, made: Tradition) -> Bool {
  line.agrees[(value + amount) % made.shape.circle]
}

fn verdict_on(line: Line, value: Int, carried: Int, made: Tradition) -> Verdict {
  if not line.text.bytes.any(byte => byte.is_digit()) { return :lost }
  if carried != 0 and may_carry(line, value, carried, made) { return :carrying }
  if may_carry(line, value, 0, made) { :accepted } else { :slip }
}

fn account_of(fitted: Fit, made: Tradition, copies: [Copy]) -> Account {
  step = made.step_shown(copies)
  constants = List
    .filled_by(made.shape.circle * parts, each => each)
    .filter(each => fitted.range.has(each * per_unit / parts))

  var account = Account { entries: [], errors: [] }
  for source, each in copies {
    findings = fitted.findings.filter(finding => finding.column == source)
    entries = List.filled_by(each.lines.size, at => {
      line = each.lines[at]
      steps = (line.argument - made.first_argument()) / step
      values = constants.map(constant => {
        Int(fitted.method.radix) + scribes.total(constant, fitted.method.rule, steps)
      })

      carried = Int(findings[at].carried)
      verdict = verdict_on(line, values[0], carried, made)
      expect values.all(value => verdict_on(line, value, carried, made) == verdict)
      Judged { line, values, carried, verdict }
    })

    account.errors.append(errors_in(entries, source, made))
    account.entries.push(entries)
  }

  account
}

fn errors_in(entries: [Judged], source: Int, made: Tradition) -> List<Error> {
  var errors = List<Error>(), carried = 0
  for at, entry in entries {
    row = entry.line.argument
    if entry.carried != carried {
      var earliest = 0
      for above in entries[..at] {
        may_have_it = above.values.any(value => may_carry(above.line, value, entry.carried, made))
        if above.verdict is not :slip and not may_have_it { earliest = above.line.argument + 1 }
      }

      amount = (entry.carried - carried).floor_mod(made.shape.circle)
      fault: Fault = if entry.carried == 0 { :put_right } else { :carry(amount) }
      errors.push(Error { source, fault, row, earliest })
      carried = entry.carried
    }

    if entry.verdict is :slip {
      errors.push(Error { source, fault: :slip(entry.line), row, earliest: row })
    }
  }

  errors
}

fn Account.cost(self, made: Tradition) -> Int {
  misfits = @entries.sum(entries => {
    entries.count(each => not may_carry(each.line, each.values[0], each.carried, made))
  })

  3 * misfits + 4 * @errors.count(error => error.fault is not :slip(_))
}

fn signed(amount: Int, made: Tradition) -> Text {
  back = made.shape.circle - amount
  if back < amount {
    "-{made.shape.print(back, :decimal)}"
  } else {
    "+{made.shape.print(amount, :decimal)}"
  }
}

fn Error.description(self, made: Tradition) -> Text {
  match @fault {
    :slip(line) => "slip at row {@row} ({line.text})"
    :carry(amount) => "{signed(amount, made)} carried from row {@row}"
    :put_right => "put right at row {@row}"
  }
}

// The cells of each line under a heading of the report. Empty ones are left out.
fn section(text: Str, heading: Str) -> List<List<Text>> {
  found = text.split_text("\n\n").first_where(each => each.starts_with(heading))
    else panic("there's no section called {heading}")
  found.lines()[1..].map(
    line => line.split_text("  ").filter(cell => not cell.is_blank()).map(cell => "{cell.trim()}")
  )
}

test "each copy's counts and errors are those of the fit that they're listed under" (
  made: Tradition,
) {
  set_time_limit(120s)
  copies = made.copies()
  lined_up = made.lined_up(copies) else return
  text = report.on(lined_up) else return
  for outcome in search.outcomes(lined_up) {
    var expected = List<List<Text>>()
    for fitted in outcome.fits.first_items(5) {
      account = account_of(fitted, made, copies)
      expect account.cost(made) == outcome.cost
      if fitted.method.radix != 0 {
        expected.push(["Radix: {made.shape.print(Int(fitted.method.radix), copies[0].notation)}"])
      }

      for source, entries in account.entries {
        counts = Verdict.all.map(verdict => "{entries.count(each => each.verdict == verdict)}")
        errors =
          account.errors.filter(each => each.source == source).map(each => each.description(made))
        expected.push(
          [names[source]] + counts + if errors.is_empty() { [] } else { [errors.join("; ")] }
        )
      }
    }

    printed = section(text, "Under {outcome.rule.name}")
    expect printed.filter(line => names.has(line[0]) or line[0].starts_with("Radix")) == expected
  }
}
