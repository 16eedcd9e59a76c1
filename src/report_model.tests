// Compares the printed report with a model of what README.md says that it means. The model only
// takes from the search which constants fit and what each entry carries, and checks that those add
// up to the cost that shapes_model.tests finds.
import ./constants { per_unit }
import ./fit { Fit }
import ./printed { section }
import ./report
import ./samples { names }
import ./scribes {
  Amount, Copy, Line, Mishap, Notation, RowIndex, Scribe, Scribes, Shape, Tradition, Wear, fine,
  parts,
}
import ./search
import ./synopsis { Synopsis }

type Verdict = accepted | carrying | slip | lost

// What one fit makes of one entry. `values` has what each of its pairs gives, lowest first.
data Judged { line: Line, values: List<Int>, carried: Int, is_guessed: Bool, verdict: Verdict }

type Fault = slip(Line) | carry(Int) | put_right
data Error { source: Int, fault: Fault, row: Int, earliest: Int, is_guessed: Bool = false }
data Account { entries: List<List<Judged>>, errors: List<Error> }

fn may_carry(line: Line, value: Int, amount: Int, made: Tradition) -> Bool {
  line.agrees[(value + amount) % made.shape.circle]
}

fn Judged.may_have(self, amount: Int, made: Tradition) -> Bool {
  @values.any(value => may_carry(@line, value, amount, made))
}

fn verdict_on(line: Line, value: Int, carried: Int, made: Tradition) -> Verdict {
  if not line.text.bytes.any(byte => byte.is_digit()) { return :lost }
  if carried != 0 and may_carry(line, value, carried, made) { return :carrying }
  if may_carry(line, value, 0, made) { :accepted } else { :slip }
}

fn radix_of(fitted: Fit) -> Int { Int(fitted.radix() * parts / per_unit) }

// A pair for each table that the fit's range gives. The radices are some circles up, so that none
// is negative.
fn pairs_in(fitted: Fit, steps: [Int]) -> List<scribes.Sample> {
  samples = scribes.sample_pairs(steps, fitted.method.rule)
  var pairs = List<scribes.Sample>()
  for patch in fitted.pairs.patches {
    for whole in Int(patch.range.low) / fine..=Int(patch.range.high) / fine {
      for sample in samples.filter(each => patch.range.has(whole * fine + each.constant)) {
        constant = whole * fine + sample.constant
        radices = patch.radices(constant)
        var radix = radices.least + (sample.radix - radices.least).floor_mod(fine)
        while radix <= radices.most {
          pairs.push(scribes.Sample {
            radix: Int(radix + 20 * fitted.method.circle * fine),
            constant,
          })

          radix += fine
        }
      }
    }
  }

  pairs
}

fn account_of(fitted: Fit, made: Tradition, copies: [Copy]) -> Account {
  step = made.step_shown(copies)
  all_steps =
    copies.flat_map(each => each.lines.map(line => (line.argument - made.first_argument()) / step))
  pairs = if made.is_sought {
    pairs_in(fitted, Set.of(all_steps).keys())
  } else {
    List
      .filled_by(made.shape.circle * parts, each => each * fine / parts)
      .filter(each => fitted.pairs.constants().has(each))
      .map(constant => scribes.Sample { radix: Int(fitted.radix()), constant })
  }

  var account = Account { entries: [], errors: [] }
  for source, each in copies {
    findings = fitted.findings.filter(finding => finding.column == source)
    recomputed = each.lines.map(line => {
      steps = (line.argument - made.first_argument()) / step
      totals =
        pairs.map(pair => scribes.total(pair.radix, pair.constant, fitted.method.rule, steps, fine))
      Set.of(totals).keys().sorted()
    })

    entries = List.filled_by(each.lines.size, at => {
      line = each.lines[at]
      values = recomputed[at]
      carried = Int(findings[at].carried)
      verdict = verdict_on(line, values[0], carried, made)
      expect values.all(value => verdict_on(line, value, carried, made) == verdict)
      is_guessed = carried != 0 and every row in 0..each.lines.size {
        each.lines[row].value != (recomputed[row][0] + carried) % made.shape.circle
          or findings[min(row, at)..max(row, at) + 1].any(between => between.carried != carried)
      }

      Judged { line, values, carried, is_guessed, verdict }
    })

    account.errors.append(errors_in(entries, source, made))
    account.entries.push(entries)
  }

  account
}

fn errors_in(entries: [Judged], source: Int, made: Tradition) -> List<Error> {
  var errors = List<Error>(), carried = 0
  for at, entry in entries {
    row = entry.line.argument
    if entry.carried != carried {
      var earliest = 0
      for above in entries[..at] {
        may_have_it = above.may_have(entry.carried, made)
        if above.verdict is not :slip and not may_have_it { earliest = above.line.argument + 1 }
      }

      amount = (entry.carried - carried).floor_mod(made.shape.circle)
      fault: Fault = if entry.carried == 0 { :put_right } else { :carry(amount) }
      is_guessed =
        entry.carried != 0 and entries[max(at - 1, 0)..at + 1].any(each => each.is_guessed)
      errors.push(Error { source, fault, row, earliest, is_guessed })
      carried = entry.carried
    }

    if entry.verdict is :slip {
      errors.push(Error { source, fault: :slip(entry.line), row, earliest: row })
    }
  }

  errors
}

fn Account.cost(self, made: Tradition) -> Int {
  misfits = @entries.sum(entries => {
    entries.count(each => not may_carry(each.line, each.values[0], each.carried, made))
  })

  3 * misfits + 4 * @errors.count(error => error.fault is not :slip(_))
}

fn signed(amount: Int, made: Tradition) -> Text {
  back = made.shape.circle - amount
  if back < amount {
    "-{made.shape.print(back, :decimal)}"
  } else {
    "+{made.shape.print(amount, :decimal)}"
  }
}

fn Error.description(self, made: Tradition) -> Text {
  match @fault {
    :slip(line) => "slip at row {@row} ({line.text})"
    :carry(amount) if @is_guessed =>
      "{signed(amount, made)} carried from row {@row} (amount guessed)"
    :carry(amount) => "{signed(amount, made)} carried from row {@row}"
    :put_right => "put right at row {@row}"
  }
}

test "each copy's counts and errors are those of the fit that they're listed under" (
  made: Tradition,
) {
  set_time_limit(120s)
  copies = made.copies()
  lined_up = made.lined_up(copies) else return
  text = report.on(lined_up) else return
  for outcome in search.outcomes(lined_up) {
    var expected = List<List<Text>>()
    for fitted in outcome.fits.first_items(5) {
      account = account_of(fitted, made, copies)
      expect account.cost(made) == outcome.cost
      if not made.is_sought and fitted.radix() != 0 {
        expected.push(["Radix: {made.shape.print_radix(radix_of(fitted), copies[0].notation)}"])
      }

      for source, entries in account.entries {
        counts = Verdict.all.map(verdict => "{entries.count(each => each.verdict == verdict)}")
        errors =
          account.errors.filter(each => each.source == source).map(each => each.description(made))
        expected.push(
          [names[source]] + counts + if errors.is_empty() { [] } else { [errors.join("; ")] }
        )
      }
    }

    printed = section(text, "Under {outcome.rule.name}")
    expect printed.filter(
      line => names.has(line[0]) or (line[0].starts_with("Radix") and not made.is_sought)
    ) == expected
  }
}

// The fits that are as good as any, with the one that the table is annotated by first.
fn best_accounts(lined_up: Synopsis, made: Tradition, copies: [Copy]) -> List<Account> {
  outcomes = search.outcomes(lined_up)
  best = outcomes.filter(each => each.cost == outcomes[0].cost).sorted_by(each => Int(each.rule))
  expect best[0].fits.all(each => width(each, made) <= width(best[0].fits[0], made))
  best.flat_map(each => each.fits).map(each => account_of(each, made, copies))
}

fn width(fitted: Fit, made: Tradition) -> i128 {
  range = fitted.pairs.constants()
  if made.is_sought { fitted.pairs.width() } else { range.high - range.low }
}

fn Judged.restored(self, carried: Int, notation: Notation, made: Tradition) -> Text {
  circle = made.shape.circle
  least = @values[0] + carried
  most = @values[@values.size - 1] + carried
  if most - least >= circle { return "any value" }
  from = made.shape.print(least % circle, notation)
  if least == most { from } else { "{from} to {made.shape.print(most % circle, notation)}" }
}

fn is_doubtful(source: Size, at: Size, accounts: [Account], made: Tradition) -> Bool {
  entry = accounts[0].entries[source][at]
  is_disputed = accounts.any(account => {
    other = account.entries[source][at]
    other.carried != entry.carried
      or other.verdict != entry.verdict
      or other.restored(0, :decimal, made) != entry.restored(0, :decimal, made)
  })

  is_disputed or accounts[0].errors.any(error => {
    error.source == source and error.earliest <= entry.line.argument < error.row
  })
}

fn cell_of(entry: Judged, in_doubt: Bool, notation: Notation, made: Tradition) -> Text {
  carried = if entry.verdict is :accepted { 0 } else { entry.carried }
  restored = entry.restored(carried, notation, made)
  var notes = List<Text>()
  if entry.verdict is :slip { notes.push("slip for {restored}") }
  if entry.verdict is not :slip and entry.line.text.has('?') { notes.push("read {restored}") }
  if carried != 0 { notes.push("carries {signed(carried, made)}") }
  if in_doubt or (carried != 0 and entry.is_guessed) { notes.push("doubtful") }
  entry.line.text + if notes.is_empty() { "" } else { " [{notes.join(", ")}]" }
}

test "the annotated table has each entry in its place, with just the notes that it needs" (
  made: Tradition,
) {
  set_time_limit(120s)
  copies = made.copies()
  lined_up = made.lined_up(copies) else return
  text = report.on(lined_up) else return
  accounts = best_accounts(lined_up, made, copies)

  var expected: List<List<Text>> = [["Row", "Recomputed"] + names[..copies.size]]
  for row in Set.of(copies.flat_map(each => each.lines.map(line => line.argument)))
      .keys()
      .sorted() {
    var cells = List<Text>(), recomputed = ""
    for source, entries in accounts[0].entries {
      at = entries.find_where(entry => entry.line.argument == row) else {
        cells.push("-")
        continue
      }

      entry = entries[at]
      recomputed = entry.restored(0, copies[0].notation, made)
      notation = copies[if entry.line.text == "?" { 0 } else { source }].notation
      cells.push(cell_of(entry, is_doubtful(source, at, accounts, made), notation, made))
    }

    expected.push(["{row}", recomputed] + cells)
  }

  expect section(text, "Annotated table") == expected
}

type Likeness = same | perhaps | different

fn Account.likeness(self, a: Error, b: Error, made: Tradition) -> Likeness {
  plain = plain_likeness(a, b, made)
  is_hidden = a != b and @errors.any(twin => {
    (twin == a or plain_likeness(a, twin, made) is :same)
      and (@may_be_trace(twin, b, made)
        or @may_be_trace(b, twin, made)
        or @opens_like(b, twin, made)
        or (b.is_guessed and @opens_like(twin, b, made)))
  })

  if plain is :different and is_hidden { :perhaps } else { plain }
}

fn in_one_notation(a: Error, b: Error, made: Tradition) -> Bool {
  made.scribes[a.source].notation == made.scribes[b.source].notation
}

fn plain_likeness(a: Error, b: Error, made: Tradition) -> Likeness {
  if a.source == b.source or max(a.earliest, b.earliest) > min(a.row, b.row) { return :different }
  match (a.fault, b.fault) {
    (:carry(ours), :carry(theirs)) if ours == theirs => {
      is_certain = not a.is_guessed and not b.is_guessed
      if a.row == b.row and a.earliest == b.earliest and is_certain { :same } else { :perhaps }
    }
    (:slip(ours), :slip(theirs)) if may_match(ours, theirs, in_one_notation(a, b, made)) => {
      if ours.text.has('?') or theirs.text.has('?') { :perhaps } else { :same }
    }
    else => :different
  }
}

fn Account.first_entry(self, error: Error) -> Judged {
  @entries[error.source].first_where(each => each.line.argument == error.row) else panic("no row")
}

// The row at which the copy next changes what it carries.
fn Account.end_of(self, error: Error) -> Int {
  changes = @errors.filter(each => each.source == error.source and each.fault is not :slip(_))
  changes.map(each => each.row).first_where(row => row > error.row) else Int.max_value()
}

// Whether `trace` may be what a gap has left of the carried mistake `run`.
fn Account.may_be_trace(self, trace: Error, run: Error, made: Tradition) -> Bool {
  if run.source == trace.source or run.fault is not :carry(_) or trace.fault is :put_right {
    return false
  }

  start = @first_entry(run)
  here = @first_entry(trace)
  is_slip = trace.fault is :slip(_)
  if is_slip
      and trace.row == run.row
      and here.line.value is not none
      and here.line.value == start.line.value {
    return true
  }

  is_settled = not is_slip and not here.is_guessed
  from = if is_settled { run.row } else { run.earliest }
  if not (from <= trace.row < @end_of(run)) { return false }

  @leads(trace, run, made).any(lead => @may_follow(trace, run, lead, made))
}

// Whether `error` is a carried mistake from the run's row, whose opening damaged entries all fit
// it.
fn Account.opens_like(self, error: Error, run: Error, made: Tradition) -> Bool {
  are_carried = error.fault is :carry(_) and run.fault is :carry(_)
  if not are_carried or error.source == run.source or error.row != run.row { return false }

  stretch = @entries[error.source].filter(each => error.row <= each.line.argument < @end_of(error))
  opening = stretch[..stretch.find_where(each => not each.line.text.has('?')) else stretch.size]
  start = @first_entry(run)
  showing = @entries[run.source].filter(each => {
    each.verdict is :carrying and run.row <= each.line.argument < @end_of(run)
  })

  opening.size > 0 and @leads(error, run, made).any(lead => {
    totals_for(start, opening, lead, made).any(total => {
      (start.is_guessed or total == start.carried)
        and showing.all(each => each.may_have(total, made))
        and opening.all(each => each.may_have(total + lead, made))
    })
  })
}

// What the copy was already carrying when it made the error.
fn Account.carried_before(self, error: Error) -> Int {
  if error.fault is :slip(_) { return @first_entry(error).carried }
  @entries[error.source].last_where(each => each.line.argument < error.row)?.carried else 0
}

// How far the trace's copy may be ahead of the run's. It has the same wrong numbers, or else the
// same amount on top of what it was carrying.
fn Account.leads(self, trace: Error, run: Error, made: Tradition) -> List<Int> {
  [0, (@carried_before(trace) - @carried_before(run)).floor_mod(made.shape.circle)]
}

// What the run may carry. A guess may be corrected by the digits that are left in any of the other
// copy's entries.
fn totals_for(start: Judged, shown: [Judged], lead: Int, made: Tradition) -> List<Int> {
  circle = made.shape.circle
  corrected = shown.flat_map(each => each.values.filter_map(value => {
    filled = try each.line.filled[(value + start.carried + lead) % circle]
    (filled - value - lead).floor_mod(circle)
  }))

  [start.carried] + corrected.filter(each => each != 0)
}

fn Account.may_follow(self, trace: Error, run: Error, lead: Int, made: Tradition) -> Bool {
  start = @first_entry(run)
  here = @first_entry(trace)
  is_slip = trace.fault is :slip(_)
  is_settled = not is_slip and not here.is_guessed
  circle = made.shape.circle
  showing = @entries[run.source].filter(each => {
    each.verdict is :carrying and run.row <= each.line.argument < @end_of(run)
  })

  is_one_notation = in_one_notation(run, trace, made)
  sound = @entries[trace.source].filter(each => each.verdict is not :slip)
  compared = sound.filter(each => each.line.argument < trace.row or each.carried == here.carried)
  is_told_apart = showing.any(ours => compared.any(theirs => {
    ours.line.argument == theirs.line.argument
      and not may_match(ours.line, theirs.line, is_one_notation)
  }))

  if lead == 0 and is_told_apart { return false }
  if lead == 0 and is_slip and start.is_guessed and showing.any(ours => {
    ours.line.argument == trace.row
      and may_match(ours.line, here.line, is_one_notation)
      and not ours.may_have(here.carried, made)
  }) {
    return true
  }

  trace_end = if is_slip { trace.row + 1 } else { @end_of(trace) }
  shown = [here] + sound.filter(each => {
    trace.row < each.line.argument < min(trace_end, @end_of(run))
      and each.verdict is :carrying
      and not each.may_have(0, made)
  })

  any total in totals_for(start, shown, lead, made) {
    theirs = (total + lead) % circle
    without = sound.filter(each => not each.may_have(theirs, made)).map(each => each.line.argument)
    fits_trace = if is_settled {
      here.carried == theirs
    } else {
      shown.all(each => each.may_have(theirs, made))
    }

    fits_run = if start.is_guessed and not is_settled {
      showing.all(ours => {
        row = ours.line.argument
        ours.may_have(total, made) and not (row < trace.row and without.has(row))
      })
    } else {
      start.carried == total
    }

    // Copies that are apart anyway have to be as far apart as they were.
    keeps_lead = lead == 0 or showing.all(ours => compared.all(each => {
      its_own = if each.verdict is :accepted { 0 } else { each.carried }
      each.line.argument != ours.line.argument
        or each.may_have(theirs, made)
        or ours.may_have(its_own + circle - lead, made)
    }))

    fits_trace and fits_run and keeps_lead and showing.any(ours => {
      row = ours.line.argument
      not without.any(between => row <= between < trace.row or trace_end <= between <= row)
    })
  }
}

fn may_match(a: Line, b: Line, is_one_notation: Bool) -> Bool {
  if is_one_notation or a.text == "?" or b.text == "?" { return scribes.look_alike(a.text, b.text) }
  (our_whole, our_fraction) = a.text.cut(';')
  (their_whole, their_fraction) = b.text.cut(';')
  if our_whole.has('?') and their_whole.has('?') {
    return scribes.look_alike(our_fraction else "", their_fraction else "")
  }

  any value in 0..a.agrees.size { a.agrees[value] and b.agrees[value] }
}

// Whether the line for `first` has the other error on it. A guess only heads other guesses.
fn Account.names(self, first: Error, other: Error, made: Tradition) -> Bool {
  first == other
    or (@likeness(first, other, made) is not :different
      and (other.is_guessed or not first.is_guessed))
}

// The line that lists `first` as a shared error.
fn Account.shared_line(self, first: Error, accounts: [Account], made: Tradition) -> List<Text> {
  same = [first] + @errors.filter(each => @likeness(first, each, made) is :same)
  perhaps = @errors.filter(each => {
    @names(first, each, made) and same.all(sure => sure.source != each.source)
  })

  in_doubt = accounts.any(account => same.any(each => not account.errors.has(each)))
  [
    first.description(made) + if in_doubt { " [doubtful]" } else { "" },
    names_of(same),
    names_of(perhaps),
  ].filter(cell => not cell.is_empty())
}

fn names_of(errors: [Error]) -> Text {
  Set.of(errors.map(each => names[each.source])).keys().join(", ")
}

// The first account with a shared error that calls for the line, and that error.
fn source_of(line: [Text], accounts: [Account], made: Tradition) -> (Int, Error)? {
  for at, account in accounts {
    for first in account.errors {
      is_shared = account.errors.any(each => each != first and account.names(first, each, made))
      if is_shared and account.shared_line(first, accounts, made) == line { return (at, first) }
    }
  }

  none
}

fn expect_shared_errors(made: Tradition, copies: [Copy]) {
  lined_up = made.lined_up(copies) else return
  text = report.on(lined_up) else return
  accounts = best_accounts(lined_up, made, copies)
  best = accounts[0]
  errors = best.errors

  // The first line is the heading, or says that there are none.
  printed = section(text, "Shared errors")[1..]
  var listed = List<Error>(), rows = List<Int>()
  for line in printed {
    (at, first) = source_of(line, accounts, made) else panic("no error calls for the line {line}")
    rows.push(first.row)
    if at == 0 { listed.push(first) }
  }

  expect rows.is_sorted() and Set.of(printed).size == printed.size
  for a in errors {
    lines_with_a = listed.filter(first => best.names(first, a, made))
    lines_sure_of_a = listed.count(first => first == a or best.likeness(first, a, made) is :same)
    expect lines_sure_of_a <= 1
    for b in errors {
      if best.likeness(a, b, made) is :same { expect lines_sure_of_a == 1 }
      if best.likeness(a, b, made) is :perhaps {
        expect lines_with_a.any(first => best.names(first, b, made))
      }
    }
  }
}

test "every two copies that share an error or may are listed together, and no others" (
  made: Tradition,
) {
  set_time_limit(120s)
  expect_shared_errors(made, made.copies())
}

// A copy that carries a mistake, and has lost so many rows that few are left to compare.
data Fragment {
  from: RowIndex,
  amount: Amount,
  more: (RowIndex, Mishap),
  wear: Wear,
  is_kept: [Bool; 13],
}

test "fragments are only listed together where a rule puts them" (
  shape: Shape,
  constant: u16,
  fragments: [Fragment; 2],
) {
  set_time_limit(120s)
  sound = Scribe { notation: :decimal, mishaps: [], wear: :intact }
  var all: Scribes = [sound, sound]
  for each in fragments {
    all.push(Scribe {
      ..sound,
      mishaps: [(each.from, :carry(each.amount)), each.more],
      wear: each.wear,
    })
  }

  made = Tradition {
    shape,
    habit: :truncation,
    constant,
    start: :given,
    radix: 0,
    has_half: false,
    is_sought: false,
    epoch: 0,
    step: 1,
    exemplar: [],
    scribes: all,
  }

  var copies = made.copies()
  for at, each in fragments {
    copies[2 + at].lines.retain(line => line.argument == 0 or each.is_kept[line.argument])
  }

  expect_shared_errors(made, copies)
}

test "two copies are listed together if any range that's as good has them share an error" (
  made: Tradition,
) {
  set_time_limit(120s)
  copies = made.copies()
  lined_up = made.lined_up(copies) else return
  text = report.on(lined_up) else return
  printed = section(text, "Shared errors")[1..].map(line => line[1..].join(", "))
  for account in best_accounts(lined_up, made, copies) {
    for a in account.errors {
      for b in account.errors.filter(each => account.likeness(a, each, made) is not :different) {
        expect printed.any(
          line => line.contains(names[a.source]) and line.contains(names[b.source])
        )
      }
    }
  }
}

test "the heading gives the rule that needs the fewest errors, and the step" (made: Tradition) {
  set_time_limit(120s)
  copies = made.copies()
  lined_up = made.lined_up(copies) else return
  outcomes = search.outcomes(lined_up)
  text = report.on(lined_up)
  expect (text is none) == outcomes.is_empty()
  lines = (text else return).lines()

  best = outcomes.filter(each => outcomes.all(other => each.cost <= other.cost))
  habit = if best is [only] { only.rule.name } else { "undecided" }
  expect lines[0].starts_with("Rounding habit: {habit}")
  expect lines[1] == "Constants are for a step of {made.step_shown(copies)} in the argument."
}

test "the hint about a radix is given unless it's sought, or a legible entry confirms it" (
  made: Tradition,
) {
  set_time_limit(120s)
  copies = made.copies()
  lined_up = made.lined_up(copies) else return
  text = report.on(lined_up) else return
  is_confirmed = best_accounts(lined_up, made, copies)[0].entries.any(entries => {
    entries.any(each => {
      each.line.counts_as_legible
        and each.line.argument > made.first_argument()
        and each.verdict is :accepted
        and each.carried == 0
    })
  })

  expect text.contains("use --epoch or --radix") == not (is_confirmed or made.is_sought)
}
