// Sets the copies side by side, and works out the shape of the table that they have in common.
import ./constants { Radix, Steps, hidden_places, max_steps, per_unit }
import ./numeral { Reading, Units, Weight }
import ./given_radix { Given }
import ./windows { Window }
import ./witness { Entry, Witness }

pub type Modulus = Int where it >= 1

// Where the radix, which is the value at the epoch, is to come from.
pub type RadixSource = in_copies | given(Given) | sought

pub data Settings {
  modulus: Modulus = 360,
  epoch: Size? = none,  // The argument at which nothing has been added yet.
  radix: RadixSource = :in_copies,
}

// The values that a table may start from.
pub type Radices = known(List<Radix>) | sought

pub type Observation {
  // Every fit holds every entry, and there may be thousands of fits.
  pub readonly entry: Frozen<Entry>,
  pub readonly steps: Steps,
  // This is none unless the entry is wholly legible, and less than a circle.
  pub readonly value: Units?,
  pub readonly window: Frozen<Window>?,  // Has every value that it admits.
  pub readonly counts_as_legible: Bool,
}
  claim if @value is some(value) { @entry.reading.value() == value }

// Only these entries are evidence of a pattern, or of a radix.
fn counts_as_legible(reading: Reading, circle: Weight) -> Bool {
  least = if reading.is_cropped() { reading.filled_from(0) } else { reading.value() }
  least is some(value) and value < circle
}

pub data Column { name: Text, observations: List<Observation> }

pub data Row { argument: Size, steps: Steps }

pub type Synopsis {
  pub readonly columns: List<Column>,
  pub readonly rows: List<Row>,  // Every row that any copy has, in order.
  pub readonly epoch: Size,
  pub readonly step: Size,  // How far the argument goes for each addition of the constant.
  // The first entry that has places, to show how the table is written.
  pub readonly notation: Reading,
  pub readonly circle: Weight,  // Where the entries wrap round to zero.
  pub readonly radices: Radices,
}
  claim every later in 0..@rows.size {
    every earlier in 0..later {
      @rows[earlier].argument < @rows[later].argument and @rows[earlier].steps < @rows[later].steps
    }
  }
  claim every column in @columns {
    every each in column.observations {
      @rows.has(Row { argument: each.entry.argument, steps: each.steps })
    }
  }
  claim every column in @columns {
    every later in 0..column.observations.size {
      every earlier in 0..later {
        column.observations[earlier].entry.argument < column.observations[later].entry.argument
      }
    }
  }
  // Every entry is counted in the same units.
  claim not @notation.places.is_empty()
  claim every column in @columns {
    every each in column.observations { has_places(each.entry.reading, @notation.fraction_places) }
  }

pub fn Synopsis.entry_count(self) -> Size { @columns.sum(column => column.observations.size) }

// The rows at which some copy has such an entry, in order.
pub fn Synopsis.steps_where(self, is_wanted: fn(Observation) -> Bool) -> List<Steps> {
  var steps = @columns.flat_map(column => {
    column.observations.filter(each => is_wanted(each)).map(each => each.steps)
  })

  steps.sort()
  steps.dedup()
  steps
}

spec fn has_places(reading: Reading, fraction_places: Int) -> Bool {
  reading.places.is_empty() or reading.fraction_places == fraction_places
}

pub data Unusable { message: Text }

pub fn of(witnesses: [Witness], settings: Settings = Settings {}) -> Synopsis {
  // Each copy is a column, with all of its entries and no others.
  claim if succeeds {
    result.columns.size == witnesses.size and every at, column in result.columns {
      column.name == witnesses[at].name
        and column.observations.size == witnesses[at].entries.size
        and every row, each in column.observations { each.entry == witnesses[at].entries[row] }
    }
  }

  claim if succeeds {
    every row in result.rows { row.argument == result.epoch + row.steps * result.step }
  }

  claim if succeeds {
    (result.radices is :sought) == (settings.radix is :sought)
      and if settings.epoch is some(given) {
        result.epoch == given
      } else if settings.radix is :sought {
        any row in result.rows { row.argument == result.epoch }
      } else {
        result.epoch == 0
      }
  }

  claim if succeeds {
    result.circle == settings.modulus * 60.power(result.notation.fraction_places)
  }

  // A table only starts from a value that's legible, or from 0 at argument 0. It's never taken to
  // be 0 because the row at the epoch can't be read.
  claim if succeeds {
    if result.radices is :known(radices) {
      every start in radices {
        if settings.radix is :given(given) {
          given.is_worth(start, result.notation.fraction_places)
        } else {
          may_start_from(start, result.columns, result.epoch)
        }
      }
    }
  }

  notation = common_notation(witnesses)
  circle = circle_in_units(settings.modulus, notation.fraction_places)
  arguments = arguments_in(witnesses)
  var default_epoch: Size = 0
  if settings.radix is :sought {
    check_enough_to_seek(witnesses, circle)
    default_epoch = arguments[0]
  }

  epoch = settings.epoch else default_epoch
  step = common_step(arguments, epoch)
  rows = rows_at(arguments, epoch, step)
  columns = witnesses.map(each => column_of(each, epoch, step, circle))
  prove every column in columns {
    every each in column.observations {
      rows.has(Row { argument: each.entry.argument, steps: each.steps })
    }
  }

  radices: Radices = match settings.radix {
    :in_copies => :known(attested_radices(columns, epoch))
    :given(given) => :known([checked_radix(given, notation.fraction_places, settings.modulus)])
    :sought => :sought
  }

  Synopsis { columns, rows, epoch, step, notation, circle, radices }
}

fn check_enough_to_seek(witnesses: [Witness], circle: Weight) {
  var legible_rows = Set<Size>()
  for each in witnesses {
    for entry in each.entries {
      if counts_as_legible(entry.reading, circle) { legible_rows.add(entry.argument) }
    }
  }

  if legible_rows.size < 3 {
    fail Unusable { message: "--find-radix needs a legible entry in each of three different rows" }
  }
}

fn arguments_in(witnesses: [Witness]) -> List<Size> {
  claim every later in 0..result.size {
    every earlier in 0..later { result[earlier] < result[later] }
  }

  claim every each in witnesses {
    every entry in each.entries { result.has(entry.argument) }
  }

  var arguments = witnesses.flat_map(each => each.entries.map(entry => entry.argument)).sorted()
  arguments.dedup()
  arguments
}

fn rows_at(arguments: [Size], epoch: Size, step: Size) -> List<Row> {
  proved require step > 0
    and every argument in arguments { argument >= epoch and (argument - epoch) % step == 0 }
  claim if succeeds {
    result.size == arguments.size and every at, row in result {
      row.argument == arguments[at]
        and row.argument == epoch + row.steps * step
        and row.steps == (row.argument - epoch) / step
    }
  }

  arguments.map(argument => Row { argument, steps: steps_to(argument, epoch, step) })
}

fn column_of(source: Witness, epoch: Size, step: Size, circle: Weight) -> Column {
  proved require step > 0
  claim if succeeds {
    result.name == source.name
      and result.observations.size == source.entries.size
      and every at, each in result.observations {
        each.entry == source.entries[at] and each.steps == (each.entry.argument - epoch) / step
      }
  }

  Column {
    name: source.name,
    observations: source.entries.map(entry => Observation {
      entry: Frozen.of(entry),
      steps: steps_to(entry.argument, epoch, step),
      value: value_below(circle, entry.reading),
      window: windows.of(entry.reading, circle).map(window => Frozen.of(window)),
      counts_as_legible: counts_as_legible(entry.reading, circle),
    }),
  }
}

// A place that's left out is refused, since it may be lost and isn't known to be zero.
fn common_notation(witnesses: [Witness]) -> Reading {
  claim if succeeds {
    not result.places.is_empty() and every each in witnesses {
      every entry in each.entries { has_places(entry.reading, result.fraction_places) }
    }
  }

  var notation: Reading? = none
  for at, each in witnesses {
    if each.entries.is_empty() { fail Unusable { message: "{each.name} has no entries" } }
    for entry in each.entries {
      invariant every earlier in witnesses[..at] { are_written_like(earlier.entries, notation) }

      if entry.reading.places.is_empty() { continue }
      if notation is none { notation = entry.reading }
      if notation is some(first) and first.fraction_places != entry.reading.fraction_places {
        fail Unusable {
          message: "{each.name}, row {entry.argument}: expected "
            + "{first.fraction_places.with_noun("place", "places")} after the semicolon, "
            + "as in the first entry (write ? for a place that's lost)",
        }
      }
    }
  }

  notation else fail Unusable { message: "no entry can be read" }
}

spec fn are_written_like(entries: [Entry], notation: Reading?) -> Bool {
  every entry in entries {
    entry.reading.places.is_empty()
      or (notation is some(first) and entry.reading.fraction_places == first.fraction_places)
  }
}

fn circle_in_units(modulus: Modulus, fraction_places: Size) -> Weight {
  claim if succeeds { result == modulus * 60.power(fraction_places) }

  var circle: Weight = modulus
  for _ in 0..fraction_places {
    circle = Weight.of(circle * 60)
      else fail Unusable { message: "the entries have too many places to compute with exactly" }
  }

  circle
}

fn common_step(arguments: [Size], epoch: Size) -> Size {
  claim if succeeds {
    result > 0
      and every argument in arguments { argument >= epoch and (argument - epoch) % result == 0 }
  }

  var step = 0
  for at, argument in arguments {
    invariant every earlier in arguments[..at] {
      earlier >= epoch and divides(step, earlier - epoch)
    }

    if argument < epoch {
      fail Unusable { message: "row {argument} comes before --epoch" }
    }

    step = step.gcd(argument - epoch)
  }

  if step == 0 {
    fail Unusable { message: "there's no row after row {epoch}" }
  }

  step
}

spec fn divides(part: Int, whole: Int) -> Bool {
  if part == 0 { whole == 0 } else { whole % part == 0 }
}

fn steps_to(argument: Size, epoch: Size, step: Size) -> Steps {
  Steps.of((argument - epoch) / step) else fail Unusable {
    message: "row {argument} is more than {max_steps.with_commas()} steps of {step} from {epoch}",
  }
}

fn value_below(circle: Weight, reading: Reading) -> Units? {
  value = try reading.value()
  if value < circle { value } else { none }
}

fn checked_radix(given: Given, fraction_places: Size, modulus: Modulus) -> Radix {
  if not given.is_legible() {
    fail Unusable {
      message: "--radix has to be a legible number: use --find-radix if it isn't known",
    }
  }

  if not (fraction_places <= given.fraction.size <= fraction_places + hidden_places) {
    fail Unusable {
      message: "--radix needs as many places after the semicolon as the entries, or up to six more",
    }
  }

  given.count(fraction_places, modulus)
    else fail Unusable { message: "--radix has to be a legible number below the modulus" }
}

spec fn may_start_from(radix: Int, columns: [Column], epoch: Int) -> Bool {
  at_epoch = columns.flat_map(column => column.observations.filter(each => each.steps == 0))
  is_written = any each in at_epoch { each.value is some(value) and value * per_unit == radix }
  is_row_unreadable = at_epoch.size > 0 and every each in at_epoch { each.value is none }
  is_written or (radix == 0 and epoch == 0 and not is_row_unreadable)
}

// Copies may disagree about the row at the epoch, so each of their readings gets a try.
fn attested_radices(columns: [Column], epoch: Size) -> List<Radix> {
  claim if succeeds {
    every radix in result { may_start_from(radix, columns, epoch) }
  }

  at_epoch = columns.flat_map(column => column.observations.filter(each => each.steps == 0))
  if at_epoch.is_empty() and epoch == 0 { return [0] }

  var radices: List<Radix> = at_epoch.filter_map(each => each.value).map(value => value * per_unit)
  prove every radix in radices {
    any each in at_epoch { each.value is some(value) and value * per_unit == radix }
  }

  if radices.is_empty() {
    fail Unusable {
      message: "no copy has a usable value for row {epoch}: give one with --radix, or use --find-radix",
    }
  }

  if epoch == 0 { radices.push(0) }  // What's written in row 0 may be a slip for zero.
  prove every radix in radices { may_start_from(radix, columns, epoch) }
  radices.sort()
  radices.dedup()
  radices
}
