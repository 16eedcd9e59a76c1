// Sets the copies side by side, and works out the shape of the table that they have in common.
import ./constants { Steps, max_steps }
import ./numeral { Reading, Units, Weight }
import ./witness { Entry, Witness }

pub type Modulus = Int where it >= 1

pub data Settings {
  modulus: Modulus = 360,
  epoch: Size = 0,         // The argument at which nothing has been added yet.
  radix: Reading? = none,  // The value at the epoch.
}

pub data Observation {
  entry: Frozen<Entry>,  // Every fit holds every entry, and there may be thousands of fits.
  steps: Steps,
  value: Units?,  // This is none unless the entry is wholly legible, and less than a circle.
}

pub data Column { name: Text, observations: List<Observation> }

pub data Row { argument: Size, steps: Steps }

pub data Synopsis {
  columns: List<Column>,
  rows: List<Row>,       // Every row that any copy has, in order.
  step: Size,            // How far the argument goes for each addition of the constant.
  notation: Reading,     // The first entry that has places, to show how the table is written.
  circle: Weight,        // Where the entries wrap round to zero.
  radices: List<Units>,  // The values that the table may start from.
}

pub data Unusable { message: Text }

pub fn of(witnesses: [Witness], settings: Settings = Settings {}) -> Synopsis {
  notation = common_notation(witnesses)
  circle = circle_in_units(settings.modulus, notation.fraction_places)

  var arguments = witnesses.flat_map(each => each.entries.map(entry => entry.argument)).sorted()
  arguments.dedup()
  step = common_step(arguments, settings.epoch)
  rows =
    arguments.map(argument => Row { argument, steps: steps_to(argument, settings.epoch, step) })

  columns = witnesses.map(each => Column {
    name: each.name,
    observations: each.entries.map(entry => Observation {
      entry: Frozen.of(entry),
      steps: steps_to(entry.argument, settings.epoch, step),
      value: value_below(circle, entry.reading),
    }),
  })

  radices = if settings.radix is some(given) {
    [given_radix(given, notation.fraction_places, circle)]
  } else {
    attested_radices(columns, settings.epoch)
  }

  Synopsis { columns, rows, step, notation, circle, radices }
}

// A place that's left out is refused, since it may be lost and isn't known to be zero.
fn common_notation(witnesses: [Witness]) -> Reading {
  var notation: Reading? = none
  for each in witnesses {
    if each.entries.is_empty() { fail Unusable { message: "{each.name} has no entries" } }
    for entry in each.entries {
      if entry.reading.places.is_empty() { continue }
      if notation is none { notation = entry.reading }
      if notation is some(first) and first.fraction_places != entry.reading.fraction_places {
        fail Unusable {
          message: "{each.name}, row {entry.argument}: expected "
            + "{first.fraction_places.with_noun("place", "places")} after the semicolon, "
            + "as in the first entry (write ? for a place that's lost)",
        }
      }
    }
  }

  notation else fail Unusable { message: "no entry can be read" }
}

fn circle_in_units(modulus: Modulus, fraction_places: Size) -> Weight {
  var circle: Weight = modulus
  for _ in 0..fraction_places {
    circle = Weight.of(circle * 60)
      else fail Unusable { message: "the entries have too many places to compute with exactly" }
  }

  circle
}

fn common_step(arguments: [Size], epoch: Size) -> Size {
  var step = 0
  for argument in arguments {
    if argument < epoch {
      fail Unusable { message: "row {argument} comes before --epoch" }
    }

    step = step.gcd(argument - epoch)
  }

  if step == 0 {
    fail Unusable { message: "there's no row after row {epoch}" }
  }

  step
}

fn steps_to(argument: Size, epoch: Size, step: Size) -> Steps {
  Steps.of((argument - epoch) / step) else fail Unusable {
    message: "row {argument} is more than {max_steps.with_commas()} steps of {step} from {epoch}",
  }
}

fn value_below(circle: Weight, reading: Reading) -> Units? {
  value = try reading.value()
  if value < circle { value } else { none }
}

fn given_radix(given: Reading, fraction_places: Size, circle: Weight) -> Units {
  if given.fraction_places != fraction_places {
    fail Unusable { message: "--radix needs as many places after the semicolon as the entries" }
  }

  value_below(circle, given)
    else fail Unusable { message: "--radix has to be a legible number below the modulus" }
}

// Copies may disagree about the row at the epoch, so each of their readings gets a try.
fn attested_radices(columns: [Column], epoch: Size) -> List<Units> {
  at_epoch = columns.flat_map(column => column.observations.filter(each => each.steps == 0))
  if at_epoch.is_empty() and epoch == 0 { return [0] }

  var radices = at_epoch.filter_map(each => each.value)
  if radices.is_empty() {
    fail Unusable { message: "no copy has a usable value for row {epoch}: give one with --radix" }
  }

  if epoch == 0 { radices.push(0) }  // What's written in row 0 may be a slip for zero.
  radices.sort()
  radices.dedup()
  radices
}
