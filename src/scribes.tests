// Makes up a table and its copies for the models, on a circle small enough to try every constant.
// It does its own arithmetic and spelling, so that it shares no mistake with the program.
import ./constants { Rule, per_unit }
import ./fit { Fit }
import ./given_radix
import ./samples
import ./synopsis { Settings, Synopsis, Unusable }

const rows = [0, 1, 2, 3, 4, 6, 12]  // How many steps each is from the epoch.
pub const parts = 24                 // These rows' entries only change at multiples of 1/24.

pub table Shape | modulus: Int | places: Size | circle: Int {
  minutes       | 2            | 1            | 120
  degrees       | 72           | 0            | 72
  hours         | 12           | 0            | 12
}

pub type Notation = decimal | sixties | signs
pub type Start = in_copies | given | zero

// There are few amounts, so that copies often go wrong alike.
pub table Amount | units: Int {
  one_over       | 1
  one_under      | -1
  ten_over       | 10
}

pub type Mishap = slip(Amount) | carry(Amount) | digit_lost(u8) | all_lost | missing | out_of_range
pub type RowIndex = Int where 0 <= it < 7
pub type Mishaps = List<(RowIndex, Mishap)> where it.size <= 2

// What befell every row of a copy after the epoch.
pub type Wear = intact | cropped | digit_lost(u8)

pub data Scribe { notation: Notation, mishaps: Mishaps, wear: Wear }
pub type Scribes = List<Scribe> where 1 <= it.size <= 4
pub type Step = Int where 1 <= it <= 30

pub data Tradition {
  shape: Shape,
  habit: Rule,
  constant: u16,  // In parts of a unit.
  start: Start,
  radix: u8,
  has_half: Bool,  // A radix that's given or sought has half a unit more.
  is_sought: Bool,
  epoch: u16,
  step: Step,
  exemplar: Mishaps,  // What went wrong in the copy that all the scribes worked from.
  scribes: Scribes,
}

pub data Line {
  argument: Int,
  text: Text,
  agrees: List<Bool>,  // Whether it agrees with each value, up to two circles.
  value: Int?,         // It's none unless the entry is legible and in range.
  counts_as_legible: Bool,
  filled: List<Int?>,  // What it comes to with its lost digits taken from each value, if in range.
}

pub data Copy { notation: Notation, lines: List<Line> }

// The radix and the constant are in parts of a unit.
pub fn total(radix: Int, constant: Int, rule: Rule, steps: Int, in_unit: Int = parts) -> Int {
  exact = radix + constant * steps
  exact / in_unit + if rule == :rounding and exact % in_unit >= in_unit / 2 { 1 } else { 0 }
}

// Every value of a notation has the same width, so digits can be compared by position.
fn Shape.write(self, value: Int, notation: Notation) -> Text {
  whole = if @places == 0 { value } else { value / 60 }
  fraction = if @places == 0 { "" } else { ";{(value % 60).zero_pad(2)}" }
  match notation {
    :decimal => "{whole.zero_pad(3)}{fraction}"
    :sixties => "{whole / 60},{(whole % 60).zero_pad(2)}{fraction}"
    :signs => "{whole / 30}s {(whole % 30).zero_pad(2)}{fraction}"
  }
}

// The report puts no zeros in front.
pub fn Shape.print(self, value: Int, notation: Notation) -> Text {
  text = @write(value, notation)
  if notation is :decimal { text.trim_prefix("0").trim_prefix("0") } else { text }
}

// Whether two texts in one notation differ only where one of them has a ?.
pub fn look_alike(a: Str, b: Str) -> Bool {
  a == "?" or b == "?" or every at in 0..a.size { a[at] == b[at] or a[at] == '?' or b[at] == '?' }
}

// Replaces each ? by the digit that the model has there.
fn fill(text: Str, model: Str) -> Text {
  if text == "?" { return model }
  List.filled_by(text.size, at => if text[at] == '?' { model[at] } else { text[at] }).utf8_lossy()
}

pub fn Tradition.first_argument(self) -> Size {
  if @start is :zero { 0 } else { Int(@epoch) }
}

// In parts of a unit.
pub fn Tradition.first_value(self) -> Int {
  if @start is :zero { return 0 }
  Int(@radix) % @shape.circle * parts
    + if @has_half and (@start is :given or @is_sought) { parts / 2 } else { 0 }
}

pub fn Shape.print_radix(self, radix: Int, notation: Notation) -> Text {
  text = @print(radix / parts, notation)
  if radix % parts == 0 { return text }
  "{text}{if @places == 0 { ";" } else { "," }}{radix % parts * 60 / parts}"
}

pub fn Tradition.copies(self) -> List<Copy> {
  @scribes.map(scribe => Copy {
    notation: scribe.notation,
    lines: List.filled_by(rows.size, row => row).filter_map(row => @line(row, scribe)),
  })
}

fn Tradition.line(self, row: Size, scribe: Scribe) -> Line? {
  mishaps = @exemplar + scribe.mishaps
  here = mishaps.filter(each => each.0 == row).map(each => each.1)
  if here.has(:missing) or (row == 0 and @start is :zero) { return none }

  var value = total(@first_value(), Int(@constant), @habit, rows[row])
  for (at, mishap) in mishaps {
    if mishap is :slip(amount) and at == row { value += amount.units }
    if mishap is :carry(amount) and at <= row { value += amount.units }
  }

  value = value.floor_mod(@shape.circle) + if here.has(:out_of_range) { @shape.circle } else { 0 }
  var bytes = @shape.write(value, scribe.notation).into_bytes()
  digits = List.filled_by(bytes.size, at => at).filter(at => bytes[at].is_digit()).reversed()
  for mishap in here {
    if mishap is :digit_lost(which) { bytes[digits[Int(which) % digits.size]] = '?' }
  }

  if row > 0 and scribe.wear is :cropped {
    for at in digits[..2] { bytes[at] = '?' }
  }

  if row > 0 and scribe.wear is :digit_lost(which) { bytes[digits[Int(which) % digits.size]] = '?' }

  text: Text = if here.has(:all_lost) { "?" } else { bytes.utf8_lossy() }
  spelled = List.filled_by(2 * @shape.circle, each => @shape.write(each, scribe.notation))
  Line {
    argument: @first_argument() + rows[row] * @step,
    text,
    agrees: spelled.map(each => look_alike(text, each)),
    value: if text.has('?') or value >= @shape.circle { none } else { value },
    counts_as_legible: value < @shape.circle and not text.cut(';').0.has('?'),
    filled: spelled[..@shape.circle].map(model => {
      restored = fill(text, model)
      spelled[..@shape.circle].find_where(each => each == restored).map(at => Int(at))
    }),
  }
}

// The step that the copies show, which is larger than the author's if the odd rows are missing.
pub fn Tradition.step_shown(self, copies: [Copy]) -> Int {
  distances = copies.flat_map(each => each.lines.map(line => line.argument - @first_argument()))
  var step = 12 * @step
  while distances.any(distance => distance % step != 0) { step -= 1 }
  step
}

// Has the program read the copies. Returns none if it refuses them.
pub fn Tradition.lined_up(self, copies: [Copy]) -> Synopsis? {
  files = copies.map(each => each.lines.map(line => "{line.argument} {line.text}\n").join(""))
  radix = given_radix.parse(@shape.print_radix(@first_value(), :decimal))
  settings = Settings {
    modulus: @shape.modulus,
    epoch: @first_argument(),
    radix: if @is_sought { :sought } else if @start is :given { :given(radix) } else { :in_copies },
  }

  samples.from_files(files.map(file => file[..]), settings) catch Unusable(_) { return none }
}

pub const fine = Int(per_unit)

pub data Sample { radix: Int, constant: Int }  // In `fine` parts of a unit.

// Has a radix and a constant below one unit for each table that those can give these rows. The rows
// change their order of carrying a unit only at constants that are fractions of their distances.
pub fn sample_pairs(steps: [Int], rule: Rule) -> List<Sample> {
  var marks: List<Int> = [0, fine]
  for a in steps {
    for b in steps.filter(each => each > a) {
      marks.append(List.filled_by(b - a, at => at * fine / (b - a)))
    }
  }

  marks.sort()
  marks.dedup()
  half = if rule is :rounding { fine / 2 } else { 0 }
  List.filled_by(marks.size - 1, at => (marks[at] + marks[at + 1]) / 2).flat_map(constant => {
    steps.map(each => Sample { radix: (half - constant * each).floor_mod(fine), constant })
  })
}

// Whether the fit's range has the pair, or one whose radix is whole circles away.
pub fn is_in(pair: Sample, fitted: Fit) -> Bool {
  fitted.pairs.patches.any(patch => {
    radices = patch.radices(pair.constant)
    patch.range.has(pair.constant)
      and (pair.radix - radices.least).floor_mod(fitted.method.circle * fine)
        <= radices.most - radices.least
  })
}
