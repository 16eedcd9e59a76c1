// Base-sixty numbers as a transcriber writes them, including the places that can't be read.
part proofs/numeral

import ./writing

// A full circle to eleven places. Any more would overflow the exact arithmetic on constants.
pub const max_units: i128 = 13_060_694_016_000_000_000_000

// A quantity, counted in a table's last place. With two places, 1;00,05 is 3,605 units.
pub type Units = i128 where 0 <= it <= max_units
pub type Weight = i128 where 1 <= it <= max_units

pub type Figures =
  | legible(Int)
  | damaged(List<Int?>)  // Some decimal digits are lost, as in 4?.
  | unreadable

// One place of a number. Its weight is what a 1 there is worth, in units.
pub data Place { figures: Figures, weight: Weight }

// What a transcriber could read of one number, with the highest place first. A number that's
// wholly lost has no places.
pub type Reading {
  pub readonly places: List<Place> = [],
  pub readonly fraction_places: Size = 0,
  pub readonly has_signs: Bool = false,  // The first place counts zodiacal signs of 30 degrees.
}
  claim @fraction_places < max(@places.size, 1)
  claim if @has_signs { @places.size == @fraction_places + 2 }
  claim every at, place in @places { place.weight == writing.weight(at, @places.size, @has_signs) }

// The reading says all that the text does, and no more.
pub spec fn Reading.is_read_from(self, text: [u8]) -> Bool {
  @fraction_places == writing.fraction(text).size
    and @is_legible() == writing.is_legible(text)
    and @is_lost() == writing.is_lost(text)
    and every value: Units { @admits(value) == writing.agrees(text, value) }
}

pub table Malformed | message: Str {
  bad_place         | "each place needs digits, or ? if it can't be read, as in 13;10,?"
  bad_signs         | "signs are followed by one place of degrees, as in 11s 17;10,35"
  too_large         | "the number is too large to compute with exactly"
  too_many_places   | "the number has too many places to compute with exactly"
}

pub fn parse_figures(text: Str) -> Figures {
  // A place with a question mark is never read as a number, and any other place is.
  claim if succeeds { (result is :legible(_)) == not text.has('?') }
  claim if succeeds {
    (result is :unreadable) == every byte in text.bytes { byte == '?' }
  }

  // Nobody is told that a place needs digits if it has nothing else.
  claim if fails :bad_place { not writing.is_digits(text) }

  // What's read agrees with just the numbers that have the digits that were written.
  claim every number: Units {
    if succeeds { result.admits(number) == writing.could_be(text, number) }
  } by {
    figures_are_as_written(text, result, number)
  }

  if not text.has('?') {
    if text.is_empty() or not text.bytes.all(byte => byte.is_digit()) { fail Malformed.bad_place }
    number = text.parse_digits(10) else fail Malformed.too_large
    return :legible(Int.of(number) else fail Malformed.too_large)
  }

  if text.bytes.all(byte => byte == '?') { return :unreadable }
  if not text.bytes.all(byte => byte == '?' or byte.is_digit()) { fail Malformed.bad_place }
  :damaged(text.bytes.map(byte => byte.to_digit(10).map(digit => Int(digit))))
}

// Reads 347;10,35, or the same number as 5,47;10,35 or as 11s 17;10,35.
pub fn parse(text: Str) -> Reading {
  claim if succeeds { result.is_read_from(text) }

  if text == "?" { return Reading {} }

  (whole, fraction) = text.cut(';')
  has_signs = whole.has('s')
  var parts = if has_signs { whole.split('s').list() } else { whole.split(',').list() }
  if has_signs and parts.size != 2 { fail Malformed.bad_signs }
  whole_places = parts.size
  if fraction is some(rest) { parts.append(rest.split(',').list()) }

  prove parts.size == writing.place_count(text) and has_signs == writing.has_signs(text)
  prove every at, part in parts { part.trim_chars(" ") == writing.place(text, at) }

  var places = List<Place>(), weight: i128 = 1
  for at, part in reverse parts {
    invariant places.size == parts.size - at
    invariant if at > 0 { weight == writing.weight(at - 1, parts.size, has_signs) }
    invariant every done, place in places { is_place_of(place, text, parts.size - 1 - done) }

    places.push(Place {
      figures: parse_figures(part.trim_chars(" ")),
      weight: Weight.of(weight) else fail Malformed.too_many_places,
    })

    weight *= if has_signs and at == 1 { 30 } else { 60 }
  }

  reading = Reading {
    places: places.reversed(),
    fraction_places: parts.size - whole_places,
    has_signs,
  }

  prove every at, place in reading.places { is_place_of(place, text, at) }
  prove every value: Units { reading.admits(value) == writing.agrees(text, value) } by {
    agrees_place_by_place(reading, text, value)
  }

  reading
}

// Whether the scribe could have written this number in the place.
fn Figures.admits(self, number: i128) -> Bool {
  claim if self is :unreadable { result }
  claim if self is :legible(written) { result == (number == written) }

  match self {
    :legible(written) => number == written
    :damaged(digits) => has_digits(number, digits)
    :unreadable => true
  }
}

fn has_digits(number: i128, digits: [Int?]) -> Bool {
  claim result == ends_in(number, digits)

  var rest = number
  for at, digit in reverse digits {
    // The digits that are left have to match what's left of the number.
    invariant ends_in(number, digits) == ends_in(rest, digits[..at])

    if digit is some(written) and rest % 10 != written { return false }
    rest /= 10
  }

  rest == 0
}

// What belongs in one of these places when `value` is written out.
fn number_at(places: [Place], at: Size, value: Units) -> i128 {
  require at < places.size

  below = if at == 0 { value } else { value % places[at - 1].weight }
  below / places[at].weight
}

// Whether `value` agrees with all that can be read.
pub fn Reading.admits(self, value: Units) -> Bool {
  claim result == every at, place in @places {
    place.figures.admits(writing.number_in(at, @places.size, @has_signs, value))
  }

  prove every at in 0..@places.size {
    number_at(@places, at, value) == writing.number_in(at, @places.size, @has_signs, value)
  } by {
    numbers_are_in_place(self, at, value)
  }

  every at in 0..@places.size { @places[at].figures.admits(number_at(@places, at, value)) }
}

// Losing a place never turns a right entry into a wrong one, as reading it as zero would.
pub proof fn losing_a_place_rules_nothing_out(whole: Reading, blotted: Reading, value: Units) {
  require blotted.places.size == whole.places.size
  require every at in 0..whole.places.size {
    blotted.places[at] == whole.places[at]
      or blotted.places[at] == Place { figures: :unreadable, weight: whole.places[at].weight }
  }

  claim if whole.admits(value) { blotted.admits(value) }
}

pub fn Reading.is_lost(self) -> Bool { @places.all(place => place.figures is :unreadable) }

pub fn Reading.is_legible(self) -> Bool {
  not @places.is_empty() and @places.all(place => place.figures is :legible(_))
}

// Whether the last place after the semicolon is the only one that's damaged.
pub fn Reading.is_cropped(self) -> Bool {
  @fraction_places > 0
    and @places.find_where(place => place.figures is not :legible(_)) == @places.size - 1
}

// The number that's written. There's none if any of it is lost, or if a place is out of range, as
// 73 minutes would be.
pub fn Reading.value(self) -> Units? {
  claim if any place in @places { place.figures is not :legible(_) } { result is none }
  claim if @is_lost() { result is none }

  // It's the one value that a legible entry agrees with, so comparing values is as good as
  // `admits`.
  claim if result is some(value) { @is_legible() and @admits(value) }
  claim every value: Units {
    if @is_legible() and @admits(value) { result == value }
  }

  if @places.is_empty() { return none }
  var total: Units = 0
  for at, place in @places {
    invariant every value: Units {
      if @admits(value) { total == worth_above(self, at, value) }
    }

    :legible(number) = place.figures else return none
    prove every value: Units {
      if @admits(value) {
        number >= 0 and total + place.weight * number == worth_above(self, at + 1, value) <= value
      }
    } by {
      next_place_adds_its_worth(self, at, number, value)
    }

    worth = try Units.of(try place.weight.checked_mul(number))
    total = try Units.of(total + worth)
  }

  if @admits(total) { total } else { none }
}

// The number that's written, with each place or digit that's lost taken from `model`. There's none
// if a place is out of range.
pub fn Reading.filled_from(self, model: Units) -> Units? {
  claim if result is some(value) { @admits(value) }

  var total: Units = 0
  for at, place in @places {
    number = try place.figures.filled_from(number_at(@places, at, model))
    total = try Units.of(total + try Units.of(try place.weight.checked_mul(number)))
  }

  if @admits(total) { total } else { none }
}

// The least value that it admits among those from `least` up.
pub fn Reading.first_from(self, least: Units) -> Units? { first_in(@places, least) }

fn first_in(places: [Place], least: Units) -> Units? {
  place = places.first() else return least
  number = least / place.weight
  if place.figures.admits(number)
      and first_in(places[1..], least % place.weight) is some(below)
      and below < place.weight {
    return Units.of(number * place.weight + below)
  }

  above = try Units.of(try place.weight.checked_mul(try place.figures.first_from(number + 1)))
  below = try first_in(places[1..], 0)
  if below < place.weight { Units.of(above + below) } else { none }
}

fn Figures.first_from(self, least: i128) -> i128? {
  if @admits(least) { return least }
  :damaged(digits) = self else {
    return if self is :legible(number) and number > least { number } else { none }
  }

  // The answer has the digits of `least` down to one that's higher, and then as little as it can.
  var models = List<i128>(), power: i128 = 1
  for _ in digits {
    kept = least - least % power
    models.append([kept, kept + power])
    power = Weight.of(power * 10) else break
  }

  models.filter_map(model => @filled_from(model)).filter(number => number >= least).min()
}

fn Figures.filled_from(self, model: i128) -> i128? {
  match self {
    :legible(number) => number
    :unreadable => model
    :damaged(digits) => {
      var number: i128 = 0
      for at, digit in digits {
        number = try Units.of(number * 10 + (digit else digit_of(model, digits.size - 1 - at)))
      }

      number
    }
  }
}

// The digit for this power of ten.
fn digit_of(number: i128, power: Size) -> Int {
  var rest = number
  for _ in 0..power { rest /= 10 }
  Int(rest % 10)
}

// The places before the semicolon, as a number of their own.
pub fn Reading.whole_part(self) -> Reading {
  claim every value: Units {
    if @admits(value) { result.admits(value / 60.power(@fraction_places)) }
  } by {
    whole_part_keeps_its_numbers(self, result, value)
  }

  whole = @places[..@places.size - @fraction_places]
  last = whole.last() else return self
  prove every at, place in whole {
    place.weight / last.weight == writing.weight(at, whole.size, @has_signs)
  } by {
    writing.weights_multiply(at, whole.size, @places.size, @has_signs)
  }

  Reading {
    places: whole.map(place => Place { ..place, weight: place.weight / last.weight }),
    has_signs: @has_signs,
  }
}

// The places after the semicolon, which are written alike in every notation.
pub fn Reading.fraction(self) -> [Place] { @places[@places.size - @fraction_places..] }

// Whether both are wholly legible and say the same, though perhaps in different notations.
pub fn Reading.is_same_as(self, other: Reading) -> Bool {
  claim if result { @is_legible() and other.is_legible() }

  if @value() is some(value) { return other.value() == value }
  if not @is_legible() or other.value() is not none { return false }
  if @whole_part().value() is none { return self == other }
  @whole_part().value() == other.whole_part().value() and @fraction() == other.fraction()
}

// Whether nothing that can be read tells the two apart. If both whole parts are damaged and they're
// in different notations, only the fractions are compared.
pub fn Reading.may_be(self, other: Reading) -> Bool {
  // Damage never hides a match, and a number only matches what agrees with it.
  claim every value: Units {
    if @fraction_places == other.fraction_places and @admits(value) and other.admits(value) {
      result
    }
  } by {
    common_value_matches(self, other, value)
  }

  claim if @places.is_empty() or other.places.is_empty() { result }
  claim if @value() is some(value) { result == other.admits(value) }
  claim if other.value() is some(value) { result == @admits(value) }

  if @places.is_empty() or other.places.is_empty() { return true }
  if @value() is some(value) { return other.admits(value) }
  if other.value() is some(value) { return @admits(value) }
  may_match(@fraction(), other.fraction())
    and whole_parts_may_match(@whole_part(), other.whole_part())
}

fn whole_parts_may_match(ours: Reading, theirs: Reading) -> Bool {
  if ours.value() is some(value) { return theirs.admits(value) }
  if theirs.value() is some(value) { return ours.admits(value) }
  ours.places.size != theirs.places.size
    or ours.has_signs != theirs.has_signs
    or may_match(ours.places, theirs.places)
}

fn may_match(ours: [Place], theirs: [Place]) -> Bool {
  ours.size == theirs.size
    and every at in 0..ours.size { ours[at].figures.may_be(theirs[at].figures) }
}

fn Figures.may_be(self, other: Figures) -> Bool {
  claim every number: Units {
    if @admits(number) and other.admits(number) { result }
  } by {
    if self is :damaged(ours) and other is :damaged(theirs) {
      prove every power in 0..max(ours.size, theirs.size) {
        digit_at(ours, power) is none
          or digit_at(theirs, power) is none
          or digit_at(ours, power) == digit_at(theirs, power)
      } by {
        digits_are_the_numbers(ours, power, number)
        digits_are_the_numbers(theirs, power, number)
      }
    }
  }

  match (self, other) {
    (:unreadable, _) | (_, :unreadable) => true
    (:legible(number), _) => other.admits(number)
    (_, :legible(number)) => @admits(number)
    (:damaged(ours), :damaged(theirs)) => every power in 0..max(ours.size, theirs.size) {
      digit_at(ours, power) is none
        or digit_at(theirs, power) is none
        or digit_at(ours, power) == digit_at(theirs, power)
    }
  }
}

// The digit for this power of ten. A short number has zeros in front of it.
fn digit_at(digits: [Int?], power: Size) -> Int? {
  if power < digits.size { digits[digits.size - 1 - power] } else { 0 }
}

// Writes `value` in the same notation as this reading.
pub fn Reading.spell(self, value: Units) -> Text {
  claim if not @places.is_empty() { writing.spells(result, value, @fraction_places) }
  claim if not @places.is_empty() {
    writing.place_count(result) == @places.size and writing.has_signs(result) == @has_signs
  }

  if @places.is_empty() { return "" }
  numbers = List.filled_by(@places.size, at => number_at(@places, at, value))
  prove every at, number in numbers {
    number == writing.number_in(at, numbers.size, @has_signs, value) and number >= 0
  } by {
    numbers_are_in_place(self, at, value)
  }

  write_places(numbers, @fraction_places, @has_signs, proof_only(value))
}

pub const in_decimal = Reading {}

// Writes a count of the last of `fraction_places` places, with the whole part as `notation` has it.
pub fn spell(count: i128, fraction_places: Size, notation: Reading = in_decimal) -> Text {
  require count >= 0
  claim writing.spells(result, count, fraction_places)

  size = max(notation.places.size - notation.fraction_places, 1) + fraction_places
  var rest = count, numbers = List<i128>()
  for done in 0..size - 1 {
    invariant numbers.size == done and rest >= 0
    invariant rest == count / writing.weight(size - 1 - done, size, notation.has_signs)
    invariant every at, number in numbers {
      number == writing.number_in(size - 1 - at, size, notation.has_signs, count)
    }

    base = if notation.has_signs and done == size - 2 { 30 } else { 60 }
    numbers.push(rest % base)
    rest /= base
  }

  numbers.push(rest)
  write_places(numbers.reversed(), fraction_places, notation.has_signs, proof_only(count))
}

// Joins the numbers in the places of `value`. Each after the first has at least two digits.
fn write_places(
  numbers: [i128],
  fraction_places: Size,
  has_signs: Bool,
  value: ProofOnly<i128>,
) -> Text {
  proved require value >= 0 and fraction_places < numbers.size
  proved require if has_signs { numbers.size == fraction_places + 2 }
  proved require every at, number in numbers {
    number == writing.number_in(at, numbers.size, has_signs, value)
  }

  claim writing.spells(result, value, fraction_places)
  claim writing.place_count(result) == numbers.size and writing.has_signs(result) == has_signs

  places = List.filled_by(numbers.size, at => if at == 0 {
    "{numbers[0]}"
  } else {
    Int(numbers[at]).zero_pad(2)
  })

  prove every at, place in places { writing.is_decimal(place, numbers[at]) } by {
    decimal_is_digits(numbers[at])
  }

  whole_places = numbers.size - fraction_places
  whole = places[..whole_places].join(if has_signs { "s " } else { "," })
  text = if fraction_places == 0 { whole } else { "{whole};{places[whole_places..].join(",")}" }
  proof joined_places_come_apart(text, places, whole_places, has_signs)
  text
}
