// Lemmas for the claims in numeral.stet.
part of numeral

// ## Digits

spec fn ends_in(number: Int, digits: [Int?]) -> Bool {
  if digits.size == 0 { return number == 0 }
  last = digits[digits.size - 1]
  (last is none or last == number % 10) and ends_in(number / 10, digits[..digits.size - 1])
}

spec fn are_digits_of(digits: [Int?], written: [u8]) -> Bool {
  digits.size == written.size and every at in 0..written.size {
    if digits[at] is some(digit) {
      0 <= digit < 10 and written[at] == 48 + digit
    } else {
      written[at] == '?'
    }
  }
}

proof fn damaged_digits_match(written: [u8], digits: [Int?], number: Int) {
  require number >= 0, written.size > 0, are_digits_of(digits, written)
  claim ends_in(number, digits) == writing.restores(zero_padded(number, written.size), written)

  last = written.size - 1
  if last > 0 {
    damaged_digits_match(written[..last], digits[..last], number / 10)
  }
}

proof fn legible_digits_match(written: [u8], number: Int) {
  require number >= 0, written.size > 0, every byte in written { '0' <= byte <= '9' }
  claim (value_of_digits(written, 10) == number) == (zero_padded(number, written.size) == written)

  last = written.size - 1
  if last > 0 { legible_digits_match(written[..last], number / 10) }
}

proof fn figures_are_as_written(written: [u8], figures: Figures, number: Units) {
  require match figures {
    :legible(value) => written.parse_digits(10) == value
    :damaged(digits) => are_digits_of(digits, written) and any byte in written { byte != '?' }
    :unreadable => every byte in written { byte == '?' }
  }

  claim figures.admits(number) == writing.could_be(written, number)

  if figures is :legible(_) { legible_digits_match(written, number) }
  if figures is :damaged(digits) { damaged_digits_match(written, digits, number) }
}

// ## Places

spec fn is_place_of(place: Place, text: [u8], at: Int) -> Bool {
  place.weight == writing.weight(at, writing.place_count(text), writing.has_signs(text))
    and (place.figures is :legible(_)) == not writing.place(text, at).has('?')
    and (place.figures is :unreadable) == (every byte in writing.place(text, at) { byte == '?' })
    and every number: Units {
      place.figures.admits(number) == writing.could_be(writing.place(text, at), number)
    }
}

proof fn numbers_are_in_place(reading: Reading, at: Size, value: Units) {
  require at < reading.places.size
  claim number_at(reading.places, at, value)
    == writing.number_in(at, reading.places.size, reading.has_signs, value)
  claim 0 <= number_at(reading.places, at, value) <= value

  writing.remainder_splits(value, writing.base(at, reading.has_signs), reading.places[at].weight)
}

proof fn agrees_place_by_place(reading: Reading, text: [u8], value: Units) {
  require reading.places.size == writing.place_count(text),
    reading.has_signs == writing.has_signs(text)
  require every at, place in reading.places { is_place_of(place, text, at) }
  claim reading.admits(value) == writing.agrees(text, value)
}

// The part of `value` that's written in the places above this one.
spec fn worth_above(reading: Reading, at: Int, value: Int) -> Int {
  if at == 0 { return 0 }
  value - value % writing.weight(at - 1, reading.places.size, reading.has_signs)
}

proof fn next_place_adds_its_worth(reading: Reading, at: Size, number: Int, value: Units) {
  require at < reading.places.size, reading.admits(value)
  require reading.places[at].figures is :legible(written) and written == number
  claim worth_above(reading, at + 1, value)
    == worth_above(reading, at, value) + reading.places[at].weight * number
  claim number >= 0 and worth_above(reading, at + 1, value) <= value

  writing.remainder_splits(value, writing.base(at, reading.has_signs), reading.places[at].weight)
}

// ## Comparing damaged readings

spec fn decimal_digit(number: Int, power: Int) -> Int {
  decreases power

  if power <= 0 { number % 10 } else { decimal_digit(number / 10, power - 1) }
}

proof fn digits_are_the_numbers(digits: [Int?], power: Size, number: Units) {
  require ends_in(number, digits)
  decreases power
  claim if digit_at(digits, power) is some(digit) { digit == decimal_digit(number, power) }

  if power > 0 {
    digits_are_the_numbers(digits[..max(digits.size - 1, 0)], power - 1, number / 10)
  }
}

proof fn divisions_combine(value: Int, first: Int, second: Int) {
  require value >= 0, first > 0, second > 0
  claim value / first / second == value / (second * first)
}

proof fn whole_part_keeps_its_numbers(reading: Reading, whole: Reading, value: Units) {
  require whole.places.size == reading.places.size - reading.fraction_places
  require whole.has_signs == reading.has_signs
  require every at, place in whole.places { place.figures == reading.places[at].figures }
  claim if reading.admits(value) { whole.admits(value / 60.power(reading.fraction_places)) }

  count = reading.places.size
  kept = whole.places.size
  in_signs = reading.has_signs
  unit = 60.power(reading.fraction_places)
  prove every at in 0..kept {
    writing.number_in(at, kept, in_signs, value / unit)
      == writing.number_in(at, count, in_signs, value)
  } by {
    writing.weights_multiply(at, kept, count, in_signs)
    writing.weight_is_a_power(kept - 1, count, in_signs)
    divisions_combine(value, unit, writing.weight(at, kept, in_signs))
  }
}

proof fn fraction_has_the_last_places(reading: Reading, at: Size, value: Units) {
  require reading.admits(value), at < reading.fraction_places
  claim reading.fraction()[at].figures
    .admits(value / 60.power(reading.fraction_places - 1 - at) % 60)

  count = reading.places.size
  writing.weight_is_a_power(count - reading.fraction_places + at, count, reading.has_signs)
}

proof fn common_value_matches(ours: Reading, theirs: Reading, value: Units) {
  claim if ours.fraction_places == theirs.fraction_places
      and ours.admits(value)
      and theirs.admits(value) {
    may_match(ours.fraction(), theirs.fraction())
      and whole_parts_may_match(ours.whole_part(), theirs.whole_part())
  }

  if ours.fraction_places == theirs.fraction_places
      and ours.admits(value)
      and theirs.admits(value) {
    prove every at in 0..ours.fraction_places {
      ours.fraction()[at].figures.may_be(theirs.fraction()[at].figures)
    } by {
      fraction_has_the_last_places(ours, at, value)
    }
  }
}

// ## Spelling

proof fn decimal_is_digits(number: Int) {
  require number >= 0
  claim writing.is_decimal(signed_decimal(number), number)
}

proof fn commas_come_apart(places: [[u8]]) {
  require places.size > 0, every place in places { writing.is_digits(place) }
  claim places.join(",").parts(',') == places
  claim not places.join(",").has(';') and not places.join(",").has('s')

  last = places.size - 1
  if last > 0 { commas_come_apart(places[..last]) }
}

proof fn joined_places_come_apart(text: [u8], places: [[u8]], whole_places: Int, in_signs: Bool) {
  require 0 < whole_places <= places.size, if in_signs { whole_places == 2 }
  require every place in places { writing.is_digits(place) }
  require text
    == places[..whole_places].join(if in_signs { "s " } else { "," })
      + if whole_places == places.size { "" } else { ";" + places[whole_places..].join(",") }
  claim writing.has_signs(text) == in_signs and writing.place_count(text) == places.size
  claim writing.fraction(text).size == places.size - whole_places
  claim every at, place in places { writing.place(text, at) == place }

  whole = places[..whole_places].join(if in_signs { "s " } else { "," })
  fraction = places[whole_places..]
  if in_signs {
    prove whole == places[0] + "s" + (" " + places[1])
    parts_join(places[0], 's', " " + places[1])
  } else {
    commas_come_apart(places[..whole_places])
  }

  prove not whole.has(';') and whole.has('s') == in_signs
  cut_join(whole, ';', fraction.join(","))
  prove text.cut(';').0 == whole and writing.fraction(text) == fraction
  prove every at, place in places { writing.place(text, at) == place } by {
    digits_are_trimmed(place)
  }
}

proof fn digits_are_trimmed(place: [u8]) {
  require writing.is_digits(place)
  claim place.trim_chars(" ") == place and (" " + place).trim_chars(" ") == place

  prove (" " + place)[1] != ' ' and (" " + place)[place.size] != ' '
}
