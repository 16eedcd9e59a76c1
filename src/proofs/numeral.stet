// Lemmas for the claims in numeral.stet.
part of numeral

// ## Digits

spec fn ends_in(number: Int, digits: [Int?]) -> Bool {
  if digits.size == 0 { return number == 0 }
  last = digits[digits.size - 1]
  (last is none or last == number % 10) and ends_in(number / 10, digits[..digits.size - 1])
}

spec fn are_digits_of(digits: [Int?], written: [u8]) -> Bool {
  digits.size == written.size and every at in 0..written.size {
    if digits[at] is some(digit) {
      0 <= digit < 10 and written[at] == 48 + digit
    } else {
      written[at] == '?'
    }
  }
}

proof fn last_digit_comes_off(number: Int, width: Int) {
  require number >= 0, width >= 2
  claim zero_padded(number, width) == zero_padded(number / 10, width - 1) + [48 + number % 10]
}

proof fn damaged_digits_match(written: [u8], digits: [Int?], number: Int) {
  require number >= 0, written.size > 0, are_digits_of(digits, written)
  claim ends_in(number, digits) == writing.restores(zero_padded(number, written.size), written)

  last = written.size - 1
  if last > 0 {
    last_digit_comes_off(number, written.size)
    damaged_digits_match(written[..last], digits[..last], number / 10)
  }
}

proof fn legible_digits_match(written: [u8], number: Int) {
  require number >= 0, written.size > 0, every byte in written { '0' <= byte <= '9' }
  claim (value_of_digits(written, 10) == number) == (zero_padded(number, written.size) == written)

  last = written.size - 1
  if last > 0 {
    last_digit_comes_off(number, written.size)
    legible_digits_match(written[..last], number / 10)
  }
}

proof fn figures_are_as_written(written: [u8], figures: Figures, number: Units) {
  require match figures {
    :legible(value) => written.parse_digits(10) == value
    :damaged(digits) => are_digits_of(digits, written) and any byte in written { byte != '?' }
    :unreadable => every byte in written { byte == '?' }
  }

  claim figures.admits(number) == writing.could_be(written, number)

  if figures is :legible(_) { legible_digits_match(written, number) }
  if figures is :damaged(digits) { damaged_digits_match(written, digits, number) }
}

// ## Places

spec fn is_place_of(place: Place, text: [u8], at: Int) -> Bool {
  place.weight == writing.weight(at, writing.place_count(text), writing.has_signs(text))
    and (place.figures is :legible(_)) == not writing.place(text, at).has('?')
    and (place.figures is :unreadable) == (every byte in writing.place(text, at) { byte == '?' })
    and every number: Units {
      place.figures.admits(number) == writing.could_be(writing.place(text, at), number)
    }
}

proof fn numbers_are_in_place(reading: Reading, at: Size, value: Units) {
  require at < reading.places.size
  claim number_at(reading.places, at, value)
    == writing.number_in(at, reading.places.size, reading.has_signs, value)
  claim 0 <= number_at(reading.places, at, value) <= value

  writing.remainder_splits(value, writing.base(at, reading.has_signs), reading.places[at].weight)
}

proof fn agrees_place_by_place(reading: Reading, text: [u8], value: Units) {
  require reading.places.size == writing.place_count(text),
    reading.has_signs == writing.has_signs(text)
  require every at, place in reading.places { is_place_of(place, text, at) }
  claim reading.admits(value) == writing.agrees(text, value)

  prove every at, place in reading.places {
    place.figures.admits(number_at(reading.places, at, value)) == writing.could_be(
      writing.place(text, at),
      writing.number_in(at, reading.places.size, reading.has_signs, value),
    )
  } by {
    numbers_are_in_place(reading, at, value)
  }
}

// The part of `value` that's written in the places above this one.
spec fn worth_above(reading: Reading, at: Int, value: Int) -> Int {
  if at == 0 { return 0 }
  value - value % writing.weight(at - 1, reading.places.size, reading.has_signs)
}

proof fn next_place_adds_its_worth(reading: Reading, at: Size, number: Int, value: Units) {
  require at < reading.places.size, reading.admits(value)
  require reading.places[at].figures is :legible(written) and written == number
  claim worth_above(reading, at + 1, value)
    == worth_above(reading, at, value) + reading.places[at].weight * number
  claim number >= 0 and worth_above(reading, at + 1, value) <= value

  writing.remainder_splits(value, writing.base(at, reading.has_signs), reading.places[at].weight)
}
