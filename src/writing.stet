// What the text of a number says, in the terms of README.md. Only claims use this, and it calls
// none of the code that it judges.

// Whether `number` could be what a place says, once each ? is replaced by a digit. A place that's
// all question marks could be anything.
pub spec fn could_be(written: [u8], number: Int) -> Bool {
  (every byte in written { byte == '?' }) or restores(zero_padded(number, written.size), written)
}

pub spec fn restores(digits: [u8], written: [u8]) -> Bool {
  digits.size == written.size
    and every at in 0..written.size { written[at] == '?' or written[at] == digits[at] }
}

// ## Places

pub spec fn has_signs(text: [u8]) -> Bool { text.cut(';').0.has('s') }

pub spec fn whole_part(text: [u8]) -> List<List<u8>> {
  text.cut(';').0.parts(if has_signs(text) { 's' } else { ',' })
}

pub spec fn fraction(text: [u8]) -> List<List<u8>> {
  if text.cut(';').1 is some(rest) { rest.parts(',') } else { [] }
}

pub spec fn place_count(text: [u8]) -> Int { whole_part(text).size + fraction(text).size }

// What's written in a place, counting from the highest.
pub spec fn place(text: [u8], at: Int) -> [u8] {
  ((whole_part(text) + fraction(text)).get(at) else []).trim_chars(" ")
}

// How many of this place make one of the place above it.
pub spec fn base(at: Int, in_signs: Bool) -> Int {
  if in_signs and at == 1 { 30 } else { 60 }
}

// What a 1 is worth in one of `count` places, in units of the last.
pub spec fn weight(at: Int, count: Int, in_signs: Bool) -> Int {
  decreases count - at
  claim result >= 1

  if at >= count - 1 { 1 } else { base(at + 1, in_signs) * weight(at + 1, count, in_signs) }
}

// What goes in one of `count` places when `value` is written out.
pub spec fn number_in(at: Int, count: Int, in_signs: Bool, value: Int) -> Int {
  above = value / weight(at, count, in_signs)
  if at == 0 { above } else { above % base(at, in_signs) }
}

// Whether `value`, written out in the text's notation, has every digit that's legible in it.
pub spec fn agrees(text: [u8], value: Int) -> Bool {
  every at in 0..place_count(text) {
    could_be(place(text, at), number_in(at, place_count(text), has_signs(text), value))
  }
}

pub spec fn is_legible(text: [u8]) -> Bool {
  every at in 0..place_count(text) { not place(text, at).has('?') }
}

pub spec fn is_lost(text: [u8]) -> Bool {
  every at in 0..place_count(text) {
    every byte in place(text, at) { byte == '?' }
  }
}

pub spec fn is_digits(written: [u8]) -> Bool {
  written.size > 0 and every byte in written { '0' <= byte <= '9' }
}

pub spec fn is_decimal(written: [u8], number: Int) -> Bool {
  is_digits(written) and value_of_digits(written, 10) == number
}

// Whether the text is `value` written out in full, with this many places after the semicolon.
pub spec fn spells(text: [u8], value: Int, fraction_places: Int) -> Bool {
  fraction(text).size == fraction_places and every at in 0..place_count(text) {
    is_decimal(place(text, at), number_in(at, place_count(text), has_signs(text), value))
  }
}

// What a text with no lost digits is worth, in units of its last place.
pub spec fn worth(text: [u8]) -> Int {
  range_list(0, place_count(text)).sum(at => {
    value_of_digits(place(text, at), 10) * weight(at, place_count(text), has_signs(text))
  })
}

// Anyone who adds up the places of a number that was spelled gets that number back.
pub proof fn spelling_reads_back(text: [u8], value: Int, fraction_places: Int) {
  require value >= 0, spells(text, value, fraction_places)
  claim worth(text) == value

  places_add_up(place_count(text), has_signs(text), value)
}

// A value is split into places without gain or loss.
pub proof fn places_add_up(count: Int, in_signs: Bool, value: Int) {
  require count > 0, value >= 0
  claim range_list(0, count)
      .sum(at => number_in(at, count, in_signs, value) * weight(at, count, in_signs))
    == value

  first_places_add_up(count, count, in_signs, value)
}

proof fn first_places_add_up(end: Int, count: Int, in_signs: Bool, value: Int) {
  require 0 < end <= count, value >= 0
  decreases end
  claim range_list(0, end)
      .sum(at => number_in(at, count, in_signs, value) * weight(at, count, in_signs))
    == value - value % weight(end - 1, count, in_signs)

  if end > 1 {
    first_places_add_up(end - 1, count, in_signs, value)
    remainder_splits(value, base(end - 1, in_signs), weight(end - 1, count, in_signs))
  }
}

pub proof fn remainder_splits(value: Int, times: Int, unit: Int) {
  require value >= 0, times > 0, unit > 0
  claim value % (times * unit) == value / unit % times * unit + value % unit
  claim value % (times * unit) / unit == value / unit % times
}

// Leaving off the places after the first `kept` divides the others' weights alike.
pub proof fn weights_multiply(at: Int, kept: Int, count: Int, in_signs: Bool) {
  require 0 <= at < kept <= count
  decreases kept - at
  claim weight(at, count, in_signs)
    == weight(at, kept, in_signs) * weight(kept - 1, count, in_signs)

  if at < kept - 1 { weights_multiply(at + 1, kept, count, in_signs) }
}

pub proof fn weight_is_a_power(at: Int, count: Int, in_signs: Bool) {
  require 0 <= at < count, at > 0 or not in_signs
  decreases count - at
  claim weight(at, count, in_signs) == 60.power(count - 1 - at)

  if at < count - 1 { weight_is_a_power(at + 1, count, in_signs) }
}
