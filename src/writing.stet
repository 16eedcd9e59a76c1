// What the text of a number says, in the terms of README.md. Only claims use this, and it calls
// none of the code that it judges.

// Whether `number` could be what a place says, once each ? is replaced by a digit. A place that's
// all question marks could be anything.
pub spec fn could_be(written: [u8], number: Int) -> Bool {
  (every byte in written { byte == '?' }) or restores(zero_padded(number, written.size), written)
}

pub spec fn restores(digits: [u8], written: [u8]) -> Bool {
  digits.size == written.size
    and every at in 0..written.size { written[at] == '?' or written[at] == digits[at] }
}
