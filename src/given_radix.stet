// Reads the radix that an editor gives, which may have more places than the entries do.
import ./constants { Constant, hidden_places }
import ./numeral { Figures, Reading, Units, Weight }
import ./writing

// A radix as it's typed. It may have too many places for one Reading.
pub data Given { whole: Reading, fraction: List<Figures> }

pub fn parse(text: Str) -> Given {
  spec written = writing.fraction(text)
  claim if succeeds { result.whole.is_read_from(text.bytes.cut(';').0) }
  claim if succeeds {
    result.fraction.size == written.size and every at, figures in result.fraction {
      every number: Units {
        if figures is :legible(read_as) {
          (number == read_as) == writing.could_be(written[at].trim_chars(" "), number)
            and not written[at].trim_chars(" ").has('?')
        }
      }
    }
  }

  (whole, fraction) = text.cut(';')
  parts = if fraction is some(rest) { rest.split(',').list() } else { [] }
  Given {
    whole: numeral.parse(whole),
    fraction: parts.map(part => numeral.parse_figures(part.trim_chars(" "))),
  }
}

pub fn Given.is_legible(self) -> Bool {
  @whole.is_legible() and @fraction.all(figures => figures is :legible(_))
}

// What a legible number comes to, in units of its last place.
pub spec fn worth(whole: Int, fraction: [Figures]) -> Int {
  some(:legible(last)) = fraction.last() else return whole
  worth(whole, fraction[..fraction.size - 1]) * 60 + last
}

// All of it is legible, and it comes to this many of a constant's last place.
pub spec fn Given.is_worth(self, count: Int, fraction_places: Int) -> Bool {
  whole = @whole.value() else return false
  @is_legible()
    and count
      == worth(whole, @fraction) * 60.power(fraction_places + hidden_places - @fraction.size)
}

// Counts it in the same units as a constant. There's no count if any of it is lost or out of range.
pub fn Given.count(self, fraction_places: Size, modulus: Weight) -> Constant? {
  require @fraction.size <= fraction_places + hidden_places
  claim if result is some(count) { @is_worth(count, fraction_places) }

  var count: i128 = try @whole.value()
  if count >= modulus { return none }
  for figures in @fraction {
    :legible(number) = figures else return none
    if number >= 60 { return none }
    count = count * 60 + number
  }

  for _ in @fraction.size..fraction_places + hidden_places { count *= 60 }
  count
}
