// The constant for one day, which is what the lists of known parameters give.
import ./constants { Range, hidden_places, per_unit, written_as }
import ./numeral { Weight }
import ./patches { Span }

const listed_places = 6  // The lists give this many places after the semicolon.

pub type Days = Int where 1 <= it <= 100_000
pub type Turns = Int where 0 <= it <= 100_000

// How many days there are in the table's step, and how many full circles its constant drops.
pub data Period { days: Days, turns: Turns }

// The constant for the table's step that a daily one adds up to. Both are counted alike, but a
// daily constant may be more than a circle.
pub spec fn Period.over_step(self, daily: Int, circle: Int) -> Int {
  daily * @days - @turns * circle * per_unit
}

// Whether it needs no more than `count` places, in a table that has `places`.
pub spec fn is_writable(daily: Int, count: Int, places: Int) -> Bool {
  daily % 60.power(places + hidden_places - count) == 0
}

// Whether the daily constant adds up to one in the range, and can be written in `count` places.
spec fn Period.lists(self, daily: Int, count: Int, range: Range, circle: Int, places: Int) -> Bool {
  is_writable(daily, count, places) and range.low <= @over_step(daily, circle) <= range.high
}

// Whether that many places give fewer than two numbers.
spec fn Period.is_too_narrow(self, count: Int, range: Range, circle: Int, places: Int) -> Bool {
  every low: Int {
    every high: Int {
      if @lists(low, count, range, circle, places) and @lists(high, count, range, circle, places) {
        low == high
      }
    }
  }
}

// Whether they're the lowest and the highest that can be written in `count` places.
spec fn Period.are_ends(
  self,
  low: Int,
  high: Int,
  count: Int,
  range: Range,
  circle: Int,
  places: Int,
) -> Bool {
  low < high
    and @lists(low, count, range, circle, places)
    and @lists(high, count, range, circle, places)
    and every daily: Int {
      if @lists(daily, count, range, circle, places) { low <= daily <= high }
    }
}

// Returns none if `count` places give fewer than two numbers.
fn Period.ends_in(self, count: Size, range: Range, circle: Weight, places: Size) -> Span? {
  require places <= count <= places + hidden_places
  claim if result is some(ends) {
    0 <= ends.least and @are_ends(ends.least, ends.most, count, range, circle, places)
  } else {
    @is_too_narrow(count, range, circle, places)
  }

  last_place: i128 = 60.pow(places + hidden_places - count)
  dropped = circle * per_unit * @turns
  first = (range.low + dropped - 1).floor_div(last_place * @days) + 1
  last = (range.high + dropped).floor_div(last_place * @days)
  prove every daily: Int {
    @lists(daily, count, range, circle, places)
      == (daily % last_place == 0 and first <= daily / last_place <= last)
  }

  if first < last { Span { least: first * last_place, most: last * last_place } } else { none }
}

// Writes the lowest and the highest of the range's daily constants. Returns none if they're too
// close together to write.
pub fn Period.spell(self, range: Range, circle: Weight, places: Size) -> (Text, Text)? {
  spec fewest = max(listed_places, places)

  // They have six places or the table's own, or else the fewest more that give two numbers.
  claim if result is some((low, high)) {
    any count in fewest..places + hidden_places + 1 {
      @are_ends(written_as(low, places), written_as(high, places), count, range, circle, places)
        and every fewer in fewest..count { @is_too_narrow(fewer, range, circle, places) }
    }
  } else {
    @is_too_narrow(places + hidden_places, range, circle, places)
  }

  // No six-place number of the range's is outside them.
  claim every daily: Int {
    if result is some((low, high))
        and is_writable(daily, 6, places)
        and range.low <= @over_step(daily, circle) <= range.high {
      written_as(low, places) <= daily <= written_as(high, places)
    }
  }

  for count in max(listed_places, places)..places + hidden_places + 1 {
    invariant every fewer in fewest..count { @is_too_narrow(fewer, range, circle, places) }

    if @ends_in(count, range, circle, places) is some(ends) {
      prove every daily: Int {
        if is_writable(daily, 6, places) { is_writable(daily, count, places) }
      } by {
        more_places_write_it(daily, 6, count, places)
      }

      return (constants.spell(ends.least, places), constants.spell(ends.most, places))
    }
  }

  none
}

proof fn more_places_write_it(daily: Int, count: Int, more: Int, places: Int) {
  require count <= more <= places + hidden_places
  decreases more - count
  claim if is_writable(daily, count, places) { is_writable(daily, more, places) }

  if count < more { more_places_write_it(daily, count + 1, more, places) }
}
