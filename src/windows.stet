// Bounds a number that's only partly known, so that the search can use a damaged entry without
// trying each value that it admits.
import ./numeral { Reading, Units, Weight }

// The numbers from `least` to `least + spread`, and those that are whole periods away from them.
pub data Window { period: i128, least: i128, spread: i128 } where period > 0 and spread >= 0

pub const everything = Window { period: 1, least: 0, spread: 0 }

pub spec fn Window.has(self, number: Int) -> Bool { @offset(number) <= @spread }

spec fn Window.offset(self, number: Int) -> Int {
  above: Int = number - @least
  above.floor_mod(@period)
}

// Has every value on the circle that the reading admits. It goes by the places from the first
// legible one down, so 12;? gives 12;00 to 12;59, and ?;30 gives the half of every degree.
pub fn of(reading: Reading, circle: Weight) -> Window? {
  claim if reading.value() is some(value) and result is some(window) { window.has(value) }

  var period = circle
  for place in reading.places {
    if place.figures is :legible(_) and circle % period == 0 {
      least = try reading.filled_from(0)
      most = try reading.filled_from(place.weight - 1)
      return Window { period, least, spread: most - least }
    }

    period = place.weight
  }

  none
}

// The same window, counted in parts of a unit.
pub fn Window.in_parts(self, parts: i128) -> Window {
  require parts > 0
  claim every number: i128 {
    if @has(number.floor_div(parts)) { result.has(number) }
  } by {
    prove result.offset(number)
      == @offset(number.floor_div(parts)) * parts + number.floor_mod(parts)
  }

  Window { period: @period * parts, least: @least * parts, spread: (@spread + 1) * parts - 1 }
}

// Where the number may be once something from `least` to `most` is added.
pub fn Window.plus(self, least: i128, most: i128) -> Window {
  claim result.period == @period
  claim every number: i128 {
    every added: i128 {
      if @has(number) and least <= added <= most { result.has(number + added) }
    }
  }

  Window { period: @period, least: @least + least, spread: @spread + most - least }
}

// Has every number that's in both, and perhaps others.
pub inline fn Window.meet(self, other: Window) -> Window? {
  require max(@period, other.period) % min(@period, other.period) == 0
  claim every number: i128 {
    if @has(number) and other.has(number) { result is some(both) and both.has(number) }
  }

  (outer, inner) = if @period >= other.period { (self, other) } else { (other, self) }

  // They may overlap in several pieces, so the one that says more has to stand for those.
  if outer.spread + inner.spread >= inner.period {
    is_vague = outer.spread >= outer.period
      or (outer.period == inner.period and outer.spread >= inner.spread)
    return if is_vague { inner } else { outer }
  }

  end = (inner.least + inner.spread - outer.least).floor_mod(inner.period)
  start = max(end - inner.spread, 0)
  prove every number: i128 {
    if outer.has(number) and inner.has(number) { start <= outer.offset(number) <= end }
  } by {
    overlap_is_one_piece(outer, inner, number, inner.least + inner.spread - outer.least)
  }

  if start > outer.spread { return none }
  Window { ..outer, least: outer.least + start, spread: min(end, outer.spread) - start }
}

// `reach` is how far the inner window's end is above the outer one's start.
proof fn overlap_is_one_piece(outer: Window, inner: Window, number: Int, reach: Int) {
  require outer.period % inner.period == 0, outer.spread + inner.spread < inner.period
  require reach == inner.least + inner.spread - outer.least
  claim if outer.has(number) and inner.has(number) {
    reach.floor_mod(inner.period) == outer.offset(number) + inner.spread - inner.offset(number)
  }
}

// Finds which of many numbers are in a window, by keeping them in order round each period.
pub type Index { numbers: List<Units>, by_period: Map<i128, List<Units>> }

pub fn Index.new(take numbers: List<Units>) -> Index { Index { numbers, by_period: Map() } }

pub fn Index.for_each_in(edit self, window: Window, visit: fn(Units)) {
  period = window.period
  sorted = @by_period.get_or_insert_by(period, () => @numbers.sorted_by(each => each % period))
  least = window.least.floor_mod(period)
  first = sorted.partition_point(each => each % period < least)
  for more in 0..sorted.size {
    number = sorted[(first + more) % sorted.size]
    if (number - least).floor_mod(period) > window.spread { return }
    visit(number)
  }
}
