// Sets of pairs, each a radix and a constant. What one row says of a pair is that its sum,
// `radix + constant * steps`, lies between two limits. So the pairs that give a table are bounded
// by straight edges, and can be cut into patches that have just one edge below and one above.
part proofs/patches

import ./constants { Constant, Radix, Range, Steps, max_steps, per_unit }
import ./numeral { Weight, max_units }

// The radix isn't brought round the circle, so that a patch can pass zero in one piece.
pub data Pair { radix: i128, constant: Constant }

pub spec fn Pair.sum(self, steps: Int) -> Int { @radix + @constant * steps }

pub fn Pair.radix_on(self, circle: Weight) -> Radix { @radix.floor_mod(circle * per_unit) }

// There's room for a few circles more than the furthest row can add.
const max_sum = max_units * per_unit * (max_steps + 1000)
pub type Sum = i128 where -max_sum <= it <= max_sum

// The pairs that have this sum at one row.
pub data Edge { steps: Steps, sum: Sum }

// What the edge's pair with this constant has at any row.
pub fn Edge.sum_at(self, constant: Constant, steps: Steps) -> i128 {
  @sum + constant * (steps - @steps)
}

pub fn Edge.plus(self, more: i128) -> Edge { Edge { steps: @steps, sum: @sum + more } }

// The part of the range in which this edge's radix is at most the other's.
fn Edge.not_above(self, other: Edge, range: Range) -> Range? {
  claim every constant: Constant {
    (result is some(part) and part.has(constant))
      == (range.has(constant) and @sum_at(constant, 0) <= other.sum_at(constant, 0))
  }

  room = other.sum - @sum
  gap = other.steps - @steps
  low = if gap < 0 { max(range.low, -room.floor_div(-gap)) } else { range.low }
  high = if gap > 0 { min(range.high, room.floor_div(gap)) } else { range.high }
  if low > high or (gap == 0 and room < 0) { none } else { Range { low, high } }
}

// Includes both of its ends.
pub data Span { least: i128, most: i128 }

pub fn Span.joined(self, other: Span) -> Span {
  Span { least: min(@least, other.least), most: max(@most, other.most) }
}

// Has each sum of a number from this span and one from the other.
pub fn Span.plus(self, other: Span) -> Span {
  Span { least: @least + other.least, most: @most + other.most }
}

// For each constant in the range, it has the radices from the floor's up to the ceiling's.
pub data Patch { range: Range, floor: Edge, ceiling: Edge }
  where floor.sum_at(range.low, 0) <= ceiling.sum_at(range.low, 0)
    and floor.sum_at(range.high, 0) <= ceiling.sum_at(range.high, 0)

pub spec fn Patch.has(self, pair: Pair) -> Bool {
  @range.has(pair.constant)
    and @floor.sum <= pair.sum(@floor.steps)
    and pair.sum(@ceiling.steps) <= @ceiling.sum
}

pub fn Patch.with_radix(radix: Sum, range: Range) -> Patch {
  edge = Edge { steps: 0, sum: radix }
  Patch { range, floor: edge, ceiling: edge }
}

pub fn Patch.corner(self) -> Pair {
  claim @has(result)

  Pair { radix: @floor.sum_at(@range.low, 0), constant: @range.low }
}

// The radices that go with a constant.
pub fn Patch.radices(self, constant: Constant) -> Span {
  Span { least: @floor.sum_at(constant, 0), most: @ceiling.sum_at(constant, 0) }
}

pub fn Patch.sums(self, steps: Steps) -> Span {
  claim every pair: Pair {
    if @has(pair) { result.least <= pair.sum(steps) <= result.most }
  } by {
    edge_is_straight(@floor, @range, pair.constant, steps)
    edge_is_straight(@ceiling, @range, pair.constant, steps)
  }

  Span {
    least: @floor.sum_at(if steps < @floor.steps { @range.high } else { @range.low }, steps),
    most: @ceiling.sum_at(if steps < @ceiling.steps { @range.low } else { @range.high }, steps),
  }
}

// Adds the same to every radix.
pub fn Patch.plus(self, more: i128) -> Patch {
  Patch { range: @range, floor: @floor.plus(more), ceiling: @ceiling.plus(more) }
}

// They leave no constant between them, and no unit at any row.
pub spec fn Patch.is_near(self, other: Patch) -> Bool {
  other.range.low <= @range.high + 1 and @range.low <= other.range.high + 1 and every steps: Steps {
    other.sums(steps).least <= @sums(steps).most + per_unit
      and @sums(steps).least <= other.sums(steps).most + per_unit
  }
}

// Whether the other has a pair that's next to one of these, or to where these edges lead at the
// next constant. A thin patch may slope too steeply for the first of those alone.
pub fn Patch.touches(self, other: Patch) -> Bool {
  claim if result { @is_near(other) }

  low = max(@range.low - 1, other.range.low)
  high = min(@range.high + 1, other.range.high)
  if low > high { return false }

  open = @floor.not_above(@ceiling, Range { low, high }) else return false
  reaching = @floor.not_above(other.ceiling.plus(1), open) else return false
  both = other.floor.not_above(@ceiling.plus(1), reaching) else return false
  proof meeting_is_near(self, other, both.low)
  true
}

// Its pairs that are on the edge or above it.
pub fn Patch.from(self, edge: Edge) -> List<Patch> {
  claim every pair: Pair {
    (any part in result { part.has(pair) }) == (@has(pair) and pair.sum(edge.steps) >= edge.sum)
  }

  var parts = List<Patch>()
  if edge.not_above(@floor, @range) is some(range) { parts.push(Patch { ..self, range }) }
  if @floor.plus(1).not_above(edge, @range) is some(cut)
      and edge.not_above(@ceiling, cut) is some(range) {
    parts.push(Patch { range, floor: edge, ceiling: @ceiling })
  }

  parts
}

// Its pairs that are on the edge or below it.
pub fn Patch.up_to(self, edge: Edge) -> List<Patch> {
  claim every pair: Pair {
    (any part in result { part.has(pair) }) == (@has(pair) and pair.sum(edge.steps) <= edge.sum)
  }

  var parts = List<Patch>()
  if @ceiling.not_above(edge, @range) is some(range) { parts.push(Patch { ..self, range }) }
  if edge.plus(1).not_above(@ceiling, @range) is some(cut)
      and @floor.not_above(edge, cut) is some(range) {
    parts.push(Patch { range, floor: @floor, ceiling: edge })
  }

  parts
}

// From the least to the most that any of the patches has at a row.
pub fn sums(all: [Patch], steps: Steps) -> Span {
  require all.size > 0
  claim every patch in all {
    result.least <= patch.sums(steps).least and patch.sums(steps).most <= result.most
  }

  claim any patch in all { patch.sums(steps).least == result.least }
  claim any patch in all { patch.sums(steps).most == result.most }

  var span = all[0].sums(steps)
  for at in 1..all.size { span = span.joined(all[at].sums(steps)) }

  span
}
