// What the report calls a range: a connected set of pairs, each a radix and a constant.
part proofs/region

import ./constants { Constant, Radix, Range, Steps, per_unit }
import ./numeral { Weight }
import ./patches { Pair, Patch, Span }

pub type Region { pub readonly patches: List<Patch> }
  claim @patches.size > 0
  claim every later in 1..@patches.size {
    any earlier in 0..later { @patches[earlier].is_near(@patches[later]) }
  }

pub spec fn Region.has(self, pair: Pair) -> Bool {
  any patch in @patches { patch.has(pair) }
}

pub spec fn Region.has_constant(self, constant: Constant) -> Bool {
  any pair: Pair { @has(pair) and pair.constant == constant }
}

// Every pair has this radix.
pub spec fn Region.has_only(self, radix: Radix) -> Bool {
  every patch in @patches { patch == Patch.with_radix(radix, patch.range) }
}

pub fn Region.of(patch: Patch) -> Region { Region { patches: [patch] } }

fn Region.add(edit self, patch: Patch, beside: Size) {
  require beside < @patches.size and @patches[beside].touches(patch)

  @patches.push(patch)
}

// Sorts the patches into connected sets. Two that meet across zero are moved a circle closer.
pub fn connect(all: [Patch], circle: Weight) -> List<Region> {
  sorted = all.sorted_by(each => each.range.low)
  widest = sorted.map(each => each.range.high - each.range.low).max() else return []
  var is_taken = List.filled(sorted.size, false), regions = List<Region>()
  for first, seed in sorted {
    if is_taken[first] { continue }
    is_taken[first] = true
    var grown = Region.of(seed), done = 0
    while done < grown.patches.size {
      patch = grown.patches[done]
      from = sorted.partition_point(each => each.range.low < patch.range.low - widest - 1)
      to = sorted.partition_point(each => each.range.low <= patch.range.high + 1)
      for at in from..to {
        if is_taken[at] { continue }
        grown.add(moved_beside(patch, sorted[at], circle) else continue, done)
        is_taken[at] = true
      }

      done += 1
    }

    regions.push(grown)
  }

  regions
}

// Moves the other patch by whole circles to where it touches the first, if there's such a place.
fn moved_beside(patch: Patch, other: Patch, circle: Weight) -> Patch? {
  if other.range.high < patch.range.low - 1 { return none }
  constant = max(patch.range.low, other.range.low)
  turn = circle * per_unit
  room = patch.radices(constant).most + 1 - other.radices(constant).least
  for turns in [room.floor_div(turn), room.floor_div(turn) + 1] {
    moved = other.plus(turns * turn)
    if patch.touches(moved) { return moved }
  }

  none
}

// Takes in the constants just above these, if both regions are one patch between the same edges.
pub fn Region.absorb(edit self, next: Region) -> Bool {
  claim every pair: Pair {
    @has(pair) == ((old self).has(pair) or (result and next.has(pair)))
  }

  claim every radix: Radix {
    if (old self).has_only(radix) { @has_only(radix) }
  }

  [lower] = @patches[..] else return false
  [upper] = next.patches[..] else return false
  if upper.range.low != lower.range.high + 1 or upper != (Patch { ..lower, range: upper.range }) {
    return false
  }

  @patches = [Patch { ..lower, range: Range { low: lower.range.low, high: upper.range.high } }]
  true
}

pub fn Region.constants(self) -> Range {
  // It has the constant of each pair, and no other.
  claim every pair: Pair {
    if @has(pair) { result.has(pair.constant) }
  }

  claim every constant: Constant {
    if result.has(constant) { @has_constant(constant) }
  } by {
    if @patches.first_where(each => each.range.has(constant)) is some(patch) {
      patches.constant_has_a_radix(patch, constant)
    }
  }

  var range = @patches[0].range
  for at, patch in @patches {
    invariant every done in 0..max(at, 1) {
      range.low <= @patches[done].range.low and @patches[done].range.high <= range.high
    }

    invariant every constant: Constant {
      if range.has(constant) {
        any each in @patches { each.range.has(constant) }
      }
    }

    range = range.joined(patch.range)
  }

  range
}

// How far it is between the corners where the edges really meet, rounded down. Those may be between
// two constants that can be counted, so equal ranges needn't have equally many.
pub fn Region.width(self) -> i128 {
  first = @patches.min_by(each => each.range.low) else panic("a region has a patch")
  last = @patches.max_by(each => each.range.high) else panic("a region has a patch")
  below = if first.range.low == 0 {
    Fraction { parts: 0, out_of: 1 }
  } else {
    overhang(first.radices(first.range.low), first.floor.steps - first.ceiling.steps)
  }

  above = overhang(last.radices(last.range.high), last.ceiling.steps - last.floor.steps)
  last.range.high
    - first.range.low
    + (below.parts * above.out_of + above.parts * below.out_of) / (below.out_of * above.out_of)
}

data Fraction { parts: i128, out_of: i128 }

// How far toward the next constant these radices last, if there are `closing` fewer by then.
fn overhang(radices: Span, closing: Int) -> Fraction {
  count = radices.most - radices.least + 1
  Fraction { parts: count, out_of: max(count, closing) }
}
