// What the report calls a range: a connected set of pairs, each a radix and a constant.
import ./constants { Constant, Range }
import ./patches { Pair, Patch }

pub type Region { pub readonly patches: List<Patch> }
  claim @patches.size > 0
  claim every later in 1..@patches.size {
    any earlier in 0..later { @patches[earlier].touches(@patches[later]) }
  }

pub spec fn Region.has(self, pair: Pair) -> Bool {
  any patch in @patches { patch.has(pair) }
}

pub fn Region.of(patch: Patch) -> Region { Region { patches: [patch] } }

// Takes in the constants just above these, if both regions are one patch between the same edges.
pub fn Region.absorb(edit self, next: Region) -> Bool {
  claim every pair: Pair {
    @has(pair) == ((old self).has(pair) or (result and next.has(pair)))
  }

  [lower] = @patches[..] else return false
  [upper] = next.patches[..] else return false
  if upper.range.low != lower.range.high + 1 or upper != (Patch { ..lower, range: upper.range }) {
    return false
  }

  @patches = [Patch { ..lower, range: Range { low: lower.range.low, high: upper.range.high } }]
  true
}

pub fn Region.constants(self) -> Range {
  // It has the constant of each pair, and no other.
  claim every pair: Pair {
    if @has(pair) { result.has(pair.constant) }
  }

  claim every constant: Constant {
    if result.has(constant) {
      any patch in @patches { patch.range.has(constant) }
    }
  }

  var range = @patches[0].range
  for at, patch in @patches {
    invariant every done in 0..max(at, 1) {
      range.low <= @patches[done].range.low and @patches[done].range.high <= range.high
    }

    invariant every constant: Constant {
      if range.has(constant) {
        any each in @patches { each.range.has(constant) }
      }
    }

    range = Range { low: min(range.low, patch.range.low), high: max(range.high, patch.range.high) }
  }

  range
}
