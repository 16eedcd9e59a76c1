// Lemmas about the sums that a region gives.
part of region

// As the pairs go through a region, a row's sum passes through every unit between its extremes.
pub proof fn no_unit_is_skipped(pairs: Region, steps: Steps, start: Int) {
  require any patch in pairs.patches { patch.sums(steps).least < start + per_unit }
  require any patch in pairs.patches { start <= patch.sums(steps).most }
  claim any pair: Pair {
    pairs.has(pair) and start <= pair.sum(steps) < start + per_unit
  }

  if pairs.patches.first_where(each => each.sums(steps).meets(start)) is some(patch) {
    patches.no_unit_is_skipped(patch, steps, start)
  } else {
    prove every each in pairs.patches { each.sums(steps).least <= each.sums(steps).most } by {
      prove each.has(each.corner())
    }

    stay_on_one_side(pairs, steps, start, pairs.patches.size)
  }
}

proof fn stay_on_one_side(pairs: Region, steps: Steps, start: Int, end: Int) {
  require 1 <= end <= pairs.patches.size
  require every patch in pairs.patches {
    patch.sums(steps).least <= patch.sums(steps).most and not patch.sums(steps).meets(start)
  }

  decreases end
  claim every at in 0..end {
    (pairs.patches[at].sums(steps).most < start) == (pairs.patches[0].sums(steps).most < start)
  }

  if end > 1 { stay_on_one_side(pairs, steps, start, end - 1) }
}
