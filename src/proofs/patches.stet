// Lemmas about the sums that a patch gives.
part of patches

proof fn edge_is_straight(edge: Edge, range: Range, constant: Constant, steps: Steps) {
  claim if range.has(constant) {
    if steps < edge.steps {
      edge.sum_at(range.high, steps)
        <= edge.sum_at(constant, steps)
        <= edge.sum_at(range.low, steps)
    } else {
      edge.sum_at(range.low, steps)
        <= edge.sum_at(constant, steps)
        <= edge.sum_at(range.high, steps)
    }
  }
}

// The sums move by less than a unit from one constant to the next.
proof fn edge_is_gentle(edge: Edge, constant: Constant, next: Constant, steps: Steps) {
  require constant - 1 <= next <= constant + 1
  claim -max_steps <= edge.sum_at(next, steps) - edge.sum_at(constant, steps) <= max_steps
}

proof fn radix_adds_up(edge: Edge, constant: Constant, steps: Steps) {
  claim edge.sum_at(constant, steps) == edge.sum_at(constant, 0) + constant * steps
}

proof fn meeting_is_near(ours: Patch, theirs: Patch, constant: Constant) {
  require theirs.range.has(constant), ours.range.low - 1 <= constant <= ours.range.high + 1
  require ours.floor.sum_at(constant, 0) <= theirs.ceiling.sum_at(constant, 0) + 1
  require theirs.floor.sum_at(constant, 0) <= ours.ceiling.sum_at(constant, 0) + 1
  claim ours.is_near(theirs)

  inside: Constant = max(ours.range.low, min(constant, ours.range.high))
  prove every steps: Steps { theirs.sums(steps).least <= ours.sums(steps).most + per_unit } by {
    edge_is_straight(theirs.floor, theirs.range, constant, steps)
    edge_is_straight(ours.ceiling, ours.range, inside, steps)
    edge_is_gentle(ours.ceiling, constant, inside, steps)  // They may meet just outside our range.
  }

  prove every steps: Steps { ours.sums(steps).least <= theirs.sums(steps).most + per_unit } by {
    edge_is_straight(theirs.ceiling, theirs.range, constant, steps)
    edge_is_straight(ours.floor, ours.range, inside, steps)
    edge_is_gentle(ours.floor, constant, inside, steps)
  }
}

pub proof fn constant_has_a_radix(patch: Patch, constant: Constant) {
  require patch.range.has(constant)
  claim patch.radices(constant).least <= patch.radices(constant).most
  claim patch.has(Pair { radix: patch.radices(constant).least, constant })
}

// The row's sums reach into the unit that begins at `start`.
pub spec fn Span.meets(self, start: Int) -> Bool { start <= @most and @least < start + per_unit }

pub proof fn no_unit_is_skipped(patch: Patch, steps: Steps, start: Int) {
  require patch.sums(steps).meets(start)
  claim any pair: Pair {
    patch.has(pair) and start <= pair.sum(steps) < start + per_unit
  }

  lowest = if steps < patch.floor.steps { patch.range.high } else { patch.range.low }
  highest = if steps < patch.ceiling.steps { patch.range.low } else { patch.range.high }
  unit_is_on_the_way(patch, steps, start, lowest, highest)
}

proof fn unit_is_on_the_way(patch: Patch, steps: Steps, start: Int, from: Constant, to: Constant) {
  require patch.range.has(from), patch.range.has(to)
  require patch.floor.sum_at(from, steps) < start + per_unit
  require start <= patch.ceiling.sum_at(to, steps)
  decreases max(from - to, to - from)
  claim any pair: Pair {
    patch.has(pair) and start <= pair.sum(steps) < start + per_unit
  }

  constant_has_a_radix(patch, from)
  radix_adds_up(patch.floor, from, steps)
  radix_adds_up(patch.ceiling, from, steps)
  if start <= patch.ceiling.sum_at(from, steps) {
    found = Pair { radix: max(patch.floor.sum_at(from, 0), start - from * steps), constant: from }
    prove patch.has(found) and start <= found.sum(steps) < start + per_unit
  } else {
    next: Constant = if from < to { from + 1 } else { from - 1 }
    edge_is_gentle(patch.floor, from, next, steps)
    unit_is_on_the_way(patch, steps, start, next, to)
  }
}
