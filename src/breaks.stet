// A quick bound on a copy's errors, for a range of constants that's too wide to try each of.
import ./constants { Constant, Range, Steps, per_unit }
import ./synopsis { Observation }
import ./windows { Window }

// Where a copy's running total may be at one row, with the hidden places that the entry leaves out.
pub data Point { steps: Steps, total: Window }

// Counts the places where an entry can't follow those since the last break. Each needs an error,
// though one slip accounts for the breaks on both sides of it.
pub fn count(observations: [Observation], range: Range, start: Point? = none) -> Int {
  var breaks = 0, previous = start
  for observation in observations {
    window = observation.window else continue
    point = Point { steps: observation.steps, total: window.in_parts(per_unit) }
    previous = if previous is some(earlier) { following(earlier, point, range) } else { point }
    if previous is none { breaks += 1 }
  }

  breaks
}

// Narrows the later point to what can be reached from the earlier.
fn following(earlier: Point, later: Point, range: Range) -> Point? {
  require earlier.steps <= later.steps

  // It never sees a break between entries that some constant in the range reproduces, whatever
  // they carry.
  claim every constant: Constant {
    every total: i128 {
      every next: i128 {
        if range.has(constant)
            and next == total + constant * (later.steps - earlier.steps)
            and earlier.total.has(total)
            and later.total.has(next) {
          result is some(point) and point.steps == later.steps and point.total.has(next)
        }
      }
    }
  }

  gap = later.steps - earlier.steps
  reached = earlier.total.plus(range.low * gap, range.high * gap)
  Point { steps: later.steps, total: try reached.meet(later.total) }
}
