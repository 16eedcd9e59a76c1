// A copy may open with entries that are too damaged to count as legible, or have no others. If
// those agree on a radix that the legible entries don't, it may be the legible ones that carry a
// mistake.
import ./method { Method }
import ./numeral { Units, Weight }
import ./patches { Pair }
import ./synopsis { Observation }
import ./windows { Window }

// The copy's badly damaged entries, as far down as they're at least half of those that can be
// right. A radix that only fits ones further down would make slips of too many above them.
pub fn damaged(observations: [Observation], circle: Weight) -> List<Observation> {
  var found = List<Observation>(), legible = 0, end = 0
  for each in observations {
    reading = each.entry.reading
    if each.counts_as_legible(circle) {
      legible += 1
    } else if not reading.is_lost() and reading.filled_from(0) is some(least) and least < circle {
      found.push(each)
      if found.size >= legible { end = found.size }
    }
  }

  found.truncate(end)
  found
}

// The entries that a lift doesn't make right.
pub fn misfits(
  entries: [Observation],
  lift: Units,
  method: Method,
  pair: Pair,
) -> List<Observation> {
  entries.filter(each => not each.entry.reading.admits(method.value(pair, each.steps, lift)))
}

// Has each lift that makes two of the entries right. To put just one right saves less than a
// carried mistake costs.
pub fn lifts_for_two(entries: [Observation], method: Method, pair: Pair) -> List<Units> {
  possible = entries.map(each => {
    computed = method.value(pair, each.steps)
    window: Window = each.window else windows.everything
    window.plus(-computed, -computed)
  })

  var counts = Map<Units, Int>()
  for at, each in entries {
    // An entry may admit very many values, so they're only listed if another may agree.
    if possible.count(other => possible[at].meet(other) is not none) < 2 { continue }
    computed = method.value(pair, each.steps)
    for value in each.entry.reading.values_below(method.circle) {
      counts.increment(method.distance(computed, value))
    }
  }

  counts.filter_map((lift, count) => if count >= 2 { lift } else { none })
}
