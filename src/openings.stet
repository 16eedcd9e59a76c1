// A copy may open with entries that are too damaged to count as legible, or have no others. If
// those agree on a radix that the legible entries don't, it may be the legible ones that carry a
// mistake.
import ./carries { carry_cost, slip_cost }
import ./lifts { Costs }
import ./method { Method }
import ./numeral { Reading, Units, Weight }
import ./patches { Pair, Patch, Span }
import ./synopsis { Observation }
import ./windows { Window }

// The copy's badly damaged entries, as far down as they're at least half of those that can be
// right. A radix that only fits ones further down would make slips of too many above them.
pub fn damaged(observations: [Observation], circle: Weight) -> List<Observation> {
  var found = List<Observation>(), legible = 0, end = 0
  for each in observations {
    reading = each.entry.reading
    if each.counts_as_legible {
      legible += 1
    } else if not reading.is_lost() and reading.filled_from(0) is some(least) and least < circle {
      found.push(each)
      if found.size >= legible { end = found.size }
    }
  }

  found.truncate(end)
  found
}

// Finds the lifts of one pair that only the damaged entries call for.
pub type Tear {
  misfits: List<Observation>,  // Such a lift has to make two of these right.
  tried: Set<Units>,           // The lifts that the legible entries call for.
  method: Method,
  pair: Pair,
}

// A lift can only do as well as the best of the legible entries' by fitting what that one doesn't.
pub fn Tear.new(entries: [Observation], legible: Costs, method: Method, pair: Pair) -> Tear {
  least = legible.least()
  fewest = legible.by_lift
      .filter_map((lift, cost) => if cost == least {
        misfits(entries, lift, method, pair)
      } else {
        none
      })
      .min_by(each => each.size)
    else panic("some entry counts as legible")

  Tear {
    misfits: that_may_agree(fewest, method, pair),
    tried: Set.of(legible.by_lift.keys()),
    method,
    pair,
  }
}

pub fn Tear.was_tried(self, lift: Units) -> Bool { @tried.has(lift) }

// The span from its first lift that's worth a try.
pub fn Tear.from_first(self, span: Span) -> Span? {
  from_first_for_two(@misfits, span, @method, @pair)
}

// What's left to try of a span, after its first lift.
pub type Rest = nothing | few(Span) | halves(lower: Span, upper: Span)

// It's quicker to weigh about this many lifts than to bound their cost.
const few_lifts = 16

// The rest are halved, unless they're few at the rate that they come.
pub fn Tear.after_first(self, span: Span) -> Rest {
  rest = @from_first(Span { ..span, least: span.least + 1 }) else return :nothing
  Span { least, most } = rest
  if most - least < few_lifts * (least - span.least) { return :few(rest) }

  middle = least + (most - least) / 2
  :halves(Span { least, most: middle }, Span { least: middle + 1, most })
}

// The entries that a lift doesn't make right.
fn misfits(entries: [Observation], lift: Units, method: Method, pair: Pair) -> List<Observation> {
  entries.filter(each => not each.entry.reading.admits(method.value(pair, each.steps, lift)))
}

// Leaves out the entries that no lift makes right along with another. Their windows show that at
// once, where trying lifts could take very long.
fn that_may_agree(entries: [Observation], method: Method, pair: Pair) -> List<Observation> {
  possible = entries.map(each => lifts_in_window(each, method, pair))
  entries.filter(each => {
    ours = lifts_in_window(each, method, pair)
    possible.count(other => ours.meet(other) is not none) >= 2
  })
}

fn lifts_in_window(observation: Observation, method: Method, pair: Pair) -> Window {
  computed = method.value(pair, observation.steps)
  window: Window = observation.window else windows.everything
  window.plus(-computed, -computed)
}

// The span from its first lift that makes two of the entries right. To put just one right saves
// less than a carried mistake costs.
fn from_first_for_two(entries: [Observation], lifts: Span, method: Method, pair: Pair) -> Span? {
  var least = lifts.least
  while least <= lifts.most {
    distances = entries.filter_map(each => {
      distance_to_fit(each, method.value(pair, each.steps, least), method)
    })

    second = try distances.sorted().get(1)
    if second == 0 { return Span { ..lifts, least } }
    least += second
  }

  none
}

// How far a value has to go up, and perhaps round the circle, before the entry admits it.
fn distance_to_fit(observation: Observation, value: Units, method: Method) -> Units? {
  if observation.value is some(written) { return method.distance(value, written) }
  for least in [value, 0] {
    if observation.entry.reading.first_from(least) is some(first) and first < method.circle {
      return method.distance(value, first)
    }
  }

  none
}

// No lift in the span explains the copy for less, with any of the pairs. A run of entries that
// carry one amount is a span of lifts here too, and an entry counts as fitting if it does under any
// of them.
pub fn cost_at_least(
  observations: [Observation],
  lifts: Span,
  method: Method,
  pairs: [Patch],
) -> Int {
  readable = observations.filter(each => not each.entry.reading.is_lost())
  totals = readable.map(each => method.totals(pairs, each.steps))
  var runs = Set.of([lifts])
  for at, each in readable { runs.extend(lifts_offered(each, totals[at], lifts, method)) }

  var costs = runs.map(run => if run == lifts { 0 } else { carry_cost }), least = 0
  spans = runs.keys()
  for at, each in readable {
    after_mistake = least + carry_cost
    for which, run in spans {
      slip = if may_fit(each, totals[at].plus(run), method) { 0 } else { slip_cost }
      costs[which] = min(costs[which], after_mistake) + slip
    }

    least = costs.min() else panic("there's a run for carrying nothing")
  }

  least
}

// The window settles most entries quickly. If it repeats, a closer look would seldom prune a span.
fn may_fit(observation: Observation, totals: Span, method: Method) -> Bool {
  spread = totals.most - totals.least
  if observation.window is some(window) {
    if (totals.most - window.least).floor_mod(window.period) > window.spread + spread {
      return false
    }

    is_exact =
      window.least < method.circle and window.spread < torn_weight(observation.entry.reading)
    if is_exact or window.period < method.circle { return true }
  }

  lowest = totals.least.floor_mod(method.circle)
  distance_to_fit(observation, lowest, method) is some(distance) and distance <= spread
}

// Has what each of the lifts comes to, once the amount that the entry offers under it is added.
fn lifts_offered(
  observation: Observation,
  totals: Span,
  lifts: Span,
  method: Method,
) -> List<Span> {
  reading = observation.entry.reading
  sums = totals.plus(lifts)
  low = sums.least.floor_mod(method.circle)
  high = low + sums.most - sums.least

  // The amount stays the same while only the places that are torn off change.
  if high - low < torn_weight(reading) {
    return [low, high % method.circle].filter_map(computed => {
      amount = try carries.amount_offered(observation, computed, method)
      lifts.plus(Span { least: amount, most: amount })
    })
  }

  values = filled_between(observation, low, high, method.circle) else return []
  [Span { least: values.least - totals.most, most: values.most - totals.least }]
}

// The weight of the last place that's left, or of the whole part's last if no fraction is.
fn torn_weight(reading: Reading) -> Weight {
  for place in reverse reading.fraction() {
    if place.figures is not :unreadable { return place.weight }
  }

  reading.places[reading.places.size - reading.fraction_places - 1].weight
}

// Has every value on the circle that the entry comes to, filled in from one between `low` and
// `high`.
fn filled_between(observation: Observation, low: Units, high: i128, circle: Weight) -> Span? {
  reading = observation.entry.reading
  if high < circle
      and reading.places.last_where(place => low / place.weight == high / place.weight)
        is some(alike) {
    start = low - low % alike.weight
    least = try reading.filled_from(start)
    return Span { least, most: try reading.filled_from(start + alike.weight - 1) }
  }

  if observation.window is some(window) and window.period == circle {
    return Span { least: window.least, most: window.least + window.spread }
  }

  Span { least: 0, most: circle - 1 }
}
