// The stages by which the search for a radix splits a set of pairs, and bounds each part's cost. It
// narrows the constant, then the radix's fraction of a unit, and only then picks its whole units
// (the lift), since those are far too many to try and only change how each copy starts.
//
// It only tries truncation. Rounding gives the same table with a radix half a unit lower.
import ./breaks
import ./carries { slip_cost }
import ./constants { Range, Rule, Steps, per_unit }
import ./lifts { Costs }
import ./method { Method }
import ./numeral { Units }
import ./openings { Tear }
import ./outcomes { max_cost }
import ./patches { Edge, Patch, Span }
import ./synopsis { Observation, Synopsis }

// Until a candidate is `lifted`, its pairs stand for themselves under every lift.
pub type Stage =
  | wide  // One patch, with too many constants to list the values that it gives.
  | narrow  // The constants are close together.
  | torn  // Only for the lifts that make no legible entry right.
  | spanned(Span, Frozen<Tear>)  // Only for those of them that are in a span.
  | lifted  // The lift is chosen, but the cost doesn't count the damaged entries yet.
  | weighed  // The cost counts every entry.

// None of the pairs costs less than `cost`.
pub data Candidate { stage: Stage, pairs: List<Patch>, cost: Int }

pub type Splitter {
  pub readonly copies: read Synopsis,
  pub readonly method: Method,
  legible: List<List<Observation>>,  // Each copy's entries that count as legible.
  openings: List<Observation>,       // The damaged entries that may call for another radix.
  readable_rows: List<Steps>,
  whole_rows: List<Steps>,  // Those that have a wholly legible entry.
}

pub fn Splitter.new(copies: Synopsis) -> Splitter {
  Splitter {
    copies,
    method: Method { rule: :truncation, circle: copies.circle },
    legible: copies.columns.map(column => {
      column.observations.filter(each => each.counts_as_legible)
    }),
    openings: copies.columns.flat_map(
      column => openings.damaged(column.observations, copies.circle)
    ),
    readable_rows: copies.steps_where(each => not each.entry.reading.is_lost()),
    whole_rows: copies.steps_where(each => each.value is not none),
  }
}

pub fn Splitter.every_pair(self) -> Candidate {
  first = Edge { steps: @readable_rows[0], sum: 0 }
  all = Patch {
    range: Range.below(@method.circle),
    floor: first,
    ceiling: first.plus(per_unit - 1),
  }

  Candidate { stage: :wide, pairs: [all], cost: 0 }
}

// Rows that cut less than this off a narrow candidate are left until its lift is chosen. Cutting
// first shows up errors of one unit for all the lifts together, but each part has to try them all.
const shallow_cut = per_unit / 8

// Returns none if there's nothing left to choose. The candidate's cost is exact then, and all of
// its pairs judge the entries alike.
pub fn Splitter.parts_of(self, candidate: Candidate) -> List<Candidate>? {
  pairs = candidate.pairs
  match candidate.stage {
    :wide => @halves(pairs[0])
    :narrow => if deepest_cut(pairs, @whole_rows) is some(cut) and cut.depth > shallow_cut {
      cut.sides(pairs).map(side => @narrow(side))
    } else if @openings.size < 2 {
      @lifted(pairs)
    } else {
      @lifted(pairs) + [@torn(pairs)]
    }
    :torn => if deepest_cut(pairs, @whole_rows + @openings.map(each => each.steps)) is some(cut) {
      cut.sides(pairs).map(side => @torn(side))
    } else {
      tear = Tear(@openings, @lift_costs(pairs), @method, pairs[0].corner())
      @spanned([Span { least: 0, most: @method.circle - 1 }], Frozen.of(tear), pairs)
    }
    :spanned(lifts, tear) => @span_parts(lifts, tear, candidate)
    :lifted => [@weighed(pairs)]
    :weighed => {
      rows = @copies.columns.flat_map(column => {
        carries.unsettled_rows(column.observations, @method, pairs)
      })

      (try deepest_cut(pairs, rows)).sides(pairs).map(side => @weighed(side))
    }
  }
}

// Constants are narrow once they leave the last readable row's total within this many units.
// They're then cut where a row's total changes, and no longer halved. The radix's fraction spreads
// each total by a unit anyway, so more halving would settle little, and leave more patches to keep.
const narrow_spread = 2

fn Splitter.halves(self, patch: Patch) -> List<Candidate> {
  Range { low, high } = patch.range
  length = @readable_rows[@readable_rows.size - 1] - @readable_rows[0]
  if (high - low) * length <= narrow_spread * per_unit { return [@narrow([patch])] }

  middle = low + (high - low) / 2
  [Range { low, high: middle }, Range { low: middle + 1, high }].map(range => {
    Candidate { stage: :wide, pairs: [Patch { ..patch, range }], cost: @wide_cost(range) }
  })
}

// Breaks alone would let every constant through if the copies are tiny fragments. But where no two
// rows go together, the radix can only make one row right, and each other entry is an error.
fn Splitter.wide_cost(self, range: Range) -> Int {
  for_breaks = @copies.columns.sum(column => breaks.count(column.observations, range) * slip_cost)
  if for_breaks > max_cost(@copies) or @links_two_rows(range) { return for_breaks }

  var by_row = Map<Steps, Int>()
  for entries in @legible {
    for each in entries { by_row.increment(each.steps) }
  }

  counts = by_row.values()
  max(for_breaks, (counts.sum() - (counts.max() else 0)) * slip_cost)
}

// Whether some constant may lead from an entry that counts as legible to one in a later row.
fn Splitter.links_two_rows(self, range: Range) -> Bool {
  @legible.any(ours => ours.any(earlier => {
    @legible.any(theirs => theirs.any(later => {
      earlier.steps < later.steps and breaks.count([earlier, later], range) == 0
    }))
  }))
}

fn Splitter.lift_costs(self, pairs: [Patch]) -> Costs {
  lifts.total(@legible.map(entries => lifts.costs(entries, @method, pairs)))
}

fn Splitter.narrow(self, take pairs: List<Patch>) -> Candidate {
  cost = @lift_costs(pairs).least()
  Candidate { stage: :narrow, pairs, cost }
}

fn lifted_by(lift: Units, pairs: [Patch], cost: Int) -> Candidate {
  Candidate { stage: :lifted, pairs: pairs.map(each => each.plus(lift * per_unit)), cost }
}

fn Splitter.lifted(self, pairs: [Patch]) -> List<Candidate> {
  @lift_costs(pairs).by_lift.map((lift, cost) => lifted_by(lift, pairs, cost))
}

fn Splitter.torn(self, take pairs: List<Patch>) -> Candidate {
  var range = pairs[0].range, cost = 0
  for each in pairs { range = range.joined(each.range) }
  for at, column in @copies.columns {
    for_breaks = breaks.count(column.observations, range) * slip_cost
    cost += max(for_breaks, lifts.costs(@legible[at], @method, pairs).otherwise)
  }

  Candidate { stage: :torn, pairs, cost }
}

// A torn entry may admit far too many values to try the lift for each, so they go by spans.
fn Splitter.spanned(self, spans: [Span], tear: Frozen<Tear>, pairs: [Patch]) -> List<Candidate> {
  spans.filter_map(whole => {
    span = try tear.from_first(whole)
    cost = @copies.columns.sum(column => {
      openings.cost_at_least(column.observations, span, @method, pairs)
    })

    Candidate { stage: :spanned(span, tear), pairs, cost }
  })
}

// Tries the span's first lift, and leaves the rest for later.
fn Splitter.span_parts(
  self,
  span: Span,
  tear: Frozen<Tear>,
  candidate: Candidate,
) -> List<Candidate> {
  pairs = candidate.pairs
  var parts = List<Candidate>()
  if not tear.was_tried(span.least) { parts.push(lifted_by(span.least, pairs, candidate.cost)) }

  match tear.after_first(span) {
    :nothing => parts
    :few(rest) => [Candidate { ..candidate, stage: :spanned(rest, tear) }] + parts
    :halves(lower, upper) => @spanned([lower, upper], tear, pairs) + parts
  }
}

fn Splitter.weighed(self, take pairs: List<Patch>) -> Candidate {
  cost = @copies.columns.sum(column => carries.cost_at_least(column.observations, @method, pairs))
  Candidate { stage: :weighed, pairs, cost }
}

// An edge where a row's total goes up, and how far the row's sums reach on its nearer side.
data Cut { edge: Edge, depth: i128 }

fn Cut.sides(self, pairs: [Patch]) -> List<List<Patch>> {
  [pairs.flat_map(each => each.up_to(@edge.plus(-1))), pairs.flat_map(each => each.from(@edge))]
}

// Returns none if the pairs give each of the rows just one total.
fn deepest_cut(pairs: [Patch], rows: [Steps]) -> Cut? {
  cuts = rows.filter_map(steps => {
    sums = patches.sums(pairs, steps)
    sum = Rule.rounding.total(sums.least + (sums.most - sums.least + 1) / 2) * per_unit
    depth = min(sum - sums.least, sums.most + 1 - sum)
    if depth > 0 { Cut { edge: Edge { steps, sum }, depth } } else { none }
  })

  cuts.max_by(cut => cut.depth)
}
