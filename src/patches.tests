type Few = Int where 0 <= it < 6

data Cut { steps: Few, sum: u8, keeps_upper: Bool }

fn Cut.edge(self) -> Edge { Edge { steps: @steps, sum: Int(@sum) % 64 } }

fn Cut.keeps(self, radix: Int, constant: Int) -> Bool {
  sum = radix + constant * @steps
  if @keeps_upper { sum >= @edge().sum } else { sum <= @edge().sum }
}

// What's left of the radices and constants from 0 to 11.
fn left_by(cuts: [Cut]) -> List<Patch> {
  edge = Edge { steps: 0, sum: 0 }
  var all: List<Patch> = [
    Patch { range: Range { low: 0, high: 11 }, floor: edge, ceiling: edge.plus(11) },
  ]
  for cut in cuts {
    all = all.flat_map(each => if cut.keeps_upper {
      each.from(cut.edge())
    } else {
      each.up_to(cut.edge())
    })
  }

  all
}

test "cuts leave each pair on their side in just one patch, and the sums are those pairs'" (
  cuts: [Cut; 3],
  steps: Few,
) {
  all = left_by(cuts)
  var found = List<Int>()
  for radix in 0..12 {
    for constant in 0..12 {
      is_kept = cuts.all(cut => cut.keeps(radix, constant))
      holders = all.count(each => {
        radices = each.radices(constant)
        each.range.has(constant) and radices.least <= radix <= radices.most
      })

      expect holders == if is_kept { 1 } else { 0 }
      if is_kept { found.push(radix + constant * steps) }
    }
  }

  if found.min() is some(least) and found.max() is some(most) {
    expect sums(all, steps) == Span { least, most }
  }
}

test "the largest constants can be cut at the furthest row" {
  edge = Edge { steps: max_steps, sum: 0 }
  far = Patch { range: Range.below(max_units), floor: edge, ceiling: edge.plus(per_unit) }
  expect sums(far.from(Edge { steps: 0, sum: 0 }), 0) == Span { least: 0, most: per_unit }
}
