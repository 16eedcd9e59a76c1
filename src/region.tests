import ./patches { Edge }

// The pairs that give these totals to these rows. The first row has to be the lowest.
fn cell(totals: [(Int, Int)]) -> List<Patch> {
  first = Edge { steps: totals[0].0, sum: totals[0].1 * per_unit }
  var all: List<Patch> = [
    Patch { range: Range.below(360), floor: first, ceiling: first.plus(per_unit - 1) },
  ]
  for (steps, total) in totals {
    edge = Edge { steps, sum: total * per_unit }
    all = all
      .flat_map(each => each.from(edge))
      .flat_map(each => each.up_to(edge.plus(per_unit - 1)))
  }

  all
}

fn count_regions(all: [Patch]) -> Int { connect(all, 360).size }

test "the patches of one table are connected, however steep they are" {
  base = each(0, 1, 99_000)
  all = cell([(base, 5), (base + 7, 76), (base + 11, 117)])
  expect all.size > 1 and count_regions(all) == 1
}

test "tables that differ by a unit in one row are connected, even across zero" {
  expect count_regions(cell([(0, 5), (1, 15)]) + cell([(0, 5), (1, 16)])) == 1
  expect count_regions(cell([(0, 5), (1, 15)]) + cell([(0, 5), (1, 17)])) == 2

  [joined] = connect(cell([(0, 359), (1, 369)]) + cell([(0, 0), (1, 9)]), 360)
    else panic("expected one region")
  radices = patches.sums(joined.patches, 0)
  expect radices.most - radices.least + 1 == 2 * per_unit
}

test "ranges that are equally wide have one width, wherever their corners fall" {
  [whole] = connect(cell([(0, 0), (7, each(1..15))]), 360) else panic("expected one region")
  expect whole.width() == 2 * per_unit / 7

  // The constants stop at zero and at a full circle.
  [end] = connect(cell([(0, 0), (7, each(0, 7 * 360))]), 360) else panic("expected one region")
  expect end.width() == per_unit / 7
}
