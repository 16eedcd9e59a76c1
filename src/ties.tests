import ./constants { Range }
import ./samples

fn allowed_for(entries: Int) -> Int {
  Ties(samples.from_entries(["10 ".repeat(entries)])).ranges_allowed
}

test allowed_for {
  3      => 250_000
  12     => 250_000
  48     => 62_500
  30_001 => 100
}

fn only(constant: Int) -> List<Patch> {
  [Patch.with_radix(0, Range { low: constant, high: constant })]
}

test "ranges are counted once their patches are joined" {
  var tied = Ties { ranges_allowed: 2 }
  for constant in [1, 2, 3, 10, 11] { tied.add(only(constant), []) }
  expect tied.ranges(0, 360).size == 2

  tied.add(only(20), [])
  expect tied.ranges(0, 360) fails TooMany {}
}

test "the search is stopped by one group too many, or one patch" {
  var full = Ties { ranges_allowed: 0 }
  expect full.add(only(1), []) fails TooMany {}

  var tied = Ties { ranges_allowed: 1, patch_count: max_patches - 1 }
  tied.add(only(1), [])
  expect tied.add(only(2), []) fails TooMany {}
}
