// Collects the pairs that fit best when the radix is sought. A torn entry may leave millions of
// ranges that are equally good, and each is kept with a finding for every entry, so there's a
// limit.
import ./fit { Finding, Verdict }
import ./numeral { Units, Weight }
import ./patches { Patch }
import ./region { Region }
import ./synopsis { Synopsis }

pub data TooMany {}

// These keep a small table within about a gigabyte.
const max_ranges = 250_000
const max_findings = 3_000_000
const max_patches = 1_500_000

// However long a table is, it may have this many ranges.
const min_ranges = 100

pub type Ties {
  ranges_allowed: Int,
  groups: Map<List<(Units, Bool, Verdict)>, List<Patch>> = Map(),  // By how they judge the entries.
  patch_count: Int = 0,
}

pub fn Ties.new(copies: Synopsis) -> Ties {
  Ties { ranges_allowed: (max_findings / copies.entry_count()).clamp(min_ranges, max_ranges) }
}

pub fn Ties.is_empty(self) -> Bool { @groups.is_empty() }

// All of the pairs have to give these findings.
pub fn Ties.add(edit self, pairs: [Patch], findings: [Finding]) {
  key = findings.map(each => (each.carried, each.is_guessed, each.verdict))
  @groups.get_or_insert(key, []).extend(pairs)
  @patch_count += pairs.size

  // Each group has at least one range.
  if @groups.size > @ranges_allowed or @patch_count > max_patches { fail TooMany {} }
}

// Sorts the pairs into ranges, with `more` added to each radix.
pub fn Ties.ranges(self, more: i128, circle: Weight) -> List<Region> {
  claim if succeeds { result.size <= @ranges_allowed }

  var regions = List<Region>()
  for _, group in @groups {
    regions.append(region.connect(group.map(each => each.plus(more)), circle))
  }

  if regions.size > @ranges_allowed { fail TooMany {} }
  regions
}
