// Finds the pairs of a radix and a constant that explain the copies with the fewest errors, by
// branch and bound. It takes the cheapest candidates first, and limits how many may wait.
import ./constants { Constant, Radix, Rule }
import ./fit { Fit }
import ./method { Method }
import ./outcomes { Outcome, is_fit_of, max_cost }
import ./radices
import ./radix_stages { Candidate, Splitter }
import ./synopsis { Synopsis }
import ./ties { Ties }

// Returns an outcome for each rule, or for neither.
pub fn outcomes(copies: Synopsis) -> List<Outcome> {
  require copies.radices is :sought
  claim if succeeds {
    every outcome in result {
      every each in outcome.fits { is_fit_of(each, outcome.rule, copies) }
    }
  }

  Best { cost, tied } = cheapest(Splitter(copies))
  if tied.is_empty() { return [] }
  Rule.all.map(rule => Outcome { rule, cost, fits: fits_under(rule, tied, copies) })
}

// Until some pairs are found, `cost` is the most that's allowed.
data Best { cost: Int, tied: Ties }

// How many candidates may wait for their turn, which is what the search spends its memory on.
const max_pending = 500_000

fn is_cheaper(a: Candidate, b: Candidate) -> Bool { a.cost < b.cost }

fn cheapest(splitter: Splitter, room: Size = max_pending) -> Best {
  require room >= 1

  var best = Best { cost: max_cost(splitter.copies), tied: Ties(splitter.copies) }
  var pending = Heap<Candidate>()
  pending.push(splitter.every_pair(), is_cheaper)
  while pending.pop(is_cheaper) is some(candidate) and candidate.cost <= best.cost {
    invariant pending.size <= room

    dearer = explore(splitter, candidate, edit best, room - pending.size)
    for each in take dearer { pending.push(each, is_cheaper) }
  }

  best
}

// Goes depth first through the parts that cost no more than `start`, and returns the dearer ones.
// If there's no room for those, `start` stands for them, to be explored again at the least of their
// costs.
fn explore(splitter: Splitter, start: Candidate, edit best: Best, room: Int) -> List<Candidate> {
  proved require room >= 1
  claim if succeeds { result.size <= room }

  var stack: List<Candidate> = [start], dearer = List<Candidate>(), next_cost = Int.max_value()
  while stack.pop() is some(candidate) {
    parts = splitter.parts_of(candidate) else {
      best.cost = start.cost
      findings = fit.findings_under(candidate.pairs[0].corner(), splitter.method, splitter.copies)
      best.tied.add(candidate.pairs, findings)
      continue
    }

    for part in take parts {
      if part.cost <= start.cost {
        stack.push(Candidate { ..part, cost: start.cost })
      } else if part.cost <= best.cost {
        next_cost = min(next_cost, part.cost)
        if dearer.size <= room { dearer.push(part) }
      }
    }
  }

  if dearer.size <= room { dearer } else { [Candidate { ..start, cost: next_cost }] }
}

fn fits_under(rule: Rule, tied: Ties, copies: Synopsis) -> List<Fit> {
  claim if succeeds {
    every each in result {
      each.method == Method { rule, circle: copies.circle }
        and fit.are_all_of(each.findings, copies)
    }
  }

  regions = tied.ranges(-rule.bias, copies.circle)
  method = Method { rule, circle: copies.circle }
  var fits = List<Fit>()
  for each in take regions { fits.push(Fit.throughout(each, method, copies)) }

  fits.sort_by(each => rank(each))
  fits
}

// The widest range goes first, and then the one with the lower radix.
fn rank(fitted: Fit) -> (i128, Radix, Radix, Constant) {
  circle = fitted.method.circle
  shortest = radices.shortest(fitted.pairs, fitted.reported_range().shortest(), circle)
  lowest = radices.bounds(fitted.pairs, circle).lowest()
  (-fitted.pairs.width(), lowest, shortest.radix_on(circle), shortest.constant)
}
