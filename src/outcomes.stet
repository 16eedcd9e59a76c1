// What a search returns, and the most that it may cost, whether the radix is known or sought.
import ./carries { slip_cost }
import ./constants { Rule }
import ./fit { Fit }
import ./method { Method }
import ./synopsis { Synopsis }

// The best that one rule can do.
pub data Outcome {
  rule: Rule,
  cost: Int,
  fits: List<Fit>,  // Every fit with that cost, the one with the widest range first.
}

// The fit is under this rule, uses the table's circle and one of its radices, and has a verdict on
// every entry.
pub spec fn is_fit_of(fitted: Fit, rule: Rule, copies: Synopsis) -> Bool {
  fitted.method == Method { rule, circle: copies.circle }
    and (if copies.radices is :known(radices) {
      any radix in radices { fitted.pairs.has_only(radix) }
    })
    and fit.are_all_of(fitted.findings, copies)
}

// If it takes more than a slip in every third legible entry, there's no pattern to speak of.
// An entry at the epoch only counts if the radix is sought.
pub fn max_cost(copies: Synopsis) -> Int {
  legible = copies.columns.sum(column => {
    column.observations.count(each => {
      (each.steps > 0 or copies.radices is :sought) and each.counts_as_legible
    })
  })

  legible * slip_cost / 3
}
