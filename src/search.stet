// Explains the copies with the fewest errors, by the search that suits what's known of the radix.
import ./constant_search
import ./outcomes { Outcome, is_fit_of }
import ./radix_search
import ./synopsis { Synopsis }

// Returns an outcome for each rule that fits, the cheaper first.
pub fn outcomes(copies: Synopsis) -> List<Outcome> {
  claim if succeeds {
    every outcome in result {
      every each in outcome.fits { is_fit_of(each, outcome.rule, copies) }
    }
  }

  match copies.radices {
    :known(radices) => constant_search.outcomes(copies, radices)
    :sought => radix_search.outcomes(copies)
  }
}
