import ./constants { Range, per_unit }
import ./patches { Pair }
import ./samples

fn Costs.under(self, lift: Units) -> Int { @by_lift.get(lift) else @otherwise }

fn truncating(circle: Int) -> Method { Method { rule: :truncation, circle } }

test "a copy costs least under the lift that it starts at" {
  entries = samples.from_entries(["17 27 37 99 58 68"]).columns[0].observations
  ten = Patch.with_radix(0, Range { low: 10 * per_unit, high: 10 * per_unit })
  found = costs(entries, truncating(360), [ten])
  expect found.under(7) == slip_cost + carry_cost
  expect found.under(each(0, 8, 59)) == slip_cost + 2 * carry_cost
}

type Fate = sound | over(u8) | cropped(u8) | tens_lost | degrees_lost

// The search drops patches by these costs, so it would miss a pair that did better.
test "no pair costs less than its lift does, and a legible copy costs just that" (
  fates: [Fate; 6],
  low: u8,
  width: u8,
) {
  texts = List.filled_by(6, at => match fates[at] {
    :sound => "0;{at}0"
    :over(more) => "0;{at}{more % 4}"
    :cropped(degrees) => "{degrees % 2};?"
    :tens_lost => "0;?1"
    :degrees_lost => "?;{at}0"
  })

  entries = samples.from_entries([texts.join(" ")], synopsis.Settings {
    modulus: 2,
  }).columns[0].observations

  legible = entries.filter(each => each.counts_as_legible)
  tried = List.filled_by(1 + Int(width) % 3, at => (57 + Int(low) % 6 + at) * per_unit / 6)
  range = Range { low: tried[0], high: tried[tried.size - 1] }
  found = costs(legible, truncating(120), [Patch.with_radix(0, range)])
  is_exact = tried.size == 1 and entries.all(each => each.value is not none)
  for lift in 0..120 {
    for constant in tried {
      cost =
        carries.explain(entries, truncating(120), Pair { radix: lift * per_unit, constant }).cost
      expect if is_exact { found.under(lift) == cost } else { found.under(lift) <= cost }
    }
  }
}
