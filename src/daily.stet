// The constant for one day, which is what the lists of known parameters give.
import ./constants { Constant, per_unit }
import ./numeral { Weight }

pub type Days = Int where 1 <= it <= 100_000
pub type Turns = Int where 0 <= it <= 100_000

// How many days there are in the table's step, and how many full circles its constant drops.
pub data Period { days: Days, turns: Turns }

// Rounds to the sixth place after the semicolon. The result is counted as `constant` is, but may be
// more than a circle.
pub fn Period.per_day(self, constant: Constant, circle: Weight, fraction_places: Size) -> i128 {
  // A constant is counted six places below the table's last, so this is a 1 in the sixth place.
  var sixth: Weight = 1
  for _ in 0..fraction_places { sixth *= 60 }

  motion = constant + circle * per_unit * @turns
  (motion.div_round(sixth * @days, :half_up) else never) * sixth
}
