// The constant for one day, which is what the lists of known parameters give.
import ./constants { Constant, Range, hidden_places, per_unit, written_as }
import ./numeral { Weight }

pub type Days = Int where 1 <= it <= 100_000
pub type Turns = Int where 0 <= it <= 100_000

// How many days there are in the table's step, and how many full circles its constant drops.
pub data Period { days: Days, turns: Turns }

// The constant for the table's step that a daily one adds up to. Both are counted alike, but a
// daily constant may be more than a circle.
pub spec fn Period.over_step(self, daily: Int, circle: Int) -> Int {
  daily * @days - @turns * circle * per_unit
}

// Whether it needs no more than `count` places, in a table that has `places`.
pub spec fn is_writable(daily: Int, count: Int, places: Int) -> Bool {
  daily % 60.power(places + hidden_places - count) == 0
}

// Whether `daily` has at most six places, and is the nearest such amount to one that adds up to the
// step's whole motion over its days. A half goes up.
spec fn Period.is_daily(
  self,
  daily: Int,
  constant: Int,
  circle: Int,
  fraction_places: Int,
) -> Bool {
  sixth = 60.power(fraction_places + hidden_places - 6)
  excess = daily * @days - (constant + @turns * circle * per_unit)
  daily % sixth == 0 and -sixth * @days < 2 * excess <= sixth * @days
}

// Rounds to the sixth place after the semicolon. The result is counted as `constant` is, but may be
// more than a circle.
fn Period.per_day(self, constant: Constant, circle: Weight, fraction_places: Size) -> i128 {
  claim @is_daily(result, constant, circle, fraction_places)

  // A constant is counted six places below the table's last, so this is a 1 in the sixth place.
  var sixth: Weight = 1
  for _ in 0..fraction_places { sixth *= 60 }

  motion = constant + circle * per_unit * @turns
  (motion.div_round(sixth * @days, :half_up) else never) * sixth
}

// Writes the daily constants for a range's two ends.
pub fn Period.spell(self, range: Range, circle: Weight, places: Size) -> (Text, Text) {
  claim @is_daily(written_as(result.0, places), range.low, circle, places)
  claim @is_daily(written_as(result.1, places), range.high, circle, places)

  // An editor never misses a known parameter, rounded to six places, whose constant is in the
  // range.
  claim every constant: Constant {
    every listed: i128 {
      if range.has(constant) and @is_daily(listed, constant, circle, places) {
        written_as(result.0, places) <= listed <= written_as(result.1, places)
      }
    }
  }

  low = @per_day(range.low, circle, places)
  high = @per_day(range.high, circle, places)
  (constants.spell(low, places), constants.spell(high, places))
}
