// How the author made each entry, apart from the constant itself.
import ./constants { Constant, Rule, Steps }
import ./numeral { Units, Weight }

pub data Method { rule: Rule, radix: Units, circle: Weight }

// The entry that belongs in a row, if mistakes above it have put it out by `carried`.
pub fn Method.value(self, constant: Constant, steps: Steps, carried: Units = 0) -> Units {
  claim result == (@radix + @rule.total(constant, steps) + carried) % @circle

  (@radix + @rule.total(constant, steps) + carried) % @circle
}

// How far it is from one value to another, going up and round the circle.
pub fn Method.distance(self, from: Units, to: Units) -> Units { (to - from).floor_mod(@circle) }
