import ./numeral { max_units }

fn spelled(constant: Constant, circle: Weight, places: Size, days: Days, turns: Turns) -> Text {
  constants.spell(Period { days, turns }.per_day(constant, circle, places), places)
}

test "the turns are added before dividing, and the result doesn't wrap" {
  expect spelled(6 * per_unit, 24, 0, days: 10, turns: 1) == "3"
  expect spelled(15 * per_unit, 360, 0, days: 2, turns: 3) == "547;30"
}

test "a half of the sixth place goes up, and anything less goes down" {
  expect spelled(1, 360, 0, days: 2, turns: 0) == "0;00,00,00,00,00,01"
  expect spelled(1, 360, 0, days: 3, turns: 0) == "0"
  expect spelled(2, 360, 0, days: 3, turns: 0) == "0;00,00,00,00,00,01"
  expect spelled(150, 360 * 60, 1, days: 1, turns: 0) == "0;00,00,00,00,00,03"
  expect spelled(149, 360 * 60, 1, days: 1, turns: 0) == "0;00,00,00,00,00,02"
}

test "the largest constant takes the most turns, and keeps the table's places" {
  largest = max_units * per_unit - 1
  expect spelled(largest, max_units, 11, days: 1, turns: 100_000)
    == "36000360;00,00,00,00,00,00,00,00,00,00,00"
  expect spelled(largest, max_units, 11, days: 100_000, turns: 100_000)
    == "360;00,12,57,36,00,00,00,00,00,00,00"
}
