fn window_of(text: Str) -> Window? { of(numeral.parse(text), 360 * 60) }

test window_of {
  "12;30" => Window { period: 21_600, least: 750, spread: 0 }
  "12;?"  => Window { period: 21_600, least: 720, spread: 59 }
  "12;3?" => Window { period: 21_600, least: 750, spread: 9 }
  "?;30"  => Window { period: 60, least: 30, spread: 0 }
  "?;3?"  => none
  "12;7?" => none
}

type Notation = decimal | sixties | signs
type Value = Int where 0 <= it < 360 * 3600
type Modulus = Int where 1 <= it <= 400

test "a window has the value that a damaged entry once had" (
  number: Value,
  modulus: Modulus,
  notation: Notation,
  is_lost: [Bool; 13],
) {
  circle = modulus * 3600
  value = number % circle
  example = match notation {
    :decimal => "0;0,0"
    :sixties => "0,0;0,0"
    :signs => "0s 0;0,0"
  }

  var bytes = numeral.parse(example).spell(value).into_bytes()
  for at, edit byte in bytes {
    if byte.is_digit() and is_lost[at] { byte = '?' }
  }

  window = of(numeral.parse(bytes.utf8_lossy()), circle) else return
  expect circle % window.period == 0
  expect (value - window.least).floor_mod(window.period) <= window.spread
}

test "an index finds just the numbers in each window" (
  numbers: List<u8>,
  asked: List<(u8, i16, u8)>,
) {
  var index = Index(numbers.map(number => Units(number)))
  for (period, least, spread) in asked {
    window = Window { period: 1 + period % 16, least, spread: spread % 20 }
    var found = List<Int>()
    index.for_each_in(window, number => found.push(Int(number)))
    inside =
      numbers.filter(number => (number - window.least).floor_mod(window.period) <= window.spread)
    expect found.sorted() == inside.map(number => Int(number)).sorted()
  }
}
