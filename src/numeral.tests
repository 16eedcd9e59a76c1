test "degrees, sixties and signs spell the same number" {
  text = each("347;10,35", "5,47;10,35", "11s 17;10,35")
  expect parse(text).value() == 347 * 3600 + 10 * 60 + 35
  expect parse(text).spell(347 * 3600 + 10 * 60 + 35) == text
}

expect parse("13; 9, 05").value() == parse("13;09,5").value()
expect parse("17").value() == 17
expect spell(3605, 2) == "1;00,05"
expect spell(17, 0) == "17"

test "an unreadable place admits every number, and has no value" {
  reading = parse(each("1;?,05", "1;??,05"))
  expect reading.value() is none
  for minutes in 0..60 {
    expect reading.admits(3605 + minutes * 60)
    expect not reading.admits(3606 + minutes * 60)
  }
}

test "a damaged place admits only numbers with the digits that are left" {
  for number in 0..60 {
    expect parse("0;4?").admits(number) == (40 <= number <= 49)
    expect parse("0;?4").admits(number) == (number % 10 == 4)
  }

  expect parse("1?4").admits(134) and not parse("?4").admits(134)
  expect parse("0;4?").value() is none
}

test "a number that's wholly lost admits anything" (value: Units) {
  reading = parse(each("?", "?;?,??"))
  expect reading.is_lost() and not reading.is_legible()
  expect reading.admits(value) and reading.value() is none
}

test "a place that's out of range isn't carried into the next" {
  expect parse("1;73").value() is none and not parse("1;73").admits(133)
  expect parse("1s 30;00").value() is none
}

test "malformed numbers are refused" {
  expect parse(
    each("", "1;", ";5", "1;2,,3", "1;2;3", "-1;2", "1.5", "1;x?", "1;\t2", "1s 2,3;4")
  ) fails :bad_place
  expect parse("1s 2s 3;4") fails :bad_signs
  expect parse("1;0" + ",0".repeat(12)) fails :too_many_places
}

test "what's written reads back the same" (value: u32) {
  text = spell(value, each(0..5))
  expect parse(text).value() == value
  expect parse(text).spell(value) == text
}

test "a value is spelled in full in the notation of a damaged entry" {
  value = 47 * 3600 + 5
  expect parse("?;?,?").spell(value) == "47;00,05"
  expect parse("?,4?;0,5").spell(value) == "0,47;00,05"
  expect parse("?s?;0,5").spell(value) == "1s 17;00,05"
  expect parse("?s?").spell(47) == "1s 17"
}

fn filled(text: Str, model: Str) -> Text? {
  value = parse(model).value() else panic("the model is legible")
  spell(try parse(text).filled_from(value), 1)
}

test filled {
  "31;?", "30;51"    => "31;51"
  "?;?7", "130;51"   => "130;57"
  "?3;2?", "130;51"  => "33;21"
  "1?3;00", "5;51"   => "103;00"
  "2s ?;10", "47;51" => "77;10"
  "31;7?", "30;51"   => none
}

test "readings are the same only if both can be read in full" {
  expect parse("47;5").is_same_as(parse("1s 17;05"))
  expect parse("1;73").is_same_as(parse("1;73")) and not parse("1;73").is_same_as(parse("2;13"))
  expect parse("47;73").is_same_as(parse("1s 17;73"))
  expect not parse("47;73").is_same_as(parse(each("1s 18;73", "1s 17;74", "0s 47;73", "47;7?")))
  expect not parse("1;?").is_same_as(parse(each("1;00", "1;?")))
}

test "damaged readings may be the same unless a digit tells them apart" {
  alike = parse(each("47;35", "1s 17;35", "?;35", "47;?5", "4?;3?", "47;?", "1s 17;?", "0,4?;3?"))
  unlike =
    parse(each("47;45", "48;?", "47;4?", "?;25", "47;1?5", "1s 18;3?", "2s ?;35", "1s 1?;4?"))
  damaged = parse("47;3?")
  expect damaged.may_be(alike) and alike.may_be(damaged)
  expect not damaged.may_be(unlike) and not unlike.may_be(damaged)
}

test "the next value that a reading admits can be found without trying each" {
  reading =
    parse(each("?;1?", "1?;30", "?s 2?;?5", "1,?;07", "?;73", "70;?", "?00;?", "?0?;??", "?"))
  var next: Units? = none
  for value in reverse 0..1000 * 60 {
    if reading.admits(value) { next = value }
    if value < 250 * 60 { expect reading.first_from(value) == next }
  }
}
