import ./samples { from_files }

test "copies are lined up by argument, and rows are counted in their common step" {
  lined_up = from_files(["20 1;00\n60 3;00", "40 2;00\n60 3;?\n200 10;00"])
  expect lined_up.step == 20 and lined_up.circle == 360 * 60
  expect lined_up.rows.map(row => row.steps) == [1, 2, 3, 10]
  expect lined_up.columns[1].observations.map(each => each.value) == [120, none, 600]
}

test "a table starts from zero, from its row at the epoch, or from the radix that's given" {
  expect from_files(["1 5"]).radices == :known([0])
  expect from_files(["0 7\n1 12"]).radices == :known([0, 7 * per_unit])

  from_epoch = from_files(["1321 9\n1341 12", "1321 7"], Settings { epoch: 1321 })
  expect from_epoch.radices == :known([7 * per_unit, 9 * per_unit]) and from_epoch.step == 20
  expect from_files(["0 ?\n1 12"], with_radix("4")).radices == :known([4 * per_unit])
}

fn why_unusable(texts: [Str], settings: Settings = Settings {}) -> Text {
  _ = from_files(texts, settings) catch Unusable(e) { return e.message }
  "accepted"
}

fn with_radix(text: Str) -> Settings { Settings { radix: :given(given_radix.parse(text)) } }

test "a radix may have up to six more places than the entries, in any notation" {
  expect from_files(["1 1;00"], with_radix(each("64;02,30", "1,04;2,30,0", "2s 4;02,30"))).radices
    == :known([(64 * 60 + 2) * per_unit + per_unit / 2])
  expect from_files(["1 1"], with_radix("0;0,0,0,0,0,1")).radices == :known([1])
  expect from_files(["1 5;0" + ",0".repeat(10)], with_radix("359;59" + ",59".repeat(16))).radices
    == :known([numeral.max_units * per_unit - 1])

  expect why_unusable(["1 1"], with_radix("0;0,0,0,0,0,0,0")).contains("up to six more")
  expect why_unusable(["1 1;00"], with_radix(each("0;00,60", "360;00,00")))
    .contains("a legible number below the modulus")
}

test "neither a missing place nor an unreadable radix is taken for zero" {
  expect why_unusable(["1 13;10,35", "1 13;10"]).starts_with("B, row 1: expected 2 places")
  expect why_unusable(["0 0;?\n1 13;10"]).starts_with("no copy has a usable value for row 0")
  expect why_unusable(["6 1"], Settings { epoch: 5 })
    .starts_with("no copy has a usable value for row 5")
  expect why_unusable(["1 1;00"], with_radix("0;?")).contains("legible")
  expect why_unusable(["1 1;00"], with_radix("4")).contains("as many places")
}

test "tables that can't be computed are refused" {
  expect why_unusable(["1 5", "# nothing"]) == "B has no entries"
  expect why_unusable(["1 ?"]) == "no entry can be read"
  expect why_unusable(["0 5"]) == "there's no row after row 0"
  expect why_unusable(["1 5"], Settings { epoch: 2 }) == "row 1 comes before --epoch"
  expect why_unusable(["1 5\n100000 5"]) == "accepted"
  expect why_unusable(["1 5\n100001 5"]) == "row 100001 is more than 100,000 steps of 1 from 0"
  expect why_unusable(["1 5;0" + ",0".repeat(10)]) == "accepted"
  expect why_unusable(["1 5;0" + ",0".repeat(11)]).contains("too many places")
}

test "the refusal for a radix that's missing or unreadable names --find-radix" {
  expect why_unusable([each("6 1", "5 ?\n6 1")], Settings { epoch: 5 }).contains("--find-radix")
  expect why_unusable(["1 1;00"], with_radix(each("?", "1?;00", "0;00,?", "0;00,3?")))
    == "--radix has to be a legible number: use --find-radix if it isn't known"
}

const sought = Settings { radix: :sought }

test "a radix that's sought is for the lowest row of any copy, unless there's an epoch" {
  files: List<Str> = ["1340 1\n1360 2\n1380 3", "1320 ?"]
  lowest = from_files(files, sought)
  expect lowest.epoch == 1320 and lowest.step == 20
  expect from_files(files, Settings { ..sought, epoch: 0 }).epoch == 0
  expect from_files(files, Settings { ..sought, epoch: 1310 }).step == 10
}

test "a radix is only sought if three different rows count as legible" {
  expect why_unusable(["1 1;00", "2 2;?", "3 3;1?"], sought) == "accepted"
  expect why_unusable(["1 1;00"], sought).contains("three different rows")

  third = each("2 2;00", "3 ?", "3 ?;00", "3 3;73", "3 370;?")
  expect why_unusable(["1 1;00\n2 2;00", third], sought).contains("three different rows")
}
