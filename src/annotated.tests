import ./samples { from_entries, from_files }
import ./search

fn drawn(copies: Synopsis) -> Text {
  fits = search.outcomes(copies)[0].fits
  draw(fits[0], fits[1..], copies)
}

test "corrections stand beside the transcription" {
  expect drawn(from_entries(["010 27 3? 40 50 60", "10 ? - 40 49 59"])) == """
    Row  Recomputed  A                 B
      1  10          010               10
      2  20          27 [slip for 20]  ? [read 20]
      3  30          3? [read 30]      -
      4  40          40                40
      5  50          50                49 [carries -1]
      6  60          60                59 [carries -1]

    """
}

test "a correction is written in its own copy's notation" {
  text = drawn(from_files(["1 20;00\n2 40;00\n3 60;00", "1 0s 20;0\n2 1s 15;0\n3 2s 0;0"]))
  expect text.contains("1s 15;0 [slip for 1s 10;00]")
}

test "a lost place that the range doesn't settle is restored as a range" {
  expect drawn(from_files(["1 1;10\n2 2;20\n10 11;?"])).contains("11;? [read 11;40 to 11;44]")
  expect drawn(from_files(["1 10\n2 20\n35 ?"])).contains("? [read 350 to 7]")
  expect drawn(from_files(["1 10\n2 20\n721 ?"])).contains("? [read any value]")
}

test "a note is doubtful if another fit is as good" {
  text = drawn(from_entries(["10 21 30"]))
  expect text.contains("21 [doubtful]") and text.contains("30 [slip for 31 to 32, doubtful]")
  expect text.count("doubtful") == 2
}

test "a lost entry just above a carried mistake is doubtful, and one below it carries it" {
  text = drawn(from_entries(["10 20 ? 43 ? 63 73", "10 20 30 40 50 60 70"]))
  expect text.contains("? [read 30, doubtful]") and text.contains("? [read 53, carries +3]")
}

test "an entry with the true value isn't corrected to carry a mistake" {
  text = drawn(from_entries(["10 23 33 43 53 60", "10 20 30 40 50 60"]))
  expect text.count("carries +3") == 4 and not text.contains("slip")
}
