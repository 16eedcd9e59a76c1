// Builds small tables for the other tests.
import ./synopsis { Settings, Synopsis }
import ./witness { Witness }

pub const names: List<Text> = ["A", "B", "C", "D"]

pub const by_tens = "10 20 30 40 50 60 70 80 90"

// A table that goes up by 10;17. Its cropped copies are guessed to carry +1;00 from row 3.
pub const six_whole = "10;17 20;34 30;51 41;08 51;25 61;42"
pub const six_cropped = "10;? 20;? 31;? 42;? 52;? 62;?"
pub const eight_whole = "10;17 20;34 30;51 41;08 51;25 61;42 71;59 82;16"
pub const eight_cropped = "10;? 20;? 31;? 42;? 52;? 62;? 72;? 83;?"

// Each text is the contents of one copy's file.
pub fn from_files(texts: [Str], settings: Settings = Settings {}) -> Synopsis {
  var witnesses = List<Witness>()
  for at, text in texts { witnesses.push(witness.parse(names[at], text)) }
  synopsis.of(witnesses, settings)
}

// Each text has one copy's entries for rows 1, 2, 3 and so on, with - for a row that it lacks.
pub fn from_entries(texts: [Str], settings: Settings = Settings {}) -> Synopsis {
  files = texts.map(text => {
    var file = ""
    for at, entry in text.words().list() {
      if entry != "-" { file.add("{at + 1} {entry}\n") }
    }

    file
  })

  from_files(files.map(file => file[..]), settings)
}
