// Builds small tables for the other tests.
import ./synopsis { Settings, Synopsis }
import ./witness { Witness }

pub const names: List<Text> = ["A", "B", "C", "D"]

// Each text is the contents of one copy's file.
pub fn from_files(texts: [Str], settings: Settings = Settings {}) -> Synopsis {
  var witnesses = List<Witness>()
  for at, text in texts { witnesses.push(witness.parse(names[at], text)) }
  synopsis.of(witnesses, settings)
}

// Each text has one copy's entries for rows 1, 2, 3 and so on, with - for a row that it lacks.
pub fn from_entries(texts: [Str], settings: Settings = Settings {}) -> Synopsis {
  files = texts.map(text => {
    var file = ""
    for at, entry in text.words().list() {
      if entry != "-" { file.add("{at + 1} {entry}\n") }
    }

    file
  })

  from_files(files.map(file => file[..]), settings)
}
