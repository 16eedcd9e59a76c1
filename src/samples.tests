// Builds small tables for the other tests.
import ./synopsis { Settings, Synopsis }
import ./witness { Witness }

const names: List<Text> = ["A", "B", "C", "D"]

// Each text is the contents of one copy's file.
pub fn from_files(texts: [Str], settings: Settings = Settings {}) -> Synopsis {
  var witnesses = List<Witness>()
  for at, text in texts { witnesses.push(witness.parse(names[at], text)) }
  synopsis.of(witnesses, settings)
}
