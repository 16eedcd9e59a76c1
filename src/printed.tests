// Prints a report, or just its shared errors, and reads the parts back for the other tests.
import ./report
import ./samples
import ./search
import ./sharing
import ./synopsis { Synopsis }

pub fn text_on(copies: Synopsis) -> Text { report.on(copies) else panic("nothing fits") }

// The cells of each line under a heading of the report. Empty ones are left out.
pub fn section(text: Str, heading: Str) -> List<List<Text>> {
  found = text.split_text("\n\n").first_where(each => each.starts_with(heading))
    else panic("there's no section called {heading}")
  found.lines()[1..].map(
    line => line.split_text("  ").filter(cell => not cell.is_blank()).map(cell => "{cell.trim()}")
  )
}

// A copy's counts and errors, under the first range.
pub fn summary_of(name: Str, text: Str) -> Text {
  text.lines().first_where(line => line.starts_with("{name} ")) else panic("there's no {name}")
}

// The lines under "Shared errors", with a | between their cells.
pub fn shared_in(copies: [Str]) -> List<Text> {
  section(text_on(samples.from_entries(copies)), "Shared errors")[1..]
    .map(cells => cells.join(" | "))
}

// Gives a line for each shared error: its row, its first copy, those that share it and those that
// may.
pub fn shared_by(copies: [Str]) -> List<Text> {
  fitted = search.outcomes(samples.from_entries(copies))[0].fits[0]
  sharing.in_fit(fitted).map(error => {
    same = error.same.map(each => each.column)
    perhaps = error.perhaps.map(each => each.column)
    "row {error.mistake.row}: {error.mistake.column} {same} {perhaps}"
  })
}
