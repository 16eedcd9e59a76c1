// Writes entries with faults that are drawn, for the tests of the report and of the lookalikes.
import ./scribes

pub type Fate = sound | one_over | out_of_range | blotted | smudged | lost | in_signs
pub type Increment = Int where 0 <= it < 360 * 60
pub type Degrees = Int where 1 <= it <= 9

pub fn written(value: Int, fate: Fate) -> Text {
  degrees = value / 60 % 360
  minutes = value % 60
  match fate {
    :sound => "{degrees};{minutes}"
    :one_over => "{degrees};{minutes + 1}"
    :out_of_range => "{degrees + 360};{minutes + 60}"
    :blotted => "?;{minutes}"
    :smudged => "{degrees};{minutes / 10}?"
    :lost => "?"
    :in_signs => "{degrees / 30}s{degrees % 30};{minutes}"
  }
}

pub type Copying = right | slip(scribes.Amount) | carry(scribes.Amount) | put_right

pub const by_25s = "25 50 75 100 125 150 175 200 225"

// What a scribe makes of that table.
pub fn copied(rows: [Copying]) -> List<Text> {
  var entries = List<Text>(), carried = 0
  for at, copying in rows {
    if copying is :carry(amount) { carried += amount.units }
    if copying is :put_right { carried = 0 }
    slip = if copying is :slip(amount) { amount.units } else { 0 }
    entries.push((25 * (at + 1) + carried + slip).zero_pad(3))
  }

  entries
}
