// What the tests of several subjects share.
import ./evening
import ./ground { Tile }
import ./script
import ./timetable

pub fn tile(column: Int, row: Int) -> Tile { Tile { column, row } }

// Returns the tiles' colors, in reading order.
pub fn fills(picture: Str) -> List<Text> {
  picture.lines().filter_map(line => line.strip_prefix(`<path fill="#`)?.first_bytes(6))
}

// Returns the timetable of a program that can be read, or else the line and the words of its
// refusal.
pub fn outcome(source: Str) -> Text {
  plan = script.read(source)
  over = evening.pass(plan) catch mistake { return "{mistake.line}: {mistake.explanation}" }
  timetable.text(plan, over).lines().join("\n")
}
