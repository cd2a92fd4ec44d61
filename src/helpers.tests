// What the tests of several subjects share.
import server/scenarios
import ./evening
import ./ground { Tile }
import ./main
import ./script
import ./shelters
import ./timetable

pub fn tile(column: Int, row: Int) -> Tile { Tile { column, row } }

// Returns the tiles' colors, in reading order.
pub fn fills(picture: Str) -> List<Text> {
  picture.lines().filter_map(line => line.strip_prefix(`<path fill="#`)?.first_bytes(6))
}

// Returns the timetable of a program that can be read, or else the line and the words of its
// refusal.
pub fn outcome(source: Str) -> Text {
  plan = script.read(source)
  over = evening.pass(plan) catch mistake { return "{mistake.line}: {mistake.explanation}" }
  timetable.text(plan, over).lines().join("\n")
}

// Returns the beats that each tile spent in the rain.
pub fn wet_beats(source: Str) -> List<List<Int>> {
  plan = script.read(source)
  drops = shelters.rainfall(plan, evening.pass(plan))
  plan.yard.grid(tile => drops[tile.row - 1][tile.column - 1] / plan.storm.drops(tile))
}

pub const dot = """
  The yard is 3 by 1.
  The storm comes from the north.
  Spread the dot, square, 1 by 1, at 3,1.
  Grandmother Ina comes out at 1,1, and takes 1 beat a step.
  Ina, fetch the dot!
  """

// Runs the scene on a simulated machine that has the real tool, `dot`, and an older picture of it.
pub fn with_tool(scene: fn()) {
  scenarios.run(
    main.main,
    autostart: false,
    files: [("dot.yard", dot), ("dot.svg", "older")],
    scene,
  )
}
