// Reads a program. What it says is checked here, and whether it can be done is checked in evening.
part calls, spreading, weaving

import ./bearing { Bearing }
import ./ground { Direction, Side, Tile, Yard }
import ./journey { Pace }
import ./mats { Layout, Mat, Shape, Weave }
import ./names { Called, Names, Roster }
import ./storm { Storm }
import ./verbs
import ./words { Line, Mistake, Paragraph }

pub data Grandmother { door: Tile, pace: Pace }

// Each list that has names is in the same order as they are.
pub data Script {
  yard: Yard,
  storm: Storm,
  weaves: List<Weave> = [],
  weave_names: Names = Names("weave"),
  mats: List<Mat> = [],
  mat_names: Names = Names("mat"),
  grandmothers: List<Grandmother> = [],
  companies: List<List<Int>> = [],  // each has its grandmothers' numbers, in its own order
  roster: Roster = Roster(),
  routes: List<List<Errand>> = [],
  route_names: Names = Names("route"),
  calls: List<Call> = [],
}

// Each mat lies inside the yard with its middle on a strand, so that it can be fetched, and each
// door is on the yard's edge.
spec fn Script.is_laid_out(self) -> Bool {
  (every mat in @mats {
    mat.tiles.has(mat.middle) and every tile in mat.tiles { @yard.has(tile) }
  }) and every her in @grandmothers { @yard.is_on_edge(her.door) }
}

pub fn read(source: [u8]) -> Script {
  claim if succeeds { result.is_laid_out() }

  var paragraphs = words.paragraphs(source)
  if paragraphs.is_empty() { fail Mistake { line: 1, explanation: yard_comes_first } }
  yard = read_yard(edit paragraphs[0].head)
  finish(paragraphs[0])
  if paragraphs.size == 1 { fail paragraphs[0].head.mistake(storm_comes_second) }
  var script = Script { yard, storm: read_storm(edit paragraphs[1].head) }
  finish(paragraphs[1])

  for edit paragraph in paragraphs[2..] {
    if paragraph.head.eat("teach") {
      script.read_route(edit paragraph)
    } else if paragraph.head.eat("weave") {
      script.read_weave(edit paragraph)
    } else {
      script.read_sentence(edit paragraph.head)
      finish(paragraph)
    }
  }

  script
}

// Checks that nothing is left of a paragraph that should be just one line.
fn finish(paragraph: Paragraph) {
  paragraph.head.finish()
  if paragraph.body.first() is some(stray) {
    fail stray.mistake("This line is indented, but it isn't part of a route or a weave.")
  }
}

fn Script.read_sentence(edit self, edit line: Line) {
  claim if succeeds and (old self).is_laid_out() { @is_laid_out() }

  if line.eat("spread") {
    @read_mat(edit line)
  } else if line.eat("grandmother") {
    @read_grandmother(edit line)
  } else if @roster.eat_opening(edit line, "grandmothers") {
    @read_grandmothers(edit line)
  } else if @roster.eat_opening(edit line, "gather") {
    @read_company(edit line)
  } else if line.eat("yard") or line.eat("storm") {
    fail line.mistake("There's only one yard and one storm, and they come first.")
  } else {
    @read_call(edit line)
  }
}

const yard_comes_first = `Begin with the yard, as in "The yard is 40 by 30."`
const storm_comes_second = `The storm comes after the yard, as in "The storm comes from the west."`

// The yard is 40 by 30.
fn read_yard(edit line: Line) -> Yard {
  if not line.eat("yard") { fail line.mistake(yard_comes_first) }
  line.demand("is")
  columns = read_side(edit line)
  line.demand("by")
  rows = read_side(edit line)
  Yard { columns, rows }
}

// The storm comes from the west, crossing in 20 beats.
fn read_storm(edit line: Line) -> Storm {
  if not line.eat("storm") { fail line.mistake(storm_comes_second) }
  line.demand("comes from")
  from = read_direction(edit line)
  crossing = if line.eat("crossing in") { read_beats(edit line) } else { 0 }
  Storm { from, crossing: u32(crossing) }
}

// Grandmother Ina comes out at 20,30, and takes 2 beats a step.
fn Script.read_grandmother(edit self, edit line: Line) {
  name = @roster.introduce_grandmother(edit line)
  line.demand("comes out at")
  @grandmothers.push(read_door_and_pace(edit line, @yard, name, "takes"))
}

// Grandmothers Ina and Oda come out at 20,30, and take 2 beats a step.
fn Script.read_grandmothers(edit self, edit line: Line) {
  introduced = @roster.introduce_grandmothers(edit line)
  if not line.eat("come out at") { fail line.lacks(`"come out at"`) }
  if introduced.size < 2 {
    fail line.mistake(`"Grandmothers" needs two or more names. For one, say "Grandmother".`)
  }

  each_one = read_door_and_pace(edit line, @yard, introduced[0], "take")
  @grandmothers.grow_by(introduced.size, each_one)
}

fn read_door_and_pace(edit line: Line, yard: Yard, name: Str, verb: Str) -> Grandmother {
  door = read_tile(edit line, yard)
  if not yard.is_on_edge(door) {
    fail line.mistake("{name}'s door has to be on the edge of the yard, and {door} isn't.")
  }

  line.demand(verb)
  pace = read_beats(edit line)
  line.demand("step")
  Grandmother { door, pace }
}

// Gather Ina, Oda and Tove as the weavers.
fn Script.read_company(edit self, edit line: Line) {
  // It has two or more women, and none of them twice.
  claim if succeeds {
    @companies.size == (old @companies).size + 1
      and @companies.last() is some(women)
      and women.size >= 2
      and every i, her in women {
        every j in 0..i { women[j] != her }
      }
  }

  company = @roster.look_up_members(edit line)
  if not line.eat("as") { fail line.lacks(`"as" and a name for the company`) }
  if company.size < 2 {
    fail line.mistake("A company needs two or more grandmothers.")
  }

  @roster.introduce_company(edit line)
  @companies.push(company.keys())
}

fn read_side(edit line: Line) -> Side { line.read_number("a size", ground.max_side) }

fn read_tile(edit line: Line, yard: Yard) -> Tile {
  column = line.read_number("a column", yard.columns)
  Tile { column, row: line.read_number("a row", yard.rows) }
}

fn read_direction(edit line: Line) -> Direction {
  for direction in Direction.all {
    if line.eat(direction.name) { return direction }
  }

  fail line.lacks("a direction, such as north or southwest")
}

fn read_beats(edit line: Line) -> Int {
  beats = line.read_number("a number of beats")
  line.demand_unit("beat")
  beats
}
