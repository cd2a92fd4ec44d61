// Reads the calls that send grandmothers on their errands.
part of script

pub data Call { grandmother: Int, line: Int, errands: List<Errand> }
pub data Errand { line: Int, act: Act }
pub data Leg { steps: Int, direction: Direction }

pub type Act =
  | walk(List<Leg>)  // in one straight line, to where the legs would end
  | walk_to(Tile)
  | walk_to_mat(Int)
  | lift(mat: Int)
  | roll_up
  | unroll
  | wait(beats: Int)
  | wait_until(beat: Int)
  | come_home

const any_errand = "an errand (fetch, walk, lift, roll it up, unroll it, wait or come home)"

// Ina, walk to the moon, lift it, and come home!
fn Script.read_call(edit self, edit line: Line) {
  grandmother = @grandmother_names.look_up(edit line)
  @calls.push(Call { grandmother, line: line.number, errands: @read_errands(edit line) })
}

// Reads the rest of the line, which has at least one errand.
fn Script.read_errands(self, edit line: Line) -> List<Errand> {
  var errands = List<Errand>(), last_mat: Int? = none
  loop {
    for act in @read_acts(edit line, edit last_mat) {
      errands.push(Errand { line: line.number, act })
    }

    if line.is_done() { return errands }
  }
}

fn Script.read_acts(self, edit line: Line, edit last_mat: Int?) -> List<Act> {
  if line.eat("fetch") {
    mat = @read_mat_name(edit line, edit last_mat)
    if line.eat("overhead") { return [:walk_to_mat(mat), :lift(mat), :come_home] }
    return [:walk_to_mat(mat), :lift(mat), :roll_up, :come_home]
  }

  if line.eat("walk to") {
    if line.is_at_number() { return [:walk_to(read_tile(edit line, @yard))] }
    return [:walk_to_mat(@read_mat_name(edit line, edit last_mat))]
  }

  if line.eat("walk") { return [:walk(read_legs(edit line))] }
  if line.eat("lift") { return [:lift(@read_mat_name(edit line, edit last_mat))] }
  if line.eat("roll it up") { return [:roll_up] }
  if line.eat("unroll it") { return [:unroll] }
  if line.eat("come home") { return [:come_home] }
  if line.eat("wait until") {
    line.demand("beat")
    return [:wait_until(line.read_number("a beat"))]
  }

  if line.eat("wait") { return [:wait(read_beats(edit line))] }
  fail line.lacks(any_errand)
}

// "It" is the mat that the line named last.
fn Script.read_mat_name(self, edit line: Line, edit last_mat: Int?) -> Int {
  if not line.eat("it") { last_mat = @mat_names.look_up(edit line) }
  last_mat
    else fail line.mistake(`I can't tell which mat "it" is, since this line hasn't named one.`)
}

// 5 north by 2 east
fn read_legs(edit line: Line) -> List<Leg> {
  var legs: List<Leg> = [read_leg(edit line)]
  if line.eat("by") { legs.push(read_leg(edit line)) }
  legs
}

fn read_leg(edit line: Line) -> Leg {
  steps = line.read_number("a number of steps")
  Leg { steps, direction: read_direction(edit line) }
}
