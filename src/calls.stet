// Reads the calls that send grandmothers on their errands, and the routes that they're taught.
part of script

pub data Call { called: Called, line: Int, errands: List<Errand> }

pub data Errand { line: Int, task: Task }

pub type Task =
  | act(Act)
  | lift(mat: Int)
  | fetch(Fetch)
  | follow(route: Int, Manner)
  | wait_for_each_other
  | set_off(beats_apart: Int)

// `beat` is when she's to lift the mat, if the errand says.
pub data Fetch { mat: Int, is_overhead: Bool, beat: Int? }

pub data Leg { steps: Int, direction: Direction }

// These involve nobody else, and take no mat from the ground.
pub type Act =
  | walk(List<Leg>)  // in one straight line, to where the legs would end
  | walk_to(Tile)
  | walk_to_mat(Int)
  | roll_up
  | unroll
  | wait(beats: Int)
  | wait_until(beat: Int)
  | come_home

// How a route is followed. Its turns are in eighths of a circle, clockwise.
pub data Manner {
  times: Int = 1,
  facing: Direction = :north,
  turn_each_time: Int = 0,
  is_growing: Bool = false,
  reflection: Bearing = Bearing {},
  is_fanning_out: Bool = false,
  is_in_pairs: Bool = false,
}

// To fan out, a company has to share the compass's eight directions equally.
pub fn Manner.suits(self, company_size: Int) -> Bool {
  not @is_fanning_out or company_size is 1 | 2 | 4 | 8
}

// The reflection comes last, so that it mirrors the turns as well as the steps. Rounds count from
// 0, and so does `rank`, which is her place in the company.
pub fn Manner.bearing(self, round: Int, rank: Int, company_size: Int) -> Bearing {
  require @suits(company_size)

  fan = if @is_fanning_out { rank * 8 / company_size } else { 0 }
  own = Bearing {
    scale: if @is_growing { round + 1 } else { 1 },
    eighths: Int(@facing) + fan + @turn_each_time * round,
  }.inside(@reflection)

  if @is_in_pairs and rank % 2 == 1 { own.inside(bearing.mirrored) } else { own }
}

// Ina, walk to the moon, lift it, and come home!
fn Script.read_call(edit self, edit line: Line) {
  called = @roster.look_up(edit line)
  @calls.push(Call { called, line: line.number, errands: @read_errands(edit line) })
}

// Teach the zigzag:
//   Walk 2 northeast, then walk 2 northwest.
fn Script.read_route(edit self, edit paragraph: Paragraph) {
  name = @route_names.introduce(edit paragraph.head)
  paragraph.head.finish()
  if paragraph.body.is_empty() {
    fail paragraph.head.mistake("The {name} needs errands, on indented lines under this one.")
  }

  var errands = List<Errand>()
  for edit line in paragraph.body { errands.append(@read_errands(edit line)) }
  @routes.push(errands)
}

// Reads the rest of the line, which has at least one errand.
fn Script.read_errands(self, edit line: Line) -> List<Errand> {
  var errands = List<Errand>(), last_mat: Int? = none
  loop {
    errands.push(Errand { line: line.number, task: @read_task(edit line, edit last_mat) })
    if line.is_done() { return errands }
  }
}

fn Script.read_task(self, edit line: Line, edit last_mat: Int?) -> Task {
  match verbs.read(edit line) {
    :fetch => {
      mat = @read_mat_name(edit line, edit last_mat)
      :fetch(read_fetch(edit line, mat))
    }
    :walk => :act(@read_walk(edit line, edit last_mat))
    :follow => @read_follow(edit line)
    :lift => :lift(@read_mat_name(edit line, edit last_mat))
    :roll_up => :act(:roll_up)
    :unroll => :act(:unroll)
    :wait => read_wait(edit line)
    :set_off => {
      beats = read_beats(edit line)
      line.demand("apart")
      :set_off(beats)
    }
    :come_home => :act(:come_home)
  }
}

// "5 north by 2 east", "to 10,12" or "to the moon"
fn Script.read_walk(self, edit line: Line, edit last_mat: Int?) -> Act {
  if not line.eat("to") { return :walk(read_legs(edit line)) }
  if line.is_at_number() { return :walk_to(read_tile(edit line, @yard)) }
  :walk_to_mat(@read_mat_name(edit line, edit last_mat))
}

// the bend 4 times, turning right
fn Script.read_follow(self, edit line: Line) -> Task {
  route = @route_names.look_up(edit line)
  if route == @routes.size {
    fail line.mistake("A route can't follow itself, or it would never end.")
  }

  :follow(route, read_manner(edit line))
}

// "10 beats", "until beat 200" or "for each other"
fn read_wait(edit line: Line) -> Task {
  if line.eat("until") { return :act(:wait_until(read_which_beat(edit line))) }
  if not line.eat("for") { return :act(:wait(read_beats(edit line))) }
  line.demand("each other")
  :wait_for_each_other
}

// overhead at beat 120
fn read_fetch(edit line: Line, mat: Int) -> Fetch {
  // If a beat is read, it's the one at which evening proves that the mat is lifted.
  claim if succeeds and last read_which_beat returned beat {
    result.mat == mat and result.beat == beat
  }

  is_overhead = line.eat("overhead")
  Fetch { mat, is_overhead, beat: if line.eat("at") { read_which_beat(edit line) } else { none } }
}

// beat 300
fn read_which_beat(edit line: Line) -> Int {
  line.demand("beat")
  line.read_number("a beat")
}

// "It" is the mat that the line named last.
fn Script.read_mat_name(self, edit line: Line, edit last_mat: Int?) -> Int {
  if not line.eat("it") { last_mat = @mat_names.look_up(edit line) }
  last_mat
    else fail line.mistake(`I can't tell which mat "it" is, since this line hasn't named one.`)
}

// 4 times, facing east, turning right, growing, mirrored, upside down, fanning out, in pairs
fn read_manner(edit line: Line) -> Manner {
  var manner = Manner {}, said = Set<Text>()
  loop {
    aspect = if line.is_at_number() {
      manner.times = line.read_number("a number of times")
      line.demand_unit("time")
      "how many times to go"
    } else if line.eat("facing") {
      manner.facing = read_direction(edit line)
      "which way to face"
    } else if line.eat("turning") {
      manner.turn_each_time = 2 * read_hand(edit line)
      "how to turn"
    } else if line.eat("veering") {
      manner.turn_each_time = read_hand(edit line)
      "how to turn"
    } else if line.eat("growing") {
      manner.is_growing = true
      "to grow"
    } else if line.eat("mirrored") {
      manner.reflection = manner.reflection.inside(bearing.mirrored)
      "to mirror the route"
    } else if line.eat("upside down") {
      manner.reflection = manner.reflection.inside(bearing.upside_down)
      "to go upside down"
    } else if line.eat("fanning") {
      line.demand("out")
      manner.is_fanning_out = true
      "to fan out"
    } else if line.eat("in") {
      line.demand("pairs")
      manner.is_in_pairs = true
      "to go in pairs"
    } else {
      return manner
    }

    if not said.add(aspect) { fail line.mistake("This errand says twice {aspect}.") }
  }
}

// Returns 1 for clockwise, and -1 for the other way.
fn read_hand(edit line: Line) -> Int {
  if line.eat("right") { return 1 }
  if line.eat("left") { return -1 }
  fail line.lacks(`"left" or "right"`)
}

// 5 north by 2 east
fn read_legs(edit line: Line) -> List<Leg> {
  var legs: List<Leg> = [read_leg(edit line)]
  if line.eat("by") { legs.push(read_leg(edit line)) }
  legs
}

fn read_leg(edit line: Line) -> Leg {
  steps = line.read_number("a number of steps")
  Leg { steps, direction: read_direction(edit line) }
}
