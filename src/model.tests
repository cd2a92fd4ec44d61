// A slow model of a whole evening, written from README.md. It makes up programs with any yard and
// storm, stacks of woven mats, companies and slanting walks, and shares no code with the program
// but the streaks.
import ./evening
import ./ground { Tile }
import ./main { draw }
import ./script
import ./shelters

type Spot = (Int, Int)

// These are the eight directions, as a program names them, and a step in each.
const compass = [
  ("north", (0, -1)),
  ("northeast", (1, -1)),
  ("east", (1, 0)),
  ("southeast", (1, 1)),
  ("south", (0, 1)),
  ("southwest", (-1, 1)),
  ("west", (-1, 0)),
  ("northwest", (-1, -1)),
]

// A party is whoever is called, in order: a woman alone, or a company.
type Party = List<Int>

const g1: Party = [0]
const g2: Party = [1]
const g3: Party = [2]
const pairs: List<Party> = [g1 + g2, g2 + g1, g1 + g3, g3 + g1, g2 + g3, g3 + g2]

const trios: List<Party> = [
  g1 + g2 + g3,
  g1 + g3 + g2,
  g2 + g1 + g3,
  g2 + g3 + g1,
  g3 + g1 + g2,
  g3 + g2 + g1,
]

const parties: List<Party> = [g1, g2, g3] + pairs + trios

// A woman is G1, and a company G1-G3.
fn name(party: [Int]) -> Text { party.map(who => "G{who + 1}").join("-") }

// A Pick is wrapped round to fit whatever it chooses from.
type Pick = Int where 0 <= it <= 23
type Few = Int where 1 <= it <= 3
type Span = Int where 1 <= it <= 7
type Beat = Int where 1 <= it <= 60

data Setting {
  columns: Span,
  rows: Span,
  from: Pick,
  crossing: Pick,
  mats: [(Pick, Pick, [Bool; 9]); 3],
  heights: [Few; 3],
  grandmothers: [(Pick, Few); 3],
}

type Errand =
  | walk(Pick, Few)
  | walk_to(Pick, Pick)
  | walk_and_lift(mat: Few, strand: Pick)
  | lift(mat: Few)
  | fetch(mat: Few, is_overhead: Bool)
  | fetch_at(mat: Few, is_overhead: Bool, Beat)
  | roll_up
  | unroll
  | wait(Few)
  | wait_until(Pick)
  | wait_for_each_other
  | set_off(Few)
  | come_home

// Each lift is a beat, a line and a woman.
data Rug { strands: List<Spot>, middle: Spot, height: Int, lifts: List<(Int, Int, Int)> = [] }

// `shadows` has the tiles that her mat sheltered in each beat so far, so its size is her time.
data Walker {
  door: Spot,
  pace: Int,
  at: Spot,
  held: List<Spot> = [],  // the strands, as seen from her
  is_overhead: Bool = false,
  shadows: List<List<Spot>> = [],
}

// `written_out` is the same evening with no company, stack or fetch at a beat: each woman has her
// own mats, errands and waits.
data Model {
  setting: Setting,
  lines: List<Text> = [],
  written_out: List<Text> = [],
  rugs: List<Rug> = [],
  walkers: List<Walker> = [],
}

data Impossible { line: Int, who: Int }

fn Model.new(setting: Setting) -> Model {
  var model = Model { setting }
  crossing = if setting.crossing == 0 { "" } else { ", crossing in {setting.crossing} beats" }
  model.say("The yard is {setting.columns} by {setting.rows}.")
  model.say("The storm comes from the {compass[setting.from % 8].0}{crossing}.")
  for (column, row, pattern) in setting.mats { model.spread(model.spot(column, row), pattern) }

  edge =
    model.spots().filter(((x, y)) => x == 1 or y == 1 or x == setting.columns or y == setting.rows)
  for i, (place, pace) in setting.grandmothers {
    door = edge[place % edge.size]
    model.say("Grandmother G{i + 1} comes out at {door.0},{door.1}, and takes {pace} beats a step.")
    model.walkers.push(Walker { door, pace, at: door })
  }

  for party in pairs + trios {
    model.lines.push("Gather {name(party).replace("-", ", ")} as {name(party)}.")
  }

  model
}

fn Model.say(edit self, line: Str) {
  @lines.push(line)
  @written_out.push(line)
}

fn Model.spot(self, column: Int, row: Int) -> Spot {
  (column % @setting.columns + 1, row % @setting.rows + 1)
}

fn Model.spots(self) -> List<Spot> {
  List.filled_by(@setting.columns * @setting.rows, i => @spot(i, i / @setting.columns))
}

// The pattern is 3 by 3, less whatever would lie outside the yard.
fn Model.spread(edit self, center: Spot, pattern: [Bool]) {
  square = List.filled_by(9, i => (center.0 + i % 3 - 1, center.1 + i / 3 - 1))
  var strands =
    square.filter(it => @spots().has(it) and square.find(it).map(i => pattern[i]) == true)
  if strands.is_empty() { strands.push(center) }
  middle = strands.min_by(((x, y)) => (x - center.0).pow(2) + (y - center.1).pow(2))
    else panic("it has a strand")
  height = @setting.heights[@rugs.size]
  @rugs.push(Rug { strands, middle, height })

  @say("Weave w{@rugs.size}:")
  for row in square.chunks(3) {
    @say("  " + row.map(it => if strands.has(it) { "x" } else { "." }).join(""))
  }

  stacked = if height == 1 { "" } else { ", stacked {height} high" }
  @lines.push("Spread m{@rugs.size}, shaped like w{@rugs.size}, at {center.0},{center.1}{stacked}.")
  for layer in 0..height {
    @written_out.push(
      "Spread m{@rugs.size}-{layer}, shaped like w{@rugs.size}, at {center.0},{center.1}."
    )
  }
}

// Adds a call to the program, and then lives through it.
fn Model.call(edit self, party: [Int], errand: Errand) {
  @lines.push("{name(party)}, {@words(errand)}!")
  if errand is :wait_for_each_other | :set_off(_) {
    @meet(party)
    if errand is :set_off(beats) {
      for first in 1..party.size {
        for who in party[first..] { @do_alone(who, :wait(beats)) }
      }
    }
  } else if errand is :fetch_at(mat, is_overhead, beat) {
    for who in party {
      while @rehearse_arrival(who, mat) < beat { @do_alone(who, :wait(1)) }
      @insist(who, @rehearse_arrival(who, mat) == beat)
      @do_alone(who, :fetch(mat, is_overhead))
    }
  } else {
    for who in party { @do_alone(who, errand) }
  }
}

// Whoever is ahead of another waits, a beat at a time.
fn Model.meet(edit self, party: [Int]) {
  for who in party {
    while party.any(other => @walkers[who].shadows.size < @walkers[other].shadows.size) {
      @do_alone(who, :wait(1))
    }
  }
}

// Walks a copy of her to the mat's middle, and returns the beat at which it gets there.
fn Model.rehearse_arrival(self, who: Int, mat: Int) -> Int {
  var rehearsal = Model { setting: @setting, walkers: [@walkers[who]] }
  rehearsal.walk(0, @rugs[mat - 1].middle)
  rehearsal.walkers[0].shadows.size
}

fn Model.do_alone(edit self, who: Int, errand: Errand) {
  var words = @words(errand)
  for i, rug in @rugs {
    words = words.replace("m{i + 1}", "m{i + 1}-{rug.lifts.size}")
  }

  @written_out.push("G{who + 1}, {words}!")

  (at, now) = (@walkers[who].at, @walkers[who].shadows.size)
  match errand {
    :walk(way, steps) => {
      (east, south) = compass[way % 8].1
      @walk(who, (at.0 + east * steps, at.1 + south * steps))
    }
    :walk_to(column, row) => @walk(who, @spot(column, row))
    :walk_and_lift(mat, strand) => {
      @walk(who, @strand(mat, strand))
      @lift(who, mat)
    }
    :lift(mat) => @lift(who, mat)
    :fetch(mat, is_overhead) => {
      @walk(who, @rugs[mat - 1].middle)
      @lift(who, mat)
      @walkers[who].is_overhead = is_overhead
      @come_home(who)
    }
    :roll_up | :unroll => {
      @insist(who, not @walkers[who].held.is_empty())
      @walkers[who].is_overhead = errand is :unroll
    }
    :wait(beats) => @stand(who, beats)
    :wait_until(beat) => {
      @insist(who, beat + 1 >= now)
      @stand(who, beat + 1 - now)
    }
    :wait_for_each_other | :set_off(_) | :fetch_at(_, _, _) => panic("`call` writes these out")
    :come_home => @come_home(who)
  }
}

fn Model.words(self, errand: Errand) -> Text {
  match errand {
    :walk(way, steps) => "walk {steps} {compass[way % 8].0}"
    :walk_to(column, row) => "walk to {@spot(column, row).0},{@spot(column, row).1}"
    :walk_and_lift(mat, strand) =>
      "walk to {@strand(mat, strand).0},{@strand(mat, strand).1}, and lift m{mat}"
    :lift(mat) => "lift m{mat}"
    :fetch(mat, is_overhead) => if is_overhead { "fetch m{mat} overhead" } else { "fetch m{mat}" }
    :fetch_at(mat, is_overhead, beat) => "{@words(:fetch(mat, is_overhead))} at beat {beat}"
    :roll_up => "roll it up"
    :unroll => "unroll it"
    :wait(beats) => "wait {beats} beats"
    :wait_until(beat) => "wait until beat {beat + 1}"
    :wait_for_each_other => "wait for each other"
    :set_off(beats) => "set off {beats} beats apart"
    :come_home => "come home"
  }
}

fn Model.strand(self, mat: Int, pick: Int) -> Spot {
  @rugs[mat - 1].strands[pick % @rugs[mat - 1].strands.size]
}

fn Model.insist(self, who: Int, is_possible: Bool) {
  if not is_possible { fail Impossible { line: @lines.size, who } }
}

fn Model.stand(edit self, who: Int, beats: Int) {
  upwind = compass[@setting.from % 8].1
  edit her = @walkers[who]
  shadow = her.held.map(((x, y)) => (her.at.0 + x - upwind.0, her.at.1 + y - upwind.1))
  for _ in 0..beats {
    her.shadows.push(if her.is_overhead { shadow } else { [] })
  }
}

// After each step, she's on the tile that's nearest to the straight line.
fn Model.walk(edit self, who: Int, goal: Spot) {
  @insist(who, @spots().has(goal))
  start = @walkers[who].at
  (east, south) = (goal.0 - start.0, goal.1 - start.1)
  steps = max(east.abs(), south.abs())
  for step in 1..=steps {
    @stand(who, @walkers[who].pace)
    @walkers[who].at =
      (start.0 + rounded(east * step, steps), start.1 + rounded(south * step, steps))
  }
}

fn rounded(top: Int, bottom: Int) -> Int {
  (F64(top) / F64(bottom)).round().to_int() else panic("it's small")
}

fn Model.lift(edit self, who: Int, mat: Int) {
  (at, now) = (@walkers[who].at, @walkers[who].shadows.size)
  @insist(who, @walkers[who].held.is_empty() and @rugs[mat - 1].strands.has(at))
  edit rug = @rugs[mat - 1]
  rug.lifts.push((now, @lines.size, who))
  if rug.lifts.sorted_by(lift => lift.0).get(rug.height) is some((_, line, latest)) {
    fail Impossible { line, who: latest }
  }

  @walkers[who].held = @rugs[mat - 1].strands.map(((x, y)) => (x - at.0, y - at.1))
  @walkers[who].is_overhead = true
}

fn Model.come_home(edit self, who: Int) {
  @walk(who, @walkers[who].door)
  @walkers[who].held = []
}

// Counts the beats in which rain reaches the tile, once everyone is home.
fn Model.wet_beats(self, spot: Spot) -> Int {
  (east, south) = compass[@setting.from % 8].1
  depths = @spots().map(((x, y)) => -x * east - y * south).sorted()
  depth = -spot.0 * east - spot.1 * south - depths[0]
  arrival = @setting.crossing * depth / max(depths[depths.size - 1] - depths[0], 1)

  var wet = 0
  for beat in arrival..(@walkers.map(her => her.shadows.size).max() else 0) {
    is_covered = @rugs.any(
      rug => rug.strands.has(spot) and rug.lifts.count(lift => lift.0 <= beat) < rug.height
    ) or @walkers.any(her => her.shadows.get(beat)?.has(spot) == true)
    if not is_covered { wet += 1 }
  }

  wet
}

// Returns the line that's blamed, and the explanation's first word.
fn blame(model: Model) -> (Int, Text)? {
  plan = script.read(model.lines.join("\n"))
  _ = evening.pass(plan) catch mistake { return (mistake.line, mistake.explanation.cut(' ').0) }
  none
}

// Keeps each call that's possible, and checks that the program blames the right line and woman for
// the rest.
fn Model.try_call(edit self, party: [Int], errand: Errand) {
  var tried = copy self
  tried.call(party, errand) catch impossible {
    expect blame(tried) == (impossible.line, name([impossible.who]))
    return
  }

  self = tried
}

fn check_evening(setting: Setting, calls: [(Party, Errand)]) {
  var model = Model(setting)
  for (party, errand) in calls { model.try_call(party, errand) }
  for mat in 1..=3 {
    for _ in model.rugs[mat - 1].lifts.size..setting.heights[mat - 1] {
      expect blame(model) == (2 + 5 * mat, "Nobody")  // That's where it was spread.
      model.call([mat - 1], :come_home)
      model.call([mat - 1], :fetch(mat, true))
    }
  }

  plan = script.read(model.lines.join("\n"))
  over = evening.pass(plan)
  for who in 0..3 { model.come_home(who) }
  expect over.lifts.map(stack => stack.map(lift => (lift.beat, lift.by.line, lift.by.grandmother)))
    == model.rugs.map(rug => rug.lifts)
  expect shelters.rainfall(plan, over).flat_map(row => copy row)
    == model.spots().map(((column, row)) => {
      model.wet_beats((column, row)) * plan.storm.drops(Tile { column, row })
    })

  expect draw(model.lines.join("\n")) == draw(model.written_out.join("\n"))
}

test "any evening gets the model's rain, and each impossible errand its own line" (
  setting: Setting,
  calls: List<(Pick, Errand)>,
) {
  check_evening(setting, calls.map(((pick, errand)) => (parties[pick % parties.size], errand)))
}

// Three solid mats, in stacks of 3, 2 and 1. The tests below change what they need to.
const three_stacks = Setting {
  columns: 7,
  rows: 7,
  from: 3,
  crossing: 5,
  mats: [(3, 3, [true; 9]), (1, 5, [true; 9]), (5, 1, [true; 9])],
  heights: [3, 2, 1],
  grandmothers: [(0, 1), (21, 2), (6, 3)],
}

test "woven mats that cross on slanting paths get the model's rain, in every storm" {
  (x, o) = (true, false)
  setting = Setting {
    ..three_stacks,
    rows: 6,
    from: each(0..8),
    crossing: each(0, 5, 23),
    mats: [
      (1, 1, [x, x, o, o, o, x, x, o, o]),
      (2, 2, [x, o, x, o, x, o, o, o, x]),
      (5, 4, [o, x, o, x, o, x, o, x, x]),
    ],
    heights: each([1, 1, 1], [2, 3, 1]),
  }

  check_evening(setting, [
    (g1, :walk_and_lift(1, 2)),
    (g2, :walk_and_lift(2, 0)),
    (g1, :walk(3, 3)),
    (g3, :fetch(2, false)),
    (g2, :walk_to(6, 2)),
    (g1, :roll_up),
    (g1, :walk(7, 1)),
    (g1, :unroll),
    (g1, :wait_until(14)),
    (g1, :come_home),
    (g1, :fetch(3, true)),
  ])
}

test "companies that share a woman and a stack leave the picture that they would if written out" {
  (trio, pair) = (each(trios), g3 + g1)
  check_evening(Setting { ..three_stacks, from: each(0..8) }, [
    (trio, :walk_and_lift(1, 2)),
    (trio, :set_off(2)),
    (trio, :walk(5, 3)),
    (pair, :wait_for_each_other),
    (pair, :come_home),
    (pair, :fetch(3, false)),  // This is one lift too many.
    (pair, :fetch(2, true)),
  ])
}

test "a company that fetches at a beat leaves the picture that it would with its waits written out" {
  // The three can come to the first mat by beats 3, 6 and 9.
  (trio, pair) = (each(trios), g3 + g1)
  check_evening(three_stacks, [
    (trio, :fetch_at(1, true, each(2, 5, 8, 9, 10))),
    (pair, :fetch_at(3, false, 45)),  // This is one lift too many.
    (pair, :walk_to(6, 0)),
    (pair, :fetch_at(2, each(true, false), 60)),
  ])
}
