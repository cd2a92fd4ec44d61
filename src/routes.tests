// A model of routes, written from README.md. It spells a route out as plain walks, by turning and
// mirroring each step on its own, and each woman of a company has to go the same way with either.
import ./evening
import ./script

// A step in each direction, as tiles to the east and to the south. They go clockwise.
table Way   | step: (Int, Int) {
  north     | (0, -1)
  northeast | (1, -1)
  east      | (1, 0)
  southeast | (1, 1)
  south     | (0, 1)
  southwest | (-1, 1)
  west      | (-1, 0)
  northwest | (-1, -1)
}

table Turn      | words: Str      | eighths: Int {
  straight      | ""              | 0
  turning_right | "turning right" | 2
  turning_left  | "turning left"  | 6
  veering_right | "veering right" | 1
  veering_left  | "veering left"  | 7
}

type Few = Int where 1 <= it <= 3

data Manner {
  times: Few,
  facing: Way,
  turn: Turn,
  is_growing: Bool,
  is_mirrored: Bool,
  is_upside_down: Bool,
  is_fanning_out: Bool,
  is_in_pairs: Bool,
}

// A company of one is a woman who's called alone.
type Company = Int where it is 1 | 2 | 4 | 8

// She's one of a company, of whom the first is 1.
data Woman { number: Int, of: Company }

data Leg { steps: Int, way: Way }
data Walk { main: Leg, aside: Leg }

fn Walk.words(self) -> Text {
  "walk {@main.steps} {@main.way.name} by {@aside.steps} {@aside.way.name}"
}

fn Manner.words(self) -> Text {
  var said = "{@times} times, facing {@facing.name}, {@turn.words}"
  if @is_growing { said += ", growing" }
  if @is_mirrored { said += ", mirrored" }
  if @is_upside_down { said += ", upside down" }
  if @is_fanning_out { said += ", fanning out" }
  if @is_in_pairs { said += ", in pairs" }
  said
}

// Returns the leg as it's walked in a repeat, of which the first is 1.
fn Manner.change(self, leg: Leg, repeat: Int, her: Woman) -> Leg {
  var step = leg.way.step
  var eighths = Int(@facing) + @turn.eighths * (repeat - 1)
  if @is_fanning_out {
    for _ in 1..her.number { eighths += 8 / her.of }
  }

  for _ in 0..eighths { step = ((step.0 - step.1).sign(), (step.0 + step.1).sign()) }

  if @is_mirrored != (@is_in_pairs and her.number % 2 == 0) { step = (-step.0, step.1) }
  if @is_upside_down { step = (step.0, -step.1) }
  Leg {
    steps: if @is_growing { leg.steps * repeat } else { leg.steps },
    way: Way.all.first_where(way => way.step == step) else panic("it's still a step"),
  }
}

fn Manner.spell_out(self, route: [Walk], her: Woman) -> List<Walk> {
  var walks = List<Walk>()
  for repeat in 1..=@times {
    for walk in route {
      walks.push(Walk {
        main: @change(walk.main, repeat, her),
        aside: @change(walk.aside, repeat, her),
      })
    }
  }

  walks
}

// Returns the tile that's furthest northwest from which the walks stay in the yard. They can cover
// 504 tiles, so its middle won't do.
fn start_for(walks: [Walk]) -> Text {
  var east = 0, south = 0, column = 1, row = 1
  for walk in walks {
    east += walk.main.steps * walk.main.way.step.0 + walk.aside.steps * walk.aside.way.step.0
    south += walk.main.steps * walk.main.way.step.1 + walk.aside.steps * walk.aside.way.step.1
    column = max(column, 1 - east)
    row = max(row, 1 - south)
  }

  "{column},{row}"
}

// Returns each tile that each of G1, G2 and the rest comes to, and when.
fn journeys(size: Company, lines: Str) -> List<List<Text>> {
  names = List.filled_by(size, i => "G{i + 1}")
  var source = "The yard is 1000 by 1000.\nThe storm comes from the west.\n"
  for name in names {
    source += "Grandmother {name} comes out at 1,1, and takes 2 beats a step.\n"
  }

  if size > 1 { source += "Gather {names.join(", ")} as all.\n" }
  plan = script.read(source + lines)
  evening.pass(plan).journeys
    .map(her => her.stances.map(stance => "{stance.tile} at {stance.beat}"))
}

fn check_routes(
  legs: [(Few, Way, Few, Way); 4],
  inner_manner: Manner,
  outer_manner: Manner,
  size: Company,
) {
  walks = legs.map(((steps, way, other_steps, other_way)) => Walk {
    main: Leg { steps, way },
    aside: Leg { steps: other_steps, way: other_way },
  })

  routes = """
    Teach the inner:
      {walks[0].words()}, and {walks[1].words()}.
    Teach the outer:
      {walks[2].words()}.
      Follow the inner {inner_manner.words()}, and {walks[3].words()}.
    """

  var starts = "", calls = ""
  for number in 1..=size {
    her = Woman { number, of: size }
    var outer: List<Walk> = [walks[2]]
    outer.append(inner_manner.spell_out(walks[..2], her))
    outer.push(walks[3])
    spelled_out = outer_manner.spell_out(outer, her)
    starts += "G{number}, walk to {start_for(spelled_out)}.\n"
    calls += "G{number}, {spelled_out.map(walk => walk.words()).join(", ")}.\n"
  }

  call = "{if size > 1 { "All" } else { "G1" }}, follow the outer {outer_manner.words()}."
  expect journeys(size, "{routes}\n{starts}{call}") == journeys(size, starts + calls)
}

test "routes inside routes, in any manner, go where their walks would if they were spelled out" (
  legs: [(Few, Way, Few, Way); 4],
  inner_manner: Manner,
  outer_manner: Manner,
  size: Company,
) {
  check_routes(legs, inner_manner, outer_manner, size)
}

test "so does the longest of them" {
  manner = Manner {
    times: 3,
    facing: :west,
    turn: :straight,
    is_growing: true,
    is_mirrored: false,
    is_upside_down: false,
    is_fanning_out: each(false, true),
    is_in_pairs: each(false, true),
  }

  check_routes([(3, :southeast, 3, :southeast); 4], manner, manner, each(1, 2, 4, 8))
}
