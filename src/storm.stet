// When the rain reaches each tile, and how hard it falls there.
import random
import ./ground { Direction, Offset, Tile, Yard }

const heaviest_drops = 1000
const streak_length = 7

// The storm's front reaches the near fence at beat 0, and the far one `crossing` beats later.
pub data Storm { from: Direction, crossing: u32 = 0 }

// Rain slants, so a mat that's held overhead shelters the ground this far from what's below it.
pub fn Storm.slant(self) -> Offset {
  claim result == downwind(@from)

  @from.times(-1)
}

// The claims spell the compass out again, so that they don't share a slip with `Direction`'s table.
pub spec fn downwind(from: Direction) -> Offset {
  Offset {
    east: match from {
      :northwest | :west | :southwest => 1
      :north | :south => 0
      :northeast | :east | :southeast => -1
    },
    south: match from {
      :northwest | :north | :northeast => 1
      :west | :east => 0
      :southwest | :south | :southeast => -1
    },
  }
}

// Returns how far the front travels before it gets to the tile, and how far it goes on after that.
spec fn front_distances(from: Direction, yard: Yard, tile: Tile) -> (Int, Int) {
  (to_north, to_south) = (tile.row - 1, yard.rows - tile.row)
  (to_west, to_east) = (tile.column - 1, yard.columns - tile.column)
  match from {
    :north => (to_north, to_south)
    :northeast => (to_north + to_east, to_south + to_west)
    :east => (to_east, to_west)
    :southeast => (to_south + to_east, to_north + to_west)
    :south => (to_south, to_north)
    :southwest => (to_south + to_west, to_north + to_east)
    :west => (to_west, to_east)
    :northwest => (to_north + to_west, to_south + to_east)
  }
}

// Returns the first beat in which rain falls on the tile.
pub fn Storm.arrival(self, yard: Yard, tile: Tile) -> Int {
  // The front moves at an even speed, and no tile waits for longer than the crossing takes.
  claim if yard.has(tile) {
    (behind, ahead) = front_distances(@from, yard, tile)
    result == if behind == 0 { 0 } else { @crossing * behind / (behind + ahead) }
  }

  claim if yard.has(tile) { 0 <= result <= @crossing }

  span = @from.eastward.abs() * (yard.columns - 1) + @from.southward.abs() * (yard.rows - 1)
  if span == 0 { return 0 }

  depth = tiles_from_fence(@from.eastward, tile.column, yard.columns)
    + tiles_from_fence(@from.southward, tile.row, yard.rows)
  Int(@crossing) * depth / span
}

pub proof fn rain_comes_from_upwind(storm: Storm, yard: Yard, tile: Tile, next: Tile) {
  require yard.has(tile), yard.has(next), tile.offset_to(next) == downwind(storm.from)
  claim storm.arrival(yard, tile) <= storm.arrival(yard, next)
}

// Measures along one axis from the fence that faces the storm, if either does.
fn tiles_from_fence(toward_storm: Int, position: Int, side: Int) -> Int {
  if toward_storm < 0 { position - 1 } else if toward_storm > 0 { side - position } else { 0 }
}

// Returns the drops that fall toward the tile in each beat. The rain comes in faint streaks that
// run with the wind, which is what makes the mosaic glimmer.
pub fn Storm.drops(self, tile: Tile) -> Int {
  // It rains on every tile, and the streaks vary that by less than 1%.
  claim 990 < result <= 1000

  lane = tile.column * @from.southward - tile.row * @from.eastward
  along = if @from.southward == 0 { tile.column } else { tile.row }
  streak = (along + scatter(lane, 0, streak_length)) / streak_length
  heaviest_drops - scatter(lane, streak + 1, 5) - scatter(tile.column, tile.row, 4)
}

// Returns a number below `count` that looks random, but depends only on the arguments.
fn scatter(first: Int, second: Int, count: Int) -> Int {
  var generator = random.stream(first, second)
  generator.below(count)
}

test "the front crosses from the side that it comes from" {
  yard = Yard { columns: 5, rows: 3 }
  corners = [(1, 1), (5, 1), (5, 3), (1, 3)].map(((column, row)) => Tile { column, row })
  (from, expected) = each(
    (Direction.north, [0, 0, 12, 12]),
    (Direction.east, [12, 0, 0, 12]),
    (Direction.south, [12, 12, 0, 0]),
    (Direction.west, [0, 12, 12, 0]),
    (Direction.northwest, [0, 8, 12, 4]),
    (Direction.southwest, [4, 12, 8, 0]),
  )
  expect corners.map(tile => Storm { from, crossing: 12 }.arrival(yard, tile)) == expected
}

test "a yard that's one tile deep is reached at once" {
  storm = Storm { from: :north, crossing: 9 }
  expect storm.arrival(Yard { columns: 4, rows: 1 }, Tile { column: 4, row: 1 }) == 0
}

test "the streaks vary the rain by less than one part in a hundred" (
  from: Direction,
  column: ground.Side,
  row: ground.Side,
) {
  expect 990 < Storm { from }.drops(Tile { column, row }) <= 1000
}

test "the streaks run with the wind" {
  storm = Storm { from: each(Direction.all) }
  with_wind = storm.from.times(1)
  across_wind = Offset { east: with_wind.south, south: -with_wind.east }
  tiles = Yard { columns: 30, rows: 30 }.grid(tile => tile).flat_map(row => copy row)
  unevenness = [with_wind, across_wind].map(step => {
    tiles.sum(tile => (storm.drops(tile) - storm.drops(tile.plus(step))).abs())
  })

  expect 5 * unevenness[0] < 4 * unevenness[1]
}
