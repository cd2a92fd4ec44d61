// When the rain reaches each tile, and how hard it falls there.
import random
import ./ground { Direction, Offset, Tile, Yard }

const heaviest_drops = 1000
const streak_length = 7

// The storm's front reaches the near fence at beat 0, and the far one `crossing` beats later.
pub data Storm { from: Direction, crossing: u32 = 0 }

// Rain slants, so a mat that's held overhead shelters the ground this far from what's below it.
pub fn Storm.slant(self) -> Offset { @from.times(-1) }

// Returns the first beat in which rain falls on the tile.
pub fn Storm.arrival(self, yard: Yard, tile: Tile) -> Int {
  span = @from.eastward.abs() * (yard.columns - 1) + @from.southward.abs() * (yard.rows - 1)
  if span == 0 { return 0 }

  depth = tiles_from_fence(@from.eastward, tile.column, yard.columns)
    + tiles_from_fence(@from.southward, tile.row, yard.rows)
  Int(@crossing) * depth / span
}

// Measures along one axis from the fence that faces the storm, if either does.
fn tiles_from_fence(toward_storm: Int, position: Int, side: Int) -> Int {
  if toward_storm < 0 { position - 1 } else if toward_storm > 0 { side - position } else { 0 }
}

// Returns the drops that fall toward the tile in each beat. The rain comes in faint streaks that
// run with the wind, which is what makes the mosaic glimmer.
pub fn Storm.drops(self, tile: Tile) -> Int {
  lane = tile.column * @from.southward - tile.row * @from.eastward
  along = if @from.southward == 0 { tile.column } else { tile.row }
  streak = (along + scatter(lane, 0, streak_length)) / streak_length
  heaviest_drops - scatter(lane, streak + 1, 5) - scatter(tile.column, tile.row, 4)
}

// Returns a number below `count` that looks random, but depends only on the arguments.
fn scatter(first: Int, second: Int, count: Int) -> Int {
  var generator = random.stream(first, second)
  generator.below(count)
}

test "the front crosses from the side that it comes from" {
  yard = Yard { columns: 5, rows: 3 }
  corners = [(1, 1), (5, 1), (5, 3), (1, 3)].map(((column, row)) => Tile { column, row })
  (from, expected) = each(
    (Direction.north, [0, 0, 12, 12]),
    (Direction.east, [12, 0, 0, 12]),
    (Direction.south, [12, 12, 0, 0]),
    (Direction.west, [0, 12, 12, 0]),
    (Direction.northwest, [0, 8, 12, 4]),
    (Direction.southwest, [4, 12, 8, 0]),
  )
  expect corners.map(tile => Storm { from, crossing: 12 }.arrival(yard, tile)) == expected
}

test "a yard that's one tile deep is reached at once" {
  storm = Storm { from: :north, crossing: 9 }
  expect storm.arrival(Yard { columns: 4, rows: 1 }, Tile { column: 4, row: 1 }) == 0
}

test "the streaks vary the rain by less than one part in a hundred" (
  from: Direction,
  column: ground.Side,
  row: ground.Side,
) {
  expect 990 < Storm { from }.drops(Tile { column, row }) <= 1000
}
