// Which tiles a mat covers.
import ./ground { Offset, Side, Tile, Yard }
import ./pieces
import ./spines { Spine }

pub const max_height = 1000

pub type Height = Int where 1 <= it <= max_height

// `middle` is where a grandmother goes to lift the mat. A stack is one Mat, since its mats are all
// alike, and `height` says how many there are.
pub data Mat { tiles: List<Tile>, middle: Tile, height: Height = 1 }

pub type Shape = square | round | leaf | crescent

pub type Layout =
  | upright(at: Tile, columns: Side, rows: Side)
  | stretched(from: Tile, to: Tile, width: Side)

// A pattern of strands, which are true, and gaps that let the rain through.
pub data Weave { rows: List<List<Bool>> }
  where rows.size > 0, rows[0].size > 0, every row in rows { row.size == rows[0].size }

pub const solid = Weave { rows: [[true]] }

// The pattern repeats in every direction, from one copy whose middle is at `anchor`.
fn Weave.has_strand(self, anchor: Tile, tile: Tile) -> Bool {
  row = @rows[(tile.row - anchor.row + (@rows.size - 1) / 2).floor_mod(@rows.size)]
  row[(tile.column - anchor.column + (row.size - 1) / 2).floor_mod(row.size)]
}

// A shape is measured along its spine, which runs from tip to tip, and across it. `length` and
// `width` are in tiles.
data Frame { spine: Spine, length: F64, width: Side }

// The way that a spine runs, as a step that's one tile long.
data Slant { east: F64, south: F64 }

// Returns none if the mat is so thin or so open that it covers no tile.
pub fn spread(shape: Shape, layout: Layout, weave: Weave = solid) -> Mat? {
  claim if result is some(mat) { mat.tiles.has(mat.middle) }

  // No strand is nearer the center than the middle is.
  claim if result is some(mat) and Frame.of(shape, layout) returns laid {
    every tile in mat.tiles {
      not laid.spine.lies_nearer(tile, mat.middle, shape.center_depth(laid.width))
    }
  }

  frame = Frame.of(shape, layout)
  anchor = layout.anchor()
  var tiles = frame.covered_tiles(shape)
  pieces.join(edit tiles, frame.spine.heading)
  if weave != solid { tiles = tiles.filter(tile => weave.has_strand(anchor, tile)) }

  // The tiles are still in reading order, and `nearest` gives a tie to the first. That's what makes
  // the northmost strand win, and then the westmost.
  middle = try frame.spine.nearest(tiles, shape.center_depth(frame.width))
  Mat { tiles, middle }
}

// Reflects the mat from west to east, across the middle of the yard.
pub fn Mat.mirrored(self, yard: Yard) -> Mat {
  Mat {
    tiles: @tiles.map(tile => yard.mirror(tile)),
    middle: yard.mirror(@middle),
    height: @height,
  }
}

// Where the middle of the weave goes.
fn Layout.anchor(self) -> Tile {
  match self {
    :upright(at, _, _) => at
    :stretched(from, to, _) => Tile {
      column: (from.column + to.column).floor_div(2),
      row: (from.row + to.row).floor_div(2),
    }
  }
}

fn Frame.of(shape: Shape, layout: Layout) -> Frame {
  match layout {
    :upright(at, columns, rows) => {
      // A side with an even size has its extra tile to the east or the south of `at`. A crescent
      // hangs from its spine, so that runs along its top row.
      spine = Spine {
        x: 2 * at.column + 1 - columns % 2,
        y: 2 * at.row + 1 - rows % 2 - shape.center_depth(rows),
        heading: eastward,
      }

      Frame { spine, length: F64(columns), width: rows }
    }
    :stretched(from, to, width) => {
      span = from.offset_to(to)
      heading = if from == to { eastward } else { span }

      // Along a row or a column, an even width needs the spine to run between two tiles. A crescent
      // lies all to one side of its spine, so it doesn't.
      aside = if width % 2 == 0 and shape != :crescent { 1 } else { 0 }
      spine = Spine {
        x: from.column + to.column + if heading.east == 0 { aside } else { 0 },
        y: from.row + to.row + if heading.south == 0 { aside } else { 0 },
        heading,
      }

      Frame { spine, length: F64(span.length_squared()).sqrt() + 1.0, width }
    }
  }
}

const eastward = Offset { east: 1, south: 0 }

// How many half tiles the shape's center is to the right of its spine.
fn Shape.center_depth(self, width: Side) -> Int {
  if self == :crescent { width - 1 } else { 0 }
}

fn Slant.of(heading: Offset) -> Slant {
  length = F64(heading.length_squared()).sqrt()
  Slant { east: F64(heading.east) / length, south: F64(heading.south) / length }
}

// Searches a rectangle that holds the whole shape, in reading order.
fn Frame.covered_tiles(self, shape: Shape) -> List<Tile> {
  slant = Slant.of(@spine.heading)
  (x, y) = (in_tiles(@spine.x), in_tiles(@spine.y))
  half_columns = slant.east.abs() * @length / 2.0 + slant.south.abs() * F64(@width)
  half_rows = slant.south.abs() * @length / 2.0 + slant.east.abs() * F64(@width)
  var tiles = List<Tile>()
  for row in whole(y - half_rows)..=whole(y + half_rows) {
    for column in whole(x - half_columns)..=whole(x + half_columns) {
      tile = Tile { column, row }
      if @covers(shape, slant, tile) { tiles.push(tile) }
    }
  }

  tiles
}

fn in_tiles(half_tiles: Int) -> F64 { F64(half_tiles) / 2.0 }

fn whole(position: F64) -> Int {
  position.floor().to_int() else panic("a mat is near the yard")
}

// A crescent's hollow is this share as deep as its outer curve.
const hollow_share = 0.6

// The curves have to stay in floats, with their arithmetic in this order. Rounding decides a tile
// whose center is exactly on one, so working them out any other way would change people's pictures.
fn Frame.covers(self, shape: Shape, slant: Slant, tile: Tile) -> Bool {
  east = F64(tile.column) - in_tiles(@spine.x)
  south = F64(tile.row) - in_tiles(@spine.y)
  along = (east * slant.east + south * slant.south) / (@length / 2.0)
  rightward = south * slant.east - east * slant.south
  fullness = 1.0 - along * along  // This is 1 in the middle, and 0 at the tips.
  if fullness <= 0.0 { return false }

  width = F64(@width)
  swell = (width - 1.0) * fullness
  match shape {
    :square => @spine.is_in_band(tile, @width)
    // It's never thinner than a tile, or a narrow one would break up toward its tips.
    :round => rightward.abs() <= max(width * fullness.sqrt(), 1.0) / 2.0
    :leaf => rightward.abs() <= (swell + 1.0) / 2.0
    :crescent => {
      // The hollow closes at the centers of the tip tiles, so that the crescent covers them.
      tip_fullness = 1.0 - (1.0 - 1.0 / @length).powi(2)
      hollow_share * (width - 1.0) * (fullness - tip_fullness) - 0.5 < rightward <= swell + 0.5
    }
  }
}
