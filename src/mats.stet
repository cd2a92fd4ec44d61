// Which tiles a mat covers.
import ./ground { Side, Tile, Yard }

pub const max_height = 1000

pub type Height = Int where 1 <= it <= max_height

// `middle` is where a grandmother goes to lift the mat. A stack is one Mat, since its mats are all
// alike, and `height` says how many there are.
pub data Mat { tiles: List<Tile>, middle: Tile, height: Height = 1 }

pub type Shape = square | round | leaf | crescent

pub type Layout =
  | upright(at: Tile, columns: Side, rows: Side)
  | stretched(from: Tile, to: Tile, width: Side)

// A pattern of strands, which are true, and gaps that let the rain through.
pub data Weave { rows: List<List<Bool>> }
  where rows.size > 0, rows[0].size > 0, every row in rows { row.size == rows[0].size }

pub const solid = Weave { rows: [[true]] }

// The pattern repeats in every direction, from one copy whose middle is at `anchor`.
fn Weave.has_strand(self, anchor: Tile, tile: Tile) -> Bool {
  row = @rows[(tile.row - anchor.row + (@rows.size - 1) / 2).floor_mod(@rows.size)]
  row[(tile.column - anchor.column + (row.size - 1) / 2).floor_mod(row.size)]
}

// A shape is measured along its spine, which runs from tip to tip through (x, y), and across it.
data Frame { x: F64, y: F64, spine_east: F64, spine_south: F64, length: F64, width: F64 }

// Returns none if the mat is so thin or so open that it covers no tile.
pub fn spread(shape: Shape, layout: Layout, weave: Weave = solid) -> Mat? {
  claim if result is some(mat) { mat.tiles.has(mat.middle) }

  frame = Frame.of(shape, layout)
  (x, y) = center(layout)
  anchor = Tile { column: whole(x), row: whole(y) }
  tiles = frame.nearby_tiles()
    .filter(tile => frame.covers(shape, tile) and weave.has_strand(anchor, tile))
  middle = try tiles.min_by(tile => (F64(tile.column) - x).powi(2) + (F64(tile.row) - y).powi(2))
  Mat { tiles, middle }
}

// Reflects the mat from west to east, across the middle of the yard.
pub fn Mat.mirrored(self, yard: Yard) -> Mat {
  Mat {
    tiles: @tiles.map(tile => yard.mirror(tile)),
    middle: yard.mirror(@middle),
    height: @height,
  }
}

// A side with an even size has its extra tile to the east or the south of `at`.
fn center(layout: Layout) -> (F64, F64) {
  match layout {
    :upright(at, columns, rows) =>
      (F64(at.column) + F64(1 - columns % 2) / 2.0, F64(at.row) + F64(1 - rows % 2) / 2.0)
    :stretched(from, to, _) => (F64(from.column + to.column) / 2.0, F64(from.row + to.row) / 2.0)
  }
}

fn Frame.of(shape: Shape, layout: Layout) -> Frame {
  (x, y) = center(layout)
  match layout {
    :upright(_, columns, rows) => Frame {
      x,
      // A crescent hangs from its spine, so that runs along its top row.
      y: if shape == :crescent { y - F64(rows - 1) / 2.0 } else { y },
      spine_east: 1.0,
      spine_south: 0.0,
      length: F64(columns),
      width: F64(rows),
    }
    :stretched(from, to, width) => {
      east = F64(to.column - from.column)
      south = F64(to.row - from.row)
      span = (east * east + south * south).sqrt()
      (spine_east, spine_south) = if from == to { (1.0, 0.0) } else { (east / span, south / span) }

      // Along a row or a column, an even width needs the spine to run between two tiles. A crescent
      // lies all to one side of its spine, so it doesn't.
      aside = if width % 2 == 0 and shape != :crescent { 0.5 } else { 0.0 }
      Frame {
        x: if spine_east == 0.0 { x + aside } else { x },
        y: if spine_south == 0.0 { y + aside } else { y },
        spine_east,
        spine_south,
        length: span + 1.0,
        width: F64(width),
      }
    }
  }
}

// Lists a rectangle of tiles that holds the whole shape, in reading order.
fn Frame.nearby_tiles(self) -> List<Tile> {
  half_columns = @spine_east.abs() * @length / 2.0 + @spine_south.abs() * @width
  half_rows = @spine_south.abs() * @length / 2.0 + @spine_east.abs() * @width
  var tiles = List<Tile>()
  for row in whole(@y - half_rows)..=whole(@y + half_rows) {
    for column in whole(@x - half_columns)..=whole(@x + half_columns) {
      tiles.push(Tile { column, row })
    }
  }

  tiles
}

fn whole(position: F64) -> Int {
  position.floor().to_int() else panic("a mat is near the yard")
}

fn Frame.covers(self, shape: Shape, tile: Tile) -> Bool {
  east = F64(tile.column) - @x
  south = F64(tile.row) - @y
  along = (east * @spine_east + south * @spine_south) / (@length / 2.0)
  rightward = south * @spine_east - east * @spine_south
  fullness = 1.0 - along * along  // This is 1 in the middle, and 0 at the tips.
  if fullness <= 0.0 { return false }

  swell = (@width - 1.0) * fullness
  match shape {
    :square => -@width / 2.0 < rightward <= @width / 2.0
    // It's never thinner than a tile, or a narrow one would break up toward its tips.
    :round => rightward.abs() <= max(@width * fullness.sqrt(), 1.0) / 2.0
    :leaf => rightward.abs() <= (swell + 1.0) / 2.0
    :crescent => {
      // The hollow closes at the centers of the tip tiles, so that the crescent covers them.
      tip_fullness = 1.0 - (1.0 - 1.0 / @length).powi(2)
      0.6 * (@width - 1.0) * (fullness - tip_fullness) - 0.5 < rightward <= swell + 0.5
    }
  }
}
