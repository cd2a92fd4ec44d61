// The yard, its tiles and the compass.

pub const max_side = 1000

pub type Side = Int where 1 <= it <= max_side

// Column 1 is at the west fence, and row 1 is at the north fence.
pub data Tile { column: Int, row: Int }

pub Tile is Shown {
  fn text(self) -> Text { "{@column},{@row}" }
}

pub data Offset { east: Int, south: Int }

// A diagonal step counts as one.
pub fn Offset.steps(self) -> Int { max(@east.abs(), @south.abs()) }

// This is as the crow flies.
pub fn Offset.length_squared(self) -> Int { @east * @east + @south * @south }

pub fn Tile.plus(self, offset: Offset) -> Tile {
  Tile { column: @column + offset.east, row: @row + offset.south }
}

pub fn Tile.offset_to(self, other: Tile) -> Offset {
  Offset { east: other.column - @column, south: other.row - @row }
}

// The cases go clockwise.
pub table Direction | eastward: Int | southward: Int {
  north             | 0             | -1
  northeast         | 1             | -1
  east              | 1             | 0
  southeast         | 1             | 1
  south             | 0             | 1
  southwest         | -1            | 1
  west              | -1            | 0
  northwest         | -1            | -1
}

pub fn Direction.times(self, steps: Int) -> Offset {
  Offset { east: @eastward * steps, south: @southward * steps }
}

pub data Yard { columns: Side, rows: Side }

pub fn Yard.has(self, tile: Tile) -> Bool {
  1 <= tile.column <= @columns and 1 <= tile.row <= @rows
}

pub fn Yard.is_on_edge(self, tile: Tile) -> Bool {
  // The nearest fence is right beside it.
  claim result
    == (min(min(tile.column - 1, @columns - tile.column), min(tile.row - 1, @rows - tile.row)) == 0)

  @has(tile) and (tile.column == 1 or tile.column == @columns or tile.row == 1 or tile.row == @rows)
}

pub fn Yard.mirror(self, tile: Tile) -> Tile { Tile { ..tile, column: @columns + 1 - tile.column } }

// Makes a value for each tile, in rows from north to south.
pub fn Yard.grid<T>(self, make: fn(Tile) -> T) -> List<List<T>> {
  List.filled_by(@rows, y => List.filled_by(@columns, x => make(Tile {
    column: x + 1,
    row: y + 1,
  })))
}

pub spec fn Yard.is_grid<T>(self, grid: [List<T>]) -> Bool {
  grid.size == @rows and every row in grid { row.size == @columns }
}

test "a yard's tiles are counted from 1" {
  yard = Yard { columns: 3, rows: 2 }
  expect yard.has(Tile { column: 1, row: 1 }) and yard.has(Tile { column: 3, row: 2 })
  for (column, row) in [(0, 1), (1, 0), (4, 2), (3, 3)] {
    expect not yard.has(Tile { column, row })
  }
}
