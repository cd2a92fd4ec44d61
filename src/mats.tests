fn tile(column: Int, row: Int) -> Tile { Tile { column, row } }

// Draws the mat in a yard of 9 by 5, with `@` for its middle.
fn sketch(spread_mat: Mat?) -> Text {
  mat = spread_mat else return "nothing"
  expect mat.tiles.all(covered => Yard { columns: 9, rows: 5 }.has(covered))
  List
    .filled_by(5, row => {
      List
        .filled_by(9, column => {
          here = tile(column + 1, row + 1)
          if here == mat.middle { "@" } else if mat.tiles.has(here) { "x" } else { "." }
        })
        .join("")
    })
    .join("\n")
}

test "an even side has its extra tile to the east or the south" {
  expect sketch(spread(:square, :upright(tile(3, 2), 4, 2))) == """
    .........
    .x@xx....
    .xxxx....
    .........
    .........
    """
}

test "a round mat" {
  expect sketch(spread(:round, :upright(tile(5, 3), 9, 5))) == """
    ..xxxxx..
    xxxxxxxxx
    xxxx@xxxx
    xxxxxxxxx
    ..xxxxx..
    """
}

test "a thin round mat has no breaks in it" {
  expect sketch(spread(:round, :stretched(tile(1, 1), tile(9, 3), 1))) == """
    xxx......
    ..xx@xx..
    ......xxx
    .........
    .........
    """
}

test "a leaf comes to a point at each tip" {
  expect sketch(spread(:leaf, :stretched(tile(1, 3), tile(9, 3), 5))) == """
    ..xxxxx..
    .xxxxxxx.
    xxxx@xxxx
    .xxxxxxx.
    ..xxxxx..
    """
}

test "a stretched mat with an even width is that wide, with its extra tile to the east or south" {
  expect sketch(spread(:leaf, :stretched(tile(1, 1), tile(9, 1), 2))) == """
    xxxx@xxxx
    xxxxxxxxx
    .........
    .........
    .........
    """
  expect sketch(spread(:square, :stretched(tile(1, 1), tile(1, 3), 2))) == """
    xx.......
    @x.......
    xx.......
    .........
    .........
    """
}

test "a crescent bows to the right of the line from tip to tip" {
  expect sketch(spread(:crescent, :stretched(tile(9, 5), tile(1, 5), 4))) == """
    .........
    ...xxx...
    .xxxxxxx.
    xxxx@xxxx
    x.......x
    """
  expect spread(:crescent, :upright(tile(5, 3), 9, 3))?.tiles
    == spread(:crescent, :stretched(tile(1, 2), tile(9, 2), 3))?.tiles
}

test "a mat may lie at a slant, and be mirrored" {
  mat = spread(:square, :stretched(tile(1, 1), tile(5, 5), 1))
  expect sketch(mat.map(it => it.mirrored(Yard { columns: 9, rows: 5 }))) == """
    ........x
    .......x.
    ......@..
    .....x...
    ....x....
    """
}

type Small = Int where 1 <= it <= 12

test "a square mat has exactly the size that it's given" (columns: Small, rows: Small) {
  expect spread(:square, :upright(tile(20, 20), columns, rows))?.tiles.size == columns * rows
}

test "a mat along a row or a column has the length and the width that it's given" {
  shape = each(Shape.square, Shape.round, Shape.leaf)
  way = each(
    ground.Direction.north, ground.Direction.east, ground.Direction.south, ground.Direction.west,
  )
  for length in 2..=14 {
    for width in 1..=8 {
      (from, to) = (tile(0, 0), tile(0, 0).plus(way.times(length - 1)))
      mat = spread(shape, :stretched(from, to, width)) else panic("it covers nothing")
      expect mat.tiles.has(from) and mat.tiles.has(to)
      along = mat.tiles.map(it => it.column * way.eastward + it.row * way.southward)
      expect along.min() == 0 and along.max() == length - 1

      // With an even length, a curved mat's widest point is between tiles, so it may fall short.
      across = mat.tiles.map(it => if way.eastward == 0 { it.column } else { it.row })
      (first, last) = (-((width - 1) / 2), width / 2)
      expect across.all(it => first <= it <= last)
      if shape == :square or length % 2 == 1 { expect across.has(first) and across.has(last) }
    }
  }
}

test "a stretched mat covers both of its tips, and its middle" (
  shape: Shape,
  column: Small,
  row: Small,
  width: Small,
) {
  (from, to) = (tile(6, 6), tile(column, row))
  mat = spread(shape, :stretched(from, to, width)) else panic("it covers nothing")
  expect mat.tiles.has(from) and mat.tiles.has(to) and mat.tiles.has(mat.middle)
}

// Crescents are left out, since a crescent bows away from this line.
test "a mat covers every tile within half a tile of the line between its tips" {
  shape = each(Shape.square, Shape.round, Shape.leaf)
  width: Side = each(1, 2, 3)
  for east in -15..=15 {
    for south in -15..=15 {
      mat = spread(shape, :stretched(tile(0, 0), tile(east, south), width))
        else panic("it covers nothing")
      for column in min(east, 0)..=max(east, 0) {
        for row in min(south, 0)..=max(south, 0) {
          is_near = 4 * (column * south - row * east).pow(2) < east * east + south * south
          if is_near { expect mat.tiles.has(tile(column, row)) }
        }
      }
    }
  }
}

test "a weave repeats outward from the mat's middle, and she lifts it by a strand" {
  ring = Weave { rows: [[true, true, true], [true, false, true], [true, true, true]] }
  expect sketch(spread(:square, :upright(tile(5, 3), 7, 5), ring)) == """
    .xxxxxxx.
    .xxx@xxx.
    ..xx.xx..
    .xxxxxxx.
    .xxxxxxx.
    """
}

test "a deep crescent's middle is in its bow, whether it's upright or stretched" {
  layout = each(Layout.upright(tile(10, 10), 9, 9), Layout.stretched(tile(6, 6), tile(14, 6), 9))
  expect spread(:crescent, layout)?.middle == tile(10, 10)
}
