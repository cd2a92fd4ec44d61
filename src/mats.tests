import ./helpers { outcome, tile }

// Draws the mat in a yard of 9 by 5, with `@` for its middle.
fn sketch(spread_mat: Mat?) -> Text {
  mat = spread_mat else return "nothing"
  expect mat.tiles.all(covered => Yard { columns: 9, rows: 5 }.has(covered))
  List
    .filled_by(5, row => {
      List
        .filled_by(9, column => {
          here = tile(column + 1, row + 1)
          if here == mat.middle { "@" } else if mat.tiles.has(here) { "x" } else { "." }
        })
        .join("")
    })
    .join("\n")
}

test "an even side has its extra tile to the east or the south" {
  expect sketch(spread(:square, :upright(tile(3, 2), 4, 2))) == """
    .........
    .x@xx....
    .xxxx....
    .........
    .........
    """
}

test "a round mat" {
  expect sketch(spread(:round, :upright(tile(5, 3), 9, 5))) == """
    ..xxxxx..
    xxxxxxxxx
    xxxx@xxxx
    xxxxxxxxx
    ..xxxxx..
    """
}

test "a thin round mat has no breaks in it" {
  expect sketch(spread(:round, :stretched(tile(1, 1), tile(9, 3), 1))) == """
    xxx......
    ..xx@xx..
    ......xxx
    .........
    .........
    """
}

test "a leaf comes to a point at each tip" {
  expect sketch(spread(:leaf, :stretched(tile(1, 3), tile(9, 3), 5))) == """
    ..xxxxx..
    .xxxxxxx.
    xxxx@xxxx
    .xxxxxxx.
    ..xxxxx..
    """
}

test "a stretched mat with an even width is that wide, with its extra tile to the east or south" {
  expect sketch(spread(:leaf, :stretched(tile(1, 1), tile(9, 1), 2))) == """
    xxxx@xxxx
    xxxxxxxxx
    .........
    .........
    .........
    """
  expect sketch(spread(:square, :stretched(tile(1, 1), tile(1, 3), 2))) == """
    xx.......
    @x.......
    xx.......
    .........
    .........
    """
}

test "a crescent bows to the right of the line from tip to tip" {
  expect sketch(spread(:crescent, :stretched(tile(9, 5), tile(1, 5), 4))) == """
    .........
    ...xxx...
    .xxx@xxx.
    xxxxxxxxx
    x.......x
    """
  expect spread(:crescent, :upright(tile(5, 3), 9, 3))?.tiles
    == spread(:crescent, :stretched(tile(1, 2), tile(9, 2), 3))?.tiles
}

test "a mat may lie at a slant, and be mirrored" {
  mat = spread(:square, :stretched(tile(1, 1), tile(5, 5), 1))
  expect sketch(mat.map(it => it.mirrored(Yard { columns: 9, rows: 5 }))) == """
    ........x
    .......x.
    ......@..
    .....x...
    ....x....
    """
}

type Small = Int where 1 <= it <= 12

test "a square mat has exactly the size that it's given" (columns: Small, rows: Small) {
  expect spread(:square, :upright(tile(20, 20), columns, rows))?.tiles.size == columns * rows
}

test "a mat along a row or a column has the length and the width that it's given" {
  shape = each(Shape.square, Shape.round, Shape.leaf)
  way = each(
    ground.Direction.north, ground.Direction.east, ground.Direction.south, ground.Direction.west,
  )
  for length in 2..=14 {
    for width in 1..=8 {
      (from, to) = (tile(0, 0), tile(0, 0).plus(way.times(length - 1)))
      mat = spread(shape, :stretched(from, to, width)) else panic("it covers nothing")
      expect mat.tiles.has(from) and mat.tiles.has(to)
      along = mat.tiles.map(it => it.column * way.eastward + it.row * way.southward)
      expect along.min() == 0 and along.max() == length - 1

      // With an even length, a curved mat's widest point is between tiles, so it may fall short.
      across = mat.tiles.map(it => if way.eastward == 0 { it.column } else { it.row })
      (first, last) = (-((width - 1) / 2), width / 2)
      expect across.all(it => first <= it <= last)
      if shape == :square or length % 2 == 1 { expect across.has(first) and across.has(last) }
    }
  }
}

test "a stretched mat covers both of its tips, and its middle" (
  shape: Shape,
  column: Small,
  row: Small,
  width: Small,
) {
  (from, to) = (tile(6, 6), tile(column, row))
  mat = spread(shape, :stretched(from, to, width)) else panic("it covers nothing")
  expect mat.tiles.has(from) and mat.tiles.has(to) and mat.tiles.has(mat.middle)
}

// Crescents are left out, since a crescent bows away from this line.
test "a mat covers every tile within half a tile of the line between its tips" {
  shape = each(Shape.square, Shape.round, Shape.leaf)
  width: Side = each(1, 2, 3)
  for east in -15..=15 {
    for south in -15..=15 {
      mat = spread(shape, :stretched(tile(0, 0), tile(east, south), width))
        else panic("it covers nothing")
      for column in min(east, 0)..=max(east, 0) {
        for row in min(south, 0)..=max(south, 0) {
          is_near = 4 * (column * south - row * east).pow(2) < east * east + south * south
          if is_near { expect mat.tiles.has(tile(column, row)) }
        }
      }
    }
  }
}

test "a weave repeats outward from the mat's middle, and she lifts it by a strand" {
  ring = Weave { rows: [[true, true, true], [true, false, true], [true, true, true]] }
  expect sketch(spread(:square, :upright(tile(5, 3), 7, 5), ring)) == """
    .xxxxxxx.
    .xxx@xxx.
    ..xx.xx..
    .xxxxxxx.
    .xxxxxxx.
    """
}

test "a deep crescent's middle is in its bow, whether it's upright or stretched" {
  layout = each(Layout.upright(tile(10, 10), 9, 9), Layout.stretched(tile(6, 6), tile(14, 6), 9))
  expect spread(:crescent, layout)?.middle == tile(10, 10)
}

test "stretched mats are fetched by the strands nearest their centers" {
  expect outcome("""
    The yard is 40 by 30.
    The storm comes from the west.
    Weave the bars:
      x
      .
      x
      x
    Spread the veil, square, 4 wide, from 8,10 to 12,10, woven like the bars.
    Spread the moon, a crescent, 9 wide, from 6,6 to 14,6.
    Grandmothers Ina and Oda come out at 10,30, and take 1 beat a step.
    Ina, fetch the veil at beat 19!
    Oda, fetch the moon!
    """)
    == """
      beat 19: Ina lifts the veil (line 11)
      beat 20: Oda lifts the moon (line 12)
      beat 38: Ina is indoors
      beat 40: Oda is indoors
      """
}

test "a mat that's spread opposite is fetched by the mirror image of its twin's middle" {
  expect outcome("""
    The yard is 12 by 5.
    The storm comes from the west.
    Spread the dusk, square, 4 by 2, at 3,2.
    Spread the dawn opposite the dusk.
    Grandmother Ina comes out at 1,2, and takes 1 beat a step.
    Ina, fetch the dusk, and fetch the dawn!
    """)
    == "beat  2: Ina lifts the dusk (line 6)\nbeat 13: Ina lifts the dawn (line 6)\nbeat 22: Ina is indoors"
}

// Works out a stretched mat's center from its words, in floats, where the code has whole numbers.
fn center_by_hand(shape: Shape, from: Tile, to: Tile, width: Int) -> (F64, F64) {
  (x, y) = (F64(from.column + to.column) / 2.0, F64(from.row + to.row) / 2.0)
  if shape == :crescent {
    heading = F64(to.row - from.row).atan2(F64(to.column - from.column))
    depth = F64(width - 1) / 2.0
    return (x - depth * heading.sin(), y + depth * heading.cos())
  }

  if width % 2 == 0 and from.row == to.row { return (x, y + 0.5) }
  if width % 2 == 0 and from.column == to.column { return (x + 0.5, y) }
  (x, y)
}

// In mats as small as these, only rounding parts two distances by less than a billionth.
fn check_middle(mat: Mat, x: F64, y: F64) {
  distances = mat.tiles.map(it => (F64(it.column) - x).powi(2) + (F64(it.row) - y).powi(2))
  least = distances.min() else panic("it covers nothing")
  var nearest = List<Tile>()
  for at, strand in mat.tiles {
    if distances[at] < least + 1e-9 { nearest.push(strand) }
  }

  expect nearest.min_by(it => (it.row, it.column)) == mat.middle
}

const sample_weaves = [
  solid,
  Weave { rows: [[true], [false], [true], [true]] },
  Weave { rows: [[false, true], [true, false]] },
  Weave { rows: [[true, false, false], [false, false, false], [false, false, true]] },
]

test "a stretched mat's middle is the strand nearest its center, then northmost, then westmost" {
  (shape, weave) = (each(Shape.all), each(sample_weaves))
  for east in -8..=8 {
    for south in -8..=8 {
      for width in [1, 2, 3, 4, 6, 9, 11] {
        (from, to) = (tile(20, 31), tile(20 + east, 31 + south))
        mat = spread(shape, :stretched(from, to, width), weave) else continue
        (x, y) = center_by_hand(shape, from, to, width)
        check_middle(mat, x, y)
      }
    }
  }
}

test "so is an upright mat's" {
  (shape, weave) = (each(Shape.all), each(sample_weaves))
  for columns in 1..=12 {
    for rows in 1..=12 {
      mat = spread(shape, :upright(tile(20, 31), columns, rows), weave) else continue
      check_middle(
        mat,
        if columns % 2 == 0 { 20.5 } else { 20.0 },
        if rows % 2 == 0 { 31.5 } else { 31.0 },
      )
    }
  }
}

test "a stretched mat's weave is laid from halfway between its tips, wherever its center is" (
  shape: Shape,
  column: Small,
  row: Small,
  width: Small,
) {
  layout = Layout.stretched(tile(6, 6), tile(column, row), width)
  halfway = tile((6 + column) / 2, (6 + row) / 2)
  dots = Weave { rows: [[false, false, false], [false, true, false], [false, false, false]] }
  plain = spread(shape, layout) else panic("it covers nothing")
  expect (spread(shape, layout, dots)?.tiles else []) == plain.tiles.filter(it => {
    (it.column - halfway.column) % 3 == 0 and (it.row - halfway.row) % 3 == 0
  })
}

// Floods the tiles from the first, by sides and corners.
fn is_one_piece(tiles: [Tile]) -> Bool {
  var dry = Set.of(tiles[1..]), edge: List<Tile> = [tiles[0]]
  while edge.pop() is some(wet) {
    for way in ground.Direction.all {
      next = wet.plus(way.times(1))
      if dry.swap_remove(next) { edge.push(next) }
    }
  }

  dry.is_empty()
}

test "a slanting crescent's horns aren't cut off" {
  layout = each(
    Layout.stretched(tile(10, 8), tile(12, 9), 9),
    Layout.stretched(tile(25, 25), tile(29, 30), 14),
  )
  expect spread(:crescent, layout) is some(mat) and is_one_piece(mat.tiles)
}

test "she can lift a crescent by a tile that joins a horn to it" {
  expect outcome("""
    The yard is 20 by 20.
    The storm comes from the west.
    Spread the moon, a crescent, 9 wide, from 10,8 to 12,9.
    Grandmother Ina comes out at 9,20, and takes 1 beat a step.
    Ina, walk to 9,9, and lift the moon!
    """)
    == "beat 11: Ina lifts the moon (line 5)\nbeat 22: Ina is indoors"
}

test "a mat with no weave is one piece, with both its tips, at any slant" {
  shape = each(Shape.all)
  (width, reach) = each((1, 9), (2, 9), (9, 6), (14, 6), (25, 6), (150, 3))
  for east in -reach..=reach {
    for south in -reach..=reach {
      (from, to) = (tile(0, 0), tile(east, south))
      mat = spread(shape, :stretched(from, to, width)) else panic("it covers nothing")
      expect is_one_piece(mat.tiles) and mat.tiles.has(from) and mat.tiles.has(to)
    }
  }
}

test "an upright mat is one piece too, however deep" {
  (shape, rows) = (each(Shape.all), each(1, 2, 9, 104, 300))
  for columns in 1..=21 {
    expect spread(shape, :upright(tile(0, 0), columns, rows)) is some(mat)
      and is_one_piece(mat.tiles)
  }
}

test "a horn is joined to its own root, and not across the hollow" {
  mat = spread(:crescent, :stretched(tile(4, 2), tile(6, 3), 10)) else panic("it covers nothing")
  horns = Mat { ..mat, tiles: mat.tiles.filter(it => it.row <= 5) }
  expect sketch(horns) == """
    ...x.....
    ...x..x..
    ..x..x...
    ..x.xx...
    ..xxx....
    """
}

test "a whole crescent keeps its tiles, and a broken one only gains a few along its horns" {
  width = each(1, 4, 9, 10, 14, 25, 40)
  for east in -7..=7 {
    for south in -7..=7 {
      layout = Layout.stretched(tile(0, 0), tile(east, south), width)
      frame = Frame.of(:crescent, layout)
      inside = frame.covered_tiles(:crescent)
      mat = spread(:crescent, layout) else panic("it covers nothing")
      expect mat.tiles.filter(it => inside.has(it)) == inside

      gained = mat.tiles.filter(it => not inside.has(it))
      expect gained.is_empty() == is_one_piece(inside) and gained.size <= width / 3
      for new in gained {
        // A horn that breaks is under a tile thick, and this is within half a tile of that.
        (x, y) = (F64(new.column) - F64(east) / 2.0, F64(new.row) - F64(south) / 2.0)
        slant = Slant.of(frame.spine.heading)
        depth = y * slant.east - x * slant.south
        edge = frame.length / 2.0 * (1.0 - (depth - 0.5) / F64(width - 1)).sqrt()
        expect ((x * slant.east + y * slant.south).abs() - edge).abs() < 1.5

        // A mat that fitted in its yard still does.
        expect inside.any(it => it.column <= new.column)
          and inside.any(it => it.column >= new.column)
        expect inside.any(it => it.row <= new.row) and inside.any(it => it.row >= new.row)
      }
    }
  }
}

test "an upright crescent's two horns are joined alike" {
  columns = each(14, 15, 20, 21)
  mat = spread(:crescent, :upright(tile((columns + 1) / 2, 500), columns, each(110, 1000)))
    else panic("it covers nothing")
  expect Set.of(mat.mirrored(Yard { columns, rows: 1000 }).tiles) == Set.of(mat.tiles)
}

// A tile's center can only be exactly on an edge if the slant has a whole length, as these do.
test "a slanting square covers the tiles inside it and on its right edge, and no others" {
  (run, rise, length) =
    each((3, 4, 5), (4, 3, 5), (5, 12, 13), (12, 5, 13), (15, 8, 17), (20, 21, 29))
  (east, south) = (run * each(1, -1), rise * each(1, -1))
  for times in [1, 3, 8] {
    for width in [1, 2, 4, 5, 6, 10] {
      var expected = List<Tile>()
      for row in min(0, south * times) - width..=max(0, south * times) + width {
        for column in min(0, east * times) - width..=max(0, east * times) + width {
          // These are in units of which a half tile has `length`.
          along = 2 * (column * east + row * south)
          right = 2 * (row * east - column * south)
          is_alongside = -length < along < (2 * times * length + 1) * length
          if is_alongside and -width * length < right <= width * length {
            expected.push(tile(column, row))
          }
        }
      }

      layout = Layout.stretched(tile(0, 0), tile(east * times, south * times), width)
      expect spread(:square, layout)?.tiles == expected
    }
  }
}

test "a slanting plank has no nick in its right edge, and no bump on its left" {
  plank = """
    The yard is 50 by 45.
    The storm comes from the west.
    Spread the plank, square, 4 wide, from 10,10 to 42,34.
    Grandmother Ina comes out at 32,45, and takes 1 beat a step.

    """
  expect outcome(plank + "Ina, walk to 32,29, and lift the plank!")
    == "beat 16: Ina lifts the plank (line 5)\nbeat 32: Ina is indoors"
  expect outcome(plank + "Ina, walk to 32,24, and lift the plank!")
    .starts_with("5: Ina can't lift the plank")
}
