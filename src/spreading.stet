// Reads the mats that are spread in the yard.
part of script

// Spread the moon, round, 9 by 9, at 20,10, woven like the lozenge.
// Spread the left-wing, a leaf, 7 wide, from 19,15 to 3,4.
// Spread the eyes, shaped like the lozenge, at 8,9, stacked 4 high.
// Spread the right-wing opposite the left-wing.
fn Script.read_mat(edit self, edit line: Line) {
  name = @mat_names.introduce(edit line)
  var mat = if line.eat("opposite") {
    twin = @mats.get(@mat_names.look_up(edit line))
      else fail line.mistake("The {name} can't lie opposite itself.")
    twin.mirrored(@yard)
  } else {
    @read_design(edit line)
      else fail line.mistake("The {name} is too thin or too open to cover a tile.")
  }

  if mat.tiles.first_where(tile => not @yard.has(tile)) is some(outside) {
    fail line.mistake("The {name} doesn't fit in the yard. It would reach {outside}.")
  }

  if line.eat("stacked") {
    mat.height = line.read_number("a height", mats.max_height)
    line.demand("high")
  }

  @mats.push(mat)
}

fn Script.read_design(self, edit line: Line) -> Mat? {
  if line.eat("shaped like") {
    weave = @weaves[@weave_names.look_up(edit line)]
    line.demand("at")
    layout = Layout.upright(read_tile(edit line, @yard), weave.rows[0].size, weave.rows.size)
    return mats.spread(:square, layout, weave)
  }

  shape = read_shape(edit line)
  layout = read_layout(edit line, @yard)
  if not line.eat("woven like") { return mats.spread(shape, layout) }
  mats.spread(shape, layout, @weaves[@weave_names.look_up(edit line)])
}

fn read_shape(edit line: Line) -> Shape {
  for shape in Shape.all {
    if line.eat(shape.name) { return shape }
  }

  fail line.lacks("a shape (square, round, leaf or crescent)")
}

fn read_layout(edit line: Line, yard: Yard) -> Layout {
  width = read_side(edit line)
  if line.eat("by") {
    rows = read_side(edit line)
    line.demand("at")
    return :upright(read_tile(edit line, yard), width, rows)
  }

  if not line.eat("wide") { fail line.lacks(`"by" or "wide"`) }
  line.demand("from")
  from = read_tile(edit line, yard)
  line.demand("to")
  :stretched(from, read_tile(edit line, yard), width)
}
