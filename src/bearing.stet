// How a route is mirrored, turned and enlarged as it's followed.
import ./ground { Direction, Offset }

// A route is enlarged, mirrored from west to east, and then turned clockwise by eighths of a
// circle.
pub data Bearing { scale: Int = 1, is_mirrored: Bool = false, eighths: Int = 0 }

pub const mirrored = Bearing { is_mirrored: true }
pub const upside_down = Bearing { is_mirrored: true, eighths: 4 }

pub fn Bearing.offset(self, direction: Direction, steps: Int) -> Offset {
  Direction.all[@turn(Int(direction))].times(steps * @scale)
}

// Returns the bearing that applies this one first, and `outer` to the result.
pub fn Bearing.inside(self, outer: Bearing) -> Bearing {
  Bearing {
    scale: @scale * outer.scale,
    is_mirrored: @is_mirrored != outer.is_mirrored,
    eighths: outer.turn(@eighths),
  }
}

// Headings are in eighths of a circle, clockwise from north.
fn Bearing.turn(self, heading: Int) -> Int {
  (if @is_mirrored { @eighths - heading } else { @eighths + heading }).floor_mod(8)
}

test "a mirror swaps west and east, and upside down swaps north and south" (direction: Direction) {
  plain = direction.times(3)
  expect mirrored.offset(direction, 3) == Offset { east: -plain.east, south: plain.south }
  expect upside_down.offset(direction, 3) == Offset { east: plain.east, south: -plain.south }
}

test "one bearing inside another acts as the two do in turn" {
  inner = Bearing { scale: 2, is_mirrored: each(false, true), eighths: each(0..8) }
  outer = Bearing { scale: 3, is_mirrored: each(false, true), eighths: each(0..8) }
  for direction in Direction.all {
    halfway = Direction.all.first_where(it => it.times(2) == inner.offset(direction, 1))
    expect halfway.map(it => outer.offset(it, 2)) == inner.inside(outer).offset(direction, 1)
  }
}
