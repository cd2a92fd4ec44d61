// Why one pass over the tiles finds the nearest.
part of spines

// The square of the tile's distance from the spine's midpoint, in half tiles.
spec fn Spine.midpoint_distance_squared(self, tile: Tile) -> Int {
  (2 * tile.column - @x) * (2 * tile.column - @x) + (2 * tile.row - @y) * (2 * tile.row - @y)
}

// The center is `depth` half tiles to the right of the midpoint, so a tile gains by lying to the
// right too. This is how much that takes off the square of its distance: twice `depth` for each
// half tile that it's right of the spine. It's multiplied by the length of `heading`, to keep it
// whole.
spec fn Spine.rightward_gain(self, tile: Tile, depth: Int) -> Int {
  2 * depth * ((2 * tile.row - @y) * @heading.east - (2 * tile.column - @x) * @heading.south)
}

// Says whether factor × √square < limit.
spec fn root_below(factor: Int, square: Int, limit: Int) -> Bool {
  signed_square(factor) * square < signed_square(limit)
}

spec fn signed_square(n: Int) -> Int {
  if n < 0 { -(n * n) } else { n * n }
}

// Where the heading's length is whole, the center can be written down, and distances taken from it
// by Pythagoras. That checks the formula in `lies_nearer`.
pub proof fn nearer_means_nearer(spine: Spine, tile: Tile, other: Tile, depth: Int, length: Int) {
  require length > 0
  require length * length
    == spine.heading.east * spine.heading.east + spine.heading.south * spine.heading.south
  claim spine.lies_nearer(tile, other, depth)
    == (spine.distance_squared(tile, depth, length) < spine.distance_squared(other, depth, length))

  whole_root(
    spine.midpoint_distance_squared(tile) - spine.midpoint_distance_squared(other),
    length,
    spine.rightward_gain(tile, depth) - spine.rightward_gain(other, depth),
  )
}

// This is from the center, in units of which a half tile has `length`.
spec fn Spine.distance_squared(self, tile: Tile, depth: Int, length: Int) -> Int {
  east = 2 * tile.column * length - (@x * length - depth * @heading.south)
  south = 2 * tile.row * length - (@y * length + depth * @heading.east)
  east * east + south * south
}

proof fn whole_root(factor: Int, root: Int, limit: Int) {
  require root > 0
  claim root_below(factor, root * root, limit) == (root * (factor * root - limit) < 0)
}

proof fn nearer_still(spine: Spine, a: Tile, b: Tile, c: Tile, depth: Int) {
  claim if spine.lies_nearer(a, b, depth) and spine.lies_nearer(b, c, depth) {
    spine.lies_nearer(a, c, depth)
  }

  roots_add(
    spine.midpoint_distance_squared(a) - spine.midpoint_distance_squared(b),
    spine.rightward_gain(a, depth) - spine.rightward_gain(b, depth),
    spine.midpoint_distance_squared(b) - spine.midpoint_distance_squared(c),
    spine.rightward_gain(b, depth) - spine.rightward_gain(c, depth),
    spine.heading.east * spine.heading.east + spine.heading.south * spine.heading.south,
  )
}

// If a √s < b and c √s < d, then (a + c) √s < b + d.
proof fn roots_add(a: Int, b: Int, c: Int, d: Int, s: Int) {
  require s >= 0
  claim if root_below(a, s, b) and root_below(c, s, d) { root_below(a + c, s, b + d) }

  // Of a, c and -(a + c), two have the same sign.
  if a >= 0 and c >= 0 {
    shortfalls_add(a, b, c, d, s)
  } else if a <= 0 and c <= 0 {
    excesses_add(-a, -b, -c, -d, s)
  } else if a >= 0 and a + c <= 0 {
    shortfalls_add(a, b, -(a + c), -(b + d), s)
  } else if c >= 0 and a + c <= 0 {
    shortfalls_add(c, d, -(a + c), -(b + d), s)
  } else if a <= 0 {
    excesses_add(-a, -b, a + c, b + d, s)
  } else {
    excesses_add(-c, -d, a + c, b + d, s)
  }
}

proof fn shortfalls_add(a: Int, b: Int, c: Int, d: Int, s: Int) {
  require s >= 0, a >= 0, c >= 0
  claim if a * a * s < signed_square(b) and c * c * s <= signed_square(d) {
    (a + c) * (a + c) * s < signed_square(b + d)
  }

  if a * a * s < signed_square(b) and c * c * s <= signed_square(d) {
    products_in_order(a * a * s, b * b, c * c * s, d * d)
    roots_in_order(a * c * s, b * d)
  }
}

proof fn excesses_add(a: Int, b: Int, c: Int, d: Int, s: Int) {
  require s >= 0, a >= 0, c >= 0
  claim if a * a * s > signed_square(b) and c * c * s >= signed_square(d) {
    (a + c) * (a + c) * s > signed_square(b + d)
  }

  if a * a * s > signed_square(b) and c * c * s >= signed_square(d) {
    if b >= 0 and d >= 0 {
      products_in_order(b * b, a * a * s, d * d, c * c * s)
      roots_in_order(b * d, a * c * s)
    }
  }
}

proof fn products_in_order(a: Int, b: Int, c: Int, d: Int) {
  require 0 <= a <= b, 0 <= c <= d
  claim a * c <= b * d
}

proof fn roots_in_order(a: Int, b: Int) {
  require b >= 0, a * a <= b * b
  claim a <= b
}
