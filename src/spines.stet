// Measures from the line between a mat's tips. It's all in whole numbers, so that no tie is ever
// settled by rounding.
part proofs/spines

import ./ground { Offset, Tile }

// `x` and `y` are the column and the row of its midpoint, in half tiles. `heading` points along it
// toward the second tip, and may be of any length but 0.
pub data Spine { x: Int, y: Int, heading: Offset }

// Says whether the tile is in a band of this width that has the spine down its middle. The band's
// right edge is part of it, and its left edge isn't.
pub fn Spine.is_in_band(self, tile: Tile, width: Int) -> Bool {
  rightward = @rightward(tile)
  edge_squared = width * width * @heading.length_squared()
  -edge_squared < rightward * rightward.abs() <= edge_squared
}

// Finds the tile that's nearest the center, which is `depth` half tiles to the right of the spine's
// midpoint. In a tie, it's the first.
pub fn Spine.nearest(self, tiles: [Tile], depth: Int) -> Tile? {
  claim (result is none) == tiles.is_empty()
  claim if result is some(found) {
    tiles.has(found) and every tile in tiles { not @lies_nearer(tile, found, depth) }
  }

  var best = try tiles.first()
  for at, tile in tiles {
    invariant every earlier in tiles[..at] { not @lies_nearer(earlier, best, depth) }

    if @is_nearer(tile, best, depth) {
      prove every earlier in tiles[..at] { not @lies_nearer(earlier, tile, depth) } by {
        nearer_still(self, earlier, tile, best, depth)
      }

      best = tile
    }
  }

  best
}

// By Pythagoras, the square of a tile's distance from the center is that from the midpoint, less
// what it gains by lying to the right, plus depth², which is the same for both tiles. Unlike
// `is_nearer`, this can't overflow, so a claim can ask it of any tile.
pub spec fn Spine.lies_nearer(self, tile: Tile, other: Tile, depth: Int) -> Bool {
  root_below(
    @midpoint_distance_squared(tile) - @midpoint_distance_squared(other),
    @heading.east * @heading.east + @heading.south * @heading.south,
    @rightward_gain(tile, depth) - @rightward_gain(other, depth),
  )
}

fn Spine.is_nearer(self, tile: Tile, other: Tile, depth: Int) -> Bool {
  claim result == @lies_nearer(tile, other, depth)

  is_root_below(
    @offset_to(tile).length_squared() - @offset_to(other).length_squared(),
    @heading.length_squared(),
    2 * depth * (@rightward(tile) - @rightward(other)),
  )
}

// This is from the midpoint, in half tiles.
fn Spine.offset_to(self, tile: Tile) -> Offset {
  Offset { east: 2 * tile.column - @x, south: 2 * tile.row - @y }
}

// How many half tiles the tile is to the right of the spine, times the length of `heading`.
fn Spine.rightward(self, tile: Tile) -> Int {
  offset = @offset_to(tile)
  offset.south * @heading.east - offset.east * @heading.south
}

// Says whether factor × √square < limit, by squaring both sides and keeping their signs.
fn is_root_below(factor: Int, square: Int, limit: Int) -> Bool {
  claim result == root_below(factor, square, limit)

  i128(factor) * factor.abs() * square < i128(limit) * limit.abs()
}
