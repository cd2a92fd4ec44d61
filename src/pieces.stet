// Joins up a shape that's so thin in places that it passes between the tiles' centers.
import graph { UnionFind }
import ./ground { Offset, Tile }

// Adds tiles across the gaps until they're all one piece, where touching at a corner counts. The
// tiles are in reading order, and stay so. A shape only thins out across its spine, which runs
// along `heading`, so of two gaps as short, the one that's squarer to that is bridged.
pub fn join(edit tiles: List<Tile>, heading: Offset) {
  loop {
    var pieces = pieces_of(tiles)
    if pieces.size <= 1 { return }

    pieces.sort_by(piece => piece.size)
    stray = pieces[0].flat_map(run => run.tiles())
    rest = pieces[1..].flat_map(piece => piece.flat_map(run => run.tiles()))
    tiles.append(shortest_gap(stray, rest, heading).bridge())
    tiles.sort_by(tile => (tile.row, tile.column))
  }
}

// Tiles that lie side by side in one row. A large mat has far fewer of these than it has tiles.
data Run { row: Int, west: Int, east: Int }

fn Run.tiles(self) -> List<Tile> {
  List.filled_by(@east - @west + 1, at => Tile { column: @west + at, row: @row })
}

fn runs_of(tiles: [Tile]) -> List<Run> {
  var runs = List<Run>(), start = 0
  for at, tile in tiles {
    if tiles.get(at + 1) == Tile { ..tile, column: tile.column + 1 } { continue }
    runs.push(Run { row: tile.row, west: tiles[start].column, east: tile.column })
    start = at + 1
  }

  runs
}

fn pieces_of(tiles: [Tile]) -> List<List<Run>> {
  runs = runs_of(tiles)
  var touching = UnionFind()
  for at, run in runs {
    for earlier, other in reverse runs[..at] {
      if other.row < run.row - 1 { break }
      if other.west <= run.east + 1 and run.west <= other.east + 1 {
        _ = touching.union(earlier, at)
      }
    }
  }

  var pieces = Map<Int, List<Run>>()
  for at, run in runs { pieces.get_or_insert(touching.find(at), []).push(run) }
  pieces.values()
}

data Gap { from: Tile, span: Offset }

fn shortest_gap(stray: [Tile], rest: [Tile], heading: Offset) -> Gap {
  var best = Gap { from: stray[0], span: stray[0].offset_to(rest[0]) }
  for from in stray {
    for to in rest {
      gap = Gap { from, span: from.offset_to(to) }
      if gap.rank(heading) < best.rank(heading) { best = gap }
    }
  }

  best
}

fn Gap.rank(self, heading: Offset) -> (Int, Int) {
  (@span.steps(), (@span.east * heading.east + @span.south * heading.south).abs())
}

// The tiles in a straight line between the gap's two sides.
fn Gap.bridge(self) -> List<Tile> {
  steps = @span.steps()
  List.filled_by(steps - 1, at => @from.plus(Offset {
    east: share(@span.east, at + 1, steps),
    south: share(@span.south, at + 1, steps),
  }))
}

fn share(distance: Int, taken: Int, steps: Int) -> Int {
  distance.mul_div(taken, steps, :half_up) else panic("a gap is a few steps long")
}
