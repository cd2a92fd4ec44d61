import ./ground { Direction }

const yard = Yard { columns: 4, rows: 3 }

fn mat_on(tiles: [(Int, Int)]) -> Mat {
  woven = tiles.map(((column, row)) => Tile { column, row })
  Mat { tiles: woven, middle: woven[0] }
}

fn two_mats() -> List<Mat> { [mat_on([(1, 1), (2, 1)]), mat_on([(2, 1), (2, 2), (3, 3)])] }

// Watches one tile through every beat.
fn watch(downpour: Downpour, tile: Tile) -> Int {
  var drops = 0
  for beat in 0..downpour.end {
    is_covered = downpour.shelters.any(shelter => {
      below = Tile { column: tile.column - shelter.shift.east, row: tile.row - shelter.shift.south }
      shelter.from <= beat < shelter.to and downpour.mats[shelter.mat].tiles.has(below)
    })

    if beat >= downpour.storm.arrival(yard, tile) and not is_covered {
      drops += downpour.storm.drops(tile)
    }
  }

  drops
}

type Few = Int where 0 <= it <= 10
type Nudge = Int where -1 <= it <= 1
data Pass { is_second: Bool, east: Nudge, south: Nudge, from: Few, beats: Few }

test "the rainfall is what a watcher would count" (passes: [Pass], from: Direction, crossing: Few) {
  shelters = passes.sorted_by(pass => pass.from).map(pass => Shelter {
    mat: Int(pass.is_second),
    shift: Offset { east: pass.east, south: pass.south },
    from: pass.from,
    to: pass.from + pass.beats,
  })

  weather = Storm { from, crossing: u32(crossing * 3) }
  downpour = Downpour { yard, storm: weather, mats: two_mats(), shelters, end: 20 }
  expect downpour.rainfall() == yard.grid(tile => watch(downpour, tile))
}

test "two mats on one tile don't keep it drier than one" {
  still = Offset { east: 0, south: 0 }
  weather = Storm { from: :west }
  shelters: List<Shelter> = [
    Shelter { mat: 0, shift: still, from: 0, to: 7 },
    Shelter { mat: 1, shift: still, from: 0, to: 4 },
  ]
  drops = Downpour { yard, storm: weather, mats: two_mats(), shelters, end: 10 }.rainfall()
  expect yard.grid(tile => drops[tile.row - 1][tile.column - 1] / weather.drops(tile))
    == [[3, 3, 10, 10], [10, 6, 10, 10], [10, 10, 6, 10]]
}
