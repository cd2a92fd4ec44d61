// How much rain reaches each tile.
import ./ground { Offset, Tile, Yard }
import ./mats { Mat }
import ./storm { Storm }

// From beat `from` until just before beat `to`, this mat keeps the rain off the tiles that are
// `shift` away from the ones that it was spread on.
pub data Shelter { mat: Int, shift: Offset, from: Int, to: Int }

// All that decides where the rain falls. It ends just before beat `end`.
pub data Downpour { yard: Yard, storm: Storm, mats: List<Mat>, shelters: List<Shelter>, end: Int }

// Returns the drops that reached each tile, in rows from north to south.
pub fn Downpour.rainfall(self) -> List<List<Int>> {
  require @is_in_order()
  proved require @is_in_order()

  // Once the storm has arrived, a tile gets its drops in each beat that nothing covers it.
  claim @yard.is_grid(result)
  claim every y in 0..@yard.rows {
    every x in 0..@yard.columns {
      tile = Tile { column: x + 1, row: y + 1 }
      result[y][x] == @open_beats(x, y, @storm.arrival(@yard, tile), @end) * @storm.drops(tile)
    }
  }

  wet = @wet_beats(@yard.grid(tile => @storm.arrival(@yard, tile)))
  @yard.grid(tile => wet[tile.row - 1][tile.column - 1] * @storm.drops(tile))
}

// The shelters are sorted by when they begin, and each is a real mat that's gone by the end.
pub fn Downpour.is_in_order(self) -> Bool {
  (every i in 1..@shelters.size { @shelters[i - 1].from <= @shelters[i].from })
    and @shelters.all(
      shelter => shelter.from <= shelter.to <= @end and 0 <= shelter.mat < @mats.size
    )
}

// Returns how many beats each tile lay uncovered, from the beat when the rain reached it.
fn Downpour.wet_beats(self, arrivals: [List<Int>]) -> List<List<Int>> {
  proved require @is_in_order() and @yard.is_grid(arrivals)
  claim @yard.is_grid(result)
  claim every y in 0..@yard.rows {
    every x in 0..@yard.columns { result[y][x] == @open_beats(x, y, arrivals[y][x], @end) }
  }

  // A tile is only visited when a shelter passes over it, so a long wait costs nothing.
  var gauges = arrivals.map(row => row.map(arrival => Gauge { counted_to: arrival }))
  for done, shelter in @shelters {
    invariant every y in 0..@yard.rows {
      every x in 0..@yard.columns { @is_up_to_date(gauges[y][x], x, y, arrivals[y][x], done) }
    }

    spec before = gauges
    pass_over(edit gauges, @yard, @mats[shelter.mat].tiles, shelter)
    prove every y in 0..@yard.rows {
      every x in 0..@yard.columns { @is_up_to_date(gauges[y][x], x, y, arrivals[y][x], done + 1) }
    } by {
      stays_up_to_date(self, before[y][x], gauges[y][x], x, y, arrivals[y][x], done)
    }
  }

  prove every y in 0..@yard.rows {
    every x in 0..@yard.columns {
      @open_beats(x, y, arrivals[y][x], @end)
        == gauges[y][x].wet + max(@end - gauges[y][x].counted_to, 0)
    }
  } by {
    rest_is_open(self, gauges[y][x], x, y, arrivals[y][x])
  }

  gauges.map(row => row.map(gauge => gauge.wet + max(@end - gauge.counted_to, 0)))
}

// Here and below, x and y count a tile's column and row from 0.
pub spec fn is_under(woven: [Tile], shift: Offset, x: Int, y: Int) -> Bool {
  any tile in woven {
    tile.column + shift.east == x + 1 and tile.row + shift.south == y + 1
  }
}

pub spec fn Downpour.shades(self, shelter: Shelter, x: Int, y: Int) -> Bool {
  0 <= shelter.mat < @mats.size and is_under(@mats[shelter.mat].tiles, shelter.shift, x, y)
}

pub spec fn Downpour.is_covered(self, x: Int, y: Int, beat: Int) -> Bool {
  any shelter in @shelters { shelter.from <= beat < shelter.to and @shades(shelter, x, y) }
}

// Counts the beats in `from..to` in which nothing covers the tile.
pub spec fn Downpour.open_beats(self, x: Int, y: Int, from: Int, to: Int) -> Int {
  decreases to - from

  if to <= from { return 0 }
  @open_beats(x, y, from, to - 1) + if @is_covered(x, y, to - 1) { 0 } else { 1 }
}

// A tile was wetted in `wet` of the beats before `counted_to`.
data Gauge { counted_to: Int, wet: Int = 0 }

// Updates the gauges that are under a shelter. None of them was covered since it was last counted.
fn pass_over(edit gauges: List<List<Gauge>>, yard: Yard, woven: [Tile], shelter: Shelter) {
  proved require yard.is_grid(gauges) and shelter.from <= shelter.to
  claim yard.is_grid(gauges)
  claim every y in 0..yard.rows {
    every x in 0..yard.columns {
      is_updated((old gauges)[y][x], gauges[y][x], shelter, is_under(woven, shelter.shift, x, y))
    }
  }

  for strand in woven {
    tile = strand.plus(shelter.shift)
    if not yard.has(tile) { continue }  // A mat that's carried may hang over the fence.

    edit gauge = gauges[tile.row - 1][tile.column - 1]
    gauge.wet += max(shelter.from - gauge.counted_to, 0)
    gauge.counted_to = max(gauge.counted_to, shelter.to)
  }
}

spec fn is_updated(before: Gauge, after: Gauge, shelter: Shelter, is_sheltered: Bool) -> Bool {
  if not is_sheltered { return after == before }
  after.wet == before.wet + max(shelter.from - before.counted_to, 0)
    and after.counted_to == max(before.counted_to, shelter.to)
}

// The gauge's count is right, and it's past the end of each of the first `done` shelters over it.
spec fn Downpour.is_up_to_date(
  self,
  gauge: Gauge,
  x: Int,
  y: Int,
  arrival: Int,
  done: Int,
) -> Bool {
  arrival <= gauge.counted_to <= max(arrival, @end)
    and gauge.wet == @open_beats(x, y, arrival, gauge.counted_to)
    and every i, shelter in @shelters {
      if i < done and @shades(shelter, x, y) { shelter.to <= gauge.counted_to }
    }
}

proof fn stays_up_to_date(
  rain: Downpour,
  before: Gauge,
  after: Gauge,
  x: Int,
  y: Int,
  arrival: Int,
  done: Int,
) {
  require 0 <= done < rain.shelters.size
  require every i in 1..rain.shelters.size { rain.shelters[i - 1].from <= rain.shelters[i].from }
  require rain.shelters[done].from <= rain.shelters[done].to <= rain.end
  require rain.is_up_to_date(before, x, y, arrival, done)
  require is_updated(before, after, rain.shelters[done], rain.shades(rain.shelters[done], x, y))
  claim rain.is_up_to_date(after, x, y, arrival, done + 1)

  shelter = rain.shelters[done]
  if rain.shades(shelter, x, y) {
    // The earlier shelters have ended, and the later ones don't begin before this one.
    covered_from = max(before.counted_to, shelter.from)
    open_stretch(rain, x, y, arrival, before.counted_to, covered_from)
  }
}

proof fn rest_is_open(rain: Downpour, gauge: Gauge, x: Int, y: Int, arrival: Int) {
  require rain.is_up_to_date(gauge, x, y, arrival, rain.shelters.size)
  claim rain.open_beats(x, y, arrival, rain.end) == gauge.wet + max(rain.end - gauge.counted_to, 0)
}

proof fn open_stretch(rain: Downpour, x: Int, y: Int, arrival: Int, from: Int, to: Int) {
  require arrival <= from <= to, every beat in from..to { not rain.is_covered(x, y, beat) }
  claim rain.open_beats(x, y, arrival, to) == rain.open_beats(x, y, arrival, from) + to - from
  decreases to - from

  if from < to { open_stretch(rain, x, y, arrival, from, to - 1) }
}
