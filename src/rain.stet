// How much rain reaches each tile.
import ./ground { Offset, Tile, Yard }
import ./mats { Mat }
import ./storm { Storm }

// From beat `from` until just before beat `to`, this mat keeps the rain off the tiles that are
// `shift` away from the ones that it was spread on.
pub data Shelter { mat: Int, shift: Offset, from: Int, to: Int }

// All that decides where the rain falls. It ends just before beat `end`.
pub data Downpour { yard: Yard, storm: Storm, mats: List<Mat>, shelters: List<Shelter>, end: Int }

// A tile was wetted in `wet` of the beats before `counted_to`.
data Gauge { counted_to: Int, wet: Int = 0 }

// Nothing has covered the tile between `counted_to` and this beat.
fn Gauge.expose_until(edit self, beat: Int) {
  if beat > @counted_to {
    @wet += beat - @counted_to
    @counted_to = beat
  }
}

// Returns the drops that reached each tile, in rows from north to south.
//
// A tile is only visited when a shelter passes over it, so a long wait costs nothing.
pub fn Downpour.rainfall(self) -> List<List<Int>> {
  require every i in 1..@shelters.size { @shelters[i - 1].from <= @shelters[i].from }
  require every shelter in @shelters { shelter.from <= shelter.to <= @end }

  var gauges = @yard.grid(tile => Gauge { counted_to: @storm.arrival(@yard, tile) })
  for shelter in @shelters {
    for woven in @mats[shelter.mat].tiles {
      tile = woven.plus(shelter.shift)
      if not @yard.has(tile) { continue }  // A mat that's carried may hang over the fence.

      edit gauge = gauges[tile.row - 1][tile.column - 1]
      gauge.expose_until(shelter.from)
      gauge.counted_to = max(gauge.counted_to, shelter.to)
    }
  }

  @yard.grid(tile => {
    gauge = gauges[tile.row - 1][tile.column - 1]
    (gauge.wet + max(@end - gauge.counted_to, 0)) * @storm.drops(tile)
  })
}
