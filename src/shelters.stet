// Works out from an evening where each mat kept the rain off, and when.
part proofs/shelters

import ./evening { Evening, Lift }
import ./ground { Offset, Tile }
import ./journey { Journey, Stance }
import ./mats { Mat }
import ./rain { Downpour, Shelter }
import ./script { Script }
import ./storm

// Returns the drops that reached each tile during the evening, in rows from north to south.
pub fn rainfall(plan: Script, over: Evening) -> List<List<Int>> {
  proved require evening.is_household(over.journeys, plan) and over.lifts.size == plan.mats.size
  claim plan.yard.is_grid(result)

  // Once the storm has arrived, a tile gets its drops in each beat that no mat shelters it.
  claim every y in 0..plan.yard.rows {
    every x in 0..plan.yard.columns {
      tile = Tile { column: x + 1, row: y + 1 }
      arrival = plan.storm.arrival(plan.yard, tile)
      result[y][x]
        == bare_beats(plan, over.journeys, x, y, arrival, over.end) * plan.storm.drops(tile)
    }
  }

  // Nothing but a mat keeps a tile dry once the front has crossed, and no rain gets through one.
  claim every y in 0..plan.yard.rows {
    every x in 0..plan.yard.columns {
      991 * bare_beats(plan, over.journeys, x, y, plan.storm.crossing, over.end) <= result[y][x]
        and result[y][x] <= 1000 * bare_beats(plan, over.journeys, x, y, 0, over.end)
    }
  }

  // The beats that the shelters leave open are the bare ones, and an earlier start has no fewer.
  falling = downpour(plan, over)
  prove every y in 0..plan.yard.rows {
    every x in 0..plan.yard.columns {
      arrival = plan.storm.arrival(plan.yard, Tile { column: x + 1, row: y + 1 })
      bare = bare_beats(plan, over.journeys, x, y, arrival, over.end)
      falling.open_beats(x, y, arrival, over.end) == bare
        and bare_beats(plan, over.journeys, x, y, plan.storm.crossing, over.end) <= bare
        and 0 <= bare <= bare_beats(plan, over.journeys, x, y, 0, over.end)
    }
  }

  falling.rainfall()
}

// Counts the beats in `from..to` in which no mat shelters the tile.
spec fn bare_beats(plan: Script, journeys: [Journey], x: Int, y: Int, from: Int, to: Int) -> Int {
  decreases to - from

  if to <= from { return 0 }
  bare_beats(plan, journeys, x, y, from, to - 1)
    + if is_sheltered(plan, journeys, x, y, to - 1) { 0 } else { 1 }
}

// These say where the mats really were. They look only at the journeys, and not at the evening's
// list of lifts, or at any Shelter. Here x and y count a tile's column and row from 0.
spec fn is_sheltered(plan: Script, journeys: [Journey], x: Int, y: Int, beat: Int) -> Bool {
  (any mat in 0..plan.mats.size {
    lies_out(journeys, mat, beat) and has_strand(plan.mats[mat], x + 1, y + 1)
  })
    or any her in journeys {
      carries_over(her, storm.downwind(plan.storm.from), x, y, beat)
    }
}

// A mat lies where it was spread from beat 0 until it's lifted, and a stack until its last mat is.
spec fn lies_out(journeys: [Journey], mat: Int, beat: Int) -> Bool {
  beat >= 0 and any her in journeys {
    any i in 1..her.stances.size { her.lifted(i) == mat and beat < her.stances[i].beat }
  }
}

// Until a step is over, she and her mat count as being at the tile that she's leaving.
spec fn carries_over(her: Journey, slant: Offset, x: Int, y: Int, beat: Int) -> Bool {
  any i in 1..her.stances.size {
    her.stances[i - 1].beat <= beat < her.stances[i].beat
      and holds_over(her.stances[i - 1], her.mats, slant, x, y)
  }
}

// The rain that's bound for the tile passes over a point that's one tile upwind. The strand that's
// there is as far from her as it was from the tile where she lifted the mat.
spec fn holds_over(stance: Stance, all_mats: [Mat], slant: Offset, x: Int, y: Int) -> Bool {
  load = stance.load else return false
  east_of_her = x + 1 - slant.east - stance.tile.column
  south_of_her = y + 1 - slant.south - stance.tile.row
  load.is_overhead
    and all_mats.get(load.mat) is some(mat)
    and has_strand(mat, load.lifted_at.column + east_of_her, load.lifted_at.row + south_of_her)
}

spec fn has_strand(mat: Mat, column: Int, row: Int) -> Bool {
  any tile in mat.tiles { tile.column == column and tile.row == row }
}

// No mat is in two places. One that she holds, she took by a lift of her own, and each lift has a
// mat to itself. So if it wasn't stacked, it's no longer on the ground, and nobody else ever has
// it.
pub proof fn a_mat_is_in_one_place(over: Evening, grandmother: Int, i: Int, mat: Int) {
  require 0 <= grandmother < over.journeys.size
  require 0 <= i < over.journeys[grandmother].stances.size
  require over.journeys[grandmother].stances[i].load?.mat == mat

  spec now = over.journeys[grandmother].stances[i].beat
  claim 0 <= mat < over.lifts.size and has_taken(over.lifts[mat], grandmother, now)
  claim if over.lifts[mat].size == 1 {
    every beat in now..over.end { not lies_out(over.journeys, mat, beat) }
  }

  was_lifted(over, grandmother, i, mat)
}

spec fn has_taken(stack: [Lift], grandmother: Int, beat: Int) -> Bool {
  any lift in stack { lift.by.grandmother == grandmother and lift.beat <= beat }
}

fn downpour(plan: Script, over: Evening) -> Downpour {
  proved require evening.is_household(over.journeys, plan) and over.lifts.size == plan.mats.size
  claim result.yard == plan.yard and result.storm == plan.storm and result.end == over.end
  claim result.is_in_order()
  claim every y in 0..plan.yard.rows {
    every x in 0..plan.yard.columns {
      every beat in 0..over.end {
        result.is_covered(x, y, beat) == is_sheltered(plan, over.journeys, x, y, beat)
      }
    }
  }

  var shelters = on_the_ground(over.lifts)
  spec lying = shelters
  shelters.append(all_overhead(over.journeys, plan.storm.slant()))
  spec carried = shelters[lying.size..]
  prove every shelter in lying {
    shelter.from <= shelter.to <= over.end and 0 <= shelter.mat < plan.mats.size
  }

  shelters.sort_by_int(shelter => shelter.from)
  prove every y in 0..plan.yard.rows {
    every x in 0..plan.yard.columns {
      every beat in 0..over.end {
        any_covers(shelters, plan.mats, x, y, beat) == is_sheltered(plan, over.journeys, x, y, beat)
      }
    }
  } by {
    lying_is_right(plan, over, lying, x, y, beat)
    carried_is_right(plan, over.journeys, carried, x, y, beat)
  }

  Downpour { yard: plan.yard, storm: plan.storm, mats: plan.mats, shelters, end: over.end }
}

fn on_the_ground(lifts: [List<Lift>]) -> List<Shelter> {
  proved require every stack in lifts { not stack.is_empty() }
  claim are_lying(result, lifts)

  List.filled_by(lifts.size, mat => Shelter {
    mat,
    shift: Offset { east: 0, south: 0 },
    from: 0,
    to: lifts[mat][evening.latest(lifts[mat])].beat,
  })
}

fn all_overhead(journeys: [Journey], slant: Offset) -> List<Shelter> {
  claim are_carried(result, journeys, slant)

  var shelters = List<Shelter>()
  for her in journeys { shelters.append(overhead(her, slant)) }

  shelters
}

fn overhead(her: Journey, slant: Offset) -> List<Shelter> {
  claim every shelter in result { is_of(shelter, her, slant) }
  claim are_listed(result, her, slant)

  var shelters = List<Shelter>()
  for i in 1..her.stances.size {
    (stance, next) = (her.stances[i - 1], her.stances[i])
    if stance.load is some(load) and load.is_overhead and stance.beat < next.beat {
      shift = load.lifted_at.offset_to(stance.tile.plus(slant))
      shelters.push(Shelter { mat: load.mat, shift, from: stance.beat, to: next.beat })
    }
  }

  shelters
}
