// Works out from an evening where each mat kept the rain off, and when.
import ./evening { Evening }
import ./ground { Offset }
import ./journey { Journey }
import ./rain { Downpour, Shelter }
import ./script { Script }

pub fn downpour(plan: Script, over: Evening) -> Downpour {
  var shelters = List<Shelter>()
  for mat, lift in over.lifts {
    shelters.push(Shelter { mat, shift: Offset { east: 0, south: 0 }, from: 0, to: lift.beat })
  }

  for her in over.journeys { shelters.append(overhead(her, plan.storm.slant())) }
  shelters.sort_by_int(shelter => shelter.from)
  Downpour { yard: plan.yard, storm: plan.storm, mats: plan.mats, shelters, end: over.end }
}

// Until a step is over, she and her mat count as being at the tile that she's leaving.
fn overhead(her: Journey, slant: Offset) -> List<Shelter> {
  var shelters = List<Shelter>()
  for i in 1..her.stances.size {
    (stance, next) = (her.stances[i - 1], her.stances[i])
    if stance.load is some(load) and load.is_overhead and stance.beat < next.beat {
      shift = load.lifted_at.offset_to(stance.tile.plus(slant))
      shelters.push(Shelter { mat: load.mat, shift, from: stance.beat, to: next.beat })
    }
  }

  shelters
}
