// Why the list of shelters covers just what the mats did.
part of shelters

// There's a shelter for each mat, where it was spread, until its last lift.
spec fn are_lying(shelters: [Shelter], lifts: [List<Lift>]) -> Bool {
  shelters.size == lifts.size and every mat, shelter in shelters {
    shelter.mat == mat
      and shelter.shift.east == 0
      and shelter.shift.south == 0
      and shelter.from == 0
      and (every lift in lifts[mat] { lift.beat <= shelter.to })
      and any lift in lifts[mat] { lift.beat == shelter.to }
  }
}

// There's a shelter for each stretch of time in which someone held a mat overhead, and no other.
spec fn are_carried(shelters: [Shelter], journeys: [Journey], slant: Offset) -> Bool {
  (every shelter in shelters {
    any her in journeys { is_of(shelter, her, slant) }
  }) and every her in journeys { are_listed(shelters, her, slant) }
}

spec fn is_of(shelter: Shelter, her: Journey, slant: Offset) -> Bool {
  any i in 1..her.stances.size { stands_for(shelter, her, i, slant) }
}

spec fn are_listed(shelters: [Shelter], her: Journey, slant: Offset) -> Bool {
  every i in 1..her.stances.size {
    if gives_shelter(her, i) {
      any shelter in shelters { stands_for(shelter, her, i, slant) }
    }
  }
}

// She holds a mat overhead for at least a beat, just before stance `i`.
spec fn gives_shelter(her: Journey, i: Int) -> Bool {
  1 <= i < her.stances.size
    and her.stances[i - 1].load is some(load)
    and load.is_overhead
    and her.stances[i - 1].beat < her.stances[i].beat
}

spec fn stands_for(shelter: Shelter, her: Journey, i: Int, slant: Offset) -> Bool {
  if not gives_shelter(her, i) { return false }
  stance = her.stances[i - 1]
  stance.load is some(load)
    and shelter.mat == load.mat
    and shelter.shift.east == stance.tile.column + slant.east - load.lifted_at.column
    and shelter.shift.south == stance.tile.row + slant.south - load.lifted_at.row
    and shelter.from == stance.beat
    and shelter.to == her.stances[i].beat
}

spec fn covers(shelter: Shelter, all_mats: [Mat], x: Int, y: Int, beat: Int) -> Bool {
  shelter.from <= beat < shelter.to
    and 0 <= shelter.mat < all_mats.size
    and rain.is_under(all_mats[shelter.mat].tiles, shelter.shift, x, y)
}

spec fn any_covers(shelters: [Shelter], all_mats: [Mat], x: Int, y: Int, beat: Int) -> Bool {
  any shelter in shelters { covers(shelter, all_mats, x, y, beat) }
}

proof fn lying_is_right(plan: Script, over: Evening, lying: [Shelter], x: Int, y: Int, beat: Int) {
  require are_lying(lying, over.lifts), over.lifts.size == plan.mats.size
  claim any_covers(lying, plan.mats, x, y, beat) == any mat in 0..plan.mats.size {
    lies_out(over.journeys, mat, beat) and has_strand(plan.mats[mat], x + 1, y + 1)
  }

  // The evening recorded every lift, so a mat lies out until the last that it recorded.
  prove every mat, shelter in lying {
    lies_out(over.journeys, mat, beat) == (0 <= beat < shelter.to)
  }
}

proof fn carried_is_right(
  plan: Script,
  journeys: [Journey],
  carried: [Shelter],
  x: Int,
  y: Int,
  beat: Int,
) {
  require are_carried(carried, journeys, storm.downwind(plan.storm.from))
  require every her in journeys { her.mats == plan.mats }
  claim any_covers(carried, plan.mats, x, y, beat) == any her in journeys {
    carries_over(her, storm.downwind(plan.storm.from), x, y, beat)
  }
}

proof fn was_lifted(over: Evening, grandmother: Int, i: Int, mat: Int) {
  require 0 <= grandmother < over.journeys.size
  require 0 <= i < over.journeys[grandmother].stances.size
  require over.journeys[grandmother].stances[i].load?.mat == mat
  claim 0 <= mat < over.lifts.size
  claim has_taken(over.lifts[mat], grandmother, over.journeys[grandmother].stances[i].beat)
  decreases i

  her = over.journeys[grandmother]
  if her.lifted(i) != mat { was_lifted(over, grandmother, i - 1, mat) }
}
