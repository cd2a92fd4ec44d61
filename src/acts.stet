// Carries out an act: one woman's walk or wait, or a change in how she holds her mat.
part of evening

fn Chores.perform(edit self, doing: Doing, act: Act, route_bearing: Bearing = Bearing {}) {
  proved require is_tallied(@journeys, @lifts)
  claim if succeeds { is_tallied(@journeys, @lifts) and @lifts == old @lifts }

  spec her_before = (old @journeys)[doing.grandmother]
  spec can_be_done = is_possible(act, route_bearing, her_before)
  claim fails == (not can_be_done or @effort > 1_000_000)
  claim if can_be_done {
    @effort == old @effort + effort_of(act, route_bearing, her_before)
  }

  claim if fails Mistake { line, .. } { line == doing.line }

  // A walk to a mat takes just as long as `wait_to_reach` reckons.
  claim if succeeds and act is :walk_to_mat(mat) {
    @journeys[doing.grandmother].now().beat == arrival(her_before, mat)
  }

  edit her = @journeys[doing.grandmother]
  stances_before = her.stances.size
  match act {
    :walk(legs) => her.walk(total(legs, route_bearing))
    :walk_to(tile) => her.walk_to(tile)
    :walk_to_mat(mat) => her.walk_to(@plan.mats[mat].middle)
    :roll_up => her.hold(false)
    :unroll => her.hold(true)
    :wait(beats) => her.wait_until(her.now().beat + beats)
    :wait_until(beat) => her.wait_until(beat)
    :come_home => her.come_home()
  } catch obstacle {
    fail @hindered(doing, obstacle)
  }

  @spend(doing, max(her.stances.size - stances_before, 1))
}

spec fn is_possible(act: Act, route_bearing: Bearing, her: Journey) -> Bool {
  now = her.now()
  match act {
    :walk(legs) => her.yard.has(now.tile.plus(total(legs, route_bearing)))
    :walk_to(tile) => her.yard.has(tile)
    :walk_to_mat(mat) => her.yard.has(her.mats[mat].middle)
    :roll_up | :unroll => now.load is not none
    :wait(beats) => beats >= 0
    :wait_until(beat) => beat >= now.beat
    :come_home => true
  }
}

// A walk counts as its steps, and coming home as one more. Every errand counts as at least one.
spec fn effort_of(act: Act, route_bearing: Bearing, her: Journey) -> Int {
  here = her.now().tile
  match act {
    :walk(legs) => max(total(legs, route_bearing).steps(), 1)
    :walk_to(tile) => max(here.offset_to(tile).steps(), 1)
    :walk_to_mat(mat) => max(here.offset_to(her.mats[mat].middle).steps(), 1)
    :come_home => here.offset_to(her.door).steps() + 1
    else => 1
  }
}

fn total(legs: [Leg], route_bearing: Bearing) -> Offset {
  offsets = legs.map(leg => route_bearing.offset(leg.direction, leg.steps))
  Offset { east: offsets.sum(it => it.east), south: offsets.sum(it => it.south) }
}

// She has taken just one more stance, on the same tile and with her mat as it was.
spec fn has_stayed(before: Journey, after: Journey) -> Bool {
  after.stances.size == before.stances.size + 1
    and after.now().tile == before.now().tile
    and after.now().load == before.now().load
}
