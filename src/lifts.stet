// Lifts mats, and keeps a tally so that none is lifted once too often.
part of evening

// `stance` is the first one in her journey at which she holds the mat.
pub data Lift { by: Doing, stance: Int, beat: Int }

fn Chores.lift(edit self, doing: Doing, mat: Int) {
  proved require is_tallied(@journeys, @lifts)
  claim if succeeds { is_tallied(@journeys, @lifts) }

  spec her_before = (old @journeys)[doing.grandmother]
  spec earlier = (old @lifts)[mat]
  spec can_be_done = can_lift(her_before, mat) and earlier.size < her_before.mats[mat].height
  claim fails == (not can_be_done or @effort > 1_000_000)
  claim if can_be_done { @effort == old @effort + 1 }

  // The refusal names the errand's line, unless it turns out that a lift on another line was too
  // late.
  claim if fails Mistake { line, .. } {
    if @effort <= max_effort
        and can_lift(her_before, mat)
        and earlier.any(other => her_before.now().beat < other.beat) {
      any i, other in earlier { is_latest(earlier, i) and line == other.by.line }
    } else {
      line == doing.line
    }
  }

  // The lift is noted under its own line and beat, and no other note is changed.
  claim if succeeds {
    every noted, stack in @lifts {
      if noted == mat {
        stack.size == earlier.size + 1
          and earlier.is_prefix_of(stack)
          and stack[earlier.size].by == doing
          and stack[earlier.size].beat == her_before.now().beat
      } else {
        stack == (old @lifts)[noted]
      }
    }
  }

  edit her = @journeys[doing.grandmother]
  her.lift(mat) catch obstacle { fail @hindered(doing, obstacle) }
  lift = Lift { by: doing, stance: her.stances.size - 1, beat: her.now().beat }
  @spend(doing, 1)
  @note_lift(mat, lift)
}

spec fn can_lift(her: Journey, mat: Int) -> Bool {
  her.now().load is none and her.mats[mat].tiles.has(her.now().tile)
}

// Of one lift too many, the impossible one is the latest in time, whichever is written first.
fn Chores.note_lift(edit self, mat: Int, lift: Lift) {
  claim fails == ((old @lifts)[mat].size == @plan.mats[mat].height)

  (stack, height) = (@lifts[mat], @plan.mats[mat].height)
  if stack.size == height {
    var lifts = stack + [lift]
    late = lifts.remove(latest(lifts))
    fail @already_lifted(mat, late, lifts[latest(lifts)])
  }

  @lifts[mat].push(lift)
}

// Returns the position of the latest lift in time. In a tie, it's the one that was checked later.
pub fn latest(lifts: [Lift]) -> Int {
  require not lifts.is_empty()
  claim is_latest(lifts, result)

  var found = 0
  for i, lift in lifts {
    if lift.beat >= lifts[found].beat { found = i }
  }

  found
}

spec fn is_latest(lifts: [Lift], at: Int) -> Bool {
  0 <= at < lifts.size and every i, other in lifts {
    other.beat < lifts[at].beat or (other.beat == lifts[at].beat and i <= at)
  }
}

// The lifts that have been noted are just those in the journeys, once each. That's true between
// errands, but not after one is refused, so it isn't a claim on Chores.
spec fn is_tallied(journeys: [Journey], lifts: [List<Lift>]) -> Bool {
  (every mat, stack in lifts {
    every lift in stack { took_place(lift, mat, journeys) }
  })
    and (every stack in lifts { has_no_repeats(stack) })
    and every grandmother, her in journeys {
      every i in 1..her.stances.size {
        if her.lifted(i) is some(mat) {
          0 <= mat < lifts.size and is_noted(lifts[mat], grandmother, i)
        }
      }
    }
}

spec fn took_place(lift: Lift, mat: Int, journeys: [Journey]) -> Bool {
  her = journeys.get(lift.by.grandmother) else return false
  her.lifted(lift.stance) == mat and her.stances[lift.stance].beat == lift.beat
}

spec fn is_noted(stack: [Lift], grandmother: Int, stance: Int) -> Bool {
  any lift in stack { lift.by.grandmother == grandmother and lift.stance == stance }
}

spec fn has_no_repeats(stack: [Lift]) -> Bool {
  every i, lift in stack {
    every j in 0..i {
      stack[j].by.grandmother != lift.by.grandmother or stack[j].stance != lift.stance
    }
  }
}
