// Carries out a script's errands, or explains the one that can't be done.
part acts, chores, fetches, lifts, refusals

import ./bearing { Bearing }
import ./ground { Offset }
import ./journey { Journey, Obstacle }
import ./script { Act, Call, Errand, Fetch, Leg, Manner, Script }
import ./words { Mistake }

// An evening that's over. There's a journey for each grandmother, and a list of lifts for each mat
// or stack, in the order that they were checked.
pub type Evening {
  pub readonly journeys: List<Journey>,
  pub readonly lifts: List<List<Lift>>,
  pub readonly end: Int,
}
  // Everyone is indoors, and has put her mat down.
  claim every her in @journeys { her.now().tile == her.door and her.now().load is none }
  claim every her in @journeys { her.now().beat <= @end }
  // It ends as the last of them comes in, and no later.
  claim if @journeys.is_empty() {
    @end == 0
  } else {
    any her in @journeys { her.now().beat == @end }
  }
  // Mats are lifted when `lifts` says, and at no other point of anyone's journey.
  claim is_tallied(@journeys, @lifts)
  claim every stack in @lifts { not stack.is_empty() }

// Each grandmother has a journey, with her own door and pace, in the script's yard.
pub spec fn is_household(journeys: [Journey], plan: Script) -> Bool {
  journeys.size == plan.grandmothers.size and every i, her in journeys {
    her.door == plan.grandmothers[i].door
      and her.pace == plan.grandmothers[i].pace
      and her.yard == plan.yard
      and her.mats == plan.mats
  }
}

pub fn pass(plan: Script) -> Evening {
  claim if succeeds {
    is_household(result.journeys, plan) and result.lifts.size == plan.mats.size
  }

  // Each mat is lifted exactly once, so a stack is lifted as many times as it's high.
  claim if succeeds {
    every mat, stack in result.lifts { stack.size == plan.mats[mat].height }
  }

  var chores = Chores {
    plan,
    journeys: plan.grandmothers.map(her => Journey(plan.yard, plan.mats, her.door, her.pace)),
    lifts: List.filled(plan.mats.size, []),
  }

  for call in plan.calls { chores.answer(call) }

  lifts = chores.lifts
  for mat, stack in lifts {
    if stack.size < plan.mats[mat].height { fail left_out(plan, mat, stack.size) }
  }

  var journeys = List<Journey>(), end = 0
  for done, her in chores.journeys {
    invariant journeys.size == done
    invariant every i in 0..done { journeys[i].continues(chores.journeys[i]) }

    var finished = her
    finished.come_home()
    end = max(end, finished.now().beat)
    journeys.push(finished)
  }

  // Walking home lifts nothing, so the tally still holds.
  prove every mat, stack in lifts {
    every lift in stack { took_place(lift, mat, journeys) }
  } by {
    lifts_are_kept(chores.journeys[lift.by.grandmother], journeys[lift.by.grandmother])
  }

  Evening { journeys, lifts, end }
}

proof fn lifts_are_kept(earlier: Journey, later: Journey) {
  require later.continues(earlier)
  claim every i in 0..later.stances.size { later.lifted(i) == earlier.lifted(i) }
}
