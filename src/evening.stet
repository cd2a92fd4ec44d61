// Carries out a script's errands, or explains the one that can't be done.
import ./ground { Offset, Tile }
import ./journey { Journey, Obstacle }
import ./script { Act, Leg, Script }
import ./words { Mistake }

// Who is doing an errand, and the line that it's written on.
pub data Doing { grandmother: Int, line: Int }

pub data Lift { by: Doing, beat: Int }

// An evening that's over. There's a journey for each grandmother, and a lift for each mat.
pub type Evening {
  pub readonly journeys: List<Journey>,
  pub readonly lifts: List<Lift>,
  pub readonly end: Int,
}
  // Everyone is indoors, and has put her mat down.
  claim every her in @journeys { her.now().tile == her.door and her.now().load is none }
  claim every her in @journeys { her.now().beat <= @end }

// An evening that's under way. Each grandmother keeps her own time, so the calls can be taken in
// the order that they're written. She only affects the others by getting to a mat first.
data Chores { plan: read Script, journeys: List<Journey>, lifts: List<Lift?> }

pub fn pass(plan: Script) -> Evening {
  var chores = Chores {
    plan,
    journeys: plan.grandmothers.map(her => Journey(plan.yard, plan.mats, her.door, her.pace)),
    lifts: List.filled(plan.mats.size, none),
  }

  for call in plan.calls {
    for errand in call.errands {
      chores.perform(Doing { grandmother: call.grandmother, line: errand.line }, errand.act)
    }
  }

  var lifts = List<Lift>()
  for mat, lift in chores.lifts { lifts.push(lift else fail left_out(plan, mat)) }

  var journeys = List<Journey>(), end = 0
  for her in chores.journeys {
    var finished = her
    finished.come_home()
    end = max(end, finished.now().beat)
    journeys.push(finished)
  }

  Evening { journeys, lifts, end }
}

fn left_out(plan: Script, mat: Int) -> Mistake {
  entry = plan.mat_names.entries[mat]
  Mistake {
    line: entry.line,
    explanation: "Nobody fetches the {entry.name}, so it's left out in the rain.",
  }
}

fn Chores.perform(edit self, doing: Doing, act: Act) {
  edit her = @journeys[doing.grandmother]
  match act {
    :walk(legs) => her.walk(total(legs))
    :walk_to(tile) => her.walk_to(tile)
    :walk_to_mat(mat) => her.walk_to(@plan.mats[mat].middle)
    :lift(mat) => her.lift(mat)
    :roll_up => her.hold(false)
    :unroll => her.hold(true)
    :wait(beats) => her.wait_until(her.now().beat + beats)
    :wait_until(beat) => her.wait_until(beat)
    :come_home => her.come_home()
  } catch obstacle {
    fail @refusal(doing, explain(@plan, obstacle, her))
  }

  if act is :lift(mat) {
    @note_lift(mat, Lift { by: doing, beat: @journeys[doing.grandmother].now().beat })
  }
}

fn total(legs: [Leg]) -> Offset {
  Offset {
    east: legs.sum(leg => leg.direction.times(leg.steps).east),
    south: legs.sum(leg => leg.direction.times(leg.steps).south),
  }
}

// Of two lifts of one mat, the impossible one is the later in time, whichever is written first.
fn Chores.note_lift(edit self, mat: Int, lift: Lift) {
  claim fails == ((old @lifts)[mat] is not none)

  if @lifts[mat] is some(other) {
    (first, second) = if lift.beat < other.beat { (lift, other) } else { (other, lift) }
    fail @refusal(
      second.by,
      "can't lift the {@plan.mat_names.name(mat)} at beat {second.beat}, because "
        + "{@name(first.by)} lifted it at beat {first.beat}, on line {first.by.line}",
    )
  }

  @lifts[mat] = lift
}

fn Chores.name(self, doing: Doing) -> Str { @plan.grandmother_names.name(doing.grandmother) }

// `predicate` is what follows her name in the sentence.
fn Chores.refusal(self, doing: Doing, predicate: Str) -> Mistake {
  Mistake { line: doing.line, explanation: "{@name(doing)} {predicate}." }
}

fn explain(plan: Script, obstacle: Obstacle, her: Journey) -> Text {
  now = her.now()
  match obstacle {
    :fence(beyond) => "can't walk from {now.tile} to {beyond}, which is past the fence"
    :out_of_reach(mat) =>
      "can't lift the {plan.mat_names.name(mat)}, because she hasn't reached it. "
        + "She's at {now.tile}, and it was spread at {plan.mats[mat].middle}"
    :arms_full(held) => "can't lift a mat while she's carrying the {plan.mat_names.name(held)}"
    :empty_handed => "has no mat in her hands"
    :too_late(beat) => "can't wait until beat {beat}, because it's already beat {now.beat}"
  }
}
