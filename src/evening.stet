// Carries out a script's errands, or explains the one that can't be done.
part refusals

import ./bearing { Bearing }
import ./ground { Offset }
import ./journey { Journey, Obstacle }
import ./script { Act, Call, Errand, Fetch, Leg, Manner, Script }
import ./words { Mistake }

// A few lines of routes inside routes could otherwise ask for more steps than memory can hold.
const max_effort = 1_000_000

// Who is doing an errand, the line that it's written on, and the line of the call that led to it.
pub data Doing { grandmother: Int, line: Int, call_line: Int }

// A woman's place in the company that was called, and how its route is turned for her. One who's
// called alone is a company of one. Ranks count from 0.
data Place {
  grandmother: Int,
  rank: Int,
  company_size: Int,
  call_line: Int,
  bearing: Bearing = Bearing {},
}

fn Place.doing(self, line: Int) -> Doing {
  Doing { grandmother: @grandmother, line, call_line: @call_line }
}

// `stance` is the first one in her journey at which she holds the mat.
pub data Lift { by: Doing, stance: Int, beat: Int }

// An evening that's over. There's a journey for each grandmother, and a list of lifts for each mat
// or stack, in the order that they were checked.
pub type Evening {
  pub readonly journeys: List<Journey>,
  pub readonly lifts: List<List<Lift>>,
  pub readonly end: Int,
}
  // Everyone is indoors, and has put her mat down.
  claim every her in @journeys { her.now().tile == her.door and her.now().load is none }
  claim every her in @journeys { her.now().beat <= @end }
  // It ends as the last of them comes in, and no later.
  claim if @journeys.is_empty() {
    @end == 0
  } else {
    any her in @journeys { her.now().beat == @end }
  }
  // Mats are lifted when `lifts` says, and at no other point of anyone's journey.
  claim is_tallied(@journeys, @lifts)
  claim every stack in @lifts { not stack.is_empty() }

spec fn took_place(lift: Lift, mat: Int, journeys: [Journey]) -> Bool {
  her = journeys.get(lift.by.grandmother) else return false
  her.lifted(lift.stance) == mat and her.stances[lift.stance].beat == lift.beat
}

// An evening that's under way. Each grandmother keeps her own time, so the calls can be taken in
// the order that they're written. She only affects the others by getting to a mat first.
type Chores { plan: read Script, journeys: List<Journey>, lifts: List<List<Lift>>, effort: Int = 0 }
  claim is_household(@journeys, @plan) and @lifts.size == @plan.mats.size
  claim every mat, stack in @lifts { stack.size <= @plan.mats[mat].height }

// The lifts that have been noted are just those in the journeys, once each. That's true between
// errands, but not after one is refused, so it isn't a claim on Chores.
spec fn is_tallied(journeys: [Journey], lifts: [List<Lift>]) -> Bool {
  (every mat, stack in lifts {
    every lift in stack { took_place(lift, mat, journeys) }
  })
    and (every stack in lifts { has_no_repeats(stack) })
    and every grandmother, her in journeys {
      every i in 1..her.stances.size {
        if her.lifted(i) is some(mat) {
          0 <= mat < lifts.size and is_noted(lifts[mat], grandmother, i)
        }
      }
    }
}

spec fn is_noted(stack: [Lift], grandmother: Int, stance: Int) -> Bool {
  any lift in stack { lift.by.grandmother == grandmother and lift.stance == stance }
}

spec fn has_no_repeats(stack: [Lift]) -> Bool {
  every i, lift in stack {
    every j in 0..i {
      stack[j].by.grandmother != lift.by.grandmother or stack[j].stance != lift.stance
    }
  }
}

// Each grandmother has a journey, with her own door and pace, in the script's yard.
pub spec fn is_household(journeys: [Journey], plan: Script) -> Bool {
  journeys.size == plan.grandmothers.size and every i, her in journeys {
    her.door == plan.grandmothers[i].door
      and her.pace == plan.grandmothers[i].pace
      and her.yard == plan.yard
      and her.mats == plan.mats
  }
}

pub fn pass(plan: Script) -> Evening {
  claim if succeeds {
    is_household(result.journeys, plan) and result.lifts.size == plan.mats.size
  }

  // Each mat is lifted exactly once, so a stack is lifted as many times as it's high.
  claim if succeeds {
    every mat, stack in result.lifts { stack.size == plan.mats[mat].height }
  }

  var chores = Chores {
    plan,
    journeys: plan.grandmothers.map(her => Journey(plan.yard, plan.mats, her.door, her.pace)),
    lifts: List.filled(plan.mats.size, []),
  }

  for call in plan.calls { chores.answer(call) }

  lifts = chores.lifts
  for mat, stack in lifts {
    if stack.size < plan.mats[mat].height { fail left_out(plan, mat, stack.size) }
  }

  var journeys = List<Journey>(), end = 0
  for done, her in chores.journeys {
    invariant journeys.size == done
    invariant every i in 0..done { journeys[i].continues(chores.journeys[i]) }

    var finished = her
    finished.come_home()
    end = max(end, finished.now().beat)
    journeys.push(finished)
  }

  // Walking home lifts nothing, so the tally still holds.
  prove every mat, stack in lifts {
    every lift in stack { took_place(lift, mat, journeys) }
  } by {
    lifts_are_kept(chores.journeys[lift.by.grandmother], journeys[lift.by.grandmother])
  }

  Evening { journeys, lifts, end }
}

proof fn lifts_are_kept(earlier: Journey, later: Journey) {
  require later.continues(earlier)
  claim every i in 0..later.stances.size { later.lifted(i) == earlier.lifted(i) }
}

fn Chores.answer(edit self, call: Call) {
  proved require is_tallied(@journeys, @lifts)
  claim if succeeds { is_tallied(@journeys, @lifts) }

  women: List<Int> = match call.called {
    :grandmother(her) => [her]
    :company(company) => @plan.companies[company]
  }

  places = List.filled_by(women.size, rank => Place {
    grandmother: women[rank],
    rank,
    company_size: women.size,
    call_line: call.line,
  })

  @run(places, call.errands) catch TooDeep(_) { fail @too_deep(places[0].doing(call.line)) }
}

// Each errand is done by the whole company, in order, before the next. So are those in a route.
fn Chores.run(edit self, places: [Place], errands: [Errand]) {
  proved require is_tallied(@journeys, @lifts)
  claim if succeeds { is_tallied(@journeys, @lifts) }
  max_depth 200

  for errand in errands {
    line = errand.line
    match errand.task {
      :act(act) => for place in places { @perform(place.doing(line), act, place.bearing) }
      :lift(mat) => for place in places { @lift(place.doing(line), mat) }
      :fetch(fetch) => for place in places { @fetch(place.doing(line), fetch) }
      :follow(route, manner) => @follow(places, line, route, manner)
      :wait_for_each_other => @meet(places, line, beats_apart: 0)
      :set_off(beats_apart) => @meet(places, line, beats_apart)
    }
  }
}

fn Chores.follow(edit self, places: [Place], line: Int, route: Int, manner: Manner) {
  proved require is_tallied(@journeys, @lifts)
  claim if succeeds { is_tallied(@journeys, @lifts) }

  for place in places { @begin_route(place.doing(line), manner, place.company_size) }
  for round in 0..manner.times {
    @run(places.map(place => place.in_route(manner, round)), @plan.routes[route])
  }
}

// The `follow` counts as an errand itself, besides those in the route.
fn Chores.begin_route(edit self, doing: Doing, manner: Manner, company_size: Int) {
  spec can_be_done = not manner.is_fanning_out or [1, 2, 4, 8].has(company_size)
  claim fails == (not can_be_done or @effort > 1_000_000)
  claim if can_be_done { @effort == old @effort + 1 }
  claim if fails Mistake { line, .. } { line == doing.line }
  claim @journeys == old @journeys and @lifts == old @lifts

  if not manner.suits(company_size) { fail @cannot_fan_out(doing, company_size) }
  @spend(doing, 1)
}

// Counts steps or errands toward the evening's million.
fn Chores.spend(edit self, doing: Doing, effort: Int) {
  @effort += effort
  if @effort > max_effort { fail @out_of_room(doing) }
}

// They all wait for the last to come, and then go on in the company's order.
fn Chores.meet(edit self, places: [Place], line: Int, beats_apart: Int) {
  proved require is_tallied(@journeys, @lifts)
  claim if succeeds { is_tallied(@journeys, @lifts) }

  all_come = @last_to_come(places)
  for place in places {
    @wait_for_turn(place.doing(line), all_come, place.rank, beats_apart)
  }
}

// `all_come` is the beat at which the last of her company comes to this errand.
fn Chores.wait_for_turn(edit self, doing: Doing, all_come: Int, rank: Int, beats_apart: Int) {
  proved require is_tallied(@journeys, @lifts)
  claim if succeeds { is_tallied(@journeys, @lifts) and @lifts == old @lifts }

  spec her_before = (old @journeys)[doing.grandmother]
  spec due = all_come + rank * beats_apart
  spec can_be_done = due >= her_before.now().beat
  claim fails == (not can_be_done or @effort > 1_000_000)
  claim if can_be_done { @effort == old @effort + 1 }
  claim if fails Mistake { line, .. } { line == doing.line }

  // She stays as she is until the last has come and her turn is due.
  claim if succeeds {
    waited = @journeys[doing.grandmother]
    has_stayed(her_before, waited) and waited.now().beat == due
  }

  @journeys[doing.grandmother].wait_until(all_come + rank * beats_apart) catch obstacle {
    fail @hindered(doing, obstacle)
  }

  @spend(doing, 1)
}

// Returns the beat at which the last of the company has done all her errands so far.
fn Chores.last_to_come(self, places: [Place]) -> Int {
  claim every place in places { @journeys[place.grandmother].now().beat <= result }
  claim any place in places { @journeys[place.grandmother].now().beat == result }

  beats = places.map(place => @journeys[place.grandmother].now().beat)
  beats.max() else panic("a call is to someone")
}

fn Place.in_route(self, manner: Manner, round: Int) -> Place {
  Place { ..self, bearing: manner.bearing(round, @rank, @company_size).inside(@bearing) }
}

fn Chores.fetch(edit self, doing: Doing, fetch: Fetch) {
  proved require is_tallied(@journeys, @lifts)
  claim if succeeds { is_tallied(@journeys, @lifts) }

  // A mat that's fetched at a beat is lifted, by her, at exactly that beat.
  claim if succeeds and fetch.beat is some(beat) {
    @lifts[fetch.mat].get((old @lifts)[fetch.mat].size) is some(lift)
      and lift.by == doing
      and lift.beat == beat
  }

  if fetch.beat is some(beat) { @wait_to_reach(doing, fetch.mat, beat) }
  @perform(doing, :walk_to_mat(fetch.mat))
  @lift(doing, fetch.mat)
  if not fetch.is_overhead { @perform(doing, :roll_up) }
  @perform(doing, :come_home)
}

fn Chores.wait_to_reach(edit self, doing: Doing, mat: Int, beat: Int) {
  proved require is_tallied(@journeys, @lifts)
  claim if succeeds { is_tallied(@journeys, @lifts) and @lifts == old @lifts }

  spec her_before = (old @journeys)[doing.grandmother]
  spec can_be_done = beat >= arrival(her_before, mat)
  claim fails == (not can_be_done or @effort > 1_000_000)
  claim if can_be_done { @effort == old @effort + 1 }
  claim if fails Mistake { line, .. } { line == doing.line }

  // She stays as she is until a walk to the mat would end just at that beat.
  claim if succeeds {
    waited = @journeys[doing.grandmother]
    has_stayed(her_before, waited) and arrival(waited, mat) == beat
  }

  @journeys[doing.grandmother].wait_to_reach(mat, beat) catch obstacle {
    fail @hindered(doing, obstacle)
  }

  @spend(doing, 1)
}

// She has taken just one more stance, on the same tile and with her mat as it was.
spec fn has_stayed(before: Journey, after: Journey) -> Bool {
  after.stances.size == before.stances.size + 1
    and after.now().tile == before.now().tile
    and after.now().load == before.now().load
}

fn Chores.perform(edit self, doing: Doing, act: Act, route_bearing: Bearing = Bearing {}) {
  proved require is_tallied(@journeys, @lifts)
  claim if succeeds { is_tallied(@journeys, @lifts) and @lifts == old @lifts }

  spec her_before = (old @journeys)[doing.grandmother]
  spec can_be_done = is_possible(act, route_bearing, her_before)
  claim fails == (not can_be_done or @effort > 1_000_000)
  claim if can_be_done {
    @effort == old @effort + effort_of(act, route_bearing, her_before)
  }

  claim if fails Mistake { line, .. } { line == doing.line }

  // A walk to a mat takes just as long as `wait_to_reach` reckons.
  claim if succeeds and act is :walk_to_mat(mat) {
    @journeys[doing.grandmother].now().beat == arrival(her_before, mat)
  }

  edit her = @journeys[doing.grandmother]
  stances_before = her.stances.size
  match act {
    :walk(legs) => her.walk(total(legs, route_bearing))
    :walk_to(tile) => her.walk_to(tile)
    :walk_to_mat(mat) => her.walk_to(@plan.mats[mat].middle)
    :roll_up => her.hold(false)
    :unroll => her.hold(true)
    :wait(beats) => her.wait_until(her.now().beat + beats)
    :wait_until(beat) => her.wait_until(beat)
    :come_home => her.come_home()
  } catch obstacle {
    fail @hindered(doing, obstacle)
  }

  @spend(doing, max(her.stances.size - stances_before, 1))
}

spec fn is_possible(act: Act, route_bearing: Bearing, her: Journey) -> Bool {
  now = her.now()
  match act {
    :walk(legs) => her.yard.has(now.tile.plus(total(legs, route_bearing)))
    :walk_to(tile) => her.yard.has(tile)
    :walk_to_mat(mat) => her.yard.has(her.mats[mat].middle)
    :roll_up | :unroll => now.load is not none
    :wait(beats) => beats >= 0
    :wait_until(beat) => beat >= now.beat
    :come_home => true
  }
}

// A walk counts as its steps, and coming home as one more. Every errand counts as at least one.
spec fn effort_of(act: Act, route_bearing: Bearing, her: Journey) -> Int {
  here = her.now().tile
  match act {
    :walk(legs) => max(total(legs, route_bearing).steps(), 1)
    :walk_to(tile) => max(here.offset_to(tile).steps(), 1)
    :walk_to_mat(mat) => max(here.offset_to(her.mats[mat].middle).steps(), 1)
    :come_home => here.offset_to(her.door).steps() + 1
    else => 1
  }
}

// Returns the beat at which she'd come to the mat's middle, if she set out now.
spec fn arrival(her: Journey, mat: Int) -> Int {
  her.now().beat + her.now().tile.offset_to(her.mats[mat].middle).steps() * her.pace
}

fn total(legs: [Leg], route_bearing: Bearing) -> Offset {
  offsets = legs.map(leg => route_bearing.offset(leg.direction, leg.steps))
  Offset { east: offsets.sum(it => it.east), south: offsets.sum(it => it.south) }
}

fn Chores.lift(edit self, doing: Doing, mat: Int) {
  proved require is_tallied(@journeys, @lifts)
  claim if succeeds { is_tallied(@journeys, @lifts) }

  spec her_before = (old @journeys)[doing.grandmother]
  spec earlier = (old @lifts)[mat]
  spec can_be_done = can_lift(her_before, mat) and earlier.size < her_before.mats[mat].height
  claim fails == (not can_be_done or @effort > 1_000_000)
  claim if can_be_done { @effort == old @effort + 1 }

  // The refusal names the errand's line, unless it turns out that a lift on another line was too
  // late.
  claim if fails Mistake { line, .. } {
    if @effort <= max_effort
        and can_lift(her_before, mat)
        and earlier.any(other => her_before.now().beat < other.beat) {
      any i, other in earlier { is_latest(earlier, i) and line == other.by.line }
    } else {
      line == doing.line
    }
  }

  // The lift is noted under its own line and beat, and no other note is changed.
  claim if succeeds {
    every noted, stack in @lifts {
      if noted == mat {
        stack.size == earlier.size + 1
          and earlier.is_prefix_of(stack)
          and stack[earlier.size].by == doing
          and stack[earlier.size].beat == her_before.now().beat
      } else {
        stack == (old @lifts)[noted]
      }
    }
  }

  edit her = @journeys[doing.grandmother]
  her.lift(mat) catch obstacle { fail @hindered(doing, obstacle) }
  lift = Lift { by: doing, stance: her.stances.size - 1, beat: her.now().beat }
  @spend(doing, 1)
  @note_lift(mat, lift)
}

spec fn can_lift(her: Journey, mat: Int) -> Bool {
  her.now().load is none and her.mats[mat].tiles.has(her.now().tile)
}

// Of one lift too many, the impossible one is the latest in time, whichever is written first.
fn Chores.note_lift(edit self, mat: Int, lift: Lift) {
  claim fails == ((old @lifts)[mat].size == @plan.mats[mat].height)

  (stack, height) = (@lifts[mat], @plan.mats[mat].height)
  if stack.size == height {
    var lifts = stack + [lift]
    late = lifts.remove(latest(lifts))
    fail @already_lifted(mat, late, lifts[latest(lifts)])
  }

  @lifts[mat].push(lift)
}

// Returns the position of the latest lift in time. In a tie, it's the one that was checked later.
pub fn latest(lifts: [Lift]) -> Int {
  require not lifts.is_empty()
  claim is_latest(lifts, result)

  var found = 0
  for i, lift in lifts {
    if lift.beat >= lifts[found].beat { found = i }
  }

  found
}

spec fn is_latest(lifts: [Lift], at: Int) -> Bool {
  0 <= at < lifts.size and every i, other in lifts {
    other.beat < lifts[at].beat or (other.beat == lifts[at].beat and i <= at)
  }
}
