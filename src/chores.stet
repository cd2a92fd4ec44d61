// Answers each call, by handing its errands to the women of the company in order.
part of evening

// A few lines of routes inside routes could otherwise ask for more steps than memory can hold.
const max_effort = 1_000_000

// Who is doing an errand, the line that it's written on, and the line of the call that led to it.
pub data Doing { grandmother: Int, line: Int, call_line: Int }

// A woman's place in the company that was called, and how its route is turned for her. One who's
// called alone is a company of one. Ranks count from 0.
data Place {
  grandmother: Int,
  rank: Int,
  company_size: Int,
  call_line: Int,
  bearing: Bearing = Bearing {},
}

fn Place.doing(self, line: Int) -> Doing {
  Doing { grandmother: @grandmother, line, call_line: @call_line }
}

fn Place.in_route(self, manner: Manner, round: Int) -> Place {
  Place { ..self, bearing: manner.bearing(round, @rank, @company_size).inside(@bearing) }
}

// An evening that's under way. Each grandmother keeps her own time, so the calls can be taken in
// the order that they're written. She only affects the others by getting to a mat first.
type Chores { plan: read Script, journeys: List<Journey>, lifts: List<List<Lift>>, effort: Int = 0 }
  claim is_household(@journeys, @plan) and @lifts.size == @plan.mats.size
  claim every mat, stack in @lifts { stack.size <= @plan.mats[mat].height }

fn Chores.answer(edit self, call: Call) {
  proved require is_tallied(@journeys, @lifts)
  claim if succeeds { is_tallied(@journeys, @lifts) }

  women: List<Int> = match call.called {
    :grandmother(her) => [her]
    :company(company) => @plan.companies[company]
  }

  places = List.filled_by(women.size, rank => Place {
    grandmother: women[rank],
    rank,
    company_size: women.size,
    call_line: call.line,
  })

  @run(places, call.errands) catch TooDeep(_) { fail @too_deep(places[0].doing(call.line)) }
}

// Each errand is done by the whole company, in order, before the next. So are those in a route.
fn Chores.run(edit self, places: [Place], errands: [Errand]) {
  proved require is_tallied(@journeys, @lifts)
  claim if succeeds { is_tallied(@journeys, @lifts) }
  max_depth 200

  for errand in errands {
    line = errand.line
    match errand.task {
      :act(act) => for place in places { @perform(place.doing(line), act, place.bearing) }
      :lift(mat) => for place in places { @lift(place.doing(line), mat) }
      :fetch(fetch) => for place in places { @fetch(place.doing(line), fetch) }
      :follow(route, manner) => @follow(places, line, route, manner)
      :wait_for_each_other => @meet(places, line, beats_apart: 0)
      :set_off(beats_apart) => @meet(places, line, beats_apart)
    }
  }
}

fn Chores.follow(edit self, places: [Place], line: Int, route: Int, manner: Manner) {
  proved require is_tallied(@journeys, @lifts)
  claim if succeeds { is_tallied(@journeys, @lifts) }

  for place in places { @begin_route(place.doing(line), manner, place.company_size) }
  for round in 0..manner.times {
    @run(places.map(place => place.in_route(manner, round)), @plan.routes[route])
  }
}

// The `follow` counts as an errand itself, besides those in the route.
fn Chores.begin_route(edit self, doing: Doing, manner: Manner, company_size: Int) {
  spec can_be_done = not manner.is_fanning_out or [1, 2, 4, 8].has(company_size)
  claim fails == (not can_be_done or @effort > 1_000_000)
  claim if can_be_done { @effort == old @effort + 1 }
  claim if fails Mistake { line, .. } { line == doing.line }
  claim @journeys == old @journeys and @lifts == old @lifts

  if not manner.suits(company_size) { fail @cannot_fan_out(doing, company_size) }
  @spend(doing, 1)
}

// They all wait for the last to come, and then go on in the company's order.
fn Chores.meet(edit self, places: [Place], line: Int, beats_apart: Int) {
  proved require is_tallied(@journeys, @lifts)
  claim if succeeds { is_tallied(@journeys, @lifts) }

  all_come = @last_to_come(places)
  for place in places {
    @wait_for_turn(place.doing(line), all_come, place.rank, beats_apart)
  }
}

// `all_come` is the beat at which the last of her company comes to this errand.
fn Chores.wait_for_turn(edit self, doing: Doing, all_come: Int, rank: Int, beats_apart: Int) {
  proved require is_tallied(@journeys, @lifts)
  claim if succeeds { is_tallied(@journeys, @lifts) and @lifts == old @lifts }

  spec her_before = (old @journeys)[doing.grandmother]
  spec due = all_come + rank * beats_apart
  spec can_be_done = due >= her_before.now().beat
  claim fails == (not can_be_done or @effort > 1_000_000)
  claim if can_be_done { @effort == old @effort + 1 }
  claim if fails Mistake { line, .. } { line == doing.line }

  // She stays as she is until the last has come and her turn is due.
  claim if succeeds {
    waited = @journeys[doing.grandmother]
    has_stayed(her_before, waited) and waited.now().beat == due
  }

  @journeys[doing.grandmother].wait_until(all_come + rank * beats_apart) catch obstacle {
    fail @hindered(doing, obstacle)
  }

  @spend(doing, 1)
}

// Returns the beat at which the last of the company has done all her errands so far.
fn Chores.last_to_come(self, places: [Place]) -> Int {
  claim every place in places { @journeys[place.grandmother].now().beat <= result }
  claim any place in places { @journeys[place.grandmother].now().beat == result }

  beats = places.map(place => @journeys[place.grandmother].now().beat)
  beats.max() else panic("a call is to someone")
}

// Counts steps or errands toward the evening's million. Each caller claims what its share is.
fn Chores.spend(edit self, doing: Doing, effort: Int) {
  @effort += effort
  if @effort > max_effort { fail @out_of_room(doing) }
}
