// Carries out a fetch, and times it if it's at a beat.
part of evening

fn Chores.fetch(edit self, doing: Doing, fetch: Fetch) {
  proved require is_tallied(@journeys, @lifts)
  claim if succeeds { is_tallied(@journeys, @lifts) }

  // A mat that's fetched at a beat is lifted, by her, at exactly that beat.
  claim if succeeds and fetch.beat is some(beat) {
    @lifts[fetch.mat].get((old @lifts)[fetch.mat].size) is some(lift)
      and lift.by == doing
      and lift.beat == beat
  }

  if fetch.beat is some(beat) { @wait_to_reach(doing, fetch.mat, beat) }
  @perform(doing, :walk_to_mat(fetch.mat))
  @lift(doing, fetch.mat)
  if not fetch.is_overhead { @perform(doing, :roll_up) }
  @perform(doing, :come_home)
}

fn Chores.wait_to_reach(edit self, doing: Doing, mat: Int, beat: Int) {
  proved require is_tallied(@journeys, @lifts)
  claim if succeeds { is_tallied(@journeys, @lifts) and @lifts == old @lifts }

  spec her_before = (old @journeys)[doing.grandmother]
  spec can_be_done = beat >= arrival(her_before, mat)
  claim fails == (not can_be_done or @effort > 1_000_000)
  claim if can_be_done { @effort == old @effort + 1 }
  claim if fails Mistake { line, .. } { line == doing.line }

  // She stays as she is until a walk to the mat would end just at that beat.
  claim if succeeds {
    waited = @journeys[doing.grandmother]
    has_stayed(her_before, waited) and arrival(waited, mat) == beat
  }

  @journeys[doing.grandmother].wait_to_reach(mat, beat) catch obstacle {
    fail @hindered(doing, obstacle)
  }

  @spend(doing, 1)
}

// Returns the beat at which she'd come to the mat's middle, if she set out now.
spec fn arrival(her: Journey, mat: Int) -> Int {
  her.now().beat + her.now().tile.offset_to(her.mats[mat].middle).steps() * her.pace
}
