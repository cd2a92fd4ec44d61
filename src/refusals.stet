// The wording of each refusal. What's refused is decided in the evening's other parts.
part of evening

fn Chores.hindered(self, doing: Doing, obstacle: Obstacle) -> Mistake {
  now = @journeys[doing.grandmother].now()
  @refusal(doing, match obstacle {
    :fence(beyond) => "can't walk from {now.tile} to {beyond}, which is past the fence"
    :out_of_reach(mat) => "can't lift the {@mat_name(mat)}, because she hasn't reached it. "
      + "She's at {now.tile}, and its middle strand was laid at {@plan.mats[mat].middle}"
    :arms_full(held) => "can't lift a mat while she's carrying the {@mat_name(held)}"
    :empty_handed => "has no mat in her hands"
    :too_late(beat) => "can't wait until beat {beat}, because it's already beat {now.beat}"
    :too_far(mat, beat, soonest) => "can't fetch the {@mat_name(mat)} at beat {beat}, "
      + "because she can't reach its middle until beat {soonest}"
  })
}

// `late` is the lift that's one too many, and `last` is the one that left nothing for it.
fn Chores.already_lifted(self, mat: Int, late: Lift, last: Lift) -> Mistake {
  height = @plan.mats[mat].height
  what = if height == 1 { "it" } else { "the last of the {height}" }
  @refusal(
    late.by,
    "can't lift the {@mat_name(mat)} at beat {late.beat}, because "
      + "{@name(last.by)} lifted {what} at beat {last.beat}, on line {last.by.line}",
  )
}

fn Chores.cannot_fan_out(self, doing: Doing, company_size: Int) -> Mistake {
  @refusal(
    doing,
    "can't fan out in a company of {company_size}. That takes two, four or eight women",
  )
}

fn Chores.out_of_room(self, doing: Doing) -> Mistake {
  @refusal(doing, "can't go on, since an evening has room for only a million steps and errands")
}

fn Chores.too_deep(self, doing: Doing) -> Mistake {
  @refusal(doing, "can't keep track of so many routes, each inside another")
}

fn left_out(plan: Script, mat: Int, lifted: Int) -> Mistake {
  entry = plan.mat_names.entries[mat]
  height = plan.mats[mat].height
  left = height - lifted
  what = if height == 1 { "the" } else { "{left.with_noun("mat", "mats")} of the" }
  they_are = if left == 1 { "it's" } else { "they're" }
  Mistake {
    line: entry.line,
    explanation: "Nobody fetches {what} {entry.name}, so {they_are} left out in the rain.",
  }
}

// `predicate` is what follows her name in the sentence.
fn Chores.refusal(self, doing: Doing, predicate: Str) -> Mistake {
  var explanation = "{@name(doing)} {predicate}."
  if doing.line != doing.call_line { explanation += " She was called on line {doing.call_line}." }
  Mistake { line: doing.line, explanation }
}

fn Chores.name(self, doing: Doing) -> Str { @plan.roster.grandmothers.name(doing.grandmother) }

fn Chores.mat_name(self, mat: Int) -> Str { @plan.mat_names.name(mat) }
