// Tells when each mat was lifted, since a picture is mostly a matter of timing.
import ./evening { Evening }
import ./script { Script }

// Lists the lifts and the homecomings, in order of time.
pub fn text(plan: Script, over: Evening) -> Text {
  var events = List<(Int, Text)>()
  for mat, stack in over.lifts {
    for lift in stack {
      name = plan.roster.grandmothers.name(lift.by.grandmother)
      events.push((lift.beat, "{name} lifts the {plan.mat_names.name(mat)} (line {lift.by.line})"))
    }
  }

  for grandmother, her in over.journeys {
    events.push((her.now().beat, "{plan.roster.grandmothers.name(grandmother)} is indoors"))
  }

  events.sort_by_int(((beat, _)) => beat)
  width = "{over.end}".size
  events.map(((beat, event)) => "beat {"{beat}".pad_start(width)}: {event}\n").join("")
}
