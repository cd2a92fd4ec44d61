// What script.tests and names.tests share.
import ./script
import ./verbs { Verb }

pub const opening = "The yard is 20 by 10.\nThe storm comes from the west.\n"

// After this, a test's own lines begin on line 5.
pub const household = opening + """
  Spread the moon, round, 3 by 3, at 5,5.
  Grandmother Ina comes out at 1,5, and takes 1 beat a step.

  """

pub fn complaint(source: Str) -> Text {
  _ = script.read(source) catch mistake { return "{mistake.line}: {mistake.explanation}" }
  "nothing is wrong"
}

pub const sample_errands = [
  "fetch the moon",
  "walk 1 east",
  "follow the hop",
  "lift the moon",
  "roll it up",
  "unroll it",
  "wait 1 beat",
  "set off 1 beat apart",
  "come home",
]

test "there's a sample errand for each verb, even one that's added later" {
  verb = each(Verb.all)
  expect sample_errands.any(errand => errand.starts_with(verb.phrase))
}
