// A test's own calls begin on line 7.
const household = """
  The yard is 12 by 9.
  The storm comes from the west.
  Spread the moon, square, 3 by 3, at 5,5.
  Spread the star, square, 1 by 1, at 9,5.
  Grandmother Ina comes out at 1,5, and takes 1 beat a step.
  Grandmother Oma comes out at 12,5, and takes 3 beats a step.

  """

fn outcome(calls: Str) -> Text {
  plan = script.read(household + calls)
  over = pass(plan) catch mistake { return "{mistake.line}: {mistake.explanation}" }
  "lifts at {over.lifts.map(lift => lift.beat)}, over at {over.end}"
}

test "grandmothers work at the same time, each at her own pace" {
  expect outcome("Ina, fetch the moon!\nOma, fetch the star!") == "lifts at [4, 9], over at 18"
  expect outcome("Oma, fetch the moon!\nIna, fetch the star!") == "lifts at [21, 8], over at 42"
}

test "one grandmother's errands follow one another" {
  expect outcome("Ina, fetch the moon, and wait 2 beats.\nIna, fetch the star!")
    == "lifts at [4, 18], over at 26"
}

test "she may lift a mat by its edge, and comes home unasked" {
  expect outcome(
    "Oma, fetch the star!\nIna, walk 3 east by 1 north, wait until beat 50, lift the moon."
  ) == "lifts at [50, 9], over at 53"
}

test "an impossible errand is explained, with its line" {
  (calls, expected) = each(
    ("Ina, walk 5 north.", "7: Ina can't walk from 1,5 to 1,0, which is past the fence."),
    (
      "Ina, walk 2 east.\nIna, lift the moon.",
      "8: Ina can't lift the moon, because she hasn't reached it. She's at 3,5, and it was spread at 5,5.",
    ),
    (
      "Ina, walk to the moon, lift it, and fetch the star.",
      "7: Ina can't lift a mat while she's carrying the moon.",
    ),
    ("Oma, roll it up.", "7: Oma has no mat in her hands."),
    ("Ina, fetch the moon, and unroll it.", "7: Ina has no mat in her hands."),
    (
      "Oma, walk 2 west, and wait until beat 5.",
      "7: Oma can't wait until beat 5, because it's already beat 6.",
    ),
    ("Ina, fetch the moon!", "4: Nobody fetches the star, so it's left out in the rain."),
  )
  expect outcome(calls) == expected
}

test "a mat goes to whoever reaches it first, and the other is told" {
  (calls, expected) = each(
    (
      "Ina, fetch the moon!\nOma, fetch the moon!",
      "8: Oma can't lift the moon at beat 21, because Ina lifted it at beat 4, on line 7.",
    ),
    (
      "Oma, fetch the moon!\nIna, fetch the moon!",
      "7: Oma can't lift the moon at beat 21, because Ina lifted it at beat 4, on line 8.",
    ),
    (
      "Oma, fetch the star!\nIna, wait 1 beat, fetch the star!",
      "8: Ina can't lift the star at beat 9, because Oma lifted it at beat 9, on line 7.",
    ),
    (
      "Ina, fetch the moon, and fetch it.",
      "7: Ina can't lift the moon at beat 12, because Ina lifted it at beat 4, on line 7.",
    ),
  )
  expect outcome(calls) == expected
}
