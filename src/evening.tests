import ./helpers { outcome }

// A test's own calls begin on line 7.
const household = """
  The yard is 12 by 9.
  The storm comes from the west.
  Spread the moon, square, 3 by 3, at 5,5.
  Spread the star, square, 1 by 1, at 9,5.
  Grandmother Ina comes out at 1,5, and takes 1 beat a step.
  Grandmother Oma comes out at 12,5, and takes 3 beats a step.

  """

// Returns the beats of the lifts and of the evening's end, or else the refusal.
fn lifts_and_end(calls: Str) -> Text {
  plan = script.read(household + calls)
  over = pass(plan) catch mistake { return "{mistake.line}: {mistake.explanation}" }
  "lifts at {over.lifts.flat_map(stack => stack.map(lift => lift.beat))}, over at {over.end}"
}

test "grandmothers work at the same time, each at her own pace" {
  expect lifts_and_end("Ina, fetch the moon!\nOma, fetch the star!")
    == "lifts at [4, 9], over at 18"
  expect lifts_and_end("Oma, fetch the moon!\nIna, fetch the star!")
    == "lifts at [21, 8], over at 42"
}

test "one grandmother's errands follow one another" {
  expect lifts_and_end("Ina, fetch the moon, and wait 2 beats.\nIna, fetch the star!")
    == "lifts at [4, 18], over at 26"
}

// Returns Ina's stances when she's given these errands, and Oma fetches the star.
fn stances(errands: Str) -> List<journey.Stance> {
  pass(script.read(household + "Oma, fetch the star!\nIna, {errands}!")).journeys[0].stances
}

test "to fetch a mat is to walk to it, lift it and come home" {
  expect stances("fetch the moon") == stances("walk to the moon, lift it, roll it up, come home")
  expect stances("fetch the moon overhead") == stances("walk to the moon, lift it, come home")
}

test "to fetch a mat at a beat is to wait, and then fetch it" {
  fetch = each("fetch the moon", "fetch the moon overhead")
  beat = each(5, 1_000_000)
  expect stances("{fetch} at beat {beat}") == stances("wait {beat - 4} beats, and {fetch}")
}

test "she may lift a mat by its edge, and comes home unasked" {
  expect lifts_and_end(
    "Oma, fetch the star!\nIna, walk 3 east by 1 north, wait until beat 50, lift the moon."
  ) == "lifts at [50, 9], over at 53"
}

test "an impossible errand is explained, with its line" {
  (calls, expected) = each(
    ("Ina, walk 5 north.", "7: Ina can't walk from 1,5 to 1,0, which is past the fence."),
    (
      "Ina, walk 2 east.\nIna, lift the moon.",
      "8: Ina can't lift the moon, because she hasn't reached it. She's at 3,5, and its middle strand was laid at 5,5.",
    ),
    (
      "Ina, walk to the moon, lift it, and fetch the star.",
      "7: Ina can't lift a mat while she's carrying the moon.",
    ),
    ("Oma, roll it up.", "7: Oma has no mat in her hands."),
    ("Ina, fetch the moon, and unroll it.", "7: Ina has no mat in her hands."),
    (
      "Oma, walk 2 west, and wait until beat 5.",
      "7: Oma can't wait until beat 5, because it's already beat 6.",
    ),
    ("Ina, fetch the moon!", "4: Nobody fetches the star, so it's left out in the rain."),
  )
  expect lifts_and_end(calls) == expected
}

const ring = "Weave the ring:\n  xxx\n  x.x\n  xxx\n"

test "standing in a mat's gap, she isn't told that it was spread somewhere else" {
  expect lifts_and_end(
    ring + "Spread the hoop, shaped like the ring, at 6,7.\nIna, walk to 6,7, lift the hoop."
  )
    == "12: Ina can't lift the hoop, because she hasn't reached it. She's at 6,7, and its middle strand was laid at 6,6."
}

test "an unreached mat's explanation names the strand that she'd walk to, however it's spread" {
  design = each(
    "shaped like the ring, at 6,7",
    "round, 5 by 5, at 6,5, woven like the ring",
    "a crescent, 7 by 5, at 6,5",
    "a crescent, 4 wide, from 3,2 to 10,5",
    "a leaf, 2 wide, from 3,2 to 8,2",
    "opposite the moon",
  )
  spread = ring + "Spread the hoop, {design}.\n"
  plan = script.read(household + spread + "Ina, fetch the hoop, fetch the moon, fetch the star!")
  over = pass(plan)
  strand = over.journeys[0].stances[over.lifts[2][0].stance].tile
  expect lifts_and_end(spread + "Ina, lift the hoop.")
    .ends_with("She's at 1,5, and its middle strand was laid at {strand}.")
}

test "a mat goes to whoever reaches it first, and the other is told" {
  (calls, expected) = each(
    (
      "Ina, fetch the moon!\nOma, fetch the moon!",
      "8: Oma can't lift the moon at beat 21, because Ina lifted it at beat 4, on line 7.",
    ),
    (
      "Oma, fetch the moon!\nIna, fetch the moon!",
      "7: Oma can't lift the moon at beat 21, because Ina lifted it at beat 4, on line 8.",
    ),
    (
      "Oma, fetch the star!\nIna, wait 1 beat, fetch the star!",
      "8: Ina can't lift the star at beat 9, because Oma lifted it at beat 9, on line 7.",
    ),
    (
      "Ina, fetch the moon, and fetch it.",
      "7: Ina can't lift the moon at beat 12, because Ina lifted it at beat 4, on line 7.",
    ),
  )
  expect lifts_and_end(calls) == expected
}

// Returns the tiles that Ina passes after she has walked to 10,10, until she stops to wait.
fn path(routes: Str, errand: Str) -> Text {
  plan = script.read("""
    The yard is 20 by 20.
    The storm comes from the west.
    Grandmother Ina comes out at 10,20, and takes 1 beat a step.
    {routes}
    Ina, walk to 10,10, {errand}, and wait 1 beat.
    """)
  tiles = pass(plan).journeys[0].stances[10..].map(stance => "{stance.tile}")
  stop = (List.filled_by(tiles.size - 1, i => tiles[i] == tiles[i + 1])).find(true)
    else panic("she waits")
  tiles[1..stop + 1].join(" ")
}

const hook = "Teach the hook:\n  Walk 1 north.\n  Walk 1 east."

test "a route can be repeated, mirrored, turned and grown" {
  (manner, expected) = each(
    ("", "10,9 11,9"),
    ("2 times", "10,9 11,9 11,8 12,8"),
    ("mirrored", "10,9 9,9"),
    ("upside down", "10,11 11,11"),
    ("mirrored and upside down", "10,11 9,11"),
    ("facing east", "11,10 11,11"),
    ("facing east, mirrored", "9,10 9,11"),
    ("2 times, turning right", "10,9 11,9 12,9 12,10"),
    ("2 times, turning right, mirrored", "10,9 9,9 8,9 8,10"),
    ("2 times, veering left", "10,9 11,9 10,8 11,7"),
    ("2 times, growing", "10,9 11,9 11,8 11,7 12,7 13,7"),
  )
  expect path(hook, "follow the hook {manner}") == expected
}

test "a route can be turned, grown and upside down all at once" {
  expect outcome("""
    The yard is 20 by 20.
    The storm comes from the west.
    Spread the seed, square, 1 by 1, at 8,4.
    Grandmother Ina comes out at 10,20, and takes 2 beats a step.
    Teach the hook:
      Walk 1 north, then walk 2 east.
    Ina, walk to 10,10, follow the hook 3 times, turning right, growing, upside down, and lift the seed!
    """)
    == "beat 56: Ina lifts the seed (line 7)\nbeat 88: Ina is indoors"
}

test "a route inside a route is mirrored with it, but a named place stays put" {
  routes = hook + "\nTeach the pair:\n  Follow the hook, follow the hook mirrored, walk to 11,7."
  expect path(routes, "follow the pair") == "10,9 11,9 11,8 10,8 11,7"
  expect path(routes, "follow the pair mirrored") == "10,9 9,9 9,8 10,8 11,7"
}

test "an impossible errand in a route names its own line, and the call's" {
  expect lifts_and_end(hook + "\nIna, follow the hook 5 times.")
    == "8: Ina can't walk from 5,1 to 5,0, which is past the fence. She was called on line 10."
}

test "routes that would never be done are refused, even if they take no time" {
  expect lifts_and_end("""
    Teach the fidget:
      Walk to 1,5.
    Teach the vigil:
      Follow the fidget 1000000 times.
    Ina, follow the vigil 1000000 times, growing.
    """)
    == "8: Ina can't go on, since an evening has room for only a million steps and errands. "
      + "She was called on line 11."
}

test "routes can't be nested without end" {
  var routes = "Teach r0:\n  Wait 1 beat.\n"
  for depth in 1..=300 { routes += "Teach r{depth}:\n  Follow r{depth - 1}.\n" }
  expect lifts_and_end(routes + "Ina, follow r100, fetch moon, fetch star.")
    == "lifts at [5, 17], over at 25"

  // r198 is 199 routes deep.
  expect lifts_and_end(routes + "Ina, follow r198, fetch moon, fetch star.")
    == "lifts at [5, 17], over at 25"
  expect lifts_and_end(routes + "Ina, follow r199.")
    == "609: Ina can't keep track of so many routes, each inside another."
  expect lifts_and_end(routes + "Ina, follow r300.")
    == "609: Ina can't keep track of so many routes, each inside another."
}

// The next test tries every way of giving three of these to two grandmothers.
table Phrase | text: Str {
  fetch_moon | "fetch the moon"
  fetch_star | "fetch the star overhead"
  take_moon  | "walk to the moon, lift it"
  grab_moon  | "lift the moon"
  stroll     | "walk to 4,4"
  rest       | "wait 5 beats"
  go_home    | "come home"
}

test "each mat is lifted once, when the evening says, or else a line is named" {
  var calls = ""
  for _ in 0..3 { calls += "{each("Ina", "Oma")}, {each(Phrase.all).text}!\n" }
  plan = script.read(household + calls)
  over = pass(plan) catch mistake {
    expect mistake.line is 3 | 4 | 7..=9
    return
  }

  var seen = List<(Int, Int, Int)>()
  for grandmother, her in over.journeys {
    for i in 1..her.stances.size {
      if her.stances[i - 1].load is none and her.stances[i].load is some(load) {
        seen.push((load.mat, grandmother, her.stances[i].beat))
      }
    }
  }

  expect seen.sorted()
    == List.filled_by(2, mat => (mat, over.lifts[mat][0].by.grandmother, over.lifts[mat][0].beat))
}

// After this, a test's own calls begin on line 10. The leaves are 2 steps from Ina, and 9 from Oma.
fn with_leaves(height: Int, calls: Str) -> Text {
  lifts_and_end("Spread the leaves, square, 1 by 1, at 3,5, stacked {height} high.\n\n\n{calls}")
}

const tidy_up = "\nIna, fetch the moon, and fetch the star!"

test "each lift takes one mat from a stack" {
  expect with_leaves(3, "Oma, fetch the leaves!\nIna, fetch the leaves, and fetch it!" + tidy_up)
    == "lifts at [12, 24, 27, 2, 6], over at 54"
}

test "mats that are left in a stack are counted, at the line that spread them" {
  (height, calls, expected) = each(
    (1, "", "the leaves, so it's"),
    (2, "Oma, fetch the leaves!", "1 mat of the leaves, so it's"),
    (5, "Oma, fetch the leaves!", "4 mats of the leaves, so they're"),
    (3, "", "3 mats of the leaves, so they're"),
  )
  expect with_leaves(height, calls + tidy_up)
    == "7: Nobody fetches {expected} left out in the rain."
}

test "of one lift too many, the latest in time is refused, or in a tie the later call" {
  (calls, expected) = each(
    (
      "Ina, fetch the leaves!\nIna, fetch the leaves!\nOma, fetch the leaves!",
      "12: Oma can't lift the leaves at beat 27, because Ina lifted the last of the 2 at beat 6, on line 11.",
    ),
    (
      "Ina, fetch the leaves!\nOma, fetch the leaves!\nIna, fetch the leaves!",
      "11: Oma can't lift the leaves at beat 27, because Ina lifted the last of the 2 at beat 6, on line 12.",
    ),
    (
      "Oma, fetch the leaves!\nIna, fetch the leaves!\nIna, wait 21 beats, fetch the leaves!",
      "12: Ina can't lift the leaves at beat 27, because Oma lifted the last of the 2 at beat 27, on line 10.",
    ),
  )
  expect with_leaves(2, calls) == expected
}
