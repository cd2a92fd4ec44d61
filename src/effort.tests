// The million steps and errands that an evening has room for.
import ./evening
import ./helpers { outcome }
import ./script
import ./words { Mistake }

test "an evening has room for just a million steps and errands" {
  // These are the `follow`, 999 laps of 1,000 steps, and 999 steps more. She walks home unasked.
  plan = """
    The yard is 1000 by 1.
    The storm comes from the west.
    Grandmother Ina comes out at 1,1, and takes 1 beat a step.
    Teach the lap:
      Walk 500 east, and walk 500 west.
    Ina, follow the lap 999 times, and walk 999 east.

    """
  expect evening.pass(script.read(plan)).end == 1_000_998
  expect evening.pass(script.read(plan + "Ina, wait 1 beat.")) fails Mistake { line: 7, .. }
}

// Each sister's `follow` and 499 laps come to 499,001. That leaves 1,998 for the two of them.
const long_evening = """
  The yard is 1000 by 1.
  The storm comes from the west.
  Grandmothers Ina and Oda come out at 1,1, and take 1 beat a step.
  Gather Ina and Oda as the sisters.
  Teach the lap:
    Walk 500 east, and walk 500 west.
  Sisters, follow the lap 499 times.

  """

const no_room = "can't go on, since an evening has room for only a million steps and errands."

test "everyone's steps and errands count toward the million" {
  expect evening.pass(script.read(long_evening + "Sisters, walk 999 east.")).end == 500_998
  expect outcome(long_evening + "Sisters, walk 999 east, and wait 1 beat.") == "8: Ina {no_room}"
  expect outcome(long_evening + "Sisters, walk 998 east, and wait for each other.")
    .starts_with("beat")
  expect outcome(long_evening + "Sisters, walk 999 east, and wait for each other.")
    == "8: Ina {no_room}"
}

test "a fetch is one errand, which each woman finishes before the next is checked" {
  // Ina has room to get to the dot and lift it, but not to come home, and Oda's turn never comes.
  expect outcome(
    long_evening + "Spread the dot, square, 1 by 1, at 1000,1.\nSisters, fetch the dot!"
  ) == "9: Ina {no_room}"
}

test "a fetch at a beat counts toward the million as a wait and a fetch, even if she needn't wait or walk" {
  // The `follow` and the laps come to 999,001, and a fetch from her doorstep to 4.
  (rest, has_room) = each((994, true), (995, false))
  beat = each(999_000 + rest, 1_000_000)
  told = outcome("""
    The yard is 501 by 1.
    The storm comes from the west.
    Spread the dot, square, 1 by 1, at 1,1.
    Grandmother Ina comes out at 1,1, and takes 1 beat a step.
    Teach the lap:
      Walk 500 east, and walk 500 west.
    Ina, follow the lap 999 times{", wait 1 beat".repeat(rest)}.
    Ina, fetch the dot at beat {beat}!
    """)
  expect told
    == if has_room {
      "beat {beat}: Ina lifts the dot (line 8)\nbeat {beat}: Ina is indoors"
    } else {
      "8: Ina can't go on, since an evening has room for only a million steps and errands."
    }
}
