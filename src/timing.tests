// Fetching a mat at a given beat, from the program's words to its timetable and its picture.
import ./helpers { outcome }
import ./main { draw }

// A test's own lines begin on line 5. The moon's middle is 15 beats from Oda's door.
const household = """
  The yard is 12 by 9.
  The storm comes from the west.
  Spread the moon, square, 3 by 3, at 6,4.
  Grandmother Oda comes out at 6,9, and takes 3 beats a step.

  """

test "she lifts the mat at the beat that's given, from the soonest to the last" {
  (beat, expected) = each(
    (15, "beat 15: Oda lifts the moon (line 5)\nbeat 30: Oda is indoors"),
    (300, "beat 300: Oda lifts the moon (line 5)\nbeat 315: Oda is indoors"),
    (1_000_000, "beat 1000000: Oda lifts the moon (line 5)\nbeat 1000015: Oda is indoors"),
  )
  expect outcome(household + "Oda, fetch the moon at beat {beat}!") == expected
}

test "her later errands follow from there" {
  expect outcome("""
    The yard is 12 by 9.
    The storm comes from the west.
    Spread the moon, square, 3 by 3, at 6,4.
    Spread the star, square, 1 by 1, at 10,7.
    Spread the seed, square, 1 by 1, at 4,9.
    Grandmother Oda comes out at 6,9, and takes 3 beats a step.
    Oda, fetch the moon overhead at beat 20, fetch the star at beat 47, and fetch the seed!
    """)
    == """
      beat 20: Oda lifts the moon (line 7)
      beat 47: Oda lifts the star (line 7)
      beat 65: Oda lifts the seed (line 7)
      beat 71: Oda is indoors
      """
}

test "each woman of a company sets out in her own time, and they all lift together" {
  expect outcome("""
    The yard is 12 by 9.
    The storm comes from the west.
    Spread the petals, square, 3 by 3, at 6,5, stacked 3 high.
    Grandmothers Ina and Oda come out at 6,9, and take 1 beat a step.
    Grandmother Tove comes out at 1,5, and takes 4 beats a step.
    Gather Oda, Tove and Ina as the weavers.
    Ina, walk to 12,1!
    Weavers, fetch the petals overhead at beat 40!
    """)
    == """
      beat 40: Oda lifts the petals (line 8)
      beat 40: Tove lifts the petals (line 8)
      beat 40: Ina lifts the petals (line 8)
      beat 44: Ina is indoors
      beat 44: Oda is indoors
      beat 60: Tove is indoors
      """
}

test "in a route, the beat still counts from the start of the evening" {
  expect outcome(
    household + """
      Teach the vigil:
        Walk to the moon, walk 2 east, and fetch it at beat 50.
      Oda, wait 5 beats, follow the vigil mirrored, and wait 4 beats!
      """
  ) == "beat 50: Oda lifts the moon (line 6)\nbeat 69: Oda is indoors"
}

test "the picture shows when each mat was lifted" {
  picture = draw("""
    The yard is 5 by 1.
    The storm comes from the west.
    Spread the dusk, square, 1 by 1, at 3,1.
    Spread the dawn, square, 1 by 1, at 5,1.
    Grandmother Ina comes out at 1,1, and takes 2 beats a step.
    Ina, fetch the dusk overhead at beat 10, and fetch the dawn at beat 40!
    """)
  expect picture == """
    <svg xmlns="http://www.w3.org/2000/svg" width="84" height="36" viewBox="0 0 168 72">
    <title>What the Rain Missed</title>
    <rect width="168" height="72" fill="#0b0f18"/>
    <path fill="#121825" d="M25 26 48 25 46 46 25 47z"/>
    <path fill="#161e2d" d="M50 25 71 25 70 48 48 47z"/>
    <path fill="#80969c" d="M72 26 96 26 94 48 73 48z"/>
    <path fill="#31485d" d="M98 25 120 25 119 47 96 46z"/>
    <path fill="#f6f0de" d="M120 26 143 26 144 47 121 46z"/>
    </svg>

    """
}

test "so does that of a woven mat under a crossing storm" {
  picture = draw("""
    The yard is 4 by 2.
    The storm comes from the east, crossing in 6 beats.
    Weave the check:
      x.
      .x
    Spread the veil, square, 3 by 2, at 3,1, woven like the check.
    Grandmother Ina comes out at 1,1, and takes 2 beats a step.
    Ina, fetch the veil overhead at beat 20!
    """)
  expect picture == """
    <svg xmlns="http://www.w3.org/2000/svg" width="72" height="48" viewBox="0 0 144 96">
    <title>What the Rain Missed</title>
    <rect width="144" height="96" fill="#0b0f18"/>
    <path fill="#8ea2a4" d="M25 26 48 25 46 46 25 47z"/>
    <path fill="#789098" d="M50 25 71 25 70 48 48 47z"/>
    <path fill="#eae6d5" d="M72 26 96 26 94 48 73 48z"/>
    <path fill="#121825" d="M98 25 120 25 119 47 96 46z"/>
    <path fill="#8fa2a4" d="M25 50 47 50 47 71 26 70z"/>
    <path fill="#f6f0de" d="M48 50 70 48 71 70 48 70z"/>
    <path fill="#607c8a" d="M73 48 94 48 95 72 73 71z"/>
    <path fill="#eae6d5" d="M97 49 118 49 119 71 97 71z"/>
    </svg>

    """
}

test "if she can't come to its middle in time, the explanation says when she could" {
  (before, beat, soonest) = each(
    ("", 14, 15),
    ("wait until beat 100,", 50, 115),
    ("walk to 6,5,", 12, 15),  // She's on its edge at beat 12.
    ("walk to the moon, wait 1 beat,", 15, 16),
    ("walk to 6,5, lift the moon,", 14, 15),  // Her hands are full, too.
  )
  expect outcome(household + "Oda, {before} fetch the moon at beat {beat}!")
    == "5: Oda can't fetch the moon at beat {beat}, because she can't reach its middle until beat {soonest}."
}

test "a beat doesn't make an impossible fetch possible" {
  ina = "Grandmother Ina comes out at 1,4, and takes 1 beat a step.\n"
  (calls, expected) = each(
    (
      ina + "Ina, fetch the moon at beat 16!\nOda, fetch the moon!",
      "6: Ina can't lift the moon at beat 16, because Oda lifted it at beat 15, on line 7.",
    ),
    (
      ina + "Gather Oda and Ina as the sisters.\nSisters, fetch the moon at beat 16!",
      "7: Ina can't lift the moon at beat 16, because Oda lifted it at beat 16, on line 7.",
    ),
    (
      ina + "Gather Ina and Oda as the sisters.\nSisters, fetch the moon at beat 5!",
      "7: Oda can't fetch the moon at beat 5, because she can't reach its middle until beat 15.",
    ),
    (
      "Oda, walk to the moon, lift it, and fetch it at beat 99!",
      "5: Oda can't lift a mat while she's carrying the moon.",
    ),
    (
      "Teach the vigil:\n  Fetch the moon at beat 20.\nOda, follow the vigil 2 times, growing!",
      "6: Oda can't fetch the moon at beat 20, because she can't reach its middle until beat 50. "
        + "She was called on line 7.",
    ),
  )
  expect outcome(household + calls) == expected
}

test "it's one errand, which each woman finishes before the next is checked" {
  // Oda's lift is one too many, and that's found before Ina is found to be late.
  expect outcome(
    household + """
      Grandmother Ina comes out at 1,4, and takes 10 beats a step.
      Gather Oda and Ina as the sisters.
      Oda, fetch the moon!
      Sisters, fetch the moon at beat 45!
      """
  ) == "8: Oda can't lift the moon at beat 45, because Oda lifted it at beat 15, on line 7."
}
