// Calls to a company, from the program's words to its timetable and its picture.
import ./helpers { fills, outcome }
import ./main { draw }

// A test's own lines begin on line 7. The leaves are 4 steps from either door.
const household = """
  The yard is 9 by 9.
  The storm comes from the west.
  Spread the leaves, square, 3 by 3, at 5,5, stacked 2 high.
  Grandmother Tove comes out at 1,5, and takes 3 beats a step.
  Grandmothers Ina and Oda come out at 5,9, and take 1 beat a step.
  Gather Oda and Ina as the sisters.

  """

test "one stack's lifts in one beat are listed in the company's order" {
  expect outcome(household + "Sisters, fetch the leaves!") == """
    beat 0: Tove is indoors
    beat 4: Oda lifts the leaves (line 7)
    beat 4: Ina lifts the leaves (line 7)
    beat 8: Ina is indoors
    beat 8: Oda is indoors
    """
}

test "each woman does a company's errands after her own, and doesn't wait for the others" {
  expect outcome(household + "Oda, wait 9 beats.\nSisters, fetch the leaves!\nIna, wait 1 beat.")
    == """
      beat  0: Tove is indoors
      beat  4: Ina lifts the leaves (line 8)
      beat  9: Ina is indoors
      beat 13: Oda lifts the leaves (line 8)
      beat 17: Oda is indoors
      """
}

test "a company's mistake names the woman, and the first errand that anyone can't do" {
  (calls, expected) = each(
    ("Sisters, walk 1 south.", "7: Oda can't walk from 5,9 to 5,10, which is past the fence."),
    (
      "Ina, walk 4 east.\nSisters, walk 1 east, and roll it up.",
      "8: Ina can't walk from 9,9 to 10,9, which is past the fence.",
    ),
    (
      "Teach the ray:\n  Walk 1 east.\n  Roll it up.\nIna, walk 4 east.\nSisters, follow the ray.",
      "8: Ina can't walk from 9,9 to 10,9, which is past the fence. She was called on line 11.",
    ),
    (
      "Tove, fetch the leaves!\nSisters, fetch the leaves!",
      "7: Tove can't lift the leaves at beat 12, because Ina lifted the last of the 2 at beat 4, on line 8.",
    ),
    (
      "Oda, fetch the leaves!\nIna, wait 8 beats.\nSisters, fetch the leaves!",
      "9: Ina can't lift the leaves at beat 12, because Oda lifted the last of the 2 at beat 12, on line 9.",
    ),
  )
  expect outcome(household + calls) == expected
}

test "what a company leaves of a stack is refused" {
  expect outcome(
    household.replace("2 high", "5 high") + "Sisters, fetch the leaves, and fetch it overhead!"
  ) == "3: Nobody fetches 1 mat of the leaves, so it's left out in the rain."
}

test "a company sets off in its own order, once the last has come" {
  expect outcome("""
    The yard is 12 by 9.
    The storm comes from the west.
    Spread the leaves, square, 3 by 3, at 6,5, stacked 3 high.
    Grandmothers Ina and Oda come out at 6,9, and take 1 beat a step.
    Grandmother Tove comes out at 1,5, and takes 2 beats a step.
    Gather Oda, Tove and Ina as the weavers.
    Weavers, walk to the leaves, set off 3 beats apart, lift it, walk 3 north, and come home!
    """)
    == """
      beat 10: Oda lifts the leaves (line 7)
      beat 13: Tove lifts the leaves (line 7)
      beat 16: Ina lifts the leaves (line 7)
      beat 20: Oda is indoors
      beat 26: Ina is indoors
      beat 29: Tove is indoors
      """
}

test "a woman only waits for the company that was called, in a route too, and alone for nobody" {
  expect outcome("""
    The yard is 11 by 5.
    The storm comes from the north.
    Spread the dusk, square, 1 by 1, at 3,3, stacked 2 high.
    Spread the dawn opposite the dusk.
    Grandmothers Ina, Oda and Tove come out at 1,3, and take 1 beat a step.
    Gather Ina and Oda as the sisters.
    Gather Tove and Ina as the cousins.
    Teach the meeting:
      Wait for each other.
    Ina, wait 10 beats, set off 50 beats apart, and follow the meeting, fanning out, in pairs!
    Sisters, fetch the dusk!
    Cousins, walk to the dawn, follow the meeting, and lift it!
    """)
    == """
      beat  2: Oda lifts the dusk (line 11)
      beat  4: Oda is indoors
      beat 12: Ina lifts the dusk (line 11)
      beat 22: Tove lifts the dawn (line 12)
      beat 22: Ina lifts the dawn (line 12)
      beat 30: Ina is indoors
      beat 30: Tove is indoors
      """
}

test "fanning out adds to the way that she faces, and pairs are mirrored after that" {
  expect outcome("""
    The yard is 16 by 11.
    The storm comes from the south.
    Spread the petals, square, 1 by 1, at 10,6, stacked 4 high.
    Grandmothers Ina, Oda, Tove and Edda come out at 1,1, and take 1 beat a step.
    Gather Ina, Oda, Tove and Edda as the weavers.
    Teach the hook:
      Walk 4 north by 1 east.
    Weavers, walk to the petals, lift it, and follow the hook, facing east, fanning out, in pairs!
    """)
    == """
      beat  9: Ina lifts the petals (line 8)
      beat  9: Oda lifts the petals (line 8)
      beat  9: Tove lifts the petals (line 8)
      beat  9: Edda lifts the petals (line 8)
      beat 18: Tove is indoors
      beat 21: Edda is indoors
      beat 23: Oda is indoors
      beat 26: Ina is indoors
      """
}

// The weavers are G1, G2 and so on. A test's own lines begin on line 8.
fn weavers(count: Int) -> Text {
  names = List.filled_by(count, i => "G{i + 1}").join(", ")
  """
    The yard is 9 by 9.
    The storm comes from the west.
    Grandmothers {names} come out at 5,9, and take 1 beat a step.
    Gather {names} as the weavers.
    Teach the ray:
      Walk 3 north.
      Walk 4 north.

    """
}

test "the first to meet the fence is reported, though an earlier woman would meet it later" {
  expect outcome(weavers(4) + "Weavers, walk to 7,7, and follow the ray, fanning out!")
    == "6: G2 can't walk from 7,7 to 10,7, which is past the fence. She was called on line 8."
}

test "only two, four or eight can fan out, and the rest are refused at that errand's line" {
  count = each(3, 5, 6, 7, 9, 16)
  refusal = "G1 can't fan out in a company of {count}. That takes two, four or eight women."
  expect outcome(weavers(count) + "Weavers, walk to 5,5!\nWeavers, follow the ray, fanning out!")
    == "9: {refusal}"

  star = weavers(count) + "Teach the star:\n  Follow the ray, fanning out.\n"
  expect outcome(star + "Weavers, follow the star!") == "9: {refusal} She was called on line 10."
  expect outcome(star + "G2, follow the star!\nWeavers, come home, and follow the ray, in pairs!")
    .starts_with("beat")
}

test "a pair's picture shows where they parted, waited and rolled their mats up" {
  picture = draw("""
    The yard is 5 by 2.
    The storm comes from the north.
    Spread the leaves, square, 1 by 1, at 3,1, stacked 2 high.
    Grandmother Ina comes out at 3,2, and takes 1 beat a step.
    Grandmother Oda comes out at 3,2, and takes 3 beats a step.
    Gather Ina and Oda as the sisters.
    Teach the aside:
      Walk 2 west, wait for each other, and roll it up.
    Sisters, walk to the leaves, set off 4 beats apart, lift it, and follow the aside, in pairs!
    """)
  expect fills(picture).chunks(5).map(row => row.join(" "))
    == ["121825 1e2c3e d2d2c4 1b2738 172130", "e0ddce 486375 9cabaa 859b9f 1b2738"]
}
