import ./helpers { tile }
import ./reading { complaint, household, opening, sample_errands }

test "a yard is laid out" {
  script = read("""
    The yard is 20 by 10.
    The storm comes from the northeast, crossing in 12 beats.
    Spread the moon, round, 3 by 1, at 5,2.
    Spread the sun opposite the Moon.
    Spread the reed, a leaf, 1 wide, from 1,1 to 1,2.
    Grandmother Ina comes out at 10,10, and takes 2 beats a step.
    """)
  expect script.yard == Yard { columns: 20, rows: 10 }
  expect script.storm == Storm { from: :northeast, crossing: 12 }
  expect script.mats.map(mat => "{mat.tiles}")
    == ["[4,2, 5,2, 6,2]", "[17,2, 16,2, 15,2]", "[1,1, 1,2]"]
  expect script.grandmothers == [Grandmother { door: tile(10, 10), pace: 2 }]
}

test "the yard comes first, and then the storm" {
  expect complaint("") == "1: {yard_comes_first}"
  expect complaint("\nThe storm comes from the west.") == "2: {yard_comes_first}"
  expect complaint("The yard is 2 by 2.") == "1: {storm_comes_second}"
  expect complaint("The yard is 2 by 2.\nIna, come home!") == "2: {storm_comes_second}"
  expect complaint("The yard is 1001 by 2.")
    == `1: I expected a size from 1 to 1000, but found "1001".`
  expect complaint("The yard is 2 by 2.\nThe storm comes from the sea.")
    == `2: I expected a direction, such as north or southwest, but found "sea".`
}

test "a mistake in laying out the yard is explained" {
  (source, expected) = each(
    ("The yard is 2 by 2.", "3: There's only one yard and one storm, and they come first."),
    (
      "Spread the moon, round, 5 by 5, at 2,5.",
      "3: The moon doesn't fit in the yard. It would reach 0,4.",
    ),
    (
      "Spread the moon, round, 5 by 5, at 5,11.",
      `3: I expected a row from 1 to 10, but found "11".`,
    ),
    ("Spread the moon, round, 5 at 5,5.", `3: I expected "by" or "wide", but found "at".`),
    (
      "Spread the moon, oval",
      `3: I expected a shape (square, round, leaf or crescent), but found "oval".`,
    ),
    ("Spread the moon opposite the moon.", "3: The moon can't lie opposite itself."),
    ("Spread the moon opposite the sun.", "3: No mat called sun comes before this line."),
    ("Spread it", `3: "it" has a meaning already, so it can't be a name.`),
    (
      "Spread dot, square, 1 by 1, at 1,1.\nSpread Dot",
      "4: There's already a mat called Dot, on line 3.",
    ),
    (
      "Grandmother Ina comes out at 5,5",
      "3: Ina's door has to be on the edge of the yard, and 5,5 isn't.",
    ),
    (
      "Grandmother Ina comes out at 1,5, and takes 0 beats a step.",
      `3: I expected a number of beats from 1 to 1000000, but found "0".`,
    ),
  )
  expect complaint(opening + source) == expected
}

test "any spreading may be stacked, and one opposite is as high unless it says" {
  script = read(
    opening + """
      Weave the net:
        x.x
      Spread m1, round, 3 by 3, at 5,5.
      Spread m2, round, 3 by 3, at 5,5, woven like the net, stacked 1000 high.
      Spread m3, a leaf, 1 wide, from 1,1 to 4,1, stacked 3 high.
      Spread m4, shaped like the net, at 5,5, stacked 4 high.
      Spread m5 opposite m4.
      Spread m6 opposite m4, stacked 1 high.
      Spread m7 opposite m1, stacked 7 high.
      """
  )
  expect script.mats.map(mat => mat.height) == [1, 1000, 3, 4, 4, 1, 7]
}

test "a mistake in a stack is explained" {
  (ending, expected) = each(
    ("stacked 0 high", `a height from 1 to 1000, but found "0"`),
    ("stacked 1001 high", `a height from 1 to 1000, but found "1001"`),
    ("stacked 2", `"high", but the line ended`),
    ("stacked 2 high, stacked 3 high", `the end of the line, but found "stacked"`),
  )
  expect complaint(opening + "Spread the dot, square, 1 by 1, at 1,1, {ending}.")
    == "3: I expected {expected}."
}

const any_errand =
  "an errand (fetch, walk, follow, lift, roll it up, unroll it, wait, set off or come home)"

fn tasks(call: Str) -> List<Task> { read(household + call).calls[0].errands.map(it => it.task) }

test "a call is read as a list of errands" {
  expect tasks("Ina, walk 3 east, then walk 2 south by 1 west, and walk to 4,4.") == [
    :act(:walk([Leg { steps: 3, direction: :east }])),
    :act(:walk([Leg { steps: 2, direction: :south }, Leg { steps: 1, direction: :west }])),
    :act(:walk_to(tile(4, 4))),
  ]
  expect tasks("Ina, walk to the moon, lift it, roll it up, unroll it, and come home!")
    == [:act(:walk_to_mat(0)), :lift(0), :act(:roll_up), :act(:unroll), :act(:come_home)]
  expect tasks("INA, wait 1 beat, and wait until beat 9.") == [:act(:wait(1)), :act(:wait_until(9))]
  expect tasks("Ina, wait for each other, and set off 6 beats apart.")
    == [:wait_for_each_other, :set_off(6)]
}

test "a fetch may be overhead, and at a beat" {
  (how, is_overhead) = each(("", false), ("overhead", true))
  expect tasks("Ina, fetch the moon {how}!") == [:fetch(Fetch { mat: 0, is_overhead, beat: none })]

  beat = each(1, 1_000_000)
  expect tasks("Ina, fetch the moon {how} at beat {beat}!")
    == [:fetch(Fetch { mat: 0, is_overhead, beat })]
}

test "a mat can be called At or Beat" {
  name = each("at", "beat")
  spread = "Spread {name} opposite the moon.\n"
  fetch = Fetch { mat: 1, is_overhead: false, beat: none }
  expect tasks(spread + "Ina, fetch {name}!") == [:fetch(fetch)]
  expect tasks(spread + "Ina, fetch {name} at beat 9!") == [:fetch(Fetch { ..fetch, beat: 9 })]
}

test "a mistake in a fetch's beat is explained" {
  (ending, expected) = each(
    ("at 300", `"beat", but found "300"`),
    ("at beat", "a beat from 1 to 1000000, but the line ended"),
    ("at beat 0", `a beat from 1 to 1000000, but found "0"`),
    ("at beat 1000001", `a beat from 1 to 1000000, but found "1000001"`),
    ("at beat 9 overhead", "{any_errand}, but found \"overhead\""),
    ("at beat 9, at beat 9", "{any_errand}, but found \"at\""),
  )
  expect complaint(household + "Ina, fetch the moon {ending}!") == "5: I expected {expected}."
}

test "no other errand takes a beat" {
  errand = each(sample_errands.filter(it => not it.starts_with("fetch")))
  expect complaint(
    household + "Teach the hop:\n  Walk 1 east.\nIna, {each(errand, "walk to the moon")} at beat 9!"
  ) == "7: I expected {any_errand}, but found \"at\"."
}

test "a call may end in a question mark" {
  expect tasks("Ina, please fetch the moon?") == tasks("Ina, fetch the moon!")
}

test "a mistake in a call is explained" {
  (call, expected) = each(
    ("Oma, come home!", "No grandmother called Oma comes before this line."),
    ("Ina!", "I expected {any_errand}, but the line ended."),
    ("Ina, fly!", "I expected {any_errand}, but found \"fly\"."),
    ("Ina, lift it!", `I can't tell which mat "it" is, since this line hasn't named one.`),
    ("Ina, walk to 21,1.", `I expected a column from 1 to 20, but found "21".`),
    ("Ina, wait 3 hours.", `I expected "beats", but found "hours".`),
    ("Ina, wait for Oda.", `I expected "each", but found "Oda".`),
    (
      "Ina, set off 0 beats apart.",
      `I expected a number of beats from 1 to 1000000, but found "0".`,
    ),
    ("Ina, set off 6 beats.", `I expected "apart", but the line ended.`),
  )
  expect complaint(household + call) == "5: {expected}"
}

test "a mistake in a route is explained" {
  (source, expected) = each(
    (
      "Teach the hop:\nIna, come home!",
      "5: The hop needs errands, on indented lines under this one.",
    ),
    ("Teach the hop: walk 1 east.", `5: I expected the end of the line, but found "walk".`),
    ("Teach the hop:\n  Follow the hop.", "6: A route can't follow itself, or it would never end."),
    ("Ina, follow the hop!", "5: No route called hop comes before this line."),
    (
      "Ina, come home!\n  Walk 1 east.",
      "6: This line is indented, but it isn't part of a route or a weave.",
    ),
    (
      "Teach hop:\n\tCome home.\nIna, follow hop, turning back.",
      `7: I expected "left" or "right", but found "back".`,
    ),
    (
      "Teach hop:\n\tCome home.\nIna, follow hop, turning left, veering right.",
      "7: This errand says twice how to turn.",
    ),
    (
      "Teach hop:\n\tCome home.\nIna, follow hop, in pairs, fanning out, in pairs.",
      "7: This errand says twice to go in pairs.",
    ),
    (
      "Teach hop:\n\tCome home.\nIna, follow hop, fanning out, fanning out.",
      "7: This errand says twice to fan out.",
    ),
    (
      "Teach hop:\n\tCome home.\nIna, follow hop, in threes.",
      `7: I expected "pairs", but found "threes".`,
    ),
  )
  expect complaint(household + source) == expected
}

test "a weave can be a mat's pattern or its shape" {
  script = read(
    opening + """
      Weave the hook:
        xx..  # The blank row counts too.
        ....
        ...x
      Spread the one, shaped like the hook, at 5,5.
      Spread the other, square, 8 by 2, at 5,5, woven like the hook.
      """
  )
  expect script.mats.map(mat => "{mat.tiles}") == ["[4,4, 5,4, 7,6]", "[3,6, 7,6]"]
}

test "a strand may be a capital" {
  expect read(opening + "Weave the net:\n  X.x").weaves == [Weave { rows: [[true, false, true]] }]
}

test "a mistake in a weave is explained" {
  (source, expected) = each(
    ("Weave the net:", "3: The net needs rows, on indented lines under this one."),
    ("Weave the net:\n  x.\n  xo", `5: A weave's row has only "x" for a strand and "." for a gap.`),
    ("Weave the net:\n  x.\n  x", "5: This row is 1 wide, but the first is 2."),
    ("Weave the net:\n  " + "x".repeat(1001), "4: The net is larger than any yard."),
    ("Spread the veil, shaped like the net", "3: No weave called net comes before this line."),
    (
      "Weave air:\n  .\nSpread veil, shaped like air, at 1,1.",
      "5: The veil is too thin or too open to cover a tile.",
    ),
  )
  expect complaint(opening + source) == expected
}

test "several grandmothers can share a door and a pace" {
  script =
    read(household + "Grandmothers Oda, Come and Tove come out at 4,1, and take 2 beats a step.")
  expect script.roster.grandmothers.entries.map(it => it.name) == ["Ina", "Oda", "Come", "Tove"]
  expect script.grandmothers[1..] == [Grandmother { door: tile(4, 1), pace: 2 }; 3]
}

test "a mistake in introducing several grandmothers is explained" {
  (source, expected) = each(
    ("Oda come out at 1,1", `"Grandmothers" needs two or more names. For one, say "Grandmother".`),
    ("Oda and oda come out at 1,1", "There's already a grandmother called oda, on line 5."),
    ("Oda and Ina come out at 1,1", "There's already a grandmother called Ina, on line 4."),
    ("Oda and Tove", `I expected "come out at", but the line ended.`),
    ("Oda and Tove comes out at 1,1", `I expected "come out at", but found "comes".`),
    ("Oda and Tove come out 1,1", `I expected "come out at", but found "1".`),
    (
      "Oda and Tove come out at 2,2",
      "Oda's door has to be on the edge of the yard, and 2,2 isn't.",
    ),
    ("Oda and Tove come out at 1,1, and takes", `I expected "take", but found "takes".`),
  )
  expect complaint(household + "Grandmothers {source}") == "5: {expected}"
}

// After this, a test's own lines begin on line 7.
const sisters = household + """
  Grandmothers Oda and Tove come out at 1,1, and take 1 beat a step.
  Gather Tove and Ina as the sisters.

  """

test "a woman can be in several companies, and each keeps its own order" {
  script =
    read(sisters + "Gather Oda, Ina and Tove as the moon.\nMoon, come home!\nIna, come home!")
  expect script.companies == [[2, 0], [1, 0, 2]]
  expect script.calls.map(call => call.called) == [:company(1), :grandmother(0)]
}

test "a company can be called the grandmothers, and a woman As" {
  script = read(
    sisters + """
      Gather Oda and Ina as the grandmothers.
      Grandmothers Edda and As come out at 1,1, and take 1 beat a step.
      Gather As and Edda as the cousins.
      Gather Edda and As as the aunts.
      Grandmothers, come home!
      """
  )
  expect script.companies[1..] == [[1, 0], [4, 3], [3, 4]]
  expect script.calls.map(call => call.called) == [:company(1)]
}

test "a mistake in gathering a company is explained" {
  (source, expected) = each(
    ("Gather Ina as the one.", "A company needs two or more grandmothers."),
    ("Gather Ina, Oda and ina as the three.", "Ina can't be in one company twice."),
    ("Gather Ina and Edda as the two.", "No grandmother called Edda comes before this line."),
    ("Gather Oda and the sisters as all.", "No grandmother called sisters comes before this line."),
    ("Gather Ina and Oda.", `I expected "as" and a name for the company, but the line ended.`),
    ("Gather Ina and Oda as", "I expected a name for the company, but the line ended."),
    ("Gather Ina and Oda as old friends.", `I expected the end of the line, but found "friends".`),
    ("Gather Ina and Oda as the storm.", `"storm" has a meaning already, so it can't be a name.`),
    ("Gather Ina and Oda as the Sisters.", "There's already a company called Sisters, on line 6."),
    ("Gather Ina and Oda as tove.", "There's already a grandmother called tove, on line 5."),
    ("Grandmother Sisters comes", "There's already a company called Sisters, on line 6."),
    ("Grandmothers Edda and Sisters come", "There's already a company called Sisters, on line 6."),
  )
  expect complaint(sisters + source) == "7: {expected}"
}
