import ./helpers { outcome }
import ./reading { complaint, household, opening, sample_errands }
import ./script { read }

test "names match in any case" { expect key("ÅSA") == key("åsa") and key("Ina") != key("Una") }

test "a name may have a hyphen, or be in any script" {
  expect outcome("""
    The yard is 9 by 9.
    The storm comes from the west.
    Grandmothers Mary-Ann and 春 come out at 1,1, and take 1 beat a step.
    Gather Mary-Ann and 春 as a pair.
    Pair, set off 10 beats apart, and walk 3 south!
    """)
    == "beat  6: Mary-Ann is indoors\nbeat 16: 春 is indoors"
}

test "a woman whose name begins a sentence can be called, and the sentence can still be used" {
  name = each("Grandmothers", "Gather")
  script = read(
    household + """
      Teach the hop:
        Walk 1 east.
      Grandmother {name} comes out at 1,1, and takes 1 beat a step.
      Grandmothers Oda and Tove come out at 1,1, and take 1 beat a step.
      Gather Oda and {name} as the sisters.
      {name}, {each(sample_errands)}!
      """
  )
  expect script.companies == [[2, 1]] and script.calls.map(call => call.called) == [:grandmother(1)]
}

test "Please doesn't matter in a list of names, but Gather and As are women" {
  expect outcome("""
    The yard is 9 by 9.
    The storm comes from the west.
    Grandmothers Gather, Please and As come out at 1,1, and take 1 beat a step.
    Gather As and Gather as a pair.
    Gather, wait 5 beats!
    Pair, set off 2 beats apart, and walk 1 south!
    """)
    == "beat 7: As is indoors\nbeat 9: Gather is indoors"
}

test "a list of names isn't silently miscounted" {
  (women, expected) = each(
    ("Ina & Oda", `"&" has no letter in it, so it can't be a name.`),
    ("A, B and C", `"A" is a word that doesn't matter, so it can't be a name.`),
  )
  expect complaint(
    opening + """
      Grandmothers {women} come out at 1,1, and take 1 beat a step.
      Gather {women} as the sisters.
      Sisters, set off 10 beats apart, and walk 3 south!
      """
  ) == "3: {expected}"
}

const good_names = ["Edda", "Mary-Ann", "春", "Å", "Ω", "Aa", "B", "&c", "G1", "-a"]
const letterless_names = ["&", "+", "-", "—", "/", "&&", "-1", "٣", "👵", "\u{301}", "\u{a0}"]
const articles = ["A", "a"]

fn expected_complaint(line: Int, names: [Str]) -> Text {
  bad = names.first_where(name => not good_names.has(name)) else return "nothing is wrong"
  reason = if articles.has(bad) { "is a word that doesn't matter" } else { "has no letter in it" }
  "{line}: \"{bad}\" {reason}, so it can't be a name."
}

test "each name that's introduced becomes one woman, or else the first bad one is refused" {
  var women: List<Str> = copy good_names[..each(0..=2)]
  women.insert(
    each(0..=women.size),
    each(each(good_names[2..], letterless_names[..], articles[..])),
  )
  listed = women.join(each(" ", ", ", " and ", ". Then "))
  source = opening
    + if women.size == 1 {
      "Grandmother {listed} comes out at 1,1, and takes 1 beat a step."
    } else {
      "Grandmothers {listed} come out at 1,1, and take 1 beat a step."
    }

  expect complaint(source) == expected_complaint(3, women)
  if women.all(name => good_names.has(name)) {
    expect read(source).roster.grandmothers.entries.map(it => it.name).join("|") == women.join("|")
    expect read(source).grandmothers.size == women.size
  }
}

test "\"a\" is refused anywhere among the women who are gathered" {
  var women: List<Str> = ["Edda", "B"]
  women.insert(each(0..=2), each(articles))
  expect complaint(
    opening + """
      Grandmothers Edda, B and {each("Oda", "As", "Gather")} come out at 1,1, and take 1 beat a step.
      Gather {women.join(each(" ", ", ", " and "))} as a pair.
      """
  ) == expected_complaint(4, women)
}

test "a number isn't a name either" {
  expect complaint(opening + "Grandmother 7 comes out")
    == `3: I expected a name for the grandmother, but found "7".`
  expect complaint(opening + "Grandmothers Ina, 7 and Oda come out")
    == `3: I expected "come out at", but found "7".`
}

test "elsewhere \"a\" doesn't matter, and only a woman's name needs a letter" {
  name = each("Tove", "As", "Gather", "Grandmothers")
  script = read(
    opening + """
      Spread a *, a square, 1 by 1, at 1,1.
      A grandmother {name} comes a out at a 1,1, and takes 1 beat a step.
      A grandmothers Ina and Oda come out a at 1,1, and take 1 beat a step.
      A gather Ina and {name} as a pair a.
      Gather Ina and Oda as a &.
      A {name}, a fetch a *!
      """
  )
  expect script.companies == [[1, 0], [1, 2]]
  expect script.calls.map(call => call.called) == [:grandmother(0)]
}
