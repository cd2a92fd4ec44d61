// Changes a program with no mistake in it, a little at a time.
import ./helpers { fills }
import ./main { draw }
import ./script

// This has every kind of line and every errand.
const sampler = """
  The yard is 12 by 9.
  The storm comes from the southwest, crossing in 5 beats.
  Weave the net:
    x.x
  Spread the moon, round, 3 by 3, at 4,4, woven like the net.
  Spread the reed, a crescent, 2 wide, from 2,7 to 6,7.
  Spread the twin opposite the reed.
  Spread the veil, shaped like the net, at 9,2.
  Grandmother Ina comes out at 1,5, and takes 2 beats a step.
  Teach the hop:
    Walk 1 north by 1 east, and wait 1 beat.
  Ina, walk to the moon, lift it, follow the hop 2 times, facing east, veering right, growing.
  Ina, roll it up, walk to 6,5, unroll it, follow the hop mirrored, upside down, and come home.
  Ina, fetch the reed overhead, wait until beat 90, fetch the twin, and fetch the veil!
  Spread the petals, square, 2 by 3, at 7,5, stacked 2 high.
  Spread the sepals, a leaf, 1 wide, from 9,4 to 11,4, stacked 4 high.
  Grandmothers Oda and Tove come out at 7,9, and take 3 beats a step.
  Gather Tove and Oda as the weavers.
  Weavers, walk to the petals, fetch it overhead at beat 40, and set off 6 beats apart.
  Weavers, walk 4 north, wait for each other, follow the hop, turning left, fanning out, in pairs.
  Weavers, fetch the sepals at beat 120, and fetch the sepals!
  """

test "the sampler has every kind of errand, even one that's added later" (task: script.Task) {
  plan = script.read(sampler)
  errands = plan.calls.flat_map(call => call.errands) + plan.routes.flat_map(route => copy route)
  expect errands.any(errand => kind_of(errand.task) == kind_of(task))
}

fn kind_of(task: script.Task) -> Text {
  match task {
    :act(act) => "{act}".cut('(').0
    :fetch(fetch) => if fetch.beat is none { "fetch" } else { "fetch at a beat" }
    else => "{task}".cut('(').0
  }
}

test "capitals don't change the picture" {
  expect draw(each(sampler.upper_ascii(), sampler.lower_ascii())) == draw(sampler)
}

test "closing punctuation after any word doesn't change the picture" {
  mark = each(".", ",", "!", "?", ":", ";", "...", "…", "?!", "…?")
  marked = sampler.lines().map(line => {
    if line.trim() == "x.x" { return "{line}" }  // A weave's row isn't a sentence.
    line.split(' ').map(word => if word.is_empty() { "" } else { word + mark }).join(" ")
  })

  expect draw(marked.join("\n")) == draw(sampler)
}

// A word is left out, made a number or a name, or made the place where its line is cut in two. What
// follows a cut is indented, by the space that came after the word.
const replacements = ["", "0", "1", "1000000", "it", "moon", "\n"]

// What becomes of the sampler when one of its words is replaced.
type Fate = drawn | blames_it | blames_next | blames(Int)

// The damaged line is the one to blame, except in these cases. `before` is the word before on that
// line, leaving aside an "and".
table fate(line: Int, before: Str, word: Str, replacement: Str) -> Fate {
  // It's still a good program.
  _        | _                    | "the" or "a"      | ""               => :drawn  // These words don't matter.
  _        | _                    | "and"             | ""               => :drawn  // Nor does this one.
  1        | _                    | "The"             | "" or "\n"       => :drawn  // Only the first line may be indented.
  2        | "in"                 | _                 | "1" or "1000000" => :drawn  // The storm may cross in any time.
  5        | "by"                 | _                 | "1"              => :drawn  // The moon may be one row deep.
  6        | "crescent,"          | _                 | "1"              => :drawn  // So may the reed.
  7        | _                    | "reed."           | "moon"           => :drawn  // The twin lies opposite the moon.
  9        | "takes"              | _                 | "1"              => :drawn  // Ina may be quicker.
  11       | _                    | "and"             | "\n"             => :drawn  // A route may have a second line.
  5 or 12  | _                    | "moon,"           | "moon"           => :drawn  // Only the comma is gone.
  12       | _                    | "it,"             | "it" or "moon"   => :drawn  // It's the moon either way.
  12       | "hop"                | _                 | "1"              => :drawn  // She may hop just once.
  12       | _                    | "growing."        | "" or "\n"       => :drawn  // The route needn't grow.
  13       | _                    | "6,5,"            | "moon"           => :drawn  // She may walk to a mat instead.
  13       | "unroll"             | _                 | "it"             => :drawn  // Only the comma is gone.
  13       | _                    | "mirrored,"       | ""               => :drawn  // The route needn't be mirrored.
  14       | _                    | "overhead,"       | ""               => :drawn  // She may roll the reed up.
  14       | "beat"               | _                 | "1000000"        => :drawn  // Nobody is waiting for Ina.
  15       | "square," or "by"    | _                 | "1"              => :drawn  // The petals may be thinner.
  17       | "Oda"                | "and"             | "moon"           => :drawn  // That's a third woman.
  17       | "take"               | _                 | "1"              => :drawn  // The weavers may be quicker.
  19       | _                    | "overhead"        | ""               => :drawn  // They may roll the petals up.
  19       | "off"                | _                 | "1"              => :drawn  // They may set off closer together.
  20       | "walk"               | _                 | "1"              => :drawn  // They still have room to fan out.
  21       | "beat"               | _                 | "1000000"        => :drawn  // No later errand has a beat.
  21       | _                    | "sepals!"         | "it"             => :drawn  // That's still the sepals.

  // The line makes sense, but another one no longer does.
  1        | _                    | "12" or "9."      | "1"              => :blames(5)  // The moon is outside the yard.
  3        | _                    | "net:"            | "moon"           => :blames(5)  // There's no net to weave it like.
  4        | _                    | _                 | "" or "\n"       => :blames(3)  // The net has no rows.
  9        | _                    | "Ina"             | "moon"           => :blames(12)  // There's no Ina to call.
  9        | "takes"              | _                 | "1000000"        => :blames(14)  // She's too late for beat 90.
  10       | _                    | "hop:"            | "moon"           => :blames(12)  // There's no hop to follow.
  11       | "wait"               | _                 | "1000000"        => :blames(14)  // She's too late for beat 90.
  12       | "hop"                | _                 | "1000000"        => :blames(11)  // The route takes her past the fence.
  15       | "stacked"            | _                 | "1"              => :blames(19)  // The petals run out.
  16       | "stacked"            | _                 | "1"              => :blames(21)  // The sepals run out.
  17       | _                    | "Oda" or "Tove"   | "moon"           => :blames(18)  // She isn't there to gather.
  17       | "take"               | _                 | "1000000"        => :blames(19)  // They're too late for beat 40.
  18       | _                    | "weavers."        | "moon"           => :blames(19)  // There are no weavers to call.
  19       | "beat" or "off"      | _                 | "1000000"        => :blames(21)  // They're too late for beat 120.

  // The line is cut where it could have ended, so the mistake is what's left over on the next. It
  // may be blank, and a storm's crossing, a weave and a stack are all optional.
  _        | ""                   | _                 | "\n"             => :blames_next
  2        | _                    | "crossing"        | "\n"             => :blames_next
  5        | _                    | "woven"           | "\n"             => :blames_next
  15 or 16 | _                    | "stacked"         | "\n"             => :blames_next

  // So are a walk's second leg, and a fetch's "overhead" and its beat.
  11       | _                    | "by"              | "\n"             => :blames_next
  14       | _                    | "overhead,"       | "\n"             => :blames_next
  19       | _                    | "overhead"        | "\n"             => :blames_next
  19 or 21 | _                    | "at"              | "\n"             => :blames_next

  // So is each manner of following a route.
  12       | _                    | "2" or "facing"   | "\n"             => :blames_next
  12       | _                    | "veering"         | "\n"             => :blames_next
  13       | "hop" or "mirrored," | _                 | "\n"             => :blames_next
  20       | _                    | "turning"         | "\n"             => :blames_next
  20       | _                    | "fanning" or "in" | "\n"             => :blames_next

  // And a line can end after any whole errand.
  11       | "east,"              | _                 | "\n"             => :blames_next
  12       | "moon," or "it,"     | _                 | "\n"             => :blames_next
  13       | "up," or "6,5,"      | _                 | "\n"             => :blames_next
  13       | "it," or "down,"     | _                 | "\n"             => :blames_next
  14       | "overhead,"          | _                 | "\n"             => :blames_next
  14       | "90," or "twin,"     | _                 | "\n"             => :blames_next
  19       | "petals," or "40,"   | _                 | "\n"             => :blames_next
  20       | "north," or "other," | _                 | "\n"             => :blames_next
  21       | "120,"               | _                 | "\n"             => :blames_next

  _        | _                    | _                 | _                => :blames_it
}

// Returns the line that's blamed, or none if the whole yard is drawn.
fn blamed_line(source: Str) -> Int? {
  picture = draw(source) catch mistake { return mistake.line }
  expect fills(picture).size == 12 * 9
  none
}

test "a program with any one word replaced is drawn, or else just the right line is blamed" {
  var lines = sampler.lines().map(text => text.split(' ').map(word => "{word}"))
  line = each(1..=lines.size)
  words = copy lines[line - 1]
  indent = words.count(word => word.is_empty())
  (at, replacement) = (each(indent..words.size), each(replacements))
  before = words[..at].last_where(word => word != "and") else ""
  is_changed = replacement != words[at]
  told = if is_changed { fate(line, before, words[at], replacement) } else { Fate.drawn }
  expected: Int? = match told {
    :drawn => none
    :blames_it => line
    :blames_next => line + 1
    :blames(other) => other
  }

  lines[line - 1][at] = replacement
  expect blamed_line(lines.map(it => it.join(" ")).join("\n")) == expected
}

test "a blank line doesn't matter, but a lost line break or a stray word after one is blamed" {
  lines = sampler.lines()
  line = each(1..lines.size)
  (above, below) = (lines[..line].join("\n"), lines[line..].join("\n"))
  expect blamed_line("{above}\n \n{below}") is none
  for stray in replacements.filter(it => it != "\n") {
    expect blamed_line("{above} {stray} {below}") == line
    if stray != "" { expect blamed_line("{above}\n {stray} {below}") == line + 1 }
  }
}
