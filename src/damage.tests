// Changes a program with no mistake in it, a little at a time.
import ./helpers { fills }
import ./main { draw }
import ./script

// This has every kind of line and every errand.
const sampler = """
  The yard is 12 by 9.
  The storm comes from the southwest, crossing in 5 beats.
  Weave the net:
    x.x
  Spread the moon, round, 3 by 3, at 4,4, woven like the net.
  Spread the reed, a crescent, 2 wide, from 2,7 to 6,7.
  Spread the twin opposite the reed.
  Spread the veil, shaped like the net, at 9,2.
  Grandmother Ina comes out at 1,5, and takes 2 beats a step.
  Teach the hop:
    Walk 1 north by 1 east, and wait 1 beat.
  Ina, walk to the moon, lift it, follow the hop 2 times, facing east, veering right, growing.
  Ina, roll it up, walk to 6,5, unroll it, follow the hop mirrored, upside down, and come home.
  Ina, fetch the reed overhead, wait until beat 90, fetch the twin, and fetch the veil!
  Spread the petals, square, 2 by 3, at 7,5, stacked 2 high.
  Spread the sepals, a leaf, 1 wide, from 9,4 to 11,4, stacked 4 high.
  Grandmothers Oda and Tove come out at 7,9, and take 3 beats a step.
  Gather Tove and Oda as the weavers.
  Weavers, walk to the petals, fetch it overhead at beat 40, and set off 6 beats apart.
  Weavers, walk 4 north, wait for each other, follow the hop, turning left, fanning out, in pairs.
  Weavers, fetch the sepals at beat 120, and fetch the sepals!
  """

test "the sampler has every kind of errand, even one that's added later" (task: script.Task) {
  plan = script.read(sampler)
  errands = plan.calls.flat_map(call => call.errands) + plan.routes.flat_map(route => copy route)
  expect errands.any(errand => kind_of(errand.task) == kind_of(task))
}

fn kind_of(task: script.Task) -> Text {
  match task {
    :act(act) => "{act}".cut('(').0
    :fetch(fetch) => if fetch.beat is none { "fetch" } else { "fetch at a beat" }
    else => "{task}".cut('(').0
  }
}

test "capitals don't change the picture" {
  expect draw(each(sampler.upper_ascii(), sampler.lower_ascii())) == draw(sampler)
}

test "closing punctuation after any word doesn't change the picture" {
  mark = each(".", ",", "!", "?", ":", ";", "...", "…", "?!", "…?")
  marked = sampler.lines().map(line => {
    if line.trim() == "x.x" { return "{line}" }  // A weave's row isn't a sentence.
    line.split(' ').map(word => if word.is_empty() { "" } else { word + mark }).join(" ")
  })

  expect draw(marked.join("\n")) == draw(sampler)
}

const replacements = ["", "0", "1", "1000000", "it", "moon", "\n"]

// What becomes of the sampler when one of its words is replaced.
type Fate = drawn | blames_that_line | blames_the_next_line | blames(Int)

// The damaged line is the one to blame, except in these cases. `before` is the word before.
table fate(before: Str, word: Str, replacement: Str) -> Fate {
  // It's still a good program.
  _                               | "The" or "the" or "a" or "and"         | ""                                 => :drawn
  ""                              | "The"                                  | "\n"                               => :drawn
  "east,"                         | "and"                                  | "\n"                               => :drawn
  "in"                            | "5"                                    | "1" or "1000000"                   => :drawn
  "by"                            | "3,"                                   | "1"                                => :drawn
  "crescent," or "takes" or "hop" | "2"                                    | "1"                                => :drawn
  "beat"                          | "90,"                                  | "1000000"                          => :drawn
  _                               | "moon," or "6,5,"                      | "moon"                             => :drawn
  "lift"                          | "it,"                                  | "it" or "moon"                     => :drawn
  "Oda"                           | "and"                                  | "moon"                             => :drawn
  "unroll"                        | "it,"                                  | "it"                               => :drawn
  _                               | "mirrored," or "overhead," or "overhead" or "growing.\nIna," | ""           => :drawn
  _                               | ""                                     | "\n"                               => :drawn
  "square," or "take" or "off"    | _                                      | "1"                                => :drawn
  "walk"                          | "4"                                    | "1"                                => :drawn
  _                               | "sepals!"                              | "it"                               => :drawn
  "beat"                          | "120,"                                 | "1000000"                          => :drawn

  // The line is cut after a whole sentence, so the mistake is what's left over.
  _                               | "crossing" or "woven" or "x.x\nSpread" or "Walk" or "wait" or "lift" | "\n" => :blames_the_next_line
  _                               | "follow" or "facing" or "veering" or "growing.\nIna," or "unroll" | "\n"    => :blames_the_next_line
  _                               | "mirrored," or "upside" or "overhead," | "\n"                               => :blames_the_next_line
  "north" or "hop" or "up," or "down," or "90," or "twin," | _             | "\n"                               => :blames_the_next_line
  "and" or "petals,"              | "come" or "fetch"                      | "\n"                               => :blames_the_next_line
  _                               | "stacked" or "set" or "turning" or "fanning" or "overhead" | "\n"           => :blames_the_next_line
  "overhead" or "sepals" or "40," or "out," or "120," | _                  | "\n"                               => :blames_the_next_line

  // The line makes sense, but another one no longer does.
  "is"                            | "12"                                   | "1"                                => :blames(5)  // The moon is outside the yard.
  _                               | "Ina"                                  | "moon"                             => :blames(12)  // There's no Ina to call.
  "takes" or "wait"               | "2" or "1"                             | "1000000"                          => :blames(14)  // She's too late for beat 90.
  "hop"                           | "2"                                    | "1000000"                          => :blames(11)  // The route takes her past the fence.
  _                               | "Oda" or "Tove"                        | "moon"                             => :blames(18)  // She isn't there to gather.
  "take"                          | "3"                                    | "1000000"                          => :blames(19)  // They're too late for beat 40.
  "beat" or "off"                 | "40," or "6"                           | "1000000"                          => :blames(21)  // They're too late for beat 120.
  "stacked"                       | "2"                                    | "1"                                => :blames(19)  // The petals run out.
  "stacked"                       | "4"                                    | "1"                                => :blames(21)  // The sepals run out.
  _                               | _                                      | _                                  => :blames_that_line
}

test "a program with any one word replaced is drawn, or else just the right line is blamed" {
  expect fills(draw(sampler)).size == 12 * 9
  var pieces = sampler.split(' ').map(piece => "{piece}")
  at = each(0..pieces.size)
  replacement = each(replacements)
  damaged_line = pieces[..at].join(" ").count("\n") + 1
  outcome = if replacement == pieces[at] {
    Fate.drawn
  } else {
    fate(pieces.get(at - 1) else "", pieces[at], replacement)
  }

  pieces[at] = replacement
  check_fate(pieces.join(" "), damaged_line, outcome)
}

fn check_fate(damaged: Str, damaged_line: Int, outcome: Fate) {
  expected: Int? = match outcome {
    :drawn => none
    :blames_that_line => damaged_line
    :blames_the_next_line => damaged_line + 1
    :blames(line) => line
  }

  picture = draw(damaged) catch mistake {
    expect mistake.line == expected
    return
  }

  expect expected is none and fills(picture).size == 12 * 9
}

type End = first | last

table fate_of_end(line: Int, end: End, replacement: Str) -> Fate {
  1  | :first | "" or "\n" => :drawn       // The first line may be indented.
  7  | :last  | "moon"     => :drawn       // The twin lies opposite the moon.
  12 | :last  | "" or "\n" => :drawn       // The route needn't grow.
  21 | :last  | "it"       => :drawn       // That's still the sepals.
  4  | _      | "" or "\n" => :blames(3)   // The net has no rows.
  1  | :last  | "1"        => :blames(5)   // The moon is outside the yard.
  3  | :last  | "moon"     => :blames(5)   // There's no net to weave it like.
  10 | :last  | "moon"     => :blames(12)  // There's no hop to follow.
  18 | :last  | "moon"     => :blames(19)  // There are no weavers to call.
  _  | :first | "\n"       => :blames_the_next_line
  _  | _      | _          => :blames_that_line
}

// The test above takes a line's last word and the next one's first as one.
test "the same goes for a line's first or last word, by itself" {
  var lines = sampler.lines().map(line => line.split(' ').map(word => "{word}"))
  (line, end, replacement) = (each(1..=lines.size), each(End.all), each(replacements))
  edit words = lines[line - 1]
  indent = words.count(word => word.is_empty())
  at = if end is :first { indent } else { words.size - 1 }
  words[at] = replacement

  damaged = lines.map(it => it.join(" ")).join("\n")
  check_fate(damaged, line, fate_of_end(line, end, replacement))
}
