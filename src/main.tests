// These tests run the real main on a simulated machine.
import server/scenarios { CommandResult, check_all_or_nothing, read_file, run_command, write_file }
import ./helpers { fills }

const first: Str = embed "../examples/first.yard"
const flower: Str = embed "../examples/flower.yard"

fn with_tool(scene: fn()) {
  scenarios.run(main, autostart: false, files: [("dot.yard", dot), ("dot.svg", "older")], scene)
}

const dot = """
  The yard is 3 by 1.
  The storm comes from the north.
  Spread the dot, square, 1 by 1, at 3,1.
  Grandmother Ina comes out at 1,1, and takes 1 beat a step.
  Ina, fetch the dot!
  """

test "the same picture is printed or saved, from a file or from standard input" with scenarios {
  with_tool(() => {
    picture = run_command("dot.yard").stdout
    expect fills(picture).size == 3
    expect run_command("", input: dot) == CommandResult { stdout: picture }
    expect run_command("dot.yard -o dot.svg") == CommandResult {}
    expect read_file("dot.svg") == picture
  })
}

test "an impossible errand gets an explanation, and no picture" with scenarios {
  with_tool(() => {
    write_file("lost.yard", dot + "\nIna, walk 3 east!")
    expect run_command(each("lost.yard", "lost.yard -o dot.svg")) == CommandResult {
      exit_code: 1,
      stderr: "rain: line 6: Ina can't walk from 1,1 to 4,1, which is past the fence.\n",
    }

    expect read_file("dot.svg") == "older"
  })
}

test "trouble with files has its own exit codes" with scenarios {
  with_tool(() => {
    expect run_command("x")
      == CommandResult { exit_code: 2, stderr: "rain: \"x\": no such file or folder\n" }
    expect run_command("dot.yard -o ./dot.yard") == CommandResult {
      exit_code: 2,
      stderr: "rain: --out names a file that holds a program, so I've left it as it is\n",
    }

    expect read_file("dot.yard") == dot
    expect run_command("dot.yard -o missing/dot.svg").exit_code == 3
  })
}

test "a program that comes from standard input isn't overwritten either" with scenarios {
  with_tool(() => {
    expect run_command("-o dot.yard", input: dot) == CommandResult {
      exit_code: 2,
      stderr: "rain: --out names a file that holds a program, so I've left it as it is\n",
    }

    expect read_file("dot.yard") == dot
  })
}

test "-o spares a program that isn't the one being drawn" with scenarios {
  with_tool(() => {
    moth = """
      # My only copy.

      The yard is 12 by 9.
      The storm comes from the west.
      Spread the moth, square, 3 by 3, at 6,5.
      Grandmother Oda comes out at 6,9, and takes 1 beat a step.
      Oda, fetch the moth!
      """
    spiral = moth.replace("the moth", "the spiral").replace("6,5", "6,3")
    write_file("moth.yard", moth)
    write_file("spiral.yard", spiral)

    refusal = run_command(each("-o moth.yard spiral.yard", "-o moth.yard"), input: spiral)
    expect refusal.exit_code == 2 and refusal.stdout == ""
    expect refusal.stderr.contains("holds a program")
    expect read_file("moth.yard") == moth
    expect run_command("moth.yard --timetable").stdout
      == "beat 4: Oda lifts the moth (line 7)\nbeat 8: Oda is indoors\n"
  })
}

test "whatever fails, the file holds the old picture or the new one" with scenarios {
  with_tool(() => check_all_or_nothing("dot.yard -o dot.svg"))
}

test "an early mat is faint, a carried one leaves a path, and the last is bone white" {
  colors = fills(draw(first))
  [open, path, early, last] = [(3, 3), (25, 22), (10, 12), (38, 12)].map(((column, row)) => {
    colors[(row - 1) * 48 + column - 1]
  }) else panic("there are four")

  // The red channel comes first, and rises with the shade.
  expect open < "2c" and "2c" < early < "8e" and "2c" < path < "c3" and last > "f5"
}

test "the flower's petals and leaves show, though no mat was spread for them" {
  colors = fills(draw(flower))
  [open, petal, leaf, heart] = [(3, 70), (31, 17), (16, 79), (36, 35)].map(((column, row)) => {
    colors[(row - 1) * 71 + column - 1]
  }) else panic("there are four")

  expect open < "2c" and petal > "48" and leaf > "2c" and heart > "f5"
}

test "the timetable lists the evening in order of time" with scenarios {
  with_tool(() => {
    expect run_command("--timetable", input: first) == CommandResult {
      stdout: """
        beat  18: Ina lifts the early-one (line 12)
        beat  92: Oda lifts the traveler (line 13)
        beat 184: Oda is indoors
        beat 218: Ina lifts the moon (line 14)
        beat 236: Ina is indoors

        """,
    }
  })
}

test "stretched mats are fetched by the strands nearest their centers" {
  expect tell_times("""
    The yard is 40 by 30.
    The storm comes from the west.
    Weave the bars:
      x
      .
      x
      x
    Spread the veil, square, 4 wide, from 8,10 to 12,10, woven like the bars.
    Spread the moon, a crescent, 9 wide, from 6,6 to 14,6.
    Grandmothers Ina and Oda come out at 10,30, and take 1 beat a step.
    Ina, fetch the veil at beat 19!
    Oda, fetch the moon!
    """)
    == """
      beat 19: Ina lifts the veil (line 11)
      beat 20: Oda lifts the moon (line 12)
      beat 38: Ina is indoors
      beat 40: Oda is indoors

      """
}

test "a slanting plank has no nick in its right edge, and no bump on its left" {
  plank = """
    The yard is 50 by 45.
    The storm comes from the west.
    Spread the plank, square, 4 wide, from 10,10 to 42,34.
    Grandmother Ina comes out at 32,45, and takes 1 beat a step.

    """
  expect tell_times(plank + "Ina, walk to 32,29, and lift the plank!")
    == "beat 16: Ina lifts the plank (line 5)\nbeat 32: Ina is indoors\n"
  refusal = tell_times(plank + "Ina, walk to 32,24, and lift the plank!") catch mistake {
    "{mistake.line}: {mistake.explanation}"
  }

  expect refusal.starts_with("5: Ina can't lift the plank")
}

test "a pair's picture shows where they parted, waited and rolled their mats up" {
  picture = draw("""
    The yard is 5 by 2.
    The storm comes from the north.
    Spread the leaves, square, 1 by 1, at 3,1, stacked 2 high.
    Grandmother Ina comes out at 3,2, and takes 1 beat a step.
    Grandmother Oda comes out at 3,2, and takes 3 beats a step.
    Gather Ina and Oda as the sisters.
    Teach the aside:
      Walk 2 west, wait for each other, and roll it up.
    Sisters, walk to the leaves, set off 4 beats apart, lift it, and follow the aside, in pairs!
    """)
  expect fills(picture).chunks(5).map(row => row.join(" "))
    == ["121825 1e2c3e d2d2c4 1b2738 172130", "e0ddce 486375 9cabaa 859b9f 1b2738"]
}

// This has every kind of line and every errand.
const sampler = """
  The yard is 12 by 9.
  The storm comes from the southwest, crossing in 5 beats.
  Weave the net:
    x.x
  Spread the moon, round, 3 by 3, at 4,4, woven like the net.
  Spread the reed, a crescent, 2 wide, from 2,7 to 6,7.
  Spread the twin opposite the reed.
  Spread the veil, shaped like the net, at 9,2.
  Grandmother Ina comes out at 1,5, and takes 2 beats a step.
  Teach the hop:
    Walk 1 north by 1 east, and wait 1 beat.
  Ina, walk to the moon, lift it, follow the hop 2 times, facing east, veering right, growing.
  Ina, roll it up, walk to 6,5, unroll it, follow the hop mirrored, upside down, and come home.
  Ina, fetch the reed overhead, wait until beat 90, fetch the twin, and fetch the veil!
  Spread the petals, square, 2 by 3, at 7,5, stacked 2 high.
  Spread the sepals, a leaf, 1 wide, from 9,4 to 11,4, stacked 4 high.
  Grandmothers Oda and Tove come out at 7,9, and take 3 beats a step.
  Gather Tove and Oda as the weavers.
  Weavers, walk to the petals, fetch it overhead at beat 40, and set off 6 beats apart.
  Weavers, walk 4 north, wait for each other, follow the hop, turning left, fanning out, in pairs.
  Weavers, fetch the sepals at beat 120, and fetch the sepals!
  """

test "the sampler has every kind of errand, even one that's added later" (task: script.Task) {
  plan = script.read(sampler)
  errands = plan.calls.flat_map(call => call.errands) + plan.routes.flat_map(route => copy route)
  expect errands.any(errand => kind_of(errand.task) == kind_of(task))
}

fn kind_of(task: script.Task) -> Text {
  match task {
    :act(act) => "{act}".cut('(').0
    :fetch(fetch) => if fetch.beat is none { "fetch" } else { "fetch at a beat" }
    else => "{task}".cut('(').0
  }
}

test "capitals don't change the picture" {
  expect draw(each(sampler.upper_ascii(), sampler.lower_ascii())) == draw(sampler)
}

test "closing punctuation after any word doesn't change the picture" {
  mark = each(".", ",", "!", "?", ":", ";", "...", "…", "?!", "…?")
  marked = sampler.lines().map(line => {
    if line.trim() == "x.x" { return "{line}" }  // A weave's row isn't a sentence.
    line.split(' ').map(word => if word.is_empty() { "" } else { word + mark }).join(" ")
  })

  expect draw(marked.join("\n")) == draw(sampler)
}

const replacements = ["", "0", "1", "1000000", "it", "moon", "\n"]

// What becomes of the sampler when one of its words is replaced.
type Fate = drawn | blames_that_line | blames_the_next_line | blames(Int)

// The damaged line is the one to blame, except in these cases. `before` is the word before.
table fate(before: Str, word: Str, replacement: Str) -> Fate {
  // It's still a good program.
  _                               | "The" or "the" or "a" or "and"         | ""                                 => :drawn
  ""                              | "The"                                  | "\n"                               => :drawn
  "east,"                         | "and"                                  | "\n"                               => :drawn
  "in"                            | "5"                                    | "1" or "1000000"                   => :drawn
  "by"                            | "3,"                                   | "1"                                => :drawn
  "crescent," or "takes" or "hop" | "2"                                    | "1"                                => :drawn
  "beat"                          | "90,"                                  | "1000000"                          => :drawn
  _                               | "moon," or "6,5,"                      | "moon"                             => :drawn
  "lift"                          | "it,"                                  | "it" or "moon"                     => :drawn
  "Oda"                           | "and"                                  | "moon"                             => :drawn
  "unroll"                        | "it,"                                  | "it"                               => :drawn
  _                               | "mirrored," or "overhead," or "overhead" or "growing.\nIna," | ""           => :drawn
  _                               | ""                                     | "\n"                               => :drawn
  "square," or "take" or "off"    | _                                      | "1"                                => :drawn
  "walk"                          | "4"                                    | "1"                                => :drawn
  _                               | "sepals!"                              | "it"                               => :drawn
  "beat"                          | "120,"                                 | "1000000"                          => :drawn

  // The line is cut after a whole sentence, so the mistake is what's left over.
  _                               | "crossing" or "woven" or "x.x\nSpread" or "Walk" or "wait" or "lift" | "\n" => :blames_the_next_line
  _                               | "follow" or "facing" or "veering" or "growing.\nIna," or "unroll" | "\n"    => :blames_the_next_line
  _                               | "mirrored," or "upside" or "overhead," | "\n"                               => :blames_the_next_line
  "north" or "hop" or "up," or "down," or "90," or "twin," | _             | "\n"                               => :blames_the_next_line
  "and" or "petals,"              | "come" or "fetch"                      | "\n"                               => :blames_the_next_line
  _                               | "stacked" or "set" or "turning" or "fanning" or "overhead" | "\n"           => :blames_the_next_line
  "overhead" or "sepals" or "40," or "out," or "120," | _                  | "\n"                               => :blames_the_next_line

  // The line makes sense, but another one no longer does.
  "is"                            | "12"                                   | "1"                                => :blames(5)  // The moon is outside the yard.
  _                               | "Ina"                                  | "moon"                             => :blames(12)  // There's no Ina to call.
  "takes" or "wait"               | "2" or "1"                             | "1000000"                          => :blames(14)  // She's too late for beat 90.
  "hop"                           | "2"                                    | "1000000"                          => :blames(11)  // The route takes her past the fence.
  _                               | "Oda" or "Tove"                        | "moon"                             => :blames(18)  // She isn't there to gather.
  "take"                          | "3"                                    | "1000000"                          => :blames(19)  // They're too late for beat 40.
  "beat" or "off"                 | "40," or "6"                           | "1000000"                          => :blames(21)  // They're too late for beat 120.
  "stacked"                       | "2"                                    | "1"                                => :blames(19)  // The petals run out.
  "stacked"                       | "4"                                    | "1"                                => :blames(21)  // The sepals run out.
  _                               | _                                      | _                                  => :blames_that_line
}

test "a program with any one word replaced is drawn, or else just the right line is blamed" {
  expect fills(draw(sampler)).size == 12 * 9
  var pieces = sampler.split(' ').map(piece => "{piece}")
  at = each(0..pieces.size)
  replacement = each(replacements)
  damaged_line = pieces[..at].join(" ").count("\n") + 1
  outcome = if replacement == pieces[at] {
    Fate.drawn
  } else {
    fate(pieces.get(at - 1) else "", pieces[at], replacement)
  }

  pieces[at] = replacement
  check_fate(pieces.join(" "), damaged_line, outcome)
}

fn check_fate(damaged: Str, damaged_line: Int, outcome: Fate) {
  expected: Int? = match outcome {
    :drawn => none
    :blames_that_line => damaged_line
    :blames_the_next_line => damaged_line + 1
    :blames(line) => line
  }

  picture = draw(damaged) catch mistake {
    expect mistake.line == expected
    return
  }

  expect expected is none and fills(picture).size == 12 * 9
}

type End = first | last

table fate_of_end(line: Int, end: End, replacement: Str) -> Fate {
  1  | :first | "" or "\n" => :drawn       // The first line may be indented.
  7  | :last  | "moon"     => :drawn       // The twin lies opposite the moon.
  12 | :last  | "" or "\n" => :drawn       // The route needn't grow.
  21 | :last  | "it"       => :drawn       // That's still the sepals.
  4  | _      | "" or "\n" => :blames(3)   // The net has no rows.
  1  | :last  | "1"        => :blames(5)   // The moon is outside the yard.
  3  | :last  | "moon"     => :blames(5)   // There's no net to weave it like.
  10 | :last  | "moon"     => :blames(12)  // There's no hop to follow.
  18 | :last  | "moon"     => :blames(19)  // There are no weavers to call.
  _  | :first | "\n"       => :blames_the_next_line
  _  | _      | _          => :blames_that_line
}

// The test above takes a line's last word and the next one's first as one.
test "the same goes for a line's first or last word, by itself" {
  var lines = sampler.lines().map(line => line.split(' ').map(word => "{word}"))
  (line, end, replacement) = (each(1..=lines.size), each(End.all), each(replacements))
  edit words = lines[line - 1]
  indent = words.count(word => word.is_empty())
  at = if end is :first { indent } else { words.size - 1 }
  words[at] = replacement

  damaged = lines.map(it => it.join(" ")).join("\n")
  check_fate(damaged, line, fate_of_end(line, end, replacement))
}
