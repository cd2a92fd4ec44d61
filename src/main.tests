// These tests run the real main on a simulated machine.
import server/scenarios { CommandResult, check_all_or_nothing, read_file, run_command, write_file }

const first: Str = embed "../examples/first.yard"

fn with_tool(scene: fn()) {
  scenarios.run(main, autostart: false, files: [("dot.yard", dot), ("dot.svg", "older")], scene)
}

const dot = """
  The yard is 3 by 1.
  The storm comes from the north.
  Spread the dot, square, 1 by 1, at 3,1.
  Grandmother Ina comes out at 1,1, and takes 1 beat a step.
  Ina, fetch the dot!
  """

// Returns the tiles' colors, in reading order.
fn fills(picture: Str) -> List<Text> {
  picture.lines().filter_map(line => line.strip_prefix(`<path fill="#`)?.first_bytes(6))
}

test "the same picture is printed or saved, from a file or from standard input" with scenarios {
  with_tool(() => {
    picture = run_command("dot.yard").stdout
    expect fills(picture).size == 3
    expect run_command("", input: dot) == CommandResult { stdout: picture }
    expect run_command("dot.yard -o dot.svg") == CommandResult {}
    expect read_file("dot.svg") == picture
  })
}

test "an impossible errand gets an explanation, and no picture" with scenarios {
  with_tool(() => {
    write_file("lost.yard", dot + "\nIna, walk 3 east!")
    expect run_command(each("lost.yard", "lost.yard -o dot.svg")) == CommandResult {
      exit_code: 1,
      stderr: "rain: line 6: Ina can't walk from 1,1 to 4,1, which is past the fence.\n",
    }

    expect read_file("dot.svg") == "older"
  })
}

test "trouble with files has its own exit codes" with scenarios {
  with_tool(() => {
    expect run_command("x")
      == CommandResult { exit_code: 2, stderr: "rain: \"x\": no such file or folder\n" }
    expect run_command("dot.yard -o ./dot.yard")
      == CommandResult { exit_code: 2, stderr: "rain: --out names the program itself\n" }
    expect read_file("dot.yard") == dot
    expect run_command("dot.yard -o missing/dot.svg").exit_code == 3
  })
}

test "whatever fails, the file holds the old picture or the new one" with scenarios {
  with_tool(() => check_all_or_nothing("dot.yard -o dot.svg"))
}

test "an early mat is faint, a carried one leaves a path, and the last is bone white" {
  colors = fills(draw(first))
  [open, path, early, last] = [(3, 3), (25, 22), (10, 12), (38, 12)].map(((column, row)) => {
    colors[(row - 1) * 48 + column - 1]
  }) else panic("there are four")

  // The red channel comes first, and rises with the shade.
  expect open < "2c" and "2c" < early < "8e" and "2c" < path < "c3" and last > "f5"
}

test "the timetable lists the evening in order of time" with scenarios {
  with_tool(() => {
    expect run_command("--timetable", input: first) == CommandResult {
      stdout: """
        beat  18: Ina lifts the early-one (line 12)
        beat  92: Oda lifts the traveler (line 13)
        beat 184: Oda is indoors
        beat 218: Ina lifts the moon (line 14)
        beat 236: Ina is indoors

        """,
    }
  })
}

// This has every kind of line, and every errand.
const sampler = """
  The yard is 12 by 9.
  The storm comes from the southwest, crossing in 5 beats.
  Weave the net:
    x.x
  Spread the moon, round, 3 by 3, at 4,4, woven like the net.
  Spread the reed, a crescent, 2 wide, from 2,7 to 6,7.
  Spread the twin opposite the reed.
  Spread the veil, shaped like the net, at 9,2.
  Grandmother Ina comes out at 1,5, and takes 2 beats a step.
  Teach the hop:
    Walk 1 north by 1 east, and wait 1 beat.
  Ina, walk to the moon, lift it, follow the hop 2 times, facing east, veering right, growing.
  Ina, roll it up, walk to 6,5, unroll it, follow the hop mirrored, upside down, and come home.
  Ina, fetch the reed overhead, wait until beat 90, fetch the twin, and fetch the veil!
  """

test "a program with any one word replaced is drawn, or else one of its lines is named" {
  expect fills(draw(sampler)).size == 12 * 9
  var pieces = sampler.split(' ').map(piece => "{piece}")
  pieces[each(0..pieces.size)] = each("", "0", "1", "1000000", "it", "moon", "\n")
  source = pieces.join(" ")
  _ = draw(source) catch mistake {
    expect 1 <= mistake.line <= source.lines().size
    return
  }
}
