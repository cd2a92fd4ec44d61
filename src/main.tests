// These tests run the real main on a simulated machine. Those of -o are in saving.tests.
import server/scenarios { CommandResult, run_command, write_file }
import ./helpers { dot, fills, with_tool }

const first: Str = embed "../examples/first.yard"

test "the same picture is printed from a file or from standard input" with scenarios {
  with_tool(() => {
    picture = run_command("dot.yard").stdout
    expect fills(picture).size == 3
    expect run_command("", input: dot) == CommandResult { stdout: picture }
  })
}

test "an impossible errand gets an explanation, and no picture" with scenarios {
  with_tool(() => {
    write_file("lost.yard", dot + "\nIna, walk 3 east!")
    expect run_command("lost.yard") == CommandResult {
      exit_code: 1,
      stderr: "rain: line 6: Ina can't walk from 1,1 to 4,1, which is past the fence.\n",
    }
  })
}

test "a program that can't be read has its own exit code" with scenarios {
  with_tool(() => {
    expect run_command("x")
      == CommandResult { exit_code: 2, stderr: "rain: \"x\": no such file or folder\n" }
  })
}

test "the timetable lists the evening in order of time" with scenarios {
  with_tool(() => {
    expect run_command("--timetable", input: first) == CommandResult {
      stdout: """
        beat  18: Ina lifts the early-one (line 12)
        beat  92: Oda lifts the traveler (line 13)
        beat 184: Oda is indoors
        beat 218: Ina lifts the moon (line 14)
        beat 236: Ina is indoors

        """,
    }
  })
}
