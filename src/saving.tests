// What -o saves, and which files it replaces.
import server/scenarios {
  CommandResult, check_all_or_nothing, read_file, read_file_bytes, run_command, write_file,
}
import ./helpers { dot, with_tool }

const spared = CommandResult {
  exit_code: 2,
  stderr: "rain: --out names a file that holds a program, so I've left it as it is\n",
}

test "the picture that's saved is the one that would be printed" with scenarios {
  with_tool(() => {
    expect run_command("dot.yard -o dot.svg") == CommandResult {}
    expect read_file("dot.svg") == run_command("dot.yard").stdout
  })
}

test "an impossible errand leaves the old picture as it was" with scenarios {
  with_tool(() => {
    write_file("lost.yard", dot + "\nIna, walk 3 east!")
    expect run_command("lost.yard -o dot.svg") == CommandResult {
      exit_code: 1,
      stderr: "rain: line 6: Ina can't walk from 1,1 to 4,1, which is past the fence.\n",
    }

    expect read_file("dot.svg") == "older"
  })
}

test "a file that can't be written has its own exit code" with scenarios {
  with_tool(() => {
    expect run_command("dot.yard -o missing/dot.svg").exit_code == 3
  })
}

test "the program that's being drawn isn't overwritten" with scenarios {
  with_tool(() => {
    expect run_command("dot.yard -o ./dot.yard") == spared
    expect read_file("dot.yard") == dot
  })
}

test "a program that comes from standard input isn't overwritten either" with scenarios {
  with_tool(() => {
    expect run_command("-o dot.yard", input: dot) == spared
    expect read_file("dot.yard") == dot
  })
}

test "-o spares a program that isn't the one being drawn" with scenarios {
  with_tool(() => {
    moth = """
      # My only copy.

      The yard is 12 by 9.
      The storm comes from the west.
      Spread the moth, square, 3 by 3, at 6,5.
      Grandmother Oda comes out at 6,9, and takes 1 beat a step.
      Oda, fetch the moth!
      """
    spiral = moth.replace("the moth", "the spiral").replace("6,5", "6,3")
    write_file("moth.yard", moth)
    write_file("spiral.yard", spiral)

    refusal = run_command(each("-o moth.yard spiral.yard", "-o moth.yard"), input: spiral)
    expect refusal.exit_code == 2 and refusal.stdout == ""
    expect refusal.stderr.contains("holds a program")
    expect read_file("moth.yard") == moth
    expect run_command("moth.yard --timetable").stdout
      == "beat 4: Oda lifts the moth (line 7)\nbeat 8: Oda is indoors\n"
  })
}

test "whatever fails, the file holds the old picture or the new one" with scenarios {
  with_tool(() => check_all_or_nothing("dot.yard -o dot.svg"))
}

const bare_yard = "The yard is 1 by 1.\nThe storm comes from the north."

fn check_saving(held: [u8], is_program: Bool) {
  write_file("out", held)
  saving = run_command("-o out", input: bare_yard)
  if is_program {
    expect read_file_bytes("out") == held
    expect saving == spared
  } else {
    expect saving == CommandResult {}
    expect read_file("out") == run_command("", input: bare_yard).stdout
  }
}

// None of these counts as a word.
table Filler  | text: Str {
  space       | " \t"
  comma       | ","
  blank_line  | "\r\n\r\n"
  comment     | "# The yard is wet.\n"
  courtesy    | " The "
  courtesies  | " and then, PLEASE, a… "
  punctuation | " .!?:;… "
}

table First | text: Str     | is_yard: Bool {
  plain     | "yard"        | true
  capitals  | "YaRD"        | true
  stopped   | "Yard:…!!!!!" | true
  longer    | "yards"       | false
  second    | "my yard"     | false
}

table Second | text: Str | is_is: Bool {
  plain      | "is"      | true
  capitals   | "IS"      | true
  stopped    | "is…?"    | true
  longer     | "is.land" | false
  missing    | ""        | false
}

// Each file is built from parts, so that its first words are known.
test "-o spares a file just if its first words are \"yard is\"" (
  has_mark: Bool,
  before: List<Filler>,
  first: First,
  between: Filler,
  second: Second,
  ending: (Filler, List<u8>)?,
) with scenarios {
  var held = concat([
    if has_mark { "\u{feff}" } else { "" },
    before.map(filler => filler.text).join(""),
    first.text,
    between.text,
    second.text,
  ])
  if ending is some((filler, rest)) { held.append(concat([filler.text, "9", rest])) }

  with_tool(() => check_saving(held, first.is_yard and second.is_is))
}

test "a comment before the first words may be of any length, and needn't be UTF-8" with scenarios {
  (words, is_program) = each(("Please… yard is…", true), ("The yard island", false), ("", false))
  with_tool(() => {
    // Each byte of the words in turn is the last in a block of the file.
    block = each(4096, 65_536)
    for length in block - words.size - 2..=block {
      check_saving(concat(["#", List.filled(length, u8(0xe9)), "\n", words]), is_program)
    }
  })
}

test "an empty file, an old picture or an old timetable is replaced" with scenarios {
  with_tool(() => {
    check_saving("", is_program: false)
    check_saving(run_command("", input: bare_yard).stdout, is_program: false)
    check_saving("beat 0: Ina is indoors\n", is_program: false)
  })
}

test "an unfinished draft is spared, and notes that only begin like one are replaced"
    with scenarios {
  with_tool(() => {
    check_saving("\u{feff}Please, the YARD  # not done yet\n\nis... somewhere\n", is_program: true)

    write_file("notes.txt", "The yard island\n")
    program = bare_yard + "\nGrandmother Ina comes out at 1,1, and takes 1 beat a step.\n"
    expect run_command("--timetable -o notes.txt", input: program) == CommandResult {}
    expect read_file("notes.txt") == "beat 0: Ina is indoors\n"
  })
}

test "a line that can't be read comes before an impossible errand, or a file to spare"
    with scenarios {
  with_tool(() => {
    refusal = run_command("-o dot.yard", input: dot + "\nIna, walk 5 east!\nIna, fly!\n")
    expect refusal.exit_code == 1 and refusal.stdout == ""
    expect refusal.stderr.contains("line 7: I expected an errand")
    expect read_file("dot.yard") == dot
  })
}
