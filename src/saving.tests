// Which files -o replaces. Each file is built from parts, so that its first words are known.
import server/scenarios { CommandResult, read_file, read_file_bytes, run_command, write_file }
import ./main

const bare_yard = "The yard is 1 by 1.\nThe storm comes from the north."

fn check_saving(held: [u8], is_program: Bool) {
  write_file("out", held)
  saving = run_command("-o out", input: bare_yard)
  if is_program {
    expect read_file_bytes("out") == held
    expect saving == CommandResult {
      exit_code: 2,
      stderr: "rain: --out names a file that holds a program, so I've left it as it is\n",
    }
  } else {
    expect saving == CommandResult {}
    expect read_file("out") == run_command("", input: bare_yard).stdout
  }
}

// None of these counts as a word.
table Filler  | text: Str {
  space       | " \t"
  comma       | ","
  blank_line  | "\r\n\r\n"
  comment     | "# The yard is wet.\n"
  courtesy    | " The "
  courtesies  | " and then, PLEASE, a… "
  punctuation | " .!?:;… "
}

table First | text: Str     | is_yard: Bool {
  plain     | "yard"        | true
  capitals  | "YaRD"        | true
  stopped   | "Yard:…!!!!!" | true
  longer    | "yards"       | false
  second    | "my yard"     | false
}

table Second | text: Str | is_is: Bool {
  plain      | "is"      | true
  capitals   | "IS"      | true
  stopped    | "is…?"    | true
  longer     | "is.land" | false
  missing    | ""        | false
}

test "-o spares a file just if its first words are \"yard is\"" (
  has_mark: Bool,
  before: List<Filler>,
  first: First,
  between: Filler,
  second: Second,
  ending: (Filler, List<u8>)?,
) with scenarios {
  var held = concat([
    if has_mark { "\u{feff}" } else { "" },
    before.map(filler => filler.text).join(""),
    first.text,
    between.text,
    second.text,
  ])
  if ending is some((filler, rest)) { held.append(concat([filler.text, "9", rest])) }

  scenarios.run(
    main.main,
    autostart: false,
    () => check_saving(held, first.is_yard and second.is_is),
  )
}

test "a comment before the first words may be of any length, and needn't be UTF-8" with scenarios {
  (words, is_program) = each(("Please… yard is…", true), ("The yard island", false), ("", false))
  scenarios.run(main.main, autostart: false, () => {
    // Each byte of the words in turn is the last in a block of the file.
    block = each(4096, 65_536)
    for length in block - words.size - 2..=block {
      check_saving(concat(["#", List.filled(length, u8(0xe9)), "\n", words]), is_program)
    }
  })
}

test "an empty file, an old picture or an old timetable is replaced" with scenarios {
  scenarios.run(main.main, autostart: false, () => {
    check_saving("", is_program: false)
    check_saving(run_command("", input: bare_yard).stdout, is_program: false)
    check_saving("beat 0: Ina is indoors\n", is_program: false)
  })
}
