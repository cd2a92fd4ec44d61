// rain [FILE] [-o FILE] [--timetable]
import cli
import io
import system
import ./evening
import ./mosaic
import ./script
import ./shelters
import ./timetable
import ./words

// Reads a program of mats and errands, and draws what the rain missed as an SVG mosaic. With no
// FILE, it reads standard input.
data Options {
  file: cli.File?,
  out: cli.File?,   // save to this file instead of printing
  timetable: Bool,  // list when each mat is lifted, instead of drawing
}

Options is cli.Cli { file as "FILE", out as "-o --out" }

table Exit   | code: u8 {
  mistake    | 1
  bad_input  | 2
  bad_output | 3
}

// With no ports, these two can't see a clock, a file or a source of chance, so the same program
// always gives the same answer.
pub fn draw(source: [u8]) -> Text uses nothing {
  plan = script.read(source)
  over = evening.pass(plan)
  mosaic.svg(shelters.rainfall(plan, over))
}

fn tell_times(source: [u8]) -> Text uses nothing {
  plan = script.read(source)
  timetable.text(plan, evening.pass(plan))
}

fn report(exit: Exit, message: Str) -> u8 {
  io.report(exit.code, "rain: {system.unquoted_line(message)}")
}

// This goes by the file's first words alone, so that it spares a program with mistakes in it too.
fn holds_program(out: Path?) -> Bool {
  path = out else return false
  stat = io.stat(path) else return false
  if stat.kind != :file { return false }

  // An old picture can be very large, so read no more than it takes to tell.
  var file = io.reader(path), wanted = 4096
  loop {
    is_whole_file = file.fill(wanted) < wanted
    if words.begins_with(file.buffered(), "yard is", is_whole_file) is some(answer) {
      return answer
    }

    wanted *= 2
  }
}

fn main() -> u8 {
  // A program with a mistake in it gets no picture, and doesn't pass for a success.
  claim before io.save_or_print(_, _) { draw returned _ or tell_times returned _ }
  claim if draw failed or tell_times failed { result == 1 }
  claim never uses Console except [io.save_or_print, cli.read, cli.report]
  claim never uses Stdout except [io.save_or_print, cli.read, cli.report]
  claim never uses files except [files.read, io.save_or_print]

  // Nothing is saved until the file is known not to hold a program.
  claim before io.save_or_print(saved, _) { holds_program(saved) returned false }

  options = cli.read<Options>("rain") catch e { return cli.report(e) }
  source = io.reader_or_stdin(options.file?.path()).read_all() catch e {
    return report(:bad_input, "{e}")
  }

  output = (if options.timetable { tell_times(source) } else { draw(source) }) catch mistake {
    return report(:mistake, "line {mistake.line}: {mistake.explanation}")
  }

  out = options.out?.path()
  would_overwrite = holds_program(out) catch e { return report(:bad_output, "{e}") }
  if would_overwrite {
    return report(:bad_input, "--out names a file that holds a program, so I've left it as it is")
  }

  io.save_or_print(out, add => add(output)) catch e { return report(:bad_output, "{e}") }

  0
}
