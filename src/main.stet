// risefall [--notation] [FILE]
//
// Exits with 1 for mistakes in the sheet, 2 for a wrong option or unreadable input, and 3 if output
// was lost.
import cli
import io
import ./report

// Turns dialogue that's typed higher and lower into delivery notes and melodies.
data Options {
  file: cli.File?,
  notation: Bool,  // print only the compact notation
}

Options is cli.Cli { file as "FILE" }

fn read_input(file: cli.File?) -> List<u8> {
  reader = io.reader_or_stdin(file?.path())
  reader.read_all()
}

fn main() -> u8 {
  options = cli.read<Options>("risefall") catch e { return cli.report(e) }
  input = read_input(options.file) catch e { return io.report(2, "risefall: {e}") }
  detail: report.Detail = if options.notation { :notation_only } else { :full }
  output = report.write(input, detail) catch mistakes {
    for mistake in mistakes.all {
      io.print_error("risefall: line {mistake.line_number}: {mistake.message}")
    }

    return 1
  }

  io.with_stdout(add => add(output)) catch e {
    return io.report(3, "risefall: the output is incomplete: {e}")
  }

  0
}
