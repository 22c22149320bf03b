// The command line. Each command returns the text to print.
import cli
import io
import ./drawing
import ./report
import ./storage { problem_in }

// Builds a town out of children's cube houses.
type Command =
  | make(drawing: cli.File, Output)  // make a house file from a text drawing

data Output {
  out: cli.File,  // the file to write
}

Command is cli.Cli
Output is cli.Cli { out as "-o --out FILE" }

fn make(file: cli.File, out: cli.File) -> Text {
  text = storage.read_text(file)
  house = drawing.parse(text) catch e { fail problem_in(file, "{e}") }
  storage.save(out, :house(house))
  report.house_summary(house)
}

fn run(command: Command) -> Text {
  match command {
    :make(file, output) => make(file, output.out)
  }
}

fn main() -> u8 {
  command = cli.read<Command>("town") catch e { return cli.report(e) }
  output = run(command) catch failure {
    for line in failure.message.lines() { io.print_error("town: {line}") }
    return failure.kind.exit_code
  }

  io.with_stdout(add => add(output)) catch e { return io.report(2, "town: output was lost: {e}") }
  0
}
