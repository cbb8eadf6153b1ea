// The command that drives the library.
import cli
import io
import ./day { Day }
import ../hoist
import ./report { report }
import ./sheet { Sheet }

// Plans a day's trips of the mine's elevator. Reads the day as JSON, from FILE or standard input.
data Options {
  file: cli.FileOrDash?,
  json: Bool,  // print the plan as JSON
}

Options is cli.Cli { file as "FILE" }

fn read_input(file: cli.FileOrDash?) -> List<u8> {
  reader = io.reader_or_stdin(file?.path())
  reader.read_all()
}

// Refused requests are part of a plan, so they don't change the exit code.
fn main() -> u8 {
  options = cli.read<Options>("hoist") catch e { return cli.report(e) }
  input = read_input(options.file) catch e { return io.report(2, "hoist: {e}") }
  plan = hoist.plan(Day.from_json(input)) catch e { return io.report(1, "hoist: {e}") }
  sheet = Sheet.new(plan)
  output = if options.json { sheet.to_json() } else { report(sheet) }
  io.with_stdout(print => print(output)) catch e {
    return io.report(3, "hoist: the output is incomplete: {e}")
  }

  0
}
