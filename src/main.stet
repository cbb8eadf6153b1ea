// The command that drives the library.
import cli
import io
import json
import ./day { Day }
import ../hoist
import ./report { report }
import ./sheet { Sheet }

// Plans a day's trips of the mine's elevator. Reads the day as JSON, from FILE or standard input.
data Options {
  file: cli.FileOrDash?,
  json: Bool,       // print the plan as JSON
  keep: cli.File?,  // keep the promises in PLAN, which --json printed earlier
}

Options is cli.Cli { file as "FILE", keep as "--keep PLAN" }

// A JSON error alone wouldn't say which of the two files it's in.
type NotAPlan { cause: json.Error }

NotAPlan is Shown {
  fn text(self) -> LogLine { "the plan to keep isn't as --json prints it: {@cause}" }
}

fn read_input(file: cli.FileOrDash?) -> List<u8> {
  reader = io.reader_or_stdin(file?.path())
  reader.read_all()
}

fn plan_from(input: [u8], earlier: List<u8>?) -> hoist.Plan {
  day = Day.from_json(input)
  source = earlier else return hoist.plan(day)
  sheet = Sheet.from_json(source) catch e { fail NotAPlan { cause: e } }
  hoist.replan(day, sheet)
}

// Refused requests are part of a plan, so they don't change the exit code.
fn main() -> u8 {
  options = cli.read<Options>("hoist") catch e { return cli.report(e) }
  input = read_input(options.file) catch e { return io.report(2, "hoist: {e}") }
  earlier = options.keep.map(file => io.read(file.path())) catch e {
    return io.report(2, "hoist: {e}")
  }

  plan = plan_from(input, earlier) catch e { return io.report(1, "hoist: {e}") }
  sheet = Sheet.new(plan)
  output = if options.json { sheet.to_json() } else { report(sheet) }
  io.with_stdout(print => print(output)) catch e {
    return io.report(3, "hoist: the output is incomplete: {e}")
  }

  0
}
