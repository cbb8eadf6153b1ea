// These tests run the real main on a simulated machine.
import json
import server/scenarios { CommandResult, run_command, start_command }

const morning: Str = embed "../examples/morning.json"
const morning_plan: Str = embed "../examples/morning.txt"

fn with_tool(scene: fn()) {
  scenarios.run(main, autostart: false, files: [("day.json", morning)], scene)
}

test "the example is planned from a file or from standard input" with scenarios {
  with_tool(() => {
    expect run_command("day.json") == CommandResult { stdout: morning_plan }
    expect run_command("", input: morning) == CommandResult { stdout: morning_plan }
    expect run_command("-", input: morning) == CommandResult { stdout: morning_plan }
  })
}

test "--json prints the same sheet" with scenarios {
  with_tool(() => {
    expect report(json.decode<Sheet>(run_command("--json day.json").stdout)) == morning_plan
  })
}

test "a day with no requests" with scenarios {
  empty = json.encode(Day { ..Day.from_json(morning), requests: [] })
  with_tool(() => {
    expect run_command("", input: empty)
      == CommandResult { stdout: "Hoist plan: none\n\nGranted: none\n\nRefused: none\n" }
  })
}

test "a name can't send control codes to the terminal" with scenarios {
  with_tool(() => {
    result = run_command("", input: morning.replace("concert", `\u001b[2J\n`))
    expect result.stdout.lines().size == morning_plan.lines().size
    expect not result.stdout.has(27)
  })
}

test "a mistake in the day exits with 1, and a file that can't be read with 2" with scenarios {
  with_tool(() => {
    expect run_command("", input: morning.replace(`"percent": 60`, `"percent": 80`))
      == CommandResult { exit_code: 1, stderr: "hoist: the contracts' shares add up to 105%\n" }
    expect run_command("", input: morning.replace(`"11:30"}`, `"noon"}`)) == CommandResult {
      exit_code: 1,
      stderr: "hoist: \"guides[1].until\": must be a time from 00:00 to 47:59\n",
    }

    expect run_command("x")
      == CommandResult { exit_code: 2, stderr: "hoist: \"x\": no such file or folder\n" }
  })
}

// Changes one byte of the example to a digit, so that much of it still reads, or cuts it off there.
test "a damaged day is rejected or planned, and never crashes" (position: u16, digit: u8?) {
  var input = copy morning.bytes
  index = Int(position) % input.size
  if digit is some(value) { input[index] = '0' + value % 10 } else { input.truncate(index) }
  plan = hoist.plan(Day.from_json(input)) catch _ { return }
  expect plan.grants.size + plan.refusals.size == 5
  expect report(Sheet.new(plan)).starts_with("Hoist plan")
}

test "a reader that goes away ends the tool with 141" with scenarios {
  with_tool(() => {
    process = start_command("day.json")
    process.close_output()
    expect process.wait_for_exit(1m) == 141
  })
}
