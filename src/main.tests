// These tests run the real main on a simulated machine. Those in command/ use the helpers here, and
// have a file for each topic.
import json
import server/scenarios { CommandResult, run_command, start_command }
import ./samples { sheet_of }

pub const morning: Str = embed "../examples/morning.json"
pub const morning_plan: Str = embed "../examples/morning.txt"

pub fn with_tool(scene: fn()) {
  scenarios.run(main, autostart: false, files: [("day.json", morning)], scene)
}

// Gives the day to the command. If there's a plan `to_keep`, it's passed with --keep.
fn expect_result(day: Day, expected: CommandResult, to_keep: Sheet? = none, options: Str = "") {
  keep = if to_keep is none { "" } else { "--keep plan.json" }
  plan = to_keep.map(sheet => sheet.to_json()) else ""
  scenarios.run(main, autostart: false, files: [("plan.json", plan)], () => {
    expect run_command("{options} {keep}", input: json.encode(day)) == expected
  })
}

pub fn expect_plan(day: Day, tables: Str, to_keep: Sheet? = none) {
  expect_result(day, CommandResult { stdout: "{tables}\n" }, to_keep)
}

// `sheet` is compact JSON, which may be broken into lines.
pub fn expect_json(day: Day, sheet: Str, to_keep: Sheet? = none) {
  stdout = json.pretty(sheet.replace("\n", "")) + "\n"
  expect_result(day, CommandResult { stdout }, to_keep, "--json")
}

pub fn expect_mistake(day: Day, problem: Str, to_keep: Sheet? = none, options: Str = "") {
  expect_result(day, CommandResult { exit_code: 1, stderr: "hoist: {problem}\n" }, to_keep, options)
}

test "the example is planned from a file or from standard input" with scenarios {
  with_tool(() => {
    expect run_command("day.json") == CommandResult { stdout: morning_plan }
    expect run_command("", input: morning) == CommandResult { stdout: morning_plan }
    expect run_command("-", input: morning) == CommandResult { stdout: morning_plan }
  })
}

test "--json prints the same sheet" with scenarios {
  with_tool(() => {
    expect report(json.decode<Sheet>(run_command("--json day.json").stdout)) == morning_plan
  })
}

test "a day with no requests" with scenarios {
  empty = Day { ..Day.from_json(morning), requests: [] }
  expect_plan(empty, "Hoist plan: none\n\nGranted: none\n\nRefused: none")
}

test "a reader that goes away ends the tool with 141" with scenarios {
  with_tool(() => {
    process = start_command("day.json")
    process.close_output()
    expect process.wait_for_exit(1m) == 141
  })
}

// Changes one byte of the example to a digit, so that much of it still reads, or cuts it off there.
test "a damaged day is rejected or planned, and never crashes" (position: u16, digit: u8?) {
  var input = copy morning.bytes
  index = Int(position) % input.size
  if digit is some(value) { input[index] = '0' + value % 10 } else { input.truncate(index) }
  plan = hoist.plan(Day.from_json(input)) catch _ { return }
  expect plan.grants.size + plan.refusals.size == 5
  expect report(Sheet.new(plan)).starts_with("Hoist plan")
}

test "a damaged plan to keep is rejected or kept, and never crashes" (position: u16, digit: u8?) {
  var earlier = json.encode(sheet_of(Day.from_json(morning))).into_bytes()
  index = Int(position) % earlier.size
  if digit is some(value) { earlier[index] = '0' + value % 10 } else { earlier.truncate(index) }
  plan = plan_from(morning, earlier) catch _ { return }
  expect plan.grants.size + plan.refusals.size == 5
  expect report(Sheet.new(plan)).contains("\nChanges")
}
