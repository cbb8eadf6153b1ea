// These tests run the real main on a simulated machine.
import json
import server/scenarios { CommandResult, run_command, start_command }

const morning: Str = embed "../examples/morning.json"
const morning_plan: Str = embed "../examples/morning.txt"

fn with_tool(scene: fn()) {
  scenarios.run(main, autostart: false, files: [("day.json", morning)], scene)
}

test "the example is planned from a file or from standard input" with scenarios {
  with_tool(() => {
    expect run_command("day.json") == CommandResult { stdout: morning_plan }
    expect run_command("", input: morning) == CommandResult { stdout: morning_plan }
    expect run_command("-", input: morning) == CommandResult { stdout: morning_plan }
  })
}

test "--json prints the same sheet" with scenarios {
  with_tool(() => {
    expect report(json.decode<Sheet>(run_command("--json day.json").stdout)) == morning_plan
  })
}

test "a day with no requests" with scenarios {
  empty = json.encode(Day { ..Day.from_json(morning), requests: [] })
  with_tool(() => {
    expect run_command("", input: empty)
      == CommandResult { stdout: "Hoist plan: none\n\nGranted: none\n\nRefused: none\n" }
  })
}

test "a name can't send control codes to the terminal" with scenarios {
  with_tool(() => {
    result = run_command("", input: morning.replace("concert", `\u001b[2J\n`))
    expect result.stdout.lines().size == morning_plan.lines().size
    expect not result.stdout.has(27)
  })
}

test "a mistake in the day exits with 1, and a file that can't be read with 2" with scenarios {
  with_tool(() => {
    expect run_command("", input: morning.replace(`"percent": 60`, `"percent": 80`))
      == CommandResult { exit_code: 1, stderr: "hoist: the contracts' shares add up to 105%\n" }
    expect run_command("", input: morning.replace(`"11:30"}`, `"noon"}`)) == CommandResult {
      exit_code: 1,
      stderr: "hoist: \"guides[1].until\": must be a time from 00:00 to 47:59\n",
    }

    expect run_command("x")
      == CommandResult { exit_code: 2, stderr: "hoist: \"x\": no such file or folder\n" }
  })
}

// Changes one byte of the example to a digit, so that much of it still reads, or cuts it off there.
test "a damaged day is rejected or planned, and never crashes" (position: u16, digit: u8?) {
  var input = copy morning.bytes
  index = Int(position) % input.size
  if digit is some(value) { input[index] = '0' + value % 10 } else { input.truncate(index) }
  plan = hoist.plan(Day.from_json(input)) catch _ { return }
  expect plan.grants.size + plan.refusals.size == 5
  expect report(Sheet.new(plan)).starts_with("Hoist plan")
}

test "a reader that goes away ends the tool with 141" with scenarios {
  with_tool(() => {
    process = start_command("day.json")
    process.close_output()
    expect process.wait_for_exit(1m) == 141
  })
}

// A concert of 15 goes down at `start` for two hours. `mine` has the trips, closing and periods.
fn concert_night(mine: Str, start: Str = "22:00") -> Text {
  """
    \{"mine": \{"cage_capacity": 20, "emergency_seats": 2, "underground_limit": 60,
      "ride_minutes": 4, "visitors_per_guide": 30, {mine}},
     "guides": [\{"name": "Ana", "from": "00:00", "until": "26:00"}],
     "requests": [\{"id": "concert", "kind": "event", "adults": 15, "earliest": "{start}",
      "latest": "{start}", "stay_minutes": 120}]}
    """
}

const late_trips: Str = `"descents": ["22:00"], "ascents": ["24:35"], "closing": "26:00"`
const fan_work: Str = `"lower_limits": [{"from": "00:30", "until": "01:00", "limit": 5}]`

fn wrong_morning(list: Str) -> CommandResult {
  problem = "the period from 00:30 in {list} ends by the first descent"
  CommandResult { exit_code: 1, stderr: "hoist: {problem}; did you mean 24:30?\n" }
}

test "a limit or a hold that's written for the wrong morning is a mistake" with scenarios {
  hold = `"emergency_holds": [{"from": "00:30", "until": "01:00", "seats": 20}]`
  only_just = `"descents": ["01:00", "22:00"], "ascents": ["24:10"], "closing": "24:31"`
  with_tool(() => {
    expect run_command("", input: concert_night("{late_trips}, {fan_work}"))
      == wrong_morning("lower_limits")
    expect run_command("--json", input: concert_night("{late_trips}, {hold}"))
      == wrong_morning("emergency_holds")
    expect run_command("", input: concert_night("{only_just}, {fan_work}"))
      == wrong_morning("lower_limits")
  })
}

fn concert_refused(offer: Str) -> CommandResult {
  refusal = "party    why\nconcert  too many people would be underground\n         {offer}\n"
  CommandResult { stdout: "Hoist plan: none\n\nGranted: none\n\nRefused\n{refusal}" }
}

test "a limit that's written as 24:30 protects the next morning" with scenarios {
  limit = `"lower_limits": [{"from": "24:30", "until": "25:00", "limit": 5}]`
  with_tool(() => {
    expect run_command("", input: concert_night("{late_trips}, {limit}"))
      == concert_refused("no other time works")
  })
}

test "a limit that's still running at the first descent is for that morning only" with scenarios {
  trips = `"descents": ["00:59", "22:00"], "ascents": ["03:10", "24:35"], "closing": "26:00"`
  with_tool(() => {
    expect run_command("", input: concert_night("{trips}, {fan_work}", start: "00:59"))
      == concert_refused("could go down 22:00, up 24:35, back 24:39")
  })
}

test "a limit is taken as written if the mine is closed by that time next morning" with scenarios {
  trips = `"descents": ["22:00"], "ascents": ["24:10"], "closing": "24:30"`
  tables = """
    Hoist plan
    time   way   people  free  below  riders
    22:00  down      16     2     16  concert: 15 adults, guide Ana
    24:10  up        16     2      0  concert: 15 adults, guide Ana

    Granted
    party    down   up     back   guides
    concert  22:00  24:10  24:14  Ana

    Refused: none
    """
  with_tool(() => {
    expect run_command("", input: concert_night("{trips}, {fan_work}"))
      == CommandResult { stdout: "{tables}\n" }
  })
}

// A coach party of 15 needs every one of these guides.
fn coach_tour(names: [Str], visitors_per_guide: Int) -> Text {
  shift = `"from": "08:00", "until": "12:00"`
  guides = names.map(name => "\{\"name\": {json.encode(name)}, {shift}}")
  """
    \{"mine": \{"cage_capacity": 20, "emergency_seats": 2, "underground_limit": 60,
      "descents": ["09:00"], "ascents": ["10:30"], "ride_minutes": 4, "closing": "12:00",
      "visitors_per_guide": {visitors_per_guide}},
     "guides": [{guides.join(", ")}],
     "requests": [\{"id": "coach", "kind": "tour", "adults": 15, "earliest": "09:00",
      "latest": "09:00", "stay_minutes": 60}]}
    """
}

test "a guide's name with a comma is printed in quotes, and is unchanged in JSON" with scenarios {
  day = coach_tour(["Smith, Ben", "Jones, Ana"], 10)
  tables = """
    Hoist plan
    time   way   people  free  below  riders
    09:00  down      17     1     17  coach: 15 adults, guide "Smith, Ben", guide "Jones, Ana"
    10:30  up        17     1      0  coach: 15 adults, guide "Jones, Ana", guide "Smith, Ben"

    Granted
    party  down   up     back   guides
    coach  09:00  10:30  10:34  "Smith, Ben", "Jones, Ana"

    Refused: none
    """
  with_tool(() => {
    expect run_command("", input: day) == CommandResult { stdout: "{tables}\n" }
    sheet = json.decode<Sheet>(run_command("--json", input: day).stdout)
    expect sheet.granted[0].guides == ["Smith, Ben", "Jones, Ana"]
    expect sheet.trips[0].parties[0].guides == ["Smith, Ben", "Jones, Ana"]
  })
}

test "quotes in a guide's name are doubled only if the name is put in quotes" with scenarios {
  day = coach_tour([`Ana "Pip" Lee`, `Roe, "Doc" Jo`, `"Red" Kim`], 5)
  (ana, roe, kim) = (`Ana "Pip" Lee`, `"Roe, ""Doc"" Jo"`, `"""Red"" Kim"`)
  tables = """
    Hoist plan
    time   way   people  free  below  riders
    09:00  down      18     0     18  coach: 15 adults, guide {ana}, guide {roe}, guide {kim}
    10:30  up        18     0      0  coach: 15 adults, guide {kim}, guide {roe}, guide {ana}

    Granted
    party  down   up     back   guides
    coach  09:00  10:30  10:34  {ana}, {roe}, {kim}

    Refused: none
    """
  with_tool(() => {
    expect run_command("", input: day) == CommandResult { stdout: "{tables}\n" }
  })
}
