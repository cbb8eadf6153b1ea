// These tests run the real main on a simulated machine.
import json
import server/scenarios { CommandResult, run_command, start_command }
import ./day { Contract, Count, Guide, LowerLimit, Mine, Request }
import ./samples { at, guide, party }

const morning: Str = embed "../examples/morning.json"
const morning_plan: Str = embed "../examples/morning.txt"

fn with_tool(scene: fn()) {
  scenarios.run(main, autostart: false, files: [("day.json", morning)], scene)
}

test "the example is planned from a file or from standard input" with scenarios {
  with_tool(() => {
    expect run_command("day.json") == CommandResult { stdout: morning_plan }
    expect run_command("", input: morning) == CommandResult { stdout: morning_plan }
    expect run_command("-", input: morning) == CommandResult { stdout: morning_plan }
  })
}

test "--json prints the same sheet" with scenarios {
  with_tool(() => {
    expect report(json.decode<Sheet>(run_command("--json day.json").stdout)) == morning_plan
  })
}

test "a day with no requests" with scenarios {
  empty = json.encode(Day { ..Day.from_json(morning), requests: [] })
  with_tool(() => {
    expect run_command("", input: empty)
      == CommandResult { stdout: "Hoist plan: none\n\nGranted: none\n\nRefused: none\n" }
  })
}

test "a name can't send control codes to the terminal" with scenarios {
  with_tool(() => {
    result = run_command("", input: morning.replace("concert", `\u001b[2J\n`))
    expect result.stdout.lines().size == morning_plan.lines().size
    expect not result.stdout.has(27)
  })
}

test "a mistake in the day exits with 1, and a file that can't be read with 2" with scenarios {
  with_tool(() => {
    expect run_command("", input: morning.replace(`"percent": 60`, `"percent": 80`))
      == CommandResult { exit_code: 1, stderr: "hoist: the contracts' shares add up to 105%\n" }
    expect run_command("", input: morning.replace(`"11:30"}`, `"noon"}`)) == CommandResult {
      exit_code: 1,
      stderr: "hoist: \"guides[1].until\": must be a time from 00:00 to 47:59\n",
    }

    expect run_command("x")
      == CommandResult { exit_code: 2, stderr: "hoist: \"x\": no such file or folder\n" }
  })
}

// Changes one byte of the example to a digit, so that much of it still reads, or cuts it off there.
test "a damaged day is rejected or planned, and never crashes" (position: u16, digit: u8?) {
  var input = copy morning.bytes
  index = Int(position) % input.size
  if digit is some(value) { input[index] = '0' + value % 10 } else { input.truncate(index) }
  plan = hoist.plan(Day.from_json(input)) catch _ { return }
  expect plan.grants.size + plan.refusals.size == 5
  expect report(Sheet.new(plan)).starts_with("Hoist plan")
}

test "a reader that goes away ends the tool with 141" with scenarios {
  with_tool(() => {
    process = start_command("day.json")
    process.close_output()
    expect process.wait_for_exit(1m) == 141
  })
}

// A concert of 15 goes down at `start` for two hours. `mine` has the trips, closing and periods.
fn concert_night(mine: Str, start: Str = "22:00") -> Text {
  """
    \{"mine": \{"cage_capacity": 20, "emergency_seats": 2, "underground_limit": 60,
      "ride_minutes": 4, "visitors_per_guide": 30, {mine}},
     "guides": [\{"name": "Ana", "from": "00:00", "until": "26:00"}],
     "requests": [\{"id": "concert", "kind": "event", "adults": 15, "earliest": "{start}",
      "latest": "{start}", "stay_minutes": 120}]}
    """
}

const late_trips: Str = `"descents": ["22:00"], "ascents": ["24:35"], "closing": "26:00"`
const fan_work: Str = `"lower_limits": [{"from": "00:30", "until": "01:00", "limit": 5}]`

fn wrong_morning(list: Str) -> CommandResult {
  problem = "the period from 00:30 in {list} ends by the first descent"
  CommandResult { exit_code: 1, stderr: "hoist: {problem}; did you mean 24:30?\n" }
}

test "a limit or a hold that's written for the wrong morning is a mistake" with scenarios {
  hold = `"emergency_holds": [{"from": "00:30", "until": "01:00", "seats": 20}]`
  only_just = `"descents": ["01:00", "22:00"], "ascents": ["24:10"], "closing": "24:31"`
  with_tool(() => {
    expect run_command("", input: concert_night("{late_trips}, {fan_work}"))
      == wrong_morning("lower_limits")
    expect run_command("--json", input: concert_night("{late_trips}, {hold}"))
      == wrong_morning("emergency_holds")
    expect run_command("", input: concert_night("{only_just}, {fan_work}"))
      == wrong_morning("lower_limits")
  })
}

fn concert_refused(offer: Str) -> CommandResult {
  refusal = "party    why\nconcert  too many people would be underground\n         {offer}\n"
  CommandResult { stdout: "Hoist plan: none\n\nGranted: none\n\nRefused\n{refusal}" }
}

test "a limit that's written as 24:30 protects the next morning" with scenarios {
  limit = `"lower_limits": [{"from": "24:30", "until": "25:00", "limit": 5}]`
  with_tool(() => {
    expect run_command("", input: concert_night("{late_trips}, {limit}"))
      == concert_refused("no other time works")
  })
}

test "a limit that's still running at the first descent is for that morning only" with scenarios {
  trips = `"descents": ["00:59", "22:00"], "ascents": ["03:10", "24:35"], "closing": "26:00"`
  with_tool(() => {
    expect run_command("", input: concert_night("{trips}, {fan_work}", start: "00:59"))
      == concert_refused("could go down 22:00, up 24:35, back 24:39")
  })
}

test "a limit is taken as written if the mine is closed by that time next morning" with scenarios {
  trips = `"descents": ["22:00"], "ascents": ["24:10"], "closing": "24:30"`
  tables = """
    Hoist plan
    time   way   people  free  below  riders
    22:00  down      16     2     16  concert: 15 adults, guide Ana
    24:10  up        16     2      0  concert: 15 adults, guide Ana

    Granted
    party    down   up     back   guides
    concert  22:00  24:10  24:14  Ana

    Refused: none
    """
  with_tool(() => {
    expect run_command("", input: concert_night("{trips}, {fan_work}"))
      == CommandResult { stdout: "{tables}\n" }
  })
}

// A coach party of 15 needs every one of these guides.
fn coach_tour(names: [Str], visitors_per_guide: Int) -> Text {
  shift = `"from": "08:00", "until": "12:00"`
  guides = names.map(name => "\{\"name\": {json.encode(name)}, {shift}}")
  """
    \{"mine": \{"cage_capacity": 20, "emergency_seats": 2, "underground_limit": 60,
      "descents": ["09:00"], "ascents": ["10:30"], "ride_minutes": 4, "closing": "12:00",
      "visitors_per_guide": {visitors_per_guide}},
     "guides": [{guides.join(", ")}],
     "requests": [\{"id": "coach", "kind": "tour", "adults": 15, "earliest": "09:00",
      "latest": "09:00", "stay_minutes": 60}]}
    """
}

test "a guide's name with a comma is printed in quotes, and is unchanged in JSON" with scenarios {
  day = coach_tour(["Smith, Ben", "Jones, Ana"], 10)
  tables = """
    Hoist plan
    time   way   people  free  below  riders
    09:00  down      17     1     17  coach: 15 adults, guide "Smith, Ben", guide "Jones, Ana"
    10:30  up        17     1      0  coach: 15 adults, guide "Jones, Ana", guide "Smith, Ben"

    Granted
    party  down   up     back   guides
    coach  09:00  10:30  10:34  "Smith, Ben", "Jones, Ana"

    Refused: none
    """
  with_tool(() => {
    expect run_command("", input: day) == CommandResult { stdout: "{tables}\n" }
    sheet = json.decode<Sheet>(run_command("--json", input: day).stdout)
    expect sheet.granted[0].guides == ["Smith, Ben", "Jones, Ana"]
    expect sheet.trips[0].parties[0].guides == ["Smith, Ben", "Jones, Ana"]
  })
}

test "quotes in a guide's name are doubled only if the name is put in quotes" with scenarios {
  day = coach_tour([`Ana "Pip" Lee`, `Roe, "Doc" Jo`, `"Red" Kim`], 5)
  (ana, roe, kim) = (`Ana "Pip" Lee`, `"Roe, ""Doc"" Jo"`, `"""Red"" Kim"`)
  tables = """
    Hoist plan
    time   way   people  free  below  riders
    09:00  down      18     0     18  coach: 15 adults, guide {ana}, guide {roe}, guide {kim}
    10:30  up        18     0      0  coach: 15 adults, guide {kim}, guide {roe}, guide {ana}

    Granted
    party  down   up     back   guides
    coach  09:00  10:30  10:34  {ana}, {roe}, {kim}

    Refused: none
    """
  with_tool(() => {
    expect run_command("", input: day) == CommandResult { stdout: "{tables}\n" }
  })
}

// Three trips each way, with 18 seats to assign on each.
fn short_day(requests: List<Request>, guides: [Str] = ["Ana", "Ben", "Cleo"]) -> Day {
  mine = Mine {
    cage_capacity: 20,
    emergency_seats: 2,
    underground_limit: 60,
    descents: [at("09:00"), at("09:30"), at("10:00")],
    ascents: [at("10:10"), at("10:40"), at("11:10")],
    ride_minutes: 4,
    closing: at("12:00"),
    visitors_per_guide: 30,
  }

  Day { mine, guides: guides.map(name => guide(name, "08:30", "12:00")), requests }
}

fn tour(id: Str, adults: Count, earliest: Str = "09:00", latest: Str = "09:00") -> Request {
  party(id, :tour, adults, 0, earliest, latest, stay: 60)
}

fn first(request: Request) -> Request { Request { ..request, priority: 1 } }

fn sheet_of(day: Day) -> Sheet { Sheet.new(hoist.plan(day)) }

fn expect_keeping(plan: Str, day: Day, expected: CommandResult, options: Str = "") {
  scenarios.run(main, autostart: false, files: [("plan.json", plan)], () => {
    expect run_command("{options} --keep plan.json", input: json.encode(day)) == expected
  })
}

fn expect_tables(earlier: Sheet, day: Day, tables: Str) {
  expect_keeping(earlier.to_json(), day, CommandResult { stdout: "{tables}\n" })
}

fn coach_and_school(time: Str) -> Day {
  short_day([tour("coach", 15), first(party("Oak School", :school, 2, 14, time, time, stay: 60))])
}

test "a late booking of a higher priority doesn't take a promised place" with scenarios {
  tables = """
    Hoist plan
    time   way   people  free  below  riders
    09:00  down      16     2     16  coach: 15 adults, guide Ana
    10:10  up        16     2      0  coach: 15 adults, guide Ana

    Granted
    party  down   up     back   guides
    coach  09:00  10:10  10:14  Ana

    Refused
    party       why
    Oak School  not enough seats down at the requested time
                could go down 09:30, up 10:40, back 10:44
                could go down 10:00, up 11:10, back 11:14

    Changes: none
    """
  expect_tables(sheet_of(short_day([tour("coach", 15)])), coach_and_school("09:00"), tables)
}

test "an alternative is taken up, keeping a plan that was itself kept" with scenarios {
  earlier = hoist.replan(coach_and_school("09:00"), sheet_of(short_day([tour("coach", 15)])))
  tables = """
    Hoist plan
    time   way   people  free  below  riders
    09:00  down      16     2     16  coach: 15 adults, guide Ana
    09:30  down      17     1     33  Oak School: 2 adults, 14 children, guide Ben
    10:10  up        16     2     17  coach: 15 adults, guide Ana
    10:40  up        17     1      0  Oak School: 2 adults, 14 children, guide Ben

    Granted
    party       down   up     back   guides
    coach       09:00  10:10  10:14  Ana
    Oak School  09:30  10:40  10:44  Ben

    Refused: none

    Changes
    party       change  was
    Oak School  added
    """
  expect_tables(Sheet.new(earlier), coach_and_school("09:30"), tables)
}

test "a cancellation frees its seats and guide, and moves nobody" with scenarios {
  others: List<Request> = [tour("club", 12, latest: "09:30"), tour("choir", 14)]
  earlier = sheet_of(short_day([tour("coach", 15)] + others))
  choir = `[{"id":"choir","adults":14,"children":0,"guides":["Ana"]}]`
  club = `[{"id":"club","adults":12,"children":0,"guides":["Ben"]}]`
  at_nine = `{"down":["09:00"],"up":["10:10"],"back":"10:14"}`
  sheet = """
    \{"trips":[
    \{"at":"09:00","direction":"down","people":15,"free_seats":3,"left_below":15,"parties":{choir}},
    \{"at":"09:30","direction":"down","people":13,"free_seats":5,"left_below":28,"parties":{club}},
    \{"at":"10:10","direction":"up","people":15,"free_seats":3,"left_below":13,"parties":{choir}},
    \{"at":"10:40","direction":"up","people":13,"free_seats":5,"left_below":0,"parties":{club}}],
    "granted":[\{"id":"choir","times":{at_nine},"guides":["Ana"]},
    \{"id":"club","times":\{"down":["09:30"],"up":["10:40"],"back":"10:44"},"guides":["Ben"]}],
    "refused":[],
    "changes":[\{"id":"choir","change":"added","was":null},
    \{"id":"coach","change":"cancelled","was":{at_nine}}]}
    """
  stdout = json.pretty(sheet.replace("\n", "")) + "\n"
  expect_keeping(earlier.to_json(), short_day(others), CommandResult { stdout }, "--json")
}

test "a divided party keeps its cages, and one whose guide has gone gets another" with scenarios {
  school = party("Oak School", :school, 4, 20, "09:00", "09:30", stay: 60)
  family = Request { ..tour("family", 2, "10:00", "10:00"), children: 2 }
  crew = first(party("pump crew", :crew, 6, 0, "09:30", "09:30", stay: 60))
  tables = """
    Hoist plan
    time   way   people  free  below  riders
    09:00  down      13     5     13  Oak School: 2 adults, 10 children, guide Ana
    09:30  down      12     6     25  Oak School: 2 adults, 10 children
    10:00  down       5    13     30  family: 2 adults, 2 children, guide Cleo
    10:40  up        12     6     18  Oak School: 2 adults, 10 children
    11:10  up        18     0      0  Oak School: 2 adults, 10 children, guide Ana
                                      family: 2 adults, 2 children, guide Cleo

    Granted
    party       down         up           back   guides
    Oak School  09:00 09:30  10:40 11:10  11:14  Ana
    family      10:00        11:10        11:14  Cleo

    Refused: none

    Changes
    party      change     was
    family     revised    down 10:00, up 11:10, back 11:14
    pump crew  cancelled  down 09:30, up 10:40, back 10:44
    """
  earlier = sheet_of(short_day([crew, school, family]))
  expect_tables(earlier, short_day([school, family], guides: ["Cleo", "Ana"]), tables)
}

test "under a new limit, promises are kept by priority, and the rest move or are dropped"
    with scenarios {
  var day =
    short_day([tour("club", 7, latest: "10:00"), tour("choir", 4), first(tour("scouts", 4))])
  earlier = sheet_of(day)
  day.mine.lower_limits = [LowerLimit { from: at("09:00"), until: at("09:30"), limit: 9 }]
  tables = """
    Hoist plan
    time   way   people  free  below  riders
    09:00  down       5    13      5  scouts: 4 adults, guide Ana
    09:30  down       8    10     13  club: 7 adults, guide Ben
    10:10  up         5    13      8  scouts: 4 adults, guide Ana
    10:40  up         8    10      0  club: 7 adults, guide Ben

    Granted
    party   down   up     back   guides
    scouts  09:00  10:10  10:14  Ana
    club    09:30  10:40  10:44  Ben

    Refused
    party  why
    choir  too many people would be underground
           could go down 09:30, up 10:40, back 10:44
           could go down 10:00, up 11:10, back 11:14

    Changes
    party  change   was
    club   moved    down 09:00, up 10:10, back 10:14
    choir  dropped  down 09:00, up 10:10, back 10:14
    """
  expect_tables(earlier, day, tables)
}

test "a party that has grown makes way for one that hasn't" with scenarios {
  tables = """
    Hoist plan
    time   way   people  free  below  riders
    09:00  down       8    10      8  club: 7 adults, guide Ben
    09:30  down      12     6     20  coach: 11 adults, guide Ana
    10:10  up         8    10     12  club: 7 adults, guide Ben
    10:40  up        12     6      0  coach: 11 adults, guide Ana

    Granted
    party  down   up     back   guides
    club   09:00  10:10  10:14  Ben
    coach  09:30  10:40  10:44  Ana

    Refused: none

    Changes
    party  change   was
    coach  moved    down 09:00, up 10:10, back 10:14
    club   revised  down 09:00, up 10:10, back 10:14
    """
  earlier = sheet_of(short_day([tour("coach", 8), tour("club", 8)]))
  expect_tables(
    earlier,
    short_day([first(tour("coach", 11, latest: "09:30")), tour("club", 7)]),
    tables,
  )
}

test "a kept promise counts towards its contract's share" with scenarios {
  contracts: List<Contract> = [
    Contract { name: "Salt Tours", percent: 60 },
    Contract { name: "City Trips", percent: 40 },
  ]
  requests: List<Request> = [
    Request { ..tour("salt late", 12, "10:00", "10:00"), contract: "Salt Tours" },
    Request { ..tour("city", 12, "10:00", "10:00"), contract: "City Trips" },
    Request { ..tour("salt early", 15), contract: "Salt Tours" },
  ]
  tables = """
    Hoist plan
    time   way   people  free  below  riders
    09:00  down      16     2     16  salt early: 15 adults, guide Ana
    10:00  down      13     5     29  city: 12 adults, guide Ben
    10:10  up        16     2     13  salt early: 15 adults, guide Ana
    11:10  up        13     5      0  city: 12 adults, guide Ben

    Granted
    party       down   up     back   guides
    salt early  09:00  10:10  10:14  Ana
    city        10:00  11:10  11:14  Ben

    Refused
    party      why
    salt late  not enough seats down at the requested time
               could go down 09:30, up 10:40, back 10:44

    Changes
    party  change  was
    city   added
    """
  earlier = sheet_of(short_day([tour("salt early", 15)]))
  expect_tables(earlier, Day { ..short_day(requests), contracts }, tables)
}

test "a plan to keep that disagrees with itself exits with 1, and names the party" with scenarios {
  day = short_day([tour("coach", 15)])
  var earlier = sheet_of(day)
  earlier.granted[0].times.down = [at("09:30")]
  stderr = "hoist: the trips and grants to keep disagree about the cages of coach\n"
  expect_keeping(earlier.to_json(), day, CommandResult { exit_code: 1, stderr })
}

test "a plan to keep in another form exits with 1, and one that can't be read with 2"
    with scenarios {
  with_tool(() => {
    problem = "line 2: the name at column 3 isn't allowed here"
    expect run_command("--keep day.json day.json") == CommandResult {
      exit_code: 1,
      stderr: "hoist: the plan to keep isn't as --json prints it: {problem}\n",
    }

    expect run_command("--keep x day.json")
      == CommandResult { exit_code: 2, stderr: "hoist: \"x\": no such file or folder\n" }
  })
}

test "a damaged plan to keep is rejected or kept, and never crashes" (position: u16, digit: u8?) {
  var earlier = json.encode(sheet_of(Day.from_json(morning))).into_bytes()
  index = Int(position) % earlier.size
  if digit is some(value) { earlier[index] = '0' + value % 10 } else { earlier.truncate(index) }
  plan = plan_from(morning, earlier) catch _ { return }
  expect plan.grants.size + plan.refusals.size == 5
  expect report(Sheet.new(plan)).contains("\nChanges")
}

// A trip down on each hour from 09:00 to 14:00, and one up that's back an hour later.
fn hourly_day(guides: List<Guide>, requests: List<Request>) -> Day {
  mine = Mine {
    ..short_day([]).mine,
    descents: ["09:00", "10:00", "11:00", "12:00", "13:00", "14:00"].map(time => at(time)),
    ascents: ["09:56", "10:56", "11:56", "12:56", "13:56", "14:56"].map(time => at(time)),
    closing: at("17:00"),
    visitors_per_guide: 10,
  }

  Day { mine, guides, requests }
}

fn tour_at(id: Str, adults: Count, time: Str, stay: Int = 45) -> Request {
  party(id, :tour, adults, 0, time, time, stay)
}

fn morning_shift() -> Guide { guide("Ana", "09:00", "12:00") }

fn afternoon_shift() -> Guide { guide("Ana", "13:00", "17:00") }

fn expect_plan(day: Day, tables: Str) {
  with_tool(() => {
    expect run_command("", input: json.encode(day)) == CommandResult { stdout: "{tables}\n" }
  })
}

test "a guide works each of their shifts, in whatever order they're listed" with scenarios {
  requests: List<Request> = [tour_at("club", 6, "11:00"), tour_at("choir", 8, "13:00")]
  tables = """
    Hoist plan
    time   way   people  free  below  riders
    11:00  down       7    11      7  club: 6 adults, guide Ana
    11:56  up         7    11      0  club: 6 adults, guide Ana
    13:00  down       9     9      9  choir: 8 adults, guide Ana
    13:56  up         9     9      0  choir: 8 adults, guide Ana

    Granted
    party  down   up     back   guides
    club   11:00  11:56  12:00  Ana
    choir  13:00  13:56  14:00  Ana

    Refused: none
    """
  expect_plan(hourly_day([afternoon_shift(), morning_shift()], requests), tables)
}

test "a party that would fall in a break is offered times in either shift" with scenarios {
  day = hourly_day([morning_shift(), afternoon_shift()], [tour_at("club", 6, "12:00")])
  tables = """
    Hoist plan: none

    Granted: none

    Refused
    party  why
    club   not enough guides are free
           could go down 11:00, up 11:56, back 12:00
           could go down 13:00, up 13:56, back 14:00
           could go down 10:00, up 10:56, back 11:00
    """
  expect_plan(day, tables)
}

test "the shift that ends first is used, however late its guide works" with scenarios {
  day = hourly_day(
    [morning_shift(), guide("Ben", "09:00", "15:00"), afternoon_shift()],
    [tour_at("club", 6, "09:00"), tour_at("choir", 8, "13:00"), tour_at("band", 5, "13:00")],
  )
  tables = """
    Hoist plan
    time   way   people  free  below  riders
    09:00  down       7    11      7  club: 6 adults, guide Ana
    09:56  up         7    11      0  club: 6 adults, guide Ana
    13:00  down      15     3     15  choir: 8 adults, guide Ben
                                      band: 5 adults, guide Ana
    13:56  up        15     3      0  choir: 8 adults, guide Ben
                                      band: 5 adults, guide Ana

    Granted
    party  down   up     back   guides
    club   09:00  09:56  10:00  Ana
    choir  13:00  13:56  14:00  Ben
    band   13:00  13:56  14:00  Ana

    Refused: none
    """
  expect_plan(day, tables)
}

test "a visit can't span two shifts, even if they touch" with scenarios {
  shifts: List<Guide> = [guide("Ana", "09:00", "11:00"), guide("Ana", "11:00", "13:00")]
  tables = """
    Hoist plan: none

    Granted: none

    Refused
    party  why
    club   not enough guides are free
           could go down 09:00, up 10:56, back 11:00
           could go down 11:00, up 12:56, back 13:00
    """
  expect_plan(hourly_day(shifts, [tour_at("club", 6, "10:00", stay: 100)]), tables)
}

test "a guide's name is printed as it's written in the shift that's used" with scenarios {
  day = hourly_day(
    [morning_shift(), guide("Ben", "12:00", "17:00"), guide("Ana ", "13:00", "17:00")],
    [tour_at("club", 6, "09:00"), tour_at("coach", 15, "14:00")],
  )
  club = `[{"id":"club","adults":6,"children":0,"guides":["Ana"]}]`
  down = `[{"id":"coach","adults":15,"children":0,"guides":["Ben","Ana "]}]`
  up = `[{"id":"coach","adults":15,"children":0,"guides":["Ana ","Ben"]}]`
  at_nine = `{"down":["09:00"],"up":["09:56"],"back":"10:00"}`
  at_two = `{"down":["14:00"],"up":["14:56"],"back":"15:00"}`
  sheet = """
    \{"trips":[
    \{"at":"09:00","direction":"down","people":7,"free_seats":11,"left_below":7,"parties":{club}},
    \{"at":"09:56","direction":"up","people":7,"free_seats":11,"left_below":0,"parties":{club}},
    \{"at":"14:00","direction":"down","people":17,"free_seats":1,"left_below":17,"parties":{down}},
    \{"at":"14:56","direction":"up","people":17,"free_seats":1,"left_below":0,"parties":{up}}],
    "granted":[\{"id":"club","times":{at_nine},"guides":["Ana"]},
    \{"id":"coach","times":{at_two},"guides":["Ben","Ana "]}],
    "refused":[]}
    """
  stdout = json.pretty(sheet.replace("\n", "")) + "\n"
  with_tool(() => {
    expect run_command("--json", input: json.encode(day)) == CommandResult { stdout }
  })
}

test "a guide whose shifts overlap isn't given two parties at once" with scenarios {
  day = hourly_day(
    [morning_shift(), guide("Ana", "11:00", "13:00")],
    [tour_at("club", 6, "11:00"), tour_at("choir", 8, "11:00")],
  )
  tables = """
    Hoist plan
    time   way   people  free  below  riders
    11:00  down       7    11      7  club: 6 adults, guide Ana
    11:56  up         7    11      0  club: 6 adults, guide Ana

    Granted
    party  down   up     back   guides
    club   11:00  11:56  12:00  Ana

    Refused
    party  why
    choir  not enough guides are free
           could go down 10:00, up 10:56, back 11:00
           could go down 12:00, up 12:56, back 13:00
           could go down 09:00, up 09:56, back 10:00
    """
  expect_plan(day, tables)
}

test "a repeated id is still a mistake" with scenarios {
  day = hourly_day(
    [morning_shift(), afternoon_shift()],
    [tour_at("club", 6, "09:00"), tour_at("club", 8, "13:00")],
  )
  with_tool(() => {
    expect run_command("", input: json.encode(day))
      == CommandResult { exit_code: 1, stderr: "hoist: two requests have the id club\n" }
  })
}

// The plan from when Ana worked all day, and took every party.
fn before_the_break(requests: List<Request>) -> Sheet {
  sheet_of(hourly_day([guide("Ana", "09:00", "17:00")], requests))
}

fn with_the_break(requests: List<Request>) -> Day {
  hourly_day([morning_shift(), guide("Ben", "09:00", "16:00"), afternoon_shift()], requests)
}

test "a new break changes only the visit that falls in it" with scenarios {
  requests: List<Request> = [
    tour_at("club", 6, "09:00"),
    tour_at("choir", 8, "12:00"),
    tour_at("band", 5, "14:00"),
  ]
  tables = """
    Hoist plan
    time   way   people  free  below  riders
    09:00  down       7    11      7  club: 6 adults, guide Ana
    09:56  up         7    11      0  club: 6 adults, guide Ana
    12:00  down       9     9      9  choir: 8 adults, guide Ben
    12:56  up         9     9      0  choir: 8 adults, guide Ben
    14:00  down       6    12      6  band: 5 adults, guide Ana
    14:56  up         6    12      0  band: 5 adults, guide Ana

    Granted
    party  down   up     back   guides
    club   09:00  09:56  10:00  Ana
    choir  12:00  12:56  13:00  Ben
    band   14:00  14:56  15:00  Ana

    Refused: none

    Changes
    party  change   was
    choir  revised  down 12:00, up 12:56, back 13:00
    """
  expect_tables(before_the_break(requests), with_the_break(requests), tables)
}

test "a party that has grown gets its promised guide, in a later shift" with scenarios {
  club = tour_at("club", 6, "09:00")
  earlier = before_the_break([club, tour_at("band", 5, "14:00")])
  tables = """
    Hoist plan
    time   way   people  free  below  riders
    09:00  down       7    11      7  club: 6 adults, guide Ana
    09:56  up         7    11      0  club: 6 adults, guide Ana
    14:00  down       8    10      8  band: 7 adults, guide Ana
    14:56  up         8    10      0  band: 7 adults, guide Ana

    Granted
    party  down   up     back   guides
    club   09:00  09:56  10:00  Ana
    band   14:00  14:56  15:00  Ana

    Refused: none

    Changes
    party  change   was
    band   revised  down 14:00, up 14:56, back 15:00
    """
  expect_tables(earlier, with_the_break([club, tour_at("band", 7, "14:00")]), tables)
}

// The cage goes down at 09:00 and up at 10:10. With two trips each way, it also goes at 09:10 and
// 10:40.
fn early_day(requests: List<Request>, guides: [Str], trips: Size = 1) -> Day {
  mine = Mine {
    ..short_day([]).mine,
    descents: ["09:00", "09:10"][..trips].map(time => at(time)),
    ascents: ["10:10", "10:40"][..trips].map(time => at(time)),
    closing: at("17:00"),
    visitors_per_guide: 20,
  }

  Day { mine, guides: guides.map(name => guide(name, "08:00", "17:00")), requests }
}

fn expect_mistake(day: Day, problem: Str) {
  with_tool(() => {
    expect run_command("", input: json.encode(day))
      == CommandResult { exit_code: 1, stderr: "hoist: {problem}\n" }
  })
}

test "a crew with children is a mistake" with scenarios {
  scouts = party("scouts", :crew, 1, 17, "09:00", "09:00", stay: 50)
  expect_mistake(early_day([scouts], []), "request scouts is a crew, and can't have children")
}

fn club_of(adults: Count) -> Request { tour_at("club", adults, "09:00", stay: 50) }

fn choir_of(adults: Count) -> Request { Request { ..club_of(adults), id: "choir" } }

test "a guide whose name is typed in two cases isn't given two parties at once" with scenarios {
  crew = party("pump crew", :crew, 3, 0, "09:00", "09:00", stay: 50)
  guides: List<Guide> = [guide("Émile", "08:00", "12:00"), guide("émile", "08:30", "17:00")]
  tables = """
    Hoist plan
    time   way   people  free  below  riders
    09:00  down       9     9      9  club: 5 adults, guide Émile
                                      pump crew: 3 adults
    10:10  up         9     9      0  club: 5 adults, guide Émile
                                      pump crew: 3 adults

    Granted
    party      down   up     back   guides
    club       09:00  10:10  10:14  Émile
    pump crew  09:00  10:10  10:14

    Refused
    party  why
    choir  not enough guides are free
           no other time works
    """
  expect_plan(Day { ..early_day([club_of(5), choir_of(5), crew], []), guides }, tables)
}

test "two ids that differ only in case are a repeat" with scenarios {
  requests: List<Request> = [
    Request { ..club_of(5), id: "club 7" },
    Request { ..club_of(6), id: "Club 7" },
  ]
  expect_mistake(early_day(requests, ["Ana", "Ben"]), `two requests have the id "Club 7"`)
}

test "a party whose id is retyped keeps its promise, and is spelled as the day does"
    with scenarios {
  earlier = sheet_of(early_day([club_of(12)], ["Ana", "Ben"]))
  day = early_day([Request { ..club_of(12), id: "Club " }, first(choir_of(12))], ["ana", "Ben"])
  club = `[{"id":"Club ","adults":12,"children":0,"guides":["ana"]}]`
  at_nine = `{"down":["09:00"],"up":["10:10"],"back":"10:14"}`
  sheet = """
    \{"trips":[
    \{"at":"09:00","direction":"down","people":13,"free_seats":5,"left_below":13,"parties":{club}},
    \{"at":"10:10","direction":"up","people":13,"free_seats":5,"left_below":0,"parties":{club}}],
    "granted":[\{"id":"Club ","times":{at_nine},"guides":["ana"]}],
    "refused":[\{"id":"choir","reason":"no_seats_down","alternatives":[]}],
    "changes":[]}
    """
  stdout = json.pretty(sheet.replace("\n", "")) + "\n"
  expect_keeping(earlier.to_json(), day, CommandResult { stdout }, "--json")
}

test "a party that has got smaller keeps its guide, when another party's has gone" with scenarios {
  earlier = sheet_of(early_day([club_of(5), choir_of(5)], ["Ana", "Ben"]))
  tables = """
    Hoist plan
    time   way   people  free  below  riders
    09:00  down       5    13      5  choir: 4 adults, guide Ben
    10:10  up         5    13      0  choir: 4 adults, guide Ben

    Granted
    party  down   up     back   guides
    choir  09:00  10:10  10:14  Ben

    Refused
    party  why
    club   not enough guides are free
           no other time works

    Changes
    party  change   was
    club   dropped  down 09:00, up 10:10, back 10:14
    choir  revised  down 09:00, up 10:10, back 10:14
    """
  expect_tables(earlier, early_day([club_of(5), choir_of(4)], ["Ben"]), tables)
}

// The plan from when Ana and Ben were the guides, and the day's first request was booked before the
// others.
fn booked_in_turn(day: Day) -> Sheet {
  staffed = Day { ..day, guides: early_day([], ["Ana", "Ben"]).guides }
  Sheet.new(hoist.replan(staffed, sheet_of(Day { ..staffed, requests: [day.requests[0]] })))
}

test "new guides alone don't move a party into another's cage" with scenarios {
  club = Request { ..club_of(12), back_by: at("10:30") }
  choir = first(tour_at("choir", 12, "09:10", stay: 50))
  day = early_day([club, choir], ["Cleo", "Dan"], trips: 2)
  tables = """
    Hoist plan
    time   way   people  free  below  riders
    09:00  down      13     5     13  club: 12 adults, guide Dan
    09:10  down      13     5     26  choir: 12 adults, guide Cleo
    10:10  up        13     5     13  club: 12 adults, guide Dan
    10:40  up        13     5      0  choir: 12 adults, guide Cleo

    Granted
    party  down   up     back   guides
    club   09:00  10:10  10:14  Dan
    choir  09:10  10:40  10:44  Cleo

    Refused: none

    Changes
    party  change   was
    club   revised  down 09:00, up 10:10, back 10:14
    choir  revised  down 09:10, up 10:40, back 10:44
    """
  expect_tables(booked_in_turn(day), day, tables)
}

test "a divided party with new guides takes no more of a cage than it was promised" with scenarios {
  club = Request { ..tour_at("club", 9, "09:10", stay: 50), back_by: at("10:30") }
  school = first(party("Oak School", :school, 4, 18, "09:00", "09:10", stay: 50))
  var day = early_day([club, school], ["Cleo", "Dan"], trips: 2)
  day.mine.visitors_per_guide = 30
  tables = """
    Hoist plan
    time   way   people  free  below  riders
    09:00  down      15     3     15  Oak School: 2 adults, 12 children, guide Cleo
    09:10  down      18     0     33  Oak School: 2 adults, 6 children
                                      club: 9 adults, guide Dan
    10:10  up        18     0     15  Oak School: 2 adults, 6 children
                                      club: 9 adults, guide Dan
    10:40  up        15     3      0  Oak School: 2 adults, 12 children, guide Cleo

    Granted
    party       down         up           back   guides
    Oak School  09:00 09:10  10:10 10:40  10:44  Cleo
    club        09:10        10:10        10:14  Dan

    Refused: none

    Changes
    party       change   was
    club        revised  down 09:10, up 10:10, back 10:14
    Oak School  revised  down 09:00 09:10, up 10:10 10:40, back 10:44
    """
  expect_tables(booked_in_turn(day), day, tables)
}

test "a party that has got smaller uses only promised cages, but not all of them" with scenarios {
  coach = party("coach", :tour, 24, 0, "09:00", "09:10", stay: 50)
  var day = early_day([coach], ["Ana", "Ben"], trips: 2)
  earlier = sheet_of(day)
  day.requests[0].adults = 15
  day.mine.ascents = [at("10:05"), at("10:10"), at("10:40")]
  tables = """
    Hoist plan
    time   way   people  free  below  riders
    09:10  down      16     2     16  coach: 15 adults, guide Ana
    10:10  up        16     2      0  coach: 15 adults, guide Ana

    Granted
    party  down   up     back   guides
    coach  09:10  10:10  10:14  Ana

    Refused: none

    Changes
    party  change  was
    coach  moved   down 09:00 09:10, up 10:10 10:40, back 10:44
    """
  expect_tables(earlier, day, tables)
}
