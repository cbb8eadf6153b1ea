// These tests run the real main on a simulated machine.
import json
import server/scenarios { CommandResult, run_command, start_command }
import ./day { Contract, EmergencyHold, Guide, LowerLimit, Mine, Request }
import ./samples { at, guide, museum, museum_day, party, replanned, sheet_of, staff, tour, urgent }

const morning: Str = embed "../examples/morning.json"
const morning_plan: Str = embed "../examples/morning.txt"

fn with_tool(scene: fn()) {
  scenarios.run(main, autostart: false, files: [("day.json", morning)], scene)
}

// Gives the day to the command. If there's a plan `to_keep`, it's passed with --keep.
fn expect_result(day: Day, expected: CommandResult, to_keep: Sheet? = none, options: Str = "") {
  keep = if to_keep is none { "" } else { "--keep plan.json" }
  plan = to_keep.map(sheet => sheet.to_json()) else ""
  scenarios.run(main, autostart: false, files: [("plan.json", plan)], () => {
    expect run_command("{options} {keep}", input: json.encode(day)) == expected
  })
}

fn expect_plan(day: Day, tables: Str, to_keep: Sheet? = none) {
  expect_result(day, CommandResult { stdout: "{tables}\n" }, to_keep)
}

// `sheet` is compact JSON, which may be broken into lines.
fn expect_json(day: Day, sheet: Str, to_keep: Sheet? = none) {
  stdout = json.pretty(sheet.replace("\n", "")) + "\n"
  expect_result(day, CommandResult { stdout }, to_keep, "--json")
}

fn expect_mistake(day: Day, problem: Str, to_keep: Sheet? = none, options: Str = "") {
  expect_result(day, CommandResult { exit_code: 1, stderr: "hoist: {problem}\n" }, to_keep, options)
}

test "the example is planned from a file or from standard input" with scenarios {
  with_tool(() => {
    expect run_command("day.json") == CommandResult { stdout: morning_plan }
    expect run_command("", input: morning) == CommandResult { stdout: morning_plan }
    expect run_command("-", input: morning) == CommandResult { stdout: morning_plan }
  })
}

test "--json prints the same sheet" with scenarios {
  with_tool(() => {
    expect report(json.decode<Sheet>(run_command("--json day.json").stdout)) == morning_plan
  })
}

test "a day with no requests" with scenarios {
  empty = Day { ..Day.from_json(morning), requests: [] }
  expect_plan(empty, "Hoist plan: none\n\nGranted: none\n\nRefused: none")
}

test "a name can't send control codes to the terminal" with scenarios {
  with_tool(() => {
    result = run_command("", input: morning.replace("concert", `\u001b[2J\n`))
    expect result.stdout.lines().size == morning_plan.lines().size
    expect not result.stdout.has(27)
  })
}

test "a mistake in the day exits with 1, and a file that can't be read with 2" with scenarios {
  with_tool(() => {
    expect run_command("", input: morning.replace(`"percent": 60`, `"percent": 80`))
      == CommandResult { exit_code: 1, stderr: "hoist: the contracts' shares add up to 105%\n" }
    expect run_command("", input: morning.replace(`"11:30"}`, `"noon"}`)) == CommandResult {
      exit_code: 1,
      stderr: "hoist: \"guides[1].until\": must be a time from 00:00 to 47:59\n",
    }

    expect run_command("x")
      == CommandResult { exit_code: 2, stderr: "hoist: \"x\": no such file or folder\n" }
  })
}

// Changes one byte of the example to a digit, so that much of it still reads, or cuts it off there.
test "a damaged day is rejected or planned, and never crashes" (position: u16, digit: u8?) {
  var input = copy morning.bytes
  index = Int(position) % input.size
  if digit is some(value) { input[index] = '0' + value % 10 } else { input.truncate(index) }
  plan = hoist.plan(Day.from_json(input)) catch _ { return }
  expect plan.grants.size + plan.refusals.size == 5
  expect report(Sheet.new(plan)).starts_with("Hoist plan")
}

test "a reader that goes away ends the tool with 141" with scenarios {
  with_tool(() => {
    process = start_command("day.json")
    process.close_output()
    expect process.wait_for_exit(1m) == 141
  })
}

// A concert of 15 goes down at `start` for two hours.
fn concert_in(mine: Mine, start: Str = "22:00") -> Day {
  concert = party("concert", :event, 15, 0, start, start, stay: 120)
  museum_day([concert], mine, [guide("Ana", "00:00", "26:00")])
}

fn with_fan_work(mine: Mine, from: Str = "00:30", until: Str = "01:00") -> Mine {
  Mine { ..mine, lower_limits: [LowerLimit { from: at(from), until: at(until), limit: 5 }] }
}

fn wrong_morning(list: Str) -> Text {
  "the period from 00:30 in {list} ends by the first descent; did you mean 24:30?"
}

test "a limit or a hold that's written for the wrong morning is a mistake" with scenarios {
  late = museum("22:00", "24:35", closing: "26:00")
  expect_mistake(concert_in(with_fan_work(late)), wrong_morning("lower_limits"))

  hold = EmergencyHold { from: at("00:30"), until: at("01:00"), seats: 20 }
  held = Mine { ..late, emergency_holds: [hold] }
  expect_mistake(concert_in(held), wrong_morning("emergency_holds"), options: "--json")

  only_just = museum("01:00 22:00", "24:10", closing: "24:31")
  expect_mistake(concert_in(with_fan_work(only_just)), wrong_morning("lower_limits"))
}

fn concert_refused(offer: Str) -> Text {
  refusal = "party    why\nconcert  too many people would be underground\n         {offer}"
  "Hoist plan: none\n\nGranted: none\n\nRefused\n{refusal}"
}

test "a limit that's written as 24:30 protects the next morning" with scenarios {
  mine = with_fan_work(museum("22:00", "24:35", closing: "26:00"), "24:30", "25:00")
  expect_plan(concert_in(mine), concert_refused("no other time works"))
}

test "a limit that's still running at the first descent is for that morning only" with scenarios {
  mine = with_fan_work(museum("00:59 22:00", "03:10 24:35", closing: "26:00"))
  tables = concert_refused("could go down 22:00, up 24:35, back 24:39")
  expect_plan(concert_in(mine, start: "00:59"), tables)
}

test "a limit is taken as written if the mine is closed by that time next morning" with scenarios {
  mine = with_fan_work(museum("22:00", "24:10", closing: "24:30"))
  tables = """
    Hoist plan
    time   way   people  free  below  riders
    22:00  down      16     2     16  concert: 15 adults, guide Ana
    24:10  up        16     2      0  concert: 15 adults, guide Ana

    Granted
    party    down   up     back   guides
    concert  22:00  24:10  24:14  Ana

    Refused: none
    """
  expect_plan(concert_in(mine), tables)
}

test "a guide's name with a comma is printed in quotes, and is unchanged in JSON" with scenarios {
  mine = museum("09:00", "10:30", visitors_per_guide: 10)
  day = museum_day([tour("coach", 15)], mine, staff(["Smith, Ben", "Jones, Ana"]))
  tables = """
    Hoist plan
    time   way   people  free  below  riders
    09:00  down      17     1     17  coach: 15 adults, guide "Smith, Ben", guide "Jones, Ana"
    10:30  up        17     1      0  coach: 15 adults, guide "Jones, Ana", guide "Smith, Ben"

    Granted
    party  down   up     back   guides
    coach  09:00  10:30  10:34  "Smith, Ben", "Jones, Ana"

    Refused: none
    """
  expect_plan(day, tables)
  with_tool(() => {
    sheet = json.decode<Sheet>(run_command("--json", input: json.encode(day)).stdout)
    expect sheet.granted[0].guides == ["Smith, Ben", "Jones, Ana"]
    expect sheet.trips[0].parties[0].guides == ["Smith, Ben", "Jones, Ana"]
  })
}

test "quotes in a guide's name are doubled only if the name is put in quotes" with scenarios {
  mine = museum("09:00", "10:30", visitors_per_guide: 5)
  day = museum_day([tour("coach", 15)], mine, staff([
    `Ana "Pip" Lee`,
    `Roe, "Doc" Jo`,
    `"Red" Kim`,
  ]))
  (ana, roe, kim) = (`Ana "Pip" Lee`, `"Roe, ""Doc"" Jo"`, `"""Red"" Kim"`)
  tables = """
    Hoist plan
    time   way   people  free  below  riders
    09:00  down      18     0     18  coach: 15 adults, guide {ana}, guide {roe}, guide {kim}
    10:30  up        18     0      0  coach: 15 adults, guide {kim}, guide {roe}, guide {ana}

    Granted
    party  down   up     back   guides
    coach  09:00  10:30  10:34  {ana}, {roe}, {kim}

    Refused: none
    """
  expect_plan(day, tables)
}

fn coach_and_school(time: Str) -> Day {
  museum_day([tour("coach", 15), urgent(party("Oak School", :school, 2, 14, time, time, stay: 50))])
}

test "a late booking of a higher priority doesn't take a promised place" with scenarios {
  tables = """
    Hoist plan
    time   way   people  free  below  riders
    09:00  down      16     2     16  coach: 15 adults, guide Ana
    10:10  up        16     2      0  coach: 15 adults, guide Ana

    Granted
    party  down   up     back   guides
    coach  09:00  10:10  10:14  Ana

    Refused
    party       why
    Oak School  not enough seats down at the requested time
                could go down 09:30, up 10:40, back 10:44
                could go down 10:00, up 11:10, back 11:14

    Changes: none
    """
  expect_plan(coach_and_school("09:00"), tables, to_keep: sheet_of(museum_day([tour("coach", 15)])))
}

test "an alternative is taken up, keeping a plan that was itself kept" with scenarios {
  earlier = replanned(museum_day([tour("coach", 15)]), coach_and_school("09:00"))
  tables = """
    Hoist plan
    time   way   people  free  below  riders
    09:00  down      16     2     16  coach: 15 adults, guide Ana
    09:30  down      17     1     33  Oak School: 2 adults, 14 children, guide Ben
    10:10  up        16     2     17  coach: 15 adults, guide Ana
    10:40  up        17     1      0  Oak School: 2 adults, 14 children, guide Ben

    Granted
    party       down   up     back   guides
    coach       09:00  10:10  10:14  Ana
    Oak School  09:30  10:40  10:44  Ben

    Refused: none

    Changes
    party       change  was
    Oak School  added
    """
  expect_plan(coach_and_school("09:30"), tables, to_keep: Sheet.new(earlier))
}

test "a cancellation frees its seats and guide, and moves nobody" with scenarios {
  others: List<Request> = [tour("club", 12, latest: "09:30"), tour("choir", 14)]
  earlier = sheet_of(museum_day([tour("coach", 15)] + others))
  choir = `[{"id":"choir","adults":14,"children":0,"guides":["Ana"]}]`
  club = `[{"id":"club","adults":12,"children":0,"guides":["Ben"]}]`
  at_nine = `{"down":["09:00"],"up":["10:10"],"back":"10:14"}`
  sheet = """
    \{"trips":[
    \{"at":"09:00","direction":"down","people":15,"free_seats":3,"left_below":15,"parties":{choir}},
    \{"at":"09:30","direction":"down","people":13,"free_seats":5,"left_below":28,"parties":{club}},
    \{"at":"10:10","direction":"up","people":15,"free_seats":3,"left_below":13,"parties":{choir}},
    \{"at":"10:40","direction":"up","people":13,"free_seats":5,"left_below":0,"parties":{club}}],
    "granted":[\{"id":"choir","times":{at_nine},"guides":["Ana"]},
    \{"id":"club","times":\{"down":["09:30"],"up":["10:40"],"back":"10:44"},"guides":["Ben"]}],
    "refused":[],
    "changes":[\{"id":"choir","change":"added","was":null},
    \{"id":"coach","change":"cancelled","was":{at_nine}}]}
    """
  expect_json(museum_day(others), sheet, to_keep: earlier)
}

test "a divided party keeps its cages, and one whose guide has gone gets another" with scenarios {
  school = party("Oak School", :school, 4, 20, "09:00", "09:30", stay: 50)
  family = Request { ..tour("family", 2, "10:00"), children: 2 }
  crew = urgent(party("pump crew", :crew, 6, 0, "09:30", "09:30", stay: 50))
  tables = """
    Hoist plan
    time   way   people  free  below  riders
    09:00  down      13     5     13  Oak School: 2 adults, 10 children, guide Ana
    09:30  down      12     6     25  Oak School: 2 adults, 10 children
    10:00  down       5    13     30  family: 2 adults, 2 children, guide Cleo
    10:40  up        12     6     18  Oak School: 2 adults, 10 children
    11:10  up        18     0      0  Oak School: 2 adults, 10 children, guide Ana
                                      family: 2 adults, 2 children, guide Cleo

    Granted
    party       down         up           back   guides
    Oak School  09:00 09:30  10:40 11:10  11:14  Ana
    family      10:00        11:10        11:14  Cleo

    Refused: none

    Changes
    party      change     was
    family     revised    down 10:00, up 11:10, back 11:14
    pump crew  cancelled  down 09:30, up 10:40, back 10:44
    """
  earlier = sheet_of(museum_day([crew, school, family]))
  expect_plan(
    museum_day([school, family], guides: staff(["Cleo", "Ana"])),
    tables,
    to_keep: earlier,
  )
}

test "under a new limit, promises are kept by priority, and the rest move or are dropped"
    with scenarios {
  var day =
    museum_day([tour("club", 7, latest: "10:00"), tour("choir", 4), urgent(tour("scouts", 4))])
  earlier = sheet_of(day)
  day.mine.lower_limits = [LowerLimit { from: at("09:00"), until: at("09:30"), limit: 9 }]
  tables = """
    Hoist plan
    time   way   people  free  below  riders
    09:00  down       5    13      5  scouts: 4 adults, guide Ana
    09:30  down       8    10     13  club: 7 adults, guide Ben
    10:10  up         5    13      8  scouts: 4 adults, guide Ana
    10:40  up         8    10      0  club: 7 adults, guide Ben

    Granted
    party   down   up     back   guides
    scouts  09:00  10:10  10:14  Ana
    club    09:30  10:40  10:44  Ben

    Refused
    party  why
    choir  too many people would be underground
           could go down 09:30, up 10:40, back 10:44
           could go down 10:00, up 11:10, back 11:14

    Changes
    party  change   was
    club   moved    down 09:00, up 10:10, back 10:14
    choir  dropped  down 09:00, up 10:10, back 10:14
    """
  expect_plan(day, tables, to_keep: earlier)
}

test "a party that has grown makes way for one that hasn't" with scenarios {
  tables = """
    Hoist plan
    time   way   people  free  below  riders
    09:00  down       8    10      8  club: 7 adults, guide Ben
    09:30  down      12     6     20  coach: 11 adults, guide Ana
    10:10  up         8    10     12  club: 7 adults, guide Ben
    10:40  up        12     6      0  coach: 11 adults, guide Ana

    Granted
    party  down   up     back   guides
    club   09:00  10:10  10:14  Ben
    coach  09:30  10:40  10:44  Ana

    Refused: none

    Changes
    party  change   was
    coach  moved    down 09:00, up 10:10, back 10:14
    club   revised  down 09:00, up 10:10, back 10:14
    """
  earlier = sheet_of(museum_day([tour("coach", 8), tour("club", 8)]))
  day = museum_day([urgent(tour("coach", 11, latest: "09:30")), tour("club", 7)])
  expect_plan(day, tables, to_keep: earlier)
}

test "a kept promise counts towards its contract's share" with scenarios {
  contracts: List<Contract> = [
    Contract { name: "Salt Tours", percent: 60 },
    Contract { name: "City Trips", percent: 40 },
  ]
  requests: List<Request> = [
    Request { ..tour("salt late", 12, "10:00"), contract: "Salt Tours" },
    Request { ..tour("city", 12, "10:00"), contract: "City Trips" },
    Request { ..tour("salt early", 15), contract: "Salt Tours" },
  ]
  tables = """
    Hoist plan
    time   way   people  free  below  riders
    09:00  down      16     2     16  salt early: 15 adults, guide Ana
    10:00  down      13     5     29  city: 12 adults, guide Ben
    10:10  up        16     2     13  salt early: 15 adults, guide Ana
    11:10  up        13     5      0  city: 12 adults, guide Ben

    Granted
    party       down   up     back   guides
    salt early  09:00  10:10  10:14  Ana
    city        10:00  11:10  11:14  Ben

    Refused
    party      why
    salt late  not enough seats down at the requested time
               could go down 09:30, up 10:40, back 10:44

    Changes
    party  change  was
    city   added
    """
  earlier = sheet_of(museum_day([tour("salt early", 15)]))
  expect_plan(Day { ..museum_day(requests), contracts }, tables, to_keep: earlier)
}

test "a plan to keep that disagrees with itself exits with 1, and names the party" with scenarios {
  day = museum_day([tour("coach", 15)])
  var earlier = sheet_of(day)
  earlier.granted[0].times.down = [at("09:30")]
  problem = "the trips and grants to keep disagree about the cages of coach"
  expect_mistake(day, problem, to_keep: earlier)
}

test "a plan to keep in another form exits with 1, and one that can't be read with 2"
    with scenarios {
  with_tool(() => {
    problem = "line 2: the name at column 3 isn't allowed here"
    expect run_command("--keep day.json day.json") == CommandResult {
      exit_code: 1,
      stderr: "hoist: the plan to keep isn't as --json prints it: {problem}\n",
    }

    expect run_command("--keep x day.json")
      == CommandResult { exit_code: 2, stderr: "hoist: \"x\": no such file or folder\n" }
  })
}

test "a damaged plan to keep is rejected or kept, and never crashes" (position: u16, digit: u8?) {
  var earlier = json.encode(sheet_of(Day.from_json(morning))).into_bytes()
  index = Int(position) % earlier.size
  if digit is some(value) { earlier[index] = '0' + value % 10 } else { earlier.truncate(index) }
  plan = plan_from(morning, earlier) catch _ { return }
  expect plan.grants.size + plan.refusals.size == 5
  expect report(Sheet.new(plan)).contains("\nChanges")
}

// A trip down on each hour from 09:00 to 14:00, and one up that's back an hour later.
const hourly: Mine = museum(
  "09:00 10:00 11:00 12:00 13:00 14:00",
  "09:56 10:56 11:56 12:56 13:56 14:56",
  visitors_per_guide: 10,
)

fn morning_shift() -> Guide { guide("Ana", "09:00", "12:00") }

fn afternoon_shift() -> Guide { guide("Ana", "13:00", "17:00") }

test "a guide works each of their shifts, in whatever order they're listed" with scenarios {
  requests: List<Request> = [tour("club", 6, "11:00"), tour("choir", 8, "13:00")]
  tables = """
    Hoist plan
    time   way   people  free  below  riders
    11:00  down       7    11      7  club: 6 adults, guide Ana
    11:56  up         7    11      0  club: 6 adults, guide Ana
    13:00  down       9     9      9  choir: 8 adults, guide Ana
    13:56  up         9     9      0  choir: 8 adults, guide Ana

    Granted
    party  down   up     back   guides
    club   11:00  11:56  12:00  Ana
    choir  13:00  13:56  14:00  Ana

    Refused: none
    """
  expect_plan(museum_day(requests, hourly, [afternoon_shift(), morning_shift()]), tables)
}

test "a party that would fall in a break is offered times in either shift" with scenarios {
  day = museum_day([tour("club", 6, "12:00")], hourly, [morning_shift(), afternoon_shift()])
  tables = """
    Hoist plan: none

    Granted: none

    Refused
    party  why
    club   not enough guides are free
           could go down 11:00, up 11:56, back 12:00
           could go down 13:00, up 13:56, back 14:00
           could go down 10:00, up 10:56, back 11:00
    """
  expect_plan(day, tables)
}

test "the shift that ends first is used, however late its guide works" with scenarios {
  day = museum_day(
    [tour("club", 6, "09:00"), tour("choir", 8, "13:00"), tour("band", 5, "13:00")],
    hourly,
    [morning_shift(), guide("Ben", "09:00", "15:00"), afternoon_shift()],
  )
  tables = """
    Hoist plan
    time   way   people  free  below  riders
    09:00  down       7    11      7  club: 6 adults, guide Ana
    09:56  up         7    11      0  club: 6 adults, guide Ana
    13:00  down      15     3     15  choir: 8 adults, guide Ben
                                      band: 5 adults, guide Ana
    13:56  up        15     3      0  choir: 8 adults, guide Ben
                                      band: 5 adults, guide Ana

    Granted
    party  down   up     back   guides
    club   09:00  09:56  10:00  Ana
    choir  13:00  13:56  14:00  Ben
    band   13:00  13:56  14:00  Ana

    Refused: none
    """
  expect_plan(day, tables)
}

test "a visit can't span two shifts, even if they touch" with scenarios {
  shifts: List<Guide> = [guide("Ana", "09:00", "11:00"), guide("Ana", "11:00", "13:00")]
  tables = """
    Hoist plan: none

    Granted: none

    Refused
    party  why
    club   not enough guides are free
           could go down 09:00, up 10:56, back 11:00
           could go down 11:00, up 12:56, back 13:00
    """
  expect_plan(
    museum_day([Request { ..tour("club", 6, "10:00"), stay_minutes: 100 }], hourly, shifts),
    tables,
  )
}

test "a guide's name is printed as it's written in the shift that's used" with scenarios {
  day = museum_day([tour("club", 6, "09:00"), tour("coach", 15, "14:00")], hourly, [
    morning_shift(),
    guide("Ben", "12:00", "17:00"),
    guide("Ana ", "13:00", "17:00"),
  ])
  club = `[{"id":"club","adults":6,"children":0,"guides":["Ana"]}]`
  down = `[{"id":"coach","adults":15,"children":0,"guides":["Ben","Ana "]}]`
  up = `[{"id":"coach","adults":15,"children":0,"guides":["Ana ","Ben"]}]`
  at_nine = `{"down":["09:00"],"up":["09:56"],"back":"10:00"}`
  at_two = `{"down":["14:00"],"up":["14:56"],"back":"15:00"}`
  sheet = """
    \{"trips":[
    \{"at":"09:00","direction":"down","people":7,"free_seats":11,"left_below":7,"parties":{club}},
    \{"at":"09:56","direction":"up","people":7,"free_seats":11,"left_below":0,"parties":{club}},
    \{"at":"14:00","direction":"down","people":17,"free_seats":1,"left_below":17,"parties":{down}},
    \{"at":"14:56","direction":"up","people":17,"free_seats":1,"left_below":0,"parties":{up}}],
    "granted":[\{"id":"club","times":{at_nine},"guides":["Ana"]},
    \{"id":"coach","times":{at_two},"guides":["Ben","Ana "]}],
    "refused":[]}
    """
  expect_json(day, sheet)
}

test "a guide whose shifts overlap isn't given two parties at once" with scenarios {
  day = museum_day([tour("club", 6, "11:00"), tour("choir", 8, "11:00")], hourly, [
    morning_shift(),
    guide("Ana", "11:00", "13:00"),
  ])
  tables = """
    Hoist plan
    time   way   people  free  below  riders
    11:00  down       7    11      7  club: 6 adults, guide Ana
    11:56  up         7    11      0  club: 6 adults, guide Ana

    Granted
    party  down   up     back   guides
    club   11:00  11:56  12:00  Ana

    Refused
    party  why
    choir  not enough guides are free
           could go down 10:00, up 10:56, back 11:00
           could go down 12:00, up 12:56, back 13:00
           could go down 09:00, up 09:56, back 10:00
    """
  expect_plan(day, tables)
}

test "a repeated id is a mistake" with scenarios {
  day = museum_day([tour("club", 6, "09:00"), tour("club", 8, "13:00")], hourly, [
    morning_shift(),
    afternoon_shift(),
  ])
  expect_mistake(day, "two requests have the id club")
}

// The plan from when Ana worked all day, and took every party.
fn before_the_break(requests: List<Request>) -> Sheet {
  sheet_of(museum_day(requests, hourly, [guide("Ana", "09:00", "17:00")]))
}

fn with_the_break(requests: List<Request>) -> Day {
  museum_day(requests, hourly, [morning_shift(), guide("Ben", "09:00", "16:00"), afternoon_shift()])
}

test "a new break changes only the visit that falls in it" with scenarios {
  requests: List<Request> = [
    tour("club", 6, "09:00"),
    tour("choir", 8, "12:00"),
    tour("band", 5, "14:00"),
  ]
  tables = """
    Hoist plan
    time   way   people  free  below  riders
    09:00  down       7    11      7  club: 6 adults, guide Ana
    09:56  up         7    11      0  club: 6 adults, guide Ana
    12:00  down       9     9      9  choir: 8 adults, guide Ben
    12:56  up         9     9      0  choir: 8 adults, guide Ben
    14:00  down       6    12      6  band: 5 adults, guide Ana
    14:56  up         6    12      0  band: 5 adults, guide Ana

    Granted
    party  down   up     back   guides
    club   09:00  09:56  10:00  Ana
    choir  12:00  12:56  13:00  Ben
    band   14:00  14:56  15:00  Ana

    Refused: none

    Changes
    party  change   was
    choir  revised  down 12:00, up 12:56, back 13:00
    """
  expect_plan(with_the_break(requests), tables, to_keep: before_the_break(requests))
}

test "a party that has grown gets its promised guide, in a later shift" with scenarios {
  club = tour("club", 6, "09:00")
  earlier = before_the_break([club, tour("band", 5, "14:00")])
  tables = """
    Hoist plan
    time   way   people  free  below  riders
    09:00  down       7    11      7  club: 6 adults, guide Ana
    09:56  up         7    11      0  club: 6 adults, guide Ana
    14:00  down       8    10      8  band: 7 adults, guide Ana
    14:56  up         8    10      0  band: 7 adults, guide Ana

    Granted
    party  down   up     back   guides
    club   09:00  09:56  10:00  Ana
    band   14:00  14:56  15:00  Ana

    Refused: none

    Changes
    party  change   was
    band   revised  down 14:00, up 14:56, back 15:00
    """
  expect_plan(with_the_break([club, tour("band", 7, "14:00")]), tables, to_keep: earlier)
}

test "a crew with children is a mistake" with scenarios {
  scouts = party("scouts", :crew, 1, 17, "09:00", "09:00", stay: 50)
  expect_mistake(
    museum_day([scouts], guides: []),
    "request scouts is a crew, and can't have children",
  )
}

test "a guide whose name is typed in two cases isn't given two parties at once" with scenarios {
  crew = party("pump crew", :crew, 3, 0, "09:00", "09:00", stay: 50)
  guides: List<Guide> = [guide("Émile", "08:00", "12:00"), guide("émile", "08:30", "17:00")]
  tables = """
    Hoist plan
    time   way   people  free  below  riders
    09:00  down       9     9      9  club: 5 adults, guide Émile
                                      pump crew: 3 adults
    10:10  up         9     9      0  club: 5 adults, guide Émile
                                      pump crew: 3 adults

    Granted
    party      down   up     back   guides
    club       09:00  10:10  10:14  Émile
    pump crew  09:00  10:10  10:14

    Refused
    party  why
    choir  not enough guides are free
           no other time works
    """
  expect_plan(
    museum_day([tour("club", 5), tour("choir", 5), crew], museum("09:00", "10:10"), guides),
    tables,
  )
}

test "two ids that differ only in case are a repeat" with scenarios {
  requests: List<Request> = [tour("club 7", 5), tour("Club 7", 6)]
  expect_mistake(museum_day(requests), `two requests have the id "Club 7"`)
}

test "a party whose id is retyped keeps its promise, and is spelled as the day does"
    with scenarios {
  earlier =
    sheet_of(museum_day([tour("club", 12)], museum("09:00", "10:10"), staff(["Ana", "Ben"])))
  day = museum_day(
    [tour("Club ", 12), urgent(tour("choir", 12))],
    museum("09:00", "10:10"),
    staff(["ana", "Ben"]),
  )
  club = `[{"id":"Club ","adults":12,"children":0,"guides":["ana"]}]`
  at_nine = `{"down":["09:00"],"up":["10:10"],"back":"10:14"}`
  sheet = """
    \{"trips":[
    \{"at":"09:00","direction":"down","people":13,"free_seats":5,"left_below":13,"parties":{club}},
    \{"at":"10:10","direction":"up","people":13,"free_seats":5,"left_below":0,"parties":{club}}],
    "granted":[\{"id":"Club ","times":{at_nine},"guides":["ana"]}],
    "refused":[\{"id":"choir","reason":"no_seats_down","alternatives":[]}],
    "changes":[]}
    """
  expect_json(day, sheet, to_keep: earlier)
}

test "a party that has got smaller keeps its guide, when another party's has gone" with scenarios {
  earlier = sheet_of(
    museum_day([tour("club", 5), tour("choir", 5)], museum("09:00", "10:10"), staff(["Ana", "Ben"]))
  )
  tables = """
    Hoist plan
    time   way   people  free  below  riders
    09:00  down       5    13      5  choir: 4 adults, guide Ben
    10:10  up         5    13      0  choir: 4 adults, guide Ben

    Granted
    party  down   up     back   guides
    choir  09:00  10:10  10:14  Ben

    Refused
    party  why
    club   not enough guides are free
           no other time works

    Changes
    party  change   was
    club   dropped  down 09:00, up 10:10, back 10:14
    choir  revised  down 09:00, up 10:10, back 10:14
    """
  expect_plan(
    museum_day([tour("club", 5), tour("choir", 4)], museum("09:00", "10:10"), staff(["Ben"])),
    tables,
    to_keep: earlier,
  )
}

// The plan from when Ana and Ben were the guides, and the day's first request was booked before the
// others.
fn booked_in_turn(day: Day) -> Sheet {
  staffed = Day { ..day, guides: staff(["Ana", "Ben"]) }
  Sheet.new(replanned(Day { ..staffed, requests: [day.requests[0]] }, staffed))
}

test "new guides alone don't move a party into another's cage" with scenarios {
  club = Request { ..tour("club", 12), back_by: at("10:30") }
  choir = urgent(tour("choir", 12, "09:10"))
  day = museum_day([club, choir], museum("09:00 09:10", "10:10 10:40"), staff(["Cleo", "Dan"]))
  tables = """
    Hoist plan
    time   way   people  free  below  riders
    09:00  down      13     5     13  club: 12 adults, guide Dan
    09:10  down      13     5     26  choir: 12 adults, guide Cleo
    10:10  up        13     5     13  club: 12 adults, guide Dan
    10:40  up        13     5      0  choir: 12 adults, guide Cleo

    Granted
    party  down   up     back   guides
    club   09:00  10:10  10:14  Dan
    choir  09:10  10:40  10:44  Cleo

    Refused: none

    Changes
    party  change   was
    club   revised  down 09:00, up 10:10, back 10:14
    choir  revised  down 09:10, up 10:40, back 10:44
    """
  expect_plan(day, tables, to_keep: booked_in_turn(day))
}

test "a divided party with new guides takes no more of a cage than it was promised" with scenarios {
  club = Request { ..tour("club", 9, "09:10"), back_by: at("10:30") }
  school = urgent(party("Oak School", :school, 4, 18, "09:00", "09:10", stay: 50))
  day = museum_day([club, school], museum("09:00 09:10", "10:10 10:40"), staff(["Cleo", "Dan"]))
  tables = """
    Hoist plan
    time   way   people  free  below  riders
    09:00  down      15     3     15  Oak School: 2 adults, 12 children, guide Cleo
    09:10  down      18     0     33  Oak School: 2 adults, 6 children
                                      club: 9 adults, guide Dan
    10:10  up        18     0     15  Oak School: 2 adults, 6 children
                                      club: 9 adults, guide Dan
    10:40  up        15     3      0  Oak School: 2 adults, 12 children, guide Cleo

    Granted
    party       down         up           back   guides
    Oak School  09:00 09:10  10:10 10:40  10:44  Cleo
    club        09:10        10:10        10:14  Dan

    Refused: none

    Changes
    party       change   was
    club        revised  down 09:10, up 10:10, back 10:14
    Oak School  revised  down 09:00 09:10, up 10:10 10:40, back 10:44
    """
  expect_plan(day, tables, to_keep: booked_in_turn(day))
}

test "a party that has got smaller uses only promised cages, but not all of them" with scenarios {
  mine = museum("09:00 09:10", "10:10 10:40", visitors_per_guide: 20)
  var day = museum_day([tour("coach", 24, latest: "09:10")], mine, staff(["Ana", "Ben"]))
  earlier = sheet_of(day)
  day.requests[0].adults = 15
  day.mine.ascents = [at("10:05"), at("10:10"), at("10:40")]
  tables = """
    Hoist plan
    time   way   people  free  below  riders
    09:10  down      16     2     16  coach: 15 adults, guide Ana
    10:10  up        16     2      0  coach: 15 adults, guide Ana

    Granted
    party  down   up     back   guides
    coach  09:10  10:10  10:14  Ana

    Refused: none

    Changes
    party  change  was
    coach  moved   down 09:00 09:10, up 10:10 10:40, back 10:44
    """
  expect_plan(day, tables, to_keep: earlier)
}
