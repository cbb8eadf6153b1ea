// How names are printed, and which spellings are the same name.
import json
import server/scenarios { run_command }
import ../day { Contract, Guide, Request }
import /hoist { Sheet }
import ../main { expect_json, expect_mistake, expect_plan, morning, morning_plan, with_tool }
import ../samples { guide, museum, museum_day, party, sheet_of, staff, tour, urgent }

test "a name can't send control codes to the terminal" with scenarios {
  with_tool(() => {
    result = run_command("", input: morning.replace("concert", `\u001b[2J\n`))
    expect result.stdout.lines().size == morning_plan.lines().size
    expect not result.stdout.has(27)
  })
}

test "a guide's name with a comma is printed in quotes, and is unchanged in JSON" with scenarios {
  mine = museum("09:00", "10:30", visitors_per_guide: 10)
  day = museum_day([tour("coach", 15)], mine, staff(["Smith, Ben", "Jones, Ana"]))
  tables = """
    Hoist plan
    time   way   people  free  below  riders
    09:00  down      17     1     17  coach: 15 adults, guide "Smith, Ben", guide "Jones, Ana"
    10:30  up        17     1      0  coach: 15 adults, guide "Jones, Ana", guide "Smith, Ben"

    Granted
    party  down   up     back   guides
    coach  09:00  10:30  10:34  "Smith, Ben", "Jones, Ana"

    Refused: none
    """
  expect_plan(day, tables)
  with_tool(() => {
    sheet = json.decode<Sheet>(run_command("--json", input: json.encode(day)).stdout)
    expect sheet.granted[0].guides == ["Smith, Ben", "Jones, Ana"]
    expect sheet.trips[0].parties[0].guides == ["Smith, Ben", "Jones, Ana"]
  })
}

test "quotes in a guide's name are doubled only if the name is put in quotes" with scenarios {
  mine = museum("09:00", "10:30", visitors_per_guide: 5)
  guides = staff([`Ana "Pip" Lee`, `Roe, "Doc" Jo`, `"Red" Kim`])
  day = museum_day([tour("coach", 15)], mine, guides)
  (ana, roe, kim) = (`Ana "Pip" Lee`, `"Roe, ""Doc"" Jo"`, `"""Red"" Kim"`)
  tables = """
    Hoist plan
    time   way   people  free  below  riders
    09:00  down      18     0     18  coach: 15 adults, guide {ana}, guide {roe}, guide {kim}
    10:30  up        18     0      0  coach: 15 adults, guide {kim}, guide {roe}, guide {ana}

    Granted
    party  down   up     back   guides
    coach  09:00  10:30  10:34  {ana}, {roe}, {kim}

    Refused: none
    """
  expect_plan(day, tables)
}

test "a guide whose name is typed in two cases isn't given two parties at once" with scenarios {
  crew = party("pump crew", :crew, 3, 0, "09:00", "09:00", stay: 50)
  guides: List<Guide> = [guide("Émile", "08:00", "12:00"), guide("émile", "08:30", "17:00")]
  tables = """
    Hoist plan
    time   way   people  free  below  riders
    09:00  down       9     9      9  club: 5 adults, guide Émile
                                      pump crew: 3 adults
    10:10  up         9     9      0  club: 5 adults, guide Émile
                                      pump crew: 3 adults

    Granted
    party      down   up     back   guides
    club       09:00  10:10  10:14  Émile
    pump crew  09:00  10:10  10:14

    Refused
    party  why
    choir  not enough guides are free
           no other time works
    """
  day = museum_day([tour("club", 5), tour("choir", 5), crew], museum("09:00", "10:10"), guides)
  expect_plan(day, tables)
}

test "I, ı and i are one letter in a name, but ß isn't ss" with scenarios {
  requests: List<Request> = [tour("a", 2), tour("b", 2), tour("c", 2), tour("d", 2)]
  guides = staff(["Sıla", "SILA", "Sila", "Strauß", "STRAUSS"])
  tables = """
    Hoist plan
    time   way   people  free  below  riders
    09:00  down       9     9      9  a: 2 adults, guide Sıla
                                      b: 2 adults, guide Strauß
                                      c: 2 adults, guide STRAUSS
    10:10  up         9     9      0  a: 2 adults, guide Sıla
                                      b: 2 adults, guide Strauß
                                      c: 2 adults, guide STRAUSS

    Granted
    party  down   up     back   guides
    a      09:00  10:10  10:14  Sıla
    b      09:00  10:10  10:14  Strauß
    c      09:00  10:10  10:14  STRAUSS

    Refused
    party  why
    d      not enough guides are free
           no other time works
    """
  expect_plan(museum_day(requests, museum("09:00", "10:10"), guides), tables)
}

test "a request has to spell its contract's name exactly" with scenarios {
  var day = museum_day([Request { ..tour("coach", 5), contract: "salt" }])
  day.contracts = [Contract { name: "Salt", percent: 60 }]
  expect_mistake(day, "request coach names an unknown contract, salt")
}

test "a repeated id is a mistake" with scenarios {
  shifts: List<Guide> = [guide("Ana", "09:00", "12:00"), guide("Ana", "13:00", "17:00")]
  day = museum_day([tour("club", 6, "09:00"), tour("club", 8, "13:00")], guides: shifts)
  expect_mistake(day, "two requests have the id club")
}

test "two ids that differ only in case are a repeat" with scenarios {
  requests: List<Request> = [tour("club 7", 5), tour("Club 7", 6)]
  expect_mistake(museum_day(requests), `two requests have the id "Club 7"`)
}

test "a party whose id is retyped keeps its promise, and is spelled as the day does"
    with scenarios {
  mine = museum("09:00", "10:10")
  earlier = sheet_of(museum_day([tour("club", 12)], mine, staff(["Ana", "Ben"])))
  day = museum_day([tour("Club ", 12), urgent(tour("choir", 12))], mine, staff(["ana", "Ben"]))
  club = `[{"id":"Club ","adults":12,"children":0,"guides":["ana"]}]`
  at_nine = `{"down":["09:00"],"up":["10:10"],"back":"10:14"}`
  sheet = """
    \{"trips":[
    \{"at":"09:00","direction":"down","people":13,"free_seats":5,"left_below":13,"parties":{club}},
    \{"at":"10:10","direction":"up","people":13,"free_seats":5,"left_below":0,"parties":{club}}],
    "granted":[\{"id":"Club ","times":{at_nine},"guides":["ana"]}],
    "refused":[\{"id":"choir","reason":"no_seats_down","alternatives":[]}],
    "changes":[]}
    """
  expect_json(day, sheet, to_keep: earlier)
}
