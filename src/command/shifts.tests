// Guides who have several shifts, and breaks that are added after a plan was given out.
import server/scenarios
import ../day { Day, Guide, Mine, Request }
import /hoist { Sheet }
import ../main { expect_json, expect_plan }
import ../samples { guide, museum, museum_day, sheet_of, tour }

// A trip down on each hour from 09:00 to 14:00, and one up that's back an hour later.
const hourly: Mine = museum(
  "09:00 10:00 11:00 12:00 13:00 14:00",
  "09:56 10:56 11:56 12:56 13:56 14:56",
  visitors_per_guide: 10,
)

fn morning_shift() -> Guide { guide("Ana", "09:00", "12:00") }

fn afternoon_shift() -> Guide { guide("Ana", "13:00", "17:00") }

test "a guide works each of their shifts, in whatever order they're listed" with scenarios {
  requests: List<Request> = [tour("club", 6, "11:00"), tour("choir", 8, "13:00")]
  tables = """
    Hoist plan
    time   way   people  free  below  riders
    11:00  down       7    11      7  club: 6 adults, guide Ana
    11:56  up         7    11      0  club: 6 adults, guide Ana
    13:00  down       9     9      9  choir: 8 adults, guide Ana
    13:56  up         9     9      0  choir: 8 adults, guide Ana

    Granted
    party  down   up     back   guides
    club   11:00  11:56  12:00  Ana
    choir  13:00  13:56  14:00  Ana

    Refused: none
    """
  expect_plan(museum_day(requests, hourly, [afternoon_shift(), morning_shift()]), tables)
}

test "a party that would fall in a break is offered times in either shift" with scenarios {
  day = museum_day([tour("club", 6, "12:00")], hourly, [morning_shift(), afternoon_shift()])
  tables = """
    Hoist plan: none

    Granted: none

    Refused
    party  why
    club   not enough guides are free
           could go down 11:00, up 11:56, back 12:00
           could go down 13:00, up 13:56, back 14:00
           could go down 10:00, up 10:56, back 11:00
    """
  expect_plan(day, tables)
}

test "the shift that ends first is used, however late its guide works" with scenarios {
  day = museum_day(
    [tour("club", 6, "09:00"), tour("choir", 8, "13:00"), tour("band", 5, "13:00")],
    hourly,
    [morning_shift(), guide("Ben", "09:00", "15:00"), afternoon_shift()],
  )
  tables = """
    Hoist plan
    time   way   people  free  below  riders
    09:00  down       7    11      7  club: 6 adults, guide Ana
    09:56  up         7    11      0  club: 6 adults, guide Ana
    13:00  down      15     3     15  choir: 8 adults, guide Ben
                                      band: 5 adults, guide Ana
    13:56  up        15     3      0  choir: 8 adults, guide Ben
                                      band: 5 adults, guide Ana

    Granted
    party  down   up     back   guides
    club   09:00  09:56  10:00  Ana
    choir  13:00  13:56  14:00  Ben
    band   13:00  13:56  14:00  Ana

    Refused: none
    """
  expect_plan(day, tables)
}

test "a visit can't span two shifts, even if they touch" with scenarios {
  shifts: List<Guide> = [guide("Ana", "09:00", "11:00"), guide("Ana", "11:00", "13:00")]
  tables = """
    Hoist plan: none

    Granted: none

    Refused
    party  why
    club   not enough guides are free
           could go down 09:00, up 10:56, back 11:00
           could go down 11:00, up 12:56, back 13:00
    """
  day = museum_day([Request { ..tour("club", 6, "10:00"), stay_minutes: 100 }], hourly, shifts)
  expect_plan(day, tables)
}

test "a guide's name is printed as it's written in the shift that's used" with scenarios {
  guides: List<Guide> = [
    morning_shift(),
    guide("Ben", "12:00", "17:00"),
    guide("Ana ", "13:00", "17:00"),
  ]
  day = museum_day([tour("club", 6, "09:00"), tour("coach", 15, "14:00")], hourly, guides)
  club = `[{"id":"club","adults":6,"children":0,"guides":["Ana"]}]`
  down = `[{"id":"coach","adults":15,"children":0,"guides":["Ben","Ana "]}]`
  up = `[{"id":"coach","adults":15,"children":0,"guides":["Ana ","Ben"]}]`
  at_nine = `{"down":["09:00"],"up":["09:56"],"back":"10:00"}`
  at_two = `{"down":["14:00"],"up":["14:56"],"back":"15:00"}`
  sheet = """
    \{"trips":[
    \{"at":"09:00","direction":"down","people":7,"free_seats":11,"left_below":7,"parties":{club}},
    \{"at":"09:56","direction":"up","people":7,"free_seats":11,"left_below":0,"parties":{club}},
    \{"at":"14:00","direction":"down","people":17,"free_seats":1,"left_below":17,"parties":{down}},
    \{"at":"14:56","direction":"up","people":17,"free_seats":1,"left_below":0,"parties":{up}}],
    "granted":[\{"id":"club","times":{at_nine},"guides":["Ana"]},
    \{"id":"coach","times":{at_two},"guides":["Ben","Ana "]}],
    "refused":[]}
    """
  expect_json(day, sheet)
}

test "a guide whose shifts overlap isn't given two parties at once" with scenarios {
  guides: List<Guide> = [morning_shift(), guide("Ana", "11:00", "13:00")]
  day = museum_day([tour("club", 6, "11:00"), tour("choir", 8, "11:00")], hourly, guides)
  tables = """
    Hoist plan
    time   way   people  free  below  riders
    11:00  down       7    11      7  club: 6 adults, guide Ana
    11:56  up         7    11      0  club: 6 adults, guide Ana

    Granted
    party  down   up     back   guides
    club   11:00  11:56  12:00  Ana

    Refused
    party  why
    choir  not enough guides are free
           could go down 10:00, up 10:56, back 11:00
           could go down 12:00, up 12:56, back 13:00
           could go down 09:00, up 09:56, back 10:00
    """
  expect_plan(day, tables)
}

// The plan from when Ana worked all day, and took every party.
fn before_the_break(requests: List<Request>) -> Sheet {
  sheet_of(museum_day(requests, hourly, [guide("Ana", "09:00", "17:00")]))
}

fn with_the_break(requests: List<Request>) -> Day {
  museum_day(requests, hourly, [morning_shift(), guide("Ben", "09:00", "16:00"), afternoon_shift()])
}

test "a new break changes only the visit that falls in it" with scenarios {
  requests: List<Request> = [
    tour("club", 6, "09:00"),
    tour("choir", 8, "12:00"),
    tour("band", 5, "14:00"),
  ]
  tables = """
    Hoist plan
    time   way   people  free  below  riders
    09:00  down       7    11      7  club: 6 adults, guide Ana
    09:56  up         7    11      0  club: 6 adults, guide Ana
    12:00  down       9     9      9  choir: 8 adults, guide Ben
    12:56  up         9     9      0  choir: 8 adults, guide Ben
    14:00  down       6    12      6  band: 5 adults, guide Ana
    14:56  up         6    12      0  band: 5 adults, guide Ana

    Granted
    party  down   up     back   guides
    club   09:00  09:56  10:00  Ana
    choir  12:00  12:56  13:00  Ben
    band   14:00  14:56  15:00  Ana

    Refused: none

    Changes
    party  change   was
    choir  revised  down 12:00, up 12:56, back 13:00
    """
  expect_plan(with_the_break(requests), tables, to_keep: before_the_break(requests))
}

test "a party that has grown gets its promised guide, in a later shift" with scenarios {
  club = tour("club", 6, "09:00")
  earlier = before_the_break([club, tour("band", 5, "14:00")])
  tables = """
    Hoist plan
    time   way   people  free  below  riders
    09:00  down       7    11      7  club: 6 adults, guide Ana
    09:56  up         7    11      0  club: 6 adults, guide Ana
    14:00  down       8    10      8  band: 7 adults, guide Ana
    14:56  up         8    10      0  band: 7 adults, guide Ana

    Granted
    party  down   up     back   guides
    club   09:00  09:56  10:00  Ana
    band   14:00  14:56  15:00  Ana

    Refused: none

    Changes
    party  change   was
    band   revised  down 14:00, up 14:56, back 15:00
    """
  expect_plan(with_the_break([club, tour("band", 7, "14:00")]), tables, to_keep: earlier)
}
