// Planning again after parties book or cancel, which moves nobody else.
import server/scenarios
import ../day { Contract, Day, Request }
import /hoist { Sheet }
import ../main { expect_json, expect_plan }
import ../samples { museum_day, party, replanned, sheet_of, tour, urgent }

fn coach_and_school(time: Str) -> Day {
  museum_day([tour("coach", 15), urgent(party("Oak School", :school, 2, 14, time, time, stay: 50))])
}

test "a late booking of a higher priority doesn't take a promised place" with scenarios {
  tables = """
    Hoist plan
    time   way   people  free  below  riders
    09:00  down      16     2     16  coach: 15 adults, guide Ana
    10:10  up        16     2      0  coach: 15 adults, guide Ana

    Granted
    party  down   up     back   guides
    coach  09:00  10:10  10:14  Ana

    Refused
    party       why
    Oak School  not enough seats down at the requested time
                could go down 09:30, up 10:40, back 10:44
                could go down 10:00, up 11:10, back 11:14

    Changes: none
    """
  expect_plan(coach_and_school("09:00"), tables, to_keep: sheet_of(museum_day([tour("coach", 15)])))
}

test "an alternative is taken up, keeping a plan that was itself kept" with scenarios {
  earlier = replanned(museum_day([tour("coach", 15)]), coach_and_school("09:00"))
  tables = """
    Hoist plan
    time   way   people  free  below  riders
    09:00  down      16     2     16  coach: 15 adults, guide Ana
    09:30  down      17     1     33  Oak School: 2 adults, 14 children, guide Ben
    10:10  up        16     2     17  coach: 15 adults, guide Ana
    10:40  up        17     1      0  Oak School: 2 adults, 14 children, guide Ben

    Granted
    party       down   up     back   guides
    coach       09:00  10:10  10:14  Ana
    Oak School  09:30  10:40  10:44  Ben

    Refused: none

    Changes
    party       change  was
    Oak School  added
    """
  expect_plan(coach_and_school("09:30"), tables, to_keep: Sheet.new(earlier))
}

test "a cancellation frees its seats and guide, and moves nobody" with scenarios {
  others: List<Request> = [tour("club", 12, latest: "09:30"), tour("choir", 14)]
  earlier = sheet_of(museum_day([tour("coach", 15)] + others))
  choir = `[{"id":"choir","adults":14,"children":0,"guides":["Ana"]}]`
  club = `[{"id":"club","adults":12,"children":0,"guides":["Ben"]}]`
  at_nine = `{"down":["09:00"],"up":["10:10"],"back":"10:14"}`
  sheet = """
    \{"trips":[
    \{"at":"09:00","direction":"down","people":15,"free_seats":3,"left_below":15,"parties":{choir}},
    \{"at":"09:30","direction":"down","people":13,"free_seats":5,"left_below":28,"parties":{club}},
    \{"at":"10:10","direction":"up","people":15,"free_seats":3,"left_below":13,"parties":{choir}},
    \{"at":"10:40","direction":"up","people":13,"free_seats":5,"left_below":0,"parties":{club}}],
    "granted":[\{"id":"choir","times":{at_nine},"guides":["Ana"]},
    \{"id":"club","times":\{"down":["09:30"],"up":["10:40"],"back":"10:44"},"guides":["Ben"]}],
    "refused":[],
    "changes":[\{"id":"choir","change":"added","was":null},
    \{"id":"coach","change":"cancelled","was":{at_nine}}]}
    """
  expect_json(museum_day(others), sheet, to_keep: earlier)
}

test "a kept promise counts towards its contract's share" with scenarios {
  contracts: List<Contract> = [
    Contract { name: "Salt Tours", percent: 60 },
    Contract { name: "City Trips", percent: 40 },
  ]
  requests: List<Request> = [
    Request { ..tour("salt late", 12, "10:00"), contract: "Salt Tours" },
    Request { ..tour("city", 12, "10:00"), contract: "City Trips" },
    Request { ..tour("salt early", 15), contract: "Salt Tours" },
  ]
  tables = """
    Hoist plan
    time   way   people  free  below  riders
    09:00  down      16     2     16  salt early: 15 adults, guide Ana
    10:00  down      13     5     29  city: 12 adults, guide Ben
    10:10  up        16     2     13  salt early: 15 adults, guide Ana
    11:10  up        13     5      0  city: 12 adults, guide Ben

    Granted
    party       down   up     back   guides
    salt early  09:00  10:10  10:14  Ana
    city        10:00  11:10  11:14  Ben

    Refused
    party      why
    salt late  not enough seats down at the requested time
               could go down 09:30, up 10:40, back 10:44

    Changes
    party  change  was
    city   added
    """
  earlier = sheet_of(museum_day([tour("salt early", 15)]))
  expect_plan(Day { ..museum_day(requests), contracts }, tables, to_keep: earlier)
}
