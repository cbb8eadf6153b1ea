// Which parties are granted, in which cages, and what the others are told.
import server/scenarios
import ../day { Contract, Day, EmergencyHold, Mine, Request }
import ../main { expect_json, expect_plan }
import ../samples { at, museum, museum_day, party, staff, tour, urgent }

test "contracts take turns at one cage by their shares, whoever asked first" with scenarios {
  contracts: List<Contract> = [
    Contract { name: "Salt", percent: 60 },
    Contract { name: "City", percent: 25 },
  ]
  requests: List<Request> = [
    tour("walk-in", 4),
    Request { ..tour("city 1", 4), contract: "City" },
    Request { ..tour("city 2", 4), contract: "City" },
    Request { ..tour("salt 1", 5), contract: "Salt" },
    Request { ..tour("salt 2", 5), contract: "Salt" },
  ]
  day = museum_day(requests, museum("09:00", "10:10"), staff(["Ana", "Ben", "Cleo", "Dan"]))
  tables = """
    Hoist plan
    time   way   people  free  below  riders
    09:00  down      17     1     17  salt 1: 5 adults, guide Ana
                                      city 1: 4 adults, guide Ben
                                      salt 2: 5 adults, guide Cleo
    10:10  up        17     1      0  salt 1: 5 adults, guide Ana
                                      city 1: 4 adults, guide Ben
                                      salt 2: 5 adults, guide Cleo

    Granted
    party   down   up     back   guides
    salt 1  09:00  10:10  10:14  Ana
    city 1  09:00  10:10  10:14  Ben
    salt 2  09:00  10:10  10:14  Cleo

    Refused
    party    why
    city 2   not enough seats down at the requested time
             no other time works
    walk-in  not enough seats down at the requested time
             no other time works
    """
  expect_plan(Day { ..day, contracts }, tables)
}

test "a hold takes seats from each ride that overlaps it, and from no other" with scenarios {
  var mine = museum("09:00 09:10 09:20 09:30", "10:10 10:30 10:50")
  mine.emergency_holds = [
    EmergencyHold { from: at("09:03"), until: at("09:10"), seats: 8 },
    EmergencyHold { from: at("09:20"), until: at("09:21"), seats: 20 },
  ]
  crew = party("pump crew", :crew, 10, latest: "09:20", stay: 50)
  day = museum_day([tour("coach", 15), crew, tour("choir", 17, "09:10", latest: "09:30")], mine)
  tables = """
    Hoist plan
    time   way   people  free  below  riders
    09:10  down      10     8     10  pump crew: 10 adults
    09:30  down      18     0     28  choir: 17 adults, guide Ana
    10:10  up        10     8     18  pump crew: 10 adults
    10:30  up        18     0      0  choir: 17 adults, guide Ana

    Granted
    party      down   up     back   guides
    pump crew  09:10  10:10  10:14
    choir      09:30  10:30  10:34  Ana

    Refused
    party  why
    coach  not enough seats down at the requested time
           could go down 09:00 09:10, up 10:50, back 10:54
    """
  expect_plan(day, tables)
}

test "a party isn't divided between cages that are further apart than the longest wait"
    with scenarios {
  mine = Mine { ..museum("09:00 10:00 10:10", "11:10 11:20"), max_wait_minutes: 20 }
  elm = party("Elm School", :school, 5, 20, latest: "10:00", stay: 50)
  oak = party("Oak School", :school, 5, 20, latest: "10:10", stay: 50)
  tables = """
    Hoist plan
    time   way   people  free  below  riders
    10:00  down       8    10      8  Oak School: 2 adults, 5 children, guide Ana
    10:10  down      18     0     26  Oak School: 3 adults, 15 children
    11:10  up        18     0      8  Oak School: 3 adults, 15 children
    11:20  up         8    10      0  Oak School: 2 adults, 5 children, guide Ana

    Granted
    party       down         up           back   guides
    Oak School  10:00 10:10  11:10 11:20  11:24  Ana

    Refused
    party       why
    Elm School  not enough seats down at the requested time
                no other time works
    """
  expect_plan(museum_day([elm, oak], mine), tables)
}

test "a small party joins a cage that's already going, and not an earlier one" with scenarios {
  survey = urgent(party("survey", :crew, 12, 0, "09:30", "09:30", stay: 50))
  family = Request { ..tour("family", 2, latest: "10:00"), children: 2 }
  tables = """
    Hoist plan
    time   way   people  free  below  riders
    09:30  down      17     1     17  survey: 12 adults
                                      family: 2 adults, 2 children, guide Ana
    10:30  up        17     1      0  survey: 12 adults
                                      family: 2 adults, 2 children, guide Ana

    Granted
    party   down   up     back   guides
    survey  09:30  10:30  10:34
    family  09:30  10:30  10:34  Ana

    Refused: none
    """
  expect_plan(museum_day([survey, family], museum(ascents: "10:00 10:30 11:00")), tables)
}

test "the JSON gives each refusal's reason and alternatives" with scenarios {
  requests: List<Request> = [
    tour("early", 4, "08:00"),
    party("Elm School", :school, 1, 20, latest: "09:30", stay: 50),
    Request { ..tour("hurried", 4, "09:30"), back_by: at("10:20") },
  ]
  at_nine = `{"down":["09:00"],"up":["10:10"],"back":"10:14"}`
  at_half_past = `{"down":["09:30"],"up":["10:40"],"back":"10:44"}`
  sheet = """
    \{"trips":[],"granted":[],"refused":[
    \{"id":"early","reason":"no_descent","alternatives":[{at_nine},{at_half_past}]},
    \{"id":"Elm School","reason":"too_few_adults","alternatives":[]},
    \{"id":"hurried","reason":"no_ride_up","alternatives":[{at_nine},{at_half_past}]}]}
    """
  expect_json(museum_day(requests, museum("09:00 09:30", "10:10 10:40")), sheet)
}
