// Planning again when some promises no longer stand, so that the later rounds settle them.
import server/scenarios
import ../day { Day, LowerLimit, Request }
import /hoist { Sheet }
import ../main { expect_plan }
import ../samples { at, museum, museum_day, party, replanned, sheet_of, staff, tour, urgent }

test "a divided party keeps its cages, and one whose guide has gone gets another" with scenarios {
  school = party("Oak School", :school, 4, 20, "09:00", "09:30", stay: 50)
  family = Request { ..tour("family", 2, "10:00"), children: 2 }
  crew = urgent(party("pump crew", :crew, 6, 0, "09:30", "09:30", stay: 50))
  tables = """
    Hoist plan
    time   way   people  free  below  riders
    09:00  down      13     5     13  Oak School: 2 adults, 10 children, guide Ana
    09:30  down      12     6     25  Oak School: 2 adults, 10 children
    10:00  down       5    13     30  family: 2 adults, 2 children, guide Cleo
    10:40  up        12     6     18  Oak School: 2 adults, 10 children
    11:10  up        18     0      0  Oak School: 2 adults, 10 children, guide Ana
                                      family: 2 adults, 2 children, guide Cleo

    Granted
    party       down         up           back   guides
    Oak School  09:00 09:30  10:40 11:10  11:14  Ana
    family      10:00        11:10        11:14  Cleo

    Refused: none

    Changes
    party      change     was
    family     revised    down 10:00, up 11:10, back 11:14
    pump crew  cancelled  down 09:30, up 10:40, back 10:44
    """
  earlier = sheet_of(museum_day([crew, school, family]))
  day = museum_day([school, family], guides: staff(["Cleo", "Ana"]))
  expect_plan(day, tables, to_keep: earlier)
}

test "a party that has got smaller keeps its guide, when another party's has gone" with scenarios {
  mine = museum("09:00", "10:10")
  earlier = sheet_of(museum_day([tour("club", 5), tour("choir", 5)], mine, staff(["Ana", "Ben"])))
  tables = """
    Hoist plan
    time   way   people  free  below  riders
    09:00  down       5    13      5  choir: 4 adults, guide Ben
    10:10  up         5    13      0  choir: 4 adults, guide Ben

    Granted
    party  down   up     back   guides
    choir  09:00  10:10  10:14  Ben

    Refused
    party  why
    club   not enough guides are free
           no other time works

    Changes
    party  change   was
    club   dropped  down 09:00, up 10:10, back 10:14
    choir  revised  down 09:00, up 10:10, back 10:14
    """
  day = museum_day([tour("club", 5), tour("choir", 4)], mine, staff(["Ben"]))
  expect_plan(day, tables, to_keep: earlier)
}

test "a party that has got smaller uses only promised cages, but not all of them" with scenarios {
  mine = museum("09:00 09:10", "10:10 10:40", visitors_per_guide: 20)
  var day = museum_day([tour("coach", 24, latest: "09:10")], mine, staff(["Ana", "Ben"]))
  earlier = sheet_of(day)
  day.requests[0].adults = 15
  day.mine.ascents = [at("10:05"), at("10:10"), at("10:40")]
  tables = """
    Hoist plan
    time   way   people  free  below  riders
    09:10  down      16     2     16  coach: 15 adults, guide Ana
    10:10  up        16     2      0  coach: 15 adults, guide Ana

    Granted
    party  down   up     back   guides
    coach  09:10  10:10  10:14  Ana

    Refused: none

    Changes
    party  change  was
    coach  moved   down 09:00 09:10, up 10:10 10:40, back 10:44
    """
  expect_plan(day, tables, to_keep: earlier)
}

// The plan from when Ana and Ben were the guides, and the day's first request was booked before the
// others.
fn booked_in_turn(day: Day) -> Sheet {
  staffed = Day { ..day, guides: staff(["Ana", "Ben"]) }
  Sheet.new(replanned(Day { ..staffed, requests: [day.requests[0]] }, staffed))
}

test "new guides alone don't move a party into another's cage" with scenarios {
  club = Request { ..tour("club", 12), back_by: at("10:30") }
  choir = urgent(tour("choir", 12, "09:10"))
  day = museum_day([club, choir], museum("09:00 09:10", "10:10 10:40"), staff(["Cleo", "Dan"]))
  tables = """
    Hoist plan
    time   way   people  free  below  riders
    09:00  down      13     5     13  club: 12 adults, guide Dan
    09:10  down      13     5     26  choir: 12 adults, guide Cleo
    10:10  up        13     5     13  club: 12 adults, guide Dan
    10:40  up        13     5      0  choir: 12 adults, guide Cleo

    Granted
    party  down   up     back   guides
    club   09:00  10:10  10:14  Dan
    choir  09:10  10:40  10:44  Cleo

    Refused: none

    Changes
    party  change   was
    club   revised  down 09:00, up 10:10, back 10:14
    choir  revised  down 09:10, up 10:40, back 10:44
    """
  expect_plan(day, tables, to_keep: booked_in_turn(day))
}

test "a divided party with new guides takes no more of a cage than it was promised" with scenarios {
  club = Request { ..tour("club", 9, "09:10"), back_by: at("10:30") }
  school = urgent(party("Oak School", :school, 4, 18, "09:00", "09:10", stay: 50))
  day = museum_day([club, school], museum("09:00 09:10", "10:10 10:40"), staff(["Cleo", "Dan"]))
  tables = """
    Hoist plan
    time   way   people  free  below  riders
    09:00  down      15     3     15  Oak School: 2 adults, 12 children, guide Cleo
    09:10  down      18     0     33  Oak School: 2 adults, 6 children
                                      club: 9 adults, guide Dan
    10:10  up        18     0     15  Oak School: 2 adults, 6 children
                                      club: 9 adults, guide Dan
    10:40  up        15     3      0  Oak School: 2 adults, 12 children, guide Cleo

    Granted
    party       down         up           back   guides
    Oak School  09:00 09:10  10:10 10:40  10:44  Cleo
    club        09:10        10:10        10:14  Dan

    Refused: none

    Changes
    party       change   was
    club        revised  down 09:10, up 10:10, back 10:14
    Oak School  revised  down 09:00 09:10, up 10:10 10:40, back 10:44
    """
  expect_plan(day, tables, to_keep: booked_in_turn(day))
}

test "a party that has grown makes way for one that hasn't" with scenarios {
  tables = """
    Hoist plan
    time   way   people  free  below  riders
    09:00  down       8    10      8  club: 7 adults, guide Ben
    09:30  down      12     6     20  coach: 11 adults, guide Ana
    10:10  up         8    10     12  club: 7 adults, guide Ben
    10:40  up        12     6      0  coach: 11 adults, guide Ana

    Granted
    party  down   up     back   guides
    club   09:00  10:10  10:14  Ben
    coach  09:30  10:40  10:44  Ana

    Refused: none

    Changes
    party  change   was
    coach  moved    down 09:00, up 10:10, back 10:14
    club   revised  down 09:00, up 10:10, back 10:14
    """
  earlier = sheet_of(museum_day([tour("coach", 8), tour("club", 8)]))
  day = museum_day([urgent(tour("coach", 11, latest: "09:30")), tour("club", 7)])
  expect_plan(day, tables, to_keep: earlier)
}

test "under a new limit, promises are kept by priority, and the rest move or are dropped"
    with scenarios {
  var day =
    museum_day([tour("club", 7, latest: "10:00"), tour("choir", 4), urgent(tour("scouts", 4))])
  earlier = sheet_of(day)
  day.mine.lower_limits = [LowerLimit { from: at("09:00"), until: at("09:30"), limit: 9 }]
  tables = """
    Hoist plan
    time   way   people  free  below  riders
    09:00  down       5    13      5  scouts: 4 adults, guide Ana
    09:30  down       8    10     13  club: 7 adults, guide Ben
    10:10  up         5    13      8  scouts: 4 adults, guide Ana
    10:40  up         8    10      0  club: 7 adults, guide Ben

    Granted
    party   down   up     back   guides
    scouts  09:00  10:10  10:14  Ana
    club    09:30  10:40  10:44  Ben

    Refused
    party  why
    choir  too many people would be underground
           could go down 09:30, up 10:40, back 10:44
           could go down 10:00, up 11:10, back 11:14

    Changes
    party  change   was
    club   moved    down 09:00, up 10:10, back 10:14
    choir  dropped  down 09:00, up 10:10, back 10:14
    """
  expect_plan(day, tables, to_keep: earlier)
}

test "a new trip between a party's cages moves it, and a slower ride only moves the time back"
    with scenarios {
  school = party("Oak School", :school, 4, 20, latest: "09:20", stay: 50)
  mine = museum("09:00 09:20 09:40", "10:20 10:30 10:40")
  var day = museum_day([school, tour("club", 5, "09:40")], mine)
  earlier = sheet_of(day)
  day.mine.descents = [at("09:00"), at("09:10"), at("09:20"), at("09:40")]
  day.mine.ride_minutes = 5
  tables = """
    Hoist plan
    time   way   people  free  below  riders
    09:10  down       7    11      7  Oak School: 1 adult, 5 children, guide Ana
    09:20  down      18     0     25  Oak School: 3 adults, 15 children
    09:40  down       6    12     31  club: 5 adults, guide Ben
    10:20  up        18     0     13  Oak School: 3 adults, 15 children
    10:30  up         7    11      6  Oak School: 1 adult, 5 children, guide Ana
    10:40  up         6    12      0  club: 5 adults, guide Ben

    Granted
    party       down         up           back   guides
    Oak School  09:10 09:20  10:20 10:30  10:35  Ana
    club        09:40        10:40        10:45  Ben

    Refused: none

    Changes
    party       change  was
    Oak School  moved   down 09:00 09:20, up 10:20 10:30, back 10:34
    club        moved   down 09:40, up 10:40, back 10:44
    """
  expect_plan(day, tables, to_keep: earlier)
}
