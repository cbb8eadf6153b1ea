import ./day { EmergencyHold, LowerLimit }
import ./samples { at, guide, party, small_day, small_mine }

// Six adults and a guide, who go down at 09:00 and leave the bottom at 09:30.
fn morning_tour(shift: Size) -> Grant {
  down = Part { at: at("09:00"), adults: 6, children: 0, guides: 1 }
  visit = Visit {
    down: Leg { first_trip: 0, parts: [down] },
    up: Leg { first_trip: 1, parts: [Part { ..down, at: at("09:30") }] },
    guides: [shift],
    guides_up: [shift],
  }

  Grant { request: party("tour", :tour, 6), visit }
}

test "a hold applies to each ride that overlaps it, and the largest one counts" {
  emergency_holds: List<EmergencyHold> = [
    EmergencyHold { from: at("09:24"), until: at("10:00"), seats: 5 },
    EmergencyHold { from: at("09:35"), until: at("09:41"), seats: 12 },
    EmergencyHold { from: at("10:25"), until: at("10:30"), seats: 12 },
    EmergencyHold { from: at("10:40"), until: at("11:30"), seats: 1 },
  ]
  ledger = Ledger.new(small_day(mine: Mine { ..small_mine(), emergency_holds }))
  expect ledger.descents.map(cage => Int(cage.free)) == [10, 7, 0, 10, 10, 10, 10]
}

test "a grant takes seats both ways, and room until its ride up has ended" {
  var ledger = Ledger.new(small_day())
  ledger.book(morning_tour(0))
  expect ledger.descents[0].free == 3 and ledger.ascents[1].free == 3
  expect ledger.room[at(each("09:00", "09:34")).minute] == 93
  expect ledger.room[at(each("08:59", "09:35")).minute] == 100
}

test "a lower limit between two trips counts" {
  tour = morning_tour(0)
  limit = each(6, 7)
  lower = LowerLimit { from: at("09:12"), until: at("09:13"), limit }
  ledger = Ledger.new(small_day(mine: Mine { ..small_mine(), lower_limits: [lower] }))
  expect ledger.has_room_for(tour.request, tour.visit) == (limit == 7)
}

test "a guide is free when on duty and back at the surface" {
  var ledger =
    Ledger.new(Day { ..small_day(), guides: [guide("Ana"), guide("Ben", until: "10:00")] })
  ledger.book(morning_tour(0))
  expect ledger.free_shifts(at("09:34").minute, at("10:00").minute) == [1]
  expect ledger.free_shifts(at("09:35").minute, at("10:00").minute) == [0, 1]
  expect ledger.free_shifts(at("09:35").minute, at("10:01").minute) == [0]
}

test "a guide who has a party is busy in all of their shifts, however those spell the name" {
  guides = [guide("Ana", until: "10:00"), guide("Ben"), guide("Ana ")]
  var ledger = Ledger.new(Day { ..small_day(), guides })
  ledger.book(morning_tour(each(0, 2)))
  expect ledger.free_shifts(at("09:34").minute, at("10:00").minute) == [1]
  expect ledger.free_shifts(at("09:35").minute, at("10:00").minute) == [0, 1, 2]
}
