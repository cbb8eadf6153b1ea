import ./day { Day, EmergencyHold, LowerLimit }
import ./samples { at, guide, party, small_day, small_mine }
import ./search { best_free_visit }
import ./visit { Grant, Part }

// A school that goes down at 09:00 and 09:20 with Ana and Ben, comes up at 09:50 and 10:10, and is
// back at 10:15. It only just meets each rule.
fn tight_day() -> Day {
  school = Request {
    ..party("school", :school, 2, 16, latest: "09:20", stay: 25),
    back_by: at("10:15"),
  }

  mine = Mine {
    ..small_mine(),
    underground_limit: 20,
    closing: at("10:15"),
    visitors_per_guide: 9,
    max_wait_minutes: 20,
  }

  Day { mine, guides: [guide("Ana", "09:00", "10:15"), guide("Ben")], requests: [school] }
}

fn planned() -> Visit {
  best_free_visit(Ledger.new(tight_day()), tight_day().requests[0])
}

fn allows(day: Day, visit: Visit) -> Bool { can_book(Ledger.new(day), day.requests[0], visit) }

test "a planned visit can be booked, with its guides coming up in either order" {
  expect allows(tight_day(), Visit { ..planned(), guides_up: each([0, 1], [1, 0]) })
}

test "a visit can't be booked if the day is any tighter" {
  var day = tight_day()
  match each(0..=15) {
    0 => day.mine.emergency_seats += 1
    1 => day.mine.emergency_holds = [
      EmergencyHold { from: at("10:14"), until: at("10:15"), seats: 3 },
    ]
    2 => day.mine.lower_limits = [LowerLimit { from: at("09:54"), until: at("09:55"), limit: 19 }]
    3 => day.mine.closing = at("10:14")
    4 => day.mine.descents = [at("09:00"), at("09:10"), at("09:20")]
    5 => day.mine.descents = [at("09:00")]
    6 => day.mine.max_wait_minutes = 19
    7 => day.mine.visitors_per_guide = 8
    8 => day.guides[0] = guide("Ana", "09:01", "10:15")
    9 => day.guides[0] = guide("Ana", "09:00", "10:14")
    10 => day.requests[0].earliest = at("09:01")
    11 => day.requests[0].latest = at("09:19")
    12 => day.requests[0].back_by = at("10:14")
    13 => day.requests[0].stay_minutes = each(24, 26)
    14 => day.requests[0].adults += 1
    else => day.requests[0].children -= 1
  }

  expect not allows(day, planned())
}

test "a visit can't be booked without an adult in each cage, or with the wrong guides" {
  var visit = planned()
  (first, second) = (copy visit.down.parts[0], copy visit.down.parts[1])
  match each("no adult", "nobody leads", "one guide twice", "one left below") {
    "no adult" => visit.down.parts = [
      Part { ..first, adults: 0, children: 9 },
      Part { ..second, adults: 2, children: 7 },
    ]
    "nobody leads" => visit.down.parts = [
      Part { ..first, guides: 0, children: 9 },
      Part { ..second, guides: 2, children: 7 },
    ]
    "one guide twice" => visit = Visit { ..visit, guides: [0, 0], guides_up: [0, 0] }
    else => visit.guides_up = [0, 0]
  }

  expect not allows(tight_day(), visit)
}

test "a visit can't be booked with a guide who has another party" {
  var ledger = Ledger.new(small_day())
  couple = party("couple", :tour, 2)
  visit = best_free_visit(ledger, couple)
  ledger.book(Grant { request: party("other", :tour, 2), visit })
  expect not can_book(ledger, couple, visit)
  expect can_book(ledger, couple, Visit { ..visit, guides: [1], guides_up: [1] })
}

test "a visit can't be booked with two shifts of one guide" {
  expect not allows(Day { ..tight_day(), guides: [guide("Ana"), guide("Ana ")] }, planned())
}
