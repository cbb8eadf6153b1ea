// The days and parties that the tests start from.
import ./clock { Minute, Time }
import ./day { Count, Day, Guide, Kind, Mine, PositiveCount, Request }
import ../hoist { Plan, Sheet }

pub fn at(text: Str) -> Time { Time.parse(text) else panic("a test's time is valid") }

// Ten seats to assign in each cage. It goes down every 20 minutes from 09:00 to 11:00, and up every
// 20 minutes from 09:10 to 11:50.
pub fn small_mine() -> Mine {
  Mine {
    cage_capacity: 12,
    emergency_seats: 2,
    underground_limit: 100,
    descents: List.filled_by(7, i => Time { minute: 540 + 20 * i }),
    ascents: List.filled_by(9, i => Time { minute: 550 + 20 * i }),
    ride_minutes: 5,
    closing: at("12:00"),
    visitors_per_guide: 30,
  }
}

pub fn guide(name: Str, from: Str = "08:00", until: Str = "18:00") -> Guide {
  Guide { name, from: at(from), until: at(until) }
}

pub fn staff(names: [Str]) -> List<Guide> { names.map(name => guide(name)) }

pub fn party(
  id: Str,
  kind: Kind,
  adults: Count,
  children: Count = 0,
  earliest: Str = "09:00",
  latest: Str = "11:00",
  stay: Minute = 20,
) -> Request {
  Request {
    id,
    kind,
    adults,
    children,
    earliest: at(earliest),
    latest: at(latest),
    stay_minutes: stay,
  }
}

pub fn small_day(requests: List<Request> = [], mine: Mine = small_mine()) -> Day {
  Day { mine, guides: [guide("Ana"), guide("Ben")], requests }
}

// The mine of the tests that run the command. It has 18 seats to assign in each cage.
pub fn museum(
  descents: Str = "09:00 09:30 10:00",
  ascents: Str = "10:10 10:40 11:10",
  closing: Str = "17:00",
  visitors_per_guide: PositiveCount = 30,
) -> Mine {
  Mine {
    cage_capacity: 20,
    emergency_seats: 2,
    underground_limit: 60,
    descents: descents.words().map(time => at(time)),
    ascents: ascents.words().map(time => at(time)),
    ride_minutes: 4,
    closing: at(closing),
    visitors_per_guide,
  }
}

pub fn museum_day(
  requests: List<Request>,
  mine: Mine = museum(),
  guides: List<Guide> = staff(["Ana", "Ben", "Cleo"]),
) -> Day {
  Day { mine, guides, requests }
}

// A tour of the museum. It only goes down at `time`, unless it has a `latest`.
pub fn tour(id: Str, adults: Count, time: Str = "09:00", latest: Str? = none) -> Request {
  party(id, :tour, adults, 0, time, latest else time, stay: 50)
}

pub fn urgent(request: Request) -> Request { Request { ..request, priority: 1 } }

pub fn sheet_of(day: Day) -> Sheet { Sheet.new(hoist.plan(day)) }

pub fn replanned(before: Day, after: Day) -> Plan { hoist.replan(after, sheet_of(before)) }
