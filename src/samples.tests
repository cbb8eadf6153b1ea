// Small days for the tests to start from.
import ./clock { Minute, Time }
import ./day { Count, Day, Guide, Kind, Mine, Request }

pub fn at(text: Str) -> Time { Time.parse(text) else panic("a test's time is valid") }

// Ten seats to assign in each cage. It goes down every 20 minutes from 09:00 to 11:00, and up every
// 20 minutes from 09:10 to 11:50.
pub fn small_mine() -> Mine {
  Mine {
    cage_capacity: 12,
    emergency_seats: 2,
    underground_limit: 100,
    descents: List.filled_by(7, i => Time { minute: 540 + 20 * i }),
    ascents: List.filled_by(9, i => Time { minute: 550 + 20 * i }),
    ride_minutes: 5,
    closing: at("12:00"),
    visitors_per_guide: 30,
  }
}

pub fn guide(name: Str, from: Str = "08:00", until: Str = "18:00") -> Guide {
  Guide { name, from: at(from), until: at(until) }
}

pub fn party(
  id: Str,
  kind: Kind,
  adults: Count,
  children: Count = 0,
  earliest: Str = "09:00",
  latest: Str = "11:00",
  stay: Minute = 20,
) -> Request {
  Request {
    id,
    kind,
    adults,
    children,
    earliest: at(earliest),
    latest: at(latest),
    stay_minutes: stay,
  }
}

pub fn small_day(requests: List<Request> = [], mine: Mine = small_mine()) -> Day {
  Day { mine, guides: [guide("Ana"), guide("Ben")], requests }
}
