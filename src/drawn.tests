// Draws small, crowded days, and changes to them, for the tests that try thousands.
import random
import ./clock { Time }
import ./day { Contract, Day, EmergencyHold, Guide, Kind, LowerLimit, Mine, Request }
import ./sheet { Riders, Sheet }

// How long a drawn day lasts.
pub const minutes = 30

fn time_in(edit rng: random.Rng, from: Int, until: Int) -> Time {
  Time { minute: from + rng.below(until - from) }
}

fn timetable(edit rng: random.Rng, from: Int, until: Int) -> List<Time> {
  var times = List<Time>()
  for minute in from..until {
    if rng.below(5) < 2 { times.push(Time { minute }) }
  }

  times
}

fn random_mine(edit rng: random.Rng) -> Mine {
  cage_capacity = 2 + rng.below(5)
  hold = time_in(edit rng, 0, 20)
  lower = time_in(edit rng, 0, 20)
  Mine {
    cage_capacity,
    emergency_seats: rng.below(2),
    emergency_holds: [
      EmergencyHold {
        from: hold,
        until: Time { minute: hold.minute + 2 },
        seats: rng.below(cage_capacity + 1),
      },
    ],
    underground_limit: 5 + rng.below(12),
    lower_limits: [
      LowerLimit { from: lower, until: Time { minute: lower.minute + 3 }, limit: rng.below(10) },
    ],
    descents: timetable(edit rng, 0, 16),
    ascents: timetable(edit rng, 2, 26),
    ride_minutes: 1 + rng.below(2),
    closing: time_in(edit rng, 18, minutes),
    visitors_per_guide: 2 + rng.below(6),
    max_wait_minutes: if rng.below(2) == 0 { none } else { rng.below(10) },
  }
}

// A crew can't have children, so it gets as many more adults.
fn made_valid(request: Request) -> Request {
  if request.kind is not :crew { return request }
  Request { ..request, adults: request.adults + request.children, children: 0 }
}

fn random_request(edit rng: random.Rng, id: Str) -> Request {
  earliest = time_in(edit rng, 0, 12)
  children = rng.below(4)
  made_valid(Request {
    id,
    kind: Kind.all[rng.below(4)],
    adults: max(rng.below(5), 1 - children),
    children,
    earliest,
    latest: time_in(edit rng, earliest.minute, 20),
    stay_minutes: rng.below(6),
    back_by: if rng.below(4) == 0 { time_in(edit rng, 8, minutes) } else { none },
    priority: rng.below(3),
    contract: match rng.below(3) {
      0 => "x"
      1 => "y"
      else => none
    },
  })
}

// A day with a few parties of any size, and one shift for each guide.
pub fn random_day(seed: u64) -> Day {
  var rng = random.new(seed)
  var guides = List<Guide>(), requests = List<Request>()
  for i in 0..1 + rng.below(5) {
    guides.push(Guide {
      name: "g{i}",
      from: time_in(edit rng, 0, 4),
      until: time_in(edit rng, 12, minutes),
    })
  }

  for i in 0..1 + rng.below(7) { requests.push(random_request(edit rng, "r{i}")) }
  contracts: List<Contract> = [
    Contract { name: "x", percent: 60 },
    Contract { name: "y", percent: 1 + rng.below(40) },
  ]
  Day { mine: random_mine(edit rng), guides, contracts, requests }
}

// A day on which many small parties of two priorities compete, under any mix of shares.
fn contested_day(seed: u64) -> Day {
  var rng = random.new(seed)
  x = [10, 25, 50, 70][rng.below(4)]
  y = if rng.below(3) == 0 { 100 - x } else { 5 + 5 * rng.below(5) }
  var requests = List<Request>()
  for i in 0..8 + rng.below(9) {
    requests.push(made_valid(Request {
      ..random_request(edit rng, "r{i}"),
      adults: 1 + rng.below(3),
      children: rng.below(2),
      priority: if rng.below(5) == 0 { 1 } else { 0 },
    }))
  }

  contracts: List<Contract> = [
    Contract { name: "x", percent: x },
    Contract { name: "y", percent: y },
  ]
  Day { ..random_day(seed), contracts, requests }
}

const zero_width_space = "\u{200b}"

// Spells a drawn name in either case, and with or without a character that can't be seen.
pub fn respelled(edit rng: random.Rng, name: Str) -> Text {
  letters = if rng.below(2) == 0 { name.lower_ascii() } else { name.upper_ascii() }
  letters + zero_width_space.repeat(rng.below(2))
}

// Undoes `respelled`.
pub fn person(name: Str) -> Text { name.replace(zero_width_space, "").lower_ascii() }

// A day whose guides have up to four shifts each, in any order. They may touch, overlap or repeat.
fn day_with_shifts(seed: u64) -> Day {
  var rng = random.new(seed + 2_000_000), guides = List<Guide>()
  for i in 0..1 + rng.below(4) {
    var from = time_in(edit rng, 0, 4)
    for _ in 0..1 + rng.below(4) {
      until = time_in(edit rng, from.minute + 3, from.minute + 16)
      guides.push(Guide { name: respelled(edit rng, "g{i}"), from, until })
      match rng.below(4) {
        0 => from = time_in(edit rng, from.minute, until.minute)
        1 => from = until
        2 => from = time_in(edit rng, until.minute + 1, until.minute + 4)
        else => {}
      }
    }
  }

  rng.shuffle(edit guides)
  Day { ..if seed % 2 == 0 { random_day(seed) } else { contested_day(seed) }, guides }
}

pub type DayKind = plain | contested | with_shifts

// Returns as many days of each kind, and the same ones on every run.
pub fn drawn_days(of_each_kind: Size, except: DayKind? = none) -> List<Day> {
  DayKind.all.filter(kind => kind != except).flat_map(kind => {
    List.filled_by(of_each_kind, seed => match kind {
      :plain => random_day(u64(seed))
      :contested => contested_day(u64(seed))
      :with_shifts => day_with_shifts(u64(seed))
    })
  })
}

// For drawing changes. No day is drawn from its seed, so the changes don't echo one.
pub fn rng_for_changes() -> random.Rng { random.new(1_000_000) }

pub fn book_and_cancel(edit rng: random.Rng, edit day: Day) {
  day.requests.retain(_ => rng.below(5) > 0)
  for i in 0..rng.below(4) {
    day.requests.push(random_request(edit rng, "new{i}-{rng.below(1_000_000)}"))
  }

  rng.shuffle(edit day.requests)
  rng.shuffle(edit day.guides)
}

pub fn change_anything(edit rng: random.Rng, edit day: Day) {
  book_and_cancel(edit rng, edit day)
  for edit request in day.requests {
    other = random_request(edit rng, request.id)
    match rng.below(16) {
      0 | 1 => request.adults += 1
      2 => request = Request { ..request, adults: other.adults, children: other.children }
      3 => request = Request { ..request, earliest: other.earliest, latest: other.latest }
      4 => request.stay_minutes = other.stay_minutes
      5 => request.back_by = other.back_by
      6 => request.priority = other.priority
      7 => request.kind = other.kind
      else => {}
    }

    request = made_valid(request)
  }

  mine = random_mine(edit rng)
  match rng.below(12) {
    0 => day.mine.descents = mine.descents
    1 => day.mine.ascents = mine.ascents
    2 => day.mine.lower_limits = mine.lower_limits
    3 => day.mine.emergency_seats = 1
    4 => day.mine.ride_minutes = mine.ride_minutes
    5 => day.mine.closing = mine.closing
    6 => day.mine.visitors_per_guide = mine.visitors_per_guide
    7 => day.mine.max_wait_minutes = mine.max_wait_minutes
    8 | 9 => _ = day.guides.pop()
    10 => for edit guide in day.guides { guide.name = person(guide.name).replace("g0", "new") }
    else => {}
  }
}

// Edits the sheet in ways that leave its trips and grants agreeing.
pub fn tamper(edit rng: random.Rng, edit sheet: Sheet) {
  for edit trip in sheet.trips {
    for edit riders in trip.parties {
      match rng.below(10) {
        0 => riders = Riders { ..riders, adults: riders.children, children: riders.adults }
        1 => riders.adults += 1
        else => rng.shuffle(edit riders.guides)
      }
    }
  }

  if rng.below(2) == 0 { return }
  for edit granted in sheet.granted { granted.guides = without_g1(granted.guides) }
  for edit trip in sheet.trips {
    for edit riders in trip.parties { riders.guides = without_g1(riders.guides) }
  }
}

// Gives one guide's work to another, who may be busy or with the same party.
fn without_g1(guides: [Text]) -> List<Text> {
  guides.map(name => name.replace("g1", "g0").replace("G1", "G0"))
}
