// Compares the planner with an exhaustive search on small, crowded days. The search is written from
// the rules in NOTES.md, and calls none of the planner's code.
import random
import ./clock { Time }
import ./day { Contract, Day, EmergencyHold, Guide, Kind, LowerLimit, Mine, Request }
import ../hoist
import ./search { Reason }
import ./visit { Grant, Part, Visit }

pub const minutes = 30

fn time_in(edit rng: random.Rng, from: Int, until: Int) -> Time {
  Time { minute: from + rng.below(until - from) }
}

fn timetable(edit rng: random.Rng, from: Int, until: Int) -> List<Time> {
  var times = List<Time>()
  for minute in from..until {
    if rng.below(5) < 2 { times.push(Time { minute }) }
  }

  times
}

pub fn random_mine(edit rng: random.Rng) -> Mine {
  cage_capacity = 2 + rng.below(5)
  hold = time_in(edit rng, 0, 20)
  lower = time_in(edit rng, 0, 20)
  Mine {
    cage_capacity,
    emergency_seats: rng.below(2),
    emergency_holds: [
      EmergencyHold {
        from: hold,
        until: Time { minute: hold.minute + 2 },
        seats: rng.below(cage_capacity + 1),
      },
    ],
    underground_limit: 5 + rng.below(12),
    lower_limits: [
      LowerLimit { from: lower, until: Time { minute: lower.minute + 3 }, limit: rng.below(10) },
    ],
    descents: timetable(edit rng, 0, 16),
    ascents: timetable(edit rng, 2, 26),
    ride_minutes: 1 + rng.below(2),
    closing: time_in(edit rng, 18, minutes),
    visitors_per_guide: 2 + rng.below(6),
    max_wait_minutes: if rng.below(2) == 0 { none } else { rng.below(10) },
  }
}

// A crew can't have children, so it gets as many more adults.
pub fn made_valid(request: Request) -> Request {
  if request.kind is not :crew { return request }
  Request { ..request, adults: request.adults + request.children, children: 0 }
}

pub fn random_request(edit rng: random.Rng, id: Str) -> Request {
  earliest = time_in(edit rng, 0, 12)
  children = rng.below(4)
  made_valid(Request {
    id,
    kind: Kind.all[rng.below(4)],
    adults: max(rng.below(5), 1 - children),
    children,
    earliest,
    latest: time_in(edit rng, earliest.minute, 20),
    stay_minutes: rng.below(6),
    back_by: if rng.below(4) == 0 { time_in(edit rng, 8, minutes) } else { none },
    priority: rng.below(3),
    contract: match rng.below(3) {
      0 => "x"
      1 => "y"
      else => none
    },
  })
}

pub fn random_day(seed: u64) -> Day {
  var rng = random.new(seed)
  var guides = List<Guide>(), requests = List<Request>()
  for i in 0..1 + rng.below(5) {
    guides.push(Guide {
      name: "g{i}",
      from: time_in(edit rng, 0, 4),
      until: time_in(edit rng, 12, minutes),
    })
  }

  for i in 0..1 + rng.below(7) { requests.push(random_request(edit rng, "r{i}")) }
  contracts: List<Contract> = [
    Contract { name: "x", percent: 60 },
    Contract { name: "y", percent: 1 + rng.below(40) },
  ]
  Day { mine: random_mine(edit rng), guides, contracts, requests }
}

// A day on which many small parties of two priorities compete, under any mix of shares.
pub fn contested_day(seed: u64) -> Day {
  var rng = random.new(seed)
  x = [10, 25, 50, 70][rng.below(4)]
  y = if rng.below(3) == 0 { 100 - x } else { 5 + 5 * rng.below(5) }
  var requests = List<Request>()
  for i in 0..8 + rng.below(9) {
    requests.push(made_valid(Request {
      ..random_request(edit rng, "r{i}"),
      adults: 1 + rng.below(3),
      children: rng.below(2),
      priority: if rng.below(5) == 0 { 1 } else { 0 },
    }))
  }

  contracts: List<Contract> = [
    Contract { name: "x", percent: x },
    Contract { name: "y", percent: y },
  ]
  Day { ..random_day(seed), contracts, requests }
}

const zero_width_space = "\u{200b}"

// Spells a drawn name in either case, and with or without a character that can't be seen.
pub fn respelled(edit rng: random.Rng, name: Str) -> Text {
  letters = if rng.below(2) == 0 { name.lower_ascii() } else { name.upper_ascii() }
  letters + zero_width_space.repeat(rng.below(2))
}

pub fn person(name: Str) -> Text { name.replace(zero_width_space, "").lower_ascii() }

// A day whose guides have up to four shifts each, in any order. They may touch, overlap or repeat.
pub fn day_with_shifts(seed: u64) -> Day {
  var rng = random.new(seed + 2_000_000), guides = List<Guide>()
  for i in 0..1 + rng.below(4) {
    var from = time_in(edit rng, 0, 4)
    for _ in 0..1 + rng.below(4) {
      until = time_in(edit rng, from.minute + 3, from.minute + 16)
      guides.push(Guide { name: respelled(edit rng, "g{i}"), from, until })
      match rng.below(4) {
        0 => from = time_in(edit rng, from.minute, until.minute)
        1 => from = until
        2 => from = time_in(edit rng, until.minute + 1, until.minute + 4)
        else => {}
      }
    }
  }

  rng.shuffle(edit guides)
  Day { ..if seed % 2 == 0 { random_day(seed) } else { contested_day(seed) }, guides }
}

// The number of people on the ride that leaves at a minute.
pub data Load { minute: Int, people: Int }

fn loads_of(parts: [Part]) -> List<Load> {
  parts.map(part => Load {
    minute: part.at.minute,
    people: part.adults + part.children + part.guides,
  })
}

pub fn free_seats(mine: Mine, taken: [Load], minute: Int) -> Int {
  var reserved: Int = mine.emergency_seats
  for hold in mine.emergency_holds {
    for riding in minute..minute + mine.ride_minutes {
      if hold.from.minute <= riding < hold.until.minute { reserved = max(reserved, hold.seats) }
    }
  }

  mine.cage_capacity
    - reserved
    - taken.filter(load => load.minute == minute).sum(load => load.people)
}

// Every way to put the people on the first few of these trips, with somebody on each.
fn seatings_from(mine: Mine, taken: [Load], trips: [Time], people: Int) -> List<List<Load>> {
  var ways = List<List<Load>>()
  if people == 0 { ways.push([]) }
  trip = trips.first() else return ways
  for count in 1..=min(people, free_seats(mine, taken, trip.minute)) {
    for rest in seatings_from(mine, taken, trips[1..], people - count) {
      var way: List<Load> = [Load { minute: trip.minute, people: count }]
      ways.push(way + rest)
    }
  }

  ways
}

fn seatings(mine: Mine, taken: [Load], trips: [Time], people: Int) -> List<List<Load>> {
  var ways = List<List<Load>>()
  for first in 0..trips.size {
    ways.append(seatings_from(mine, taken, trips[first..], people))
  }

  ways
}

pub fn is_within_limits(mine: Mine, down: [Load], up: [Load]) -> Bool {
  var below = 0
  for minute in 0..minutes {
    for load in down {
      if load.minute == minute { below += load.people }
    }

    for load in up {
      if load.minute + mine.ride_minutes == minute { below -= load.people }
    }

    if below > mine.underground_limit { return false }
    for lower in mine.lower_limits {
      if lower.from.minute <= minute < lower.until.minute and below > lower.limit { return false }
    }
  }

  true
}

// Returns the positions in the day's list of the shifts that cover the times, and whose guides have
// no party then.
fn free_shifts(day: Day, grants: [Grant], start: Int, end: Int) -> List<Size> {
  var free = List<Size>()
  for position, guide in day.guides {
    is_busy = grants.any(grant => {
      leaves = grant.visit.down.parts[0].at.minute
      returns =
        grant.visit.up.parts[grant.visit.up.parts.size - 1].at.minute + day.mine.ride_minutes
      max(leaves, start) < min(returns, end)
        and people_in(day, grant.visit.guides).has(person(guide.name))
    })

    if not is_busy and guide.from.minute <= start and end <= guide.until.minute {
      free.push(position)
    }
  }

  free
}

fn people_in(day: Day, shifts: [Size]) -> Set<Text> {
  Set.of(shifts.map(shift => person(day.guides[shift].name)))
}

// Of each guide's free shifts, the one that ends first, or else is listed first.
pub fn free_guides(day: Day, grants: [Grant], start: Int, end: Int) -> List<Size> {
  free = free_shifts(day, grants, start, end)
  free.filter(shift => not free.any(other => {
    (day.guides[other].until.minute, other) < (day.guides[shift].until.minute, shift)
      and person(day.guides[other].name) == person(day.guides[shift].name)
  }))
}

// One way to carry a party down and up.
pub data Way { down: List<Load>, up: List<Load> }

pub fn Way.of(visit: Visit) -> Way {
  Way { down: loads_of(visit.down.parts), up: loads_of(visit.up.parts) }
}

pub fn Way.first_down(self) -> Int { @down[0].minute }

pub fn Way.last_down(self) -> Int { @down[@down.size - 1].minute }

pub fn Way.last_up(self) -> Int { @up[@up.size - 1].minute }

// Every way that works, and what stopped each of the others.
pub data Search { ways: List<Way> = [], obstacles: Set<Reason> = Set() }

// Tries every way to carry the request as well as the grants.
pub fn try_everything(day: Day, grants: [Grant], request: Request) -> Search {
  mine = day.mine
  visitors = request.adults + request.children
  var guides = 0
  while request.kind is not :crew and guides * mine.visitors_per_guide < visitors { guides += 1 }

  taken_down = grants.flat_map(grant => loads_of(grant.visit.down.parts))
  taken_up = grants.flat_map(grant => loads_of(grant.visit.up.parts))
  descents =
    mine.descents.filter(at => request.earliest.minute <= at.minute <= request.latest.minute)
  wait = mine.max_wait_minutes else minutes
  back_by = min(mine.closing.minute, request.back_by?.minute else minutes)
  ways_down = seatings(mine, taken_down, descents, visitors + guides).filter(down => {
    down[down.size - 1].minute - down[0].minute <= wait and (guides == 0 or down[0].people >= 2)
  })

  ways_up = seatings(mine, taken_up, mine.ascents, visitors + guides).filter(up => {
    last = up[up.size - 1]
    last.minute + mine.ride_minutes <= back_by and (guides == 0 or last.people >= 2)
  })

  var search = Search {}
  if descents.is_empty() { search.obstacles.add(:no_descent) }
  if ways_down.is_empty() and not descents.is_empty() { search.obstacles.add(:no_seats_down) }
  for down in ways_down {
    if down.size > request.adults {
      search.obstacles.add(:too_few_adults)
      continue
    }

    stay_ends = down[down.size - 1].minute + mine.ride_minutes + request.stay_minutes
    in_time =
      ways_up.filter(up => stay_ends <= up[0].minute and up[up.size - 1].minute <= stay_ends + wait)
    if in_time.is_empty() { search.obstacles.add(:no_ride_up) }
    for up in in_time {
      way = Way { down, up }
      end = way.last_up() + mine.ride_minutes
      if up.size > request.adults {
        search.obstacles.add(:too_few_adults)
      } else if free_guides(day, grants, way.first_down(), end).size < guides {
        search.obstacles.add(:no_guide)
      } else if not is_within_limits(mine, taken_down + down, taken_up + up) {
        search.obstacles.add(:underground_full)
      } else {
        search.ways.push(way)
      }
    }
  }

  search
}

// Whether there's any way at all to carry the request as well as the grants.
pub fn could_carry(day: Day, grants: [Grant], request: Request) -> Bool {
  not try_everything(day, grants, request).ways.is_empty()
}

pub fn at_any_time(request: Request) -> Request {
  Request {
    ..request,
    earliest: Time { minute: 0 },
    latest: Time { minute: minutes },
    back_by: none,
  }
}

// Of the ways with the same last cage down, the one that NOTES.md has a party take. Everyone is out
// soonest, in the fewest cages, and its last cages down and first cages up are the fullest.
pub fn preferred_ways(ways: [Way]) -> List<Way> {
  var ranked = ways.sorted_by(
    way => (
      way.last_down(),
      way.last_up(),
      way.down.size + way.up.size,
      way.down.map(load => load.people),
      way.up.map(load => -load.people),
    )
  )
  ranked.dedup_by(way => way.last_down())
  ranked
}

fn check_refusals(plan: hoist.Plan) {
  for refusal in plan.refusals {
    ahead = plan.grants.filter(grant => grant.request.priority >= refusal.request.priority)
    expect not could_carry(plan.day, ahead, refusal.request)
    any_time = at_any_time(refusal.request)
    expect could_carry(plan.day, plan.grants, any_time) == (refusal.alternatives.size > 0)
  }
}

test "nobody is refused, or left with no alternative, while there's room" {
  set_time_limit(120s)
  var reasons = Set<Reason>(), divided = 0
  for seed in 0..5000 {
    plan = hoist.plan(random_day(u64(seed)))
    check_refusals(plan)
    for i, grant in plan.grants {
      expect could_carry(plan.day, plan.grants[..i], grant.request)
    }

    for refusal in plan.refusals { reasons.add(refusal.reason) }
    divided += plan.grants.count(grant => grant.visit.down.parts.size > 1)
  }

  // The days are varied enough to mean something.
  expect reasons.size == Reason.all.size and divided > 300
}

test "nor is anyone refused, or left with no alternative, while some shift could take them" {
  set_time_limit(120s)
  var unguided = 0
  for seed in 0..2000 {
    plan = hoist.plan(day_with_shifts(u64(seed)))
    check_refusals(plan)
    unguided += plan.refusals.count(refusal => refusal.reason is :no_guide)
  }

  expect unguided > 1000
}

test "each request gets exactly one answer" (seed: u64) {
  day = random_day(seed)
  plan = hoist.plan(day)
  answered = plan.grants.map(grant => grant.request) + plan.refusals.map(refusal => refusal.request)
  expect answered.sorted_by(request => request.id) == day.requests
}

test "a lower priority changes nothing for a higher one" (seed: u64) {
  day = random_day(seed)
  higher = Day { ..day, requests: day.requests.filter(request => request.priority > 0) }
  expect hoist.plan(day).grants.filter(grant => grant.request.priority > 0)
    == hoist.plan(higher).grants
}

test "a party that asks again for an alternative gets it, and displaces nobody" (seed: u64) {
  day = random_day(seed)
  plan = hoist.plan(day)
  for refusal in plan.refusals {
    for alternative in refusal.alternatives {
      again = Request { ..alternative.request, id: "again", priority: -1 }
      replanned = hoist.plan(Day { ..day, requests: day.requests + [again] })
      expect replanned.grants == plan.grants + [Grant { request: again, visit: alternative.visit }]
    }
  }
}
