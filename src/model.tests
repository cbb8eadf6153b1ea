// An exhaustive search for the ways to carry a party, which other tests compare the planner with.
// It's written from the rules in README.md and NOTES.md, and calls none of the planner's code.
import ./clock { Time }
import ./day { Day, Mine, Request }
import ./drawn { minutes, person }
import ./search { Reason }
import ./visit { Grant, Part, Visit }

// The number of people on the ride that leaves at a minute.
pub data Load { minute: Int, people: Int }

fn loads_of(parts: [Part]) -> List<Load> {
  parts.map(part => Load {
    minute: part.at.minute,
    people: part.adults + part.children + part.guides,
  })
}

pub fn free_seats(mine: Mine, taken: [Load], minute: Int) -> Int {
  var reserved: Int = mine.emergency_seats
  for hold in mine.emergency_holds {
    for riding in minute..minute + mine.ride_minutes {
      if hold.from.minute <= riding < hold.until.minute { reserved = max(reserved, hold.seats) }
    }
  }

  mine.cage_capacity
    - reserved
    - taken.filter(load => load.minute == minute).sum(load => load.people)
}

// Every way to put the people on the first few of these trips, with somebody on each.
fn seatings_from(mine: Mine, taken: [Load], trips: [Time], people: Int) -> List<List<Load>> {
  var ways = List<List<Load>>()
  if people == 0 { ways.push([]) }
  trip = trips.first() else return ways
  for count in 1..=min(people, free_seats(mine, taken, trip.minute)) {
    for rest in seatings_from(mine, taken, trips[1..], people - count) {
      var way: List<Load> = [Load { minute: trip.minute, people: count }]
      ways.push(way + rest)
    }
  }

  ways
}

fn seatings(mine: Mine, taken: [Load], trips: [Time], people: Int) -> List<List<Load>> {
  var ways = List<List<Load>>()
  for first in 0..trips.size {
    ways.append(seatings_from(mine, taken, trips[first..], people))
  }

  ways
}

pub fn is_within_limits(mine: Mine, down: [Load], up: [Load]) -> Bool {
  var below = 0
  for minute in 0..minutes {
    for load in down {
      if load.minute == minute { below += load.people }
    }

    for load in up {
      if load.minute + mine.ride_minutes == minute { below -= load.people }
    }

    if below > mine.underground_limit { return false }
    for lower in mine.lower_limits {
      if lower.from.minute <= minute < lower.until.minute and below > lower.limit { return false }
    }
  }

  true
}

// Returns the positions in the day's list of the shifts that cover the times, and whose guides have
// no party then.
fn free_shifts(day: Day, grants: [Grant], start: Int, end: Int) -> List<Size> {
  var free = List<Size>()
  for shift, entry in day.guides {
    is_busy = grants.any(grant => {
      leaves = grant.visit.down.parts[0].at.minute
      returns =
        grant.visit.up.parts[grant.visit.up.parts.size - 1].at.minute + day.mine.ride_minutes
      max(leaves, start) < min(returns, end)
        and guides_in(day, grant.visit.guides).has(person(entry.name))
    })

    if not is_busy and entry.from.minute <= start and end <= entry.until.minute { free.push(shift) }
  }

  free
}

fn guides_in(day: Day, shifts: [Size]) -> Set<Text> {
  Set.of(shifts.map(shift => person(day.guides[shift].name)))
}

// Of each guide's free shifts, the one that ends first, or else is listed first.
pub fn free_guides(day: Day, grants: [Grant], start: Int, end: Int) -> List<Size> {
  free = free_shifts(day, grants, start, end)
  free.filter(shift => not free.any(other => {
    (day.guides[other].until.minute, other) < (day.guides[shift].until.minute, shift)
      and person(day.guides[other].name) == person(day.guides[shift].name)
  }))
}

// One way to carry a party down and up.
pub data Way { down: List<Load>, up: List<Load> }

pub fn Way.of(visit: Visit) -> Way {
  Way { down: loads_of(visit.down.parts), up: loads_of(visit.up.parts) }
}

pub fn Way.first_down(self) -> Int { @down[0].minute }

pub fn Way.last_down(self) -> Int { @down[@down.size - 1].minute }

pub fn Way.last_up(self) -> Int { @up[@up.size - 1].minute }

// Every way that works, and what stopped each of the others.
pub data Search { ways: List<Way> = [], obstacles: Set<Reason> = Set() }

// Tries every way to carry the request as well as the grants.
pub fn try_everything(day: Day, grants: [Grant], request: Request) -> Search {
  mine = day.mine
  visitors = request.adults + request.children
  var guides = 0
  while request.kind is not :crew and guides * mine.visitors_per_guide < visitors { guides += 1 }

  taken_down = grants.flat_map(grant => loads_of(grant.visit.down.parts))
  taken_up = grants.flat_map(grant => loads_of(grant.visit.up.parts))
  descents =
    mine.descents.filter(at => request.earliest.minute <= at.minute <= request.latest.minute)
  wait = mine.max_wait_minutes else minutes
  back_by = min(mine.closing.minute, request.back_by?.minute else minutes)
  ways_down = seatings(mine, taken_down, descents, visitors + guides).filter(down => {
    down[down.size - 1].minute - down[0].minute <= wait and (guides == 0 or down[0].people >= 2)
  })

  ways_up = seatings(mine, taken_up, mine.ascents, visitors + guides).filter(up => {
    last = up[up.size - 1]
    last.minute + mine.ride_minutes <= back_by and (guides == 0 or last.people >= 2)
  })

  var search = Search {}
  if descents.is_empty() { search.obstacles.add(:no_descent) }
  if ways_down.is_empty() and not descents.is_empty() { search.obstacles.add(:no_seats_down) }
  for down in ways_down {
    if down.size > request.adults {
      search.obstacles.add(:too_few_adults)
      continue
    }

    stay_ends = down[down.size - 1].minute + mine.ride_minutes + request.stay_minutes
    in_time =
      ways_up.filter(up => stay_ends <= up[0].minute and up[up.size - 1].minute <= stay_ends + wait)
    if in_time.is_empty() { search.obstacles.add(:no_ride_up) }
    for up in in_time {
      way = Way { down, up }
      end = way.last_up() + mine.ride_minutes
      if up.size > request.adults {
        search.obstacles.add(:too_few_adults)
      } else if free_guides(day, grants, way.first_down(), end).size < guides {
        search.obstacles.add(:no_guide)
      } else if not is_within_limits(mine, taken_down + down, taken_up + up) {
        search.obstacles.add(:underground_full)
      } else {
        search.ways.push(way)
      }
    }
  }

  search
}

// Whether there's any way at all to carry the request as well as the grants.
pub fn could_carry(day: Day, grants: [Grant], request: Request) -> Bool {
  not try_everything(day, grants, request).ways.is_empty()
}

pub fn at_any_time(request: Request) -> Request {
  Request {
    ..request,
    earliest: Time { minute: 0 },
    latest: Time { minute: minutes },
    back_by: none,
  }
}

// Of the ways with the same last cage down, the one that NOTES.md has a party take. Everyone is out
// soonest, in the fewest cages, and its last cages down and first cages up are the fullest.
pub fn preferred_ways(ways: [Way]) -> List<Way> {
  var ranked = ways.sorted_by(
    way => (
      way.last_down(),
      way.last_up(),
      way.down.size + way.up.size,
      way.down.map(load => load.people),
      way.up.map(load => -load.people),
    )
  )
  ranked.dedup_by(way => way.last_down())
  ranked
}
