// What makes a plan safe. Only claims use these definitions, and they call none of the planner's
// code but `as_read`, so that a slip there can't change what's being proved.
import ./clock { Time, timeline_minutes }
import ./day { Day, Mine, Request }
import ./names { as_read }
import ./visit { Grant, Leg, Part, Visit }

part proofs/safety

pub spec fn riders(part: Part) -> Int { part.adults + part.children + part.guides }

spec fn start_of(visit: Visit) -> Int { visit.down.parts[0].at.minute }

spec fn end_of(mine: Mine, visit: Visit) -> Int {
  visit.up.parts[visit.up.parts.size - 1].at.minute + mine.ride_minutes
}

// The leg carries the whole party and its guides, on consecutive trips, with an adult on each.
pub spec fn carries(leg: Leg, timetable: [Time], request: Request, guide_count: Int) -> Bool {
  leg.first_trip + leg.parts.size <= timetable.size
    and every i, part in leg.parts {
      part.at == timetable[leg.first_trip + i] and part.adults >= 1
    }
    and leg.parts.sum(part => part.adults) == request.adults
    and leg.parts.sum(part => part.children) == request.children
    and leg.parts.sum(part => part.guides) == guide_count
}

// The same people go down and come up, after their stay and by closing.
pub spec fn is_round_trip(mine: Mine, request: Request, visit: Visit) -> Bool {
  carries(visit.down, mine.descents, request, visit.guides.size)
    and carries(visit.up, mine.ascents, request, visit.guides.size)
    and every up in visit.up.parts {
      up.at.minute + mine.ride_minutes <= mine.closing.minute and every down in visit.down.parts {
        down.at.minute + mine.ride_minutes + request.stay_minutes <= up.at.minute
      }
    }
}

// The visit is within the request's times, and nobody waits too long for a cage.
pub spec fn is_on_time(mine: Mine, request: Request, visit: Visit) -> Bool {
  last_down = visit.down.parts[visit.down.parts.size - 1].at.minute
  last_up = visit.up.parts[visit.up.parts.size - 1].at.minute
  request.earliest.minute <= start_of(visit)
    and last_down <= request.latest.minute
    and (if request.back_by is some(back_by) { end_of(mine, visit) <= back_by.minute })
    and if mine.max_wait_minutes is some(wait) {
      last_down - start_of(visit) <= wait
        and last_up - (last_down + mine.ride_minutes + request.stay_minutes) <= wait
    }
}

// Who works the shift at this position in the day's list. Names that read the same are one person.
pub spec fn guide_of(day: Day, shift: Size) -> Text {
  if shift < day.guides.size { as_read(day.guides[shift].name) } else { "" }
}

// A party that isn't a crew has enough guides. One is the first down, and one the last up. They're
// different people, each within one shift throughout, and the same ones come up.
pub spec fn is_guided(day: Day, request: Request, visit: Visit) -> Bool {
  opaque
  (request.kind is :crew
      or visit.guides.size * day.mine.visitors_per_guide >= request.adults + request.children
        and visit.down.parts[0].guides >= 1
        and visit.up.parts[visit.up.parts.size - 1].guides >= 1)
    and visit.guides_up.size == visit.guides.size
    and (every shift in visit.guides_up { visit.guides.has(shift) })
    and visit.guides.all_distinct(shift => guide_of(day, shift))
    and every shift in visit.guides {
      visit.guides_up.has(shift)
        and shift < day.guides.size
        and day.guides[shift].from.minute <= start_of(visit)
        and end_of(day.mine, visit) <= day.guides[shift].until.minute
    }
}

// The person is one of the visit's guides, in any of their shifts.
pub spec fn is_with(day: Day, visit: Visit, person: Text) -> Bool {
  any shift in visit.guides { guide_of(day, shift) == person }
}

// The two visits don't need the same person at once.
pub spec fn are_compatible(day: Day, a: Visit, b: Visit) -> Bool {
  opaque
  end_of(day.mine, a) <= start_of(b)
    or end_of(day.mine, b) <= start_of(a)
    or every shift in a.guides { not is_with(day, b, guide_of(day, shift)) }
}

pub spec fn riders_on(leg: Leg, trip: Int) -> Int {
  if 0 <= trip - leg.first_trip < leg.parts.size {
    riders(leg.parts[trip - leg.first_trip])
  } else {
    0
  }
}

// A ride that leaves at this time with so many people still has all of its emergency seats free.
pub spec fn fits_cage(mine: Mine, at: Time, people: Int) -> Bool {
  people + mine.emergency_seats <= mine.cage_capacity and every hold in mine.emergency_holds {
    at.minute + mine.ride_minutes <= hold.from.minute
      or at.minute >= hold.until.minute
      or people + hold.seats <= mine.cage_capacity
  }
}

pub spec fn departed_by(parts: [Part], minute: Int) -> Int {
  parts.sum(part => if part.at.minute <= minute { riders(part) } else { 0 })
}

// People count as underground from when their cage leaves the surface until it's back there.
pub spec fn underground(mine: Mine, visit: Visit, minute: Int) -> Int {
  departed_by(visit.down.parts, minute) - departed_by(visit.up.parts, minute - mine.ride_minutes)
}

pub spec fn fits_underground(mine: Mine, minute: Int, people: Int) -> Bool {
  people <= mine.underground_limit and every lower in mine.lower_limits {
    if lower.from.minute <= minute < lower.until.minute { people <= lower.limit }
  }
}

// If the period is over before the cage ever goes down, the party is all back at the surface by the
// time that it would start the next morning.
pub spec fn is_clear_of_next_morning(mine: Mine, visit: Visit, from: Time, until: Time) -> Bool {
  if every descent in mine.descents { until.minute <= descent.minute } {
    every up in visit.up.parts { up.at.minute + mine.ride_minutes <= from.minute + 24 * 60 }
  }
}

// Each of the visit's guides has some shift in every minute that the party is away.
pub spec fn takes_nobodys_break(day: Day, visit: Visit) -> Bool {
  opaque
  every shift in visit.guides {
    every minute in start_of(visit)..end_of(day.mine, visit) {
      any entry in day.guides {
        as_read(entry.name) == guide_of(day, shift)
          and entry.from.minute <= minute < entry.until.minute
      }
    }
  }
}

// If the visit takes any child, a guide is in its first cage down and in its last cage up.
pub spec fn leaves_no_child_unguided(visit: Visit) -> Bool {
  if visit.down.parts.sum(part => part.children) > 0 {
    visit.down.parts[0].guides >= 1 and visit.up.parts[visit.up.parts.size - 1].guides >= 1
  }
}

pub spec fn everyone_returns(mine: Mine, grants: [Grant]) -> Bool {
  every grant in grants { is_round_trip(mine, grant.request, grant.visit) }
}

pub spec fn everyone_is_on_time(mine: Mine, grants: [Grant]) -> Bool {
  every grant in grants { is_on_time(mine, grant.request, grant.visit) }
}

pub spec fn no_cage_is_overfull(mine: Mine, grants: [Grant]) -> Bool {
  (every trip, at in mine.descents {
    fits_cage(mine, at, grants.sum(grant => riders_on(grant.visit.down, trip)))
  })
    and every trip, at in mine.ascents {
      fits_cage(mine, at, grants.sum(grant => riders_on(grant.visit.up, trip)))
    }
}

pub spec fn mine_is_never_overfull(mine: Mine, grants: [Grant]) -> Bool {
  every minute in 0..timeline_minutes {
    fits_underground(mine, minute, grants.sum(grant => underground(mine, grant.visit, minute)))
  }
}

pub spec fn every_party_is_guided(day: Day, grants: [Grant]) -> Bool {
  every i, grant in grants {
    is_guided(day, grant.request, grant.visit)
      and every j in 0..i { are_compatible(day, grant.visit, grants[j].visit) }
  }
}

pub spec fn is_safe(day: Day, grants: [Grant]) -> Bool {
  everyone_returns(day.mine, grants)
    and everyone_is_on_time(day.mine, grants)
    and no_cage_is_overfull(day.mine, grants)
    and mine_is_never_overfull(day.mine, grants)
    and every_party_is_guided(day, grants)
}
