// What makes a sheet true to its plan. As in safety.stet, only claims use these definitions, and
// they call none of the code that makes the sheet.
import ./clock { Time }
import ./day { Day, Mine }
import ../hoist { Plan }
import ./safety { fits_cage, riders_on }
import ./sheet { Granted, Riders, Sheet, Times, Trip }
import ./visit { Direction, Grant, Leg }

pub spec fn timetable(mine: Mine, direction: Direction) -> [Time] {
  if direction is :down { mine.descents } else { mine.ascents }
}

pub spec fn leg_of(grant: Grant, direction: Direction) -> Leg {
  if direction is :down { grant.visit.down } else { grant.visit.up }
}

// The party's guides in the order that they board.
pub spec fn boarding_order(day: Day, grant: Grant, direction: Direction) -> [Text] {
  shifts = if direction is :down { grant.visit.guides } else { grant.visit.guides_up }
  shifts.map(shift => if shift < day.guides.size { day.guides[shift].name } else { "" })
}

// The entry has the party's part on this trip, and the guides who board after those in earlier
// cages.
pub spec fn is_entry(entry: Riders, id: Text, leg: Leg, guides: [Text], number: Int) -> Bool {
  part = leg.parts.get(number - leg.first_trip) else return false
  boarded = leg.parts[..number - leg.first_trip].sum(earlier => earlier.guides)
  entry.id == id
    and entry.adults == part.adults
    and entry.children == part.children
    and 0 <= boarded
    and boarded + part.guides <= guides.size
    and entry.guides == guides[boarded..boarded + part.guides]
}

pub spec fn people_on(grants: [Grant], direction: Direction, number: Int) -> Int {
  grants.sum(grant => riders_on(leg_of(grant, direction), number))
}

// The trip is this one of the timetable. It lists each party in the cage once, and no other.
pub spec fn is_trip(trip: Trip, day: Day, grants: [Grant], number: Int) -> Bool {
  aboard = grants.filter(grant => riders_on(leg_of(grant, trip.direction), number) > 0)
  timetable(day.mine, trip.direction).get(number) == trip.at
    and trip.people == people_on(grants, trip.direction, number)
    and trip.parties.size == aboard.size
    and every i, grant in aboard {
      is_entry(
        trip.parties[i],
        grant.request.id,
        leg_of(grant, trip.direction),
        boarding_order(day, grant, trip.direction),
        number,
      )
    }
}

// Going by the sheet alone, the cage isn't overfull, and nobody rides without an adult of their
// own. Just as many more people as it calls free could get in.
pub spec fn is_safe_to_load(trip: Trip, mine: Mine) -> Bool {
  trip.people == trip.parties.sum(entry => entry.adults + entry.children + entry.guides.size)
    and trip.parties.all(entry => entry.adults >= 1)
    and trip.free_seats >= 0
    and fits_cage(mine, trip.at, trip.people + trip.free_seats)
    and not fits_cage(mine, trip.at, trip.people + trip.free_seats + 1)
    and trip.at.minute + mine.ride_minutes <= mine.closing.minute
}

pub spec fn shows_only_planned_trips(trips: [Trip], plan: Plan) -> Bool {
  every trip in trips {
    trip.people > 0 and any number in 0..timetable(plan.day.mine, trip.direction).size {
      is_trip(trip, plan.day, plan.grants, number)
    }
  }
}

pub spec fn shows_every_trip(trips: [Trip], plan: Plan, direction: Direction) -> Bool {
  every number, at in timetable(plan.day.mine, direction) {
    if people_on(plan.grants, direction, number) > 0 {
      any trip in trips { trip.direction == direction and trip.at == at }
    }
  }
}

// No trip is listed twice. In one minute, the ride up comes first.
pub spec fn are_in_order(trips: [Trip]) -> Bool {
  every j in 0..trips.size {
    every i in 0..j {
      trips[i].at.minute < trips[j].at.minute
        or trips[i].at == trips[j].at and trips[i].direction is :up and trips[j].direction is :down
    }
  }
}

pub spec fn sent_down(trips: [Trip]) -> Int {
  trips.sum(trip => if trip.direction is :down { trip.people } else { -trip.people })
}

pub spec fn count_who_is_below(trips: [Trip]) -> Bool {
  every i, trip in trips { trip.left_below == sent_down(trips[..i + 1]) }
}

pub spec fn are_times_of(times: Times, mine: Mine, grant: Grant) -> Bool {
  up = grant.visit.up.parts
  times.down == grant.visit.down.parts.map(part => part.at)
    and times.up == up.map(part => part.at)
    and times.back.minute == up[up.size - 1].at.minute + mine.ride_minutes
}

pub spec fn is_line_for(line: Granted, day: Day, grant: Grant) -> Bool {
  line.id == grant.request.id
    and are_times_of(line.times, day.mine, grant)
    and line.guides == boarding_order(day, grant, :down)
}

pub spec fn shows_grants(sheet: Sheet, plan: Plan) -> Bool {
  sheet.granted.size == plan.grants.size
    and (every grant in plan.grants {
      any line in sheet.granted { is_line_for(line, plan.day, grant) }
    })
    and every line in sheet.granted {
      any grant in plan.grants { is_line_for(line, plan.day, grant) }
    }
}

pub spec fn shows_refusals(sheet: Sheet, plan: Plan) -> Bool {
  sheet.refused.size == plan.refusals.size and every i, refusal in plan.refusals {
    line = sheet.refused[i]
    line.id == refusal.request.id
      and line.reason == refusal.reason
      and line.alternatives.size == refusal.alternatives.size
      and every j, grant in refusal.alternatives {
        are_times_of(line.alternatives[j], plan.day.mine, grant)
      }
  }
}
