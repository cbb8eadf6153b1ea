// A plan as the people at the shaft need it: trip by trip, with everyone named.
import json { Json }
import ./clock { Time }
import ./day { Day }
import ./hoist { Plan }
import ./search { Reason }
import ./visit { Direction, Grant, Leg }

pub data Riders { id: Text, adults: Int, children: Int, guides: List<Text> }

pub data Trip {
  at: Time,
  direction: Direction,
  people: Int,
  free_seats: Int,  // Not counting emergency seats.
  left_below: Int,  // Everyone sent down, less everyone sent up, by this trip and those before it.
  parties: List<Riders>,
}

// When each of a party's cages leaves, and when the last is back at the surface.
pub data Times { down: List<Time>, up: List<Time>, back: Time }

pub data Granted { id: Text, times: Times, guides: List<Text> }
pub data Refused { id: Text, reason: Reason, alternatives: List<Times> }

// The trips are those that carry anyone, in order of time.
pub data Sheet { trips: List<Trip>, granted: List<Granted>, refused: List<Refused> }

pub Sheet is Json

fn times_of(day: Day, grant: Grant) -> Times {
  Times {
    down: grant.visit.down.parts.map(part => part.at),
    up: grant.visit.up.parts.map(part => part.at),
    back: Time { minute: grant.visit.end(day.mine) },
  }
}

fn guide_names(day: Day, grant: Grant) -> List<Text> {
  grant.visit.guides.map(guide => day.guides[guide].name)
}

fn empty_trip(day: Day, at: Time, direction: Direction) -> Trip {
  free_seats = day.mine.assignable_seats(at)
  Trip { at, direction, people: 0, free_seats, left_below: 0, parties: [] }
}

// The guides board in the order given.
fn board(edit trips: List<Trip>, id: Str, leg: Leg, guides: [Text]) {
  var boarded = 0
  for i, part in leg.parts {
    edit trip = trips[leg.first_trip + i]
    trip.people += part.riders()
    trip.free_seats -= part.riders()
    names = copy guides[boarded..boarded + part.guides]
    trip.parties.push(Riders { id, adults: part.adults, children: part.children, guides: names })
    boarded += part.guides
  }
}

fn trips_of(plan: Plan) -> List<Trip> {
  var descents = plan.day.mine.descents.map(at => empty_trip(plan.day, at, :down))
  var ascents = plan.day.mine.ascents.map(at => empty_trip(plan.day, at, :up))
  for grant in plan.grants {
    guides = guide_names(plan.day, grant)
    board(edit descents, grant.request.id, grant.visit.down, guides)
    board(edit ascents, grant.request.id, grant.visit.up, guides.reversed())
  }

  var trips = ascents + descents, below = 0
  trips.retain(trip => trip.people > 0)
  trips.sort_by(trip => trip.at.minute)
  for edit trip in trips {
    below += match trip.direction {
      :down => trip.people
      :up => -trip.people
    }

    trip.left_below = below
  }

  trips
}

pub fn Sheet.new(plan: Plan) -> Sheet {
  var granted = plan.grants.map(grant => Granted {
    id: grant.request.id,
    times: times_of(plan.day, grant),
    guides: guide_names(plan.day, grant),
  })

  granted.sort_by(each => each.times.down[0].minute)

  refused = plan.refusals.map(refusal => Refused {
    id: refusal.request.id,
    reason: refusal.reason,
    alternatives: refusal.alternatives.map(grant => times_of(plan.day, grant)),
  })

  Sheet { trips: trips_of(plan), granted, refused }
}
