// A plan as the people at the shaft need it: trip by trip, with everyone named.
import json { Json }
import ./accuracy {
  are_in_order, boarding_order, is_entry, is_safe_to_load, is_trip, leg_of, sent_down, timetable,
}
import ./changes { Change }
import ./clock { Time }
import ./day { Count, Day }
import ../hoist { Plan }
import ./safety { riders_on }
import ./search { Reason }
import ./visit { Direction, Grant, Leg }

part proofs/sheet

pub data Riders { id: Text, adults: Count, children: Count, guides: List<Text> }

pub data Trip {
  at: Time,
  direction: Direction,
  people: Int,
  free_seats: Int,  // Not counting emergency seats.
  left_below: Int,  // Everyone sent down, less everyone sent up, by this trip and those before it.
  parties: List<Riders>,
}

// When each of a party's cages leaves, and when the last is back at the surface.
pub data Times { down: List<Time>, up: List<Time>, back: Time }

pub data Granted { id: Text, times: Times, guides: List<Text> }
pub data Refused { id: Text, reason: Reason, alternatives: List<Times> }

// The trips are those that carry anyone, in order of time.
pub data Sheet {
  trips: List<Trip>,
  granted: List<Granted>,
  refused: List<Refused>,
  changes: List<Change>? = none,  // Only for a day that was planned again.
}

pub Sheet is Json

fn planned_times(day: Day, grant: Grant) -> Times {
  Times {
    down: grant.visit.down.parts.map(part => part.at),
    up: grant.visit.up.parts.map(part => part.at),
    back: Time { minute: grant.visit.end(day.mine) },
  }
}

fn guide_names(day: Day, shifts: [Size]) -> List<Text> {
  shifts.map(shift => day.guides[shift].name)
}

fn empty_trip(day: Day, at: Time, direction: Direction) -> Trip {
  free_seats = day.mine.assignable_seats(at)
  Trip { at, direction, people: 0, free_seats, left_below: 0, parties: [] }
}

// The guides board in the order given.
fn board(edit trips: List<Trip>, id: Str, leg: Leg, guides: [Text]) {
  claim trips.size == old trips.size
  claim every number, trip in trips {
    is_boarded(trip, (old trips)[number], id, leg, guides, number)
  }

  var boarded = 0
  for i, part in leg.parts {
    invariant trips.size == old trips.size and boarded == leg.parts[..i].sum(each => each.guides)

    edit trip = trips[leg.first_trip + i]
    trip.people += part.riders()
    trip.free_seats -= part.riders()
    names = copy guides[boarded..boarded + part.guides]
    trip.parties.push(Riders { id, adults: part.adults, children: part.children, guides: names })
    boarded += part.guides
  }
}

// Returns every trip that goes one way, even if it's empty.
fn loaded_trips(plan: Plan, direction: Direction) -> List<Trip> {
  claim are_loaded(result, plan.day, plan.grants, direction)

  times = if direction is :down { plan.day.mine.descents } else { plan.day.mine.ascents }
  var trips = times.map(at => empty_trip(plan.day, at, direction))
  for i, grant in plan.grants {
    invariant are_loaded(trips, plan.day, plan.grants[..i], direction)

    spec before = trips
    id = grant.request.id
    visit = grant.visit
    match direction {
      :down => board(edit trips, id, visit.down, guide_names(plan.day, visit.guides))
      :up => board(edit trips, id, visit.up, guide_names(plan.day, visit.guides_up))
    }

    prove every number, trip in trips {
      is_loaded(trip, plan.day, plan.grants[..i] + [grant], number)
    } by {
      stays_loaded(trip, before[number], plan.day, plan.grants[..i], grant, number)
    }
  }

  trips
}

fn count_below(edit trips: List<Trip>) {
  claim trips.size == old trips.size
  claim every i, trip in trips {
    trip == Trip { ..(old trips)[i], left_below: trip.left_below }
  }

  claim accuracy.count_who_is_below(trips)

  var below = 0
  for i in 0..trips.size {
    invariant below == sent_down(trips[..i]) and accuracy.count_who_is_below(trips[..i])

    edit trip = trips[i]
    below += match trip.direction {
      :down => trip.people
      :up => -trip.people
    }

    trip.left_below = below
  }
}

fn trips_of(plan: Plan) -> List<Trip> {
  claim accuracy.shows_only_planned_trips(result, plan)
  claim accuracy.shows_every_trip(result, plan, :down)
    and accuracy.shows_every_trip(result, plan, :up)
  claim are_in_order(result) and accuracy.count_who_is_below(result)
  claim every trip in result { is_safe_to_load(trip, plan.day.mine) }

  ascents = loaded_trips(plan, :up)
  descents = loaded_trips(plan, :down)
  proof are_fit_to_print(ascents, plan, :up)
  proof are_fit_to_print(descents, plan, :down)

  var trips = ascents + descents
  prove every trip in trips { is_safe_to_load(trip, plan.day.mine) or trip.people == 0 }
  trips.retain(trip => trip.people > 0)
  prove trips.all_distinct(trip => (trip.at.minute, trip.direction is :down))
  trips.sort_by(trip => (trip.at.minute, trip.direction is :down))
  prove accuracy.shows_only_planned_trips(trips, plan)
  prove accuracy.shows_every_trip(trips, plan, :down)
    and accuracy.shows_every_trip(trips, plan, :up)
  count_below(edit trips)
  trips
}

pub fn Sheet.new(plan: Plan) -> Sheet {
  claim accuracy.shows_only_planned_trips(result.trips, plan)
  claim every direction: Direction { accuracy.shows_every_trip(result.trips, plan, direction) }
  claim are_in_order(result.trips) and accuracy.count_who_is_below(result.trips)
  claim every trip in result.trips { is_safe_to_load(trip, plan.day.mine) }
  claim accuracy.shows_grants(result, plan) and accuracy.shows_refusals(result, plan)
  claim result.changes == plan.changes

  var granted = plan.grants.map(grant => Granted {
    id: grant.request.id,
    times: planned_times(plan.day, grant),
    guides: guide_names(plan.day, grant.visit.guides),
  })

  granted.sort_by(each => each.times.down[0].minute)

  refused = plan.refusals.map(refusal => Refused {
    id: refusal.request.id,
    reason: refusal.reason,
    alternatives: refusal.alternatives.map(grant => planned_times(plan.day, grant)),
  })

  Sheet { trips: trips_of(plan), granted, refused, changes: plan.changes }
}

pub fn Sheet.to_json(self) -> Text {
  claim json.is_lossless<Sheet>() and json.means(result, self)

  json.pretty(json.encode(self)) + "\n"
}

// Reads what `to_json` wrote.
pub fn Sheet.from_json(source: [u8]) -> Sheet fails json.Error { json.decode_strict<Sheet>(source) }
