// Why the trips on the sheet are those of the plan.
part of sheet

// `after` is the trip `before`, with the leg's part in it if it has one.
spec fn is_boarded(
  after: Trip,
  before: Trip,
  id: Text,
  leg: Leg,
  guides: [Text],
  number: Int,
) -> Bool {
  if not 0 <= number - leg.first_trip < leg.parts.size { return after == before }
  entry = after.parties.last() else return false
  after.at == before.at
    and after.direction == before.direction
    and after.people == before.people + riders_on(leg, number)
    and after.free_seats == before.free_seats - riders_on(leg, number)
    and after.parties == before.parties + [entry]
    and is_entry(entry, id, leg, guides, number)
}

spec fn is_loaded(trip: Trip, day: Day, grants: [Grant], number: Int) -> Bool {
  opaque
  is_trip(trip, day, grants, number)
    and trip.people == trip.parties.sum(entry => entry.adults + entry.children + entry.guides.size)
    and trip.parties.all(entry => entry.adults >= 1)
    and trip.people + trip.free_seats == day.mine.assignable_seats(trip.at)
    and (trip.people == 0 or trip.at.minute + day.mine.ride_minutes <= day.mine.closing.minute)
}

spec fn are_loaded(trips: [Trip], day: Day, grants: [Grant], direction: Direction) -> Bool {
  trips.size == timetable(day.mine, direction).size and every number, trip in trips {
    trip.direction == direction and is_loaded(trip, day, grants, number)
  }
}

proof fn stays_loaded(
  after: Trip,
  before: Trip,
  day: Day,
  grants: [Grant],
  grant: Grant,
  number: Int,
) {
  spec leg = leg_of(grant, before.direction)

  require is_loaded(before, day, grants, number)
    and safety.is_round_trip(day.mine, grant.request, grant.visit)
  require is_boarded(
    after,
    before,
    grant.request.id,
    leg,
    boarding_order(day, grant, before.direction),
    number,
  )

  claim is_loaded(after, day, grants + [grant], number)

  prove is_trip(after, day, grants + [grant], number)
}

proof fn are_fit_to_print(trips: [Trip], plan: Plan, direction: Direction) {
  require are_loaded(trips, plan.day, plan.grants, direction)
  claim every number, trip in trips { trip.at == timetable(plan.day.mine, direction)[number] }
  claim trips.all_distinct(trip => trip.at.minute)
  claim every trip in trips { trip.people == 0 or is_safe_to_load(trip, plan.day.mine) }

  prove every number, trip in trips {
    is_trip(trip, plan.day, plan.grants, number)
      and (trip.people == 0 or is_safe_to_load(trip, plan.day.mine))
  } by {
    prove is_loaded(trip, plan.day, plan.grants, number)
    prove safety.fits_cage(plan.day.mine, trip.at, trip.people)
  }
}
