// Rebuilds a promised visit from the day's trips and shifts, to see whether it still stands.
import ./day { Day, Request, Timetable }
import ./keeping
import ./ledger { Ledger }
import ./promises { Promise, Ride }
import ./safety
import ./vetting { can_book }
import ./visit { Leg, Visit }

part proofs/standing

// Of the guide's shifts that last from `start` to `end`, returns the one that ends first.
fn covering_shift(ledger: Ledger, name: Text, start: Int, end: Int) -> Size? {
  claim if result is some(shift) { is_covering(ledger.day, shift, name, start, end) }
  claim every shift: Size {
    if is_covering(ledger.day, shift, name, start, end) { result is not none }
  }

  shifts = ledger.roster.shifts_of(name)
  covering = shifts.filter(shift => ledger.day.guides[shift].covers(start, end))
  covering.min_by(shift => ledger.day.guides[shift].until.minute)
}

// Returns a shift for each promised guide who has one that covers the promised cages.
fn covering_shifts(ledger: Ledger, promise: Promise) -> Map<Text, Size> {
  claim are_covering(ledger.day, promise, result)

  start = promise.down.parts[0].at.minute
  end = promise.up.parts[promise.up.parts.size - 1].at.minute + ledger.day.mine.ride_minutes
  var shifts = Map<Text, Size>()
  for name in promise.down.guides {
    if covering_shift(ledger, name, start, end) is some(shift) { shifts[name] = shift }
  }

  shifts
}

// Returns the ride's leg and its guides' shifts, if the day still has its first trip, and each
// guide has a shift.
fn on_the_day(ride: Ride, timetable: Timetable, shifts: Map<Text, Size>) -> (Leg, List<Size>)? {
  claim if result is some((leg, listed)) {
    leg.parts == ride.parts and are_listed(listed, ride.guides, shifts)
  }

  claim every trip, at in timetable {
    if at == ride.parts[0].at and ride.guides.all(name => shifts.has(name)) {
      result is some((leg, _)) and leg.first_trip == trip
    }
  }

  first_trip = try timetable.find(ride.parts[0].at)
  if not ride.guides.all(name => shifts.has(name)) { return none }
  (Leg { first_trip, parts: ride.parts }, ride.guides.map(name => shifts[name]))
}

// Returns the promised visit, if the party can still have it.
pub fn as_it_stands(ledger: Ledger, request: Request, promise: Promise) -> Visit? {
  claim if result is some(visit) {
    ledger.admits(request, visit)
      and keeping.is_as_promised(ledger.day, visit, promise)
      and keeping.has_no_spare_guide(ledger.day.mine, request, visit)
  }

  claim every visit: Visit {
    if ledger.admits(request, visit)
        and keeping.is_as_promised(ledger.day, visit, promise)
        and keeping.has_no_spare_guide(ledger.day.mine, request, visit) {
      result is not none
    }
  }

  mine = ledger.day.mine
  shifts = covering_shifts(ledger, promise)
  prove every other: Visit {
    if ledger.admits(request, other) and keeping.is_as_promised(ledger.day, other, promise) {
      promise.down.guides.all(name => shifts.has(name))
        and promise.up.guides.all(name => shifts.has(name))
    }
  }

  (down, shifts_down) = try on_the_day(promise.down, mine.descents, shifts)
  (up, shifts_up) = try on_the_day(promise.up, mine.ascents, shifts)
  visit = Visit { down, up, guides: shifts_down, guides_up: shifts_up }
  prove keeping.is_as_promised(ledger.day, visit, promise)
  prove every other: Visit {
    if ledger.admits(request, other) and keeping.is_as_promised(ledger.day, other, promise) {
      ledger.admits(request, visit)
    }
  } by {
    any_shifts_will_do(ledger, request, promise, shifts, other, visit)
  }

  if visit.guides.size == mine.guides_needed(request) and can_book(ledger, request, visit) {
    visit
  } else {
    none
  }
}
