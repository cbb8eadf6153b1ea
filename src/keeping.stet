// What it means to keep a promise, and to report one that's changed. As in safety.stet, only claims
// use these definitions, and they call none of the planner's code but `as_read`.
import ./changes { Change, ChangeKind }
import ./clock { Time }
import ./day { Day, Mine, Request }
import ./names { as_read }
import ./promises { Promise, Promises, Ride }
import ./rounds { Round }
import ./safety { guide_of, is_safe, riders }
import ./sheet { Sheet, Times }
import ./visit { Grant, Leg, Visit }

part proofs/keeping

// The earlier sheet granted an id that's the same name as this one.
pub spec fn was_granted(earlier: Sheet, id: Text) -> Bool {
  any line in earlier.granted { as_read(line.id) == as_read(id) }
}

// The leg has the ride's cages, with the same adults, children and named guides in each.
pub spec fn is_ride(day: Day, leg: Leg, shifts: [Size], ride: Ride) -> Bool {
  leg.parts == ride.parts and shifts.size == ride.guides.size and every i, shift in shifts {
    shift < day.guides.size and as_read(day.guides[shift].name) == ride.guides[i]
  }
}

pub spec fn is_as_promised(day: Day, visit: Visit, promise: Promise) -> Bool {
  is_ride(day, visit.down, visit.guides, promise.down)
    and is_ride(day, visit.up, visit.guides_up, promise.up)
}

pub spec fn has_no_spare_guide(mine: Mine, request: Request, visit: Visit) -> Bool {
  if request.kind is :crew { return visit.guides.size == 0 }
  (visit.guides.size - 1) * mine.visitors_per_guide < request.adults + request.children
}

// The grant is the party's promised visit, as it stands.
pub spec fn is_kept(day: Day, promises: Promises, grant: Grant) -> Bool {
  promise = promises.get(grant.request.id) else return false
  is_as_promised(day, grant.visit, promise)
    and has_no_spare_guide(day.mine, grant.request, grant.visit)
}

pub spec fn is_larger(promises: Promises, request: Request) -> Bool {
  promise = promises.get(request.id) else return false
  request.adults + request.children > promise.down.parts.sum(part => part.adults + part.children)
}

pub spec fn seats_promised(ride: Ride, at: Time) -> Int {
  ride.parts.sum(part => if part.at == at { riders(part) } else { 0 })
}

// No cage has more of the party than it was promised there, counting guides.
pub spec fn is_in_promised_cages(visit: Visit, promise: Promise) -> Bool {
  visit.down.parts.all(part => riders(part) <= seats_promised(promise.down, part.at))
    and visit.up.parts.all(part => riders(part) <= seats_promised(promise.up, part.at))
}

pub spec fn has_only_promised_guides(day: Day, visit: Visit, promise: Promise) -> Bool {
  every shift in visit.guides { promise.down.guides.has(guide_of(day, shift)) }
}

// How closely the grant keeps its promise, as the first round that allows it. It's none unless
// that's one of the rounds that keep a party in its promised cages.
pub spec fn round_for(day: Day, promises: Promises, grant: Grant) -> Round? {
  promise = promises.get(grant.request.id) else return none
  if is_kept(day, promises, grant) { return :as_it_stands }
  if is_larger(promises, grant.request) or not is_in_promised_cages(grant.visit, promise) {
    return none
  }

  if has_only_promised_guides(day, grant.visit, promise) { :own_guides } else { :any_guides }
}

// The grant keeps its promise at least as closely as the round does.
pub spec fn is_allowed_by(day: Day, promises: Promises, grant: Grant, round: Round) -> Bool {
  round_for(day, promises, grant) is some(own) and own.number <= round.number
}

// Higher priorities go first, and then the order listed in the day.
pub spec fn ranks_above(day: Day, a: Request, b: Request) -> Bool {
  if a.priority != b.priority { return a.priority > b.priority }
  (day.requests.find(a) else 0) < (day.requests.find(b) else 0)
}

// Parties that have grown go last.
pub spec fn goes_before(day: Day, promises: Promises, a: Request, b: Request) -> Bool {
  if is_larger(promises, a) != is_larger(promises, b) { return is_larger(promises, b) }
  ranks_above(day, a, b)
}

// A visit that the round allows the party could be added to these grants.
pub spec fn could_keep(
  day: Day,
  promises: Promises,
  grants: [Grant],
  request: Request,
  round: Round,
) -> Bool {
  opaque
  any visit: Visit {
    is_allowed_by(day, promises, Grant { request, visit }, round)
      and is_safe(day, grants + [Grant { request, visit }])
  }
}

// The grants that keep their promises more closely than the round does, or as closely and go first.
pub spec fn kept_before(
  day: Day,
  promises: Promises,
  grants: [Grant],
  request: Request,
  round: Round,
) -> [Grant] {
  grants.filter(grant => {
    round_for(day, promises, grant) is some(own)
      and (own.number < round.number
        or own == round and goes_before(day, promises, grant.request, request))
  })
}

// If the round allows the party a visit alongside those kept before it, it gets one that's as
// close.
pub spec fn is_honored(
  day: Day,
  promises: Promises,
  grants: [Grant],
  request: Request,
  round: Round,
) -> Bool {
  opaque
  if could_keep(day, promises, kept_before(day, promises, grants, request, round), request, round) {
    grants.any(grant => grant.request == request and is_allowed_by(day, promises, grant, round))
  }
}

pub spec fn are_honored(day: Day, promises: Promises, grants: [Grant], round: Round) -> Bool {
  every request in day.requests {
    if promises.has(request.id) { is_honored(day, promises, grants, request, round) }
  }
}

pub spec fn has_promised_times(mine: Mine, visit: Visit, promise: Promise) -> Bool {
  visit.down.parts.map(part => part.at) == promise.down.parts.map(part => part.at)
    and visit.up.parts.map(part => part.at) == promise.up.parts.map(part => part.at)
    and visit.up.parts[visit.up.parts.size - 1].at.minute + mine.ride_minutes == promise.back.minute
}

// How the party's visit differs from its promise, if it does.
pub spec fn change_for(day: Day, promises: Promises, grants: [Grant], id: Text) -> ChangeKind? {
  granted = grants.first_where(grant => grant.request.id == id)
  promise = promises.get(id) else return if granted is none { none } else { :added }
  if not day.requests.any(request => request.id == id) { return :cancelled }
  grant = granted else return :dropped
  if not has_promised_times(day.mine, grant.visit, promise) { return :moved }
  if is_as_promised(day, grant.visit, promise) { none } else { :revised }
}

pub spec fn is_promised_time(was: Times?, promise: Promise?) -> Bool {
  promised = promise else return was is none
  was is some(times)
    and times.down == promised.down.parts.map(part => part.at)
    and times.up == promised.up.parts.map(part => part.at)
    and times.back == promised.back
}

pub spec fn is_true_row(day: Day, promises: Promises, grants: [Grant], row: Change) -> Bool {
  change_for(day, promises, grants, row.id) == row.change
    and is_promised_time(row.was, promises.get(row.id))
}

// Each party whose visit differs has one row, which says how, and no other party has any.
pub spec fn lists_what_differs(
  day: Day,
  promises: Promises,
  grants: [Grant],
  changes: [Change],
) -> Bool {
  changes.all(row => is_true_row(day, promises, grants, row)) and every id: Text {
    changes.count(row => row.id == id) == Int(change_for(day, promises, grants, id) is not none)
  }
}
