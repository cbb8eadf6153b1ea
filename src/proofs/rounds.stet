// What holds while the promised requests are being settled.
part of rounds

// Each promised request is granted, passed over or still to come, just once. No other request is.
spec fn are_accounted(
  day: Day,
  promises: Promises,
  grants: [Grant],
  passed: [Request],
  to_come: [Request],
) -> Bool {
  grants.all(grant => day.requests.has(grant.request) and promises.has(grant.request.id))
    and passed.all(request => day.requests.has(request) and promises.has(request.id))
    and to_come.all(request => day.requests.has(request) and promises.has(request.id))
    and every request in day.requests {
      grants.count(grant => grant.request == request)
          + passed.count(each => each == request)
          + to_come.count(each => each == request)
        == Int(promises.has(request.id))
    }
}

spec fn are_in_order(day: Day, promises: Promises, requests: [Request]) -> Bool {
  every j in 0..requests.size {
    every i in 0..j { goes_before(day, promises, requests[i], requests[j]) }
  }
}

proof fn all_stay_honored(
  day: Day,
  promises: Promises,
  grants: [Grant],
  extra: Grant,
  requests: [Request],
  round: Int,
) {
  require every request in requests {
    if promises.has(request.id) { is_honored(day, promises, grants, request, round) }
  }

  claim every request in requests {
    if promises.has(request.id) { is_honored(day, promises, grants + [extra], request, round) }
  } by {
    keeping.stays_honored(day, promises, grants, extra, request, round)
  }
}

// Whoever isn't still unsettled has a visit that the round allows.
proof fn all_are_honored(
  day: Day,
  promises: Promises,
  grants: [Grant],
  unsettled: [Request],
  round: Int,
) {
  require are_accounted(day, promises, grants, unsettled, [])
  require every grant in grants { round_for(day, promises, grant) <= round }
  require every request in unsettled { is_honored(day, promises, grants, request, round) }
  claim are_honored(day, promises, grants, round)

  prove every request in day.requests {
    if promises.has(request.id) { is_honored(day, promises, grants, request, round) }
  } by {
    if not unsettled.has(request) { prove grants.any(grant => grant.request == request) }
  }
}

// These are the shifts that were picked for the guides with these names.
spec fn are_listed(listed: [Size], names: [Text], shifts: Map<Text, Size>) -> Bool {
  listed.size == names.size and every i, name in names { shifts.get(name) == listed[i] }
}

// The shift is that guide's, and lasts from `start` to `end`.
spec fn is_covering(day: Day, shift: Size, name: Text, start: Int, end: Int) -> Bool {
  shift < day.guides.size
    and safety.guide_of(day, shift) == name
    and day.guides[shift].from.minute <= start
    and end <= day.guides[shift].until.minute
}

// Each shift covers the promised cages, and no promised guide who has such a shift is left out.
spec fn are_covering(day: Day, promise: Promise, shifts: Map<Text, Size>) -> Bool {
  start = promise.down.parts[0].at.minute
  end = promise.up.parts[promise.up.parts.size - 1].at.minute + day.mine.ride_minutes
  (every name, shift in shifts { is_covering(day, shift, name, start, end) })
    and every name in promise.down.guides {
      every shift: Size {
        if is_covering(day, shift, name, start, end) { shifts.has(name) }
      }
    }
}

// A guide is busy in all of their shifts or in none, so it doesn't matter which covering one is
// tried.
proof fn any_shifts_will_do(
  ledger: Ledger,
  request: Request,
  promise: Promise,
  shifts: Map<Text, Size>,
  other: Visit,
  visit: Visit,
) {
  require ledger.admits(request, other) and keeping.is_as_promised(ledger.day, other, promise)
  require are_covering(ledger.day, promise, shifts)
    and visit.down == other.down
    and visit.up == other.up
  require are_listed(visit.guides, promise.down.guides, shifts)
    and are_listed(visit.guides_up, promise.up.guides, shifts)
  claim ledger.admits(request, visit)

  day = ledger.day
  prove every i, shift in visit.guides {
    safety.guide_of(day, shift) == safety.guide_of(day, other.guides[i])
  }

  prove every shift in visit.guides_up { visit.guides.has(shift) }
  prove every shift in visit.guides { visit.guides_up.has(shift) }
  prove safety.is_guided(day, request, visit)
  prove every grant in ledger.grants { safety.are_compatible(day, visit, grant.visit) }
}

// Setting aside the parties that have grown loses nobody, and leaves both lists in order.
proof fn divides_in_order(day: Day, promises: Promises, requests: [Request]) {
  require every j in 0..requests.size {
    every i in 0..j { keeping.ranks_above(day, requests[i], requests[j]) }
  }

  spec no_larger = requests.filter(request => not keeping.is_larger(promises, request))
  spec larger = requests.filter(request => keeping.is_larger(promises, request))
  claim are_in_order(day, promises, no_larger) and are_in_order(day, promises, larger)
  claim every request: Request {
    no_larger.count(each => each == request) + larger.count(each => each == request)
      == requests.count(each => each == request)
  }

  decreases requests.size

  if requests.size > 0 {
    divides_in_order(day, promises, requests[..requests.size - 1])
    prove requests == requests[..requests.size - 1] + [requests[requests.size - 1]]
  }
}

// The party could have the visit, in its promised cages, and perhaps with only its promised guides.
spec fn fits_promise(
  ledger: Ledger,
  request: Request,
  promise: Promise,
  only_own_guides: Bool,
  visit: Visit,
) -> Bool {
  ledger.admits(request, visit)
    and keeping.is_in_promised_cages(visit, promise)
    and if only_own_guides { keeping.has_only_promised_guides(ledger.day, visit, promise) }
}
