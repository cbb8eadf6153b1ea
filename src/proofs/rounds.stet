// What holds while the promised requests are being settled.
part of rounds

// Each promised request is granted, passed over or still to come, just once. No other request is.
spec fn are_accounted(
  day: Day,
  promises: Promises,
  grants: [Grant],
  passed: [Request],
  to_come: [Request],
) -> Bool {
  grants.all(grant => day.requests.has(grant.request) and promises.has(grant.request.id))
    and passed.all(request => day.requests.has(request) and promises.has(request.id))
    and to_come.all(request => day.requests.has(request) and promises.has(request.id))
    and every request in day.requests {
      grants.count(grant => grant.request == request)
          + passed.count(each => each == request)
          + to_come.count(each => each == request)
        == Int(promises.has(request.id))
    }
}

proof fn all_stay_honored(
  day: Day,
  promises: Promises,
  grants: [Grant],
  extra: Grant,
  requests: [Request],
  round: Int,
) {
  require every request in requests {
    if promises.has(request.id) { is_honored(day, promises, grants, request, round) }
  }

  claim every request in requests {
    if promises.has(request.id) { is_honored(day, promises, grants + [extra], request, round) }
  } by {
    keeping.stays_honored(day, promises, grants, extra, request, round)
  }
}

// Whoever isn't still unsettled has a visit that the round allows.
proof fn all_are_honored(
  day: Day,
  promises: Promises,
  grants: [Grant],
  unsettled: [Request],
  round: Int,
) {
  require are_accounted(day, promises, grants, unsettled, [])
  require every grant in grants { round_for(day, promises, grant) <= round }
  require every request in unsettled { is_honored(day, promises, grants, request, round) }
  claim are_honored(day, promises, grants, round)

  prove every request in day.requests {
    if promises.has(request.id) { is_honored(day, promises, grants, request, round) }
  } by {
    if not unsettled.has(request) { prove grants.any(grant => grant.request == request) }
  }
}

// The party could have the visit, in its promised cages, and perhaps with only its promised guides.
spec fn fits_promise(
  ledger: Ledger,
  request: Request,
  promise: Promise,
  only_own_guides: Bool,
  visit: Visit,
) -> Bool {
  ledger.admits(request, visit)
    and keeping.is_in_promised_cages(visit, promise)
    and if only_own_guides { keeping.has_only_promised_guides(ledger.day, visit, promise) }
}
