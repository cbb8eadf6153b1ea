// What holds while the promised requests are being settled.
part of rounds

// Each promised request is granted, refused, passed over or still to come, just once. No other
// request is.
spec fn are_accounted(
  day: Day,
  promises: Promises,
  grants: [Grant],
  refused: [RefusedRequest],
  passed: [Request],
  to_come: [Request],
) -> Bool {
  grants.all(grant => day.requests.has(grant.request) and promises.has(grant.request.id))
    and refused.all(each => day.requests.has(each.request) and promises.has(each.request.id))
    and passed.all(request => day.requests.has(request) and promises.has(request.id))
    and to_come.all(request => day.requests.has(request) and promises.has(request.id))
    and every request in day.requests {
      grants.count(grant => grant.request == request)
          + refused.count(each => each.request == request)
          + passed.count(each => each == request)
          + to_come.count(each => each == request)
        == Int(promises.has(request.id))
    }
}

spec fn are_hopeless(day: Day, grants: [Grant], refused: [RefusedRequest]) -> Bool {
  every each in refused { not could_add(day, grants, each.request) }
}

proof fn stay_hopeless(day: Day, grants: [Grant], extra: Grant, refused: [RefusedRequest]) {
  require are_hopeless(day, grants, refused)
  claim are_hopeless(day, grants + [extra], refused)

  prove every each in refused { not could_add(day, grants + [extra], each.request) } by {
    fairness.never_fits_again(day, grants, extra, each.request)
  }
}

// Each grant is from an earlier round, or is for one of those who have had their turn in this one.
spec fn are_ahead(
  day: Day,
  promises: Promises,
  grants: [Grant],
  round: Round,
  had_turn: [Request],
) -> Bool {
  every grant in grants {
    round_for(day, promises, grant) is some(own)
      and (own.number < round.number or own == round and had_turn.has(grant.request))
  }
}

// Where things stand once so many rounds are done.
spec fn is_after(
  done: Int,
  day: Day,
  promises: Promises,
  grants: [Grant],
  refused: [RefusedRequest],
  waiting: [Request],
) -> Bool {
  are_accounted(day, promises, grants, refused, [], waiting)
    and are_in_order(day, promises, waiting)
    and are_hopeless(day, grants, refused)
    and (if done == Round.any_time.number { waiting.size == 0 } else { refused.size == 0 })
    and are_honored_through(done, day, promises, grants)
    and every next: Round {
      if next.keeps_cages and next.number > done { are_ahead(day, promises, grants, next, []) }
    }
}

spec fn are_honored_through(done: Int, day: Day, promises: Promises, grants: [Grant]) -> Bool {
  every past: Round {
    if past.keeps_cages and past.number <= done { are_honored(day, promises, grants, past) }
  }
}

// Where things stand once some of the parties have had their turn in the round.
spec fn is_partway(
  round: Round,
  day: Day,
  promises: Promises,
  grants: [Grant],
  refused: [RefusedRequest],
  unsettled: [Request],
  had_turn: [Request],
) -> Bool {
  are_in_order(day, promises, unsettled)
    and unsettled.all(each => had_turn.has(each))
    and are_hopeless(day, grants, refused)
    and (if round is :any_time { unsettled.size == 0 } else { refused.size == 0 })
    and if round.keeps_cages {
      are_ahead(day, promises, grants, round, had_turn)
        and every each in unsettled { is_honored(day, promises, grants, each, round) }
    }
}

// No later grant makes room for what an earlier round couldn't give.
proof fn earlier_rounds_last(
  day: Day,
  promises: Promises,
  grants: [Grant],
  later: [Grant],
  done: Int,
) {
  require are_honored_through(done, day, promises, grants) and grants.is_prefix_of(later)
  claim are_honored_through(done, day, promises, later)

  prove every past: Round {
    if past.keeps_cages and past.number <= done { are_honored(day, promises, later, past) }
  } by {
    keeping.outlast(day, promises, grants, later, past)
  }
}

// The ledger has no room for any visit that the round allows the party.
spec fn has_no_way(ledger: Ledger, promises: Promises, request: Request, round: Round) -> Bool {
  every visit: Visit {
    not (ledger.admits(request, visit)
      and is_allowed_by(ledger.day, promises, Grant { request, visit }, round))
  }
}

proof fn is_fairly_passed_over(
  ledger: Ledger,
  promises: Promises,
  had_turn: [Request],
  request: Request,
  round: Round,
) {
  require if round.keeps_cages {
    has_no_way(ledger, promises, request, round)
      and are_ahead(ledger.day, promises, ledger.grants, round, had_turn)
  }

  require had_turn.all(each => keeping.goes_before(ledger.day, promises, each, request))
  claim if round.keeps_cages {
    is_honored(ledger.day, promises, ledger.grants, request, round)
  }

  if not round.keeps_cages { return }
  day = ledger.day
  prove keeping.kept_before(day, promises, ledger.grants, request, round) == ledger.grants
  prove every visit: Visit {
    if safety.is_safe(day, ledger.grants + [Grant { request, visit }]) {
      ledger.admits(request, visit)
    }
  } by {
    admits_whatever_is_safe(ledger, Grant { request, visit })
  }

  prove not could_keep(day, promises, ledger.grants, request, round)
}

proof fn all_stay_honored(
  day: Day,
  promises: Promises,
  grants: [Grant],
  extra: Grant,
  requests: [Request],
  round: Round,
) {
  require every request in requests {
    if round.keeps_cages { is_honored(day, promises, grants, request, round) }
  }

  claim every request in requests {
    if round.keeps_cages { is_honored(day, promises, grants + [extra], request, round) }
  } by {
    keeping.stays_honored(day, promises, grants, extra, request, round)
  }
}

// Whoever isn't still unsettled has a visit that the round allows.
proof fn all_are_honored(
  day: Day,
  promises: Promises,
  grants: [Grant],
  refused: [RefusedRequest],
  unsettled: [Request],
  round: Round,
) {
  require are_accounted(day, promises, grants, refused, unsettled, [])
  require if round.keeps_cages {
    refused.size == 0
      and (every grant in grants { is_allowed_by(day, promises, grant, round) })
      and every request in unsettled { is_honored(day, promises, grants, request, round) }
  }

  claim if round.keeps_cages { are_honored(day, promises, grants, round) }

  if not round.keeps_cages { return }
  prove every request in day.requests {
    if promises.has(request.id) { is_honored(day, promises, grants, request, round) }
  } by {
    if not unsettled.has(request) { prove grants.any(grant => grant.request == request) }
  }
}

// The party could have the visit, in its promised cages and with this choice of shifts.
spec fn fits_promise(
  ledger: Ledger,
  request: Request,
  promise: Promise,
  shifts: ShiftChoice,
  visit: Visit,
) -> Bool {
  ledger.admits(request, visit)
    and keeping.is_in_promised_cages(visit, promise)
    and shifts.allows(visit.guides)
}
