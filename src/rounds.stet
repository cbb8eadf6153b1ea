// Settles the promised requests, in five rounds, before any other request has its turn.
import ./clock { Time }
import ./day { Day, Request }
import ./fairness { is_valid_day, could_add }
import ./keeping { are_honored, could_keep, is_honored, round_for }
import ./ledger { Ledger, admits_whatever_is_safe, admits_just_what_is_safe }
import ./precedence { are_in_order, has_grown, promised_requests }
import ./promises { Promise, Promises, Ride }
import ./safety
import ./search { ShiftChoice, Terms }
import ./split { Cage }
import ./standing { as_it_stands }
import ./turns { RefusedRequest, answers, are_justified }
import ./visit { Grant, Visit }

part proofs/rounds

// Returns every shift of every promised guide.
fn promised_shifts(ledger: Ledger, promise: Promise) -> Set<Size> {
  claim every shift: Size {
    result.has(shift)
      == (shift < ledger.day.guides.size
        and promise.down.guides.has(safety.guide_of(ledger.day, shift)))
  }

  var shifts = Set<Size>()
  for name in promise.down.guides { shifts.extend(ledger.roster.shifts_of(name)) }
  shifts
}

// Leaves each cage only the free seats that the party was promised there.
fn promised_seats(cages: [Cage], ride: Ride) -> List<Cage> {
  claim result.size == cages.size and every trip, cage in result {
    cage.at == cages[trip].at
      and cage.free == min(cages[trip].free, keeping.seats_promised(ride, cage.at))
  }

  cages.map(cage => {
    promised = ride.parts.sum(part => if part.at == cage.at { part.riders() } else { 0 })
    Cage { ..cage, free: min(cage.free, promised) }
  })
}

// Returns the best visit that takes no seat that the party wasn't promised.
fn in_promised_cages(
  ledger: Ledger,
  request: Request,
  promise: Promise,
  only_own_guides: Bool,
) -> Visit? {
  claim if result is some(visit) {
    fits_promise(ledger, request, promise, only_own_guides, visit)
  }

  claim every visit: Visit {
    if fits_promise(ledger, request, promise, only_own_guides, visit) { result is not none }
  }

  descents = promised_seats(ledger.descents, promise.down)
  ascents = promised_seats(ledger.ascents, promise.up)
  own = promised_shifts(ledger, promise)
  shifts: ShiftChoice = if only_own_guides { :only(own) } else { :preferably(own) }
  search.best_visit(ledger, request, Terms { descents, ascents, shifts }) catch _ { none }
}

// The rounds that keep a party in its promised cages.
table Round    | number: Int {
  as_it_stands | 1
  own_guides   | 2
  any_guides   | 3
}

// Returns the visit that the round gives the party, if it allows any.
fn kept_visit(ledger: Ledger, promises: Promises, request: Request, round: Round) -> Visit? {
  proved require promises.has(request.id)
  claim if result is some(visit) {
    ledger.admits(request, visit)
      and round_for(ledger.day, promises, Grant { request, visit }) <= round.number
  }

  claim every visit: Visit {
    if ledger.admits(request, visit)
        and round_for(ledger.day, promises, Grant { request, visit }) <= round.number {
      result is not none
    }
  }

  promise = promises[request.id]
  if round is :as_it_stands { return as_it_stands(ledger, request, promise) }
  if has_grown(promises, request) { return none }
  in_promised_cages(ledger, request, promise, only_own_guides: round is :own_guides)
}

// One of the first three rounds. Returns the requests that are still unsettled.
fn keep_cages(
  edit ledger: Ledger,
  promises: Promises,
  waiting: [Request],
  round: Round,
) -> List<Request> {
  proved require are_accounted(ledger.day, promises, ledger.grants, [], waiting)
    and are_in_order(ledger.day, promises, waiting)
  proved require every grant in ledger.grants {
    round_for(ledger.day, promises, grant) < round.number
  }

  claim ledger.day == old ledger.day and (old ledger.grants).is_prefix_of(ledger.grants)
  claim are_accounted(ledger.day, promises, ledger.grants, [], result)
    and are_in_order(ledger.day, promises, result)
  claim every grant in ledger.grants { round_for(ledger.day, promises, grant) <= round.number }
  claim are_honored(ledger.day, promises, ledger.grants, round.number)

  spec day = copy ledger.day
  var unsettled = List<Request>()
  for i, request in waiting {
    invariant ledger.day == day and (old ledger.grants).is_prefix_of(ledger.grants)
    invariant are_accounted(day, promises, ledger.grants, unsettled, waiting[i..])
    invariant are_in_order(day, promises, unsettled)
      and unsettled.all(each => waiting[..i].has(each))
    invariant every grant in ledger.grants {
      round_for(day, promises, grant) < round.number
        or round_for(day, promises, grant) == round.number and waiting[..i].has(grant.request)
    }

    invariant every each in unsettled {
      is_honored(day, promises, ledger.grants, each, round.number)
    }

    if kept_visit(ledger, promises, request, round) is some(visit) {
      proof all_stay_honored(
        day,
        promises,
        ledger.grants,
        Grant { request, visit },
        unsettled,
        round.number,
      )
      ledger.book(Grant { request, visit })
    } else {
      prove keeping.kept_before(day, promises, ledger.grants, request, round.number)
        == ledger.grants
      prove every visit: Visit {
        if safety.is_safe(day, ledger.grants + [Grant { request, visit }]) {
          ledger.admits(request, visit)
        }
      } by {
        admits_whatever_is_safe(ledger, Grant { request, visit })
      }

      prove not could_keep(day, promises, ledger.grants, request, round.number)
      prove is_honored(day, promises, ledger.grants, request, round.number)
      unsettled.push(request)
    }
  }

  proof all_are_honored(day, promises, ledger.grants, unsettled, round.number)
  unsettled
}

// Narrows the request to the promised times. It's none if they have no time down in common.
fn within_promise(request: Request, promise: Promise) -> Request? {
  down = promise.down.parts
  earliest = Time { minute: max(request.earliest.minute, down[0].at.minute) }
  latest = Time { minute: min(request.latest.minute, down[down.size - 1].at.minute) }
  back_by = Time { minute: min(promise.back.minute, (request.back_by else promise.back).minute) }
  if earliest.minute > latest.minute { return none }
  Request { ..request, earliest, latest, back_by }
}

// Returns the best visit that's within both the request's times and the promised ones.
fn at_promised_times(ledger: Ledger, request: Request, promise: Promise) -> Visit? {
  claim if result is some(visit) { ledger.admits(request, visit) }

  narrowed = try within_promise(request, promise)
  terms = Terms.any_seats(ledger, :preferably(promised_shifts(ledger, promise)))
  search.best_visit(ledger, narrowed, terms) catch _ { none }
}

// The fourth round. Returns the requests that are still unsettled.
fn keep_times(edit ledger: Ledger, promises: Promises, waiting: [Request]) -> List<Request> {
  proved require are_accounted(ledger.day, promises, ledger.grants, [], waiting)
  claim ledger.day == old ledger.day and (old ledger.grants).is_prefix_of(ledger.grants)
  claim are_accounted(ledger.day, promises, ledger.grants, [], result)

  var unsettled = List<Request>()
  for i, request in waiting {
    invariant are_accounted(ledger.day, promises, ledger.grants, unsettled, waiting[i..])

    if at_promised_times(ledger, request, promises[request.id]) is some(visit) {
      ledger.book(Grant { request, visit })
    } else {
      unsettled.push(request)
    }
  }

  unsettled
}

// The last round.
fn move_or_refuse(
  edit ledger: Ledger,
  promises: Promises,
  waiting: [Request],
) -> List<RefusedRequest> {
  proved require are_accounted(ledger.day, promises, ledger.grants, [], waiting)
  claim ledger.day == old ledger.day and (old ledger.grants).is_prefix_of(ledger.grants)
  claim are_accounted(ledger.day, promises, ledger.grants, result.map(each => each.request), [])
  claim every each in result { not could_add(ledger.day, ledger.grants, each.request) }

  var refused = List<RefusedRequest>()
  for i, request in waiting {
    invariant are_accounted(
      ledger.day,
      promises,
      ledger.grants,
      refused.map(each => each.request),
      waiting[i..],
    )
    invariant every each in refused { not could_add(ledger.day, ledger.grants, each.request) }

    proof admits_just_what_is_safe(ledger, request)
    terms = Terms.any_seats(ledger, :preferably(promised_shifts(ledger, promises[request.id])))
    visit = search.best_visit(ledger, request, terms) catch reason {
      refused.push(RefusedRequest { request, reason })
      continue
    }

    prove every each in refused {
      not could_add(ledger.day, ledger.grants + [Grant { request, visit }], each.request)
    } by {
      fairness.never_fits_again(ledger.day, ledger.grants, Grant { request, visit }, each.request)
    }

    ledger.book(Grant { request, visit })
  }

  refused
}

// Grants or refuses each promised request, and returns the refused ones.
pub fn settle(edit ledger: Ledger, promises: Promises) -> List<RefusedRequest> {
  proved require is_valid_day(ledger.day) and ledger.grants.is_empty()
  claim ledger.day == old ledger.day
  claim every round in 1..=3 { are_honored(ledger.day, promises, ledger.grants, round) }
  claim are_justified(ledger.day, promises, ledger.grants, result)
  claim every grant in ledger.grants { promises.has(grant.request.id) }
  claim every request in ledger.day.requests {
    answers(ledger.grants, result, request) == Int(promises.has(request.id))
  }

  promised = promised_requests(ledger.day, promises)
  changed = keep_cages(edit ledger, promises, promised, :as_it_stands)
  spec after_first = copy ledger.grants
  unguided = keep_cages(edit ledger, promises, changed, :own_guides)
  spec after_second = copy ledger.grants
  unseated = keep_cages(edit ledger, promises, unguided, :any_guides)
  spec after_third = copy ledger.grants
  displaced = keep_times(edit ledger, promises, unseated)
  refused = move_or_refuse(edit ledger, promises, displaced)

  // No later grant makes room for what one of the first three rounds couldn't give.
  proof keeping.outlast(ledger.day, promises, after_first, ledger.grants, 1)
  proof keeping.outlast(ledger.day, promises, after_second, ledger.grants, 2)
  proof keeping.outlast(ledger.day, promises, after_third, ledger.grants, 3)

  prove every each in refused {
    ledger.grants.filter(grant => fairness.may_crowd_out(promises, grant.request, each.request))
      == ledger.grants
  }

  refused
}
