// Settles the promised requests, in five rounds, before any other request has its turn.
import ./clock { Time }
import ./day { Day, Request }
import ./fairness { could_add, is_valid_day }
import ./keeping { are_honored, could_keep, is_allowed_by, is_honored, round_for }
import ./ledger { Ledger, admits_just_what_is_safe, admits_whatever_is_safe }
import ./precedence { are_in_order, has_grown, promised_requests }
import ./promises { Promise, Promises, Ride }
import ./safety
import ./search { Reason, ShiftChoice, Terms }
import ./split { Cage }
import ./standing { as_it_stands }
import ./turns { RefusedRequest, answers, are_justified }
import ./visit { Grant, Visit }

part proofs/rounds

// The rounds that README.md describes. Each is for the parties that are still unsettled.
pub table Round | number: Int | keeps_cages: Bool {
  as_it_stands  | 1           | true   // The promised visit, unchanged.
  own_guides    | 2           | true   // Only promised seats, and only promised guides.
  any_guides    | 3           | true   // Only promised seats.
  own_times     | 4           | false  // Any seats within the promised times.
  any_time      | 5           | false  // Any seats within the request's times, or else a refusal.
}

// Returns every shift of every promised guide.
fn promised_shifts(ledger: Ledger, promise: Promise) -> Set<Size> {
  claim every shift: Size {
    result.has(shift)
      == (shift < ledger.day.guides.size
        and promise.down.guides.has(safety.guide_of(ledger.day, shift)))
  }

  var shifts = Set<Size>()
  for name in promise.down.guides { shifts.extend(ledger.roster.shifts_of(name)) }
  shifts
}

// Leaves each cage only the free seats that the party was promised there.
fn promised_seats(cages: [Cage], ride: Ride) -> List<Cage> {
  claim result.size == cages.size and every trip, cage in result {
    cage.at == cages[trip].at
      and cage.free == min(cages[trip].free, keeping.seats_promised(ride, cage.at))
  }

  cages.map(cage => {
    promised = ride.parts.sum(part => if part.at == cage.at { part.riders() } else { 0 })
    Cage { ..cage, free: min(cage.free, promised) }
  })
}

// Returns the best visit that takes no seat that the party wasn't promised.
fn in_promised_cages(
  ledger: Ledger,
  request: Request,
  promise: Promise,
  take shifts: ShiftChoice,
) -> Visit? {
  claim if result is some(visit) { fits_promise(ledger, request, promise, old shifts, visit) }
  claim every visit: Visit {
    if fits_promise(ledger, request, promise, old shifts, visit) { result is not none }
  }

  descents = promised_seats(ledger.descents, promise.down)
  ascents = promised_seats(ledger.ascents, promise.up)
  search.best_visit(ledger, request, Terms { descents, ascents, shifts }) catch _ { none }
}

// Narrows the request to the promised times. It's none if they have no time down in common.
fn within_promise(request: Request, promise: Promise) -> Request? {
  down = promise.down.parts
  earliest = Time { minute: max(request.earliest.minute, down[0].at.minute) }
  latest = Time { minute: min(request.latest.minute, down[down.size - 1].at.minute) }
  back_by = Time { minute: min(promise.back.minute, (request.back_by else promise.back).minute) }
  if earliest.minute > latest.minute { return none }
  Request { ..request, earliest, latest, back_by }
}

// Returns the best visit that's within both the request's times and the promised ones.
fn at_promised_times(ledger: Ledger, request: Request, promise: Promise) -> Visit? {
  claim if result is some(visit) { ledger.admits(request, visit) }

  narrowed = try within_promise(request, promise)
  terms = Terms.any_seats(ledger, :preferably(promised_shifts(ledger, promise)))
  search.best_visit(ledger, narrowed, terms) catch _ { none }
}

// Returns the best visit within the request's times, or else fails with the reason to refuse it.
fn at_any_time(ledger: Ledger, request: Request, promise: Promise) -> Visit fails Reason {
  claim if succeeds { ledger.admits(request, result) }
  claim if fails { not could_add(ledger.day, ledger.grants, request) }

  proof admits_just_what_is_safe(ledger, request)
  terms = Terms.any_seats(ledger, :preferably(promised_shifts(ledger, promise)))
  search.best_visit(ledger, request, terms)
}

// Returns the visit that the round gives the party, or none if it has to wait for the next round.
// It fails if the party is refused, which only happens in the last.
fn visit_in(round: Round, ledger: Ledger, promises: Promises, request: Request) -> Visit?
    fails Reason {
  proved require promises.has(request.id)
  claim if fails {
    round is :any_time and not could_add(ledger.day, ledger.grants, request)
  }

  claim if succeeds and result is some(visit) {
    ledger.admits(request, visit)
      and if round.keeps_cages {
        is_allowed_by(ledger.day, promises, Grant { request, visit }, round)
      }
  }

  claim if succeeds and result is none {
    round is not :any_time and if round.keeps_cages { has_no_way(ledger, promises, request, round) }
  }

  promise = promises[request.id]
  match round {
    :as_it_stands => as_it_stands(ledger, request, promise)
    :own_guides | :any_guides if has_grown(promises, request) => none
    :own_guides =>
      in_promised_cages(ledger, request, promise, :only(promised_shifts(ledger, promise)))
    :any_guides =>
      in_promised_cages(ledger, request, promise, :preferably(promised_shifts(ledger, promise)))
    :own_times => at_promised_times(ledger, request, promise)
    :any_time => at_any_time(ledger, request, promise)
  }
}

// Gives each waiting party its turn in the round, and returns those that are still unsettled.
fn run(
  round: Round,
  edit ledger: Ledger,
  promises: Promises,
  waiting: [Request],
  edit refused: List<RefusedRequest>,
) -> List<Request> {
  proved require is_after(round.number - 1, ledger.day, promises, ledger.grants, refused, waiting)
  claim ledger.day == old ledger.day and (old ledger.grants).is_prefix_of(ledger.grants)
  claim is_after(round.number, ledger.day, promises, ledger.grants, refused, result)
  claim if round.keeps_cages {
    every grant in ledger.grants { is_allowed_by(ledger.day, promises, grant, round) }
  }

  spec day = copy ledger.day
  var unsettled = List<Request>()
  for turn, request in waiting {
    invariant are_accounted(day, promises, ledger.grants, refused, unsettled, waiting[turn..])
    invariant is_partway(round, day, promises, ledger.grants, refused, unsettled, waiting[..turn])

    offer = visit_in(round, ledger, promises, request) catch reason {
      refused.push(RefusedRequest { request, reason })
      continue
    }

    if offer is some(visit) {
      grant = Grant { request, visit }
      proof stay_hopeless(day, ledger.grants, grant, refused)
      proof all_stay_honored(day, promises, ledger.grants, grant, unsettled, round)
      ledger.book(grant)
    } else {
      proof is_fairly_passed_over(ledger, promises, waiting[..turn], request, round)
      unsettled.push(request)
    }
  }

  proof all_are_honored(day, promises, ledger.grants, refused, unsettled, round)
  proof earlier_rounds_last(day, promises, old ledger.grants, ledger.grants, round.number - 1)
  unsettled
}

// Grants or refuses each promised request, and returns the refused ones.
pub fn settle(edit ledger: Ledger, promises: Promises) -> List<RefusedRequest> {
  proved require is_valid_day(ledger.day) and ledger.grants.is_empty()
  claim ledger.day == old ledger.day
  claim every round: Round {
    if round.keeps_cages { are_honored(ledger.day, promises, ledger.grants, round) }
  }

  claim are_justified(ledger.day, promises, ledger.grants, result)
  claim every grant in ledger.grants { promises.has(grant.request.id) }
  claim every request in ledger.day.requests {
    answers(ledger.grants, result, request) == Int(promises.has(request.id))
  }

  var waiting = promised_requests(ledger.day, promises), refused = List<RefusedRequest>()
  for done, round in Round.all {
    invariant ledger.day == old ledger.day
    invariant is_after(done, ledger.day, promises, ledger.grants, refused, waiting)

    waiting = run(round, edit ledger, promises, waiting, edit refused)
  }

  prove every each in refused {
    ledger.grants.filter(grant => fairness.may_crowd_out(promises, grant.request, each.request))
      == ledger.grants
  }

  refused
}
