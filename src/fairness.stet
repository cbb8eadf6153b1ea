// What makes a plan fair. As in safety.stet, only claims use these definitions, and they call none
// of the planner's code but `as_read`, which says when two names are the same.
import ./clock { Time }
import ./day { Day, Mine, Request }
import ./names { as_read }
import ./promises { Promises }
import ./safety { is_safe }
import ./visit { Grant, Visit }

part proofs/fairness

// The period is over by the first descent, and the mine is still open when the clock next shows its
// start.
spec fn is_on_wrong_morning(mine: Mine, from: Time, until: Time) -> Bool {
  mine.descents.size >= 1
    and until.minute <= mine.descents[0].minute
    and from.minute + 24 * 60 < mine.closing.minute
}

// The days that have to be planned. Any other is rejected.
pub spec fn is_valid_day(day: Day) -> Bool {
  claim if result { day.requests.all_distinct(request => request.id) }

  day.contracts.all_distinct(contract => as_read(contract.name))
    and day.requests.all_distinct(request => as_read(request.id))
    and day.contracts.sum(contract => contract.percent) <= 100
    and every request in day.requests {
      if request.contract is some(name) { day.contracts.any(contract => contract.name == name) }
    }
    and day.requests.all(request => request.kind is not :crew or request.children == 0)
    and every lower in day.mine.lower_limits {
      not is_on_wrong_morning(day.mine, lower.from, lower.until)
    }
    and every hold in day.mine.emergency_holds {
      not is_on_wrong_morning(day.mine, hold.from, hold.until)
    }
}

// There's some way to carry the request as well as the grants, by any cages and with any guides.
pub spec fn could_add(day: Day, grants: [Grant], request: Request) -> Bool {
  opaque
  any visit: Visit { is_safe(day, grants + [Grant { request, visit }]) }
}

// A promise outranks every priority. Among the other requests, a lower priority never takes the
// room of a higher one.
pub spec fn may_crowd_out(promises: Promises, a: Request, b: Request) -> Bool {
  promises.has(a.id) or not promises.has(b.id) and a.priority >= b.priority
}

// There would be no room for the request even without the grants that it outranks.
pub spec fn is_rightly_refused(
  day: Day,
  promises: Promises,
  grants: [Grant],
  request: Request,
) -> Bool {
  not could_add(
    day,
    grants.filter(grant => may_crowd_out(promises, grant.request, request)),
    request,
  )
}

// The percent of the request's contract, or else what the contracts leave.
pub spec fn share_of(day: Day, request: Request) -> Int {
  own = day.contracts.first_where(contract => contract.name == request.contract)
  if own is some(contract) {
    contract.percent
  } else {
    100 - day.contracts.sum(contract => contract.percent)
  }
}

pub spec fn have_same_share(a: Request, b: Request) -> Bool {
  a.priority == b.priority and a.contract == b.contract
}

// How many people have been granted places from the same share as this request.
pub spec fn share_used(grants: [Grant], request: Request) -> Int {
  grants.sum(grant => if have_same_share(grant.request, request) {
    grant.request.adults + grant.request.children
  } else {
    0
  })
}

pub spec fn is_waiting(day: Day, grants: [Grant], request: Request) -> Bool {
  grants.count(grant => grant.request == request) == 0 and could_add(day, grants, request)
}

// The request at this position is the first one listed for its share that could still be granted.
pub spec fn is_bidding(day: Day, grants: [Grant], position: Int) -> Bool {
  0 <= position < day.requests.size
    and is_waiting(day, grants, day.requests[position])
    and every earlier in 0..position {
      not (have_same_share(day.requests[earlier], day.requests[position])
        and is_waiting(day, grants, day.requests[earlier]))
    }
}

// The higher priority goes first, then the contract that would have the fewest people for its
// share, and then the request that's listed first.
pub spec fn outbids(day: Day, grants: [Grant], position: Int, other: Int) -> Bool {
  a = day.requests.get(position) else return false
  b = day.requests.get(other) else return false
  if a.priority != b.priority { return a.priority > b.priority }
  use_of_a = (share_used(grants, a) + a.adults + a.children) * share_of(day, b)
  use_of_b = (share_used(grants, b) + b.adults + b.children) * share_of(day, a)
  use_of_a < use_of_b or use_of_a == use_of_b and position < other
}

// After these grants, it's this request's turn.
pub spec fn is_due(day: Day, grants: [Grant], request: Request) -> Bool {
  opaque
  any position in 0..day.requests.size {
    day.requests[position] == request
      and is_bidding(day, grants, position)
      and every other in 0..day.requests.size {
        if is_bidding(day, grants, other) { not outbids(day, grants, other, position) }
      }
  }
}

// The promised grants come first, and each of the others is made when it's due.
pub spec fn are_in_turn(day: Day, promises: Promises, grants: [Grant]) -> Bool {
  every turn, grant in grants {
    if promises.has(grant.request.id) {
      every earlier in 0..turn { promises.has(grants[earlier].request.id) }
    } else {
      is_due(day, grants[..turn], grant.request)
    }
  }
}
