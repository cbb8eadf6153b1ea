// What makes a plan fair. As in safety.stet, only claims use these definitions, and they call none
// of the planner's code.
import ./day { Day, Request }
import ./safety { is_safe }
import ./visit { Grant, Visit }

part proofs/fairness

// The days that have to be planned. Any other is rejected.
pub spec fn adds_up(day: Day) -> Bool {
  day.guides.all_distinct(guide => guide.name)
    and day.contracts.all_distinct(contract => contract.name)
    and day.requests.all_distinct(request => request.id)
    and day.contracts.sum(contract => contract.percent) <= 100
    and every request in day.requests {
      if request.contract is some(name) { day.contracts.any(contract => contract.name == name) }
    }
}

// There's some way to carry the request as well as the grants, by any cages and with any guides.
pub spec fn could_add(day: Day, grants: [Grant], request: Request) -> Bool {
  opaque
  any visit: Visit { is_safe(day, grants + [Grant { request, visit }]) }
}

// There would be no room for the request even without the grants of a lower priority.
pub spec fn is_rightly_refused(day: Day, grants: [Grant], request: Request) -> Bool {
  not could_add(day, grants.filter(grant => grant.request.priority >= request.priority), request)
}
