// What makes a plan fair. As in safety.stet, only claims use these definitions, and they call none
// of the planner's code.
import ./day { Day }

// The days that have to be planned. Any other is rejected.
pub spec fn adds_up(day: Day) -> Bool {
  day.guides.all_distinct(guide => guide.name)
    and day.contracts.all_distinct(contract => contract.name)
    and day.requests.all_distinct(request => request.id)
    and day.contracts.sum(contract => contract.percent) <= 100
    and every request in day.requests {
      if request.contract is some(name) { day.contracts.any(contract => contract.name == name) }
    }
}
