// The order in which each round takes the promised parties.
import ./day { Day, Request }
import ./fairness { is_valid_day }
import ./keeping { goes_before }
import ./promises { Promises }

part proofs/precedence

pub spec fn are_in_order(day: Day, promises: Promises, requests: [Request]) -> Bool {
  every j in 0..requests.size {
    every i in 0..j { goes_before(day, promises, requests[i], requests[j]) }
  }
}

pub fn has_grown(promises: Promises, request: Request) -> Bool {
  proved require promises.has(request.id)
  claim result == keeping.is_larger(promises, request)

  request.people() > promises[request.id].down.parts.sum(part => part.adults + part.children)
}

// Returns the promised requests, in the order that each round takes them.
pub fn promised_requests(day: Day, promises: Promises) -> List<Request> {
  proved require is_valid_day(day)
  claim are_in_order(day, promises, result)
  claim result.all(request => day.requests.has(request) and promises.has(request.id))
  claim every request in day.requests {
    result.count(each => each == request) == Int(promises.has(request.id))
  }

  var requests = day.requests.filter(request => promises.has(request.id))
  prove every request in day.requests { day.requests.count(each => each == request) == 1 }
  prove every request in day.requests {
    requests.count(each => each == request) == Int(promises.has(request.id))
  }

  prove every position, request in day.requests { day.requests.find(request) == position }
  prove every j in 0..requests.size {
    every i in 0..j {
      (day.requests.find(requests[i]) else 0) < (day.requests.find(requests[j]) else 0)
    }
  }

  requests.sort_with((a, b) => a.priority > b.priority)
  prove every j in 0..requests.size {
    every i in 0..j { keeping.ranks_above(day, requests[i], requests[j]) }
  }

  no_larger = requests.filter(request => not has_grown(promises, request))
  larger = requests.filter(request => has_grown(promises, request))
  prove no_larger == requests.filter(request => not keeping.is_larger(promises, request))
  prove larger == requests.filter(request => keeping.is_larger(promises, request))
  proof divides_in_order(day, promises, requests)
  prove every request in day.requests {
    requests.count(each => each == request) == Int(promises.has(request.id))
  }

  no_larger + larger
}
