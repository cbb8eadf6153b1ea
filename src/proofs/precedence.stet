// Why the promised parties end up in order.
part of precedence

// Setting aside the parties that have grown loses nobody, and leaves both lists in order.
proof fn divides_in_order(day: Day, promises: Promises, requests: [Request]) {
  require every j in 0..requests.size {
    every i in 0..j { keeping.ranks_above(day, requests[i], requests[j]) }
  }

  spec no_larger = requests.filter(request => not keeping.is_larger(promises, request))
  spec larger = requests.filter(request => keeping.is_larger(promises, request))
  claim are_in_order(day, promises, no_larger) and are_in_order(day, promises, larger)
  claim every request: Request {
    no_larger.count(each => each == request) + larger.count(each => each == request)
      == requests.count(each => each == request)
  }

  decreases requests.size

  if requests.size > 0 {
    divides_in_order(day, promises, requests[..requests.size - 1])
    prove requests == requests[..requests.size - 1] + [requests[requests.size - 1]]
  }
}
