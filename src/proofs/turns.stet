// What the queues hold between turns.
part of turns

spec fn is_ascending(positions: [Size]) -> Bool {
  every j in 0..positions.size {
    every i in 0..j { positions[i] < positions[j] }
  }
}

// These are the positions of all the requests of one priority, in order.
spec fn is_group(day: Day, positions: [Size], priority: Int) -> Bool {
  is_ascending(positions)
    and (every position in positions { position < day.requests.size })
    and every position, request in day.requests {
      positions.has(position) == (request.priority == priority)
    }
}

spec fn holder_of(day: Day, request: Request) -> Int {
  day.contracts.find_where(contract => contract.name == request.contract) else day.contracts.size
}

spec fn percent_of(day: Day, holder: Int) -> Int {
  if day.contracts.get(holder) is some(contract) {
    contract.percent
  } else {
    100 - day.contracts.sum(contract => contract.percent)
  }
}

spec fn is_narrowed(narrowed: Request, request: Request) -> Bool {
  narrowed.earliest.minute >= request.earliest.minute
    and narrowed.latest.minute <= request.latest.minute
    and Request { ..narrowed, earliest: request.earliest, latest: request.latest } == request
}

spec fn Queue.remembers_its_first(self, day: Day) -> Bool {
  if @last_fit is some(narrowed) {
    @waiting.items().first() is some(position)
      and position < day.requests.size
      and is_narrowed(narrowed, day.requests[position])
  }
}

spec fn Queue.first_fits(self, ledger: Ledger) -> Bool {
  if @waiting.items().first() is some(position) {
    position < ledger.day.requests.size
      and could_add(ledger.day, ledger.grants, ledger.day.requests[position])
  }
}

spec fn Queue.is_up_to_date(self, day: Day, grants: [Grant]) -> Bool {
  @people_granted >= 0 and every position in @waiting.items() {
    position < day.requests.size and @people_granted == share_used(grants, day.requests[position])
  }
}

// The queue has only requests of this priority and contract, in order.
spec fn Queue.is_for(self, day: Day, priority: Int, holder: Int) -> Bool {
  @percent == percent_of(day, holder)
    and @remembers_its_first(day)
    and is_ascending(@waiting.items())
    and every position in @waiting.items() {
      position < day.requests.size
        and day.requests[position].priority == priority
        and holder_of(day, day.requests[position]) == holder
    }
}

spec fn are_queues(queues: [Queue], day: Day, priority: Int) -> Bool {
  queues.size == day.contracts.size + 1
    and every holder, queue in queues { queue.is_for(day, priority, holder) }
}

// The promised requests and those of a higher priority have one answer each, and so do those that
// have left a queue.
spec fn are_answered(
  day: Day,
  promises: Promises,
  grants: [Grant],
  refused: [RefusedRequest],
  queues: [Queue],
  priority: Int,
) -> Bool {
  queues.size == day.contracts.size + 1 and every position, request in day.requests {
    is_queued = queues[holder_of(day, request)].waiting.items().has(position)
    if promises.has(request.id) {
      answers(grants, refused, request) == 1 and not is_queued
    } else {
      answers(grants, refused, request) == Int(request.priority >= priority and not is_queued)
    }
  }
}

// The request is at one of these positions, and there's no room for it.
spec fn is_hopeless(ledger: Ledger, positions: [Size], request: Request) -> Bool {
  positions.any(position => ledger.day.requests.get(position) == request)
    and not could_add(ledger.day, ledger.grants, request)
}

// The keys of a sorted list's runs are all different, and each run has every item with its key.
proof fn runs_are_groups(day: Day, positions: [Size]) {
  require every position in positions { position < day.requests.size }
  require every j in 0..positions.size {
    every i in 0..j { comes_first(day, positions[i], positions[j]) }
  }

  spec runs = positions.chunks_by(position => priority_at(day, position))
  claim every run in runs {
    is_ascending(run) and every position: Size {
      run.has(position)
        == (positions.has(position) and priority_at(day, position) == priority_at(day, run[0]))
    }
  }

  claim every j in 0..runs.size {
    every i in 0..j { priority_at(day, runs[i][0]) > priority_at(day, runs[j][0]) }
  }

  claim every position in positions {
    any run in runs { run.has(position) }
  }

  decreases positions.size

  if positions.size > 0 {
    end = runs[0].size
    prove runs[0] == positions[..end]
    prove every i in 0..end {
      priority_at(day, positions[i]) == priority_at(day, positions[0])
    }

    prove every i in end..positions.size {
      priority_at(day, positions[i]) < priority_at(day, positions[0])
    }

    prove runs[1..] == positions[end..].chunks_by(position => priority_at(day, position))
    runs_are_groups(day, positions[end..])
  }
}

spec fn priority_at(day: Day, position: Size) -> Int {
  if position < day.requests.size { day.requests[position].priority } else { 0 }
}

spec fn comes_first(day: Day, a: Size, b: Size) -> Bool {
  priority_at(day, a) > priority_at(day, b) or priority_at(day, a) == priority_at(day, b) and a < b
}

proof fn fits_if_narrowed_does(ledger: Ledger, narrowed: Request, request: Request) {
  require is_narrowed(narrowed, request) and could_add(ledger.day, ledger.grants, narrowed)
  claim could_add(ledger.day, ledger.grants, request)

  admits_just_what_is_safe(ledger, narrowed)
  admits_just_what_is_safe(ledger, request)
}

// It's the bid of its holder's first request.
spec fn Bid.is_from(self, day: Day, queues: [Queue]) -> Bool {
  queue = queues.get(@holder) else return false
  request = day.requests.get(@position) else return false
  queue.waiting.items().first() == @position
    and @percent == queue.percent
    and @people == queue.people_granted + request.adults + request.children
}

spec fn Bid.loses_to(self, people: Int, percent: Int, position: Int) -> Bool {
  people * @percent < @people * percent
    or people * @percent == @people * percent and position < @position
}

spec fn Queue.beats(self, day: Day, bid: Bid) -> Bool {
  position = @waiting.items().first() else return false
  request = day.requests.get(position) else return false
  bid.loses_to(@people_granted + request.adults + request.children, @percent, position)
}

spec fn Bid.is_unbeaten(self, day: Day, queues: [Queue]) -> Bool {
  every queue in queues { not queue.beats(day, self) }
}

proof fn holders_are_contracts(day: Day, a: Size, b: Size) {
  require is_valid_day(day) and a < day.requests.size and b < day.requests.size
  claim (holder_of(day, day.requests[a]) == holder_of(day, day.requests[b]))
    == (day.requests[a].contract == day.requests[b].contract)
  claim percent_of(day, holder_of(day, day.requests[a])) == fairness.share_of(day, day.requests[a])
}

// The requests that bid are those at the front of the queues.
proof fn firsts_are_bidding(
  ledger: Ledger,
  promises: Promises,
  refused: [RefusedRequest],
  queues: [Queue],
  priority: Int,
  position: Size,
) {
  spec day = ledger.day

  require is_valid_day(day)
    and are_queues(queues, day, priority)
    and queues.all(queue => queue.first_fits(ledger))
  require are_justified(day, promises, ledger.grants, refused)
    and are_answered(day, promises, ledger.grants, refused, queues, priority)
  require position < day.requests.size and day.requests[position].priority >= priority

  claim is_bidding(day, ledger.grants, position)
    == (queues[holder_of(day, day.requests[position])].waiting.items().first() == position)
}

proof fn winner_is_due(
  ledger: Ledger,
  promises: Promises,
  refused: [RefusedRequest],
  queues: [Queue],
  priority: Int,
  bid: Bid,
) {
  spec day = ledger.day

  require is_valid_day(day) and are_queues(queues, day, priority)
  require queues.all(queue => queue.first_fits(ledger) and queue.is_up_to_date(day, ledger.grants))
  require are_justified(day, promises, ledger.grants, refused)
    and are_answered(day, promises, ledger.grants, refused, queues, priority)
  require bid.is_from(day, queues) and bid.is_unbeaten(day, queues)

  claim is_due(day, ledger.grants, day.requests[bid.position])

  firsts_are_bidding(ledger, promises, refused, queues, priority, bid.position)
  holders_are_contracts(day, bid.position, bid.position)
  prove is_bidding(day, ledger.grants, bid.position)
  prove every other in 0..day.requests.size {
    if is_bidding(day, ledger.grants, other) {
      not fairness.outbids(day, ledger.grants, other, bid.position)
    }
  } by {
    if day.requests[other].priority >= priority {
      firsts_are_bidding(ledger, promises, refused, queues, priority, other)
      queue = queues[holder_of(day, day.requests[other])]
      prove queue.people_granted == share_used(ledger.grants, day.requests[other])
        and queue.percent == fairness.share_of(day, day.requests[other])
    }
  }
}

proof fn stay_justified(
  day: Day,
  promises: Promises,
  grants: [Grant],
  refused: [RefusedRequest],
  grant: Grant,
) {
  require are_justified(day, promises, grants, refused)
  require day.requests.has(grant.request) and not promises.has(grant.request.id)
  require is_due(day, grants, grant.request)
  claim are_justified(day, promises, grants + [grant], refused)

  prove every each in refused {
    is_rightly_refused(day, promises, grants + [grant], each.request)
      and not could_add(day, grants + [grant], each.request)
  } by {
    fairness.stays_refused(day, promises, grants, grant, each.request)
    fairness.never_fits_again(day, grants, grant, each.request)
  }
}

proof fn only_winner_uses_share(
  day: Day,
  grants: [Grant],
  queues: [Queue],
  priority: Int,
  bid: Bid,
  visit: Visit,
) {
  require is_valid_day(day) and are_queues(queues, day, priority) and bid.is_from(day, queues)
  require queues.all(queue => queue.is_up_to_date(day, grants))

  spec grant = Grant { request: day.requests[bid.position], visit }
  claim every holder, queue in queues {
    every position in queue.waiting.items() {
      share_used(grants + [grant], day.requests[position])
        == if holder == bid.holder { bid.people } else { queue.people_granted }
    }
  }
}
