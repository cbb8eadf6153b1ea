// What the queues hold between turns.
part of turns

spec fn is_ascending(positions: [Size]) -> Bool {
  every j in 0..positions.size {
    every i in 0..j { positions[i] < positions[j] }
  }
}

// These are the positions of all the requests of one priority, in order.
spec fn is_group(day: Day, positions: [Size], priority: Int) -> Bool {
  is_ascending(positions)
    and (every position in positions { position < day.requests.size })
    and every position, request in day.requests {
      positions.has(position) == (request.priority == priority)
    }
}

spec fn holder_of(day: Day, request: Request) -> Int {
  day.contracts.find_where(contract => contract.name == request.contract) else day.contracts.size
}

// The queue has only requests of this priority and contract, in order.
spec fn Queue.is_for(self, day: Day, priority: Int, holder: Int) -> Bool {
  is_ascending(@waiting.items()) and every position in @waiting.items() {
    position < day.requests.size
      and day.requests[position].priority == priority
      and holder_of(day, day.requests[position]) == holder
  }
}

spec fn are_queues(queues: [Queue], day: Day, priority: Int) -> Bool {
  queues.size == day.contracts.size + 1
    and every holder, queue in queues { queue.is_for(day, priority, holder) }
}

// The requests of a higher priority have one answer each, and so do those that have left a queue.
spec fn are_answered(
  day: Day,
  grants: [Grant],
  refused: [Refused],
  queues: [Queue],
  priority: Int,
) -> Bool {
  queues.size == day.contracts.size + 1 and every position, request in day.requests {
    is_queued = queues[holder_of(day, request)].waiting.items().has(position)
    answers(grants, refused, request) == Int(request.priority >= priority and not is_queued)
  }
}

// The request is at one of these positions, and there's no room for it.
spec fn is_hopeless(ledger: Ledger, positions: [Size], request: Request) -> Bool {
  positions.any(position => ledger.day.requests.get(position) == request)
    and not could_add(ledger.day, ledger.grants, request)
}

// The keys of a sorted list's runs are all different, and each run has every item with its key.
proof fn runs_are_groups(day: Day, positions: [Size]) {
  require every position in positions { position < day.requests.size }
  require every j in 0..positions.size {
    every i in 0..j { comes_first(day, positions[i], positions[j]) }
  }

  spec runs = positions.chunks_by(position => priority_at(day, position))
  claim every run in runs {
    is_ascending(run) and every position: Size {
      run.has(position)
        == (positions.has(position) and priority_at(day, position) == priority_at(day, run[0]))
    }
  }

  claim every j in 0..runs.size {
    every i in 0..j { priority_at(day, runs[i][0]) > priority_at(day, runs[j][0]) }
  }

  claim every position in positions {
    any run in runs { run.has(position) }
  }

  decreases positions.size

  if positions.size > 0 {
    end = runs[0].size
    prove runs[0] == positions[..end]
    prove every i in 0..end {
      priority_at(day, positions[i]) == priority_at(day, positions[0])
    }

    prove every i in end..positions.size {
      priority_at(day, positions[i]) < priority_at(day, positions[0])
    }

    prove runs[1..] == positions[end..].chunks_by(position => priority_at(day, position))
    runs_are_groups(day, positions[end..])
  }
}

spec fn priority_at(day: Day, position: Size) -> Int {
  if position < day.requests.size { day.requests[position].priority } else { 0 }
}

spec fn comes_first(day: Day, a: Size, b: Size) -> Bool {
  priority_at(day, a) > priority_at(day, b) or priority_at(day, a) == priority_at(day, b) and a < b
}
