// Decides whose request is granted next, once the promised ones are settled: by priority, and then
// by contracted share.
import ./day { Day, Request }
import ./fairness {
  is_valid_day, are_in_turn, could_add, is_bidding, is_due, is_rightly_refused, share_used,
}
import ./ledger { Ledger, admits_just_what_is_safe }
import ./promises { Promises }
import ./search { Reason, Terms }
import ./visit { Grant, Visit }

part proofs/turns

// One contract's requests of one priority, as positions in the day's list.
type Queue {
  percent: Int,
  waiting: Deque<Size> = Deque(),
  people_granted: Int = 0,
  // The first request, narrowed to the times at which it last fitted. It usually still fits there,
  // which saves searching all of its times on every turn.
  last_fit: Request? = none,
}

fn Queue.drop_first(edit self) {
  _ = @waiting.pop_front()
  @last_fit = none
}

// What a contract would have if its next request were granted.
data Bid { holder: Size, people: Int, percent: Int, position: Size }

// The bid that uses less of its share goes first, and of two equal ones, the earlier request.
fn Bid.goes_before(self, other: Bid) -> Bool {
  (@people * other.percent, @position) < (other.people * @percent, other.position)
}

// Requests without a contract have the last queue, and the share that the contracts leave. Promised
// requests are in none, but those that were granted count towards their share.
fn queues_for(day: Day, promises: Promises, grants: [Grant], positions: [Size]) -> List<Queue> {
  proved require is_valid_day(day)
  proved require positions.size > 0 and is_group(day, positions, priority_at(day, positions[0]))
  claim are_queues(result, day, priority_at(day, positions[0]))
  claim every queue in result { queue.is_up_to_date(day, grants) }
  claim every position in positions {
    result[holder_of(day, day.requests[position])].waiting.items().has(position)
      == not promises.has(day.requests[position].id)
  }

  var queues = day.contracts.map(contract => Queue { percent: contract.percent })
  queues.push(Queue { percent: 100 - day.contracted_percent() })
  for i, position in positions {
    invariant are_queues(queues, day, priority_at(day, positions[0]))
    invariant every queue in queues { queue.is_up_to_date(day, grants) and queue.last_fit is none }
    invariant every queue in queues {
      every each in queue.waiting.items() { positions[..i].has(each) }
    }

    invariant every each in positions[..i] {
      queues[holder_of(day, day.requests[each])].waiting.items().has(each)
        == not promises.has(day.requests[each].id)
    }

    request = day.requests[position]
    if promises.has(request.id) { continue }
    name = request.contract
    holder = day.contracts.find_where(contract => contract.name == name) else day.contracts.size
    prove every other in queues[holder].waiting.items() {
      fairness.have_same_share(day.requests[other], request)
    } by {
      holders_are_contracts(day, other, position)
    }

    prove every other in queues[holder].waiting.items() {
      share_used(grants, day.requests[other]) == share_used(grants, request)
    }

    if queues[holder].waiting.is_empty() {
      queues[holder].people_granted = people_granted(grants, request)
    }

    queues[holder].waiting.push_back(position)
  }

  queues
}

// How many people have places from the same share as the request.
fn people_granted(grants: [Grant], request: Request) -> Int {
  claim result == share_used(grants, request) and result >= 0

  grants.sum(grant => {
    other = grant.request
    if other.priority == request.priority and other.contract == request.contract {
      other.people()
    } else {
      0
    }
  })
}

pub data RefusedRequest { request: Request, reason: Reason }

pub spec fn answers(grants: [Grant], refused: [RefusedRequest], request: Request) -> Int {
  grants.count(grant => grant.request == request) + refused.count(each => each.request == request)
}

// Every answer is for one of the day's requests. Each grant was made in its turn, and nobody was
// refused while there was room.
pub spec fn are_justified(
  day: Day,
  promises: Promises,
  grants: [Grant],
  refused: [RefusedRequest],
) -> Bool {
  are_in_turn(day, promises, grants)
    and grants.all(grant => day.requests.has(grant.request))
    and every each in refused {
      day.requests.has(each.request)
        and is_rightly_refused(day, promises, grants, each.request)
        and not could_add(day, grants, each.request)
    }
}

fn fits(ledger: Ledger, request: Request) -> Bool {
  claim result == could_add(ledger.day, ledger.grants, request)

  proof admits_just_what_is_safe(ledger, request)
  _ = search.all_visits(ledger, request, Terms.any_seats(ledger)) catch _ { return false }
  true
}

// Refuses requests until the first one left is one that fits. Doing that before the contracts are
// compared keeps a hopeless request from costing its contract a turn.
fn Queue.refuse_hopeless(edit self, ledger: Ledger, edit refused: List<RefusedRequest>) {
  proved require is_valid_day(ledger.day) and is_ascending(@waiting.items())
  proved require every position in @waiting.items() { position < ledger.day.requests.size }
  proved require @remembers_its_first(ledger.day)
  spec before = (old @waiting).items()
  spec refused_before = old refused
  claim @waiting.size <= before.size and @waiting.items() == before[before.size - @waiting.size..]
  claim @remembers_its_first(ledger.day) and @first_fits(ledger)
  claim @percent == old @percent and @people_granted == old @people_granted
  claim every each in refused {
    refused_before.has(each) or is_hopeless(ledger, before, each.request)
  }

  claim every position, request in ledger.day.requests {
    refused.count(each => each.request == request)
      == refused_before.count(each => each.request == request)
        + Int(before.has(position) and not @waiting.items().has(position))
  }

  if @last_fit is some(narrowed) and fits(ledger, narrowed) {
    proof fits_if_narrowed_does(ledger, narrowed, ledger.day.requests[before[0]])
    return
  }

  while @waiting.first() is some(position) {
    invariant @waiting.size <= before.size
      and @waiting.items() == before[before.size - @waiting.size..]
    invariant every at, request in ledger.day.requests {
      refused.count(each => each.request == request)
        == refused_before.count(each => each.request == request)
          + Int(before.has(at) and not @waiting.items().has(at))
    }

    request = ledger.day.requests[position]
    proof admits_just_what_is_safe(ledger, request)
    visit = search.best_visit(ledger, request, Terms.any_seats(ledger)) catch reason {
      refused.push(RefusedRequest { request, reason })
      @drop_first()
      continue
    }

    @last_fit = Request { ..request, earliest: visit.down.first().at, latest: visit.down.last().at }
    return
  }
}

fn winning_bid(day: Day, queues: [Queue]) -> Bid? {
  proved require every queue in queues { queue.percent >= 0 and queue.people_granted >= 0 }
  proved require every queue in queues {
    every position in queue.waiting.items() { position < day.requests.size }
  }

  claim (result is none) == queues.all(queue => queue.waiting.size == 0)
  claim if result is some(bid) { bid.is_from(day, queues) and bid.is_unbeaten(day, queues) }

  var best: Bid? = none
  for holder, queue in queues {
    invariant (best is none) == queues[..holder].all(each => each.waiting.size == 0)
    invariant if best is some(bid) {
      bid.is_from(day, queues) and bid.is_unbeaten(day, queues[..holder])
    }

    position = queue.waiting.first() else continue
    people = queue.people_granted + day.requests[position].people()
    bid = Bid { holder, people, percent: queue.percent, position }
    if best is some(rival) and rival.goes_before(bid) { continue }
    best = bid
  }

  best
}

// Grants or refuses each request of one priority that wasn't promised.
fn share_among(
  edit ledger: Ledger,
  promises: Promises,
  equals: [Size],
  edit refused: List<RefusedRequest>,
) {
  spec priority = priority_at((old ledger).day, equals.first() else 0)
  proved require is_valid_day(ledger.day)
    and equals.size > 0
    and is_group(ledger.day, equals, priority)
  proved require are_justified(ledger.day, promises, ledger.grants, refused)
  proved require every grant in ledger.grants {
    promises.has(grant.request.id) or grant.request.priority > priority
  }

  proved require every request in ledger.day.requests {
    answers(ledger.grants, refused, request)
      == Int(promises.has(request.id) or request.priority > priority)
  }

  claim ledger.day == old ledger.day and are_justified(ledger.day, promises, ledger.grants, refused)
  claim (old ledger.grants).is_prefix_of(ledger.grants)
  claim every grant in ledger.grants {
    promises.has(grant.request.id) or grant.request.priority >= priority
  }

  claim every request in ledger.day.requests {
    answers(ledger.grants, refused, request)
      == Int(promises.has(request.id) or request.priority >= priority)
  }

  spec day = copy ledger.day
  var queues = queues_for(ledger.day, promises, ledger.grants, equals)

  loop {
    decreases queues.sum(queue => queue.waiting.size)
    invariant ledger.day == day and are_queues(queues, day, priority)
    invariant (old ledger.grants).is_prefix_of(ledger.grants)
    invariant are_justified(day, promises, ledger.grants, refused)
    invariant are_answered(day, promises, ledger.grants, refused, queues, priority)
    invariant every grant in ledger.grants {
      promises.has(grant.request.id) or grant.request.priority >= priority
    }

    invariant every queue in queues { queue.is_up_to_date(day, ledger.grants) }

    spec queued = queues.sum(queue => queue.waiting.size)
    for holder in 0..queues.size {
      invariant queues.sum(queue => queue.waiting.size) <= queued
      invariant are_queues(queues, day, priority)
      invariant are_answered(day, promises, ledger.grants, refused, queues, priority)

      // Only hopeless requests are refused.
      invariant are_justified(day, promises, ledger.grants, refused)

      // A refusal doesn't use any share.
      invariant every queue in queues { queue.is_up_to_date(day, ledger.grants) }

      // Each queue that's done has a first request that can bid.
      invariant every done in 0..holder { queues[done].first_fits(ledger) }

      spec before = copy refused
      queues[holder].refuse_hopeless(ledger, edit refused)
      prove every each in refused {
        is_rightly_refused(day, promises, ledger.grants, each.request)
      } by {
        if not before.has(each) {
          prove each.request.priority == priority
          prove ledger.grants.filter(
            grant => fairness.may_crowd_out(promises, grant.request, each.request)
          ) == ledger.grants
        }
      }
    }

    bid = winning_bid(ledger.day, queues) else break
    request = copy ledger.day.requests[bid.position]

    // The queues' first requests all fit, so the panic below is never reached.
    prove any visit: Visit { ledger.admits(request, visit) } by {
      admits_just_what_is_safe(ledger, request)
    }

    visit = search.best_visit(ledger, request, Terms.any_seats(ledger)) catch _ {
      panic("a request that bids fits")
    }

    // The winner wasn't promised, so this is its first answer.
    prove not promises.has(request.id) and holder_of(day, request) == bid.holder
    proof winner_is_due(ledger, promises, refused, queues, priority, bid)
    proof stay_justified(day, promises, ledger.grants, refused, Grant { request, visit })
    proof only_winner_uses_share(day, ledger.grants, queues, priority, bid, visit)
    ledger.book(Grant { request, visit })
    queues[bid.holder].people_granted = bid.people
    queues[bid.holder].drop_first()
  }
}

// Returns the positions of each priority's requests, with the highest priority first.
fn by_priority(day: Day) -> List<List<Size>> {
  claim every group in result {
    group.size > 0 and is_group(day, group, priority_at(day, group[0]))
  }

  claim every j in 0..result.size {
    every i in 0..j {
      priority_at(day, result[i][0]) > priority_at(day, result[j][0])
    }
  }

  claim every request in day.requests {
    any group in result { priority_at(day, group[0]) == request.priority }
  }

  var positions = List.filled_by(day.requests.size, position => Size(position))
  positions.sort_with((a, b) => day.requests[a].priority > day.requests[b].priority)
  prove every position in 0..day.requests.size { positions.has(position) }
  proof runs_are_groups(day, positions)
  prove positions.map(position => day.requests[position].priority)
    == positions.map(position => priority_at(day, position))
  positions.chunks_by(position => day.requests[position].priority).map(group => copy group)
}

// Grants or refuses each of the day's requests that wasn't promised.
pub fn share_out(edit ledger: Ledger, promises: Promises, edit refused: List<RefusedRequest>) {
  proved require is_valid_day(ledger.day)
    and are_justified(ledger.day, promises, ledger.grants, refused)
  proved require every grant in ledger.grants { promises.has(grant.request.id) }
  proved require every request in ledger.day.requests {
    answers(ledger.grants, refused, request) == Int(promises.has(request.id))
  }

  claim ledger.day == old ledger.day and are_justified(ledger.day, promises, ledger.grants, refused)
  claim every request in ledger.day.requests { answers(ledger.grants, refused, request) == 1 }
  claim (old ledger.grants).is_prefix_of(ledger.grants)

  groups = by_priority(ledger.day)
  for equals in groups { share_among(edit ledger, promises, equals, edit refused) }
}
