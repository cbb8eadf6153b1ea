// Decides whose request is granted next: by priority, and then by contracted share.
import ./day { Day, Request }
import ./ledger { Ledger }
import ./search { Reason }
import ./visit { Grant }

// One contract's requests of one priority, as positions in the day's list.
type Queue { percent: Int, waiting: Deque<Size> = Deque(), people_granted: Int = 0 }

// What a contract would have if its next request were granted.
data Bid { people: Int, percent: Int, position: Size }

// The bid that uses less of its share goes first, and of two equal ones, the earlier request.
fn Bid.goes_before(self, other: Bid) -> Bool {
  (@people * other.percent, @position) < (other.people * @percent, other.position)
}

// Requests without a contract have the last queue, and the share that the contracts leave.
fn queues_for(day: Day, positions: [Size]) -> List<Queue> {
  var queues = day.contracts.map(contract => Queue { percent: contract.percent })
  queues.push(Queue { percent: 100 - day.contracted_percent() })
  for position in positions {
    name = day.requests[position].contract
    holder = day.contracts.find_where(contract => contract.name == name) else day.contracts.size
    queues[holder].waiting.push_back(position)
  }

  queues
}

pub data Refused { request: Request, reason: Reason }

// Returns a grant for the first request that still fits, and refuses those before it. Doing that
// before the contracts are compared keeps a hopeless request from costing its contract a turn.
fn Queue.next_grant(edit self, ledger: Ledger, edit refused: List<Refused>) -> Grant? {
  claim if result is some(grant) {
    ledger.admits(grant.request, grant.visit) and ledger.day.requests.has(grant.request)
  }

  while @waiting.first() is some(position) {
    request = ledger.day.requests[position]
    visit = search.best_visit(ledger, request) catch reason {
      refused.push(Refused { request, reason })
      _ = @waiting.pop_front()
      continue
    }

    return Grant { request, visit }
  }

  none
}

data Turn { holder: Size, bid: Bid, grant: Grant }

fn next_turn(edit queues: List<Queue>, ledger: Ledger, edit refused: List<Refused>) -> Turn? {
  claim if result is some(turn) {
    ledger.admits(turn.grant.request, turn.grant.visit)
      and ledger.day.requests.has(turn.grant.request)
  }

  var best: Turn? = none
  for holder in 0..queues.size {
    edit queue = queues[holder]
    grant = queue.next_grant(ledger, edit refused) else continue
    people = queue.people_granted + grant.request.people()
    bid = Bid { people, percent: queue.percent, position: queue.waiting[0] }
    if best is some(turn) and turn.bid.goes_before(bid) { continue }
    best = Turn { holder, bid, grant }
  }

  best
}

// Grants or refuses each of the day's requests, and returns the refused ones.
pub fn share_out(edit ledger: Ledger) -> List<Refused> {
  claim ledger.day == old ledger.day
  claim every grant in ledger.grants {
    (old ledger.grants).has(grant) or ledger.day.requests.has(grant.request)
  }

  day = copy ledger.day
  var positions = List.filled_by(day.requests.size, position => Size(position))
  positions.sort_with((a, b) => day.requests[a].priority > day.requests[b].priority)

  var refused = List<Refused>()
  for equals in positions.chunks_by(position => day.requests[position].priority) {
    var queues = queues_for(day, equals)
    while next_turn(edit queues, ledger, edit refused) is some(turn) {
      ledger.book(turn.grant)
      queues[turn.holder].people_granted = turn.bid.people
      _ = queues[turn.holder].waiting.pop_front()
    }
  }

  refused
}
