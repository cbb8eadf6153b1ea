// Decides whose request is granted next: by priority, and then by contracted share.
import ./day { Day, Request }
import ./ledger { Ledger }
import ./search { Reason }
import ./visit { Grant }

// One contract's requests of one priority, as positions in the day's list.
type Queue {
  percent: Int,
  waiting: Deque<Size> = Deque(),
  people_granted: Int = 0,
  // The first request, narrowed to the times at which it last fitted. It usually still fits there,
  // which saves searching all of its times on every turn.
  last_fit: Request? = none,
}

fn Queue.drop_first(edit self) {
  _ = @waiting.pop_front()
  @last_fit = none
}

// What a contract would have if its next request were granted.
data Bid { holder: Size, people: Int, percent: Int, position: Size }

// The bid that uses less of its share goes first, and of two equal ones, the earlier request.
fn Bid.goes_before(self, other: Bid) -> Bool {
  (@people * other.percent, @position) < (other.people * @percent, other.position)
}

// Requests without a contract have the last queue, and the share that the contracts leave.
fn queues_for(day: Day, positions: [Size]) -> List<Queue> {
  var queues = day.contracts.map(contract => Queue { percent: contract.percent })
  queues.push(Queue { percent: 100 - day.contracted_percent() })
  for position in positions {
    name = day.requests[position].contract
    holder = day.contracts.find_where(contract => contract.name == name) else day.contracts.size
    queues[holder].waiting.push_back(position)
  }

  queues
}

pub data Refused { request: Request, reason: Reason }

fn fits(ledger: Ledger, request: Request) -> Bool {
  _ = search.all_visits(ledger, request) catch _ { return false }
  true
}

// Refuses requests until the first one left is one that fits. Doing that before the contracts are
// compared keeps a hopeless request from costing its contract a turn.
fn Queue.refuse_hopeless(edit self, ledger: Ledger, edit refused: List<Refused>) {
  if @last_fit is some(narrowed) and fits(ledger, narrowed) { return }
  while @waiting.first() is some(position) {
    request = ledger.day.requests[position]
    visit = search.best_visit(ledger, request) catch reason {
      refused.push(Refused { request, reason })
      @drop_first()
      continue
    }

    @last_fit = Request { ..request, earliest: visit.down.first().at, latest: visit.down.last().at }
    return
  }
}

fn winning_bid(day: Day, queues: [Queue]) -> Bid? {
  var best: Bid? = none
  for holder, queue in queues {
    position = queue.waiting.first() else continue
    people = queue.people_granted + day.requests[position].people()
    bid = Bid { holder, people, percent: queue.percent, position }
    if best is some(rival) and rival.goes_before(bid) { continue }
    best = bid
  }

  best
}

// Grants or refuses each of the day's requests, and returns the refused ones.
pub fn share_out(edit ledger: Ledger) -> List<Refused> {
  claim ledger.day == old ledger.day
  claim every grant in ledger.grants {
    (old ledger.grants).has(grant) or ledger.day.requests.has(grant.request)
  }

  day = copy ledger.day
  var positions = List.filled_by(day.requests.size, position => Size(position))
  positions.sort_with((a, b) => day.requests[a].priority > day.requests[b].priority)

  var refused = List<Refused>()
  for equals in positions.chunks_by(position => day.requests[position].priority) {
    var queues = queues_for(day, equals)
    loop {
      for edit queue in queues { queue.refuse_hopeless(ledger, edit refused) }
      bid = winning_bid(day, queues) else break
      request = day.requests[bid.position]
      visit = search.best_visit(ledger, request) catch _ { panic("a request that bids fits") }
      ledger.book(Grant { request, visit })
      queues[bid.holder].people_granted = bid.people
      queues[bid.holder].drop_first()
    }
  }

  refused
}
