// Settles the promised requests, in three rounds, before any other request has its turn.
import ./clock { Time }
import ./day { Day, Request }
import ./ledger { Ledger }
import ./names { as_read }
import ./promises { Promise, Promises, Ride }
import ./search
import ./turns { Refused }
import ./vetting { can_book }
import ./visit { Grant, Leg, Visit }

// Each guide's position in the day's list, by how their name reads.
type Roster = Map<Text, Size>

fn roster_of(day: Day) -> Roster {
  var roster = Roster()
  for position, guide in day.guides { roster[as_read(guide.name)] = position }
  roster
}

fn has_grown(promises: Promises, request: Request) -> Bool {
  request.people() > promises[request.id].down.parts.sum(part => part.adults + part.children)
}

// Returns the promised requests, in the order that each round takes them.
fn promised_requests(day: Day, promises: Promises) -> List<Request> {
  var requests = day.requests.filter(request => promises.has(request.id))
  requests.sort_with(
    (a, b) => (has_grown(promises, a), b.priority) < (has_grown(promises, b), a.priority)
  )
  requests
}

// Returns the ride's leg and guides, if the day still has its first trip and all of its guides.
fn on_the_day(ride: Ride, timetable: [Time], roster: Roster) -> (Leg, List<Size>)? {
  first_trip = try timetable.find(ride.parts[0].at)
  if not ride.guides.all(name => roster.has(name)) { return none }
  (Leg { first_trip, parts: ride.parts }, ride.guides.map(name => roster[name]))
}

// Returns the promised visit, if the party can still have it.
fn as_it_stands(ledger: Ledger, roster: Roster, request: Request, promise: Promise) -> Visit? {
  mine = ledger.day.mine
  (down, guides) = try on_the_day(promise.down, mine.descents, roster)
  (up, guides_up) = try on_the_day(promise.up, mine.ascents, roster)
  visit = Visit { down, up, guides, guides_up }
  if guides.size == mine.guides_needed(request) and can_book(ledger, request, visit) {
    visit
  } else {
    none
  }
}

// The first round. Returns the requests that are still unsettled.
fn keep_visits(
  edit ledger: Ledger,
  promises: Promises,
  roster: Roster,
  waiting: [Request],
) -> List<Request> {
  var unsettled = List<Request>()
  for request in waiting {
    if as_it_stands(ledger, roster, request, promises[request.id]) is some(visit) {
      ledger.book(Grant { request, visit })
    } else {
      unsettled.push(request)
    }
  }

  unsettled
}

// Narrows the request to the promised times. It's none if they have no time down in common.
fn within_promise(request: Request, promise: Promise) -> Request? {
  down = promise.down.parts
  earliest = Time { minute: max(request.earliest.minute, down[0].at.minute) }
  latest = Time { minute: min(request.latest.minute, down[down.size - 1].at.minute) }
  back_by = Time { minute: min(promise.back.minute, (request.back_by else promise.back).minute) }
  if earliest.minute > latest.minute { return none }
  Request { ..request, earliest, latest, back_by }
}

fn promised_guides(roster: Roster, promise: Promise) -> Set<Size> {
  Set.of(promise.down.guides.filter_map(name => roster.get(name)))
}

// Returns the best visit that's within both the request's times and the promised ones.
fn at_promised_times(ledger: Ledger, roster: Roster, request: Request, promise: Promise) -> Visit? {
  narrowed = try within_promise(request, promise)
  search.best_visit(ledger, narrowed, promised_guides(roster, promise)) catch _ { none }
}

// The second round. Returns the requests that are still unsettled.
fn keep_times(
  edit ledger: Ledger,
  promises: Promises,
  roster: Roster,
  waiting: [Request],
) -> List<Request> {
  var unsettled = List<Request>()
  for request in waiting {
    if at_promised_times(ledger, roster, request, promises[request.id]) is some(visit) {
      ledger.book(Grant { request, visit })
    } else {
      unsettled.push(request)
    }
  }

  unsettled
}

// The third round.
fn move_or_refuse(
  edit ledger: Ledger,
  promises: Promises,
  roster: Roster,
  waiting: [Request],
) -> List<Refused> {
  var refused = List<Refused>()
  for request in waiting {
    preferred = promised_guides(roster, promises[request.id])
    visit = search.best_visit(ledger, request, preferred) catch reason {
      refused.push(Refused { request, reason })
      continue
    }

    ledger.book(Grant { request, visit })
  }

  refused
}

// Grants or refuses each promised request, and returns the refused ones.
pub fn settle(edit ledger: Ledger, promises: Promises) -> List<Refused> {
  promised = promised_requests(ledger.day, promises)
  if promised.is_empty() { return [] }  // This saves reading every guide's name.

  roster = roster_of(ledger.day)
  not_kept = keep_visits(edit ledger, promises, roster, promised)
  displaced = keep_times(edit ledger, promises, roster, not_kept)
  move_or_refuse(edit ledger, promises, roster, displaced)
}
