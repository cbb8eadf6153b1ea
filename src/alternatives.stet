// Finds other times for a refused request, in the room that the finished plan leaves.
import ./clock { Time, timeline_minutes }
import ./day { Request }
import ./ledger { Ledger }
import ./safety
import ./search { Terms }
import ./visit { Grant, Visit }

const max_alternatives = 3

fn with_times(request: Request, earliest: Time, latest: Time) -> Request {
  Request { ..request, earliest, latest, back_by: none }
}

pub spec fn differs_only_in_times(a: Request, b: Request) -> Bool {
  Request { ..a, earliest: b.earliest, latest: b.latest, back_by: b.back_by } == b
}

// There's no way to add the party, with its stay, at any time of the day.
pub spec fn has_no_other_time(ledger: Ledger, request: Request) -> Bool {
  every grant: Grant {
    if differs_only_in_times(grant.request, request) {
      not ledger.admits(grant.request, grant.visit)
    }
  }
}

// Lower is better: back by the time that the party asked for, and then nearest to its times down.
fn inconvenience(ledger: Ledger, request: Request, visit: Visit) -> (Bool, Int) {
  is_back_late = request.back_by is some(back_by) and visit.end(ledger.day.mine) > back_by.minute
  early = request.earliest.minute - visit.start()
  late = visit.down.last().at.minute - request.latest.minute
  (is_back_late, max(max(early, late), 0))
}

// Returns the best first. Each has the same party and stay, and a request with just its times.
pub fn alternatives(ledger: Ledger, request: Request) -> List<Grant> {
  claim every grant in result {
    ledger.admits(grant.request, grant.visit) and differs_only_in_times(grant.request, request)
  }

  claim if result.is_empty() { has_no_other_time(ledger, request) }

  any_time = with_times(request, Time { minute: 0 }, Time { minute: timeline_minutes - 1 })
  prove every grant: Grant {
    if differs_only_in_times(grant.request, request) and ledger.admits(grant.request, grant.visit) {
      ledger.admits(any_time, grant.visit)
    }
  }

  var visits = search.all_visits(ledger, any_time, Terms.any_seats(ledger)) catch _ { return [] }
  visits.dedup_by(visit => visit.start())
  visits.sort_by(visit => inconvenience(ledger, request, visit))
  prove every visit in visits {
    ledger.admits(with_times(request, visit.down.first().at, visit.down.last().at), visit)
  } by {
    prove ledger.admits(any_time, visit)
    prove safety.is_guided(
      ledger.day,
      with_times(request, visit.down.first().at, visit.down.last().at),
      visit,
    )
  }

  visits.first_items(max_alternatives).map(visit => Grant {
    request: with_times(request, visit.down.first().at, visit.down.last().at),
    visit,
  })
}
