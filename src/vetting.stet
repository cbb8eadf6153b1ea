// Checks a visit that the search didn't make, such as one that an earlier plan promised.
import ./day { Mine, Request }
import ./ledger { Ledger, follows, is_seated }
import ./safety
import ./split { Cage }
import ./visit { Leg, Visit }

// The leg has seats for the whole party and its guides, on consecutive trips, with an adult on
// each.
fn seats_party(leg: Leg, cages: [Cage], request: Request, guide_count: Size) -> Bool {
  leg.end_trip() <= cages.size
    and (every i, part in leg.parts {
      cage = cages[leg.first_trip + i]
      part.at == cage.at and part.adults >= 1 and part.riders() <= cage.free
    })
    and leg.parts.sum(part => part.adults) == request.adults
    and leg.parts.sum(part => part.children) == request.children
    and leg.parts.sum(part => part.guides) == guide_count
}

fn is_in_time(mine: Mine, request: Request, visit: Visit) -> Bool {
  last_down = visit.down.last().at.minute
  stay_ends = last_down + mine.ride_minutes + request.stay_minutes
  if mine.max_wait_minutes is some(wait) {
    if last_down - visit.start() > wait or visit.up.last().at.minute - stay_ends > wait {
      return false
    }
  }

  request.earliest.minute <= visit.start()
    and last_down <= request.latest.minute
    and stay_ends <= visit.up.first().at.minute
    and visit.end(mine) <= min(mine.closing.minute, (request.back_by else mine.closing).minute)
}

fn has_its_guides(ledger: Ledger, request: Request, visit: Visit) -> Bool {
  is_led = visit.down.first().guides >= 1 and visit.up.last().guides >= 1
  free = Set.of(ledger.free_guides(visit.start(), visit.end(ledger.day.mine)))
  guides = Set.of(visit.guides)
  (is_led or not request.kind.is_guided)
    and visit.guides.size >= ledger.day.mine.guides_needed(request)
    and guides.size == visit.guides.size
    and free.has_all(guides)
    and visit.guides_up.size == visit.guides.size
    and Set.of(visit.guides_up) == guides
}

// Whether the visit meets the request and every safety rule, alongside the grants so far.
pub fn can_book(ledger: Ledger, request: Request, visit: Visit) -> Bool {
  claim result == ledger.admits(request, visit)

  seats_party(visit.down, ledger.descents, request, visit.guides.size)
    and seats_party(visit.up, ledger.ascents, request, visit.guides.size)
    and is_in_time(ledger.day.mine, request, visit)
    and has_its_guides(ledger, request, visit)
    and ledger.has_room_for(request, visit)
}
