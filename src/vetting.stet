// Checks a visit that the search didn't make, such as one that an earlier plan promised.
import ./day { Mine, Request, Timetable }
import ./ledger { Ledger, follows, is_seated }
import ./safety
import ./split { Cage }
import ./visit { Leg, Visit }

// The leg has seats for the whole party and its guides, on consecutive trips, with an adult on
// each.
fn seats_party(leg: Leg, cages: [Cage], request: Request, guide_count: Size) -> Bool {
  claim result
    == (safety.carries(leg, cages.map(cage => cage.at), request, guide_count)
      and is_seated(leg, cages))

  leg.end_trip() <= cages.size
    and (every i, part in leg.parts {
      cage = cages[leg.first_trip + i]
      part.at == cage.at and part.adults >= 1 and part.riders() <= cage.free
    })
    and leg.parts.sum(part => part.adults) == request.adults
    and leg.parts.sum(part => part.children) == request.children
    and leg.parts.sum(part => part.guides) == guide_count
}

fn is_in_time(mine: Mine, request: Request, visit: Visit) -> Bool {
  last_down = visit.down.last().at.minute
  stay_ends = last_down + mine.ride_minutes + request.stay_minutes
  if mine.max_wait_minutes is some(wait) {
    if last_down - visit.start() > wait or visit.up.last().at.minute - stay_ends > wait {
      return false
    }
  }

  request.earliest.minute <= visit.start()
    and last_down <= request.latest.minute
    and stay_ends <= visit.up.first().at.minute
    and visit.end(mine) <= min(mine.closing.minute, (request.back_by else mine.closing).minute)
}

fn are_free(ledger: Ledger, shifts: [Size], start: Int, end: Int) -> Bool {
  claim result == ledger.are_free(shifts, start, end)

  free = Set.of(ledger.free_shifts(start, end))
  shifts.all(shift => free.has(shift)) and ledger.roster.one_each(shifts, shifts.size) == shifts
}

fn are_the_same(down: [Size], up: [Size]) -> Bool {
  claim result
    == (up.size == down.size
      and up.all(shift => down.has(shift))
      and down.all(shift => up.has(shift)))

  up.size == down.size and Set.of(up) == Set.of(down)
}

fn has_its_guides(ledger: Ledger, request: Request, visit: Visit) -> Bool {
  claim result
    == (safety.is_guided(ledger.day, request, visit)
      and every grant in ledger.grants { safety.are_compatible(ledger.day, visit, grant.visit) })

  mine = ledger.day.mine

  // Without these steps, the proof only passes after a long search.
  prove (visit.guides.size >= mine.guides_needed(request))
    == (request.kind is :crew or visit.guides.size * mine.visitors_per_guide >= request.people())
  prove every grant in ledger.grants {
    safety.are_compatible(ledger.day, visit, grant.visit)
      == (not grant.visit.overlaps(mine, visit.start(), visit.end(mine))
        or every shift in visit.guides {
          not safety.is_with(ledger.day, grant.visit, safety.guide_of(ledger.day, shift))
        })
  }

  is_led = visit.down.first().guides >= 1 and visit.up.last().guides >= 1
  (is_led or not request.kind.is_guided)
    and visit.guides.size >= mine.guides_needed(request)
    and are_free(ledger, visit.guides, visit.start(), visit.end(mine))
    and are_the_same(visit.guides, visit.guides_up)
}

// A leg's first cage is its earliest, and its last the latest.
proof fn runs_in_order(leg: Leg, timetable: Timetable, request: Request, guide_count: Int) {
  claim if safety.carries(leg, timetable, request, guide_count) {
    every part in leg.parts {
      leg.first().at.minute <= part.at.minute <= leg.last().at.minute
    }
  }
}

// Whether the visit meets the request and every safety rule, alongside the grants so far.
pub fn can_book(ledger: Ledger, request: Request, visit: Visit) -> Bool {
  claim result == ledger.admits(request, visit)

  spec mine = ledger.day.mine
  proof runs_in_order(visit.down, mine.descents, request, visit.guides.size)
  proof runs_in_order(visit.up, mine.ascents, request, visit.guides.size)
  seats_party(visit.down, ledger.descents, request, visit.guides.size)
    and seats_party(visit.up, ledger.ascents, request, visit.guides.size)
    and is_in_time(ledger.day.mine, request, visit)
    and has_its_guides(ledger, request, visit)
    and ledger.has_room_for(request, visit)
}
