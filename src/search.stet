// Finds the ways to carry one request, given what has been granted already.
//
// There's one attempt for each descent that could be the party's last. It takes the fewest cages
// down, and the first ride up that seats everyone. Any other choice would keep more people
// underground or a guide busy for longer, so if every attempt fails, there's no way at all.
import ./clock { timeline_minutes }
import ./day { Day, Mine, Request }
import ./ledger { Ledger, follows, is_seated }
import ./roster { has_everyone }
import ./safety { departed_by, guide_of, is_round_trip, riders, underground }
import ./split { Cage, Party, fewest_riders, is_packed, riders_in, seats_in }
import ./visit { Direction, Leg, Part, Visit }

part proofs/search

// Why a request can't be granted, in the order that an attempt meets them.
pub table Reason   | message: Str {
  no_descent       | "no cage goes down at the requested time"
  no_seats_down    | "not enough seats down at the requested time"
  too_few_adults   | "too few adults to put one in every cage"
  no_ride_up       | "no ride back up in time"
  no_guide         | "not enough guides are free"
  underground_full | "too many people would be underground"
}

// Which of the free shifts a party may have.
pub type ShiftChoice = any_free | preferably(Set<Size>) | only(Set<Size>)

pub spec fn ShiftChoice.allows(self, shifts: [Size]) -> Bool {
  if self is :only(allowed) { shifts.all(shift => allowed.has(shift)) }
}

// What a party is held to, besides its request: the seats that it may have on each trip, and the
// shifts.
pub data Terms { descents: [Cage], ascents: [Cage], shifts: ShiftChoice }

pub fn Terms.any_seats(ledger: Ledger, take shifts: ShiftChoice = :any_free) -> Terms {
  Terms { descents: ledger.descents, ascents: ledger.ascents, shifts }
}

pub spec fn is_part_of(cages: [Cage], whole: [Cage]) -> Bool {
  cages.size == whole.size
    and every trip, cage in cages { cage.at == whole[trip].at and cage.free <= whole[trip].free }
}

// The terms offer no seat that isn't free.
pub spec fn Terms.fit(self, ledger: Ledger) -> Bool {
  is_part_of(@descents, ledger.descents) and is_part_of(@ascents, ledger.ascents)
}

pub spec fn Terms.allow(self, visit: Visit) -> Bool {
  is_seated(visit.down, @descents)
    and is_seated(visit.up, @ascents)
    and @shifts.allows(visit.guides)
}

// There's no way at all to add the request on these terms.
pub spec fn Terms.rule_out(self, ledger: Ledger, request: Request) -> Bool {
  every visit: Visit { not (ledger.admits(request, visit) and @allow(visit)) }
}

spec fn is_party_of(party: Party, request: Request) -> Bool {
  party.adults == request.adults and party.children == request.children
}

// The leg seats the party in the cages, with a guide leading it down or bringing up the rear.
spec fn is_leg_of(leg: Leg, cages: [Cage], party: Party, direction: Direction) -> Bool {
  leg.first_trip + leg.parts.size <= cages.size
    and (every i, part in leg.parts {
      part.at == cages[leg.first_trip + i].at and part.adults >= 1
    })
    and is_seated(leg, cages)
    and leg.parts.sum(part => part.adults) == party.adults
    and leg.parts.sum(part => part.children) == party.children
    and leg.parts.sum(part => part.guides) == party.guides
    and (party.guides == 0
      or leg.parts[if direction is :down { 0 } else { leg.parts.size - 1 }].guides >= 1)
}

spec fn is_in_order(cages: [Cage]) -> Bool {
  every j in 0..cages.size {
    every i in 0..j { cages[i].at.minute < cages[j].at.minute }
  }
}

// Returns the first trip that leaves at or after this minute.
fn first_trip_from(cages: [Cage], minute: Int) -> Size {
  proved require is_in_order(cages)
  claim result <= cages.size
  claim every trip, cage in cages { (cage.at.minute < minute) == (trip < result) }

  cages.partition_point(cage => cage.at.minute < minute)
}

fn leg_on(cages: [Cage], first: Size, end: Size, party: Party, direction: Direction) -> Leg {
  proved require first < end <= cages.size and split.has_seats(cages[first..end], party, direction)
  claim if succeeds {
    is_leg_of(result, cages, party, direction)
      and result.first_trip == first
      and result.parts.size == end - first
      and is_packed(result.parts, cages[first..end], party, direction)
  }

  claim succeeds == (end - first <= party.adults)

  if end - first > party.adults { fail Reason.too_few_adults }
  Leg { first_trip: first, parts: split.divide(party, cages[first..end], direction) }
}

// Returns the shortest leg down that ends with the trip `last`, and starts no earlier than `from`.
fn leg_down(cages: [Cage], party: Party, from: Int, last: Size) -> Leg {
  proved require is_in_order(cages) and last < cages.size and from <= cages[last].at.minute
  claim if succeeds {
    is_leg_of(result, cages, party, :down)
      and from <= result.first().at.minute
      and result.last().at == cages[last].at
      and result.parts.all(part => part.at.minute <= cages[last].at.minute)
  }

  claim every rival: Leg {
    if is_rival_down(rival, cages, party, from, last) {
      succeeds and goes_down_no_sooner(result, rival)
    }
  }

  end = last + 1
  earliest = first_trip_from(cages, from)
  fewest = split.cages_to_descend(cages[earliest..end], party)
  prove every rival: Leg {
    if is_rival_down(rival, cages, party, from, last) {
      fewest is some(n) and n <= rival.parts.size <= party.adults
    }
  } by {
    rival_has_seats(rival, cages, party, :down)
  }

  count = fewest else fail Reason.no_seats_down
  leg = leg_on(cages, end - count, end, party, :down)
  prove every rival: Leg {
    if is_rival_down(rival, cages, party, from, last) { goes_down_no_sooner(leg, rival) }
  } by {
    prove every minute: Int {
      departed_by(leg.parts, minute) <= departed_by(rival.parts, minute)
    } by {
      packed_down_is_least(leg, rival, cages, party, minute)
    }
  }

  leg
}

// Returns the first leg up whose cages all leave from `from` to `until`.
fn leg_up(cages: [Cage], party: Party, from: Int, until: Int) -> Leg {
  proved require is_in_order(cages)
  claim if succeeds {
    is_leg_of(result, cages, party, :up)
      and result.parts.all(part => from <= part.at.minute <= until)
  }

  claim every rival: Leg {
    if is_rival_up(rival, cages, party, from, until) {
      succeeds and comes_up_no_later(result, rival)
    }
  }

  end = first_trip_from(cages, until + 1)
  var reason = Reason.no_ride_up
  for first in first_trip_from(cages, from)..end {
    invariant every rival: Leg {
      if is_rival_up(rival, cages, party, from, until) {
        first <= rival.first_trip and end_of(rival) <= end
      }
    }

    fewest = split.cages_to_ascend(cages[first..end], party)

    count = fewest else continue
    if count > party.adults {
      reason = :too_few_adults
      continue
    }

    leg = leg_on(cages, first, first + count, party, :up)
    prove every rival: Leg {
      if is_rival_up(rival, cages, party, from, until) { comes_up_no_later(leg, rival) }
    } by {
      shortest_ends_first(rival, cages, party, first, count)
      prove every minute: Int {
        yet_to_leave(leg.parts, minute) <= yet_to_leave(rival.parts, minute)
      } by {
        packed_up_is_least(leg, rival, cages, party, minute)
      }
    }

    return leg
  }

  fail reason
}

// Takes the preferred shifts, and then those that end first, to leave the others for later parties.
fn choose_guides(
  ledger: Ledger,
  count: Size,
  start: Int,
  end: Int,
  choice: ShiftChoice,
) -> List<Size> {
  claim if succeeds {
    result.size == count and ledger.are_free(result, start, end) and choice.allows(result)
  }

  claim every rival: Visit {
    if ledger.are_free(rival.guides, start, end)
        and choice.allows(rival.guides)
        and rival.guides.size >= count {
      succeeds
    }
  }

  if count == 0 { return [] }
  var shifts = ledger.free_shifts(start, end)
  if choice is :only(allowed) { shifts.retain(shift => allowed.has(shift)) }
  shifts.sort_by(shift => ledger.day.guides[shift].until.minute)
  if choice is :preferably(preferred) { shifts.sort_by(shift => not preferred.has(shift)) }
  chosen = ledger.roster.one_each(shifts, count)
  prove every rival: Visit {
    if ledger.are_free(rival.guides, start, end)
        and choice.allows(rival.guides)
        and chosen.size < count {
      rival.guides.size <= chosen.size
    }
  } by {
    no_more_than(ledger.day, rival.guides, chosen)
  }

  if chosen.size < count { fail Reason.no_guide }
  chosen
}

// Returns the visit whose last cage down is the trip `last`. Its first guide down is the last one
// up.
fn attempt(ledger: Ledger, request: Request, party: Party, last: Size, terms: Terms) -> Visit {
  proved require is_party_of(party, request)
    and party.guides == ledger.day.mine.guides_needed(request)
  proved require last < ledger.descents.size
    and request.earliest.minute <= ledger.descents[last].at.minute <= request.latest.minute
  proved require terms.fit(ledger)
  claim if succeeds { ledger.admits(request, result) and terms.allow(result) }
  claim if succeeds { result.guides_up == result.guides.reversed() }
  claim every rival: Visit {
    if is_rival(rival, ledger, request, terms, last) { succeeds }
  }

  mine = ledger.day.mine
  descents = terms.descents
  ascents = terms.ascents
  last_down = descents[last].at.minute
  stay_ends = last_down + mine.ride_minutes + request.stay_minutes
  back_by = min(mine.closing.minute, (request.back_by else mine.closing).minute)
  var down_from: Int = request.earliest.minute, up_until = back_by - mine.ride_minutes
  if mine.max_wait_minutes is some(wait) {
    down_from = max(down_from, last_down - wait)
    up_until = min(up_until, stay_ends + wait)
  }

  prove every rival: Visit {
    if is_rival(rival, ledger, request, terms, last) {
      rival.guides.size >= party.guides
        and is_rival_down(rival.down, descents, party, down_from, last)
        and is_rival_up(rival.up, ascents, party, stay_ends, up_until)
    }
  } by {
    seats_the_party(rival, ledger, request, party, descents, ascents)
  }

  down = leg_down(descents, party, down_from, last)
  up = leg_up(ascents, party, stay_ends, up_until)
  end = up.last().at.minute + mine.ride_minutes
  prove every rival: Visit {
    if is_rival(rival, ledger, request, terms, last) {
      ledger.are_free(rival.guides, down.first().at.minute, end)
    }
  } by {
    prove goes_down_no_sooner(down, rival.down) and comes_up_no_later(up, rival.up)
    could_lend_guides(rival, ledger, request, down.first().at.minute, end)
  }

  shifts = choose_guides(ledger, party.guides, down.first().at.minute, end, terms.shifts)
  var visit = Visit { down, up, guides: shifts, guides_up: shifts.reversed() }
  prove is_round_trip(mine, request, visit)
  proof clashes_with_nobody(visit, ledger)
  prove every rival: Visit {
    if is_rival(rival, ledger, request, terms, last) { ledger.has_room(visit) }
  } by {
    needs_no_more_room(visit, rival, ledger, request)
  }

  if not ledger.has_room_for(request, visit) { fail Reason.underground_full }

  // Each of these cages has an adult, so there are enough for fewer of them.
  prove up.parts.size <= party.adults by { has_an_adult_in_each(up.parts) }

  // Where the same last cage still brings everyone up, start later and divide the party less.
  for first in reverse up.first_trip + 1..up.end_trip() {
    cages = ascents[first..up.end_trip()]
    if split.cages_to_ascend(cages, party) != cages.size { continue }
    closer = Visit { ..visit, up: leg_on(ascents, first, up.end_trip(), party, :up) }
    proof clashes_with_nobody(closer, ledger)
    if ledger.has_room_for(request, closer) { return closer }
  }

  visit
}

// Returns a visit for each time that works, in order of time. If there's none, it fails with the
// reason of the attempt that got furthest.
pub fn all_visits(ledger: Ledger, request: Request, terms: Terms) -> List<Visit> {
  proved require terms.fit(ledger)
  claim if succeeds {
    result.size >= 1 and result.all(visit => ledger.admits(request, visit) and terms.allow(visit))
  }

  claim if fails { terms.rule_out(ledger, request) }

  guides = ledger.day.mine.guides_needed(request)
  party = Party { adults: request.adults, children: request.children, guides }

  var visits = List<Visit>(), furthest = Reason.no_descent
  end = first_trip_from(ledger.descents, request.latest.minute + 1)
  for last in first_trip_from(ledger.descents, request.earliest.minute)..end {
    invariant every rival: Visit {
      if visits.is_empty() and ledger.admits(request, rival) and terms.allow(rival) {
        last < end_of(rival.down) <= end
      }
    }

    visit = attempt(ledger, request, party, last, terms) catch reason {
      if Int(reason) > Int(furthest) { furthest = reason }
      continue
    }

    visits.push(visit)
  }

  if visits.is_empty() { fail furthest }
  visits
}

fn is_empty_cage(mine: Mine, cage: Cage) -> Bool { cage.free == mine.assignable_seats(cage.at) }

// Lower is better: the fewest cages, then the shortest visit, and then the fewest cages that nobody
// else uses. The last one combines small parties, and leaves whole cages for large ones.
fn cost(ledger: Ledger, visit: Visit) -> (Int, Int, Int) {
  mine = ledger.day.mine
  down = ledger.descents[visit.down.first_trip..visit.down.end_trip()]
  up = ledger.ascents[visit.up.first_trip..visit.up.end_trip()]
  unshared =
    down.count(cage => is_empty_cage(mine, cage)) + up.count(cage => is_empty_cage(mine, cage))
  (down.size + up.size, visit.end(mine) - visit.start(), unshared)
}

// Returns the earliest of the best visits.
pub fn best_visit(ledger: Ledger, request: Request, terms: Terms) -> Visit {
  proved require terms.fit(ledger)
  claim if succeeds { ledger.admits(request, result) and terms.allow(result) }
  claim if fails { terms.rule_out(ledger, request) }

  visits = all_visits(ledger, request, terms)
  visits.min_by(visit => cost(ledger, visit)) else panic("all_visits fails if there are none")
}
