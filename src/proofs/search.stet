// Why the search misses nothing. A rival is any other way to carry the party. Where one works, the
// search's own way takes no longer and never has more people underground, so it works too.
part of search

// The rival seats the party, perhaps with more guides than it needs.
spec fn could_seat(rival: Leg, cages: [Cage], party: Party, direction: Direction) -> Bool {
  rival.first_trip + rival.parts.size <= cages.size
    and (every i, part in rival.parts {
      part.at == cages[rival.first_trip + i].at
        and part.adults >= 1
        and riders(part) <= cages[rival.first_trip + i].free
    })
    and rival.parts.sum(part => part.adults) == party.adults
    and riders_in(rival.parts) >= party.adults + party.children + party.guides
    and (party.guides == 0
      or rival.parts[if direction is :down { 0 } else { rival.parts.size - 1 }].guides >= 1)
}

spec fn end_of(leg: Leg) -> Int { leg.first_trip + leg.parts.size }

spec fn is_rival_down(rival: Leg, cages: [Cage], party: Party, from: Int, last: Int) -> Bool {
  could_seat(rival, cages, party, :down)
    and from <= rival.parts[0].at.minute
    and end_of(rival) == last + 1
}

spec fn is_rival_up(rival: Leg, cages: [Cage], party: Party, from: Int, until: Int) -> Bool {
  could_seat(rival, cages, party, :up)
    and from <= rival.parts[0].at.minute
    and rival.parts[rival.parts.size - 1].at.minute <= until
}

spec fn yet_to_leave(parts: [Part], minute: Int) -> Int {
  riders_in(parts) - departed_by(parts, minute)
}

spec fn goes_down_no_sooner(leg: Leg, rival: Leg) -> Bool {
  rival.parts[0].at.minute <= leg.parts[0].at.minute and every minute: Int {
    departed_by(leg.parts, minute) <= departed_by(rival.parts, minute)
  }
}

spec fn comes_up_no_later(leg: Leg, rival: Leg) -> Bool {
  leg.parts[leg.parts.size - 1].at.minute <= rival.parts[rival.parts.size - 1].at.minute
    and every minute: Int {
      yet_to_leave(leg.parts, minute) <= yet_to_leave(rival.parts, minute)
    }
}

proof fn fits_in_seats(parts: [Part], cages: [Cage]) {
  require parts.size == cages.size and every i, part in parts { riders(part) <= cages[i].free }
  claim riders_in(parts) <= seats_in(cages)
}

proof fn has_an_adult_in_each(parts: [Part]) {
  require every part in parts { part.adults >= 1 }
  claim parts.sum(part => part.adults) >= parts.size
  claim every part in parts { riders_in(parts) >= parts.size + part.guides }
}

proof fn rival_has_seats(rival: Leg, cages: [Cage], party: Party, direction: Direction) {
  require could_seat(rival, cages, party, direction)
  claim split.has_seats(cages[rival.first_trip..end_of(rival)], party, direction)
  claim rival.parts.size <= party.adults
}

// How many of the cages have left by this minute.
spec fn trips_by(cages: [Cage], minute: Int) -> Int {
  cages.find_where(cage => cage.at.minute > minute) else cages.size
}

// How many of the leg's parts ride before this trip.
spec fn parts_before(leg: Leg, trip: Int) -> Int {
  min(max(trip - leg.first_trip, 0), leg.parts.size)
}

proof fn departed_by_trip(leg: Leg, cages: [Cage], minute: Int) {
  require is_in_order(cages) and end_of(leg) <= cages.size
  require every i, part in leg.parts { part.at == cages[leg.first_trip + i].at }

  spec cut = parts_before(leg, trips_by(cages, minute))
  claim departed_by(leg.parts, minute) == riders_in(leg.parts[..cut])
  claim yet_to_leave(leg.parts, minute) == riders_in(leg.parts[cut..])
}

proof fn packed_down_is_least(leg: Leg, rival: Leg, cages: [Cage], party: Party, minute: Int) {
  require is_in_order(cages) and is_leg_of(leg, cages, party, :down)
  require is_packed(leg.parts, cages[leg.first_trip..end_of(leg)], party, :down)
  require could_seat(rival, cages, party, :down)
  require rival.first_trip <= leg.first_trip and end_of(rival) == end_of(leg)
  claim departed_by(leg.parts, minute) <= departed_by(rival.parts, minute)

  departed_by_trip(leg, cages, minute)
  departed_by_trip(rival, cages, minute)
  cut = parts_before(leg, trips_by(cages, minute))
  rival_cut = parts_before(rival, trips_by(cages, minute))
  if cut >= 1 {
    later = cages[leg.first_trip + cut..end_of(leg)]
    fits_in_seats(rival.parts[rival_cut..], later)
    has_an_adult_in_each(rival.parts[..rival_cut])
  }
}

proof fn packed_up_is_least(leg: Leg, rival: Leg, cages: [Cage], party: Party, minute: Int) {
  require is_in_order(cages) and is_leg_of(leg, cages, party, :up)
  require is_packed(leg.parts, cages[leg.first_trip..end_of(leg)], party, :up)
  require could_seat(rival, cages, party, :up)
  require leg.first_trip <= rival.first_trip and end_of(leg) <= end_of(rival)
  claim yet_to_leave(leg.parts, minute) <= yet_to_leave(rival.parts, minute)

  departed_by_trip(leg, cages, minute)
  departed_by_trip(rival, cages, minute)
  cut = parts_before(leg, trips_by(cages, minute))
  rival_cut = parts_before(rival, trips_by(cages, minute))
  if cut < leg.parts.size {
    if rival_cut == 0 {
      prove riders_in(leg.parts) == party.adults + party.children + party.guides
      prove riders_in(leg.parts[cut..]) <= riders_in(leg.parts)
    } else {
      earlier = cages[leg.first_trip..leg.first_trip + cut]
      shared = cages[rival.first_trip..leg.first_trip + cut]
      fits_in_seats(rival.parts[..rival_cut], shared)
      has_an_adult_in_each(rival.parts[rival_cut..])
      prove seats_in(shared) <= seats_in(earlier)
      prove riders_in(leg.parts[cut..])
        <= fewest_riders(party, leg.parts.size - cut, seats_in(earlier))
      prove riders_in(rival.parts[rival_cut..]) >= leg.parts.size - cut + min(party.guides, 1)
    }
  }
}

// A leg that starts no later than the rival, and is as short as it can be, ends no later.
proof fn shortest_ends_first(rival: Leg, cages: [Cage], party: Party, first: Int, count: Int) {
  require could_seat(rival, cages, party, :up) and 0 <= first <= rival.first_trip
  require 1 <= count
    and first + count <= cages.size
    and split.has_seats(cages[first..first + count], party, :up)
  claim first + count <= end_of(rival) or split.has_seats(cages[first..end_of(rival)], party, :up)

  rival_has_seats(rival, cages, party, :up)
}

spec fn is_rival(rival: Visit, ledger: Ledger, request: Request, terms: Terms, last: Int) -> Bool {
  ledger.admits(request, rival) and terms.allow(rival) and end_of(rival.down) == last + 1
}

proof fn no_more_than(day: Day, shifts: [Size], chosen: [Size]) {
  require shifts.all_distinct(shift => guide_of(day, shift)) and has_everyone(day, chosen, shifts)
  claim shifts.size <= chosen.size

  pigeonhole(shifts, shift => guide_of(day, shift), chosen.map(shift => guide_of(day, shift)))
}

// The rival's guides are free for any part of its time.
proof fn could_lend_guides(rival: Visit, ledger: Ledger, request: Request, start: Int, end: Int) {
  require ledger.admits(request, rival)
  require rival.start() <= start and end <= rival.end(ledger.day.mine)
  claim ledger.are_free(rival.guides, start, end)

  prove every grant in ledger.grants {
    if grant.visit.overlaps(ledger.day.mine, start, end) {
      every shift in rival.guides {
        not safety.is_with(ledger.day, grant.visit, guide_of(ledger.day, shift))
      }
    }
  } by {
    prove safety.are_compatible(ledger.day, rival, grant.visit)
  }
}

proof fn clashes_with_nobody(visit: Visit, ledger: Ledger) {
  require ledger.are_free(visit.guides, visit.start(), visit.end(ledger.day.mine))
  claim every grant in ledger.grants { safety.are_compatible(ledger.day, visit, grant.visit) }
}

proof fn seats_the_party(
  rival: Visit,
  ledger: Ledger,
  request: Request,
  party: Party,
  descents: [Cage],
  ascents: [Cage],
) {
  require ledger.admits(request, rival)
  require follows(descents, ledger.day.mine.descents) and is_seated(rival.down, descents)
  require follows(ascents, ledger.day.mine.ascents) and is_seated(rival.up, ascents)
  require is_party_of(party, request) and party.guides == ledger.day.mine.guides_needed(request)
  claim rival.guides.size >= party.guides
  claim could_seat(rival.down, descents, party, :down)
  claim could_seat(rival.up, ascents, party, :up)
}

// Nobody starts up until everyone is down, so only one of the legs matters at a time.
proof fn is_going_or_coming(mine: Mine, request: Request, visit: Visit, minute: Int) {
  require is_round_trip(mine, request, visit)
  claim underground(mine, visit, minute) == min(
    departed_by(visit.down.parts, minute),
    yet_to_leave(visit.up.parts, minute - mine.ride_minutes),
  )
}

proof fn needs_no_more_room(visit: Visit, rival: Visit, ledger: Ledger, request: Request) {
  require is_round_trip(ledger.day.mine, request, visit) and ledger.admits(request, rival)
  require goes_down_no_sooner(visit.down, rival.down) and comes_up_no_later(visit.up, rival.up)
  claim ledger.has_room(visit)

  mine = ledger.day.mine
  prove every minute in 0..timeline_minutes {
    underground(mine, visit, minute) <= underground(mine, rival, minute)
  } by {
    is_going_or_coming(mine, request, visit, minute)
  }
}
