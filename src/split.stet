// Divides a party among consecutive cages.
//
// Every part has one of the party's own adults, and a guide is the first down and the last up. The
// rest go down as late and come up as early as the seats allow, so that no other way to use the
// same cages has fewer people underground at any time. Then the spare adults are spread among the
// cages, in proportion to how many of the party each has.
import ./apportion { apportion }
import ./clock { Time }
import ./day { Count }
import ./safety { riders }
import ./visit { Direction, Part }

// One trip of the cage, and the seats on it that can still be assigned.
pub data Cage { at: Time, free: Count }

// A party may need a guide for each of its adults and children.
pub type GuideCount = Int where 0 <= it <= 2_000_000_000

pub data Party { adults: Count, children: Count, guides: GuideCount }

fn Party.heads(self) -> Int { @adults + @children + @guides }

// The seats that have to be kept for a guide in the first cage down, or the last cage up.
fn Party.lead_guides(self) -> Int { min(@guides, 1) }

fn lead_cage(cage_count: Int, direction: Direction) -> Int {
  match direction {
    :down => 0
    :up => cage_count - 1
  }
}

pub spec fn has_seats(cages: [Cage], party: Party, direction: Direction) -> Bool {
  cages.size >= 1
    and cages.all(cage => cage.free >= 1)
    and (party.guides == 0 or cages[if direction is :down { 0 } else { cages.size - 1 }].free >= 2)
    and cages.sum(cage => cage.free) >= party.adults + party.children + party.guides
}

// Returns how many of the last of these cages it takes to seat the party on its way down.
pub fn cages_to_descend(cages: [Cage], party: Party) -> Size? {
  claim if result is some(count) {
    count <= cages.size and has_seats(cages[cages.size - count..], party, :down)
  }

  claim every first in 0..cages.size {
    if has_seats(cages[first..], party, :down) {
      result is some(count) and count <= cages.size - first
    }
  }

  var seats = 0
  for i, cage in reverse cages {
    if cage.free == 0 { break }
    seats += cage.free
    if seats >= party.heads() and cage.free > party.lead_guides() { return cages.size - i }
  }

  none
}

// Returns how many of the first of these cages it takes to seat the party on its way up.
pub fn cages_to_ascend(cages: [Cage], party: Party) -> Size? {
  claim if result is some(count) {
    count <= cages.size and has_seats(cages[..count], party, :up)
  }

  claim every end in 1..=cages.size {
    if has_seats(cages[..end], party, :up) { result is some(count) and count <= end }
  }

  var seats = 0
  for i, cage in cages {
    if cage.free == 0 { break }
    seats += cage.free
    if seats >= party.heads() and cage.free > party.lead_guides() { return i + 1 }
  }

  none
}

// Returns how many of `seats` go to `some_people`, who are among `everyone`, by their proportion.
fn portion(seats: Count, some_people: GuideCount, everyone: Int) -> Count {
  require seats <= everyone and some_people <= everyone
  claim result <= min(seats, some_people)
  claim seats - result <= everyone - some_people

  if everyone == 0 { 0 } else { seats * some_people / everyone }
}

pub spec fn riders_in(parts: [Part]) -> Int { parts.sum(part => riders(part)) }

pub spec fn seats_in(cages: [Cage]) -> Int { cages.sum(cage => cage.free) }

// The fewest of a party who can be in some of its cages, which include the lead guide's. Each has
// an adult, and between them they have everyone who has no seat in the others.
pub spec fn fewest_riders(party: Party, cage_count: Int, other_seats: Int) -> Int {
  max(cage_count + min(party.guides, 1), party.adults + party.children + party.guides - other_seats)
}

// Nobody goes down earlier, or comes up later, than they have to.
pub spec fn is_packed(parts: [Part], cages: [Cage], party: Party, direction: Direction) -> Bool {
  parts.size == cages.size and match direction {
    :down => every cut in 1..=parts.size {
      riders_in(parts[..cut]) <= fewest_riders(party, cut, seats_in(cages[cut..]))
    }
    :up => every cut in 0..parts.size {
      riders_in(parts[cut..]) <= fewest_riders(party, parts.size - cut, seats_in(cages[..cut]))
    }
  }
}

// The part's adults and children, apart from the one adult that every part has to have.
spec fn companions(part: Part) -> Int { part.adults - 1 + part.children }

// Each part is less than one adult away from its exact share of the spare ones.
pub spec fn has_adults_in_proportion(parts: [Part]) -> Bool {
  spare = parts.sum(part => part.adults - 1)
  whole = parts.sum(part => companions(part))
  whole == 0 or every part in parts {
    -whole < (part.adults - 1) * whole - companions(part) * spare < whole
  }
}

// No part has fewer adults than a smaller one.
pub spec fn has_adults_where_needed(parts: [Part]) -> Bool {
  every a in parts {
    every b in parts {
      if a.adults + a.children > b.adults + b.children { a.adults >= b.adults }
    }
  }
}

// Seats the party with just one adult in each cage. Its spare adults are counted as children.
fn pack(party: Party, cages: [Cage], direction: Direction) -> List<Part> {
  proved require has_seats(cages, party, direction) and cages.size <= party.adults
  claim result.size == cages.size
  claim every i, part in result {
    part.at == cages[i].at and part.riders() <= cages[i].free and part.adults == 1
  }

  claim result.sum(part => part.children) == party.adults + party.children - cages.size
  claim result.sum(part => part.guides) == party.guides
  claim if party.guides >= 1 { result[lead_cage(cages.size, direction)].guides >= 1 }
  claim is_packed(result, cages, party, direction)

  // Set aside an adult for each cage and the lead guide, and then share out everyone else.
  lead = lead_cage(cages.size, direction)
  var waiting = party.heads() - cages.size - party.lead_guides()
  var waiting_guides = party.guides - party.lead_guides()
  var spare_later = cages.sum(cage => cage.free) - cages.size - party.lead_guides()
  var parts = List<Part>()
  for i, cage in cages {
    spec guides_aside = if i <= lead { party.lead_guides() } else { 0 }

    invariant spare_later == cages[i..].sum(each => each.free - 1) - guides_aside
    invariant 0 <= waiting_guides <= waiting <= spare_later
    invariant parts.size == i
    invariant parts.sum(part => part.children) + waiting - waiting_guides
      == party.adults + party.children - cages.size
    invariant parts.sum(part => part.guides) + waiting_guides + guides_aside == party.guides
    invariant if i > lead { parts[lead].guides >= party.lead_guides() }
    invariant riders_in(parts) + waiting + cages.size - i + guides_aside == party.heads()
    invariant spare_later == seats_in(cages[i..]) - (cages.size - i) - guides_aside
    invariant if direction is :down {
      every cut in 1..=i {
        riders_in(parts[..cut]) <= fewest_riders(party, cut, seats_in(cages[cut..]))
      }
    }

    invariant if direction is :up and i < cages.size {
      waiting == 0 or riders_in(parts) == seats_in(cages[..i])
    }

    invariant if direction is :up {
      every cut in 0..i {
        party.heads() - riders_in(parts[..cut])
          <= fewest_riders(party, cages.size - cut, seats_in(cages[..cut]))
      }
    }

    lead_guides = if i == lead { party.lead_guides() } else { 0 }
    spare = cage.free - 1 - lead_guides
    spare_later -= spare
    boarding = match direction {
      :down => max(waiting - spare_later, 0)
      :up => min(waiting, spare)
    }

    guides = portion(boarding, waiting_guides, waiting)
    waiting -= boarding
    waiting_guides -= guides
    parts.push(Part {
      at: cage.at,
      adults: 1,
      children: boarding - guides,
      guides: guides + lead_guides,
    })
  }

  parts
}

// Returns one part for each of the cages.
pub fn divide(party: Party, cages: [Cage], direction: Direction) -> List<Part> {
  proved require has_seats(cages, party, direction) and cages.size <= party.adults
  claim result.size == cages.size
  claim every i, part in result {
    part.at == cages[i].at and part.riders() <= cages[i].free and part.adults >= 1
  }

  claim result.sum(part => part.adults) == party.adults
  claim result.sum(part => part.children) == party.children
  claim result.sum(part => part.guides) == party.guides
  claim if party.guides >= 1 { result[lead_cage(cages.size, direction)].guides >= 1 }
  claim is_packed(result, cages, party, direction)
  claim has_adults_in_proportion(result) and has_adults_where_needed(result)

  packed = pack(party, cages, direction)
  spare_adults = apportion(party.adults - cages.size, packed.map(part => part.children))
  parts = List.filled_by(packed.size, i => Part {
    ..packed[i],
    adults: 1 + spare_adults[i],
    children: packed[i].children - spare_adults[i],
  })

  prove parts.sum(part => part.adults - 1) == party.adults - cages.size
  prove parts.sum(part => companions(part)) == packed.map(part => part.children).sum()
  prove every i, part in parts {
    part.adults - 1 == spare_adults[i] and companions(part) == packed.map(each => each.children)[i]
  }

  parts
}
