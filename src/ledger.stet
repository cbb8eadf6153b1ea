// The grants so far, and what they leave free. Nothing can be granted except through `Ledger.book`,
// whose callers have to prove that the grant fits.
import ./clock { Time, timeline_minutes }
import ./day { Day, Mine, Request }
import ./fairness { could_add }
import ./roster { Roster }
import ./safety {
  are_compatible, departed_by, guide_of, is_guided, is_round_trip, riders_on, underground,
}
import ./split { Cage }
import ./visit { Grant, Leg, Part, Visit }

pub type Ledger {
  pub readonly day: Day,
  pub readonly grants: List<Grant>,
  pub readonly descents: List<Cage>,
  pub readonly ascents: List<Cage>,
  pub readonly roster: Roster,
  room: List<Int>,  // How many more people may be underground, in each minute.
  // Each grant's start and end, which are quicker to scan than the grants.
  spans: List<(Int, Int)>,
}
  claim @roster.is_for(@day)
  claim @spans.size == @grants.size and every i, grant in @grants {
    @spans[i] == (grant.visit.start(), grant.visit.end(@day.mine))
  }
  claim follows(@descents, @day.mine.descents) and follows(@ascents, @day.mine.ascents)
  claim every trip, cage in @descents {
    taken = @grants.sum(grant => riders_on(grant.visit.down, trip))
    cage.free == @day.mine.assignable_seats(cage.at) - taken
  }
  claim every trip, cage in @ascents {
    taken = @grants.sum(grant => riders_on(grant.visit.up, trip))
    cage.free == @day.mine.assignable_seats(cage.at) - taken
  }
  claim @room.size == timeline_minutes
  claim every minute, room in @room {
    below = @grants.sum(grant => underground(@day.mine, grant.visit, minute))
    room >= 0 and room == @day.mine.limit_at(minute) - below
  }
  claim safety.everyone_returns(@day.mine, @grants)
  claim safety.everyone_is_on_time(@day.mine, @grants)
  claim safety.every_party_is_guided(@day, @grants)

pub spec fn follows(cages: [Cage], timetable: [Time]) -> Bool {
  cages.size == timetable.size and every trip, cage in cages { cage.at == timetable[trip] }
}

pub spec fn is_seated(leg: Leg, cages: [Cage]) -> Bool {
  every trip, cage in cages { riders_on(leg, trip) <= cage.free }
}

pub spec fn Ledger.has_room(self, visit: Visit) -> Bool {
  every minute, room in @room { underground(@day.mine, visit, minute) <= room }
}

// The visit is right for the request, and can be added to the grants so far.
pub spec fn Ledger.admits(self, request: Request, visit: Visit) -> Bool {
  is_round_trip(@day.mine, request, visit)
    and safety.is_on_time(@day.mine, request, visit)
    and is_guided(@day, request, visit)
    and is_seated(visit.down, @descents)
    and is_seated(visit.up, @ascents)
    and @has_room(visit)
    and every grant in @grants { are_compatible(@day, visit, grant.visit) }
}

pub fn Ledger.new(day: Day) -> Ledger {
  claim result.day == day and result.grants.is_empty()

  Ledger {
    day,
    grants: [],
    descents: day.mine.descents.map(at => Cage { at, free: day.mine.assignable_seats(at) }),
    ascents: day.mine.ascents.map(at => Cage { at, free: day.mine.assignable_seats(at) }),
    roster: Roster.new(day),
    room: List.filled_by(timeline_minutes, minute => Int(day.mine.limit_at(minute))),
    spans: [],
  }
}

fn take_seats(edit cages: List<Cage>, leg: Leg) {
  claim cages.size == old cages.size
  claim every trip, cage in cages {
    cage.at == (old cages)[trip].at and cage.free == (old cages)[trip].free - riders_on(leg, trip)
  }

  for trip in 0..cages.size {
    if leg.part_on(trip) is some(part) { cages[trip].free -= part.riders() }
  }
}

fn take_room(edit room: List<Int>, mine: Mine, visit: Visit) {
  claim room.size == old room.size
  claim every minute, left in room {
    left == (old room)[minute] - underground(mine, visit, minute)
  }

  for minute in 0..room.size { room[minute] -= visit.headcount(mine, minute) }
}

pub fn Ledger.book(edit self, take grant: Grant) {
  proved require @admits(grant.request, grant.visit)
  claim @day == old @day and @grants == old @grants + [old grant]

  take_seats(edit @descents, grant.visit.down)
  take_seats(edit @ascents, grant.visit.up)
  take_room(edit @room, @day.mine, grant.visit)
  @spans.push((grant.visit.start(), grant.visit.end(@day.mine)))
  @grants.push(grant)
}

pub proof fn keeps_within_limits(ledger: Ledger) {
  claim safety.no_cage_is_overfull(ledger.day.mine, ledger.grants)
  claim safety.mine_is_never_overfull(ledger.day.mine, ledger.grants)
}

pub proof fn stays_safe(ledger: Ledger, grant: Grant) {
  require ledger.admits(grant.request, grant.visit)
  claim safety.is_safe(ledger.day, ledger.grants + [grant])
}

// The ledger asks no more of a grant than the rules do.
pub proof fn admits_whatever_is_safe(ledger: Ledger, grant: Grant) {
  require safety.is_safe(ledger.day, ledger.grants + [grant])
  claim ledger.admits(grant.request, grant.visit)

  prove (ledger.grants + [grant])[ledger.grants.size] == grant
}

pub proof fn admits_just_what_is_safe(ledger: Ledger, request: Request) {
  claim could_add(ledger.day, ledger.grants, request)
    == any visit: Visit { ledger.admits(request, visit) }

  prove every visit: Visit {
    ledger.admits(request, visit)
      == safety.is_safe(ledger.day, ledger.grants + [Grant { request, visit }])
  } by {
    grant = Grant { request, visit }
    if ledger.admits(request, visit) { stays_safe(ledger, grant) }
    if safety.is_safe(ledger.day, ledger.grants + [grant]) {
      admits_whatever_is_safe(ledger, grant)
    }
  }
}

// Nobody is underground before a round trip starts or after it ends.
proof fn nobody_is_left(mine: Mine, request: Request, visit: Visit, minute: Int) {
  require is_round_trip(mine, request, visit)
  claim if not visit.start() <= minute < visit.end(mine) { underground(mine, visit, minute) == 0 }

  safety.departed_in_full(visit.down.parts, minute)
  safety.departed_in_full(visit.up.parts, minute - mine.ride_minutes)
}

pub fn Ledger.has_room_for(self, request: Request, visit: Visit) -> Bool {
  proved require is_round_trip(@day.mine, request, visit)
  claim result == @has_room(visit)

  prove every minute in 0..timeline_minutes {
    visit.start() <= minute < visit.end(@day.mine) or underground(@day.mine, visit, minute) == 0
  } by {
    nobody_is_left(@day.mine, request, visit, minute)
  }

  for minute in visit.start()..visit.end(@day.mine) {
    if visit.headcount(@day.mine, minute) > @room[minute] { return false }
  }

  true
}

// Marks the numbers of the guides who work these shifts.
fn mark(edit is_busy: List<Bool>, numbers: [Size], shifts: [Size]) {
  claim is_busy.size == old is_busy.size
  claim every number, busy in is_busy {
    busy == ((old is_busy)[number] or shifts.any(shift => numbers.get(shift) == number))
  }

  for shift in shifts { is_busy[numbers[shift]] = true }
}

// The shift lasts from `start` to `end`, and its guide has no party then, in any of their shifts.
pub spec fn Ledger.is_free(self, shift: Size, start: Int, end: Int) -> Bool {
  shift < @day.guides.size
    and @day.guides[shift].from.minute <= start
    and end <= @day.guides[shift].until.minute
    and every grant in @grants {
      not (grant.visit.overlaps(@day.mine, start, end)
        and safety.is_with(@day, grant.visit, guide_of(@day, shift)))
    }
}

// These shifts are different guides', and are all free.
pub spec fn Ledger.are_free(self, shifts: [Size], start: Int, end: Int) -> Bool {
  shifts.all_distinct(shift => guide_of(@day, shift))
    and every shift in shifts { @is_free(shift, start, end) }
}

// Returns them in the order listed. A guide whose shifts overlap may have more than one.
pub fn Ledger.free_shifts(self, start: Int, end: Int) -> List<Size> {
  claim every shift: Size { result.has(shift) == @is_free(shift, start, end) }

  numbers = @roster.guide_numbers
  var is_busy = List.filled(numbers.size, false)
  for i, grant in @grants {
    invariant every shift, number in numbers {
      is_busy[number] == any done in @grants[..i] {
        done.visit.overlaps(@day.mine, start, end)
          and safety.is_with(@day, done.visit, guide_of(@day, shift))
      }
    }

    (leaves, returns) = @spans[i]
    if leaves < end and start < returns { mark(edit is_busy, numbers, grant.visit.guides) }
  }

  var free = List<Size>()
  for shift, entry in @day.guides {
    if not is_busy[numbers[shift]] and entry.covers(start, end) { free.push(shift) }
  }

  free
}
