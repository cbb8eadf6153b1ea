// What an earlier plan told each party. It's read from that plan's sheet, which may have been
// edited since, so nothing here is known to be safe, or even on the timetable.
import ./clock { Time }
import ./day { Day, first_repeat }
import ./keeping { was_granted }
import ./names { as_read }
import ./sheet { Riders, Sheet }
import ./visit { Direction, Part }

// A party's cages one way, in order of time, and its guides in the order that they board. Their
// names are as they read.
pub data Ride { parts: List<Part>, guides: List<Text> } where parts.size >= 1

pub data Promise { down: Ride, up: Ride, back: Time }

// Each party's promise, in the order of the sheet's grants. Its id is spelled as the day does, or
// as the sheet does if the day no longer has it.
pub type Promises = Map<Text, Promise>

// A mistake in the plan to keep. Each case has the party's id.
pub type PlanError =
  | granted_twice(Text)
  | no_cage(Text)
  | cages_disagree(Text)
  | guides_disagree(Text)

pub PlanError is Shown {
  fn text(self) -> LogLine {
    match self {
      :granted_twice(id) => "the plan to keep grants {id} twice"
      :no_cage(id) => "the plan to keep grants {id} no cage down, or none up"
      :cages_disagree(id) => "the trips and grants to keep disagree about the cages of {id}"
      :guides_disagree(id) => "the trips and grants to keep disagree about the guides of {id}"
    }
  }
}

// One party's entry in one of the sheet's trips.
data Boarding { at: Time, direction: Direction, riders: Riders }

// Returns each party's entries, in order of time.
fn boardings_by_party(sheet: Sheet) -> Map<Text, List<Boarding>> {
  var boardings = Map<Text, List<Boarding>>()
  for trip in sheet.trips.sorted_by(trip => trip.at.minute) {
    for riders in trip.parties {
      boarding = Boarding { at: trip.at, direction: trip.direction, riders }
      boardings.get_or_insert(riders.id, []).push(boarding)
    }
  }

  boardings
}

// Fails unless the trips have the times and the guides that the party's grant has.
fn promised_ride(granted: sheet.Granted, boardings: [Boarding], direction: Direction) -> Ride {
  cages = boardings.filter(boarding => boarding.direction == direction)
  times = if direction is :down { granted.times.down } else { granted.times.up }
  if cages.map(cage => cage.at) != times { fail PlanError.cages_disagree(granted.id) }
  if cages.is_empty() { fail PlanError.no_cage(granted.id) }

  guides = cages.flat_map(cage => cage.riders.guides.map(name => as_read(name)))
  if guides.sorted() != granted.guides.map(name => as_read(name)).sorted() {
    fail PlanError.guides_disagree(granted.id)
  }

  parts = cages.map(cage => Part {
    at: cage.at,
    adults: cage.riders.adults,
    children: cage.riders.children,
    guides: cage.riders.guides.size,
  })

  Ride { parts, guides }
}

pub fn promises_in(earlier: Sheet, day: Day) -> Promises fails PlanError {
  proved require day.requests.all_distinct(request => as_read(request.id))
  claim if succeeds {
    every request in day.requests { result.has(request.id) == was_granted(earlier, request.id) }
  }

  if first_repeat(earlier.granted.map(granted => granted.id)) is some(id) {
    fail PlanError.granted_twice(id)
  }

  spellings = Map.of(day.requests, request => (as_read(request.id), request.id))
  var boardings = boardings_by_party(earlier), promises = Promises()
  for i, granted in earlier.granted {
    invariant every request in day.requests {
      promises.has(request.id)
        == earlier.granted[..i].any(line => as_read(line.id) == as_read(request.id))
    }

    own = boardings.swap_remove(granted.id) else fail PlanError.cages_disagree(granted.id)
    id = spellings.get(as_read(granted.id)) else granted.id
    promises[id] = Promise {
      down: promised_ride(granted, own, :down),
      up: promised_ride(granted, own, :up),
      back: granted.times.back,
    }
  }

  // Any party that's left has rides, but no grant.
  if boardings.keys().first() is some(id) { fail PlanError.cages_disagree(id) }
  promises
}
