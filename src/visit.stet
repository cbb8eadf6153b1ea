// What the planner grants: who rides in which cages, down and up again.
import ./clock { Time }
import ./day { Count, Mine, Request }

pub type Direction = down | up

// The people of one party who ride in one cage.
pub data Part { at: Time, adults: Count, children: Count, guides: Count }

pub fn Part.riders(self) -> Int { @adults + @children + @guides }

// A party's ride one way. Its parts take consecutive trips of the timetable, from `first_trip`.
pub data Leg { first_trip: Size, parts: List<Part> } where parts.size >= 1

pub fn Leg.first(self) -> Part { @parts[0] }

pub fn Leg.last(self) -> Part { @parts[@parts.size - 1] }

// The trip after the leg's last.
pub fn Leg.end_trip(self) -> Int { @first_trip + @parts.size }

pub fn Leg.part_on(self, trip: Size) -> Part? { @parts.get(trip - @first_trip) }

// How many people have left by this minute.
pub fn Leg.departed(self, minute: Int) -> Int {
  @parts.sum(part => if part.at.minute <= minute { part.riders() } else { 0 })
}

// `guides` has each guide's shift, as a position in the day's list, in the order that they go
// down. `guides_up` has the same ones, in the order that they come up.
pub data Visit { down: Leg, up: Leg, guides: List<Size>, guides_up: List<Size> }

// When the first cage leaves the surface.
pub fn Visit.start(self) -> Int { @down.first().at.minute }

// When the last cage is back at the surface.
pub fn Visit.end(self, mine: Mine) -> Int { @up.last().at.minute + mine.ride_minutes }

pub fn Visit.overlaps(self, mine: Mine, start: Int, end: Int) -> Bool {
  @start() < end and start < @end(mine)
}

pub fn Visit.headcount(self, mine: Mine, minute: Int) -> Int {
  @down.departed(minute) - @up.departed(minute - mine.ride_minutes)
}

pub data Grant { request: Request, visit: Visit }
