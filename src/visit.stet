// What the planner grants: who rides in which cages, down and up again.
import ./clock { Time }
import ./day { Count, Request }

pub type Direction = down | up

// The people of one party who ride in one cage.
pub data Part { at: Time, adults: Count, children: Count, guides: Count }

pub fn Part.riders(self) -> Int { @adults + @children + @guides }

// A party's ride one way. Its parts take consecutive trips of the timetable, from `first_trip`.
pub data Leg { first_trip: Size, parts: List<Part> } where parts.size >= 1

pub fn Leg.first(self) -> Part { @parts[0] }

pub fn Leg.last(self) -> Part { @parts[@parts.size - 1] }

// `guides` are positions in the day's list of guides. They go down in this order, and come up in
// the opposite one.
pub data Visit { down: Leg, up: Leg, guides: List<Size> }

pub data Grant { request: Request, visit: Visit }
