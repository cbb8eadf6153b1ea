// Whom to phone: the parties whose visits aren't what an earlier plan promised.
import json { Json }
import ./clock { Time }
import ./day { Day }
import ./names { as_read }
import ./promises { Promise, Promises, Ride }
import ./sheet { Times }
import ./visit { Grant, Leg, Visit }

pub type ChangeKind = added | revised | moved | dropped | cancelled

// `was` is the promised times, which an added party doesn't have.
pub data Change { id: Text, change: ChangeKind, was: Times? }

pub Change is Json { writes_null = true }

fn times_of(promise: Promise) -> Times {
  Times {
    down: promise.down.parts.map(part => part.at),
    up: promise.up.parts.map(part => part.at),
    back: promise.back,
  }
}

fn ride_of(day: Day, leg: Leg, guides: [Size]) -> Ride {
  Ride { parts: leg.parts, guides: guides.map(guide => as_read(day.guides[guide].name)) }
}

// What the party is now told.
fn promise_of(day: Day, visit: Visit) -> Promise {
  Promise {
    down: ride_of(day, visit.down, visit.guides),
    up: ride_of(day, visit.up, visit.guides_up),
    back: Time { minute: visit.end(day.mine) },
  }
}

// The order of a cage's guides is compared too, but is never the only difference, since a party
// that can have its promised cages and guides keeps them just as they were.
fn kind_of_change(before: Promise?, now: Promise?) -> ChangeKind? {
  if before == now { return none }
  promised = before else return :added
  granted = now else return :dropped
  if times_of(promised) == times_of(granted) { :revised } else { :moved }
}

// Returns the day's parties in its order, and then the cancelled ones in the order of their
// promises.
pub fn list_changes(day: Day, promises: Promises, grants: [Grant]) -> List<Change> {
  granted = Map.of(grants, grant => (grant.request.id, promise_of(day, grant.visit)))
  var changes = List<Change>()
  for request in day.requests {
    before = promises.get(request.id)
    change = kind_of_change(before, granted.get(request.id)) else continue
    changes.push(Change { id: request.id, change, was: before.map(promise => times_of(promise)) })
  }

  ids = Set.of(day.requests.map(request => request.id))
  for id, promise in promises {
    if not ids.has(id) {
      changes.push(Change { id, change: :cancelled, was: times_of(promise) })
    }
  }

  changes
}
