// Whom to phone: the parties whose visits aren't what an earlier plan promised.
import json { Json }
import ./clock { Time }
import ./day { Day }
import ./fairness { is_valid_day }
import ./keeping { change_for, is_true_row }
import ./names { as_read }
import ./promises { Promise, Promises, Ride }
import ./sheet { Times }
import ./visit { Grant, Leg, Visit }

pub type ChangeKind = added | revised | moved | dropped | cancelled

// `was` is the promised times, which an added party doesn't have.
pub data Change { id: Text, change: ChangeKind, was: Times? }

pub Change is Json { writes_null = true }

fn promised_times(promise: Promise) -> Times {
  Times {
    down: promise.down.parts.map(part => part.at),
    up: promise.up.parts.map(part => part.at),
    back: promise.back,
  }
}

fn planned_ride(day: Day, leg: Leg, shifts: [Size]) -> Ride {
  claim every ride: Ride { (result == ride) == keeping.is_ride(day, leg, shifts, ride) }

  Ride { parts: leg.parts, guides: shifts.map(shift => as_read(day.guides[shift].name)) }
}

// What the party is now told.
fn promise_of(day: Day, visit: Visit) -> Promise {
  claim every promise: Promise {
    (result == promise)
      == (keeping.is_as_promised(day, visit, promise)
        and keeping.has_promised_times(day.mine, visit, promise))
  }

  claim every promise: Promise {
    (promised_times(result) == promised_times(promise))
      == keeping.has_promised_times(day.mine, visit, promise)
  }

  Promise {
    down: planned_ride(day, visit.down, visit.guides),
    up: planned_ride(day, visit.up, visit.guides_up),
    back: Time { minute: visit.end(day.mine) },
  }
}

// The order of a cage's guides is compared too, but is never the only difference, since a party
// that can have its promised cages and guides keeps them just as they were.
fn kind_of_change(before: Promise?, now: Promise?) -> ChangeKind? {
  if before == now { return none }
  promised = before else return :added
  granted = now else return :dropped
  if promised_times(promised) == promised_times(granted) { :revised } else { :moved }
}

// Returns the day's parties in its order, and then the cancelled ones in the order of their
// promises.
pub fn list_changes(day: Day, promises: Promises, grants: [Grant]) -> List<Change> {
  proved require is_valid_day(day) and grants.all_distinct(grant => grant.request.id)
  proved require every grant in grants { day.requests.has(grant.request) }
  claim keeping.lists_what_differs(day, promises, grants, result)

  visits = Map.of(grants, grant => (grant.request.id, grant.visit))
  prove every id: Text {
    visits.get(id) == grants.first_where(grant => grant.request.id == id)?.visit
  }

  var changes = List<Change>()
  for i, request in day.requests {
    invariant changes.all(row => is_true_row(day, promises, grants, row))
    invariant every id: Text {
      changes.count(row => row.id == id) == Int(
        day.requests[..i].any(each => each.id == id)
          and change_for(day, promises, grants, id) is not none
      )
    }

    before = promises.get(request.id)
    now = visits.get(request.id).map(visit => promise_of(day, visit))
    prove kind_of_change(before, now) == change_for(day, promises, grants, request.id)
    change = kind_of_change(before, now) else continue
    changes.push(Change {
      id: request.id,
      change,
      was: before.map(promise => promised_times(promise)),
    })
  }

  ids = Set.of(day.requests.map(request => request.id))
  for id, promise in promises {
    invariant changes.all(row => is_true_row(day, promises, grants, row))
    invariant every each: Text {
      changes.count(row => row.id == each) == Int(
        (ids.has(each) or not _rest.has(each))
          and change_for(day, promises, grants, each) is not none
      )
    }

    if not ids.has(id) {
      changes.push(Change { id, change: :cancelled, was: promised_times(promise) })
    }
  }

  changes
}
