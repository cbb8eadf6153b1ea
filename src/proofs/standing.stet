// Why one choice of shifts is enough to tell whether a promised visit stands.
part of standing

// These are the shifts that were picked for the guides with these names.
spec fn are_listed(listed: [Size], names: [Text], shifts: Map<Text, Size>) -> Bool {
  listed.size == names.size and every i, name in names { shifts.get(name) == listed[i] }
}

// The shift is that guide's, and lasts from `start` to `end`.
spec fn is_covering(day: Day, shift: Size, name: Text, start: Int, end: Int) -> Bool {
  shift < day.guides.size
    and safety.guide_of(day, shift) == name
    and day.guides[shift].from.minute <= start
    and end <= day.guides[shift].until.minute
}

// Each shift covers the promised cages, and no promised guide who has such a shift is left out.
spec fn are_covering(day: Day, promise: Promise, shifts: Map<Text, Size>) -> Bool {
  start = promise.down.parts[0].at.minute
  end = promise.up.parts[promise.up.parts.size - 1].at.minute + day.mine.ride_minutes
  (every name, shift in shifts { is_covering(day, shift, name, start, end) })
    and every name in promise.down.guides {
      every shift: Size {
        if is_covering(day, shift, name, start, end) { shifts.has(name) }
      }
    }
}

// A guide is busy in all of their shifts or in none, so it doesn't matter which covering one is
// tried.
proof fn any_shifts_will_do(
  ledger: Ledger,
  request: Request,
  promise: Promise,
  shifts: Map<Text, Size>,
  other: Visit,
  visit: Visit,
) {
  require ledger.admits(request, other) and keeping.is_as_promised(ledger.day, other, promise)
  require are_covering(ledger.day, promise, shifts)
    and visit.down == other.down
    and visit.up == other.up
  require are_listed(visit.guides, promise.down.guides, shifts)
    and are_listed(visit.guides_up, promise.up.guides, shifts)
  claim ledger.admits(request, visit)

  day = ledger.day
  prove every i, shift in visit.guides {
    safety.guide_of(day, shift) == safety.guide_of(day, other.guides[i])
  }

  prove every shift in visit.guides_up { visit.guides.has(shift) }
  prove every shift in visit.guides { visit.guides_up.has(shift) }
  prove safety.is_guided(day, request, visit)
  prove every grant in ledger.grants { safety.are_compatible(day, visit, grant.visit) }
}
