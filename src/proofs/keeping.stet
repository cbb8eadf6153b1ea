// A later grant never makes room for a promise that didn't fit.
part of keeping

pub proof fn stays_honored(
  day: Day,
  promises: Promises,
  grants: [Grant],
  extra: Grant,
  request: Request,
  round: Round,
) {
  require is_honored(day, promises, grants, request, round)
  claim is_honored(day, promises, grants + [extra], request, round)

  kept = kept_before(day, promises, grants, request, round)
  prove every visit: Visit {
    if is_safe(day, kept + [extra] + [Grant { request, visit }]) {
      is_safe(day, kept + [Grant { request, visit }])
    }
  } by {
    safety.is_safe_without(day, kept, extra, Grant { request, visit })
  }

  prove if could_keep(day, promises, kept + [extra], request, round) {
    could_keep(day, promises, kept, request, round)
  }
}

pub proof fn outlast(day: Day, promises: Promises, grants: [Grant], later: [Grant], round: Round) {
  require are_honored(day, promises, grants, round) and grants.is_prefix_of(later)
  claim are_honored(day, promises, later, round)
  decreases later.size

  if later.size > grants.size {
    fewer = later[..later.size - 1]
    outlast(day, promises, grants, fewer, round)
    prove every request in day.requests {
      if promises.has(request.id) { is_honored(day, promises, later, request, round) }
    } by {
      stays_honored(day, promises, fewer, later[later.size - 1], request, round)
    }
  }
}
