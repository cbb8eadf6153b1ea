// A grant never makes room for anyone else, so what doesn't fit once never fits again.
part of fairness

pub proof fn never_fits_again(day: Day, grants: [Grant], extra: Grant, request: Request) {
  claim if could_add(day, grants + [extra], request) { could_add(day, grants, request) }

  prove every visit: Visit {
    if is_safe(day, grants + [extra] + [Grant { request, visit }]) {
      is_safe(day, grants + [Grant { request, visit }])
    }
  } by {
    safety.is_safe_without(day, grants, extra, Grant { request, visit })
  }
}

pub proof fn stays_refused(
  day: Day,
  promises: Promises,
  grants: [Grant],
  extra: Grant,
  request: Request,
) {
  require is_rightly_refused(day, promises, grants, request)
  claim is_rightly_refused(day, promises, grants + [extra], request)

  never_fits_again(
    day,
    grants.filter(grant => may_crowd_out(promises, grant.request, request)),
    extra,
    request,
  )
}
