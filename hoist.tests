import ./src/day { Contract, Count, Mine, Request }
import ./src/drawn { drawn_days, random_day }
import ./src/model { at_any_time, could_carry }
import ./src/samples { at, party, small_day, small_mine }

// A request for the one cage at 09:00, which has ten seats.
fn rival(id: Str, size: Count, contract: Text? = none, priority: Int = 0) -> Request {
  Request { ..party(id, :crew, size, latest: "09:00"), contract, priority }
}

fn granted(requests: List<Request>, shares: [(Str, Int)] = []) -> Text {
  contracts = shares.map(((name, percent)) => Contract { name, percent })
  plan(Day { ..small_day(requests), contracts }).grants.map(grant => grant.request.id).join(" ")
}

// Ten requests for one person each.
fn singles(prefix: Str, contract: Text?) -> List<Request> {
  List.filled_by(10, i => rival("{prefix}{i}", 1, contract))
}

test "a day with no requests or no trips has an empty plan" {
  expect granted([]) == ""
  closed = small_day([rival("a", 1)], Mine { ..small_mine(), descents: [], ascents: [] })
  expect plan(closed).grants.is_empty() and plan(closed).refusals.size == 1
}

test "a day with a mistake isn't planned" {
  expect granted([rival("a", 1, "x")]) fails :unknown_contract("a", "x")
}

test "among equals the earlier request wins, and a later one may fill the gap" {
  expect granted([rival("a", 6), rival("b", 6), rival("c", 4)]) == "a c"
}

test "priority comes before order and share" {
  expect granted([rival("a", 6, "x"), rival("b", 6, priority: 1)], [("x", 100)]) == "b"
  lowest = rival("a", 6, priority: Int.min_value())
  expect granted([lowest, rival("b", 6, priority: Int.max_value())]) == "b"
}

test "scarce seats go by share, whoever asked first" {
  expect granted(singles("y", "y") + singles("x", "x"), [("x", 70), ("y", 30)])
    == "x0 x1 y0 x2 x3 y1 x4 x5 y2 x6"
}

test "requests without a contract share what the contracts leave" {
  expect granted(singles("n", none) + singles("x", "x"), [("x", 80)]).count("n") == 2
  expect granted(singles("n", none) + singles("x", "x"), [("x", 100)]).count("n") == 0
}

test "a share that isn't used goes to others" {
  expect granted(singles("n", none) + [rival("x", 1, "x")], [("x", 100)]).count("n") == 9
}

test "a small share can't take the cage with one large party" {
  expect granted([rival("y", 9, "y")] + singles("x", "x"), [("x", 90), ("y", 10)]).count("x") == 10
}

test "a request that no longer fits doesn't cost its contract its share" {
  requests = [rival("large", 10, "x")] + singles("x", "x") + singles("y", "y")
  expect granted(requests, [("x", 50), ("y", 50)]).count("x") == 5
}

test "the largest parties are shared out without overflow" {
  most = 1_000_000_000
  mine = Mine { ..small_mine(), cage_capacity: most, emergency_seats: 0, underground_limit: most }
  requests = List.filled_by(6, i => Request {
    ..party("r{i}", :crew, most, stay: 0),
    contract: if i < 3 { "x" } else { none },
  })

  day = Day { ..small_day(requests, mine), contracts: [Contract { name: "x", percent: 1 }] }
  expect plan(day).grants.map(grant => grant.request.id).join(" ") == "r3 r4 r5 r0 r1 r2"
}

const midnight = 24 * 60

fn moved(time: Time, minutes: Int) -> Time { Time { minute: time.minute + minutes } }

// Moves each period by what `minutes` gives for its start.
fn with_periods_moved(mine: Mine, minutes: fn(Time) -> Int) -> Mine {
  Mine {
    ..mine,
    lower_limits: mine.lower_limits.map(lower => LowerLimit {
      ..lower,
      from: moved(lower.from, minutes(lower.from)),
      until: moved(lower.until, minutes(lower.from)),
    }),
    emergency_holds: mine.emergency_holds.map(hold => EmergencyHold {
      ..hold,
      from: moved(hold.from, minutes(hold.from)),
      until: moved(hold.until, minutes(hold.from)),
    }),
  }
}

// A drawn day, which lasts half an hour, moved to start so many minutes before midnight.
fn random_night(seed: u64, before_midnight: Int) -> Day {
  day = random_day(seed)
  start = midnight - before_midnight
  mine = Mine {
    ..with_periods_moved(day.mine, _ => start),
    descents: day.mine.descents.map(time => moved(time, start)),
    ascents: day.mine.ascents.map(time => moved(time, start)),
    closing: moved(day.mine.closing, start),
  }

  guides = day.guides.map(guide => Guide {
    ..guide,
    from: moved(guide.from, start),
    until: moved(guide.until, start),
  })

  requests = day.requests.map(request => Request {
    ..request,
    earliest: moved(request.earliest, start),
    latest: moved(request.latest, start),
    back_by: request.back_by.map(time => moved(time, start)),
  })

  Day { ..day, mine, guides, requests }
}

test "a night whose periods are copied from a 24-hour clock is rejected, or planned as meant" {
  var rejected = 0, harmless = 0
  for seed in 0..2000 {
    meant = random_night(u64(seed), before_midnight: seed % 20)
    mine =
      with_periods_moved(meant.mine, from => if from.minute >= midnight { -midnight } else { 0 })
    grants = plan(meant).grants
    as_written = plan(Day { ..meant, mine }) catch _ {
      expect mine != meant.mine
      rejected += 1
      continue
    }

    expect as_written.grants == grants
    if mine != meant.mine { harmless += 1 }
  }

  // The nights are varied enough to mean something.
  expect rejected > 1000 and harmless > 5
}

test "nobody is refused, or left with no alternative, while there's room" {
  set_time_limit(120s)
  var reasons = Map<Reason, Int>(), divided = 0
  for day in drawn_days(of_each_kind: 5000) {
    planned = plan(day)
    for refusal in planned.refusals {
      ahead = planned.grants.filter(grant => grant.request.priority >= refusal.request.priority)
      expect not could_carry(day, ahead, refusal.request)
      any_time = at_any_time(refusal.request)
      expect could_carry(day, planned.grants, any_time) == (refusal.alternatives.size > 0)
      reasons.increment(refusal.reason)
    }

    for i, grant in planned.grants { expect could_carry(day, planned.grants[..i], grant.request) }
    divided += planned.grants.count(grant => grant.visit.down.parts.size > 1)
  }

  // The days are varied enough to mean something.
  expect reasons.size == Reason.all.size and reasons[:no_guide] > 7500 and divided > 900
}

test "each request gets exactly one answer" (seed: u64) {
  day = random_day(seed)
  planned = plan(day)
  answered =
    planned.grants.map(grant => grant.request) + planned.refusals.map(refusal => refusal.request)
  expect answered.sorted_by(request => request.id) == day.requests
}

test "a lower priority changes nothing for a higher one" (seed: u64) {
  day = random_day(seed)
  higher = Day { ..day, requests: day.requests.filter(request => request.priority > 0) }
  expect plan(day).grants.filter(grant => grant.request.priority > 0) == plan(higher).grants
}

test "a party that asks again for an alternative gets it, and displaces nobody" (seed: u64) {
  day = random_day(seed)
  planned = plan(day)
  for refusal in planned.refusals {
    for alternative in refusal.alternatives {
      again = Request { ..alternative.request, id: "again", priority: -1 }
      with_it = plan(Day { ..day, requests: day.requests + [again] })
      expect with_it.grants == planned.grants + [Grant { request: again, visit: alternative.visit }]
    }
  }
}
