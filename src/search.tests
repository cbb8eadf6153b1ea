import ./day { Count, Day, Guide, LowerLimit }
import ./drawn { drawn_days, person }
import ../hoist
import ./model { Way, preferred_ways, try_everything }
import ./samples { at, guide, party, small_day, small_mine }
import ./visit { Grant }

pub fn best_free_visit(ledger: Ledger, request: Request) -> Visit {
  best_visit(ledger, request, Terms.any_seats(ledger))
}

// Books each request in turn, and says how the last one rides, as in "7@09:00 / 7@09:30".
fn last_answer(day: Day) -> Text {
  var ledger = Ledger.new(day), answer = ""
  for request in day.requests {
    visit = best_free_visit(ledger, request) catch reason { return reason.name }
    answer = "{loads(visit.down)} / {loads(visit.up)}"
    ledger.book(Grant { request, visit })
  }

  answer
}

fn loads(leg: Leg) -> Text { leg.parts.map(part => "{part.riders()}@{part.at}").join(" ") }

fn crew(size: Count, time: Str, stay: Int = 20) -> Request {
  party("crew", :crew, size, earliest: time, latest: time, stay: stay)
}

test "a party goes at the earliest time, and returns on the first ride after its stay" {
  expect last_answer(small_day([party("a", :tour, 6, stay: 25)])) == "7@09:00 / 7@09:30"
  expect last_answer(small_day([party("a", :tour, 6, stay: 26)])) == "7@09:00 / 7@09:50"
}

test "a large party takes consecutive cages, and its stay starts when all are down" {
  expect last_answer(small_day([party("a", :school, 3, 20)]))
    == "4@09:00 10@09:20 10@09:40 / 10@10:10 10@10:30 4@10:50"
}

test "a small party joins a cage that's already going" {
  expect last_answer(small_day([crew(4, "10:00"), party("a", :tour, 5)])) == "6@10:00 / 6@10:30"
}

test "a party isn't divided if another time keeps it together" {
  expect last_answer(small_day([crew(6, "09:00"), party("a", :tour, 5)])) == "6@09:20 / 6@09:50"
}

test "a party isn't divided on the way up unless that gets it out sooner" {
  requests: List<Request> = [crew(7, "09:00", stay: 40), crew(6, "09:20")]
  expect last_answer(small_day(requests)) == "6@09:20 / 6@10:10"

  // Here some have to leave at 09:50, to make way for the lower limit.
  lower = LowerLimit { from: at("09:55"), until: at("12:00"), limit: 3 }
  expect last_answer(small_day(requests, Mine { ..small_mine(), lower_limits: [lower] }))
    == "6@09:20 / 3@09:50 3@10:10"
}

test "nobody goes down without a ride up by closing" {
  late = party("a", :tour, 4, earliest: "11:00", stay: 40)
  expect last_answer(small_day([late], Mine { ..small_mine(), closing: at("11:55") }))
    == "5@11:00 / 5@11:50"
  expect last_answer(small_day([late], Mine { ..small_mine(), closing: at("11:54") }))
    == "no_ride_up"
  expect last_answer(small_day([crew(8, "10:40", stay: 60), late])) == "no_ride_up"
  expect last_answer(small_day([Request { ..late, back_by: at("11:54") }])) == "no_ride_up"
}

test "nobody waits longer than the mine allows" {
  mine = Mine { ..small_mine(), max_wait_minutes: 19 }
  expect last_answer(small_day([party("a", :tour, 12)], mine)) == "no_seats_down"
  expect last_answer(small_day([party("a", :tour, 4, stay: 26)], mine)) == "5@09:00 / 5@09:50"
  expect last_answer(small_day([crew(10, "09:00", stay: 40), crew(1, "09:20")], mine))
    == "no_ride_up"
}

test "each refusal has its reason" {
  expect last_answer(small_day([crew(4, "09:10")])) == "no_descent"
  expect last_answer(small_day([crew(11, "09:00")])) == "no_seats_down"
  expect last_answer(small_day([party("a", :school, 2, 20)])) == "too_few_adults"
  expect last_answer(small_day([party("a", :school, 0, 5)])) == "too_few_adults"
  expect last_answer(Day { ..small_day([party("a", :tour, 4)]), guides: [] }) == "no_guide"
  expect last_answer(small_day([party("a", :tour, 4)], Mine {
    ..small_mine(),
    underground_limit: 4,
  })) == "underground_full"
}

test "a lack of guides doesn't hide what would stop the party before that" {
  unstaffed = Day {
    ..small_day([party("a", :tour, 4, earliest: "11:30", latest: "12:00")]),
    guides: [],
  }

  expect last_answer(unstaffed) == "no_descent"
  expect last_answer(Day { ..unstaffed, requests: [party("a", :tour, 4, stay: 200)] })
    == "no_ride_up"

  largest = party("a", :school, 1_000_000_000, 1_000_000_000)
  mine = Mine { ..small_mine(), cage_capacity: 1_000_000_000, visitors_per_guide: 1 }
  expect last_answer(small_day([largest], mine)) == "no_ride_up"
}

test "the guide who leaves first is used first" {
  day = Day { ..small_day(), guides: [guide("Ana"), guide("Ben", until: "10:00")] }
  expect best_free_visit(Ledger.new(day), party("a", :tour, 4)).guides == [1]
}

test "a guide whose shifts overlap is one of a party's guides, in the shift that ends first" {
  mine = Mine { ..small_mine(), visitors_per_guide: 2 }
  ana: List<Guide> = [guide("Ana"), guide("Ana ", until: "12:00"), guide("Ana", until: "12:00")]
  day = Day { mine, guides: ana, requests: [party("a", :tour, 4)] }
  expect last_answer(day) == "no_guide"

  ledger = Ledger.new(Day { ..day, guides: ana + [guide("Ben")] })
  expect best_free_visit(ledger, day.requests[0]).guides == [1, 3]
}

// How many of the way's cages carry nobody else.
fn unshared_cages(way: Way, grants: [Grant]) -> Int {
  others = grants.map(grant => Way.of(grant.visit))
  down = others.flat_map(other => other.down.map(load => load.minute))
  up = others.flat_map(other => other.up.map(load => load.minute))
  way.down.count(load => not down.has(load.minute)) + way.up.count(load => not up.has(load.minute))
}

// Checks that the grant is the best of the allowed ways, and returns how many it was chosen from.
pub fn check_choice(
  allowed: [Way],
  day: Day,
  earlier: [Grant],
  grant: Grant,
  preferred: [Text] = [],
) -> Size {
  ways = preferred_ways(allowed)
  best = ways.min_by(
    way => (
      way.down.size + way.up.size,
      way.last_up() - way.first_down(),
      unshared_cages(way, earlier),
      way.first_down(),
    )
  )
  expect best == Way.of(grant.visit)

  free = model.free_guides(day, earlier, grant.visit.start(), grant.visit.end(day.mine))
  promised = preferred.map(name => person(name))
  ranked = free.sorted_by(
    shift => (not promised.has(person(day.guides[shift].name)), day.guides[shift].until.minute)
  )
  needed = if grant.request.kind is :crew {
    0
  } else {
    (grant.request.adults + grant.request.children).ceil_div(day.mine.visitors_per_guide)
  }

  expect grant.visit.guides == ranked[..needed]
  ways.size
}

test "each party gets the best of all the ways to carry it, and the guides who leave first" {
  set_time_limit(120s)
  var had_a_choice = 0
  for day in drawn_days(of_each_kind: 3000) {
    grants = hoist.plan(day).grants
    for turn, grant in grants {
      ways = try_everything(day, grants[..turn], grant.request).ways
      if check_choice(ways, day, grants[..turn], grant) > 1 { had_a_choice += 1 }
    }
  }

  expect had_a_choice > 3000
}

fn visit_preferring(ledger: Ledger, shifts: [Size]) -> Visit {
  best_visit(ledger, party("a", :tour, 4), Terms.any_seats(ledger, :preferably(Set.of(shifts))))
}

test "a preferred guide is used if free, and doesn't change the party's times" {
  guides: List<Guide> = [guide("Ana"), guide("Ben", until: "10:00"), guide("Cleo", from: "09:20")]
  ledger = Ledger.new(Day { ..small_day(), guides })
  expect visit_preferring(ledger, [0, 2]).guides == [0]
  expect visit_preferring(ledger, [0, 1]).guides == [1]
  expect visit_preferring(ledger, [2]) == best_free_visit(ledger, party("a", :tour, 4))
}

test "a party that may have only some guides goes when one of them is free, or not at all" {
  ledger = Ledger.new(Day { ..small_day(), guides: [guide("Ana"), guide("Ben", from: "09:20")] })
  terms = Terms.any_seats(ledger, :only(Set.of([1])))
  visit = best_visit(ledger, party("a", :tour, 4), terms)
  expect visit.guides == [1] and loads(visit.down) == "5@09:20"
  expect best_visit(ledger, party("a", :tour, 4, latest: "09:00"), terms) fails :no_guide
}

// So many seats on each of the first trips, and none on the others.
fn only(cages: [Cage], seats: [Count]) -> List<Cage> {
  List.filled_by(cages.size, trip => Cage { ..cages[trip], free: seats.get(trip) else 0 })
}

test "a party takes only the seats that it's offered" {
  ledger = Ledger.new(small_day())
  descents = only(ledger.descents, [0, 4, 3])
  ascents = only(ledger.ascents, [9, 9, 9, 0, 6])
  terms = Terms { descents, ascents, shifts: :any_free }
  visit = best_visit(ledger, party("a", :tour, 5), terms)
  expect loads(visit.down) == "3@09:20 3@09:40" and loads(visit.up) == "6@10:30"
  expect best_visit(ledger, party("a", :tour, 6), terms) fails :no_ride_up
}
