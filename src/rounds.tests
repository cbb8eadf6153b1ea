import ./day { Contract, Mine }
import ../hoist { Plan, Riders, Sheet }
import ./samples { at, guide, party, replanned, small_day, small_mine }

// The grants in the order that they were settled, as in "a 09:00 Ana, b 09:20 Ben".
fn settled(plan: Plan) -> Text {
  plan.grants
    .map(grant => {
      guides = grant.visit.guides.map(shift => " {plan.day.guides[shift].name}").join("")
      "{grant.request.id} {grant.visit.down.first().at}{guides}"
    })
    .join(", ")
}

test "a promise outranks any priority, however its id is retyped, but not under another id" {
  tour = party("tour", :tour, 8)
  urgent = Request { ..party("urgent", :crew, 8), priority: Int.max_value() }
  before = small_day([tour])
  expect settled(replanned(before, small_day([urgent, tour]))) == "tour 09:00 Ana, urgent 09:20"
  expect settled(replanned(before, small_day([urgent, Request { ..tour, id: "tour " }])))
    == "tour  09:00 Ana, urgent 09:20"
  expect settled(replanned(before, small_day([urgent, Request { ..tour, id: "tours" }])))
    == "urgent 09:00, tours 09:20 Ana"
}

test "a guide is kept by name, however the day lists or types it" {
  before = small_day([party("a", :tour, 4)])
  after = Day { ..before, guides: [guide("Ben", until: "10:00"), guide(" Ana")] }
  expect replanned(before, after).grants[0].visit.guides == [1]
}

test "a kept visit is in the covering shift that ends first, and how that's spelled is no change" {
  before = small_day([party("a", :tour, 4)])
  guides = [
    guide("Ana"),
    guide("Ana", until: "09:34"),
    guide("Ana ", until: "09:35"),
    guide("Ana", until: "09:35"),
    guide("Ana", "09:01", "09:35"),
  ]
  plan = replanned(before, Day { ..before, guides })
  expect plan.grants[0].visit.guides == [2] and plan.changes == []
}

test "a kept visit's shift has to cover a ride that's now longer" {
  before = small_day([party("a", :tour, 4), party("b", :tour, 4)])
  guides = [guide("Ana", until: "09:35"), guide("Ana"), guide("Ben", until: "10:00")]
  after = Day { ..before, guides, mine: Mine { ..small_mine(), ride_minutes: 6 } }
  expect settled(replanned(before, after)) == "a 09:00 Ana, b 09:00 Ben"
}

test "a party that needs fewer guides gives one up" {
  before = small_day([party("a", :tour, 4)], Mine { ..small_mine(), visitors_per_guide: 2 })
  expect settled(replanned(before, small_day(before.requests))) == "a 09:00 Ana"
}

test "a party that has to be planned again stays at its promised time if it can" {
  before = small_day([party("a", :crew, 10), party("b", :tour, 8)])
  expect settled(replanned(before, small_day([party("b", :tour, 7)]))) == "b 09:20 Ana"
}

test "a party that has grown goes last, whatever its priority" {
  before = small_day([party("a", :crew, 5), party("b", :tour, 4)])
  grown = Request { ..party("a", :crew, 7), priority: 1 }
  after = small_day([grown, party("b", :tour, 3, 1)])
  expect settled(replanned(before, after)) == "b 09:00 Ana, a 09:20"
}

test "guides come up in the cages that they were promised, even if it's not the usual order" {
  day = small_day([party("fair", :event, 18)], Mine { ..small_mine(), visitors_per_guide: 9 })
  var sheet = Sheet.new(hoist.plan(day))
  sheet.trips[2].parties[0] = Riders { id: "fair", adults: 9, children: 0, guides: ["Ana"] }
  sheet.trips[3].parties[0] = Riders { id: "fair", adults: 9, children: 0, guides: ["Ben"] }
  expect Sheet.new(hoist.replan(day, sheet)).trips == sheet.trips
}

test "a promised party uses its contract's share, within its priority" {
  contracts: List<Contract> = [
    Contract { name: "x", percent: 60 },
    Contract { name: "y", percent: 40 },
  ]
  priority = each(0, 1)
  early = Request { ..party("early", :crew, 10), contract: "x", priority }
  late = party("late", :crew, 10, earliest: "10:00", latest: "10:00")
  before = Day { ..small_day([early]), contracts }
  rivals: List<Request> = [
    Request { ..late, id: "x", contract: "x" },
    Request { ..late, id: "y", contract: "y" },
  ]
  winner = if priority == 0 { "y" } else { "x" }
  expect settled(replanned(before, Day { ..before, requests: rivals + [early] }))
    == "early 09:00, {winner} 10:00"
}
