import json
import ./day { Mine }
import ./drawn { random_day }
import ../hoist
import ./samples { at, party, small_day, small_mine }

// An event that takes two cages each way with Ana and Ben, and then a crew.
fn printed() -> Sheet {
  mine = Mine { ..small_mine(), visitors_per_guide: 9 }
  Sheet.new(hoist.plan(small_day([party("fair", :event, 18), party("crew", :crew, 2)], mine)))
}

fn promises_of(sheet: Sheet) -> Promises { promises_in(sheet, small_day()) }

fn edited(from: Str, to: Str) -> Promises {
  text = json.encode(printed())
  expect text.contains(from)
  promises_of(Sheet.from_json(text.replace(from, to)))
}

test "a promise has who rides in each cage" {
  promises = promises_of(printed())
  expect promises.keys() == ["fair", "crew"]
  expect promises["fair"].down == Ride {
    parts: [
      Part { at: at("09:00"), adults: 9, children: 0, guides: 1 },
      Part { at: at("09:20"), adults: 9, children: 0, guides: 1 },
    ],
    guides: ["ana", "ben"],
  }

  expect promises["fair"].up.guides == ["ben", "ana"] and promises["fair"].back == at("10:15")
}

test "a printed plan promises just what was granted" (seed: u64) {
  plan = hoist.plan(random_day(seed))
  promises = promises_in(Sheet.from_json(Sheet.new(plan).to_json()), plan.day)
  expect promises.size == plan.grants.size
  for grant in plan.grants {
    promise = promises[grant.request.id]
    names: List<Text> = grant.visit.guides.map(shift => plan.day.guides[shift].name)
    expect promise.down == Ride { parts: grant.visit.down.parts, guides: names }
    expect promise.up == Ride { parts: grant.visit.up.parts, guides: names.reversed() }
    expect promise.back.minute == grant.visit.end(plan.day.mine)
  }
}

test "totals, refusals and the order of trips or of a grant's guides have no effect" {
  var sheet = printed()
  sheet.trips.reverse()
  for edit trip in sheet.trips {
    trip.people = -1
    trip.free_seats = Int.max_value()
    trip.left_below = Int.min_value()
  }

  sheet.granted[0].guides.reverse()
  sheet.refused.push(hoist.Refused { id: "fair", reason: :no_guide, alternatives: [] })
  expect promises_of(sheet) == promises_of(printed())
}

test "an id can't be granted twice" {
  expect edited(`"crew"`, `"fair"`) fails PlanError.granted_twice("fair")
  expect edited(`"crew"`, `"fair "`) fails PlanError.granted_twice("fair ")
  expect edited(`"crew"`, `"Fair"`) fails PlanError.granted_twice("Fair")
}

test "trips and grants have to agree about a party's cages" {
  var sheet = printed()
  match each("time", "order", "way", "grant", "trip", "trips", "id", "twice") {
    "time" => sheet.granted[0].times.up[1] = at("10:30")
    "order" => sheet.granted[0].times.down.reverse()
    "way" => sheet.trips[1].direction = :up
    "grant" => _ = sheet.granted.remove(0)
    "trip" => _ = sheet.trips.remove(1)
    "trips" => sheet.trips.clear()
    "id" => sheet.trips[0].parties[0].id = "Fair"
    else => sheet.trips.push(sheet.trips[0])
  }

  expect promises_of(sheet) fails PlanError.cages_disagree("fair")
}

test "trips and grants have to agree about a party's guides, both ways" {
  var sheet = printed()
  sheet.trips.retain(trip => trip.parties[0].id == "fair")
  sheet.granted.truncate(1)
  edit guides = sheet.trips[each(0, 3)].parties[0].guides
  match each("other", "missing", "twice") {
    "other" => guides[0] = "Cleo"
    "missing" => guides.clear()
    else => guides.push("Ana")
  }

  expect promises_of(sheet) fails PlanError.guides_disagree("fair")
}

test "a grant has to have a cage each way" {
  var sheet = printed()
  sheet.trips.retain(trip => trip.direction is :down)
  sheet.granted[0].times.up.clear()
  expect promises_of(sheet) fails PlanError.no_cage("fair")
}

test "what isn't in the printed form is rejected" {
  expect edited(`"adults":9`, each(`"adults":-9`, `"adults":1000000001`)) fails json.Error { .. }
  expect edited(`"refused":[]`, `"refused":[],"notes":[]`) fails json.Error { .. }
  expect edited(`,"refused":[]`, "") fails json.Error { .. }
  expect edited(`"09:20"`, `"noon"`) fails json.Error { .. }
}
