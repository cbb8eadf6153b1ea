import ./day { Day, Mine }
import ./drawn { drawn_days }
import ../hoist
import ./model { Way, at_any_time, preferred_ways, try_everything }
import ./samples { at, party, small_day, small_mine }

// The times offered to the first party that's refused.
fn offers(day: Day) -> Text {
  plan = hoist.plan(day)
  grants = plan.refusals[0].alternatives
  grants.map(grant => "{grant.request.earliest}-{grant.request.latest}").join(" ")
}

fn crew_at_ten(id: Str) -> Request { party(id, :crew, 10, earliest: "10:00", latest: "10:00") }

test "the nearest times are offered, and the earlier of two that are as near" {
  expect offers(small_day([crew_at_ten("a"), crew_at_ten("b")]))
    == "09:40-09:40 10:20-10:20 09:20-09:20"
}

test "a time that was granted after the refusal isn't offered" {
  later = party("c", :crew, 10, earliest: "09:40", latest: "09:40")
  expect offers(small_day([crew_at_ten("a"), crew_at_ten("b"), later]))
    == "10:20-10:20 09:20-09:20 10:40-10:40"
}

test "times that get the party back when it asked come first" {
  hurried = Request { ..crew_at_ten("a"), back_by: at("10:00") }
  expect offers(small_day([hurried])) == "09:20-09:20 09:00-09:00 10:00-10:00"
}

test "a party that needs two cages is offered both" {
  expect offers(small_day([Request { ..crew_at_ten("a"), adults: 15 }]))
    == "09:40-10:00 10:00-10:20 09:20-09:40"
}

test "nothing is offered if no time works" {
  expect offers(small_day([crew_at_ten("a")], Mine { ..small_mine(), underground_limit: 9 })) == ""
}

// Every time that could be offered, in the order that NOTES.md gives.
fn ranked_ways(plan: hoist.Plan, request: Request) -> List<Way> {
  var ways = preferred_ways(try_everything(plan.day, plan.grants, at_any_time(request)).ways)
  ways.dedup_by(way => way.first_down())
  ways.sorted_by(way => {
    back = way.last_up() + plan.day.mine.ride_minutes
    minutes_off = (way.down.map(load => {
      (load.minute - load.minute.clamp(request.earliest.minute, request.latest.minute)).abs()
    })).max() else 0

    (back > (request.back_by?.minute else back), minutes_off, way.first_down())
  })
}

test "the alternatives are the three best of all the times that work" {
  set_time_limit(120s)
  var had_more = 0
  for day in drawn_days(of_each_kind: 5000) {
    plan = hoist.plan(day)
    for refusal in plan.refusals {
      ways = ranked_ways(plan, refusal.request)
      expect refusal.alternatives.map(grant => Way.of(grant.visit)) == ways.first_items(3)
      if ways.size > 3 { had_more += 1 }
    }
  }

  expect had_more > 650
}
