import ./day { Day, Mine }
import ./hoist
import ./samples { at, party, small_day, small_mine }

// The times offered to the first party that's refused.
fn offers(day: Day) -> Text {
  plan = hoist.plan(day)
  grants = plan.refusals[0].alternatives
  grants.map(grant => "{grant.request.earliest}-{grant.request.latest}").join(" ")
}

fn crew_at_ten(id: Str) -> Request { party(id, :crew, 10, earliest: "10:00", latest: "10:00") }

test "the nearest times are offered, and the earlier of two that are as near" {
  expect offers(small_day([crew_at_ten("a"), crew_at_ten("b")]))
    == "09:40-09:40 10:20-10:20 09:20-09:20"
}

test "a time that was granted after the refusal isn't offered" {
  later = party("c", :crew, 10, earliest: "09:40", latest: "09:40")
  expect offers(small_day([crew_at_ten("a"), crew_at_ten("b"), later]))
    == "10:20-10:20 09:20-09:20 10:40-10:40"
}

test "times that get the party back when it asked come first" {
  hurried = Request { ..crew_at_ten("a"), back_by: at("10:00") }
  expect offers(small_day([hurried])) == "09:20-09:20 09:00-09:00 10:00-10:00"
}

test "a party that needs two cages is offered both" {
  expect offers(small_day([Request { ..crew_at_ten("a"), adults: 15 }]))
    == "09:40-10:00 10:00-10:20 09:20-09:40"
}

test "nothing is offered if no time works" {
  expect offers(small_day([crew_at_ten("a")], Mine { ..small_mine(), underground_limit: 9 })) == ""
}
