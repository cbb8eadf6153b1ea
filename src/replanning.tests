// Plans drawn days again after drawn changes, and checks what happens to their promises.
import ./clock { Time }
import ./day { Day, Guide }
import ./drawn {
  book_and_cancel, change_anything, drawn_days, person, respelled, rng_for_changes, tamper,
}
import ../hoist { Change, ChangeKind, Granted, Plan, Sheet }
import ./report { read_report, report }
import ./round_replay { Round, has_same_seats, line_for, replay_rounds }
import ./sheet { check_alternatives, check_everyone_is_back, check_guides, check_limits }
import ./turns { Seen, replay }
import ./visit { Visit }

fn expected_changes(day: Day, earlier: Sheet, sheet: Sheet) -> List<Change> {
  var ids: List<Text> = day.requests.map(request => request.id)
  for line in earlier.granted { ids.push_unique(line.id) }
  ids.filter_map(id => {
    was = line_for(earlier, id)?.times
    change: ChangeKind = match (was, line_for(sheet, id)?.times) {
      (none, none) => return none
      (none, some(_)) => :added
      (some(_), none) => if day.requests.any(request => request.id == id) {
        :dropped
      } else {
        :cancelled
      }
      (some(before), some(now)) if before != now => :moved
      else => if has_same_seats(earlier, sheet, id) { return none } else { :revised }
    }

    Change { id, change, was }
  })
}

test "each round settles whom it should, the rest take turns, and the sheet is safe and lists the changes" {
  set_time_limit(120s)
  var granted_in = Map<Round, Int>(), seen = Seen {}, kinds = Map<ChangeKind, Int>()
  var rng = rng_for_changes()
  var days = drawn_days(of_each_kind: 1500)
  for edit day in days {
    var earlier = Sheet.new(hoist.plan(day))
    for _ in 0..2 {
      change_anything(edit rng, edit day)
      if rng.below(4) == 0 { tamper(edit rng, edit earlier) }
      plan = hoist.replan(day, Sheet.from_json(earlier.to_json()))
      replay(plan, edit seen, first_turn: replay_rounds(plan, earlier, edit granted_in))

      sheet = read_report(report(Sheet.new(plan)))
      check_everyone_is_back(day, sheet)
      check_limits(day, sheet)
      check_guides(day, sheet)
      for refused in sheet.refused { check_alternatives(plan, refused) }
      changes = expected_changes(day, earlier, sheet)
      expect sheet.changes == changes
      for each in changes { kinds.increment(each.change) }
      earlier = sheet
    }
  }

  // The days are varied enough to mean something.
  expect granted_in[:as_it_stands] > 3000 and Round.all.all(round => granted_in[round] > 300)
  expect seen.contested > 300 and ChangeKind.all.all(kind => kinds[kind] > 300)
}

test "new requests and cancellations alone never change another party's visit" {
  set_time_limit(120s)
  var rng = rng_for_changes()

  // With several shifts, the order that they're listed in can change how a guide's name is spelled.
  var days = drawn_days(of_each_kind: 2000, except: :with_shifts)
  for edit day in days {
    earlier = Sheet.new(hoist.plan(day))
    book_and_cancel(edit rng, edit day)
    sheet = Sheet.new(hoist.replan(day, earlier))
    for request in day.requests {
      promise = line_for(earlier, request.id) else continue
      expect line_for(sheet, request.id) == promise and has_same_seats(sheet, earlier, request.id)
    }
  }
}

fn uses_only_promised_cages(sheet: Sheet, promise: Granted) -> Bool {
  line = line_for(sheet, promise.id) else return false
  line.times.down.all(time => promise.times.down.has(time))
    and line.times.up.all(time => promise.times.up.has(time))
}

test "when a guide falls ill and parties get smaller, those who still have their guides keep a visit" {
  set_time_limit(120s)
  var smaller = 0
  var rng = rng_for_changes()
  var days = drawn_days(of_each_kind: 2000)
  for edit day in days {
    earlier = Sheet.new(hoist.plan(day))
    ill = person(day.guides[rng.below(day.guides.size)].name)
    day.guides.retain(guide => person(guide.name) != ill)
    for edit request in day.requests {
      // Each of a party's cages needs an adult.
      times = line_for(earlier, request.id)?.times else continue
      if request.adults > max(times.down.size, times.up.size) { request.adults -= rng.below(2) }
      request.children = rng.below(request.children + 1)
    }

    sheet = Sheet.new(hoist.replan(day, earlier))
    for promise in earlier.granted {
      if promise.guides.any(name => person(name) == ill) { continue }
      expect uses_only_promised_cages(sheet, promise)
      smaller += Int(not has_same_seats(sheet, earlier, promise.id))
    }
  }

  expect smaller > 1500
}

test "new guides alone change nobody's times, if there are enough of them" {
  set_time_limit(120s)
  var rng = rng_for_changes()
  var days = drawn_days(of_each_kind: 2000)
  for edit day in days {
    earlier = Sheet.new(hoist.plan(day))
    book_and_cancel(edit rng, edit day)
    day.guides = List.filled_by(earlier.granted.sum(line => line.guides.size), i => Guide {
      name: "new{i}",
      from: Time { minute: 0 },
      until: Time { minute: drawn.minutes },
    })

    sheet = Sheet.new(hoist.replan(day, earlier))
    for request in day.requests {
      promise = line_for(earlier, request.id) else continue
      expect line_for(sheet, request.id)?.times == promise.times
    }
  }
}

fn visits_in(plan: Plan) -> List<(Text, Visit)> {
  plan.grants.map(grant => (person(grant.request.id), grant.visit))
}

fn changes_in(plan: Plan) -> List<Change>? {
  plan.changes.map(rows => rows.map(row => Change { ..row, id: person(row.id) }))
}

test "retyping ids and guides changes nobody's visit, whatever else has changed" {
  set_time_limit(120s)
  var rng = rng_for_changes()
  var days = drawn_days(of_each_kind: 1000)
  for edit day in days {
    earlier = Sheet.new(hoist.plan(day))
    if rng.below(4) > 0 { change_anything(edit rng, edit day) }
    plan = hoist.replan(day, earlier)

    for edit request in day.requests { request.id = respelled(edit rng, request.id) }
    for edit guide in day.guides { guide.name = respelled(edit rng, guide.name) }
    retyped = hoist.replan(day, earlier)
    expect visits_in(retyped) == visits_in(plan) and changes_in(retyped) == changes_in(plan)
  }
}

// Takes the time from `from` to `until` out of each of the guide's shifts.
fn with_break(shifts: [Guide], name: Str, from: Time, until: Time) -> List<Guide> {
  var left = List<Guide>()
  for shift in shifts {
    if person(shift.name) != name {
      left.push(shift)
      continue
    }

    if shift.from.minute < from.minute {
      left.push(Guide { ..shift, until: Time { minute: min(shift.until.minute, from.minute) } })
    }

    if until.minute < shift.until.minute {
      left.push(Guide { ..shift, from: Time { minute: max(shift.from.minute, until.minute) } })
    }
  }

  left
}

// The visits that have this guide at some point from `from` to `until`.
fn visits_during(sheet: Sheet, name: Str, from: Time, until: Time) -> List<Granted> {
  sheet.granted.filter(line => {
    line.guides.any(guide => person(guide) == name)
      and line.times.down[0].minute < until.minute
      and from.minute < line.times.back.minute
  })
}

test "nobody works in a new break, and one that's away from their parties changes no visit" {
  set_time_limit(120s)
  var rng = rng_for_changes(), harmless = 0, clashing = 0
  for day in drawn_days(of_each_kind: 4000) {
    earlier = Sheet.new(hoist.plan(day))
    name = person(day.guides[rng.below(day.guides.size)].name)
    from = Time { minute: rng.below(20) }
    until = Time { minute: from.minute + 1 + rng.below(3) }
    var guides = with_break(day.guides, name, from, until)
    rng.shuffle(edit guides)

    sheet = Sheet.new(hoist.replan(Day { ..day, guides }, earlier))
    expect visits_during(sheet, name, from, until).is_empty()
    if visits_during(earlier, name, from, until).is_empty() {
      expect sheet.changes == [] and expected_changes(day, earlier, sheet).is_empty()
      harmless += Int(earlier.granted.any(line => line.guides.any(each => person(each) == name)))
    } else {
      clashing += 1
    }
  }

  expect harmless > 1500 and clashing > 1500
}

test "a party that changes its request to an alternative gets it, and nobody else's visit changes" {
  set_time_limit(120s)
  var taken = 0
  for day in drawn_days(of_each_kind: 1000) {
    plan = hoist.plan(day)
    for offer in plan.refusals.flat_map(refusal => refusal.alternatives) {
      id = offer.request.id
      requests = plan.day.requests.map(each => if each.id == id { offer.request } else { each })
      again = hoist.replan(Day { ..plan.day, requests }, Sheet.new(plan))
      expect again.grants.last() == offer
      expect again.changes == [Change { id, change: :added, was: none }]
      taken += 1
    }
  }

  expect taken > 2000
}
