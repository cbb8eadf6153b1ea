import ./day { Mine, Request }
import ./drawn { drawn_days, person }
import ../hoist
import ./model { Load, Way, at_any_time, free_seats, is_within_limits, try_everything }
import ./report { read_report, report }
import ./samples { party, small_day, small_mine }

test "the guide who goes down first comes up last" {
  mine = Mine { ..small_mine(), visitors_per_guide: 9 }
  sheet = Sheet.new(hoist.plan(small_day([party("a", :event, 18)], mine)))
  expect sheet.trips.map(trip => trip.parties[0].guides.join("+")) == ["Ana", "Ben", "", "Ben+Ana"]
}

fn request_of(day: Day, id: Str) -> Request {
  day.requests.first_where(request => request.id == id) else panic("the sheet names only requests")
}

pub fn check_everyone_is_back(day: Day, sheet: Sheet) {
  var adults = Map<Text, Int>(), children = Map<Text, Int>(), guides_below = Map<Text, Text>()
  var below = 0
  for trip in sheet.trips {
    sign = if trip.direction is :down { 1 } else { -1 }
    for riders in trip.parties {
      expect riders.adults >= 1
      adults.get_or_insert(riders.id, 0) += sign * riders.adults
      children.get_or_insert(riders.id, 0) += sign * riders.children
      expect adults[riders.id] >= 0 and children[riders.id] >= 0
      for name in riders.guides {
        match trip.direction {
          :down => expect guides_below.put(name, riders.id) is none
          :up => expect guides_below.swap_remove(name) == riders.id
        }
      }
    }

    people = trip.parties.sum(riders => riders.adults + riders.children + riders.guides.size)
    below += sign * people
    expect trip.people == people and trip.left_below == below
    expect trip.free_seats >= 0 and people + trip.free_seats == day.mine.assignable_seats(trip.at)
    expect below <= day.mine.underground_limit
  }

  expect below == 0 and guides_below.is_empty()
  expect adults.all((_, left) => left == 0) and children.all((_, left) => left == 0)
  expect adults.size == sheet.granted.size
  expect sheet.granted.size + sheet.refused.size == day.requests.size
  for granted in sheet.granted {
    rides = sheet.trips.filter(trip => trip.parties.any(riders => riders.id == granted.id))
    expect rides.map(trip => trip.at) == granted.times.down + granted.times.up
  }
}

fn loads_going(sheet: Sheet, direction: Direction) -> List<Load> {
  trips = sheet.trips.filter(trip => trip.direction == direction)
  trips.map(trip => Load { minute: trip.at.minute, people: trip.people })
}

pub fn check_limits(day: Day, sheet: Sheet) {
  expect is_within_limits(day.mine, loads_going(sheet, :down), loads_going(sheet, :up))
  for trip in sheet.trips {
    expect trip.free_seats
      == free_seats(day.mine, loads_going(sheet, trip.direction), trip.at.minute)
    expect trip.at.minute + day.mine.ride_minutes <= day.mine.closing.minute
    expect (if trip.direction is :down { day.mine.descents } else { day.mine.ascents }).has(trip.at)
  }
}

// Of two cages, the one with more of the party has no fewer of its adults, or of its children.
fn check_adults(entries: [Riders]) {
  for a in entries {
    for b in entries {
      if a.adults + a.children > b.adults + b.children {
        expect a.adults >= b.adults and a.children >= b.children
      }
    }
  }
}

fn check_party(day: Day, sheet: Sheet, granted: Granted) {
  request = request_of(day, granted.id)
  Times { down, up, back } = copy granted.times
  last_down = down[down.size - 1].minute
  expect request.earliest.minute <= down[0].minute and last_down <= request.latest.minute
  expect last_down + day.mine.ride_minutes + request.stay_minutes <= up[0].minute
  expect back.minute == up[up.size - 1].minute + day.mine.ride_minutes
  expect back.minute <= (request.back_by else day.mine.closing).minute

  entries = sheet.trips.flat_map(trip => trip.parties.filter(riders => riders.id == granted.id))
  going_down = entries[..down.size]
  expect going_down.sum(riders => riders.adults) == request.adults
  expect going_down.sum(riders => riders.children) == request.children
  expect going_down.flat_map(riders => riders.guides) == granted.guides
  check_adults(going_down)
  check_adults(entries[down.size..])
  if request.kind is :crew { return }
  expect granted.guides.size * day.mine.visitors_per_guide >= request.adults + request.children
  expect entries[0].guides.has(granted.guides[0])
  expect entries[entries.size - 1].guides.has(granted.guides[0])
}

pub fn check_guides(day: Day, sheet: Sheet) {
  expect sheet.granted.map(granted => granted.times.down[0].minute).is_sorted()
  var free_from = Map.of(day.guides, guide => (person(guide.name), 0))
  for granted in sheet.granted {
    (start, end) = (granted.times.down[0].minute, granted.times.back.minute)
    for name in granted.guides {
      expect day.guides.any(
        shift => shift.name == name and shift.from.minute <= start and end <= shift.until.minute
      )
      expect free_from[person(name)] <= start
      free_from[person(name)] = end
    }
  }
}

fn rides_at(loads: [Load], times: [Time]) -> Bool {
  loads.map(load => load.minute) == times.map(time => Int(time.minute))
}

pub fn check_alternatives(plan: Plan, refused: Refused) {
  ways = try_everything(plan.day, plan.grants, at_any_time(request_of(plan.day, refused.id))).ways
  expect refused.alternatives.is_empty() == ways.is_empty()
  for times in refused.alternatives {
    expect ways.any(way => rides_at(way.down, times.down) and rides_at(way.up, times.up))
    expect times.back.minute == times.up[times.up.size - 1].minute + plan.day.mine.ride_minutes
  }
}

// This reads the printed tables, as the person at the cage would.
test "the sheet brings everyone back, within the limits" {
  set_time_limit(120s)
  var offers = 0
  for day in drawn_days(of_each_kind: 2000) {
    plan = hoist.plan(day)
    sheet = read_report(report(Sheet.new(plan)))
    check_everyone_is_back(day, sheet)
    check_limits(day, sheet)
    check_guides(day, sheet)
    for granted in sheet.granted { check_party(day, sheet, granted) }
    for refused in sheet.refused { check_alternatives(plan, refused) }
    offers += sheet.refused.sum(refused => refused.alternatives.size)
  }

  expect offers > 2000
}
