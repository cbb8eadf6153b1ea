import ./day { Mine }
import ./hoist
import ./model { random_day }
import ./samples { party, small_day, small_mine }

test "the guide who goes down first comes up last" {
  mine = Mine { ..small_mine(), visitors_per_guide: 9 }
  sheet = Sheet.new(hoist.plan(small_day([party("a", :event, 18)], mine)))
  expect sheet.trips.map(trip => trip.parties[0].guides.join("+")) == ["Ana", "Ben", "", "Ben+Ana"]
}

// This reads only the sheet, as the person at the cage would.
test "the sheet brings everyone back, within the limits" {
  for seed in 0..2000 {
    day = random_day(u64(seed))
    sheet = Sheet.new(hoist.plan(day))
    var adults = Map<Text, Int>(), children = Map<Text, Int>(), guides_below = Map<Text, Text>()
    var below = 0
    for trip in sheet.trips {
      sign = if trip.direction is :down { 1 } else { -1 }
      for riders in trip.parties {
        expect riders.adults >= 1
        adults.get_or_insert(riders.id, 0) += sign * riders.adults
        children.get_or_insert(riders.id, 0) += sign * riders.children
        expect adults[riders.id] >= 0 and children[riders.id] >= 0
        for name in riders.guides {
          match trip.direction {
            :down => expect guides_below.put(name, riders.id) is none
            :up => expect guides_below.swap_remove(name) == riders.id
          }
        }
      }

      people = trip.parties.sum(riders => riders.adults + riders.children + riders.guides.size)
      below += sign * people
      expect trip.people == people and trip.left_below == below
      expect trip.free_seats >= 0 and people + trip.free_seats == day.mine.assignable_seats(trip.at)
      expect below <= day.mine.underground_limit
    }

    expect below == 0 and guides_below.is_empty()
    expect adults.all((_, left) => left == 0) and children.all((_, left) => left == 0)
    expect adults.size == sheet.granted.size
    expect sheet.granted.size + sheet.refused.size == day.requests.size
    for granted in sheet.granted {
      rides = sheet.trips.filter(trip => trip.parties.any(riders => riders.id == granted.id))
      expect rides.map(trip => trip.at) == granted.times.down + granted.times.up
    }
  }
}
