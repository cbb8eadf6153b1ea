// Limits and holds on a day that runs past midnight.
import server/scenarios
import ../day { Day, EmergencyHold, LowerLimit, Mine }
import ../main { expect_mistake, expect_plan }
import ../samples { at, guide, museum, museum_day, party }

// A concert of 15 goes down at `start` for two hours.
fn concert_in(mine: Mine, start: Str = "22:00") -> Day {
  concert = party("concert", :event, 15, 0, start, start, stay: 120)
  museum_day([concert], mine, [guide("Ana", "00:00", "26:00")])
}

fn with_fan_work(mine: Mine, from: Str = "00:30", until: Str = "01:00") -> Mine {
  Mine { ..mine, lower_limits: [LowerLimit { from: at(from), until: at(until), limit: 5 }] }
}

fn wrong_morning(list: Str) -> Text {
  "the period from 00:30 in {list} ends by the first descent; did you mean 24:30?"
}

test "a limit or a hold that's written for the wrong morning is a mistake" with scenarios {
  late = museum("22:00", "24:35", closing: "26:00")
  expect_mistake(concert_in(with_fan_work(late)), wrong_morning("lower_limits"))

  hold = EmergencyHold { from: at("00:30"), until: at("01:00"), seats: 20 }
  held = Mine { ..late, emergency_holds: [hold] }
  expect_mistake(concert_in(held), wrong_morning("emergency_holds"), options: "--json")

  only_just = museum("01:00 22:00", "24:10", closing: "24:31")
  expect_mistake(concert_in(with_fan_work(only_just)), wrong_morning("lower_limits"))
}

fn concert_refused(offer: Str) -> Text {
  refusal = "party    why\nconcert  too many people would be underground\n         {offer}"
  "Hoist plan: none\n\nGranted: none\n\nRefused\n{refusal}"
}

test "a limit that's written as 24:30 protects the next morning" with scenarios {
  mine = with_fan_work(museum("22:00", "24:35", closing: "26:00"), "24:30", "25:00")
  expect_plan(concert_in(mine), concert_refused("no other time works"))
}

test "a limit that's still running at the first descent is for that morning only" with scenarios {
  mine = with_fan_work(museum("00:59 22:00", "03:10 24:35", closing: "26:00"))
  tables = concert_refused("could go down 22:00, up 24:35, back 24:39")
  expect_plan(concert_in(mine, start: "00:59"), tables)
}

test "a limit is taken as written if the mine is closed by that time next morning" with scenarios {
  mine = with_fan_work(museum("22:00", "24:10", closing: "24:30"))
  tables = """
    Hoist plan
    time   way   people  free  below  riders
    22:00  down      16     2     16  concert: 15 adults, guide Ana
    24:10  up        16     2      0  concert: 15 adults, guide Ana

    Granted
    party    down   up     back   guides
    concert  22:00  24:10  24:14  Ana

    Refused: none
    """
  expect_plan(concert_in(mine), tables)
}
