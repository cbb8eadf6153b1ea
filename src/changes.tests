import ./day { Mine, Request }
import ../hoist { Sheet }
import ./report { read_report, report }
import ./samples { guide, party, replanned, small_day, small_mine }

fn listed(before: Day, after: Day) -> Text {
  changes = replanned(before, after).changes else panic("a day that's planned again has changes")
  changes.map(each => "{each.id} {each.change.name}").join(", ")
}

test "only a day that's planned again lists its changes" {
  day = small_day([party("a", :tour, 4)])
  expect not Sheet.new(hoist.plan(day)).to_json().contains("changes")
  again = Sheet.new(replanned(day, day))
  expect again.to_json().ends_with("\"changes\": []\n}\n")
  expect report(again).ends_with("Refused: none\n\nChanges: none\n")
}

test "changes are in the day's order, and then the cancelled ones in the order of the grants" {
  before = small_day([
    Request { ..party("late", :crew, 1, earliest: "11:00"), priority: -1 },
    party("early", :crew, 1),
    party("same", :crew, 1),
    party("smaller", :crew, 2),
    party("longer", :crew, 1),
    party("huge", :crew, 1),
  ])
  after = small_day([
    party("huge", :crew, 200),
    party("new", :crew, 1),
    party("hopeless", :crew, 200),
    party("longer", :crew, 1, stay: 30),
    party("smaller", :crew, 1),
    party("same", :crew, 1),
  ])
  table = """
    Changes
    party    change     was
    huge     dropped    down 09:00, up 09:30, back 09:35
    new      added
    longer   moved      down 09:00, up 09:30, back 09:35
    smaller  revised    down 09:00, up 09:30, back 09:35
    early    cancelled  down 09:00, up 09:30, back 09:35
    late     cancelled  down 11:00, up 11:30, back 11:35
    """
  sheet = Sheet.new(replanned(before, after))
  expect report(sheet).ends_with("\n\n{table}\n")
  expect read_report(report(sheet)) == sheet and Sheet.from_json(sheet.to_json()) == sheet
  expect sheet.to_json().contains(`"was": null`)
}

test "a slower ride keeps a party's cages, but moves its time back" {
  before = small_day([party("a", :tour, 4)])
  after = Day { ..before, mine: Mine { ..small_mine(), ride_minutes: 6 } }
  expect listed(before, after) == "a moved"
  expect Sheet.new(replanned(before, after)).trips == Sheet.new(replanned(before, before)).trips
}

test "a party is spelled as the day does, and a cancelled one as the plan to keep does" {
  before = small_day([party("Club", :crew, 4), party("Choir ", :crew, 4), party("Band", :crew, 1)])
  after = small_day([party("club", :crew, 3), party("BAND", :crew, 200)])
  expect listed(before, after) == "club revised, BAND dropped, Choir  cancelled"
}

test "another guide is a change, but another way to type the same one isn't" {
  before = small_day([party("a", :tour, 4)])
  expect listed(before, Day { ..before, guides: [guide("Anna")] }) == "a revised"
  expect listed(before, Day { ..before, guides: [guide(each("Ana ", "ana"))] }) == ""
}
