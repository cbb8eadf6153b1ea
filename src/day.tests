import random
import ../hoist
import ./samples { at, guide, party, small_day, small_mine }

const source = """
  \{"mine": \{"cage_capacity": 12, "emergency_seats": 2, "underground_limit": 50,
    "emergency_holds": [\{"from": "13:00", "until": "13:30", "seats": 11}],
    "descents": ["09:00", "09:20"], "ascents": ["10:10"], "ride_minutes": 5, "closing": "17:00",
    "visitors_per_guide": 30},
   "requests": [\{"id": "a", "kind": "school", "adults": 3, "earliest": "9:00", "latest": "9:30",
    "stay_minutes": 45}]}
  """

fn error_after(replaced: Str, replacement: Str) -> Text {
  _ = Day.from_json(source.replace(replaced, replacement)) catch e { return "{e}" }
  "accepted"
}

test "a day is read from JSON" {
  day = Day.from_json(source)
  expect day.mine.descents == [at("09:00"), at("09:20")]
  expect day.requests == [party("a", :school, 3, latest: "09:30", stay: 45)]
}

test "a value that makes no sense is rejected, with its place" {
  expect error_after("09:20", "09:00") == `"mine.descents": must be in order, with no repeats`
  expect error_after("17:00", "5pm") == `"mine.closing": must be a time from 00:00 to 47:59`
  expect error_after("13:30", "13:00") == `"mine.emergency_holds[0]": must end after it starts`
  expect error_after(": 2,", ": 13,") == `"mine": can't keep more emergency seats than the cage has`
  expect error_after(": 11", ": 13") == `"mine": can't keep more emergency seats than the cage has`
  expect error_after(": 3,", ": 0,") == `"requests[0]": must be for at least one person`
  expect error_after(": 3,", ": -3,") == `"requests[0].adults": must be 0 to 1000000000`
  expect error_after("9:30", "8:30") == "\"requests[0]\": has `earliest` after `latest`"
  expect error_after("emergency_holds", "emergency_hold").contains("emergency_hold")
}

test "contracts and ids have to be distinct, and contracts have to exist" {
  tour = party("a", :tour, 4)
  half = Contract { name: "x", percent: 50 }
  expect Day { ..small_day(), contracts: [half, half] }.validate() fails :repeated_contract("x")
  expect small_day([tour, tour]).validate() fails :repeated_request("a")
  expect small_day([Request { ..tour, contract: "x" }]).validate() fails :unknown_contract("a", "x")
  expect Day {
    ..small_day([Request { ..tour, contract: "X" }]),
    contracts: [half],
  }.validate() fails :unknown_contract("a", "X")

  expect Day {
    ..small_day(),
    contracts: [half, Contract { name: "y", percent: 51 }],
  }.validate() fails :shares_exceed_whole(101)

  Day { ..small_day(), contracts: [half, Contract { name: "y", percent: 50 }] }.validate()
}

test "a crew can't have children, even if it would be refused or the day has guides" {
  scouts = party("scouts", :crew, each(0, 1), each(1, 17))
  day = small_day([party("pumps", :crew, 3), scouts])
  expect hoist.plan(day) fails DayError.children_in_crew("scouts")
  earlier = hoist.Sheet.new(hoist.plan(small_day()))
  expect hoist.replan(day, earlier) fails DayError.children_in_crew("scouts")
  expect is_valid(Day.from_json(source.replace(`"school"`, `"crew", "children": 0`)))
}

test "visitors need a guide for every so many of them, and crews need none" {
  expect small_mine().guides_needed(party("a", :school, 2, 28)) == 1
  expect small_mine().guides_needed(party("a", each(Kind.tour, Kind.event), 31)) == 2
  expect small_mine().guides_needed(party("a", :crew, 31)) == 0
}

test "a guide may be listed any number of times" {
  expect is_valid(Day { ..small_day(), guides: [guide("Ana"), guide("Ana"), guide("Ana ")] })
}

test "a stray space doesn't make a second booking" {
  twice = small_day([party("Oak School", :school, 4), party("Oak  School", :school, 4)])
  expect twice.validate() fails :repeated_request("Oak  School")
}

test "an id that prints as nothing is blank" {
  expect error_after(`"a"`, `"\u200e"`) == `"requests[0].id": can't be blank`
}

const invisibles: List<Text> = ["", "", "\u{200b}", "\u{200e}", "\u{ad}", "\u{feff}", "\u{fe0f}"]
const gaps: List<Text> = [" ", "  ", "\u{a0}", "\u{2009}", "\t", "\r\n", "\u{1}", "\u{202e}"]

fn pick(edit rng: random.Rng, choices: [Text]) -> Text { choices[rng.below(choices.size)] }

// One of the many ways that a name may arrive after it's typed, pasted or exported.
fn retyped(edit rng: random.Rng, name: Str) -> Text {
  var text = ""
  for c in (pick(edit rng, ["", " "]) + name + pick(edit rng, ["", " "])).chars {
    text.add(match c {
      ' ' => pick(edit rng, gaps)
      'ë' => pick(edit rng, ["ë", "e\u{308}", "e\u{200e}\u{308}"])
      else => "{c}"
    })

    text.add(pick(edit rng, invisibles))
  }

  text
}

// A day with two contracts and one with two requests, both with these names.
fn days_naming(names: [Text]) -> List<Day> {
  [
    Day { ..small_day(), contracts: names.map(name => Contract { name, percent: 10 }) },
    small_day(names.map(name => party(name, :tour, 4))),
  ]
}

fn is_valid(day: Day) -> Bool {
  day.validate() catch _ { return false }
  true
}

// Whether the guides with these names can take a party that needs two.
fn are_two_guides(names: [Text]) -> Bool {
  mine = Mine { ..small_mine(), visitors_per_guide: 2 }
  day = Day { mine, guides: names.map(name => guide(name)), requests: [party("a", :tour, 4)] }
  hoist.plan(day).refusals.is_empty()
}

// Each row is one name, in several cases.
const spellings: List<List<Text>> = [
  ["Zoë", "zoë", "ZOË"],
  ["Zoe", "zoe", "zOE"],
  ["Zoë B", "zoë b"],
  ["ZoëB", "Zoëb"],
  ["1 23"],
  ["12 3"],
  ["李 明"],
  ["Ольга", "ОЛЬГА", "ольга"],
  ["Νίκος", "ΝΊΚΟΣ", "νίκοσ"],
  ["Işık", "IŞIK", "ışık"],
  ["İpek", "İPEK", "ipek", "i\u{307}pek"],
  ["Strauß", "STRAUẞ", "strauß"],
  ["Strauss", "STRAUSS"],
  ["O'Brien", "o'brien"],
  ["O’Brien", "o’brien"],
]

test "two names are both accepted, or are two guides, just when they're different names" (
  seed: u64,
) {
  var rng = random.new(seed)
  for a in spellings {
    for b in spellings {
      typed = [retyped(edit rng, pick(edit rng, a)), retyped(edit rng, pick(edit rng, b))]
      for day in days_naming(typed) { expect is_valid(day) == (a != b) }
      expect are_two_guides(typed) == (a != b)
    }
  }
}

test "a name needs something that can be read" (seed: u64) {
  var rng = random.new(seed)
  expect Name.of(retyped(edit rng, each("", " "))) is none
}

fn night(descents: List<Text>, closing: Str, limits: [(Str, Str)]) -> Day {
  lower_limits =
    limits.map(((from, until)) => LowerLimit { from: at(from), until: at(until), limit: 5 })
  times = descents.map(time => at(time))
  small_day([], Mine { ..small_mine(), descents: times, closing: at(closing), lower_limits })
}

fn wrong_morning(from: Str, next_morning: Str) -> DayError {
  :wrong_morning("lower_limits", at(from), at(next_morning))
}

fn error_of(day: Day) -> DayError? {
  day.validate() catch e { return e }
  none
}

test "the period that's named is one that is on the wrong morning" {
  limits = [("21:00", "23:00"), ("02:00", "03:00"), ("01:59", "22:00"), ("00:30", "01:00")]
  expect error_of(night(["22:00"], "26:00", limits)) == wrong_morning("01:59", "25:59")
}

test "a period is checked up to the last time that can be written" {
  expect error_of(night(["47:59"], "47:59", [("23:58", "47:59")]))
    == wrong_morning("23:58", "47:58")
  expect is_valid(night(["47:59"], "47:59", [("23:59", "47:59"), ("47:58", "47:59")]))
}

test "a day with no descents, a guide's shift and a request's times are taken as written" {
  expect is_valid(night([], "26:00", [("00:30", "01:00")]))
  expect is_valid(Day {
    ..night(["22:00"], "26:00", []),
    guides: [guide("Ana", "00:30", "01:00")],
    requests: [party("a", :event, 4, earliest: "00:30", latest: "01:00")],
  })
}
