// What the planner is given: the mine, its guides and contracts, and the requests for one day.
import json { Json }
import ./clock { Minute, Time, day_minutes }
import ./fairness
import ./names { Name, as_read }
import ./safety

// The bound only keeps sums and products of counts from overflowing.
pub type Count = Int where 0 <= it <= 1_000_000_000
pub type PositiveCount = Int where 1 <= it <= 1_000_000_000
pub type Percent = Int where 1 <= it <= 100

pub type Timetable = List<Time>
  where every i in 1..it.size { it[i - 1].minute < it[i].minute },
    "must be in order, with no repeats"

// A period in which fewer people may be underground, as during work on the ventilation.
pub data LowerLimit { from: Time, until: Time, limit: Count }
  where from.minute < until.minute, "must end after it starts"

// A period in which this many seats in all are kept free on each ride that overlaps it.
pub data EmergencyHold { from: Time, until: Time, seats: Count }
  where from.minute < until.minute, "must end after it starts"

pub data Mine {
  cage_capacity: PositiveCount,
  emergency_seats: Count,  // Kept free on every ride.
  emergency_holds: List<EmergencyHold> = [],
  underground_limit: Count,
  lower_limits: List<LowerLimit> = [],
  descents: Timetable,  // When the cage leaves the surface.
  ascents: Timetable,   // When it leaves the bottom.
  ride_minutes: RideMinutes,
  closing: Time,
  visitors_per_guide: PositiveCount,
  // The longest that a party waits for its last cage down, or after its stay for its last cage up.
  max_wait_minutes: Minute? = none,
}
  where emergency_seats <= cage_capacity
      and every hold in emergency_holds { hold.seats <= cage_capacity },
    "can't keep more emergency seats than the cage has"

pub type RideMinutes = Minute where it >= 1

// One shift. Those whose names read the same are worked by one person.
pub data Guide { name: Name, from: Time, until: Time }
  where from.minute < until.minute, "must end after it starts"

pub fn Guide.covers(self, start: Int, end: Int) -> Bool {
  @from.minute <= start and end <= @until.minute
}

pub data Contract { name: Name, percent: Percent }

pub table Kind | is_guided: Bool {
  tour         | true
  school       | true
  event        | true
  crew         | false
}

pub data Request {
  id: Name,
  kind: Kind,
  adults: Count,
  children: Count = 0,
  earliest: Time,  // All of the party's cages leave the surface from `earliest` to `latest`.
  latest: Time,
  stay_minutes: Minute,  // From when its last cage gets down until its first cage leaves again.
  back_by: Time? = none,
  priority: Int = 0,  // Higher goes first.
  contract: Name? = none,
}
  where adults + children >= 1, "must be for at least one person",
    earliest.minute <= latest.minute, "has `earliest` after `latest`"

pub data Day {
  mine: Mine,
  guides: List<Guide> = [],
  contracts: List<Contract> = [],
  requests: List<Request>,
}

pub Day is Json

pub fn Request.people(self) -> Int { @adults + @children }

pub fn Mine.guides_needed(self, request: Request) -> Int {
  if request.kind.is_guided { request.people().ceil_div(@visitors_per_guide) } else { 0 }
}

// The seats that may be assigned on a ride that leaves at this time.
pub fn Mine.assignable_seats(self, at: Time) -> Count {
  claim every people: Int { (people <= result) == safety.fits_cage(self, at, people) }

  var reserved = @emergency_seats
  for hold in @emergency_holds {
    if hold.from.minute < at.minute + @ride_minutes and at.minute < hold.until.minute {
      reserved = max(reserved, hold.seats)
    }
  }

  @cage_capacity - reserved
}

pub fn Mine.limit_at(self, minute: Int) -> Count {
  claim every people: Int {
    (people <= result) == safety.fits_underground(self, minute, people)
  }

  var limit = @underground_limit
  for lower in @lower_limits {
    if lower.from.minute <= minute < lower.until.minute { limit = min(limit, lower.limit) }
  }

  limit
}

// Why a day is rejected, even though each of its fields could be read.
pub type DayError =
  | repeated_contract(Text)
  | repeated_request(Text)
  | unknown_contract(request: Text, contract: Text)
  | shares_exceed_whole(Int)
  | children_in_crew(Text)
  | wrong_morning(list: Text, from: Time, next_morning: Time)

pub DayError is Shown {
  fn text(self) -> LogLine {
    match self {
      :repeated_contract(name) => "two contracts are named {name}"
      :repeated_request(id) => "two requests have the id {id}"
      :unknown_contract(request, contract) =>
        "request {request} names an unknown contract, {contract}"
      :shares_exceed_whole(total) => "the contracts' shares add up to {total}%"
      :children_in_crew(id) => "request {id} is a crew, and can't have children"
      :wrong_morning(list, from, next_morning) =>
        "the period from {from} in {list} ends by the first descent; did you mean {next_morning}?"
    }
  }
}

pub fn first_repeat(names: [Text]) -> Text? {
  claim (result is none) == names.all_distinct(name => as_read(name))

  var seen = Set<Text>()
  for i, name in names {
    invariant every each: Text {
      seen.has(each) == names[..i].any(other => as_read(other) == each)
    }

    if not seen.add(as_read(name)) { return name }
  }

  none
}

// Fails if the period would protect nobody as it's written, but starts before closing a day later.
fn Mine.check_morning(self, list: Str, from: Time, until: Time) fails DayError {
  first_descent = @descents.first() else return
  next_morning = from.minute + day_minutes
  if until.minute <= first_descent.minute and next_morning < @closing.minute {
    fail DayError.wrong_morning(list, from, Time { minute: next_morning })
  }
}

pub fn Day.contracted_percent(self) -> Int { @contracts.sum(contract => contract.percent) }

pub fn Day.validate(self) fails DayError {
  claim succeeds == fairness.is_valid_day(self)

  if first_repeat(@contracts.map(contract => contract.name)) is some(name) {
    fail DayError.repeated_contract(name)
  }

  if first_repeat(@requests.map(request => request.id)) is some(id) {
    fail DayError.repeated_request(id)
  }

  if @contracted_percent() > 100 { fail DayError.shares_exceed_whole(@contracted_percent()) }

  for request in @requests {
    if request.contract is some(name) and not @contracts.any(contract => contract.name == name) {
      fail DayError.unknown_contract(request.id, name)
    }
  }

  for request in @requests {
    if request.kind is :crew and request.children > 0 { fail DayError.children_in_crew(request.id) }
  }

  for lower in @mine.lower_limits { @mine.check_morning("lower_limits", lower.from, lower.until) }
  for hold in @mine.emergency_holds {
    @mine.check_morning("emergency_holds", hold.from, hold.until)
  }
}

// Unknown fields are rejected, since a misspelled limit would otherwise be ignored.
pub fn Day.from_json(source: [u8]) -> Day fails json.Error { json.decode_strict<Day>(source) }
