// Replays a plan's five rounds with the exhaustive search. The rounds are written from README.md,
// and go by the printed sheets. They share no code with rounds.stet, not even the list of rounds.
import ./clock { Time }
import ./day { Day, Request }
import ./drawn { person }
import ../hoist { Direction, Granted, Plan, Refusal, Sheet }
import ./model { Load, Way, free_guides, try_everything }
import ./search { check_choice }
import ./visit { Grant }

pub type Round = as_it_stands | own_guides | any_guides | own_times | any_time

pub fn line_for(sheet: Sheet, id: Str) -> Granted? {
  sheet.granted.first_where(line => line.id == id)
}

fn promise_to(earlier: Sheet, request: Request) -> Granted {
  line_for(earlier, request.id) else panic("the request is promised")
}

// A party's people in one cage. The guides are in no special order, and all spelled one way.
data Seats { at: Time, adults: Int, children: Int, guides: List<Text> }

fn seats_of(sheet: Sheet, id: Str, direction: Direction) -> List<Seats> {
  sheet.trips.filter(trip => trip.direction == direction).filter_map(trip => {
    riders = try trip.parties.first_where(each => each.id == id)
    Seats {
      at: trip.at,
      adults: riders.adults,
      children: riders.children,
      guides: riders.guides.map(name => person(name)).sorted(),
    }
  })
}

pub fn has_same_seats(a: Sheet, b: Sheet, id: Str) -> Bool {
  Direction.all.all(direction => seats_of(a, id, direction) == seats_of(b, id, direction))
}

fn loads_in(cages: [Seats]) -> List<Load> {
  cages.map(cage => Load {
    minute: cage.at.minute,
    people: cage.adults + cage.children + cage.guides.size,
  })
}

fn has_whole_party(cages: [Seats], request: Request) -> Bool {
  cages.all(cage => cage.adults >= 1)
    and cages.sum(cage => cage.adults) == request.adults
    and cages.sum(cage => cage.children) == request.children
}

fn promised_way(earlier: Sheet, request: Request) -> Way {
  Way {
    down: loads_in(seats_of(earlier, request.id, :down)),
    up: loads_in(seats_of(earlier, request.id, :up)),
  }
}

// How many of the party's promised guides are free for the way.
fn own_guides_free(day: Day, grants: [Grant], promise: Granted, way: Way) -> Int {
  own = promise.guides.map(name => person(name))
  free = free_guides(day, grants, way.first_down(), way.last_up() + day.mine.ride_minutes)
  free.count(shift => own.has(person(day.guides[shift].name)))
}

// The search's ways have just as many guides as the party needs.
fn still_stands(day: Day, grants: [Grant], request: Request, earlier: Sheet) -> Bool {
  down = seats_of(earlier, request.id, :down)
  up = seats_of(earlier, request.id, :up)
  way = promised_way(earlier, request)
  promise = promise_to(earlier, request)
  has_whole_party(down, request)
    and has_whole_party(up, request)
    and try_everything(day, grants, request).ways.has(way)
    and own_guides_free(day, grants, promise, way) == promise.guides.size
    and (promise.guides.is_empty() or down[0].guides.size >= 1 and up[up.size - 1].guides.size >= 1)
}

fn has_grown(earlier: Sheet, request: Request) -> Bool {
  promised = seats_of(earlier, request.id, :down).sum(cage => cage.adults + cage.children)
  request.adults + request.children > promised
}

fn fit_in(loads: [Load], promised: [Seats]) -> Bool {
  loads.all(
    load => loads_in(promised)
      .any(cage => cage.minute == load.minute and load.people <= cage.people)
  )
}

fn ways_in_promised_cages(
  day: Day,
  grants: [Grant],
  request: Request,
  earlier: Sheet,
) -> List<Way> {
  if has_grown(earlier, request) { return [] }
  down = seats_of(earlier, request.id, :down)
  up = seats_of(earlier, request.id, :up)
  ways = try_everything(day, grants, request).ways
  ways.filter(way => fit_in(way.down, down) and fit_in(way.up, up))
}

fn narrowed_to(promise: Granted, request: Request) -> Request? {
  down = promise.times.down
  shared = List.filled_by(drawn.minutes, minute => minute).filter(minute => {
    request.earliest.minute <= minute <= request.latest.minute
      and down[0].minute <= minute <= down[down.size - 1].minute
  })

  is_hurried = request.back_by is some(time) and time.minute < promise.times.back.minute
  Request {
    ..request,
    earliest: Time { minute: try shared.first() },
    latest: Time { minute: try shared.last() },
    back_by: if is_hurried { request.back_by } else { promise.times.back },
  }
}

// Every way to carry the party that the round allows.
fn ways_in(round: Round, day: Day, grants: [Grant], request: Request, earlier: Sheet) -> List<Way> {
  match round {
    :as_it_stands => if still_stands(day, grants, request, earlier) {
      [promised_way(earlier, request)]
    } else {
      []
    }
    :own_guides => ways_in_promised_cages(day, grants, request, earlier).filter(way => {
      needed = way.down.sum(load => load.people) - request.adults - request.children
      own_guides_free(day, grants, promise_to(earlier, request), way) >= needed
    })
    :any_guides => ways_in_promised_cages(day, grants, request, earlier)
    :own_times => {
      narrowed = narrowed_to(promise_to(earlier, request), request) else return []
      try_everything(day, grants, narrowed).ways
    }
    :any_time => try_everything(day, grants, request).ways
  }
}

// The grant at this turn has just the promised seats, and its guides' free shifts that end first.
fn check_kept(plan: Plan, turn: Size, earlier: Sheet) {
  grant = plan.grants[turn]
  expect has_same_seats(Sheet.new(plan), earlier, grant.request.id)
  free =
    free_guides(plan.day, plan.grants[..turn], grant.visit.start(), grant.visit.end(plan.day.mine))
  expect grant.visit.guides.all(shift => free.has(shift))
}

fn check_refusal(refusal: Refusal, day: Day, grants: [Grant], request: Request) {
  obstacles = try_everything(day, grants, request).obstacles
  expect refusal.request == request
  expect obstacles.keys().max_by(reason => Int(reason)) == refusal.reason
}

// Returns how many grants the rounds made, and adds each round's to `granted_in`.
pub fn replay_rounds(plan: Plan, earlier: Sheet, edit granted_in: Map<Round, Int>) -> Size {
  promised = plan.day.requests.filter(request => line_for(earlier, request.id) is not none)
  var waiting = promised.sorted_by(request => (has_grown(earlier, request), -request.priority))
  var turn = 0, refused = 0
  for round in Round.all {
    for request in replace(edit waiting, []) {
      so_far = plan.grants[..turn]
      ways = ways_in(round, plan.day, so_far, request, earlier)
      if not ways.is_empty() {
        grant = plan.grants[turn]
        expect grant.request == request
        if round is :as_it_stands {
          check_kept(plan, turn, earlier)
        } else {
          _ = check_choice(ways, plan.day, so_far, grant, promise_to(earlier, request).guides)
        }

        turn += 1
        granted_in.increment(round)
      } else if round is :any_time {
        check_refusal(plan.refusals[refused], plan.day, so_far, request)
        refused += 1
      } else {
        waiting.push(request)
      }
    }
  }

  turn
}
