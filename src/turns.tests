// Replays plans turn by turn, with the order worked out from README.md and the exhaustive search.
import ./drawn { drawn_days }
import ../hoist { Plan }
import ./model { could_carry, try_everything }

fn share_of(day: Day, request: Request) -> Int {
  own = day.contracts.first_where(contract => contract.name == request.contract)
  own?.percent else (100 - day.contracts.sum(contract => contract.percent))
}

fn is_same_queue(a: Request, b: Request) -> Bool {
  a.priority == b.priority and a.contract == b.contract
}

// The people for each percent that the request's contract would have with it. No share gives
// infinity.
fn use_of_share(day: Day, grants: [Grant], request: Request) -> F64 {
  queue = grants.map(grant => grant.request).filter(other => is_same_queue(other, request))
  people = (queue + [request]).sum(each => each.adults + each.children)
  F64(people) / F64(share_of(day, request))
}

// Each contract's first request that could still be carried, of the highest priority that has one.
// It remembers nothing from earlier turns.
fn bidders(day: Day, grants: [Grant]) -> List<Request> {
  var firsts = List<Request>()
  for request in day.requests {
    if grants.any(grant => grant.request.id == request.id) { continue }
    if firsts.any(first => is_same_queue(first, request)) { continue }
    if could_carry(day, grants, request) { firsts.push(request) }
  }

  highest = firsts.map(first => first.priority).max()
  firsts.filter(first => first.priority == highest)
}

// How often the replays met each of the hard cases.
pub data Seen { contested: Int = 0, tied: Int = 0, shareless: Int = 0, stopped_fitting: Int = 0 }

pub fn replay(plan: Plan, edit seen: Seen, first_turn: Size = 0) {
  for turn in first_turn..=plan.grants.size {
    so_far = plan.grants[..turn]
    rivals = bidders(plan.day, so_far)
    next = rivals.min_by(request => use_of_share(plan.day, so_far, request))
    expect plan.grants.get(turn)?.request == next

    uses = rivals.map(request => use_of_share(plan.day, so_far, request)).sorted_by(use => use)
    if rivals.size < 2 { continue }
    seen.contested += 1
    if uses[0] == uses[1] { seen.tied += 1 }
    if uses.has(F64.infinity()) { seen.shareless += 1 }
    seen.stopped_fitting += rivals.count(
      rival => plan.refusals.any(refusal => refusal.request == rival)
    )
  }
}

test "each grant goes to the contract that would then have the fewest people for its share" {
  set_time_limit(120s)
  var seen = Seen {}
  for day in drawn_days(of_each_kind: 3000) { replay(hoist.plan(day), edit seen) }

  // The days are varied enough to mean something.
  expect seen.contested > 4500 and seen.stopped_fitting > 3000
  expect seen.tied > 100 and seen.shareless > 500
}

// The grants that had been made when a refused request was first in its queue, and didn't fit.
fn grants_at_turn(plan: Plan, request: Request) -> List<Grant> {
  position = plan.day.requests.find(request) else panic("the request is one of the day's")
  queue = plan.day.requests[..=position].filter(other => is_same_queue(other, request))
  for turn in plan.grants.count(
    grant => grant.request.priority > request.priority
  )..=plan.grants.size {
    so_far = plan.grants[..turn]
    waiting = queue.filter(other => not so_far.any(grant => grant.request == other))
    if not waiting.any(other => could_carry(plan.day, so_far, other)) { return so_far }
  }

  panic("a refused request doesn't fit in the end")
}

test "a refusal gives what stopped its most nearly successful time, at its turn" {
  set_time_limit(120s)
  nearest_last: List<Reason> = [
    :no_descent,
    :no_seats_down,
    :too_few_adults,
    :no_ride_up,
    :no_guide,
    :underground_full,
  ]
  var reasons = Set<Reason>()
  for day in drawn_days(of_each_kind: 2000) {
    plan = hoist.plan(day)
    for refusal in plan.refusals {
      obstacles =
        try_everything(day, grants_at_turn(plan, refusal.request), refusal.request).obstacles
      expect nearest_last.last_where(reason => obstacles.has(reason)) == refusal.reason
      reasons.add(refusal.reason)
    }
  }

  expect reasons.size == Reason.all.size
}
