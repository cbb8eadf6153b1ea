// The library's entry point: `plan` shares one day's trips among its requests, and `replan` does
// so again while keeping what an earlier plan promised.

pub module

import ./src/alternatives { alternatives, differs_only_in_times }
import ./src/changes { list_changes }
import ./src/clock
import ./src/day
import ./src/fairness { is_valid_day, are_in_turn, is_rightly_refused }
import ./src/keeping { are_honored, lists_what_differs, was_granted }
import ./src/ledger { Ledger, admits_whatever_is_safe, keeps_within_limits, stays_safe }
import ./src/names
import ./src/promises { promises_in }
import ./src/rounds { Round }
import ./src/safety {
  is_clear_of_next_morning, is_safe, leaves_no_child_unguided, takes_nobodys_break,
}
import ./src/search
import ./src/sheet
import ./src/turns
import ./src/visit

// What a day is made of.
pub type Day = day.Day
pub type DayError = day.DayError
pub type Mine = day.Mine
pub type EmergencyHold = day.EmergencyHold
pub type LowerLimit = day.LowerLimit
pub type Guide = day.Guide
pub type Contract = day.Contract
pub type Request = day.Request
pub type Kind = day.Kind
pub type Time = clock.Time

// The values that a day's fields may have.
pub type Name = names.Name
pub type Count = day.Count
pub type PositiveCount = day.PositiveCount
pub type Percent = day.Percent
pub type Minute = clock.Minute
pub type RideMinutes = day.RideMinutes
pub type Timetable = day.Timetable

// What a plan is made of.
pub type Grant = visit.Grant
pub type Visit = visit.Visit
pub type Leg = visit.Leg
pub type Part = visit.Part
pub type Reason = search.Reason

// A plan laid out trip by trip.
pub type Sheet = sheet.Sheet
pub type Trip = sheet.Trip
pub type Direction = visit.Direction
pub type Riders = sheet.Riders
pub type Times = sheet.Times
pub type Granted = sheet.Granted
pub type Refused = sheet.Refused

// What an earlier plan promised, and how a new one differs.
pub type Promises = promises.Promises
pub type Promise = promises.Promise
pub type Ride = promises.Ride
pub type PlanError = promises.PlanError
pub type Change = changes.Change
pub type ChangeKind = changes.ChangeKind

// Any one of the alternatives could be added to the plan. They aren't held, so two of them, even
// for different parties, may need the same seats.
pub data Refusal { request: Request, reason: Reason, alternatives: List<Grant> }

pub type Plan {
  pub readonly day: Day,
  pub readonly promises: Promises,   // Empty, unless the day was planned again.
  pub readonly grants: List<Grant>,  // In the order that they were granted.
  pub readonly refusals: List<Refusal>,
  pub readonly changes: List<Change>? = none,  // Only for a day that was planned again.
}
  claim is_valid_day(@day)
  claim is_safe(@day, @grants)
  // No guide is given a party during a break.
  claim every grant in @grants { takes_nobodys_break(@day, grant.visit) }
  // No child goes down without a guide in their party, whatever its kind.
  claim every grant in @grants { leaves_no_child_unguided(grant.visit) }
  // Nobody is underground, or in the cage, during a period that was written a day too early.
  claim every grant in @grants {
    (every lower in @day.mine.lower_limits {
      is_clear_of_next_morning(@day.mine, grant.visit, lower.from, lower.until)
    })
      and every hold in @day.mine.emergency_holds {
        is_clear_of_next_morning(@day.mine, grant.visit, hold.from, hold.until)
      }
  }
  // Each request gets exactly one answer, and nothing else gets any.
  claim every request in @day.requests {
    @grants.count(grant => grant.request == request)
        + @refusals.count(refusal => refusal.request == request)
      == 1
  }
  claim every grant in @grants { @day.requests.has(grant.request) }
  claim every refusal in @refusals { @day.requests.has(refusal.request) }
  // Each grant went to the request whose turn it was: the promised ones first, and then by priority
  // and share.
  claim are_in_turn(@day, @promises, @grants)
  // Nobody is refused while there's room for them, or to make room for a lower priority that wasn't
  // promised.
  claim every refusal in @refusals {
    is_rightly_refused(@day, @promises, @grants, refusal.request)
  }
  claim every refusal in @refusals { is_offered_any_room(@day, @grants, refusal) }
  claim every refusal in @refusals {
    every alternative in refusal.alternatives {
      is_safe(@day, @grants + [alternative])
        and differs_only_in_times(alternative.request, refusal.request)
    }
  }
  // A promise that the day still allows as it stands, alongside those kept before it, is kept.
  claim are_honored(@day, @promises, @grants, :as_it_stands)
  // A party that hasn't grown keeps to its promised cages if it can at its turn: first with just
  // its promised guides, and then with any.
  claim are_honored(@day, @promises, @grants, :own_guides)
    and are_honored(@day, @promises, @grants, :any_guides)
  claim if @changes is some(rows) { lists_what_differs(@day, @promises, @grants, rows) }

// A party is only left with no alternative if it couldn't be added at any time of the day.
spec fn is_offered_any_room(day: Day, grants: [Grant], refusal: Refusal) -> Bool {
  refusal.alternatives.size >= 1 or every grant: Grant {
    if differs_only_in_times(grant.request, refusal.request) { not is_safe(day, grants + [grant]) }
  }
}

fn with_alternatives(ledger: Ledger, refused: turns.RefusedRequest) -> Refusal {
  claim is_offered_any_room(ledger.day, ledger.grants, result)
  claim every grant in result.alternatives { is_safe(ledger.day, ledger.grants + [grant]) }

  offers = alternatives(ledger, refused.request)
  prove every grant in offers { is_safe(ledger.day, ledger.grants + [grant]) } by {
    stays_safe(ledger, grant)
  }

  prove every grant: Grant {
    if is_safe(ledger.day, ledger.grants + [grant]) { ledger.admits(grant.request, grant.visit) }
  } by {
    admits_whatever_is_safe(ledger, grant)
  }

  Refusal { request: refused.request, reason: refused.reason, alternatives: offers }
}

fn plan_keeping(day: Day, take promises: Promises) -> Plan {
  proved require is_valid_day(day)
  claim result.day == day and result.promises == old promises and result.changes is none

  var ledger = Ledger.new(day)
  var refused = rounds.settle(edit ledger, promises)
  spec settled = copy ledger.grants
  turns.share_out(edit ledger, promises, edit refused)
  prove every round: Round {
    if round.keeps_cages { are_honored(day, promises, ledger.grants, round) }
  } by {
    keeping.outlast(day, promises, settled, ledger.grants, round)
  }

  refusals = refused.map(each => with_alternatives(ledger, each))

  // The ledger never has less than no seats or room left, so the grants are within the limits.
  proof keeps_within_limits(ledger)
  prove every grant in ledger.grants { takes_nobodys_break(day, grant.visit) } by {
    safety.spares_the_breaks(day, grant)
  }

  Plan { day, promises, grants: ledger.grants, refusals }
}

// Fails with a DayError if the day repeats an id or a contract, names an unknown contract, or has
// shares over 100%, a crew with children, or a lower limit or a hold on the wrong morning.
pub fn plan(day: Day) -> Plan fails DayError {
  claim terminates
  claim succeeds == is_valid_day(day)
  claim if succeeds {
    result.day == day and result.promises.is_empty() and result.changes is none
  }

  day.validate()
  plan_keeping(day, Promises())
}

// Plans the day as `plan` does, but first settles the requests that the earlier sheet granted. It
// also fails, with a PlanError, if that sheet grants an id twice or disagrees with itself.
pub fn replan(day: Day, earlier: Sheet) -> Plan fails DayError | PlanError {
  claim terminates
  claim (fails DayError) == not is_valid_day(day)
  claim if succeeds { result.day == day and result.changes is not none }

  // Nobody loses a promise, or gains one, by how their id is typed.
  claim if succeeds {
    every request in day.requests {
      result.promises.has(request.id) == was_granted(earlier, request.id)
    }
  }

  day.validate()
  kept = plan_keeping(day, promises_in(earlier, day))
  Plan { ..kept, changes: list_changes(day, kept.promises, kept.grants) }
}
