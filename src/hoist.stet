// The library's entry point: `plan` shares one day's trips among its requests.
import ./alternatives { alternatives, differs_only_in_times }
import ./day { Day, Request }
import ./fairness { adds_up }
import ./ledger { Ledger, keeps_within_limits, stays_safe }
import ./safety { is_safe }
import ./search { Reason }
import ./turns
import ./visit { Grant }

// Any one of the alternatives could be added to the plan. They aren't held, so two of them, even
// for different parties, may need the same seats.
pub data Refusal { request: Request, reason: Reason, alternatives: List<Grant> }

pub type Plan {
  pub readonly day: Day,
  pub readonly grants: List<Grant>,  // In the order that they were granted.
  pub readonly refusals: List<Refusal>,
}
  claim adds_up(@day)
  claim is_safe(@day, @grants)
  // Each request gets exactly one answer, and nothing else gets any.
  claim every request in @day.requests {
    @grants.count(grant => grant.request == request)
        + @refusals.count(refusal => refusal.request == request)
      == 1
  }
  claim every grant in @grants { @day.requests.has(grant.request) }
  claim every refusal in @refusals { @day.requests.has(refusal.request) }
  claim every refusal in @refusals {
    every alternative in refusal.alternatives {
      is_safe(@day, @grants + [alternative])
        and differs_only_in_times(alternative.request, refusal.request)
    }
  }

fn with_alternatives(ledger: Ledger, refused: turns.Refused) -> Refusal {
  claim every grant in result.alternatives { is_safe(ledger.day, ledger.grants + [grant]) }

  offers = alternatives(ledger, refused.request)
  prove every grant in offers { is_safe(ledger.day, ledger.grants + [grant]) } by {
    stays_safe(ledger, grant)
  }

  Refusal { request: refused.request, reason: refused.reason, alternatives: offers }
}

// Fails with a DayError if the day's names or shares don't add up.
pub fn plan(day: Day) -> Plan {
  claim succeeds == adds_up(day)
  claim if succeeds { result.day == day }

  day.validate()
  var ledger = Ledger.new(day)
  refused = turns.share_out(edit ledger)
  refusals = refused.map(each => with_alternatives(ledger, each))

  // The ledger never has less than no seats or room left, so the grants are within the limits.
  proof keeps_within_limits(ledger)
  Plan { day, grants: ledger.grants, refusals }
}
