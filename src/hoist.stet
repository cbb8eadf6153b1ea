// The library's entry point: `plan` shares one day's trips among its requests.
import ./day { Day }
import ./ledger { Ledger, keeps_within_limits }
import ./safety { is_safe }
import ./turns { Refused }
import ./visit { Grant }

pub type Plan {
  pub readonly day: Day,
  pub readonly grants: List<Grant>,  // In the order that they were granted.
  pub readonly refusals: List<Refused>,
}
  claim is_safe(@day, @grants)

// Fails with a DayError if the day's names or shares don't add up.
pub fn plan(day: Day) -> Plan {
  claim if succeeds {
    result.day == day and result.grants.all(grant => day.requests.has(grant.request))
  }

  day.validate()
  var ledger = Ledger.new(day)
  refusals = turns.share_out(edit ledger)
  proof keeps_within_limits(ledger)
  Plan { day, grants: ledger.grants, refusals }
}
