# Mine Tour Hoist Shares

A library and a command that share a visitor mine's elevator trips among tours, schools, events and
work crews. A descent is granted only together with a ride back up. Large parties are divided among
consecutive cages, small ones share a cage, and refused ones are offered other times.

    stet build
    tmp/main examples/morning.json           # prints examples/morning.txt
    tmp/main --json < examples/morning.json

It exits with 0 for a plan, even one with refusals, 1 for a mistake in the day, 2 for a wrong option
or a file that can't be read, and 3 if output was lost.

## The day
[examples/morning.json](examples/morning.json) uses every field. Those in brackets are optional.
Times are `HH:MM`, and go on to 47:59 for events that end after midnight.

| In | Field | Meaning |
|-|-|-|
| `mine` | `cage_capacity`, `emergency_seats` | Seats in the cage, and how many are kept free on every ride |
| | [`emergency_holds`] | Periods `from`–`until` in which `seats` seats in all are kept free |
| | `underground_limit` | The most people underground, counting guides and those in the cage |
| | [`lower_limits`] | Periods `from`–`until` with a lower `limit` |
| | `descents`, `ascents` | When the cage leaves the surface and the bottom, in order |
| | `ride_minutes`, `closing` | How long a ride takes, and when everyone has to be back |
| | `visitors_per_guide` | A party gets a guide for every so many people. Crews get none |
| | [`max_wait_minutes`] | The longest from a party's first cage down to its last, and from the end of its stay to its last cage up |
| [`guides`] | `name`, `from`, `until` | A guide's shift |
| [`contracts`] | `name`, `percent` | A share. Requests with no contract share what's left of 100% |
| `requests` | `id`, `kind` | The kind is `tour`, `school`, `event` or `crew` |
| | `adults`, [`children`] | Who is in the party, apart from its guides |
| | `earliest`, `latest` | All of its cages go down between these times, inclusive |
| | `stay_minutes`, [`back_by`] | How long the whole party is below together, and when it has to be back |
| | [`priority`], [`contract`] | Higher priorities go first, and the default is 0 |

Within a priority, the next grant goes to the contract that would then have the fewest people for
its share. Each contract's requests are taken in the order listed. NOTES.md has the finer rules.

In the printed plan, `free` is the seats that could still be assigned, and `below` is everyone sent
down so far, less everyone sent up.

## The library
`hoist.plan` takes a `Day` (src/day.stet), which you can build in code or read from JSON, and returns
its grants and refusals. `Sheet.new(plan)` lays those out trip by trip. From a file in src/:

```stet
import io
import ./day { Day }
import ./hoist

fn main() {
  plan = hoist.plan(Day.from_json(io.read("examples/morning.json")))
  for grant in plan.grants {
    Console.print("{grant.request.id} goes down at {grant.visit.down.first().at}")
  }

  for refusal in plan.refusals {
    Console.print("{refusal.request.id}: {refusal.reason.message}")
    for other in refusal.alternatives { Console.print("  try {other.request.earliest}") }
  }
}
```

## What's proved
These hold for every plan that the library returns. src/safety.stet states them.

- Every party that goes down comes up, with as many adults, children and guides, after its stay and
  by closing. Its rides are on the timetable, and within its times and the longest wait.
- No cage carries more than its capacity less the emergency seats.
- In no minute are more people underground than the limits allow.
- A party's cages are consecutive, and each has one of its own adults.
- Every party but a crew has enough guides, with one in its first cage down and one in its last cage
  up. They're on duty, and with no other party.
- Each alternative is for the same party and stay, and the plan with that one added would keep all
  of these rules, for the alternative's own times.

## What's only tested
- That nobody is refused, or left with no alternative, while there's room. This is compared with an
  exhaustive search on 5,000 small days.
- The order of priorities and shares, which visit is chosen, the reasons given, and that each request
  gets exactly one answer.
- Reading the day, and turning a plan into the printed tables or JSON, including which named guide
  rides in which cage.
- That planning doesn't crash. A day of 5,000 requests and over 700 trips is tested, and takes about a
  second.
