# Mine Tour Hoist Shares

A library and a command that share a visitor mine's elevator trips among tours, schools, events and
work crews. A descent is granted only together with a ride back up. Large parties are divided among
consecutive cages, small ones share a cage, and refused ones are offered other times.

    stet build
    tmp/main examples/morning.json           # prints examples/morning.txt
    tmp/main --json < examples/morning.json

It exits with 0 for a plan, even one with refusals, 1 for a mistake in the day or in the plan to
keep, 2 for a wrong option or a file that can't be read, and 3 if output was lost.

## The day
[examples/morning.json](examples/morning.json) uses every field. Those in brackets are optional,
and an unknown one is a mistake.
Times are `HH:MM`, and go on to 47:59 for events that end after midnight.

| In | Field | Meaning |
|-|-|-|
| `mine` | `cage_capacity`, `emergency_seats` | Seats in the cage, and how many are kept free on every ride |
| | [`emergency_holds`] | Periods `from`–`until` in which `seats` seats in all are kept free |
| | `underground_limit` | The most people underground, counting guides and those in the cage |
| | [`lower_limits`] | Periods `from`–`until` with a lower `limit` |
| | `descents`, `ascents` | When the cage leaves the surface and the bottom, in order |
| | `ride_minutes`, `closing` | How long a ride takes, and when everyone has to be back |
| | `visitors_per_guide` | A party gets a guide for every so many people. Crews get none |
| | [`max_wait_minutes`] | The longest from a party's first cage down to its last, and from the end of its stay to its last cage up |
| [`guides`] | `name`, `from`, `until` | One shift of a guide, who may have any number |
| [`contracts`] | `name`, `percent` | A share. Requests with no contract share what's left of 100% |
| `requests` | `id`, `kind` | The kind is `tour`, `school`, `event` or `crew` |
| | `adults`, [`children`] | Who is in the party, apart from its guides. A crew with any children is a mistake |
| | `earliest`, `latest` | All of its cages go down between these times, inclusive |
| | `stay_minutes`, [`back_by`] | How long the whole party is below together, and when it has to be back |
| | [`priority`], [`contract`] | Higher priorities go first, and the default is 0 |

Within a priority, the next grant goes to the contract that would then have the fewest people for
its share. Each contract's requests are taken in the order listed. NOTES.md has the finer rules.

List a guide once for each shift, in any order. Here Ana stops for lunch:

    "guides": [
      {"name": "Ana", "from": "09:00", "until": "12:00"},
      {"name": "Ana", "from": "13:00", "until": "17:00"},
      {"name": "Ben", "from": "09:00", "until": "15:00"}
    ]

A visit has to lie within one shift, from its first cage down until its last is back, even if the
next shift starts as that one ends. Of the free shifts that cover a visit, those that end first are
used, and a tie goes to the one listed first. So Ana takes a party at 09:00, and Ben one at 13:00.
Spellings such as "Ana", "ana" and "Ana " are one guide, whose name is printed as it's written in
the shift that's used. If a guide's shifts overlap, they still take one party at a time. So two
people who share a name have to be listed under different ones. Two ids or two contracts that are
the same name in this way are a mistake.

A time after midnight is written as 24:30, and 00:30 is always the morning before. To catch that
slip, a day is rejected if a lower limit or an emergency hold has its `until` at or before the first
descent, and its `from`, with 24 hours added, is before closing. Any other period is taken as
written. So one that's still running at the first descent counts for that same morning, and not the
next. A day with no descents isn't checked in this way, and nor are guides' shifts or requests'
times.

In the printed plan, `free` is the seats that could still be assigned, and `below` is everyone sent
down so far, less everyone sent up. A guide's name that has a comma, or begins with a double quote,
is printed in double quotes, with each one inside it doubled: `"Smith, Ben", "Roe, ""Doc"" Jo"`.
The JSON and the library give names as they were written.

## Planning again
Save the plan whose times you gave out. When the day changes, edit it and plan again with `--keep`:

    tmp/main --json day.json > plan.json
    tmp/main --keep plan.json day.json                     # after editing day.json
    tmp/main --keep plan.json --json day.json > next.json  # the plan to keep next time

Save it under a new name, since `> plan.json` would empty the file before it's read.

A request is promised if the plan to keep granted an id that's the same name, so retyping "club" as
"Club " is no change. The new plan and Changes spell an id as the day does, and a cancelled one as
the plan to keep does.

Promised requests are settled before all others, whatever their priority, in five rounds. Each is
for those still unsettled.

1. A party keeps its visit as it stands, with the same cages and the same adults, children and named
   guides in each. That needs the same numbers of adults and children, just as many guides as it now
   needs, and a visit that meets its request and every safety rule, alongside those already kept.
2. A party with no more people than promised, not counting guides, is planned within its request's
   times, but only in cages that it was promised, and with no more people in any, counting guides,
   than it was promised there. It needn't use them all. It may have only its promised guides, or
   some of them.
3. The same, but it may have any guides.
4. A party is planned within both its request's times and its promise: going down from its first
   promised cage to its last, and back no later than promised.
5. A party is planned within its request's times, or else refused, with a reason and alternatives.

A promised guide is the person, in whichever shift covers the visit. So a new break that's away from
their parties changes nobody's visit.

In each round, parties with more people than promised, not counting guides, go last. Otherwise
higher priorities go first, and then the order listed. In rounds 3 to 5, a party's promised guides
are preferred if they're free. The other requests then share what's left, and the promised parties
that were granted count towards their contract's share, within their priority. Within a cage, and
among refusals, parties are listed in the order settled.

A Changes table follows Refused, and says whom to phone. The JSON has it as `changes`.

    Changes
    party  change   was
    club   moved    down 09:00, up 10:10, back 10:14
    choir  dropped  down 09:00, up 10:10, back 10:14

| Change | Meaning |
|-|-|
| `added` | Granted, and not promised |
| `revised` | The same times, but other guides or numbers in some cage |
| `moved` | A time down, up or back differs |
| `dropped` | Promised, and now refused |
| `cancelled` | Promised, and no longer in the day |

Rows are in the day's order, and then the cancelled ones in the order of the earlier grants. `was`
gives the promised times.

The plan to keep has a mistake if it isn't in the form that `--json` prints, grants an id twice, or
has trips and grants that disagree about a party's cages or guides. Its totals, refusals and changes
have no effect, and it may have trips or guides that the day no longer has.

**To take up an alternative,** set the refused request's `earliest` and `latest` to the
alternative's first and last times down, remove any `back_by`, and plan again with `--keep`. In
examples/morning.json, the city tour is offered 11:30:

    tmp/main --json examples/morning.json > plan.json
    sed '/"city tour"/{n;s/09:45/11:30/g;}' examples/morning.json | tmp/main --keep plan.json

If nothing else in the day has changed, the party is granted those times, and is the only row in
Changes. Take up one alternative at a time, and choose the next from the new plan, since two parties
may have been offered the same seats.

## Three things that may surprise you
**Without `--keep`, each plan starts afresh.** No grant is remembered, so any change to the day can
cost another party its place.

**With `--keep`, no priority displaces a promise,** not even an urgent crew's. To make room for one,
cancel a party or change its times.

**A divided party's cages may be hours apart,** unless `max_wait_minutes` is set. They only have to
be consecutive on the timetable. With descents at just 09:00 and 14:00, half a school can wait below
for five hours.

## Three limits
- `--keep` doesn't know who is already underground, so plan again only before the first descent.
- 1:00 is always in the morning. Write one in the afternoon as 13:00.
- Different characters that look alike, such as two kinds of apostrophe, make different names. So
  "O'Brien" and "O’Brien" are two guides.

## The library
`hoist.plan` takes a `Day` (src/day.stet), which you can build in code or read from JSON, and
returns its grants and refusals. `Sheet.new(plan)` lays those out trip by trip. `hoist.replan` also
takes an earlier sheet, which `Sheet.from_json` can read, and keeps its promises. hoist.stet lists
the types. To use it in another project, run `stet add THIS_FOLDER mine/hoist` there:

```stet
import io
import mine/hoist { Day, Sheet }

fn main() {
  var day = Day.from_json(io.read("examples/morning.json"))
  plan = hoist.plan(day)
  for grant in plan.grants {
    Console.print("{grant.request.id} goes down at {grant.visit.down.first().at}")
  }

  for refusal in plan.refusals {
    Console.print("{refusal.request.id}: {refusal.reason.message}")
    for other in refusal.alternatives { Console.print("  try {other.request.earliest}") }
  }

  day.requests.retain(request => request.id != "salt tour")
  if hoist.replan(day, Sheet.new(plan)).changes is some(changes) {
    for row in changes { Console.print("{row.id} is {row.change.name}") }
  }
}
```

## What's proved
These rules hold for every plan, with or without `--keep`, whatever the plan to keep says. The
proofs go from the day and its promises to the sheet and its JSON. They all rely on things that are
only tested: reading the day, reading the promises from the plan to keep, deciding which spellings
are the same name, and not crashing. They don't reach the printed tables.

**Every valid day is planned.** Planning always ends. A day is rejected if it has a repeated
contract or request id, an unknown contract, shares over 100%, a crew with children or a period
that's written for the wrong morning. Any other day gets a plan, unless the plan to keep is
rejected.

**Every plan is safe.** src/safety.stet states the rules.
- Every party that goes down comes up, with as many adults, children and guides, after its stay and
  by closing. Its rides are on the timetable, and within its times and the longest wait.
- No ride carries more than the cage's capacity less the emergency seats. The timetable is taken as
  given, and nothing checks that one cage could run it.
- In no minute are more people underground than the limits allow.
- If a lower limit or a hold is over by the first descent, everyone is back at the surface by the
  time that it would start the next morning.
- A party's cages are consecutive on the timetable, and each has one of its own adults.
- Every party but a crew has enough guides, with one in its first cage down and one in its last cage
  up. They're different people, and the same ones come up as went down.
- No child goes down without a guide in their party.
- A visit lies within one shift of each of its guides, so nobody is given a party during a break. No
  guide is with two parties at once, even if their shifts overlap.
- Any one alternative could be added to the plan, and all of these rules would still hold. It's for
  the same party and stay, but may be outside the times that the party asked for.

**Every plan is fair.** src/fairness.stet and `Plan` in hoist.stet state the rules.
- Each request is granted once or refused once, and nothing else is.
- A request is only refused if no choice of cages and guides would carry it safely. The other grants
  count as they stand, even if moving them would make room.
- Nobody is refused to make room for a lower priority that wasn't promised. No promised party is
  refused to make room for one that wasn't promised.
- A refused party gets at least one alternative if there's room for it at some other time.
- Promised parties have their turn first. Then, of the requests that still fit, each grant goes to
  the highest priority, and within that to the contract that would then have the fewest people for
  its share, counting its promised ones. A contract's requests go in the order listed, and so do
  ties.

**A promise that still stands is kept.** src/keeping.stet states the rules.
- A party keeps its promised visit if that still meets its request, has no spare guide, and is safe
  alongside the visits kept before it in round 1. Its guides may be in any of their shifts.
- A party that hasn't grown keeps to its promised cages, with no more people in any than promised,
  if there's any safe way to at its turn in round 3. It also keeps to its promised guides if there's
  a way at its turn in round 2. That any other promised party stays within its promised times if it
  can, in round 4, is only tested.
- A request is promised just when the plan to keep granted an id that's the same name.
- Changes has one row for each party that's added or whose visit differs from its promise, and no
  other rows. Each has the right kind of change and the promised times. That nobody is listed just
  because a cage's guides are in another order is only tested.

**The sheet shows just the plan.** src/accuracy.stet states the rules, for `Sheet.new`.
- It lists each trip that carries anyone once, in order of time, and no other.
- A trip has the plan's adults, children and named guides for each party in the cage. `people` is
  their total, `free` is exactly the seats left to assign, and `below` is the running total.
- No trip on it is overfull, ends after closing, or has a party without one of its adults.
- It has each grant's times and guides, each refusal's reason and alternatives, and the changes, as
  in the plan.
- The JSON says just what the sheet does. How a time is spelled is only tested, for every minute.

**Adults are spread among the children.** A divided party needs one adult in each cage, and the rest
are spare. Each cage is within one of its exact share of the spare adults, and none has fewer adults
than a cage with less of the party. Both rules are proved of the step that divides a party, in
src/split.stet, but not of the finished plan, where just the second is tested. A visit that's kept
stays divided as it was.

## What's only tested
Most of this is compared with an exhaustive search (src/model.tests), on thousands of small drawn
days. That also checks the refusals and the order of the grants a second way.

- Which visit, guides and shifts a party gets, the reason for a refusal, and which alternatives are
  offered, in what order.
- That an alternative which is taken up as described above is granted, and moves nobody.
- Reading each promise's cages and guides from a sheet, and which sheets are rejected. So it's also
  only tested that, from one printed plan to the next, new requests and cancellations alone change
  nobody else's visit, and nor does a break that's away from the guide's parties.
- Which of its promised cages and which guides a party gets in rounds 2 and 3, who is settled in
  rounds 4 and 5 and how, the order of the grants in a round, and the order of the changes.
  src/replanning.tests replays the rounds, on drawn changes and edited plans.
- That retyping ids and guides as the same names changes nobody's visit.
- The printed tables. They're read back and compared with the sheet, and what's read is checked
  against the limits, closing, the parties' times, the guides' shifts and the room for each
  alternative. Names in those tests are one word.
- That the guides in a row can be told apart. Drawn names with commas, quotes, spaces and invisible
  characters are read back from both tables.
- Which spellings count as the same name, and so as a repeat or as one guide.
- Which period and times the message names, when a day is rejected for the wrong morning.
- That another project can add the library and run the example above.
- Reading the day, and that the command prints that day's sheet, with the right exit code.
- That nothing crashes. Sums and indexes that aren't proved safe are checked at run time, and would
  stop the program. Parties of a billion are tested, and so is a day of 5,000 requests and over 700
  trips, which takes under a second to plan, or to plan again. Each of those has at most two hours
  in which to go down. If 5,000 parties can each go at any time of the day, planning has taken up to
  20 seconds, or 80 with 50 contracts, and 20,000 such parties take over a minute.
