# Mine Tour Hoist Shares

This program plans a day's trips of a visitor mine's elevator, which is called the cage. It shares
the seats among tours, schools, events and work crews, and only sends a party down if it also has a
ride back up. It divides large parties among consecutive cages, lets small ones share a cage, and
offers other times to those that it refuses. It's a library, with a small command that drives it.

## Planning a day
Run `stet build` in this folder, and give the command a day:

```console
$ cat examples/small.json
{
  "mine": {
    "cage_capacity": 20, "emergency_seats": 2, "underground_limit": 60,
    "descents": ["09:00", "09:30", "10:00"], "ascents": ["10:40", "10:50", "11:10"],
    "ride_minutes": 4, "closing": "12:00", "visitors_per_guide": 30
  },
  "guides": [
    {"name": "Ana", "from": "08:30", "until": "12:00"},
    {"name": "Ben", "from": "08:30", "until": "12:00"}
  ],
  "requests": [
    {"id": "Oak School", "kind": "school", "adults": 4, "children": 20,
     "earliest": "09:00", "latest": "09:30", "stay_minutes": 60},
    {"id": "coach", "kind": "tour", "adults": 15,
     "earliest": "09:15", "latest": "09:45", "stay_minutes": 60}
  ]
}
$ tmp/main examples/small.json
Hoist plan
time   way   people  free  below  riders
09:00  down       7    11      7  Oak School: 1 adult, 5 children, guide Ana
09:30  down      18     0     25  Oak School: 3 adults, 15 children
10:40  up        18     0      7  Oak School: 3 adults, 15 children
10:50  up         7    11      0  Oak School: 1 adult, 5 children, guide Ana

Granted
party       down         up           back   guides
Oak School  09:00 09:30  10:40 10:50  10:54  Ana

Refused
party  why
coach  not enough seats down at the requested time
       could go down 10:00, up 11:10, back 11:14
```

The school needs two cages, which leaves too few seats for the coach, so the coach is offered 10:00.
The column `free` has the seats that could still be assigned, and `below` has everyone sent down so
far, less everyone sent up.

## Planning again
Save the plan whose times you gave out, as JSON. When the day changes, edit it and plan again with
`--keep`. Here the coach takes up its alternative:

```console
$ tmp/main --json examples/small.json > tmp/plan.json
$ sed 's/09:15/10:00/; s/09:45/10:00/' examples/small.json > tmp/day.json
$ tmp/main --keep tmp/plan.json tmp/day.json
Hoist plan
time   way   people  free  below  riders
09:00  down       7    11      7  Oak School: 1 adult, 5 children, guide Ana
09:30  down      18     0     25  Oak School: 3 adults, 15 children
10:00  down      16     2     41  coach: 15 adults, guide Ben
10:40  up        18     0     23  Oak School: 3 adults, 15 children
10:50  up         7    11     16  Oak School: 1 adult, 5 children, guide Ana
11:10  up        16     2      0  coach: 15 adults, guide Ben

Granted
party       down         up           back   guides
Oak School  09:00 09:30  10:40 10:50  10:54  Ana
coach       10:00        11:10        11:14  Ben

Refused: none

Changes
party  change  was
coach  added
```

The school keeps its visit, and the Changes table says whom to phone. To get the plan to keep next
time, add `--json` and save it under a new name, since the shell would empty the old file before
it's read.

## What's proved
These rules hold for every plan, whatever the plan to keep says. The proofs reach as far as the JSON
that's printed, but not the tables. They rely on things that are only tested: reading the day and
the plan to keep, deciding which spellings are the same name, and not crashing.

**Every valid day is planned.** Planning always ends, and a day that can be read is rejected only
for the mistakes that are listed under "The day".

**Every plan is safe** (src/safety.stet).
- Every party that goes down comes up, with as many adults and children and the same guides, after
  its stay and by closing. Its cages are consecutive on the timetable, within its times and the
  longest wait, and each has one of its own adults.
- No ride is overfull or uses an emergency seat, and there are never more people underground than
  the limits allow. If a limit or a hold is over by the first descent, everyone is back by the time
  that it would start the next morning.
- Every party but a crew has enough guides, with one in its first cage down and one in its last cage
  up. No child goes down without a guide in their party.
- A visit lies within one shift of each of its guides, and no guide is with two parties at once.
- Any one alternative could be added to the plan at its new times, and these rules would still hold.

**Every plan is fair** (src/fairness.stet).
- Each request is granted once or refused once. Promised parties have their turn first, and the
  other grants are made in order of priority and share.
- A request is only refused if no choice of cages and guides would carry it. The other grants count
  as they stand, even if moving them would make room.
- Nobody is refused to make room for a lower priority that wasn't promised, and no promised party
  for one that wasn't promised.
- A refused party gets an alternative if there's room for it at some other time.

**A promise that still stands is kept** (src/keeping.stet).
- A request is promised just when the plan to keep granted an id that's the same name.
- A party that round 1, 2 or 3 can carry at its turn gets a visit that keeps its promise at least
  that closely.
- Changes lists just the parties that are added or whose visit differs from their promise, with the
  right kind of change and the promised times.

**The JSON shows just the plan** (src/accuracy.stet). It has each trip that carries anyone, in order
of time, with the right people and totals, and every grant, refusal and change. How a time is
spelled is only tested.

**Adults are spread among the children** (src/split.stet). Once each of a party's cages has an
adult, each is within one of its exact share of the rest, and none has fewer adults than a cage with
less of the party. That's proved of the step that divides a party, but not of the finished plan.

## What's only tested
Most of this is compared with an exhaustive search (src/model.tests) on thousands of drawn days.

- The tests check which visit, guides and shifts a party gets, the reason for a refusal, and which
  alternatives are offered.
- They replay all five rounds, which covers rounds 4 and 5, the order of the grants and changes, and
  that nobody is listed in Changes just because a cage's guides are in another order.
- They check that, from one printed plan to the next, nobody else's visit changes because of a new
  request, a cancellation, a retyped name, an alternative that's taken up, or a break that's away
  from the guide's parties.
- They read the tables back and compare them with the plan, and check that the guides in a row can
  be told apart.
- They check the messages, the exit codes, which plans to keep are rejected, and the examples on
  this page.
- They look for crashes, with damaged input, parties of a billion and a day of 5,000 requests. A sum
  or an index that isn't proved safe is checked at run time, and would stop the program.

## What may surprise you
- Without `--keep`, each plan starts afresh, so any change to the day can cost another party its
  place.
- With `--keep`, no priority displaces a promise, not even an urgent crew's. To make room for one,
  cancel a party or change its times.
- `--keep` doesn't know who is already underground, so plan again only before the first descent.
- A divided party's cages may be hours apart, unless `max_wait_minutes` is set. With descents at
  just 09:00 and 14:00, half a school can wait below for five hours.
- 1:00 is always in the morning. Write one in the afternoon as 13:00.
- Different characters that look alike make different names, so "O'Brien" and "O’Brien" are two
  guides.

## The finer points
NOTES.md has the rules that aren't given here.

### The command
With no file, the command reads the day from standard input. It exits with 0 for a plan, even one
with refusals, 1 for a mistake in the day or in the plan to keep, 2 for a wrong option or a file
that can't be read, and 3 if output was lost.

A day of 5,000 requests takes about a second if each has two hours in which to go down. If they can
all go at any time, it can take over a minute.

### The day
[examples/morning.json](examples/morning.json) uses every field. Those in brackets are optional.

| In | Field | Meaning |
|-|-|-|
| `mine` | `cage_capacity`, `emergency_seats` | Seats in the cage, and how many are kept free on every ride |
| | [`emergency_holds`] | Periods `from`–`until` in which `seats` seats in all are kept free |
| | `underground_limit` | The most people underground, counting guides and those in the cage |
| | [`lower_limits`] | Periods `from`–`until` with a lower `limit` |
| | `descents`, `ascents` | When the cage leaves the surface and the bottom, in order. Nothing checks that one cage could run these trips |
| | `ride_minutes`, `closing` | How long a ride takes, and when everyone has to be back |
| | `visitors_per_guide` | A party gets a guide for every so many people. Crews get none |
| | [`max_wait_minutes`] | The longest from a party's first cage down to its last, and from the end of its stay to its last cage up |
| [`guides`] | `name`, `from`, `until` | One shift of a guide, who may have any number |
| [`contracts`] | `name`, `percent` | A share. Requests with no contract share what's left of 100% |
| `requests` | `id`, `kind` | The kind is `tour`, `school`, `event` or `crew` |
| | `adults`, [`children`] | Who is in the party, apart from its guides. |
| | `earliest`, `latest` | All of its cages go down between these times, inclusive |
| | `stay_minutes`, [`back_by`] | How long the whole party is below together, and when it has to be back |
| | [`priority`], [`contract`] | Higher priorities go first, and the default is 0 |

Within a priority, the next grant goes to the contract that would then have the fewest people for
its share. A contract's requests go in the order listed, and so do ties.

List a guide once for each shift, in any order. A visit has to lie within one shift, from its first
cage down until its last is back, even if the next shift starts as that one ends. The free shifts
that end first are used, and a tie goes to the one listed first. "Ana" and "ana" are the same name,
and so one guide, who takes one party at a time even if their shifts overlap. Two people who share a
name have to be listed under different ones.

Times go on to 47:59, so half past midnight is 24:30, and 00:30 is the morning before. A lower limit
or a hold is on the wrong morning if it ends by the first descent, and would start before closing if
it were 24 hours later.

A day is rejected if it has an unknown field or contract, two ids or two contracts that are the same
name, shares over 100%, a crew with children, or a period on the wrong morning.

### The five rounds
With `--keep`, a request is promised if the plan to keep granted its id. Promised requests are
settled before all others, in five rounds (src/rounds.stet). Each is for those still unsettled.

1. A party keeps its visit as it stands, with the same cages and the same adults, children and
   guides in each. It has to need just that many guides, and the visit has to meet its request and
   every safety rule, alongside those already kept.
2. A party that hasn't grown is planned within its request's times, in some or all of its promised
   cages, with no more people in any than it was promised there, counting guides. It may have only
   its promised guides.
3. A party is planned as in round 2, but it may have any guides.
4. A party is planned within both its request's times and its promise: going down from its first
   promised cage to its last, and back no later than promised.
5. A party is planned within its request's times, or else refused.

A party has grown if it has more people than promised, not counting guides, and it then goes last in
each round. Otherwise higher priorities go first, and then the order listed. In rounds 3 to 5, a
party's promised guides are preferred if they're free, in any of their shifts. The other requests
then share what's left, and the promised parties that were granted count towards their contract's
share.

| Change | Meaning |
|-|-|
| `added` | Granted, and not promised |
| `revised` | The same times, but other guides or numbers in some cage |
| `moved` | A time down, up or back differs |
| `dropped` | Promised, and now refused |
| `cancelled` | Promised, and no longer in the day |

The column `was` gives the promised times, and the JSON has the table as `changes`.

To take up an alternative, set the refused request's `earliest` and `latest` to the alternative's
first and last times down, remove any `back_by`, and plan again with `--keep`. Take up one at a
time, since two parties may have been offered the same seats.

### The library
`hoist.plan` takes a `Day` (src/day.stet), which you can build in code or read from JSON, and
returns its grants and refusals. `Sheet.new(plan)` lays those out trip by trip. `hoist.replan` also
takes an earlier sheet, which `Sheet.from_json` can read, and keeps its promises. hoist.stet lists
the types. To use it in another project, run `stet add THIS_FOLDER mine/hoist` there:

```stet
import io
import mine/hoist { Day, Sheet }

fn main() {
  var day = Day.from_json(io.read("examples/morning.json"))
  plan = hoist.plan(day)
  for grant in plan.grants {
    Console.print("{grant.request.id} goes down at {grant.visit.down.first().at}")
  }

  for refusal in plan.refusals {
    Console.print("{refusal.request.id}: {refusal.reason.message}")
    for other in refusal.alternatives { Console.print("  try {other.request.earliest}") }
  }

  day.requests.retain(request => request.id != "salt tour")
  if hoist.replan(day, Sheet.new(plan)).changes is some(changes) {
    for row in changes { Console.print("{row.id} is {row.change.name}") }
  }
}
```
