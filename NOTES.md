# Notes

## Rules that must always hold
1. Everyone who is sent down, guides included, has a place on a later ride up that ends by closing.
2. No cage carries more than its capacity, and no emergency seat is ever assigned.
3. There are never more people underground than the limit at that time.
4. Each part of a divided school group travels with one of its adults, in consecutive cages.
5. Every visiting party has its guides, who are different people. No guide is with two parties at
   once, or off duty, as during a break. A visit lies within one shift of each of its guides.
6. Nobody is refused while there's room for them, or to make room for a lower priority that wasn't
   promised.
7. An alternative time that's offered could really be granted, on top of the plan.
8. Each request gets exactly one answer. Promised requests are settled first, and the other grants
   are made in order of priority and share.
9. The printed sheet shows the whole plan, and nothing else.
10. A day is rejected for a night period just when a lower limit or a hold ends by the first descent,
    and would start before closing if it were 24 hours later. Any other period is taken as written.
11. The guides in a row of the Granted table can be told apart, whatever commas or quotes their names
    have.
12. A promise that the day still allows as it stands, alongside those kept before it, is kept. So
    new requests and cancellations alone never change another party's promised visit, and nor does a
    break that's away from the guide's parties.
13. Whatever the plan to keep says, the new plan keeps rules 1 to 7.
14. Changes lists every party whose visit differs from the plan to keep, and no other.
15. No child goes down without a guide in their party.
16. Retyping an id or a guide as the same name never changes anybody's visit.
17. A promised party that hasn't grown keeps to its promised cages, if round 2 or 3 allows that at
    its turn.

## Other rules
These are the rules that neither SPEC.md nor README.md gives.

### The day
- Two names are the same if they differ only in case, in extra spaces, in invisible characters or in
  how an accent was typed. Case goes letter for letter, so "STRAUSS" isn't "Strauß". I, ı, İ and i
  are one letter, so "Sıla" is "Sila". A control character counts as a space, and a name with
  nothing to see is blank. A request has to spell its contract's name exactly.
- A period includes `from` and not `until`. A hold covers any ride that overlaps it. Where periods
  overlap, the strictest counts.
- A ride up may end at the very minute of closing, and a guide may leave again in the minute that
  their last party is back.
- A period on the wrong morning is only reported if the day has no other mistake. The message names
  the first such lower limit, or else the first such hold. A day with no descents isn't checked in
  this way, and nor are guides' shifts or requests' times.

### Planning
- A share isn't a cap, so seats that a contract doesn't ask for go to others. It's counted in people
  without their guides, over the whole day, and afresh for each priority. If contracts take 100%,
  requests without one come last.
- A party gets the visit with the fewest cages, then the shortest time away, then the fewest cages
  that nobody else uses, and then the earliest.
- A party takes the first rides up that seat it. It's divided if that gets everyone out sooner, or
  if some have to leave early to keep within the underground limit.
- A divided party fills its last cages down and its first cages up. It can't skip a cage that's full
  or wholly held for emergencies, or one that has been added between two that it was promised.
- One adult is enough for any number of children in a cage, but a guide doesn't count as one. A
  spare adult who is left over by rounding goes to the cage that it cost the most, or else to the
  earlier one.
- A request is refused as soon as it's next for its contract and doesn't fit, and that costs the
  contract no turn. The reason is the one that then stopped its most nearly successful time. From
  least to most nearly, they're no descent, no seats down, too few adults, no ride up, no guide and
  too many underground.
- A refused party gets up to three alternatives: those that meet its `back_by` first, and then the
  nearest to its times, and then the earliest. Each is for the same party and stay, and no two start
  with the same cage.

### Printing
- If a ride up and a ride down leave in the same minute, the sheet lists the ride up first. Within a
  cage, and among refusals, parties are in the order settled. Changes is in the day's order, and
  then has the cancelled parties in the order of the earlier grants.
- A guide's name is spelled as in the shift that's used. An id is spelled as the day does, and a
  cancelled one as the plan to keep does.
- The tables put a guide's name in double quotes, and double each one inside it, if it has a comma
  or its first visible character is a double quote: `"Smith, Ben", "Roe, ""Doc"" Jo"`. The JSON and
  the library give names as they were written.

### Planning again
- A plan to keep is rejected if it isn't in the form that `--json` prints, or has a number of adults
  or children that no request could have, a grant with no cage down or none up, or two ids that are
  the same name. So is one whose trips and grant for a party don't spell its id alike, and have the
  same times, and the same guides each way.
- Its trips and a party's guides may be in any order, but a grant's times have to be in order. Its
  totals, refusals and changes have no effect, and it may have trips or guides that the day no
  longer has.
- Nothing checks that the plan to keep is for the same date. If `--keep` is given twice, the last
  one counts.
- A party was promised the people whom the plan to keep sends down. If its promised visit breaks a
  safety rule, as one that was edited by hand may, that's no mistake, and it goes on to round 2.
- If `ride_minutes` changes, a party keeps its cages, even if it's then back later than promised.
- A visit that's kept in round 1 stays divided as it was. In any later round it's divided afresh.
- A promised guide is matched by the rule on names. The shifts of a party's promised guides are
  chosen in the same way as any others, in round 1 too. From round 3 on, a party's times are chosen
  first, and never so as to get a promised guide.
