# Notes

## Open questions
- Are Turkish ı and i two letters? The ticket ignores case "in any alphabet", so "Işık" is "IŞIK",
  and that's also the upper case of "Işik". So I, ı, İ and i all count as one letter, and "Sıla" and
  "Sila" are the same name. Keeping them apart could send one guide with two parties.

## Rules that must always hold
1. Everyone who is sent down, guides included, has a place on a later ride up that ends by closing.
2. No cage carries more than its capacity, and no emergency seat is ever assigned.
3. There are never more people underground than the limit at that time.
4. Each part of a divided school group travels with one of its adults, in consecutive cages.
5. Every visiting party has its guides, who are different people. No guide is with two parties at
   once, or off duty, as during a break. A visit lies within one shift of each of its guides.
6. Nobody is refused while there's room for them, or to make room for a lower priority that wasn't
   promised.
7. An alternative time that's offered could really be granted, on top of the plan.
8. Each request gets exactly one answer. Promised requests are settled first, and the other grants
   are made in order of priority and share.
9. The printed sheet shows the whole plan, and nothing else.
10. A day is rejected for a night period just when a lower limit or a hold ends by the first descent,
    and would start before closing if it were 24 hours later. Any other period is taken as written.
11. The guides in a row of the Granted table can be told apart, whatever commas or quotes their names
    have.
12. A promise that the day still allows as it stands, alongside those kept before it, is kept. So
    new requests and cancellations alone never change another party's promised visit, and nor does a
    break that's away from the guide's parties.
13. Whatever the plan to keep says, the new plan keeps rules 1 to 7.
14. Changes lists every party whose visit differs from the plan to keep, and no other.
15. No child goes down without a guide in their party.
16. Retyping an id or a guide as the same name never changes anybody's visit.
17. A promised party that hasn't grown keeps to its promised cages, if round 2 or 3 allows that at
    its turn.

## Other rules
- A contracted share is a share of the places granted, when requests of one priority compete. It's
  not a cap, and seats that a contract doesn't ask for go to others. It's counted over the whole
  day, so a 60% contract can lose a busy cage to a 40% one because of a grant at a time that nobody
  else wanted.
- Emergency capacity is seats in the cage: some on every trip, and more during given periods. To
  keep room underground for rescuers, lower the underground limit.
- A guide doesn't count as a party's adult. Every part of any party has one of its own adults.
- One adult is enough for any number of children in a cage. There's no ratio.
- Parties that share a cage don't share a guide. Each has its own.
- Entries in `guides` with the same name are one person's shifts, which are never joined, even if
  they touch or overlap. A guide who has a party is busy in all of their shifts. Under another name,
  such as "Ana (pm)", a guide counts as a second person.
- A ride up may end at the very minute of closing. Crews have to be up by then too.
- A grant is never moved to make room for a later request. So a request can be refused although some
  other arrangement of the whole day would have carried everyone.
- A grant only lasts when the day is planned again with `--keep`. Otherwise each plan starts afresh.
- A divided party's cages may be any time apart, unless `max_wait_minutes` is set. It's optional.
- A party gets the visit with the fewest cages, then the shortest time away, then the fewest cages
  that nobody else uses, and then the earliest.
- A party takes the first rides up that seat it. It's divided if that gets everyone out sooner, or
  if some have to leave early to keep within the underground limit.
- A divided party fills its last cages down and its first cages up. Spare adults are spread in
  proportion to the children, and one that's left over by rounding goes to the cage that it cost
  the most, or else to the earlier one. No cage has fewer adults than one with less of the party.
- A party can't skip a full cage, or one that's wholly held for emergencies.
- A party with fewer adults than the cages it needs is refused, as is one with no adult.
- Shares are counted afresh for each priority, in people without their guides. A tie goes to the
  request that's listed first. If contracts take 100%, requests without one come last.
- A request that no longer fits is refused at once, and doesn't use its contract's turn.
- A guide is busy from the party's first cage down until its last is back, and may leave again in that
  minute. Of the free shifts that cover a visit, those that end first are used, but only one for
  each guide. A tie goes to the one that's listed first.
- A refusal gives the reason that stopped the request's most nearly successful time, at its turn.
  From least to most nearly, they're no descent, no seats down, too few adults, no ride up, no guide
  and too many underground.
- A refused party gets up to three alternatives: those that meet its `back_by` first, and then the
  nearest to its times, and then the earliest. No two start with the same cage. They aren't held, so
  two parties may be offered the same seats.
- If a ride up and a ride down leave in the same minute, the sheet lists the ride up first.
- A period includes `from` and not `until`. A hold covers any ride that overlaps it. Where periods
  overlap, the strictest counts.
- The timetable is taken as given, with no check that one cage could run it. So descents at 09:00
  and 09:01 are both used, even with a ride of four minutes. A trip that would end after closing is
  left unused.
- A day with an unknown field, a repeated contract or request id, an unknown contract or shares over
  100% is rejected.
- A period on the wrong morning is only reported if the day has no other mistake. The message names
  the first such lower limit, or else the first such hold.
- Two names are the same if they differ only in case, in extra spaces, in invisible characters or in
  how an accent was typed. A control character counts as a space, and a name of nothing but spaces
  and invisible characters is blank. Case goes letter for letter, so "Ana " and "ana" repeat "Ana",
  but "STRAUSS" doesn't repeat "Strauß". A request has to spell its contract's name exactly.
- A guide's name counts as beginning with a double quote, and so is printed in quotes, even if extra
  spaces or invisible characters come first.
- If `ride_minutes` changes, a party keeps its cages, even if it's then back later than promised.
  Changes lists it as `moved`.
- A promised guide is matched by the rule on names, so retyping "Ana" as "Ana " changes nobody's
  visit. If several of their shifts cover a kept visit, it's in the one that ends first, or else is
  listed first, and the name is printed as it's written there.
- Of a party's promised guides who are free, those whose shifts end first are used, and then others
  in the same way. From round 3 on, a party's times are chosen first, and never so as to get a
  promised guide.
- A party's cages have to be consecutive in rounds 2 and 3 too. So it can't keep two promised cages
  if a new trip has come between them.
- A party that's planned in round 2 or 3 is divided afresh. If it uses only some of its promised
  cages, Changes lists it as `moved`.
- The people that a party was promised are those whom the plan to keep sends down.
- The plan to keep may list its trips, and a party's guides, in any order. A party's trips and its
  grant agree if they spell its id alike, and have the same times, and the same guides each way.
- A plan to keep is rejected if it has an unknown field, a number of adults or children that no
  request could have, a grant with no cage down or none up, or two ids that are the same name.
- A promised visit that breaks a safety rule, as one that was edited by hand may, is no mistake. The
  party is planned again, from the second round.
