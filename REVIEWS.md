# Reviews

## 2027-01-09, of ce92983
**No bug was found.**

### What was tried
- 10,000 drawn days, against a model written separately for this review. Each was planned, edited
  and planned again three times with `--keep`, and then had an alternative taken up, if it had one,
  and breaks added. Shifts touched, overlapped and were respelled. The grants, guides, loads,
  reasons, alternatives and changes all agreed.
- 6,000 plans to keep with edited times, counts and guides, and doubled entries. Each was accepted,
  or rejected with a message that names the party. None crashed.
- Files that were empty, cut short, doubled, swapped, linked, piped from the program itself or not
  UTF-8. Repeated, null, fractional and misspelled fields. A full disk.
- Names with accents, commas, newlines, escapes and the tables' own headings. Parties of a billion,
  the extreme priorities, a ride that ends at 47:59, and a day with no trips.
- The library from another project, with a day built in code, and days of up to 5,000 requests.

### For the owner to decide
Each of these was seen. None breaks a rule, but each could hurt somebody. Unless
it says otherwise, the cage has 18 seats to assign, and goes down at 09:00 and up at 10:10.

1. **"Ana" and "ana" are two guides.** With both listed for the morning, two parties go down at
   09:00, one with each. That's now an easy slip, since a name is typed once for each shift. The
   other way round, two real Anas are one guide, and the second party is refused. Neither is warned
   of. Should a day with names that differ only in case be rejected?
2. **A party can be dropped for getting smaller.** Party a has Ana, and b has Ben, with 5 adults
   each. Take Ana off the day, make b 4 adults, and plan with `--keep`. Then a is given Ben, and b
   is `dropped`. Had b stayed at 5, it would have kept its visit. Should a smaller party keep its
   cages and its guide ahead of others in round 2?
3. **A stray space in an id loses the promise.** Grant "club", retype it as "club ", and add a party
   of a higher priority that wants its seats. With `--keep`, the club is refused, and Changes calls
   it `cancelled`, so nobody may phone it. Should ids be matched as guides' names are?
4. **`--keep` doesn't know who is already below.** Grant 09:00 down with `back_by` 11:00, and then
   replace the 10:10 ride up by one at 12:10. The party is `dropped`, and is on no trip and in no
   headcount. If that's done at 09:30, the sheet has no ride up for people who are underground.
   Should README.md say to plan again only before the first descent?
5. **`--keep plan.json --json day.json > plan.json` loses every promise,** since the shell empties
   the file. The program exits with 1, and README.md warns of it. Is an option to save the plan
   wanted?
6. **Many contracts make the largest days slower.** With a cage every minute for 12 hours, and
   parties that can go at any time, 2,000 requests took 6 s with no contracts and 67 s with 100.
   5,000 took 17 s with none and 79 s with 50. That's beyond a real mine's day: 500 requests with 20
   contracts, and a cage every 5 minutes, took 0.4 s.
7. **Shifts that overlap can hide a break.** Add Ana 08:00–09:00 and 10:00–13:00, but leave her old
   08:00–13:00 in the list, and she's given the 09:00 party with no warning. This bears on the open
   question in NOTES.md: rejecting overlaps would catch it.

The owner has already accepted these, and they behave as documented:
- A lower limit of 5 for 04:00–06:00, on a day that runs from 05:00 to 30:00, doesn't stop 16 people
  going down at 28:00.
- Without `max_wait_minutes`, part of a school can wait below for five hours.
- One adult may ride with 16 children.
- Descents at 09:00 and 09:01 are both used, with a ride of four minutes.
- A crew of priority 99 is refused rather than displace a promised tour.

## 2027-01-09, of 6158f04
**No bug was found.** This is a second review of the same code, which looked where the first didn't.

### What was tried
- The ticket's "same answer as before", against a build of 2db06af. On 1,500 drawn days of up to 70
  requests, the tables and the JSON were the same, byte for byte, with and without `--keep`.
- On those days, shuffling the requests and guides and changing the priorities changed no promise.
  Each of 3,924 alternatives was taken up, and was granted just as offered.
- On 1,635 days, one guide was renamed. Parties were only ever `revised`, and planning once more
  changed nothing. The trips and Granted tables, with names of several words, matched the JSON.
- Over 130,000 characters, each inside a guide's name, to see which count as nothing or as a space,
  and each with its accents decomposed. Hebrew, Arabic, Hindi, Japanese and emoji names.
- Byte-order marks, UTF-16, CRLF, deep nesting, and other ways to spell numbers, times and kinds.
  Empty and repeated options, closed streams, named pipes, and pipes that stall for 100 s.
- Days with parties of 900, 720 holds and 720 lower limits, 1,000 priorities, or 3,000 shifts. The
  slowest had 1,000 requests, 3,000 shifts and a cage every 2 minutes, and took 8 s.

### For the owner to decide
Each of these was seen, and follows the rules as written. The numbers go on from the list above, and
the cage is the same.

8. **New guides alone can cost a party its visit, though every promised time would still work.**
   Add a descent at 09:10 and an ascent at 10:40. Parties b and a each have 12 adults, and stay 50
   minutes. Party b goes at 09:00 with `back_by` 10:30, and is promised 10:10 up. Then a, of priority
   1, books 09:10, and is promised 10:40. Replace Ana and Ben by Cleo and Dan, and plan with
   `--keep`. Round 2 has a `moved` to 10:10, which nobody asked for, and so b is `dropped`. Should a
   party that only needs another guide keep its cages first?
9. **An afternoon hold that's written by the 12-hour clock is ignored, with no warning.** Have
   descents at 09:00 and 13:00, an ascent at 14:10, closing at 17:00, and all 20 seats held from
   "1:00" to "3:00". Then 16 people go down at 13:00. A lower limit is ignored in the same way. The
   check for the wrong morning only tries 24 hours later. Should it try 12 hours too?
10. **Children in a `crew` go down with no guide.** A crew of 1 adult and 17 children is granted on
    a day with no guides at all. Should a crew with children be rejected?
11. **A promised crew that gains one person loses its whole visit to a tour.** A crew of 4, of
    priority 99, shares the cage with a tour of 13 and its guide. Make the crew 5, and with `--keep`
    it's `dropped`, with "no other time works". Nothing says that 4 could still go, and the next plan
    to keep no longer holds their seats. Should a refusal say that the promised number still fits?
12. **Another day's plan is kept without warning,** since neither file has a date. If yesterday's
    plan granted id "1" to 15 adults at 09:00, today's "1" is promised too, and a crew of 10, of
    priority 9, is refused for it. Changes says `none`. Should the day and the plan have a date?
13. **Spellings that look alike are two guides,** as "Ana" and "ana" are in 1, but are harder to
    spot. With a shift under each of "O'Brien" and "O’Brien", or "Ștefan" and "Ştefan" (a comma and
    a cedilla), one person is given two parties at 09:00. NOTES.md's "how an accent was typed" could
    be read to cover the second pair. Should it?

Two smaller things:
- If `--keep` is given twice, the first plan is ignored, with no warning.
- A plan to keep is rejected if a grant lists its times down out of order. The message says that the
  trips and grants disagree, though they have the same times.

## What the owner decided
- 1, 2, 3, 8 and 10 are mended, as README.md and NOTES.md now describe.
- 4, 9 and 13 stay, and README.md gives them as limits.
- One guide's shifts may still overlap (7). The other points stay as they are.
