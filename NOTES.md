# Notes

## Open questions
SPEC.md leaves these open. Each says what the program does today.
- **Should someone who's on a break be told to finish it?** They aren't. A break that's still going on counts as long enough, so it has no row, though leaving in the middle of it would make it short. Its row comes back if it ends early and the deadline hasn't passed. Listing it would change `next_break`.

## Rules that must always hold
1. One recorded break never satisfies two requirements.
2. Breaks are paired in the way that satisfies the most, so no premium is charged when some valid pairing satisfies every requirement.
3. A break that was late, short, interrupted or missing is never overlooked.
4. A waiver applies only to the shift lengths it names, and only to the worker who signed it.
5. A worker's premiums for one of the policy's days never exceed its cap, whether they come from the command or the library.
6. Nobody is paid less than the full premium unless that day's cap has been reached.
7. Someone who is still working is told of every break's deadline before it passes, whenever they end up leaving, and of none that they couldn't miss.
8. A charge that isn't provisional is never changed by later work.

## Other rules
- A shift's length runs from clock-in to clock-out, unpaid meals included. Each shift earns its own breaks, so the parts of a split shift share only the day's cap.
- The cap is for each worker, and may be an amount, numbers of premiums, or both. It cuts the day's latest shift first, even if that has a higher rate, and within a shift the latest deadlines.
- A meal never stands in for a rest, nor a rest for a meal.
- Any break may be waived. Whether a waiver is lawful is for the clerk to judge.
- A name identifies a worker, so "Jose" and "José" are two people, and two people with one name are one worker.
- A shortfall may be called "missing" where another equally good pairing would call it "late".
- A shift's day is the local date of its clock-in, or the date before if the local clock then read earlier than `day_begins`. The cap, a waiver's signing date and the reports all go by that day, even if the shift runs into the next.
- On the night of a clock change, the day still goes by what the clock read. So if it begins in the repeated hour, a later shift can belong to the earlier day. No day is earlier than 0000-01-01.
- Times aren't rounded, so a second late is late, though the tables print a time without any fraction of a second. Half a cent is rounded up.
- A waiver counts from the day it's signed. To revoke one, leave it out.
- Workers, shifts and rules are matched by their exact spelling, apart from spaces around a CSV cell. A waiver whose worker has no shift is ignored.
- A worker's name is typed two ways if a shift, and another shift or a waiver, have names that differ only in capitals, spacing, invisible characters or how an accent is stored.
- If only one of two requirements can be satisfied, it's the one with the earlier deadline, and then the one that the policy lists first.
- A shortfall is named after a leftover break of its kind: interrupted or else short if one began in its window, and otherwise late if one began after it. With neither, it's missing, even if a break was taken too early. One leftover names only one shortfall. Of two that begin together, one that has a length is used first, and then an interrupted one. The name never changes the premium.
- Two short breaks don't add up to a full one.
- A shift that has ended owes all that it earned, even a break whose deadline is after clock-out.
- A shift that hasn't ended is judged by its length so far, and only on deadlines that have passed. Its premiums count in the totals, marked as provisional. A break that's still going on counts as long enough.
- Someone still working is given every break whose deadline hasn't passed, and that they'd miss by leaving now or later without another break. Each is given once, with its earliest "if working past" time, unless it's owed already.
- Those breaks are in order of deadline, then of which is owed soonest, then as the policy lists them. The table has a row for each, or one that says "none".
- A shortfall past the cap is still listed. The premium that reaches the cap's amount is paid in part.
- Nothing is priced if any record can't be true: a time after now, an end before its start, a repeated shift id, one worker's overlapping shifts or breaks, a break outside its shift or left open in one that has ended, a worker's name typed two ways, or a waiver of an unknown rule.
- Where shifts share an id, that's reported, with any flaw in their own times, and nothing is said about that id's breaks. A row that can't be read at all is refused before any records are compared.
- A local time that a clock change skipped or repeated is refused, unless it has an offset. The tables print a repeated one with its offset.
- A length may be up to a year, a premium up to 1,440 minutes of pay, and an hourly rate above 0 and up to 1,000,000, with up to four decimal places.
