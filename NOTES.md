# Notes

## Open questions
Each says what the program does today.
- **With `"keeps": "highest"`, may a charge stay provisional until the worker's day is over?** It does. The ticket for `keeps` doesn't mention it, but a later shift at a higher rate takes the cap from an earlier one, and rule 8 says that later work never changes a final charge. So lunch's premiums aren't final that afternoon. No amount depends on this.
- **At the very moment when a break ends, should the deadlines allow for its going on?** They don't, until the next piece is recorded. It only matters with `join_within`, where two rules of one kind ask for different lengths. A break that runs on can then satisfy the longer one and leave the shorter one due. The reports during the break and after it give that deadline, which is taken to meet rule 7.
- **Should two waivers that type a name two ways be refused, if that worker has no shift?** They aren't. Both are ignored, as any waiver without a shift is, and no amount depends on them.

## Rules that must always hold
They hold of stretches. With `join_within`, a stretch is the shifts that continue one another. A shift that joins none is a stretch too.
1. One break never satisfies two requirements. With `join_within`, uninterrupted breaks of one kind in a stretch, recorded or gaps, are one break wherever one ends just as the next begins.
2. Breaks are paired in the way that satisfies the most, so no premium is charged when some valid pairing satisfies every requirement.
3. A break that was late, short, interrupted or missing is never overlooked.
4. A waiver applies only to the lengths it names, in time worked, and only to the worker who signed it.
5. A worker's premiums for one of the policy's days never exceed its cap, whether they come from the command or the library.
6. Nobody is paid less than the full premium unless that day's cap has been reached.
7. Someone who is still working is told of every break's deadline before it passes, whenever they end up leaving and whatever unpaid time they go on to take, and of none that they couldn't miss.
8. A charge that isn't provisional is never changed by later work, including a return from a clock-out.
9. With `join_within`, cutting a shift into touching rows at the same rate never changes a premium, even during an uninterrupted break. With `unpaid_meals` too, neither does recording all or part of an uninterrupted meal as a clock-out, so long as the shifts on both sides still join.
10. With `"keeps": "highest"`, no other choice of premiums within the cap would pay a worker more for the day.
11. Nothing is priced while a worker's name is typed two ways, or an ended shift is over 24 hours long.

## Other rules
- A stretch's length is its time worked. Each stretch earns its own breaks, so shifts that don't join share only the day's cap.
- A stretch's shifts are in order of clock-in. Of those that begin together, one of no length goes first, and then ids are compared as text, so "10" is before "9".
- A shift of no length joins like any other. Its rate counts, but the gaps on either side of it are one meal.
- Two breaks that touch are one even if a break of no length, interrupted or of the other kind, lies between them. If the last piece is still going on, so is the whole break.
- A window opens at the first moment when `begin_from` has been worked. A deadline, or an "if working past" time, is the last moment when no more than its minutes have been worked.
- For a time that the records don't reach, unbroken work is supposed from the last clock-out or, for someone still working, from now, even during a meal. "Late by" is clock time since the deadline.
- `null` isn't a value of `join_within`, `unpaid_meals` or `keeps`. To go without one, leave it out.
- The cap is for each worker, and may be an amount, numbers of premiums, or both. With `"earliest"`, it cuts the day's latest stretch first, even if that has a higher rate, and within a stretch the latest deadlines. With `"highest"`, it cuts the lowest full premium first, and equal ones in that same order.
- With `"highest"`, a charge is provisional while its worker's day is open, even if it's been cut to nothing, unless the cap has neither an `amount` nor a number for its kind. A day is open while one of the worker's stretches on it may go on, or a clock-in from now on could belong to it or to an earlier day. That allows for clocks that are about to go back.
- A meal never stands in for a rest, nor a rest for a meal.
- Any break may be waived. Whether a waiver is lawful is for the clerk to judge.
- A name identifies a worker, so "Jose" and "José" are two people, and two people with one name are one worker.
- A shortfall may be called "missing" where another equally good pairing would call it "late".
- A stretch's day is the local date of its first clock-in, or the date before if the local clock then read earlier than `day_begins`. The cap, a waiver's signing date and the reports all go by that day, even if the stretch runs into the next.
- On the night of a clock change, the day still goes by what the clock read. So if it begins in the repeated hour, a later stretch can belong to the earlier day. No day is earlier than 0000-01-01.
- Times aren't rounded, so a second late is late, though the tables print a time without any fraction of a second. Half a cent is rounded up.
- A waiver counts from the day it's signed. To revoke one, leave it out.
- Workers, shifts and rules are matched by their exact spelling, apart from spaces around a CSV cell. A waiver whose worker has no shift is ignored.
- A worker's name is typed two ways if a shift, and another shift or a waiver, have names that differ only in the ways that README.md lists. An i with a separate dot above is an İ, and "000" is "0".
- If only one of two requirements can be satisfied, it's the one with the earlier deadline, and then the one that the policy lists first.
- A shortfall is named after a leftover break of its kind: interrupted or else short if one began in its window, and otherwise late if one began after it. With neither, it's missing, even if a break was taken too early. One leftover names only one shortfall. Of two that begin together, one that has a length is used first, and then an interrupted one. The name never changes the premium.
- Two short breaks don't add up to a full one, unless `join_within` makes them one break.
- A stretch that has ended owes all that it earned, even a break whose deadline is after clock-out. So does one that the worker may yet come back to, though provisionally.
- A stretch that hasn't ended is judged by its length so far, and only on deadlines that have passed. Its premiums count in the totals, marked as provisional. A break that's still going on counts as long enough, so nobody is told to finish one.
- Someone still working is given every break whose deadline hasn't passed, and that they'd miss by leaving now or later without another break. Each is given once, with its earliest "if working past" time, unless it's owed already.
- Those breaks are in order of deadline, then of which is owed soonest, then as the policy lists them. The table has a row for each, or one that says "none". People are listed in the order that their open shifts were given.
- A shortfall past the cap is still listed. The premium that reaches the cap's amount is paid in part.
- Nothing is priced if any record can't be true: a time after now, an end before its start, a shift that ends over 24 hours after it starts, a repeated shift id, one worker's overlapping shifts or breaks, a break outside its shift or left open in one that has ended, a worker's name typed two ways, or a waiver of an unknown rule.
- Where shifts share an id, that's reported, with any flaw in their own times, and nothing is said about that id's breaks. A row that can't be read at all is refused before any records are compared.
- A local time that a clock change skipped or repeated is refused, unless it has an offset. The tables print a repeated one with its offset.
- The years 1900 to 2999 limit the times that the command reads. They don't limit a waiver's `signed`, which is a date, or a deadline.
- A length in a policy or a waiver may be up to a year, a premium up to 1,440 minutes of pay, and an hourly rate above 0 and up to 1,000,000, with up to four decimal places.
