# Notes

## Rules that must always hold
A stretch is one shift or, with `join_within`, the shifts that continue one another.
1. One break never satisfies two requirements, and two breaks never add up to satisfy one. With `join_within`, uninterrupted breaks of one kind in a stretch, recorded or gaps, are one break wherever one ends just as the next begins.
2. Breaks are paired in the way that satisfies the most, so no premium is charged when some valid pairing satisfies every requirement.
3. A break that was late, short, interrupted or missing is never overlooked. It's listed even if the cap leaves nothing to pay for it.
4. A waiver applies only to the lengths it names, in time worked, and only to the worker who signed it.
5. A worker's premiums for one of the policy's days never exceed its cap, whether they come from the command or the library.
6. Nobody is paid less than the full premium unless that day's cap has been reached.
7. Someone who is still working is told of every break's deadline before it passes, whenever they end up leaving and whatever unpaid time they go on to take, and of none that they couldn't miss. Deadlines don't allow for a break's next piece until it's recorded. The reports during and after the break meet this rule.
8. A charge that isn't provisional is never changed by later work, including a return from a clock-out. So with `"keeps": "highest"`, a charge that the cap limits stays provisional until the worker's day is over, even if it's been cut to nothing.
9. With `join_within`, cutting a shift into touching rows at the same rate never changes a premium, even during an uninterrupted break. With `unpaid_meals` too, neither does recording all or part of an uninterrupted meal as a clock-out, so long as the shifts on both sides still join.
10. With `"keeps": "highest"`, no other choice of premiums within the cap would pay a worker more for the day.
11. Nothing is priced while any record can't be true, as when a worker's name is typed two ways, or an ended shift is over 24 hours long. README.md lists them all.

## Other rules

### Stretches and their times
- Each stretch earns its own breaks, so shifts that don't join share only the day's cap.
- A stretch's shifts are in order of clock-in. Of those that begin together, one of no length goes first, and then ids are compared as text, so "10" is before "9".
- A shift of no length joins like any other. Its rate counts, but the gaps on either side of it are one meal.
- Two breaks that touch are one even if a break of no length, interrupted or of the other kind, lies between them. If the last piece is still going on, so is the whole break.
- A window opens at the first moment when `begin_from` has been worked. A deadline, or an "if working past" time, is the last moment when no more than its minutes have been worked.
- For a time that the records don't reach, unbroken work is supposed from the last clock-out or, for someone still working, from now, even during a meal.
- If a day begins in the hour that the clocks repeat, a later stretch can belong to the earlier day.

### Shortfalls and premiums
- A meal never stands in for a rest, nor a rest for a meal.
- If only one of two requirements with the same deadline can be satisfied, it's the one that the policy lists first.
- A shortfall is named after a leftover break of its kind: interrupted or else short if one began in its window, and otherwise late if one began after it. With neither, it's missing, even if a break was taken too early, or another equally good pairing would call it late. One leftover names only one shortfall. Of two that begin together, one that has a length is used first, and then an interrupted one. The name never changes the premium.
- A stretch that has ended owes all that it earned, even a break whose deadline is after clock-out, and even if the worker may yet come back. One that hasn't ended is judged by its length so far.
- Times aren't rounded, so a second late is late, though the tables print a time without any fraction of a second. "Late by" is clock time since the deadline. Half a cent is rounded up.

### People still working
- A break that's still going on is never short, so nobody is told to finish one.
- A break that could be missed at several lengths is given with its earliest "if working past" time, or with none if it's owed already. Breaks that tie in both times are in the policy's order.

### Waivers
- Any break may be waived. Whether a waiver is lawful is for the clerk to judge. To revoke one, leave it out.
- Waivers whose worker has no shift are ignored, even if they spell the name two ways. They still have to name one of the policy's rules.

### Reading and refusing records
- Workers, shifts and rules are matched by their exact spelling, apart from spaces around a CSV cell. When names are checked for being typed two ways, an i with a separate dot above is an İ, and "000" is "0".
- A row that can't be read at all is refused before any records are compared. Where shifts share an id, that's reported, with any flaw in their own times, and nothing is said about that id's breaks.
- Shifts' flaws are listed in order of clock-in, then names that are typed two ways, and then unknown rules. Of two overlapping shifts that begin together, the one that was given later is blamed.
- A local time that a clock change skipped or repeated is refused, unless it has an offset. The tables print a repeated one with its offset.
- The years 1900 to 2999 don't limit a waiver's `signed`, which is a date, or a deadline.
- `null` isn't a value of `join_within`, `unpaid_meals` or `keeps`. To go without one, leave it out.
- A length in a policy or a waiver may be up to a year, a premium up to 1,440 minutes of pay, and an hourly rate above 0 and up to 1,000,000, with up to four decimal places.
