# Notes

## Open questions
SPEC.md leaves these open. Each says what the program does today.
- **Does an unpaid meal count toward a shift's length?** It does: a shift runs from clock-in to clock-out. Where the law counts only hours worked, a shift near a threshold earns a break too soon.
- **Do the parts of a split shift add up?** No. Each earns its own breaks, and they share only the day's cap.
- **Is the cap an amount or a number of premiums?** The policy may give either, or both. It's for each worker.
- **Which premiums does the cap cut?** The day's latest, even if a later shift has a higher rate.
- **Can a break recorded as a meal stand in for a rest, or the reverse?** No.
- **May any break be waived?** Yes. Whether a waiver is lawful is for the clerk to judge.

## Rules that must always hold
1. One recorded break never satisfies two requirements.
2. Breaks are paired in the way that satisfies the most, so no premium is charged when some valid pairing satisfies every requirement.
3. A break that was late, short, interrupted or missing is never overlooked.
4. A waiver applies only to the shift lengths it names, and only to the worker who signed it.
5. A worker's premiums for a day never exceed the policy's cap.
6. Nobody is paid less than the full premium unless that day's cap has been reached.
7. Someone who is still working is told of a break's deadline before it passes.
