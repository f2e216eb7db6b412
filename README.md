# Missed Break Premiums

A library, with a small command, that matches the breaks workers took to the ones their shifts earned. It prices those that were late, short, interrupted or missing, and gives every break deadline for anyone still working.

    stet build
    tmp/main sample/policy.json sample/shifts.csv sample/breaks.csv sample/waivers.csv --now "2027-01-05 14:00"

That prints [sample/report.txt](sample/report.txt). The waivers are optional, `--now` defaults to the clock, and `--json` prints the findings for another program. It exits with 1 if the policy or the records are wrong, 2 for a wrong option or a file that can't be read, and 3 if output was lost.

In the JSON and the library, each person still working has `breaks_due`, a list of every break that they could still miss, which is there even when it's empty. `next_break` is the first of them.

## The files
[sample/](sample) has one of each. Lengths are in minutes. Times are local, as in `2027-01-04 09:30`, and may have seconds or an offset from UTC. A time's year, as written, must be from 1900 to 2999. `--now` is read in the same way.

A time with no seconds and an offset with a minus sign is refused, unless that's the policy's zone's own offset at that moment. Otherwise a range such as `2027-01-04 08:00-13:30` would be read as another time. To give another zone's time, add its seconds, as in `2027-01-04 11:00:00-05:00`.

| In the policy | Meaning |
|-|-|
| `time_zone` | The zone of the records' times, and of the days. |
| `day_begins` | The local time at which a day begins, as HH:MM from `"00:00"` (if left out) to `"23:59"`. A shift that starts earlier belongs to the date before. |
| `rules` | One for each break. A shift over `shifts_over`, and no longer than any `shifts_up_to`, earns a `meal` or `rest` that `lasts` at least so long. It must begin when from `begin_from` (0 if left out) to `begin_by` has been worked. Shifts' lengths, here and in waivers, are time worked too. |
| `premium_minutes` | The minutes of pay that one `meal` or `rest` shortfall costs. |
| `daily_cap` | For each worker and day, any of: the most `meal_premiums`, the most `rest_premiums`, and the largest total `amount` of money. Its `keeps` is `"earliest"` (if left out) or `"highest"`, and says which premiums are paid first. |
| `join_within` | Optional, in whole minutes from 0 to 720. A shift that begins no more than this long after the same worker's previous one ends continues it. |
| `unpaid_meals` | `true` or `false` (if left out). If true, a recorded meal isn't time worked, whatever its length, unless it was interrupted. Rests always are. |

| CSV file | Columns | |
|-|-|-|
| Shifts | `shift,worker,start,end,hourly_rate` | Leave `end` empty for someone still working. |
| Breaks | `shift,kind,start,end,interrupted` | `interrupted` is `yes`, `no` or empty. Leave `end` empty during the break. |
| Waivers | `worker,rule,shifts_over,shifts_up_to,signed` | `rule` is a rule's `name`, and `signed` is a date. |

A shift that ends more than 24 hours after it starts, by the time that really passed, is refused as a mistyped date. A stretch of several shifts may be longer, and so may a shift that hasn't ended.

A name identifies a worker, so two people with one name count as one. Nothing is priced while a name in one shift is typed another way in a shift or a waiver. Two names are one name typed two ways if they differ only in any mix of:
- capitals, and which of i, ı, I and İ is used;
- spaces, including a missing one, and invisible characters;
- how an accent is stored;
- which of the apostrophes ' ‘ ’ ʼ is used;
- leading zeros, where the name is all digits from 0 to 9, as in "007" and "7".

Any other accent makes another person, with their own cap and waivers. So "Jose" and "José" are two people, and so are "Νίκος" and "ΝΙΚΟΣ", though Greek capitals drop the accent. Where names could be confused, put staff numbers in the `worker` column.

## Which premiums the cap keeps
With `"keeps": "earliest"`, a worker's cap for a day goes to their shortfalls in the order that they're listed. With `"highest"`, it goes first to the highest full premium, then to the next highest, and so on. Between equal ones, the first listed wins. That goes for all three limits, and the premium that reaches the `amount` is paid in part. The shortfalls, their full premiums and their order in the report are the same either way.

Say that Ana serves lunch at 16.00 and tends bar at 30.00, with no breaks in either. The sample's policy pays her 32.00, for lunch's two shortfalls. With

    "daily_cap": {"meal_premiums": 1, "rest_premiums": 1, "keeps": "highest"}

it pays her 60.00:

    Worker  Day         Shift  Break       Shortfall                    Premium
    Ana     2027-01-04  1      first rest  missing, due 08:00 to 12:00     0.00  capped from 16.00
    Ana     2027-01-04  1      first meal  missing, due 08:00 to 13:00     0.00  capped from 16.00
    Ana     2027-01-04  2      first rest  missing, due 17:00 to 21:00    30.00
    Ana     2027-01-04  2      first meal  missing, due 17:00 to 22:00    30.00

A report run between her two shifts shows lunch's premiums at 16.00, and the bar shift then cuts them. So with `"highest"`, a charge that any limit applies to is marked provisional while its day is *open*. That lasts until no new shift could begin on that day, and none of the worker's stretches on it may go on.

## Clock-outs and unpaid meals
`join_within` is for a timeclock that starts a new row at each lunch or job change, and `unpaid_meals` keeps lunch from counting as work. Each works without the other.

Shifts that continue one another are a *stretch*, and so is a shift that joins none. A stretch is judged as one shift, with all of their breaks, on the day of its first clock-in and at the highest of their rates. Each gap counts as an uninterrupted meal, which may be short or late, and is never time worked. A recorded break must still lie inside the shift that it names.

With `join_within`, uninterrupted breaks of one kind in a stretch are one break wherever one ends just as the next begins, whether they're recorded or gaps. It lasts from the first's start to the last's end, and satisfies one requirement at most. So a meal punched from 12:00 to 12:15, and a clock-out from 12:15 to 12:30, are one meal of 30 minutes. If a new row starts during a break, record each row's part of it.

Say that the sample's policy also has `"join_within": 60, "unpaid_meals": true`, and that Ana rested at 10:00 and 15:00 on these shifts:

    shift,worker,start,end,hourly_rate
    1,Ana,2027-01-04 08:00,2027-01-04 12:30,20.00
    2,Ana,2027-01-04 12:45,2027-01-04 17:30,20.00

She worked nine and a quarter hours, and her meal was the 15 minutes between them:

    Worker  Day         Shift  Break       Shortfall     Premium
    Ana     2027-01-04  1+2    first meal  short by 15m    20.00

Reports give clock times, so that meal's deadline is 13:15, when she had worked 300 minutes. The charge is provisional up to 18:30, since she might come back, though she isn't listed as still working. If she had one shift from 08:00 to 18:30, with a meal recorded from 12:00 to 12:30, she'd have worked just ten hours, and earned no second meal or third rest.

There are two limits:
- A deadline doesn't allow for a meal being marked as interrupted later. An unpaid meal puts the deadlines back while it's going on. If it's then marked as interrupted, they come forward by its length, and one may have passed already.
- A clock-out counts as a meal only once the worker is back, so their provisional charges may differ until then. A meal that begins or ends a stretch has to be recorded as a break.

In the JSON and the library, each shortfall and each person still working has `shifts`, a list of the stretch's ids, even if there's only one. `shift` is the first of them.

## The library
In your own project, run `stet add THIS_FOLDER restaurants/break_premiums`, import that name and call `review`. It uses no files and no clock, and fails with `BadRecords` if the records can't be true. [break_premiums.stet](break_premiums.stet) lists its types, and [test/library.sh](test/library.sh) has a whole program.

```stet
findings = break_premiums.review(policy, shifts, waivers, now)
for charge in findings.charges {
  Console.print("{charge.workday.worker}: {charge.shortfall.need.rule}, {charge.premium}")
}
```

A `Policy` has the same fields as the file. Its `time_zone` is a `Zone`, such as `tzdata.load("America/Los_Angeles")` gives, and its optional `day_begins` is a `time.TimeOfDay`. A `Cap`'s `keeps` is `:earliest` or `:highest`. `review` works out the stretches and their days from the policy.

The library takes any `Moment`, which reaches about 18,000 years each side of 1970. But it only gives the right day for a time in the years 0 to 9999, both in UTC and on the local clock. Any other is given a day at that end of the calendar, and shares that day's cap.

## What's proved
`review` refuses exactly those records that can't be true, as [NOTES.md](NOTES.md) lists them. So nothing is priced while a worker is on two breaks at once, as they would be if one was entered twice, while an ended shift is over 24 hours long, or while a worker's name is typed two ways. Which spellings count as one name is only tested.

Whenever `review` returns findings:
- Each shift is in just one stretch. A stretch's shifts are one worker's, each beginning within `join_within` of the last one's end, and more than that lies between any two of a worker's stretches. Without the setting, each shift is its own stretch.
- A stretch's breaks are its shifts' breaks and a meal for each gap that has a length, and no two of them share any time. With `join_within`, uninterrupted ones of a kind that touch are one break, which covers just their time, so some time lies between any two such breaks.
- A stretch's time worked is all of its time but the gaps and, with `unpaid_meals`, the meals that weren't interrupted.
- The breaks that a stretch earns go by its time worked. A break is in its window just if the time worked before it began is in the rule's range.
- Each stretch's breaks are paired to satisfy the most requirements, and no break satisfies two. Where it has to choose, the earlier deadline wins.
- Each requirement that this pairing leaves out is charged once, and nothing else is. So nothing is charged to a stretch if some valid pairing satisfies all of its requirements. For someone still working, only those whose deadlines have passed count.
- A break that's called late, short or interrupted is one of that stretch's, and really was.
- A charge is provisional if its stretch hasn't ended, or ended no more than `join_within` ago. With `"highest"`, it's also provisional while its day is open, if a limit of the cap applies to it. No other charge is. That later work never changes the others is only tested.
- No later clock-in can belong to a day that isn't open, even if the clocks go back. The proof covers all times but the first 15 days of the year 0 and the last 15 of 9999.
- A waiver removes only the break that it names, on the lengths that it names, for the worker who had signed it by the stretch's day.
- Each charge is on its stretch's day, which is the date of the first clock-in in the policy's time zone, or the date before (if there is one) when the clock read earlier than `day_begins`. That takes the zone library's word for what the clock read.
- A worker's premiums for a day never exceed any limit of the cap.
- Each premium is the policy's minutes at the highest rate in its stretch, to the nearest cent. It's less only if that day's cap was reached.
- With `"highest"`, no other choice of premiums within the cap would pay a worker more for the day. A premium is never cut while a lower one of that day is paid, unless they're of different kinds and its own kind's number has run out. Which of two equal premiums is paid is only tested.
- Everyone who is still working is listed once, in the order of the shifts that they're still on, and nobody else is.
- They're given every break whose deadline hasn't passed, and that they'd miss if they took no more breaks, whenever they left. They can't miss one by leaving at or before its "if working past" time. This counts a break that's still going on as long enough, and supposes unbroken work from now. That the warning holds if they take more unpaid time is only tested.
- They're given no other: each deadline hasn't passed, and is for a break that they'd miss by leaving just after its "if working past" time, or now if it has none.
- Each break is given once, in order of deadline and then of which is owed soonest. `next_break` is the first.

Of the command:
- The table of totals has one row for each worker who has a charge. That row, the grand total and their provisional parts are exact sums. The JSON's entries have each charge's worker, day and premium, and its total is their sum. Both proofs stop at the rows and entries, before they're laid out and printed.

The proofs are about calls that return. They don't rule out every panic, or running out of memory: a total could overflow after billions of charges, the pairing recurses as deep as the policy has rules, and two indexes in the code for the cap are only checked at run time.

They're about `review` in src/audit.stet. That the public `review` passes its arguments on to it is only tested.

## What's only tested
- Against a model that tries every pairing, on 8,000 random payrolls, half of them with `join_within`, `unpaid_meals` or both, and each with both values of `keeps`: which name a shortfall gets, including that it's "missing" only if no leftover break explains it; who wins when two deadlines are the same; which premiums the cap cuts with `"earliest"`, or among equal ones; the order of the charges; and that breaks due which tie are in the policy's order.
- Against that model, on 1,200 payrolls around the start of a day and clock changes: the whole command, from its files to the JSON's charges and the printed totals.
- On 1,000 or more random payrolls each, with both values of `keeps`: that later work, or a return from a clock-out, never changes a charge that isn't provisional, even around a day's end; that the records' order never changes any; that neither cutting a shift into touching rows, even during a break, nor recording all or part of an unpaid meal as a clock-out changes a premium; and that each break that's charged was warned of in time, whatever unpaid time came after. That leaves out a report at the very moment between two pieces of a break, if the second isn't recorded yet and two rules of one kind ask for different lengths.
- On random payrolls with one bad record: that the refusal names that record and its flaw. With a repeated id too: that nothing is said about that id's breaks.
- On 12,000 random pairs of names: that a pair is refused just if it's one name typed two ways.
- On every range between two half hours, in four zones: that it's refused or read as its start. On both ends of every year from 0 to 9999: that only 1900 to 2999 are read, and that they're shown as written.
- By examples: reading `day_begins`, `join_within`, `unpaid_meals` and `keeps`; the order of a stretch's ids where shifts begin together; refusing files and local times that can't be read; the wording of the other two tables, with the deadlines that they print; the JSON's other fields; reading the clock; the exit codes; and adding the library to another project.

## What's checked at run time
The rules on a policy, a waiver and a rate, such as their ranges and that no two rules share a name, are checked whenever one is read or built. The proofs rely on them.
