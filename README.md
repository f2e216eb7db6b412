# Missed Break Premiums

A restaurant group owes its staff extra pay, called a *premium*, when they don't get a proper meal or rest break. This program works out what's owed. It's for the payroll clerk, who gives it the shifts that were worked, the breaks that were taken, any signed waivers and the employer's break policy.

It matches the breaks that each worker took to the ones that their shifts earned. A break that was late, short, interrupted or missing is a *shortfall*. The report lists each shortfall with its premium, and gives the coming break deadlines of anyone who is still working.

Clerks run it as a command. Programmers can also call it as [a library](#the-library).

## Running it
From this folder, build the command and run it on the files in [sample/](sample):

    stet build
    tmp/main sample/policy.json sample/shifts.csv sample/breaks.csv sample/waivers.csv --now "2027-01-05 14:00"

The waivers file is optional. `--now` is the time of the report, and without it the program reads the clock. That example prints:

    Worker  Day         Shift  Break        Shortfall                               Premium
    Ana     2027-01-04  101    first meal   late by 20m                               20.00
    Ana     2027-01-05  105    first rest   missing, due 09:30 to 13:30               20.00  provisional
    Ben     2027-01-05  104    first meal   missing, due 07:00 to 12:00               18.50
    Cy      2027-01-04  103    first rest   short by 4m                               22.00
    Cy      2027-01-04  103    first meal   interrupted, began 20:00                  22.00
    Cy      2027-01-04  103    second rest  missing, due 20:00 to 2027-01-05 00:00     0.00  capped from 22.00

    Worker  Premiums
    Ana        40.00  of which 20.00 is provisional
    Ben        18.50
    Cy         44.00
    Total     102.50  of which 20.00 is provisional

    Still working  Shift  Since             Next break   Not before  Begin by
    Ana            105    2027-01-05 09:30  first meal   09:30       14:30     if working past 14:30
    Ana            105    2027-01-05 09:30  second rest  13:30       17:30     if working past 15:30
    Ana            105    2027-01-05 09:30  second meal  09:30       19:30     if working past 19:30
    Ana            105    2027-01-05 09:30  third rest   17:30       21:30     if working past 19:30

## Reading the report
**The first table** has a row for each shortfall, in order of worker, day, clock-in and deadline. Ana began Monday's meal 20 minutes after its deadline, so she's owed an hour's pay, which is 20.00. If there's nothing to list, the report says "No shortfalls." A premium may have either of two remarks:
- "Capped from" means that the policy's limit for one worker's day, its *cap*, cut the premium. The sample pays for one meal and one rest a day, so Cy's second rest is listed but pays nothing.
- "Provisional" means that later work could still change the premium. Ana is still on Tuesday's shift, so that one isn't final. Later work never changes a premium that has no such remark.

**The second table** is the one to pay from. It adds up each worker's premiums, including the provisional ones, and says how much is provisional.

**The third table** is for people who are still working. It has a row for each break that they could still miss, or one that says "none". The break must begin between "Not before" and "Begin by". Ana must begin her second rest from 13:30 to 17:30, but she only earns it if she works past 15:30.

The command exits with 0 if it printed the report, 1 if the policy or the records are wrong, 2 for a wrong option or a file that can't be read, and 3 if output was lost.

## The input files
The shifts, the breaks and the waivers are CSV files, each with a header row. The policy is in JSON. All lengths are in minutes.

| File | Columns | How to fill it in |
|-|-|-|
| Shifts | `shift,worker,start,end,hourly_rate` | `shift` is an id of your choice. Leave `end` empty for someone who is still working. |
| Breaks | `shift,kind,start,end,interrupted` | `kind` is `meal` or `rest`, and `interrupted` is `yes`, `no` or empty. Leave `end` empty during the break. |
| Waivers | `worker,rule,shifts_over,shifts_up_to,signed` | The worker gives up the break whose rule has the name `rule`, on shifts over `shifts_over` and no longer than `shifts_up_to`. It counts from the date `signed`. |

| In the policy | Meaning |
|-|-|
| `time_zone` | This is the zone of the records' times, and of the days. |
| `day_begins` | A day begins at this local time, written HH:MM from `"00:00"` (if left out) to `"23:59"`. A shift that starts earlier belongs to the date before. The cap, waivers and the report all go by the day on which a shift starts, even if it runs into the next. |
| `rules` | There's one for each break, with its own `name`. A shift over `shifts_over`, and no longer than any `shifts_up_to`, earns a break of this `kind` that `lasts` at least so long. It must begin when from `begin_from` (0 if left out) to `begin_by` has been worked. Shifts' lengths, here and in waivers, are time worked too. |
| `premium_minutes` | One `meal` or `rest` shortfall costs this many minutes of pay. |
| `daily_cap` | For each worker and day, it may limit the number of `meal_premiums`, the number of `rest_premiums` and the total `amount` of money. Its `keeps` is `"earliest"` (if left out) or `"highest"`, and says [which premiums are paid first](#which-premiums-the-cap-keeps). |
| `join_within` | This is optional, in whole minutes from 0 to 720. A shift that begins no more than this long after the same worker's previous one ends [continues it](#clock-outs-and-unpaid-meals). |
| `unpaid_meals` | This is `true` or `false` (if left out). If it's true, a recorded meal isn't time worked, whatever its length, unless it was interrupted. Rests always are. |

### Times
Times are local, as in `2027-01-04 09:30`, and may have seconds or an offset from UTC. A time's year, as written, must be from 1900 to 2999. `--now` is read in the same way.

A time with no seconds and an offset with a minus sign is refused, unless that's the policy's zone's own offset at that moment. Otherwise a range such as `2027-01-04 08:00-13:30` would be read as another time. To give another zone's time, add its seconds, as in `2027-01-04 11:00:00-05:00`.

### Names
A name identifies a worker, so two people with one name count as one. Nothing is priced while a name in one shift is typed another way in a shift or a waiver. Two names are one name typed two ways if they differ only in any mix of:
- capitals, and which of i, ı, I and İ is used;
- spaces, including a missing one, and invisible characters;
- how an accent is stored;
- which of the apostrophes ' ‘ ’ ʼ is used;
- leading zeros, where the name is all digits from 0 to 9, as in "007" and "7".

Any other accent makes another person, with their own cap and waivers. So "Jose" and "José" are two people, and so are "Νίκος" and "ΝΙΚΟΣ", though Greek capitals drop the accent. Where names could be confused, put staff numbers in the `worker` column.

### Records that are refused
If any record can't be true, the command lists what's wrong and prices nothing. It refuses:
- a time that's after now, or an end that's before its start;
- a shift that ends more than 24 hours after it starts, by the time that really passed, since that's taken for a mistyped date;
- two shifts with one id, or one worker's shifts or breaks that overlap;
- a break that's outside its shift, or that hasn't ended though its shift has;
- a worker's name that's typed two ways, or a waiver of a rule that the policy doesn't have.

A shift that hasn't ended may be longer than 24 hours, and so may several shifts that continue one another.

## Clock-outs and unpaid meals
`join_within` is for a timeclock that starts a new row at each lunch or job change, and `unpaid_meals` keeps lunch from counting as work. Each works without the other.

Shifts that continue one another are called a *stretch*, and so is a shift that joins none. A stretch is judged as one shift, with all of their breaks, on the day of its first clock-in and at the highest of their rates. Each gap counts as an uninterrupted meal, which may be short or late, and is never time worked. A recorded break must still lie inside the shift that it names.

With `join_within`, uninterrupted breaks of one kind in a stretch are one break wherever one ends just as the next begins, whether they're recorded or gaps. It lasts from the first's start to the last's end, and satisfies one requirement at most. So a meal punched from 12:00 to 12:15, and a clock-out from 12:15 to 12:30, are one meal of 30 minutes. If a new row starts during a break, record each row's part of it.

Say that the sample's policy also has `"join_within": 60, "unpaid_meals": true`, and that Ana rested at 10:00 and 15:00 on these shifts:

    shift,worker,start,end,hourly_rate
    1,Ana,2027-01-04 08:00,2027-01-04 12:30,20.00
    2,Ana,2027-01-04 12:45,2027-01-04 17:30,20.00

She worked nine and a quarter hours, and her meal was the 15 minutes between them:

    Worker  Day         Shift  Break       Shortfall     Premium
    Ana     2027-01-04  1+2    first meal  short by 15m    20.00

Reports give clock times, so that meal's deadline is 13:15, when she had worked 300 minutes. The premium is provisional up to 18:30, since she might come back, though she isn't listed as still working. If she had one shift from 08:00 to 18:30, with a meal recorded from 12:00 to 12:30, she'd have worked just ten hours, and earned no second meal or third rest.

There are two limits:
- A deadline doesn't allow for a meal being marked as interrupted later. An unpaid meal puts the deadlines back while it's going on. If it's then marked as interrupted, they come forward by its length, and one may have passed already.
- A clock-out counts as a meal only once the worker is back, so their provisional premiums may differ until then. A meal that begins or ends a stretch has to be recorded as a break.

## Which premiums the cap keeps
With `"keeps": "earliest"`, a worker's cap for a day goes to their shortfalls in the order that they're listed. With `"highest"`, it goes first to the highest full premium, then to the next highest, and so on. Between equal ones, the first listed wins. That goes for all three limits, and the premium that reaches the `amount` is paid in part. The shortfalls, their full premiums and their order in the report are the same either way.

Say that Ana serves lunch at 16.00 and tends bar at 30.00, with no breaks in either. The sample's policy pays her 32.00, for lunch's two shortfalls. With

    "daily_cap": {"meal_premiums": 1, "rest_premiums": 1, "keeps": "highest"}

it pays her 60.00:

    Worker  Day         Shift  Break       Shortfall                    Premium
    Ana     2027-01-04  1      first rest  missing, due 08:00 to 12:00     0.00  capped from 16.00
    Ana     2027-01-04  1      first meal  missing, due 08:00 to 13:00     0.00  capped from 16.00
    Ana     2027-01-04  2      first rest  missing, due 17:00 to 21:00    30.00
    Ana     2027-01-04  2      first meal  missing, due 17:00 to 22:00    30.00

A report run between her two shifts shows lunch's premiums at 16.00, and the bar shift then cuts them. So with `"highest"`, a premium that any limit applies to is marked provisional while its day is *open*. That lasts until no new shift could begin on that day, and none of the worker's stretches on it may go on. A stretch may go on while the worker is on it, or could still come back to it within `join_within`.

## JSON for another program
With `--json`, the command prints the same findings as one JSON object, whose times are in UTC. It has the list `shortfalls`, their `total` and the list `still_working`.

Each shortfall and each person still working has `shifts`, a list of the stretch's ids, even if there's only one. `shift` is the first of them. Each person still working also has `breaks_due`, a list of every break that they could still miss, which is there even when it's empty. `next_break` is the first of them.

## The library
In your own project, run `stet add THIS_FOLDER restaurants/break_premiums`, import that name and call `review`. It uses no files and no clock, and fails with `BadRecords` if the records can't be true. [break_premiums.stet](break_premiums.stet) lists its types, and [test/library.sh](test/library.sh) has a whole program.

```stet
findings = break_premiums.review(policy, shifts, waivers, now)
for charge in findings.charges {
  Console.print("{charge.workday.worker}: {charge.shortfall.need.rule}, {charge.premium}")
}
```

Each of the findings' `charges` is a shortfall with its premium. The findings have `shift`, `shifts`, `breaks_due` and `next_break` as the JSON does.

A `Policy` has the same fields as the file. Its `time_zone` is a `Zone`, such as `tzdata.load("America/Los_Angeles")` gives, and its optional `day_begins` is a `time.TimeOfDay`. A `Cap`'s `keeps` is `:earliest` or `:highest`. `review` works out the stretches and their days from the policy.

The library takes any `Moment`, which reaches about 18,000 years each side of 1970. But it only gives the right day for a time in the years 0 to 9999, both in UTC and on the local clock. Any other is given a day at that end of the calendar, and shares that day's cap.

## What's proved
A *requirement* is one break that a stretch has earned, and a *charge* is a shortfall with its premium. The compiler proves these promises for every policy and every set of records, whenever the program gives an answer:
- **One break never counts twice.** No break satisfies two requirements.
- **Nothing is charged needlessly.** Breaks are paired with requirements in the way that satisfies the most, so a stretch costs nothing if some valid pairing satisfies them all.
- **No shortfall is overlooked.** Each requirement that this pairing leaves out is charged once, and nothing else is. For someone still working, only those whose deadlines have passed count.
- **A waiver removes only what it names.** That's one break, on the lengths that it gives, for the worker who had signed it by the stretch's day.
- **The cap is never exceeded.** A worker's premiums for a day stay within each of its limits.
- **Nobody is paid less unless the cap was reached.** Otherwise each premium is the policy's minutes at the highest rate in its stretch, to the nearest cent.
- **Someone still working is told of every deadline that they could miss,** supposing that any break that's going on proves long enough, and that work is unbroken from now.
- **Records are refused just if they can't be true,** as [listed above](#records-that-are-refused). So nothing is priced while a worker is on two breaks at once, as they would be if one was entered twice. Which spellings count as one name is only tested.
- **The totals add up.** The table has one row for each worker who has a charge. That row, the grand total and their provisional parts are exact sums.

### Where the proofs stop
These proofs begin once the files have been read, and end before the report is laid out and printed. Apart from those of the totals and the JSON, they're about `review` in src/audit.stet. That the public `review` passes its arguments on to it is only tested.

The proofs are about calls that return. They don't rule out every panic, or running out of memory: a total could overflow after billions of charges, the pairing recurses as deep as the policy has rules, and two indexes in the code for the cap are only checked at run time.

### The finer points
These are proved of stretches and time worked:
- Each shift is in just one stretch. A stretch's shifts are one worker's, each beginning within `join_within` of the last one's end, and more than that lies between any two of a worker's stretches. Without the setting, each shift is its own stretch.
- A stretch's breaks are its shifts' breaks and a meal for each gap that has a length, and no two of them share any time. With `join_within`, uninterrupted ones of a kind that touch are one break, which covers just their time, so some time lies between any two such breaks.
- A stretch's time worked is all of its time but the gaps and, with `unpaid_meals`, the meals that weren't interrupted.
- The breaks that a stretch earns go by its time worked. A break is in its window just if the time worked before it began is in the rule's range.

These are proved of charges:
- Where the pairing has to choose between two requirements, the earlier deadline wins.
- A break that's called late, short or interrupted is one of that stretch's, and really was.
- Each charge is on its stretch's day, which is the date of the first clock-in in the policy's time zone, or the date before (if there is one) when the clock read earlier than `day_begins`. That takes the zone library's word for what the clock read.
- With `"highest"`, no other choice of premiums within the cap would pay a worker more for the day. A premium is never cut while a lower one of that day is paid, unless they're of different kinds and its own kind's number has run out. Which of two equal premiums is paid is only tested.
- A charge is provisional if its stretch hasn't ended, or ended no more than `join_within` ago. With `"highest"`, it's also provisional while its day is open, if a limit of the cap applies to it. No other charge is. That later work never changes the others is only tested.
- No later clock-in can belong to a day that isn't open, even if the clocks go back. The proof covers all times but the first 15 days of the year 0 and the last 15 of 9999.
- The JSON's entries have each charge's worker, day and premium, and its total is their sum.

These are proved of people who are still working:
- Everyone who is still working is listed once, in the order of the shifts that they're still on, and nobody else is.
- They're given every break whose deadline hasn't passed, and that they'd miss if they took no more breaks, whenever they left. They can't miss one by leaving at or before its "if working past" time. This counts a break that's still going on as long enough, and supposes unbroken work from now. That the warning holds if they take more unpaid time is only tested.
- They're given no other: each deadline hasn't passed, and is for a break that they'd miss by leaving just after its "if working past" time, or now if it has none.
- Each break is given once, in order of deadline and then of which is owed soonest. `next_break` is the first.

## What's only tested
Reading the files and printing the report are only tested, and so is the promise that later work never changes a premium that isn't provisional.

A slow model that tries every pairing gives the same answers as the library on 8,000 random payrolls. Half of them have `join_within`, `unpaid_meals` or both, and each is tried with both values of `keeps`. That tests:
- which name a shortfall gets, including that it's "missing" only if no leftover break explains it;
- which requirement wins when two deadlines are the same;
- which premiums the cap cuts with `"earliest"`, or among equal ones;
- the order of the charges, and that breaks due which tie are in the policy's order.

The whole command, from its files to the JSON's charges and the printed totals, is compared with that model on 1,200 payrolls around the start of a day and clock changes.

Each of these is tried on 1,000 or more random payrolls, with both values of `keeps`:
- Later work, or a return from a clock-out, never changes a charge that isn't provisional, even around a day's end.
- The order of the records never changes a charge.
- Cutting a shift into touching rows never changes a premium, even during a break. Nor does recording all or part of an unpaid meal as a clock-out.
- Each break that's charged was warned of in time, whatever unpaid time came after. Where two rules of one kind ask for different lengths, that leaves out a report at the very moment between two pieces of a break, if the second isn't recorded yet.

Refusals are tested in these ways:
- In random payrolls with one bad record, the refusal names that record and its flaw. If an id is repeated too, nothing is said about that id's breaks.
- Of 12,000 random pairs of names, a pair is refused just if it's one name typed two ways.
- Every range between two half hours, in four zones, is refused or read as its start.
- Of both ends of every year from 0 to 9999, only those from 1900 to 2999 are read, and they're shown as written.

The rest is tested by examples:
- reading `day_begins`, `join_within`, `unpaid_meals` and `keeps`, and reading the clock;
- refusing files and local times that can't be read, the order of the complaints, and the exit codes;
- the order of a stretch's ids where shifts begin together;
- the wording of the first and third tables, with the deadlines that they print, and the JSON's other fields;
- adding the library to another project.

## What's checked at run time
The rules on a policy, a waiver and a rate, such as their ranges and that no two rules share a name, are checked whenever one is read or built. The proofs rely on them.

## Changing the program
[NOTES.md](NOTES.md) has the rules that must always hold, and the finer ones that this page leaves out. Start reading the code at `review` in [src/audit.stet](src/audit.stet), which calls each step in turn. A module's tests are beside it. The command's are in src/command/, one topic to a file, and those that try a rule on random payrolls are in src/properties/. To check a change, run `stet prove --thorough` and then `stet test --thorough --scripts`.
