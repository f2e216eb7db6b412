# Reviews

## 2027-01-07, of 8cad8da
Two bugs, both in records of an unusual kind. None was found in the pairing, the cap, `keeps` or the deadlines.

The cases use the sample's policy. The shifts are on 2027-01-04, and `--now` is "2027-01-06 14:00" unless another time is given.

### 1. Some names that differ only in capitals or spacing are priced as two workers

    shift,worker,start,end,hourly_rate
    1,Yılmaz,2027-01-04 08:00,2027-01-04 13:30,16
    2,YILMAZ,2027-01-04 17:00,2027-01-04 22:30,16

There are no breaks.

**Right:** exit 1, saying that the name is typed differently, as it does for "Ana" and "ANA". NOTES.md says that nothing is priced if two names "differ only in capitals, spacing" and so on. YILMAZ is Yılmaz in capitals.

**Seen:** exit 0 and a total of 64.00, with no warning. The cap allows one worker 32.00.
- The same happens with "Νίκος" and "ΝΙΚΟΣ", "De La Cruz" and "DeLaCruz", "J. R. Lee" and "J.R. Lee", and "山田 太郎" and "山田太郎".
- The same hours, entered under both spellings, are paid twice instead of being refused as overlapping. That's so in the library too.
- Yılmaz's waiver of the first meal is ignored on YILMAZ's shift, which costs 16.00 too much.

src/records.tests expects "JoséRuiz" and "José Ruiz" to be two people. So for a missing space, it may be NOTES.md that promises too much.

### 2. A meal that touches a clock-out is priced differently from the same time clocked out
The policy also has `"join_within": 60, "unpaid_meals": true`. Ana earns 20.00, and rested for ten minutes at 10:00 and 15:00, and in the first two rows at 18:00.

| Her shifts | Recorded meal | Seen |
|-|-|-|
| 08:00 to 12:30, 13:00 to 20:00 | 12:00 to 12:30 | No shortfalls |
| 08:00 to 12:00, 13:00 to 20:00 | none | second meal missing, 20.00 |
| 08:00 to 12:15, 12:30 to 17:00 | 12:00 to 12:15 | first meal short by 15m, 20.00 |
| 08:00 to 12:00, 12:30 to 17:00 | none | No shortfalls |

**Right:** the first two rows cost the same, and so do the last two. Rule 9 in NOTES.md says that recording an uninterrupted meal as a clock-out instead never changes a premium. README.md excepts only a meal that begins or ends a stretch, and these are in the middle.

**Seen:** someone who punches a meal, and then clocks out during it, has that one lunch counted as two. In the first row it satisfies both meals of an 11-hour day, so she loses 20.00. In the third, a full half hour is charged as short.

The answers do agree if the clerk adds a shift of no length where the meal ended. The ticket for `join_within` asked both for rule 9 and that each gap count as one meal, so the owner may have to say which gives way.

### For the owner to decide
Each of these follows the rules as written, or isn't covered by them, and could hurt someone.
- **A double punch splits a lunch.** A shift of no length at 12:15, in a gap from 12:00 to 12:30, makes the meal "short by 15m", for 20.00. In the middle of an hour's gap, it makes two meals and removes a premium.
- **A new row that starts during a break splits it.** With rows that touch at 10:00, a rest from 09:55 to 10:05 is refused as outside its shift. Entered as two halves, it's "short by 5m", for 20.00, though the uncut shift costs nothing. Rule 9 doesn't mention this.
- **A forgotten return from an unpaid meal stops the clock.** Ana has been in since 08:00, rested at 10:00, and has had a meal open since 12:00. At 21:00 there are no shortfalls, and her next deadline is 01:00. Nothing says that the meal is nine hours long.
- **Someone on a break isn't told to finish it, and a meal marked as interrupted can bring forward a deadline that has passed.** Both behave as described, and the owner has settled them.
- **"O'Brien" and "O’Brien" are two workers,** with a cap each. Word processors and phones change one apostrophe to the other unasked.
- **A waiver with a wrong name or year is ignored in silence.** One signed on 2072-01-01 isn't refused, though a shift in the future is.
- **A shifts file that's cut short in its last cell is priced.** A rate of 18.50 that was cut to "1" gave premiums of 1.00. The only sign is the missing newline.
- **One very long stretch widens every row of the table.** With `join_within` of 720, adding one worker whose 365 shifts all join took a year's report for 1,000 workers from 111 MB to over 3 GB, and memory from 1 GB to 7 GB. `--json` isn't affected.

### What was tried
- The command's JSON against a separate model, written for this review, on 2,000 random payrolls with 450,000 shifts. They were around clock changes in eight zones, with every setting, waivers, open shifts, open breaks and many ties. Every charge, its order, its provisional mark and every deadline agreed. The names of shortfalls weren't compared.
- About 100 odd names, rates, times, settings and files, such as other encodings, repeated headers and columns, a link, a full disk, and the years 0 and 9999. None caused a panic.
- Large inputs: 261,000 shifts with a waiver for each, 100,000 open shifts, 100,000 rows or breaks in one stretch, and 200 rules. Each took under 4 s. The very long stretch above took 10 s.
- The library from another project, with 50,000 tied premiums on one day and both values of `keeps`.

## 2027-01-07, of ac3544d
No new bug. The two above are still open. This review looked where that one didn't: at the shortfalls' names, the printed tables, and how reports change through a day.

The cases use the sample's policy, and are Ana's on 2027-01-04 at 20.00, unless they say otherwise.

### For the owner to decide
Each of these follows the rules as written, or isn't covered by them, and could hurt someone.
- **A late first meal hides the second.** She has been in since 08:00, and ate from 13:20 to 13:50. At 17:30 the report calls that her first meal, "late by 20m". But it lists no second meal, since the same one could count as the second. If she leaves at 19:00, she has had one meal in 11 hours without being told of another, and the charge is renamed "first meal, missing". The premium is 20.00 either way.
- **Two slightly late breaks read as one very late one.** She worked 08:00 to 17:00, ate at 11:00, and rested at 12:10 and 16:10, each ten minutes late. The only shortfall is "first rest, late by 250m", since the 12:10 rest counts as her second. Even with no cap, that's one premium.
- **A deadline doesn't allow for the break before it.** With a 30-minute meal due by 14:00 and a rest due by 14:10, the table at 13:50 gives just those times. If she begins the meal at 14:00 and rests straight after it, the rest is late, for 20.00.
- **"Not before" goes stale with `unpaid_meals`.** She came in at 08:00, and at 10:30 her second rest is "not before 12:00". She eats from 11:00 to 11:30, rests at 12:15 and leaves at 16:30. That rest is now too early, and is charged as missing. Rule 7 covers deadlines only.
- **A mistyped year makes a shift a year long, with no warning.** 08:00 to 11:00 costs nothing, but with 2026 for 2027 in its start, it costs 40.00, on 2026-01-04. A two-year shift is priced too, so NOTES.md's "A length may be up to a year" holds only of policies and waivers.
- **A range of times in one cell is read as an offset from UTC.** A start of "2027-01-04 08:00-13:30" with an empty end is a clock-in at 13:30. At 14:00 there are no shortfalls, where 08:00 to 13:30 costs 40.00. A rest at "10:00-10:10" is taken to begin at 12:10.
- **Staff numbers "007" and "7" are two workers.** README.md advises staff numbers, and a spreadsheet drops their leading zeros. Then 7's waiver is ignored on 007's shift, and shifts under both get a cap each.
- **"Groß" and "Gross" can't be on one payroll.** They may be two people, but everything is refused as a name typed two ways.
- **A punch of no length sets the whole stretch's rate.** With `join_within`, 08:00 to 13:30 with no breaks costs 40.00. A stray punch at 13:30, into a job at 90.00, makes it 180.00.
- **Two ditto marks swallow a row.** Extra columns are ignored. If two rows of the breaks file have a bare `"` in a `note` column, they're read as one quoted cell, so the second row's meal is charged as missing. A spreadsheet would have escaped them.

### What was tried
- 600 random payrolls of 25 workers, each run at 11 times as the work went on, with every setting and around clock changes in nine zones. The three tables were compared cell by cell with the JSON, and the shortfalls' windows and "late by" and "short by" with the records. That's 236,000 shortfalls and 110,000 rows of deadlines, and all agreed. Each named break fitted its name and named only one shortfall, and no final charge changed later.
- About 150 odd headers, cells, times, dates, rates, caps, zones and pairs of names, such as Unicode spaces, week dates, 24:00, leap seconds and fractions of a second. Control characters in a name can't break a table. None caused a panic.
- Files read from pipes, the program's own output as its input, a closed output, and another zone and locale in the environment.
- Large inputs: four years of daily shifts and waivers for 300 workers took 9 s. 438,000 refused shifts, 16,000 columns, a million emptied rows, and 400 different waivers for each of 200 open shifts each took under a second.
- The library from another project, with no shifts, blank names, repeated records, breaks a microsecond late or short, a `day_begins` with milliseconds, and times at both ends of the calendar.
