# Reviews

## 2027-01-07, of 8cad8da
Two bugs, both in records of an unusual kind. None was found in the pairing, the cap, `keeps` or the deadlines.

The cases use the sample's policy. The shifts are on 2027-01-04, and `--now` is "2027-01-06 14:00" unless another time is given.

### 1. Some names that differ only in capitals or spacing are priced as two workers

    shift,worker,start,end,hourly_rate
    1,Yılmaz,2027-01-04 08:00,2027-01-04 13:30,16
    2,YILMAZ,2027-01-04 17:00,2027-01-04 22:30,16

There are no breaks.

**Right:** exit 1, saying that the name is typed differently, as it does for "Ana" and "ANA". NOTES.md says that nothing is priced if two names "differ only in capitals, spacing" and so on. YILMAZ is Yılmaz in capitals.

**Seen:** exit 0 and a total of 64.00, with no warning. The cap allows one worker 32.00.
- The same happens with "Νίκος" and "ΝΙΚΟΣ", "De La Cruz" and "DeLaCruz", "J. R. Lee" and "J.R. Lee", and "山田 太郎" and "山田太郎".
- The same hours, entered under both spellings, are paid twice instead of being refused as overlapping. That's so in the library too.
- Yılmaz's waiver of the first meal is ignored on YILMAZ's shift, which costs 16.00 too much.

src/records.tests expects "JoséRuiz" and "José Ruiz" to be two people. So for a missing space, it may be NOTES.md that promises too much.

### 2. A meal that touches a clock-out is priced differently from the same time clocked out
The policy also has `"join_within": 60, "unpaid_meals": true`. Ana earns 20.00, and rested for ten minutes at 10:00 and 15:00, and in the first two rows at 18:00.

| Her shifts | Recorded meal | Seen |
|-|-|-|
| 08:00 to 12:30, 13:00 to 20:00 | 12:00 to 12:30 | No shortfalls |
| 08:00 to 12:00, 13:00 to 20:00 | none | second meal missing, 20.00 |
| 08:00 to 12:15, 12:30 to 17:00 | 12:00 to 12:15 | first meal short by 15m, 20.00 |
| 08:00 to 12:00, 12:30 to 17:00 | none | No shortfalls |

**Right:** the first two rows cost the same, and so do the last two. Rule 9 in NOTES.md says that recording an uninterrupted meal as a clock-out instead never changes a premium. README.md excepts only a meal that begins or ends a stretch, and these are in the middle.

**Seen:** someone who punches a meal, and then clocks out during it, has that one lunch counted as two. In the first row it satisfies both meals of an 11-hour day, so she loses 20.00. In the third, a full half hour is charged as short.

The answers do agree if the clerk adds a shift of no length where the meal ended. The ticket for `join_within` asked both for rule 9 and that each gap count as one meal, so the owner may have to say which gives way.

### For the owner to decide
Each of these follows the rules as written, or isn't covered by them, and could hurt someone.
- **A double punch splits a lunch.** A shift of no length at 12:15, in a gap from 12:00 to 12:30, makes the meal "short by 15m", for 20.00. In the middle of an hour's gap, it makes two meals and removes a premium.
- **A new row that starts during a break splits it.** With rows that touch at 10:00, a rest from 09:55 to 10:05 is refused as outside its shift. Entered as two halves, it's "short by 5m", for 20.00, though the uncut shift costs nothing. Rule 9 doesn't mention this.
- **A forgotten return from an unpaid meal stops the clock.** Ana has been in since 08:00, rested at 10:00, and has had a meal open since 12:00. At 21:00 there are no shortfalls, and her next deadline is 01:00. Nothing says that the meal is nine hours long.
- **Someone on a break isn't told to finish it, and a meal marked as interrupted can bring forward a deadline that has passed.** Both behave as described, and the owner has settled them.
- **"O'Brien" and "O’Brien" are two workers,** with a cap each. Word processors and phones change one apostrophe to the other unasked.
- **A waiver with a wrong name or year is ignored in silence.** One signed on 2072-01-01 isn't refused, though a shift in the future is.
- **A shifts file that's cut short in its last cell is priced.** A rate of 18.50 that was cut to "1" gave premiums of 1.00. The only sign is the missing newline.
- **One very long stretch widens every row of the table.** With `join_within` of 720, adding one worker whose 365 shifts all join took a year's report for 1,000 workers from 111 MB to over 3 GB, and memory from 1 GB to 7 GB. `--json` isn't affected.

### What was tried
- The command's JSON against a separate model, written for this review, on 2,000 random payrolls with 450,000 shifts. They were around clock changes in eight zones, with every setting, waivers, open shifts, open breaks and many ties. Every charge, its order, its provisional mark and every deadline agreed. The names of shortfalls weren't compared.
- About 100 odd names, rates, times, settings and files, such as other encodings, repeated headers and columns, a link, a full disk, and the years 0 and 9999. None caused a panic.
- Large inputs: 261,000 shifts with a waiver for each, 100,000 open shifts, 100,000 rows or breaks in one stretch, and 200 rules. Each took under 4 s. The very long stretch above took 10 s.
- The library from another project, with 50,000 tied premiums on one day and both values of `keeps`.
