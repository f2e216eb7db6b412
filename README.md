# Missed Break Premiums

A library, with a small command, that matches the breaks workers took to the ones their shifts earned. It prices those that were late, short, interrupted or missing, and gives the next break deadline for anyone still working.

    stet build
    tmp/main sample/policy.json sample/shifts.csv sample/breaks.csv sample/waivers.csv --now "2027-01-05 14:00"

That prints [sample/report.txt](sample/report.txt). The waivers are optional, `--now` defaults to the clock, and `--json` prints the findings for another program. It exits with 1 if the policy or the records are wrong, 2 for a wrong option or a file that can't be read, and 3 if output was lost.

## The files
[sample/](sample) has one of each. Lengths are in minutes. Times are local, as in `2027-01-04 09:30`, and may have seconds or an offset from UTC.

| In the policy | Meaning |
|-|-|
| `time_zone` | The zone of the records' times. |
| `rules` | One for each break. A shift over `shifts_over`, and no longer than any `shifts_up_to`, earns a `meal` or `rest` that `lasts` at least so long. It must begin from `begin_from` (0 if left out) to `begin_by` after clock-in. |
| `premium_minutes` | The minutes of pay that one `meal` or `rest` shortfall costs. |
| `daily_cap` | For each worker and day, any of: the most `meal_premiums`, the most `rest_premiums`, and the largest total `amount` of money. |

| CSV file | Columns | |
|-|-|-|
| Shifts | `shift,worker,start,end,hourly_rate` | Leave `end` empty for someone still working. |
| Breaks | `shift,kind,start,end,interrupted` | `interrupted` is `yes`, `no` or empty. Leave `end` empty during the break. |
| Waivers | `worker,rule,shifts_over,shifts_up_to,signed` | `rule` is a rule's `name`, and `signed` is a date. |

## The library
Call `review` in [src/audit.stet](src/audit.stet), with the types in src/policy.stet and src/records.stet. It uses no files and no clock, and fails with `BadRecords` if the records can't be true.

```stet
findings = audit.review(policy, shifts, waivers, now)
for charge in findings.charges {
  Console.print("{charge.workday.worker}: {charge.shortfall.need.rule}, {charge.premium}")
}
```

## What's proved
Whenever `review` returns findings:
- Each break that was due is either reported, or satisfied by a recorded break that satisfies no other.
- Nothing is charged to a shift if some valid pairing satisfies all of its requirements.
- A waiver removes only the break that it names, on the shift lengths that it names, for the worker who had signed it.
- A worker's premiums for a day never exceed any limit of the cap.
- Each premium is the policy's minutes at the shift's rate, to the nearest cent. It's less only if that day's cap was reached.

The step that finds one shift's shortfalls is also proved to leave as few as any valid pairing does.

## What's only tested
- Against a model that tries every pairing, on 3,000 random payrolls: the next break deadline, who wins a tie, which premiums the cap cuts, and that each shortfall is listed just once.
- By examples: whether a shortfall is called late, short, interrupted or missing, which records are refused (overlapping breaks among them), reading the files and local times, and the reports with their totals.
