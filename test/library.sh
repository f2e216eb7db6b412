#!/bin/sh
# Adds the library to a new project, as README.md says, and calls it. It starts in an empty folder.
set -e
library=$(cd "$(dirname "$0")/.." && pwd)

stet new payroll tool empty
cd payroll
stet add "$library" restaurants/break_premiums

cat > src/main.stet <<'END'
import restaurants/break_premiums { Break, Cap, Keeps, Policy, PremiumMinutes, Rule, Shift, Waiver }
import time
import tzdata

fn main() {
  policy = Policy {
    time_zone: tzdata.load("America/Los_Angeles") else panic("it's a zone"),
    rules: [Rule { name: "meal", kind: :meal, shifts_over: 300, lasts: 30, begin_by: 300 }],
    premium_minutes: PremiumMinutes { meal: 60, rest: 60 },
    daily_cap: Cap { meal_premiums: 1 },
  }

  // Ana and Ben each work six hours twice on Monday in Los Angeles. The second is on Tuesday in UTC.
  monday = time.Date { year: 2027, month: 1, day: 4 }
  morning = monday.start_of_day() + 16h
  var shifts = List<Shift>()
  for worker in ["Ana", "Ben"] {
    for start in [morning, morning + 9h] {
      shifts.push(Shift { id: "{shifts.size}", worker, start, end: start + 6h, hourly_rate: 20 })
    }
  }

  waiver = Waiver { worker: "Ben", rule: "meal", shifts_over: 300, shifts_up_to: 360, signed: monday }
  findings = break_premiums.review(policy, shifts, [waiver], morning + 24h)
  for charge in findings.charges {
    workday = charge.workday
    Console.print("{workday.worker} {workday.date}: {charge.shortfall.need.rule}, {charge.premium}")
  }

  // With days that begin at noon, the mornings are Sunday's, before Ben signed his waiver.
  day_begins = time.TimeOfDay.of(12, 0, 0) else panic("it's a time")
  shifts.push(Shift { id: "unended", worker: "Cy", start: morning + 24h, end: none, hourly_rate: 20 })
  later = break_premiums.review(Policy { ..policy, day_begins }, shifts, [waiver], morning + 24h)
  for charge in later.charges {
    Console.print("{charge.workday.worker} {charge.workday.date}: {charge.premium}")
  }

  for next in later.still_working[0].breaks_due { Console.print("Cy: {next.need.rule}") }

  // Ana rests twice, and clocks out for a quarter of an hour at 12:30.
  rests = [morning + 2h, morning + 7h].map(start => Break { kind: :rest, start, end: start + 10m })
  first = Shift { ..shifts[0], id: "1", end: morning + 270m, breaks: [rests[0]] }
  second = Shift { ..first, id: "2", start: morning + 285m, end: morning + 570m, breaks: [rests[1]] }
  joining = Policy { ..policy, join_within: 60, unpaid_meals: true }
  for charge in break_premiums.review(joining, [second, first], [], morning + 30h).charges {
    deadline = policy.time_zone.format("%H:%M", charge.shortfall.need.deadline)
    if charge.shortfall.fault is :short(_) {
      Console.print("{charge.shift} of {charge.shifts.join("+")}: by {deadline}, {charge.premium}")
    }
  }

  // Ana serves lunch, and then tends bar at a higher rate.
  lunch = Shift { ..shifts[0], end: morning + 330m, hourly_rate: 16 }
  bar = Shift { ..shifts[1], end: morning + 870m, hourly_rate: 30 }
  rest = Rule { name: "rest", kind: :rest, shifts_over: 210, lasts: 10, begin_by: 240 }
  for keeps in [Keeps.highest, Keeps.earliest] {
    daily_cap = Cap { meal_premiums: 1, rest_premiums: 1, keeps }
    terms = Policy { ..policy, rules: policy.rules + [rest], daily_cap }
    two_jobs = break_premiums.review(terms, [bar, lunch], [], morning + 54h)
    Console.print("{keeps}: {two_jobs.charges.map(charge => charge.premium)}, {two_jobs.total()}")
  }

  // One name is typed two ways, and the second shift is a second too long.
  mistyped = [Shift { ..lunch, worker: "Yılmaz" }, Shift { ..bar, worker: "YILMAZ", end: bar.start + 24h + 1s }]
  _ = break_premiums.review(policy, mistyped, [], morning + 54h) catch e {
    for mistake in e.mistakes {
      if mistake is :in_shift(id, flaw) { Console.print("{id}: {flaw.message}") }
      if mistake is :respelled_shift(id, other) { Console.print("{id}: respells {other}") }
    }
  }
}
END

stet run src/main.stet > charges
diff - charges <<'END'
Ana 2027-01-04: meal, 20.00
Ana 2027-01-04: meal, 0.00
Ana 2027-01-03: 20.00
Ana 2027-01-04: 20.00
Ben 2027-01-03: 20.00
Cy: meal
1 of 1+2: by 13:15, 20.00
highest: [0.00, 0.00, 30.00, 30.00], 60.00
earliest: [16.00, 16.00, 0.00, 0.00], 32.00
1: it ends more than 24 hours after it starts
1: respells 0
END
