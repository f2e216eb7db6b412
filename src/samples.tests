// Values and helpers that the tests share. Times are in minutes after `clock_in`.
import time
import zone { Zone }
import ./audit
import ./mistakes { Mistake }
import ./policy { Cap, Kind, Policy, PremiumMinutes, Rule }
import ./premiums { Charge, Workday }
import ./records { Break, Shift, Waiver }
import ./requirements { Requirement }
import ./shortfalls { Shortfall }
import ./stretches { Stretch }
import ./timelines { Timeline }

pub const monday = time.Date { year: 2027, month: 1, day: 4 }
pub const tuesday = time.Date { year: 2027, month: 1, day: 5 }
pub const clock_in: Moment = monday.start_of_day() + 9h
pub const unbroken = Timeline(clock_in)

pub const rules: List<Rule> = [
  Rule { name: "first meal", kind: :meal, shifts_over: 300, lasts: 30, begin_by: 300 },
  Rule { name: "second meal", kind: :meal, shifts_over: 600, lasts: 30, begin_by: 600 },
  Rule { name: "first rest", kind: :rest, shifts_over: 210, lasts: 10, begin_by: 240 },
  Rule {
    name: "second rest",
    kind: :rest,
    shifts_over: 360,
    lasts: 10,
    begin_from: 240,
    begin_by: 480,
  },
]

pub const one_of_each = Policy {
  time_zone: Zone.new_utc(),
  rules,
  premium_minutes: PremiumMinutes { meal: 60, rest: 30 },
  daily_cap: Cap { meal_premiums: 1, rest_premiums: 1 },
}

pub const meal_waiver = Waiver {
  worker: "Ana",
  rule: "first meal",
  shifts_over: 300,
  shifts_up_to: 360,
  signed: monday,
}

pub fn minute(minutes: Int) -> Moment { clock_in + minutes * 1m }

pub fn shift_of(minutes: Int?, breaks: List<Break> = []) -> Shift {
  end = minutes.map(length => minute(length))
  Shift { id: "s1", worker: "Ana", start: clock_in, end, hourly_rate: 20, breaks }
}

pub fn span(id: Str, start: Int, end: Int?, worker: Str = "Ana") -> Shift {
  Shift { ..shift_of(end), id, worker, start: minute(start) }
}

pub fn stretch_of(minutes: Int?, breaks: List<Break> = []) -> Stretch {
  Stretch.of([0], one_of_each, [shift_of(minutes, breaks)], minute(2000))
}

pub fn break_of(kind: Kind, start: Int, minutes: Int?) -> Break {
  Break { kind, start: minute(start), end: minutes.map(length => minute(start + length)) }
}

pub fn meal(start: Int, minutes: Int? = 30) -> Break { break_of(:meal, start, minutes) }
pub fn rest(start: Int, minutes: Int? = 10) -> Break { break_of(:rest, start, minutes) }
pub fn interrupted(taken: Break) -> Break { Break { ..taken, was_interrupted: true } }

// A missing break that costs 20.00.
pub fn missed(kind: Kind, worker: Str = "Ana", date: time.Date = monday) -> Charge {
  need = Requirement { ..Requirement.of(rules[0], unbroken), kind }
  shortfall = Shortfall { need, fault: :missing }
  Charge {
    workday: Workday { worker, date },
    shift: "s1",
    shifts: ["s1"],
    clock_in,
    shortfall,
    full_premium: 20,
    premium: 20,
  }
}

// What the records are refused for, which is nothing if they're priced.
pub fn refusals(terms: Policy, shifts: [Shift], waivers: [Waiver], now: Moment) -> List<Mistake> {
  _ = audit.review(terms, shifts, waivers, now) catch e { return e.mistakes }
  []
}
