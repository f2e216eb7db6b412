// Draws random payrolls for Ana and Ben. Shifts last only a few minutes, so that ties and near
// misses are common.
import random { Rng }
import time
import zone { Offset, Zone }
import ./policy { Cap, Keeps, Kind, Money, Policy, PremiumMinutes, Rule }
import ./records { Break, Rate, Shift, Waiver }
import ./samples { minute, monday, tuesday }

pub const longest = 12  // The most minutes that a shift lasts.

// When things happen, as arguments to `minute`. They're far enough apart that no shift reaches from
// one to the next, and they give each worker two days, of which only the second is open.
pub const monday_clock_out = 100
const tuesday_begins = 150
const first_tuesday_clock_out = 200
pub const report_minute = 300

pub data Payroll { terms: Policy, shifts: List<Shift>, waivers: List<Waiver>, now: Moment }

// Its policy has neither `join_within` nor `unpaid_meals`. Each worker has a shift on Monday, and
// three on Tuesday.
pub fn random_payroll(edit rng: Rng) -> Payroll {
  var shifts = List<Shift>(), waivers = List<Waiver>()
  terms = random_policy(edit rng)
  for worker in ["Ana", "Ben"] {
    // The last two shifts follow each other so closely that their deadlines can cross or tie.
    is_working = rng.below(4) > 0
    last = Shift {
      ..random_shift(edit rng, worker, report_minute, is_working),
      id: "{rng.below(10)} {worker} last",
    }

    before_last = (last.start - minute(0)) / 1m - rng.below(3)
    for end in [monday_clock_out, first_tuesday_clock_out, before_last] {
      shifts.push(random_shift(edit rng, worker, end, false))
    }

    shifts.push(last)
    for _ in 0..rng.below(4) {
      shifts_over = rng.below(longest)
      waivers.push(Waiver {
        worker,
        rule: "rule {rng.below(terms.rules.size)}",
        shifts_over,
        shifts_up_to: shifts_over + 1 + rng.below(6),
        signed: if rng.below(2) == 0 { monday } else { tuesday },
      })
    }
  }

  Payroll { terms, shifts, waivers, now: minute(report_minute) }
}

// Its policy has `join_within`, `unpaid_meals` or both. Each worker has one run of shifts, which
// touch or are a few minutes apart.
pub fn random_joined_payroll(edit rng: Rng) -> Payroll {
  var payroll = random_payroll(edit rng)
  if rng.below(5) > 0 { payroll.terms.join_within = rng.below(5) }
  payroll.terms.unpaid_meals = payroll.terms.join_within is none or rng.below(3) > 0
  payroll.shifts.clear()
  for worker in ["Ana", "Ben"] {
    var is_working = rng.below(2) == 0
    var end = if is_working { report_minute } else { report_minute - rng.below(6) }
    for number in 0..=rng.below(5) {
      shift = random_shift(edit rng, worker, end, is_working, most: 1 + rng.below(longest))
      payroll.shifts.push(Shift { ..shift, id: "{shift.id} {number}" })
      end = (shift.start - minute(0)) / 1m - rng.below(2) * rng.below(6)
      is_working = false
    }
  }

  payroll
}

// Half of these have neither setting.
pub fn either_payroll(edit rng: Rng) -> Payroll {
  if each(false, true) { random_joined_payroll(edit rng) } else { random_payroll(edit rng) }
}

pub fn random_kind(edit rng: Rng) -> Kind {
  if rng.below(4) == 0 { :meal } else { :rest }
}

pub fn offset_of(ahead: Duration) -> Offset { Offset { seconds: ahead / 1s, name: "local" } }

fn random_policy(edit rng: Rng) -> Policy {
  var rules = List<Rule>(), cap = Cap { keeps: each(Keeps.all) }
  for number in 0..=rng.below(6) {
    shifts_over = rng.below(longest - 2)
    begin_from = rng.below(6)
    rules.push(Rule {
      name: "rule {number}",
      kind: random_kind(edit rng),
      shifts_over,
      shifts_up_to: if rng.below(3) == 0 { shifts_over + 1 + rng.below(6) } else { none },
      lasts: 1 + rng.below(2),
      begin_from,
      begin_by: begin_from + rng.below(8),
    })
  }

  if rng.below(2) == 0 { cap.meal_premiums = rng.below(3) }
  if rng.below(2) == 0 { cap.rest_premiums = rng.below(4) }
  if rng.below(2) == 0 { cap.amount = Money.units(rng.below(6000)) }

  // The zone is chosen so that the clock reads `day_begins` just as Tuesday is to begin.
  day_begins = time.TimeOfDay.from_ms_since_midnight(rng.below(1440) * 60_000)
  Policy {
    time_zone: Zone.from_changes(offset_of(tuesday.at(day_begins) - minute(tuesday_begins)), []),
    day_begins,
    rules,
    premium_minutes: PremiumMinutes { meal: 60, rest: rng.below(61) },
    daily_cap: cap,
  }
}

// If the worker is still working, the shift is made as if it were now `end`.
fn random_shift(
  edit rng: Rng,
  worker: Str,
  end: Int,
  is_working: Bool,
  most: Int = longest,
) -> Shift {
  start = end - rng.below(most + 1)
  var breaks = List<Break>(), at = start + rng.below(3)
  while at <= end {
    finish = at + rng.below(3)
    if finish <= end or is_working {
      breaks.push(Break {
        kind: random_kind(edit rng),
        start: minute(at),
        end: if finish <= end { minute(finish) } else { none },
        was_interrupted: rng.below(8) == 0,
      })
    }

    at = finish + rng.below(3)
  }

  rng.shuffle(edit breaks)
  Shift {
    id: "{rng.below(10)} {worker} {end}",
    worker,
    start: minute(start),
    end: if is_working { none } else { minute(end) },
    hourly_rate: Rate.units(100_000 + rng.below(200_000)),
    breaks,
  }
}

// The records as they stood at an earlier time.
pub fn as_of(shifts: [Shift], then: Moment) -> List<Shift> {
  shifts.filter(shift => shift.start <= then).map(shift => Shift {
    ..shift,
    end: if_past(shift.end, then),
    breaks: shift.breaks
      .filter(taken => taken.start < then or taken.end == then)
      .map(taken => Break { ..taken, end: if_past(taken.end, then) }),
  })
}

pub fn if_past(end: Moment?, then: Moment) -> Moment? {
  if end is some(known) and known <= then { known } else { none }
}
