// The same work costs the same, however it was punched. Most of this is rule 9 in NOTES.md.
import random
import ../audit
import ../payrolls { Payroll, either_payroll, if_past }
import ../policy { Money, Policy }
import ../premiums { Workday }
import ../records { Break, HourlyRate, Shift }
import ../stretches

test "the order of the records makes no difference to the charges" {
  var rng = random.new(each(0..2000))
  var payroll = either_payroll(edit rng)
  charges = audit.review(payroll.terms, payroll.shifts, payroll.waivers, payroll.now).charges

  rng.shuffle(edit payroll.shifts)
  rng.shuffle(edit payroll.waivers)
  for edit shift in payroll.shifts { rng.shuffle(edit shift.breaks) }
  expect audit.review(payroll.terms, payroll.shifts, payroll.waivers, payroll.now).charges
    == charges
}

// Has the worker clock out of the shift, and in again. Each row gets its own part of a break.
fn cut(shift: Shift, clock_out: Moment, clock_in: Moment) -> List<Shift> {
  before = shift.breaks
    .filter(taken => taken.start < clock_out or taken.end == clock_out)
    .map(taken => Break { ..taken, end: if_past(taken.end, clock_out) else clock_out })
  after = shift.breaks
    .filter(taken => taken.start > clock_out or if_past(taken.end, clock_in) is none)
    .map(taken => Break { ..taken, start: max(taken.start, clock_in) })
  [
    Shift { ..shift, id: "{shift.id} a", end: clock_out, breaks: before },
    Shift { ..shift, id: "{shift.id} b", start: clock_in, breaks: after },
  ]
}

fn premiums_of(payroll: Payroll, shifts: [Shift]) -> List<(Workday, Text, Money, Bool)> {
  audit.review(payroll.terms, shifts, payroll.waivers, payroll.now).charges.map(
    charge => (charge.workday, charge.shortfall.need.rule, charge.premium, charge.is_provisional)
  )
}

test "cutting a shift into touching rows never changes a premium, even during a break" {
  var rng = random.new(each(0..500))
  payroll = either_payroll(edit rng)
  joining = Payroll {
    ..payroll,
    terms: Policy { ..payroll.terms, join_within: payroll.terms.join_within else 0 },
  }

  premiums = premiums_of(joining, payroll.shifts)
  for at, shift in payroll.shifts {
    for halves in 0..=((shift.end else payroll.now) - shift.start) / 30s {
      moment = shift.start + halves * 30s
      others = payroll.shifts[..at] + payroll.shifts[at + 1..]
      expect premiums_of(joining, cut(shift, moment, moment) + others) == premiums
    }
  }
}

test "recording an unpaid meal as a clock-out never changes a premium" {
  var rng = random.new(each(0..2000))
  var payroll = either_payroll(edit rng)
  most = payroll.terms.join_within else 2
  payroll.terms = Policy { ..payroll.terms, join_within: most, unpaid_meals: true }
  premiums = premiums_of(payroll, payroll.shifts)
  for at, shift in payroll.shifts {
    for b, taken in shift.breaks {
      end = taken.end else continue
      if taken.kind is :rest or taken.was_interrupted or end - taken.start > most * 1m { continue }
      without = Shift { ..shift, breaks: shift.breaks[..b] + shift.breaks[b + 1..] }
      others = payroll.shifts[..at] + payroll.shifts[at + 1..]
      expect premiums_of(payroll, cut(without, taken.start, end) + others) == premiums
    }
  }
}

test "recording part of an unpaid meal as a clock-out never changes a premium" {
  var rng = random.new(each(0..500))
  var payroll = either_payroll(edit rng)
  payroll.terms.join_within = payroll.terms.join_within else 2
  payroll.terms.unpaid_meals = true
  premiums = premiums_of(payroll, payroll.shifts)
  for at, shift in payroll.shifts {
    others = payroll.shifts[..at] + payroll.shifts[at + 1..]
    for meal in shift.breaks.filter(taken => taken.kind is :meal and not taken.was_interrupted) {
      halves = ((meal.end else payroll.now) - meal.start) / 30s
      for first in 0..halves {
        for last in first + 1..=halves {
          (clock_out, clock_in) = (meal.start + first * 30s, meal.start + last * 30s)
          if not payroll.terms.joins(clock_out, clock_in) { continue }
          rows = cut(shift, clock_out, clock_in)
          expect premiums_of(payroll, rows + others) == premiums

          // A row of no length is left out, if the rest still join and keep the same rate.
          lasting = rows.filter(row => row.end != row.start) + others
          if outline(payroll, lasting) == outline(payroll, payroll.shifts) {
            expect premiums_of(payroll, lasting) == premiums
          }
        }
      }
    }
  }
}

fn outline(payroll: Payroll, shifts: [Shift]) -> List<(Text, Moment, Moment?, HourlyRate)> {
  stretches.find(payroll.terms, shifts, payroll.now)
    .map(stretch => (stretch.worker, stretch.start, stretch.end, stretch.hourly_rate))
    .sorted_by(each => (each.0, each.1))
}
