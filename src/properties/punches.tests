// The same work costs the same, however it was punched. Most of this is rule 9 in NOTES.md.
import random
import ../audit
import ../payrolls { Payroll, either_payroll, if_past }
import ../policy { Money, Policy }
import ../premiums { Workday }
import ../records { Break, HourlyRate, Shift }
import ../stretches

test "the order of the records makes no difference to the charges" {
  var rng = random.new(each(0..2000))
  var payroll = either_payroll(edit rng)
  charges = audit.review(payroll.terms, payroll.shifts, payroll.waivers, payroll.now).charges

  rng.shuffle(edit payroll.shifts)
  rng.shuffle(edit payroll.waivers)
  for edit shift in payroll.shifts { rng.shuffle(edit shift.breaks) }
  expect audit.review(payroll.terms, payroll.shifts, payroll.waivers, payroll.now).charges
    == charges
}

// Has the worker clock out of the shift, and in again. Each row gets its own part of a break.
fn cut(shift: Shift, clock_out: Moment, clock_in: Moment) -> List<Shift> {
  before = shift.breaks
    .filter(taken => taken.start < clock_out or taken.end == clock_out)
    .map(taken => Break { ..taken, end: if_past(taken.end, clock_out) else clock_out })
  after = shift.breaks
    .filter(taken => taken.start > clock_out or if_past(taken.end, clock_in) is none)
    .map(taken => Break { ..taken, start: max(taken.start, clock_in) })
  [
    Shift { ..shift, id: "{shift.id} a", end: clock_out, breaks: before },
    Shift { ..shift, id: "{shift.id} b", start: clock_in, breaks: after },
  ]
}

fn premiums_of(payroll: Payroll, shifts: [Shift]) -> List<(Workday, Text, Money, Bool)> {
  audit.review(payroll.terms, shifts, payroll.waivers, payroll.now).charges.map(
    charge => (charge.workday, charge.shortfall.need.rule, charge.premium, charge.is_provisional)
  )
}

test "cutting a shift into touching rows never changes a premium, even during a break" {
  var rng = random.new(each(0..500))
  payroll = either_payroll(edit rng)
  joining = Payroll {
    ..payroll,
    terms: Policy { ..payroll.terms, join_within: payroll.terms.join_within else 0 },
  }

  premiums = premiums_of(joining, payroll.shifts)
  for at, shift in payroll.shifts {
    for halves in 0..=((shift.end else payroll.now) - shift.start) / 30s {
      moment = shift.start + halves * 30s
      others = payroll.shifts[..at] + payroll.shifts[at + 1..]
      expect premiums_of(joining, cut(shift, moment, moment) + others) == premiums
    }
  }
}

// The start and end of the whole meal, and of each part of it, to the half minute.
fn parts_of(meal: Break, now: Moment) -> List<(Moment, Moment)> {
  if meal.end == meal.start { return [(meal.start, meal.start)] }

  halves = ((meal.end else now) - meal.start) / 30s
  var parts = List<(Moment, Moment)>()
  for first in 0..halves {
    for last in first + 1..=halves {
      parts.push((meal.start + first * 30s, meal.start + last * 30s))
    }
  }

  parts
}

test "recording all or part of an unpaid meal as a clock-out never changes a premium" {
  var rng = random.new(each(0..2000))
  var payroll = either_payroll(edit rng)
  payroll.terms.join_within = payroll.terms.join_within else 2
  payroll.terms.unpaid_meals = true
  premiums = premiums_of(payroll, payroll.shifts)
  stretches_before = outline(payroll, payroll.shifts)
  for at, shift in payroll.shifts {
    others = payroll.shifts[..at] + payroll.shifts[at + 1..]
    for b, meal in shift.breaks {
      if meal.kind is :rest or meal.was_interrupted { continue }

      // `cut` would keep a meal of no length, which the clock-out is meant to replace.
      var recorded = copy shift
      if meal.end == meal.start { recorded.breaks.remove(b) }

      for (clock_out, clock_in) in parts_of(meal, payroll.now) {
        if not payroll.terms.joins(clock_out, clock_in) { continue }
        rows = cut(recorded, clock_out, clock_in)
        expect premiums_of(payroll, rows + others) == premiums

        // Leaving out a row of no length widens a gap. That changes nothing either, if the rest
        // still join and keep the same rate.
        lasting = rows.filter(row => row.end != row.start)
        if lasting != rows and outline(payroll, lasting + others) == stretches_before {
          expect premiums_of(payroll, lasting + others) == premiums
        }
      }
    }
  }
}

fn outline(payroll: Payroll, shifts: [Shift]) -> List<(Text, Moment, Moment?, HourlyRate)> {
  stretches.find(payroll.terms, shifts, payroll.now)
    .map(stretch => (stretch.worker, stretch.start, stretch.end, stretch.hourly_rate))
    .sorted_by(each => (each.0, each.1))
}
