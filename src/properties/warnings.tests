// Someone who is still working is warned of every deadline that they could miss, and of no other.
// This is rule 7 in NOTES.md.
import random
import ../audit { Findings }
import ../model { ModelStretch, model_stretches }
import ../payrolls { Payroll, as_of, either_payroll, if_past, longest, random_joined_payroll }
import ../policy { Rule }
import ../premiums { Charge }
import ../records { Break, Shift }

// This clocks the worker out at each later minute, and sees what's charged.
test "someone still working is told of just the breaks that leaving later could be charged for" {
  var rng = random.new(each(0..1000))
  Payroll { terms, shifts, waivers, now } = either_payroll(edit rng)
  for shift in shifts {
    // Nobody can clock out during a break.
    if shift.end is not none or shift.breaks.any(taken => taken.end is none) { continue }

    earlier = shifts.filter(other => other.worker == shift.worker and other.id != shift.id)
    var first_charged = Map<Text, Moment?>()
    for more in 0..=2 * longest {
      end = now + more * 1m
      for charge in audit.review(terms, earlier + [Shift { ..shift, end }], waivers, end).charges {
        if not charge.shifts.has(shift.id) { continue }
        need = charge.shortfall.need
        if need.deadline < now or first_charged.has(need.rule) { continue }
        first_charged[need.rule] = if more == 0 { none } else { some(end - 1m) }
      }
    }

    told = audit.review(terms, earlier + [shift], waivers, now).still_working[0].breaks_due
    expect Map.of(told, next => (next.need.rule, next.owed_after)) == first_charged
  }
}

// If one piece of a break ends at `then` and the next begins, the worker is still on that break.
fn with_next_piece(shift: Shift, stretches: [ModelStretch], then: Moment) -> Shift {
  if shift.end is not none or shift.breaks.any(taken => taken.end is none) { return shift }
  pieces = stretches
    .filter(stretch => stretch.ids.has(shift.id))
    .flat_map(stretch => stretch.breaks)
    .filter(whole => whole.start < then and if_past(whole.end, then) is none)
    .map(whole => Break { ..whole, start: then, end: none })
  Shift { ..shift, breaks: shift.breaks + pieces }
}

// With such rules, a break that runs on can satisfy the longer and leave the shorter due.
fn has_two_lengths_of_one_kind(rules: [Rule]) -> Bool {
  rules.any(rule => rules.any(other => other.kind == rule.kind and other.lasts != rule.lasts))
}

// No drawn rule asks for over two minutes, so a break that's going on does prove long enough.
test "each break that's charged was warned of in time, whatever unpaid time came after" {
  var rng = random.new(each(0..1000))
  Payroll { terms, shifts, waivers, now } = random_joined_payroll(edit rng)
  charges = audit.review(terms, shifts, waivers, now).charges
  stretches = model_stretches(terms, shifts, now)
  for ago in 0..4 * longest {
    then = now - ago * 1m
    known = as_of(shifts, then)
    continued = known.map(shift => with_next_piece(shift, stretches, then))
    expect_warnings(audit.review(terms, continued, waivers, then), then, charges)

    // Unless a kind has two lengths, the warning also holds before the next piece is recorded.
    if continued != known and not has_two_lengths_of_one_kind(terms.rules) {
      expect_warnings(audit.review(terms, known, waivers, then), then, charges)
    }
  }
}

// The report at `then` gives each of the later charges' breaks, unless its deadline had passed.
fn expect_warnings(report: Findings, then: Moment, later_charges: [Charge]) {
  for working in report.still_working {
    for charge in later_charges {
      need = charge.shortfall.need
      if charge.shift != working.shift or need.deadline < then { continue }
      expect working.breaks_due.any(
        next => next.need.rule == need.rule and then <= next.need.deadline <= need.deadline
      )
    }
  }
}
