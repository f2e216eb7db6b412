// Later work never changes a charge that isn't provisional, which the clerk may have paid already.
// This is rule 8 in NOTES.md.
import random
import zone { Zone }
import ../audit
import ../payrolls {
  Payroll, as_of, longest, offset_of, random_joined_payroll, random_payroll, report_minute,
}
import ../samples { minute, tuesday }

// These stretches are over, so only an open day can leave a charge provisional.
test "a charge that isn't provisional stays the same, whatever is worked afterward" {
  var rng = random.new(each(0..2000))
  Payroll { terms, shifts, waivers, now } = random_payroll(edit rng)
  charges = audit.review(terms, shifts, waivers, now).charges
  for earlier in shifts.filter_map(shift => shift.end) {
    ended = shifts.filter(shift => shift.end is some(end) and end <= earlier)
    for charge in audit.review(terms, ended, waivers, earlier).charges {
      expect charges.has(charge) or (terms.daily_cap.keeps is :highest and charge.is_provisional)
    }
  }
}

test "a return from a clock-out never changes a charge that isn't provisional" {
  var rng = random.new(each(0..1000))
  expect_final_charges_to_stand(random_joined_payroll(edit rng))
}

test "work around a day's end never changes a final charge, even if the day comes again" {
  var rng = random.new(each(0..1000))
  var payroll = random_joined_payroll(edit rng)
  ahead = tuesday.at(payroll.terms.day_begins) - minute(report_minute - rng.below(2 * longest))
  setback =
    (minute(report_minute - rng.below(2 * longest)), offset_of(ahead - rng.below(longest) * 1m))
  payroll.terms.time_zone = Zone.from_changes(offset_of(ahead), [setback])
  expect_final_charges_to_stand(payroll)
}

fn expect_final_charges_to_stand(payroll: Payroll) {
  Payroll { terms, shifts, waivers, now } = payroll
  charges = audit.review(terms, shifts, waivers, now).charges
  for ago in 0..4 * longest {
    // A shift that begins at this very moment may not have been recorded yet.
    then = now - ago * 1m
    known = as_of(shifts.filter(shift => shift.start < then), then)
    for charge in audit.review(terms, known, waivers, then).charges {
      expect charge.is_provisional or charges.has(charge)
    }
  }
}
