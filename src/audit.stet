// The library's entry point. It uses no files and no clock.
import ./charging { due, is_charged_rightly, is_settled }
import ./deadlines { NextBreak, is_full_warning }
import ./mistakes { Mistake, can_be_true }
import ./policy { Money, Policy }
import ./premiums { Charge, Workday, is_paid_fairly, is_within_cap, keeps_highest, pays_most }
import ./records { Shift, Waiver, WaiversByWorker, is_during }
import ./stretches { Stretch, are_stretches_of }

pub data Findings {
  charges: List<Charge>,         // In order of worker, day, clock-in and deadline.
  still_working: List<Working>,  // In the order that the shifts they're still on were given.
}

pub data Working {
  worker: Text,
  shift: Text,  // The first of `shifts`.
  shifts: List<Text>,
  since: Moment,
  next_break: NextBreak?,  // The first of `breaks_due`.
  // In order of deadline, then of which is owed soonest, then as the policy lists them.
  breaks_due: List<NextBreak>,
}

pub data BadRecords { mistakes: List<Mistake> }

// Prices every shortfall as of `now`, and gives every deadline of each stretch that hasn't ended.
pub fn review(policy: Policy, shifts: [Shift], waivers: [Waiver], now: Moment) -> Findings
    fails BadRecords {
  claim fails == not can_be_true(policy.rules, shifts, waivers, now)

  // A break that was entered twice never counts twice, even if it's on two of the worker's shifts.
  claim if succeeds {
    every moment: Moment { is_nobody_on_two_breaks(shifts, moment) }
  }

  // A mistyped date is never priced as days of work.
  claim if succeeds {
    every shift in shifts {
      if shift.end is some(end) { end.micros() - shift.start.micros() <= (24h).micros() }
    }
  }

  // The days are the policy's own, so no caller can split one in two.
  claim if succeeds {
    every charge in result.charges { charge.workday.date == policy.day_of(charge.clock_in) }
  }

  // A worker's premiums for a day never exceed the cap, and none is cut unless it's been reached.
  claim if succeeds {
    every day: Workday { is_within_cap(policy.daily_cap, result.charges, day) }
  }

  claim if succeeds {
    every charge in result.charges { is_paid_fairly(policy.daily_cap, result.charges, charge) }
  }

  // With `:highest`, no other choice of premiums within the cap would pay a worker more for a day.
  claim if succeeds and policy.daily_cap.keeps is :highest {
    every day: Workday { pays_most(policy.daily_cap, result.charges, day) }
  }

  claim if succeeds and policy.daily_cap.keeps is :highest {
    keeps_highest(policy.daily_cap, result.charges)
  }

  // The claims below are about these stretches.
  claim if succeeds {
    are_stretches_of(stretches.find(policy, shifts, now), policy, shifts, now)
  }

  // Nothing is charged to a stretch if some valid pairing satisfies all of its requirements.
  claim if succeeds {
    every charge in result.charges {
      is_charged_rightly(policy, waivers, stretches.find(policy, shifts, now), now, charge)
    }
  }

  // Each requirement that the best pairing leaves out is charged for once, and no other is.
  claim if succeeds {
    every stretch in stretches.find(policy, shifts, now) {
      is_settled(stretch, due(policy, waivers, stretch, now), result.charges)
    }
  }

  // Everyone who is still working is listed, and nobody else, with every deadline they could miss.
  claim if succeeds {
    are_all_told(policy, waivers, stretches.find(policy, shifts, now), now, result.still_working)
  }

  found = mistakes.find(policy.rules, shifts, waivers, now)
  if not found.is_empty() { fail BadRecords { mistakes: found } }

  judged = stretches.find(policy, shifts, now)
  by_worker = WaiversByWorker(waivers)
  uncapped = charging.at_full_premiums(policy, by_worker, judged, now)
  still_working = list_working(policy, by_worker, judged, now)

  // This comes last, so that the stretches are freed before it copies the charges.
  charges = charging.cap_in_order(policy.daily_cap, uncapped)
  Findings { charges, still_working }
}

fn list_working(
  policy: Policy,
  waivers: WaiversByWorker,
  judged: [Stretch],
  now: Moment,
) -> List<Working> {
  claim are_all_told(policy, waivers.all, judged, now, result)

  var listed = List<Working>()
  for stretch in judged {
    if stretch.end is not none { continue }
    signed = waivers.signed_by(stretch.worker)
    breaks_due = deadlines.breaks_due(policy, signed, stretch, now)
    proof deadlines.only_own_waivers_matter(policy, signed, waivers.all, stretch, now, breaks_due)
    listed.push(Working {
      worker: stretch.worker,
      shift: stretch.id,
      shifts: stretch.shifts,
      since: stretch.start,
      next_break: breaks_due.first(),
      breaks_due,
    })
  }

  listed
}

pub fn Findings.total(self) -> Money {
  claim result.units == @charges.sum(charge => charge.premium.units)

  @charges.sum(charge => charge.premium)
}

spec fn is_nobody_on_two_breaks(shifts: [Shift], moment: Moment) -> Bool {
  every i, shift in shifts {
    every j, other in shifts {
      every b, first in shift.breaks {
        every c, second in other.breaks {
          if shift.worker == other.worker
              and is_during(first, moment)
              and is_during(second, moment) {
            i == j and b == c
          }
        }
      }
    }
  }
}

spec fn are_all_told(
  policy: Policy,
  waivers: [Waiver],
  judged: [Stretch],
  now: Moment,
  listed: [Working],
) -> Bool {
  unended = judged.filter(stretch => stretch.end is none)
  listed.size == unended.size
    and every i, stretch in unended { is_told(policy, waivers, stretch, now, listed[i]) }
}

spec fn is_told(
  policy: Policy,
  waivers: [Waiver],
  stretch: Stretch,
  now: Moment,
  entry: Working,
) -> Bool {
  entry.worker == stretch.worker
    and entry.shift == stretch.id
    and entry.shifts == stretch.shifts
    and entry.since == stretch.start
    and is_full_warning(policy, waivers, stretch, now, entry.breaks_due)
    and entry.next_break == entry.breaks_due.first()
}
