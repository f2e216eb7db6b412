// The library's entry point. It uses no files and no clock.
part proofs/audit

import ./deadlines { NextBreak, is_full_warning }
import ./mistakes { Mistake, can_be_true }
import ./policy { Cap, Money, Policy }
import ./premiums { Charge, Workday, is_paid_fairly, is_within_cap, pay_for }
import ./records { Break, Shift, Waiver }
import ./requirements { Requirement, owed }
import ./shortfalls { can_satisfy_all, is_best, is_true_of }

pub data Findings {
  charges: List<Charge>,         // In order of worker, day, clock-in and deadline.
  still_working: List<Working>,  // In the order that the shifts were given.
}

pub data Working {
  worker: Text,
  shift: Text,
  since: Moment,
  next_break: NextBreak?,  // The first of `breaks_due`.
  // In order of deadline, then of which is owed soonest, then as the policy lists them.
  breaks_due: List<NextBreak>,
}

pub data BadRecords { mistakes: List<Mistake> }

// Prices every shortfall as of `now`, and gives every deadline of each shift that hasn't ended.
pub fn review(policy: Policy, shifts: [Shift], waivers: [Waiver], now: Moment) -> Findings
    fails BadRecords {
  claim fails == not can_be_true(policy.rules, shifts, waivers, now)

  // A break that was entered twice never counts twice, even if it's on two of the worker's shifts.
  claim if succeeds {
    every moment: Moment { is_nobody_on_two_breaks(shifts, moment) }
  }

  // The days are the policy's own, so no caller can split one in two.
  claim if succeeds {
    every charge in result.charges { charge.workday.date == policy.day_of(charge.clock_in) }
  }

  // A worker's premiums for a day never exceed the cap, and none is cut unless it's been reached.
  claim if succeeds {
    every day: Workday { is_within_cap(policy.daily_cap, result.charges, day) }
  }

  claim if succeeds {
    every charge in result.charges { is_paid_fairly(policy.daily_cap, result.charges, charge) }
  }

  // Nothing is charged to a shift if some valid pairing satisfies all of its requirements.
  claim if succeeds {
    every charge in result.charges {
      any shift in shifts {
        is_justified(policy, shift, due(policy, waivers, shift, now), charge)
      }
    }
  }

  // Each requirement that the best pairing leaves out is charged for once, and no other is.
  claim if succeeds {
    every shift in shifts {
      is_settled(shift, due(policy, waivers, shift, now), result.charges)
    }
  }

  // Everyone who is still working is listed, and nobody else, with every deadline they could miss.
  claim if succeeds {
    are_all_told(policy, waivers, shifts, now, result.still_working)
  }

  found = mistakes.find(policy.rules, shifts, waivers, now)
  if not found.is_empty() { fail BadRecords { mistakes: found } }

  by_worker = waivers.group_by(waiver => waiver.worker)
  var uncapped = List<Charge>(), still_working = List<Working>()
  for at, shift in shifts {
    invariant every charge in uncapped {
      any done in shifts {
        is_justified(policy, done, due(policy, waivers, done, now), charge)
      }
    }

    invariant every charge in uncapped {
      any i in 0..at { charge.shift == shifts[i].id }
    }

    invariant every i in 0..at {
      is_settled(shifts[i], due(policy, waivers, shifts[i], now), uncapped)
    }

    invariant are_all_told(policy, waivers, shifts[..at], now, still_working)

    signed: [Waiver] = by_worker.get(shift.worker) else []
    prove due(policy, signed, shift, now) == due(policy, waivers, shift, now) by {
      requirements.only_own_waivers_matter(policy, signed, waivers, shift, shift.length(now))
    }

    added = uncapped_charges(policy, signed, shift, now)
    prove every i in 0..at {
      is_settled(shifts[i], due(policy, waivers, shifts[i], now), uncapped + added)
    } by {
      others_leave_it_settled(shifts[i], due(policy, waivers, shifts[i], now), uncapped, added)
    }

    // Nor do the earlier shifts' charges count as this one's, since their ids differ.
    proof others_leave_it_settled(shift, due(policy, waivers, shift, now), added, uncapped)
    uncapped.append(added)
    if shift.end is none {
      breaks_due = deadlines.breaks_due(policy, signed, shift, now)
      proof deadlines.only_own_waivers_matter(policy, signed, waivers, shift, now, breaks_due)
      still_working.push(Working {
        worker: shift.worker,
        shift: shift.id,
        since: shift.start,
        next_break: breaks_due.first(),
        breaks_due,
      })
    }
  }

  charges = cap_in_order(policy.daily_cap, uncapped)
  Findings { charges, still_working }
}

// Sorts the charges, so that each day's cap goes to its earliest shift, whatever is worked later.
fn cap_in_order(cap: Cap, take charges: List<Charge>) -> List<Charge> {
  claim every day: Workday { is_within_cap(cap, result, day) }
  claim every charge in result { is_paid_fairly(cap, result, charge) }
  claim every capped in result {
    any charge in old charges { capped == Charge { ..charge, premium: capped.premium } }
  }

  claim every shift_id: Text {
    every need: Requirement {
      times_charged(shift_id, need, result) == times_charged(shift_id, need, old charges)
    }
  }

  charges.sort_by(
    charge => (
      charge.workday.worker[..],
      charge.workday.date,
      charge.clock_in,
      charge.shortfall.need.deadline,
    )
  )
  capped = premiums.apply_cap(cap, charges)
  prove every shift_id: Text {
    every need: Requirement {
      times_charged(shift_id, need, capped) == times_charged(shift_id, need, old charges)
    }
  } by {
    prove times_charged(shift_id, need, charges) == times_charged(shift_id, need, old charges)
  }

  capped
}

pub fn Findings.total(self) -> Money {
  claim result.units == @charges.sum(charge => charge.premium.units)

  @charges.sum(charge => charge.premium)
}

fn uncapped_charges(policy: Policy, waivers: [Waiver], shift: Shift, now: Moment) -> List<Charge> {
  claim every charge in result {
    is_justified(policy, shift, due(policy, waivers, shift, now), charge)
  }

  claim is_settled(shift, due(policy, waivers, shift, now), result)

  needs = requirements.earned(policy, waivers, shift, shift.length(now))
    .filter(need => shift.end is not none or need.deadline < now)
  prove needs.all_distinct(need => need.rule)
  found = shortfalls.find(needs, shift.breaks)
  charges = found.map(shortfall => {
    full_premium = pay_for(policy.premium_minutes.for_kind(shortfall.need.kind), shift.hourly_rate)
    Charge {
      workday: Workday { worker: shift.worker, date: policy.day_of(shift.start) },
      shift: shift.id,
      clock_in: shift.start,
      shortfall,
      full_premium,
      premium: full_premium,
      is_provisional: shift.end is none,
    }
  })

  prove every need in needs {
    times_charged(shift.id, need, charges) == found.count(shortfall => shortfall.need == need)
  }

  charges
}

spec fn is_nobody_on_two_breaks(shifts: [Shift], moment: Moment) -> Bool {
  every i, shift in shifts {
    every j, other in shifts {
      every b, first in shift.breaks {
        every c, second in other.breaks {
          if shift.worker == other.worker
              and is_during(first, moment)
              and is_during(second, moment) {
            i == j and b == c
          }
        }
      }
    }
  }
}

spec fn is_during(taken: Break, moment: Moment) -> Bool {
  taken.start <= moment and (if taken.end is some(end) { moment < end })
}

// All that a finished shift earned. Of one that's going on, only those whose deadlines have passed.
spec fn due(policy: Policy, waivers: [Waiver], shift: Shift, now: Moment) -> [Requirement] {
  length = (shift.end else now) - shift.start
  owed(policy, waivers, shift, length).filter(need => shift.end is not none or need.deadline < now)
}

// The charge is for one of this shift's requirements, at its rate, and they can't all be satisfied.
spec fn is_justified(policy: Policy, shift: Shift, needs: [Requirement], charge: Charge) -> Bool {
  minutes = if charge.shortfall.need.kind is :meal {
    policy.premium_minutes.meal
  } else {
    policy.premium_minutes.rest
  }

  charge.shift == shift.id
    and charge.clock_in == shift.start
    and charge.workday.worker == shift.worker
    and charge.workday.date == policy.day_of(shift.start)
    and charge.full_premium == pay_for(minutes, shift.hourly_rate)
    and charge.is_provisional == (shift.end is none)
    and needs.has(charge.shortfall.need)
    and is_true_of(charge.shortfall.fault, charge.shortfall.need, shift.breaks)
    and not can_satisfy_all(needs, shift.breaks)
}

// There's one charge for each requirement that the best pairing leaves out, and none for the rest.
spec fn is_settled(shift: Shift, needs: [Requirement], charges: [Charge]) -> Bool {
  any pairs: List<Size?> {
    is_best(needs, shift.breaks, pairs) and every r, need in needs {
      times_charged(shift.id, need, charges) == Int(pairs[r] is none)
    }
  }
}

spec fn times_charged(shift_id: Text, need: Requirement, charges: [Charge]) -> Int {
  charges.count(charge => charge.shift == shift_id and charge.shortfall.need == need)
}

spec fn are_all_told(
  policy: Policy,
  waivers: [Waiver],
  shifts: [Shift],
  now: Moment,
  listed: [Working],
) -> Bool {
  open = shifts.filter(shift => shift.end is none)
  listed.size == open.size
    and every i, shift in open { is_told(policy, waivers, shift, now, listed[i]) }
}

spec fn is_told(
  policy: Policy,
  waivers: [Waiver],
  shift: Shift,
  now: Moment,
  entry: Working,
) -> Bool {
  entry.worker == shift.worker
    and entry.shift == shift.id
    and entry.since == shift.start
    and is_full_warning(policy, waivers, shift, now, entry.breaks_due)
    and entry.next_break == entry.breaks_due.first()
}
