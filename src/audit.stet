// The library's entry point. It uses no files and no clock.
part proofs/audit

import ./deadlines { NextBreak, is_full_warning }
import ./mistakes { Mistake, can_be_true }
import ./policy { Cap, Money, Policy }
import ./premiums {
  Charge, Workday, is_paid_fairly, is_within_cap, keeps_highest, pay_for, pays_most, workday_of,
}
import ./provisional { Marks, is_provisional }
import ./records { Shift, Waiver, is_during }
import ./requirements { Requirement, owed }
import ./shortfalls { can_satisfy_all, is_best, is_true_of }
import ./stretches { Stretch, are_stretches_of }

pub data Findings {
  charges: List<Charge>,         // In order of worker, day, clock-in and deadline.
  still_working: List<Working>,  // In the order that the shifts they're still on were given.
}

pub data Working {
  worker: Text,
  shift: Text,  // The first of `shifts`.
  shifts: List<Text>,
  since: Moment,
  next_break: NextBreak?,  // The first of `breaks_due`.
  // In order of deadline, then of which is owed soonest, then as the policy lists them.
  breaks_due: List<NextBreak>,
}

pub data BadRecords { mistakes: List<Mistake> }

// Prices every shortfall as of `now`, and gives every deadline of each stretch that hasn't ended.
pub fn review(policy: Policy, shifts: [Shift], waivers: [Waiver], now: Moment) -> Findings
    fails BadRecords {
  claim fails == not can_be_true(policy.rules, shifts, waivers, now)

  // A break that was entered twice never counts twice, even if it's on two of the worker's shifts.
  claim if succeeds {
    every moment: Moment { is_nobody_on_two_breaks(shifts, moment) }
  }

  // A mistyped date is never priced as days of work.
  claim if succeeds {
    every shift in shifts {
      if shift.end is some(end) { end.micros() - shift.start.micros() <= 86_400_000_000 }
    }
  }

  // The days are the policy's own, so no caller can split one in two.
  claim if succeeds {
    every charge in result.charges { charge.workday.date == policy.day_of(charge.clock_in) }
  }

  // A worker's premiums for a day never exceed the cap, and none is cut unless it's been reached.
  claim if succeeds {
    every day: Workday { is_within_cap(policy.daily_cap, result.charges, day) }
  }

  claim if succeeds {
    every charge in result.charges { is_paid_fairly(policy.daily_cap, result.charges, charge) }
  }

  // With `:highest`, no other choice of premiums within the cap would pay a worker more for a day.
  claim if succeeds and policy.daily_cap.keeps is :highest {
    every day: Workday { pays_most(policy.daily_cap, result.charges, day) }
  }

  claim if succeeds and policy.daily_cap.keeps is :highest {
    keeps_highest(policy.daily_cap, result.charges)
  }

  // The claims below are about these stretches.
  claim if succeeds {
    are_stretches_of(stretches.find(policy, shifts, now), policy, shifts, now)
  }

  // Nothing is charged to a stretch if some valid pairing satisfies all of its requirements.
  claim if succeeds {
    every charge in result.charges {
      any stretch in stretches.find(policy, shifts, now) {
        is_justified(policy, stretch, due(policy, waivers, stretch, now), charge)
          and charge.is_provisional == is_provisional(
            policy,
            stretches.find(policy, shifts, now),
            now,
            stretch,
            charge.shortfall.need.kind,
          )
      }
    }
  }

  // Each requirement that the best pairing leaves out is charged for once, and no other is.
  claim if succeeds {
    every stretch in stretches.find(policy, shifts, now) {
      is_settled(stretch, due(policy, waivers, stretch, now), result.charges)
    }
  }

  // Everyone who is still working is listed, and nobody else, with every deadline they could miss.
  claim if succeeds {
    are_all_told(policy, waivers, stretches.find(policy, shifts, now), now, result.still_working)
  }

  found = mistakes.find(policy.rules, shifts, waivers, now)
  if not found.is_empty() { fail BadRecords { mistakes: found } }

  judged = stretches.find(policy, shifts, now)
  marks = provisional.find(policy, judged, now)
  by_worker = waivers.group_by(waiver => waiver.worker)
  var uncapped = List<Charge>(), still_working = List<Working>()
  for at, stretch in judged {
    invariant every charge in uncapped {
      any done in judged {
        is_justified(policy, done, due(policy, waivers, done, now), charge)
          and charge.is_provisional
            == is_provisional(policy, judged, now, done, charge.shortfall.need.kind)
      }
    }

    invariant every charge in uncapped {
      any i in 0..at { charge.shift == judged[i].id }
    }

    invariant every i in 0..at {
      is_settled(judged[i], due(policy, waivers, judged[i], now), uncapped)
    }

    signed: [Waiver] = by_worker.get(stretch.worker) else []
    prove due(policy, signed, stretch, now) == due(policy, waivers, stretch, now) by {
      requirements.only_own_waivers_matter(policy, signed, waivers, stretch, stretch.length(now))
    }

    added = uncapped_charges(policy, signed, stretch, now, marks[at])
    prove every i in 0..at {
      is_settled(judged[i], due(policy, waivers, judged[i], now), uncapped + added)
    } by {
      others_leave_it_settled(judged[i], due(policy, waivers, judged[i], now), uncapped, added)
    }

    // Nor do the earlier stretches' charges count as this one's, since their ids differ.
    proof others_leave_it_settled(stretch, due(policy, waivers, stretch, now), added, uncapped)
    uncapped.append(added)
    if stretch.end is none {
      breaks_due = deadlines.breaks_due(policy, signed, stretch, now)
      proof deadlines.only_own_waivers_matter(policy, signed, waivers, stretch, now, breaks_due)
      still_working.push(Working {
        worker: stretch.worker,
        shift: stretch.id,
        shifts: stretch.shifts,
        since: stretch.start,
        next_break: breaks_due.first(),
        breaks_due,
      })
    }
  }

  spec before = uncapped
  charges = cap_in_order(policy.daily_cap, uncapped)
  prove every stretch in judged {
    is_settled(stretch, due(policy, waivers, stretch, now), charges)
  } by {
    // The cap changes amounts and order, but not how often a requirement is charged.
    same_counts_leave_it_settled(stretch, due(policy, waivers, stretch, now), before, charges)
  }

  Findings { charges, still_working }
}

// Sorts the charges as they're listed, which is also the order that the cap takes as earliest.
fn cap_in_order(cap: Cap, take charges: List<Charge>) -> List<Charge> {
  claim every day: Workday { is_within_cap(cap, result, day) }
  claim every charge in result { is_paid_fairly(cap, result, charge) }
  claim if cap.keeps is :highest {
    keeps_highest(cap, result) and every day: Workday { pays_most(cap, result, day) }
  }

  claim every capped in result {
    any charge in old charges { capped == Charge { ..charge, premium: capped.premium } }
  }

  claim every id: Text {
    every need: Requirement {
      times_charged(id, need, result) == times_charged(id, need, old charges)
    }
  }

  charges.sort_by(
    charge => (
      charge.workday.worker[..],
      charge.workday.date,
      charge.clock_in,
      charge.shortfall.need.deadline,
    )
  )
  capped = premiums.apply_cap(cap, charges)
  prove every id: Text {
    every need: Requirement {
      times_charged(id, need, capped) == times_charged(id, need, old charges)
    }
  } by {
    prove times_charged(id, need, charges) == times_charged(id, need, old charges)
  }

  capped
}

pub fn Findings.total(self) -> Money {
  claim result.units == @charges.sum(charge => charge.premium.units)

  @charges.sum(charge => charge.premium)
}

fn uncapped_charges(
  policy: Policy,
  waivers: [Waiver],
  stretch: Stretch,
  now: Moment,
  marks: Marks,
) -> List<Charge> {
  claim every charge in result {
    is_justified(policy, stretch, due(policy, waivers, stretch, now), charge)
      and charge.is_provisional == marks.for_kind(charge.shortfall.need.kind)
  }

  claim is_settled(stretch, due(policy, waivers, stretch, now), result)

  needs = requirements.earned(policy, waivers, stretch, stretch.length(now))
    .filter(need => stretch.end is not none or need.deadline < now)
  prove needs.all_distinct(need => need.rule)
  found = shortfalls.find(needs, stretch.breaks)
  charges = found.map(shortfall => {
    full_premium =
      pay_for(policy.premium_minutes.for_kind(shortfall.need.kind), stretch.hourly_rate)
    Charge {
      workday: workday_of(policy, stretch),
      shift: stretch.id,
      shifts: stretch.shifts,
      clock_in: stretch.start,
      shortfall,
      full_premium,
      premium: full_premium,
      is_provisional: marks.for_kind(shortfall.need.kind),
    }
  })

  prove every need in needs {
    times_charged(stretch.id, need, charges) == found.count(shortfall => shortfall.need == need)
  }

  charges
}

spec fn is_nobody_on_two_breaks(shifts: [Shift], moment: Moment) -> Bool {
  every i, shift in shifts {
    every j, other in shifts {
      every b, first in shift.breaks {
        every c, second in other.breaks {
          if shift.worker == other.worker
              and is_during(first, moment)
              and is_during(second, moment) {
            i == j and b == c
          }
        }
      }
    }
  }
}

// All that a stretch earned, once it has ended. Until then, only those whose deadlines have
// passed.
spec fn due(policy: Policy, waivers: [Waiver], stretch: Stretch, now: Moment) -> [Requirement] {
  length = stretch.timeline.worked_by(stretch.end else now)
  owed(policy, waivers, stretch, length)
    .filter(need => stretch.end is not none or need.deadline < now)
}

// The charge is for one of this stretch's requirements, at its rate, and they can't all be
// satisfied.
spec fn is_justified(
  policy: Policy,
  stretch: Stretch,
  needs: [Requirement],
  charge: Charge,
) -> Bool {
  minutes = if charge.shortfall.need.kind is :meal {
    policy.premium_minutes.meal
  } else {
    policy.premium_minutes.rest
  }

  charge.shift == stretch.id
    and charge.shifts == stretch.shifts
    and charge.clock_in == stretch.start
    and charge.workday.worker == stretch.worker
    and charge.workday.date == policy.day_of(stretch.start)
    and charge.full_premium == pay_for(minutes, stretch.hourly_rate)
    and needs.has(charge.shortfall.need)
    and is_true_of(charge.shortfall.fault, charge.shortfall.need, stretch.breaks)
    and not can_satisfy_all(needs, stretch.breaks)
}

// There's one charge for each requirement that the best pairing leaves out, and none for the rest.
spec fn is_settled(stretch: Stretch, needs: [Requirement], charges: [Charge]) -> Bool {
  any pairs: List<Size?> {
    is_best(needs, stretch.breaks, pairs) and every r, need in needs {
      times_charged(stretch.id, need, charges) == Int(pairs[r] is none)
    }
  }
}

spec fn times_charged(id: Text, need: Requirement, charges: [Charge]) -> Int {
  charges.count(charge => charge.shift == id and charge.shortfall.need == need)
}

spec fn are_all_told(
  policy: Policy,
  waivers: [Waiver],
  judged: [Stretch],
  now: Moment,
  listed: [Working],
) -> Bool {
  unended = judged.filter(stretch => stretch.end is none)
  listed.size == unended.size
    and every i, stretch in unended { is_told(policy, waivers, stretch, now, listed[i]) }
}

spec fn is_told(
  policy: Policy,
  waivers: [Waiver],
  stretch: Stretch,
  now: Moment,
  entry: Working,
) -> Bool {
  entry.worker == stretch.worker
    and entry.shift == stretch.id
    and entry.shifts == stretch.shifts
    and entry.since == stretch.start
    and is_full_warning(policy, waivers, stretch, now, entry.breaks_due)
    and entry.next_break == entry.breaks_due.first()
}
