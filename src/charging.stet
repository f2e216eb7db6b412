// Turns the stretches' shortfalls into charges.
part proofs/charging

import ./policy { Cap, Policy }
import ./premiums {
  Charge, Workday, is_paid_fairly, is_within_cap, keeps_highest, pay_for, pays_most, workday_of,
}
import ./provisional { Marks, is_provisional }
import ./records { Waiver, WaiversByWorker }
import ./requirements { Requirement, owed }
import ./shortfalls { can_satisfy_all, is_best, is_true_of }
import ./stretches { Stretch }

// Every stretch's charges, as they'd be with no cap.
pub fn at_full_premiums(
  policy: Policy,
  by_worker: WaiversByWorker,
  judged: [Stretch],
  now: Moment,
) -> List<Charge> {
  spec waivers = by_worker.all

  proved require judged.all_distinct(stretch => stretch.id)
  claim every charge in result { is_charged_rightly(policy, waivers, judged, now, charge) }
  claim every stretch in judged {
    is_settled(stretch, due(policy, waivers, stretch, now), result)
  }

  marks = provisional.find(policy, judged, now)
  var uncapped = List<Charge>()
  for at, stretch in judged {
    invariant every charge in uncapped {
      any i in 0..at { charge.shift == judged[i].id }
    }

    invariant every i in 0..at {
      is_settled(judged[i], due(policy, waivers, judged[i], now), uncapped)
    }

    signed = by_worker.signed_by(stretch.worker)
    prove due(policy, signed, stretch, now) == due(policy, waivers, stretch, now) by {
      requirements.only_own_waivers_matter(policy, signed, waivers, stretch, stretch.length(now))
    }

    added = charges_to(policy, signed, stretch, now, marks[at])
    prove every i in 0..at {
      is_settled(judged[i], due(policy, waivers, judged[i], now), uncapped + added)
    } by {
      others_leave_it_settled(judged[i], due(policy, waivers, judged[i], now), uncapped, added)
    }

    // The earlier stretches' charges don't count as this one's either, since their ids differ.
    proof others_leave_it_settled(stretch, due(policy, waivers, stretch, now), added, uncapped)
    uncapped.append(added)
  }

  uncapped
}

fn charges_to(
  policy: Policy,
  waivers: [Waiver],
  stretch: Stretch,
  now: Moment,
  marks: Marks,
) -> List<Charge> {
  claim every charge in result {
    is_justified(policy, stretch, due(policy, waivers, stretch, now), charge)
      and charge.is_provisional == marks.for_kind(charge.shortfall.need.kind)
  }

  claim is_settled(stretch, due(policy, waivers, stretch, now), result)

  needs = requirements.earned(policy, waivers, stretch, stretch.length(now))
    .filter(need => stretch.end is not none or need.deadline < now)
  prove needs.all_distinct(need => need.rule)
  found = shortfalls.find(needs, stretch.breaks)
  charges = found.map(shortfall => {
    full_premium =
      pay_for(policy.premium_minutes.for_kind(shortfall.need.kind), stretch.hourly_rate)
    Charge {
      workday: workday_of(policy, stretch),
      shift: stretch.id,
      shifts: stretch.shifts,
      clock_in: stretch.start,
      shortfall,
      full_premium,
      premium: full_premium,
      is_provisional: marks.for_kind(shortfall.need.kind),
    }
  })

  prove every need in needs {
    times_charged(stretch.id, need, charges) == found.count(shortfall => shortfall.need == need)
  }

  charges
}

// Sorts the charges as they're listed, which is also the order that the cap takes as earliest.
pub fn cap_in_order(cap: Cap, take charges: List<Charge>) -> List<Charge> {
  claim every day: Workday { is_within_cap(cap, result, day) }
  claim every charge in result { is_paid_fairly(cap, result, charge) }
  claim if cap.keeps is :highest {
    keeps_highest(cap, result) and every day: Workday { pays_most(cap, result, day) }
  }

  claim every capped in result {
    any charge in old charges { capped == Charge { ..charge, premium: capped.premium } }
  }

  // The cap changes amounts and order, but not how often a requirement is charged.
  claim every id: Text {
    every need: Requirement {
      times_charged(id, need, result) == times_charged(id, need, old charges)
    }
  }

  claim every stretch: Stretch {
    every needs: List<Requirement> {
      if is_settled(stretch, needs, old charges) { is_settled(stretch, needs, result) }
    }
  }

  charges.sort_by(
    charge => (
      charge.workday.worker[..],
      charge.workday.date,
      charge.clock_in,
      charge.shortfall.need.deadline,
    )
  )
  capped = premiums.apply_cap(cap, charges)
  prove every id: Text {
    every need: Requirement {
      times_charged(id, need, capped) == times_charged(id, need, old charges)
    }
  } by {
    prove times_charged(id, need, charges) == times_charged(id, need, old charges)
  }

  capped
}

// One of the stretches justifies the charge, which is provisional just if it should be.
pub spec fn is_charged_rightly(
  policy: Policy,
  waivers: [Waiver],
  judged: [Stretch],
  now: Moment,
  charge: Charge,
) -> Bool {
  any stretch in judged {
    is_justified(policy, stretch, due(policy, waivers, stretch, now), charge)
      and charge.is_provisional
        == is_provisional(policy, judged, now, stretch, charge.shortfall.need.kind)
  }
}

// All that a stretch earned, once it has ended. Until then, only those whose deadlines have
// passed.
pub spec fn due(policy: Policy, waivers: [Waiver], stretch: Stretch, now: Moment) -> [Requirement] {
  length = stretch.timeline.worked_by(stretch.end else now)
  owed(policy, waivers, stretch, length)
    .filter(need => stretch.end is not none or need.deadline < now)
}

// The charge is for one of this stretch's requirements, at its rate, and they can't all be
// satisfied.
spec fn is_justified(
  policy: Policy,
  stretch: Stretch,
  needs: [Requirement],
  charge: Charge,
) -> Bool {
  minutes = if charge.shortfall.need.kind is :meal {
    policy.premium_minutes.meal
  } else {
    policy.premium_minutes.rest
  }

  charge.shift == stretch.id
    and charge.shifts == stretch.shifts
    and charge.clock_in == stretch.start
    and charge.workday.worker == stretch.worker
    and charge.workday.date == policy.day_of(stretch.start)
    and charge.full_premium == pay_for(minutes, stretch.hourly_rate)
    and needs.has(charge.shortfall.need)
    and is_true_of(charge.shortfall.fault, charge.shortfall.need, stretch.breaks)
    and not can_satisfy_all(needs, stretch.breaks)
}

// There's one charge for each requirement that the best pairing leaves out, and none for the rest.
pub spec fn is_settled(stretch: Stretch, needs: [Requirement], charges: [Charge]) -> Bool {
  any pairs: List<Size?> {
    is_best(needs, stretch.breaks, pairs) and every r, need in needs {
      times_charged(stretch.id, need, charges) == Int(pairs[r] is none)
    }
  }
}

spec fn times_charged(id: Text, need: Requirement, charges: [Charge]) -> Int {
  charges.count(charge => charge.shift == id and charge.shortfall.need == need)
}
