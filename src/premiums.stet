// Prices shortfalls, and keeps each worker's day under the cap.
part proofs/premiums

import time
import ./policy { Amount, Cap, Keeps, Kind, Money, PaidMinutes, Policy }
import ./records { HourlyRate }
import ./shortfalls { Shortfall }
import ./stretches { Stretch }

pub data Workday { worker: Text, date: time.Date }

pub fn workday_of(policy: Policy, stretch: Stretch) -> Workday {
  Workday { worker: stretch.worker, date: policy.day_of(stretch.start) }
}

// A shortfall and what it costs.
pub data Charge {
  workday: Workday,
  shift: Text,         // The first of `shifts`.
  shifts: List<Text>,  // The ids of the stretch's shifts, in order.
  clock_in: Moment,
  shortfall: Shortfall,
  full_premium: Amount,  // What it would cost with no cap.
  premium: Amount,
  is_provisional: Bool = false,  // Later work may yet change this.
}

// The pay for this many minutes, to the nearest cent. Half a cent goes to the worker.
pub fn pay_for(minutes: PaidMinutes, rate: HourlyRate) -> Amount {
  // A cent is 100 of a rate's units, and an hour is 60 minutes.
  claim -3000 < result.units * 6000 - rate.units * minutes <= 3000

  Money.units((rate.units * minutes + 3000) / 6000)
}

// Sets each premium to as much of the full one as its day's cap has left when its turn comes.
pub fn apply_cap(cap: Cap, charges: [Charge]) -> List<Charge> {
  claim every day: Workday { is_within_cap(cap, result, day) }
  claim every charge in result { is_paid_fairly(cap, result, charge) }
  claim result.size == charges.size
  claim every i in 0..charges.size {
    result[i] == Charge { ..charges[i], premium: result[i].premium }
  }

  claim if cap.keeps is :highest { keeps_highest(cap, result) }
  claim if cap.keeps is :highest {
    every day: Workday { pays_most(cap, result, day) }
  } by {
    highest_pays_most(cap, result)
  }

  var capped = charges.map(charge => Charge { ..charge, premium: 0 })
  var allowances = Map<Workday, Cap>()
  order = turns(cap.keeps, charges)
  for done, at in order {
    invariant capped.size == charges.size
    invariant every i in 0..charges.size {
      capped[i] == Charge { ..charges[i], premium: capped[i].premium }
    }

    invariant every t in done..order.size { capped[order[t]].premium == 0 }
    invariant every t in 0..done { is_paid_fairly(cap, capped, capped[order[t]]) }
    invariant every t in 0..done { is_whole_or_last(cap, capped, capped[order[t]]) }
    invariant every t in 0..done {
      every s in 0..t {
        is_served_first(cap, capped, capped[order[s]], capped[order[t]])
      }
    }

    invariant every day: Workday { is_left(allowances.get(day) else cap, cap, capped, day) }

    charge = charges[at]
    var allowance = allowances.get(charge.workday) else cap
    capped[at].premium = spend(edit allowance, charge.kind(), charge.full_premium)
    allowances[charge.workday] = allowance
  }

  capped
}

// The charges' positions, in the order that the cap goes to them. Ties stay in the order given.
fn turns(keeps: Keeps, charges: [Charge]) -> List<Size> {
  claim result.size == charges.size and result.all_distinct(at => at)
  claim every at in result { at < charges.size }
  claim every at in 0..charges.size { result.has(at) }
  claim if keeps is :highest {
    every t in 0..result.size {
      every s in 0..t {
        charges[result[s]].full_premium >= charges[result[t]].full_premium
      }
    }
  }

  var order: List<Size> = List.filled_by(charges.size, at => at)
  if keeps is :highest { order.sort_by_int(at => -charges[at].full_premium.units) }
  order
}

// Takes as much of one premium as the allowance has room for.
fn spend(edit allowance: Cap, kind: Kind, full: Amount) -> Amount {
  premium = min(full, allowance.amount else full)
  if premium == 0 or allowance.premiums(kind) == 0 { return 0 }

  if edit allowance.amount is some(amount) { amount -= premium }
  match kind {
    :meal => if edit allowance.meal_premiums is some(count) { count -= 1 }
    :rest => if edit allowance.rest_premiums is some(count) { count -= 1 }
  }

  premium
}

pub fn Charge.kind(self) -> Kind { @shortfall.need.kind }

pub spec fn is_within_cap(cap: Cap, charges: [Charge], day: Workday) -> Bool {
  (if cap.amount is some(most) { cents_paid(charges, day) <= most.units })
    and (if cap.meal_premiums is some(most) { premiums_paid(charges, day, :meal) <= most })
    and (if cap.rest_premiums is some(most) { premiums_paid(charges, day, :rest) <= most })
}

// It's paid in full, or else it's paid less and its day has reached a limit that applies to it.
pub spec fn is_paid_fairly(cap: Cap, charges: [Charge], charge: Charge) -> Bool {
  if charge.premium >= charge.full_premium { return charge.premium == charge.full_premium }
  if cap.amount is some(most) and cents_paid(charges, charge.workday) == most.units { return true }
  kind = charge.shortfall.need.kind
  limit = if kind is :meal { cap.meal_premiums } else { cap.rest_premiums }
  limit is some(most) and premiums_paid(charges, charge.workday, kind) == most
}

// No other choice of premiums for these shortfalls pays more for the day, and stays within its cap.
pub spec fn pays_most(cap: Cap, charges: [Charge], day: Workday) -> Bool {
  every rival: List<Charge> {
    if is_repricing(rival, charges) and is_within_cap(cap, rival, day) {
      cents_paid(rival, day) <= cents_paid(charges, day)
    }
  }
}

// The same charges, each at anything up to its full premium.
spec fn is_repricing(rival: [Charge], charges: [Charge]) -> Bool {
  rival.size == charges.size and every i, charge in charges {
    rival[i] == Charge { ..charge, premium: rival[i].premium }
      and rival[i].premium <= charge.full_premium
  }
}

// Each premium is served before any that's lower, and only the amount leaves one paid in part.
pub spec fn keeps_highest(cap: Cap, charges: [Charge]) -> Bool {
  every charge in charges {
    is_whole_or_last(cap, charges, charge) and every other in charges {
      if charge.full_premium > other.full_premium { is_served_first(cap, charges, charge, other) }
    }
  }
}

// It's paid in full or not at all, unless its day has reached the amount.
spec fn is_whole_or_last(cap: Cap, charges: [Charge], charge: Charge) -> Bool {
  if 0 < charge.premium < charge.full_premium {
    cap.amount is some(most) and cents_paid(charges, charge.workday) == most.units
  }
}

// If it's cut and the other is paid, that's only because its own kind's number has run out.
spec fn is_served_first(cap: Cap, charges: [Charge], charge: Charge, other: Charge) -> Bool {
  kind = charge.shortfall.need.kind
  limit = if kind is :meal { cap.meal_premiums } else { cap.rest_premiums }
  if charge.workday == other.workday
      and charge.premium < charge.full_premium
      and other.premium > 0 {
    other.shortfall.need.kind != kind
      and charge.premium == 0
      and limit is some(most)
      and premiums_paid(charges, charge.workday, kind) == most
  }
}

pub spec fn cents_paid(charges: [Charge], day: Workday) -> Int {
  charges.sum(charge => if charge.workday == day { charge.premium.units } else { 0 })
}

pub spec fn premiums_paid(charges: [Charge], day: Workday, kind: Kind) -> Int {
  charges.count(
    charge => charge.workday == day and charge.shortfall.need.kind == kind and charge.premium > 0
  )
}

// The allowance is the cap, less what the day has been paid.
spec fn is_left(allowance: Cap, cap: Cap, charges: [Charge], day: Workday) -> Bool {
  is_reduced(allowance.meal_premiums, cap.meal_premiums, premiums_paid(charges, day, :meal))
    and is_reduced(allowance.rest_premiums, cap.rest_premiums, premiums_paid(charges, day, :rest))
    and if cap.amount is some(most) {
      allowance.amount is some(left) and left.units == most.units - cents_paid(charges, day)
    } else {
      allowance.amount is none
    }
}

spec fn is_reduced(count: Size?, limit: Size?, paid: Int) -> Bool {
  if limit is some(most) { count is some(left) and left == most - paid } else { count is none }
}
