// Why paying the highest premiums first pays the most.
//
// If the day has reached its amount, nothing can pay more. Otherwise each kind has a bar, which is
// its highest premium that was cut. Take the bar off each premium that's paid, and no rival does
// better on any one charge. Nor can a rival pay more premiums of a kind that has a bar.
part of premiums

proof fn highest_pays_most(cap: Cap, charges: [Charge]) {
  require keeps_highest(cap, charges)
  require every charge in charges { is_paid_fairly(cap, charges, charge) }
  claim every day: Workday { pays_most(cap, charges, day) }

  prove every day: Workday {
    every rival: List<Charge> {
      if is_repricing(rival, charges) and is_within_cap(cap, rival, day) {
        cents_paid(rival, day) <= cents_paid(charges, day)
      }
    }
  } by {
    beats_rival(cap, charges, rival, day)
  }
}

proof fn beats_rival(cap: Cap, charges: [Charge], rival: [Charge], day: Workday) {
  require keeps_highest(cap, charges)
  require every charge in charges { is_paid_fairly(cap, charges, charge) }
  require is_repricing(rival, charges), is_within_cap(cap, rival, day)
  claim cents_paid(rival, day) <= cents_paid(charges, day)

  if cap.amount is some(most) and cents_paid(charges, day) == most.units { return }
  meal_bar = bar(charges, day, :meal)
  rest_bar = bar(charges, day, :rest)
  prove meal_bar == 0 or premiums_paid(rival, day, :meal) <= premiums_paid(charges, day, :meal)
  prove rest_bar == 0 or premiums_paid(rival, day, :rest) <= premiums_paid(charges, day, :rest)
  prove every charge in charges { is_split_by(charge, day, :meal, meal_bar) }
  prove every charge in charges { is_split_by(charge, day, :rest, rest_bar) }
  gains_nothing_over_bars(charges, rival, day, meal_bar, rest_bar)
}

proof fn gains_nothing_over_bars(
  charges: [Charge],
  rival: [Charge],
  day: Workday,
  meal_bar: Int,
  rest_bar: Int,
) {
  require is_repricing(rival, charges), meal_bar >= 0, rest_bar >= 0
  require every charge in charges {
    is_split_by(charge, day, :meal, meal_bar) and is_split_by(charge, day, :rest, rest_bar)
  }

  claim over_bars(rival, day, meal_bar, rest_bar) <= over_bars(charges, day, meal_bar, rest_bar)

  if charges.size == 0 { return }
  last = charges.size - 1
  gains_nothing_over_bars(charges[..last], rival[..last], day, meal_bar, rest_bar)
}

spec fn over_bars(charges: [Charge], day: Workday, meal_bar: Int, rest_bar: Int) -> Int {
  cents_paid(charges, day)
    - meal_bar * premiums_paid(charges, day, :meal)
    - rest_bar * premiums_paid(charges, day, :rest)
}

// Premiums above the bar are paid in full, and those below it not at all.
spec fn is_split_by(charge: Charge, day: Workday, kind: Kind, cents: Int) -> Bool {
  if charge.workday == day and charge.shortfall.need.kind == kind {
    if charge.premium > 0 {
      charge.premium == charge.full_premium and charge.full_premium.units >= cents
    } else {
      charge.full_premium.units <= cents
    }
  }
}

// In cents. It's 0 if none of the kind was cut.
spec fn bar(charges: [Charge], day: Workday, kind: Kind) -> Int {
  claim result >= 0
  claim every charge in charges { cents_if_cut(charge, day, kind) <= result }
  claim result == 0 or any charge in charges { cents_if_cut(charge, day, kind) == result }

  last = charges.last() else return 0
  max(bar(charges[..charges.size - 1], day, kind), cents_if_cut(last, day, kind))
}

spec fn cents_if_cut(charge: Charge, day: Workday, kind: Kind) -> Int {
  is_own = charge.workday == day and charge.shortfall.need.kind == kind
  if is_own and charge.premium < charge.full_premium { charge.full_premium.units } else { 0 }
}
