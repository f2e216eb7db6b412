// Lemmas for the claims on `review`.
part of audit

proof fn others_leave_it_settled(
  shift: Shift,
  needs: [Requirement],
  charges: [Charge],
  others: [Charge],
) {
  require is_settled(shift, needs, charges), every other in others { other.shift != shift.id }
  claim is_settled(shift, needs, charges + others) and is_settled(shift, needs, others + charges)

  prove every need in needs { times_charged(shift.id, need, others) == 0 }
  prove every need in needs {
    times_charged(shift.id, need, charges + others) == times_charged(shift.id, need, charges)
  }

  prove every need in needs {
    times_charged(shift.id, need, others + charges) == times_charged(shift.id, need, charges)
  }
}

proof fn premiums_leave_times_charged(
  shift_id: Text,
  need: Requirement,
  charges: [Charge],
  capped: [Charge],
) {
  require capped.size == charges.size
  require every i, charge in charges {
    capped[i].shift == charge.shift and capped[i].shortfall.need == charge.shortfall.need
  }

  claim times_charged(shift_id, need, capped) == times_charged(shift_id, need, charges)
}
