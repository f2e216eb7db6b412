// Lemmas for the claims on `review`.
part of audit

proof fn others_leave_it_settled(
  shift: Shift,
  needs: [Requirement],
  charges: [Charge],
  others: [Charge],
) {
  require is_settled(shift, needs, charges), every other in others { other.shift != shift.id }
  claim is_settled(shift, needs, charges + others) and is_settled(shift, needs, others + charges)
}
