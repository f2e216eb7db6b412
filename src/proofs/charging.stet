// Why a stretch stays settled as the other stretches' charges are added.
part of charging

proof fn others_leave_it_settled(
  stretch: Stretch,
  needs: [Requirement],
  charges: [Charge],
  others: [Charge],
) {
  require is_settled(stretch, needs, charges), every other in others { other.shift != stretch.id }
  claim is_settled(stretch, needs, charges + others)
    and is_settled(stretch, needs, others + charges)
}
