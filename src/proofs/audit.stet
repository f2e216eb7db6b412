// Lemmas for the claims on `review`.
part of audit

proof fn others_leave_it_settled(
  stretch: Stretch,
  needs: [Requirement],
  charges: [Charge],
  others: [Charge],
) {
  require is_settled(stretch, needs, charges), every other in others { other.shift != stretch.id }
  claim is_settled(stretch, needs, charges + others)
    and is_settled(stretch, needs, others + charges)
}

proof fn same_counts_leave_it_settled(
  stretch: Stretch,
  needs: [Requirement],
  before: [Charge],
  after: [Charge],
) {
  require is_settled(stretch, needs, before)
  require every need in needs {
    times_charged(stretch.id, need, after) == times_charged(stretch.id, need, before)
  }

  claim is_settled(stretch, needs, after)
}
