// What the employer has promised: which shifts earn which breaks, and what a missed one costs.

pub type Kind = meal | rest

// Up to a year, so that a deadline is always a real date.
pub type Minutes = Int where 0 <= it <= 525_600

// One break, and the shift lengths that earn it.
pub data Rule {
  name: Text,
  kind: Kind,
  shifts_over: Minutes,
  shifts_up_to: Minutes? = none,
  lasts: Minutes,
  // The break must begin this long after clock-in. Both ends count as on time.
  begin_from: Minutes = 0,
  begin_by: Minutes,
}
  where not name.is_blank(), "name can't be blank",
    lasts > 0, "lasts must be at least 1",
    begin_from <= begin_by, "begin_from is after begin_by",
    if shifts_up_to is some(limit) { shifts_over < limit } else { true },
    "shifts_up_to must be above shifts_over"

pub fn Rule.is_earned_by(self, length: Duration) -> Bool {
  if @shifts_up_to is some(limit) and length > limit * 1m { return false }
  length > @shifts_over * 1m
}
