// Says which charges are provisional, because later work could change them. Either:
// - The charge's stretch *may go on*. The worker is still working, or may yet come back.
// - The charge's day is *open*, so the worker may yet add a higher premium to it. That only matters
//   if the cap keeps the highest, and has a limit that applies to the charge.
import time
import ./policy { Kind, Policy }
import ./premiums { Workday, workday_of }
import ./stretches { Stretch }

// Whether a stretch's charges of each kind are provisional.
pub data Marks { meal: Bool, rest: Bool }

pub fn Marks.for_kind(self, kind: Kind) -> Bool {
  match kind {
    :meal => @meal
    :rest => @rest
  }
}

// The marks for each of the stretches.
pub fn find(policy: Policy, judged: [Stretch], now: Moment) -> List<Marks> {
  claim result.size == judged.size
  claim every at, stretch in judged {
    every kind: Kind {
      result[at].for_kind(kind) == is_provisional(policy, judged, now, stretch, kind)
    }
  }

  cap = policy.daily_cap
  open = if cap.keeps is :highest { open_days(policy, judged, now) } else { none }
  judged.map(stretch => {
    if may_go_on(policy, stretch, now) { return Marks { meal: true, rest: true } }
    is_day_open = open is some(days) and days.has(workday_of(policy, stretch))
    Marks {
      meal: is_day_open and cap.applies_to(:meal),
      rest: is_day_open and cap.applies_to(:rest),
    }
  })
}

fn may_go_on(policy: Policy, stretch: Stretch, now: Moment) -> Bool {
  if stretch.end is some(clock_out) { policy.joins(clock_out, now) } else { true }
}

data OpenDays {
  first: time.Date,        // A new stretch could begin on this day or a later one.
  going_on: Set<Workday>,  // Each of these has a stretch that may go on.
}

fn open_days(policy: Policy, judged: [Stretch], now: Moment) -> OpenDays {
  claim every day: Workday { result.has(day) == is_open(policy, judged, now, day) }

  going_on = judged
    .filter(stretch => may_go_on(policy, stretch, now))
    .map(stretch => workday_of(policy, stretch))
  OpenDays { first: policy.first_open_day(now), going_on: Set.of(going_on) }
}

fn OpenDays.has(self, day: Workday) -> Bool { day.date >= @first or @going_on.has(day) }

// The rule, for a charge of this kind to one of the judged stretches.
pub spec fn is_provisional(
  policy: Policy,
  judged: [Stretch],
  now: Moment,
  stretch: Stretch,
  kind: Kind,
) -> Bool {
  cap = policy.daily_cap
  limit = if kind is :meal { cap.meal_premiums } else { cap.rest_premiums }
  day = Workday { worker: stretch.worker, date: policy.day_of(stretch.start) }
  could_go_on(policy, stretch, now)
    or (cap.keeps is :highest
      and (cap.amount is not none or limit is not none)
      and is_open(policy, judged, now, day))
}

spec fn is_open(policy: Policy, judged: [Stretch], now: Moment, day: Workday) -> Bool {
  day.date >= policy.first_open_day(now) or any stretch in judged {
    stretch.worker == day.worker
      and policy.day_of(stretch.start) == day.date
      and could_go_on(policy, stretch, now)
  }
}

// This is what `may_go_on` is checked against, so it shares no code with it.
spec fn could_go_on(policy: Policy, stretch: Stretch, now: Moment) -> Bool {
  clock_out = stretch.end else return true
  policy.join_within is some(most) and now - clock_out <= most * 60s
}
