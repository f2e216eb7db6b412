// Finds the days that later work could still add a shortfall to.
import time
import ./policy { Policy }
import ./premiums { Workday }
import ./stretches { Stretch }

pub data OpenDays {
  first: time.Date,        // A new stretch could begin on this day or a later one.
  going_on: Set<Workday>,  // Each of these has a stretch that may not be over.
}

pub fn find(policy: Policy, judged: [Stretch], now: Moment) -> OpenDays {
  claim every day: Workday { result.has(day) == is_open(policy, judged, now, day) }

  going_on = judged
    .filter(stretch => stretch.may_go_on(policy, now))
    .map(stretch => workday_of(policy, stretch))
  OpenDays { first: policy.first_open_day(now), going_on: Set.of(going_on) }
}

pub fn OpenDays.has(self, day: Workday) -> Bool { day.date >= @first or @going_on.has(day) }

pub fn workday_of(policy: Policy, stretch: Stretch) -> Workday {
  Workday { worker: stretch.worker, date: policy.day_of(stretch.start) }
}

pub spec fn is_open(policy: Policy, judged: [Stretch], now: Moment, day: Workday) -> Bool {
  day.date >= policy.first_open_day(now) or any stretch in judged {
    stretch.worker == day.worker
      and policy.day_of(stretch.start) == day.date
      and is_unfinished(policy, stretch, now)
  }
}

// It hasn't ended, or the worker may come back to it.
pub spec fn is_unfinished(policy: Policy, stretch: Stretch, now: Moment) -> Bool {
  clock_out = stretch.end else return true
  policy.join_within is some(most) and now - clock_out <= most * 60s
}
