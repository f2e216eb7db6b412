// What the employer has promised: which shifts earn which breaks, and what a missed one costs.

import time
import zone { Zone }

pub type Kind = meal | rest

// Up to a year, which is far beyond any shift and well inside a Duration's range.
pub type Minutes = Int where 0 <= it <= 525_600

pub type Money = Decimal(2)
pub type Amount = Money where it >= 0

// Up to a whole day's pay, so that a premium and a payroll's total both fit in Money.
pub type PaidMinutes = Int where 0 <= it <= 1440

pub type GapMinutes = Int where 0 <= it <= 720

pub data Policy {
  time_zone: Zone,
  day_begins: time.TimeOfDay = time.TimeOfDay { hour: 0, minute: 0, second: 0, ms: 0 },
  rules: List<Rule>,
  premium_minutes: PremiumMinutes,
  daily_cap: Cap,
  // A shift that begins no more than this long after the worker's previous one continues it.
  join_within: GapMinutes? = none,
  unpaid_meals: Bool = false,  // If true, a meal isn't time worked unless it was interrupted.
} where has_distinct_names(rules), "two rules have the same name"

// The minutes of pay that one shortfall of each kind costs.
pub data PremiumMinutes { meal: PaidMinutes, rest: PaidMinutes }

// The most that one worker is paid for one day. A limit that's none doesn't apply.
pub data Cap {
  meal_premiums: Size? = none,
  rest_premiums: Size? = none,
  amount: Amount? = none,
  keeps: Keeps = :earliest,
}

// Which of a day's premiums the cap goes to first.
pub type Keeps = earliest | highest

// One break, and the lengths that earn it. All but `lasts` go by time worked.
pub data Rule {
  name: Text,
  kind: Kind,
  shifts_over: Minutes,
  shifts_up_to: Minutes? = none,
  lasts: Minutes,
  // The break must begin when this much has been worked. Both ends count as on time.
  begin_from: Minutes = 0,
  begin_by: Minutes,
}
  where not name.is_blank(), "name can't be blank",
    lasts > 0, "lasts must be at least 1",
    begin_from <= begin_by, "begin_from is after begin_by",
    if shifts_up_to is some(limit) { shifts_over < limit } else { true },
    "shifts_up_to must be above shifts_over"

// The day that a stretch belongs to, for the cap, for waivers and in the reports. It goes by what
// the clock read, so when the clocks go back, a later stretch can belong to an earlier day.
pub fn Policy.day_of(self, clock_in: Moment) -> time.Date {
  spec shown = @time_zone.to_local(clock_in)

  claim if shown.time >= @day_begins { result == shown.date }
  claim if shown.time < @day_begins and shown.date != first_date {
    time.epoch_day(result) == time.epoch_day(shown.date) - 1
  }

  wall = @time_zone.to_local(clock_in)
  if wall.time >= @day_begins { return wall.date }
  wall.date.plus_days(-1) else first_date
}

// No Date is earlier, so `to_local` also gives this one for any time before it.
const first_date = time.Date { year: 0, month: 1, day: 1 }

// The earliest day that a clock-in at `now` or later could belong to. It's now's own day, unless
// the clocks are about to go back.
pub fn Policy.first_open_day(self, now: Moment) -> time.Date {
  claim any clock_in: Moment { clock_in >= now and @day_of(clock_in) == result }
  claim every clock_in: Moment {
    if is_in_calendar(now) and is_in_calendar(clock_in) and clock_in >= now {
      @day_of(clock_in) >= result
    }
  }

  var earliest = @day_of(now), reached = now
  while @time_zone.next_change(reached) is some(change) and change - now <= longest_setback {
    invariant now <= reached and earliest <= @day_of(reached) and earliest <= @day_of(now)
    invariant any clock_in: Moment { clock_in >= now and @day_of(clock_in) == earliest }
    invariant every clock_in: Moment {
      if is_in_calendar(now) and now <= clock_in <= reached and is_in_calendar(clock_in) {
        @day_of(clock_in) >= earliest
      }
    }

    earliest = min(earliest, @day_of(change))
    reached = change
  }

  earliest
}

// No two values of `zone.OffsetSeconds` are this far apart.
const longest_setback = 15 * 24h

// Whether a shift that began at `clock_in` would continue one that ended at `clock_out`.
pub fn Policy.joins(self, clock_out: Moment, clock_in: Moment) -> Bool {
  @join_within is some(most) and clock_in - clock_out <= most * 1m
}

pub fn Rule.is_earned_by(self, length: Duration) -> Bool {
  if @shifts_up_to is some(limit) and length > limit * 1m { return false }
  length > @shifts_over * 1m
}

pub fn PremiumMinutes.for_kind(self, kind: Kind) -> PaidMinutes {
  match kind {
    :meal => @meal
    :rest => @rest
  }
}

pub fn Cap.premiums(self, kind: Kind) -> Size? {
  match kind {
    :meal => @meal_premiums
    :rest => @rest_premiums
  }
}

pub fn Cap.applies_to(self, kind: Kind) -> Bool {
  @amount is not none or @premiums(kind) is not none
}

// A waiver finds its rule by name.
pub fn has_distinct_names(rules: [Rule]) -> Bool {
  claim result == rules.all_distinct(rule => rule.name)

  rules.all(rule => rules.count(other => other.name == rule.name) == 1)
}

// It's well inside the years 0 to 9999, outside which a local time is clamped.
spec fn is_in_calendar(moment: Moment) -> Bool {
  time.min_millis + longest_setback.ms() <= moment.ms() <= time.max_millis - longest_setback.ms()
}
