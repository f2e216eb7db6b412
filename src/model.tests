// Compares the library with a slow model that counts each minute worked, and tries every pairing
// and every length that an unended stretch could reach.
import random
import time
import ./audit
import ./payrolls { Payroll, either_payroll, longest }
import ./policy { Cap, Kind, Money, Policy, Rule }
import ./premiums { Charge, Workday }
import ./records { Break, Rate, Shift, Waiver }
import ./shortfalls { Fault }

pub data ModelStretch {
  ids: List<Text>,
  worker: Text,
  start: Moment,
  end: Moment?,
  hourly_rate: Rate,
  breaks: List<Break>,
  is_worked: List<Bool>,  // For each minute that the records reach.
}

pub fn model_stretches(policy: Policy, shifts: [Shift], now: Moment) -> List<ModelStretch> {
  var stretches = List<ModelStretch>()
  for shift in shifts.sorted_by(
    each => (each.worker, each.start, each.end != each.start, each.id)
  ) {
    Shift { id, worker, start, end, hourly_rate, breaks } = shift
    is_worked = List.filled_by(((end else now) - start) / 1m, minutes => {
      at = start + minutes * 1m
      not breaks.any(
        taken => policy.unpaid_meals
          and (taken.kind, taken.was_interrupted) == (:meal, false)
          and taken.start <= at < (taken.end else now)
      )
    })

    if edit stretches.last() is some(last)
        and last.worker == worker
        and last.end is some(left)
        and (start - left) / 1m <= (policy.join_within else -1) {
      if start != left {
        last.breaks.push(Break { kind: :meal, start: left, end: start })
      }

      last.is_worked.grow_by((start - left) / 1m, false)
      last.is_worked.append(is_worked)
      last.ids.push(id)
      last.breaks.extend(breaks)
      last.end = end
      if hourly_rate > last.hourly_rate { last.hourly_rate = hourly_rate }
    } else {
      stretches.push(ModelStretch { ids: [id], worker, start, end, hourly_rate, breaks, is_worked })
    }
  }

  if policy.join_within is not none {
    for edit stretch in stretches {
      // A break of no length has to be taken in before those on either side of it meet.
      stretch.breaks.sort_by(taken => (taken.start, taken.end != taken.start))
      stretch.breaks = model_breaks(stretch.breaks)
    }
  }

  stretches
}

// Makes any two uninterrupted breaks of one kind into one if they touch, until no two do.
fn model_breaks(breaks: [Break]) -> List<Break> {
  for i, first in breaks {
    for j, second in breaks {
      if i == j or first.was_interrupted or second.was_interrupted { continue }
      if first.kind != second.kind or first.end != second.start { continue }
      var fewer = copy breaks
      fewer[i].end = second.end
      fewer.remove(j)
      return model_breaks(fewer)
    }
  }

  copy breaks
}

fn ModelStretch.minutes_by(self, moment: Moment) -> Int {
  passed = (moment - @start) / 1m
  @is_worked.first_items(passed).count(is_worked => is_worked) + max(0, passed - @is_worked.size)
}

// The first and the last time when just this many minutes have been worked.
fn ModelStretch.times_at(self, minutes: Int) -> (Moment, Moment) {
  var first = @start
  while @minutes_by(first) < minutes { first += 1m }
  var last = first
  while @minutes_by(last + 1m) == minutes { last += 1m }
  (first, last)
}

fn model_day(policy: Policy, stretch: ModelStretch) -> time.Date { day_at(policy, stretch.start) }

fn day_at(policy: Policy, clock_in: Moment) -> time.Date {
  time.date(
    clock_in
      + policy.time_zone.offset_at(clock_in).seconds * 1s
      - policy.day_begins.ms_since_midnight() * 1ms
  )
}

fn owed_rules(
  policy: Policy,
  waivers: [Waiver],
  stretch: ModelStretch,
  minutes: Int,
) -> List<Rule> {
  var owed = List<Rule>()
  for rule in policy.rules {
    if minutes <= rule.shifts_over or minutes > (rule.shifts_up_to else 999) { continue }
    is_waived = waivers.any(waiver => {
      (waiver.worker, waiver.rule) == (stretch.worker, rule.name)
        and not waiver.signed.is_after(model_day(policy, stretch))
        and waiver.shifts_over + 1 <= minutes <= waiver.shifts_up_to
    })

    if not is_waived { owed.push(rule) }
  }

  owed.sorted_by(rule => rule.begin_by)
}

fn suits(taken: Break, rule: Rule, stretch: ModelStretch) -> Bool {
  if taken.end is some(end) and (end - taken.start) / 1m < rule.lasts { return false }
  timing(taken, rule, stretch) is :in_window and not taken.was_interrupted
}

type Timing = unrelated | in_window | after_window

fn timing(taken: Break, rule: Rule, stretch: ModelStretch) -> Timing {
  began = stretch.minutes_by(taken.start)
  if taken.kind != rule.kind or began < rule.begin_from { return :unrelated }
  if began <= rule.begin_by { :in_window } else { :after_window }
}

// Says which rules go unsatisfied: as few as possible, and then the latest.
fn best_misses(rules: [Rule], stretch: ModelStretch, used: List<Int>) -> List<Bool> {
  rule = rules.first() else return []
  var best: List<Bool> = [true] + best_misses(rules[1..], stretch, used)
  for at, taken in stretch.breaks {
    if used.has(at) or not suits(taken, rule, stretch) { continue }
    rival: List<Bool> = [false] + best_misses(rules[1..], stretch, used + [at])
    if (rival.count(miss => miss), rival) < (best.count(miss => miss), best) { best = rival }
  }

  best
}

fn missed_rules(rules: [Rule], stretch: ModelStretch) -> List<Rule> {
  var missed = List<Rule>()
  for at, is_missed in best_misses(rules, stretch, []) {
    if is_missed { missed.push(rules[at]) }
  }

  missed
}

fn due_rules(policy: Policy, waivers: [Waiver], stretch: ModelStretch, now: Moment) -> List<Rule> {
  minutes = stretch.minutes_by(stretch.end else now)
  owed_rules(policy, waivers, stretch, minutes)
    .filter(rule => stretch.end is not none or rule.begin_by < minutes)
}

pub data ModelCharge {
  workday: Workday,
  shifts: List<Text>,
  rule: Text,
  opens: Moment,
  deadline: Moment,
  full_premium: Money,
  premium: Money,
  is_provisional: Bool,
}

pub fn model_charges(
  policy: Policy,
  shifts: [Shift],
  waivers: [Waiver],
  now: Moment,
) -> List<ModelCharge> {
  var charges = List<ModelCharge>()
  by_day = model_stretches(policy, shifts, now)
    .sorted_by(stretch => (stretch.worker, model_day(policy, stretch)))
  for workday in by_day.chunks_by(stretch => (stretch.worker, model_day(policy, stretch))) {
    var misses = List<(ModelStretch, Rule)>()
    for stretch in workday {
      for rule in missed_rules(due_rules(policy, waivers, stretch, now), stretch) {
        misses.push((stretch, rule))
      }
    }

    cap = policy.daily_cap
    full_premiums = misses.map(((stretch, rule)) => model_premium(policy, stretch, rule.kind))
    premiums = model_cap(cap, misses.map(miss => miss.1.kind), full_premiums)
    may_be_outbid = cap.keeps is :highest and may_work_more(policy, workday, now)
    for at, miss in misses {
      (stretch, rule) = miss
      charges.push(ModelCharge {
        workday: Workday { worker: stretch.worker, date: model_day(policy, stretch) },
        shifts: stretch.ids,
        rule: rule.name,
        opens: stretch.times_at(rule.begin_from).0,
        deadline: stretch.times_at(rule.begin_by).1,
        full_premium: full_premiums[at],
        premium: premiums[at],
        is_provisional: may_go_on(policy, stretch, now)
          or (may_be_outbid and (cap.amount is not none or most_of(cap, rule.kind) is not none)),
      })
    }
  }

  charges
}

fn model_premium(policy: Policy, stretch: ModelStretch, kind: Kind) -> Money {
  minutes = if kind is :meal { policy.premium_minutes.meal } else { policy.premium_minutes.rest }
  Money.from_ratio(stretch.hourly_rate.units * minutes, 600_000, :half_up) else panic("it's small")
}

fn most_of(cap: Cap, kind: Kind) -> Size? {
  if kind is :meal { cap.meal_premiums } else { cap.rest_premiums }
}

// What's paid for each of one day's shortfalls.
fn model_cap(cap: Cap, kinds: [Kind], full_premiums: [Money]) -> List<Money> {
  var premiums = copy full_premiums, waiting = List.filled_by(kinds.size, at => at)
  var total: Money = 0, paid = List<Kind>()
  while waiting.first() is some(earliest) {
    var next = earliest
    for other in waiting {
      if cap.keeps is :highest and full_premiums[other] > full_premiums[next] { next = other }
    }

    waiting.retain(other => other != next)
    var premium = full_premiums[next]
    if paid.count(kind => kind == kinds[next]) >= (most_of(cap, kinds[next]) else 999) {
      premium = 0
    }

    if cap.amount is some(most) and total + premium > most { premium = most - total }
    if premium > 0 { paid.push(kinds[next]) }
    total += premium
    premiums[next] = premium
  }

  premiums
}

fn may_go_on(policy: Policy, stretch: ModelStretch, now: Moment) -> Bool {
  stretch.end is none or (now - (stretch.end else now)) / 1m <= (policy.join_within else -1)
}

// No drawn payroll's clock goes back by more than an hour, so an hour is far enough to look.
fn may_work_more(policy: Policy, workday: [ModelStretch], now: Moment) -> Bool {
  for minutes in 0..=60 {
    if day_at(policy, now + minutes * 1m) <= model_day(policy, workday[0]) { return true }
  }

  workday.any(stretch => may_go_on(policy, stretch, now))
}

fn model_breaks_due(
  policy: Policy,
  stretch: ModelStretch,
  waivers: [Waiver],
  now: Moment,
) -> List<(Text, Moment, Moment, Moment?)> {
  so_far = stretch.minutes_by(now)
  var due = List<(Text, Moment, Moment, Moment?)>()
  for deadline in so_far..=2 * longest {
    for minutes in so_far..=so_far + 3 * longest {
      for rule in policy.rules {
        if rule.begin_by != deadline or due.any(listed => listed.0 == rule.name) { continue }
        if not missed_rules(owed_rules(policy, waivers, stretch, minutes), stretch).has(rule) {
          continue
        }

        owed_after = if minutes == so_far { none } else { some(stretch.times_at(minutes - 1).1) }
        due.push(
          (rule.name, stretch.times_at(rule.begin_from).0, stretch.times_at(deadline).1, owed_after)
        )
      }
    }
  }

  due
}

// The breaks that are left over, for each way of satisfying all of these rules.
fn possible_leftovers(
  rules: [Rule],
  stretch: ModelStretch,
  breaks: List<Break>,
) -> List<List<Break>> {
  rule = rules.first() else return [breaks]
  var ways = List<List<Break>>()
  for at, taken in breaks {
    if suits(taken, rule, stretch) {
      ways.append(possible_leftovers(rules[1..], stretch, breaks[..at] + breaks[at + 1..]))
    }
  }

  ways
}

// Each fault but `missing` is true of a leftover of its own, and no better one was passed over.
fn are_named_after(leftovers: [Break], faults: [(Rule, Fault)], stretch: ModelStretch) -> Bool {
  var unnamed = copy leftovers, called_late = List<Break>()
  for (rule, fault) in faults {
    (taken, is_true) = match fault {
      :late(taken) => (taken, timing(taken, rule, stretch) is :after_window)
      :interrupted(taken) =>
        (taken, timing(taken, rule, stretch) is :in_window and taken.was_interrupted)
      :short(taken) => (
        taken,
        timing(taken, rule, stretch) is :in_window
          and not taken.was_interrupted
          and not suits(taken, rule, stretch),
      )
      :missing => continue
    }

    at = unnamed.find(taken) else return false
    if not is_true { return false }
    unnamed.remove(at)
    if fault is :late(_) { called_late.push(taken) }
  }

  faults.all(((rule, fault)) => {
    attempts = (unnamed + called_late).filter(other => timing(other, rule, stretch) is :in_window)
    latecomers = unnamed.filter(other => timing(other, rule, stretch) is :after_window)
    match fault {
      :short(taken) | :interrupted(taken) => attempts.all(other => other.start >= taken.start)
      :late(taken) => attempts.is_empty() and latecomers.all(other => other.start >= taken.start)
      :missing => attempts.is_empty() and latecomers.is_empty()
    }
  })
}

// Several best pairings may leave different breaks over, and the names have to fit one of them.
fn are_named_rightly(due: [Rule], stretch: ModelStretch, charges: [Charge]) -> Bool {
  var faults = List<(Rule, Fault)>(), satisfied = List<Rule>()
  for rule in due {
    if charges.first_where(
      each => each.shift == stretch.ids[0] and each.shortfall.need.rule == rule.name
    ) is some(charge) {
      faults.push((rule, charge.shortfall.fault))
    } else {
      satisfied.push(rule)
    }
  }

  possible_leftovers(satisfied, stretch, stretch.breaks)
    .any(leftovers => are_named_after(leftovers, faults, stretch))
}

test "random payrolls get the model's charges and deadlines" {
  var rng = random.new(each(0..4000))
  Payroll { terms, shifts, waivers, now } = either_payroll(edit rng)
  var shuffled = copy shifts
  rng.shuffle(edit shuffled)
  findings = audit.review(terms, shuffled, waivers, now)

  expect findings.charges.map(charge => ModelCharge {
    workday: charge.workday,
    shifts: charge.shifts,
    rule: charge.shortfall.need.rule,
    opens: charge.shortfall.need.opens,
    deadline: charge.shortfall.need.deadline,
    full_premium: charge.full_premium,
    premium: charge.premium,
    is_provisional: charge.is_provisional,
  }) == model_charges(terms, shifts, waivers, now)

  stretches = model_stretches(terms, shifts, now)
  for stretch in stretches {
    expect are_named_rightly(due_rules(terms, waivers, stretch, now), stretch, findings.charges)
  }

  expect findings.still_working.map(
    working => (
      working.shifts,
      working.since,
      working.breaks_due.map(
        next => (next.need.rule, next.need.opens, next.need.deadline, next.owed_after)
      ),
    )
  )
    == shuffled
      .filter(shift => shift.end is none)
      .flat_map(shift => stretches.filter(stretch => stretch.ids.has(shift.id)))
      .map(stretch => (stretch.ids, stretch.start, model_breaks_due(terms, stretch, waivers, now)))
}
