// Which breaks a stretch earns, and what it takes to satisfy one.
import time
import ./policy { Kind, Policy, Rule }
import ./records { Break, Waiver }
import ./stretches { Stretch }
import ./timelines { Timeline, is_end_of_time }

// A rule as it applies to one stretch.
pub data Requirement { rule: Text, kind: Kind, lasts: Duration, opens: Moment, deadline: Moment }

// The breaks that `stretch` earns if `length` is worked in it, in order of their deadlines.
pub fn earned(
  policy: Policy,
  waivers: [Waiver],
  stretch: Stretch,
  length: Duration,
) -> List<Requirement> {
  // Nothing is required but what a rule calls for, and no break is lost except to a waiver.
  claim result == owed(policy, waivers, stretch, length)
  claim if policy.rules.all_distinct(rule => rule.name) { result.all_distinct(need => need.rule) }

  day = policy.day_of(stretch.start)
  applicable = policy.rules.filter(
    rule => rule.is_earned_by(length)
      and not waivers.any(waiver => waives(waiver, rule, stretch.worker, day, length))
  )
  prove applicable == policy.rules.filter(rule => is_owed(rule, policy, waivers, stretch, length))
  by_deadline(applicable.map(rule => Requirement.of(rule, stretch.timeline)))
}

fn by_deadline(needs: [Requirement]) -> List<Requirement> {
  claim is_permutation(result, needs)
  claim every i in 1..result.size { result[i - 1].deadline <= result[i].deadline }

  needs.sorted_by(need => need.deadline)
}

// Other workers' waivers make no difference.
pub proof fn only_own_waivers_matter(
  policy: Policy,
  own: [Waiver],
  all: [Waiver],
  stretch: Stretch,
  length: Duration,
) {
  require every waiver in own { all.has(waiver) }
  require every waiver in all {
    if waiver.worker == stretch.worker { own.has(waiver) }
  }

  claim owed(policy, own, stretch, length) == owed(policy, all, stretch, length)

  filter_same(
    policy.rules,
    rule => is_owed(rule, policy, own, stretch, length),
    rule => is_owed(rule, policy, all, stretch, length),
  )
}

// One requirement for each rule that's owed, and no other, in order of their deadlines.
pub spec fn owed(
  policy: Policy,
  waivers: [Waiver],
  stretch: Stretch,
  length: Duration,
) -> [Requirement] {
  applicable = policy.rules.filter(rule => is_owed(rule, policy, waivers, stretch, length))
  by_deadline(applicable.map(rule => Requirement.of(rule, stretch.timeline)))
}

// The rule covers this length, and the worker had signed no waiver of it that names this length.
pub spec fn is_owed(
  rule: Rule,
  policy: Policy,
  waivers: [Waiver],
  stretch: Stretch,
  length: Duration,
) -> Bool {
  rule.shifts_over * 1m < length
    and (if rule.shifts_up_to is some(limit) { length <= limit * 1m })
    and every waiver in waivers {
      if waiver.worker == stretch.worker
          and waiver.rule == rule.name
          and waiver.signed <= policy.day_of(stretch.start) {
        length <= waiver.shifts_over * 1m or length > waiver.shifts_up_to * 1m
      }
    }
}

fn waives(waiver: Waiver, rule: Rule, worker: Str, day: time.Date, length: Duration) -> Bool {
  waiver.worker == worker
    and waiver.rule == rule.name
    and waiver.signed <= day
    and waiver.shifts_over * 1m < length <= waiver.shifts_up_to * 1m
}

internal fn Requirement.of(rule: Rule, timeline: Timeline) -> Requirement {
  claim result.rule == rule.name and result.kind == rule.kind and result.lasts == rule.lasts * 60s

  // A break is in its window just if the time worked before it began is in the rule's range.
  claim every moment: Moment {
    is_end_of_time(moment)
      or (moment >= result.opens) == (timeline.worked_by(moment) >= rule.begin_from * 60s)
  }

  claim every moment: Moment {
    (moment <= result.deadline) == (timeline.worked_by(moment) <= rule.begin_by * 60s)
  }

  Requirement {
    rule: rule.name,
    kind: rule.kind,
    lasts: rule.lasts * 1m,
    opens: timeline.reaches(rule.begin_from * 1m),
    deadline: timeline.passes(rule.begin_by * 1m),
  }
}

// A break that's still going on isn't short yet.
pub fn Requirement.is_satisfied_by(self, taken: Break) -> Bool {
  if taken.end is some(end) and end - taken.start < @lasts { return false }
  taken.kind == @kind and @opens <= taken.start <= @deadline and not taken.was_interrupted
}
