// Why `breaks_due` only has to try the lengths just past each threshold.
part of deadlines

spec fn has_every_threshold(lengths: [Duration], policy: Policy, waivers: [Waiver]) -> Bool {
  (every rule in policy.rules {
    lengths.has(rule.shifts_over * 1m)
      and if rule.shifts_up_to is some(limit) { lengths.has(limit * 1m) }
  })
    and every waiver in waivers {
      lengths.has(waiver.shifts_over * 1m) and lengths.has(waiver.shifts_up_to * 1m)
    }
}

// This is `hides_nothing_at`, for breaks that haven't been put in order yet.
spec fn has_all_missed_at(
  length: Duration,
  policy: Policy,
  waivers: [Waiver],
  stretch: Stretch,
  now: Moment,
  due: Map<Requirement, NextBreak>,
) -> Bool {
  every need: Requirement {
    if is_missed(need, owed(policy, waivers, stretch, length), stretch) and need.deadline >= now {
      due.get(need) is some(next) and applies_at(length, next, stretch)
    }
  }
}

// Any length earns the same as the one just past the last threshold that it has crossed.
proof fn thresholds_stand_for_all(
  policy: Policy,
  waivers: [Waiver],
  stretch: Stretch,
  now: Moment,
  told: [NextBreak],
  lengths: [Duration],
  so_far: Duration,
  length: Duration,
) {
  require has_every_threshold(lengths, policy, waivers), so_far <= length
  require every i in 1..lengths.size { lengths[i - 1] <= lengths[i] }
  require hides_nothing_at(so_far, policy, waivers, stretch, now, told)
  require every threshold in lengths {
    if threshold >= so_far {
      hides_nothing_at(threshold + 1us, policy, waivers, stretch, now, told)
    }
  }

  claim hides_nothing_at(length, policy, waivers, stretch, now, told)

  if lengths.find_last_where(threshold => so_far <= threshold < length) is some(last) {
    owed_is_same_between(policy, waivers, stretch, lengths, lengths[last] + 1us, length)
  } else {
    owed_is_same_between(policy, waivers, stretch, lengths, so_far, length)
  }
}

proof fn owed_is_same_between(
  policy: Policy,
  waivers: [Waiver],
  stretch: Stretch,
  lengths: [Duration],
  shorter: Duration,
  longer: Duration,
) {
  require has_every_threshold(lengths, policy, waivers), shorter <= longer
  require every threshold in lengths { threshold < shorter or threshold >= longer }
  claim owed(policy, waivers, stretch, longer) == owed(policy, waivers, stretch, shorter)

  filter_same(
    policy.rules,
    rule => is_owed(rule, policy, waivers, stretch, longer),
    rule => is_owed(rule, policy, waivers, stretch, shorter),
  )
}

// Other workers' waivers make no difference.
pub proof fn only_own_waivers_matter(
  policy: Policy,
  own: [Waiver],
  all: [Waiver],
  stretch: Stretch,
  now: Moment,
  told: [NextBreak],
) {
  require every waiver in own { all.has(waiver) }
  require every waiver in all {
    if waiver.worker == stretch.worker { own.has(waiver) }
  }

  claim if is_full_warning(policy, own, stretch, now, told) {
    is_full_warning(policy, all, stretch, now, told)
  }

  prove every length: Duration {
    owed(policy, own, stretch, length) == owed(policy, all, stretch, length)
  } by {
    requirements.only_own_waivers_matter(policy, own, all, stretch, length)
  }
}
