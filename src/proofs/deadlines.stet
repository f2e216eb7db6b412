// Why `breaks_due` only has to try the lengths just past each threshold.
part of deadlines

spec fn has_every_threshold(lengths: [Duration], rules: [Rule], waivers: [Waiver]) -> Bool {
  (every rule in rules {
    lengths.has(rule.shifts_over * 1m)
      and if rule.shifts_up_to is some(limit) { lengths.has(limit * 1m) }
  })
    and every waiver in waivers {
      lengths.has(waiver.shifts_over * 1m) and lengths.has(waiver.shifts_up_to * 1m)
    }
}

// This is `hides_nothing_at`, for breaks that haven't been put in order yet.
spec fn has_all_missed_at(
  length: Duration,
  rules: [Rule],
  waivers: [Waiver],
  shift: Shift,
  now: Moment,
  due: Map<Requirement, NextBreak>,
) -> Bool {
  every need: Requirement {
    if is_missed(need, owed(rules, waivers, shift, length), shift) and need.deadline >= now {
      due.get(need) is some(next) and applies_at(length, next, shift)
    }
  }
}

// Any length earns the same as the one just past the last threshold that it has crossed.
proof fn thresholds_stand_for_all(
  rules: [Rule],
  waivers: [Waiver],
  shift: Shift,
  now: Moment,
  told: [NextBreak],
  lengths: [Duration],
  so_far: Duration,
  length: Duration,
) {
  require has_every_threshold(lengths, rules, waivers), so_far <= length
  require every i in 1..lengths.size { lengths[i - 1] <= lengths[i] }
  require hides_nothing_at(so_far, rules, waivers, shift, now, told)
  require every threshold in lengths {
    if threshold >= so_far {
      hides_nothing_at(threshold + 1us, rules, waivers, shift, now, told)
    }
  }

  claim hides_nothing_at(length, rules, waivers, shift, now, told)

  if lengths.find_last_where(threshold => so_far <= threshold < length) is some(last) {
    owed_is_same_between(rules, waivers, shift, lengths, lengths[last] + 1us, length)
  } else {
    owed_is_same_between(rules, waivers, shift, lengths, so_far, length)
  }
}

proof fn owed_is_same_between(
  rules: [Rule],
  waivers: [Waiver],
  shift: Shift,
  lengths: [Duration],
  shorter: Duration,
  longer: Duration,
) {
  require has_every_threshold(lengths, rules, waivers), shorter <= longer
  require every threshold in lengths { threshold < shorter or threshold >= longer }
  claim owed(rules, waivers, shift, longer) == owed(rules, waivers, shift, shorter)

  filter_same(
    rules,
    rule => is_owed(rule, waivers, shift, longer),
    rule => is_owed(rule, waivers, shift, shorter),
  )
}

// Other workers' waivers make no difference.
pub proof fn only_own_waivers_matter(
  rules: [Rule],
  own: [Waiver],
  all: [Waiver],
  shift: Shift,
  now: Moment,
  told: [NextBreak],
) {
  require every waiver in own { all.has(waiver) }
  require every waiver in all {
    if waiver.worker == shift.worker { own.has(waiver) }
  }

  claim if is_full_warning(rules, own, shift, now, told) {
    is_full_warning(rules, all, shift, now, told)
  }

  prove every length: Duration {
    owed(rules, own, shift, length) == owed(rules, all, shift, length)
  } by {
    requirements.only_own_waivers_matter(rules, own, all, shift, length)
  }
}
