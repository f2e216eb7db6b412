// Why `next_break` only has to try the lengths just past each threshold.
part of deadlines

spec fn has_every_threshold(lengths: [Duration], rules: [Rule], waivers: [Waiver]) -> Bool {
  (every rule in rules {
    lengths.has(rule.shifts_over * 1m)
      and if rule.shifts_up_to is some(limit) { lengths.has(limit * 1m) }
  })
    and every waiver in waivers {
      lengths.has(waiver.shifts_over * 1m) and lengths.has(waiver.shifts_up_to * 1m)
    }
}

// Any length earns the same as the one just past the last threshold that it has crossed.
proof fn thresholds_stand_for_all(
  rules: [Rule],
  waivers: [Waiver],
  shift: Shift,
  now: Moment,
  next: NextBreak?,
  lengths: [Duration],
  so_far: Duration,
  length: Duration,
) {
  require has_every_threshold(lengths, rules, waivers), so_far <= length
  require every i in 1..lengths.size { lengths[i - 1] <= lengths[i] }
  require is_in_time_at(so_far, rules, waivers, shift, now, next)
  require every threshold in lengths {
    if threshold >= so_far {
      is_in_time_at(threshold + 1us, rules, waivers, shift, now, next)
    }
  }

  claim is_in_time_at(length, rules, waivers, shift, now, next)

  if lengths.find_last_where(threshold => so_far <= threshold < length) is some(last) {
    owed_is_same_between(rules, waivers, shift, lengths, lengths[last] + 1us, length)
  } else {
    owed_is_same_between(rules, waivers, shift, lengths, so_far, length)
  }
}

proof fn owed_is_same_between(
  rules: [Rule],
  waivers: [Waiver],
  shift: Shift,
  lengths: [Duration],
  shorter: Duration,
  longer: Duration,
) {
  require has_every_threshold(lengths, rules, waivers), shorter <= longer
  require every threshold in lengths { threshold < shorter or threshold >= longer }
  claim owed(rules, waivers, shift, longer) == owed(rules, waivers, shift, shorter)

  filter_same(
    rules,
    rule => is_owed(rule, waivers, shift, longer),
    rule => is_owed(rule, waivers, shift, shorter),
  )
}

// Other workers' waivers make no difference.
pub proof fn only_own_waivers_matter(
  rules: [Rule],
  own: [Waiver],
  all: [Waiver],
  shift: Shift,
  now: Moment,
  next: NextBreak?,
) {
  require every waiver in own { all.has(waiver) }
  require every waiver in all {
    if waiver.worker == shift.worker { own.has(waiver) }
  }

  claim if is_in_time(rules, own, shift, now, next) { is_in_time(rules, all, shift, now, next) }
  claim if next is some(told) and is_needed(rules, own, shift, now, told) {
    is_needed(rules, all, shift, now, told)
  }

  prove every length: Duration {
    owed(rules, own, shift, length) == owed(rules, all, shift, length)
  } by {
    requirements.only_own_waivers_matter(rules, own, all, shift, length)
  }
}
