// Looks ahead for someone who is still working.
part proofs/deadlines

import ./policy { Policy }
import ./records { Waiver }
import ./requirements { Requirement, is_owed, owed }
import ./shortfalls { is_best }
import ./stretches { Stretch }

pub data NextBreak {
  need: Requirement,
  // It's only owed if the stretch runs past this time. This is none if it's owed already.
  owed_after: Moment?,
}

// The breaks that are still to be taken, however long the stretch turns out to be. Some may not be
// owed yet, since a deadline often passes before the stretch has earned its break.
pub fn breaks_due(
  policy: Policy,
  waivers: [Waiver],
  stretch: Stretch,
  now: Moment,
) -> List<NextBreak> {
  claim is_full_warning(policy, waivers, stretch, now, result)

  so_far = stretch.length(now)
  var due = Map<Requirement, NextBreak>()
  add_new(edit due, pending(policy, waivers, stretch, so_far, now), none)
  lengths = thresholds(policy, waivers)
  for at, threshold in lengths {
    invariant every need, next in due {
      next.need == need
        and is_needed(policy, waivers, stretch, now, next)
        and if next.owed_after is some(after) {
          at > 0 and stretch.timeline.worked_by(after) <= lengths[at - 1]
        }
    }

    invariant has_all_missed_at(so_far, policy, waivers, stretch, now, due)
    invariant every i in 0..at {
      if lengths[i] >= so_far {
        has_all_missed_at(lengths[i] + 1us, policy, waivers, stretch, now, due)
      }
    }

    if threshold < so_far { continue }
    add_new(
      edit due,
      pending(policy, waivers, stretch, threshold + 1us, now),
      stretch.timeline.passes(threshold),
    )
  }

  told = sorted_by_urgency(due, now)
  prove every length: Duration {
    if has_all_missed_at(length, policy, waivers, stretch, now, due) {
      hides_nothing_at(length, policy, waivers, stretch, now, told)
    }
  }

  prove every length: Duration {
    if length >= so_far {
      hides_nothing_at(length, policy, waivers, stretch, now, told)
    }
  } by {
    thresholds_stand_for_all(policy, waivers, stretch, now, told, lengths, so_far, length)
  }

  told
}

// A break that's there already keeps its earlier time.
fn add_new(edit due: Map<Requirement, NextBreak>, needs: [Requirement], owed_after: Moment?) {
  claim every need: Requirement {
    due.get(need)
      == if needs.has(need) and not (old due).has(need) {
        some(NextBreak { need, owed_after })
      } else {
        (old due).get(need)
      }
  }

  for need in needs {
    if not due.has(need) { due[need] = NextBreak { need, owed_after } }
  }
}

// Breaks that tie were added together, in the policy's order, and the sort keeps that.
fn sorted_by_urgency(due: Map<Requirement, NextBreak>, now: Moment) -> List<NextBreak> {
  proved require every need, next in due { next.need == need }
  claim every _, next in due { result.has(next) }
  claim every next in result { due.get(next.need) == next }
  claim result.all_distinct(next => next.need)
  claim every i in 1..result.size { is_at_least_as_urgent(result[i - 1], result[i]) }

  due.values()
    .sorted_by(next => (next.need.deadline, next.owed_after is not none, next.owed_after else now))
}

// The lengths past which what a stretch earns may change: where a rule or a waiver begins or ends.
fn thresholds(policy: Policy, waivers: [Waiver]) -> List<Duration> {
  claim has_every_threshold(result, policy, waivers)
  claim every length in result { 0s <= length <= 525_600 * 1m }
  claim every i in 1..result.size { result[i - 1] <= result[i] }

  var lengths = List<Duration>()
  for rule in policy.rules {
    lengths.push(rule.shifts_over * 1m)
    if rule.shifts_up_to is some(limit) { lengths.push(limit * 1m) }
  }

  for waiver in waivers {
    lengths.push(waiver.shifts_over * 1m)
    lengths.push(waiver.shifts_up_to * 1m)
  }

  lengths.sort()
  lengths.dedup()
  lengths
}

// The requirements of a stretch of this length that have no break, and can still get one.
fn pending(
  policy: Policy,
  waivers: [Waiver],
  stretch: Stretch,
  length: Duration,
  now: Moment,
) -> List<Requirement> {
  claim every need: Requirement {
    result.has(need)
      == (is_missed(need, owed(policy, waivers, stretch, length), stretch) and need.deadline >= now)
  }

  needs = requirements.earned(policy, waivers, stretch, length)
  pairs = shortfalls.pair(needs, stretch.breaks)
  prove every other: List<Size?> {
    if is_best(needs, stretch.breaks, other) {
      every r in 0..needs.size { (pairs[r] is none) == (other[r] is none) }
    }
  } by {
    // So it doesn't matter which of the best pairings `pair` chose.
    shortfalls.best_pairings_agree(needs, stretch.breaks, pairs, other)
  }

  var found = List<Requirement>()
  for r, need in needs {
    invariant every other: Requirement {
      found.has(other)
        == (other.deadline >= now and any i in 0..r { needs[i] == other and pairs[i] is none })
    }

    if pairs[r] is none and need.deadline >= now { found.push(need) }
  }

  found
}

// `told` has each break that the stretch could still miss, once and in order, and no other.
pub spec fn is_full_warning(
  policy: Policy,
  waivers: [Waiver],
  stretch: Stretch,
  now: Moment,
  told: [NextBreak],
) -> Bool {
  (every length: Duration {
    if length >= stretch.timeline.worked_by(stretch.end else now) {
      hides_nothing_at(length, policy, waivers, stretch, now, told)
    }
  })
    and (every next in told { is_needed(policy, waivers, stretch, now, next) })
    and told.all_distinct(next => next.need)
    and every i in 1..told.size { is_at_least_as_urgent(told[i - 1], told[i]) }
}

// `told` has each break whose deadline is still to come, and that a stretch of this length would
// miss.
spec fn hides_nothing_at(
  length: Duration,
  policy: Policy,
  waivers: [Waiver],
  stretch: Stretch,
  now: Moment,
  told: [NextBreak],
) -> Bool {
  every need: Requirement {
    if is_missed(need, owed(policy, waivers, stretch, length), stretch) and need.deadline >= now {
      any next in told { next.need == need and applies_at(length, next, stretch) }
    }
  }
}

// Its "if working past" time doesn't excuse a stretch of this length.
spec fn applies_at(length: Duration, next: NextBreak, stretch: Stretch) -> Bool {
  if next.owed_after is some(after) { length > stretch.timeline.worked_by(after) } else { true }
}

// The order is by deadline, and then by which is owed soonest.
spec fn is_at_least_as_urgent(first: NextBreak, second: NextBreak) -> Bool {
  if first.need.deadline != second.need.deadline {
    return first.need.deadline < second.need.deadline
  }

  if first.owed_after is some(sooner) {
    second.owed_after is some(later) and sooner <= later
  } else {
    true
  }
}

// It's no false alarm. There's still time for the break, and the stretch would miss it at the
// length that it has now, or else on running just past `owed_after`.
spec fn is_needed(
  policy: Policy,
  waivers: [Waiver],
  stretch: Stretch,
  now: Moment,
  next: NextBreak,
) -> Bool {
  so_far = stretch.timeline.worked_by(stretch.end else now)
  next.need.deadline >= now
    and if next.owed_after is some(after) {
      any length: Duration {
        length >= so_far
          and after == stretch.timeline.passes(length)
          and is_missed(next.need, owed(policy, waivers, stretch, length + 1us), stretch)
      }
    } else {
      is_missed(next.need, owed(policy, waivers, stretch, so_far), stretch)
    }
}

// It's one of these requirements, and the best pairing of the stretch's breaks so far leaves it
// out.
spec fn is_missed(need: Requirement, needs: [Requirement], stretch: Stretch) -> Bool {
  any pairs: List<Size?> {
    is_best(needs, stretch.breaks, pairs)
      and any r in 0..needs.size { needs[r] == need and pairs[r] is none }
  }
}
