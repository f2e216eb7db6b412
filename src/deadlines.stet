// Looks ahead for someone who is still working.
part proofs/deadlines

import ./policy { Rule }
import ./records { Shift, Waiver }
import ./requirements { Requirement, is_owed, owed }
import ./shortfalls { is_best }

pub data NextBreak {
  need: Requirement,
  // It's only owed if the shift runs past this time. This is none if it's owed already.
  owed_after: Moment?,
}

// The breaks that are still to be taken, however long the shift turns out to be. Some may not be
// owed yet, since a deadline often passes before the shift has earned its break.
pub fn breaks_due(rules: [Rule], waivers: [Waiver], shift: Shift, now: Moment) -> List<NextBreak> {
  claim is_full_warning(rules, waivers, shift, now, result)

  so_far = shift.length(now)
  var nearest = first_pending(rules, waivers, shift, so_far, now)
    .map(need => NextBreak { need, owed_after: none })
  for threshold in thresholds(rules, waivers) {
    if threshold < so_far { continue }
    need = first_pending(rules, waivers, shift, threshold + 1us, now) else continue
    if nearest is some(known) and known.need.deadline <= need.deadline { continue }
    nearest = NextBreak { need, owed_after: shift.start + threshold }
  }

  if nearest is some(next) { [next] } else { [] }
}

// The lengths past which what a shift earns may change: where a rule or a waiver begins or ends.
fn thresholds(rules: [Rule], waivers: [Waiver]) -> List<Duration> {
  claim has_every_threshold(result, rules, waivers)
  claim every length in result { 0s <= length <= 525_600 * 1m }
  claim every i in 1..result.size { result[i - 1] <= result[i] }

  var lengths = List<Duration>()
  for rule in rules {
    lengths.push(rule.shifts_over * 1m)
    if rule.shifts_up_to is some(limit) { lengths.push(limit * 1m) }
  }

  for waiver in waivers {
    lengths.push(waiver.shifts_over * 1m)
    lengths.push(waiver.shifts_up_to * 1m)
  }

  lengths.sort()
  lengths.dedup()
  lengths
}

// The first requirement of a shift of this length that has no break, and can still get one.
fn first_pending(
  rules: [Rule],
  waivers: [Waiver],
  shift: Shift,
  length: Duration,
  now: Moment,
) -> Requirement? {
  claim every need: Requirement {
    if is_missed(need, owed(rules, waivers, shift, length), shift) and need.deadline >= now {
      result is some(first) and first.deadline <= need.deadline
    }
  }

  claim if result is some(need) {
    need.deadline >= now and is_missed(need, owed(rules, waivers, shift, length), shift)
  }

  needs = requirements.earned(rules, waivers, shift, length)
  pairs = shortfalls.pair(needs, shift.breaks)
  prove every other: List<Size?> {
    if is_best(needs, shift.breaks, other) {
      every r in 0..needs.size { (pairs[r] is none) == (other[r] is none) }
    }
  } by {
    // So it doesn't matter which of the best pairings `pair` chose.
    shortfalls.best_pairings_agree(needs, shift.breaks, pairs, other)
  }

  for r, need in needs {
    if pairs[r] is none and need.deadline >= now { return need }
  }

  none
}

// `told` has each break that the shift could still miss, once and in order, and no other.
pub spec fn is_full_warning(
  rules: [Rule],
  waivers: [Waiver],
  shift: Shift,
  now: Moment,
  told: [NextBreak],
) -> Bool {
  (every length: Duration {
    if length >= (shift.end else now) - shift.start {
      hides_nothing_at(length, rules, waivers, shift, now, told)
    }
  })
    and (every next in told { is_needed(rules, waivers, shift, now, next) })
    and told.all_distinct(next => next.need)
    and every i in 1..told.size { may_precede(told[i - 1], told[i]) }
}

// `told` has each break whose deadline is still to come, and that a shift of this length would
// miss.
spec fn hides_nothing_at(
  length: Duration,
  rules: [Rule],
  waivers: [Waiver],
  shift: Shift,
  now: Moment,
  told: [NextBreak],
) -> Bool {
  every need: Requirement {
    if is_missed(need, owed(rules, waivers, shift, length), shift) and need.deadline >= now {
      any next in told { next.need == need and applies_at(length, next, shift) }
    }
  }
}

// Its "if working past" time doesn't excuse a shift of this length.
spec fn applies_at(length: Duration, next: NextBreak, shift: Shift) -> Bool {
  if next.owed_after is some(after) { length > after - shift.start } else { true }
}

// The order is by deadline, and then by which is owed soonest.
spec fn may_precede(first: NextBreak, second: NextBreak) -> Bool {
  if first.need.deadline != second.need.deadline {
    return first.need.deadline < second.need.deadline
  }

  if first.owed_after is some(sooner) {
    second.owed_after is some(later) and sooner <= later
  } else {
    true
  }
}

// It's no false alarm. There's still time for the break, and the shift would miss it at the length
// that it has now, or else on running just past `owed_after`.
spec fn is_needed(
  rules: [Rule],
  waivers: [Waiver],
  shift: Shift,
  now: Moment,
  next: NextBreak,
) -> Bool {
  so_far = (shift.end else now) - shift.start
  next.need.deadline >= now
    and if next.owed_after is some(after) {
      any length: Duration {
        length >= so_far
          and after == shift.start + length
          and is_missed(next.need, owed(rules, waivers, shift, length + 1us), shift)
      }
    } else {
      is_missed(next.need, owed(rules, waivers, shift, so_far), shift)
    }
}

// It's one of these requirements, and the best pairing of the shift's breaks so far leaves it out.
spec fn is_missed(need: Requirement, needs: [Requirement], shift: Shift) -> Bool {
  any pairs: List<Size?> {
    is_best(needs, shift.breaks, pairs)
      and any r in 0..needs.size { needs[r] == need and pairs[r] is none }
  }
}
