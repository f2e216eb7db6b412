// Looks ahead for someone who is still working.
import ./policy { Rule }
import ./records { Shift, Waiver }
import ./requirements { Requirement }
import ./shortfalls

pub data NextBreak {
  need: Requirement,
  // It's only owed if the shift runs past this time. This is none if it's owed already.
  owed_after: Moment?,
}

// The break with the nearest deadline that's still to be taken, however long the shift turns out to
// be. It may not be owed yet, since a deadline often passes before the shift has earned its break.
pub fn next_break(rules: [Rule], waivers: [Waiver], shift: Shift, now: Moment) -> NextBreak? {
  claim if result is some(next) { next.need.deadline >= now }

  so_far = shift.length(now)
  var nearest = first_pending(rules, waivers, shift, so_far, now)
    .map(need => NextBreak { need, owed_after: none })
  for threshold in thresholds(rules, waivers) {
    if threshold < so_far { continue }
    need = first_pending(rules, waivers, shift, threshold + 1us, now) else continue
    if nearest is some(known) and known.need.deadline <= need.deadline { continue }
    nearest = NextBreak { need, owed_after: shift.start + threshold }
  }

  nearest
}

// The lengths past which a shift may earn another break: where a rule begins or a waiver ends.
fn thresholds(rules: [Rule], waivers: [Waiver]) -> List<Duration> {
  var lengths =
    rules.map(rule => rule.shifts_over * 1m) + waivers.map(waiver => waiver.shifts_up_to * 1m)
  lengths.sort()
  lengths.dedup()
  lengths
}

// The first requirement of a shift of this length that has no break, and can still get one.
fn first_pending(
  rules: [Rule],
  waivers: [Waiver],
  shift: Shift,
  length: Duration,
  now: Moment,
) -> Requirement? {
  needs = requirements.earned(rules, waivers, shift, length)
  pairs = shortfalls.pair(needs, shift.breaks)
  for r, need in needs {
    if pairs[r] is none and need.deadline >= now { return need }
  }

  none
}
