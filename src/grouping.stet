// Decides which shifts continue one another. A group is a list of rows, or positions in `shifts`.

must only panic explicitly

import ./mistakes { can_all_be_worked }
import ./policy { Policy }
import ./records { Shift, time_order }

// For each stretch, the positions of its shifts. Only the proof needs `now`.
pub fn group(policy: Policy, shifts: [Shift], now: Moment) -> List<List<Size>> {
  proved require can_all_be_worked(shifts, now)
  claim is_grouping(result, policy, shifts)

  if policy.join_within is none { return List.filled_by(shifts.size, at => [at]) }

  var groups = List<List<Size>>(), latest = Map<Text, Size>()

  // Ties go by id, so that the order of the rows makes no difference to a stretch.
  order = time_order(shifts, :by_id)
  for done, at in order {
    invariant every rows in groups { is_run(rows, policy, shifts) }
    invariant are_apart(groups, policy, shifts)
    invariant has_no_repeats(groups)
    invariant every i in 0..done {
      any rows in groups { rows.has(order[i]) }
    }

    invariant every rows in groups {
      every row in rows { order[..done].has(row) }
    }

    invariant every worker, own in latest {
      own < groups.size and every row in groups[own] { shifts[row].worker == worker }
    }

    invariant every g, rows in groups {
      latest.get(shifts[rows[0]].worker) is some(own)
        and (g == own or is_well_before(rows, groups[own], policy, shifts))
    }

    shift = shifts[at]

    // This shift is new, and the worker's others are over when it begins.
    prove every rows in groups {
      every row in rows {
        row != at
          and if shifts[row].worker == shift.worker {
            shifts[row].end is some(end) and shifts[row].start <= end <= shift.start
          }
      }
    }

    if latest.get(shift.worker) is some(own)
        and shifts[last_of(groups[own])].end is some(clock_out)
        and policy.joins(clock_out, shift.start) {
      groups[own].push(at)
    } else {
      latest[shift.worker] = groups.size
      groups.push([at])
    }
  }

  groups.sort_by(rows => last_of(rows))
  groups
}

fn last_of(rows: [Size]) -> Size { rows.last() else panic("a stretch has a shift") }

// Each shift is in just one group, with all of those that it joins and no others.
pub spec fn is_grouping(groups: [List<Size>], policy: Policy, shifts: [Shift]) -> Bool {
  (every rows in groups { is_run(rows, policy, shifts) })
    and (every at in 0..shifts.size {
      any rows in groups { rows.has(at) }
    })
    and has_no_repeats(groups)
    and are_apart(groups, policy, shifts)
    and every g in 1..groups.size { last_row(groups[g - 1]) <= last_row(groups[g]) }
}

spec fn last_row(rows: [Size]) -> Int { rows.last() else -1 }

spec fn has_no_repeats(groups: [List<Size>]) -> Bool {
  every g, rows in groups {
    rows.all_distinct(at => at) and every h, others in groups {
      g == h or every at in rows { not others.has(at) }
    }
  }
}

// There's at least one shift, and each continues the one before.
pub spec fn is_run(rows: [Size], policy: Policy, shifts: [Shift]) -> Bool {
  rows.size > 0
    and (every at in rows { at < shifts.size })
    and every i in 1..rows.size { continues(policy, shifts[rows[i - 1]], shifts[rows[i]]) }
}

// More than `join_within` lies between any two of a worker's groups.
spec fn are_apart(groups: [List<Size>], policy: Policy, shifts: [Shift]) -> Bool {
  policy.join_within is none or every g, rows in groups {
    every h, others in groups {
      g == h
        or shifts[rows[0]].worker != shifts[others[0]].worker
        or is_well_before(rows, others, policy, shifts)
        or is_well_before(others, rows, policy, shifts)
    }
  }
}

spec fn is_well_before(rows: [Size], later: [Size], policy: Policy, shifts: [Shift]) -> Bool {
  shifts[rows[rows.size - 1]].end is some(clock_out)
    and policy.join_within is some(most)
    and shifts[later[0]].start - clock_out > most * 60s
}

spec fn continues(policy: Policy, earlier: Shift, later: Shift) -> Bool {
  earlier.worker == later.worker
    and earlier.end is some(clock_out)
    and policy.join_within is some(most)
    and 0s <= later.start - clock_out <= most * 60s
}
