// Makes the clerk's shifts into the stretches that are judged.

must only panic explicitly

import ./merging { are_merged_from, are_one_at_a_time, is_over_by, merge }
import ./mistakes { can_all_be_worked, is_possible }
import ./policy { Policy }
import ./records { Break, HourlyRate, Shift, may_precede }
import ./timelines { Pause, Timeline, are_in_order }

// Shifts that are judged as one.
pub data Stretch {
  id: Text,            // The first of `shifts`.
  shifts: List<Text>,  // Their ids, in order.
  worker: Text,
  start: Moment,
  end: Moment?,             // This is none while the worker is still working.
  hourly_rate: HourlyRate,  // The highest of the shifts' rates.
  breaks: List<Break>,      // Those that were recorded and a meal for each gap, once merged.
  timeline: Timeline,       // It supposes unbroken work after the records end.
}

// The stretches, in the order that their last shifts were given.
pub fn find(policy: Policy, shifts: [Shift], now: Moment) -> List<Stretch> {
  proved require can_all_be_worked(shifts, now)
  claim are_stretches_of(result, policy, shifts, now)
  claim result.all_distinct(stretch => stretch.id)

  groups = group(policy, shifts, now)
  stretches = groups.map(rows => stretch_at(rows, policy, shifts, now))

  // These steps only shorten the search, which every project that adds the library repeats.
  prove every g, rows in groups { stretches[g].id == shifts[rows[0]].id }
  prove every g in 0..groups.size {
    every h in 0..g { groups[g][0] != groups[h][0] }
  }

  stretches
}

fn stretch_at(rows: [Size], policy: Policy, shifts: [Shift], now: Moment) -> Stretch {
  proved require is_run_at(rows, policy, shifts)
  proved require every shift in shifts { is_possible(shift, now) }
  claim is_made_of(result, policy, rows.map(at => shifts[at]), now)
  claim result.id == shifts[rows[0]].id

  Stretch.of(policy, rows.map(at => shifts[at]), now)
}

// For each stretch, the positions of its shifts. Only the proof needs `now`.
fn group(policy: Policy, shifts: [Shift], now: Moment) -> List<List<Size>> {
  proved require can_all_be_worked(shifts, now)
  claim is_grouping(result, policy, shifts)

  if policy.join_within is none { return List.filled_by(shifts.size, at => [at]) }

  var groups = List<List<Size>>(), latest = Map<Text, Size>()
  order = in_order(shifts)
  for done, at in order {
    invariant every rows in groups { is_run_at(rows, policy, shifts) }
    invariant are_apart(groups, policy, shifts)
    invariant has_no_repeats(groups)
    invariant every i in 0..done {
      any rows in groups { rows.has(order[i]) }
    }

    invariant every rows in groups {
      every row in rows { order[..done].has(row) }
    }

    invariant every worker, own in latest {
      own < groups.size and every row in groups[own] { shifts[row].worker == worker }
    }

    invariant every g, rows in groups {
      latest.get(shifts[rows[0]].worker) is some(own)
        and (g == own or is_well_before(rows, groups[own], policy, shifts))
    }

    shift = shifts[at]

    // This shift is new, and the worker's others are over when it begins.
    prove every rows in groups {
      every row in rows {
        row != at
          and if shifts[row].worker == shift.worker {
            shifts[row].end is some(end) and shifts[row].start <= end <= shift.start
          }
      }
    }

    if latest.get(shift.worker) is some(own)
        and shifts[last_of(groups[own])].end is some(clock_out)
        and policy.joins(clock_out, shift.start) {
      groups[own].push(at)
    } else {
      latest[shift.worker] = groups.size
      groups.push([at])
    }
  }

  groups.sort_by(rows => last_of(rows))
  groups
}

fn last_of(rows: [Size]) -> Size { rows.last() else panic("a stretch has a shift") }

// This is `records.time_order`, but ties go by id, so that the order of the rows doesn't matter.
fn in_order(shifts: [Shift]) -> List<Size> {
  claim result.size == shifts.size and result.all_distinct(at => at)
  claim every at in result { at < shifts.size }
  claim every at in 0..shifts.size { result.has(at) }
  claim every i in 0..result.size {
    every j in 0..i { may_precede(shifts[result[j]], shifts[result[i]]) }
  }

  var order: List<Size> = List.filled_by(shifts.size, at => at)
  order.sort_by(at => (shifts[at].start, shifts[at].has_length(), shifts[at].id[..]))
  order
}

pub fn Stretch.of(policy: Policy, parts: [Shift], now: Moment) -> Stretch {
  require parts.size > 0
  proved require is_run(policy, parts) and every shift in parts { is_possible(shift, now) }
  claim is_made_of(result, policy, parts, now)
  claim result.id == parts[0].id

  first = parts[0]
  var breaks = List<Break>(), pauses = List<Pause>(), hourly_rate = first.hourly_rate
  for at, shift in parts {
    invariant is_highest_rate(hourly_rate, parts[..max(at, 1)])
    invariant are_breaks_of(breaks, parts[..at])
    invariant are_one_at_a_time(breaks)  // `merge` relies on this.
    invariant every taken in breaks { at > 0 and is_over_by(taken, parts[at - 1].end) }
    invariant are_pauses_of(pauses, policy, parts[..at], now)
    invariant every pause in pauses { at > 0 and pause.end <= (parts[at - 1].end else now) }
    invariant at == 0 or first.start <= (parts[at - 1].end else now)

    if at > 0 and parts[at - 1].end is some(clock_out) and clock_out < shift.start {
      breaks.push(Break { kind: :meal, start: clock_out, end: shift.start })
      pauses.push(Pause { start: clock_out, end: shift.start })
    }

    breaks.extend(shift.breaks)
    pauses.append(unpaid_meals(policy, shift, now))
    hourly_rate = max(hourly_rate, shift.hourly_rate)
  }

  Stretch {
    id: first.id,
    shifts: parts.map(shift => shift.id),
    worker: first.worker,
    start: first.start,
    end: parts[parts.size - 1].end,
    hourly_rate,
    breaks: if policy.join_within is none { breaks } else { merge(breaks) },
    timeline: Timeline(first.start, pauses),
  }
}

// A meal that's still going on is unpaid only as far as `now`.
fn unpaid_meals(policy: Policy, shift: Shift, now: Moment) -> List<Pause> {
  proved require is_possible(shift, now)
  claim every pause: Pause {
    result.has(pause) == is_unpaid_meal(pause, policy, shift, now)
  }

  claim are_in_order(shift.start, result)
  claim every pause in result { pause.end <= (shift.end else now) }

  if not policy.unpaid_meals { return [] }
  shift.breaks
    .filter(taken => taken.kind is :meal and not taken.was_interrupted)
    .map(meal => Pause { start: meal.start, end: meal.end else now })
    .sorted_by(pause => (pause.start, pause.end))
}

// The time worked by the last clock-out, or by `now` for someone who's still working.
pub fn Stretch.length(self, now: Moment) -> Duration { @timeline.worked_by(@end else now) }

// The worker is still working, or may yet come back.
pub fn Stretch.may_go_on(self, policy: Policy, now: Moment) -> Bool {
  if @end is some(clock_out) { policy.joins(clock_out, now) } else { true }
}

// Each stretch is made of one group of the shifts.
pub spec fn are_stretches_of(
  stretches: [Stretch],
  policy: Policy,
  shifts: [Shift],
  now: Moment,
) -> Bool {
  any groups: List<List<Size>> {
    is_grouping(groups, policy, shifts)
      and stretches.size == groups.size
      and every g, rows in groups {
        is_made_of(stretches[g], policy, rows.map(at => shifts[at]), now)
      }
  }
}

// Each shift is in just one group, with all of those that it joins and no others.
spec fn is_grouping(groups: [List<Size>], policy: Policy, shifts: [Shift]) -> Bool {
  (every rows in groups { is_run_at(rows, policy, shifts) })
    and (every at in 0..shifts.size {
      any rows in groups { rows.has(at) }
    })
    and has_no_repeats(groups)
    and are_apart(groups, policy, shifts)
    and every g in 1..groups.size { last_row(groups[g - 1]) <= last_row(groups[g]) }
}

spec fn last_row(rows: [Size]) -> Int { rows.last() else -1 }

spec fn has_no_repeats(groups: [List<Size>]) -> Bool {
  every g, rows in groups {
    rows.all_distinct(at => at) and every h, others in groups {
      g == h or every at in rows { not others.has(at) }
    }
  }
}

spec fn is_run_at(rows: [Size], policy: Policy, shifts: [Shift]) -> Bool {
  rows.size > 0
    and (every at in rows { at < shifts.size })
    and every i in 1..rows.size { continues(policy, shifts[rows[i - 1]], shifts[rows[i]]) }
}

// More than `join_within` lies between any two of a worker's groups.
spec fn are_apart(groups: [List<Size>], policy: Policy, shifts: [Shift]) -> Bool {
  policy.join_within is none or every g, rows in groups {
    every h, others in groups {
      g == h
        or shifts[rows[0]].worker != shifts[others[0]].worker
        or is_well_before(rows, others, policy, shifts)
        or is_well_before(others, rows, policy, shifts)
    }
  }
}

spec fn is_well_before(rows: [Size], later: [Size], policy: Policy, shifts: [Shift]) -> Bool {
  shifts[rows[rows.size - 1]].end is some(clock_out)
    and policy.join_within is some(most)
    and shifts[later[0]].start - clock_out > most * 60s
}

// There's at least one shift, and each continues the one before.
spec fn is_run(policy: Policy, parts: [Shift]) -> Bool {
  parts.size > 0 and every i in 1..parts.size { continues(policy, parts[i - 1], parts[i]) }
}

spec fn continues(policy: Policy, earlier: Shift, later: Shift) -> Bool {
  earlier.worker == later.worker
    and earlier.end is some(clock_out)
    and policy.join_within is some(most)
    and 0s <= later.start - clock_out <= most * 60s
}

spec fn is_made_of(stretch: Stretch, policy: Policy, parts: [Shift], now: Moment) -> Bool {
  opaque

  parts.size > 0
    and stretch.id == parts[0].id
    and stretch.shifts == parts.map(shift => shift.id)
    and stretch.worker == parts[0].worker
    and stretch.start == parts[0].start
    and stretch.end == parts[parts.size - 1].end
    and is_highest_rate(stretch.hourly_rate, parts)
    and (any pieces: List<Break> {
      are_breaks_of(pieces, parts)
        and are_one_at_a_time(pieces)
        and if policy.join_within is none {
          stretch.breaks == pieces
        } else {
          are_merged_from(stretch.breaks, pieces)
        }
    })
    and stretch.timeline.start == stretch.start
    and are_pauses_of(stretch.timeline.pauses, policy, parts, now)
}

spec fn is_highest_rate(rate: HourlyRate, parts: [Shift]) -> Bool {
  (every shift in parts { shift.hourly_rate <= rate })
    and any shift in parts { shift.hourly_rate == rate }
}

// They're the recorded breaks, an uninterrupted meal for each gap, and no others.
spec fn are_breaks_of(breaks: [Break], parts: [Shift]) -> Bool {
  every taken: Break {
    breaks.has(taken)
      == ((any shift in parts { shift.breaks.has(taken) })
        or (taken.kind is :meal
          and not taken.was_interrupted
          and is_gap(taken.start, taken.end, parts)))
  }
}

// All of the time is worked, except for the gaps and any unpaid meals.
spec fn are_pauses_of(pauses: [Pause], policy: Policy, parts: [Shift], now: Moment) -> Bool {
  every pause: Pause {
    pauses.has(pause)
      == (is_gap(pause.start, pause.end, parts)
        or any shift in parts { is_unpaid_meal(pause, policy, shift, now) })
  }
}

spec fn is_gap(start: Moment, end: Moment?, parts: [Shift]) -> Bool {
  any i in 1..parts.size {
    parts[i - 1].end == start and end == parts[i].start and start < parts[i].start
  }
}

spec fn is_unpaid_meal(pause: Pause, policy: Policy, shift: Shift, now: Moment) -> Bool {
  policy.unpaid_meals and any taken in shift.breaks {
    taken.kind is :meal
      and not taken.was_interrupted
      and pause.start == taken.start
      and pause.end == (taken.end else now)
  }
}
