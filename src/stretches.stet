// Makes the clerk's shifts into the stretches that are judged.

must only panic explicitly

import ./grouping { is_grouping, is_run }
import ./merging { are_merged_from, are_one_at_a_time, is_over_by, merge }
import ./mistakes { can_all_be_worked, is_possible }
import ./policy { Policy }
import ./records { Break, HourlyRate, Shift }
import ./timelines { Pause, Timeline, are_in_order }

// Shifts that are judged as one.
pub data Stretch {
  id: Text,            // The first of `shifts`.
  shifts: List<Text>,  // Their ids, in order.
  worker: Text,
  start: Moment,
  end: Moment?,             // This is none while the worker is still working.
  hourly_rate: HourlyRate,  // The highest of the shifts' rates.
  breaks: List<Break>,      // Those that were recorded and a meal for each gap, once merged.
  timeline: Timeline,       // It supposes unbroken work after the records end.
}

// The stretches, in the order that their last shifts were given.
pub fn find(policy: Policy, shifts: [Shift], now: Moment) -> List<Stretch> {
  proved require can_all_be_worked(shifts, now)
  claim are_stretches_of(result, policy, shifts, now)
  claim result.all_distinct(stretch => stretch.id)

  groups = grouping.group(policy, shifts, now)
  stretches = groups.map(rows => Stretch.of(rows, policy, shifts, now))

  // These steps only shorten the search, which every project that adds the library repeats.
  prove every g, rows in groups { stretches[g].id == shifts[rows[0]].id }
  prove every g in 0..groups.size {
    every h in 0..g { groups[g][0] != groups[h][0] }
  }

  stretches
}

// The stretch of the shifts at these positions.
pub fn Stretch.of(rows: [Size], policy: Policy, shifts: [Shift], now: Moment) -> Stretch {
  proved require is_run(rows, policy, shifts)
  proved require every shift in shifts { is_possible(shift, now) }
  claim is_made_of(result, policy, rows.map(at => shifts[at]), now)
  claim result.id == shifts[rows[0]].id

  parts = shifts_at(rows, shifts)
  first = parts[0]
  var breaks = List<Break>(), pauses = List<Pause>(), hourly_rate = first.hourly_rate
  for at, shift in parts {
    invariant is_highest_rate(hourly_rate, parts[..max(at, 1)])
    invariant are_breaks_of(breaks, parts[..at])
    invariant are_one_at_a_time(breaks)  // `merge` relies on this.
    invariant every taken in breaks { at > 0 and is_over_by(taken, parts[at - 1].end) }
    invariant are_pauses_of(pauses, policy, parts[..at], now)
    invariant every pause in pauses { at > 0 and pause.end <= (parts[at - 1].end else now) }
    invariant at == 0 or first.start <= (parts[at - 1].end else now)

    if at > 0 and parts[at - 1].end is some(clock_out) and clock_out < shift.start {
      breaks.push(Break { kind: :meal, start: clock_out, end: shift.start })
      pauses.push(Pause { start: clock_out, end: shift.start })
    }

    breaks.extend(shift.breaks)
    pauses.append(unpaid_meals(policy, shift, now))
    hourly_rate = max(hourly_rate, shift.hourly_rate)
  }

  Stretch {
    id: first.id,
    shifts: parts.map(shift => shift.id),
    worker: first.worker,
    start: first.start,
    end: parts[parts.size - 1].end,
    hourly_rate,
    breaks: if policy.join_within is none { breaks } else { merge(breaks) },
    timeline: Timeline(first.start, pauses),
  }
}

fn shifts_at(rows: [Size], shifts: [Shift]) -> List<Shift> {
  proved require every at in rows { at < shifts.size }

  rows.map(at => shifts[at])
}

// A meal that's still going on is unpaid only as far as `now`.
fn unpaid_meals(policy: Policy, shift: Shift, now: Moment) -> List<Pause> {
  proved require is_possible(shift, now)
  claim every pause: Pause {
    result.has(pause) == is_unpaid_meal(pause, policy, shift, now)
  }

  claim are_in_order(shift.start, result)
  claim every pause in result { pause.end <= (shift.end else now) }

  if not policy.unpaid_meals { return [] }
  shift.breaks
    .filter(taken => taken.kind is :meal and not taken.was_interrupted)
    .map(meal => Pause { start: meal.start, end: meal.end else now })
    .sorted_by(pause => (pause.start, pause.end))
}

// The time worked by the last clock-out, or by `now` for someone who's still working.
pub fn Stretch.length(self, now: Moment) -> Duration { @timeline.worked_by(@end else now) }

// Each stretch is made of one group of the shifts.
pub spec fn are_stretches_of(
  stretches: [Stretch],
  policy: Policy,
  shifts: [Shift],
  now: Moment,
) -> Bool {
  any groups: List<List<Size>> {
    is_grouping(groups, policy, shifts)
      and stretches.size == groups.size
      and every g, rows in groups {
        is_made_of(stretches[g], policy, rows.map(at => shifts[at]), now)
      }
  }
}

spec fn is_made_of(stretch: Stretch, policy: Policy, parts: [Shift], now: Moment) -> Bool {
  opaque

  parts.size > 0
    and stretch.id == parts[0].id
    and stretch.shifts == parts.map(shift => shift.id)
    and stretch.worker == parts[0].worker
    and stretch.start == parts[0].start
    and stretch.end == parts[parts.size - 1].end
    and is_highest_rate(stretch.hourly_rate, parts)
    and (any pieces: List<Break> {
      are_breaks_of(pieces, parts)
        and are_one_at_a_time(pieces)
        and if policy.join_within is none {
          stretch.breaks == pieces
        } else {
          are_merged_from(stretch.breaks, pieces)
        }
    })
    and stretch.timeline.start == stretch.start
    and are_pauses_of(stretch.timeline.pauses, policy, parts, now)
}

spec fn is_highest_rate(rate: HourlyRate, parts: [Shift]) -> Bool {
  (every shift in parts { shift.hourly_rate <= rate })
    and any shift in parts { shift.hourly_rate == rate }
}

// They're the recorded breaks, an uninterrupted meal for each gap, and no others.
spec fn are_breaks_of(breaks: [Break], parts: [Shift]) -> Bool {
  every taken: Break {
    breaks.has(taken)
      == ((any shift in parts { shift.breaks.has(taken) })
        or (taken.kind is :meal
          and not taken.was_interrupted
          and is_gap(taken.start, taken.end, parts)))
  }
}

// All of the time is worked, except for the gaps and any unpaid meals.
spec fn are_pauses_of(pauses: [Pause], policy: Policy, parts: [Shift], now: Moment) -> Bool {
  every pause: Pause {
    pauses.has(pause)
      == (is_gap(pause.start, pause.end, parts)
        or any shift in parts { is_unpaid_meal(pause, policy, shift, now) })
  }
}

spec fn is_gap(start: Moment, end: Moment?, parts: [Shift]) -> Bool {
  any i in 1..parts.size {
    parts[i - 1].end == start and end == parts[i].start and start < parts[i].start
  }
}

spec fn is_unpaid_meal(pause: Pause, policy: Policy, shift: Shift, now: Moment) -> Bool {
  policy.unpaid_meals and any taken in shift.breaks {
    taken.kind is :meal
      and not taken.was_interrupted
      and pause.start == taken.start
      and pause.end == (taken.end else now)
  }
}
