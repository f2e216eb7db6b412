// Makes the clerk's shifts into the stretches that are judged.

must only panic explicitly

import ./policy { Policy }
import ./records { Break, HourlyRate, Shift }
import ./timelines { Pause, Timeline }

// Shifts that are judged as one.
pub data Stretch {
  id: Text,            // The first of `shifts`.
  shifts: List<Text>,  // Their ids, in order.
  worker: Text,
  start: Moment,
  end: Moment?,             // This is none while the worker is still working.
  hourly_rate: HourlyRate,  // The highest of the shifts' rates.
  breaks: List<Break>,      // Those that were recorded, and a meal for each gap.
  timeline: Timeline,       // It supposes unbroken work after the records end.
}

// The stretches, in the order that their last shifts were given.
pub fn find(policy: Policy, shifts: [Shift], now: Moment) -> List<Stretch> {
  group(policy, shifts).map(rows => Stretch.of(policy, rows.map(at => shifts[at]), now))
}

// For each stretch, the positions of its shifts.
fn group(policy: Policy, shifts: [Shift]) -> List<List<Size>> {
  if policy.join_within is none { return List.filled_by(shifts.size, at => [at]) }

  var groups = List<List<Size>>(), latest = Map<Text, Size>()
  for at in in_order(shifts) {
    shift = shifts[at]
    if latest.get(shift.worker) is some(own)
        and shifts[last_of(groups[own])].end is some(clock_out)
        and policy.joins(clock_out, shift.start) {
      groups[own].push(at)
    } else {
      latest[shift.worker] = groups.size
      groups.push([at])
    }
  }

  groups.sort_by(rows => last_of(rows))
  groups
}

fn last_of(rows: [Size]) -> Size { rows.last() else panic("a stretch has a shift") }

// This is `records.time_order`, but ties go by id, so that the order of the rows doesn't matter.
fn in_order(shifts: [Shift]) -> List<Size> {
  var order: List<Size> = List.filled_by(shifts.size, at => at)
  order.sort_by(at => (shifts[at].start, shifts[at].has_length(), shifts[at].id[..]))
  order
}

pub fn Stretch.of(policy: Policy, parts: [Shift], now: Moment) -> Stretch {
  require parts.size > 0

  first = parts[0]
  var breaks = List<Break>(), pauses = List<Pause>(), hourly_rate = first.hourly_rate
  for at, shift in parts {
    if at > 0 and parts[at - 1].end is some(clock_out) and clock_out < shift.start {
      breaks.push(Break { kind: :meal, start: clock_out, end: shift.start })
      pauses.push(Pause { start: clock_out, end: shift.start })
    }

    breaks.extend(shift.breaks)
    pauses.append(unpaid_meals(policy, shift, now))
    hourly_rate = max(hourly_rate, shift.hourly_rate)
  }

  Stretch {
    id: first.id,
    shifts: parts.map(shift => shift.id),
    worker: first.worker,
    start: first.start,
    end: parts[parts.size - 1].end,
    hourly_rate,
    breaks,
    timeline: Timeline(first.start, pauses),
  }
}

// A meal that's still going on is unpaid only as far as `now`.
fn unpaid_meals(policy: Policy, shift: Shift, now: Moment) -> List<Pause> {
  if not policy.unpaid_meals { return [] }
  shift.breaks
    .filter(taken => taken.kind is :meal and not taken.was_interrupted)
    .map(meal => Pause { start: meal.start, end: meal.end else now })
    .sorted_by(pause => (pause.start, pause.end))
}

// The time worked by the last clock-out, or by `now` for someone who's still working.
pub fn Stretch.length(self, now: Moment) -> Duration { @timeline.worked_by(@end else now) }

// The worker is still working, or may yet come back.
pub fn Stretch.may_go_on(self, policy: Policy, now: Moment) -> Bool {
  if @end is some(clock_out) { policy.joins(clock_out, now) } else { true }
}
