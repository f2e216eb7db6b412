// Makes the clerk's shifts into the stretches that are judged.

must only panic explicitly

import ./policy { Policy }
import ./records { Break, HourlyRate, Shift }
import ./timelines { Pause, Timeline }

// Shifts that are judged as one.
pub data Stretch {
  id: Text,            // The first of `shifts`.
  shifts: List<Text>,  // Their ids, in order.
  worker: Text,
  start: Moment,
  end: Moment?,  // This is none while the worker is still working.
  hourly_rate: HourlyRate,
  breaks: List<Break>,
  timeline: Timeline,  // It supposes unbroken work after the records end.
}

pub fn find(policy: Policy, shifts: [Shift], now: Moment) -> List<Stretch> {
  shifts.map(shift => Stretch.of(policy, shift, now))
}

pub fn Stretch.of(policy: Policy, shift: Shift, now: Moment) -> Stretch {
  Shift { id, worker, start, end, hourly_rate, breaks } = shift
  timeline = Timeline(start, unpaid_meals(policy, shift, now))
  Stretch { id, shifts: [id], worker, start, end, hourly_rate, breaks, timeline }
}

// A meal that's still going on is unpaid only as far as `now`.
fn unpaid_meals(policy: Policy, shift: Shift, now: Moment) -> List<Pause> {
  if not policy.unpaid_meals { return [] }
  shift.breaks
    .filter(taken => taken.kind is :meal and not taken.was_interrupted)
    .map(meal => Pause { start: meal.start, end: meal.end else now })
    .sorted_by(pause => (pause.start, pause.end))
}

// The time worked by the last clock-out, or by `now` for someone who's still working.
pub fn Stretch.length(self, now: Moment) -> Duration { @timeline.worked_by(@end else now) }
