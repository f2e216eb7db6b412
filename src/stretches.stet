// Makes the clerk's shifts into the stretches that are judged.

must only panic explicitly

import ./records { Break, HourlyRate, Shift }

// Shifts that are judged as one.
pub data Stretch {
  id: Text,            // The first of `shifts`.
  shifts: List<Text>,  // Their ids, in order.
  worker: Text,
  start: Moment,
  end: Moment?,  // This is none while the worker is still working.
  hourly_rate: HourlyRate,
  breaks: List<Break>,
}

pub fn find(shifts: [Shift]) -> List<Stretch> { shifts.map(shift => Stretch.of(shift)) }

pub fn Stretch.of(shift: Shift) -> Stretch {
  Shift { id, worker, start, end, hourly_rate, breaks } = shift
  Stretch { id, shifts: [id], worker, start, end, hourly_rate, breaks }
}

// The time from clock-in to clock-out, or until `now` for someone who's still working.
pub fn Stretch.length(self, now: Moment) -> Duration { (@end else now) - @start }
