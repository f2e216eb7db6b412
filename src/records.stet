// What the payroll clerk supplies.

must only panic explicitly

import time
import ./policy { Kind, Minutes }

pub type Rate = Decimal(4)
pub type HourlyRate = Rate where 0 < it <= 1_000_000

pub data Shift {
  id: Text,
  worker: Text,
  start: Moment,
  end: Moment?,  // This is none while the worker is still working.
  hourly_rate: HourlyRate,
  breaks: List<Break> = [],
}

pub data Break {
  kind: Kind,
  start: Moment,
  end: Moment?,  // This is none while the worker is still on the break.
  was_interrupted: Bool = false,
}

pub spec fn is_during(taken: Break, moment: Moment) -> Bool {
  taken.start <= moment and (if taken.end is some(end) { moment < end })
}

// A worker's agreement to go without one rule's break, on shifts of the lengths that it names.
pub data Waiver {
  worker: Text,
  rule: Text,
  shifts_over: Minutes,
  shifts_up_to: Minutes,
  signed: time.Date,
} where shifts_over < shifts_up_to, "shifts_up_to must be above shifts_over"

// The waivers, arranged so that one worker's are quick to find.
pub type WaiversByWorker { pub readonly all: [Waiver], groups: Map<Text, List<Waiver>> }
  claim every _, group in @groups {
    every waiver in group { @all.has(waiver) }
  }

  claim every waiver in @all {
    @groups.get(waiver.worker) is some(group) and group.has(waiver)
  }

pub fn WaiversByWorker.new(all: [Waiver]) -> WaiversByWorker {
  WaiversByWorker { all, groups: all.group_by(waiver => waiver.worker) }
}

pub fn WaiversByWorker.signed_by(self, worker: Str) -> [Waiver] {
  claim every waiver in result { @all.has(waiver) }
  claim every waiver in @all {
    if waiver.worker == worker { result.has(waiver) }
  }

  @groups.get(worker) else []
}

fn Shift.has_length(self) -> Bool {
  if @end is some(end) { end > @start } else { true }
}

// The order of shifts that start together, and that both have a length or both have none.
pub type Ties = as_given | by_id

// The shifts' positions, in order of clock-in. A shift of no length goes before another that starts
// with it, so that the two don't seem to overlap.
pub fn time_order(shifts: [Shift], ties: Ties) -> List<Size> {
  claim result.size == shifts.size and result.all_distinct(at => at)
  claim every at in result { at < shifts.size }
  claim every at in 0..shifts.size { result.has(at) }
  claim every i in 0..result.size {
    every j in 0..i { starts_no_later(shifts[result[j]], shifts[result[i]]) }
  }

  var order: List<Size> = List.filled_by(shifts.size, at => at)
  match ties {
    :as_given => order.sort_by(at => (shifts[at].start, shifts[at].has_length()))
    :by_id => order.sort_by(at => (shifts[at].start, shifts[at].has_length(), shifts[at].id[..]))
  }

  order
}

spec fn starts_no_later(first: Shift, second: Shift) -> Bool {
  first.start < second.start
    or (first.start == second.start and (not first.has_length() or second.has_length()))
}
