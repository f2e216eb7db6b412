// Finds records that can't be true. Pricing them would mean guessing at someone's pay.

must only panic explicitly

import ./policy { Rule }
import ./records { Break, Shift, Waiver, name_key }

// A respelled record names the worker of the shift whose id is `first`, but spells it another way.
pub type Mistake =
  | in_shift(id: Text, flaw: Flaw)
  | unknown_rule(Waiver)
  | respelled_shift(id: Text, first: Text)
  | respelled_waiver(waiver: Waiver, first: Text)

pub table Flaw       | message: Str {
  repeated_id        | "another shift has the same id"
  backward           | "it ends before it starts"
  too_long           | "it ends more than 24 hours after it starts"
  in_future          | "it has a time that's still in the future"
  overlapping        | "it starts before the same worker's earlier shift has ended"
  backward_break     | "a break ends before it starts"
  stray_break        | "a break is outside the shift"
  unended_break      | "the shift has ended, but a break hasn't"
  overlapping_breaks | "two breaks overlap"
}

// The shifts are possible, each worker has one spelling, and each waiver names a rule.
pub spec fn can_be_true(rules: [Rule], shifts: [Shift], waivers: [Waiver], now: Moment) -> Bool {
  can_all_be_worked(shifts, now)
    and are_spelled_one_way(shifts, waivers)
    and every waiver in waivers {
      any rule in rules { rule.name == waiver.rule }
    }
}

pub spec fn can_all_be_worked(shifts: [Shift], now: Moment) -> Bool {
  (every shift in shifts { is_possible(shift, now) }) and every i, a in shifts {
    every j, b in shifts { i == j or not clash(a, b) }
  }
}

spec fn are_spelled_one_way(shifts: [Shift], waivers: [Waiver]) -> Bool {
  (every shift in shifts { is_spelled_as_in(shifts, shift.worker) })
    and every waiver in waivers { is_spelled_as_in(shifts, waiver.worker) }
}

// No shift spells this name another way. So comparing it with == finds all of the worker's shifts.
spec fn is_spelled_as_in(shifts: [Shift], worker: Str) -> Bool {
  every shift in shifts {
    if name_key(shift.worker) == name_key(worker) { shift.worker == worker }
  }
}

// It lies in the past, isn't too long, and its breaks lie inside it, one at a time.
pub spec fn is_possible(shift: Shift, now: Moment) -> Bool {
  shift.start <= (shift.end else now) <= now
    and is_within_a_day(shift)
    and (every taken in shift.breaks { is_inside(taken, shift, now) })
    and every i, a in shift.breaks {
      every j, b in shift.breaks { i == j or not overlap(a.start, a.end, b.start, b.end) }
    }
}

// One that hasn't ended may be any length, so that a forgotten clock-out hides nobody's deadlines.
spec fn is_within_a_day(shift: Shift) -> Bool {
  if shift.end is some(end) { end - shift.start <= 24h } else { true }
}

spec fn is_inside(taken: Break, shift: Shift, now: Moment) -> Bool {
  shift.start <= taken.start <= (taken.end else now) <= (shift.end else now)
    and (taken.end is not none or shift.end is none)
}

spec fn clash(a: Shift, b: Shift) -> Bool {
  a.id == b.id or (a.worker == b.worker and overlap(a.start, a.end, b.start, b.end))
}

// Each begins before the other has ended.
pub spec fn overlap(start: Moment, end: Moment?, other_start: Moment, other_end: Moment?) -> Bool {
  (if end is some(known) { other_start < known })
    and (if other_end is some(known) { start < known })
}

pub fn find(rules: [Rule], shifts: [Shift], waivers: [Waiver], now: Moment) -> List<Mistake> {
  claim result.is_empty() == can_be_true(rules, shifts, waivers, now)

  var found = flawed_shifts(shifts, now) + respellings(shifts, waivers)
  for waiver in waivers {
    if not rules.any(rule => rule.name == waiver.rule) { found.push(:unknown_rule(waiver)) }
  }

  found
}

fn respellings(shifts: [Shift], waivers: [Waiver]) -> List<Mistake> {
  claim result.is_empty() == are_spelled_one_way(shifts, waivers)

  var found = List<Mistake>(), first_shifts = Map<Text, Size>()
  for at, shift in shifts {
    invariant every key, first in first_shifts {
      first < at and name_key(shifts[first].worker) == key
    }

    invariant every i in 0..at { first_shifts.has(name_key(shifts[i].worker)) }
    invariant found.is_empty() == every i in 0..at {
      first_shifts.get(name_key(shifts[i].worker)) is some(first)
        and shifts[first].worker == shifts[i].worker
    }

    first = shifts[first_shifts.get_or_insert(name_key(shift.worker), at)]
    if shift.worker != first.worker { found.push(:respelled_shift(shift.id, first.id)) }
  }

  for at, waiver in waivers {
    invariant found.is_empty() == are_spelled_one_way(shifts, waivers[..at])

    first = shifts[first_shifts.get(name_key(waiver.worker)) else continue]
    if waiver.worker != first.worker { found.push(:respelled_waiver(waiver, first.id)) }
  }

  found
}

fn flawed_shifts(shifts: [Shift], now: Moment) -> List<Mistake> {
  claim result.is_empty() == can_all_be_worked(shifts, now)

  var found = List<Mistake>(), ids = Set<Text>(), busy_until = Map<Text, Moment?>()
  repeated = repeated_ids(shifts)

  // Of two shifts that begin together and overlap, the one that was given later is blamed.
  order = records.time_order(shifts, :as_given)
  for done, at in order {
    invariant found.is_empty() == every i in 0..done {
      is_possible(as_judged(shifts[order[i]], repeated), now)
        and every j in 0..i { not clash(shifts[order[i]], shifts[order[j]]) }
    }

    invariant every i in 0..done { ids.has(shifts[order[i]].id) }
    invariant every id in ids {
      any i in 0..done { shifts[order[i]].id == id }
    }

    invariant every i in 0..done { busy_until.has(shifts[order[i]].worker) }
    invariant if found.is_empty() {
      every i in 0..done {
        busy_until.get(shifts[order[i]].worker) is some(until)
          and if until is some(last) { shifts[order[i]].end is some(end) and end <= last }
      }
    }

    invariant if found.is_empty() {
      every worker, until in busy_until {
        any i in 0..done {
          shifts[order[i]].worker == worker and shifts[order[i]].end == until
        }
      }
    }

    shift = shifts[at]
    var flaws = if repeated.has(shift.id) {
      // There's no telling which of the id's shifts a break belongs to.
      own_flaws(Shift { ..shift, breaks: [] }, now)
    } else {
      own_flaws(shift, now)
    }

    if ids.has(shift.id) { flaws.push(:repeated_id) }
    ids.add(shift.id)

    edit until = busy_until.get_or_insert(shift.worker, shift.start)
    if runs_past(until, shift.start) { flaws.push(:overlapping) }
    if until is some(end) and runs_past(shift.end, end) { until = shift.end }

    for flaw in flaws { found.push(:in_shift(shift.id, flaw)) }
  }

  prove if found.is_empty() { shifts.all_distinct(shift => shift.id) }
  found
}

spec fn as_judged(shift: Shift, repeated: Set<Text>) -> Shift {
  if repeated.has(shift.id) { Shift { ..shift, breaks: [] } } else { shift }
}

fn repeated_ids(shifts: [Shift]) -> Set<Text> {
  claim if shifts.all_distinct(shift => shift.id) { result.is_empty() }

  var ids = Set<Text>(), repeated = Set<Text>()
  for at, shift in shifts {
    invariant every id in ids {
      any i in 0..at { shifts[i].id == id }
    }

    if ids.has(shift.id) { repeated.add(shift.id) }
    ids.add(shift.id)
  }

  repeated
}

// What's wrong with a shift, whatever the others say.
fn own_flaws(shift: Shift, now: Moment) -> List<Flaw> {
  claim result.is_empty() == is_possible(shift, now)

  if shift.end is some(end) and end < shift.start { return [:backward] }

  var flaws = List<Flaw>()
  if shift.end is some(end) and end - shift.start > 24h { flaws.push(:too_long) }
  if (shift.end else shift.start) > now { return flaws + [:in_future] }

  breaks = shift.breaks.sorted_by(taken => (taken.start, runs_past(taken.end, taken.start)))
  for at, taken in breaks {
    invariant flaws.is_empty()
      == (is_within_a_day(shift) and every i in 0..at {
        is_inside(breaks[i], shift, now) and every j in 0..i {
          not overlap(breaks[i].start, breaks[i].end, breaks[j].start, breaks[j].end)
        }
      })

    last_punch = taken.end else taken.start
    if last_punch < taken.start { flaws.push_unique(:backward_break) }
    if last_punch > now { flaws.push_unique(:in_future) }
    if taken.start < shift.start { flaws.push_unique(:stray_break) }
    if shift.end is some(end) {
      if last_punch > end { flaws.push_unique(:stray_break) }
      if taken.end is none { flaws.push_unique(:unended_break) }
    }

    // Without this, a break that was entered twice could satisfy two requirements.
    if at > 0 and runs_past(breaks[at - 1].end, taken.start) {
      flaws.push_unique(:overlapping_breaks)
    }
  }

  flaws
}

// What hasn't ended runs past any time.
fn runs_past(end: Moment?, moment: Moment) -> Bool {
  if end is some(known) { known > moment } else { true }
}
