// Finds records that can't be true. Pricing them would mean guessing at someone's pay.

must only panic explicitly

import ./policy { Rule }
import ./records { Break, Shift, Waiver }
import ./names { name_key }

// A respelled record names the worker of the shift whose id is `first`, but spells it another way.
pub type Mistake =
  | in_shift(id: Text, flaw: Flaw)
  | unknown_rule(Waiver)
  | respelled_shift(id: Text, first: Text)
  | respelled_waiver(waiver: Waiver, first: Text)

pub table Flaw       | message: Str {
  repeated_id        | "another shift has the same id"
  backward           | "it ends before it starts"
  too_long           | "it ends more than 24 hours after it starts"
  in_future          | "it has a time that's still in the future"
  overlapping        | "it starts before the same worker's earlier shift has ended"
  backward_break     | "a break ends before it starts"
  stray_break        | "a break is outside the shift"
  unended_break      | "the shift has ended, but a break hasn't"
  overlapping_breaks | "two breaks overlap"
}

// The shifts are possible, each worker has one spelling, and each waiver names a rule.
pub spec fn can_be_true(rules: [Rule], shifts: [Shift], waivers: [Waiver], now: Moment) -> Bool {
  can_all_be_worked(shifts, now)
    and are_spelled_one_way(shifts, waivers)
    and every waiver in waivers {
      any rule in rules { rule.name == waiver.rule }
    }
}

pub spec fn can_all_be_worked(shifts: [Shift], now: Moment) -> Bool {
  (every shift in shifts { is_possible(shift, now) }) and every i, a in shifts {
    every j, b in shifts { i == j or not clash(a, b) }
  }
}

spec fn are_spelled_one_way(shifts: [Shift], waivers: [Waiver]) -> Bool {
  (every shift in shifts { is_spelled_as_in(shifts, shift.worker) })
    and every waiver in waivers { is_spelled_as_in(shifts, waiver.worker) }
}

// No shift spells this name another way. So comparing it with == finds all of the worker's shifts.
spec fn is_spelled_as_in(shifts: [Shift], worker: Str) -> Bool {
  every shift in shifts {
    if name_key(shift.worker) == name_key(worker) { shift.worker == worker }
  }
}

pub spec fn is_possible(shift: Shift, now: Moment) -> Bool {
  has_possible_times(shift, now) and has_possible_breaks(shift, now)
}

// It lies in the past, and isn't too long.
spec fn has_possible_times(shift: Shift, now: Moment) -> Bool {
  shift.start <= (shift.end else now) <= now and is_within_a_day(shift)
}

// Its breaks lie inside it, one at a time.
spec fn has_possible_breaks(shift: Shift, now: Moment) -> Bool {
  (every taken in shift.breaks { is_inside(taken, shift, now) }) and every i, a in shift.breaks {
    every j, b in shift.breaks { i == j or not overlap(a.start, a.end, b.start, b.end) }
  }
}

// One that hasn't ended may be any length, so that a forgotten clock-out hides nobody's deadlines.
spec fn is_within_a_day(shift: Shift) -> Bool {
  if shift.end is some(end) { end - shift.start <= 24h } else { true }
}

spec fn is_inside(taken: Break, shift: Shift, now: Moment) -> Bool {
  shift.start <= taken.start <= (taken.end else now) <= (shift.end else now)
    and (taken.end is not none or shift.end is none)
}

spec fn clash(a: Shift, b: Shift) -> Bool {
  a.id == b.id or (a.worker == b.worker and overlap(a.start, a.end, b.start, b.end))
}

// Each begins before the other has ended.
pub spec fn overlap(start: Moment, end: Moment?, other_start: Moment, other_end: Moment?) -> Bool {
  (if end is some(known) { other_start < known })
    and (if other_end is some(known) { start < known })
}

pub fn find(rules: [Rule], shifts: [Shift], waivers: [Waiver], now: Moment) -> List<Mistake> {
  claim result.is_empty() == can_be_true(rules, shifts, waivers, now)

  var found = flawed_shifts(shifts, now) + respellings(shifts, waivers)
  for waiver in waivers {
    if not rules.any(rule => rule.name == waiver.rule) { found.push(:unknown_rule(waiver)) }
  }

  found
}

fn respellings(shifts: [Shift], waivers: [Waiver]) -> List<Mistake> {
  claim result.is_empty() == are_spelled_one_way(shifts, waivers)

  var found = List<Mistake>(), first_shifts = Map<Text, Size>()
  for at, shift in shifts {
    invariant every key, first in first_shifts {
      first < at and name_key(shifts[first].worker) == key
    }

    invariant every i in 0..at { first_shifts.has(name_key(shifts[i].worker)) }
    invariant found.is_empty() == every i in 0..at {
      first_shifts.get(name_key(shifts[i].worker)) is some(first)
        and shifts[first].worker == shifts[i].worker
    }

    first = shifts[first_shifts.get_or_insert(name_key(shift.worker), at)]
    if shift.worker != first.worker { found.push(:respelled_shift(shift.id, first.id)) }
  }

  for at, waiver in waivers {
    invariant found.is_empty() == are_spelled_one_way(shifts, waivers[..at])

    first = shifts[first_shifts.get(name_key(waiver.worker)) else continue]
    if waiver.worker != first.worker { found.push(:respelled_waiver(waiver, first.id)) }
  }

  found
}

fn flawed_shifts(shifts: [Shift], now: Moment) -> List<Mistake> {
  claim result.is_empty() == can_all_be_worked(shifts, now)

  var found = List<Mistake>(), busy_until = Map<Text, Moment?>()

  // Of two shifts that begin together and overlap, the one that was given later is blamed.
  order = records.time_order(shifts, :as_given)
  id_uses = find_id_uses(shifts, order)
  for done, at in order {
    invariant found.is_empty() == every i in 0..done {
      has_possible_times(shifts[order[i]], now)
        and (id_uses[i] is not :only or has_possible_breaks(shifts[order[i]], now))
        and every j in 0..i { not clash(shifts[order[i]], shifts[order[j]]) }
    }

    invariant every i in 0..done { busy_until.has(shifts[order[i]].worker) }
    invariant if found.is_empty() {
      every i in 0..done {
        busy_until.get(shifts[order[i]].worker) is some(until)
          and if until is some(last) { shifts[order[i]].end is some(end) and end <= last }
      }
    }

    invariant if found.is_empty() {
      every worker, until in busy_until {
        any i in 0..done {
          shifts[order[i]].worker == worker and shifts[order[i]].end == until
        }
      }
    }

    shift = shifts[at]

    // If shifts share an id, there's no telling which of them a break belongs to.
    var flaws = if id_uses[done] is :only {
      own_flaws(shift, now)
    } else {
      flaws_in_times(shift, now)
    }

    if id_uses[done] is :repeat { flaws.push(:repeated_id) }

    edit until = busy_until.get_or_insert(shift.worker, shift.start)
    if runs_past(until, shift.start) { flaws.push(:overlapping) }
    if until is some(end) and runs_past(shift.end, end) { until = shift.end }

    for flaw in flaws { found.push(:in_shift(shift.id, flaw)) }
  }

  prove if found.is_empty() { shifts.all_distinct(shift => shift.id) }
  found
}

// A shift is the only one with its id, or the first of several, or one of the rest.
type IdUse = only | first | repeat

// One for each of the shifts, in the order given by `order`.
fn find_id_uses(shifts: [Shift], order: [Size]) -> List<IdUse> {
  proved require every at in order { at < shifts.size }
  claim result.size == order.size and are_id_uses(result, shifts, order)

  var id_uses = List<IdUse>(), firsts = Map<Text, Size>()
  for done, at in order {
    invariant id_uses.size == done and are_id_uses(id_uses, shifts, order)
    invariant every i in 0..done { firsts.has(shifts[order[i]].id) }
    invariant every id, first in firsts {
      first < done and shifts[order[first]].id == id and id_uses[first] is not :repeat
    }

    first = firsts.get_or_insert(shifts[at].id, done)
    if first == done {
      id_uses.push(:only)
    } else {
      id_uses[first] = :first
      id_uses.push(:repeat)
    }
  }

  id_uses
}

// A repeat has an earlier shift's id, and a first is only called that if there's a repeat.
spec fn are_id_uses(id_uses: [IdUse], shifts: [Shift], order: [Size]) -> Bool {
  (every i, id_use in id_uses {
    (id_use is :repeat) == any j in 0..i { shifts[order[j]].id == shifts[order[i]].id }
  }) and (id_uses.has(:repeat) or not id_uses.has(:first))
}

// What's wrong with a shift, whatever the others say.
fn own_flaws(shift: Shift, now: Moment) -> List<Flaw> {
  claim result.is_empty() == is_possible(shift, now)

  flaws = flaws_in_times(shift, now)

  // Breaks are checked against the shift's times, so with either of these, good ones could be
  // blamed. A shift that's only too long still holds all of its good breaks.
  if flaws.has(:backward) or flaws.has(:in_future) { return flaws }
  flaws + flaws_in_breaks(shift, now)
}

fn flaws_in_times(shift: Shift, now: Moment) -> List<Flaw> {
  claim result.is_empty() == has_possible_times(shift, now)
  claim (result.has(:backward) or result.has(:in_future))
    == not (shift.start <= (shift.end else now) <= now)

  // There's no telling which of its two times is wrong, so nothing more is said of either.
  if shift.end is some(end) and end < shift.start { return [:backward] }

  var flaws = List<Flaw>()
  if shift.end is some(end) and end - shift.start > 24h { flaws.push(:too_long) }
  if (shift.end else shift.start) > now { flaws.push(:in_future) }
  flaws
}

fn flaws_in_breaks(shift: Shift, now: Moment) -> List<Flaw> {
  proved require shift.start <= (shift.end else now) <= now
  claim result.is_empty() == has_possible_breaks(shift, now)

  var flaws = List<Flaw>()
  breaks = shift.breaks.sorted_by(taken => (taken.start, runs_past(taken.end, taken.start)))
  for at, taken in breaks {
    invariant flaws.is_empty() == every i in 0..at {
      is_inside(breaks[i], shift, now) and every j in 0..i {
        not overlap(breaks[i].start, breaks[i].end, breaks[j].start, breaks[j].end)
      }
    }

    last_punch = taken.end else taken.start
    if last_punch < taken.start { flaws.push_unique(:backward_break) }
    if last_punch > now { flaws.push_unique(:in_future) }
    if taken.start < shift.start { flaws.push_unique(:stray_break) }
    if shift.end is some(end) {
      if last_punch > end { flaws.push_unique(:stray_break) }
      if taken.end is none { flaws.push_unique(:unended_break) }
    }

    // Without this, a break that was entered twice could satisfy two requirements.
    if at > 0 and runs_past(breaks[at - 1].end, taken.start) {
      flaws.push_unique(:overlapping_breaks)
    }
  }

  flaws
}

// What hasn't ended runs past any time.
fn runs_past(end: Moment?, moment: Moment) -> Bool {
  if end is some(known) { known > moment } else { true }
}
