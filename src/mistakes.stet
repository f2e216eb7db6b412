// Finds records that can't be true. Pricing them would mean guessing at someone's pay.
import ./policy { Rule }
import ./records { Shift, Waiver }

pub type Mistake = in_shift(id: Text, flaw: Flaw) | unknown_rule(Waiver)

pub table Flaw       | message: Str {
  repeated_id        | "another shift has the same id"
  backward           | "it ends before it starts"
  in_future          | "it has a time that's still in the future"
  overlapping        | "it starts before the same worker's earlier shift has ended"
  backward_break     | "a break ends before it starts"
  stray_break        | "a break is outside the shift"
  unended_break      | "the shift has ended, but a break hasn't"
  overlapping_breaks | "two breaks overlap"
}

pub fn find(rules: [Rule], shifts: [Shift], waivers: [Waiver], now: Moment) -> List<Mistake> {
  var found = List<Mistake>(), ids = Set<Text>(), busy_until = Map<Text, Moment?>()
  for at in records.time_order(shifts) {
    shift = shifts[at]
    var flaws = own_flaws(shift, now)
    if ids.has(shift.id) { flaws.push(:repeated_id) }
    ids.add(shift.id)

    edit until = busy_until.get_or_insert(shift.worker, shift.start)
    if runs_past(until, shift.start) { flaws.push(:overlapping) }
    if until is some(end) and runs_past(shift.end, end) { until = shift.end }

    for flaw in flaws { found.push(:in_shift(shift.id, flaw)) }
  }

  for waiver in waivers {
    if not rules.any(rule => rule.name == waiver.rule) { found.push(:unknown_rule(waiver)) }
  }

  found
}

// What's wrong with a shift, whatever the others say.
fn own_flaws(shift: Shift, now: Moment) -> List<Flaw> {
  if shift.end is some(end) and end < shift.start { return [:backward] }
  if (shift.end else shift.start) > now { return [:in_future] }

  var flaws = List<Flaw>()
  breaks = shift.breaks.sorted_by(taken => (taken.start, runs_past(taken.end, taken.start)))
  for at, taken in breaks {
    last_punch = taken.end else taken.start
    if last_punch < taken.start { flaws.push_unique(:backward_break) }
    if last_punch > now { flaws.push_unique(:in_future) }
    if taken.start < shift.start { flaws.push_unique(:stray_break) }
    if shift.end is some(end) {
      if last_punch > end { flaws.push_unique(:stray_break) }
      if taken.end is none { flaws.push_unique(:unended_break) }
    }

    // Without this, a break that was entered twice could satisfy two requirements.
    if at > 0 and runs_past(breaks[at - 1].end, taken.start) {
      flaws.push_unique(:overlapping_breaks)
    }
  }

  flaws
}

// What hasn't ended runs past any time.
fn runs_past(end: Moment?, moment: Moment) -> Bool {
  if end is some(known) { known > moment } else { true }
}
