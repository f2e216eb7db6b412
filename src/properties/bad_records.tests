// A bad record is refused and named, wherever it is among good ones.
import random { Rng }
import ../mistakes { Flaw, Mistake }
import ../payrolls { Payroll, longest, random_kind, random_payroll }
import ../records { Break, Shift, Waiver }
import ../samples { meal_waiver, refusals }

// Gives the shift this flaw and no other, which may take a second shift. Returns none if the shift
// doesn't lend itself to it.
fn spoiled(edit rng: Rng, shift: Shift, flaw: Flaw, now: Moment) -> List<Shift>? {
  end = shift.end else now
  stray = match flaw {
    :repeated_id => return [shift, Shift { ..shift, worker: "Cy" }]
    :backward => return [Shift { ..shift, end: shift.start - 1us }]
    :too_long =>
      return [Shift { ..shift, worker: "Cy", start: end - 24h - 1us, end: try shift.end }]
    :in_future => return [Shift { ..shift, worker: "Cy", end: now + 1us }]
    :overlapping => {
      if end - shift.start < 1m { return none }
      later = Shift { ..shift, worker: "Cy" }
      start = shift.start - 1m
      return [Shift { ..later, id: "earlier", start, end: shift.start + 1us, breaks: [] }, later]
    }
    :backward_break => {
      if shift.breaks.any(taken => taken.end is none) { return none }
      Break { kind: :rest, start: end + 1us, end }
    }
    :stray_break => Break { kind: :rest, start: shift.start - 1us, end: shift.start }
    :unended_break => Break { kind: :rest, start: try shift.end, end: none }
    // It's entered again, though perhaps as the other kind.
    :overlapping_breaks => {
      lasting = shift.breaks.filter(taken => taken.end != taken.start)
      Break { ..try rng.choice(lasting), kind: random_kind(edit rng) }
    }
  }

  var breaks = shift.breaks + [stray]
  rng.shuffle(edit breaks)
  [Shift { ..shift, breaks }]
}

test "one bad record anywhere in a random payroll is refused, and named" {
  var rng = random.new(each(0..300))
  flaw = each(Flaw.all)
  Payroll { terms, shifts, waivers, now } = random_payroll(edit rng)
  at = rng.below(shifts.size)
  var bad = spoiled(edit rng, shifts[at], flaw, now) else return
  bad.extend(shifts[..at] + shifts[at + 1..])
  rng.shuffle(edit bad)
  expect refusals(terms, bad, waivers, now) == [:in_shift(shifts[at].id, flaw)]
}

test "a waiver of a rule that the policy doesn't have is refused, and named" {
  var rng = random.new(each(0..100))
  Payroll { terms, shifts, waivers, now } = random_payroll(edit rng)
  unknown = Waiver { ..meal_waiver, rule: "rule {terms.rules.size}" }
  var bad = waivers + [unknown]
  rng.shuffle(edit bad)
  expect refusals(terms, shifts, bad, now) == [:unknown_rule(unknown)]
}

test "shifts that share an id are blamed for no break, and hide no other shift's flaw" {
  var rng = random.new(each(0..300))
  flaw = each(Flaw.all)
  var payroll = random_payroll(edit rng)
  rng.shuffle(edit payroll.shifts)
  Payroll { terms, shifts, waivers, now } = payroll
  var bad = spoiled(edit rng, shifts[0], flaw, now) else return

  // Two or three shifts get one id, and breaks that may have any flaw.
  sharing = 2 + rng.below(2)
  for shift in shifts[1..1 + sharing] {
    start = shift.start + (rng.below(2 * longest) - 4) * 1m
    end = if rng.below(4) == 0 { none } else { some(start + (rng.below(5) - 1) * 1m) }
    bad.push(Shift {
      ..shift,
      id: "shared",
      breaks: shift.breaks + [Break { kind: :rest, start, end }],
    })
  }

  bad.extend(shifts[1 + sharing..])
  rng.shuffle(edit bad)
  found = refusals(terms, bad, waivers, now)
  repeat = Mistake.in_shift("shared", :repeated_id)
  expect found.count(mistake => mistake == repeat) == sharing - 1
  expect found.filter(mistake => mistake != repeat) == [:in_shift(shifts[0].id, flaw)]
}
