import time
import ./policy { Rule }
import ./records { Break }
import ./samples { meal, meal_waiver, minute, one_of_each, rest, shift_of }

fn charged(shifts: [Shift], waivers: [Waiver] = [], now: Int = 2000) -> List<Text> {
  review(one_of_each, shifts, waivers, minute(now)).charges
    .map(charge => "{charge.shift} {charge.shortfall.need.rule} {charge.premium}")
}

test "no shifts, or proper breaks, cost nothing" {
  expect charged([]) == []
  expect charged([shift_of(480, [rest(120), meal(240), rest(400)])]) == []
}

test "a shortfall past the cap is still reported" {
  expect charged([shift_of(480)])
    == ["s1 first rest 10.00", "s1 first meal 20.00", "s1 second rest 0.00"]
}

test "the parts of a split shift share a cap, which goes to the earlier" {
  evening = Shift { ..shift_of(720), id: "s0", start: minute(480), hourly_rate: 30 }
  expect charged([evening, shift_of(240)]) == ["s1 first rest 10.00", "s0 first rest 0.00"]
}

test "the earlier part keeps its premium, even if the later one has an earlier deadline" {
  rules = [
    Rule { name: "first rest", kind: :rest, shifts_over: 120, lasts: 10, begin_by: 150 },
    Rule { name: "second rest", kind: :rest, shifts_over: 240, lasts: 10, begin_by: 480 },
  ]
  terms = Policy { ..one_of_each, rules }
  morning = Shift { ..shift_of(270, [rest(60)]), hourly_rate: 30 }
  afternoon = Shift { ..shift_of(each(none, some(460))), id: "s2", start: minute(300) }

  expect review(terms, [morning], [], minute(280)).total() == 15
  expect review(terms, [morning, afternoon], [], minute(460)).total() == 15
}

test "a waiver covers only the worker who signed it" {
  anas = shift_of(360, [rest(60)])
  expect charged([anas, Shift { ..anas, id: "s2", worker: "Ben" }], [meal_waiver])
    == ["s2 first meal 20.00"]
}

test "a worker whose name is typed two ways doesn't get two caps, or lose a waiver" {
  worker = each("Ana\u{a0}", "ana")
  if each(false, true) {
    expect charged(
      [shift_of(360, [rest(60)])],
      [Waiver { ..meal_waiver, worker }],
    ) fails BadRecords { .. }
  } else {
    evening = Shift { ..shift_of(720), id: "s2", worker, start: minute(480) }
    expect charged([shift_of(240), evening]) fails BadRecords { .. }
  }
}

test "while someone works, a deadline turns into a provisional charge as it passes" {
  before = review(one_of_each, [shift_of(none)], [], minute(240))
  expect before.charges == []
  expect before.still_working[0].next_break?.need.rule == "first rest"

  after = review(one_of_each, [shift_of(none)], [], minute(241))
  expect after.total() == 10 and after.charges[0].is_provisional
  expect after.still_working[0].next_break?.need.rule == "first meal"
}

fn rules_due(terms: Policy, breaks: [Break], now: Int) -> List<Text> {
  working = review(terms, [shift_of(none, breaks)], [], minute(now)).still_working[0]
  working.breaks_due.map(next => next.need.rule)
}

test "a rest that runs on may satisfy another rule, and the worker is told of the one it leaves" {
  rules = [
    Rule { name: "long", kind: :rest, shifts_over: 60, lasts: 20, begin_by: 200 },
    Rule { name: "brief", kind: :rest, shifts_over: 60, lasts: 10, begin_by: 200 },
  ]
  terms = Policy { ..one_of_each, rules, join_within: 0 }
  expect rules_due(terms, [rest(100, none)], 109) == ["brief"]
  expect rules_due(terms, [rest(100)], 110) == ["long"]
  expect rules_due(terms, [rest(100), rest(110, none)], 110) == ["brief"]
  expect rules_due(terms, [rest(100), rest(110)], 120) == ["brief"]
}

test "a break that's entered twice is refused, and doesn't satisfy two requirements" {
  expect charged([shift_of(660, [meal(200), meal(200)])]) fails BadRecords {
    mistakes: [:in_shift("s1", :overlapping_breaks)],
  }
}

test "the library takes years that the command doesn't" {
  date = time.Date { year: each(0, 1899, 3000, 9999), month: 6, day: 1 }
  start = date.start_of_day()
  shift = Shift { ..shift_of(none), start, end: start + 4h }
  expect review(one_of_each, [shift], [], start + 24h).charges.map(charge => charge.workday.date)
    == [date]
}
