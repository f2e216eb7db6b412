import ./records { Break }
import ./samples { meal, meal_waiver, minute, rest, shift_of, span }

fn flaws_of(shifts: [Shift]) -> List<(Text, Flaw)> {
  find(samples.rules, shifts, [], minute(600)).map(mistake => {
    :in_shift(id, flaw) = mistake else panic("there are no waivers")
    (id, flaw)
  })
}

test "records may touch, have no length and come in any order" {
  expect flaws_of([shift_of(480, [rest(470), rest(30), rest(30, 0), meal(0)])]) == []
  expect flaws_of([shift_of(none, [meal(600, none), rest(600, 0)])]) == []
  expect flaws_of([span("c", 100, none), span("b", 100, 100), span("a", 0, 100)]) == []
}

test "each flaw of a single shift is found" {
  expect flaws_of([shift_of(-1)]) == [("s1", :backward)]
  expect flaws_of([shift_of(601)]) == [("s1", :in_future)]
  expect flaws_of([span("s1", 601, none)]) == [("s1", :in_future)]
  expect flaws_of([shift_of(none, [rest(591)])]) == [("s1", :in_future)]
  expect flaws_of([shift_of(480, [rest(60, -1)])]) == [("s1", :backward_break)]
  expect flaws_of([shift_of(480, [rest(each(-1, 471))])]) == [("s1", :stray_break)]
  expect flaws_of([shift_of(480, [rest(60, none)])]) == [("s1", :unended_break)]
}

test "a break can't be entered twice, or begin during another" {
  expect flaws_of([shift_of(480, [meal(60), meal(each(31, 60, 89))])])
    == [("s1", :overlapping_breaks)]
  expect flaws_of([shift_of(none, [meal(600, none), meal(each(60, 600), none)])])
    == [("s1", :overlapping_breaks)]
}

test "a worker can't be on two shifts at once" {
  shifts = [span("b", 10, 20), span("c", 30, 40), span("a", 0, each(some(31), none))]
  expect flaws_of(shifts) == [("b", :overlapping), ("c", :overlapping)]
}

test "a backward shift isn't also said to overlap one that starts with it" {
  var shifts = [span("a", 100, 200), span("b", 100, 99)]
  if each(false, true) { shifts.reverse() }
  expect flaws_of(shifts) == [("b", :backward)]
}

test "two workers may share hours, but not an id" {
  bens = Shift { ..shift_of(480), worker: "Ben" }
  expect flaws_of([span("a", 0, 480), bens]) == []
  expect flaws_of([shift_of(480), bens]) == [("s1", :repeated_id)]
}

test "shifts that share an id are still judged on their own times" {
  expect flaws_of([span("a", 0, 601), span("a", 100, 99)])
    == [("a", :in_future), ("a", :backward), ("a", :repeated_id), ("a", :overlapping)]
}

test "a waiver has to name one of the policy's rules" {
  misspelled = Waiver { ..meal_waiver, rule: "frist meal" }
  expect find(samples.rules, [], [meal_waiver, misspelled], minute(0))
    == [:unknown_rule(misspelled)]
}
