import ./samples { interrupted, meal, minute, one_of_each, rest, shift_of, span }

const joining = Policy { ..one_of_each, join_within: 60 }

fn names(shifts: [Shift]) -> List<Text> {
  find(joining, shifts, minute(600)).map(stretch => stretch.shifts.join("+"))
}

test "only one worker's shifts join" {
  expect names([span("a", 0, 100), span("b", 100, 150, "Ben"), span("c", 160, 200)]) == ["b", "a+c"]
}

test "stretches are in the order that their last shifts were given" {
  expect names([span("a", 0, 100), span("b", 200, none, "Ben"), span("c", 100, none)])
    == ["b", "a+c"]
}

test "of shifts that begin together, those of no length go first, by id" {
  var shifts = [span("9", 50, 50), span("1", 50, each(none, some(90))), span("10", 50, 50)]
  if each(false, true) { shifts.reverse() }
  expect names(shifts) == ["10+9+1"]
}

test "a shift of no length leaves a gap as one meal, but its rate counts" {
  punch = Shift { ..span("b", 115, 115), hourly_rate: 30 }
  stretch = find(joining, [span("a", 0, 100), punch, span("c", 130, 200)], minute(600))[0]
  expect stretch.breaks == [meal(100, 30)]
  expect stretch.hourly_rate == 30 and stretch.length(minute(600)) == 170m
}

test "two meals that touch are one, even with another break of no length between them" {
  between = each(rest(115, 0), interrupted(meal(115, 0)))
  shift = shift_of(200, [meal(115, 15), between, meal(115, 0), meal(100, 15)])
  expect find(joining, [shift], minute(600))[0].breaks == [meal(100, 30), between]
}
