import ./samples { interrupted, meal, rest, stretch_of }

fn faults(minutes: Int, breaks: [Break]) -> List<(Text, Fault)> {
  needs = requirements.earned(samples.one_of_each, [], stretch_of(minutes), minutes * 1m)
  find(needs, breaks).map(shortfall => (shortfall.need.rule, shortfall.fault))
}

test "proper breaks leave no shortfall, in whatever order they're listed" {
  expect faults(480, [rest(400), meal(280), rest(120)]) == []
}

test "a break may be late, short, interrupted or missing" {
  expect faults(330, [rest(60), meal(301, 29)]) == [("first meal", :late(meal(301, 29)))]
  expect faults(330, [rest(60), meal(200, 29)]) == [("first meal", :short(meal(200, 29)))]
  expect faults(330, [rest(60), interrupted(meal(200, 9))])
    == [("first meal", :interrupted(interrupted(meal(200, 9))))]
  expect faults(330, [rest(60), rest(200, 30)]) == [("first meal", :missing)]
}

test "one long break where two windows meet satisfies only the first" {
  expect faults(480, [meal(100), rest(240, 20)]) == [("second rest", :missing)]
}

test "a break that suits both windows goes where it's needed" {
  expect faults(480, [meal(100), rest(240), rest(each(60, 400))]) == []
}

test "a break before its window opens counts for nothing" {
  expect faults(480, [meal(280), rest(60), rest(200)]) == [("second rest", :missing)]
}

test "a proper break makes up for a failed attempt" {
  expect faults(330, [rest(60), interrupted(meal(100)), meal(200)]) == []
}

test "a leftover break explains only the requirement that it's nearest to" {
  expect faults(540, [meal(100), rest(300, 5)])
    == [("first rest", :missing), ("second rest", :short(rest(300, 5)))]
  expect faults(540, [meal(100), rest(500)])
    == [("first rest", :missing), ("second rest", :late(rest(500)))]
}

test "of two meals after the first deadline, the earlier is the late one" {
  expect faults(660, [rest(60), rest(400), meal(320), meal(550)])
    == [("first meal", :late(meal(320)))]
}

test "lateness is measured by the first late break, in whatever order they're listed" {
  expect faults(300, [rest(280), rest(250)]) == [("first rest", :late(rest(250)))]
}

test "a double punch doesn't hide the break that began with it, in whatever order they're listed" {
  var breaks = [rest(60), interrupted(meal(120)), meal(120, 0)]
  if each(false, true) { breaks.reverse() }
  expect faults(330, breaks) == [("first meal", :interrupted(interrupted(meal(120))))]
}
