import ./policy { Rule }
import ./records { Break }
import ./samples { clock_in, interrupted, meal, meal_waiver, minute, rest, stretch_of }

fn due_at(
  now: Int,
  breaks: List<Break>,
  waivers: [Waiver] = [],
  rules: [Rule] = samples.rules,
) -> List<Text> {
  terms = Policy { ..samples.one_of_each, rules }
  breaks_due(terms, waivers, stretch_of(none, breaks), minute(now)).map(next => {
    condition = if next.owed_after is some(after) {
      " if past {(after - clock_in) / 1m}"
    } else {
      ""
    }

    "{next.need.rule} by {(next.need.deadline - clock_in) / 1m}{condition}"
  })
}

const first_meal = "first meal by 300 if past 300"
const second_rest = "second rest by 480 if past 360"
const second_meal = "second meal by 600 if past 600"

test "a deadline is given before its break is earned, and until it passes" {
  expect due_at(each(0, 210), [])
    == ["first rest by 240 if past 210", first_meal, second_rest, second_meal]
  expect due_at(each(211, 240), []) == ["first rest by 240", first_meal, second_rest, second_meal]
  expect due_at(241, []) == [first_meal, second_rest, second_meal]
}

test "a break that was taken, or is being taken, moves the deadline on" {
  expect due_at(200, [rest(60), each(meal(120), meal(195, none))]) == [second_rest, second_meal]
}

test "a failed attempt has to be made again" {
  expect due_at(200, [rest(60), each(meal(120, 29), interrupted(meal(120)))])
    == [first_meal, second_rest, second_meal]
}

test "a waived break is needed if the shift outlasts the waiver" {
  expect due_at(200, [rest(60)], [meal_waiver])
    == ["first meal by 300 if past 360", second_rest, second_meal]
}

test "a break that's owed on both sides of a waiver is given once, with the earlier time" {
  expect due_at(200, [rest(60)], [Waiver { ..meal_waiver, shifts_over: 330 }])
    == [first_meal, second_rest, second_meal]
}

test "once every break has been taken, there's no deadline" {
  expect due_at(590, [rest(60), meal(120), rest(300), meal(500)]) == []
}

test "one break serves for either of two rules that no shift earns together" {
  rules = [
    Rule {
      name: "short day",
      kind: :rest,
      shifts_over: 120,
      shifts_up_to: 360,
      lasts: 10,
      begin_by: 120,
    },
    Rule { name: "long day", kind: :rest, shifts_over: 360, lasts: 15, begin_by: 180 },
  ]
  expect due_at(100, [rest(60, 15)], rules: rules) == []
  expect due_at(100, [rest(60, 10)], rules: rules) == ["long day by 180 if past 360"]
}
