import ./samples { interrupted, meal, meal_waiver, minute, rest, stretch_of, tuesday }

fn earned_names(
  length: Duration,
  waivers: [Waiver] = [],
  rules: [Rule] = samples.rules,
) -> List<Text> {
  earned(Policy { ..samples.one_of_each, rules }, waivers, stretch_of(none), length)
    .map(need => need.rule)
}

test "a shift earns a break once it's over the rule's length" {
  expect earned_names(210m) == []
  expect earned_names(5h) == ["first rest"]
  expect earned_names(5h + 1s) == ["first rest", "first meal"]
  expect earned_names(11h) == ["first rest", "first meal", "second rest", "second meal"]
}

test "a rule may stop at a length" {
  rules = [Rule { ..samples.rules[0], shifts_up_to: 480 }]
  expect earned_names(8h, rules: rules) == ["first meal"]
  expect earned_names(8h + 1s, rules: rules) == []
}

test "a waiver applies only to the lengths that it names" {
  waivers = [Waiver { ..meal_waiver, shifts_over: 330 }]
  expect earned_names(330m, waivers) == ["first rest", "first meal"]
  expect earned_names(330m + 1s, waivers) == ["first rest"]
  expect earned_names(6h, waivers) == ["first rest"]
  expect earned_names(6h + 1s, waivers) == ["first rest", "first meal", "second rest"]
}

test "a waiver doesn't cover another worker, another rule or a day before it was signed" {
  waiver = each(
    Waiver { ..meal_waiver, worker: "Ben" },
    Waiver { ..meal_waiver, rule: "second meal" },
    Waiver { ..meal_waiver, signed: tuesday },
  )
  expect earned_names(6h, [waiver]) == ["first rest", "first meal"]
}

const second_rest = Requirement.of(samples.rules[3], samples.unbroken)

test "a break may begin at either end of its window, run long or still be going on" {
  expect second_rest.is_satisfied_by(each(rest(240), rest(480), rest(300, 45), rest(300, none)))
}

test "a second early, late or short is too much, and so is an interruption or the wrong kind" {
  expect not second_rest.is_satisfied_by(
    each(
      Break { ..rest(240), start: minute(240) - 1s },
      Break { ..rest(480, 20), start: minute(480) + 1s },
      Break { ..rest(300), end: minute(310) - 1s },
      interrupted(rest(300)),
      meal(300),
    )
  )
}
