import ./samples { missed, tuesday }

expect pay_for(60, 16.875) == 16.88
expect pay_for(10, 20) == 3.33
expect pay_for(0, 20) == 0
expect pay_for(1440, 1_000_000) == 24_000_000

fn paid(cap: Cap, charges: [Charge]) -> List<Money> {
  apply_cap(cap, charges).map(charge => charge.premium)
}

const bad_day = [missed(:rest), missed(:meal), missed(:rest), missed(:meal)]

test "with no limits, everything is paid" { expect paid(Cap {}, bad_day) == [20, 20, 20, 20] }

test "each kind has its own count" {
  expect paid(Cap { meal_premiums: 1, rest_premiums: 1 }, bad_day) == [20, 20, 0, 0]
  expect paid(Cap { rest_premiums: 0 }, bad_day) == [0, 20, 0, 20]
}

test "the premium that reaches the amount is paid in part" {
  expect paid(Cap { amount: 45.50 }, bad_day) == [20, 20, 5.50, 0]
  expect paid(Cap { amount: 0 }, bad_day) == [0, 0, 0, 0]
}

test "a premium that a count refuses uses none of the amount" {
  expect paid(Cap { rest_premiums: 1, amount: 50 }, bad_day) == [20, 20, 0, 10]
}

test "each worker has a cap for each day" {
  charges = [missed(:meal), missed(:meal, "Ben"), missed(:meal, date: tuesday), missed(:meal)]
  expect paid(Cap { meal_premiums: 1 }, charges) == [20, 20, 20, 0]
}

fn worth(full_premium: Amount, kind: Kind) -> Charge { Charge { ..missed(kind), full_premium } }

test "the highest premiums get each limit first, and stay where they were listed" {
  day = [worth(10, :rest), worth(20, :meal), worth(30, :rest), worth(40, :meal)]
  highest = Cap { keeps: :highest }
  expect paid(highest, day) == [10, 20, 30, 40]
  expect paid(Cap { ..highest, meal_premiums: 1 }, day) == [10, 0, 30, 40]
  expect paid(Cap { ..highest, rest_premiums: 1 }, day) == [0, 20, 30, 40]
  expect paid(Cap { ..highest, amount: 75 }, day) == [0, 5, 30, 40]
  expect paid(Cap { ..highest, meal_premiums: 1, amount: 75 }, day) == [5, 0, 30, 40]
  expect paid(Cap { ..highest, amount: 75 }, []) == []
}

test "equal premiums are paid in the order given, however many there are" {
  day = List.filled_by(100, at => worth(if at % 2 == 0 { 10 } else { 20 }, :rest))
  expect paid(Cap { rest_premiums: 25, keeps: :highest }, day)
    == List.filled_by(100, at => Money.units(if at % 2 == 1 and at < 50 { 2000 } else { 0 }))
}
