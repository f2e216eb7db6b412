// Time worked: unpaid meals, and the shifts that `join_within` makes into one stretch.
import server/scenarios
import ../main { with_sample }
import ./files { joining, unpaid, write_policy, write_records }
import ./reports {
  deadline_rows, json_report, no_shortfalls, refusal, run_at, shortfall_rows, total,
}

const first_rest = "1,rest,10:00,10:10,"

test "an unpaid meal isn't time worked, unless it was interrupted" with scenarios {
  rests = [first_rest, "1,rest,15:00,15:10,"]
  with_sample(() => {
    write_policy([unpaid])
    write_records(["1,Ana,08:00,18:30,20"], rests + ["1,meal,12:00,12:30,"])
    expect run_at() == no_shortfalls

    write_records(["1,Ana,08:00,18:30:01,20"], rests + ["1,meal,12:00,12:30,"])
    expect shortfall_rows() == [
      "Ana 2027-01-04 1 second meal missing, due 08:00 to 18:30 20.00",
      "Ana 2027-01-04 1 third rest missing, due 16:30 to 20:30 20.00",
    ]
    expect total() == "40.00"

    write_records(["1,Ana,08:00,18:30,20"], rests + ["1,meal,12:00,12:30,yes"])
    expect shortfall_rows() == [
      "Ana 2027-01-04 1 first meal interrupted, began 12:00 20.00",
      "Ana 2027-01-04 1 second meal missing, due 08:00 to 18:00 0.00 capped from 20.00",
      "Ana 2027-01-04 1 third rest missing, due 16:00 to 20:00 20.00",
    ]

    write_policy([`"unpaid_meals": false`])
    write_records(["1,Ana,08:00,18:30,20"], rests + ["1,meal,12:00,12:30,"])
    expect total() == "40.00"
  })
}

test "during an unpaid meal, the deadlines suppose that work begins again now" with scenarios {
  now = "2027-01-04T12:20"
  with_sample(() => {
    write_policy(if each(false, true) { [joining, unpaid] } else { [unpaid] })
    write_records(["1,Ana,08:00,,20"], [first_rest, "1,meal,12:00,,"])
    expect run_at(now).stdout.starts_with("No shortfalls.\n")
    expect deadline_rows(now) == [
      "Ana 1 2027-01-04 08:00 second rest 12:00 16:20 if working past 14:20",
      "Ana 1 2027-01-04 08:00 second meal 08:00 18:20 if working past 18:20",
      "Ana 1 2027-01-04 08:00 third rest 16:20 20:20 if working past 18:20",
    ]
  })
}

test "a clock-out between two shifts is a meal, which may be short" with scenarios {
  rests = [first_rest, "2,rest,15:00,15:10,"]
  with_sample(() => {
    write_policy([joining, unpaid])
    write_records(["1,Ana,08:00,12:30,20", "2,Ana,12:45,17:30,20"], rests)
    expect shortfall_rows() == ["Ana 2027-01-04 1+2 first meal short by 15m 20.00"]
    expect json_report().at("shortfalls").json()
      == `[{"worker":"Ana","day":"2027-01-04","shift":"1","shifts":["1","2"],"rule":"first meal",`
        + `"kind":"meal","begin_by":"2027-01-04T21:15:00.000Z","fault":"short","attempt":`
        + `{"kind":"meal","start":"2027-01-04T20:30:00.000Z","end":"2027-01-04T20:45:00.000Z",`
        + `"was_interrupted":false},"full_premium":20.00,"premium":20.00,"is_provisional":false}]`

    write_records(["1,Ana,08:00,12:30,20", "2,Ana,13:00,17:30,20"], rests)
    expect run_at() == no_shortfalls
  })
}

test "touching rows in any order are one stretch, at their highest rate" with scenarios {
  var rows = ["1,Ana,08:00,11:30,18", "2,Ana,11:30,15:00,24", "3,Ana,15:00,18:30,20"]
  rows.swap(0, each(0..3))
  rows.swap(1, each(1..3))
  with_sample(() => {
    write_records(rows)
    write_policy([`"join_within": 0`, unpaid])
    expect shortfall_rows() == [
      "Ana 2027-01-04 1+2+3 first rest missing, due 08:00 to 12:00 24.00",
      "Ana 2027-01-04 1+2+3 first meal missing, due 08:00 to 13:00 24.00",
      "Ana 2027-01-04 1+2+3 second rest missing, due 12:00 to 16:00 0.00 capped from 24.00",
      "Ana 2027-01-04 1+2+3 second meal missing, due 08:00 to 18:00 0.00 capped from 24.00",
      "Ana 2027-01-04 1+2+3 third rest missing, due 16:00 to 20:00 0.00 capped from 24.00",
    ]
    expect total() == "48.00"

    write_policy([unpaid])
    expect run_at() == no_shortfalls
  })
}

test "a gap isn't time worked, even where meals are paid" with scenarios {
  shifts = ["1,Ana,10:00,14:00,20", "2,Ana,17:00,22:00,20"]
  with_sample(() => {
    write_policy([`"join_within": 240`])
    write_records(shifts, ["1,rest,12:00,12:10,", "2,rest,21:00,21:10,"])
    expect run_at() == no_shortfalls
    write_records(shifts, ["1,rest,12:00,12:10,", "2,rest,21:05,21:15,"])
    expect shortfall_rows() == ["Ana 2027-01-04 1+2 second rest late by 5m 20.00"]
  })
}

test "late by is time on the clock, and a gap may be a late meal" with scenarios {
  with_sample(() => {
    write_policy([joining, unpaid])
    write_records(["1,Ana,08:00,13:05,20", "2,Ana,13:35,14:00,20"], ["2,rest,13:40,13:50,"])
    expect shortfall_rows() == [
      "Ana 2027-01-04 1+2 first rest late by 100m 20.00",
      "Ana 2027-01-04 1+2 first meal late by 5m 20.00",
    ]
  })
}

test "a waiver goes by the time worked in the whole stretch" with scenarios {
  waivers = ["Ana,first meal,300,360,2026-12-01"]
  with_sample(() => {
    write_policy([joining, unpaid])
    write_records(["1,Ana,08:00,11:00,20", "2,Ana,11:10,14:10,20"], [first_rest], waivers)
    expect run_at() == no_shortfalls

    write_records(["1,Ana,08:00,11:00,20", "2,Ana,11:10,14:10:01,20"], [first_rest], waivers)
    expect shortfall_rows() == [
      "Ana 2027-01-04 1+2 first meal short by 20m 20.00",
      "Ana 2027-01-04 1+2 second rest missing, due 12:10 to 16:10 20.00",
    ]
    expect total() == "40.00"
  })
}

test "a stretch is on its first day, and provisional while the worker may come back"
    with scenarios {
  evening = "1,Ana,20:00,23:30,20"
  row = "Ana 2027-01-04 1+2 first rest missing, due 20:00 to 2027-01-05 01:00 20.00"
  with_sample(() => {
    write_policy([joining, unpaid])
    write_records([evening, "2,Ana,2027-01-05 00:30,2027-01-05 03:00,20"])
    expect shortfall_rows() == [row]
    expect shortfall_rows("2027-01-05T04:00") == ["{row} provisional"]
    expect deadline_rows("2027-01-05T04:00") == []
    expect shortfall_rows("2027-01-05T04:00:01") == [row]

    write_records([evening, "2,Ana,2027-01-05 00:30:01,2027-01-05 03:00,20"])
    expect run_at() == no_shortfalls
  })
}

test "someone who's back from a clock-out is given the whole stretch's deadlines" with scenarios {
  now = "2027-01-04T13:00"
  with_sample(() => {
    write_policy([joining, unpaid])
    write_records(["1,Ana,08:00,12:00,20", "2,Ana,12:30,,20"], [first_rest])
    expect run_at(now).stdout.starts_with("No shortfalls.\n")
    expect deadline_rows(now) == [
      "Ana 1+2 2027-01-04 08:00 second rest 12:00 16:30 if working past 14:30",
      "Ana 1+2 2027-01-04 08:00 second meal 08:00 18:30 if working past 18:30",
      "Ana 1+2 2027-01-04 08:00 third rest 16:30 20:30 if working past 18:30",
    ]
    expect json_report(now)
      .at("still_working")
      .json()
      .contains(`{"worker":"Ana","shift":"1","shifts":["1","2"],"since":"2027-01-04T16:00:00.000Z"`)
  })
}

test "a break must lie inside the shift that it names, and not just in its stretch" with scenarios {
  with_sample(() => {
    write_policy([joining, unpaid])
    write_records(
      ["1,Ana,08:00,12:00,20", "2,Ana,12:00,16:00,20"],
      [each("1,rest,11:55,12:05,", "1,rest,14:00,14:10,")],
    )
    expect run_at() == refusal(1, ["shift 1: a break is outside the shift"])
  })
}

test "a wrong join_within or unpaid_meals is a wrong policy, and is named" with scenarios {
  (name, value) = each(
    ("join_within", "-1"),
    ("join_within", "721"),
    ("join_within", "1.5"),
    ("join_within", `"60"`),
    ("join_within", "null"),
    ("unpaid_meals", `"yes"`),
    ("unpaid_meals", "1"),
    ("unpaid_meals", "null"),
  )
  with_sample(() => {
    write_policy(["\"{name}\": {value}"])
    refused = run_at()
    expect refused.exit_code == 1 and refused.stdout == "" and refused.stderr.contains(name)
  })
}
