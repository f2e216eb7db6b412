// Breaks that were punched in pieces, which `join_within` makes into one.
import server/scenarios
import ../main { with_sample }
import ./files { joining, unpaid, write_policy, write_records }
import ./reports { deadline_rows, json_report, no_shortfalls, run_at, shortfall_rows, total }

const first_rest = "1,rest,10:00,10:10,"

test "a lunch that was punched in pieces satisfies only one meal" with scenarios {
  missing = "second meal missing, due 08:00 to 19:00 20.00"
  with_sample(() => {
    write_policy([joining, unpaid])
    write_records(
      ["1,Ana,08:00,12:30,20", "2,Ana,13:00,20:00,20"],
      [first_rest, "1,meal,12:00,12:30,", "2,rest,15:00,15:10,", "2,rest,18:00,18:10,"],
    )
    expect shortfall_rows() == ["Ana 2027-01-04 1+2 {missing}"]

    write_records(
      ["1,Ana,08:00,12:00,20", "2,Ana,12:30,12:30,20", "3,Ana,13:00,20:00,20"],
      [first_rest, "3,rest,15:00,15:10,", "3,rest,18:00,18:10,"],
    )
    expect shortfall_rows() == ["Ana 2027-01-04 1+2+3 {missing}"]
  })
}

test "a full break that was punched in pieces isn't short, unless one was interrupted"
    with scenarios {
  shifts = ["1,Ana,08:00,12:15,20", "2,Ana,12:30,17:00,20"]
  rests = [first_rest, "2,rest,15:00,15:10,"]
  with_sample(() => {
    write_policy([joining, unpaid])
    write_records(shifts, rests + ["1,meal,12:00,12:15,"])
    expect run_at() == no_shortfalls

    write_records(
      ["1,Ana,08:00,12:00,20", "2,Ana,12:15,12:15,20", "3,Ana,12:30,17:00,20"],
      [first_rest, "3,rest,15:00,15:10,"],
    )
    expect run_at() == no_shortfalls

    write_records(
      ["1,Ana,08:00,10:00,20", "2,Ana,10:00,12:30,20"],
      ["1,rest,09:55,10:00,", "2,rest,10:00,10:05,"],
    )
    expect run_at() == no_shortfalls

    write_records(shifts, rests + ["1,meal,12:00,12:15,yes"])
    expect shortfall_rows() == ["Ana 2027-01-04 1+2 first meal interrupted, began 12:00 20.00"]
  })
}

test "two rests are one only if they touch, and only with join_within" with scenarios {
  shifts = ["1,Ana,08:00,16:00,20"]
  breaks = ["1,meal,12:30,13:00,", "1,rest,11:50,12:00,"]
  with_sample(() => {
    write_records(shifts, breaks + ["1,rest,12:00,12:10,"])
    write_policy([unpaid])
    expect run_at() == no_shortfalls

    write_policy([joining, unpaid])
    expect shortfall_rows() == ["Ana 2027-01-04 1 second rest missing, due 12:00 to 16:30 20.00"]

    write_records(shifts, breaks + ["1,rest,12:00:01,12:10:01,"])
    expect run_at() == no_shortfalls
  })
}

test "someone whose lunch runs on after a clock-out is still told of a second meal" with scenarios {
  with_sample(() => {
    write_policy([joining, unpaid])
    write_records(["1,Ana,08:00,12:00,20", "2,Ana,12:30,,20"], [first_rest, "2,meal,12:30,,"])
    expect deadline_rows("2027-01-04T12:40") == [
      "Ana 1+2 2027-01-04 08:00 second rest 12:00 16:40 if working past 14:40",
      "Ana 1+2 2027-01-04 08:00 second meal 08:00 18:40 if working past 18:40",
      "Ana 1+2 2027-01-04 08:00 third rest 16:40 20:40 if working past 18:40",
    ]
  })
}

test "a meal in three pieces is one late attempt, at the stretch's highest rate" with scenarios {
  with_sample(() => {
    write_policy([joining, unpaid])
    write_records(
      ["1,Ana,08:00,13:10,20", "2,Ana,13:20,17:00,24"],
      [first_rest, "2,rest,15:00,15:10,", "1,meal,13:05,13:10,", "2,meal,13:20,13:35,"],
    )
    expect shortfall_rows() == ["Ana 2027-01-04 1+2 first meal late by 5m 24.00"]
    expect json_report().at("shortfalls").item(0).at("attempt").json()
      == `{"kind":"meal","start":"2027-01-04T21:05:00.000Z","end":"2027-01-04T21:35:00.000Z",`
        + `"was_interrupted":false}`
  })
}

test "where meals are paid, only the gap in a meal's pieces isn't time worked" with scenarios {
  with_sample(() => {
    write_records(
      ["1,Ana,08:00,12:10,20", "2,Ana,12:20,18:20,20"],
      [first_rest, "2,rest,15:00,15:10,", "1,meal,12:00,12:10,", "2,meal,12:20,12:30,"],
    )
    write_policy([joining])
    expect shortfall_rows() == [
      "Ana 2027-01-04 1+2 second meal missing, due 08:00 to 18:10 20.00",
      "Ana 2027-01-04 1+2 third rest missing, due 16:10 to 20:10 20.00",
    ]
    expect total() == "40.00"

    write_policy([joining, unpaid])
    expect run_at() == no_shortfalls
  })
}
