// What the command tells someone who is still working.
import json
import server/scenarios { run_command }
import ../main { with_sample }
import ./files { write_policy, write_records }
import ./reports { deadline_rows, json_report, run_at, shortfall_rows }

// Ana clocked in on Tuesday morning, and hasn't clocked out.
const since_nine = "1,Ana,2027-01-05 09:00,,20"

test "each break has a row until it's taken, with its own time to work past" with scenarios {
  later: List<Text> = [
    "Ana 1 2027-01-05 09:00 second rest 13:00 17:00 if working past 15:00",
    "Ana 1 2027-01-05 09:00 second meal 09:00 19:00 if working past 19:00",
    "Ana 1 2027-01-05 09:00 third rest 17:00 21:00 if working past 19:00",
  ]
  with_sample(() => {
    write_records([since_nine])
    expect deadline_rows("2027-01-05T10:00")
      == [
        "Ana 1 2027-01-05 09:00 first rest 09:00 13:00 if working past 12:30",
        "Ana 1 2027-01-05 09:00 first meal 09:00 14:00 if working past 14:00",
      ] + later

    write_records(
      [since_nine],
      ["1,rest,2027-01-05 11:00,2027-01-05 11:10,"],
      ["Ana,first meal,300,360,2026-12-01"],
    )
    expect deadline_rows("2027-01-05T13:00")
      == ["Ana 1 2027-01-05 09:00 first meal 09:00 14:00 if working past 15:00"] + later
  })
}

// Ana has had her first rest and her meal. Her next break has four times that are all different.
test "both reports keep apart when a break may begin, must begin and becomes owed" with scenarios {
  with_sample(() => {
    write_records(
      [since_nine],
      ["1,rest,2027-01-05 10:00,2027-01-05 10:10,", "1,meal,2027-01-05 12:00,2027-01-05 12:30,"],
    )
    expect deadline_rows("2027-01-05T14:00")[0]
      == "Ana 1 2027-01-05 09:00 second rest 13:00 17:00 if working past 15:00"
    expect json_report("2027-01-05T14:00").at("still_working").json()
      == `[{"worker":"Ana","shift":"1","shifts":["1"],`
        + `"since":"2027-01-05T17:00:00.000Z","next_break":`
        + `{"rule":"second rest","kind":"rest","begin_from":"2027-01-05T21:00:00.000Z",`
        + `"begin_by":"2027-01-06T01:00:00.000Z","owed_after":"2027-01-05T23:00:00.000Z"},`
        + `"breaks_due":[`
        + `{"rule":"second rest","kind":"rest","begin_from":"2027-01-05T21:00:00.000Z",`
        + `"begin_by":"2027-01-06T01:00:00.000Z","owed_after":"2027-01-05T23:00:00.000Z"},`
        + `{"rule":"second meal","kind":"meal","begin_from":"2027-01-05T17:00:00.000Z",`
        + `"begin_by":"2027-01-06T03:00:00.000Z","owed_after":"2027-01-06T03:00:00.000Z"},`
        + `{"rule":"third rest","kind":"rest","begin_from":"2027-01-06T01:00:00.000Z",`
        + `"begin_by":"2027-01-06T05:00:00.000Z","owed_after":"2027-01-06T03:00:00.000Z"}]}]`
  })
}

test "a deadline is printed to the second, or as none once they've all passed" with scenarios {
  with_sample(() => {
    write_records(["1,Ana,2027-01-05 09:00:30,,20"])
    expect deadline_rows("2027-01-05T13:00:30")[0]
      == "Ana 1 2027-01-05 09:00:30 first rest 09:00:30 13:00:30"

    write_records([since_nine])
    expect deadline_rows("2027-01-05T21:00:01") == ["Ana 1 2027-01-05 09:00 none"]
  })
}

test "a deadline in the hour that the clocks repeat says which of the two it is" with scenarios {
  with_sample(() => {
    write_records(["1,Ana,2026-10-31 21:30,,20"])
    expect deadline_rows("2026-11-01T01:10-07:00")[0]
      == "Ana 1 2026-10-31 21:30 first rest 21:30 2026-11-01 01:30-07:00"
    expect deadline_rows("2026-11-01T01:40-07:00")[0]
      == "Ana 1 2026-10-31 21:30 first meal 21:30 2026-11-01 01:30-08:00"
        + " if working past 2026-11-01 01:30-08:00"
  })
}

fn meal_and_rest(rest_begins_by: Int) -> Text {
  `"rules": [{"name": "meal", "kind": "meal", "shifts_over": 360, "lasts": 30, "begin_by": 300}, `
    + `{"name": "rest", "kind": "rest", "shifts_over": 210, "lasts": 10, "begin_by": `
    + "{rest_begins_by}}]"
}

test "a meal that may never be owed doesn't hide a rest that's owed already" with scenarios {
  now = "2027-01-05T13:50"
  with_sample(() => {
    write_policy([meal_and_rest(310)])
    write_records([since_nine])
    expect run_at(now).stdout.starts_with("No shortfalls.\n")
    expect deadline_rows(now) == [
      "Ana 1 2027-01-05 09:00 meal 09:00 14:00 if working past 15:00",
      "Ana 1 2027-01-05 09:00 rest 09:00 14:10",
    ]

    report = json_report(now)
    working = report.at("still_working").item(0)
    meal = `{"rule":"meal","kind":"meal","begin_from":"2027-01-05T17:00:00.000Z",`
      + `"begin_by":"2027-01-05T22:00:00.000Z","owed_after":"2027-01-05T23:00:00.000Z"}`
    rest = `{"rule":"rest","kind":"rest","begin_from":"2027-01-05T17:00:00.000Z",`
      + `"begin_by":"2027-01-05T22:10:00.000Z"}`
    expect working.at("next_break").json() == meal
    expect working.at("breaks_due").json() == "[{meal},{rest}]"
  })
}

test "two breaks with one deadline are listed until it passes, the one that's owed first"
    with scenarios {
  with_sample(() => {
    write_policy([meal_and_rest(300)])
    write_records([since_nine])
    expect deadline_rows(each("2027-01-05T13:50", "2027-01-05T14:00")) == [
      "Ana 1 2027-01-05 09:00 rest 09:00 14:00",
      "Ana 1 2027-01-05 09:00 meal 09:00 14:00 if working past 15:00",
    ]

    too_late = "2027-01-05T14:00:01"
    expect shortfall_rows(too_late)
      == ["Ana 2027-01-05 1 rest missing, due 09:00 to 14:00 20.00 provisional"]
    expect deadline_rows(too_late) == ["Ana 1 2027-01-05 09:00 none"]
    expect json_report(too_late).at("still_working").json()
      == `[{"worker":"Ana","shift":"1","shifts":["1"],`
        + `"since":"2027-01-05T17:00:00.000Z","breaks_due":[]}]`
  })
}

test "without --now, the deadlines go by the clock" with scenarios {
  (worked, next) = each((239m, "first rest"), (241m, "first meal"))
  with_sample(() => {
    write_records(["1,Ana,{Clock.now() - worked},,20"])
    report = json.parse(run_command("policy shifts breaks --json").stdout)
    expect report.at("still_working").item(0).at("next_break").at("rule").text() == next
  })
}
