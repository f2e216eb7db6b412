// Which premiums the cap keeps, and how long that leaves them provisional.
import server/scenarios
import ../main { with_sample }
import ./files { joining, write_policy, write_records }
import ./reports {
  costs, deadline_rows, json_report, run_at, shortfall_fields, shortfall_rows, total,
}

const sample_limits = `"meal_premiums": 1, "rest_premiums": 1`
const highest = `"keeps": "highest"`

fn daily_cap(fields: [Str]) -> Text { `"daily_cap": {` + fields.join(", ") + "}" }

// Ana serves lunch, and then tends bar at a higher rate. She takes no breaks.
const lunch = "1,Ana,08:00,13:30,16.00"
const bar = "2,Ana,17:00,22:30,30.00"

test "the cap can keep the day's highest premiums, which are listed in order of time"
    with scenarios {
  with_sample(() => {
    write_records(each([lunch, bar], [bar, lunch]))
    write_policy([daily_cap([sample_limits, highest])])
    expect shortfall_rows() == [
      "Ana 2027-01-04 1 first rest missing, due 08:00 to 12:00 0.00 capped from 16.00",
      "Ana 2027-01-04 1 first meal missing, due 08:00 to 13:00 0.00 capped from 16.00",
      "Ana 2027-01-04 2 first rest missing, due 17:00 to 21:00 30.00",
      "Ana 2027-01-04 2 first meal missing, due 17:00 to 22:00 30.00",
    ]
    expect total() == "60.00"

    names = ["shift", "kind", "full_premium", "premium", "is_provisional"]
    expect shortfall_fields(json_report(), names) == [
      "1|rest|16.00|0.00|false",
      "1|meal|16.00|0.00|false",
      "2|rest|30.00|30.00|false",
      "2|meal|30.00|30.00|false",
    ]

    write_policy([
      each(daily_cap([sample_limits]), daily_cap([sample_limits, `"keeps": "earliest"`])),
    ])
    expect costs()
      == ["16.00", "16.00", "0.00 capped from 30.00", "0.00 capped from 30.00", "32.00"]
  })
}

test "the earlier shift keeps its premiums if they're higher, or the same" with scenarios {
  with_sample(() => {
    write_policy([daily_cap([sample_limits, highest])])
    write_records(["1,Ana,08:00,13:30,30.00", "2,Ana,17:00,22:30,16.00"])
    expect costs()
      == ["30.00", "30.00", "0.00 capped from 16.00", "0.00 capped from 16.00", "60.00"]

    write_records(["2,Ana,17:00,22:30,20.00", "1,Ana,08:00,13:30,20.00"])
    expect costs()
      == ["20.00", "20.00", "0.00 capped from 20.00", "0.00 capped from 20.00", "40.00"]
  })
}

test "each kind keeps its own highest premium" with scenarios {
  with_sample(() => {
    write_policy([daily_cap([sample_limits, highest])])
    write_records([lunch, bar], ["2,rest,19:00,19:10,"])
    expect costs() == ["16.00", "0.00 capped from 16.00", "30.00", "46.00"]
  })
}

test "the amount goes to the highest premiums, and the next is paid in part" with scenarios {
  with_sample(() => {
    write_policy([daily_cap([`"amount": 70.00`, highest])])
    write_records([lunch, bar])
    expect costs()
      == ["10.00 capped from 16.00", "0.00 capped from 16.00", "30.00", "30.00", "70.00"]
  })
}

test "it's the premium that has to be highest, and not the rate" with scenarios {
  cheap_rests = `"premium_minutes": {"meal": 60, "rest": 30}`
  with_sample(() => {
    write_records([lunch])
    write_policy([cheap_rests, daily_cap([`"amount": 20.00`, highest])])
    expect costs() == ["4.00 capped from 8.00", "16.00", "20.00"]

    write_policy([cheap_rests, daily_cap([`"amount": 20.00`, `"keeps": "earliest"`])])
    expect costs() == ["8.00", "12.00 capped from 16.00", "20.00"]
  })
}

test "a stretch's premiums compete at its highest rate" with scenarios {
  with_sample(() => {
    write_policy([joining, daily_cap([sample_limits, highest])])
    write_records(["1,Ana,08:00,11:00,16.00", bar, "3,Ana,11:00,13:30,35.00"])
    expect shortfall_rows() == [
      "Ana 2027-01-04 1+3 first rest missing, due 08:00 to 12:00 35.00",
      "Ana 2027-01-04 1+3 first meal missing, due 08:00 to 13:00 35.00",
      "Ana 2027-01-04 2 first rest missing, due 17:00 to 21:00 0.00 capped from 30.00",
      "Ana 2027-01-04 2 first meal missing, due 17:00 to 22:00 0.00 capped from 30.00",
    ]
    expect total() == "70.00"
  })
}

test "a higher premium on another day takes nothing from this one" with scenarios {
  cap = daily_cap([sample_limits, highest])
  with_sample(() => {
    write_policy([cap])
    write_records([lunch, "2,Ana,2027-01-05 17:00,2027-01-05 22:30,30.00"])
    expect costs() == ["16.00", "16.00", "30.00", "30.00", "92.00"]

    write_policy([`"day_begins": "15:00"`, cap])
    write_records([lunch, bar])
    expect shortfall_rows() == [
      "Ana 2027-01-03 1 first rest missing, due 2027-01-04 08:00 to 2027-01-04 12:00 16.00",
      "Ana 2027-01-03 1 first meal missing, due 2027-01-04 08:00 to 2027-01-04 13:00 16.00",
      "Ana 2027-01-04 2 first rest missing, due 17:00 to 21:00 30.00",
      "Ana 2027-01-04 2 first meal missing, due 17:00 to 22:00 30.00",
    ]
    expect total() == "92.00"
  })
}

const provisional_lunch: List<Text> = ["16.00 provisional", "16.00 provisional", "32.00"]
const final_lunch: List<Text> = ["16.00", "16.00", "32.00"]

test "a premium that a higher one could still displace is provisional until the day ends"
    with scenarios {
  afternoon = "2027-01-04T14:00"
  with_sample(() => {
    write_records([lunch])
    write_policy([daily_cap([each(sample_limits, `"amount": 70.00`), highest])])
    expect costs(afternoon) == provisional_lunch and deadline_rows(afternoon) == []
    expect costs("2027-01-04T23:59:59") == provisional_lunch
    expect costs("2027-01-05T00:00") == final_lunch

    write_policy([daily_cap([`"meal_premiums": 1`, highest])])
    expect costs(afternoon) == ["16.00", "16.00 provisional", "32.00"]

    write_policy([daily_cap([each(sample_limits, highest)])])
    expect costs(afternoon) == final_lunch
  })
}

test "a premium stays provisional past its day's end, while a stretch of that day may go on"
    with scenarios {
  night = "2027-01-05T01:00"
  with_sample(() => {
    write_policy([joining, daily_cap([sample_limits, highest])])
    write_records([lunch, "2,Ana,23:00,,30.00"])
    expect costs(night) == provisional_lunch

    write_records([lunch, "2,Ana,23:00,2027-01-05 00:00,30.00"])
    expect costs(night) == provisional_lunch
    expect costs("{night}:01") == final_lunch

    write_records([lunch, each("2,Ben,23:00,,30.00", "2,Ana,2027-01-05 00:00,,30.00")])
    expect costs(night) == final_lunch
  })
}

test "a shift that hasn't ended takes the amount from an earlier one, and both are provisional"
    with scenarios {
  now = "2027-01-04T21:30"
  with_sample(() => {
    write_policy([daily_cap([`"amount": 40`, highest])])
    write_records([lunch, "2,Ana,17:00,,30.00"])
    expect shortfall_rows(now) == [
      "Ana 2027-01-04 1 first rest missing, due 08:00 to 12:00 10.00 capped from 16.00, provisional",
      "Ana 2027-01-04 1 first meal missing, due 08:00 to 13:00 0.00 capped from 16.00, provisional",
      "Ana 2027-01-04 2 first rest missing, due 17:00 to 21:00 30.00 provisional",
    ]
    expect deadline_rows(now)[0]
      == "Ana 2 2027-01-04 17:00 first meal 17:00 22:00 if working past 22:00"
  })
}

test "a wrong keeps is a wrong policy, and is named" with scenarios {
  value = each(
    `"lowest"`,
    `"Highest"`,
    "1",
    "null",
    `""`,
    "true",
    `["highest"]`,
    `{"highest": []}`,
    `{"highest": null}`,
    `{"highest": {}}`,
  )
  with_sample(() => {
    write_policy([daily_cap([sample_limits, "\"keeps\": {value}"])])
    refused = run_at()
    expect refused.exit_code == 1 and refused.stdout == "" and refused.stderr.contains("keeps")
  })
}
