// Which day a shift belongs to, with and without `day_begins`.
import server/scenarios
import ../main { with_sample }
import ./files { write_policy, write_records }
import ./reports { refusal, run_at, shortfall_rows, total }

const at_four = `"day_begins": "04:00"`

// Ana works on Monday evening, and each test has her come back in the night.
const evening = "1,Ana,18:00,22:00,20"
const evening_row = "Ana 2027-01-04 1 first rest missing, due 18:00 to 22:00 20.00"

test "a shift that starts before the day begins shares the cap of the day before" with scenarios {
  with_sample(() => {
    write_records([evening, "2,Ana,2027-01-05 00:30,2027-01-05 04:30,20"])
    expect shortfall_rows()
      == [evening_row, "Ana 2027-01-05 2 first rest missing, due 00:30 to 04:30 20.00"]
    expect total() == "40.00"

    write_policy([at_four])
    expect shortfall_rows() == [
      evening_row,
      "Ana 2027-01-04 2 first rest missing, due 2027-01-05 00:30 to 2027-01-05 04:30 0.00 capped from 20.00",
    ]
    expect total() == "20.00"
  })
}

test "the new day begins on the second" with scenarios {
  with_sample(() => {
    write_policy([at_four])
    write_records([evening, "2,Ana,2027-01-05 03:59:59,2027-01-05 07:59:59,20"])
    expect total() == "20.00"

    write_records([evening, "2,Ana,2027-01-05 04:00,2027-01-05 08:00,20"])
    expect shortfall_rows()
      == [evening_row, "Ana 2027-01-05 2 first rest missing, due 04:00 to 08:00 20.00"]
    expect total() == "40.00"
  })
}

test "a waiver signed on Tuesday doesn't cover a night that belongs to Monday" with scenarios {
  with_sample(() => {
    write_records(["1,Ana,2027-01-05 00:30,2027-01-05 04:30,20"], waivers: [
      "Ana,first rest,210,240,2027-01-05",
    ])
    expect total() == "0.00"
    write_policy([at_four])
    expect total() == "20.00"
  })
}

test "a wrong day_begins is a wrong policy" with scenarios {
  with_sample(() => {
    write_policy([each(`"day_begins": "24:00"`, `"day_begins": "4am"`)])
    expect run_at()
      == refusal(1, [`policy: "day_begins": must be written HH:MM, from 00:00 to 23:59`])
  })
}
