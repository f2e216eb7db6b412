// Which times the command reads, in its files and in --now.
import server/scenarios
import ../main { with_sample }
import ./files { write_records }
import ./reports { deadline_rows, no_shortfalls, refusal, run_at, shortfall_rows, total }

fn as_range(text: Str) -> Text {
  "\"{text}\" looks like a range of times. Give one time, with seconds if it has an offset"
}

test "a range of times isn't read as a time with an offset" with scenarios {
  afternoon = "2027-01-04T14:00"
  range = each("2027-01-04 08:00-13:30", "2027-01-04 10:00-10:10", "2027-01-04 11:00-05:00")
  with_sample(() => {
    write_records([each("1,Ana,{range},,20", "1,Ana,2027-01-04 08:00,{range},20")])
    expect run_at(afternoon) == refusal(1, ["shifts: line 2: {as_range(range)}"])

    write_records(["1,Ana,2027-01-04 08:00,,20"], ["1,rest,{range},,"])
    expect run_at(afternoon) == refusal(1, ["breaks: line 2: {as_range(range)}"])

    now = range.replace(" ", "T")
    expect run_at(now) == refusal(2, ["--now: {as_range(now)}"])
  })
}

test "the zone's own offset is read, and so is one with seconds or no minus sign" with scenarios {
  start = each(
    "2027-01-04 08:00-08:00",
    "2027-01-04T11:00:00-05:00",
    "2027-01-04 16:00Z",
    "2027-01-04 17:00+01:00",
  )
  with_sample(() => {
    write_records(["1,Ana,{start},2027-01-04 13:30,20"])
    expect shortfall_rows() == [
      "Ana 2027-01-04 1 first rest missing, due 08:00 to 12:00 20.00",
      "Ana 2027-01-04 1 first meal missing, due 08:00 to 13:00 20.00",
    ]

    write_records(["1,Ana,2026-11-01 01:30-07:00,2026-11-01 01:30-08:00,20"])
    expect run_at() == no_shortfalls
  })
}

test "a time before 1900 or after 2999 is refused" with scenarios {
  out_of_range = "isn't in the years 1900 to 2999"
  date = each("0000-01-01", "1899-12-31", "3000-01-01")
  with_sample(() => {
    write_records(["1,Ana,9999-12-31 20:00,,20"])
    expect run_at("9999-12-31T23:59") == refusal(2, ["--now: \"9999-12-31T23:59\" {out_of_range}"])

    write_records(["1,Ana,{date} 00:00,{date} 06:00,20"])
    expect run_at() == refusal(1, ["shifts: line 2: \"{date} 00:00\" {out_of_range}"])

    write_records(["1,Ana,08:00,13:30,16.00"], ["1,rest,2027-01-04 10:00,{date} 10:10,"])
    expect run_at() == refusal(1, ["breaks: line 2: \"{date} 10:10\" {out_of_range}"])
  })
}

test "the first day of 1900 and the last of 2999 are printed rightly" with scenarios {
  with_sample(() => {
    write_records(["1,Ana,1900-01-01 00:00,1900-01-01 06:00,20"])
    expect shortfall_rows() == [
      "Ana 1900-01-01 1 first rest missing, due 00:00 to 04:00 20.00",
      "Ana 1900-01-01 1 first meal missing, due 00:00 to 05:00 20.00",
    ]

    write_records(["1,Ana,2999-12-31 20:00,,20"])
    expect deadline_rows("2999-12-31T23:59")[0]
      == "Ana 1 2999-12-31 20:00 first rest 20:00 3000-01-01 00:00"
  })
}

test "a range of times in 1899 is refused for its year" with scenarios {
  with_sample(() => {
    write_records(["1,Ana,1899-12-31 08:00-13:30,,20"])
    expect run_at()
      == refusal(1, [`shifts: line 2: "1899-12-31 08:00-13:30" isn't in the years 1900 to 2999`])
  })
}

test "a waiver may be signed before 1900 or after 2999" with scenarios {
  shifts = ["1,Ana,08:00,13:30,20"]
  with_sample(() => {
    write_records(shifts, [], ["Ana,first meal,300,360,1899-12-31"])
    expect shortfall_rows() == ["Ana 2027-01-04 1 first rest missing, due 08:00 to 12:00 20.00"]
    expect total() == "20.00"

    write_records(shifts, [], ["Ana,first meal,300,360,3000-01-01"])
    expect total() == "40.00"
  })
}
