import tzdata
import ./samples { one_of_each }

fn pacific_day(begins: Str, clock_in: Str) -> Text {
  terms = Policy {
    ..one_of_each,
    time_zone: tzdata.load("America/Los_Angeles") else panic("it's a zone"),
    day_begins: time.TimeOfDay.parse(begins) else panic("it's a time of day"),
  }

  "{terms.day_of(time.parse(clock_in) else panic("it's a time"))}"
}

test pacific_day {
  "00:00", "2026-12-31T23:59:59.999999-08:00" => "2026-12-31"
  "00:00", "2027-01-01T00:00:00-08:00"        => "2027-01-01"
  "04:00", "2027-01-01T03:59:59.999999-08:00" => "2026-12-31"
  "04:00", "2027-01-01T04:00:00-08:00"        => "2027-01-01"
  "23:59", "2028-03-01T23:58:59-08:00"        => "2028-02-29"
  "23:59", "2028-03-01T23:59:00-08:00"        => "2028-03-01"

  // The clocks skip from 02:00 to 03:00.
  "04:00", "2027-03-14T04:00:00-07:00"        => "2027-03-14"
  "02:30", "2027-03-14T01:59:59-08:00"        => "2027-03-13"
  "02:30", "2027-03-14T03:00:00-07:00"        => "2027-03-14"

  // The clocks go back from 02:00 to 01:00.
  "04:00", "2026-11-01T03:59:59-08:00"        => "2026-10-31"
  "01:30", "2026-11-01T01:45:00-07:00"        => "2026-11-01"
  "01:30", "2026-11-01T01:15:00-08:00"        => "2026-10-31"
  "01:30", "2026-11-01T01:30:00-08:00"        => "2026-11-01"

  // This date has none before it.
  "04:00", "0000-01-01T00:30:00-08:00"        => "0000-01-01"
}
