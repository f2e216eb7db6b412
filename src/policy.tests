import random
import tzdata
import ./samples { one_of_each }

fn pacific(begins: Str) -> Policy {
  Policy {
    ..one_of_each,
    time_zone: tzdata.load("America/Los_Angeles") else panic("it's a zone"),
    day_begins: time.TimeOfDay.parse(begins) else panic("it's a time of day"),
  }
}

fn pacific_day(begins: Str, clock_in: Str) -> Text {
  "{pacific(begins).day_of(time.parse(clock_in) else panic("it's a time"))}"
}

test pacific_day {
  "00:00", "2026-12-31T23:59:59.999999-08:00" => "2026-12-31"
  "00:00", "2027-01-01T00:00:00-08:00"        => "2027-01-01"
  "04:00", "2027-01-01T03:59:59.999999-08:00" => "2026-12-31"
  "04:00", "2027-01-01T04:00:00-08:00"        => "2027-01-01"
  "23:59", "2028-03-01T23:58:59-08:00"        => "2028-02-29"
  "23:59", "2028-03-01T23:59:00-08:00"        => "2028-03-01"

  // The clocks skip from 02:00 to 03:00.
  "04:00", "2027-03-14T04:00:00-07:00"        => "2027-03-14"
  "02:30", "2027-03-14T01:59:59-08:00"        => "2027-03-13"
  "02:30", "2027-03-14T03:00:00-07:00"        => "2027-03-14"

  // The clocks go back from 02:00 to 01:00.
  "04:00", "2026-11-01T03:59:59-08:00"        => "2026-10-31"
  "01:30", "2026-11-01T01:45:00-07:00"        => "2026-11-01"
  "01:30", "2026-11-01T01:15:00-08:00"        => "2026-10-31"
  "01:30", "2026-11-01T01:30:00-08:00"        => "2026-11-01"

  // This date has none before it.
  "04:00", "0000-01-01T00:30:00-08:00"        => "0000-01-01"
}

fn first_open_pacific_day(begins: Str, now: Str) -> Text {
  "{pacific(begins).first_open_day(time.parse(now) else panic("it's a time"))}"
}

test first_open_pacific_day {
  "00:00", "2027-01-04T23:59:59.999999-08:00" => "2027-01-04"
  "00:00", "2027-01-05T00:00:00-08:00"        => "2027-01-05"
  "00:00", "9999-12-31T12:00:00-08:00"        => "9999-12-31"
  "02:30", "2027-03-14T01:59:59-08:00"        => "2027-03-13"
  "02:30", "2027-03-14T03:00:00-07:00"        => "2027-03-14"

  // The clocks go back from 02:00 to 01:00, so a day that ended at 01:30 comes back.
  "01:30", "2026-11-01T01:45:00-07:00"        => "2026-10-31"
  "01:30", "2026-11-01T01:15:00-08:00"        => "2026-10-31"
  "01:30", "2026-11-01T01:30:00-08:00"        => "2026-11-01"
  "01:00", "2026-11-01T01:45:00-07:00"        => "2026-11-01"
}

test "the first open day is the earliest day of any later hour, however the clocks change" {
  var rng = random.new(each(0..200))
  offsets = List.filled_by(5, _ => zone.Offset { seconds: (rng.below(339) - 169) * 3600, name: "" })
  changes = offsets[1..].map(offset => (samples.clock_in + rng.below(400) * 1h, offset))
  terms = Policy { ..one_of_each, time_zone: Zone.from_changes(offsets[0], changes) }
  days = List.filled_by(401, hours => terms.day_of(samples.clock_in + hours * 1h))
  expect days.min() == terms.first_open_day(samples.clock_in)
}
