import ./samples { interrupted, meal, meal_waiver, monday, rest, shift_of }

fn pacific() -> Zone { tzdata.load("America/Los_Angeles") else panic("it's a zone") }

fn complaint<T>(parse: fn() -> T fails Invalid) -> Text {
  _ = parse() catch e { return e.message }
  "accepted"
}

const policy_text = `{"time_zone": "UTC", "premium_minutes": {"meal": 60, "rest": 30}, `
  + `"daily_cap": {"amount": 45.50}, "rules": [`
  + `{"name": "first meal", "kind": "meal", "shifts_over": 300, "lasts": 30, "begin_by": 300}, `
  + `{"name": "second meal", "kind": "meal", "shifts_over": 600, "lasts": 30, "begin_by": 600}]}`

const shifts_text = "shift,worker,start,end,hourly_rate\ns1, Ana ,2027-01-04 09:00,,20\n,,,,\n"
const breaks_text = "shift,kind,start,end,interrupted\ns1,meal,2027-01-04 10:00,2027-01-04 10:30,yes\ns1,rest,2027-01-04 11:00,,\n"

const waivers_text =
  "worker,rule,shifts_over,shifts_up_to,signed\nAna,first meal,300,360,2027-01-04\n"

test "each file is read into the library's records" {
  terms = parse_policy(policy_text)
  utc = terms.time_zone
  expect terms.rules == samples.rules[..2] and terms.daily_cap.amount == 45.50
  expect add_breaks(parse_shifts(shifts_text, utc), breaks_text, utc)
    == [shift_of(none, [interrupted(meal(60)), rest(120, none)])]
  expect parse_waivers(waivers_text) == [meal_waiver]
}

test "a shift's day is the local date of its start" {
  terms = parse_policy(policy_text.replace("UTC", "America/Los_Angeles"))
  shift = parse_shifts(shifts_text.replace("09:00", "23:30"), pacific())[0]
  expect terms.day_of(shift.start) == monday
}

fn policy_complaint(from: Str, to: Str) -> Text {
  complaint(() => parse_policy(policy_text.replace(from, to)))
}

test "a policy that makes no sense is refused" {
  expect policy_complaint("amount", "amuont").contains("amuont")
  expect policy_complaint("45.50", "-1").contains("amount")
  expect policy_complaint("second", "first").contains("two rules have the same name")
  expect policy_complaint(`"lasts": 30`, `"lasts": 0`).contains("lasts must be at least 1")
  expect policy_complaint(`"lasts"`, `"begin_from": 301, "lasts"`)
    .contains("begin_from is after begin_by")
  expect policy_complaint(`"lasts"`, `"shifts_up_to": 300, "lasts"`).contains("must be above")
  expect policy_complaint("UTC", "Mars").contains("isn't a time zone")
}

fn with_day_begins(value: Str) -> Text {
  policy_text.replace(`"UTC"`, `"UTC", "day_begins": ` + value)
}

test "a day may begin at any minute" {
  (hour, minute) = (each(0..24), each(0..60))
  terms = parse_policy(with_day_begins(json.quote("{hour.zero_pad(2)}:{minute.zero_pad(2)}")))
  expect time.TimeOfDay.of(hour, minute, 0) == terms.day_begins
}

test "a day_begins that isn't HH:MM is refused by name" {
  value = each(
    `""`,
    `"4:00"`,
    `" 4:00"`,
    `"+4:00"`,
    `"04:00 "`,
    `"04:00:00"`,
    `"04.00"`,
    `"04:60"`,
    `"24:00"`,
    "400",
    "null",
  )
  expect complaint(() => parse_policy(with_day_begins(value))).contains("day_begins")
}

test "join_within may be anything from 0 to 720, and a rule's or a cap's limit may still be null" {
  minutes = each(0, 720)
  text = with_day_begins(`"00:00", "join_within": ` + "{minutes}")
    .replace("45.50", "null")
    .replace(`"lasts"`, `"shifts_up_to": null, "lasts"`)
  expect parse_policy(text).join_within == minutes
}

test "a bad row is refused with its line" {
  local = pacific()
  expect complaint(
    () => parse_shifts(shifts_text.replace(",20\n", each(",0\n", ",\n", ",1000001\n")), local)
  ).contains("line 2")
  expect complaint(() => parse_shifts(shifts_text.replace("Ana", ""), local))
    .contains("can't be blank")
  expect complaint(() => add_breaks([], breaks_text, local)) == `line 2: there's no shift "s1"`
  expect complaint(() => parse_waivers(waivers_text.replace("360", "300")))
    == "line 2: shifts_up_to must be above shifts_over"
}

test "an empty or unrelated file isn't taken to mean that there were no breaks" {
  expect complaint(() => add_breaks([], each("", "export failed\n"), pacific()))
    == `there's no column "shift"`
  expect add_breaks([], "shift,kind,start,end,interrupted\n", pacific()) == []
}

test "a file that was cut short or repeats a column isn't taken to mean a proper break" {
  utc = Zone.new_utc()
  shifts = parse_shifts(shifts_text, utc)
  expect complaint(() => add_breaks(shifts, breaks_text.replace(",yes", ""), utc))
    == "a row has a different number of cells than the header, on line 2"
  expect complaint(() => add_breaks(shifts, breaks_text.replace("kind", "interrupted"), utc))
    == "two columns have the same name, on line 1"
}

test "time is measured across a clock change" {
  local = pacific()
  expect parse_time("2026-11-01 03:00", local) - parse_time("2026-10-31 22:00", local) == 6h
  expect parse_time("2027-03-14T03:00:01", local) - parse_time("2027-03-14 01:59:59", local) == 2s
  expect parse_time("2026-11-01 01:30-08:00", local) == parse_time("2026-11-01T09:30Z", local)
}

test "a time that would take a guess is refused" {
  local = pacific()
  expect complaint(() => parse_time("2026-11-01 01:30", local))
    == "the clocks showed 2026-11-01 01:30 twice, so add -07:00 or -08:00 to it"
  expect complaint(() => parse_time("2027-03-14 02:30", local))
    == "the clocks skipped 2027-03-14 02:30"
  expect complaint(() => parse_time(each("2027-01-04", "09:30", ""), local))
    .contains("isn't a time")
}

fn read_time(text: Str, local: Zone) -> Moment? {
  parse_time(text, local) catch _ { return none }
}

test "a range is never read as any time but its start, even as the clocks change" {
  local = tzdata.load(each("America/Los_Angeles", "America/St_Johns", "UTC", "Asia/Kolkata"))
    else panic("it's a zone")
  date = each("2027-01-04", "2026-11-01", "2027-03-14")
  clocks = List.filled_by(48, half => "{(half / 2).zero_pad(2)}:{(half % 2 * 30).zero_pad(2)}")
  for start in clocks {
    shown = clocks
      .filter_map(end => read_time("{date} {start}-{end}", local))
      .map(moment => local.format("%Y-%m-%d %H:%M", moment))
    expect shown.all(text => text == "{date} {start}")

    // A time that the clocks showed can still be given with their offset, if that's behind UTC.
    if local.name() != "Asia/Kolkata" and read_time("{date} {start}", local) is not none {
      expect shown.size == 1
    }
  }
}

test "however a time is written, only another zone's minus offset needs seconds" {
  (clock, has_seconds) = each(
    ("2027-01-04 08:00", false),
    ("2027-01-04 08:00 ", false),
    ("2027-01-04t08:00", false),
    ("2027-01-04T08", false),
    ("2027-W01-1 08:00", false),
    ("2027-004T08:00", false),
    ("20270104T0800", false),
    ("2027-01-04 08:00:00", true),
    ("2027-01-04t08:00:00,000 ", true),
    ("20270104T080000", true),
  )
  (offset, ahead) = each(
    ("-08:00", -8h),
    ("-0800", -8h),
    ("-07:00", -7h),
    ("-13:30", -810m),
    ("-1330", -810m),
    ("-13", -13h),
    ("-00:00", 0h),
    ("+13:30", 810m),
    ("Z", 0h),
  )
  text = clock + offset + each("", "[GMT-08:00]")

  // Without a colon, it has never been taken for a time.
  is_read = text.has(':') and (has_seconds or not offset.starts_with("-") or ahead == -8h)
  expect read_time(text, pacific())
    == if is_read { some(monday.start_of_day() + 8h - ahead) } else { none }
}

test "each time that's read is shown as it was written, and only the years 1900 to 2999 are read" {
  local = tzdata.load(each("America/Los_Angeles", "Asia/Tokyo", "UTC")) else panic("it's a zone")
  rest = each("01-01 00:00", "12-31 23:59")
  for year in reverse 0..=9999 {
    text = "{year.zero_pad(4)}-{rest}"
    shown = read_time(text, local).map(moment => local.format("%Y-%m-%d %H:%M", moment))
    expect (shown else text) == text
    expect (shown is not none) == (1900 <= year <= 2999)
  }
}

test "it's the year as written that counts, even if the time falls in another" {
  inside = each("2999-12-31 24:00", "2999-12-31 23:59:60-12:00", "19000101T0000+14:00")
  outside =
    each("1899-12-31 24:00", "1899-12-31 23:00-08:00", "3000-W01-1 08:00", "3000-001 00:00Z")
  expect read_time(inside, pacific()) is not none and read_time(outside, pacific()) is none
}
