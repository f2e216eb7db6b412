// Reads the clerk's files: a policy in JSON, and shifts, breaks and waivers in CSV.

must only panic explicitly

import csv
import json { Json }
import time
import tzdata
import zone { ParsedTime, Zone }
import ./policy { Cap, GapMinutes, Kind, Minutes, Policy, PremiumMinutes, Rule, has_distinct_names }
import ./records { Break, HourlyRate, Shift, Waiver }

pub data Invalid { message: Text }

data PolicyFile {
  time_zone: Text,
  day_begins: Text = "00:00",
  rules: List<Rule>,
  premium_minutes: PremiumMinutes,
  daily_cap: Cap,
  join_within: GapMinutes? = none,
  unpaid_meals: Bool = false,
} where has_distinct_names(rules), "two rules have the same name"

PolicyFile is Json { null_is_none = false }

type Name = Text where not it.is_blank(), "can't be blank"
type Answer = yes | no

data ShiftRow is csv.Csv {
  shift: Name,
  worker: Name,
  start: Text,
  end: Text?,
  hourly_rate: HourlyRate,
}

data BreakRow is csv.Csv { shift: Name, kind: Kind, start: Text, end: Text?, interrupted: Answer? }

data WaiverRow is csv.Csv {
  worker: Name,
  rule: Name,
  shifts_over: Minutes,
  shifts_up_to: Minutes,
  signed: time.Date,
}

// A misspelled name is refused, since it could silently drop a cap or a limit.
pub fn parse_policy(text: Str) -> Policy fails Invalid {
  file = json.decode_strict<PolicyFile>(text) catch e { fail Invalid { message: "{e}" } }
  time_zone = tzdata.load(file.time_zone) else fail Invalid {
    message: "\"{file.time_zone}\" isn't a time zone, such as America/Los_Angeles",
  }

  Policy {
    time_zone,
    day_begins: parse_day_begins(file.day_begins),
    rules: file.rules,
    premium_minutes: file.premium_minutes,
    daily_cap: file.daily_cap,
    join_within: file.join_within,
    unpaid_meals: file.unpaid_meals,
  }
}

fn parse_day_begins(text: Str) -> time.TimeOfDay fails Invalid {
  // `parse` would also take seconds.
  if text.size == "HH:MM".size and time.TimeOfDay.parse(text) is some(begins) { return begins }
  fail Invalid { message: `"day_begins": must be written HH:MM, from 00:00 to 23:59` }
}

// The shifts have no breaks until `add_breaks`.
pub fn parse_shifts(text: Str, local: Zone) -> List<Shift> fails Invalid {
  var shifts = List<Shift>()
  each_row<ShiftRow>(text, row => {
    shifts.push(Shift {
      id: row.shift,
      worker: row.worker,
      start: parse_time(row.start, local),
      end: parse_end(row.end, local),
      hourly_rate: row.hourly_rate,
    })
  })

  shifts
}

pub fn add_breaks(take shifts: List<Shift>, text: Str, local: Zone) -> List<Shift> fails Invalid {
  claim if succeeds { differ_only_in_breaks(result, old shifts) }

  var positions = Map<Text, Size>()
  for at, shift in shifts { positions[shift.id] = at }

  each_row<BreakRow>(text, row => {
    at = positions.get(row.shift) else fail Invalid { message: "there's no shift \"{row.shift}\"" }
    shifts[at].breaks.push(Break {
      kind: row.kind,
      start: parse_time(row.start, local),
      end: parse_end(row.end, local),
      was_interrupted: row.interrupted == :yes,
    })
  })

  shifts
}

spec fn differ_only_in_breaks(shifts: [Shift], before: [Shift]) -> Bool {
  shifts.size == before.size
    and every at, shift in shifts { shift == Shift { ..before[at], breaks: shift.breaks } }
}

pub fn parse_waivers(text: Str) -> List<Waiver> fails Invalid {
  var waivers = List<Waiver>()
  each_row<WaiverRow>(text, row => {
    WaiverRow { worker, rule, shifts_over, shifts_up_to, signed } = row
    if shifts_up_to <= shifts_over {
      fail Invalid { message: "shifts_up_to must be above shifts_over" }
    }

    waivers.push(Waiver { worker, rule, shifts_over, shifts_up_to, signed })
  })

  waivers
}

// Reads a time on the local clock, or one that has its own offset from UTC.
pub fn parse_time(text: Str, local: Zone) -> Moment fails Invalid {
  parsed = parse_date_and_time(text)
    else fail Invalid { message: "\"{text}\" isn't a time, such as 2027-01-04 09:30" }
  if not has_allowed_year(text) {
    fail Invalid { message: "\"{text}\" isn't in the years 1900 to 2999" }
  }

  moment = only_moment(parsed, text, local)
  if parsed.offset is some(offset)
      and could_be_range(text)
      and offset != local.offset_at(moment).seconds {
    fail Invalid {
      message: "\"{text}\" looks like a range of times. "
        + "Give one time, with seconds if it has an offset",
    }
  }

  moment
}

// ISO 8601 would take a date alone to mean midnight.
fn parse_date_and_time(text: Str) -> ParsedTime? {
  if text.has(':') { zone.parse_iso8601(text) } else { none }
}

// This goes by the text, since parsing moves 24:00 on December 31 into the next year.
fn has_allowed_year(text: Str) -> Bool {
  text.first_bytes("YYYY".size).to_int() is some(1900..=2999)
}

// A guess about a clock change would move a shift's length by an hour, so a time that needs one is
// refused.
fn only_moment(parsed: ParsedTime, text: Str, local: Zone) -> Moment fails Invalid {
  match parsed.moment_in(local) {
    :unique(moment) => moment
    :ambiguous(first, second) => {
      offsets = "{local.format("%:z", first)} or {local.format("%:z", second)}"
      fail Invalid { message: "the clocks showed {text} twice, so add {offsets} to it" }
    }
    :skipped(_, _) => fail Invalid { message: "the clocks skipped {text}" }
  }
}

// The time has no seconds, and its offset has a minus sign, as in "2027-01-04 08:00-13:30".
fn could_be_range(text: Str) -> Bool {
  untagged = text.cut('[').0.bytes  // A tag, such as [GMT-08:00], isn't the offset.
  after_date = untagged.find_in(ascii_set("Tt ")) else return false
  (clock, offset) = untagged[after_date..].cut('-')
  offset is not none and clock.count(byte => byte.is_digit()) < "HHMMSS".size
}

fn parse_end(text: Text?, local: Zone) -> Moment? { parse_time(try text, local) }

// Puts the line's number in front of any complaint.
fn each_row<Row: csv.Csv + Owned>(text: Str, handle: fn(Row) fails Invalid) fails Invalid {
  var reader = csv.named_reader(text, ',') catch e { fail Invalid { message: "{e}" } }

  // Otherwise a failed export would read as a file with no breaks in it.
  for column in csv.column_names<Row>() {
    if not reader.names.any(name => name.trim() == column) {
      fail Invalid { message: "there's no column \"{column}\"" }
    }
  }

  loop {
    has_row = reader.next() catch e { fail Invalid { message: "{e}" } }
    if not has_row { return }

    // A spreadsheet saves an emptied row as a line of commas.
    if reader.row.all(cell => cell.is_blank()) { continue }
    row = reader.decode<Row>(csv.RecordOptions { trim_cells: true }) catch e {
      fail Invalid { message: "{e}" }
    }

    handle(row) catch e { fail Invalid { message: "line {reader.line}: {e.message}" } }
  }
}
