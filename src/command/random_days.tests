// Compares the whole command with the slow model, on random payrolls around the start of a day.
import json
import random { Rng }
import time { Date }
import zone { Zone }
import server/scenarios
import ../main { with_sample }
import ../model { ModelCharge }
import ../payrolls { Payroll, either_payroll, monday_clock_out, offset_of, report_minute }
import ../policy { Cap, Policy, PremiumMinutes, Rule }
import ../records { Break, Shift, Waiver }
import ../samples { minute, monday }
import ./files { fields_of, write_policy, write_records }
import ./reports { json_report, run_at, shortfall_fields, total_rows }

// The start of a local day. The offsets are written out, so that no time zone data is shared.
data Midnight { zone: Text, date: Date, offset: Duration, clock_change: Duration = 0s }

const midnights = [
  // The clocks change two hours after each of the first two, and had changed before the next two.
  Midnight {
    zone: "America/Los_Angeles",
    date: Date { year: 2026, month: 11, day: 1 },
    offset: -7h,
    clock_change: -1h,
  },
  Midnight {
    zone: "America/Los_Angeles",
    date: Date { year: 2027, month: 3, day: 14 },
    offset: -8h,
    clock_change: 1h,
  },
  Midnight {
    zone: "America/Los_Angeles",
    date: Date { year: 2026, month: 11, day: 2 },
    offset: -8h,
  },
  Midnight {
    zone: "America/Los_Angeles",
    date: Date { year: 2027, month: 3, day: 15 },
    offset: -7h,
  },
  Midnight { zone: "Asia/Kolkata", date: Date { year: 2027, month: 1, day: 1 }, offset: 330m },
]

fn Midnight.moment(self) -> Moment { @date.start_of_day() - @offset }

// Has the payroll's day begin this long after midnight, and moves what happened at `pivot` to then.
fn Midnight.moved(self, payroll: Payroll, pivot: Moment, begins: Duration) -> Payroll {
  change = @moment() + begins - pivot
  eve = time.date(@date.start_of_day() - 1h)
  shifts = payroll.shifts.map(shift => Shift {
    ..shift,
    start: shift.start + change,
    end: shift.end.map(end => end + change),
    breaks: shift.breaks.map(taken => Break {
      ..taken,
      start: taken.start + change,
      end: taken.end.map(end => end + change),
    }),
  })

  waivers = payroll.waivers.map(waiver => Waiver {
    ..waiver,
    signed: if waiver.signed == monday { eve } else { @date },
  })

  changes = [(@moment() + 2h, offset_of(@offset + @clock_change))]
  terms = Policy {
    ..payroll.terms,
    time_zone: Zone.from_changes(offset_of(@offset), changes),
    day_begins: time.TimeOfDay.from_ms_since_midnight(begins.ms()),
  }

  Payroll { terms, shifts, waivers, now: payroll.now + change }
}

// Writes a time on the local clock, or on one that may be showing another date.
fn Midnight.cell(self, edit rng: Rng, moment: Moment?) -> Text {
  known = moment else return ""
  (offset, suffix) = match rng.below(4) {
    0 => (0h, "Z")
    1 => (14h, "+14:00")
    else => if known < @moment() + 1h { (@offset, "") } else { (-11h, ":00-11:00") }
  }

  time.format(known + offset).first_bytes(16) + suffix
}

data PolicyFile is json.Json {
  time_zone: Text,
  day_begins: Text?,
  rules: List<Rule>,
  premium_minutes: PremiumMinutes,
  daily_cap: Cap,
  join_within: Int?,
  unpaid_meals: Bool?,
}

// A setting that has its default value is left out.
fn policy_fields(terms: Policy, zone_name: Str) -> List<Text> {
  day_begins = "{terms.day_begins}".first_bytes("HH:MM".size)
  fields_of(json.encode(PolicyFile {
    time_zone: zone_name,
    day_begins: if day_begins == "00:00" { none } else { day_begins },
    rules: terms.rules,
    premium_minutes: terms.premium_minutes,
    daily_cap: terms.daily_cap,
    join_within: terms.join_within,
    unpaid_meals: if terms.unpaid_meals { true } else { none },
  }))
}

fn write_payroll(edit rng: Rng, payroll: Payroll, midnight: Midnight) {
  var shifts = List<Text>(), breaks = List<Text>()
  for shift in payroll.shifts {
    start = midnight.cell(edit rng, shift.start)
    end = midnight.cell(edit rng, shift.end)
    shifts.push("{shift.id},{shift.worker},{start},{end},{shift.hourly_rate}")
    for taken in shift.breaks {
      began = midnight.cell(edit rng, taken.start)
      ended = midnight.cell(edit rng, taken.end)
      interrupted = if taken.was_interrupted { "yes" } else { "no" }
      breaks.push("{shift.id},{taken.kind},{began},{ended},{interrupted}")
    }
  }

  rng.shuffle(edit shifts)
  rng.shuffle(edit breaks)
  waivers = payroll.waivers.map(
    each => "{each.worker},{each.rule},{each.shifts_over},{each.shifts_up_to},{each.signed}"
  )
  write_policy(policy_fields(payroll.terms, midnight.zone))
  write_records(shifts, breaks, waivers)
}

fn total_line(label: Str, charges: [ModelCharge]) -> Text {
  provisional = charges.filter(charge => charge.is_provisional).sum(charge => charge.premium)
  remark = if provisional > 0 { " of which {provisional} is provisional" } else { "" }
  "{label} {charges.sum(charge => charge.premium)}{remark}"
}

test "random payrolls around a day's start are paid what the model says, from files to report"
    with scenarios {
  midnight = midnights[each(0..midnights.size)]
  var rng = random.new(each(0..40) * 10 + midnight.date.day)

  // The day will begin during the first shifts, or more often during the last.
  (end, before) = if rng.below(4) == 0 { (monday_clock_out, 10) } else { (report_minute, 20) }
  pivot = minute(end - before + rng.below(before))

  // The last two are just before and just after the clocks change.
  begins = each(0m, 118m, 122m)
  payroll = midnight.moved(either_payroll(edit rng), pivot, begins)
  charges = model.model_charges(payroll.terms, payroll.shifts, payroll.waivers, payroll.now)
  with_sample(() => {
    write_payroll(edit rng, payroll, midnight)
    now = midnight.cell(edit rng, payroll.now)

    report = json_report(now)
    names = ["worker", "day", "shift", "shifts", "rule", "premium", "is_provisional"]
    expect report.at("total").json() == "{charges.sum(charge => charge.premium)}"
    expect shortfall_fields(report, names) == charges.map(
      each => "{each.workday.worker}|{each.workday.date}|{each.shifts[0]}|[{each.shifts.join(",")}]|{each.rule}|{each.premium}|{each.is_provisional}"
    )

    if charges.is_empty() {
      expect run_at(now).stdout.starts_with("No shortfalls.\n")
    } else {
      var lines = List<Text>()
      for own in charges.chunks_by(charge => charge.workday.worker[..]) {
        lines.push(total_line(own[0].workday.worker, own))
      }

      lines.push(total_line("Total", charges))
      expect total_rows(now) == lines
    }
  })
}
