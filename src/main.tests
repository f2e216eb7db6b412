// These tests run the real main on a simulated machine, with the files in sample/.
import json
import random { Rng }
import time { Date }
import zone { Zone }
import server/scenarios { CommandResult, run_command, write_file }
import ./command/files { breaks_file, policy_file, shifts_file, waivers_file }
import ./model { ModelCharge, Payroll }
import ./policy { Cap, Policy, PremiumMinutes, Rule }
import ./records { Break, Shift }
import ./samples { minute, monday }

const sample_report: Str = embed "../sample/report.txt"

const arguments = "policy shifts breaks waivers --now 2027-01-05T14:00"

pub fn with_sample(scene: fn()) {
  scenarios.run(
    main,
    autostart: false,
    files: [
      ("policy", policy_file),
      ("shifts", shifts_file),
      ("breaks", breaks_file),
      ("waivers", waivers_file),
    ],
    scene,
  )
}

test "the sample gives its report" with scenarios {
  with_sample(() => {
    expect run_command(arguments) == CommandResult { stdout: sample_report }
  })
}

test "--json gives the same findings" with scenarios {
  with_sample(() => {
    output = run_command("{arguments} --json").stdout
    report = json.parse(output)
    expect report.at("total").json() == "102.50"
    expect report.at("shortfalls")
        .items()
        .map(entry => "{entry.at("fault").text()} {entry.at("premium").json()}")
      == [
        "late 20.00", "missing 20.00", "missing 18.50", "short 22.00", "interrupted 22.00",
        "missing 0.00",
      ]
    expect report.at("shortfalls").item(0).json()
      == `{"worker":"Ana","day":"2027-01-04","shift":"101","shifts":["101"],`
        + `"rule":"first meal","kind":"meal",`
        + `"begin_by":"2027-01-04T22:00:00.000Z","fault":"late","attempt":{"kind":"meal",`
        + `"start":"2027-01-04T22:20:00.000Z","end":"2027-01-04T22:50:00.000Z",`
        + `"was_interrupted":false},"full_premium":20.00,"premium":20.00,"is_provisional":false}`
    expect report.at("shortfalls").item(3).at("attempt").json()
      == `{"kind":"rest","start":"2027-01-05T02:00:00.000Z","end":"2027-01-05T02:06:00.000Z",`
        + `"was_interrupted":false}`
    expect report.at("shortfalls").item(5).json()
      == `{"worker":"Cy","day":"2027-01-04","shift":"103","shifts":["103"],`
        + `"rule":"second rest","kind":"rest",`
        + `"begin_by":"2027-01-05T08:00:00.000Z","fault":"missing","full_premium":22.00,`
        + `"premium":0.00,"is_provisional":false}`
    expect report.at("still_working").json()
      == `[{"worker":"Ana","shift":"105","shifts":["105"],`
        + `"since":"2027-01-05T17:30:00.000Z","next_break":`
        + `{"rule":"first meal","kind":"meal","begin_from":"2027-01-05T17:30:00.000Z",`
        + `"begin_by":"2027-01-05T22:30:00.000Z","owed_after":"2027-01-05T22:30:00.000Z"},`
        + `"breaks_due":[`
        + `{"rule":"first meal","kind":"meal","begin_from":"2027-01-05T17:30:00.000Z",`
        + `"begin_by":"2027-01-05T22:30:00.000Z","owed_after":"2027-01-05T22:30:00.000Z"},`
        + `{"rule":"second rest","kind":"rest","begin_from":"2027-01-05T21:30:00.000Z",`
        + `"begin_by":"2027-01-06T01:30:00.000Z","owed_after":"2027-01-05T23:30:00.000Z"},`
        + `{"rule":"second meal","kind":"meal","begin_from":"2027-01-05T17:30:00.000Z",`
        + `"begin_by":"2027-01-06T03:30:00.000Z","owed_after":"2027-01-06T03:30:00.000Z"},`
        + `{"rule":"third rest","kind":"rest","begin_from":"2027-01-06T01:30:00.000Z",`
        + `"begin_by":"2027-01-06T05:30:00.000Z","owed_after":"2027-01-06T03:30:00.000Z"}]}]`
  })
}

test "without his waiver, Ben's shorter shift is charged too" with scenarios {
  with_sample(() => {
    expect run_command(arguments.replace("waivers ", "")).stdout.contains("102    first meal")
  })
}

test "a payroll with no shortfalls says so" with scenarios {
  with_sample(() => {
    write_file("shifts", "{shifts_file.lines()[0]}\n{shifts_file.lines()[2]}")
    write_file("breaks", "{breaks_file.lines()[0]}\n{breaks_file.lines()[4]}")
    expect run_command(arguments) == CommandResult { stdout: "No shortfalls.\n" }
  })
}

// The lines of one of the report's tables, with single spaces between their words.
fn table_lines(report: Str, heading: Str) -> List<Text> {
  report.split_text("\n\n")
      .map(section => section.lines().map(line => line.words().list().join(" ")))
      .first_where(lines => lines.first() == heading)
      .map(lines => copy lines[1..])
    else []
}

// The start of a local day. The offsets are written out, so that no time zone data is shared.
data Midnight { zone: Text, date: Date, offset: Duration, clock_change: Duration = 0s }

const midnights = [
  // The clocks change two hours after each of the first two, and had changed before the next two.
  Midnight {
    zone: "America/Los_Angeles",
    date: Date { year: 2026, month: 11, day: 1 },
    offset: -7h,
    clock_change: -1h,
  },
  Midnight {
    zone: "America/Los_Angeles",
    date: Date { year: 2027, month: 3, day: 14 },
    offset: -8h,
    clock_change: 1h,
  },
  Midnight {
    zone: "America/Los_Angeles",
    date: Date { year: 2026, month: 11, day: 2 },
    offset: -8h,
  },
  Midnight {
    zone: "America/Los_Angeles",
    date: Date { year: 2027, month: 3, day: 15 },
    offset: -7h,
  },
  Midnight { zone: "Asia/Kolkata", date: Date { year: 2027, month: 1, day: 1 }, offset: 330m },
]

fn Midnight.moment(self) -> Moment { @date.start_of_day() - @offset }

// Has the payroll's day begin this long after midnight, and moves what happened at `pivot` to then.
fn Midnight.moved(self, payroll: Payroll, pivot: Moment, begins: Duration) -> Payroll {
  change = @moment() + begins - pivot
  eve = time.date(@date.start_of_day() - 1h)
  shifts = payroll.shifts.map(shift => Shift {
    ..shift,
    start: shift.start + change,
    end: shift.end.map(end => end + change),
    breaks: shift.breaks.map(taken => Break {
      ..taken,
      start: taken.start + change,
      end: taken.end.map(end => end + change),
    }),
  })

  waivers = payroll.waivers.map(waiver => Waiver {
    ..waiver,
    signed: if waiver.signed == monday { eve } else { @date },
  })

  changes = [(@moment() + 2h, model.offset_of(@offset + @clock_change))]
  terms = Policy {
    ..payroll.terms,
    time_zone: Zone.from_changes(model.offset_of(@offset), changes),
    day_begins: time.TimeOfDay.from_ms_since_midnight(begins.ms()),
  }

  Payroll { terms, shifts, waivers, now: payroll.now + change }
}

// Writes a time on the local clock, or on one that may be showing another date.
fn Midnight.cell(self, edit rng: Rng, moment: Moment?) -> Text {
  known = moment else return ""
  (offset, suffix) = match rng.below(4) {
    0 => (0h, "Z")
    1 => (14h, "+14:00")
    else => if known < @moment() + 1h { (@offset, "") } else { (-11h, ":00-11:00") }
  }

  time.format(known + offset).first_bytes(16) + suffix
}

data PolicyFile is json.Json {
  time_zone: Text,
  day_begins: Text?,
  rules: List<Rule>,
  premium_minutes: PremiumMinutes,
  daily_cap: Cap,
  join_within: Int?,
  unpaid_meals: Bool?,
}

fn write_payroll(edit rng: Rng, payroll: Payroll, midnight: Midnight) {
  var shifts = List<Text>(), breaks = List<Text>()
  for shift in payroll.shifts {
    start = midnight.cell(edit rng, shift.start)
    end = midnight.cell(edit rng, shift.end)
    shifts.push("{shift.id},{shift.worker},{start},{end},{shift.hourly_rate}\n")
    for taken in shift.breaks {
      began = midnight.cell(edit rng, taken.start)
      ended = midnight.cell(edit rng, taken.end)
      interrupted = if taken.was_interrupted { "yes" } else { "no" }
      breaks.push("{shift.id},{taken.kind},{began},{ended},{interrupted}\n")
    }
  }

  rng.shuffle(edit shifts)
  rng.shuffle(edit breaks)
  waivers = payroll.waivers.map(
    each => "{each.worker},{each.rule},{each.shifts_over},{each.shifts_up_to},{each.signed}\n"
  )
  day_begins = "{payroll.terms.day_begins}".first_bytes(5)
  write_file("policy", json.encode(PolicyFile {
    time_zone: midnight.zone,
    day_begins: if day_begins == "00:00" { none } else { day_begins },
    rules: payroll.terms.rules,
    premium_minutes: payroll.terms.premium_minutes,
    daily_cap: payroll.terms.daily_cap,
    join_within: payroll.terms.join_within,
    unpaid_meals: if payroll.terms.unpaid_meals { true } else { none },
  }))

  write_file("shifts", "{shifts_file.lines()[0]}\n{shifts.join("")}")
  write_file("breaks", "{breaks_file.lines()[0]}\n{breaks.join("")}")
  write_file("waivers", "{waivers_file.lines()[0]}\n{waivers.join("")}")
}

fn total_line(label: Str, charges: [ModelCharge]) -> Text {
  provisional = charges.filter(charge => charge.is_provisional).sum(charge => charge.premium)
  remark = if provisional > 0 { " of which {provisional} is provisional" } else { "" }
  "{label} {charges.sum(charge => charge.premium)}{remark}"
}

test "random payrolls around a day's start are paid what the model says, from files to report"
    with scenarios {
  midnight = midnights[each(0..midnights.size)]
  var rng = random.new(each(0..40) * 10 + midnight.date.day)
  pivot = minute(if rng.below(4) == 0 { 90 + rng.below(10) } else { 280 + rng.below(20) })

  // The last two are just before and just after the clocks change.
  begins = each(0m, 118m, 122m)
  payroll = midnight.moved(model.either_payroll(edit rng), pivot, begins)
  charges = model.model_charges(payroll.terms, payroll.shifts, payroll.waivers, payroll.now)
  with_sample(() => {
    write_payroll(edit rng, payroll, midnight)
    command = "policy shifts breaks waivers --now {midnight.cell(edit rng, payroll.now)}"

    report = json.parse(run_command("{command} --json").stdout)
    expect report.at("total").json() == "{charges.sum(charge => charge.premium)}"
    expect report.at("shortfalls")
        .items()
        .map(
          entry => ["worker", "day", "shift", "shifts", "rule", "premium", "is_provisional"]
            .map(name => entry.at(name).json().replace(`"`, ""))
            .join("|")
        )
      == charges.map(
        each => "{each.workday.worker}|{each.workday.date}|{each.shifts[0]}|[{each.shifts.join(",")}]|{each.rule}|{each.premium}|{each.is_provisional}"
      )

    printed = run_command(command).stdout
    if charges.is_empty() {
      expect printed.starts_with("No shortfalls.\n")
    } else {
      var lines = List<Text>()
      for own in charges.chunks_by(charge => charge.workday.worker[..]) {
        lines.push(total_line(own[0].workday.worker, own))
      }

      lines.push(total_line("Total", charges))
      expect table_lines(printed, "Worker Premiums") == lines
    }
  })
}
