// These tests run the real main on a simulated machine, with the files in sample/.
import json
import random { Rng }
import time { Date }
import zone { Zone }
import server/scenarios { CommandResult, run_command, write_file }
import ./command/files { breaks_file, policy_file, shifts_file, waivers_file }
import ./model { ModelCharge, Payroll }
import ./policy { Cap, Policy, PremiumMinutes, Rule }
import ./records { Break, Shift }
import ./samples { minute, monday }

const sample_report: Str = embed "../sample/report.txt"

const arguments = "policy shifts breaks waivers --now 2027-01-05T14:00"

pub fn with_sample(scene: fn()) {
  scenarios.run(
    main,
    autostart: false,
    files: [
      ("policy", policy_file),
      ("shifts", shifts_file),
      ("breaks", breaks_file),
      ("waivers", waivers_file),
    ],
    scene,
  )
}

fn refusal(exit_code: u8, messages: [Str]) -> CommandResult {
  CommandResult { exit_code, stderr: messages.map(message => "premiums: {message}\n").join("") }
}

test "the sample gives its report" with scenarios {
  with_sample(() => {
    expect run_command(arguments) == CommandResult { stdout: sample_report }
  })
}

test "--json gives the same findings" with scenarios {
  with_sample(() => {
    output = run_command("{arguments} --json").stdout
    report = json.parse(output)
    expect report.at("total").json() == "102.50"
    expect report.at("shortfalls")
        .items()
        .map(entry => "{entry.at("fault").text()} {entry.at("premium").json()}")
      == [
        "late 20.00", "missing 20.00", "missing 18.50", "short 22.00", "interrupted 22.00",
        "missing 0.00",
      ]
    expect report.at("shortfalls").item(0).json()
      == `{"worker":"Ana","day":"2027-01-04","shift":"101","shifts":["101"],`
        + `"rule":"first meal","kind":"meal",`
        + `"begin_by":"2027-01-04T22:00:00.000Z","fault":"late","attempt":{"kind":"meal",`
        + `"start":"2027-01-04T22:20:00.000Z","end":"2027-01-04T22:50:00.000Z",`
        + `"was_interrupted":false},"full_premium":20.00,"premium":20.00,"is_provisional":false}`
    expect report.at("shortfalls").item(3).at("attempt").json()
      == `{"kind":"rest","start":"2027-01-05T02:00:00.000Z","end":"2027-01-05T02:06:00.000Z",`
        + `"was_interrupted":false}`
    expect report.at("shortfalls").item(5).json()
      == `{"worker":"Cy","day":"2027-01-04","shift":"103","shifts":["103"],`
        + `"rule":"second rest","kind":"rest",`
        + `"begin_by":"2027-01-05T08:00:00.000Z","fault":"missing","full_premium":22.00,`
        + `"premium":0.00,"is_provisional":false}`
    expect report.at("still_working").json()
      == `[{"worker":"Ana","shift":"105","shifts":["105"],`
        + `"since":"2027-01-05T17:30:00.000Z","next_break":`
        + `{"rule":"first meal","kind":"meal","begin_from":"2027-01-05T17:30:00.000Z",`
        + `"begin_by":"2027-01-05T22:30:00.000Z","owed_after":"2027-01-05T22:30:00.000Z"},`
        + `"breaks_due":[`
        + `{"rule":"first meal","kind":"meal","begin_from":"2027-01-05T17:30:00.000Z",`
        + `"begin_by":"2027-01-05T22:30:00.000Z","owed_after":"2027-01-05T22:30:00.000Z"},`
        + `{"rule":"second rest","kind":"rest","begin_from":"2027-01-05T21:30:00.000Z",`
        + `"begin_by":"2027-01-06T01:30:00.000Z","owed_after":"2027-01-05T23:30:00.000Z"},`
        + `{"rule":"second meal","kind":"meal","begin_from":"2027-01-05T17:30:00.000Z",`
        + `"begin_by":"2027-01-06T03:30:00.000Z","owed_after":"2027-01-06T03:30:00.000Z"},`
        + `{"rule":"third rest","kind":"rest","begin_from":"2027-01-06T01:30:00.000Z",`
        + `"begin_by":"2027-01-06T05:30:00.000Z","owed_after":"2027-01-06T03:30:00.000Z"}]}]`
  })
}

test "without his waiver, Ben's shorter shift is charged too" with scenarios {
  with_sample(() => {
    expect run_command(arguments.replace("waivers ", "")).stdout.contains("102    first meal")
  })
}

test "a payroll with no shortfalls says so" with scenarios {
  with_sample(() => {
    write_file("shifts", "{shifts_file.lines()[0]}\n{shifts_file.lines()[2]}")
    write_file("breaks", "{breaks_file.lines()[0]}\n{breaks_file.lines()[4]}")
    expect run_command(arguments) == CommandResult { stdout: "No shortfalls.\n" }
  })
}

// The lines of one of the report's tables, with single spaces between their words.
fn table_lines(report: Str, heading: Str) -> List<Text> {
  report.split_text("\n\n")
      .map(section => section.lines().map(line => line.words().list().join(" ")))
      .first_where(lines => lines.first() == heading)
      .map(lines => copy lines[1..])
    else []
}

fn shortfall_rows(command: Str) -> List<Text> {
  table_lines(run_command(command).stdout, "Worker Day Shift Break Shortfall Premium")
}

fn deadline_rows(command: Str) -> List<Text> {
  table_lines(
    run_command(command).stdout,
    "Still working Shift Since Next break Not before Begin by",
  )
}

fn write_records(shifts: [Str], breaks: [Str] = []) {
  write_file("shifts", "{shifts_file.lines()[0]}\n{shifts.join("\n")}")
  write_file("breaks", "{breaks_file.lines()[0]}\n{breaks.join("\n")}")
}

// The deadlines of one shift, which hasn't ended.
fn deadlines_since(start: Str, now: Str) -> List<Text> {
  write_records(["1,Ana,{start},,20"])
  deadline_rows("policy shifts breaks --now {now}")
}

// Adds these to the sample's policy.
fn write_settings(settings: Str) {
  write_file("policy", policy_file.replace(`"rules"`, "{settings}, \"rules\""))
}

fn total_of(command: Str) -> Text {
  json.parse(run_command("{command} --json").stdout).at("total").json()
}

const joined_and_unpaid = `"join_within": 60, "unpaid_meals": true`

const lunch = "1,Ana,2027-01-04 08:00,2027-01-04 13:30,16.00"
const bar = "2,Ana,2027-01-04 17:00,2027-01-04 22:30,30.00"
const on_wednesday = "policy shifts breaks --now 2027-01-06T14:00"

test "every impossible record is listed, and nothing is priced" with scenarios {
  with_sample(() => {
    write_file("breaks", "{breaks_file}{breaks_file.lines()[1]}")
    write_file("waivers", waivers_file.replace("first meal", "lunch"))
    expect run_command(arguments) == refusal(1, [
      "shift 101: two breaks overlap",
      `Ben's waiver: the policy has no rule "lunch"`,
    ])
  })
}

test "a shift that ends over 24 hours after it starts is refused, by the time that really passed"
    with scenarios {
  too_long = "shift 1: it ends more than 24 hours after it starts"
  times = each(
    "2026-01-04 08:00,2027-01-04 11:00",
    "2027-01-04 08:00,2027-01-05 08:00:01",
    "2026-10-31 08:00,2026-11-01 08:00",
  )
  with_sample(() => {
    write_records(["1,Ana,{times},20"])
    expect run_command(on_wednesday) == refusal(1, [too_long])

    write_records(["1,Ana,2027-01-04 08:00,2028-01-04 11:00,20"])
    expect run_command(on_wednesday)
      == refusal(1, [too_long, "shift 1: it has a time that's still in the future"])
  })
}

test "a shift of just 24 hours is priced, as is a longer stretch or open shift" with scenarios {
  whole_day = "1,Ana,2027-01-04 08:00,2027-01-05 08:00,20"
  with_sample(() => {
    write_records([each(whole_day, "1,Ana,2026-03-07 08:00,2026-03-08 09:00,20")])
    expect total_of(on_wednesday) == "40.00"

    write_records(["1,Ana,2026-12-20 08:00,,20"])
    expect table_lines(run_command(on_wednesday).stdout, "Worker Premiums").last()
      == "Total 40.00 of which 40.00 is provisional"

    write_settings(joined_and_unpaid)
    write_records([whole_day, "2,Ana,2027-01-05 08:00,2027-01-06 08:00,20"])
    expect total_of(on_wednesday) == "40.00"
  })
}

test "a repeated shift id is reported, and doesn't blame a good break" with scenarios {
  var shifts = [
    "1,Ana,2027-01-04 09:00,2027-01-04 13:00,20",
    "1,Ben,2027-01-04 14:00,2027-01-04 18:00,20",
  ]
  if each(false, true) { shifts.reverse() }
  with_sample(() => {
    write_records(shifts, ["1,rest,2027-01-04 11:00,2027-01-04 11:10,"])
    expect run_command(arguments) == refusal(1, ["shift 1: another shift has the same id"])
  })
}

const hint = "so check its capitals, spaces and accents, and any apostrophes or leading zeros"

test "a name that's typed two ways is refused, with a shift to compare it to" with scenarios {
  with_sample(() => {
    write_file("shifts", shifts_file.replace("105,Ana", "105,Ana\u{a0}"))
    write_file("waivers", waivers_file.replace("Ben", "ben"))
    expect run_command(arguments) == refusal(1, [
      "shift 105: the name is typed differently in shift 101, {hint}",
      "ben's waiver: the name is typed differently in shift 102, {hint}",
    ])
  })
}

fn write_workers(first: Str, second: Str) {
  write_records([lunch.replace("Ana", first), bar.replace("Ana", second).replace("30.00", "16.00")])
}

test "so is one that differs in its i, its spaces, its apostrophe or its leading zeros"
    with scenarios {
  (first, second) = each(
    ("Yılmaz", "YILMAZ"),
    ("İpek", "ipek"),
    ("De La Cruz", "DeLaCruz"),
    ("山田 太郎", "山田太郎"),
    ("O'Brien", "o’brien"),
    ("007", "7"),
  )
  complaint = "the name is typed differently in shift 1, {hint}"
  with_sample(() => {
    write_workers(first, second)
    expect run_command(on_wednesday) == refusal(1, ["shift 2: {complaint}"])

    write_workers(second, second)
    write_file("waivers", waivers_file.replace("Ben", first))
    expect run_command(arguments) == refusal(1, ["{first}'s waiver: {complaint}"])
  })
}

test "any other accent or zero makes another person, and a name is printed as it's typed"
    with scenarios {
  (first, second) = each(("Jose", "José"), ("Νίκος", "ΝΙΚΟΣ"), ("70", "7"), ("A07", "A7"))
  with_sample(() => {
    write_workers(first, second)
    expect total_of(on_wednesday) == "64.00"

    write_workers("007", "007")
    expect table_lines(run_command(on_wednesday).stdout, "Worker Premiums")
      == ["007 32.00", "Total 32.00"]
  })
}

test "a file or a time that can't be read is named" with scenarios {
  with_sample(() => {
    expect run_command("policy breaks shifts") == refusal(1, [`breaks: there's no column "worker"`])
    expect run_command("policy shifts gone") == refusal(2, [`"gone": no such file or folder`])
    expect run_command("policy shifts breaks --now noon")
      == refusal(2, [`--now: "noon" isn't a time, such as 2027-01-04 09:30`])
  })
}

fn as_range(text: Str) -> Text {
  "\"{text}\" looks like a range of times. Give one time, with seconds if it has an offset"
}

test "a range of times isn't read as a time with an offset" with scenarios {
  afternoon = "policy shifts breaks --now 2027-01-04T14:00"
  range = each("2027-01-04 08:00-13:30", "2027-01-04 10:00-10:10", "2027-01-04 11:00-05:00")
  with_sample(() => {
    write_records([each("1,Ana,{range},,20", "1,Ana,2027-01-04 08:00,{range},20")])
    expect run_command(afternoon) == refusal(1, ["shifts: line 2: {as_range(range)}"])

    write_records(["1,Ana,2027-01-04 08:00,,20"], ["1,rest,{range},,"])
    expect run_command(afternoon) == refusal(1, ["breaks: line 2: {as_range(range)}"])

    now = range.replace(" ", "T")
    expect run_command("policy shifts breaks --now {now}") == refusal(2, ["--now: {as_range(now)}"])
  })
}

test "the zone's own offset is still read, and so is one with seconds or no minus sign"
    with scenarios {
  start = each(
    "2027-01-04 08:00-08:00",
    "2027-01-04T11:00:00-05:00",
    "2027-01-04 16:00Z",
    "2027-01-04 17:00+01:00",
  )
  with_sample(() => {
    write_records(["1,Ana,{start},2027-01-04 13:30,20"])
    expect shortfall_rows(on_wednesday) == [
      "Ana 2027-01-04 1 first rest missing, due 08:00 to 12:00 20.00",
      "Ana 2027-01-04 1 first meal missing, due 08:00 to 13:00 20.00",
    ]

    write_records(["1,Ana,2026-11-01 01:30-07:00,2026-11-01 01:30-08:00,20"])
    expect run_command(on_wednesday) == CommandResult { stdout: "No shortfalls.\n" }
  })
}

test "a time before 1900 or after 2999 is refused" with scenarios {
  out_of_range = "isn't in the years 1900 to 2999"
  date = each("0000-01-01", "1899-12-31", "3000-01-01")
  with_sample(() => {
    write_records(["1,Ana,9999-12-31 20:00,,20"])
    expect run_command("policy shifts breaks --now 9999-12-31T23:59")
      == refusal(2, ["--now: \"9999-12-31T23:59\" {out_of_range}"])

    write_records(["1,Ana,{date} 00:00,{date} 06:00,20"])
    expect run_command(on_wednesday)
      == refusal(1, ["shifts: line 2: \"{date} 00:00\" {out_of_range}"])

    write_records([lunch], ["1,rest,2027-01-04 10:00,{date} 10:10,"])
    expect run_command(on_wednesday)
      == refusal(1, ["breaks: line 2: \"{date} 10:10\" {out_of_range}"])
  })
}

test "the first and the last day of those years are printed rightly" with scenarios {
  with_sample(() => {
    write_records(["1,Ana,1900-01-01 00:00,1900-01-01 06:00,20"])
    expect shortfall_rows(on_wednesday) == [
      "Ana 1900-01-01 1 first rest missing, due 00:00 to 04:00 20.00",
      "Ana 1900-01-01 1 first meal missing, due 00:00 to 05:00 20.00",
    ]
    expect deadlines_since("2999-12-31 20:00", "2999-12-31T23:59")[0]
      == "Ana 1 2999-12-31 20:00 first rest 20:00 3000-01-01 00:00"
  })
}

// The start of a local day. The offsets are written out, so that no time zone data is shared.
data Midnight { zone: Text, date: Date, offset: Duration, clock_change: Duration = 0s }

const midnights = [
  // The clocks change two hours after each of the first two, and had changed before the next two.
  Midnight {
    zone: "America/Los_Angeles",
    date: Date { year: 2026, month: 11, day: 1 },
    offset: -7h,
    clock_change: -1h,
  },
  Midnight {
    zone: "America/Los_Angeles",
    date: Date { year: 2027, month: 3, day: 14 },
    offset: -8h,
    clock_change: 1h,
  },
  Midnight {
    zone: "America/Los_Angeles",
    date: Date { year: 2026, month: 11, day: 2 },
    offset: -8h,
  },
  Midnight {
    zone: "America/Los_Angeles",
    date: Date { year: 2027, month: 3, day: 15 },
    offset: -7h,
  },
  Midnight { zone: "Asia/Kolkata", date: Date { year: 2027, month: 1, day: 1 }, offset: 330m },
]

fn Midnight.moment(self) -> Moment { @date.start_of_day() - @offset }

// Has the payroll's day begin this long after midnight, and moves what happened at `pivot` to then.
fn Midnight.moved(self, payroll: Payroll, pivot: Moment, begins: Duration) -> Payroll {
  change = @moment() + begins - pivot
  eve = time.date(@date.start_of_day() - 1h)
  shifts = payroll.shifts.map(shift => Shift {
    ..shift,
    start: shift.start + change,
    end: shift.end.map(end => end + change),
    breaks: shift.breaks.map(taken => Break {
      ..taken,
      start: taken.start + change,
      end: taken.end.map(end => end + change),
    }),
  })

  waivers = payroll.waivers.map(waiver => Waiver {
    ..waiver,
    signed: if waiver.signed == monday { eve } else { @date },
  })

  changes = [(@moment() + 2h, model.offset_of(@offset + @clock_change))]
  terms = Policy {
    ..payroll.terms,
    time_zone: Zone.from_changes(model.offset_of(@offset), changes),
    day_begins: time.TimeOfDay.from_ms_since_midnight(begins.ms()),
  }

  Payroll { terms, shifts, waivers, now: payroll.now + change }
}

// Writes a time on the local clock, or on one that may be showing another date.
fn Midnight.cell(self, edit rng: Rng, moment: Moment?) -> Text {
  known = moment else return ""
  (offset, suffix) = match rng.below(4) {
    0 => (0h, "Z")
    1 => (14h, "+14:00")
    else => if known < @moment() + 1h { (@offset, "") } else { (-11h, ":00-11:00") }
  }

  time.format(known + offset).first_bytes(16) + suffix
}

data PolicyFile is json.Json {
  time_zone: Text,
  day_begins: Text?,
  rules: List<Rule>,
  premium_minutes: PremiumMinutes,
  daily_cap: Cap,
  join_within: Int?,
  unpaid_meals: Bool?,
}

fn write_payroll(edit rng: Rng, payroll: Payroll, midnight: Midnight) {
  var shifts = List<Text>(), breaks = List<Text>()
  for shift in payroll.shifts {
    start = midnight.cell(edit rng, shift.start)
    end = midnight.cell(edit rng, shift.end)
    shifts.push("{shift.id},{shift.worker},{start},{end},{shift.hourly_rate}\n")
    for taken in shift.breaks {
      began = midnight.cell(edit rng, taken.start)
      ended = midnight.cell(edit rng, taken.end)
      interrupted = if taken.was_interrupted { "yes" } else { "no" }
      breaks.push("{shift.id},{taken.kind},{began},{ended},{interrupted}\n")
    }
  }

  rng.shuffle(edit shifts)
  rng.shuffle(edit breaks)
  waivers = payroll.waivers.map(
    each => "{each.worker},{each.rule},{each.shifts_over},{each.shifts_up_to},{each.signed}\n"
  )
  day_begins = "{payroll.terms.day_begins}".first_bytes(5)
  write_file("policy", json.encode(PolicyFile {
    time_zone: midnight.zone,
    day_begins: if day_begins == "00:00" { none } else { day_begins },
    rules: payroll.terms.rules,
    premium_minutes: payroll.terms.premium_minutes,
    daily_cap: payroll.terms.daily_cap,
    join_within: payroll.terms.join_within,
    unpaid_meals: if payroll.terms.unpaid_meals { true } else { none },
  }))

  write_file("shifts", "{shifts_file.lines()[0]}\n{shifts.join("")}")
  write_file("breaks", "{breaks_file.lines()[0]}\n{breaks.join("")}")
  write_file("waivers", "{waivers_file.lines()[0]}\n{waivers.join("")}")
}

fn total_line(label: Str, charges: [ModelCharge]) -> Text {
  provisional = charges.filter(charge => charge.is_provisional).sum(charge => charge.premium)
  remark = if provisional > 0 { " of which {provisional} is provisional" } else { "" }
  "{label} {charges.sum(charge => charge.premium)}{remark}"
}

test "random payrolls around a day's start are paid what the model says, from files to report"
    with scenarios {
  midnight = midnights[each(0..midnights.size)]
  var rng = random.new(each(0..40) * 10 + midnight.date.day)
  pivot = minute(if rng.below(4) == 0 { 90 + rng.below(10) } else { 280 + rng.below(20) })

  // The last two are just before and just after the clocks change.
  begins = each(0m, 118m, 122m)
  payroll = midnight.moved(model.either_payroll(edit rng), pivot, begins)
  charges = model.model_charges(payroll.terms, payroll.shifts, payroll.waivers, payroll.now)
  with_sample(() => {
    write_payroll(edit rng, payroll, midnight)
    command = "policy shifts breaks waivers --now {midnight.cell(edit rng, payroll.now)}"

    report = json.parse(run_command("{command} --json").stdout)
    expect report.at("total").json() == "{charges.sum(charge => charge.premium)}"
    expect report.at("shortfalls")
        .items()
        .map(
          entry => ["worker", "day", "shift", "shifts", "rule", "premium", "is_provisional"]
            .map(name => entry.at(name).json().replace(`"`, ""))
            .join("|")
        )
      == charges.map(
        each => "{each.workday.worker}|{each.workday.date}|{each.shifts[0]}|[{each.shifts.join(",")}]|{each.rule}|{each.premium}|{each.is_provisional}"
      )

    printed = run_command(command).stdout
    if charges.is_empty() {
      expect printed.starts_with("No shortfalls.\n")
    } else {
      var lines = List<Text>()
      for own in charges.chunks_by(charge => charge.workday.worker[..]) {
        lines.push(total_line(own[0].workday.worker, own))
      }

      lines.push(total_line("Total", charges))
      expect table_lines(printed, "Worker Premiums") == lines
    }
  })
}
