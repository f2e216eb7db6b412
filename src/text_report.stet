// Lays out the findings for a person to read.
import time
import unicode { Align }
import zone { Zone }
import ./audit { Findings, Working }
import ./premiums { Charge }
import ./shortfalls { Shortfall }
import ./totals

pub fn render(findings: Findings, local: Zone) -> Text {
  var sections = List<Text>()
  if findings.charges.is_empty() {
    sections.push("No shortfalls.\n")
  } else {
    sections.push(shortfall_table(findings.charges, local))
    sections.push(unicode.format_table(totals.rows(findings.charges), [:left, :right]))
  }

  if not findings.still_working.is_empty() {
    sections.push(deadline_table(findings.still_working, local))
  }

  sections.join("\n")
}

fn shortfall_table(charges: [Charge], local: Zone) -> Text {
  var rows: List<List<Text>> = [["Worker", "Day", "Shift", "Break", "Shortfall", "Premium"]]
  for charge in charges {
    var row: List<Text> = [
      charge.workday.worker,
      "{charge.workday.date}",
      stretch_name(charge.shifts),
      charge.shortfall.need.rule,
      describe(charge.shortfall, local, charge.workday.date),
      "{charge.premium}",
    ]
    var remarks = List<Text>()
    if charge.premium < charge.full_premium { remarks.push("capped from {charge.full_premium}") }
    if charge.is_provisional { remarks.push("provisional") }
    if not remarks.is_empty() { row.push(remarks.join(", ")) }
    rows.push(row)
  }

  unicode.format_table(rows, [:left, :left, :left, :left, :left, :right])
}

fn stretch_name(ids: [Text]) -> Text { ids.join("+") }

fn describe(shortfall: Shortfall, local: Zone, day: time.Date) -> Text {
  need = shortfall.need
  match shortfall.fault {
    :late(taken) => "late by {length_text(taken.start - need.deadline)}"
    :short(taken) => {
      end = taken.end else panic("a break isn't short until it has ended")
      "short by {length_text(need.lasts - (end - taken.start))}"
    }
    :interrupted(taken) => "interrupted, began {time_text(taken.start, local, day)}"
    :missing =>
      "missing, due {time_text(need.opens, local, day)} to {time_text(need.deadline, local, day)}"
  }
}

// Nothing is rounded, so a break is never said to be late by no time at all.
fn length_text(length: Duration) -> Text {
  if length < 1m { return "{length}" }
  if length % 1m == 0s { "{length / 1m}m" } else { "{length / 1m}m {length % 1m}" }
}

expect length_text(20s) == "20s" and length_text(90m) == "90m" and length_text(61s) == "1m 1s"

fn deadline_table(still_working: [Working], local: Zone) -> Text {
  var rows: List<List<Text>> = [
    ["Still working", "Shift", "Since", "Next break", "Not before", "Begin by"],
  ]
  for working in still_working {
    who: List<Text> = [
      working.worker,
      stretch_name(working.shifts),
      time_text(working.since, local, none),
    ]
    if working.breaks_due.is_empty() { rows.push(who + ["none"]) }
    day = local.to_local(working.since).date
    for next in working.breaks_due {
      var row = who + [
        next.need.rule,
        time_text(next.need.opens, local, day),
        time_text(next.need.deadline, local, day),
      ]
      if next.owed_after is some(after) {
        row.push("if working past {time_text(after, local, day)}")
      }

      rows.push(row)
    }
  }

  unicode.format_table(rows, [])
}

// This leaves out the date if it's `implied`, and the seconds if there are none. A time that the
// clocks show twice gets its offset, or a deadline could pass an hour before it seemed to.
fn time_text(moment: Moment, local: Zone, implied: time.Date?) -> Text {
  wall = local.to_local(moment)
  var clock = local.format(if wall.time.second == 0 { "%H:%M" } else { "%H:%M:%S" }, moment)
  if local.to_moment(wall) is :ambiguous(_, _) { clock.add(local.format("%:z", moment)) }
  if implied == wall.date { clock } else { "{wall.date} {clock}" }
}
