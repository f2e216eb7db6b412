// Writes the findings for a payroll system to read. Times are in UTC.
import json { Json }
import time
import ./audit { Findings, Working }
import ./deadlines { NextBreak }
import ./policy { Kind, Money }
import ./premiums { Charge }
import ./records { Break }

data Report { shortfalls: List<ShortfallEntry>, total: Money, still_working: List<WorkingEntry> }

Report is Json

data ShortfallEntry {
  worker: Text,
  day: time.Date,
  shift: Text,
  shifts: List<Text>,
  rule: Text,
  kind: Kind,
  begin_by: Moment,
  fault: Text,
  attempt: Break?,
  full_premium: Money,
  premium: Money,
  is_provisional: Bool,
}

data WorkingEntry {
  worker: Text,
  shift: Text,
  shifts: List<Text>,
  since: Moment,
  next_break: NextEntry?,
  breaks_due: List<NextEntry>,
}

data NextEntry { rule: Text, kind: Kind, begin_from: Moment, begin_by: Moment, owed_after: Moment? }

pub fn render(findings: Findings) -> Text { json.encode(report_of(findings)) + "\n" }

fn report_of(findings: Findings) -> Report {
  claim result.shortfalls.size == findings.charges.size
  claim every i, charge in findings.charges { pays(result.shortfalls[i], charge) }
  claim result.total.units == result.shortfalls.sum(entry => entry.premium.units)

  Report {
    shortfalls: findings.charges.map(shortfall_entry),
    total: findings.total(),
    still_working: findings.still_working.map(working_entry),
  }
}

spec fn pays(entry: ShortfallEntry, charge: Charge) -> Bool {
  entry.worker == charge.workday.worker
    and entry.day == charge.workday.date
    and entry.premium == charge.premium
    and entry.is_provisional == charge.is_provisional
}

fn shortfall_entry(charge: Charge) -> ShortfallEntry {
  need = charge.shortfall.need
  (fault, attempt) = match charge.shortfall.fault {
    :late(taken) => ("late", some(taken))
    :short(taken) => ("short", some(taken))
    :interrupted(taken) => ("interrupted", some(taken))
    :missing => ("missing", none)
  }

  ShortfallEntry {
    worker: charge.workday.worker,
    day: charge.workday.date,
    shift: charge.shift,
    shifts: charge.shifts,
    rule: need.rule,
    kind: need.kind,
    begin_by: need.deadline,
    fault,
    attempt,
    full_premium: charge.full_premium,
    premium: charge.premium,
    is_provisional: charge.is_provisional,
  }
}

fn working_entry(working: Working) -> WorkingEntry {
  WorkingEntry {
    worker: working.worker,
    shift: working.shift,
    shifts: working.shifts,
    since: working.since,
    next_break: working.next_break.map(next_entry),
    breaks_due: working.breaks_due.map(next_entry),
  }
}

fn next_entry(next: NextBreak) -> NextEntry {
  NextEntry {
    rule: next.need.rule,
    kind: next.need.kind,
    begin_from: next.need.opens,
    begin_by: next.need.deadline,
    owed_after: next.owed_after,
  }
}
