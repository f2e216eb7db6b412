// The sample's files, and how a test puts others in their place.
import json
import server/scenarios { write_file }
import ../samples { monday }

pub const policy_file: Str = embed "../../sample/policy.json"
pub const shifts_file: Str = embed "../../sample/shifts.csv"
pub const breaks_file: Str = embed "../../sample/breaks.csv"
pub const waivers_file: Str = embed "../../sample/waivers.csv"

pub fn rows_of(file: Str) -> List<Text> { file.lines()[1..].map(row => Text(row)) }

pub const joining = `"join_within": 60`
pub const unpaid = `"unpaid_meals": true`

// Writes the sample's policy with these JSON fields, each in place of any that has its name.
pub fn write_policy(fields: [Str]) {
  kept = fields_of(policy_file)
    .filter(field => not fields.any(given => given.cut(':').0 == field.cut(':').0))
  write_file("policy", "\{" + (kept + fields.map(field => Text(field))).join(", ") + "}")
}

pub fn fields_of(object: Str) -> List<Text> {
  json.parse(object).root().entries().map(member => "\"{member.name}\": {member.value.json()}")
}

// Writes all three CSV files, with these rows below their headers. A time with no date is on
// Monday, 2027-01-04.
pub fn write_records(shifts: [Str], breaks: [Str] = [], waivers: [Str] = []) {
  write_rows("shifts", shifts_file, shifts)
  write_rows("breaks", breaks_file, breaks)
  write_rows("waivers", waivers_file, waivers)
}

fn write_rows(name: Str, sample: Str, rows: [Str]) {
  dated = rows.map(row => row.split(',').map(with_date).join(","))
  write_file(name, "{sample.lines()[0]}\n{dated.join("\n")}")
}

fn with_date(cell: Str) -> Text {
  if cell.find(':') == "HH".size { "{monday} {cell}" } else { cell }
}
