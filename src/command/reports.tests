// Runs the command on the files as they are, and reads back what it printed.
import json
import server/scenarios { CommandResult, run_command }

// By then, no charge for Monday or Tuesday is provisional unless its shift hasn't ended.
const wednesday = "2027-01-06T14:00"

pub const no_shortfalls = CommandResult { stdout: "No shortfalls.\n" }

// How the refusal of a name ends.
pub const hint = "so check its capitals, spaces and accents, and any apostrophes or leading zeros"

pub fn refusal(exit_code: u8, messages: [Str]) -> CommandResult {
  CommandResult { exit_code, stderr: messages.map(message => "premiums: {message}\n").join("") }
}

pub fn run_at(now: Str = wednesday) -> CommandResult { run_command(command_at(now)) }

pub fn json_report(now: Str = wednesday) -> json.Doc {
  json.parse(run_command("{command_at(now)} --json").stdout)
}

fn command_at(now: Str) -> Text { "policy shifts breaks waivers --now {now}" }

pub fn total(now: Str = wednesday) -> Text { json_report(now).at("total").json() }

// Each row has single spaces between its cells.
pub fn shortfall_rows(now: Str = wednesday) -> List<Text> {
  table_cells(now, shortfall_heading).map(cells => cells.join(" "))
}

// Each shortfall's premium with any remarks, and then the total.
pub fn costs(now: Str = wednesday) -> List<Text> {
  premium_column = shortfall_heading.words().count() - 1
  table_cells(now, shortfall_heading).map(cells => cells[premium_column..].join(" ")) + [total(now)]
}

pub fn total_rows(now: Str = wednesday) -> List<Text> {
  table_cells(now, "Worker Premiums").map(cells => cells.join(" "))
}

pub fn deadline_rows(now: Str) -> List<Text> {
  table_cells(now, "Still working Shift Since Next break Not before Begin by")
    .map(cells => cells.join(" "))
}

const shortfall_heading = "Worker Day Shift Break Shortfall Premium"

// The rows below this heading, or none if the report has no such table.
fn table_cells(now: Str, heading: Str) -> List<List<Text>> {
  for section in run_at(now).stdout.split_text("\n\n") {
    rows = section.lines().map(cells_of)
    if rows.first()?.join(" ") == heading { return copy rows[1..] }
  }

  []
}

// At least two spaces lie between a table's columns.
fn cells_of(line: Str) -> List<Text> {
  line.split_text("  ").map(cell => Text(cell.trim())).filter(cell => not cell.is_empty())
}

// For each shortfall in the JSON, the values of these fields, without their quotes.
pub fn shortfall_fields(report: json.Doc, names: [Str]) -> List<Text> {
  report.at("shortfalls")
    .items()
    .map(entry => names.map(name => entry.at(name).json().replace(`"`, "")).join("|"))
}
