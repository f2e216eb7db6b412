// The command: it reads the clerk's files, calls `audit.review` and prints the findings.
import cli
import io
import system
import ./audit
import ./inputs { Invalid }
import ./json_report
import ./mistakes { Mistake }
import ./records { Waiver }
import ./text_report

// Prices late, short, interrupted and missing breaks, and gives every deadline for anyone who is
// still working.
data Options {
  policy: cli.File,    // the break policy, in JSON
  shifts: cli.File,    // the shifts, in CSV
  breaks: cli.File,    // the recorded breaks, in CSV
  waivers: cli.File?,  // the signed waivers, in CSV
  now: Text?,          // use this time, such as "2027-01-05 14:00", in place of the clock's
  json: Bool,          // print JSON in place of tables
}

Options is cli.Cli {
  policy as "POLICY",
  shifts as "SHIFTS",
  breaks as "BREAKS",
  waivers as "WAIVERS",
  now as "--now TIME"
}

const bad_records: u8 = 1
const bad_usage: u8 = 2
const lost_output: u8 = 3

data Failure { exit_code: u8, messages: List<Text> }

fn failure(exit_code: u8, message: Str) -> Failure { Failure { exit_code, messages: [message] } }

fn load<T: Owned>(file: cli.File, parse: fn(Str) -> T fails Invalid) -> T fails Failure {
  text = io.read_text(file.path()) catch e { fail failure(bad_usage, "{e}") }
  parse(text) catch e { fail failure(bad_records, "{file}: {e.message}") }
}

// Two spellings may look the same.
const spelling_hint = "check its capitals, spaces and accents, and any apostrophes or leading zeros"

fn describe(mistake: Mistake) -> Text {
  match mistake {
    :in_shift(id, flaw) => "shift {id}: {flaw.message}"
    :unknown_rule(waiver) => "{waiver.worker}'s waiver: the policy has no rule \"{waiver.rule}\""
    :respelled_shift(id, first) =>
      "shift {id}: the name is typed differently in shift {first}, so {spelling_hint}"
    :respelled_waiver(waiver, first) =>
      "{waiver.worker}'s waiver: the name is typed differently in shift {first}, so {spelling_hint}"
  }
}

fn run(options: Options) fails Failure {
  policy = load(options.policy, inputs.parse_policy)
  local = policy.time_zone
  now = if options.now is some(given) {
    inputs.parse_time(given, local) catch e { fail failure(bad_usage, "--now: {e.message}") }
  } else {
    Clock.now()
  }

  bare_shifts = load(options.shifts, text => inputs.parse_shifts(text, local))
  shifts = load(options.breaks, text => inputs.add_breaks(bare_shifts, text, local))
  waivers = if options.waivers is some(file) {
    load(file, inputs.parse_waivers)
  } else {
    List<Waiver>()
  }

  findings = audit.review(policy, shifts, waivers, now) catch e {
    fail Failure { exit_code: bad_records, messages: e.mistakes.map(describe) }
  }

  report = if options.json {
    json_report.render(findings)
  } else {
    text_report.render(findings, local)
  }

  io.with_stdout(add => add(report)) catch e {
    fail failure(lost_output, "the output is incomplete: {e}")
  }
}

fn main() -> u8 {
  options = cli.read<Options>("premiums") catch e { return cli.report(e) }
  run(options) catch e {
    for message in e.messages {
      _ = io.report(e.exit_code, "premiums: {system.unquoted_line(message)}")
    }

    return e.exit_code
  }

  0
}
