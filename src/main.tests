// These tests run the real main on a simulated machine, with the files in sample/.
import server/scenarios { CommandResult, run_command, write_file }

const policy_file: Str = embed "../sample/policy.json"
const shifts_file: Str = embed "../sample/shifts.csv"
const breaks_file: Str = embed "../sample/breaks.csv"
const waivers_file: Str = embed "../sample/waivers.csv"
const sample_report: Str = embed "../sample/report.txt"

const arguments = "policy shifts breaks waivers --now 2027-01-05T14:00"

fn with_sample(scene: fn()) {
  scenarios.run(
    main,
    autostart: false,
    files: [
      ("policy", policy_file),
      ("shifts", shifts_file),
      ("breaks", breaks_file),
      ("waivers", waivers_file),
    ],
    scene,
  )
}

fn refusal(exit_code: u8, messages: [Str]) -> CommandResult {
  CommandResult { exit_code, stderr: messages.map(message => "premiums: {message}\n").join("") }
}

test "the sample gives its report" with scenarios {
  with_sample(() => {
    expect run_command(arguments) == CommandResult { stdout: sample_report }
  })
}

test "without his waiver, Ben's shorter shift is charged too" with scenarios {
  with_sample(() => {
    expect run_command(arguments.replace("waivers ", "")).stdout.contains("102    first meal")
  })
}

test "a payroll with no shortfalls says so" with scenarios {
  with_sample(() => {
    write_file("shifts", "{shifts_file.lines()[0]}\n{shifts_file.lines()[2]}")
    write_file("breaks", "{breaks_file.lines()[0]}\n{breaks_file.lines()[4]}")
    expect run_command(arguments) == CommandResult { stdout: "No shortfalls.\n" }
  })
}

test "every impossible record is listed, and nothing is priced" with scenarios {
  with_sample(() => {
    write_file("breaks", "{breaks_file}{breaks_file.lines()[1]}")
    write_file("waivers", waivers_file.replace("first meal", "lunch"))
    expect run_command(arguments) == refusal(1, [
      "shift 101: two breaks overlap",
      `Ben's waiver: the policy has no rule "lunch"`,
    ])
  })
}

test "a file or a time that can't be read is named" with scenarios {
  with_sample(() => {
    expect run_command("policy breaks shifts") == refusal(1, [`breaks: there's no column "worker"`])
    expect run_command("policy shifts gone") == refusal(2, [`"gone": no such file or folder`])
    expect run_command("policy shifts breaks --now noon")
      == refusal(2, [`--now: "noon" isn't a time, such as 2027-01-04 09:30`])
  })
}
