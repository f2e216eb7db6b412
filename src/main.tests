// These tests run the real main on a simulated machine, with the files in sample/.
import json
import server/scenarios { CommandResult, run_command, write_file }

const policy_file: Str = embed "../sample/policy.json"
const shifts_file: Str = embed "../sample/shifts.csv"
const breaks_file: Str = embed "../sample/breaks.csv"
const waivers_file: Str = embed "../sample/waivers.csv"
const sample_report: Str = embed "../sample/report.txt"

const arguments = "policy shifts breaks waivers --now 2027-01-05T14:00"

fn with_sample(scene: fn()) {
  scenarios.run(
    main,
    autostart: false,
    files: [
      ("policy", policy_file),
      ("shifts", shifts_file),
      ("breaks", breaks_file),
      ("waivers", waivers_file),
    ],
    scene,
  )
}

fn refusal(exit_code: u8, messages: [Str]) -> CommandResult {
  CommandResult { exit_code, stderr: messages.map(message => "premiums: {message}\n").join("") }
}

test "the sample gives its report" with scenarios {
  with_sample(() => {
    expect run_command(arguments) == CommandResult { stdout: sample_report }
  })
}

test "--json gives the same findings" with scenarios {
  with_sample(() => {
    output = run_command("{arguments} --json").stdout
    report = json.parse(output)
    expect report.at("total").json() == "102.50"
    expect report.at("shortfalls")
        .items()
        .map(entry => "{entry.at("fault").text()} {entry.at("premium").json()}")
      == [
        "late 20.00", "missing 20.00", "missing 18.50", "short 22.00", "interrupted 22.00",
        "missing 0.00",
      ]
    expect report.at("shortfalls").item(0).json()
      == `{"worker":"Ana","day":"2027-01-04","shift":"101","rule":"first meal","kind":"meal",`
        + `"begin_by":"2027-01-04T22:00:00.000Z","fault":"late","attempt":{"kind":"meal",`
        + `"start":"2027-01-04T22:20:00.000Z","end":"2027-01-04T22:50:00.000Z",`
        + `"was_interrupted":false},"full_premium":20.00,"premium":20.00,"is_provisional":false}`
    expect report.at("still_working").json()
      == `[{"worker":"Ana","shift":"105","since":"2027-01-05T17:30:00.000Z","next_break":`
        + `{"rule":"first meal","kind":"meal","begin_from":"2027-01-05T17:30:00.000Z",`
        + `"begin_by":"2027-01-05T22:30:00.000Z","owed_after":"2027-01-05T22:30:00.000Z"}}]`
  })
}

test "without his waiver, Ben's shorter shift is charged too" with scenarios {
  with_sample(() => {
    expect run_command(arguments.replace("waivers ", "")).stdout.contains("102    first meal")
  })
}

test "a payroll with no shortfalls says so" with scenarios {
  with_sample(() => {
    write_file("shifts", "{shifts_file.lines()[0]}\n{shifts_file.lines()[2]}")
    write_file("breaks", "{breaks_file.lines()[0]}\n{breaks_file.lines()[4]}")
    expect run_command(arguments) == CommandResult { stdout: "No shortfalls.\n" }
  })
}

test "every impossible record is listed, and nothing is priced" with scenarios {
  with_sample(() => {
    write_file("breaks", "{breaks_file}{breaks_file.lines()[1]}")
    write_file("waivers", waivers_file.replace("first meal", "lunch"))
    expect run_command(arguments) == refusal(1, [
      "shift 101: two breaks overlap",
      `Ben's waiver: the policy has no rule "lunch"`,
    ])
  })
}

test "a file or a time that can't be read is named" with scenarios {
  with_sample(() => {
    expect run_command("policy breaks shifts") == refusal(1, [`breaks: there's no column "worker"`])
    expect run_command("policy shifts gone") == refusal(2, [`"gone": no such file or folder`])
    expect run_command("policy shifts breaks --now noon")
      == refusal(2, [`--now: "noon" isn't a time, such as 2027-01-04 09:30`])
  })
}
