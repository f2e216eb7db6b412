// Runs the real main on a simulated machine, with the files in sample/. The tests in command/ do
// the same with other files, one topic to a file.
import json
import server/scenarios { CommandResult, run_command }
import ./command/files { breaks_file, policy_file, shifts_file, waivers_file, write_records }
import ./command/reports { no_shortfalls, run_at }

const sample_report: Str = embed "../sample/report.txt"

const arguments = "policy shifts breaks waivers --now 2027-01-05T14:00"

pub fn with_sample(scene: fn()) {
  scenarios.run(
    main,
    autostart: false,
    files: [
      ("policy", policy_file),
      ("shifts", shifts_file),
      ("breaks", breaks_file),
      ("waivers", waivers_file),
    ],
    scene,
  )
}

test "the sample gives its report" with scenarios {
  with_sample(() => {
    expect run_command(arguments) == CommandResult { stdout: sample_report }
  })
}

test "--json gives the same findings" with scenarios {
  with_sample(() => {
    output = run_command("{arguments} --json").stdout
    report = json.parse(output)
    expect report.at("total").json() == "102.50"
    expect report.at("shortfalls")
        .items()
        .map(entry => "{entry.at("fault").text()} {entry.at("premium").json()}")
      == [
        "late 20.00", "missing 20.00", "missing 18.50", "short 22.00", "interrupted 22.00",
        "missing 0.00",
      ]
    expect report.at("shortfalls").item(0).json()
      == `{"worker":"Ana","day":"2027-01-04","shift":"101","shifts":["101"],`
        + `"rule":"first meal","kind":"meal",`
        + `"begin_by":"2027-01-04T22:00:00.000Z","fault":"late","attempt":{"kind":"meal",`
        + `"start":"2027-01-04T22:20:00.000Z","end":"2027-01-04T22:50:00.000Z",`
        + `"was_interrupted":false},"full_premium":20.00,"premium":20.00,"is_provisional":false}`
    expect report.at("shortfalls").item(3).at("attempt").json()
      == `{"kind":"rest","start":"2027-01-05T02:00:00.000Z","end":"2027-01-05T02:06:00.000Z",`
        + `"was_interrupted":false}`
    expect report.at("shortfalls").item(5).json()
      == `{"worker":"Cy","day":"2027-01-04","shift":"103","shifts":["103"],`
        + `"rule":"second rest","kind":"rest",`
        + `"begin_by":"2027-01-05T08:00:00.000Z","fault":"missing","full_premium":22.00,`
        + `"premium":0.00,"is_provisional":false}`
    expect report.at("still_working").json()
      == `[{"worker":"Ana","shift":"105","shifts":["105"],`
        + `"since":"2027-01-05T17:30:00.000Z","next_break":`
        + `{"rule":"first meal","kind":"meal","begin_from":"2027-01-05T17:30:00.000Z",`
        + `"begin_by":"2027-01-05T22:30:00.000Z","owed_after":"2027-01-05T22:30:00.000Z"},`
        + `"breaks_due":[`
        + `{"rule":"first meal","kind":"meal","begin_from":"2027-01-05T17:30:00.000Z",`
        + `"begin_by":"2027-01-05T22:30:00.000Z","owed_after":"2027-01-05T22:30:00.000Z"},`
        + `{"rule":"second rest","kind":"rest","begin_from":"2027-01-05T21:30:00.000Z",`
        + `"begin_by":"2027-01-06T01:30:00.000Z","owed_after":"2027-01-05T23:30:00.000Z"},`
        + `{"rule":"second meal","kind":"meal","begin_from":"2027-01-05T17:30:00.000Z",`
        + `"begin_by":"2027-01-06T03:30:00.000Z","owed_after":"2027-01-06T03:30:00.000Z"},`
        + `{"rule":"third rest","kind":"rest","begin_from":"2027-01-06T01:30:00.000Z",`
        + `"begin_by":"2027-01-06T05:30:00.000Z","owed_after":"2027-01-06T03:30:00.000Z"}]}]`
  })
}

test "without his waiver, Ben's shorter shift is charged too" with scenarios {
  with_sample(() => {
    expect run_command(arguments.replace("waivers ", "")).stdout.contains("102    first meal")
  })
}

test "a payroll with no shortfalls says so" with scenarios {
  with_sample(() => {
    write_records(
      ["102,Ben,11:00,16:45,18.50"],
      ["102,rest,13:00,13:10,"],
      ["Ben,first meal,300,360,2026-12-01"],
    )
    expect run_at() == no_shortfalls
  })
}
