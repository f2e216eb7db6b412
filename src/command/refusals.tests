// Files that can't be read, and records that can't be true.
import server/scenarios { run_command }
import ../main { with_sample }
import ./files { breaks_file, joining, rows_of, shifts_file, unpaid, write_policy, write_records }
import ./reports { hint, refusal, run_at, total, total_rows }

test "a file or a time that can't be read is named" with scenarios {
  with_sample(() => {
    expect run_command("policy breaks shifts") == refusal(1, [`breaks: there's no column "worker"`])
    expect run_command("policy shifts gone") == refusal(2, [`"gone": no such file or folder`])
    expect run_command("policy shifts breaks --now noon")
      == refusal(2, [`--now: "noon" isn't a time, such as 2027-01-04 09:30`])
  })
}

test "every impossible record is listed, and nothing is priced" with scenarios {
  breaks = rows_of(breaks_file)
  with_sample(() => {
    write_records(rows_of(shifts_file), breaks + [breaks[0]], ["Ben,lunch,300,360,2026-12-01"])
    expect run_at() == refusal(1, [
      "shift 101: two breaks overlap",
      `Ben's waiver: the policy has no rule "lunch"`,
    ])
  })
}

test "shifts' flaws are listed in order of clock-in, then names, then unknown rules"
    with scenarios {
  with_sample(() => {
    write_records(
      ["1,Ana,08:00,12:00,20", "2,ANA,13:00,14:00,20", "3,Ben,15:00,14:00,20"],
      ["1,rest,12:00,12:10,", "3,rest,09:00,09:10,"],
      ["Zed,lunch,300,360,2026-01-01", "ana,first meal,300,360,2026-01-01"],
    )
    expect run_at() == refusal(1, [
      "shift 1: a break is outside the shift",
      "shift 3: it ends before it starts",
      "shift 2: the name is typed differently in shift 1, {hint}",
      "ana's waiver: the name is typed differently in shift 1, {hint}",
      `Zed's waiver: the policy has no rule "lunch"`,
    ])
  })
}

test "of two overlapping shifts that begin together, the one in the later row is blamed"
    with scenarios {
  (a, b) = ("a,Ana,08:00,11:00,20", "b,Ana,08:00,12:00,20")
  overlapping = "it starts before the same worker's earlier shift has ended"
  with_sample(() => {
    write_records([b, a])
    expect run_at() == refusal(1, ["shift a: {overlapping}"])

    write_records([a, b])
    expect run_at() == refusal(1, ["shift b: {overlapping}"])
  })
}

test "a repeated shift id is reported, and doesn't blame a good break" with scenarios {
  var shifts = ["1,Ana,09:00,13:00,20", "1,Ben,14:00,18:00,20"]
  if each(false, true) { shifts.reverse() }
  with_sample(() => {
    write_records(shifts, ["1,rest,11:00,11:10,"])
    expect run_at() == refusal(1, ["shift 1: another shift has the same id"])
  })
}

const too_long = "shift 1: it ends more than 24 hours after it starts"

test "a shift that ends over 24 hours after it starts is refused, by the time that really passed"
    with scenarios {
  times = each(
    "2026-01-04 08:00,2027-01-04 11:00",
    "2027-01-04 08:00,2027-01-05 08:00:01",
    "2026-10-31 08:00,2026-11-01 08:00",
  )
  with_sample(() => {
    write_records(["1,Ana,{times},20"])
    expect run_at() == refusal(1, [too_long])

    write_records(["1,Ana,2027-01-04 08:00,2028-01-04 11:00,20"])
    expect run_at() == refusal(1, [too_long, "shift 1: it has a time that's still in the future"])
  })
}

test "a shift of just 24 hours is priced, as is a longer stretch or one that hasn't ended"
    with scenarios {
  whole_day = "1,Ana,2027-01-04 08:00,2027-01-05 08:00,20"
  with_sample(() => {
    write_records([each(whole_day, "1,Ana,2026-03-07 08:00,2026-03-08 09:00,20")])
    expect total() == "40.00"

    write_records(["1,Ana,2026-12-20 08:00,,20"])
    expect total_rows().last() == "Total 40.00 of which 40.00 is provisional"

    write_policy([joining, unpaid])
    write_records([whole_day, "2,Ana,2027-01-05 08:00,2027-01-06 08:00,20"])
    expect total() == "40.00"
  })
}

test "a shift that's too long still has its breaks checked" with scenarios {
  with_sample(() => {
    write_records(["1,Ana,08:00,2027-01-05 09:00,20"], ["1,rest,07:00,07:10,"])
    expect run_at() == refusal(1, [too_long, "shift 1: a break is outside the shift"])
  })
}
