// Which spellings of a name are one worker.
import server/scenarios
import ../main { with_sample }
import ./files { breaks_file, rows_of, shifts_file, write_records }
import ./reports { hint, refusal, run_at, total, total_rows }

test "a name that's typed two ways is refused, with a shift to compare it to" with scenarios {
  with_sample(() => {
    write_records(rows_of(shifts_file.replace("105,Ana", "105,Ana\u{a0}")), rows_of(breaks_file), [
      "ben,first meal,300,360,2026-12-01",
    ])
    expect run_at() == refusal(1, [
      "shift 105: the name is typed differently in shift 101, {hint}",
      "ben's waiver: the name is typed differently in shift 102, {hint}",
    ])
  })
}

// Two shifts on one day, each of which costs the whole cap of 32.00.
fn shifts_for(first: Str, second: Str) -> List<Text> {
  ["1,{first},08:00,13:30,16.00", "2,{second},17:00,22:30,16.00"]
}

test "a name is refused if it differs only in its i, spaces, apostrophe or leading zeros"
    with scenarios {
  (first, second) = each(
    ("Yılmaz", "YILMAZ"),
    ("İpek", "ipek"),
    ("De La Cruz", "DeLaCruz"),
    ("山田 太郎", "山田太郎"),
    ("O'Brien", "o’brien"),
    ("007", "7"),
  )
  complaint = "the name is typed differently in shift 1, {hint}"
  with_sample(() => {
    write_records(shifts_for(first, second))
    expect run_at() == refusal(1, ["shift 2: {complaint}"])

    write_records(shifts_for(second, second), waivers: ["{first},first meal,300,360,2026-12-01"])
    expect run_at() == refusal(1, ["{first}'s waiver: {complaint}"])
  })
}

test "an accent or a zero that counts makes another person, and a name is printed as it's typed"
    with scenarios {
  (first, second) = each(("Jose", "José"), ("Νίκος", "ΝΙΚΟΣ"), ("70", "7"), ("A07", "A7"))
  with_sample(() => {
    write_records(shifts_for(first, second))
    expect total() == "64.00"

    write_records(shifts_for("007", "007"))
    expect total_rows() == ["007 32.00", "Total 32.00"]
  })
}

test "waivers whose worker has no shift are ignored, even if they spell the name two ways"
    with scenarios {
  waivers = ["Zed,first meal,300,360,2026-01-01", "ZED,first meal,300,360,2026-01-01"]
  with_sample(() => {
    write_records(["1,Ana,08:00,13:30,20"], [], waivers)
    expect run_at().exit_code == 0 and total() == "40.00"
  })
}
