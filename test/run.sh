#!/bin/sh
# Runs the built program, $PROGRAM, on a year's payroll for 500 workers. It starts in an empty folder.
set -e

cat > policy.json <<'END'
{"time_zone": "America/Los_Angeles",
 "rules": [
  {"name": "meal", "kind": "meal", "shifts_over": 300, "lasts": 30, "begin_by": 300},
  {"name": "rest", "kind": "rest", "shifts_over": 210, "lasts": 10, "begin_by": 240}],
 "premium_minutes": {"meal": 60, "rest": 60},
 "daily_cap": {"amount": 30}}
END

# Everyone works six hours on 336 days, with a short rest and no meal. Half have waived the meal.
awk 'BEGIN {
  print "shift,worker,start,end,hourly_rate" > "shifts.csv"
  print "shift,kind,start,end,interrupted" > "breaks.csv"
  print "worker,rule,shifts_over,shifts_up_to,signed" > "waivers.csv"
  for (worker = 0; worker < 500; worker++) {
    if (worker % 2) print "w" worker ",meal,300,360,2024-12-01" > "waivers.csv"
    for (month = 1; month <= 12; month++) for (day = 1; day <= 28; day++) {
      date = sprintf("2025-%02d-%02d", month, day)
      id++
      print id ",w" worker "," date " 09:00," date " 15:00,20" > "shifts.csv"
      print id ",rest," date " 11:00," date " 11:05,no" > "breaks.csv"
    }
  }
}'

# 336 days of 250 workers at 20.00 and 250 at the cap of 30.00.
"$PROGRAM" policy.json shifts.csv breaks.csv waivers.csv > report
grep -q '^Total  *4200000.00$' report
test "$(grep -c 'short by 5m' report)" = 168000

# The same year, cut into touching rows at noon, costs the same once the rows are joined.
sed 's/"rules"/"join_within": 720, "unpaid_meals": true, "rules"/' policy.json > joining.json
awk -F, -v OFS=, 'NR == 1 { print; next } {
  noon = substr($3, 1, 11) "12:00"
  print $1 "b", $2, noon, $4, $5
  print $1, $2, $3, noon, $5
}' shifts.csv > halves.csv
"$PROGRAM" joining.json halves.csv breaks.csv waivers.csv > report
grep -q '^Total  *4200000.00$' report
test "$(grep -c '[0-9]+[0-9]*b .*short by 5m' report)" = 168000

# If each rest runs on for five minutes more, in a row of its own, only the meals are charged.
awk '{ print } NR > 1 { sub(/11:05/, "11:10"); sub(/11:00/, "11:05"); print }' breaks.csv > pieces.csv
"$PROGRAM" joining.json halves.csv pieces.csv waivers.csv > report
grep -q '^Total  *1680000.00$' report

# With a rest worth 15.00 and the highest kept, it's the rest that's cut and no longer the meal.
sed 's/"rest": 60/"rest": 45/; s/"amount": 30/"amount": 30, "keeps": "highest"/' policy.json > highest.json
"$PROGRAM" highest.json shifts.csv breaks.csv waivers.csv > report
grep -q '^Total  *3780000.00$' report
test "$(grep -c 'capped from' report)" = 84000
test "$(grep -c 'short by 5m  *10.00  capped from 15.00$' report)" = 84000

# A report that couldn't be written isn't a success.
code=0
"$PROGRAM" policy.json shifts.csv breaks.csv waivers.csv >&- 2> errors || code=$?
test "$code" = 3
grep -q 'the output is incomplete' errors

# One break that's entered twice stops the whole run.
echo '1,rest,2025-01-01 11:00,2025-01-01 11:05,no' >> breaks.csv
code=0
"$PROGRAM" policy.json shifts.csv breaks.csv waivers.csv > report 2> errors || code=$?
test "$code" = 1
test ! -s report
grep -q 'shift 1: two breaks overlap' errors
