{
  "time_zone": "America/Los_Angeles",
  "rules": [
    {"name": "first meal", "kind": "meal", "shifts_over": 300, "lasts": 30, "begin_by": 300},
    {"name": "second meal", "kind": "meal", "shifts_over": 600, "lasts": 30, "begin_by": 600},
    {"name": "first rest", "kind": "rest", "shifts_over": 210, "lasts": 10, "begin_by": 240},
    {"name": "second rest", "kind": "rest", "shifts_over": 360, "lasts": 10, "begin_from": 240, "begin_by": 480},
    {"name": "third rest", "kind": "rest", "shifts_over": 600, "lasts": 10, "begin_from": 480, "begin_by": 720}
  ],
  "premium_minutes": {"meal": 60, "rest": 60},
  "daily_cap": {"meal_premiums": 1, "rest_premiums": 1}
}
