import ./samples { clock_in, minute }

fn paused(spans: [(Int, Int)]) -> Timeline {
  Timeline(clock_in, spans.map(((start, end)) => Pause { start: minute(start), end: minute(end) }))
}

test "with no pauses, time worked is time on the clock" {
  timeline = paused([])
  expect timeline.worked_by(minute(90)) == 90m
  expect timeline.reaches(90m) == minute(90) and timeline.passes(90m) == minute(90)
}

test "time worked stands still during a pause" {
  timeline = paused([(60, 90), (120, 125)])
  expect timeline.worked_by(minute(each(60, 75, 90))) == 60m
  expect timeline.worked_by(minute(200)) == 165m
  expect timeline.reaches(165m) == minute(200) and timeline.passes(165m) == minute(200)
}

test "a length is reached before the pauses that begin just then, and passed after them" {
  timeline = paused([(0, 10), (70, 80), (80, 80), (80, 100)])
  expect timeline.reaches(0m) == clock_in and timeline.passes(0m) == minute(10)
  expect timeline.reaches(60m) == minute(70) and timeline.passes(60m) == minute(100)
  expect timeline.passes(60m - 1us) == minute(70) - 1us
  expect timeline.reaches(60m + 1us) == minute(100) + 1us
}
