// Converts between times on the clock and time worked.

must only panic explicitly

part proofs/timelines

// A time that isn't worked.
pub data Pause { start: Moment, end: Moment }

// Work begins at `start`, and goes on without end except during the pauses.
pub type Timeline { pub readonly start: Moment, pub readonly pauses: List<Pause> }
  claim are_in_order(@start, @pauses)

pub fn Timeline.new(start: Moment, take pauses: List<Pause> = []) -> Timeline {
  proved require are_in_order(start, pauses)

  Timeline { start, pauses }
}

// None is before `start`, and each has ended when the next begins.
pub spec fn are_in_order(start: Moment, pauses: [Pause]) -> Bool {
  every i, pause in pauses {
    start <= pause.start <= pause.end and every j in 0..i { pauses[j].end <= pause.start }
  }
}

// The microseconds from `start` to `moment`, less those that lie in a pause.
pub spec fn micros_worked(start: Moment, pauses: [Pause], moment: Moment) -> Int {
  moment.micros() - start.micros() - pauses.sum(pause => micros_before(pause, moment))
}

spec fn micros_before(pause: Pause, moment: Moment) -> Int {
  max(0, min(pause.end, moment).micros() - pause.start.micros())
}

// It's the last that a Moment can hold, so it also stands for any time after that.
pub spec fn is_end_of_time(moment: Moment) -> Bool { moment + 1us == moment }

pub fn Timeline.worked_by(self, moment: Moment) -> Duration {
  claim result.micros() == micros_worked(@start, @pauses, moment)

  var worked = moment - @start
  for at, pause in @pauses {
    // This keeps the subtraction inside a Duration's range.
    invariant worked >= moment - (if at == 0 { @start } else { @pauses[at - 1].end })

    if pause.start < moment { worked -= min(pause.end, moment) - pause.start }
  }

  worked
}

// The first moment when this much has been worked.
pub fn Timeline.reaches(self, length: Duration) -> Moment {
  claim if length >= 0s { is_first_with(length, @start, @pauses, result) }

  var moment = @start + length
  for at, pause in @pauses {
    // It would be the answer if there were no more pauses.
    invariant if length >= 0s { is_first_with(length, @start, @pauses[..at], moment) }

    proof pause_is_skipped(@start, @pauses, at)
    if pause.start < moment { moment += pause.end - pause.start }
  }

  moment
}

// The last moment when no more than this has been worked. It's later than `reaches` if a pause
// begins just then.
pub fn Timeline.passes(self, length: Duration) -> Moment {
  claim if length >= 0s { is_last_with(length, @start, @pauses, result) }

  var moment = @start + length
  for at, pause in @pauses {
    // It would be the answer if there were no more pauses.
    invariant if length >= 0s { is_last_with(length, @start, @pauses[..at], moment) }

    proof pause_is_skipped(@start, @pauses, at)
    if pause.start <= moment { moment += pause.end - pause.start }
  }

  moment
}

spec fn is_first_with(length: Duration, start: Moment, pauses: [Pause], first: Moment) -> Bool {
  every moment: Moment {
    is_end_of_time(moment)
      or (moment >= first) == (micros_worked(start, pauses, moment) >= length.micros())
  }
}

spec fn is_last_with(length: Duration, start: Moment, pauses: [Pause], last: Moment) -> Bool {
  every moment: Moment {
    (moment <= last) == (micros_worked(start, pauses, moment) <= length.micros())
  }
}
