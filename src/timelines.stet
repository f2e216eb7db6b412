// Converts between times on the clock and time worked.

must only panic explicitly

// A time that isn't worked.
pub data Pause { start: Moment, end: Moment }

// Work begins at `start`, and goes on without end except during the pauses.
pub type Timeline { pub readonly start: Moment, pub readonly pauses: List<Pause> }
  claim are_in_order(@start, @pauses)

pub fn Timeline.new(start: Moment, take pauses: List<Pause> = []) -> Timeline {
  proved require are_in_order(start, pauses)

  Timeline { start, pauses }
}

// None is before `start`, and each has ended when the next begins.
pub spec fn are_in_order(start: Moment, pauses: [Pause]) -> Bool {
  every i, pause in pauses {
    start <= pause.start <= pause.end and every j in 0..i { pauses[j].end <= pause.start }
  }
}

pub fn Timeline.worked_by(self, moment: Moment) -> Duration {
  var worked = moment - @start
  for pause in @pauses {
    if pause.start < moment { worked -= min(pause.end, moment) - pause.start }
  }

  worked
}

// The first moment when this much has been worked.
pub fn Timeline.reaches(self, length: Duration) -> Moment {
  var moment = @start + length
  for pause in @pauses {
    if pause.start < moment { moment += pause.end - pause.start }
  }

  moment
}

// The last moment when no more than this has been worked. It's later than `reaches` if a pause
// begins just then.
pub fn Timeline.passes(self, length: Duration) -> Moment {
  var moment = @start + length
  for pause in @pauses {
    if pause.start <= moment { moment += pause.end - pause.start }
  }

  moment
}
