// How one more pause changes the time worked.
part of timelines

// The time that the clock would show, if it had been stopped for the pause.
spec fn without(pause: Pause, moment: Moment) -> Moment {
  if moment <= pause.end { min(moment, pause.start) } else { moment - (pause.end - pause.start) }
}

proof fn pause_is_skipped(start: Moment, pauses: [Pause], at: Int) {
  require are_in_order(start, pauses), 0 <= at < pauses.size
  claim every moment: Moment {
    micros_worked(start, pauses[..at + 1], moment)
      == micros_worked(start, pauses[..at], without(pauses[at], moment))
  } by {
    sum_same(
      pauses[..at],
      pause => micros_before(pause, moment),
      pause => micros_before(pause, without(pauses[at], moment)),
    )
  }
}
