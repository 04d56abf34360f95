// Clocks that stand still, crawl or leap.

import clock

// Stands still until it has been read `still_for` times, and then moves on by `step_ms` at each
// reading.
pub shared type SteppingClock { pub step_ms: Int, pub still_for: Int = 0, pub readings: Int = 0 }

pub SteppingClock is Clock {
  fn monotonic(edit self) -> MonotonicTime {
    @readings += 1
    clock.any_tick(max(@readings - @still_for, 0) * @step_ms)
  }

  forward now, monotonic_micros
}
