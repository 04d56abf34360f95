// Chooses the beats of a paced run.

import ./dive { Join, Split }
import ./output { Accumulator }
import ./worker { Progress, Worker }

// In calls of `split`. It's also the default for a fixed beat.
pub const longest_beat = 16_384

// A run that's over within this time would lose more by sharing than it could gain.
const time_alone = 100us

// Runs a worker up to its run's first heartbeat. With `threads` of 1, that's a whole longest beat.
pub fn first_beat<P: Owned, R: Owned, A: Accumulator, E>(
  take first: Worker<P, R, A>,
  threads: Int,
  split: Split<P, R, A, E>,
  join: Join<R, E>,
) -> Progress<P, R, A> fails E {
  if threads <= 1 {
    return first.advance(longest_beat, Int.max_value(), split, join)
  }

  began = Clock.monotonic()
  var worker = first, calls = 0
  loop {
    look = next_look(calls)
    progress = worker.advance(look - calls, Int.max_value(), split, join)
    calls = look
    match take progress {
      :heartbeat(paused) => {
        if calls == longest_beat or Clock.monotonic() - began > time_alone {
          return :heartbeat(paused)
        }

        worker = take paused.value
      }
      :too_deep(paused) => return :too_deep(paused)
      :finished(whole) => return :finished(whole)
    }
  }
}

// How many calls a run will have made at its next look at the clock, if it has just looked after
// `calls`. A look costs as much as a hundred cheap calls, so they're as far apart as they may be.
fn next_look(calls: Int) -> Int {
  require 0 <= calls < longest_beat

  // Whichever call is the next to be slow, it's noticed by the time that the count has doubled.
  claim calls < result <= 16_384
  claim every n in calls + 1..=result { result <= 2 * n }

  min(2 * (calls + 1), longest_beat)
}
