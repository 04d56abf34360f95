// Times some work, and holds it to a bound.

import ../support/checks { check }
import ../support/either { Either }

// A way to do some work, and to time it.
pub data Way {
  runner: Either,
  // Whether the run has a limit, which is just enough for it.
  has_limit: Bool = false,
  tries: Int = 5,
  // Which try counts, where the quickest is 1.
  rank: Int = 1,
}

// A time has to be under a fixed one, under a percentage of another way's, or under the sum of a
// fixed one and another way's.
pub type Bound = under(Duration) | under_percent_of(Int, Way) | under_extra_to(Duration, Way)

// `is_right` does the work in the way that it's given, and says whether the answer was right.
pub fn check_time(what: Str, way: Way, bound: Bound, is_right: fn(Way) -> Bool) {
  ways: List<Way> = match bound {
    :under(_) => [way]
    :under_percent_of(_, other) | :under_extra_to(_, other) => [way, other]
  }

  times = time_in_turn(what, ways, is_right)
  (most, reason) = match bound {
    :under(time) => (time, Text(""))
    :under_percent_of(percent, _) =>
      (times[1] * percent / 100, " ({percent}% of {in_ms(times[1])})")
    :under_extra_to(extra, _) => (times[1] + extra, " ({extra} more than {in_ms(times[1])})")
  }

  Console.print("{what}: {in_ms(times[0])}, and has to be under {in_ms(most)}{reason}")
  check("the time for {what}", times[0] < most)
}

// The time that counts for each way. They take turns, so that a drift in speed affects them alike.
fn time_in_turn(what: Str, ways: [Way], is_right: fn(Way) -> Bool) -> List<Duration> {
  var times = ways.map(_ => List<Duration>())
  for turn in 0..(ways.map(way => way.tries).max() else 0) {
    for at, way in ways {
      if turn >= way.tries { continue }
      began = Clock.monotonic()
      was_right = is_right(way)
      times[at].push(Clock.monotonic() - began)
      check("the answer to {what}", was_right)
    }
  }

  List.filled_by(ways.size, at => times[at].sorted()[ways[at].rank - 1])
}

fn in_ms(time: Duration) -> Text { "{(time.float_seconds() * 1000.0).to_fixed(2)} ms" }
