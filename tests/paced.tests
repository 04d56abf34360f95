// The paced runner, as a user sees it. engine/agenda_tests/ has it with jobs in other orders.

import heartbeat { Accumulator, PacedRunner, Runner, Sharing }
import ../support/trees { Shape, Span }
import ./clocks { SteppingClock }
import ./helpers { Few, Whole }
import ./samples { Sample, ending }

const runner = PacedRunner { threads: 4 }

// Splits in halves, which takes one call for each leaf and one for each fork.
fn share<A: Accumulator>(chosen: PacedRunner, leaves: Int, take start: A) -> Sharing {
  report = chosen.run_and_collect(
    leaves,
    start,
    (n, _) => if n == 1 { :done(1) } else { :fork(n / 2, n - n / 2) },
    (a, b) => a + b,
  )

  expect report.result == leaves
  report.sharing
}

test "under a clock that stands still, the first heartbeat follows call 16,384"
    with Clock = SteppingClock { step_ms: 0 } {
  expect share(runner, 8192, Whole {}) == Sharing {}
  expect share(runner, 8193, Text("")).heartbeats == 1
}

test "under a clock that leaps, two leaves have a heartbeat"
    with Clock = SteppingClock { step_ms: 1000 } {
  expect share(runner, 2, Text("")).heartbeats >= 1
}

test "a run that's over within 20 microseconds has no heartbeat" {
  began = Clock.monotonic()
  Clock.monotonic.answer_next(began)
  for _ in 0..13 { Clock.monotonic.answer_next(began + 20us) }
  expect share(runner, 8192, Whole {}) == Sharing {}
  expect Clock.monotonic.calls.size == 1 + 1 + 13
}

data Stopped {}

// Counts a run's heartbeats, or fails at its call number `stop`. A problem is the number of its own
// call, and how many leaves it has.
fn heartbeats_in(shape: Shape, leaves: Int, stop: Int?) -> Int fails Stopped {
  report = runner.run_and_collect(
    (1, leaves),
    Text(""),
    ((call, size), _) => {
      if call == stop { fail Stopped {} }
      if size == 1 { return :done(()) }
      first = shape.first_leaves(size, call * 7919)
      :fork((call + 1, first), (call + 2 * first, size - first))
    },
    (_, _) => (),
  )

  report.sharing.heartbeats
}

test "if call n ends after a millisecond, there's a heartbeat by the end of call 2n" {
  shape = each(Shape.all)
  for n in List.filled_by(700, i => i + 1) + [1023, 2047, 4095, 7777, 8190, 8191, 16_383] {
    // It finds how often the clock is read before then, and has it move on just after that.
    var still = SteppingClock { step_ms: 0 }
    with Clock = edit still { expect heartbeats_in(shape, n + 1, n) fails Stopped {} }
    with Clock = SteppingClock { step_ms: 1, still_for: still.readings } {
      expect heartbeats_in(shape, n + 1, none) >= 1
    }
  }
}

test "the first beat has 16,384 calls at most, in trees of every shape"
    with Clock = SteppingClock { step_ms: 0 } {
  shape = each(Shape.all)
  expect heartbeats_in(shape, 8192, none) == 0 and heartbeats_in(shape, 8193, none) == 1
}

test "on one thread it has the default beat, and never reads the clock"
    with Clock = SteppingClock { step_ms: each(0, 1000) } {
  alone = PacedRunner { threads: 1 }
  expect share(alone, 20_000, Whole {}) == Sharing { heartbeats: 2 }
  expect share(alone, 8192, Whole {}).heartbeats == 0
  expect share(alone, 16_384, Whole {}).heartbeats == 1
  expect share(alone, 16_385, Whole {}).heartbeats == 2
  expect Clock.readings == 0
}

test "a fixed beat never reads the clock" with Clock = SteppingClock { step_ms: 1000 } {
  fixed = Runner { threads: 4, beat: each(1, 16_384) }
  expect fixed.run(20, n => if n < 2 { :done(n) } else { :fork(n - 1, n - 2) }, (a, b) => a + b)
    == 6765
  expect Clock.readings == 0
}

test "whenever the clock leaps, a run ends as plain recursion does" (
  sample: Sample,
  threads: Few,
  still_for: Few,
) {
  with Clock = SteppingClock { step_ms: 1000, still_for } {
    got = ending(() => {
      report = PacedRunner { threads }.run_and_collect(
        sample.root(),
        List<Span>(),
        (span, edit out) => sample.visit(span, edit out),
        (first, second) => sample.join(first, second),
      )

      (report.result, report.collected)
    })

    expect got == sample.expected()
  }
}

test "a text keeps what it started with, and is in order"
    with Clock = SteppingClock { step_ms: each(0, 1000) } {
  text = runner.collect(3, Text("calls:"), (n, edit out) => {
    out.add(" {n}")
    if n < 2 { :done } else { :fork(n - 1, n - 2) }
  })

  expect text == "calls: 3 2 1 0 1"
}
