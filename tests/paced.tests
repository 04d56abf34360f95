// The paced runner, as a user sees it. engine/agenda.tests has it with jobs in other orders.

import heartbeat { Accumulator, PacedRunner, Runner, Sharing }
import ./clocks { SteppingClock }
import ./samples { Sample, Span, ending }

type Few = Int where 1 <= it <= 9

const runner = PacedRunner { threads: 4 }

// It can't be split, so a run that makes a spare panics.
data Whole {}

Whole is Accumulator {
  Item = ()
  fn empty(self) -> Whole { panic("this run should make no spare") }
  fn add(edit self, take _item: ()) {}
  fn append(edit self, take _later: Whole) {}
}

// Splits in halves, which takes one call for each leaf and one for each fork.
fn share<A: Accumulator>(chosen: PacedRunner, leaves: Int, take start: A) -> Sharing {
  report = chosen.run_and_collect(
    leaves,
    start,
    (n, _) => if n == 1 { :done(1) } else { :fork(n / 2, n - n / 2) },
    (a, b) => a + b,
  )

  expect report.result == leaves
  report.sharing
}

test "under a clock that stands still, the first heartbeat follows call 16,384"
    with Clock = SteppingClock { step_ms: 0 } {
  expect share(runner, 8192, Whole {}) == Sharing {}
  expect share(runner, 8193, Text("")).heartbeats == 1
}

test "under a clock that leaps, two leaves have a heartbeat"
    with Clock = SteppingClock { step_ms: 1000 } {
  expect share(runner, 2, Text("")).heartbeats >= 1
}

test "a run that's over within 20 microseconds has no heartbeat" {
  began = Clock.monotonic()
  Clock.monotonic.answer_next(began)
  for _ in 0..13 { Clock.monotonic.answer_next(began + 20us) }
  expect share(runner, 8192, Whole {}) == Sharing {}
  expect Clock.monotonic.calls.size == 1 + 1 + 13
}

data Stopped {}

// How often a run reads the clock before its call number `call` ends.
fn readings_before(call: Int) -> Int {
  var still = SteppingClock { step_ms: 0 }
  with Clock = edit still {
    expect runner.run<Int, (), Stopped>(
      1,
      n => if n == call { fail Stopped {} } else { :fork(n + 1, 0) },
      (_, _) => (),
    ) fails Stopped {}
  }

  still.readings
}

test "if call n ends after a millisecond, there's a heartbeat by the end of call 2n" {
  for n in List.filled_by(300, i => i + 1) + [510, 511, 1023, 2047, 4095, 8190, 8191, 16_383] {
    with Clock = SteppingClock { step_ms: 1, still_for: readings_before(n) } {
      expect share(runner, n + 1, Text("")).heartbeats >= 1
    }
  }
}

test "on one thread it has the default beat, and never reads the clock"
    with Clock = SteppingClock { step_ms: each(0, 1000) } {
  alone = PacedRunner { threads: 1 }
  expect share(alone, 20_000, Whole {}) == Sharing { heartbeats: 2 }
  expect share(alone, 8192, Whole {}).heartbeats == 0
  expect share(alone, 16_384, Whole {}).heartbeats == 1
  expect share(alone, 16_385, Whole {}).heartbeats == 2
  expect Clock.readings == 0
}

test "a fixed beat never reads the clock" with Clock = SteppingClock { step_ms: 1000 } {
  fixed = Runner { threads: 4, beat: each(1, 16_384) }
  expect fixed.run(20, n => if n < 2 { :done(n) } else { :fork(n - 1, n - 2) }, (a, b) => a + b)
    == 6765
  expect Clock.readings == 0
}

test "whenever the clock leaps, a run ends as plain recursion does" (
  sample: Sample,
  threads: Few,
  still_for: Few,
) {
  with Clock = SteppingClock { step_ms: 1000, still_for } {
    got = ending(() => {
      report = PacedRunner { threads }.run_and_collect(
        sample.root(),
        List<Span>(),
        (span, edit out) => {
          out.add(span)
          sample.split(span)
        },
        (first, second) => sample.join(first, second),
      )

      (report.result, report.collected)
    })

    expect got == sample.expected()
  }
}

test "a text keeps what it started with, and is in order"
    with Clock = SteppingClock { step_ms: each(0, 1000) } {
  text = runner.collect(3, Text("calls:"), (n, edit out) => {
    out.add(" {n}")
    if n < 2 { :done } else { :fork(n - 1, n - 2) }
  })

  expect text == "calls: 3 2 1 0 1"
}
