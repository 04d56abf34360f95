// A limit on a run's calls, as a user sees it. engine/agenda_tests/ has it with jobs in other
// orders.

import heartbeat { PacedRunner, Runner, Step }
import ../support/either { Either, usual_runners }
import ../support/trees { Span }
import ./clocks { SteppingClock }
import ./helpers { Few, Whole }
import ./samples { Sample, ending }

test "a run gives up just if plain recursion needs more calls than the limit" (
  sample: Sample,
  threads: Few,
  beat: Few,
  other: u8,
) {
  for limit in [sample.calls() - 1, sample.calls(), other] {
    got = ending(() => {
      report = try Runner { threads, beat }.run_and_collect_within(
        limit,
        sample.root(),
        List<Span>(),
        (span, edit out) => sample.visit(span, edit out),
        (first, second) => sample.join(first, second),
      )

      some((report.result, report.collected))
    })

    expect got == sample.expected_within(limit)
  }
}

test "a result that's none isn't taken for giving up" {
  runner = Runner { threads: 1 }
  expect runner.run_within(1, 0, _ => :done("x".to_int()), (a, _) => a) is some(none)
  expect runner.run_within(0, 0, _ => :done("x".to_int()), (a, _) => a) is none
}

test "a text within the limit keeps what it started with" {
  limit = each(4, 5)
  text = Runner { threads: 4, beat: 1 }.collect_within(limit, 3, Text("calls:"), (n, edit out) => {
    out.add(" {n}")
    if n < 2 { :done } else { :fork(n - 1, n - 2) }
  })

  expect if limit == 5 { text == "calls: 3 2 1 0 1" } else { text is none }
}

fn fib(runner: Either, limit: Int, n: Int) -> Int? {
  runner.run_within(
    limit,
    n,
    k => if k < 2 { :done(k) } else { :fork(k - 1, k - 2) },
    (a, b) => a + b,
  )
}

test "each run has the whole limit, and no more"
    with Clock = SteppingClock { step_ms: each(0, 1000) } {
  for runner in usual_runners {
    expect fib(runner, 21_891, 20) == 6765
    expect fib(runner, 21_891, 20) == 6765
    expect fib(runner, 21_890, 20) is none
  }
}

test "the smallest and largest limits work" {
  for runner in usual_runners {
    expect fib(runner, 1, 1) == 1 and fib(runner, Int.max_value(), 1) == 1
    expect fib(runner, Int.max_value(), 20) == 6765
    expect runner.run_within(0, (1, 1), piece => split_up_to(0, piece), (a, b) => a + b) is none
  }
}

// A problem is the number of its own call, and how many leaves it has.
fn split_up_to(limit: Int, problem: (Int, Int)) -> Step<(Int, Int), Int> {
  (call, size) = problem
  if call > limit { panic("call {call} is beyond the limit") }
  if size == 1 {
    :done(1)
  } else {
    :fork((call + 1, size / 2), (call + 2 * (size / 2), size - size / 2))
  }
}

test "on one thread, no call is made beyond the limit"
    with Clock = SteppingClock { step_ms: each(0, 1000) } {
  for runner in usual_runners {
    // The eighth call is leaf 3.
    expect runner.run_within(7, (1, 8), piece => split_up_to(7, piece), (a, b) => a + b) is none
    for limit in List.filled_by(300, i => i) + [16_383, 16_384, 16_385, 32_768, 39_998] {
      expect runner.run_within(
        limit,
        (1, 20_000),
        piece => split_up_to(limit, piece),
        (a, b) => a + b,
      ) is none
    }
  }
}

data BadJoin {}

test "a join that fails after the last call is reported" {
  for runner in usual_runners {
    expect runner.run_within(3, (1, 4), piece => split_up_to(3, piece), (_, _) => fail BadJoin {})
      is none
    expect runner.run_within(
      4,
      (1, 4),
      piece => split_up_to(4, piece),
      (_, _) => fail BadJoin {},
    ) fails BadJoin {}
  }
}

test "stopping at the limit isn't a heartbeat, and makes no spare"
    with Clock = SteppingClock { step_ms: 0 } {
  runner = each(Either.fixed(Runner { threads: 4 }), :paced(PacedRunner { threads: 4 }))
  expect runner.collect_within(each(0, 1, 1000), 0, Whole {}, (n, _) => :fork(n, n)) is none
}
