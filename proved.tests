import ./support/trees { Span }
import ./tests/clocks { SteppingClock }
import ./tests/helpers { Few }
import ./tests/samples { Sample, ending }

type Choice = Int where -2 <= it <= 3

// The proof is only about calls that return, so this shows that they do, and that work does move.
fn Sample.run_in_order_of(self, choices: [Int], threads: Int, beat: Int) -> Int {
  var moved = 0
  got = ending(() => {
    report = run_in_any_order(
      @root(),
      List<Span>(),
      threads,
      beat,
      none,
      choices,
      (span, edit out) => @visit(span, edit out),
      (first, second) => @join(first, second),
    ) else panic("it has no limit")

    moved = report.sharing.moved
    (report.result, report.collected)
  })

  expect got == @expected()
  moved
}

test "the run that's proved ends" (sample: Sample, choices: List<Choice>, threads: Few, beat: Few) {
  _ = sample.run_in_order_of(choices.map(choice => Int(choice)), threads, beat)
}

test "the run that's proved can move branches" {
  sample = Sample { forks: 100, shape: :balanced, seed: 0, faults: 0 }
  expect sample.run_in_order_of([-1, -1, 1, -1, -1, 0], 4, 3) > 0
}

// The clock leaps after its first reading.
fn Sample.run_paced_in_order_of(self, choices: [Int], threads: Int) -> Int {
  var moved = 0
  got = with Clock = SteppingClock { step_ms: 1000 } {
    ending(() => {
      report = run_paced_in_any_order(
        @root(),
        List<Span>(),
        threads,
        none,
        choices,
        (span, edit out) => @visit(span, edit out),
        (first, second) => @join(first, second),
      ) else panic("it has no limit")

      moved = report.sharing.moved
      (report.result, report.collected)
    })
  }

  expect got == @expected()
  moved
}

test "the paced run that's proved ends" (sample: Sample, choices: List<Choice>, threads: Few) {
  _ = sample.run_paced_in_order_of(choices.map(choice => Int(choice)), threads)
}

test "the paced run that's proved can move branches" {
  sample = Sample { forks: 100, shape: :balanced, seed: 0, faults: 0 }
  expect sample.run_paced_in_order_of([-1, -1, 1, -1, -1, 0], 4) > 0
}
