// A run reports the failure that a sequential run would meet first, and drops what comes after it.

import ../../support/trees { Shape, Span }
import ../../tests/samples { Sample, ending }
import ../agenda
import ../output { Discarded }
import ./problems { BadLeaf, Sprung }
import ./schedule { Schedule, Time, paced_schedule }

test "any schedule fails as the sequential run does" (sample: Sample, schedule: Schedule) {
  got = ending(() => {
    report = schedule.solve(sample)
    (report.result, report.collected.spans)
  })

  expect got == sample.expected()
}

// Generated cases seldom have a later failure that's met sooner, so this tries many that do.
test "the first failure is reported even if later ones were recorded before it" {
  shape = each(Shape.all)
  var overtaken = 0
  for seed in 0..150 {
    sample = Sample { forks: 60, shape, seed: u8(seed), faults: 6 }
    schedule = Schedule { threads: 8, beat: 1, slowness: seed % 2, seed: u8(seed) }
    got = ending(() => {
      report = schedule.solve(sample, (edit agenda, outcome) => {
        if agenda.failure is not none
            and outcome.ending is :failed(_)
            and agenda.order.has(outcome.segment) {
          overtaken += 1
        }

        agenda.record(outcome)
      })

      (report.result, report.collected.spans)
    })

    expect got == sample.expected()
  }

  // In a tree that leans right, an earlier segment is a single leaf, and is seldom overtaken.
  expect overtaken > 0 or shape == :leaning_right
}

test "under any clock, the earlier of two failures is reported" {
  expect paced_schedule(each(Time.all), each(0..=4), u8(each(0..10))).run(
    Span { start: 0, end: 2000 },
    Discarded {},
    (span, _) => match span.halve() {
      :done(n) if n is 999 | 1000 => fail BadLeaf { at: n }
      step => step
    },
    (a, b) => a + b,
  ) fails BadLeaf { at: 999 }
}

type Trap = root | countdown(Int) | endless | leaf

test "a failure stops later branches that would never end" (schedule: Schedule) {
  expect schedule.run(
    Trap.root,
    Discarded {},
    (trap, _) => match trap {
      :root => :fork(:countdown(50), :endless)
      :countdown(0) => fail Sprung {}
      :countdown(n) => :fork(:leaf, :countdown(n - 1))
      :endless => :fork(:endless, :endless)
      :leaf => :done(())
    },
    (_, _) => (),
  ) fails Sprung {}
}

type Pit = root | countdown(Int) | descent(Int) | leaf

data Fell { is_deep: Bool }

// The second branch is paused long before the first ends, and fails only at its very bottom.
test "a paused branch is dropped if an earlier one fails, and otherwise goes on" (
  schedule: Schedule,
  first_fails: Bool,
) {
  expect schedule.run(
    Pit.root,
    Discarded {},
    (pit, _) => match pit {
      :root => :fork(:countdown(1000), :descent(600))
      :countdown(0) => if first_fails { fail Fell { is_deep: false } } else { :done(()) }
      :countdown(n) => :fork(:countdown(n - 1), :leaf)
      :descent(0) => fail Fell { is_deep: true }
      :descent(n) => :fork(:descent(n - 1), :leaf)
      :leaf => :done(())
    },
    (_, _) => (),
  ) fails fell and fell.is_deep != first_fails
}
