// A run gives up just if a sequential run would need more calls than its limit.

import ../../support/trees { Shape, Span }
import ../../tests/samples { Sample, ending }
import ../agenda { Agenda }
import ../dive { Step }
import ../meter { Limit }
import ../output { Discarded }
import ./problems { BadLeaf, Lean, Sprung }
import ./queue { first_job, take_turns }
import ./schedule { Schedule, Time, Visited }

fn Schedule.expect_ending_within(self, sample: Sample, limit: Limit) {
  got = ending(() => {
    report = try @run_within(
      limit,
      sample.root(),
      List<Span>(),
      (span, edit out) => sample.visit(span, edit out),
      (first, second) => sample.join(first, second),
    )

    some((report.result, report.collected))
  })

  expect got == sample.expected_within(limit)
}

test "any schedule gives up just if a sequential run needs more calls than the limit" (
  sample: Sample,
  schedule: Schedule,
  other: u8,
) {
  for limit in [sample.calls() - 1, sample.calls(), other, Int.max_value()] {
    schedule.expect_ending_within(sample, limit)
  }
}

// Here threads often meet failures beyond the limit, and often use it up before one within it.
test "every limit has the sequential ending, in trees of every shape" {
  shape = each(Shape.all)
  paced: Time? = if each(false, true) { :leaping } else { none }
  for seed in 0..30 {
    sample = Sample { forks: 40, shape, seed: u8(seed), faults: u8(seed % 5) }
    schedule = Schedule {
      threads: 8,
      beat: 1 + seed % 3,
      slowness: seed % 2,
      seed: u8(seed),
      paced,
    }

    for limit in 0..=82 { schedule.expect_ending_within(sample, limit) }
  }
}

test "a limit that's just enough leaves the work shared as it was" (
  drawn: Sample,
  schedule: Schedule,
) {
  sample = Sample { ..drawn, faults: 0 }
  limited = schedule.run_within(
    sample.calls(),
    sample.root(),
    Visited {},
    (span, _) => sample.split(span),
    (first, second) => sample.join(first, second),
  )

  expect limited?.sharing == schedule.solve(sample).sharing
}

type Search = both(Lean) | leaves(Span) | endless(Lean) | leaf

fn Search.split(self, bad: Int?) -> Step<Search, Int> fails BadLeaf {
  match self {
    :both(lean) => :fork(:leaves(Span { start: 0, end: 500 }), :endless(lean))
    :leaves(span) => match span.halve() {
      :done(n) => if n == bad { fail BadLeaf { at: n } } else { :done(1) }
      :fork(first, second) => :fork(:leaves(first), :leaves(second))
    }
    :endless(:even) => :fork(self, self)
    :endless(:left) => :fork(self, :leaf)
    :endless(:right) => :fork(:leaf, self)
    :endless(:zigzag) => :fork(:leaves(Span { start: 1000, end: 1300 }), self)
    :leaf => :done(1)
  }
}

// Leaf 499 is call number 1,000, and what comes after it would never end.
fn Schedule.search(self, limit: Limit, lean: Lean, bad: Int?) -> Int? fails BadLeaf {
  report = try @run_within(
    limit,
    Search.both(lean),
    Discarded {},
    (search, _) => search.split(bad),
    (a, b) => a + b,
  )

  report.result
}

test "an endless branch neither outlasts the limit nor uses it up before a failure" (
  schedule: Schedule,
  lean: Lean,
) {
  expect schedule.search(3000, lean, none) is none
  expect schedule.search(999, lean, 499) is none
  expect schedule.search(1000, lean, 499) fails BadLeaf { at: 499 }
}

test "a run gives up soon even if any number of jobs can be taken at once" {
  limit = 100_000
  var agenda = Agenda<Int, Int, List<Int>, Sprung>.new(Int.max_value(), :fixed(100), limit)
  turns = take_turns(
    edit agenda,
    first_job(90, 100),
    List<Int>(),
    (n, _) => if n < 2 { :done(n) } else { :fork(n - 1, n - 2) },
    (a, b) => a + b,
  )

  // There's the limit itself, that again for each of 32 jobs, and a beat for each of the others.
  expect agenda.into_report() is none and turns.calls <= 33 * limit + 4096 * 100
}

// The second half uses up the limit, so most of the first half's workers have to wait their turn.
test "a failure within the limit is met even if workers before it had to wait" {
  limit = each(3999, 4000)
  var agenda = Agenda<Span, Int, Discarded, BadLeaf>.new(Int.max_value(), :fixed(5), limit)
  turns = take_turns(
    edit agenda,
    first_job(Span { start: 0, end: 4000 }, 5),
    Discarded {},
    (span, _) => match span.halve() {
      :done(1999) => fail BadLeaf { at: 1999 }
      step => step
    },
    (a, b) => a + b,
  )

  expect turns.most_paused > 0
  if limit == 4000 {
    expect agenda.into_report() fails BadLeaf { at: 1999 }
  } else {
    expect agenda.into_report() is none
  }
}
