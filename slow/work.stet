// The work that times.stet times. Leaves are numbered from 0, and split in halves unless it says
// otherwise.

import heartbeat { Step }
import ../bench/jobs { Leaves }
import ../support/accumulators { Histogram }
import ../support/either { Either }
import ../support/slowness { slow_one, slow_rounds }
import ../support/trees { Span }

fn up_to(end: Int) -> Span { Span { start: 0, end } }

// Each leaf gives 1, after `rounds` of slow work.
inline fn count(span: Span, rounds: Int) -> Step<Span, Int> {
  match span.halve() {
    :done(number) => :done(slow_one(number, rounds))
    fork => fork
  }
}

// Only the leaves in `slow` are slow.
inline fn count_some_slowly(span: Span, slow: Span) -> Step<Span, Int> {
  count(span, if slow.start <= span.start < slow.end { slow_rounds } else { 0 })
}

pub fn add_numbers(leaves: Int, rounds: Int, runner: Either) -> Int {
  runner.run(
    up_to(leaves),
    span => match span.halve() {
      :done(number) => :done(number * slow_one(number, rounds))
      fork => fork
    },
    (a, b) => a + b,
  )
}

pub fn list_slowly(leaves: Int, runner: Either) -> List<Int> {
  runner.collect(up_to(leaves), List<Int>(), (span, edit out) => match span.halve() {
    :fork(first, second) => :fork(first, second)
    :done(number) => {
      out.add(number * slow_one(number, slow_rounds))
      :done
    }
  })
}

pub fn join_slowly(leaves: Int, runner: Either) -> Int {
  runner.run(
    leaves,
    n => if n == 1 { :done(1) } else { :fork(n / 2, n - n / 2) },
    (a, b) => a + b * slow_one(a, slow_rounds),
  )
}

// These are as cheap as leaves can be, so that what pacing adds is at its largest.
pub fn counts_often(times: Int, leaves: Int, runner: Either) -> Bool {
  var total = 0
  for _ in 0..times {
    total += runner.run(
      leaves,
      n => if n == 1 { :done(1) } else { :fork(n / 2, n - n / 2) },
      (a, b) => a + b,
    )
  }

  total == times * leaves
}

// If it has a limit, it needs the whole of it.
pub fn counts_all(leaves: Leaves, has_limit: Bool, runner: Either) -> Bool {
  (root, limit) = (up_to(leaves.count), 2 * leaves.count - 1)
  if has_limit {
    runner.run_within(limit, root, span => count(span, leaves.rounds), (a, b) => a + b)
      == leaves.count
  } else {
    runner.run(root, span => count(span, leaves.rounds), (a, b) => a + b) == leaves.count
  }
}

// Of ten million leaves, 2,000 are slow.
pub fn counts_range_slow_from(first_slow: Int, runner: Either) -> Bool {
  slow = Span { start: first_slow, end: first_slow + 2000 }
  runner.run(up_to(10_000_000), span => count_some_slowly(span, slow), (a, b) => a + b)
    == 10_000_000
}

// A fork's first branch gets `percent` of the leaves, and at least one.
fn share_of(span: Span, percent: Int) -> Int { max(span.size() * percent / 100, 1) }

pub fn count_lopsided(leaves: Int, percent: Int, runner: Either) -> Int {
  runner.run(
    up_to(leaves),
    span => {
      if span.size() == 1 { return :done(slow_one(span.start, slow_rounds)) }
      span.fork<Int>(share_of(span, percent))
    },
    (a, b) => a + b,
  )
}

// Puts ten million leaves in a million bins. In a grid, rows of 1,000 split in halves, and a row
// forks into its first cell and the rest. Otherwise the leaves split 1 to 99.
pub fn fill_bins(is_grid: Bool, runner: Either) -> Histogram {
  start = Histogram { bins: List.filled(1_000_000, 0) }
  runner.collect(up_to(10_000_000), start, (span, edit out) => {
    middle = span.start
      + if is_grid { max(span.size() / 2000 * 1000, 1) } else { share_of(span, 1) }
    if middle < span.end {
      return :fork(Span { ..span, end: middle }, Span { ..span, start: middle })
    }

    out.add(span.start)
    :done
  })
}

// This is how README.md says to read a list.
pub fn add_up(numbers: Frozen<List<Int>>, runner: Either) -> Int {
  runner.run(
    up_to(numbers.size),
    span => match span.halve() {
      :done(at) => :done(numbers[at])
      fork => fork
    },
    (a, b) => a + b,
  )
}

pub fn fib_within(limit: Int, n: Int, runner: Either) -> Int? {
  runner.run_within(
    limit,
    n,
    k => if k < 2 { :done(k) } else { :fork(k - 1, k - 2) },
    (a, b) => a + b,
  )
}

fn is_prime(number: Int) -> Bool {
  var divisor = 2
  while divisor * divisor <= number and number % divisor != 0 { divisor += 1 }
  number >= 2 and divisor * divisor > number
}

pub fn list_primes(limit: Int, runner: Either) -> List<Int>? {
  runner.collect_within(limit, up_to(1_000_000_000_000_000), List<Int>(), (span, edit out) => {
    match span.halve() {
      :fork(first, second) => :fork(first, second)
      :done(number) => {
        if is_prime(number) { out.add(number) }
        :done
      }
    }
  })
}

pub fn gives_up_before_slow_leaves(runner: Either) -> Bool {
  slow = Span { start: 50_000_000, end: 100_000_000 }
  runner.run_within(
    2_000_000,
    up_to(slow.end),
    span => count_some_slowly(span, slow),
    (a, b) => a + b,
  ) is none
}

data BadLeaf {}

pub fn fails_before_slow_leaves(runner: Either) -> Bool {
  slow = Span { start: 1_000_000, end: 2_000_000 }
  bad = Span { start: slow.start - 1, end: slow.start }
  _ = runner.run(
    up_to(slow.end),
    span => if span == bad { fail BadLeaf {} } else { count_some_slowly(span, slow) },
    (a, b) => a + b,
  ) catch BadLeaf {} {
    return true
  }

  false
}
