// Tries a limit on real threads, where branches beyond it really do run.

import heartbeat { PacedRunner, Runner, Step }
import ../support/checks { check, peak_bytes }
import ../support/either { Either }
import ../support/slowness { slow_one }

fn fib(runner: Either, limit: Int, n: Int) -> Int? {
  runner.run_within(
    limit,
    n,
    k => if k < 2 { :done(k) } else { :fork(k - 1, k - 2) },
    (a, b) => a + b,
  )
}

fn check_exact(runner: Either) {
  for _ in 0..20 {
    check("fib(20) within its limit", fib(runner, 21_891, 20) == 6765)
    check("fib(20) over its limit", fib(runner, 21_890, 20) is none)
  }

  check("fib(1)", fib(runner, 1, 1) == 1 and fib(runner, Int.max_value(), 1) == 1)
  check("a limit of 0", fib(runner, 0, 1) is none)
}

fn list_leaves(runner: Either, limit: Int, leaves: Int) -> List<Int>? {
  runner.collect_within(limit, (0, leaves), List<Int>(), ((start, end), edit out) => {
    middle = (start + end) / 2
    if middle > start { return :fork((start, middle), (middle, end)) }
    out.add(start)
    :done
  })
}

fn check_list(runner: Either) {
  expected = List.filled_by(1_000_000, i => i)
  check("a list within its limit", list_leaves(runner, 1_999_999, 1_000_000) == expected)
  check("a list over its limit", list_leaves(runner, 1_999_998, 1_000_000) is none)
}

fn check_huge(runner: Either, is_timed: Bool) {
  began = Clock.monotonic()
  check("fib(90)", fib(runner, 100_000_000, 90) is none)
  took = Clock.monotonic() - began
  check("fib(90) took {took} on {runner}", took < 2s or not is_timed)
}

fn check_endless(runner: Either) {
  check(
    "an endless tree",
    runner.run_within(1_000_000, 0, n => Step<Int, Int>.fork(n, n), (a, b) => a + b) is none,
  )
}

data BadLeaf { at: Int }

// The root forks into 2,000 slow leaves and `fib(90)`, which is a span that ends at 0.
fn split_before_huge(span: (Int, Int), bad: Int) -> Step<(Int, Int), Int> fails BadLeaf {
  (start, end) = span
  if end == 0 {
    return if start < 2 { :done(start) } else { :fork((start - 1, 0), (start - 2, 0)) }
  }

  if end > 2000 { return :fork((0, 2000), (90, 0)) }
  middle = (start + end) / 2
  if middle > start { return :fork((start, middle), (middle, end)) }
  if start == bad { fail BadLeaf { at: start } }
  :done(slow_one(start, 2000))
}

type Ending = gave(Int) | gave_up | failed(Int)

fn search(runner: Either, limit: Int, leaves: Int, bad: Int) -> Ending {
  count = runner.run_within(
    limit,
    (0, leaves),
    span => split_before_huge(span, bad),
    (a, b) => a + b,
  ) catch leaf {
    return :failed(leaf.at)
  }

  :gave(count else return :gave_up)
}

fn check_failure(runner: Either) {
  check("a failure", search(runner, 1_000_000, 2000, 999) == :failed(999))
  for _ in 0..5 {
    // Leaf 1,999 is call 4,000, and other threads make far more calls than that before it's met.
    check("a failure at the limit", search(runner, 4000, 2001, 1999) == :failed(1999))
    check("a failure just beyond the limit", search(runner, 3999, 2001, 1999) == :gave_up)

    // Leaf 1,000 is call 2,010, and another thread meets it almost at once.
    check("a failure that's met early", search(runner, 2010, 2000, 1000) == :failed(1000))
    check("a failure that's met too early", search(runner, 2009, 2000, 1000) == :gave_up)
  }
}

fn main() {
  for threads in [1, 4, Int.max_value()] {
    usual = [Either.fixed(Runner { threads }), :paced(PacedRunner { threads })]
    eager = [Either.fixed(Runner { threads, beat: 1 }), :fixed(Runner { threads, beat: 100 })]
    for runner in usual[..] + eager {
      check_exact(runner)
      check_list(runner)
      check_endless(runner)
      check_failure(runner)
    }

    // More threads than that need the cores to themselves, so slow/times.stet times those.
    for runner in usual { check_huge(runner, is_timed: threads <= 4) }
  }

  bytes = peak_bytes()
  check("a peak of {bytes} bytes", bytes < 300_000_000)
  Console.print("limits: exact, with a peak of {bytes / 1_000_000} MB")
}
