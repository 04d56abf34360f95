// Checks how quick a paced run is, and one with a limit. It needs four cores to itself, so the gate
// doesn't run it.
//
//     stet build slow/times.stet -o tmp/times && tmp/times

import heartbeat { PacedRunner, Runner, Step }
import ../bench/jobs { Leaves, count_leaves }
import ../support/accumulators { Histogram }
import ../support/checks { Wrong }
import ../support/either { Either }
import ../support/slowness { slow_one, slow_rounds }

const paced = Either.paced(PacedRunner { threads: 4 })
const alone = Either.paced(PacedRunner { threads: 1 })
const fixed = Either.fixed(Runner { threads: 4 })

// The best of a few tries on the paced runner and on `other`, taken in turn.
fn best_times(what: Str, other: Either, is_right: fn(Either) -> Bool) -> [Duration; 2] {
  best_of_each(what, is_first => is_right(if is_first { paced } else { other }))
}

// `is_right` is told whether to try the first of two ways, or the second.
fn best_of_each(what: Str, is_right: fn(Bool) -> Bool) -> [Duration; 2] {
  var best = [24h, 24h]
  for _ in 0..5 {
    for at in 0..2 {
      began = Clock.monotonic()
      if not is_right(at == 0) { fail Wrong { what: "the answer to {what}" } }
      best[at] = min(best[at], Clock.monotonic() - began)
    }
  }

  Console.print("{what}: {best[0].ms()} ms against {best[1].ms()} ms")
  best
}

fn check(what: Str, most_percent: Int, other: Either, is_right: fn(Either) -> Bool) {
  best = best_times(what, other, is_right)
  if best[0] * 100 >= best[1] * most_percent { fail Wrong { what: "the time for {what}" } }
}

// Each leaf gives its number.
inline fn halve(span: (Int, Int), rounds: Int) -> Step<(Int, Int), Int> {
  (start, end) = span
  middle = (start + end) / 2
  if middle > start { return :fork((start, middle), (middle, end)) }
  :done(start * slow_one(start, rounds))
}

fn add_numbers(count: Int, rounds: Int, runner: Either) -> Int {
  runner.run((0, count), span => halve(span, rounds), (a, b) => a + b)
}

fn list_numbers(count: Int, runner: Either) -> List<Int> {
  runner.collect((0, count), List<Int>(), (span, edit out) => match halve(span, slow_rounds) {
    :fork(first, second) => :fork(first, second)
    :done(number) => {
      out.add(number)
      :done
    }
  })
}

fn join_slowly(count: Int, runner: Either) -> Int {
  runner.run(
    count,
    n => if n == 1 { :done(1) } else { :fork(n / 2, n - n / 2) },
    (a, b) => a + b * slow_one(a, slow_rounds),
  )
}

// These are as cheap as leaves can be, so that what pacing adds is at its largest.
fn count_often(times: Int, count: Int, runner: Either) -> Bool {
  var total = 0
  for _ in 0..times {
    total += runner.run(
      count,
      n => if n == 1 { :done(1) } else { :fork(n / 2, n - n / 2) },
      (a, b) => a + b,
    )
  }

  total == times * count
}

fn check_pair(what: Str, most_percent: Int, other: Either, first: Leaves, second: Leaves) {
  check(what, most_percent, other, runner => {
    count_leaves(first, second, runner) == first.count + second.count
  })
}

// Compares a run that needs the whole of its limit with one on `other` that has none.
fn check_limit(what: Str, most_percent: Int, limited: Either, other: Either, leaves: Leaves) {
  root = (0, leaves.count)
  limit = 2 * leaves.count - 1
  best = best_of_each(what, has_limit => if has_limit {
    limited.run_within(limit, root, span => count_one(span, leaves.rounds), (a, b) => a + b)
      == leaves.count
  } else {
    other.run(root, span => count_one(span, leaves.rounds), (a, b) => a + b) == leaves.count
  })

  if best[0] * 100 >= best[1] * most_percent { fail Wrong { what: "the time for {what}" } }
}

// Each leaf gives 1.
inline fn count_one(span: (Int, Int), rounds: Int) -> Step<(Int, Int), Int> {
  match halve(span, 0) {
    :done(number) => :done(slow_one(number, rounds))
    step => step
  }
}

fn check_giving_up(runner: Either) {
  began = Clock.monotonic()
  answer = runner.run_within(
    100_000_000,
    90,
    n => if n < 2 { :done(n) } else { :fork(n - 1, n - 2) },
    (a, b) => a + b,
  )
  took = Clock.monotonic() - began
  Console.print("giving up with far too many threads: {took.ms()} ms")
  if answer is not none or took >= 2s { fail Wrong { what: "giving up on {runner}" } }
}

// Gives the first branch `percent` of the leaves, and at least one.
fn cut(span: (Int, Int), percent: Int) -> Int { span.0 + max((span.1 - span.0) * percent / 100, 1) }

// Rows of 1,000 split in halves, and a row forks into its first cell and the rest.
fn cut_grid(span: (Int, Int)) -> Int { span.0 + max((span.1 - span.0) / 2000 * 1000, 1) }

fn fill_bins(is_grid: Bool, runner: Either) -> Bool {
  start = Histogram { bins: List.filled(1_000_000, 0) }
  histogram = runner.collect((0, 10_000_000), start, (span, edit out) => {
    middle = if is_grid { cut_grid(span) } else { cut(span, 1) }
    if middle < span.1 { return :fork((span.0, middle), (middle, span.1)) }
    out.add(span.0)
    :done
  })

  histogram.bins.all(count => count == 10)
}

fn count_lopsided(percent: Int, runner: Either) -> Int {
  runner.run(
    (0, 2000),
    span => {
      middle = cut(span, percent)
      if middle < span.1 { return :fork((span.0, middle), (middle, span.1)) }
      :done(slow_one(span.0, slow_rounds))
    },
    (a, b) => a + b,
  )
}

fn check_within(what: Str, most: Duration, is_right: fn(Either) -> Bool) {
  best = best_times(what, fixed, is_right)
  if max(best[0], best[1]) >= most { fail Wrong { what: "the time for {what}" } }
}

fn is_prime(number: Int) -> Bool {
  var divisor = 2
  while divisor * divisor <= number and number % divisor != 0 { divisor += 1 }
  number >= 2 and divisor * divisor > number
}

fn list_primes(limit: Int, runner: Either) -> List<Int>? {
  runner.collect_within(limit, (0, 1_000_000_000_000_000), List<Int>(), (span, edit out) => {
    match halve(span, 0) {
      :fork(first, second) => :fork(first, second)
      :done(number) => {
        if is_prime(number) { out.add(number) }
        :done
      }
    }
  })
}

// The leaves from `slow.0` up to `slow.1` are slow.
inline fn count_some_slowly(span: (Int, Int), slow: (Int, Int)) -> Step<(Int, Int), Int> {
  count_one(span, if slow.0 <= span.0 < slow.1 { slow_rounds } else { 0 })
}

fn gives_up_before_slow_leaves(runner: Either) -> Bool {
  slow = (50_000_000, 100_000_000)
  runner.run_within(2_000_000, (0, slow.1), span => count_some_slowly(span, slow), (a, b) => a + b)
    is none
}

// Nine tries of ten have to take under 60% of the best time on one thread.
fn check_slow_start(first_slow: Int) {
  slow = (first_slow, first_slow + 2000)
  var times = [List<Duration>(), List<Duration>()]
  for at, runner in [paced, alone] {
    for _ in 0..[10, 3][at] {
      began = Clock.monotonic()
      count = runner.run((0, 10_000_000), span => count_some_slowly(span, slow), (a, b) => a + b)
      if count != 10_000_000 { fail Wrong { what: "the count of leaves" } }
      times[at].push(Clock.monotonic() - began)
    }
  }

  (ninth, best_alone) = (times[0].sorted()[8], times[1].sorted()[0])
  what = "slow leaves from {first_slow}"
  Console.print("{what}: {ninth.ms()} ms against {best_alone.ms()} ms")
  if ninth * 100 >= best_alone * 60 { fail Wrong { what: "the time for {what}" } }
}

// This is how README.md says to read a list.
fn check_frozen_list() {
  numbers = Frozen.of(List.filled_by(50_000_000, i => i))
  check("a frozen list", 100, alone, runner => {
    sum = runner.run(
      (0, numbers.size),
      span => match halve(span, 0) {
        :done(at) => :done(numbers[at])
        step => step
      },
      (a, b) => a + b,
    )

    sum == 1_249_999_975_000_000
  })
}

data BadLeaf {}

fn fails_before_slow_leaves(runner: Either) -> Bool {
  slow = (1_000_000, 2_000_000)
  _ = runner.run(
    (0, slow.1),
    span => if span == (slow.0 - 1, slow.0) {
      fail BadLeaf {}
    } else {
      count_some_slowly(span, slow)
    },
    (a, b) => a + b,
  ) catch BadLeaf {} {
    return true
  }

  false
}

// These runs are the longest that have no heartbeat, and so look at the clock most often. Speed
// drifts by more than the looks cost, so this takes the best of many short batches.
fn check_cost_of_looks() {
  runs = 100
  var best = [24h, 24h]
  for _ in 0..1000 {
    for at, runner in [paced, fixed] {
      began = Clock.monotonic()
      if not count_often(runs, 8192, runner) { fail Wrong { what: "the count of 8,192 leaves" } }
      best[at] = min(best[at], Clock.monotonic() - began)
    }
  }

  extra = best[0] - best[1]
  Console.print("looking at the clock: {extra.micros() * 1000 / runs} ns a run")
  if extra >= runs * 3us { fail Wrong { what: "the cost of looking at the clock" } }
}

fn main() {
  check("slow leaves", 40, alone, runner => add_numbers(2000, slow_rounds, runner) == 1_999_000)
  check("a list", 40, alone, runner => list_numbers(2000, runner) == List.filled_by(2000, i => i))
  check("32 slower leaves", 50, alone, runner => add_numbers(32, 75 * slow_rounds, runner) == 496)
  check("slow joins", 40, alone, runner => join_slowly(2000, runner) == 2000)
  check("slow leaves split 1 to 9", 45, alone, runner => count_lopsided(10, runner) == 2000)
  check("slow leaves split 9 to 1", 45, alone, runner => count_lopsided(90, runner) == 2000)
  check("a grid's histogram", 300, fixed, runner => fill_bins(true, runner))
  check("a histogram split 1 to 99", 300, fixed, runner => fill_bins(false, runner))

  (slow, cheap) = (Leaves { count: 2000, rounds: slow_rounds }, Leaves { count: 100_000_000 })
  check("cheap leaves", 133, fixed, runner => count_often(1, cheap.count, runner))
  check_pair("a slow start", 133, fixed, Leaves { count: 1, rounds: 25 * slow_rounds }, cheap)
  check_pair("slow and then cheap", 50, alone, slow, cheap)
  check_pair("cheap and then slow", 50, alone, cheap, slow)
  check_pair("a few cheap and then slow", 50, alone, Leaves { count: 10_000 }, slow)
  check_frozen_list()
  check_slow_start(0)
  check_slow_start(5_000_000)
  check_limit("cheap leaves, paced with a limit", 125, paced, paced, cheap)
  check_limit("cheap leaves, fixed with a limit", 125, fixed, fixed, cheap)
  check_limit("slow leaves with a limit", 40, paced, alone, slow)
  check_giving_up(:paced(PacedRunner { threads: Int.max_value() }))
  check_giving_up(:fixed(Runner { threads: Int.max_value() }))
  check_within("giving up on primes", 2s, runner => list_primes(1_000_000, runner) is none)
  check_within("giving up before slow leaves", 300ms, runner => gives_up_before_slow_leaves(runner))
  check_within("failing before slow leaves", 300ms, runner => fails_before_slow_leaves(runner))
  check("medium runs", 150, alone, runner => count_often(2000, 50_000, runner))

  if best_times("small runs", fixed, runner => count_often(1_000_000, 20, runner))[0] >= 1s {
    fail Wrong { what: "the time for small runs" }
  }

  check_cost_of_looks()
}
