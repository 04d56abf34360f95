// Checks some known answers on real threads, with each runner and beat, and from inside tasks.

import heartbeat { Report }
import tasks
import ../support/accumulators { Best }
import ../support/checks { check }
import ../support/either { Either, usual_runners }
import ../support/trees { Span }

const floats = [1e16, 1.0, -1e16, 1.0]

// Each pair loses its 1. Adding from left to right would keep the last.
fn check_floats(runner: Either) {
  sum = runner.run(
    Span { start: 0, end: floats.size },
    span => match span.halve() {
      :done(at) => :done(floats[at])
      :fork(first, second) => :fork(first, second)
    },
    (a, b) => a + b,
  )

  check("the sum of the floats on {runner}", sum == 0.0)
}

fn best_of_million(runner: Either, limit: Int) -> List<Int>? {
  start = Best { k: 3, kept: [2_000_000] }
  best = try runner.collect_within(
    limit,
    Span { start: 0, end: 1_000_000 },
    start,
    (span, edit out) => {
      match span.halve() {
        :fork(first, second) => :fork(first, second)
        :done(number) => {
          out.add(number)
          :done
        }
      }
    },
  )

  best.kept
}

fn check_best(runner: Either) {
  expected: List<Int> = [2_000_000, 999_999, 999_998]
  check("the best within the limit on {runner}", best_of_million(runner, 1_999_999) == expected)
  check("the best over the limit on {runner}", best_of_million(runner, 1_999_998) is none)
}

fn fib_with_calls(runner: Either, limit: Int) -> Report<Int, Text>? {
  runner.run_and_collect_within(
    limit,
    4,
    Text("calls:"),
    (n, edit out) => {
      out.add(" {n}")
      if n < 2 { :done(n) } else { :fork(n - 1, n - 2) }
    },
    (a, b) => a + b,
  )
}

fn check_result_and_text(runner: Either) {
  report = fib_with_calls(runner, 9)
  check("the result within the limit on {runner}", report?.result == 3)
  check("the text within the limit on {runner}", report?.collected == "calls: 4 3 2 1 0 1 2 1 0")
  check("a result and a text over the limit on {runner}", fib_with_calls(runner, 8) is none)
}

fn check_owned_list(runner: Either) {
  reversed = runner.run(
    List.filled_by(100_000, i => i),
    items => {
      if items.size == 1 { return :done(items) }
      var first = items
      second = first.split_off(first.size / 2)
      :fork(first, second)
    },
    (first, second) => second + first,
  )

  check("the reversed list on {runner}", reversed == List.filled_by(100_000, i => 99_999 - i))
}

fn fib_of_30(runner: Either) -> Report<Int, Text> {
  runner.run_and_collect(
    30,
    Text(""),
    (n, _) => if n < 2 { :done(n) } else { :fork(n - 1, n - 2) },
    (a, b) => a + b,
  )
}

fn check_isolated(runner: Either) {
  report = tasks.isolated(() => fib_of_30(runner))
  check("an isolated result on {runner}", report.result == 832_040)
  check("the moves of an isolated run on {runner}", report.sharing.moved == 0)
}

fn check_after_deadline(runner: Either) {
  tasks.limit_waits(1ms, () => {
    _ = tasks.sleep(1m)
    check("that the deadline has passed", tasks.deadline_left() == 0s)
    check("a result after the deadline on {runner}", fib_of_30(runner).result == 832_040)
  })
}

fn main() {
  for runner in usual_runners {
    check_floats(runner)
    check_best(runner)
    check_result_and_text(runner)
    check_owned_list(runner)
    check_isolated(runner)
    check_after_deadline(runner)
  }

  Console.print("answers: right on {usual_runners.size} runners")
}
