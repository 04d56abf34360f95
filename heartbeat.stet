// Fork-join with no grain size to guess. Say how a problem splits and how two results join.
//
//     fib = heartbeat.run(
//       40,
//       n => if n < 2 { :done(n) } else { :fork(n - 1, n - 2) },
//       (a, b) => a + b,
//     )

pub module

import ./engine/worker { Branch, Worker }

// What `split` returns: `:done(result)`, or `:fork(first, second)` for two smaller problems.
pub type Step<P, R> = worker.Step<P, R>

pub data Options {
  // How many calls of `split` a worker makes between heartbeats.
  beat: Int where it >= 1 = 8192,
}

// Solves `problem`, with the result or the failure that plain recursion would have.
pub fn run<P: Owned, R: Owned, E>(
  take problem: P,
  split: pure fn(take P) -> Step<P, R> fails E,
  join: pure fn(take R, take R) -> R fails E,
  options: Options = Options {},
) -> R fails E {
  var busy = Worker<P, R>.new(Branch { problem, joins: 0 })
  loop {
    match busy.advance(options.beat, split, join) {
      :heartbeat(paused) => busy = paused
      :finished(result) => return result
    }
  }
}
