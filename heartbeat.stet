// Fork-join with no grain size to guess. Say how a problem splits and how two results join.
//
//     fib = heartbeat.run(
//       40,
//       n => if n < 2 { :done(n) } else { :fork(n - 1, n - 2) },
//       (a, b) => a + b,
//     )

pub module

import ./engine/output { Discarded }
import ./engine/worker { Branch, Worker }

// What `split` returns: `:done(result)`, or `:fork(first, second)` for two smaller problems.
pub type Step<P, R> = worker.Step<P, R>

// The same for `collect`, where a problem has no result.
pub type Visit<P> = done | fork(P, P)

// Lists and Texts are accumulators, and a type of your own can be one too.
pub trait Accumulator = output.Accumulator

// The end of an accumulator. Its only method is `add`, which takes a List's item or a Text's Str.
pub type Output<A: Accumulator> = output.Output<A>

pub data Report<R, A> { result: R, collected: A }

pub data Options {
  // How many calls of `split` a worker makes between heartbeats.
  beat: Int where it >= 1 = 8192,
}

// Solves `problem`, with the result or the failure that plain recursion would have.
pub fn run<P: Owned, R: Owned, E>(
  take problem: P,
  split: pure fn(take P) -> Step<P, R> fails E,
  join: pure fn(take R, take R) -> R fails E,
  options: Options = Options {},
) -> R fails E {
  report = run_and_collect(problem, Discarded {}, (piece, _) => split(piece), join, options)
  report.result
}

// Walks `problem` for what `visit` adds to its Output, and returns `start` with all of that added.
// What a fork adds comes before what its branches do.
pub fn collect<P: Owned, A: Accumulator, E>(
  take problem: P,
  take start: A,
  visit: pure fn(take P, edit Output<A>) -> Visit<P> fails E,
  options: Options = Options {},
) -> A fails E {
  report = run_and_collect<P, (), A, E>(
    problem,
    start,
    (piece, edit out) => match visit(piece, edit out) {
      :done => :done(())
      :fork(first, second) => :fork(first, second)
    },
    (_, _) => (),
    options,
  )

  report.collected
}

// Does what `run` and `collect` do, in one pass.
pub fn run_and_collect<P: Owned, R: Owned, A: Accumulator, E>(
  take problem: P,
  take start: A,
  split: pure fn(take P, edit Output<A>) -> Step<P, R> fails E,
  join: pure fn(take R, take R) -> R fails E,
  options: Options = Options {},
) -> Report<R, A> fails E {
  var busy = Worker<P, R, A>.new(Branch { problem, joins: 0 }, start)
  loop {
    match busy.advance(options.beat, split, join) {
      :heartbeat(paused) => busy = paused
      :finished(part) => {
        (result, collected) = part.into_whole()
        return Report { result, collected }
      }
    }
  }
}
