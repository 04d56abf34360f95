// Fork-join with no grain size to guess. Say how a problem splits and how two results join.
//
//     fib = heartbeat.run(
//       40,
//       n => if n < 2 { :done(n) } else { :fork(n - 1, n - 2) },
//       (a, b) => a + b,
//     )

pub module

import cores
import parallel
import ./engine/agenda { Agenda }
import ./engine/output { Discarded }
import ./engine/worker

// What `split` returns: `:done(result)`, or `:fork(first, second)` for two smaller problems.
pub type Step<P, R> = worker.Step<P, R>

// The same for `collect`, where a problem has no result.
pub type Visit<P> = done | fork(P, P)

// Lists and Texts are accumulators, and a type of your own can be one too.
pub trait Accumulator = output.Accumulator

// The end of an accumulator. Its only method is `add`, which takes a List's item or a Text's Str.
pub type Output<A: Accumulator> = output.Output<A>

// Has the run's `result`, what it `collected`, and its `sharing`.
pub type Report<R, A> = agenda.Report<R, A>

// Counts a run's `heartbeats`, the branches that it `offered`, and those that `moved`.
pub type Sharing = agenda.Sharing

pub type Count = Int where it >= 1

pub data Options {
  // How many calls of `split` a worker makes between heartbeats.
  beat: Count = 8192,
  // A run uses every core that the program may, or this many if that's fewer.
  max_threads: Count? = none,
}

// Solves `problem`, with the result or the failure that plain recursion would have.
pub fn run<P: Owned, R: Owned, E>(
  take problem: P,
  split: pure fn(take P) -> Step<P, R> fails E,
  join: pure fn(take R, take R) -> R fails E,
  options: Options = Options {},
) -> R fails E uses parallel.AgendaSlots, tasks {
  report = run_and_collect(problem, Discarded {}, (piece, _) => split(piece), join, options)
  report.result
}

// Walks `problem` for what `visit` adds to its Output, and returns `start` with all of that added.
// What a fork adds comes before what its branches do.
pub fn collect<P: Owned, A: Accumulator, E>(
  take problem: P,
  take start: A,
  visit: pure fn(take P, edit Output<A>) -> Visit<P> fails E,
  options: Options = Options {},
) -> A fails E uses parallel.AgendaSlots, tasks {
  report = run_and_collect<P, (), A, E>(
    problem,
    start,
    (piece, edit out) => match visit(piece, edit out) {
      :done => :done(())
      :fork(first, second) => :fork(first, second)
    },
    (_, _) => (),
    options,
  )

  report.collected
}

// Does what `run` and `collect` do, in one pass.
pub fn run_and_collect<P: Owned, R: Owned, A: Accumulator, E>(
  take problem: P,
  take start: A,
  split: pure fn(take P, edit Output<A>) -> Step<P, R> fails E,
  join: pure fn(take R, take R) -> R fails E,
  options: Options = Options {},
) -> Report<R, A> fails E uses parallel.AgendaSlots, tasks {
  beat = options.beat
  threads = min(options.max_threads else cores.count(), cores.count())
  finished = parallel.work_through(
    Agenda<P, R, A, E>.new(problem, start, threads),
    at_once: threads,
    next: plan => plan.next_job(),
    run: job => job.perform(beat, split, join),
    finish: (plan, outcome) => plan.record(outcome),
  )

  finished.into_report()
}
