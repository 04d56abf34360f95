// Fork-join with no grain size to guess. Say how a problem splits and how two results join. Each
// worker recurses on a stack of its own, and at every heartbeat offers its oldest waiting branch
// to idle threads. However the work is shared, a run ends as plain recursion would.
//
//     runner = heartbeat.PacedRunner { threads: cores.count() }
//     fib = runner.run(
//       40,
//       n => if n < 2 { :done(n) } else { :fork(n - 1, n - 2) },
//       (a, b) => a + b,
//     )

pub module

import parallel
import ./engine/agenda { Agenda }
import ./engine/dive { Join, Split }
import ./engine/meter
import ./engine/output { Discarded }
import ./engine/pace { longest_beat }
import ./engine/start { solve, solve_paced }

pub type Count = Int where it >= 1

// The most calls of `split` that a problem is worth, from 0 up. Joins don't count.
pub type Limit = meter.Limit

// Finds its own beat, whether calls of `split` are cheap, slow or both. It reads the monotonic
// clock to learn when a run is worth sharing, unless `threads` is 1.
pub data PacedRunner {
  // How many threads may work at once. To use every core, pass `cores.count()`.
  threads: Count,
}

// Keeps to a fixed beat, and never reads the clock.
pub data Runner {
  // How many threads may work at once. To use every core, pass `cores.count()`.
  threads: Count,
  // How many times a worker calls `split` between heartbeats. The default suits calls that take
  // up to a microsecond or so. A run with fewer calls than this stays on one thread.
  beat: Count = longest_beat,
}

// What `split` returns: `:done(result)`, or `:fork(first, second)` for two smaller problems.
pub type Step<P, R> = dive.Step<P, R>

// The same for `collect`, where a problem has no result.
pub type Visit<P> = done | fork(P, P)

// Lists and Texts are accumulators, and a type of your own can be one too. It needs `empty`, `add`
// and `append`, and may say that it `only_concatenates`.
//
// `empty(self)` returns one with the same settings and none of the contents. A branch that moves
// adds its items to one of those, which is appended later. Careful: that has to be the same as
// adding them directly.
pub trait Accumulator = output.Accumulator

// The end of an accumulator. Its only method is `add`, which takes a List's item or a Text's Str.
pub type Output<A: Accumulator> = output.Output<A>

// Has the run's `result`, what it `collected`, and its `sharing`.
pub type Report<R, A> = agenda.Report<R, A>

// Counts a run's `heartbeats`, the branches that it `offered`, and those that `moved`.
pub type Sharing = agenda.Sharing

// Solves `problem`, with the result or the failure that plain recursion would have. `join` is given
// the results of a fork's two branches, in order.
//
// Careful: `split` and `join` may also be called for branches that come after a failure, and if
// one of those calls panics, fills memory or never returns, so does this.
pub fn Runner.run<P: Owned, R: Owned, E>(
  self,
  take problem: P,
  split: pure fn(take P) -> Step<P, R> fails E,
  join: pure fn(take R, take R) -> R fails E,
) -> R fails E uses parallel.AgendaSlots {
  report = @run_and_collect(problem, Discarded {}, (piece, _) => split(piece), join)
  report.result
}

// Walks `problem` for what `visit` adds to its Output, and returns `start` with all of that added.
// What a fork adds comes before what its branches do. Failures are as for `run`.
pub fn Runner.collect<P: Owned, A: Accumulator, E>(
  self,
  take problem: P,
  take start: A,
  visit: pure fn(take P, edit Output<A>) -> Visit<P> fails E,
) -> A fails E uses parallel.AgendaSlots {
  report = @run_and_collect<P, (), A, E>(
    problem,
    start,
    (piece, edit out) => as_step(visit(piece, edit out)),
    (_, _) => (),
  )

  report.collected
}

// Does what `run` and `collect` do, in one pass, and says how the work was shared.
pub fn Runner.run_and_collect<P: Owned, R: Owned, A: Accumulator, E>(
  self,
  take problem: P,
  take start: A,
  split: pure fn(take P, edit Output<A>) -> Step<P, R> fails E,
  join: pure fn(take R, take R) -> R fails E,
) -> Report<R, A> fails E uses parallel.AgendaSlots {
  @solve(none, problem, start, split, join) else panic("a run with no limit never gives up")
}

// As `run`, but it gives up and returns none if plain recursion would make more than `limit` calls
// of `split` before it returned or failed.
//
// Careful: on several threads, `split` and `join` may also be called for branches beyond the limit,
// which needs the same care as for those after a failure.
pub fn Runner.run_within<P: Owned, R: Owned, E>(
  self,
  limit: Limit,
  take problem: P,
  split: pure fn(take P) -> Step<P, R> fails E,
  join: pure fn(take R, take R) -> R fails E,
) -> R? fails E uses parallel.AgendaSlots {
  report =
    try @run_and_collect_within(limit, problem, Discarded {}, (piece, _) => split(piece), join)
  some(report.result)
}

// As `collect`, with a limit as for `run_within`.
pub fn Runner.collect_within<P: Owned, A: Accumulator, E>(
  self,
  limit: Limit,
  take problem: P,
  take start: A,
  visit: pure fn(take P, edit Output<A>) -> Visit<P> fails E,
) -> A? fails E uses parallel.AgendaSlots {
  report = try @run_and_collect_within<P, (), A, E>(
    limit,
    problem,
    start,
    (piece, edit out) => as_step(visit(piece, edit out)),
    (_, _) => (),
  )

  report.collected
}

// As `run_and_collect`, with a limit as for `run_within`.
pub fn Runner.run_and_collect_within<P: Owned, R: Owned, A: Accumulator, E>(
  self,
  limit: Limit,
  take problem: P,
  take start: A,
  split: pure fn(take P, edit Output<A>) -> Step<P, R> fails E,
  join: pure fn(take R, take R) -> R fails E,
) -> Report<R, A>? fails E uses parallel.AgendaSlots {
  @solve(limit, problem, start, split, join)
}

inline fn Runner.solve<P: Owned, R: Owned, A: Accumulator, E>(
  self,
  limit: Limit?,
  take problem: P,
  take start: A,
  split: Split<P, R, A, E>,
  join: Join<R, E>,
) -> Report<R, A>? fails E {
  solve<P, R, A, E>(
    problem,
    start,
    @threads,
    @beat,
    limit,
    split,
    join,
    (started, spare) => work_through(started, spare, split, join),
  )
}

// As `Runner.run`, with the same care needed over branches after a failure.
pub fn PacedRunner.run<P: Owned, R: Owned, E>(
  self,
  take problem: P,
  split: pure fn(take P) -> Step<P, R> fails E,
  join: pure fn(take R, take R) -> R fails E,
) -> R fails E uses parallel.AgendaSlots, Clock.monotonic {
  report = @run_and_collect(problem, Discarded {}, (piece, _) => split(piece), join)
  report.result
}

// As `Runner.collect`.
pub fn PacedRunner.collect<P: Owned, A: Accumulator, E>(
  self,
  take problem: P,
  take start: A,
  visit: pure fn(take P, edit Output<A>) -> Visit<P> fails E,
) -> A fails E uses parallel.AgendaSlots, Clock.monotonic {
  report = @run_and_collect<P, (), A, E>(
    problem,
    start,
    (piece, edit out) => as_step(visit(piece, edit out)),
    (_, _) => (),
  )

  report.collected
}

// As `Runner.run_and_collect`.
pub fn PacedRunner.run_and_collect<P: Owned, R: Owned, A: Accumulator, E>(
  self,
  take problem: P,
  take start: A,
  split: pure fn(take P, edit Output<A>) -> Step<P, R> fails E,
  join: pure fn(take R, take R) -> R fails E,
) -> Report<R, A> fails E uses parallel.AgendaSlots, Clock.monotonic {
  @solve(none, problem, start, split, join) else panic("a run with no limit never gives up")
}

// As `Runner.run_within`, with the same care needed over branches beyond the limit.
pub fn PacedRunner.run_within<P: Owned, R: Owned, E>(
  self,
  limit: Limit,
  take problem: P,
  split: pure fn(take P) -> Step<P, R> fails E,
  join: pure fn(take R, take R) -> R fails E,
) -> R? fails E uses parallel.AgendaSlots, Clock.monotonic {
  report =
    try @run_and_collect_within(limit, problem, Discarded {}, (piece, _) => split(piece), join)
  some(report.result)
}

// As `Runner.collect_within`.
pub fn PacedRunner.collect_within<P: Owned, A: Accumulator, E>(
  self,
  limit: Limit,
  take problem: P,
  take start: A,
  visit: pure fn(take P, edit Output<A>) -> Visit<P> fails E,
) -> A? fails E uses parallel.AgendaSlots, Clock.monotonic {
  report = try @run_and_collect_within<P, (), A, E>(
    limit,
    problem,
    start,
    (piece, edit out) => as_step(visit(piece, edit out)),
    (_, _) => (),
  )

  report.collected
}

// As `Runner.run_and_collect_within`.
pub fn PacedRunner.run_and_collect_within<P: Owned, R: Owned, A: Accumulator, E>(
  self,
  limit: Limit,
  take problem: P,
  take start: A,
  split: pure fn(take P, edit Output<A>) -> Step<P, R> fails E,
  join: pure fn(take R, take R) -> R fails E,
) -> Report<R, A>? fails E uses parallel.AgendaSlots, Clock.monotonic {
  @solve(limit, problem, start, split, join)
}

inline fn PacedRunner.solve<P: Owned, R: Owned, A: Accumulator, E>(
  self,
  limit: Limit?,
  take problem: P,
  take start: A,
  split: Split<P, R, A, E>,
  join: Join<R, E>,
) -> Report<R, A>? fails E {
  solve_paced<P, R, A, E>(problem, start, @threads, limit, split, join, (started, spare) => {
    work_through(started, spare, split, join)
  })
}

inline fn as_step<P: Owned>(take visit: Visit<P>) -> Step<P, ()> {
  match take visit {
    :done => :done(())
    :fork(first, second) => :fork(first, second)
  }
}

// Does the rest of a run on threads, after its first heartbeat.
inline fn work_through<P: Owned, R: Owned, A: Accumulator, E>(
  take started: Agenda<P, R, A, E>,
  spare: A?,
  split: Split<P, R, A, E>,
  join: Join<R, E>,
) -> Agenda<P, R, A, E> {
  threads = started.threads
  parallel.work_through(
    started,
    at_once: threads,
    next: plan => plan.next_job(),
    run: job => job.perform(spare, split, join),
    finish: (plan, outcome) => plan.record(outcome),
  )
}
