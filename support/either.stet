// Lets the benchmark, the scripts and tests write a job once, and try it on both runners.

import heartbeat { Accumulator, Limit, Output, PacedRunner, Report, Runner, Step, Visit }

pub type Either = fixed(Runner) | paced(PacedRunner)

// Both runners on one thread and on four, with fixed beats of 1, 100 and the default. In a test,
// each has just one real thread.
pub const usual_runners: List<Either> = [
  :fixed(Runner { threads: 1 }),
  :fixed(Runner { threads: 4 }),
  :fixed(Runner { threads: 1, beat: 1 }),
  :fixed(Runner { threads: 4, beat: 1 }),
  :fixed(Runner { threads: 1, beat: 100 }),
  :fixed(Runner { threads: 4, beat: 100 }),
  :paced(PacedRunner { threads: 1 }),
  :paced(PacedRunner { threads: 4 }),
]

pub inline fn Either.run<P: Owned, R: Owned, E>(
  self,
  take problem: P,
  split: pure fn(take P) -> Step<P, R> fails E,
  join: pure fn(take R, take R) -> R fails E,
) -> R fails E {
  match self {
    :fixed(runner) => runner.run(problem, split, join)
    :paced(runner) => runner.run(problem, split, join)
  }
}

pub inline fn Either.collect<P: Owned, A: Accumulator, E>(
  self,
  take problem: P,
  take start: A,
  visit: pure fn(take P, edit Output<A>) -> Visit<P> fails E,
) -> A fails E {
  match self {
    :fixed(runner) => runner.collect(problem, start, visit)
    :paced(runner) => runner.collect(problem, start, visit)
  }
}

pub inline fn Either.run_and_collect<P: Owned, R: Owned, A: Accumulator, E>(
  self,
  take problem: P,
  take start: A,
  split: pure fn(take P, edit Output<A>) -> Step<P, R> fails E,
  join: pure fn(take R, take R) -> R fails E,
) -> Report<R, A> fails E {
  match self {
    :fixed(runner) => runner.run_and_collect(problem, start, split, join)
    :paced(runner) => runner.run_and_collect(problem, start, split, join)
  }
}

pub inline fn Either.run_within<P: Owned, R: Owned, E>(
  self,
  limit: Limit,
  take problem: P,
  split: pure fn(take P) -> Step<P, R> fails E,
  join: pure fn(take R, take R) -> R fails E,
) -> R? fails E {
  match self {
    :fixed(runner) => runner.run_within(limit, problem, split, join)
    :paced(runner) => runner.run_within(limit, problem, split, join)
  }
}

pub inline fn Either.collect_within<P: Owned, A: Accumulator, E>(
  self,
  limit: Limit,
  take problem: P,
  take start: A,
  visit: pure fn(take P, edit Output<A>) -> Visit<P> fails E,
) -> A? fails E {
  match self {
    :fixed(runner) => runner.collect_within(limit, problem, start, visit)
    :paced(runner) => runner.collect_within(limit, problem, start, visit)
  }
}

pub inline fn Either.run_and_collect_within<P: Owned, R: Owned, A: Accumulator, E>(
  self,
  limit: Limit,
  take problem: P,
  take start: A,
  split: pure fn(take P, edit Output<A>) -> Step<P, R> fails E,
  join: pure fn(take R, take R) -> R fails E,
) -> Report<R, A>? fails E {
  match self {
    :fixed(runner) => runner.run_and_collect_within(limit, problem, start, split, join)
    :paced(runner) => runner.run_and_collect_within(limit, problem, start, split, join)
  }
}
