// Plain recursion, for proofs to compare a run with. None of this is ever run.

import ./dive { Join, Split, Step }
import ./output { Accumulator, Output }

// How plain recursion ends: with a result and all that was added to the accumulator, or with a
// failure. It's `unknown` if `split` or `join` panics or never returns, or the recursion never
// ends.
pub spec type Ending<R, U, E> = gave(R, List<U>) | failed(E) | unknown

// The same ending, for a run that had already added `earlier`.
pub spec fn Ending.after(self, earlier: [U]) -> Ending<R, U, E> {
  match self {
    :gave(value, added) => :gave(value, earlier + added)
    other => other
  }
}

// Whether `actual` is this ending, if this one is known.
pub spec fn Ending.allows(self, actual: Ending<R, U, E>) -> Bool {
  self is :unknown or identical(self, actual)
}

// How plain recursion on `problem` ends. It gives up at a depth that no machine could reach.
pub spec fn plain<P: Owned, R: Owned, A: Accumulator, E>(
  problem: P,
  split: Split<P, R, A, E>,
  join: Join<R, E>,
) -> Ending<R, A.ProofUnit, E> {
  opaque
  recurse(problem, 1 << 64, split, join)
}

pub spec fn recurse<P: Owned, R: Owned, A: Accumulator, E>(
  problem: P,
  depth: Int,
  split: Split<P, R, A, E>,
  join: Join<R, E>,
) -> Ending<R, A.ProofUnit, E> {
  decreases max(depth, 0)

  if depth <= 0 { return :unknown }
  match turn(problem, split) {
    :done(value, added) => :gave(value, added)
    :fork(first, second, added) => both(
      recurse(first, depth - 1, split, join).after(added),
      recurse(second, depth - 1, split, join),
      join,
    )
    :failed(failure) => :failed(failure)
    :unknown => :unknown
  }
}

// How a fork ends. Its second branch counts only if the first succeeds, and then comes the join.
pub spec fn both<R: Owned, U, E>(
  first: Ending<R, U, E>,
  second: Ending<R, U, E>,
  join: Join<R, E>,
) -> Ending<R, U, E> {
  :gave(earlier, added) = first else return first
  :gave(later, more) = second else return second
  match joined(earlier, later, join) {
    some(:returned(value)) => :gave(value, added + more)
    some(:failed(failure)) => :failed(failure)
    none => :unknown
  }
}

// How one call of `split` ends, with what it added.
pub spec type Turn<P, R, U, E> = done(R, List<U>) | fork(P, P, List<U>) | failed(E) | unknown

pub spec fn Turn.after(self, earlier: [U]) -> Turn<P, R, U, E> {
  match self {
    :done(value, added) => :done(value, earlier + added)
    :fork(first, second, added) => :fork(first, second, earlier + added)
    other => other
  }
}

// What `split` does with `problem`, if that's the same whatever its Output holds. It always is,
// since an Output can only be added to, but the prover has to be shown that for each `split`.
pub spec fn turn<P: Owned, R: Owned, A: Accumulator, E>(
  problem: P,
  split: Split<P, R, A, E>,
) -> Turn<P, R, A.ProofUnit, E> {
  opaque
  empty = Output<A>.empty() else return :unknown
  alone = turn_on(problem, empty, split)
  only_adds = every out: Output<A> {
    turn_on(problem, out, split) is :unknown
      or identical(turn_on(problem, out, split), alone.after(out.units()))
  }

  if only_adds { alone } else { :unknown }
}

pub spec fn turn_on<P: Owned, R: Owned, A: Accumulator, E>(
  problem: P,
  out: Output<A>,
  split: Split<P, R, A, E>,
) -> Turn<P, R, A.ProofUnit, E> {
  if try_split(() => problem, () => out, split) returns some(call) {
    return match call {
      :returned((:done(value), after)) => :done(value, after.units())
      :returned((:fork(first, second), after)) => :fork(first, second, after.units())
      :failed(failure) => :failed(failure)
    }
  }

  :unknown
}

// How one call of `join` ends, or none if it doesn't.
pub spec fn joined<R: Owned, E>(earlier: R, later: R, join: Join<R, E>) -> Call<R, E>? {
  opaque

  if try_join(() => (earlier, later), join) returns some(call) { return call }
  none
}

pub type Call<T, E> = returned(T) | failed(E)

// To a proof, these two are none if the call doesn't end. A claim can't make a call that edits, and
// can only lend the values that it has, so they come by closures.
fn try_split<P: Owned, R: Owned, A: Accumulator, E>(
  problem: fn() -> P,
  start: fn() -> Output<A>,
  split: Split<P, R, A, E>,
) -> Call<(Step<P, R>, Output<A>), E>? {
  var out = start()
  step = split(problem(), edit out) catch failure { return :failed(failure) }
  :returned((step, out))
}

fn try_join<R: Owned, E>(results: fn() -> (R, R), join: Join<R, E>) -> Call<R, E>? {
  (earlier, later) = results()
  value = join(earlier, later) catch failure { return :failed(failure) }
  :returned(value)
}

// Calls `split`, and says what that tells a proof about plain recursion.
pub inline fn split_once<P: Owned, R: Owned, A: Accumulator, E>(
  take problem: P,
  edit out: Output<A>,
  split: Split<P, R, A, E>,
  join: Join<R, E>,
) -> Step<P, R> fails E {
  spec expected = plain(old problem, split, join).after((old out).units())

  claim if fails failure { expected.allows(:failed(failure)) }
  claim if succeeds and result is :done(value) { expected.allows(:gave(value, out.units())) }
  claim if succeeds and result is :fork(first, second) {
    expected.allows(
      both(plain(first, split, join).after(out.units()), plain(second, split, join), join)
    )
  }

  proof unroll(problem, out, split, join)
  split(problem, edit out)
}

// The same for `join`.
pub inline fn join_once<R: Owned, E>(take earlier: R, take later: R, join: Join<R, E>) -> R
    fails E {
  claim if joined(earlier, later, join) is some(:failed(expected)) {
    fails failure and identical(failure, expected)
  }

  claim if joined(earlier, later, join) is some(:returned(expected)) {
    succeeds and identical(result, expected)
  }

  join(earlier, later)
}

proof fn unroll<P: Owned, R: Owned, A: Accumulator, E>(
  problem: P,
  out: Output<A>,
  split: Split<P, R, A, E>,
  join: Join<R, E>,
) {
  spec expected = plain(problem, split, join).after(out.units())

  claim match turn_on(problem, out, split) {
    :done(value, added) => expected.allows(:gave(value, added))
    :fork(first, second, added) => expected.allows(
      both(plain(first, split, join).after(added), plain(second, split, join), join)
    )
    :failed(failure) => expected.allows(:failed(failure))
    :unknown => true
  }

  unfold plain(problem, split, join)
  prove turn(problem, split) is :unknown
    or turn_on(problem, out, split) is :unknown
    or identical(turn_on(problem, out, split), turn(problem, split).after(out.units()))

  if turn(problem, split) is :fork(first, second, _) {
    deeper_agrees(first, (1 << 64) - 1, split, join)
    deeper_agrees(second, (1 << 64) - 1, split, join)
  }
}

proof fn deeper_agrees<P: Owned, R: Owned, A: Accumulator, E>(
  problem: P,
  depth: Int,
  split: Split<P, R, A, E>,
  join: Join<R, E>,
) {
  decreases max(depth, 0)
  claim recurse(problem, depth, split, join).allows(recurse(problem, depth + 1, split, join))

  if depth > 0 and turn(problem, split) is :fork(first, second, _) {
    deeper_agrees(first, depth - 1, split, join)
    deeper_agrees(second, depth - 1, split, join)
  }
}
