// Scripts, which say for proofs what's left of a segment of a run. None of this is ever run.
//
// A script is a list of tasks for a sequential machine, which has a stack of results and one
// accumulator. Each worker, part and job stands for a script, and so does a whole agenda. Work is
// right if the script after it *can replace* the one before.

import ./dive { Join, Split }
import ./output { Accumulator }
import ./recursion { Ending, joined, plain }

pub spec type Task<P, R, A: Accumulator, E> =
  // Push these results, and add these units to the accumulator.
  | holds(List<R>, List<A.ProofUnit>)
  // Solve this problem by plain recursion, and then make this many joins.
  | solve(P, Int)
  // The same, for a problem whose ending is known.
  | ends(Ending<R, A.ProofUnit, E>, Int)

pub spec type Machine<R, U, E> = going(List<R>, List<U>) | failed(E) | unknown

// Whether `after` does what `before` does, whatever came earlier, unless that's unknown.
pub spec fn can_replace<P: Owned, R: Owned, A: Accumulator, E>(
  after: [Task<P, R, A, E>],
  before: [Task<P, R, A, E>],
  split: Split<P, R, A, E>,
  join: Join<R, E>,
) -> Bool {
  opaque

  every machine: Machine<R, A.ProofUnit, E> {
    follow(machine, before, split, join).allows(follow(machine, after, split, join))
  }
}

// Whether `before` fails with `failure`, or else is unknown, whatever came earlier.
pub spec fn can_fail<P: Owned, R: Owned, A: Accumulator, E>(
  failure: E,
  before: [Task<P, R, A, E>],
  split: Split<P, R, A, E>,
  join: Join<R, E>,
) -> Bool {
  can_end(:failed(failure), before, split, join) or can_end(:unknown, before, split, join)
}

pub spec fn can_end<P: Owned, R: Owned, A: Accumulator, E>(
  ending: Ending<R, A.ProofUnit, E>,
  before: [Task<P, R, A, E>],
  split: Split<P, R, A, E>,
  join: Join<R, E>,
) -> Bool {
  can_replace([Task<P, R, A, E>.ends(ending, 0)], before, split, join)
}

pub spec fn Machine.allows(self, actual: Machine<R, U, E>) -> Bool {
  self is :unknown or identical(self, actual)
}

pub spec fn follow<P: Owned, R: Owned, A: Accumulator, E>(
  machine: Machine<R, A.ProofUnit, E>,
  script: [Task<P, R, A, E>],
  split: Split<P, R, A, E>,
  join: Join<R, E>,
) -> Machine<R, A.ProofUnit, E> {
  claim if machine is not :going(_, _) { identical(result, machine) }

  if script.size == 0 { return machine }
  next = match script[0] {
    :holds(results, units) => machine.hold(results, units)
    :solve(problem, joins) => machine.end(plain(problem, split, join), joins, join)
    :ends(ending, joins) => machine.end(ending, joins, join)
  }

  follow(next, script[1..], split, join)
}

pub spec fn Machine.hold(self, more: [R], added: [U]) -> Machine<R, U, E> {
  :going(results, units) = self else return self
  :going(results + more, units + added)
}

pub spec fn Machine.end<R: Owned, U, E>(
  self,
  ending: Ending<R, U, E>,
  joins: Int,
  join: Join<R, E>,
) -> Machine<R, U, E> {
  :going(results, units) = self else return self
  if joins < 0 { return :unknown }
  match ending {
    :gave(value, added) => match join_all(results, value, joins, join) {
      :left(rest, newest, 0) => :going(rest + [newest], units + added)
      :failed(failure) => :failed(failure)
      else => :unknown
    }
    :failed(failure) => :failed(failure)
    :unknown => :unknown
  }
}

// How a row of joins ends. What's `left` is the older results, the newest, and the joins not made.
pub spec type Joins<R, E> = left(List<R>, R, Int) | failed(E) | unknown

pub spec fn Joins.allows(self, actual: Joins<R, E>) -> Bool {
  self is :unknown or identical(self, actual)
}

// Joins `value` to the newest results, until either `joins` or the results run out.
pub spec fn join_all<R: Owned, E>(
  results: [R],
  value: R,
  joins: Int,
  join: Join<R, E>,
) -> Joins<R, E> {
  (rest, newest, owed) = join_while_able(results, value, joins, join)
  if owed <= 0 or rest.size == 0 { return :left(rest, newest, owed) }
  if joined(rest[rest.size - 1], newest, join) is some(:failed(failure)) { return :failed(failure) }

  :unknown
}

// It also stops short of a join that wouldn't return. A failure isn't passed up through this
// recursion, because the prover loses track of one whose type has no values.
pub spec fn join_while_able<R: Owned, E>(
  results: [R],
  value: R,
  joins: Int,
  join: Join<R, E>,
) -> ([R], R, Int) {
  claim min(joins, 0) <= result.2 <= joins

  if joins > 0
      and results.size > 0
      and joined(results[results.size - 1], value, join) is some(:returned(next)) {
    return join_while_able(results[..results.size - 1], next, joins - 1, join)
  }

  (results, value, joins)
}

// Joins that are made without the results below come out as they would with them.
pub proof fn joins_above<R: Owned, E>(
  below: [R],
  results: [R],
  value: R,
  joins: Int,
  join: Join<R, E>,
) {
  claim identical(
    join_all(below + results, value, joins, join),
    match join_all(results, value, joins, join) {
      :left(rest, newest, owed) => join_all(below + rest, newest, owed, join)
      other => other
    },
  )

  if joins > 0 and results.size > 0 {
    older = results[..results.size - 1]
    if joined(results[older.size], value, join) is some(:returned(next)) {
      joins_above(below, older, next, joins - 1, join)
    }
  }
}

pub proof fn follows_in_turn<P: Owned, R: Owned, A: Accumulator, E>(
  machine: Machine<R, A.ProofUnit, E>,
  first: [Task<P, R, A, E>],
  second: [Task<P, R, A, E>],
  split: Split<P, R, A, E>,
  join: Join<R, E>,
) {
  decreases first.size
  claim identical(
    follow(machine, first + second, split, join),
    follow(follow(machine, first, split, join), second, split, join),
  )

  if first.size > 0 {
    follows_in_turn(follow(machine, first[..1], split, join), first[1..], second, split, join)
  }
}

// A script can be replaced in the middle of a longer one.
pub proof fn replaces_within<P: Owned, R: Owned, A: Accumulator, E>(
  earlier: [Task<P, R, A, E>],
  after: [Task<P, R, A, E>],
  before: [Task<P, R, A, E>],
  later: [Task<P, R, A, E>],
  split: Split<P, R, A, E>,
  join: Join<R, E>,
) {
  require can_replace(after, before, split, join)
  claim can_replace(earlier + after + later, earlier + before + later, split, join)

  prove every machine: Machine<R, A.ProofUnit, E> {
    follow(machine, earlier + before + later, split, join)
      .allows(follow(machine, earlier + after + later, split, join))
  } by {
    // Each script is followed in three sections, and only the middle ones differ.
    follows_in_turn(machine, earlier + before, later, split, join)
    follows_in_turn(machine, earlier, before, split, join)

    // The new script is cut in the same places.
    follows_in_turn(machine, earlier + after, later, split, join)

    // Its middle section starts where the old one's did.
    follows_in_turn(machine, earlier, after, split, join)
  }
}

pub proof fn replaces_in_turn<P: Owned, R: Owned, A: Accumulator, E>(
  last: [Task<P, R, A, E>],
  middle: [Task<P, R, A, E>],
  first: [Task<P, R, A, E>],
  split: Split<P, R, A, E>,
  join: Join<R, E>,
) {
  about can_replace(last, middle, split, join), can_replace(middle, first, split, join)

  require can_replace(last, middle, split, join), can_replace(middle, first, split, join)

  claim can_replace(last, first, split, join)
}

pub proof fn fails_alike<P: Owned, R: Owned, A: Accumulator, E>(
  failure: E,
  before: [Task<P, R, A, E>],
  split: Split<P, R, A, E>,
  join: Join<R, E>,
) {
  spec failing = [Task<P, R, A, E>.ends(:failed(failure), 0)]

  require can_fail(failure, before, split, join)

  claim can_replace(failing, before, split, join)
}

// A new worker is as good as its branch.
pub proof fn may_start<P: Owned, R: Owned, A: Accumulator, E>(
  problem: P,
  joins: Int,
  split: Split<P, R, A, E>,
  join: Join<R, E>,
) {
  spec branch = [Task<P, R, A, E>.solve(problem, joins)]
  spec worker = [Task<P, R, A, E>.holds([], []), :solve(problem, joins)]

  claim can_replace(worker, branch, split, join)
}

// How a script ends, if it's the whole run.
pub spec fn verdict<P: Owned, R: Owned, A: Accumulator, E>(
  whole: [Task<P, R, A, E>],
  split: Split<P, R, A, E>,
  join: Join<R, E>,
) -> Machine<R, A.ProofUnit, E> {
  follow(Machine<R, A.ProofUnit, E>.going([], []), whole, split, join)
}

pub proof fn keeps_verdict<P: Owned, R: Owned, A: Accumulator, E>(
  after: [Task<P, R, A, E>],
  before: [Task<P, R, A, E>],
  split: Split<P, R, A, E>,
  join: Join<R, E>,
) {
  about verdict(before, split, join), can_replace(after, before, split, join)

  require can_replace(after, before, split, join)

  claim verdict(before, split, join).allows(verdict(after, split, join))
}

// Nothing after a failure matters.
pub proof fn failure_ends_it<P: Owned, R: Owned, A: Accumulator, E>(
  earlier: [Task<P, R, A, E>],
  failed: [Task<P, R, A, E>],
  later: [Task<P, R, A, E>],
  split: Split<P, R, A, E>,
  join: Join<R, E>,
) {
  require failed is [:ends(:failed(_), _)]
  claim identical(
    verdict(earlier + failed + later, split, join),
    verdict(earlier + failed, split, join),
  )

  follows_in_turn(Machine<R, A.ProofUnit, E>.going([], []), earlier + failed, later, split, join)
}
