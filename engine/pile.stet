// A worker's stacks as proofs see them, with a lemma for each step of the hot loop.

import ./dive { Frame, Join, Split, unwind }
import ./output { Accumulator }
import ./recursion { Ending, both, plain }
import ./script { Joins, Machine, Task, can_end, can_replace, follow, join_all, joins_above }
import ./worker { Branch }

// All that surrounds a worker's current problem: the results before it, the joins straight after
// it, and then each waiting problem with its own joins, newest first.
pub spec data Pile<P, R> { results: List<R>, joins: Int, waiting: List<(P, Int)> }

pub spec fn Pile.of(results: [R], joins: Int, backlog: [Branch<P>]) -> Pile<P, R> {
  Pile { results, joins, waiting: newest_first(backlog) }
}

pub spec fn newest_first<P>(backlog: [Branch<P>]) -> [(P, Int)] {
  claim result.size == backlog.size

  newest = backlog.last() else return []
  [(newest.problem, newest.joins)] + newest_first(backlog[..backlog.size - 1])
}

// Whether the pile has a result for each join, up to its last branch. Only that one may owe joins.
pub spec fn Pile.has_room(self) -> Bool { has_room(@results.size, @joins, @waiting) }

pub spec fn has_room<P>(results: Int, joins: Int, waiting: [(P, Int)]) -> Bool {
  waiting.size == 0
    or (0 <= joins <= results and has_room(results - joins + 1, waiting[0].1, waiting[1..]))
}

// The oldest branch comes last, so the rest of the pile can do without it.
pub proof fn oldest_is_last<P, R>(results: [R], joins: Int, backlog: [Branch<P>]) {
  claim if backlog.first() is some(oldest) {
    identical(newest_first(backlog), newest_first(backlog[1..]) + [(oldest.problem, oldest.joins)])
  }

  claim if backlog.size > 0 and Pile.of(results, joins, backlog).has_room() {
    Pile.of(results, joins, backlog[1..]).has_room()
  }

  if backlog.size > 0 and Pile.of(results, joins, backlog).has_room() {
    room_without_last(results.size, joins, newest_first(backlog))
  }
}

proof fn room_without_last<P>(results: Int, joins: Int, waiting: [(P, Int)]) {
  require waiting.size > 0, has_room(results, joins, waiting)
  claim has_room(results, joins, waiting[..waiting.size - 1])

  if waiting.size > 1 {
    room_without_last(results - joins + 1, waiting[0].1, waiting[1..])
  }
}

// The pile of a worker that has gone down into this frame's fork.
pub spec fn Pile.push(self, frame: Frame<P, R>) -> Pile<P, R> {
  claim if @has_room() { result.has_room() }

  match frame {
    :waiting(second) => Pile {
      results: @results,
      joins: 0,
      waiting: [(second, @joins + 1)] + @waiting,
    }
    :solved(earlier) => Pile { results: @results + [earlier], joins: @joins + 1, waiting: @waiting }
    :vacant => self
  }
}

pub spec fn Pile.push_all(self, frames: [Frame<P, R>]) -> Pile<P, R> {
  decreases frames.size
  claim if @has_room() { result.has_room() }

  if frames.size == 0 { self } else { @push(frames[0]).push_all(frames[1..]) }
}

pub spec fn to_solve<P, R, A: Accumulator, E>(waiting: [(P, Int)]) -> [Task<P, R, A, E>] {
  waiting.map(((problem, joins)) => :solve(problem, joins))
}

// The hot loop's invariant, which is that what's left can replace the script that it started with.
pub spec fn Pile.keeps_to<P: Owned, R: Owned, A: Accumulator, E>(
  self,
  start: [Task<P, R, A, E>],
  held: [A.ProofUnit],
  ending: Ending<R, A.ProofUnit, E>,
  split: Split<P, R, A, E>,
  join: Join<R, E>,
) -> Bool {
  opaque

  every machine: Machine<R, A.ProofUnit, E> {
    follow(machine, start, split, join).allows(@finish(machine, held, ending, split, join))
  }
}

pub spec fn Pile.finish<P: Owned, R: Owned, A: Accumulator, E>(
  self,
  machine: Machine<R, A.ProofUnit, E>,
  held: [A.ProofUnit],
  ending: Ending<R, A.ProofUnit, E>,
  split: Split<P, R, A, E>,
  join: Join<R, E>,
) -> Machine<R, A.ProofUnit, E> {
  follow(
    machine.hold(@results, held).end(ending, @joins, join),
    to_solve<P, R, A, E>(@waiting),
    split,
    join,
  )
}

// The script of a worker whose accumulator has `units`, and that's about to split `problem`.
pub spec fn Pile.paused<P, R, A: Accumulator, E>(
  self,
  units: [A.ProofUnit],
  problem: P,
) -> [Task<P, R, A, E>] {
  [:holds(@results, units), :solve(problem, @joins)] + to_solve<P, R, A, E>(@waiting)
}

// The script of a segment that has been walked.
pub spec fn walked<P, R, A: Accumulator, E>(
  results: [R],
  newest: R,
  joins_owed: Int,
  units: [A.ProofUnit],
) -> [Task<P, R, A, E>] {
  if joins_owed == 0 {
    [:holds(results + [newest], units)]
  } else {
    [:holds(results, units), :ends(:gave(newest, []), joins_owed)]
  }
}

pub proof fn paused_is_faithful<P: Owned, R: Owned, A: Accumulator, E>(
  pile: Pile<P, R>,
  start: [Task<P, R, A, E>],
  held: [A.ProofUnit],
  added: [A.ProofUnit],
  problem: P,
  split: Split<P, R, A, E>,
  join: Join<R, E>,
) {
  spec paused = pile.paused<A, E>(held + added, problem)
  spec ending = plain(problem, split, join).after(added)

  claim pile.keeps_to(paused, held, ending, split, join)
  claim if pile.keeps_to(start, held, ending, split, join) {
    can_replace(paused, start, split, join)
  }

  prove every machine: Machine<R, A.ProofUnit, E> {
    identical(follow(machine, paused, split, join), pile.finish(machine, held, ending, split, join))
  } by {
    prove identical(paused[1..][1..], to_solve<P, R, A, E>(pile.waiting))
    unfold follow(machine, paused, split, join) 2
  }
}

// Once the current problem's ending is known, it can stand in for the one that was expected.
pub proof fn may_end<P: Owned, R: Owned, A: Accumulator, E>(
  pile: Pile<P, R>,
  start: [Task<P, R, A, E>],
  held: [A.ProofUnit],
  expected: Ending<R, A.ProofUnit, E>,
  actual: Ending<R, A.ProofUnit, E>,
  split: Split<P, R, A, E>,
  join: Join<R, E>,
) {
  require pile.keeps_to(start, held, expected, split, join), expected.allows(actual)
  claim pile.keeps_to(start, held, actual, split, join)
}

// If the current problem doesn't give a result, the whole segment ends as it does.
pub proof fn may_fail<P: Owned, R: Owned, A: Accumulator, E>(
  pile: Pile<P, R>,
  start: [Task<P, R, A, E>],
  held: [A.ProofUnit],
  expected: Ending<R, A.ProofUnit, E>,
  split: Split<P, R, A, E>,
  join: Join<R, E>,
) {
  require pile.keeps_to(start, held, expected, split, join)
  claim if expected is not :gave(_, _) { can_end(expected, start, split, join) }
}

// Pushing a dive's frames loses nothing.
pub proof fn may_push<P: Owned, R: Owned, A: Accumulator, E>(
  pile: Pile<P, R>,
  start: [Task<P, R, A, E>],
  held: [A.ProofUnit],
  frames: [Frame<P, R>],
  inner: Ending<R, A.ProofUnit, E>,
  split: Split<P, R, A, E>,
  join: Join<R, E>,
) {
  decreases frames.size
  require pile.keeps_to(start, held, unwind(frames, inner, split, join), split, join)
  claim pile.push_all(frames).keeps_to(start, held, inner, split, join)

  if frames.size > 0 {
    rest = unwind(frames[1..], inner, split, join)
    whole = unwind(frames, inner, split, join)
    pushed = pile.push(frames[0])
    prove pushed.keeps_to(start, held, rest, split, join) by {
      prove every machine: Machine<R, A.ProofUnit, E> {
        pile.finish(machine, held, whole, split, join)
          .allows(pushed.finish(machine, held, rest, split, join))
      } by {
        base = machine.hold(pile.results, held)
        if frames[0] is :waiting(second) {
          prove identical(
            to_solve<P, R, A, E>(pushed.waiting)[1..],
            to_solve<P, R, A, E>(pile.waiting),
          )
          fork_in_turn(base, rest, plain(second, split, join), pile.joins, join)
        }

        if frames[0] is :solved(earlier) {
          fork_in_turn(base, :gave(earlier, []), rest, pile.joins, join)
        }
      }
    }

    may_push(pushed, start, held, frames[1..], inner, split, join)
  }
}

// A fork is its first branch, and then its second with one more join.
proof fn fork_in_turn<R: Owned, U, E>(
  machine: Machine<R, U, E>,
  first: Ending<R, U, E>,
  second: Ending<R, U, E>,
  joins: Int,
  join: Join<R, E>,
) {
  claim machine.end(both(first, second, join), joins, join)
    .allows(machine.end(first, 0, join).end(second, joins + 1, join))
}

// If a join that's due doesn't give a result, the current problem may as well have ended so.
pub proof fn may_fail_to_join<P: Owned, R: Owned, A: Accumulator, E>(
  pile: Pile<P, R>,
  start: [Task<P, R, A, E>],
  held: [A.ProofUnit],
  value: R,
  added: [A.ProofUnit],
  split: Split<P, R, A, E>,
  join: Join<R, E>,
) {
  spec joins = join_all(pile.results, value, pile.joins, join)

  require pile.keeps_to(start, held, :gave(value, added), split, join)

  claim if joins is :failed(failure) { can_end(:failed(failure), start, split, join) }
  claim if joins is :unknown { can_end(:unknown, start, split, join) }

  if join_all(pile.results, value, pile.joins, join) is not :left(_, _, _) {
    ending: Ending<R, A.ProofUnit, E> = if join_all(pile.results, value, pile.joins, join)
        is :failed(failure) {
      :failed(failure)
    } else {
      :unknown
    }

    prove every machine: Machine<R, A.ProofUnit, E> {
      pile.finish(machine, held, :gave(value, added), split, join)
        .allows(pile.finish(machine, held, ending, split, join))
    } by {
      if machine is :going(below, _) { joins_above(below, pile.results, value, pile.joins, join) }
    }
  }
}

// The joins that are due can be made.
pub proof fn may_join<P: Owned, R: Owned, A: Accumulator, E>(
  pile: Pile<P, R>,
  start: [Task<P, R, A, E>],
  held: [A.ProofUnit],
  value: R,
  added: [A.ProofUnit],
  after: Pile<P, R>,
  newest: R,
  split: Split<P, R, A, E>,
  join: Join<R, E>,
) {
  require pile.keeps_to(start, held, :gave(value, added), split, join)
  require identical(after.waiting, pile.waiting)
  require join_all(pile.results, value, pile.joins, join)
    .allows(:left(after.results, newest, after.joins))
  claim after.keeps_to(start, held, :gave(newest, added), split, join)

  prove every machine: Machine<R, A.ProofUnit, E> {
    pile.finish(machine, held, :gave(value, added), split, join)
      .allows(after.finish(machine, held, :gave(newest, added), split, join))
  } by {
    if machine is :going(below, _) { joins_above(below, pile.results, value, pile.joins, join) }
  }
}

// With its joins made, a worker goes on to its newest waiting branch, or else it has finished.
pub proof fn may_go_on<P: Owned, R: Owned, A: Accumulator, E>(
  pile: Pile<P, R>,
  start: [Task<P, R, A, E>],
  held: [A.ProofUnit],
  newest: R,
  added: [A.ProofUnit],
  split: Split<P, R, A, E>,
  join: Join<R, E>,
) {
  require pile.keeps_to(start, held, :gave(newest, added), split, join)
  claim if pile.waiting.size == 0 {
    can_replace(
      walked<P, R, A, E>(pile.results, newest, pile.joins, held + added),
      start,
      split,
      join,
    )
  }

  claim if pile.joins == 0 and pile.waiting.first() is some((problem, joins)) {
    Pile { results: pile.results + [newest], joins, waiting: pile.waiting[1..] }.keeps_to(
      start,
      held,
      plain(problem, split, join).after(added),
      split,
      join,
    )
  }

  if pile.waiting.size == 0 {
    done = walked<P, R, A, E>(pile.results, newest, pile.joins, held + added)
    prove every machine: Machine<R, A.ProofUnit, E> {
      identical(
        pile.finish(machine, held, :gave(newest, added), split, join),
        follow(machine, done, split, join),
      )
    } by {
      unfold follow(machine, done, split, join) 3
    }
  }

  if pile.joins == 0 and pile.waiting.first() is some((problem, joins)) {
    next = Pile { results: pile.results + [newest], joins, waiting: pile.waiting[1..] }
    ending = plain(problem, split, join).after(added)
    prove identical(to_solve<P, R, A, E>(pile.waiting)[1..], to_solve<P, R, A, E>(next.waiting))
    prove every machine: Machine<R, A.ProofUnit, E> {
      identical(
        pile.finish(machine, held, :gave(newest, added), split, join),
        next.finish(machine, held, ending, split, join),
      )
    } by {
      middle = machine.hold(pile.results, held).end(:gave(newest, added), 0, join)
      prove identical(
        middle.end(plain(problem, split, join), joins, join),
        machine.hold(next.results, held).end(ending, joins, join),
      )
    }
  }
}
