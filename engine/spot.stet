// The hot loop's invariant, and pile.stet's lemmas in the form that the loop needs.

import ./dive { Frame, Join, Split, unwind }
import ./output { Accumulator }
import ./pile { Pile, walked }
import ./recursion { Ending, plain }
import ./script { Task, can_replace, join_all }
import ./worker { Branch }

// What stays the same throughout a beat: the script that it started with, and the units that are
// held back.
pub spec data Course<P, R, A: Accumulator, E> {
  start: List<Task<P, R, A, E>>,
  held: List<A.ProofUnit>,
}

// Where a worker is on that course, as it's about to split `problem`.
pub spec data Spot<P, R, A: Accumulator, E> {
  course: Course<P, R, A, E>,
  pile: Pile<P, R>,
  problem: P,
  added: List<A.ProofUnit>,
}

pub spec fn Course.at(
  self,
  results: [R],
  problem: P,
  joins: Int,
  backlog: [Branch<P>],
  added: [A.ProofUnit],
) -> Spot<P, R, A, E> {
  Spot { course: self, pile: Pile.of(results, joins, backlog), problem, added }
}

pub spec fn Spot.is_on_course<P: Owned, R: Owned, A: Accumulator, E>(
  self,
  split: Split<P, R, A, E>,
  join: Join<R, E>,
) -> Bool {
  @pile.has_room() and @course.is_kept(@pile, @expected(split, join), split, join)
}

pub spec fn Spot.expected<P: Owned, R: Owned, A: Accumulator, E>(
  self,
  split: Split<P, R, A, E>,
  join: Join<R, E>,
) -> Ending<R, A.ProofUnit, E> {
  plain(@problem, split, join).after(@added)
}

pub spec fn Course.is_kept<P: Owned, R: Owned, A: Accumulator, E>(
  self,
  around: Pile<P, R>,
  ending: Ending<R, A.ProofUnit, E>,
  split: Split<P, R, A, E>,
  join: Join<R, E>,
) -> Bool {
  around.keeps_to(@start, @held, ending, split, join)
}

// A worker is on course at the start of a beat, and one that's on course can pause.
pub proof fn may_pause<P: Owned, R: Owned, A: Accumulator, E>(
  spot: Spot<P, R, A, E>,
  split: Split<P, R, A, E>,
  join: Join<R, E>,
) {
  spec paused = spot.pile.paused<A, E>(spot.course.held + spot.added, spot.problem)

  claim if spot.pile.has_room() and identical(paused, spot.course.start) {
    spot.is_on_course(split, join)
  }

  claim if spot.is_on_course(split, join) { can_replace(paused, spot.course.start, split, join) }

  pile.paused_is_faithful(
    spot.pile, spot.course.start, spot.course.held, spot.added, spot.problem, split, join,
  )
}

// The worker can go down to `next`, if it pushes the frames on the way there.
pub proof fn may_descend<P: Owned, R: Owned, A: Accumulator, E>(
  spot: Spot<P, R, A, E>,
  frames: [Frame<P, R>],
  next: P,
  added: [A.ProofUnit],
  split: Split<P, R, A, E>,
  join: Join<R, E>,
) {
  spec inner = plain(next, split, join).after(added)

  require spot.is_on_course(split, join)
  require spot.expected(split, join).allows(unwind(frames, inner, split, join))

  claim Spot { ..spot, pile: spot.pile.push_all(frames), problem: next, added }.is_on_course(
    split, join,
  )

  Course { start, held } = spot.course
  whole = unwind(frames, inner, split, join)
  pile.may_end(spot.pile, start, held, spot.expected(split, join), whole, split, join)
  pile.may_push(spot.pile, start, held, frames, inner, split, join)
}

// Once the current problem is solved, its result can stand in for it.
pub proof fn may_solve<P: Owned, R: Owned, A: Accumulator, E>(
  spot: Spot<P, R, A, E>,
  value: R,
  added: [A.ProofUnit],
  split: Split<P, R, A, E>,
  join: Join<R, E>,
) {
  require spot.is_on_course(split, join), spot.expected(split, join).allows(:gave(value, added))
  claim spot.course.is_kept(spot.pile, :gave(value, added), split, join)
}

// Once its joins are made too, the worker has either finished or is on course with its next branch.
pub proof fn may_go_on<P: Owned, R: Owned, A: Accumulator, E>(
  spot: Spot<P, R, A, E>,
  value: R,
  added: [A.ProofUnit],
  results: [R],
  newest: R,
  joins: Int,
  split: Split<P, R, A, E>,
  join: Join<R, E>,
) {
  require spot.course.is_kept(spot.pile, :gave(value, added), split, join)
  require join_all(spot.pile.results, value, spot.pile.joins, join)
    .allows(:left(results, newest, joins))
  claim if spot.pile.waiting.size == 0 {
    can_replace(
      walked<P, R, A, E>(results, newest, joins, spot.course.held + added),
      spot.course.start,
      split,
      join,
    )
  }

  claim if joins == 0 and spot.pile.waiting.first() is some((problem, next_joins)) {
    spot.course.is_kept(
      Pile { results: results + [newest], joins: next_joins, waiting: spot.pile.waiting[1..] },
      plain(problem, split, join).after(added),
      split,
      join,
    )
  }

  Course { start, held } = spot.course
  after = Pile { ..spot.pile, results, joins }
  pile.may_join(spot.pile, start, held, value, added, after, newest, split, join)
  pile.may_go_on(after, start, held, newest, added, split, join)
}
