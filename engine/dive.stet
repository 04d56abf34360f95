// The top of a worker's stack, kept in registers.
//
// Nearly all of a tree's forks are within a few levels of its leaves. A *dive* walks that many
// levels in straight-line code, with each fork's frame in locals, and so solves a small subtree
// without touching memory. If the tree goes deeper, the dive stops and gives its frames to the
// worker's stack. No call of `split` or `join` is made twice, or out of order.

import ./output { Accumulator, Output }
import ./recursion { Ending, both, join_once, plain, split_once }

// What `split` says about a problem: either its result, or two problems whose results are to be
// joined. The first of those comes first in the sequential order.
pub type Step<P, R> = done(R) | fork(P, P)

// The caller's two functions.
pub type Split<P, R, A: Accumulator, E> = pure fn(take P, edit Output<A>) -> Step<P, R> fails E
pub type Join<R, E> = pure fn(take R, take R) -> R fails E

// Each further level doubles the machine code, since it has a copy of `split` for each call.
pub const levels = 6
pub const most_splits = (1 << levels) - 1

// A fork that's under way has either its second branch waiting, or its first one solved.
pub type Frame<P, R> = vacant | waiting(P) | solved(R)

// A dive fills these only when it stops short, and then it fills all of them, oldest first.
pub type Frames<P, R> = [Frame<P, R>; levels]

pub inline fn vacant_frames<P, R>() -> Frames<P, R> {
  [:vacant, :vacant, :vacant, :vacant, :vacant, :vacant]
}

// A dive that stops short gives the problem that it would have split next.
pub type Reach<P, R> = solved(R) | stopped_at(P)

pub spec fn are_vacant<P, R>(frames: Frames<P, R>) -> Bool {
  every frame in frames { frame is :vacant }
}

// How the forks in `frames` end, oldest outermost, if the branch inside them all ends as `inner`.
pub spec fn unwind<P: Owned, R: Owned, A: Accumulator, E>(
  frames: [Frame<P, R>],
  inner: Ending<R, A.ProofUnit, E>,
  split: Split<P, R, A, E>,
  join: Join<R, E>,
) -> Ending<R, A.ProofUnit, E> {
  claim if every frame in frames { frame is :vacant } { identical(result, inner) }

  if frames.size == 0 { return inner }
  rest = unwind(frames[1..], inner, split, join)
  match frames[0] {
    :vacant => rest
    :waiting(second) => both(rest, plain(second, split, join), join)
    :solved(earlier) => both(:gave(earlier, []), rest, join)
  }
}

// Ends as plain recursion would, or else stops with all that's left to do in `frames`. Adds 1 to
// `splits` for each call of `split`.
pub inline fn walk<P: Owned, R: Owned, A: Accumulator, E>(
  take problem: P,
  edit frames: Frames<P, R>,
  edit splits: Int,
  edit out: Output<A>,
  split: Split<P, R, A, E>,
  join: Join<R, E>,
) -> Reach<P, R> fails E {
  spec expected = plain(old problem, split, join).after((old out).units())

  claim if fails failure { expected.allows(:failed(failure)) }
  claim if succeeds and result is :solved(value) {
    expected.allows(:gave(value, out.units())) and identical(frames, old frames)
  }

  claim if succeeds and result is :stopped_at(next) and are_vacant(old frames) {
    expected.allows(unwind(frames, plain(next, split, join).after(out.units()), split, join))
  }

  // It takes a call of `split` to go down each level.
  claim splits >= old splits
  claim if succeeds and are_vacant(old frames) and frames[levels - 1] is not :vacant {
    splits >= old splits + levels
  }

  two_levels(
    problem,
    0,
    edit frames,
    edit splits,
    edit out,
    split,
    join,
    (p1, d1, edit f1, edit s1, edit o1) => {
      two_levels(
        p1,
        d1,
        edit f1,
        edit s1,
        edit o1,
        split,
        join,
        (p2, d2, edit f2, edit s2, edit o2) => {
          two_levels(p2, d2, edit f2, edit s2, edit o2, split, join, (next, _, _, _, _) => {
            :stopped_at(next)
          })
        },
      )
    },
  )
}

inline fn two_levels<P: Owned, R: Owned, A: Accumulator, E>(
  take problem: P,
  depth: Int,
  edit frames: Frames<P, R>,
  edit splits: Int,
  edit out: Output<A>,
  split: Split<P, R, A, E>,
  join: Join<R, E>,
  deeper: fn(take P, Int, edit Frames<P, R>, edit Int, edit Output<A>) -> Reach<P, R> fails E,
) -> Reach<P, R> fails E {
  level(
    problem,
    depth,
    edit frames,
    edit splits,
    edit out,
    split,
    join,
    (p1, d1, edit f1, edit s1, edit o1) => {
      level(p1, d1, edit f1, edit s1, edit o1, split, join, deeper)
    },
  )
}

// One level of plain recursion. An inline function can't call itself, so it's given the next level.
inline fn level<P: Owned, R: Owned, A: Accumulator, E>(
  take problem: P,
  depth: Int,
  edit frames: Frames<P, R>,
  edit splits: Int,
  edit out: Output<A>,
  split: Split<P, R, A, E>,
  join: Join<R, E>,
  deeper: fn(take P, Int, edit Frames<P, R>, edit Int, edit Output<A>) -> Reach<P, R> fails E,
) -> Reach<P, R> fails E {
  spec expected = plain(old problem, split, join).after((old out).units())

  claim if fails failure { expected.allows(:failed(failure)) }
  claim if succeeds and result is :solved(value) {
    expected.allows(:gave(value, out.units())) and identical(frames, old frames)
  }

  claim if succeeds
      and result is :stopped_at(next)
      and 0 <= depth <= levels
      and are_vacant(old frames) {
    expected.allows(
      unwind(frames[depth..], plain(next, split, join).after(out.units()), split, join)
    )
  }

  claim splits >= old splits
  claim if succeeds and are_vacant(old frames) and frames[levels - 1] is not :vacant {
    splits >= old splits + levels - depth
  }

  splits += 1
  match split_once(problem, edit out, split, join) {
    :done(value) => :solved(value)
    :fork(first, second) => match deeper(first, depth + 1, edit frames, edit splits, edit out) {
      :stopped_at(next) => {
        frames[depth] = :waiting(second)
        :stopped_at(next)
      }
      :solved(earlier) => match deeper(second, depth + 1, edit frames, edit splits, edit out) {
        :stopped_at(next) => {
          frames[depth] = :solved(earlier)
          :stopped_at(next)
        }
        :solved(later) => :solved(join_once(earlier, later, join))
      }
    }
  }
}
