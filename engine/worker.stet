// A worker walks a problem's tree depth first, on an explicit stack, for some calls at a time.

part rejoining

import ./dive { Frames, Join, Split, are_vacant }
import ./output { Accumulator, Output }
import ./pile { Pile, may_fail, may_fail_to_join, walked }
import ./recursion { join_once, split_once }
import ./script { Joins, Task, can_end, can_fail, can_replace, join_all }
import ./spot { Course, may_descend, may_go_on, may_pause, may_solve }
import ./stack { Stack }

// A problem, and the number of joins that a sequential run makes straight after solving it. That's
// one for each fork that it ends. Keeping the count here spares the stack a frame for each join.
pub data Branch<P> { problem: P, joins: Int }

pub type Worker<P: Owned, R: Owned, A: Accumulator> {
  current: Branch<P>,
  waiting: Stack<Branch<P>>,
  // The results of first branches whose second branches aren't solved yet, oldest first.
  results: List<R>,
  // The pieces of the accumulator that come before `gathered`, in order.
  held: List<A>,
  gathered: A,
  // How many calls it has made since its branch moved or was taken back.
  pub readonly age: Int = 0,
}
  // No join falls due before its first branch's result is here, until the last branch is solved.
  claim Pile.of(@results, @current.joins, @waiting.items()).has_room()

// What's left once a segment has been walked. If `joins_owed` is 0, its
// results wait for later ones. Otherwise it has just one, which waits for that many earlier ones.
pub type Part<R: Owned, A: Accumulator> {
  // All but the newest result, which is kept apart so that a small run needn't allocate a list.
  results: List<R>,
  newest: R,
  pub readonly joins_owed: Int,
  held: List<A>,
  gathered: A,
}
  claim @joins_owed <= 0 or @results.size == 0

// A paused worker is handed on several times before its next job, and a box keeps that cheap.
pub type Progress<P: Owned, R: Owned, A: Accumulator> =
  // It made all the calls that it was allowed to.
  | out_of_calls(Box<Worker<P, R, A>>)
  // It stopped before then, rather than go deeper than it was allowed to.
  | too_deep(Box<Worker<P, R, A>>)
  | finished(Part<R, A>)

pub fn Worker.new(take branch: Branch<P>, take gathered: A) -> Worker<P, R, A> {
  Worker { current: branch, waiting: Stack.new(), results: [], held: [], gathered }
}

pub fn Worker.empty_accumulator(self) -> A { @gathered.empty() }

// How many results and waiting branches it holds, which is one for each fork that's under way.
pub fn Worker.depth(self) -> Int { @results.size + @waiting.size() }

pub fn Part.depth(self) -> Int { @results.size + 1 }

pub fn Progress.depth<P: Owned, R: Owned, A: Accumulator>(self) -> Int {
  match self {
    :out_of_calls(worker) | :too_deep(worker) => worker.depth()
    :finished(part) => part.depth()
  }
}

// How many accumulators it holds.
pub fn Part.pieces(self) -> Int { @held.size + 1 }

// The branches that are waiting, oldest first.
pub spec fn Worker.backlog(self) -> [Branch<P>] { @waiting.items() }

// All that it has made, and then all that it has still to do, in the sequential order.
pub spec fn Worker.script<P: Owned, R: Owned, A: Accumulator, E>(self) -> [Task<P, R, A, E>] {
  Pile.of(@results, @current.joins, @backlog()).paused<A, E>(
    units_in(@held) + @gathered.proof_units(),
    @current.problem,
  )
}

pub spec fn Branch.script<P, R, A: Accumulator, E>(self) -> [Task<P, R, A, E>] {
  [:solve(@problem, @joins)]
}

pub spec fn Part.script<R: Owned, A: Accumulator, P, E>(self) -> [Task<P, R, A, E>] {
  walked<P, R, A, E>(@results, @newest, @joins_owed, @units())
}

pub spec fn Part.units(self) -> [A.ProofUnit] { units_in(@held) + @gathered.proof_units() }

// The joins that are due once `later` is added to this part.
pub spec fn Part.joins_with<R: Owned, A: Accumulator, E>(
  self,
  later: Part<R, A>,
  join: Join<R, E>,
) -> Joins<R, E> {
  join_all(@results + [@newest] + later.results, later.newest, later.joins_owed, join)
}

// Whether this part is what `earlier` and `later` should make.
pub spec fn Part.is_made_of<R: Owned, A: Accumulator, E>(
  self,
  earlier: Part<R, A>,
  later: Part<R, A>,
  join: Join<R, E>,
) -> Bool {
  earlier.joins_with(later, join).allows(:left(@results, @newest, @joins_owed))
    and identical(@units(), earlier.units() + later.units())
}

pub spec fn Progress.script<P: Owned, R: Owned, A: Accumulator, E>(self) -> [Task<P, R, A, E>] {
  match self {
    :out_of_calls(worker) | :too_deep(worker) => worker.script<E>()
    :finished(part) => part.script<P, E>()
  }
}

spec fn units_in<A: Accumulator>(pieces: [A]) -> [A.ProofUnit] {
  pieces.flat_map(piece => piece.proof_units())
}

// Gives up the oldest waiting branch, which is the last in the sequential order.
pub fn Worker.share_oldest(edit self) -> Branch<P>? {
  spec before = (old self).backlog()

  claim identical(self, Worker { ..old self, waiting: @waiting })
  claim identical(before, if result is some(oldest) { [oldest] + @backlog() } else { @backlog() })
  claim (result is none) == (before.size == 0)
  claim if result is some(oldest) {
    identical(
      pile.newest_first(before),
      pile.newest_first(@backlog()) + [(oldest.problem, oldest.joins)],
    )
  }

  proof pile.oldest_is_last(@results, @current.joins, @backlog())
  @waiting.take_oldest()
}

// Calls `split` up to `most_calls` times, and makes the joins that fall due. Sets `calls` to how
// many it made, even if it fails.
pub fn Worker.advance<P: Owned, R: Owned, A: Accumulator, E>(
  take self,
  most_calls: Int,
  edit calls: Int,
  most_depth: Int,
  split: Split<P, R, A, E>,
  join: Join<R, E>,
) -> Progress<P, R, A> fails E {
  @advance_and_extend(most_calls, edit calls, most_depth, split, join, _ => 0)
}

// The same, but whenever too few calls are left for a dive, `extend` is told how many, and
// says how many to add. This is the hot loop, so the worker is taken apart into locals, which can
// stay in registers.
pub fn Worker.advance_and_extend<P: Owned, R: Owned, A: Accumulator, E>(
  take self,
  most_calls: Int,
  edit calls: Int,
  most_depth: Int,
  split: Split<P, R, A, E>,
  join: Join<R, E>,
  extend: fn(Int) -> Size,
) -> Progress<P, R, A> fails E {
  spec start = (old self).script<E>()

  // It does just what a sequential run would have done with this segment.
  claim if succeeds { can_replace(result.script<E>(), start, split, join) }
  claim if fails failure { can_fail(failure, start, split, join) }

  // It never goes deeper than `most_depth`, and only stops for that if a dive could.
  claim if succeeds { result.depth() <= max((old self).depth(), most_depth) }
  claim if succeeds and result is :too_deep(_) { result.depth() + dive.levels > most_depth }

  spec course = Course<P, R, A, E> { start, held: units_in(@held) }
  var problem = take @current.problem, joins = @current.joins
  var waiting = take @waiting, results = take @results, out = Output.new(take @gathered)
  var splits_left = most_calls, frames = dive.vacant_frames<P, R>()
  proof may_pause(course.at(results, problem, joins, waiting.items(), out.units()), split, join)
  var next_check = most_calls

  // The calls are all counted at once, and each way out takes off those that are left.
  calls = most_calls
  loop {
    invariant course.at(results, problem, joins, waiting.items(), out.units())
      .is_on_course(split, join)
    invariant are_vacant(frames)
    invariant results.size + waiting.items().size <= max((old self).depth(), most_depth)
    invariant if splits_left > next_check {
      next_check >= 0
        and results.size + waiting.items().size + dive.levels + (splits_left - next_check - 1)
          <= most_depth
    }

    if splits_left < dive.most_splits {
      more = extend(splits_left)
      splits_left += more
      next_check += more
      calls += more
    }

    // Each call of `split` goes at most one level deeper, so the depth seldom has to be looked at.
    if splits_left <= next_check {
      depth = results.size + waiting.size() + dive.levels
      if splits_left <= 0 or depth > most_depth { break }
      next_check = max(splits_left - 1 - (most_depth - depth), 0)
    }

    spec here = course.at(results, problem, joins, waiting.items(), out.units())
    proof may_fail(here.pile, start, course.held, here.expected(split, join), split, join)
    value = if splits_left >= dive.most_splits {
      var splits = 0
      reach = dive.walk(problem, edit frames, edit splits, edit out, split, join) catch failure {
        calls -= splits_left - splits
        fail failure
      }

      splits_left -= splits
      match take reach {
        :solved(solved) => solved
        :stopped_at(next) => {
          proof may_descend(here, frames, next, out.units(), split, join)
          push_frames(edit frames, edit waiting, edit results, edit joins)
          problem = next
          continue
        }
      }
    } else {
      // A dive could make too many calls, so the last few are made one at a time.
      splits_left -= 1
      step = split_once(problem, edit out, split, join) catch failure {
        calls -= splits_left
        fail failure
      }

      match take step {
        :done(solved) => solved
        :fork(first, second) => {
          proof may_descend(here, [:waiting(second)], first, out.units(), split, join)
          waiting.push(Branch { problem: second, joins: joins + 1 })
          problem = first
          joins = 0
          continue
        }
      }
    }

    spec unjoined = value
    proof may_solve(here, unjoined, out.units(), split, join)
    proof may_fail_to_join(here.pile, start, course.held, unjoined, out.units(), split, join)
    newest = join_due(edit results, value, edit joins, join) catch failure {
      calls -= splits_left
      fail failure
    }

    proof may_go_on(here, unjoined, out.units(), results, newest, joins, split, join)
    next = waiting.take_newest() else {
      calls -= splits_left
      gathered = out.into_gathered()
      return :finished(Part { results, newest, joins_owed: joins, held: @held, gathered })
    }

    results.push(newest)
    joins = next.joins
    problem = next.problem
  }

  calls -= splits_left
  proof may_pause(course.at(results, problem, joins, waiting.items(), out.units()), split, join)
  worker = Box.of(Worker {
    current: Branch { problem, joins },
    waiting,
    results,
    held: @held,
    gathered: out.into_gathered(),
    age: @age + calls,
  })

  if splits_left > 0 { :too_deep(worker) } else { :out_of_calls(worker) }
}

// Carries on with the branch that comes straight after this part, as if it had never been shared.
pub fn Part.resume<R: Owned, A: Accumulator, P: Owned>(
  take self,
  take branch: Branch<P>,
) -> Worker<P, R, A> {
  require @joins_owed == 0

  var results = take @results
  results.push(take @newest)
  Worker { current: branch, waiting: Stack.new(), results, held: @held, gathered: @gathered }
}

// Adds the part that comes straight after this one, and makes the joins that were waiting for that.
// `is_first` says that this part starts the whole run, and such a part never holds pieces back.
pub fn Part.rejoin<R: Owned, A: Accumulator, E>(
  take self,
  take later: Part<R, A>,
  is_first: Bool,
  join: Join<R, E>,
) -> Part<R, A> fails E {
  require @joins_owed == 0
  claim if succeeds { result.is_made_of(self, later, join) }
  claim if fails failure { @joins_with(later, join).allows(:failed(failure)) }

  // If a join is due, the two take no more room than this one did, apart from their pieces.
  claim if succeeds and later.joins_owed > 0 { result.depth() <= @depth() }
  claim if succeeds { result.pieces() <= @pieces() + later.pieces() }

  // Only an accumulator that asks for it has pieces held back, and then nothing is appended.
  claim if succeeds {
    if is_first or not A.only_concatenates() {
      identical(result.held, @held)
    } else {
      identical(result.held, @held + [@gathered] + later.held)
    }
  }

  var results = take @results, joins_owed = later.joins_owed
  results.push(take @newest)
  results.append(take later.results)
  newest = join_due(edit results, take later.newest, edit joins_owed, join)

  var held = take @held, gathered = take @gathered
  if is_first or not A.only_concatenates() {
    for at, piece in take later.held {
      invariant identical(
        gathered.proof_units(),
        (old @gathered).proof_units() + units_in((old later).held[..at]),
      )

      gathered.append(piece)
    }

    gathered.append(take later.gathered)
  } else {
    held.push(replace(edit gathered, take later.gathered))
    held.append(take later.held)
  }

  Part { results, newest, joins_owed, held, gathered }
}

// The result and the accumulator of a part that covers the whole problem.
pub fn Part.into_whole(take self) -> (R, A) {
  require @results.size == 0, @joins_owed == 0, @held.size == 0

  (@newest, @gathered)
}

// Leaves a worker just as if it had taken each of a stopped dive's steps on its own stack.
inline fn push_frames<P: Owned, R: Owned>(
  edit frames: Frames<P, R>,
  edit waiting: Stack<Branch<P>>,
  edit results: List<R>,
  edit joins: Int,
) {
  spec pushed = Pile.of(old results, old joins, (old waiting).items()).push_all(old frames)

  // The stack gets every frame, oldest first.
  claim identical(Pile.of(results, joins, waiting.items()), pushed)
  claim are_vacant(frames) and (old frames)[dive.levels - 1] is not :vacant
  claim results.size + waiting.items().size
    == old (results.size + waiting.items().size) + dive.levels

  for depth in 0..dive.levels {
    invariant identical(
      Pile.of(results, joins, waiting.items()).push_all((old frames)[depth..]),
      pushed,
    )

    match replace(edit frames[depth], :vacant) {
      :waiting(second) => {
        waiting.push(Branch { problem: second, joins: joins + 1 })
        joins = 0
      }
      :solved(earlier) => {
        results.push(earlier)
        joins += 1
      }
      :vacant => panic("a dive that stops short fills every frame")
    }
  }
}

// Joins `value` to the newest results, until either `joins` or the results run out.
inline fn join_due<R: Owned, E>(
  edit results: List<R>,
  take value: R,
  edit joins: Int,
  join: Join<R, E>,
) -> R fails E {
  spec expected = join_all(old results, old value, old joins, join)

  claim if fails failure { expected.allows(:failed(failure)) }
  claim if succeeds { expected.allows(:left(results, result, joins)) }
  claim if succeeds {
    joins == old joins - min(max(old joins, 0), old results.size)
      and results.size - joins == old results.size - old joins
  }

  var joined = value
  while joins > 0 {
    invariant expected.allows(join_all(results, joined, joins, join))
    invariant min(old joins, 0) <= joins <= old joins
      and results.size - joins == old results.size - old joins

    earlier = results.pop() else break
    joined = join_once(earlier, joined, join)
    joins -= 1
  }

  joined
}
