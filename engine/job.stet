// A job is what a thread does between two visits to the agenda. It takes a segment's worker a
// little further, or rejoins two parts. Only jobs run on several threads at once.

import ./dive { Join, Split }
import ./output { Accumulator }
import ./pace { Beat }
import ./script { Task, can_fail, can_replace }
import ./sequence { SegmentId, first_segment }
import ./worker { Branch, Part, Progress, Worker, may_fail_to_rejoin, may_rejoin }

// A segment that's ahead may hold this many results and waiting branches, and as many pieces of the
// accumulator.
pub const most_held = 256

// A branch that starts ahead makes this many calls before it first checks in.
const first_check_in = 16

pub type Work<P: Owned, R: Owned, A: Accumulator> =
  | start(Branch<P>)
  | advance(Box<Worker<P, R, A>>)
  | rejoin(Box<Part<R, A>>, Box<Part<R, A>>)

pub data Job<P: Owned, R: Owned, A: Accumulator> {
  segment: SegmentId,
  work: Work<P, R, A>,
  // Whether its segment was ahead when the job was made.
  is_ahead: Bool = false,
  // In a paced run, the beat that was chosen for it.
  paced_beat: Beat? = none,
  // After a check-in, how many calls its worker has left before its heartbeat.
  rest_of_beat: Int? = none,
  // The most calls that the run's limit lets it make.
  calls_left: Int = Int.max_value(),
}

// How a job ended, and how many calls of `split` it made.
pub type Outcome<P: Owned, R: Owned, A: Accumulator, F: Owned> =
  | progressed(SegmentId, Progress<P, R, A>, Calls)
  | failed(SegmentId, F, Calls)

pub type Calls = Int where it >= 0

pub spec fn Job.id(self) -> SegmentId { @segment }

pub spec fn Job.script<P: Owned, R: Owned, A: Accumulator, E>(self) -> [Task<P, R, A, E>] {
  @work.script<E>()
}

pub spec fn Work.script<P: Owned, R: Owned, A: Accumulator, E>(self) -> [Task<P, R, A, E>] {
  match self {
    :start(branch) => branch.script<R, A, E>()
    :advance(worker) => worker.script<E>()
    :rejoin(earlier, later) => earlier.script<P, E>() + later.script<P, E>()
  }
}

pub spec fn Outcome.id(self) -> SegmentId {
  match self {
    :progressed(id, _, _) | :failed(id, _, _) => id
  }
}

pub spec fn Outcome.script(self) -> [Task<P, R, A, F>] {
  match self {
    :progressed(_, progress, _) => progress.script<F>()
    :failed(_, failure, _) => [:ends(:failed(failure), 0)]
  }
}

// `fixed_beat` is for a job that has no beat of its own.
pub fn Job.perform<P: Owned, R: Owned, A: Accumulator, E>(
  take self,
  fixed_beat: Int,
  spare: A?,
  split: Split<P, R, A, E>,
  join: Join<R, E>,
) -> Outcome<P, R, A, E> {
  // It does just what a sequential run would have done with this segment.
  claim result.id() == @id() and can_replace(result.script(), @script<E>(), split, join)

  spec start = @script<E>()
  segment = @segment
  is_first = segment == first_segment
  beat = @rest_of_beat else @paced_beat else fixed_beat
  most_calls = min(if @is_ahead { min(beat, @work.calls_to_check_in()) } else { beat }, @calls_left)
  most_depth = if @is_ahead { most_held } else { Int.max_value() }
  var calls = 0
  progress = @work.perform(
    is_first,
    most_calls,
    edit calls,
    most_depth,
    spare,
    split,
    join,
  ) catch failure {
    proof script.fails_alike(failure, start, split, join)
    return :failed(segment, failure, calls)
  }

  if most_calls == beat { return :progressed(segment, progress, calls) }
  match take progress {
    :heartbeat(worker) => :progressed(segment, :check_in(worker, beat - calls), calls)
    other => :progressed(segment, other, calls)
  }
}

// Work that's ahead may turn out not to count, and a job can't be stopped. So each takes its worker
// to at most four times its age. Doubling would stop it sooner, but slows short runs by a third.
fn Work.calls_to_check_in(self) -> Int {
  if self is :advance(worker) { max(3 * worker.age, first_check_in) } else { first_check_in }
}

fn Work.perform<P: Owned, R: Owned, A: Accumulator, E>(
  take self,
  is_first: Bool,
  beat: Int,
  edit calls: Int,
  most_depth: Int,
  spare: A?,
  split: Split<P, R, A, E>,
  join: Join<R, E>,
) -> Progress<P, R, A> fails E {
  spec start = (old self).script<E>()

  claim if succeeds { can_replace(result.script<E>(), start, split, join) }
  claim if fails failure { can_fail(failure, start, split, join) }

  match take self {
    :start(branch) => {
      proof script.may_start(branch.problem, branch.joins, split, join)
      some(settings) = spare else panic("no branch moves on one thread")
      Worker<P, R, A>.new(branch, settings.empty())
        .advance(beat, edit calls, most_depth, split, join)
    }
    :advance(worker) => (take worker.value).advance(beat, edit calls, most_depth, split, join)
    :rejoin(earlier, later) => {
      spec (first, second) = (earlier.value, later.value)
      proof may_fail_to_rejoin(first, second, split, join)
      whole = (take earlier.value).rejoin(take later.value, is_first, join)
      proof may_rejoin(first, second, whole, split, join)
      :finished(whole)
    }
  }
}
