// A job is what a thread does between two visits to the agenda. It takes a segment's worker a
// little further, or rejoins two parts. Only jobs run on several threads at once.

import ./dive { Join, Split }
import ./meter { shorten }
import ./output { Accumulator }
import ./script { Task, can_fail, can_replace }
import ./sequence { SegmentId, first_segment }
import ./worker { Branch, Part, Progress, Worker, may_fail_to_rejoin, may_rejoin }

// A segment that's ahead may hold this many results and waiting branches, and as many pieces of the
// accumulator.
pub const most_held = 256

// A branch that starts ahead makes this many calls before it first checks in.
const first_check_in = 16

pub type Work<P: Owned, R: Owned, A: Accumulator> =
  | start(Branch<P>)
  | advance(Box<Worker<P, R, A>>)
  | rejoin(Box<Part<R, A>>, Box<Part<R, A>>)

pub type Job<P: Owned, R: Owned, A: Accumulator> {
  pub readonly segment: SegmentId,
  pub readonly work: Work<P, R, A>,
  // How many calls its worker has left before its next heartbeat.
  pub readonly rest_of_beat: Int,
  most_calls: Int,
  most_depth: Int,
}

pub data Outcome<P: Owned, R: Owned, A: Accumulator, F: Owned> {
  segment: SegmentId,
  ending: Ending<P, R, A, F>,
  // How many calls of `split` the job made.
  calls: Calls,
  // How many calls of the beat are still to be made.
  rest_of_beat: Int,
}

pub type Ending<P: Owned, R: Owned, A: Accumulator, F: Owned> =
  | progressed(Progress<P, R, A>)
  | failed(F)

pub type Calls = Int where it >= 0

pub spec fn Job.script<P: Owned, R: Owned, A: Accumulator, E>(self) -> [Task<P, R, A, E>] {
  @work.script<E>()
}

pub spec fn Work.script<P: Owned, R: Owned, A: Accumulator, E>(self) -> [Task<P, R, A, E>] {
  match self {
    :start(branch) => branch.script<R, A, E>()
    :advance(worker) => worker.script<E>()
    :rejoin(earlier, later) => earlier.script<P, E>() + later.script<P, E>()
  }
}

pub spec fn Outcome.script(self) -> [Task<P, R, A, F>] {
  match @ending {
    :progressed(progress) => progress.script<F>()
    :failed(failure) => [:ends(:failed(failure), 0)]
  }
}

// This is the one place that decides how long a job runs. It stops at the earliest of its
// heartbeat, its check-in if it's ahead, and the last of the calls that the run's limit has left
// for it.
pub inline fn Job.new(
  segment: SegmentId,
  take work: Work<P, R, A>,
  rest_of_beat: Int,
  is_ahead: Bool = false,
  calls_left: Int? = none,
) -> Job<P, R, A> {
  calls_to_stop = if is_ahead { min(rest_of_beat, work.calls_to_check_in()) } else { rest_of_beat }
  Job {
    segment,
    work,
    rest_of_beat,
    most_calls: shorten(calls_to_stop, calls_left),
    most_depth: if is_ahead { most_held } else { Int.max_value() },
  }
}

// Work that's ahead may turn out not to count, and a job can't be stopped. So each takes its worker
// to at most four times its age. Doubling would stop it sooner, but slows short runs by a third.
fn Work.calls_to_check_in(self) -> Int {
  if self is :advance(worker) { max(3 * worker.age, first_check_in) } else { first_check_in }
}

pub fn Job.perform<P: Owned, R: Owned, A: Accumulator, E>(
  take self,
  spare: A?,
  split: Split<P, R, A, E>,
  join: Join<R, E>,
) -> Outcome<P, R, A, E> {
  // It does just what a sequential run would have done with this segment.
  claim result.segment == @segment and can_replace(result.script(), @script<E>(), split, join)

  spec start = @script<E>()
  Job { segment, work, rest_of_beat, most_calls, most_depth } = take self
  is_first = segment == first_segment
  var calls = 0
  progress = work.perform(
    is_first,
    most_calls,
    edit calls,
    most_depth,
    spare,
    split,
    join,
  ) catch failure {
    proof script.fails_alike(failure, start, split, join)
    return Outcome { segment, ending: :failed(failure), calls, rest_of_beat: rest_of_beat - calls }
  }

  Outcome { segment, ending: :progressed(progress), calls, rest_of_beat: rest_of_beat - calls }
}

fn Work.perform<P: Owned, R: Owned, A: Accumulator, E>(
  take self,
  is_first: Bool,
  most_calls: Int,
  edit calls: Int,
  most_depth: Int,
  spare: A?,
  split: Split<P, R, A, E>,
  join: Join<R, E>,
) -> Progress<P, R, A> fails E {
  spec start = (old self).script<E>()

  claim if succeeds { can_replace(result.script<E>(), start, split, join) }
  claim if fails failure { can_fail(failure, start, split, join) }

  match take self {
    :start(branch) => {
      proof script.may_start(branch.problem, branch.joins, split, join)
      some(settings) = spare else panic("no branch moves on one thread")
      Worker<P, R, A>.new(branch, settings.empty())
        .advance(most_calls, edit calls, most_depth, split, join)
    }
    :advance(worker) => (take worker.value).advance(most_calls, edit calls, most_depth, split, join)
    :rejoin(earlier, later) => {
      spec (first, second) = (earlier.value, later.value)
      proof may_fail_to_rejoin(first, second, split, join)
      whole = (take earlier.value).rejoin(take later.value, is_first, join)
      proof may_rejoin(first, second, whole, split, join)
      :finished(whole)
    }
  }
}
