// Decides what each thread does next. It's a plain state machine, which threads call one at a time,
// so it never runs the user's code: it hands out jobs, and is told how they ended.
//
// A run is cut into *segments*, each a stretch of the sequential order. A worker shares the last
// stretch of its own, so the new segment goes straight after it. No thread ever waits for a join.
// It parks its finished part, and whichever thread finishes the neighboring one rejoins the two.

import ./dive { Join, Split }
import ./output { Accumulator }
import ./script { Task, can_fail, can_replace }
import ./sequence { SegmentId, Sequence, first_segment }
import ./worker { Branch, Part, Progress, Worker, may_fail_to_rejoin, may_rejoin }

// How a run's work was shared. Unlike its result, this differs from one run to the next.
pub data Sharing {
  heartbeats: Int = 0,
  // The branches that were offered to idle threads.
  offered: Int = 0,
  // The offers that an idle thread took, each of which split the accumulator once.
  moved: Int = 0,
}

pub data Report<R, A> { result: R, collected: A, sharing: Sharing }

type Work<P: Owned, R: Owned, A: Accumulator> =
  | start(Branch<P>)
  | advance(Box<Worker<P, R, A>>)
  | rejoin(Box<Part<R, A>>, Box<Part<R, A>>)

pub type Job<P: Owned, R: Owned, A: Accumulator> { segment: SegmentId, work: Work<P, R, A> }

pub type Outcome<P: Owned, R: Owned, A: Accumulator, F: Owned> =
  | progressed(SegmentId, Progress<P, R, A>)
  | failed(SegmentId, F)

pub spec fn Job.id(self) -> SegmentId { @segment }

pub spec fn Job.script<P: Owned, R: Owned, A: Accumulator, E>(self) -> [Task<P, R, A, E>] {
  @work.script<E>()
}

spec fn Work.script<P: Owned, R: Owned, A: Accumulator, E>(self) -> [Task<P, R, A, E>] {
  match self {
    :start(branch) => [:solve(branch.problem, branch.joins)]
    :advance(worker) => worker.script<E>()
    :rejoin(earlier, later) => earlier.script<P, E>() + later.script<P, E>()
  }
}

pub spec fn Outcome.id(self) -> SegmentId {
  match self {
    :progressed(id, _) | :failed(id, _) => id
  }
}

pub spec fn Outcome.script(self) -> [Task<P, R, A, F>] {
  match self {
    :progressed(_, progress) => progress.script<F>()
    :failed(_, failure) => [:ends(:failed(failure), 0)]
  }
}

type Offer<P: Owned> { segment: SegmentId, branch: Branch<P> }

// Each segment is in exactly one of `ready`, `offers` and `parked`, or else its job is running.
pub type Agenda<P: Owned, R: Owned, A: Accumulator, F: Owned> {
  threads: Int,
  running: Int,
  order: Sequence,
  ready: Deque<Job<P, R, A>>,
  // Oldest first. There are fewer of these than threads.
  offers: List<Offer<P>>,
  parked: Map<SegmentId, Part<R, A>>,
  // It comes after every segment that's still in `order`, so any new failure replaces it.
  failure: F?,
  sharing: Sharing,
}
  claim @sharing.moved + @offers.size <= @sharing.offered <= @sharing.heartbeats

// Does a run's first beat on the caller's thread, so that a small run needs no agenda. Otherwise
// `carry_on` has to record that beat's outcome in a new agenda, and work through it.
pub inline fn solve<P: Owned, R: Owned, A: Accumulator, E>(
  take problem: P,
  take start: A,
  beat: Int,
  split: Split<P, R, A, E>,
  join: Join<R, E>,
  carry_on: fn(take Outcome<P, R, A, E>) -> Agenda<P, R, A, E>,
) -> Report<R, A> fails E {
  match Worker<P, R, A>.new(Branch { problem, joins: 0 }, start).advance(beat, split, join) {
    :finished(whole) => Report.of(whole, Sharing {})
    :heartbeat(worker) => carry_on(:progressed(first_segment, :heartbeat(worker))).into_report()
  }
}

// Does one job. This is the only part of a run that threads do at the same time.
pub fn Job.perform<P: Owned, R: Owned, A: Accumulator, E>(
  take self,
  beat: Int,
  split: Split<P, R, A, E>,
  join: Join<R, E>,
) -> Outcome<P, R, A, E> {
  // It does just what a sequential run would have done with this segment.
  claim result.id() == @id() and can_replace(result.script(), @script<E>(), split, join)

  spec start = @script<E>()
  segment = @segment
  progress = @work.perform(segment == first_segment, beat, split, join) catch failure {
    proof script.fails_alike(failure, start, split, join)
    return :failed(segment, failure)
  }

  :progressed(segment, progress)
}

fn Work.perform<P: Owned, R: Owned, A: Accumulator, E>(
  take self,
  is_first: Bool,
  beat: Int,
  split: Split<P, R, A, E>,
  join: Join<R, E>,
) -> Progress<P, R, A> fails E {
  spec start = (old self).script<E>()

  claim if succeeds { can_replace(result.script<E>(), start, split, join) }
  claim if fails failure { can_fail(failure, start, split, join) }

  match take self {
    :start(branch) => {
      proof script.may_start(branch.problem, branch.joins, split, join)
      Worker<P, R, A>.new(branch, A.empty()).advance(beat, split, join)
    }
    :advance(worker) => (take worker.value).advance(beat, split, join)
    :rejoin(earlier, later) => {
      spec (first, second) = (earlier.value, later.value)
      proof may_fail_to_rejoin(first, second, split, join)
      whole = (take earlier.value).rejoin(take later.value, is_first, join)
      proof may_rejoin(first, second, whole, split, join)
      :finished(whole)
    }
  }
}

// An agenda starts with one job running, which is the first beat of the first segment.
pub fn Agenda.new(threads: Int) -> Agenda<P, R, A, F> {
  Agenda {
    threads,
    running: 1,
    order: Sequence.new(),
    ready: Deque(),
    offers: [],
    parked: Map(),
    failure: none,
    sharing: Sharing {},
  }
}

// Returns a job for a thread that has none. An offer moves only if there's nothing else to do.
pub fn Agenda.next_job(edit self) -> Job<P, R, A>? {
  job = @ready.pop_front() else try @accept_offer()
  @running += 1
  job
}

fn Agenda.accept_offer(edit self) -> Job<P, R, A>? {
  if @offers.is_empty() { return none }
  Offer { segment, branch } = @offers.remove(0)
  @sharing.moved += 1
  Job { segment, work: :start(branch) }
}

// Takes back a job that `next_job` handed out. If its segment was abandoned meanwhile, a sequential
// run would never have done that job, so its outcome is dropped.
pub fn Agenda.record(edit self, take outcome: Outcome<P, R, A, F>) {
  spec is_heartbeat = old outcome is :progressed(paused, :heartbeat(_)) and (old @order).has(paused)

  // Nothing but a heartbeat makes an offer, and each heartbeat is counted.
  claim @offers.size <= old @offers.size + Int(is_heartbeat)
  claim @sharing.heartbeats == old @sharing.heartbeats + Int(is_heartbeat)

  @running -= 1
  (:progressed(id, _) | :failed(id, _)) = outcome
  if not @order.has(id) { return }
  match take outcome {
    :progressed(segment, :heartbeat(worker)) => @beat(segment, worker)
    :progressed(segment, :finished(part)) => @settle(segment, part)
    :failed(segment, failure) => {
      @failure = failure
      @abandon_from(segment)
    }
  }
}

// Drops a segment and all later ones. Earlier ones carry on, since one of them may yet fail.
fn Agenda.abandon_from(edit self, first: SegmentId) {
  var next: SegmentId? = first
  while next is some(segment) {
    next = @order.after(segment)
    @order.remove(segment)
    _ = @parked.swap_remove(segment)
  }

  @ready.retain(job => @order.has(job.segment))
  @offers.retain(offer => @order.has(offer.segment))
}

fn Agenda.beat(edit self, segment: SegmentId, take worker: Box<Worker<P, R, A>>) {
  spec backlog = (old worker).backlog()
  spec shares = backlog.size > 0 and old (@threads - @running - @ready.size - @offers.size) >= 2

  // It offers the worker's oldest branch and no other, and the worker carries on with the rest.
  claim if shares {
    @offers.size == old @offers.size + 1
      and identical(@offers[..@offers.size - 1], old @offers[..])
      and identical(@offers[@offers.size - 1].branch, backlog[0])
  } else {
    identical(@offers, old @offers)
  }

  claim @ready.last() is some(job)
    and job.work is :advance(kept)
    and identical(kept.backlog(), backlog[Int(shares)..])

  @sharing.heartbeats += 1

  // One thread is needed to carry on with this worker.
  has_idle_thread = @running + @ready.size + @offers.size + 1 < @threads
  if has_idle_thread and worker.share_oldest() is some(branch) {
    @offers.push(Offer { segment: @order.insert_after(segment), branch })
    @sharing.offered += 1
  }

  @ready.push_back(Job { segment, work: :advance(worker) })
}

// Finds what a finished part can go on to, or else parks it.
fn Agenda.settle(edit self, segment: SegmentId, take part: Part<R, A>) {
  // A part that owes joins has to be joined to earlier parts before it can meet later ones.
  after = if part.joins_owed == 0 { @order.after(segment) } else { none }

  if after is some(next) and @offers.find_where(offer => offer.segment == next) is some(at) {
    Offer { branch, .. } = @offers.remove(at)
    @merge(segment, next, :advance(Box.of(part.resume(branch))))
  } else if @order.before(segment) is some(previous) and @unpark_open(previous) is some(earlier) {
    // This doesn't wait until a join is due. In a tree that leans right, all of the parts would
    // then be rejoined from last to first, and the later items copied again each time.
    @merge(previous, segment, :rejoin(Box.of(earlier), Box.of(part)))
  } else if after is some(next) and @parked.swap_remove(next) is some(later) {
    @merge(segment, next, :rejoin(Box.of(part), Box.of(later)))
  } else {
    @parked[segment] = part
  }
}

// Takes a segment's part, if that's parked and ready to meet later ones.
fn Agenda.unpark_open(edit self, segment: SegmentId) -> Part<R, A>? {
  if @parked.get(segment)?.joins_owed == 0 { @parked.swap_remove(segment) } else { none }
}

// Makes one segment of two neighbors, with `work` to do.
fn Agenda.merge(edit self, earlier: SegmentId, later: SegmentId, take work: Work<P, R, A>) {
  @order.remove(later)
  @ready.push_back(Job { segment: earlier, work })
}

// Call this once no job is running, and `next_job` has no more.
pub fn Agenda.into_report<P: Owned, R: Owned, A: Accumulator, F>(take self) -> Report<R, A>
    fails F {
  require @running == 0, @failure is not none or @parked.size == 1

  if @failure.take() is some(failure) { fail failure }
  whole = @parked.swap_remove(first_segment) else panic("every part is rejoined to the first")
  Report.of(whole, @sharing)
}

fn Report.of<R: Owned, A: Accumulator>(take whole: Part<R, A>, sharing: Sharing) -> Report<R, A> {
  (result, collected) = whole.into_whole()
  Report { result, collected, sharing }
}
