// Decides what each thread does next. It's a plain state machine, which threads call one at a time,
// so it never runs the user's code: it hands out jobs, and is told how they ended.
//
// A run's work is cut into *segments*, which follow one another in the sequential order. A worker
// shares the end of its own, so the new segment goes straight after it. No thread ever waits for a
// join. It parks its finished part, and whichever thread finishes the neighboring one rejoins the
// two.
//
// A segment is *ahead* until all that comes before it is done. What those hold is limited, since a
// sequential run wouldn't hold it yet, and might fail first. The one that isn't ahead has no limit.

part abandoning, books, recording, shelves

import ./dive { Join, Split }
import ./job { Calls, Job, Outcome, Work, most_held }
import ./ledger { Ledger }
import ./meter { Limit, Meter }
import ./output { Accumulator }
import ./pace { Offer, Tempo }
import ./script { Machine, Task, can_replace, verdict }
import ./sequence { SegmentId, Sequence, first_segment }
import ./worker { Branch, Part, Worker }

// How many segments may be started for each thread that's at work. A worker leaves at most one part
// parked for each level above it, so a tree that splits near the middle seldom needs so many.
const segments_per_thread = 16

// `threads` may be far more than can really run, and a job that's queued for one counts as running.
// So no more than this many threads earn segments.
const most_threads_with_segments = 256

// Once a run has made more calls than its limit, this many jobs are enough. If `threads` is far
// more than can really run, thousands would each use up the limit while the earliest one did.
const most_jobs_past_limit = 32

// How a run's work was shared. Unlike its result, this differs from one run to the next.
pub data Sharing {
  heartbeats: Int = 0,
  // The branches that were offered to idle threads.
  offered: Int = 0,
  // The offers that an idle thread took, each of which split the accumulator once.
  moved: Int = 0,
}

pub data Report<R, A> { result: R, collected: A, sharing: Sharing }

// Each segment is in exactly one of `ready`, `offers`, `parked` and `paused`, or else its job is
// running. What's `internal` is there for the tests in agenda_tests/ to read.
pub type Agenda<P: Owned, R: Owned, A: Accumulator, F: Owned> {
  pub readonly threads: Int,
  pub readonly running: Int,
  internal readonly order: Sequence,
  internal readonly ready: Deque<Job<P, R, A>>,
  // These pile up if `threads` is more than can really run, so no call may search them.
  internal readonly offers: Map<SegmentId, Branch<P>>,
  // Each new offer has the next id, so the oldest is the first from here on.
  offers_from: SegmentId,
  internal readonly parked: Map<SegmentId, Part<R, A>>,
  // Workers that can go no further while they're ahead.
  internal readonly paused: Map<SegmentId, Box<Worker<P, R, A>>>,
  // It comes after every segment that's still in `order`, so any new failure replaces it.
  internal readonly failure: F?,
  // Whether segments were dropped for being over the limit. Any new failure comes before those.
  has_given_up: Bool,
  internal readonly sharing: Sharing,
  // The calls of all jobs that have ended, even in segments that have been dropped.
  total_calls: Calls,
  internal readonly tempo: Tempo,
  // A run with no limit has none.
  meter: Meter?,
  // Each segment's script, including those whose jobs are running.
  ledger: ProofOnly<Ledger<P, R, A, F>>,
  // The scripts of the segments that it has given up on.
  skipped: ProofOnly<List<Task<P, R, A, F>>>,
}
  claim if @has_given_up { @meter is not none } else { @skipped.size == 0 }
  claim @sharing.moved + @offers.size <= @sharing.offered <= @sharing.heartbeats
  // Whatever the tree, a paced run's moves are limited by its threads and the calls that it has
  // made.
  claim if @tempo is :paced(_) and @threads >= 1 {
    @sharing.moved <= 128 * min(@threads - 1, 32) + @total_calls / 16_384
  }
  // No offer is ever passed over.
  claim @order.has_used(@offers_from)
  claim every id: SegmentId {
    if @offers.has(id) { @offers_from <= id and @order.has_used(id) }
  }

// An agenda starts with one job running, which is the first beat of the first segment.
pub fn Agenda.new(threads: Int, take tempo: Tempo, limit: Limit? = none) -> Agenda<P, R, A, F> {
  claim result.books().is_sound()
  claim every id: SegmentId { result.books().is_out(id) == (id == first_segment) }
  claim result.threads == threads and result.started() == 1
  claim result.has_limit() == (limit is not none)
  claim result.script_before(first_segment).size == 0, result.script_after(first_segment).size == 0

  Agenda {
    threads,
    running: 1,
    order: Sequence.new(),
    ready: Deque(),
    offers: Map(),
    offers_from: first_segment,
    parked: Map(),
    paused: Map(),
    failure: none,
    has_given_up: false,
    sharing: Sharing {},
    total_calls: 0,
    tempo,
    meter: limit.map(most => Meter.new(most)),
    ledger: proof_only(Ledger {}),
    skipped: proof_only([]),
  }
}

// Whether a paced run that's still on the caller's thread is worth sharing, even if it's not slow.
pub fn Agenda.has_made_enough_calls(self) -> Bool {
  @tempo is :paced(pacer) and pacer.has_made_enough_calls()
}

// Call this just before recording the last job that a paced run does alone, so that the heartbeat
// which ends that job has the new credit, and releases the first offer.
pub fn Agenda.prepare_for_threads(edit self, is_slow: Bool) {
  :paced(pacer) = edit @tempo else panic("only a paced run works alone")
  if is_slow { pacer.note_slowness(@threads) }
  pacer.stagger_offers(@offers.size)
}

// How many segments may have been started and not yet rejoined, if one more job were running.
fn Agenda.most_segments(self) -> Int {
  segments_per_thread * min(@running + 1, min(@threads, most_threads_with_segments))
}

// The first segment is rejoined to any part that comes straight after it, so if it's parked, the
// second has the work that a sequential run would do next.
internal fn Agenda.is_ahead(self, segment: SegmentId) -> Bool {
  claim result == @books().is_ahead(segment)

  if segment == first_segment { return false }
  not (@parked.has(first_segment) and @order.before(segment) == first_segment)
}

// A job begins a whole beat, unless it's given the rest of one.
inline fn Agenda.job(
  self,
  segment: SegmentId,
  take work: Work<P, R, A>,
  rest_of_beat: Int? = none,
) -> Job<P, R, A> {
  beat = rest_of_beat else @tempo.beat_of(segment)
  Job.new(segment, work, beat, @is_ahead(segment), @meter?.calls_left(segment))
}

// Returns a job for a thread that has none. An offer moves only if there's nothing else to do, and
// the run has room for it and a move to spare. Until then it stands, unless it's taken back.
pub fn Agenda.next_job(edit self) -> Job<P, R, A>? {
  spec was = (old self).books()

  claim identical(@script(), (old self).script())
    and @running == old @running + Int(result is not none)
  claim if result is none { identical(@books(), was) and was.ready.size == 0 }

  // However long a run is, it has at most 16 segments started for each thread that's at work.
  claim @started() <= max((old self).started(), 16 * min(min(@running, @threads), 256))

  claim if was.is_sound() and result is some(job) {
    @books().has_moved(was, job.segment) and @books().has_lent(job.segment, job.script<F>())
  }

  job = @dequeue() else try @accept_offer()
  @running += 1
  job
}

// Moves the oldest offer, which is likely to be the largest.
fn Agenda.accept_offer(edit self) -> Job<P, R, A>? {
  started = @running + @ready.size + @parked.size + @paused.size
  if @offers.is_empty() or started >= @most_segments() { return none }
  if @tempo is :paced(pacer) {
    if @sharing.moved >= pace.most_moves(@threads, @total_calls) { return none }
    if not pacer.stagger.lets_one_move(@offers.size) { return none }
  }

  while not @offers.has(@offers_from) { @offers_from += 1 }
  segment = @offers_from
  branch = @take_offer(segment)
  @sharing.moved += 1
  if edit @tempo is :paced(pacer) { pacer.note_move(segment) }
  @job(segment, :start(branch))
}

// Takes back a job that `next_job` handed out. If its segment was abandoned meanwhile, a sequential
// run would never have done that job, so its outcome is dropped.
pub fn Agenda.record(edit self, take outcome: Outcome<P, R, A, F>) {
  spec was = (old self).books()
  spec recorded = (old outcome).segment
  spec is_heartbeat = (old outcome).ending is :progressed(:out_of_calls(_))
    and (old outcome).rest_of_beat == 0
    and (old @order).has(recorded)
    and not (old self).is_over_limit(old outcome)
    and not ((old self).is_crowded() and was.is_ahead(recorded))

  // Nothing but a heartbeat makes an offer, and each heartbeat is counted.
  claim @offers.size <= old @offers.size + Int(is_heartbeat)
  claim @sharing.heartbeats == old @sharing.heartbeats + Int(is_heartbeat)
  claim @running == old @running - 1 and @started() <= (old self).started()
  claim @has_limit() == (old self).has_limit()

  // The outcome takes its segment's place in the run, and a failure ends the run there.
  claim if was.is_sound() and was.is_out(recorded) {
    @books().has_taken_back(was, recorded) and identical(@script(), (old self).script_with(outcome))
  }

  claim if was.has_dropped(recorded) {
    identical(@books(), was) and identical(@script(), (old self).script())
  }

  is_crowded = @is_crowded()
  @running -= 1
  Outcome { segment, calls, rest_of_beat, .. } = outcome
  @total_calls += calls
  if not @order.has(segment) { return }
  is_over_limit = @is_over_limit(outcome)
  must_wait = is_crowded and @is_ahead(segment)
  if edit @meter is some(counts) { counts.note_calls(segment, calls) }
  @rewrite(segment, proof_only(outcome.script()))
  if is_over_limit { return @give_up_from(segment) }
  match take outcome.ending {
    :progressed(:out_of_calls(worker)) if must_wait => @hold_back(segment, worker)
    :progressed(:out_of_calls(worker)) if rest_of_beat == 0 => @beat(segment, worker)

    // Neither the limit nor a heartbeat stopped it, so it has checked in, and its work still
    // counts.
    :progressed(:out_of_calls(worker)) => @enqueue(@job(segment, :advance(worker), rest_of_beat))
    :progressed(:too_deep(worker)) => @hold_back(segment, worker)
    :progressed(:finished(part)) => @settle(segment, part)
    :failed(failure) => {
      @failure = failure
      @has_given_up = false
      @skipped = proof_only([])
      if edit @meter is some(counts) { counts.note_failure(segment) }
      @abandon_from(segment)
    }
  }
}

// Whether a job shows that a sequential run couldn't get to the end of its segment within the
// limit. A failure is judged at the end of the run, when the calls before it are all known.
fn Agenda.is_over_limit(self, outcome: Outcome<P, R, A, F>) -> Bool {
  :progressed(progress) = outcome.ending else return false
  calls_left = @meter?.calls_left(outcome.segment) else return false

  // A worker that hasn't finished needs at least one more call.
  if progress is :finished(_) { outcome.calls > calls_left } else { outcome.calls >= calls_left }
}

fn Agenda.is_crowded(self) -> Bool {
  @running > most_jobs_past_limit and @meter is some(counts) and counts.is_spent(@total_calls)
}

inline fn Agenda.beat(edit self, segment: SegmentId, take worker: Box<Worker<P, R, A>>) {
  spec was = (old self).books()
  spec backlog = (old worker).backlog()
  spec most_offers = 16 * min(min(old @running + 1, old @threads), 256)
  spec skips = was.is_ahead(segment) and was.offers.size >= most_offers
  spec shares =
    backlog.size > 0 and old (@threads - @running - @ready.size - @offers.size) >= 2 and not skips

  // It offers the worker's oldest branch and no other, and the worker carries on with the rest.
  claim if shares {
    @order.next(segment) is some(added)
      and not was.offers.has(added)
      and identical(@offers.get(added), backlog[0])
      and every id: SegmentId {
        id == added or identical(@offers.get(id), was.offers.get(id))
      }
  } else {
    identical(@offers, old @offers)
  }

  claim @ready.last() is some(job)
    and job.work is :advance(kept)
    and identical(kept.backlog(), backlog[Int(shares)..])

  // No work is lost or reordered, whether or not some is offered.
  claim if was.has_lent(segment, worker.script<F>()) {
    @books().has_taken_back(was, segment) and identical(@script(), (old self).script())
  }

  claim @started() == (old self).started() + 1

  @sharing.heartbeats += 1

  // One thread is needed to carry on with this worker.
  has_idle_thread = @running + @ready.size + @offers.size + 1 < @threads

  // Offers pile up if `threads` is more than can run. That's harmless unless they come from ahead.
  has_room = @offers.size < @most_segments() or not @is_ahead(segment)
  prove has_room == not skips
  var offer: Offer? = none
  if has_idle_thread and has_room and worker.share_oldest() is some(branch) {
    added = @cut(segment, proof_only(worker.script<F>()), proof_only(branch.script<R, A, F>()))
    @offer(added, branch)
    offer = Offer { segment: added, is_only_one: @offers.size == 1 }
  }

  if edit @tempo is :paced(pacer) { pacer.note_heartbeat(segment, offer) }
  @enqueue(@job(segment, :advance(worker)))
}

// Pauses a worker that has gone far enough, unless the work before it was finished while its job
// ran.
fn Agenda.hold_back(edit self, segment: SegmentId, take worker: Box<Worker<P, R, A>>) {
  spec was = (old self).books()

  claim identical(self, Agenda { ..old self, paused: @paused, ready: @ready })
  claim if was.has_lent(segment, worker.script<F>()) { @books().has_taken_back(was, segment) }
  claim @started() <= (old self).started() + 1

  if @is_ahead(segment) {
    @pause(segment, worker)
  } else {
    @enqueue(@job(segment, :advance(worker)))
  }
}

// Finds what a finished part can go on to, or else parks it.
fn Agenda.settle(edit self, segment: SegmentId, take part: Part<R, A>) {
  spec was = (old self).books()

  // No work is lost or reordered, whatever it goes on to.
  claim if was.has_lent(segment, part.script<P, F>()) {
    @books().has_taken_back(was, segment) and identical(@script(), (old self).script())
  }

  claim @offers.size <= was.offers.size and @sharing == old @sharing
  claim @started() <= (old self).started() + 1 and @has_limit() == (old self).has_limit()

  // A part that owes joins has to be joined to earlier parts before it can meet later ones.
  after = if part.joins_owed == 0 { @order.after(segment) } else { none }

  if after is some(next) and @offers.has(next) {
    branch = @take_offer(next)
    @merge(segment, next, :advance(Box.of(part.resume(branch))))
  } else if @order.before(segment) is some(previous)
      and @unpark_before(previous, part) is some(earlier) {
    @merge(previous, segment, :rejoin(Box.of(earlier), Box.of(part)))
  } else if after is some(next) and @unpark_after(segment, part, next) is some(later) {
    @merge(segment, next, :rejoin(Box.of(part), Box.of(later)))
  } else if segment == first_segment and after is some(next) and @unpause(next) is some(worker) {
    @park(segment, part)
    @enqueue(@job(next, :advance(worker)))
  } else {
    @park(segment, part)
  }
}

// Whether the part of `segment` may be rejoined to the one after it.
//
// The first doesn't wait until a join is due. In a tree that leans right, all of the parts would
// then be rejoined from last to first, and the later items copied again each time. Those that are
// ahead have to, or such a tree's results would all gather in one part, which has no limit.
fn can_meet<R: Owned, A: Accumulator>(
  segment: SegmentId,
  part: Part<R, A>,
  later: Part<R, A>,
) -> Bool {
  stays_small = later.joins_owed > 0 and part.pieces() + later.pieces() <= most_held
  part.joins_owed == 0 and (segment == first_segment or stays_small)
}

// Takes the part of `previous`, if that's parked and can meet `part`.
fn Agenda.unpark_before(edit self, previous: SegmentId, part: Part<R, A>) -> Part<R, A>? {
  if can_meet(previous, try @parked.get(previous), part) { @unpark(previous) } else { none }
}

// Takes the part of `next`, if that's parked and `part` can meet it.
fn Agenda.unpark_after(
  edit self,
  segment: SegmentId,
  part: Part<R, A>,
  next: SegmentId,
) -> Part<R, A>? {
  if can_meet(segment, part, try @parked.get(next)) { @unpark(next) } else { none }
}

// Makes one segment of two neighbors, with `work` to do.
fn Agenda.merge(edit self, earlier: SegmentId, later: SegmentId, take work: Work<P, R, A>) {
  spec was = (old self).books()
  spec whole = was.ledger.script_of(earlier) + was.ledger.script_of(later)
  spec are_out = was.is_sound() and was.is_out(earlier) and was.is_out(later)

  claim identical(self, Agenda {
    ..old self,
    order: @order,
    ledger: @ledger,
    ready: @ready,
    tempo: @tempo,
    meter: @meter,
  })

  claim @ready.size == was.ready.size + 1 and @has_limit() == (old self).has_limit()
  claim if are_out and was.order.next(earlier) == later and identical(work.script<F>(), whole) {
    @books().has_merged(was, earlier, later) and identical(@script(), (old self).script())
  }

  @mend(earlier, later)
  if edit @tempo is :paced(pacer) { pacer.note_merge(earlier, later) }
  if edit @meter is some(counts) { counts.note_merge(earlier, later) }
  @enqueue(@job(earlier, work))
}

// Call this once no job is running, and `next_job` has no more. It's none if the run gave up.
pub fn Agenda.into_report<P: Owned, R: Owned, A: Accumulator, F>(take self) -> Report<R, A>?
    fails F {
  require @running == 0, @offers.is_empty(), @paused.is_empty()
  require @has_given_up or @failure is not none or @parked.size == 1
  claim if fails failure { identical(@report(), :failed(failure)) }
  claim if succeeds and result is some(report) {
    identical(@report(), :going([report.result], report.collected.proof_units()))
  }

  claim if succeeds and result is none { @has_limit() }

  if @has_given_up { return none }
  if @failure.take() is some(failure) {
    if @meter is some(counts) and counts.is_failure_too_late() { return none }
    fail failure
  }

  whole = @parked.swap_remove(first_segment) else panic("every part is rejoined to the first")
  report_on(whole, @sharing)
}

pub fn report_on<R: Owned, A: Accumulator>(
  take whole: Part<R, A>,
  sharing: Sharing,
) -> Report<R, A> {
  (result, collected) = whole.into_whole()
  Report { result, collected, sharing }
}
