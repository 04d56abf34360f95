// Starts a run on the caller's thread, and gives its report at the end. A run that's over within
// its first beat needs no agenda and no other thread.

import ./agenda { Agenda, Report, Sharing, recording_keeps_verdict, report_on }
import ./dive { Join, Split }
import ./job { Ending, Outcome }
import ./meter { Limit, shorten }
import ./output { Accumulator }
import ./pace { Pacer, Tempo, longest_beat }
import ./script { verdict }
import ./sequence { SegmentId, first_segment }
import ./worker { Branch, Progress, Worker }

// Does the rest of a run, by working through an agenda that has no job running. It's also given the
// run's spare accumulator, which it has to pass to each job.
pub type CarryOn<P: Owned, R: Owned, A: Accumulator, E: Owned> =
  fn(take Agenda<P, R, A, E>, A?) -> Agenda<P, R, A, E>

// Solves a problem at a fixed beat. It returns none if the run gives up.
pub inline fn solve<P: Owned, R: Owned, A: Accumulator, E>(
  take problem: P,
  take start: A,
  threads: Int,
  beat: Int,
  limit: Limit?,
  split: Split<P, R, A, E>,
  join: Join<R, E>,
  carry_on: CarryOn<P, R, A, E>,
) -> Report<R, A>? fails E {
  first = Worker<P, R, A>.new(Branch { problem, joins: 0 }, start)
  var calls = 0
  progress = first.advance(shorten(beat, limit), edit calls, Int.max_value(), split, join)
  conclude<P, R, A, E>(progress, calls, threads, limit, (first_beat, spare) => {
    var started = Agenda<P, R, A, E>.new(threads, :fixed(beat), limit)
    started.record(first_beat)
    carry_on(started, spare)
  })
}

// The same for a paced run.
pub inline fn solve_paced<P: Owned, R: Owned, A: Accumulator, E>(
  take problem: P,
  take start: A,
  threads: Int,
  limit: Limit?,
  split: Split<P, R, A, E>,
  join: Join<R, E>,
  carry_on: CarryOn<P, R, A, E>,
) -> Report<R, A>? fails E {
  // One thread has nothing to share, so it needs neither the clock nor a pacer.
  began: MonotonicTime? = if threads > 1 { Clock.monotonic() } else { none }
  first = Worker<P, R, A>.new(Branch { problem, joins: 0 }, start)
  var calls = 0
  progress = pace.first_beat(first, began, limit, edit calls, split, join)
  conclude<P, R, A, E>(progress, calls, threads, limit, (first_beat, spare) => {
    tempo: Tempo = if began is none { :fixed(longest_beat) } else { :paced(Pacer.new()) }
    var started = Agenda<P, R, A, E>.new(threads, tempo, limit)
    if began is some(time) {
      work_alone(edit started, first_beat, time, spare, split, join)
    } else {
      started.record(first_beat)
    }

    carry_on(started, spare)
  })
}

// Records a paced run's first beat, and then does its jobs on the caller's thread until it's worth
// sharing. Offers stand meanwhile, and may be taken back.
fn work_alone<P: Owned, R: Owned, A: Accumulator, F>(
  edit plan: Agenda<P, R, A, F>,
  take first_beat: Outcome<P, R, A, F>,
  began: MonotonicTime,
  spare: A?,
  split: Split<P, R, A, F>,
  join: Join<R, F>,
) {
  spec expected = verdict((old plan).script_with(old first_beat), split, join)

  proved require plan.books().is_sound(), plan.running == 1, plan.started() == 1
  proved require every id: SegmentId { plan.books().is_out(id) == (id == first_beat.segment) }

  // Wherever the clock stops it, it leaves the rest of the same run, with no job under way.
  claim expected.allows(verdict(plan.script(), split, join))
  claim plan.books().is_sound() and plan.running == 0
  claim every id: SegmentId { not plan.books().is_out(id) }
  claim plan.threads == old plan.threads and plan.started() <= 16
  claim plan.has_limit() == (old plan).has_limit()

  var outcome = first_beat
  loop {
    invariant plan.books().is_sound()
      and plan.running == 1
      and plan.has_limit() == (old plan).has_limit()
    invariant every id: SegmentId { plan.books().is_out(id) == (id == outcome.segment) }
    invariant expected.allows(verdict(plan.script_with(outcome), split, join))

    is_slow = pace.is_slow(began)
    is_worth_sharing = is_slow or plan.has_made_enough_calls()
    if is_worth_sharing { plan.prepare_for_threads(is_slow) }
    plan.record(outcome)
    if is_worth_sharing { return }
    job = plan.next_job() else return
    outcome = job.perform(spare, split, join)
    proof recording_keeps_verdict(plan, outcome, split, join)
  }
}

// Reports a run that ended with its first beat, and has `finish` do the rest of any other.
inline fn conclude<P: Owned, R: Owned, A: Accumulator, E>(
  take first_beat: Progress<P, R, A>,
  calls: Int,
  threads: Int,
  limit: Limit?,
  finish: fn(take Outcome<P, R, A, E>, A?) -> Agenda<P, R, A, E>,
) -> Report<R, A>? fails E {
  match take first_beat {
    :finished(whole) => report_on(whole, Sharing {})
    :too_deep(_) => panic("only a worker that's ahead stops early")
    :out_of_calls(_) if calls == limit => none
    :out_of_calls(worker) => {
      // When a branch moves, the accumulator that it came from is in use on another thread. So its
      // settings are kept in a spare, which all threads can read.
      spare: A? = if threads > 1 { worker.empty_accumulator() } else { none }
      ending: Ending<P, R, A, E> = :progressed(:out_of_calls(worker))
      finish(Outcome { segment: first_segment, ending, calls, rest_of_beat: 0 }, spare)
        .into_report()
    }
  }
}
