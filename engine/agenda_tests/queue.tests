// Helpers for tests that make an agenda themselves, and hand out its jobs.

import ../agenda { Agenda }
import ../dive { Join, Split }
import ../job { Job }
import ../output { Accumulator }
import ../sequence { first_segment }
import ../worker { Branch }

// The job that a new agenda takes to be running.
pub fn first_job<P: Owned, R: Owned, A: Accumulator>(take problem: P, beat: Int) -> Job<P, R, A> {
  Job.new(first_segment, :start(Branch { problem, joins: 0 }), beat)
}

// What was seen while jobs took turns.
pub data Turns {
  jobs: Int = 0,
  calls: Int = 0,
  most_paused: Int = 0,
  // The most workers that were running or paused at once.
  most_workers: Int = 0,
}

// Takes every job that it can, and does them in turn, until there are none or it has done
// `most_jobs`. That's what `parallel.work_through` does if `threads` is far more than can really
// run.
pub fn take_turns<P: Owned, R: Owned, A: Accumulator, E: Owned>(
  edit agenda: Agenda<P, R, A, E>,
  take first: Job<P, R, A>,
  spare: A?,
  split: Split<P, R, A, E>,
  join: Join<R, E>,
  most_jobs: Int = Int.max_value(),
) -> Turns {
  var queue = Deque<Job<P, R, A>>(), turns = Turns {}
  queue.push_back(first)
  while turns.jobs < most_jobs and queue.pop_front() is some(job) {
    outcome = job.perform(spare, split, join)
    turns.jobs += 1
    turns.calls += outcome.calls
    agenda.record(outcome)
    while agenda.next_job() is some(next) { queue.push_back(next) }
    turns.most_paused = max(turns.most_paused, agenda.paused.size)
    turns.most_workers = max(turns.most_workers, queue.size + agenda.paused.size)
  }

  turns
}
