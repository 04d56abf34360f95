// The proof that a run ends as plain recursion would, however its work is shared. This file has no
// `pub module` line, so the package's users can't import it.

import ./engine/agenda { Agenda, Books, Report }
import ./engine/dive { Join, Split, Step }
import ./engine/job { Job }
import ./engine/meter { Limit }
import ./engine/output { Accumulator, Discarded, Output }
import ./engine/recursion { joined, plain, turn }
import ./engine/script { Machine, Task, verdict }
import ./engine/sequence { SegmentId }
import ./engine/start { solve, solve_paced }

// This is `Runner.solve`, which all of its calls go through, with `choices` in place of threads,
// since the prover can't follow those. Each choice ends the running job at that index, or if
// there's none, asks for another job. So they can make any order of events that threads could.
pub fn run_in_any_order<P: Owned, R: Owned, A: Accumulator, E>(
  take problem: P,
  take start: A,
  threads: Int,
  beat: Int,
  limit: Limit?,
  choices: [Int],
  split: Split<P, R, A, E>,
  join: Join<R, E>,
) -> Report<R, A>? fails E {
  spec expected = plain(old problem, split, join).after((old start).proof_units())

  // I get the result that plain recursion would, and all that it would add, in the same order.
  claim if succeeds and result is some(report) {
    expected.allows(:gave(report.result, report.collected.proof_units()))
  }

  // Only a run with a limit gives up.
  claim if succeeds and result is none { limit is not none }

  // I get a failure only if plain recursion would, and it's the one that it would meet first.
  claim if fails failure { expected.allows(:failed(failure)) }

  spec whole = [Task<P, R, A, E>.holds([], start.proof_units()), :solve(problem, 0)]
  proof whole_is_plain(problem, start.proof_units(), split, join)
  solve<P, R, A, E>(problem, start, threads, beat, limit, split, join, (started, spare) => {
    prove verdict(whole, split, join).allows(verdict(started.script(), split, join))
    work_through(started, spare, choices, split, join)
  })
}

// The same for `PacedRunner.solve`. It reads the real Clock, of which the prover assumes
// nothing, so this holds whether that stands still, crawls or leaps.
pub fn run_paced_in_any_order<P: Owned, R: Owned, A: Accumulator, E>(
  take problem: P,
  take start: A,
  threads: Int,
  limit: Limit?,
  choices: [Int],
  split: Split<P, R, A, E>,
  join: Join<R, E>,
) -> Report<R, A>? fails E {
  spec expected = plain(old problem, split, join).after((old start).proof_units())

  require threads >= 1
  claim if succeeds and result is some(report) {
    expected.allows(:gave(report.result, report.collected.proof_units()))
  }

  claim if succeeds and result is none { limit is not none }
  claim if fails failure { expected.allows(:failed(failure)) }

  spec whole = [Task<P, R, A, E>.holds([], start.proof_units()), :solve(problem, 0)]
  proof whole_is_plain(problem, start.proof_units(), split, join)
  solve_paced<P, R, A, E>(problem, start, threads, limit, split, join, (started, spare) => {
    prove verdict(whole, split, join).allows(verdict(started.script(), split, join))
    work_through(started, spare, choices, split, join)
  })
}

fn work_through<P: Owned, R: Owned, A: Accumulator, E>(
  take started: Agenda<P, R, A, E>,
  spare: A?,
  choices: [Int],
  split: Split<P, R, A, E>,
  join: Join<R, E>,
) -> Agenda<P, R, A, E> {
  spec expected = verdict((old started).script(), split, join)

  proved require started.books().is_sound(), started.running == 0
  proved require every id: SegmentId { not started.books().is_out(id) }
  proved require started.started() <= max(1, 16 * min(started.threads, 256))
  claim result.report() is :unknown or expected.allows(result.report())
  claim result.has_limit() == (old started).has_limit()

  // Holding back never leaves a run stuck, with work left to do but no job to do it.
  claim expected is :unknown or result.books().is_finished()

  var plan = started, running = List<Job<P, R, A>>(), step = 0
  loop {
    invariant plan.books().is_sound() and are_running(running, plan.books())

    // The agenda counts the busy threads rightly, which is how it knows that one is idle.
    invariant plan.running == running.size

    // Its number of threads never changes, and it never gains a limit.
    invariant plan.threads == (old started).threads
      and plan.has_limit() == (old started).has_limit()

    // However long it goes on, only so many segments have been started and not yet rejoined.
    invariant plan.started() <= max(1, 16 * min(plan.threads, 256))
    invariant expected.allows(verdict(plan.script(), split, join))

    choice = choices.get(step) else 0
    step += 1
    spec was = plan
    spec jobs = running
    if 0 <= choice < running.size {
      outcome = running.remove(choice).perform(spare, split, join)
      proof if was.books().is_out(outcome.segment) {
        agenda.recording_keeps_verdict(was, outcome, split, join)
      }

      plan.record(outcome)
      proof one_fewer(jobs, choice, was.books(), plan.books())
    } else if plan.next_job() is some(job) {
      proof one_more(jobs, job, was.books(), plan.books())
      running.push(job)
    } else if running.is_empty() {
      proof agenda.report_is_verdict(plan, split, join)
      return plan
    }
  }
}

// Whether `jobs` has one job for each segment that's out, and its others have all been dropped.
spec fn are_running<P: Owned, R: Owned, A: Accumulator, E>(
  jobs: [Job<P, R, A>],
  books: Books<P, R, A, E>,
) -> Bool {
  (every job in jobs {
    books.has_dropped(job.segment) or books.has_lent(job.segment, job.script<E>())
  })
    and every id: SegmentId {
      if books.is_out(id) { jobs.count(job => job.segment == id) == 1 }
    }
}

proof fn one_fewer<P: Owned, R: Owned, A: Accumulator, E>(
  jobs: [Job<P, R, A>],
  at: Int,
  was: Books<P, R, A, E>,
  now: Books<P, R, A, E>,
) {
  require are_running(jobs, was), 0 <= at < jobs.size
  require if was.is_out(jobs[at].segment) {
    now.has_taken_back(was, jobs[at].segment)
  } else {
    identical(now, was)
  }

  claim are_running(jobs.without(at), now)
}

proof fn one_more<P: Owned, R: Owned, A: Accumulator, E>(
  jobs: [Job<P, R, A>],
  job: Job<P, R, A>,
  was: Books<P, R, A, E>,
  now: Books<P, R, A, E>,
) {
  require are_running(jobs, was),
    now.has_moved(was, job.segment),
    now.has_lent(job.segment, job.script<E>())
  claim are_running(jobs + [job], now)

  prove every other in jobs { other.segment != job.segment }
}

proof fn whole_is_plain<P: Owned, R: Owned, A: Accumulator, E>(
  problem: P,
  start: [A.ProofUnit],
  split: Split<P, R, A, E>,
  join: Join<R, E>,
) {
  claim identical(
    verdict([Task<P, R, A, E>.holds([], start), :solve(problem, 0)], split, join),
    Machine<R, A.ProofUnit, E>.going([], []).end(plain(problem, split, join).after(start), 0, join),
  )
}

data OutOfRange { at: Int }

// 2 forks into 4 and 5, which are leaves. 3 forks into 6 and 7, which both fail.
fn descend(take n: Int, edit out: Output<List<Int>>) -> Step<Int, Int> fails OutOfRange {
  if not 1 <= n <= 5 { fail OutOfRange { at: n } }
  out.add(n)
  if n <= 3 { :fork(2 * n, 2 * n + 1) } else { :done(n) }
}

fn subtract(take a: Int, take b: Int) -> Int fails OutOfRange {
  a.checked_sub(b) else fail OutOfRange { at: a }
}

// The claims above would say nothing if `plain` were always unknown, and the wrong thing if it had
// its order wrong. So here it's worked out for two small problems, and compared with known answers.
pub proof fn plain_has_known_answers() {
  claim plain(2, descend, subtract) is :gave(-1, added) and added == [2, 4, 5]
  claim plain(3, descend, subtract) is :failed(failure) and failure.at == 6

  // Like a List, these have what `plain` needs.
  claim Text.proof_empty() is not none, Discarded.proof_empty() is not none

  prove turn(2, descend) is :fork(4, 5, added) and added == [2]
  prove turn(4, descend) is :done(4, added) and added == [4]
  prove turn(5, descend) is :done(5, added) and added == [5]
  prove joined(4, 5, subtract) is some(:returned(-1))  // The other order would give 1.

  prove turn(3, descend) is :fork(6, 7, _)
  prove turn(6, descend) is :failed(failure) and failure.at == 6
}
