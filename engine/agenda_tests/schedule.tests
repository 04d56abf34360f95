// A test has just one thread, so a Schedule plays the threads' part, and chooses the order of
// events.

import random
import ../../support/trees { Span }
import ../../tests/clocks { SteppingClock }
import ../../tests/samples { Fault, Sample, Solved }
import ../agenda { Agenda, Report }
import ../dive { Join, Split }
import ../job { Job, Outcome }
import ../meter { Limit }
import ../output { Accumulator }
import ../start { solve, solve_paced }

pub table Padding | calls: Int {
  unpadded        | 0
  for_dives       | 70
}

// How a paced run's clock goes.
pub table Time  | step_ms: Int | still_for: Int {
  still         | 0            | 0
  leaping       | 1000         | 0
  leaping_later | 1000         | 4
}

pub data Schedule {
  threads: Int where 1 <= it <= 8,
  beat: Int where 1 <= it <= 6,
  // This is added to the beat, to make it long enough for dives.
  padding: Padding = :unpadded,
  // How often in four an idle thread is too slow to ask for a job before the next one ends.
  slowness: Int where 0 <= it <= 4,
  seed: u8,
  // With a clock, the run is paced, and has no use for `beat` or `padding`.
  paced: Time? = none,
}

pub fn paced_schedule(time: Time, slowness: Int = 0, seed: u8 = 0) -> Schedule {
  Schedule { threads: 4, beat: 1, slowness, seed, paced: time }
}

// Passes a job's outcome on to the agenda, so that a test can look at both on the way. It doesn't
// see the first beat, or the others that a paced run does alone.
pub type Record<P: Owned, R: Owned, A: Accumulator, E: Owned> =
  fn(edit Agenda<P, R, A, E>, take Outcome<P, R, A, E>)

pub fn just_record<P: Owned, R: Owned, A: Accumulator, E: Owned>(
  edit agenda: Agenda<P, R, A, E>,
  take outcome: Outcome<P, R, A, E>,
) {
  agenda.record(outcome)
}

pub fn Schedule.run<P: Owned, R: Owned, A: Accumulator, E>(
  self,
  take problem: P,
  take start: A,
  split: Split<P, R, A, E>,
  join: Join<R, E>,
  record: Record<P, R, A, E> = just_record,
) -> Report<R, A> fails E {
  @run_within(none, problem, start, split, join, record) else panic("it has no limit")
}

pub fn Schedule.run_within<P: Owned, R: Owned, A: Accumulator, E>(
  self,
  limit: Limit?,
  take problem: P,
  take start: A,
  split: Split<P, R, A, E>,
  join: Join<R, E>,
  record: Record<P, R, A, E> = just_record,
) -> Report<R, A>? fails E {
  if @paced is some(time) {
    return with Clock = SteppingClock { step_ms: time.step_ms, still_for: time.still_for } {
      solve_paced<P, R, A, E>(problem, start, @threads, limit, split, join, (started, spare) => {
        @work_through(started, spare, split, join, record)
      })
    }
  }

  beat = @beat + @padding.calls
  solve<P, R, A, E>(problem, start, @threads, beat, limit, split, join, (started, spare) => {
    @work_through(started, spare, split, join, record)
  })
}

pub fn Schedule.work_through<P: Owned, R: Owned, A: Accumulator, E>(
  self,
  take begun: Agenda<P, R, A, E>,
  spare: A?,
  split: Split<P, R, A, E>,
  join: Join<R, E>,
  record: Record<P, R, A, E> = just_record,
) -> Agenda<P, R, A, E> {
  var agenda = begun, running = List<Job<P, R, A>>(), rng = random.new(@seed)
  loop {
    while running.is_empty() or (running.size < @threads and rng.below(4) >= @slowness) {
      started = agenda.next_job() else break
      expect agenda.order.has(started.segment)  // No work starts after a failure that's known.
      running.push(started)
    }

    if running.is_empty() {
      expect agenda.paused.is_empty()
      return agenda
    }

    job = running.swap_remove(rng.below(running.size))
    record(edit agenda, job.perform(spare, split, join))
  }
}

// A list that counts how often it has been split and rejoined.
pub data Visited { spans: List<Span> = [], seams: Int = 0 }

pub Visited is Accumulator {
  Item = Span
  ProofUnit = Span  // `Sample.visit` asks this of both types.
  fn empty(self) -> Visited { Visited {} }
  fn add(edit self, take item: Span) { @spans.push(item) }
  fn append(edit self, take later: Visited) {
    @spans.append(take later.spans)
    @seams += later.seams + 1
  }
}

pub fn Schedule.solve(
  self,
  sample: Sample,
  record: Record<Span, Solved, Visited, Fault> = just_record,
) -> Report<Solved, Visited> {
  @run(
    sample.root(),
    Visited {},
    (span, edit out) => sample.visit(span, edit out),
    (first, second) => sample.join(first, second),
    record,
  )
}
