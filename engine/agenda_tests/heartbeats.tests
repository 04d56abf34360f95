// When heartbeats come, what they offer, and what becomes of the offers.

import ../../support/trees { Span }
import ../../tests/samples { Fault, Sample, Solved }
import ../agenda { Sharing }
import ../job { Outcome }
import ../output { Discarded }
import ../sequence { SegmentId }
import ../start { solve }
import ../worker { Branch, Worker }
import ./problems { ChainAgenda, ChainJob, Sprung, even_tree }
import ./queue { first_job }
import ./schedule { Schedule, Visited }

test "idle threads get work" {
  sharing = Schedule { threads: 4, beat: 3, slowness: 0, seed: 0 }.solve(even_tree).sharing
  expect sharing.moved >= 3
}

test "with no idle thread nothing is offered, though the heart beats" {
  sharing = Schedule { threads: 1, beat: 5, slowness: 0, seed: 0 }.solve(even_tree).sharing
  expect sharing == Sharing { heartbeats: 511 / 5, offered: 0, moved: 0 }
}

test "a long beat has its exact length too" {
  schedule = Schedule { threads: 1, beat: each(1..=6), padding: :for_dives, slowness: 0, seed: 0 }
  expect schedule.solve(even_tree).sharing.heartbeats == 510 / (70 + schedule.beat)
}

test "a branch that moves has its heartbeats after exactly 100 calls, 200 and so on" (
  schedule: Schedule,
) {
  var made = Map<SegmentId, Int>()
  root = Span { start: 0, end: 3000 }
  report = solve<Span, Int, Discarded, Sprung>(
    root,
    Discarded {},
    schedule.threads,
    100,
    none,
    (span, _) => span.halve(),
    (a, b) => a + b,
    (started, spare) => {
      schedule.work_through(
        started,
        spare,
        (span, _) => span.halve(),
        (a, b) => a + b,
        (edit agenda, outcome) => {
          Outcome { segment: id, calls, .. } = outcome
          :progressed(progress) = outcome.ending else panic("nothing fails")
          (before, was) = (made.get(id) else 0, agenda.sharing)
          is_finished = progress is :finished(_)
          made[id] = if is_finished { 0 } else { before + calls }
          is_due = not is_finished and (before + calls) % 100 == 0
          agenda.record(outcome)

          // No job runs past a heartbeat, and there are none in between.
          expect before % 100 + calls <= 100
          expect agenda.sharing.heartbeats == was.heartbeats + Int(is_due)
          expect agenda.sharing.offered == was.offered or is_due
        },
      )
    },
  )

  expect report?.result == 3000 * 2999 / 2
}

test "a heartbeat offers the oldest branch and no other" (drawn: Sample, schedule: Schedule) {
  _ = schedule.solve(Sample { ..drawn, faults: 0 }, (edit agenda, outcome) => {
    offers_before = agenda.offers.size
    waiting = if outcome.rest_of_beat == 0
        and outcome.ending is :progressed(:out_of_calls(worker)) {
      waiting_spans(worker.value)
    } else {
      []
    }

    idle = schedule.threads - agenda.running - agenda.ready.size - offers_before
    agenda.record(outcome)

    // The branch that was forked first is the one that covers the last leaves.
    if idle > 0 and waiting.max_by(span => span.end) is some(oldest) {
      expect agenda.offers.size == offers_before + 1
      expect agenda.offers.entry_list().max_by(offer => offer.key)?.value.problem == oldest
    } else {
      expect agenda.offers.size <= offers_before
    }
  })
}

// The first heartbeat is recorded before a schedule can watch, so this looks at what it left.
test "a run's first heartbeat offers the oldest branch too" (drawn: Sample, schedule: Schedule) {
  sample = Sample { ..drawn, faults: 0 }
  beat = schedule.beat + schedule.padding.calls
  var calls = 0
  first = Worker<Span, Solved, Visited>.new(Branch { problem: sample.root(), joins: 0 }, Visited {})
  progress = first.advance(
    beat,
    edit calls,
    Int.max_value(),
    (span, _) => sample.split(span),
    (a, b) => sample.join(a, b),
  )

  :out_of_calls(worker) = progress else return
  oldest = if schedule.threads > 1 {
    waiting_spans(worker.value).max_by(span => span.end)
  } else {
    none
  }

  _ = solve<Span, Solved, Visited, Fault>(
    sample.root(),
    Visited {},
    schedule.threads,
    beat,
    none,
    (span, _) => sample.split(span),
    (a, b) => sample.join(a, b),
    (started, spare) => {
      expect started.offers.size == Int(oldest is not none)
      expect started.offers.values().first()?.problem == oldest
      schedule.work_through(
        started,
        spare,
        (span, _) => sample.split(span),
        (a, b) => sample.join(a, b),
      )
    },
  )
}

fn waiting_spans(worker: Worker<Span, Solved, Visited>) -> List<Span> {
  var emptied = copy worker, spans = List<Span>()
  while emptied.share_oldest() is some(branch) { spans.push(branch.problem) }
  spans
}

// Does a job in a chain that leans left, whose leaves either all fail or are all counted.
fn perform_in_chain(take job: ChainJob, leaves_fail: Bool) -> Outcome<Int, Int, List<Int>, Sprung> {
  job.perform(
    List<Int>(),
    (n, _) => if n > 1 { :fork(n - 1, 1) } else if leaves_fail { fail Sprung {} } else { :done(1) },
    (a, b) => a + b,
  )
}

// These are all the ways in which an offer can end.
type Fate = taken_back | dropped | moves | moves_and_fails

// If any call's time grows with the number of segments, this runs far past a test's limits.
test "offers that have piled up are dealt with quickly, whatever becomes of them" {
  fate = each(Fate.all)
  leaves_fail = fate is :dropped | :moves_and_fails
  offers = 400_000

  var agenda = ChainAgenda.new(Int.max_value(), :fixed(1))
  var first: ChainJob = first_job(offers + 1, 1)
  for _ in 0..offers {
    agenda.record(perform_in_chain(first, leaves_fail))
    first = agenda.next_job() else panic("the first segment has a leaf left")
  }

  expect agenda.offers.size == offers

  // The offers move if the first leaf is so slow that it ends last.
  is_slow = fate is :moves | :moves_and_fails
  while is_slow and agenda.next_job() is some(job) {
    agenda.record(perform_in_chain(job, leaves_fail))
  }

  agenda.record(perform_in_chain(first, leaves_fail))
  while agenda.next_job() is some(job) { agenda.record(perform_in_chain(job, leaves_fail)) }

  // The oldest offer moves first. It's the last in order, so its failure drops none of the others.
  // One that succeeds is parked, so those stop at the limit for two threads, and the rest go back.
  expect agenda.sharing.moved == match fate {
    :taken_back | :dropped => 0
    :moves => 31
    :moves_and_fails => offers
  }

  if leaves_fail {
    expect agenda.into_report() fails Sprung {}
  } else {
    expect agenda.into_report()?.result == offers + 1
  }
}
