// The beats that a paced run chooses, and when it calls in the other threads.

import ../../support/trees { Span }
import ../../tests/clocks { SteppingClock }
import ../agenda { Agenda, Sharing }
import ../dive { Step }
import ../job
import ../output { Discarded }
import ../pace { Pacer }
import ../sequence { first_segment }
import ../start { solve_paced }
import ./problems { Sprung }
import ./queue { first_job, take_turns }
import ./schedule { Record, Schedule, Time, just_record, paced_schedule }

fn Schedule.sum_halves(
  self,
  leaves: Int,
  record: Record<Span, Int, Discarded, Sprung> = just_record,
) -> Sharing {
  root = Span { start: 0, end: leaves }
  report = @run(root, Discarded {}, (span, _) => span.halve(), (a, b) => a + b, record)
  expect report.result == leaves * (leaves - 1) / 2
  report.sharing
}

test "a branch that moves has a heartbeat after one call, however the run began" {
  var moves = 0
  _ = paced_schedule(each(Time.all), each(0, 3)).sum_halves(500_000, (edit agenda, outcome) => {
    agenda.record(outcome)
    var emptied = copy agenda
    while emptied.next_job() is some(job) {
      expect agenda.tempo is :paced(_) and (job.rest_of_beat == 1 or job.work is not :start(_))
      moves += Int(job.work is :start(_))
    }
  })

  expect moves > 3
}

test "a slow start doesn't keep beats short, whether or not threads come" {
  schedule = paced_schedule(:leaping, each(0, 4))
  sharing = schedule.sum_halves(4_000_000)

  // The 8 million calls need 488 beats, and the slow start pays for about 2,000 more.
  expect 488 <= sharing.heartbeats < 5000
}

test "a cheap chain doesn't go from thread to thread at every link" {
  report = paced_schedule(each(Time.all)).run<Span, Int, Discarded, Sprung>(
    Span { start: 0, end: 900_000 },
    Discarded {},
    (span, _) => if span.size() > 3 { span.fork(3) } else { span.halve() },
    (a, b) => a + b,
  )

  expect 0 < report.sharing.moved <= report.sharing.heartbeats < 1500
}

test "cheap work isn't cut into tiny pieces if any number of jobs can be taken at once" {
  var agenda = Agenda<Span, Int, Discarded, Sprung>.new(Int.max_value(), :paced(Pacer.new()))
  first = first_job<Span, Int, Discarded>(Span { start: 0, end: 500_000 }, 1)
  _ = take_turns(edit agenda, first, Discarded {}, (span, _) => span.halve(), (a, b) => a + b)
  expect agenda.into_report() is some(report) and report.sharing.heartbeats < 3000
}

// A beat that's cut short by the end of its branch isn't counted, so the run makes more than that.
test "a cheap run needs no other thread until its whole beats come to 131,072 calls" {
  schedule = paced_schedule(:still)
  short = schedule.sum_halves(65_536)
  expect short.heartbeats >= 7 and short.moved == 0
  expect schedule.sum_halves(200_000).moved > 0
}

// Each block is taken back in turn, and the last is one that the clock finds slow.
test "a run that turns slow while it's alone calls in the other threads, which share what's left" {
  blocks = each(1, 2, 6)
  var still = SteppingClock { step_ms: 0 }
  with Clock = edit still { _ = share_after_blocks(blocks, 1) }

  // The first run's readings all came before the last branch's second call.
  with Clock = SteppingClock { step_ms: 1000, still_for: still.readings } {
    expect share_after_blocks(blocks, 32).moved >= 3
  }
}

// A chain of blocks of 10,000 leaves, and then one of `last` leaves.
fn share_after_blocks(blocks: Int, last: Int) -> Sharing {
  report = solve_paced<Span, Int, Discarded, Sprung>(
    Span { start: 0, end: blocks * 10_000 + last },
    Discarded {},
    4,
    none,
    (span, _) => split_blocks(span),
    (a, b) => a + b,
    (started, spare) => paced_schedule(:still)
      .work_through(started, spare, (span, _) => split_blocks(span), (a, b) => a + b),
  ) else panic("it has no limit")

  report.sharing
}

fn split_blocks(span: Span) -> Step<Span, Int> {
  if span.size() > 10_000 { span.fork(10_000) } else { span.halve() }
}

test "the offers that stood while a paced run was alone move one heartbeat apart" {
  var jobs_at_once = List<Int>()
  _ = paced_schedule(:still).sum_halves(1_000_000, (edit agenda, outcome) => {
    is_first = outcome.segment == first_segment
    if is_first { jobs_at_once.push(agenda.running) }
    agenda.record(outcome)
  })

  expect jobs_at_once[..3] == [2, 3, 4]
}
