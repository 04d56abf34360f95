// Work that's ahead holds only so much, checks in, and is never left stuck.

import random
import ../../support/trees { Span }
import ../agenda { Agenda }
import ../job { Job, Outcome }
import ../output { Discarded }
import ../pace { Pacer }
import ../sequence { SegmentId }
import ../worker
import ./problems { ChainAgenda, ChainJob, Lean, Nested, Sprung, join_neighbors, nested_leaves }
import ./queue { first_job, take_turns }
import ./schedule { Schedule, paced_schedule }

type NestedAgenda = Agenda<Span, Span, List<Int>, Sprung>

fn Nested.perform(
  self,
  take job: Job<Span, Span, List<Int>>,
) -> Outcome<Span, Span, List<Int>, Sprung> {
  job.perform(
    List<Int>(),
    (span, edit out) => {
      if span.size() == 1 { out.add(span.start) }
      @split(span)
    },
    (first, second) => join_neighbors(first, second),
  )
}

// Whether a sequential run would have work to do before it came to this segment.
fn has_work_before(agenda: NestedAgenda, segment: SegmentId) -> Bool {
  earlier = agenda.order.before(segment) else return false
  not agenda.parked.has(earlier) or has_work_before(agenda, earlier)
}

// Runs as far ahead as it can, since the job that a sequential run would do next ends only when no
// other is running. It checks README.md's limits at every step, and the answer at the end.
fn Schedule.expect_limits(self, tree: Nested, asks_for_more_threads: Bool) {
  threads = if asks_for_more_threads { Int.max_value() } else { @threads }
  beat = @beat + @padding.calls
  var pacer = Pacer.new(), rng = random.new(@seed)
  if @paced is some(:leaping) { pacer.note_slowness(threads) }
  var agenda = NestedAgenda.new(threads, if @paced is none { :fixed(beat) } else { :paced(pacer) })
  root = Span { start: 0, end: nested_leaves }
  var running: List<Job<Span, Span, List<Int>>> = [first_job(root, beat)]
  while not running.is_empty() {
    var chosen = rng.below(running.size)
    if not has_work_before(agenda, running[chosen].segment) { chosen = (chosen + 1) % running.size }
    is_ahead = has_work_before(agenda, running[chosen].segment)
    outcome = tree.perform(running.swap_remove(chosen))
    if is_ahead and outcome.ending is :progressed(progress) {
      match progress {
        :out_of_calls(worker) | :too_deep(worker) => expect worker.depth() <= 256
        :finished(part) => expect part.depth() <= 256 and part.pieces() <= 256
      }
    }

    // Other offers are branches that a sequential run would have on its stack.
    offers_before = agenda.offers.size
    agenda.record(outcome)
    if is_ahead {
      expect agenda.offers.size <= max(offers_before, 16 * @threads)
    }

    while running.is_empty() or (running.size < @threads and rng.below(5) >= @slowness) {
      running.push(agenda.next_job() else break)
    }

    // Each of these has an accumulator of its own.
    expect running.size + agenda.ready.size + agenda.parked.size + agenda.paused.size
      <= 16 * @threads
  }

  report = agenda.into_report() else panic("it has no limit")
  expect report.result == root and report.collected == List.filled_by(nested_leaves, i => i)
}

test "running ahead keeps to its limits in any tree, and the run still ends" (
  tree: Nested,
  schedule: Schedule,
  asks_for_more_threads: Bool,
) {
  schedule.expect_limits(tree, asks_for_more_threads)
}

test "running ahead keeps to its limits in chains of every kind, and in trees of them" {
  tree = Nested { outer: each(Lean.all), inner: each(Lean.all), block: each(9, 600) }
  Schedule { threads: 4, beat: 1, slowness: 0, seed: 0 }.expect_limits(tree, each(false, true))
}

test "a paced run keeps to those limits too" {
  tree = Nested { outer: each(Lean.all), inner: each(Lean.all), block: each(9, 600) }
  paced_schedule(:leaping).expect_limits(tree, each(false, true))
}

test "running ahead has a limit even if any number of jobs can be taken at once" {
  var agenda = ChainAgenda.new(Int.max_value(), :fixed(1))
  turns = take_turns(
    edit agenda,
    first_job(0, 1),
    List<Int>(),
    (n, _) => :fork(n, n),
    (a, b) => a + b,
    most_jobs: 20_000,
  )
  expect turns.jobs == 20_000  // An endless tree always has a job.
  expect turns.most_workers == 4096
}

test "a worker that's too deep goes on, whether the work before it ends earlier or later" {
  first_ends_earlier = each(false, true)
  tree = Nested { outer: :right, inner: :left, block: 900 }
  root = Span { start: 0, end: nested_leaves }
  var agenda = NestedAgenda.new(2, :fixed(10_000))
  agenda.record(tree.perform(first_job(root, 1)))

  first = tree.perform(agenda.next_job() else panic("the first half is ready"))
  var second = tree.perform(agenda.next_job() else panic("the second half is on offer"))
  while second.ending is :progressed(:out_of_calls(_)) and second.rest_of_beat > 0 {
    agenda.record(second)
    second = tree.perform(agenda.next_job() else panic("the second half carries on"))
  }

  expect first.ending is :progressed(:finished(_)) and second.ending is :progressed(:too_deep(_))

  (earlier, later) = if first_ends_earlier { (first, second) } else { (second, first) }
  agenda.record(earlier)
  agenda.record(later)
  while agenda.next_job() is some(job) { agenda.record(tree.perform(job)) }

  // Stopping partway through a beat isn't a heartbeat.
  report = agenda.into_report() else panic("it has no limit")
  expect report.result == root and report.sharing.heartbeats == 1
}

// Does a job in a tree whose first branch is one leaf, and whose second is split in halves.
fn perform_after_leaf(take job: ChainJob, leaves: Int) -> Outcome<Int, Int, List<Int>, Sprung> {
  job.perform(
    List<Int>(),
    (n, edit out) => {
      if n > 1 {
        return if n > leaves { :fork(1, leaves) } else { :fork(n / 2, n - n / 2) }
      }

      out.add(n)
      :done(1)
    },
    (a, b) => a + b,
  )
}

// Does all of the second branch that it can before the first leaf. Each job takes one round, and
// `look` sees the agenda after each. Returns how many rounds that took.
fn work_during_slow_leaf(leaves: Int, threads: Int, look: fn(ChainAgenda)) -> Int {
  var agenda = ChainAgenda.new(threads, :fixed(1)), rounds = 0
  agenda.record(perform_after_leaf(first_job(leaves + 1, 1), leaves))
  slow = agenda.next_job() else panic("the first segment has its leaf left")
  loop {
    var running = List<ChainJob>()
    while running.size < threads - 1 and agenda.next_job() is some(job) { running.push(job) }
    if running.is_empty() { break }
    for job in take running { agenda.record(perform_after_leaf(job, leaves)) }
    look(agenda)
    rounds += 1
  }

  expect agenda.offers.is_empty() and agenda.paused.is_empty()  // Nothing is left to split.
  agenda.record(perform_after_leaf(slow, leaves))
  while agenda.next_job() is some(job) { agenda.record(perform_after_leaf(job, leaves)) }
  report = agenda.into_report() else panic("it has no limit")
  expect report.result == leaves + 1 and report.collected.size == leaves + 1
  rounds
}

test "the other threads keep busy during a slow leaf" {
  // Three threads need 4,000 rounds for the 11,999 calls of `split`.
  expect work_during_slow_leaf(6000, 4, _ => {}) < 4200
}

test "a list's pieces don't gather in one part during a slow leaf" {
  var most = 0
  _ = work_during_slow_leaf(6000, 200, agenda => {
    for _, part in agenda.parked { most = max(most, part.pieces()) }
  })

  expect 128 < most <= 256
}

// Any segment that's ahead may turn out not to count, and can't be stopped until its job ends.
test "in one job, a branch that's ahead makes at most 16 calls, or three times all that it has made" (
  tree: Nested,
  schedule: Schedule,
) {
  var made = Map<SegmentId, Int>()
  _ = schedule.run<Span, Span, Discarded, Sprung>(
    Span { start: 0, end: nested_leaves },
    Discarded {},
    (span, _) => tree.split(span),
    (first, second) => join_neighbors(first, second),
    (edit agenda, outcome) => {
      Outcome { segment: id, calls, .. } = outcome
      :progressed(progress) = outcome.ending else panic("nothing fails")
      before = made.get(id) else 0
      expect calls <= max(16, 3 * before) or not agenda.is_ahead(id)
      made[id] = if progress is :finished(_) { 0 } else { before + calls }
      agenda.record(outcome)
    },
  )
}
