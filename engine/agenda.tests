// Tests have just one thread, so these play the threads' part, and choose the order of events.

import random
import ./dive { Step }
import ./output { Discarded, Output }
import ./pace { Pacer }
import ./start { solve, solve_paced }
import ../support/accumulators { Best, Histogram }
import ../support/trees { Shape, Span }
import ../tests/clocks { SteppingClock }
import ../tests/samples { Fault, Sample, Solved, ending }

table Padding | calls: Int {
  unpadded    | 0
  for_dives   | 70
}

// How a paced run's clock goes.
table Time      | step_ms: Int | still_for: Int {
  still         | 0            | 0
  leaping       | 1000         | 0
  leaping_later | 1000         | 4
}

data Schedule {
  threads: Int where 1 <= it <= 8,
  beat: Int where 1 <= it <= 6,
  // This is added to the beat, to make it long enough for dives.
  padding: Padding = :unpadded,
  // How often in four an idle thread is too slow to ask for a job before the next one ends.
  slowness: Int where 0 <= it <= 4,
  seed: u8,
  // With a clock, the run is paced, and has no use for `beat` or `padding`.
  paced: Time? = none,
}

// It's given the outcome of each job that ends after the run's start, and has to pass that on to
// the agenda. A test can look at both on the way.
type Record<P: Owned, R: Owned, A: Accumulator, E: Owned> =
  fn(edit Agenda<P, R, A, E>, take Outcome<P, R, A, E>)

fn just_record<P: Owned, R: Owned, A: Accumulator, E: Owned>(
  edit agenda: Agenda<P, R, A, E>,
  take outcome: Outcome<P, R, A, E>,
) {
  agenda.record(outcome)
}

fn Schedule.run<P: Owned, R: Owned, A: Accumulator, E>(
  self,
  take problem: P,
  take start: A,
  split: Split<P, R, A, E>,
  join: Join<R, E>,
  record: Record<P, R, A, E> = just_record,
) -> Report<R, A> fails E {
  @run_within(none, problem, start, split, join, record) else panic("it has no limit")
}

fn Schedule.run_within<P: Owned, R: Owned, A: Accumulator, E>(
  self,
  limit: Limit?,
  take problem: P,
  take start: A,
  split: Split<P, R, A, E>,
  join: Join<R, E>,
  record: Record<P, R, A, E> = just_record,
) -> Report<R, A>? fails E {
  if @paced is some(time) {
    return with Clock = SteppingClock { step_ms: time.step_ms, still_for: time.still_for } {
      solve_paced<P, R, A, E>(problem, start, @threads, limit, split, join, (started, spare) => {
        @work_through(started, spare, split, join, record)
      })
    }
  }

  beat = @beat + @padding.calls
  solve<P, R, A, E>(problem, start, @threads, beat, limit, split, join, (started, spare) => {
    @work_through(started, spare, split, join, record)
  })
}

fn Schedule.work_through<P: Owned, R: Owned, A: Accumulator, E>(
  self,
  take begun: Agenda<P, R, A, E>,
  spare: A?,
  split: Split<P, R, A, E>,
  join: Join<R, E>,
  record: Record<P, R, A, E> = just_record,
) -> Agenda<P, R, A, E> {
  var agenda = begun, running = List<Job<P, R, A>>(), rng = random.new(@seed)
  loop {
    while running.is_empty() or (running.size < @threads and rng.below(4) >= @slowness) {
      started = agenda.next_job() else break
      expect agenda.order.has(started.segment)  // No work starts after a failure that's known.
      running.push(started)
    }

    if running.is_empty() {
      expect agenda.paused.is_empty()
      return agenda
    }

    job = running.swap_remove(rng.below(running.size))
    record(edit agenda, job.perform(spare, split, join))
  }
}

// A list that counts how often it has been split and rejoined.
data Visited { spans: List<Span> = [], seams: Int = 0 }

Visited is Accumulator {
  Item = Span
  ProofUnit = Span  // `Sample.visit` asks this of both types.
  fn empty(self) -> Visited { Visited {} }
  fn add(edit self, take item: Span) { @spans.push(item) }
  fn append(edit self, take later: Visited) {
    @spans.append(take later.spans)
    @seams += later.seams + 1
  }
}

fn Schedule.solve(
  self,
  sample: Sample,
  record: Record<Span, Solved, Visited, Fault> = just_record,
) -> Report<Solved, Visited> {
  @run(
    sample.root(),
    Visited {},
    (span, edit out) => sample.visit(span, edit out),
    (first, second) => sample.join(first, second),
    record,
  )
}

test "any schedule gives the sequential result and list" (drawn: Sample, schedule: Schedule) {
  sample = Sample { ..drawn, faults: 0 }
  report = schedule.solve(sample)
  expect sample.expected() == :gave((report.result, report.collected.spans))
}

// Collects a real List and a real Text, each of which starts with something in it.
fn Schedule.expect_list_and_text(self, sample: Sample) -> Sharing {
  :gave((_, spans)) = sample.expected() else panic("the sample has no faults")
  start = Span { start: -1, end: 0 }
  listed = @run(
    sample.root(),
    [start].list(),
    (span, edit out) => sample.visit(span, edit out),
    (first, second) => sample.join(first, second),
  )

  written = @run(
    sample.root(),
    Text("spans:"),
    (span, edit out) => {
      out.add(" {span.start}→{span.end}")
      sample.split(span)
    },
    (first, second) => sample.join(first, second),
  )

  expect listed.collected == [start].list() + spans
  expect written.collected == "spans:" + spans.map(span => " {span.start}→{span.end}").join("")
  written.sharing
}

test "any schedule rejoins a List and a Text in order" (drawn: Sample, schedule: Schedule) {
  _ = schedule.expect_list_and_text(Sample { ..drawn, faults: 0 })
}

test "a List and a Text are rejoined from many pieces, in trees of every shape" {
  // The beat is odd, since a tree that leans right has no branch waiting after an even count.
  schedule = Schedule { threads: 8, beat: 3, slowness: each(0..3), seed: 0 }
  expect schedule.expect_list_and_text(Sample { ..even_tree, shape: each(Shape.all) }).moved >= 7
}

test "the accumulator is split once for each branch that moves" (
  drawn: Sample,
  schedule: Schedule,
) {
  report = schedule.solve(Sample { ..drawn, faults: 0 })
  expect report.collected.seams == report.sharing.moved
  expect report.sharing.moved <= report.sharing.offered <= report.sharing.heartbeats
}

const even_tree = Sample { forks: 255, shape: :balanced, seed: 0, faults: 0 }

test "idle threads get work" {
  sharing = Schedule { threads: 4, beat: 3, slowness: 0, seed: 0 }.solve(even_tree).sharing
  expect sharing.moved >= 3
}

test "an offer that nobody takes leaves the accumulator whole" {
  report = Schedule { threads: 4, beat: 3, slowness: 4, seed: 0 }.solve(even_tree)
  expect report.sharing.offered >= 3 and report.sharing.moved == 0 and report.collected.seams == 0
}

test "with no idle thread nothing is offered, though the heart beats" {
  sharing = Schedule { threads: 1, beat: 5, slowness: 0, seed: 0 }.solve(even_tree).sharing
  expect sharing == Sharing { heartbeats: 511 / 5, offered: 0, moved: 0 }
}

test "a long beat has its exact length too" {
  schedule = Schedule { threads: 1, beat: each(1..=6), padding: :for_dives, slowness: 0, seed: 0 }
  expect schedule.solve(even_tree).sharing.heartbeats == 510 / (70 + schedule.beat)
}

test "a heartbeat offers the oldest branch and no other" (drawn: Sample, schedule: Schedule) {
  _ = schedule.solve(Sample { ..drawn, faults: 0 }, (edit agenda, outcome) => {
    offers_before = agenda.offers.size
    waiting = if outcome.rest_of_beat == 0
        and outcome.ending is :progressed(:out_of_calls(worker)) {
      waiting_spans(worker.value)
    } else {
      []
    }

    idle = schedule.threads - agenda.running - agenda.ready.size - offers_before
    agenda.record(outcome)

    // The branch that was forked first is the one that covers the last leaves.
    if idle > 0 and waiting.max_by(span => span.end) is some(oldest) {
      expect agenda.offers.size == offers_before + 1
      expect agenda.offers.entry_list().max_by(offer => offer.key)?.value.problem == oldest
    } else {
      expect agenda.offers.size <= offers_before
    }
  })
}

// The first heartbeat is recorded before a schedule can watch, so this looks at what it left.
test "so does a run's first heartbeat" (drawn: Sample, schedule: Schedule) {
  sample = Sample { ..drawn, faults: 0 }
  beat = schedule.beat + schedule.padding.calls
  var calls = 0
  progress = Worker<Span, Solved, Visited>.new(
    Branch { problem: sample.root(), joins: 0 },
    Visited {},
  )
    .advance(
      beat,
      edit calls,
      Int.max_value(),
      (span, _) => sample.split(span),
      (a, b) => sample.join(a, b),
    )
  :out_of_calls(worker) = progress else return
  oldest = if schedule.threads > 1 {
    waiting_spans(worker.value).max_by(span => span.end)
  } else {
    none
  }

  _ = solve<Span, Solved, Visited, Fault>(
    sample.root(),
    Visited {},
    schedule.threads,
    beat,
    none,
    (span, _) => sample.split(span),
    (a, b) => sample.join(a, b),
    (started, spare) => {
      expect started.offers.size == Int(oldest is not none)
      expect started.offers.values().first()?.problem == oldest
      schedule.work_through(
        started,
        spare,
        (span, _) => sample.split(span),
        (a, b) => sample.join(a, b),
      )
    },
  )
}

fn waiting_spans(worker: Worker<Span, Solved, Visited>) -> List<Span> {
  var emptied = copy worker, spans = List<Span>()
  while emptied.share_oldest() is some(branch) { spans.push(branch.problem) }
  spans
}

// Counts the items that rejoining has had to copy.
data Copied { items: Int = 0, copies: Int = 0 }

Copied is Accumulator {
  Item = ()
  fn empty(self) -> Copied { Copied {} }
  fn add(edit self, take _item: ()) { @items += 1 }
  fn append(edit self, take later: Copied) {
    @items += later.items
    @copies += later.copies + later.items
  }
}

test "rejoining a lopsided tree doesn't copy its items over and over" (seed: u8, leans_left: Bool) {
  schedule = Schedule { threads: 4, beat: 3, slowness: 0, seed }
  report = schedule.run<Int, (), Copied, Sprung>(
    1000,
    Copied {},
    (n, edit out) => {
      out.add(())
      if n == 1 { :done(()) } else if leans_left { :fork(n - 1, 1) } else { :fork(1, n - 1) }
    },
    (_, _) => (),
  )

  // In a chain that leans left, the branches that move soon reach their limit.
  expect report.sharing.moved >= if leans_left { 31 } else { 100 }
  expect report.collected.copies <= schedule.threads * report.collected.items
}

// The same as Visited, but like a List it has its pieces held back, and it counts what's copied.
data Concatenated { visited: Visited = Visited {}, copies: Int = 0 }

Concatenated is Accumulator {
  Item = Span
  ProofUnit = Span  // `Sample.visit` asks this of both types.
  fn empty(self) -> Concatenated { Concatenated {} }
  fn add(edit self, take item: Span) { @visited.add(item) }

  fn append(edit self, take later: Concatenated) {
    @copies += later.copies + later.visited.spans.size
    @visited.append(take later.visited)
  }

  fn only_concatenates() -> Bool { true }
}

fn Schedule.expect_one_copy(self, sample: Sample) {
  report = @run(
    sample.root(),
    Concatenated {},
    (span, edit out) => sample.visit(span, edit out),
    (first, second) => sample.join(first, second),
  )

  Concatenated { visited, copies } = report.collected
  expect sample.expected() == :gave((report.result, visited.spans))
  expect visited.seams == report.sharing.moved
  expect copies < visited.spans.size
}

test "pieces that are held back keep their order, and are copied once" (
  drawn: Sample,
  schedule: Schedule,
) {
  schedule.expect_one_copy(Sample { ..drawn, faults: 0 })
}

test "pieces are copied once in large trees of every shape" {
  schedule = Schedule { threads: 8, beat: each(2, 3), slowness: each(0..3), seed: 0 }
  schedule.expect_one_copy(Sample { ..even_tree, shape: each(Shape.all) })
}

// Adds 0 to 999,999 to `start`, split in halves.
fn collect_million<A: Accumulator>(
  take start: A,
  add: pure fn(edit Output<A>, Int),
  paced: Time? = none,
) -> A {
  schedule = Schedule { threads: 4, beat: 1, padding: :for_dives, slowness: 0, seed: 0, paced }
  report = schedule.run<Span, (), A, Sprung>(
    Span { start: 0, end: 1_000_000 },
    start,
    (span, edit out) => {
      if span.size() > 1 { return span.fork(span.size() / 2) }
      add(edit out, span.start)
      :done(())
    },
    (_, _) => (),
  )

  expect report.sharing.moved > 0
  report.collected
}

fn best_of_million(take start: Best) -> List<Int> {
  collect_million(start, (edit out, n) => out.add(n)).kept
}

test "a branch that moves keeps as many of the best as I asked for" {
  expect best_of_million(Best { k: 3 }) == [999_999, 999_998, 999_997]
  expect best_of_million(Best { k: 3, kept: [2_000_000] }) == [2_000_000, 999_999, 999_998]
  expect best_of_million(Best { k: 1 }) == [999_999]
}

test "a branch that moves has my histogram's bins, and none of its counts" {
  histogram =
    collect_million(Histogram { bins: [5, 0, 0, 0, 0, 0, 0] }, (edit out, n) => out.add(n))
  expect histogram.bins == [142_863].list() + List.filled(6, 142_857)
}

// Keeps the multiples of `step`, in order. Unlike those two, it has its pieces held back.
data Multiples { step: Int where it >= 1, kept: List<Int> }

Multiples is Accumulator {
  Item = Int
  fn empty(self) -> Multiples { Multiples { step: @step, kept: [] } }

  fn add(edit self, take item: Int) {
    if item % @step == 0 { @kept.push(item) }
  }

  fn append(edit self, take later: Multiples) { @kept.append(take later.kept) }
  fn only_concatenates() -> Bool { true }
}

// Compares a run with giving `start` each of the sample's spans in turn, by `add`.
fn Schedule.expect_as_added_directly<A: Accumulator + Copy + Equal>(
  self,
  sample: Sample,
  start: A,
  add: pure fn(edit Output<A>, Span),
) {
  :gave((_, spans)) = sample.expected() else panic("the sample has no faults")
  var direct = Output.new(copy start)
  for span in spans { add(edit direct, span) }

  report = @run(
    sample.root(),
    copy start,
    (span, edit out) => {
      add(edit out, span)
      sample.split(span)
    },
    (first, second) => sample.join(first, second),
  )

  expect report.collected == direct.into_gathered()
}

test "my accumulator ends as on one thread, whatever its setting and whatever it starts with" (
  drawn: Sample,
  schedule: Schedule,
  setting: u8,
  held: List<u8>,
) {
  sample = Sample { ..drawn, faults: 0 }
  numbers = held.map(n => Int(n))

  var best = Best { k: setting }
  for n in numbers { Accumulator.add(edit best, n) }
  schedule.expect_as_added_directly(sample, best, (edit out, span) => out.add(span.end))

  histogram = Histogram { bins: numbers + [Int(setting)] }
  schedule.expect_as_added_directly(sample, histogram, (edit out, span) => out.add(span.end))

  multiples = Multiples { step: Int(setting) + 1, kept: numbers }
  schedule.expect_as_added_directly(sample, multiples, (edit out, span) => out.add(span.end))
}

// Notes how many calls of `empty` lie between the first accumulator and each that's appended to it.
data Descended { generation: Int = 0, appended: List<Int> = [], refuses: Bool = false }

Descended is Accumulator {
  Item = ()

  fn empty(self) -> Descended {
    if @refuses { panic("this run should make no accumulator") }
    Descended { generation: @generation + 1 }
  }

  fn add(edit self, take _item: ()) {}

  fn append(edit self, take later: Descended) {
    @appended.push(later.generation)
    @appended.append(take later.appended)
  }
}

fn Schedule.descend(self, sample: Sample, take start: Descended) -> Report<Solved, Descended> {
  @run(sample.root(), start, (span, _) => sample.split(span), (a, b) => sample.join(a, b))
}

test "each branch that moves gets its accumulator from one spare" (
  drawn: Sample,
  schedule: Schedule,
) {
  report = schedule.descend(Sample { ..drawn, faults: 0 }, Descended {})
  expect report.collected.appended == List.filled(report.sharing.moved, 2)
}

test "there's no spare on one thread, or before the first heartbeat" {
  alone = Schedule { threads: 1, beat: 1, slowness: 0, seed: 0 }
  expect alone.descend(even_tree, Descended { refuses: true }).sharing.heartbeats > 0

  brief = Schedule { ..alone, threads: 4, padding: :for_dives }
  small_tree = Sample { ..even_tree, forks: 35 }
  expect brief.descend(small_tree, Descended { refuses: true }).sharing.heartbeats == 0
}

test "any schedule fails as the sequential run does" (sample: Sample, schedule: Schedule) {
  got = ending(() => {
    report = schedule.solve(sample)
    (report.result, report.collected.spans)
  })

  expect got == sample.expected()
}

// Generated cases seldom have a later failure that's met sooner, so this tries many that do.
test "the first failure is reported even if later ones were recorded before it" {
  shape = each(Shape.all)
  var overtaken = 0
  for seed in 0..150 {
    sample = Sample { forks: 60, shape, seed: u8(seed), faults: 6 }
    schedule = Schedule { threads: 8, beat: 1, slowness: seed % 2, seed: u8(seed) }
    got = ending(() => {
      report = schedule.solve(sample, (edit agenda, outcome) => {
        if agenda.failure is not none
            and outcome.ending is :failed(_)
            and agenda.order.has(outcome.segment) {
          overtaken += 1
        }

        agenda.record(outcome)
      })

      (report.result, report.collected.spans)
    })

    expect got == sample.expected()
  }

  // In a tree that leans right, an earlier segment is a single leaf, and is seldom overtaken.
  expect overtaken > 0 or shape == :leaning_right
}

type Trap = root | countdown(Int) | endless | leaf
data Sprung {}

test "a failure stops later branches that would never end" (schedule: Schedule) {
  expect schedule.run(
    Trap.root,
    Discarded {},
    (trap, _) => match trap {
      :root => :fork(:countdown(50), :endless)
      :countdown(0) => fail Sprung {}
      :countdown(n) => :fork(:leaf, :countdown(n - 1))
      :endless => :fork(:endless, :endless)
      :leaf => :done(())
    },
    (_, _) => (),
  ) fails Sprung {}
}

type ChainAgenda = Agenda<Int, Int, List<Int>, Sprung>
type ChainJob = Job<Int, Int, List<Int>>

// The job that a new agenda takes to be running.
fn first_job<P: Owned, R: Owned, A: Accumulator>(take problem: P, beat: Int) -> Job<P, R, A> {
  Job.new(first_segment, :start(Branch { problem, joins: 0 }), beat)
}

// What was seen while jobs took turns.
data Turns {
  jobs: Int = 0,
  calls: Int = 0,
  most_paused: Int = 0,
  // The most workers that were running or paused at once.
  most_workers: Int = 0,
}

// Takes every job that it can, and does them in turn, until there are none or it has done
// `most_jobs`. That's what `parallel.work_through` does if `threads` is far more than can really
// run.
fn take_turns<P: Owned, R: Owned, A: Accumulator, E: Owned>(
  edit agenda: Agenda<P, R, A, E>,
  take first: Job<P, R, A>,
  spare: A?,
  split: Split<P, R, A, E>,
  join: Join<R, E>,
  most_jobs: Int = Int.max_value(),
) -> Turns {
  var queue = Deque<Job<P, R, A>>(), turns = Turns {}
  queue.push_back(first)
  while turns.jobs < most_jobs and queue.pop_front() is some(job) {
    outcome = job.perform(spare, split, join)
    turns.jobs += 1
    turns.calls += outcome.calls
    agenda.record(outcome)
    while agenda.next_job() is some(next) { queue.push_back(next) }
    turns.most_paused = max(turns.most_paused, agenda.paused.size)
    turns.most_workers = max(turns.most_workers, queue.size + agenda.paused.size)
  }

  turns
}

// Does a job in a chain that leans left, whose leaves either all fail or are all counted.
fn perform_in_chain(take job: ChainJob, leaves_fail: Bool) -> Outcome<Int, Int, List<Int>, Sprung> {
  job.perform(
    List<Int>(),
    (n, _) => if n > 1 { :fork(n - 1, 1) } else if leaves_fail { fail Sprung {} } else { :done(1) },
    (a, b) => a + b,
  )
}

// These are all the ways in which an offer can end.
type Fate = taken_back | dropped | moves | moves_and_fails

// If any call's time grows with the number of segments, this runs far past a test's limits.
test "offers that have piled up are dealt with quickly, whatever becomes of them" {
  fate = each(Fate.all)
  leaves_fail = fate is :dropped | :moves_and_fails
  offers = 400_000

  var agenda = ChainAgenda.new(Int.max_value(), :fixed(1))
  var first: ChainJob = first_job(offers + 1, 1)
  for _ in 0..offers {
    agenda.record(perform_in_chain(first, leaves_fail))
    first = agenda.next_job() else panic("the first segment has a leaf left")
  }

  expect agenda.offers.size == offers

  // The offers move if the first leaf is so slow that it ends last.
  is_slow = fate is :moves | :moves_and_fails
  while is_slow and agenda.next_job() is some(job) {
    agenda.record(perform_in_chain(job, leaves_fail))
  }

  agenda.record(perform_in_chain(first, leaves_fail))
  while agenda.next_job() is some(job) { agenda.record(perform_in_chain(job, leaves_fail)) }

  // The oldest offer moves first. It's the last in order, so its failure drops none of the others.
  // One that succeeds is parked, so those stop at the limit for two threads, and the rest go back.
  expect agenda.sharing.moved == match fate {
    :taken_back | :dropped => 0
    :moves => 31
    :moves_and_fails => offers
  }

  if leaves_fail {
    expect agenda.into_report() fails Sprung {}
  } else {
    expect agenda.into_report()?.result == offers + 1
  }
}

type Lean = even | left | right | zigzag

// A tree of blocks, each of which is a tree of leaves. So it may be a chain of balanced trees, a
// balanced tree of chains, and so on.
data Nested { outer: Lean, inner: Lean, block: Int where 1 <= it <= 900 }

const nested_leaves = 1800

fn Nested.split(self, span: Span) -> Step<Span, Span> {
  if span.size() == 1 { return :done(span) }
  (lean, unit) = if span.size() > @block { (@outer, @block) } else { (@inner, 1) }
  units = span.size().ceil_div(unit)
  first_units = match lean {
    :even => units / 2
    :left => units - 1
    :right => 1
    :zigzag => if units % 2 == 0 { 1 } else { units - 1 }
  }

  span.fork(first_units * unit)
}

fn join_neighbors(first: Span, second: Span) -> Span {
  if first.end != second.start { panic("these aren't neighbors") }
  Span { start: first.start, end: second.end }
}

type NestedAgenda = Agenda<Span, Span, List<Int>, Sprung>

fn Nested.perform(
  self,
  take job: Job<Span, Span, List<Int>>,
) -> Outcome<Span, Span, List<Int>, Sprung> {
  job.perform(
    List<Int>(),
    (span, edit out) => {
      if span.size() == 1 { out.add(span.start) }
      @split(span)
    },
    (first, second) => join_neighbors(first, second),
  )
}

// Whether a sequential run would have work to do before it came to this segment.
fn has_work_before(agenda: NestedAgenda, segment: SegmentId) -> Bool {
  earlier = agenda.order.before(segment) else return false
  not agenda.parked.has(earlier) or has_work_before(agenda, earlier)
}

// Runs as far ahead as it can, since the job that a sequential run would do next ends only when no
// other is running. It checks README.md's limits at every step, and the answer at the end.
fn Schedule.expect_limits(self, tree: Nested, asks_for_more_threads: Bool) {
  threads = if asks_for_more_threads { Int.max_value() } else { @threads }
  beat = @beat + @padding.calls
  var pacer = Pacer.new(), rng = random.new(@seed)
  if @paced is some(:leaping) { pacer.note_slowness(threads) }
  var agenda = NestedAgenda.new(threads, if @paced is none { :fixed(beat) } else { :paced(pacer) })
  root = Span { start: 0, end: nested_leaves }
  var running: List<Job<Span, Span, List<Int>>> = [first_job(root, beat)]
  while not running.is_empty() {
    var chosen = rng.below(running.size)
    if not has_work_before(agenda, running[chosen].segment) { chosen = (chosen + 1) % running.size }
    is_ahead = has_work_before(agenda, running[chosen].segment)
    outcome = tree.perform(running.swap_remove(chosen))
    if is_ahead and outcome.ending is :progressed(progress) {
      match progress {
        :out_of_calls(worker) | :too_deep(worker) => expect worker.depth() <= 256
        :finished(part) => expect part.depth() <= 256 and part.pieces() <= 256
      }
    }

    // Other offers are branches that a sequential run would have on its stack.
    offers_before = agenda.offers.size
    agenda.record(outcome)
    if is_ahead {
      expect agenda.offers.size <= max(offers_before, 16 * @threads)
    }

    while running.is_empty() or (running.size < @threads and rng.below(5) >= @slowness) {
      running.push(agenda.next_job() else break)
    }

    // Each of these has an accumulator of its own.
    expect running.size + agenda.ready.size + agenda.parked.size + agenda.paused.size
      <= 16 * @threads
  }

  report = agenda.into_report() else panic("it has no limit")
  expect report.result == root and report.collected == List.filled_by(nested_leaves, i => i)
}

test "running ahead keeps to its limits in any tree, and the run still ends" (
  tree: Nested,
  schedule: Schedule,
  asks_for_more_threads: Bool,
) {
  schedule.expect_limits(tree, asks_for_more_threads)
}

test "running ahead keeps to its limits in chains of every kind, and in trees of them" {
  tree = Nested { outer: each(Lean.all), inner: each(Lean.all), block: each(9, 600) }
  Schedule { threads: 4, beat: 1, slowness: 0, seed: 0 }.expect_limits(tree, each(false, true))
}

test "a paced run keeps to those limits too" {
  tree = Nested { outer: each(Lean.all), inner: each(Lean.all), block: each(9, 600) }
  paced_schedule(:leaping).expect_limits(tree, each(false, true))
}

test "running ahead has a limit even if any number of jobs can be taken at once" {
  var agenda = ChainAgenda.new(Int.max_value(), :fixed(1))
  turns = take_turns(
    edit agenda,
    first_job(0, 1),
    List<Int>(),
    (n, _) => :fork(n, n),
    (a, b) => a + b,
    most_jobs: 20_000,
  )
  expect turns.jobs == 20_000  // An endless tree always has a job.
  expect turns.most_workers == 4096
}

// Does a job in a tree whose first branch is one leaf, and whose second is split in halves.
fn perform_after_leaf(take job: ChainJob, leaves: Int) -> Outcome<Int, Int, List<Int>, Sprung> {
  job.perform(
    List<Int>(),
    (n, edit out) => {
      if n > 1 {
        return if n > leaves { :fork(1, leaves) } else { :fork(n / 2, n - n / 2) }
      }

      out.add(n)
      :done(1)
    },
    (a, b) => a + b,
  )
}

// Does all of the second branch that it can before the first leaf. Each job takes one round, and
// `look` sees the agenda after each. Returns how many rounds that took.
fn work_during_slow_leaf(leaves: Int, threads: Int, look: fn(ChainAgenda)) -> Int {
  var agenda = ChainAgenda.new(threads, :fixed(1)), rounds = 0
  agenda.record(perform_after_leaf(first_job(leaves + 1, 1), leaves))
  slow = agenda.next_job() else panic("the first segment has its leaf left")
  loop {
    var running = List<ChainJob>()
    while running.size < threads - 1 and agenda.next_job() is some(job) { running.push(job) }
    if running.is_empty() { break }
    for job in take running { agenda.record(perform_after_leaf(job, leaves)) }
    look(agenda)
    rounds += 1
  }

  expect agenda.offers.is_empty() and agenda.paused.is_empty()  // Nothing is left to split.
  agenda.record(perform_after_leaf(slow, leaves))
  while agenda.next_job() is some(job) { agenda.record(perform_after_leaf(job, leaves)) }
  report = agenda.into_report() else panic("it has no limit")
  expect report.result == leaves + 1 and report.collected.size == leaves + 1
  rounds
}

test "the other threads keep busy during a slow leaf" {
  // Three threads need 4,000 rounds for the 11,999 calls of `split`.
  expect work_during_slow_leaf(6000, 4, _ => {}) < 4200
}

test "a list's pieces don't gather in one part during a slow leaf" {
  var most = 0
  _ = work_during_slow_leaf(6000, 200, agenda => {
    for _, part in agenda.parked { most = max(most, part.pieces()) }
  })

  expect 128 < most <= 256
}

type Pit = root | countdown(Int) | descent(Int) | leaf
data Fell { is_deep: Bool }

// The second branch is paused long before the first ends, and fails only at its very bottom.
test "a paused branch is dropped if an earlier one fails, and otherwise goes on" (
  schedule: Schedule,
  first_fails: Bool,
) {
  expect schedule.run(
    Pit.root,
    Discarded {},
    (pit, _) => match pit {
      :root => :fork(:countdown(1000), :descent(600))
      :countdown(0) => if first_fails { fail Fell { is_deep: false } } else { :done(()) }
      :countdown(n) => :fork(:countdown(n - 1), :leaf)
      :descent(0) => fail Fell { is_deep: true }
      :descent(n) => :fork(:descent(n - 1), :leaf)
      :leaf => :done(())
    },
    (_, _) => (),
  ) fails fell and fell.is_deep != first_fails
}

test "a worker that's too deep goes on, whether the work before it ends earlier or later" {
  first_ends_earlier = each(false, true)
  tree = Nested { outer: :right, inner: :left, block: 900 }
  root = Span { start: 0, end: nested_leaves }
  var agenda = NestedAgenda.new(2, :fixed(10_000))
  agenda.record(tree.perform(first_job(root, 1)))

  first = tree.perform(agenda.next_job() else panic("the first half is ready"))
  var second = tree.perform(agenda.next_job() else panic("the second half is on offer"))
  while second.ending is :progressed(:out_of_calls(_)) and second.rest_of_beat > 0 {
    agenda.record(second)
    second = tree.perform(agenda.next_job() else panic("the second half carries on"))
  }

  expect first.ending is :progressed(:finished(_)) and second.ending is :progressed(:too_deep(_))

  (earlier, later) = if first_ends_earlier { (first, second) } else { (second, first) }
  agenda.record(earlier)
  agenda.record(later)
  while agenda.next_job() is some(job) { agenda.record(tree.perform(job)) }

  // Stopping partway through a beat isn't a heartbeat.
  report = agenda.into_report() else panic("it has no limit")
  expect report.result == root and report.sharing.heartbeats == 1
}

fn paced_schedule(time: Time, slowness: Int = 0, seed: u8 = 0) -> Schedule {
  Schedule { threads: 4, beat: 1, slowness, seed, paced: time }
}

test "under any clock, joins are grouped as the forks were" {
  schedule = paced_schedule(each(Time.all), each(0..=4), u8(each(0..10)))
  report = schedule.run<Span, Int, Discarded, Sprung>(
    Span { start: 0, end: 8 },
    Discarded {},
    (span, _) => match span.halve() {
      :done(n) => :done(n * n * n)
      :fork(first, second) => :fork(first, second)
    },
    (a, b) => a - b,
  )

  expect report.result == -48
}

test "under any clock, my accumulator keeps its setting and what it started with" {
  start = Best { k: 3, kept: [2_000_000] }
  best = collect_million(start, (edit out, n) => out.add(n), each(Time.all))
  expect best.kept == [2_000_000, 999_999, 999_998]
}

data BadLeaf { at: Int }

test "under any clock, the earlier of two failures is reported" {
  expect paced_schedule(each(Time.all), each(0..=4), u8(each(0..10))).run(
    Span { start: 0, end: 2000 },
    Discarded {},
    (span, _) => match span.halve() {
      :done(n) if n is 999 | 1000 => fail BadLeaf { at: n }
      step => step
    },
    (a, b) => a + b,
  ) fails BadLeaf { at: 999 }
}

type HalvesAgenda = Agenda<Span, Int, Discarded, Sprung>

fn Schedule.sum_halves(
  self,
  leaves: Int,
  record: Record<Span, Int, Discarded, Sprung> = just_record,
) -> Sharing {
  root = Span { start: 0, end: leaves }
  report = @run(root, Discarded {}, (span, _) => span.halve(), (a, b) => a + b, record)
  expect report.result == leaves * (leaves - 1) / 2
  report.sharing
}

test "a branch that moves has a heartbeat after one call, however the run began" {
  var moves = 0
  _ = paced_schedule(each(Time.all), each(0, 3)).sum_halves(500_000, (edit agenda, outcome) => {
    agenda.record(outcome)
    var emptied = copy agenda
    while emptied.next_job() is some(job) {
      expect agenda.tempo is :paced(_) and (job.rest_of_beat == 1 or job.work is not :start(_))
      moves += Int(job.work is :start(_))
    }
  })

  expect moves > 3
}

test "a slow start doesn't keep beats short, whether or not threads come" {
  schedule = paced_schedule(:leaping, each(0, 4))
  sharing = schedule.sum_halves(4_000_000)

  // The 8 million calls need 488 beats, and the slow start pays for about 2,000 more.
  expect 488 <= sharing.heartbeats < 5000
}

test "a cheap chain doesn't go from thread to thread at every link" {
  report = paced_schedule(each(Time.all)).run<Span, Int, Discarded, Sprung>(
    Span { start: 0, end: 900_000 },
    Discarded {},
    (span, _) => if span.size() > 3 { span.fork(3) } else { span.halve() },
    (a, b) => a + b,
  )

  expect 0 < report.sharing.moved <= report.sharing.heartbeats < 1500
}

// A beat that's cut short by the end of its branch isn't counted, so the run makes more than that.
test "a cheap run needs no other thread until its whole beats come to 131,072 calls" {
  schedule = paced_schedule(:still)
  short = schedule.sum_halves(65_536)
  expect short.heartbeats >= 7 and short.moved == 0
  expect schedule.sum_halves(200_000).moved > 0
}

// Each block is taken back in turn, and the last is one that the clock finds slow.
test "a run that turns slow while it's alone calls in the other threads, which share what's left" {
  blocks = each(1, 2, 6)
  var still = SteppingClock { step_ms: 0 }
  with Clock = edit still { _ = share_after_blocks(blocks, 1) }

  // The first run's readings all came before the last branch's second call.
  with Clock = SteppingClock { step_ms: 1000, still_for: still.readings } {
    expect share_after_blocks(blocks, 32).moved >= 3
  }
}

// A chain of blocks of 10,000 leaves, and then one of `last` leaves.
fn share_after_blocks(blocks: Int, last: Int) -> Sharing {
  report = solve_paced<Span, Int, Discarded, Sprung>(
    Span { start: 0, end: blocks * 10_000 + last },
    Discarded {},
    4,
    none,
    (span, _) => split_blocks(span),
    (a, b) => a + b,
    (started, spare) => paced_schedule(:still)
      .work_through(started, spare, (span, _) => split_blocks(span), (a, b) => a + b),
  ) else panic("it has no limit")

  report.sharing
}

fn split_blocks(span: Span) -> Step<Span, Int> {
  if span.size() > 10_000 { span.fork(10_000) } else { span.halve() }
}

test "cheap work isn't cut into tiny pieces if any number of jobs can be taken at once" {
  var agenda = HalvesAgenda.new(Int.max_value(), :paced(Pacer.new()))
  first = first_job<Span, Int, Discarded>(Span { start: 0, end: 500_000 }, 1)
  _ = take_turns(edit agenda, first, Discarded {}, (span, _) => span.halve(), (a, b) => a + b)
  expect agenda.into_report() is some(report) and report.sharing.heartbeats < 3000
}

fn Schedule.expect_ending_within(self, sample: Sample, limit: Limit) {
  got = ending(() => {
    report = try @run_within(
      limit,
      sample.root(),
      List<Span>(),
      (span, edit out) => sample.visit(span, edit out),
      (first, second) => sample.join(first, second),
    )

    some((report.result, report.collected))
  })

  expect got == sample.expected_within(limit)
}

test "any schedule gives up just if a sequential run needs more calls than the limit" (
  sample: Sample,
  schedule: Schedule,
  other: u8,
) {
  for limit in [sample.calls() - 1, sample.calls(), other, Int.max_value()] {
    schedule.expect_ending_within(sample, limit)
  }
}

// Here threads often meet failures beyond the limit, and often use it up before one within it.
test "every limit has the sequential ending, in trees of every shape" {
  shape = each(Shape.all)
  paced: Time? = if each(false, true) { :leaping } else { none }
  for seed in 0..30 {
    sample = Sample { forks: 40, shape, seed: u8(seed), faults: u8(seed % 5) }
    schedule = Schedule {
      threads: 8,
      beat: 1 + seed % 3,
      slowness: seed % 2,
      seed: u8(seed),
      paced,
    }

    for limit in 0..=82 { schedule.expect_ending_within(sample, limit) }
  }
}

test "a limit that's just enough leaves the work shared as it was" (
  drawn: Sample,
  schedule: Schedule,
) {
  sample = Sample { ..drawn, faults: 0 }
  limited = schedule.run_within(
    sample.calls(),
    sample.root(),
    Visited {},
    (span, _) => sample.split(span),
    (first, second) => sample.join(first, second),
  )

  expect limited?.sharing == schedule.solve(sample).sharing
}

type Search = both(Lean) | leaves(Span) | endless(Lean) | leaf

fn Search.split(self, bad: Int?) -> Step<Search, Int> fails BadLeaf {
  match self {
    :both(lean) => :fork(:leaves(Span { start: 0, end: 500 }), :endless(lean))
    :leaves(span) => match span.halve() {
      :done(n) => if n == bad { fail BadLeaf { at: n } } else { :done(1) }
      :fork(first, second) => :fork(:leaves(first), :leaves(second))
    }
    :endless(:even) => :fork(self, self)
    :endless(:left) => :fork(self, :leaf)
    :endless(:right) => :fork(:leaf, self)
    :endless(:zigzag) => :fork(:leaves(Span { start: 1000, end: 1300 }), self)
    :leaf => :done(1)
  }
}

// Leaf 499 is call number 1,000, and what comes after it would never end.
fn Schedule.search(self, limit: Limit, lean: Lean, bad: Int?) -> Int? fails BadLeaf {
  report = try @run_within(
    limit,
    Search.both(lean),
    Discarded {},
    (search, _) => search.split(bad),
    (a, b) => a + b,
  )

  report.result
}

test "an endless branch neither outlasts the limit nor uses it up before a failure" (
  schedule: Schedule,
  lean: Lean,
) {
  expect schedule.search(3000, lean, none) is none
  expect schedule.search(999, lean, 499) is none
  expect schedule.search(1000, lean, 499) fails BadLeaf { at: 499 }
}

test "a run gives up soon even if any number of jobs can be taken at once" {
  limit = 100_000
  var agenda = Agenda<Int, Int, List<Int>, Sprung>.new(Int.max_value(), :fixed(100), limit)
  turns = take_turns(
    edit agenda,
    first_job(90, 100),
    List<Int>(),
    (n, _) => if n < 2 { :done(n) } else { :fork(n - 1, n - 2) },
    (a, b) => a + b,
  )

  // There's the limit itself, that again for each of 32 jobs, and a beat for each of the others.
  expect agenda.into_report() is none and turns.calls <= 33 * limit + 4096 * 100
}

// The second half uses up the limit, so most of the first half's workers have to wait their turn.
test "a failure within the limit is met even if workers before it had to wait" {
  limit = each(3999, 4000)
  var agenda = Agenda<Span, Int, Discarded, BadLeaf>.new(Int.max_value(), :fixed(5), limit)
  turns = take_turns(
    edit agenda,
    first_job(Span { start: 0, end: 4000 }, 5),
    Discarded {},
    (span, _) => match span.halve() {
      :done(1999) => fail BadLeaf { at: 1999 }
      step => step
    },
    (a, b) => a + b,
  )

  expect turns.most_paused > 0
  if limit == 4000 {
    expect agenda.into_report() fails BadLeaf { at: 1999 }
  } else {
    expect agenda.into_report() is none
  }
}

// Any segment that's ahead may turn out not to count, and can't be stopped until its job ends.
test "in one job, a branch that's ahead makes at most 16 calls, or three times all that it has made" (
  tree: Nested,
  schedule: Schedule,
) {
  var made = Map<SegmentId, Int>()
  _ = schedule.run<Span, Span, Discarded, Sprung>(
    Span { start: 0, end: nested_leaves },
    Discarded {},
    (span, _) => tree.split(span),
    (first, second) => join_neighbors(first, second),
    (edit agenda, outcome) => {
      Outcome { segment: id, calls, .. } = outcome
      :progressed(progress) = outcome.ending else panic("nothing fails")
      before = made.get(id) else 0
      expect calls <= max(16, 3 * before) or not agenda.is_ahead(id)
      made[id] = if progress is :finished(_) { 0 } else { before + calls }
      agenda.record(outcome)
    },
  )
}

test "a branch that moves has its heartbeats after exactly 100 calls, 200 and so on" (
  schedule: Schedule,
) {
  var made = Map<SegmentId, Int>()
  root = Span { start: 0, end: 3000 }
  report = solve<Span, Int, Discarded, Sprung>(
    root,
    Discarded {},
    schedule.threads,
    100,
    none,
    (span, _) => span.halve(),
    (a, b) => a + b,
    (started, spare) => {
      schedule.work_through(
        started,
        spare,
        (span, _) => span.halve(),
        (a, b) => a + b,
        (edit agenda, outcome) => {
          Outcome { segment: id, calls, .. } = outcome
          :progressed(progress) = outcome.ending else panic("nothing fails")
          (before, was) = (made.get(id) else 0, agenda.sharing)
          is_finished = progress is :finished(_)
          made[id] = if is_finished { 0 } else { before + calls }
          is_due = not is_finished and (before + calls) % 100 == 0
          agenda.record(outcome)

          // No job runs past a heartbeat, and there are none in between.
          expect before % 100 + calls <= 100
          expect agenda.sharing.heartbeats == was.heartbeats + Int(is_due)
          expect agenda.sharing.offered == was.offered or is_due
        },
      )
    },
  )

  expect report?.result == 3000 * 2999 / 2
}

test "the offers that stood while a paced run was alone move one heartbeat apart" {
  var jobs_at_once = List<Int>()
  _ = paced_schedule(:still).sum_halves(1_000_000, (edit agenda, outcome) => {
    is_first = outcome.segment == first_segment
    if is_first { jobs_at_once.push(agenda.running) }
    agenda.record(outcome)
  })

  expect jobs_at_once[..3] == [2, 3, 4]
}
