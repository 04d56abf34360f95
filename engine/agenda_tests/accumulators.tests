// Accumulators keep their order and their settings, and are split only when a branch moves.

import ../../support/accumulators { Best, Histogram }
import ../../support/trees { Shape, Span }
import ../../tests/samples { Sample, Solved }
import ../agenda { Report, Sharing }
import ../output { Accumulator, Output }
import ./problems { Sprung, even_tree }
import ./schedule { Schedule, Time, Visited }

// Collects a real List and a real Text, each of which starts with something in it.
fn Schedule.expect_list_and_text(self, sample: Sample) -> Sharing {
  :gave((_, spans)) = sample.expected() else panic("the sample has no faults")
  start = Span { start: -1, end: 0 }
  listed = @run(
    sample.root(),
    [start].list(),
    (span, edit out) => sample.visit(span, edit out),
    (first, second) => sample.join(first, second),
  )

  written = @run(
    sample.root(),
    Text("spans:"),
    (span, edit out) => {
      out.add(" {span.start}→{span.end}")
      sample.split(span)
    },
    (first, second) => sample.join(first, second),
  )

  expect listed.collected == [start].list() + spans
  expect written.collected == "spans:" + spans.map(span => " {span.start}→{span.end}").join("")
  written.sharing
}

test "any schedule rejoins a List and a Text in order" (drawn: Sample, schedule: Schedule) {
  _ = schedule.expect_list_and_text(Sample { ..drawn, faults: 0 })
}

test "a List and a Text are rejoined from many pieces, in trees of every shape" {
  // The beat is odd, since a tree that leans right has no branch waiting after an even count.
  schedule = Schedule { threads: 8, beat: 3, slowness: each(0..3), seed: 0 }
  expect schedule.expect_list_and_text(Sample { ..even_tree, shape: each(Shape.all) }).moved >= 7
}

test "the accumulator is split once for each branch that moves" (
  drawn: Sample,
  schedule: Schedule,
) {
  report = schedule.solve(Sample { ..drawn, faults: 0 })
  expect report.collected.seams == report.sharing.moved
  expect report.sharing.moved <= report.sharing.offered <= report.sharing.heartbeats
}

test "an offer that nobody takes leaves the accumulator whole" {
  report = Schedule { threads: 4, beat: 3, slowness: 4, seed: 0 }.solve(even_tree)
  expect report.sharing.offered >= 3 and report.sharing.moved == 0 and report.collected.seams == 0
}

// Counts the items that rejoining has had to copy.
data Copied { items: Int = 0, copies: Int = 0 }

Copied is Accumulator {
  Item = ()
  fn empty(self) -> Copied { Copied {} }
  fn add(edit self, take _item: ()) { @items += 1 }
  fn append(edit self, take later: Copied) {
    @items += later.items
    @copies += later.copies + later.items
  }
}

test "rejoining a lopsided tree doesn't copy its items over and over" (seed: u8, leans_left: Bool) {
  schedule = Schedule { threads: 4, beat: 3, slowness: 0, seed }
  report = schedule.run<Int, (), Copied, Sprung>(
    1000,
    Copied {},
    (n, edit out) => {
      out.add(())
      if n == 1 { :done(()) } else if leans_left { :fork(n - 1, 1) } else { :fork(1, n - 1) }
    },
    (_, _) => (),
  )

  // In a chain that leans left, the branches that move soon reach their limit.
  expect report.sharing.moved >= if leans_left { 31 } else { 100 }
  expect report.collected.copies <= schedule.threads * report.collected.items
}

// The same as Visited, but like a List it has its pieces held back, and it counts what's copied.
data Concatenated { visited: Visited = Visited {}, copies: Int = 0 }

Concatenated is Accumulator {
  Item = Span
  ProofUnit = Span  // `Sample.visit` asks this of both types.
  fn empty(self) -> Concatenated { Concatenated {} }
  fn add(edit self, take item: Span) { @visited.add(item) }

  fn append(edit self, take later: Concatenated) {
    @copies += later.copies + later.visited.spans.size
    @visited.append(take later.visited)
  }

  fn only_concatenates() -> Bool { true }
}

fn Schedule.expect_one_copy(self, sample: Sample) {
  report = @run(
    sample.root(),
    Concatenated {},
    (span, edit out) => sample.visit(span, edit out),
    (first, second) => sample.join(first, second),
  )

  Concatenated { visited, copies } = report.collected
  expect sample.expected() == :gave((report.result, visited.spans))
  expect visited.seams == report.sharing.moved
  expect copies < visited.spans.size
}

test "pieces that are held back keep their order, and are copied once" (
  drawn: Sample,
  schedule: Schedule,
) {
  schedule.expect_one_copy(Sample { ..drawn, faults: 0 })
}

test "pieces are copied once in large trees of every shape" {
  schedule = Schedule { threads: 8, beat: each(2, 3), slowness: each(0..3), seed: 0 }
  schedule.expect_one_copy(Sample { ..even_tree, shape: each(Shape.all) })
}

// Adds 0 to 999,999 to `start`, split in halves.
fn collect_million<A: Accumulator>(
  take start: A,
  add: pure fn(edit Output<A>, Int),
  paced: Time? = none,
) -> A {
  schedule = Schedule { threads: 4, beat: 1, padding: :for_dives, slowness: 0, seed: 0, paced }
  report = schedule.run<Span, (), A, Sprung>(
    Span { start: 0, end: 1_000_000 },
    start,
    (span, edit out) => {
      if span.size() > 1 { return span.fork(span.size() / 2) }
      add(edit out, span.start)
      :done(())
    },
    (_, _) => (),
  )

  expect report.sharing.moved > 0
  report.collected
}

fn best_of_million(take start: Best) -> List<Int> {
  collect_million(start, (edit out, n) => out.add(n)).kept
}

test "a branch that moves keeps as many of the best as I asked for" {
  expect best_of_million(Best { k: 3 }) == [999_999, 999_998, 999_997]
  expect best_of_million(Best { k: 3, kept: [2_000_000] }) == [2_000_000, 999_999, 999_998]
  expect best_of_million(Best { k: 1 }) == [999_999]
}

test "under any clock, my accumulator keeps its setting and what it started with" {
  start = Best { k: 3, kept: [2_000_000] }
  best = collect_million(start, (edit out, n) => out.add(n), each(Time.all))
  expect best.kept == [2_000_000, 999_999, 999_998]
}

test "a branch that moves has my histogram's bins, and none of its counts" {
  histogram =
    collect_million(Histogram { bins: [5, 0, 0, 0, 0, 0, 0] }, (edit out, n) => out.add(n))
  expect histogram.bins == [142_863].list() + List.filled(6, 142_857)
}

// Keeps the multiples of `step`, in order. Unlike those two, it has its pieces held back.
data Multiples { step: Int where it >= 1, kept: List<Int> }

Multiples is Accumulator {
  Item = Int
  fn empty(self) -> Multiples { Multiples { step: @step, kept: [] } }

  fn add(edit self, take item: Int) {
    if item % @step == 0 { @kept.push(item) }
  }

  fn append(edit self, take later: Multiples) { @kept.append(take later.kept) }
  fn only_concatenates() -> Bool { true }
}

// Compares a run with giving `start` each of the sample's spans in turn, by `add`.
fn Schedule.expect_as_added_directly<A: Accumulator + Copy + Equal>(
  self,
  sample: Sample,
  start: A,
  add: pure fn(edit Output<A>, Span),
) {
  :gave((_, spans)) = sample.expected() else panic("the sample has no faults")
  var direct = Output.new(copy start)
  for span in spans { add(edit direct, span) }

  report = @run(
    sample.root(),
    copy start,
    (span, edit out) => {
      add(edit out, span)
      sample.split(span)
    },
    (first, second) => sample.join(first, second),
  )

  expect report.collected == direct.into_gathered()
}

test "my accumulator ends as on one thread, whatever its setting and whatever it starts with" (
  drawn: Sample,
  schedule: Schedule,
  setting: u8,
  held: List<u8>,
) {
  sample = Sample { ..drawn, faults: 0 }
  numbers = held.map(n => Int(n))

  var best = Best { k: setting }
  for n in numbers { Accumulator.add(edit best, n) }
  schedule.expect_as_added_directly(sample, best, (edit out, span) => out.add(span.end))

  histogram = Histogram { bins: numbers + [Int(setting)] }
  schedule.expect_as_added_directly(sample, histogram, (edit out, span) => out.add(span.end))

  multiples = Multiples { step: Int(setting) + 1, kept: numbers }
  schedule.expect_as_added_directly(sample, multiples, (edit out, span) => out.add(span.end))
}

// Notes how many calls of `empty` lie between the first accumulator and each that's appended to it.
data Descended { generation: Int = 0, appended: List<Int> = [], refuses: Bool = false }

Descended is Accumulator {
  Item = ()

  fn empty(self) -> Descended {
    if @refuses { panic("this run should make no accumulator") }
    Descended { generation: @generation + 1 }
  }

  fn add(edit self, take _item: ()) {}

  fn append(edit self, take later: Descended) {
    @appended.push(later.generation)
    @appended.append(take later.appended)
  }
}

fn Schedule.descend(self, sample: Sample, take start: Descended) -> Report<Solved, Descended> {
  @run(sample.root(), start, (span, _) => sample.split(span), (a, b) => sample.join(a, b))
}

test "each branch that moves gets its accumulator from one spare" (
  drawn: Sample,
  schedule: Schedule,
) {
  report = schedule.descend(Sample { ..drawn, faults: 0 }, Descended {})
  expect report.collected.appended == List.filled(report.sharing.moved, 2)
}

test "there's no spare on one thread, or before the first heartbeat" {
  alone = Schedule { threads: 1, beat: 1, slowness: 0, seed: 0 }
  expect alone.descend(even_tree, Descended { refuses: true }).sharing.heartbeats > 0

  brief = Schedule { ..alone, threads: 4, padding: :for_dives }
  small_tree = Sample { ..even_tree, forks: 35 }
  expect brief.descend(small_tree, Descended { refuses: true }).sharing.heartbeats == 0
}
