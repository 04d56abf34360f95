import ../support/trees { Shape, Span }
import ../tests/samples { Sample, Solved, ending }

type SampleWorker = Worker<Span, Solved, List<Span>>
type SamplePart = Part<Solved, List<Span>>

fn Sample.advance(
  self,
  take worker: SampleWorker,
  beat: Int,
) -> Progress<Span, Solved, List<Span>> {
  var calls = 0
  @advance_and_count(worker, beat, edit calls)
}

fn Sample.advance_and_count(
  self,
  take worker: SampleWorker,
  beat: Int,
  edit calls: Int,
) -> Progress<Span, Solved, List<Span>> {
  worker.advance(
    beat,
    edit calls,
    Int.max_value(),
    (span, edit out) => @visit(span, edit out),
    (first, second) => @join(first, second),
  )
}

fn Sample.walk(self, take worker: SampleWorker) -> SamplePart {
  :finished(part) = @advance(worker, 1000) else panic("no sample has so many steps")
  part
}

test "a worker shares the branch nearest the root, and never the one that it's on" {
  sample = Sample { forks: 7, shape: :balanced, seed: 0, faults: 0 }
  start = SampleWorker.new(Branch { problem: sample.root(), joins: 0 }, [])
  :out_of_calls(paused) = sample.advance(start, 3) else panic("it has more than three steps")
  var worker = paused.value
  expect worker.share_oldest() == Branch { problem: Span { start: 4, end: 8 }, joins: 1 }
  expect worker.share_oldest() == Branch { problem: Span { start: 2, end: 4 }, joins: 1 }
  expect worker.share_oldest() == Branch { problem: Span { start: 1, end: 2 }, joins: 1 }
  expect worker.share_oldest() is none
  expect sample.walk(worker).gathered.last() == Span { start: 0, end: 1 }
}

test "a shared branch can be rejoined or taken back" (drawn: Sample, beat: u8, moves: Bool) {
  sample = Sample { ..drawn, faults: 0 }
  start = SampleWorker.new(Branch { problem: sample.root(), joins: 0 }, [])
  :out_of_calls(paused) = sample.advance(start, beat) else return
  var worker = paused.value
  branch = worker.share_oldest() else return
  kept = sample.walk(worker)
  whole = if moves {
    moved = sample.walk(Worker.new(branch, []))
    kept.rejoin(moved, true, (first, second) => sample.join(first, second))
  } else {
    sample.walk(kept.resume(branch))
  }

  expect sample.expected() == :gave(whole.into_whole())
}

// An accumulator that combines what it's given, and doesn't say `only_concatenates`.
data Total { sum: Int }

Total is Accumulator {
  Item = Int
  fn empty(self) -> Total { Total { sum: 0 } }
  fn add(edit self, take item: Int) { @sum += item }
  fn append(edit self, take later: Total) { @sum += later.sum }
}

fn piece<A: Accumulator>(take gathered: A) -> Part<(), A> {
  Part { results: [], newest: (), joins_owed: 0, held: [], gathered }
}

// Rejoins two parts that don't start the run.
fn rejoined<A: Accumulator>(take earlier: Part<(), A>, take later: Part<(), A>) -> Part<(), A> {
  earlier.rejoin(later, false, (_, _) => ())
}

test "an accumulator that combines is appended at once, and never held back" {
  part = rejoined(piece(Total { sum: 1 }), piece(Total { sum: 2 }))
  expect part.held == [] and part.gathered == Total { sum: 3 }
}

test "a List's pieces are held back until they meet the first part" {
  middle = rejoined(piece([2].list()), piece([3].list()))
  expect middle.held == [[2]] and middle.gathered == [3]
  whole = piece([1].list()).rejoin(middle, true, (_, _) => ())
  expect whole.held == [] and whole.gathered == [1, 2, 3]
}

test "a Text's pieces are held back until they meet the first part" {
  middle = rejoined(piece(Text("b")), piece(Text("c")))
  expect middle.held == ["b"] and middle.gathered == "c"
  whole = piece(Text("a")).rejoin(middle, true, (_, _) => ())
  expect whole.held == [] and whole.gathered == "abc"
}

// The plain worker, which never dives: every fork goes on its stack.
fn Sample.advance_plainly(
  self,
  take start: SampleWorker,
  beat: Int,
  edit calls: Int,
) -> Progress<Span, Solved, List<Span>> {
  var worker = start
  for _ in 0..beat {
    Branch { problem, joins } = worker.current
    worker.gathered.push(problem)
    calls += 1
    worker.age += 1
    match @split(problem) {
      :fork(first, second) => {
        worker.waiting.push(Branch { problem: second, joins: joins + 1 })
        worker.current = Branch { problem: first, joins: 0 }
      }
      :done(value) => {
        var newest = value, joins_owed = joins
        while joins_owed > 0 and worker.results.pop() is some(earlier) {
          newest = @join(earlier, newest)
          joins_owed -= 1
        }

        worker.current = worker.waiting.take_newest() else {
          Worker { results, held, gathered, .. } = worker
          return :finished(Part { results, newest, joins_owed, held, gathered })
        }

        worker.results.push(newest)
      }
    }
  }

  :out_of_calls(Box.of(worker))
}

// Compares the two, and their counts of calls, after every beat, or up to their failure.
fn Sample.expect_plain_beats(self, beat: Int, shares: Bool) {
  var worker = SampleWorker.new(Branch { problem: @root(), joins: 0 }, [])
  loop {
    var calls = 0, plain_calls = 0
    expected = ending(() => @advance_plainly(worker, beat, edit plain_calls))
    expect ending(() => @advance_and_count(worker, beat, edit calls)) == expected
    expect calls == plain_calls
    :gave(:out_of_calls(paused)) = expected else return
    worker = paused.value
    if shares { _ = worker.share_oldest() }
  }
}

test "dives leave a worker as plain steps do" (sample: Sample, extra: u8, shares: Bool) {
  sample.expect_plain_beats(dive.most_splits + Int(extra), shares)
}

test "dives stop at the heartbeat, in large trees of every shape" {
  sample = Sample {
    forks: each(u8(31), 32, 255),
    shape: each(Shape.all),
    seed: 1,
    faults: each(0, 1),
  }

  sample.expect_plain_beats(dive.most_splits + each(-1, 0, 1, 2, 37, 1000), each(false, true))
}
