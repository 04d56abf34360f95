import ../tests/samples { Sample, Solved, Span }

type SampleWorker = Worker<Span, Solved, List<Span>>
type SamplePart = Part<Solved, List<Span>>

fn Sample.advance(
  self,
  take worker: SampleWorker,
  beat: Int,
) -> Progress<Span, Solved, List<Span>> {
  worker.advance(
    beat,
    (span, edit out) => {
      out.add(span)
      @split(span)
    },
    (first, second) => @join(first, second),
  )
}

fn Sample.walk(self, take worker: SampleWorker) -> SamplePart {
  :finished(part) = @advance(worker, 1000) else panic("no sample has so many steps")
  part
}

test "a worker shares the branch nearest the root, and never the one that it's on" {
  sample = Sample { forks: 7, shape: :balanced, seed: 0, faults: 0 }
  start = SampleWorker.new(Branch { problem: sample.root(), joins: 0 }, [])
  :heartbeat(paused) = sample.advance(start, 3) else panic("it has more than three steps")
  var worker = paused
  expect worker.share_oldest() == Branch { problem: Span { start: 4, end: 8 }, joins: 1 }
  expect worker.share_oldest() == Branch { problem: Span { start: 2, end: 4 }, joins: 1 }
  expect worker.share_oldest() == Branch { problem: Span { start: 1, end: 2 }, joins: 1 }
  expect worker.share_oldest() is none
  expect sample.walk(worker).gathered.last() == Span { start: 0, end: 1 }
}

test "a shared branch can be rejoined or taken back" (drawn: Sample, beat: u8, moves: Bool) {
  sample = Sample { ..drawn, faults: 0 }
  start = SampleWorker.new(Branch { problem: sample.root(), joins: 0 }, [])
  :heartbeat(paused) = sample.advance(start, beat) else return
  var worker = paused
  branch = worker.share_oldest() else return
  kept = sample.walk(worker)
  whole = if moves {
    moved = sample.walk(Worker.new(branch, []))
    kept.rejoin(moved, (first, second) => sample.join(first, second))
  } else {
    sample.walk(kept.resume(branch))
  }

  expect sample.expected() == :gave(whole.into_whole())
}
