import ./support/trees { Span }
import ./tests/helpers { Few }
import ./tests/samples { Sample, ending }

const runner = Runner { threads: 4 }

test "fib" {
  expect runner.run(20, n => if n < 2 { :done(n) } else { :fork(n - 1, n - 2) }, (a, b) => a + b)
    == 6765
}

test "run ends as plain recursion does" (sample: Sample, threads: Few, beat: Few) {
  got = ending(
    () => Runner { threads, beat }.run(
      sample.root(),
      span => sample.split(span),
      (first, second) => sample.join(first, second),
    )
  )

  var visited = List<Span>()
  expect got == ending(() => sample.recurse(sample.root(), edit visited))
}

test "results and errors are the same at the default beat" (sample: Sample) {
  got = ending(
    () => runner.run(sample.root(), span => sample.split(span), (a, b) => sample.join(a, b))
  )

  var visited = List<Span>()
  expect got == ending(() => sample.recurse(sample.root(), edit visited))
}

test "a tree may be far deeper than the native stack" {
  leans_left = each(true, false)
  leaves = runner.run(
    200_000,
    n => if n == 1 { :done(1) } else if leans_left { :fork(n - 1, 1) } else { :fork(1, n - 1) },
    (a, b) => a + b,
  )

  expect leaves == 200_000
}

test "a list is in the order of plain recursion" (sample: Sample, threads: Few, beat: Few) {
  got = ending(() => {
    report = Runner { threads, beat }.run_and_collect(
      sample.root(),
      List<Span>(),
      (span, edit out) => sample.visit(span, edit out),
      (first, second) => sample.join(first, second),
    )

    (report.result, report.collected)
  })

  expect got == sample.expected()
}

test "a text keeps what it started with, and a fork's words come before its branches'" {
  text = runner.collect(3, Text("calls:"), (n, edit out) => {
    out.add(" {n}")
    if n < 2 { :done } else { :fork(n - 1, n - 2) }
  })

  expect text == "calls: 3 2 1 0 1"
}

// A chain that leans left, so that a branch is waiting at every heartbeat on the way down. Plain
// recursion would call `split` once for each leaf and once for each fork.
fn share_chain(chosen: Runner, leaves: Int) -> Sharing {
  report = chosen.run_and_collect(
    leaves,
    List<Int>(),
    (n, _) => if n == 1 { :done(1) } else { :fork(n - 1, 1) },
    (a, b) => a + b,
  )

  expect report.result == leaves
  report.sharing
}

test "the first beat and all later ones have the length that I asked for" {
  beat = each(1, 2, 7, 63, 64, 100, 998, 999)

  // The last of the 999 calls ends the run, so no heartbeat follows it.
  expect share_chain(Runner { threads: 1, beat }, 500).heartbeats == 998 / beat
}

test "the default beat is 16,384 calls" {
  expect share_chain(Runner { threads: 1 }, 8192).heartbeats == 0
  expect share_chain(Runner { threads: 1 }, 8193).heartbeats == 1
}

// In a test no other thread takes an offer, so each stands until the chain has been walked.
test "there's one offer for each of my threads but the one that's working" {
  threads = each(1..=9)
  expect share_chain(Runner { threads, beat: 3 }, 100).offered == threads - 1
}

test "the largest Runner works" {
  largest = Int.max_value()
  expect share_chain(Runner { threads: largest, beat: largest }, 100) == Sharing {}
  expect share_chain(Runner { threads: largest, beat: 1 }, 100).offered == 99
}

// Every branch is offered and then taken back. If each has to be searched for among the others,
// this runs far past a test's limit on steps.
test "a long chain is quick with far more threads than can run" {
  sharing = share_chain(Runner { threads: Int.max_value(), beat: 1 }, 400_000)
  expect sharing.offered == 399_999 and sharing.moved == 0
}
