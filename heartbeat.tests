import ./tests/samples { Sample, Span, ending }

type Few = Int where 1 <= it <= 9

const runner = Runner { threads: 4 }

test "fib" {
  expect runner.run(20, n => if n < 2 { :done(n) } else { :fork(n - 1, n - 2) }, (a, b) => a + b)
    == 6765
}

test "run ends as plain recursion does" (sample: Sample, threads: Few, beat: Few) {
  got = ending(
    () => Runner { threads, beat }.run(
      sample.root(),
      span => sample.split(span),
      (first, second) => sample.join(first, second),
    )
  )

  var visited = List<Span>()
  expect got == ending(() => sample.recurse(sample.root(), edit visited))
}

test "results and errors are the same at the default beat" (sample: Sample) {
  got = ending(
    () => runner.run(sample.root(), span => sample.split(span), (a, b) => sample.join(a, b))
  )

  var visited = List<Span>()
  expect got == ending(() => sample.recurse(sample.root(), edit visited))
}

test "a tree may be far deeper than the native stack" {
  leans_left = each(true, false)
  leaves = runner.run(
    200_000,
    n => if n == 1 { :done(1) } else if leans_left { :fork(n - 1, 1) } else { :fork(1, n - 1) },
    (a, b) => a + b,
  )

  expect leaves == 200_000
}

test "a list is in the order of plain recursion" (sample: Sample, threads: Few, beat: Few) {
  got = ending(() => {
    report = Runner { threads, beat }.run_and_collect(
      sample.root(),
      List<Span>(),
      (span, edit out) => {
        out.add(span)
        sample.split(span)
      },
      (first, second) => sample.join(first, second),
    )

    (report.result, report.collected)
  })

  expect got == sample.expected()
}

test "a text keeps what it started with, and a fork's words come before its branches'" {
  text = runner.collect(3, Text("calls:"), (n, edit out) => {
    out.add(" {n}")
    if n < 2 { :done } else { :fork(n - 1, n - 2) }
  })

  expect text == "calls: 3 2 1 0 1"
}
