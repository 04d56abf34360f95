import ./tests/samples { Sample, ending }

type ShortBeat = Int where 1 <= it <= 9

test "fib" {
  expect run(20, n => if n < 2 { :done(n) } else { :fork(n - 1, n - 2) }, (a, b) => a + b) == 6765
}

test "run ends as plain recursion does" (sample: Sample, beat: ShortBeat) {
  got = ending(
    () => run(
      sample.root(),
      span => sample.split(span),
      (first, second) => sample.join(first, second),
      Options { beat },
    )
  )

  expect got == ending(() => sample.recurse(sample.root()))
}

test "a tree may be far deeper than the native stack" {
  leans_left = each(true, false)
  leaves = run(
    200_000,
    n => if n == 1 { :done(1) } else if leans_left { :fork(n - 1, 1) } else { :fork(1, n - 1) },
    (a, b) => a + b,
  )

  expect leaves == 200_000
}
