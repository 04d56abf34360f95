// Times plain recursion against this package, on one thread and on all of them. Every problem is
// split right down to single items. An argument sets the beat.

import cores
import heartbeat { Runner }

data Span { start: Int, end: Int }

fn Span.size(self) -> Int { @end - @start }

fn Span.halves(self) -> (Span, Span) {
  middle = @start + @size() / 2
  (Span { start: @start, end: middle }, Span { start: middle, end: @end })
}

// allow(may-not-terminate): n falls with each call, and starts small.
fn plain_fib(n: Int) -> Int {
  if n < 2 { n } else { plain_fib(n - 1) + plain_fib(n - 2) }
}

fn fib(n: Int, runner: Runner) -> Int {
  runner.run(n, k => if k < 2 { :done(k) } else { :fork(k - 1, k - 2) }, (a, b) => a + b)
}

// allow(may-not-terminate): each call halves the list.
fn plain_sum(numbers: [Int]) -> Int {
  require numbers.size >= 1

  if numbers.size == 1 { return numbers[0] }
  plain_sum(numbers[..numbers.size / 2]) + plain_sum(numbers[numbers.size / 2..])
}

fn sum(numbers: [Int], runner: Runner) -> Int {
  runner.run(
    Span { start: 0, end: numbers.size },
    span => {
      if span.size() == 1 { return :done(numbers[span.start]) }
      (first, second) = span.halves()
      :fork(first, second)
    },
    (a, b) => a + b,
  )
}

// allow(may-not-terminate): each call halves the list.
fn plain_filter(numbers: [Int], edit out: List<Int>) {
  if numbers.size > 1 {
    plain_filter(numbers[..numbers.size / 2], edit out)
    plain_filter(numbers[numbers.size / 2..], edit out)
  } else if numbers[0] % 7 == 0 {
    out.push(numbers[0])
  }
}

fn filter(numbers: [Int], runner: Runner) -> List<Int> {
  runner.collect(Span { start: 0, end: numbers.size }, List<Int>(), (span, edit out) => {
    if span.size() > 1 {
      (first, second) = span.halves()
      return :fork(first, second)
    }

    if numbers[span.start] % 7 == 0 { out.add(numbers[span.start]) }
    :done
  })
}

fn merge(first: [Int], second: [Int]) -> List<Int> {
  var merged = List<Int>(), i = 0, j = 0
  merged.reserve(first.size + second.size)
  while i < first.size and j < second.size {
    takes_second = Int(second[j] < first[i])
    merged.push(min(first[i], second[j]))
    i += 1 - takes_second
    j += takes_second
  }

  merged.extend(first[i..])
  merged.extend(second[j..])
  merged
}

// allow(may-not-terminate): each call halves the list.
fn plain_sort(numbers: [Int]) -> List<Int> {
  if numbers.size <= 1 { return copy numbers }
  merge(plain_sort(numbers[..numbers.size / 2]), plain_sort(numbers[numbers.size / 2..]))
}

fn sort(numbers: [Int], runner: Runner) -> List<Int> {
  runner.run(
    Span { start: 0, end: numbers.size },
    span => {
      if span.size() == 1 { return :done(copy numbers[span.start..span.end]) }
      (first, second) = span.halves()
      :fork(first, second)
    },
    (first, second) => merge(first, second),
  )
}

data Disagreement { name: Text }

// Returns the answer, and the best time of three.
fn timed<T: Owned>(work: fn() -> T) -> (T, Duration) {
  var start = Clock.monotonic(), answer = work(), best = Clock.monotonic() - start
  for _ in 0..2 {
    start = Clock.monotonic()
    answer = work()
    best = min(best, Clock.monotonic() - start)
  }

  (answer, best)
}

fn compare<T: Owned + Equal>(name: Str, runner: Runner, plain: fn() -> T, forked: fn(Runner) -> T) {
  (expected, plain_time) = timed(plain)
  (alone, alone_time) = timed(() => forked(Runner { ..runner, threads: 1 }))
  (shared, shared_time) = timed(() => forked(runner))
  if alone != expected or shared != expected { fail Disagreement { name } }
  print_row(name, [plain_time, alone_time, shared_time].map(time => "{time.ms()} ms"))
}

fn print_row(name: Str, cells: [Text]) {
  Console.print(name.pad_end(16) + cells.map(cell => cell.pad_start(12)).join(""))
}

data BadBeat {}

BadBeat is Shown {
  fn text(self) -> Text { "the beat has to be a whole number, 1 or more" }
}

fn parse_beat(word: Str) -> heartbeat.Count? { heartbeat.Count.of(try word.to_int()) }

fn main() {
  var runner = Runner { threads: cores.count() }
  if Env.args() is [word] { runner.beat = parse_beat(word) else fail BadBeat {} }

  many = List.filled_by(100_000_000, i => Int((u64(i) *% 0x9e37_79b9_7f4a_7c15) >> 40))
  fewer = many[..10_000_000]
  print_row("", ["recursion", "1 thread", "{runner.threads} threads"].map(title => Text(title)))
  compare("fib(42)", runner, () => plain_fib(42), chosen => fib(42, chosen))
  compare("sum 100M", runner, () => plain_sum(many), chosen => sum(many, chosen))
  compare(
    "filter 100M",
    runner,
    () => {
      var out = List<Int>()
      plain_filter(many, edit out)
      out
    },
    chosen => filter(many, chosen),
  )

  compare("merge sort 10M", runner, () => plain_sort(fewer), chosen => sort(fewer, chosen))
}
