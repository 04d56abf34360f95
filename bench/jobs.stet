// The benchmark's jobs, written as a caller would write them. Each is split down to single items.

import heartbeat { Visit }
import ../support/either { Either }
import ../support/slowness { slow_one }

data Span { start: Int, end: Int }

fn Span.size(self) -> Int { @end - @start }

fn Span.halves(self) -> (Span, Span) {
  middle = @start + @size() / 2
  (Span { start: @start, end: middle }, Span { start: middle, end: @end })
}

pub fn fib(n: Int, runner: Either) -> Int {
  runner.run(n, k => if k < 2 { :done(k) } else { :fork(k - 1, k - 2) }, (a, b) => a + b)
}

pub fn sum(numbers: [Int], runner: Either) -> Int {
  runner.run(
    Span { start: 0, end: numbers.size },
    span => {
      if span.size() == 1 { return :done(numbers[span.start]) }
      (first, second) = span.halves()
      :fork(first, second)
    },
    (a, b) => a + b,
  )
}

pub fn filter(numbers: [Int], runner: Either) -> List<Int> {
  runner.collect(Span { start: 0, end: numbers.size }, List<Int>(), (span, edit out) => {
    if span.size() > 1 {
      (first, second) = span.halves()
      return :fork(first, second)
    }

    if numbers[span.start] % 7 == 0 { out.add(numbers[span.start]) }
    :done
  })
}

pub fn rows(count: Int, runner: Either) -> Text {
  runner.collect(Span { start: 0, end: count }, Text(""), (span, edit out) => {
    if span.size() > 1 {
      (first, second) = span.halves()
      return :fork(first, second)
    }

    out.add("row {span.start}\n")
    :done
  })
}

pub fn sort(numbers: [Int], runner: Either) -> List<Int> {
  runner.run(
    Span { start: 0, end: numbers.size },
    span => {
      if span.size() == 1 { return :done(copy numbers[span.start..span.end]) }
      (first, second) = span.halves()
      :fork(first, second)
    },
    (first, second) => merge(first, second),
  )
}

pub fn merge(first: [Int], second: [Int]) -> List<Int> {
  var merged = List<Int>(), i = 0, j = 0
  merged.reserve(first.size + second.size)
  while i < first.size and j < second.size {
    takes_second = Int(second[j] < first[i])
    merged.push(min(first[i], second[j]))
    i += 1 - takes_second
    j += takes_second
  }

  merged.extend(first[i..])
  merged.extend(second[j..])
  merged
}

// Some rows of queens. Each mask has a bit for each column of the next row.
pub data Board { taken: u64 = 0, rising: u64 = 0, falling: u64 = 0, untried: u64 }

// Forks into the search with a queen in the first untried column, and the search without one there.
pub fn Board.branch(self, columns: u64) -> Visit<Board> {
  if @untried == 0 { return :done }
  bit = @untried & (0 -% @untried)
  taken = @taken | bit
  rising = (@rising | bit) << 1
  falling = (@falling | bit) >> 1
  :fork(
    Board { taken, rising, falling, untried: columns & ~(taken | rising | falling) },
    Board { ..self, untried: @untried ^ bit },
  )
}

pub fn queens(size: Int, runner: Either) -> Int {
  columns = (u64(1) << size) - 1
  runner.run(
    Board { untried: columns },
    board => match board.branch(columns) {
      :done => :done(Int(board.taken == columns))
      :fork(first, second) => :fork(first, second)
    },
    (a, b) => a + b,
  )
}

// Counts the leaves of a tree that's one long chain, which is too deep for plain recursion.
pub fn chain(leaves: Int, leans_left: Bool, runner: Either) -> Int {
  runner.run(
    leaves,
    n => if n == 1 { :done(1) } else if leans_left { :fork(n - 1, 1) } else { :fork(1, n - 1) },
    (a, b) => a + b,
  )
}

// Some leaves that split in halves, and take `rounds` each.
pub data Leaves { count: Int, rounds: Int = 0 }

pub fn Leaves.halves(self) -> (Leaves, Leaves) {
  (Leaves { ..self, count: @count / 2 }, Leaves { ..self, count: @count - @count / 2 })
}

// Counts the leaves of `first`, and then those of any `second`.
pub fn count_leaves(first: Leaves, second: Leaves?, runner: Either) -> Int {
  // A count of 0 stands for the pair.
  runner.run(
    if second is none { first } else { Leaves { count: 0 } },
    leaves => {
      if leaves.count == 1 { return :done(slow_one(1, leaves.rounds)) }
      (left, right) = if leaves.count == 0 and second is some(rest) {
        (first, rest)
      } else {
        leaves.halves()
      }

      :fork(left, right)
    },
    (a, b) => a + b,
  )
}
