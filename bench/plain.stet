// The benchmark's jobs by plain recursion, for their answers and their times.

import ./jobs { Board, Leaves, merge }
import ../support/slowness { slow_one }

// allow(may-not-terminate): n falls with each call, and starts small.
pub fn fib(n: Int) -> Int {
  if n < 2 { n } else { fib(n - 1) + fib(n - 2) }
}

// allow(may-not-terminate): each call halves the list.
pub fn sum(numbers: [Int]) -> Int {
  require numbers.size >= 1

  if numbers.size == 1 { return numbers[0] }
  sum(numbers[..numbers.size / 2]) + sum(numbers[numbers.size / 2..])
}

pub fn filter(numbers: [Int]) -> List<Int> {
  var out = List<Int>()
  add_multiples(numbers, edit out)
  out
}

// allow(may-not-terminate): each call halves the list.
fn add_multiples(numbers: [Int], edit out: List<Int>) {
  if numbers.size > 1 {
    add_multiples(numbers[..numbers.size / 2], edit out)
    add_multiples(numbers[numbers.size / 2..], edit out)
  } else if numbers[0] % 7 == 0 {
    out.push(numbers[0])
  }
}

pub fn rows(count: Int) -> Text {
  var out = ""
  add_rows(0, count, edit out)
  out
}

// allow(may-not-terminate): each call halves the range.
fn add_rows(start: Int, end: Int, edit out: Text) {
  if end - start > 1 {
    middle = start + (end - start) / 2
    add_rows(start, middle, edit out)
    add_rows(middle, end, edit out)
  } else {
    out.add("row {start}\n")
  }
}

// allow(may-not-terminate): each call halves the list.
pub fn sort(numbers: [Int]) -> List<Int> {
  if numbers.size <= 1 { return copy numbers }
  merge(sort(numbers[..numbers.size / 2]), sort(numbers[numbers.size / 2..]))
}

pub fn queens(size: Int) -> Int {
  columns = (u64(1) << size) - 1
  count_boards(Board { untried: columns }, columns)
}

// allow(may-not-terminate): each call places a queen or rules out a column.
fn count_boards(board: Board, columns: u64) -> Int {
  match board.branch(columns) {
    :done => Int(board.taken == columns)
    :fork(first, second) => count_boards(first, columns) + count_boards(second, columns)
  }
}

// allow(may-not-terminate): each call halves the count.
pub fn count_leaves(leaves: Leaves) -> Int {
  if leaves.count == 1 { return slow_one(1, leaves.rounds) }
  (first, second) = leaves.halves()
  count_leaves(first) + count_leaves(second)
}
