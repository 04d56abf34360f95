// Three uses of the package: a result, a text in order, and the first of several failures.

import cores
import heartbeat { Runner, Visit }

// A search for ways to put queens on a chessboard so that none attacks another. Each mask has a bit
// for each column of the next row.
data Search {
  size: Int,
  // The queens so far, a row at a time, as a digit for each one's column in base 16.
  queens: u64 = 0,
  taken: u64 = 0,
  rising: u64 = 0,
  falling: u64 = 0,
  untried: u64,
}

fn Search.new(size: Int) -> Search { Search { size, untried: (1 << size) - 1 } }

fn Search.is_solved(self) -> Bool { @taken.count_ones() == @size }

// Forks into the search with a queen in the first untried column, and the search without one there.
fn Search.branch(self) -> Visit<Search> {
  if @untried == 0 { return :done }
  column = @untried.trailing_zeros()
  bit = u64(1) << column
  taken = @taken | bit
  rising = (@rising | bit) << 1
  falling = (@falling | bit) >> 1
  untried = Search.new(@size).untried & ~(taken | rising | falling)
  queens = @queens * 16 + u64(column + 1)
  :fork(
    Search { size: @size, queens, taken, rising, falling, untried },
    Search { ..self, untried: @untried ^ bit },
  )
}

fn count_solutions(runner: Runner, size: Int) -> Int {
  runner.run(
    Search.new(size),
    search => match search.branch() {
      :done => :done(Int(search.is_solved()))
      :fork(first, second) => :fork(first, second)
    },
    (a, b) => a + b,
  )
}

fn list_solutions(runner: Runner, size: Int) -> Text {
  runner.collect(Search.new(size), Text(""), (search, edit out) => {
    if search.is_solved() { out.add(" {search.queens.hex(size)}") }
    search.branch()
  })
}

data NotANumber { at: Int }

// A problem can't borrow, so it names a range of the words, and `split` reads them in place.
fn add_up(runner: Runner, words: [Text]) -> Int {
  if words.is_empty() { return 0 }
  runner.run(
    (0, words.size),
    ((start, end)) => if end - start == 1 {
      :done(words[start].to_int() else fail NotANumber { at: start })
    } else {
      middle = start + (end - start) / 2
      :fork((start, middle), (middle, end))
    },
    (a, b) => a + b,
  )
}

fn main() {
  runner = Runner { threads: cores.count() }
  Console.print("10 queens can stand in {count_solutions(runner, 10)} ways.")
  Console.print("6 queens can stand in these columns:{list_solutions(runner, 6)}")

  // The second half moves to another thread, which soon meets the later of these two words.
  var words = List.filled_by(200_000, n => "{n}")
  words[99_999] = "oops"
  words[100_000] = "whoops"
  _ = add_up(runner, words) catch bad {
    Console.print("The first word that isn't a number is \"{words[bad.at]}\".")
  }
}
