// Checks on four real threads that running ahead doesn't fill memory. A process's peak never falls,
// so the cases with the lowest limit come first.

import heartbeat { PacedRunner, Runner }
import ../support/accumulators { Histogram }
import ../support/checks { Wrong, peak_bytes }
import ../support/either { Either }
import ../support/slowness { slow_one }

fn check_peak(what: Str, most_megabytes: Int) {
  megabytes = peak_bytes() / 1_000_000
  if megabytes >= most_megabytes { fail Wrong { what: "{what} took {megabytes} MB" } }
  Console.print("{what}: {megabytes} MB so far")
}

const places = 100_000

fn check_large_results(leaves: Int, runner: Either) {
  totals = runner.run(
    leaves,
    n => if n > 1 { :fork(n - 1, 1) } else { :done(List.filled(places, 1)) },
    (first, second) => {
      var sums = first
      for at, count in second { sums[at] += count }
      sums
    },
  )

  if totals != List.filled(places, leaves) { fail Wrong { what: "the totals of {leaves}" } }
  check_peak("a chain of {leaves} large results", 200)
}

fn check_large_accumulator(runner: Either) {
  start = Histogram { bins: List.filled(places, 0) }
  collected = runner.collect((0, 4000), start, ((first, end), edit out) => {
    if end - first > 1 { return :fork((first, end - 1), (end - 1, end)) }

    // The counts are far apart, so that each page of the accumulator is really used.
    for i in 0..200 { out.add(first + i * 500 * slow_one(first + i, 1000)) }
    :done
  })

  if collected.bins.sum() != 800_000 { fail Wrong { what: "the sum of the counts" } }
  check_peak("a chain with a large accumulator", 200)
}

// The number of bins is a setting, so this tries one on real threads too.
fn check_histogram(runner: Either) {
  start = Histogram { bins: [5, 0, 0, 0, 0, 0, 0] }
  collected = runner.collect((0, 1_000_000), start, ((first, end), edit out) => {
    middle = (first + end) / 2
    if end - first > 1 { return :fork((first, middle), (middle, end)) }
    out.add(first)
    :done
  })

  if collected.bins != [142_863].list() + List.filled(6, 142_857) {
    fail Wrong { what: "the histogram {collected.bins}" }
  }
}

// `spread` has the slow leaves from one number up to another, split in halves.
type Piece = root | spread(Int, Int) | leaf | endless_tree | endless_chain | left_chain(Int)

data BadLeaf {}

// Counts some slow leaves and then those of `second`. Returns none if it meets leaf number `bad`.
fn count_leaves(slow: Int, bad: Int?, second: Piece, runner: Either, rounds: Int = 1000) -> Int? {
  runner.run<Piece, Int, BadLeaf>(
    Piece.root,
    piece => match piece {
      :root => :fork(:spread(0, slow), second)
      :spread(start, end) if end - start > 1 => {
        middle = (start + end) / 2
        :fork(:spread(start, middle), :spread(middle, end))
      }
      :spread(at, _) => if at == bad { fail BadLeaf {} } else { :done(slow_one(at, rounds)) }
      :leaf | :left_chain(1) => :done(1)
      :endless_tree => :fork(:endless_tree, :endless_tree)
      :endless_chain => :fork(:leaf, :endless_chain)
      :left_chain(n) => :fork(:left_chain(n - 1), :leaf)
    },
    (a, b) => a + b,
  ) catch _ {
    return none
  }
}

fn check_endless(leaves: Int, endless: Piece, runner: Either, rounds: Int = 1000) {
  what = "{endless} after {leaves} leaves"
  if count_leaves(leaves, leaves - 1, endless, runner, rounds) is not none { fail Wrong { what } }
  check_peak(what, 300)
}

// This comes last, since even one thread needs a deep stack for it.
fn check_deep_chain(runner: Either) {
  if count_leaves(500_000, none, :left_chain(5_000_000), runner) != 5_500_000 {
    fail Wrong { what: "the count of a deep chain" }
  }
}

fn main() {
  eager = Either.fixed(Runner { threads: 4, beat: 1 })
  paced = Either.paced(PacedRunner { threads: 4 })
  check_large_results(4000, eager)
  check_large_results(16_000, eager)
  check_large_accumulator(eager)
  check_large_results(4000, paced)
  check_large_accumulator(paced)

  runner = Either.fixed(Runner { threads: 4 })
  check_histogram(eager)
  check_histogram(runner)
  check_histogram(paced)
  for leaves in [500_000, 2_500_000] {
    check_endless(leaves, :endless_tree, runner)
    check_endless(leaves, :endless_chain, runner)
  }

  check_endless(2000, :endless_tree, paced, rounds: 200_000)
  check_endless(500_000, :endless_chain, paced)
  check_endless(100_000, :endless_tree, :fixed(Runner { threads: Int.max_value(), beat: 1 }))
  check_endless(100_000, :endless_tree, :paced(PacedRunner { threads: Int.max_value() }))
  check_deep_chain(runner)
  check_deep_chain(paced)
}
