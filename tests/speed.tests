// How work is shared on threads that take simulated time. slow/times.stet has the real times.

import ./timeline { Percent, Play, Tree }

type Threads = Int where 2 <= it <= 40
type Row = Int where 1 <= it <= 2000

test "a paced run moves a grid's branches, or a lopsided tree's, about as seldom as a fixed beat" {
  tree = each(Tree { rows: 4000, row: 1000 }, Tree { rows: 4_000_000, percent: 1 })
  paced = Play { tree, starts_slowly: each(false, true) }.run()
  expect paced.leaves == 4_000_000
  expect paced.sharing.moved <= 3 * Play { tree, beat: 16_384 }.run().sharing.moved
}

test "whatever the tree, a paced run moves one branch for each 16,384 calls, and its allowance" (
  percent: Percent,
  row: Row,
  row_percent: Percent,
  threads: Threads,
  starts_slowly: Bool,
  seed: u8,
) {
  tree = Tree { rows: 150_000 / row, percent, row, row_percent }
  played = Play { tree, threads, starts_slowly, seed }.run()
  expect played.leaves == tree.rows * row
  expect played.sharing.moved <= 64 * min(threads, 32) + tree.calls() / 16_384
}
