// How work is shared on threads that take simulated time. slow/times.stet has the real times.

import ./timeline { Play, Tree }

test "a paced run moves a grid's branches, or a lopsided tree's, about as seldom as a fixed beat" {
  tree = each(Tree { rows: 4000, row: 1000 }, Tree { rows: 4_000_000, percent: 1 })
  paced = Play { tree, starts_slowly: each(false, true) }.run()
  expect paced.leaves == 4_000_000
  expect paced.sharing.moved <= 3 * Play { tree, beat: 16_384 }.run().sharing.moved
}
