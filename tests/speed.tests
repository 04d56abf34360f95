// How work is shared on threads that take simulated time. slow/times.stet has the real times.

import ./timeline { Percent, Play, Tree }

type Threads = Int where 2 <= it <= 40
type Row = Int where 1 <= it <= 2000

test "a paced run moves a grid's branches, or a lopsided tree's, about as seldom as a fixed beat" {
  tree = each(Tree { rows: 4000, row: 1000 }, Tree { rows: 4_000_000, percent: 1 })
  paced = Play { tree, starts_slowly: each(false, true) }
  expect paced.sharing().moved <= 3 * Play { tree, beat: 16_384 }.sharing().moved
}

test "whatever the tree, a paced run moves one branch for each 16,384 calls, and its allowance" (
  percent: Percent,
  row: Row,
  row_percent: Percent,
  threads: Threads,
  starts_slowly: Bool,
  seed: u8,
) {
  tree = Tree { rows: 150_000 / row, percent, row, row_percent }
  sharing = Play { tree, threads, starts_slowly, seed }.sharing()
  expect sharing.moved <= 64 * min(threads, 32) + tree.calls() / 16_384
}

// A paced run, and the default fixed beat.
const usual_beats: List<Int?> = [none, 16_384]

test "giving up doesn't wait for slow leaves beyond the limit" {
  tree = Tree { rows: 100_000_000 }
  slow = (tree.call_of(50_000_000), tree.calls())
  played = Play { tree, beat: each(usual_beats), limit: 2_000_000, slow }.run()
  expect played.ending == :gave_up and played.time < 10_000_000
}

test "a failure doesn't wait for slow leaves after it" {
  tree = Tree { rows: 2_000_000 }
  failing_call = tree.call_of(999_999)
  slow = (tree.call_of(1_000_000), tree.calls())
  played = Play { tree, beat: each(usual_beats), failing_call, slow }.run()
  expect played.ending == :failed(failing_call) and played.time < 10_000_000
}
