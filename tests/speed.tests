// How work is shared on threads that take simulated time. slow/times.stet has the real times.

import ./timeline { Percent, Play, Tree }

type Threads = Int where 2 <= it <= 40
type Beat = Int where 1 <= it <= 2000
type Row = Int where 1 <= it <= 2000

// More threads may spend all of a run's moves on its cheap leaves.
type Crew = Int where 4 <= it <= 8

// A tree that leans further left soon has more segments than a run may hold.
type NearMiddle = Int where 10 <= it <= 70

test "a paced run moves a grid's branches, or a lopsided tree's, about as seldom as a fixed beat" {
  tree = each(Tree { rows: 4000, row: 1000 }, Tree { rows: 4_000_000, percent: 1 })
  paced = Play { tree, starts_slowly: each(false, true) }
  expect paced.sharing().moved <= 3 * Play { tree, beat: 16_384 }.sharing().moved
}

test "whatever the tree, a paced run moves one branch for each 16,384 calls, and its allowance" (
  percent: Percent,
  row: Row,
  row_percent: Percent,
  threads: Threads,
  starts_slowly: Bool,
  seed: u8,
) {
  tree = Tree { rows: 150_000 / row, percent, row, row_percent }
  sharing = Play { tree, threads, starts_slowly, seed }.sharing()
  expect sharing.moved <= 128 * min(threads - 1, 32) + tree.calls() / 16_384
}

// A paced run, and the default fixed beat.
const usual_beats: List<Int?> = [none, 16_384]

test "giving up doesn't wait for slow leaves beyond the limit" {
  tree = Tree { rows: 100_000_000 }
  slow = (tree.call_of(50_000_000), tree.calls())
  played = Play { tree, beat: each(usual_beats), limit: 2_000_000, slow }.run()
  expect played.ending == :gave_up and played.time.whole < 10_000_000
}

test "a failure doesn't wait for slow leaves after it" {
  tree = Tree { rows: 2_000_000 }
  failing_call = tree.call_of(999_999)
  slow = (tree.call_of(1_000_000), tree.calls())
  played = Play { tree, beat: each(usual_beats), failing_call, slow }.run()
  expect played.ending == :failed(failing_call) and played.time.whole < 10_000_000
}

test "whatever the tree, slow work that doesn't count makes a run at most four times as long" (
  percent: Percent,
  row: Row,
  row_percent: Percent,
  threads: Threads,
  beat: Beat?,
  stop_percent: Percent,
  has_limit: Bool,
  seed: u8,
) {
  // The run stops somewhere in the root's first branch, and all of the second is slow.
  tree = Tree { rows: 4000 / row, percent, row, row_percent }
  (_, second) = tree.branches(tree.root())
  stop = (second.call - 1) * stop_percent / 100
  played = Play {
    tree,
    threads,
    beat: beat.map(calls => Int(calls)),
    starts_slowly: true,
    limit: if has_limit { stop } else { none },
    failing_call: if has_limit { none } else { stop },
    slow: (second.call, tree.calls()),
    seed,
  }.run()

  expect played.ending == if has_limit { :gave_up } else { :failed(stop) }

  // It has some parts to rejoin too, and a slow branch may have just begun its first 16 calls.
  expect played.time.whole <= 4 * played.time.needed + 18 * timeline.slow_call
}

// Whether a paced run takes under 60% of the time on one thread, if 2,000 leaves are slow.
fn shares_slow_leaves(tree: Tree, first_slow: Int, threads: Int, seed: u8) -> Bool {
  slow = (tree.call_of(first_slow), tree.call_of(first_slow + 2000))
  played = Play { tree, threads, starts_slowly: first_slow == 0, slow, seed }.run()
  expect played.ending is :gave(leaves, _) and leaves == tree.root().leaves
  played.time.whole * 100 < 60 * (tree.calls() + (slow.1 - slow.0) * timeline.slow_call)
}

test "slow leaves are shared if they begin a large range, or its second half" {
  expect shares_slow_leaves(Tree { rows: 10_000_000 }, each(0, 5_000_000), 4, 0)
}

test "cheap branches that move from thread to thread leave enough moves for the slow leaves" {
  tree = Tree { rows: 1_000_000, percent: 63 }
  expect shares_slow_leaves(tree, 630_000, 12, 0)
}

test "slow leaves that begin a run or a branch that moves are shared, however many cheap ones follow" (
  size: u8,
  percent: NearMiddle,
  begin_the_run: Bool,
  threads: Crew,
  seed: u8,
) {
  // The root's first branch is long enough to call in the threads, so its second moves.
  tree = Tree { rows: 1_000_000 + Int(size) * 10_000, percent }
  (first, _) = tree.branches(tree.root())
  expect shares_slow_leaves(tree, if begin_the_run { 0 } else { first.leaves }, threads, seed)
}
