// Plays a run on threads that take simulated time, so that its speed can be tested exactly.

import random
import ../engine/agenda { Agenda, Report, Sharing }
import ../engine/dive { Step }
import ../engine/job { Job, Outcome }
import ../engine/meter { Limit }
import ../engine/output { Discarded }
import ../engine/start { solve, solve_paced }
import ./clocks { SteppingClock }

// How much of a fork goes to its first branch. With 0 or 100, the tree is a chain.
pub type Percent = Int where 0 <= it <= 100

// Rows of leaves. The rows split by `percent`, and a single row by `row_percent`.
pub data Tree { rows: Int, percent: Percent = 50, row: Int = 1, row_percent: Percent = 0 }

// Calls are numbered from 0, in the sequential order.
pub data Node { call: Int, leaves: Int }

pub fn Tree.root(self) -> Node { Node { call: 0, leaves: @rows * @row } }

pub fn Tree.calls(self) -> Int { 2 * @rows * @row - 1 }

// The number of the call that comes to a leaf, where leaves are numbered from 0.
pub fn Tree.call_of(self, leaf: Int) -> Int {
  var node = @root(), earlier = leaf
  while node.leaves > 1 {
    (first, second) = @branches(node)
    node = if earlier < first.leaves { first } else { second }
    if node == second { earlier -= first.leaves }
  }

  node.call
}

pub fn Tree.branches(self, node: Node) -> (Node, Node) {
  (unit, percent) = if node.leaves > @row { (@row, @percent) } else { (1, @row_percent) }
  units = node.leaves / unit
  first = unit * (units * percent / 100).clamp(1, units - 1)
  (
    Node { call: node.call + 1, leaves: first },
    Node { call: node.call + 2 * first, leaves: node.leaves - first },
  )
}

// With no `beat`, the run is paced. Its clock leaps if `starts_slowly`, or else stands still.
pub data Play {
  tree: Tree,
  threads: Int = 4,
  beat: Int? = none,
  starts_slowly: Bool = false,
  limit: Limit? = none,
  failing_call: Int? = none,
  // The calls from the first of these up to the second are slow.
  slow: (Int, Int) = (0, 0),
  seed: u8 = 0,
}

// Times are in nanoseconds. Other calls take 1, and each job up to 1,000 more. With its fork, a
// slow leaf takes 0.4 ms.
pub const slow_call = 200_000

pub type Ending = gave(Int, Sharing) | gave_up | failed(Int)

// These are counted from when the other threads are called in. `needed` is when the last job ended
// that had a call which a sequential run would make.
pub data Times { whole: Int = 0, needed: Int = 0 }

pub data Played { ending: Ending, time: Times }

// How the work was shared, in a run that has to count every leaf.
pub fn Play.sharing(self) -> Sharing {
  :gave(leaves, sharing) = @run().ending else panic("the run should have a result")
  expect leaves == @tree.root().leaves
  sharing
}

type TreeAgenda = Agenda<Node, Int, Discarded, Reached>
type TreeJob = Job<Node, Int, Discarded>

data Reached { call: Int }

fn Play.split(self, node: Node) -> Step<Node, Int> fails Reached {
  if node.call == @failing_call { fail Reached { call: node.call } }
  if node.leaves == 1 { return :done(1) }
  (first, second) = @tree.branches(node)
  :fork(first, second)
}

pub fn Play.run(self) -> Played {
  var time = Times {}
  solved = @solve(edit time) catch failure { return Played { ending: :failed(failure.call), time } }
  report = solved else return Played { ending: :gave_up, time }
  Played { ending: :gave(report.result, report.sharing), time }
}

fn Play.solve(self, edit time: Times) -> Report<Int, Discarded>? fails Reached {
  some(beat) = @beat else return with Clock = SteppingClock { step_ms: Int(@starts_slowly) } {
    solve_paced<Node, Int, Discarded, Reached>(
      @tree.root(),
      Discarded {},
      @threads,
      @limit,
      (node, _) => @split(node),
      (a, b) => a + b,
      (started, _) => @work_through(started, edit time),
    )
  }

  solve<Node, Int, Discarded, Reached>(
    @tree.root(),
    Discarded {},
    @threads,
    beat,
    @limit,
    (node, _) => @split(node),
    (a, b) => a + b,
    (started, _) => @work_through(started, edit time),
  )
}

data Running { ends: Int, outcome: Outcome<Node, Int, Discarded, Reached> }

fn Play.work_through(self, take started: TreeAgenda, edit time: Times) -> TreeAgenda {
  var plan = started, running = List<Running>(), rng = random.new(@seed)
  loop {
    while running.size < @threads and plan.next_job() is some(job) {
      first = first_call(job) else @tree.calls()
      outcome = job.perform(Discarded {}, (node, _) => @split(node), (a, b) => a + b)
      calls = outcome.calls
      slow_calls = max(min(first + calls, @slow.1) - max(first, @slow.0), 0)
      ends = time.whole + calls + slow_calls * slow_call + rng.below(1000)
      if first < @calls_needed() { time.needed = max(time.needed, ends) }
      running.push(Running { ends, outcome })
    }

    next = running.swap_remove(running.find_min_by(job => job.ends) else return plan)
    time.whole = next.ends
    plan.record(next.outcome)
  }
}

fn Play.calls_needed(self) -> Int {
  min(@failing_call.map(call => call + 1) else @tree.calls(), @limit else @tree.calls())
}

// It's none if the job only rejoins two parts.
fn first_call(take job: TreeJob) -> Int? {
  outcome: Outcome<Node, Int, Discarded, Reached> =
    job.perform(Discarded {}, (node, _) => fail Reached { call: node.call }, (a, b) => a + b)
  if outcome.ending is :failed(reached) { reached.call } else { none }
}
