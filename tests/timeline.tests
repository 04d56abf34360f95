// Plays a run on threads that take simulated time, so that its speed can be tested exactly.

import random
import ../engine/agenda { Agenda, Outcome, Sharing }
import ../engine/dive { Step }
import ../engine/output { Discarded }
import ../engine/pace { longest_beat }
import ./clocks { SteppingClock }

// How much of a fork goes to its first branch. With 0 or 100, the tree is a chain.
pub type Percent = Int where 0 <= it <= 100

// Rows of leaves. The rows split by `percent`, and a single row by `row_percent`.
pub data Tree { rows: Int, percent: Percent = 50, row: Int = 1, row_percent: Percent = 0 }

// Calls are numbered from 0, in the sequential order.
pub data Node { call: Int, leaves: Int }

pub fn Tree.root(self) -> Node { Node { call: 0, leaves: @rows * @row } }

pub fn Tree.calls(self) -> Int { 2 * @rows * @row - 1 }

pub fn Tree.branches(self, node: Node) -> (Node, Node) {
  (unit, percent) = if node.leaves > @row { (@row, @percent) } else { (1, @row_percent) }
  units = node.leaves / unit
  first = unit * (units * percent / 100).clamp(1, units - 1)
  (
    Node { call: node.call + 1, leaves: first },
    Node { call: node.call + 2 * first, leaves: node.leaves - first },
  )
}

// With no `beat`, the run is paced. Its clock leaps if `starts_slowly`, or else stands still.
pub data Play {
  tree: Tree,
  threads: Int = 4,
  beat: Int? = none,
  starts_slowly: Bool = false,
  seed: u8 = 0,
}

pub data Played { leaves: Int, sharing: Sharing }

type TreeAgenda = Agenda<Node, Int, Discarded, Reached>

data Reached { call: Int }

fn Play.split(self, node: Node) -> Step<Node, Int> fails Reached {
  if node.leaves == 1 { return :done(1) }
  (first, second) = @tree.branches(node)
  :fork(first, second)
}

pub fn Play.run(self) -> Played {
  ended = with Clock = SteppingClock { step_ms: Int(@starts_slowly) } {
    if @beat is some(beat) {
      agenda.solve<Node, Int, Discarded, Reached>(
        @tree.root(),
        Discarded {},
        @threads,
        beat,
        none,
        (node, _) => @split(node),
        (a, b) => a + b,
        (first_beat, _) => {
          var started = TreeAgenda.new(@threads)
          started.record(first_beat)
          @work_through(started)
        },
      )
    } else {
      agenda.solve_paced<Node, Int, Discarded, Reached>(
        @tree.root(),
        Discarded {},
        @threads,
        none,
        (node, _) => @split(node),
        (a, b) => a + b,
        (started, _) => @work_through(started),
      )
    }
  }

  report = ended else panic("it has no limit")
  Played { leaves: report.result, sharing: report.sharing }
}

// Times are in nanoseconds.
data Running { ends: Int, outcome: Outcome<Node, Int, Discarded, Reached> }

// A call takes 1 ns, and each job up to a microsecond more.
fn Play.work_through(self, take started: TreeAgenda) -> TreeAgenda {
  var plan = started, running = List<Running>(), now = 0, rng = random.new(@seed)
  loop {
    while running.size < @threads and plan.next_job() is some(job) {
      outcome = job.perform(
        @beat else longest_beat,
        Discarded {},
        (node, _) => @split(node),
        (a, b) => a + b,
      )
      (:progressed(_, _, calls) | :failed(_, _, calls)) = outcome
      running.push(Running { ends: now + calls + rng.below(1000), outcome })
    }

    next = running.swap_remove(running.find_min_by(job => job.ends) else return plan)
    now = next.ends
    plan.record(next.outcome)
  }
}
