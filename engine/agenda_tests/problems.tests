// Problems and failures that the tests of several subjects use.

import ../../support/trees { Span }
import ../../tests/samples { Sample }
import ../agenda { Agenda }
import ../dive { Step }
import ../job { Job }

pub const even_tree = Sample { forks: 255, shape: :balanced, seed: 0, faults: 0 }

pub data Sprung {}

pub data BadLeaf { at: Int }

pub type ChainAgenda = Agenda<Int, Int, List<Int>, Sprung>

pub type ChainJob = Job<Int, Int, List<Int>>

pub type Lean = even | left | right | zigzag

// A tree of blocks, each of which is a tree of leaves. So it may be a chain of balanced trees, a
// balanced tree of chains, and so on.
pub data Nested { outer: Lean, inner: Lean, block: Int where 1 <= it <= 900 }

pub const nested_leaves = 1800

pub fn Nested.split(self, span: Span) -> Step<Span, Span> {
  if span.size() == 1 { return :done(span) }
  (lean, unit) = if span.size() > @block { (@outer, @block) } else { (@inner, 1) }
  units = span.size().ceil_div(unit)
  first_units = match lean {
    :even => units / 2
    :left => units - 1
    :right => 1
    :zigzag => if units % 2 == 0 { 1 } else { units - 1 }
  }

  span.fork(first_units * unit)
}

pub fn join_neighbors(first: Span, second: Span) -> Span {
  if first.end != second.start { panic("these aren't neighbors") }
  Span { start: first.start, end: second.end }
}
