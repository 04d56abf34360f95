// Problems of many shapes, and the plain recursion that says what each should give.

import ../heartbeat { Accumulator, Output, Step }
import ../support/trees { Shape, Span }

// A tree with one more leaf than `forks`. About `faults` in 256 of its splits and joins fail.
pub data Sample { forks: u8, shape: Shape, seed: u8, faults: u8 where it <= 8 }

// The text has every bracket, so it differs if joins are grouped or ordered in any other way.
pub data Solved { span: Span, text: Text }

pub type Fault = in_split(Span) | in_join(Span)

pub type Ending<T> = gave(T) | failed(Fault)

pub fn ending<T: Owned>(f: fn() -> T fails Fault) -> Ending<T> {
  :gave(f() catch fault { return :failed(fault) })
}

pub fn Sample.root(self) -> Span { Span { start: 0, end: Int(@forks) + 1 } }

pub fn Sample.split(self, span: Span) -> Step<Span, Solved> fails Fault {
  if @dice(span, 0) % 256 < @faults { fail :in_split(span) }
  if span.size() == 1 { return :done(Solved { span, text: "{span.start}" }) }
  span.fork(@shape.first_leaves(span.size(), @dice(span, 1)))
}

// Adds the span, and then splits it.
pub fn Sample.visit<A: Accumulator of Span>(
  self,
  span: Span,
  edit out: Output<A>,
) -> Step<Span, Solved> fails Fault {
  out.add(span)
  @split(span)
}

pub fn Sample.join(self, first: Solved, second: Solved) -> Solved fails Fault {
  span = Span { start: first.span.start, end: second.span.end }
  if @dice(span, 2) % 256 < @faults { fail :in_join(span) }
  Solved { span, text: "({first.text} {second.text})" }
}

// A number that looks random, but is the same whenever the same question is asked.
fn Sample.dice(self, span: Span, question: Int) -> Int {
  key = u64(((Int(@seed) * 4 + question) * 512 + span.start) * 512 + span.end)
  mixed = key *% 0x9e37_79b9_7f4a_7c15
  Int(((mixed ^ (mixed >> 29)) *% 0xbf58_476d_1ce4_e5b9) >> 40)
}

// The sequential run. It lists each span as it comes to it.
pub fn Sample.recurse(self, span: Span, edit visited: List<Span>) -> Solved fails Fault {
  visited.push(span)
  match @split(span) {
    :done(solved) => solved
    :fork(first, second) => {
      earlier = @recurse(first, edit visited)
      later = @recurse(second, edit visited)
      @join(earlier, later)
    }
  }
}

pub fn Sample.expected(self) -> Ending<(Solved, List<Span>)> {
  var visited = List<Span>()
  solved = @recurse(@root(), edit visited) catch fault { return :failed(fault) }
  :gave((solved, visited))
}

// How many calls of `split` the sequential run makes, up to its end or its failure.
pub fn Sample.calls(self) -> Int {
  var visited = List<Span>()
  _ = ending(() => @recurse(@root(), edit visited))
  visited.size
}

// It gives none if it needs more calls than `limit`.
pub fn Sample.expected_within(self, limit: Int) -> Ending<(Solved, List<Span>)?> {
  if @calls() > limit { return :gave(none) }
  match @expected() {
    :gave(answer) => :gave(answer)
    :failed(fault) => :failed(fault)
  }
}
