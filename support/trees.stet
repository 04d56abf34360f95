// Ranges of leaves, and the shapes of tree that they can be split into.

import heartbeat { Step }

// The leaves from `start` up to `end`.
pub data Span { start: Int, end: Int }

pub fn Span.size(self) -> Int { @end - @start }

// Forks into its first `leaves` and the rest.
pub inline fn Span.fork<R>(self, leaves: Int) -> Step<Span, R> {
  middle = @start + leaves
  :fork(Span { start: @start, end: middle }, Span { start: middle, end: @end })
}

// Forks in halves, down to leaves that give their own numbers.
pub inline fn Span.halve(self) -> Step<Span, Int> {
  if @size() > 1 { @fork(@size() / 2) } else { :done(@start) }
}

pub type Shape = balanced | leaning_left | leaning_right | ragged

// How many of a fork's leaves go to its first branch. `dice` is any number from 0 up, and decides
// that in a ragged tree.
pub fn Shape.first_leaves(self, leaves: Int, dice: Int) -> Int {
  match self {
    :balanced => leaves / 2
    :leaning_left => leaves - 1
    :leaning_right => 1
    :ragged => 1 + dice % (leaves - 1)
  }
}
