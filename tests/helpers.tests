// Small types that several files of tests use.

import heartbeat { Accumulator }

// For drawing a number of threads, or a short beat.
pub type Few = Int where 1 <= it <= 9

// An accumulator that can't be split, so a run that makes a spare panics.
pub data Whole {}

pub Whole is Accumulator {
  Item = ()
  fn empty(self) -> Whole { panic("this run should make no spare") }
  fn add(edit self, take _item: ()) {}
  fn append(edit self, take _later: Whole) {}
}
