// Two accumulators that have a setting, written as a user would write them.

import heartbeat { Accumulator }

// Keeps the largest `k` numbers, largest first.
pub data Best { k: Size, kept: List<Int> = [] }

pub Best is Accumulator {
  Item = Int
  fn empty(self) -> Best { Best { k: @k } }

  fn add(edit self, take item: Int) {
    @kept.insert(@kept.partition_point(kept => kept >= item), item)
    @kept.truncate(@k)
  }

  fn append(edit self, take later: Best) {
    for item in later.kept { Accumulator.add(edit self, item) }
  }
}

// Counts numbers by their remainder. Its setting is how many bins it has.
pub data Histogram { bins: List<Int> }

pub Histogram is Accumulator {
  Item = Int
  fn empty(self) -> Histogram { Histogram { bins: List.filled(@bins.size, 0) } }
  fn add(edit self, take item: Int) { @bins[item % @bins.size] += 1 }

  fn append(edit self, take later: Histogram) {
    for at, count in later.bins { @bins[at] += count }
  }
}
