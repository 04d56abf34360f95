// Work that takes real time, for making a leaf or a join slow.

// Takes about 1.4 ns for each round, and is always 1.
pub fn slow_one(seed: Int, rounds: Int) -> Int {
  var state = u64(seed) | 1
  for _ in 0..rounds { state = (state ^ (state >> 29)) *% 0xbf58_476d_1ce4_e5b9 }
  Int(state != 0)
}

// A leaf or a join with this many takes about 0.4 ms.
pub const slow_rounds = 280_000
