// Checks how quick a paced run is, and one with a limit. It needs four cores to itself, so the gate
// doesn't run it.
//
//     stet build slow/times.stet -o tmp/times && tmp/times

import heartbeat { PacedRunner, Runner }
import ../bench/jobs { Leaves, count_leaves }
import ../support/slowness { slow_rounds }
import ./timing { Bound, Way }
import ./work

const paced = Way { runner: :paced(PacedRunner { threads: 4 }) }
const fixed = Way { runner: :fixed(Runner { threads: 4 }) }
const alone = Way { runner: :paced(PacedRunner { threads: 1 }) }

const paced_limited = Way { ..paced, has_limit: true }
const fixed_limited = Way { ..fixed, has_limit: true }

// These have far more threads than can run, and get just one try.
const paced_crowd = Way { runner: :paced(PacedRunner { threads: Int.max_value() }), tries: 1 }
const fixed_crowd = Way { runner: :fixed(Runner { threads: Int.max_value() }), tries: 1 }

const paced_nine_of_ten = Way { ..paced, tries: 10, rank: 9 }
const alone_best_of_three = Way { ..alone, tries: 3 }

// Speed drifts by more than looks at the clock cost, so those are timed in many short batches.
const paced_batches = Way { ..paced, tries: 1000 }
const fixed_batches = Way { ..fixed, tries: 1000 }
const runs_in_batch = 100

table Case             | way: Way          | bound: Bound {
  slow_leaves          | paced             | :under_percent_of(40, alone)
  slow_list            | paced             | :under_percent_of(40, alone)
  few_slower_leaves    | paced             | :under_percent_of(50, alone)
  slow_joins           | paced             | :under_percent_of(40, alone)
  slow_split_1_to_9    | paced             | :under_percent_of(45, alone)
  slow_split_9_to_1    | paced             | :under_percent_of(45, alone)
  histogram_of_grid    | paced             | :under_percent_of(300, fixed)
  histogram_1_to_99    | paced             | :under_percent_of(300, fixed)
  cheap_leaves         | paced             | :under_percent_of(133, fixed)
  one_slow_then_cheap  | paced             | :under_percent_of(133, fixed)
  slow_then_cheap      | paced             | :under_percent_of(50, alone)
  cheap_then_slow      | paced             | :under_percent_of(50, alone)
  few_cheap_then_slow  | paced             | :under_percent_of(50, alone)
  frozen_list          | paced             | :under_percent_of(100, alone)
  slow_start_of_range  | paced_nine_of_ten | :under_percent_of(60, alone_best_of_three)
  slow_start_of_half   | paced_nine_of_ten | :under_percent_of(60, alone_best_of_three)
  cheap_limited_paced  | paced_limited     | :under_percent_of(125, paced)
  cheap_limited_fixed  | fixed_limited     | :under_percent_of(125, fixed)
  slow_limited         | paced_limited     | :under_percent_of(40, alone)
  give_up_fib_paced    | paced_crowd       | :under(2s)
  give_up_fib_fixed    | fixed_crowd       | :under(2s)
  give_up_primes_paced | paced             | :under(2s)
  give_up_primes_fixed | fixed             | :under(2s)
  give_up_early_paced  | paced             | :under(300ms)
  give_up_early_fixed  | fixed             | :under(300ms)
  fail_early_paced     | paced             | :under(300ms)
  fail_early_fixed     | fixed             | :under(300ms)
  medium_runs          | paced             | :under_percent_of(150, alone)
  small_runs_paced     | paced             | :under(1s)
  small_runs_fixed     | fixed             | :under(1s)
  looks_at_clock       | paced_batches     | :under_extra_to(runs_in_batch * 3us, fixed_batches)
}

const slow = Leaves { count: 2000, rounds: slow_rounds }
const cheap = Leaves { count: 100_000_000 }

// Does the case's work once, and says whether its answer was right.
fn Case.is_right(self, way: Way, numbers: Frozen<List<Int>>) -> Bool {
  runner = way.runner
  match self {
    :slow_leaves => work.add_numbers(2000, slow_rounds, runner) == 1_999_000
    :slow_list => work.list_slowly(2000, runner) == List.filled_by(2000, i => i)
    :few_slower_leaves => work.add_numbers(32, 75 * slow_rounds, runner) == 496
    :slow_joins => work.join_slowly(2000, runner) == 2000
    :slow_split_1_to_9 => work.count_lopsided(2000, 10, runner) == 2000
    :slow_split_9_to_1 => work.count_lopsided(2000, 90, runner) == 2000
    :histogram_of_grid | :histogram_1_to_99 =>
      work.fill_bins(self == :histogram_of_grid, runner).bins.all(count => count == 10)
    :cheap_leaves => work.counts_often(1, cheap.count, runner)
    :one_slow_then_cheap => counts_both(Leaves { count: 1, rounds: 25 * slow_rounds }, cheap, way)
    :slow_then_cheap => counts_both(slow, cheap, way)
    :cheap_then_slow => counts_both(cheap, slow, way)
    :few_cheap_then_slow => counts_both(Leaves { count: 10_000 }, slow, way)
    :frozen_list => work.add_up(numbers, runner) == 1_249_999_975_000_000
    :slow_start_of_range => work.counts_range_slow_from(0, runner)
    :slow_start_of_half => work.counts_range_slow_from(5_000_000, runner)
    :cheap_limited_paced | :cheap_limited_fixed => work.counts_all(cheap, way.has_limit, runner)
    :slow_limited => work.counts_all(slow, way.has_limit, runner)
    :give_up_fib_paced | :give_up_fib_fixed => work.fib_within(100_000_000, 90, runner) is none
    :give_up_primes_paced | :give_up_primes_fixed => work.list_primes(1_000_000, runner) is none
    :give_up_early_paced | :give_up_early_fixed => work.gives_up_before_slow_leaves(runner)
    :fail_early_paced | :fail_early_fixed => work.fails_before_slow_leaves(runner)
    :medium_runs => work.counts_often(2000, 50_000, runner)
    :small_runs_paced | :small_runs_fixed => work.counts_often(1_000_000, 20, runner)

    // These runs are the longest that have no heartbeat, and so look at the clock most often.
    :looks_at_clock => work.counts_often(runs_in_batch, 8192, runner)
  }
}

fn counts_both(first: Leaves, second: Leaves, way: Way) -> Bool {
  count_leaves(first, second, way.runner) == first.count + second.count
}

fn main() {
  for case in Case.all {
    numbers = Frozen.of(List.filled_by(if case == :frozen_list { 50_000_000 } else { 0 }, i => i))
    timing.check_time(case.name, case.way, case.bound, way => case.is_right(way, numbers))
  }
}
