// Times plain recursion against this package, on one thread and on all of them, paced and not.
//
//     bench            every job, in every way
//     bench JOB        one job, in every way
//     bench JOB WAY    one job in one way, as for measuring its memory

import cores
import heartbeat { PacedRunner, Runner }
import ../support/either { Either }
import ../support/slowness { slow_rounds }
import ./jobs { Leaves }
import ./plain

type Job =
  | fib
  | sum
  | filter
  | rows
  | sort
  | queens
  | slow_leaves
  | mixed
  | medium_sums
  | small_sums
  | single_sums
  | chains

type Way = recursion | one_thread | all_threads | paced

table count_of_numbers(job: Job) -> Size {
  :sum or :filter                             => 200_000_000
  :sort                                       => 20_000_000
  :medium_sums or :small_sums or :single_sums => 6_000_000
  else                                        => 0
}

const slow_leaves = Leaves { count: 2000, rounds: slow_rounds }

// `digest` stands for the answer, so that a large one needn't be kept while the next is made.
data Timing { best: Duration, digest: u64 }

fn Job.time(self, numbers: [Int], way: Way) -> Timing {
  runner: Either = match way {
    :recursion | :one_thread => :fixed(Runner { threads: 1 })
    :all_threads => :fixed(Runner { threads: cores.count() })
    :paced => :paced(PacedRunner { threads: cores.count() })
  }

  is_plain = way == :recursion
  match self {
    :fib => time_number(() => if is_plain { plain.fib(44) } else { jobs.fib(44, runner) })
    :sum => time_sums(numbers, 1, numbers.size, is_plain, runner)
    :filter =>
      time_list(() => if is_plain { plain.filter(numbers) } else { jobs.filter(numbers, runner) })
    :rows =>
      time_text(() => if is_plain { plain.rows(40_000_000) } else { jobs.rows(40_000_000, runner) })
    :sort =>
      time_list(() => if is_plain { plain.sort(numbers) } else { jobs.sort(numbers, runner) })
    :queens => time_number(() => if is_plain { plain.queens(14) } else { jobs.queens(14, runner) })
    :slow_leaves => time_leaves(slow_leaves, none, is_plain, runner)
    :mixed => time_leaves(Leaves { count: 100_000_000 }, slow_leaves, is_plain, runner)
    :medium_sums => time_sums(numbers, 20_000, 50_000, is_plain, runner)
    :small_sums => time_sums(numbers, 5_000_000, 20, is_plain, runner)
    :single_sums => time_sums(numbers, 5_000_000, 1, is_plain, runner)
    :chains => time_number(() => if is_plain {
      40_000_000
    } else {
      jobs.chain(20_000_000, true, runner) + jobs.chain(20_000_000, false, runner)
    })
  }
}

// Makes `count` sums one after another, each of the `size` numbers that start one further on.
fn time_sums(numbers: [Int], count: Int, size: Int, is_plain: Bool, runner: Either) -> Timing {
  time_number(() => {
    var total = 0
    for start in 0..count {
      window = numbers[start..start + size]
      total += if is_plain { plain.sum(window) } else { jobs.sum(window, runner) }
    }

    total
  })
}

fn time_leaves(first: Leaves, second: Leaves?, is_plain: Bool, runner: Either) -> Timing {
  time_number(() => if is_plain {
    plain.count_leaves(first) + (second.map(rest => plain.count_leaves(rest)) else 0)
  } else {
    jobs.count_leaves(first, second, runner)
  })
}

fn time_number(work: fn() -> Int) -> Timing { best_of_three(work, n => u64.wrap(n)) }

fn time_list(work: fn() -> List<Int>) -> Timing {
  best_of_three(work, list => digest_of(list.size, i => list[i]))
}

fn time_text(work: fn() -> Text) -> Timing {
  best_of_three(work, text => digest_of(text.size, i => text.bytes[i]))
}

fn digest_of(size: Size, item: fn(Int) -> Int) -> u64 {
  var digest = u64(size)
  for i in 0..size { digest = digest *% 31 +% u64.wrap(item(i)) }
  digest
}

fn best_of_three<T: Owned>(work: fn() -> T, digest: fn(T) -> u64) -> Timing {
  var timing = Timing { best: 24h, digest: 0 }
  for _ in 0..3 {
    start = Clock.monotonic()
    answer = work()
    timing = Timing { best: min(timing.best, Clock.monotonic() - start), digest: digest(answer) }
  }

  timing
}

type BenchError = usage | disagreement(Job)

BenchError is Shown {
  fn text(self) -> Text {
    match self {
      :usage => "usage: bench [JOB [WAY]], with a job from {Job.all} and a way from {Way.all}"
      :disagreement(job) => "the answers to {job} differ"
    }
  }
}

fn compare(job: Job, ways: [Way]) {
  numbers = List.filled_by(count_of_numbers(job), i => Int((u64(i) *% 0x9e37_79b9_7f4a_7c15) >> 40))
  timings = ways.map(way => job.time(numbers, way))
  if timings.any(timing => timing.digest != timings[0].digest) { fail BenchError.disagreement(job) }
  print_row(job.name, timings.map(timing => "{timing.best.ms()} ms"))
}

fn print_row(name: Str, cells: [Text]) {
  Console.print(name.pad_end(12) + cells.map(cell => cell.pad_start(13)).join(""))
}

fn main() {
  var chosen = Job.all.list(), ways = Way.all.list()
  args = Env.args()
  if args.size > 2 { fail BenchError.usage }
  if args.get(0) is some(word) { chosen = [Job.from_name(word) else fail BenchError.usage] }
  if args.get(1) is some(word) { ways = [Way.from_name(word) else fail BenchError.usage] }

  print_row("", ways.map(way => Text(way.name)))
  for job in chosen { compare(job, ways) }
}
