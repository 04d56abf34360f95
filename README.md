# heartbeat

This package runs recursive work on several threads, and you don't have to guess how small a piece is worth sharing. You say how a problem splits, right down to single items if you like, and how two results join. However the work is shared, you get the result, the list or text, and the error that plain recursion would give.

Each thread has a *worker*, which recurses on a stack of its own. It counts its *calls*, which are calls of your `split`. After some number of them, which is its *beat*, it has a *heartbeat*, and offers its oldest waiting branch to idle threads. If one takes the offer, the branch *moves*. Otherwise the worker takes it back when it comes to it.

## Getting started
1. In your project, run `stet add PATH/TO/THIS/FOLDER you/heartbeat`. If you have no project yet, `stet new DIR tool empty` makes one.
2. In package.stet, put the word `trusted` at the end of the package's line. Its threads come from `parallel.work_through`, which no narrower grant covers. It reaches nothing else, except that a paced run reads the monotonic clock.
3. Put this in src/main.stet, and run `stet build && tmp/main`.

```stet
import cores
import you/heartbeat { PacedRunner }

fn main() {
  runner = PacedRunner { threads: cores.count() }

  fib = runner.run(
    35,
    n => if n < 2 { :done(n) } else { :fork(n - 1, n - 2) },
    (a, b) => a + b,
  )

  multiples = runner.collect((0, 1_000_000), List<Int>(), ((start, end), edit out) => {
    middle = (start + end) / 2
    if end - start > 1 { return :fork((start, middle), (middle, end)) }
    if start % 300_000 == 0 { out.add(start) }
    :done
  })

  Console.print("{fib} {multiples}")  // 9227465 [0, 300000, 600000, 900000]
}
```

A `PacedRunner` finds its own beat, whether your leaves are cheap, slow or both. A `Runner` keeps [a fixed beat](#when-a-fixed-beat-is-better), and demo/main.stet uses one for a search, a text and a failure. Both have these methods:

| Method | What it returns |
|-|-|
| `run(problem, split, join)` | The joined result. `split` returns `:done(result)` or `:fork(first, second)`. |
| `collect(problem, start, visit)` | `start`, with all that `visit` added to its `Output`. This *accumulator* is a List, a Text or [one of your own](#an-accumulator-of-your-own). |
| `run_and_collect(problem, start, split, join)` | Both, and how many heartbeats, offers and moves there were. |

## What to know first
- **Joins are grouped exactly as the forks were.** So a merge sort keeps its cost, and even a sum of floats is the same on every run.
- **`split` and `join` are pure, and may fail.** They can read whatever they capture. A problem can't borrow, so let it hold indexes or an owned subtree, but [not a shared `Frozen`](#reading-a-large-list).
- **Split near the middle, all the way down.** A tree that's one long chain works at any depth, but gains little or nothing from threads. The same goes for a grid's rows of more than about 250 cells, if each forks into its first cell and the rest. So split those in halves too.
- **Branches after a failure may be started,** and run on [for a while](#how-soon-a-run-stops) after it's met. So don't rely on a failure to guard them. If a single call of your code there panics, fills memory or never returns, so does your program. A branch that forks forever is just paused.
- **A paced run of only a few slow leaves may share none of them.** Four leaves of 80 ms take as long on four threads as on one. Use a `Runner` with `beat: 1` for those.
- **A run stays on one thread** inside `tasks.isolated`, in a test, in a server's request, on a page and in a library for another language.

## Common uses
### Reading a large list
Let `split` capture the list, whether or not it's frozen, and give the problem just its indexes.

```stet
import cores
import you/heartbeat { PacedRunner }

fn main() {
  numbers = Frozen.of(List.filled_by(50_000_000, i => i))
  sum = PacedRunner { threads: cores.count() }.run(
    (0, numbers.size),
    ((start, end)) => {
      middle = (start + end) / 2
      if end - start > 1 { :fork((start, middle), (middle, end)) } else { :done(numbers[start]) }
    },
    (a, b) => a + b,
  )

  Console.print("{sum}")  // 1249999975000000
}
```

**If each problem holds the same `Frozen`, threads are far slower than none.** Every fork then copies it, and all the threads fight over its one count of references. The sum above takes 0.06 s on four threads. With the `Frozen` in the problem, it takes 0.5 s on one thread, and 4 s on four. The same goes for a tree whose branches share frozen nodes.

### A limit on a run's calls
`run_within`, `collect_within` and `run_and_collect_within` first take a *limit*, which is a number of calls from 0 up. Joins don't count. If your problem needs more, the run *gives up* and returns `none`, which isn't a failure.

```stet
import cores
import you/heartbeat { PacedRunner }

fn main() {
  runner = PacedRunner { threads: cores.count() }
  for size in [20, 90] {
    answer = runner.run_within(
      1_000_000,
      size,
      n => if n < 2 { :done(n) } else { :fork(n - 1, n - 2) },
      (a, b) => a + b,
    )

    match answer {
      some(fib) => Console.print("{fib}")  // 6765
      none => Console.print("gave up on {size}")  // gave up on 90
    }
  }
}
```

- **The calls that count are those that plain recursion would make,** up to its end or its first failure. So whether a run gives up never depends on the threads, the beat or the clock. You get a failure that's within the limit, and never one that's beyond it.
- **Each run has the whole limit.** One that needs no more ends as it would with none, and is about as quick and as well shared.
- **On one thread, no call is made beyond the limit.** On several, branches beyond it may be started, just like those after a failure. So don't rely on a limit to guard a call that would panic or never return.

### An accumulator of your own
An `Accumulator` has `empty`, `add` and `append`. This one keeps the largest `k` numbers, where `k` is a setting that's chosen at run time.

```stet
import cores
import you/heartbeat { Accumulator, PacedRunner }

data Best { k: Size, kept: List<Int> = [] }

Best is Accumulator {
  Item = Int

  // One with the same settings, and none of the contents.
  fn empty(self) -> Best { Best { k: @k } }

  fn add(edit self, take item: Int) {
    @kept.insert(@kept.partition_point(kept => kept >= item), item)
    @kept.truncate(@k)
  }

  // `later` has what was added after all that this one has.
  fn append(edit self, take later: Best) {
    for item in later.kept { Accumulator.add(edit self, item) }
  }
}

fn main() {
  runner = PacedRunner { threads: cores.count() }
  best = runner.collect((0, 1_000_000), Best { k: 3 }, ((start, end), edit out) => {
    middle = (start + end) / 2
    if end - start > 1 { return :fork((start, middle), (middle, end)) }
    out.add(start)
    :done
  })

  Console.print("{best.kept}")  // [999999, 999998, 999997]
}
```

- **Adding items to `empty()` and appending that has to be the same as adding them directly.** Nothing checks this, and if it isn't so, the answer changes when a branch moves.
- **`empty` is called once for each branch that moves, and once for a *spare*** that those are made from. The spare is made from your accumulator at the first heartbeat, so `add` mustn't change a setting. A run with `threads: 1`, or one that ends before then, has no spare.
- **If `append` just copies items to the end,** as a List's does, add `fn only_concatenates() -> Bool { true }`, so that each item is copied once at most.
- **A large accumulator can make threads far slower than none,** since each move costs an `empty` and an `append`. For a histogram of a million bins, that's 8 MB and a millisecond or two. Ten million cheap leaves fill one in under 0.1 s, on one thread or split in halves on four. In a grid of long rows, or split 1 to 99, they take 1 to 2 s at the default fixed beat, and about twice as long paced.
- **Its memory grows with `threads`, even if that's far more than can run,** so pass `cores.count()`. A run may hold 16 accumulators for each thread, and 4,096 in all. Split in halves, that histogram peaks at 9 MB on one thread, about 100 MB on four, over 1 GB with `threads: 64`, and can pass 20 GB with `Int.max_value()`.

## What's proved
The rest of this page needs four more words:
- A *segment* is some work that's consecutive in the sequential order. Each offer cuts a new one off the end of its worker's, and finished neighbors are rejoined.
- A segment is *ahead* until all that comes before it is done. Its work won't count if an earlier one fails or reaches the limit.
- So a worker that's ahead stops now and then to *check in*, which tells it whether its work still counts.
- A *job* is what a thread does at one go. It takes a segment as far as its next heartbeat or check-in, or rejoins two.

The proofs cover both runners. They run the real engine, with its jobs starting and ending in any order.

**A run ends as plain recursion would, unless it gives up.** For any `split`, `join`, beat, limit and number of threads, and whatever the clock says:
- It gives the same result, with the joins grouped in the same way.
- A List or a Text has what it started with, and then all that plain recursion would add, once each and in order.
- It fails only if plain recursion would, and then with the failure that plain recursion would meet first.
- A run with no limit never gives up. The proof would let one with a limit give up, however large the limit is.

Those claims are in proved.stet, and "plain recursion" is `plain` in engine/recursion.stet. They're about problems on which it returns or fails, and not those on which it would panic or fork forever. With an accumulator of your own, they cover just the result and the failure. They assume that `split` does the same whatever its Output already holds. An Output can't be read, so that's always so, but it's only proved for one small example.

**A worker shares only its oldest branch, and only at a heartbeat.**
- At a heartbeat, if a thread is idle and a branch is waiting, the worker offers its oldest branch and keeps all the others, unless it's ahead and too many offers are already waiting. Otherwise it offers nothing.
- That branch is the last of the worker's remaining work in the sequential order.
- A run never has more branches on offer or moved than it has had heartbeats.
- The count of running jobs, which tells whether a thread is idle, is always right.

**Running ahead is held back, and that never leaves a run stuck.**
- No branch moves if that would make more than 16 started segments for each running job. A run never has more than 16 for each of your `threads`, or 4,096 in all.
- The work that a sequential run would do next is never left paused or on offer.
- If plain recursion ends, a run never stops with work left to do, apart from any that it has given up on.
- A worker that's told how many results and waiting branches it may hold never grows beyond that, and pauses for room only when it's within six of that number. Rejoining two segments when a join is due leaves no more results than the first had.

**A paced run keeps to two of its limits.**
- Whatever the tree and the clock, it never moves more branches than [its allowance](#how-a-paced-run-chooses-its-beats), and one for each 16,384 calls that its jobs have reported.
- On several threads, the length that's worked out for its first beat is never more than 16,384 calls. Its looks at the clock are planned so that one comes between call n and call 2n, unless the beat ends there.

## What's only tested
- **The real threads,** which are `parallel.work_through` and the short functions in heartbeat.stet that call the engine. Scripts check the answers on trees of up to five million leaves.
- **That a run ends, and doesn't panic.** It ends if plain recursion would, or if it has a limit. That it ends with every part rejoined is checked on each call.
- **The counting of calls and moves.** So it's only tested that a run gives up just when it needs more than its limit, and that heartbeats come at exactly the `beat` that you ask for.
- **That branches really move,** and that the first worker makes an offer for each of your other `threads`, and no more.
- **How a paced run chooses its beats,** and that it keeps to the plan for its first. It has no heartbeat within 20 µs and 16,384 calls, and neither a slow start nor a chain keeps its beats short.
- **That `Output.add` passes each item on,** since plain recursion adds through it too.
- **What an accumulator of your own holds.** It keeps its settings, and what it started with is counted once.
- **That an accumulator is split and rejoined once for each move,** apart from the spare, and that rejoining copies a list's or a text's items once at most.
- **That a segment that's ahead is held to 256 results and branches,** keeps to its limit on accumulators, and checks in on time.
- **How long anything takes,** including how well slow leaves are shared and how soon a run stops. A run stays quick with far more `threads` than can run, unless its accumulator is large or it has to give up. That an unshared fork costs almost nothing is only measured.

## Speed
A fork that isn't shared costs about what recursion does, and at most 1 or 2 ns more. A run that ends before its first heartbeat never touches a thread, and takes about 10 ns to set up, apart from any looks at the clock.

These are the best times from seven runs of the benchmark on four cores, with every problem split down to single items. The fixed beat is the default, and a slow leaf takes 0.4 ms.

| Problem | Plain recursion | 1 thread | 4 threads, paced | 4 threads, fixed |
|-|-:|-:|-:|-:|
| fib(44) | 1,910 ms | 1,200 ms | 369 ms | 363 ms |
| Sum of 200 million numbers | 467 ms | 349 ms | 133 ms | 129 ms |
| Filter of 200 million numbers | 666 ms | 602 ms | 227 ms | 228 ms |
| Text of 40 million rows | 330 ms | 603 ms | 287 ms | 258 ms |
| Merge sort of 20 million numbers | 1,681 ms | 1,553 ms | 696 ms | 610 ms |
| Count of the ways to place 14 queens | 196 ms | 243 ms | 82 ms | 85 ms |
| 2,000 slow leaves | 791 ms | 783 ms | 203 ms | 782 ms |
| 100 million cheap leaves, and then 2,000 slow ones | 1,063 ms | 1,050 ms | 304 ms | 779 ms |
| 20,000 sums of 50,000 numbers | 1,262 ms | 1,788 ms | 2,050 ms | 1,567 ms |
| 5 million sums of 20 numbers | 131 ms | 169 ms | 1,205 ms | 160 ms |

- **The text is slower** because `out.add("row {n}")` builds each row before it adds it, where a plain Text appends the parts directly.
- **A run of only a few beats gains little from threads,** since it shares one branch at each. A shorter fixed beat can help, such as 8,192 for the sums of 50,000 numbers.
- **Each place that starts a run adds 10 to 30 KB of machine code to your program,** or more if the compiler inlines a large `split` or `join`. A paced one has a second copy of the hot loop, for its first beat.
- **On several threads, a list or a text needs room for its largest moved piece twice.** The 490 MB text above peaks at about 640 MB.

### When a fixed beat is better
`Runner { threads }` never reads the clock. It has a heartbeat every 16,384 calls, which suits calls of up to a microsecond or so. You can give it another `beat`, down to 1. Choose it in these cases:
- **You make very many runs of cheap calls, each under a millisecond.** Before its first heartbeat, a paced run costs up to 3 µs more than a fixed one. That's about 0.3 µs with 20 leaves, and 1 to 2.2 µs with 8,192. After that, it takes up to half as long again as one thread would. A fixed beat gains from threads after about 50,000 leaves, and a paced one after about 300,000.
- **Your code mustn't read the clock,** or you want heartbeats at exact counts.
- **You know that you'll meet one of [a paced run's limits](#what-a-paced-run-may-not-share),** as with a long chain of slow leaves, which needs `beat: 1`.

## The details
### What a paced run may not share
- **Slow calls that come after cheap ones in the same branch may go unshared until that beat ends,** which can be 16,384 calls later. Those that begin the run, or a branch that moves, are shared even if millions of cheap ones follow. But a run of only a few slow leaves may end before it has shared any.
- **Even those may go unshared** if they're more than about 30 forks down, as in a large range that splits 9 to 1, since the cheap branches beside them then reach [the limit on segments](#how-far-threads-run-ahead). So may any slow calls once the run has spent its moves, which is likelier with more than eight threads.
- **A chain may gain nothing from threads.** Nor may a slow branch that's more than 32 links along a cheap one. A cheap chain that leans right can take over half as long again as on one thread.

### How a paced run chooses its beats
A beat has from 1 to 16,384 calls. With `threads: 1`, every beat has 16,384, and the clock is never read. Otherwise it goes by these rules:

1. **The first heartbeat** comes after 16,384 calls, or sooner if a look at the clock shows that the run has taken over 500 µs. It looks after calls 2, 6, 14 and so on. So if call n ends after that time, joins included, the heartbeat comes by the end of call 2n.
2. **The run stays on your thread** until it has taken 500 µs, or the beats that it has completed since the first come to 131,072 calls. Meanwhile it looks at the clock between beats, and its offers stand until they're taken back. Then it calls in the other threads, which can't read the clock, and it doesn't look again. The offers that are standing then move one heartbeat apart.
3. **A branch that moves starts with a beat of 1.** So does one that's taken back, if it was the only offer when it was made, or was made after a beat of 16,384. That holds for branches up to 32 offers away from the whole problem, while the run has at most 128 segments and offers. Any other starts with the next beat of the worker that offered it.
4. **Each beat is eight times the last,** counting the run's first as 1, unless the run has the credit for a shorter one. For 65,536, a worker that has just made an offer goes back to 1. Failing that, for 8,192, the beat grows by only an eighth and one call.
5. **Each call in those beats earns 1 credit.** If it was the time that called in the threads, the run also gets enough to go back to 1 another 64 times for each thread, up to 32 threads.
6. **A branch that moves has 64 beats in reserve,** for when the run has no credit. So has the whole problem, if it was the time that called in the threads. Each of those is half the last if the worker has just made an offer, and otherwise twice the last. They're used only where rule 3 would start that offer at 1.

A paced run can't know what a move costs, so it rations them. Its *allowance* is 128 moves for each of your `threads` but one, and 4,096 at most, so it's 384 on four threads. Beyond that, it moves at most one branch for each 16,384 calls that it has made.

### How far threads run ahead
A run on one thread wouldn't yet hold the results of a segment that's ahead. So there are limits on those, and you set none of them.

| What | At most |
|-|-|
| Segments that are started and not yet rejoined | 16 for each thread at work, and 4,096 in all. After that, no branch moves. |
| Results and waiting branches in a segment that's ahead | 256. Its worker pauses there, even partway through a beat, until it's no longer ahead. |
| Accumulators in a segment that's ahead | One, or 256 pieces of a List, a Text or another that `only_concatenates`. |
| Offers from workers that are ahead, which no thread has taken | As many as there may be segments. After that, those workers skip their offers. |

So on four threads, a chain that leans left, as with `:fork(rest, last)`, keeps at most 64 of its leaves' results and accumulators, however long it is. With 800 KB in each, it peaks at about 60 MB.

- **The work that a sequential run would do next has no limit,** so a tree may be as deep as you like. Other threads may be idle meanwhile.
- **The limits count values, and not their bytes.** A segment that's ahead keeps all that it adds to a list, even if an earlier one then fails.

### How soon a run stops
A run gives up or fails once the work that plain recursion would do is done, and its other threads have stopped. Before its next check-in or heartbeat, a branch that's ahead makes at most 16 calls, or three times as many as it has made so far. So at the default beat, a branch that moves checks in after calls 16, 64, 256, 1,024 and 4,096. A check-in offers nothing, reads no clock, and doesn't change when the next heartbeat comes.

- **With a core for each thread and long beats, stopping takes up to about four times as long as on one thread,** plus 16 slow calls. That holds however slow the later branches are, if they're evenly slow from their start. Cheap forks on the way down to a branch's first leaf count as calls that it has made. Collecting the primes below 10^15 by trial division gives up at a million calls in 0.07 s on one thread, and in about 0.2 s on four.
- **A branch that turns slow later may finish its beat,** which is up to 16,384 slow calls by default.
- **A short beat takes much longer on several threads.** They may all be working beyond the limit, and they take turns at their heartbeats. With `beat: 1`, Fibonacci of 90 gives up at a million calls in 0.14 s on one thread, 1 s on four and 15 to 20 s on 32.
- **Stopping is slow with more `threads` than you have cores, too.** At the default beat, cheap calls take up to 14 times as long on four cores. If later branches are slow, the work that counts waits its turn behind them, and that can take minutes. Once a run has made more calls than its limit, workers that are ahead pause until only 32 jobs are running.
- **Rarely, `parallel.work_through` leaves one thread asleep,** which has the same effect. It takes several very short jobs that end together, as when many small branches have just moved.

## Working on this package
A change has to pass `stet prove --thorough`, which takes about 25 minutes from scratch on four cores, and then `stet test --thorough --scripts`.

| Where | What's there |
|-|-|
| A .tests file beside a module | That module's tests. Every .tests file runs on one real thread. |
| tests/ | Tests of whole runs, some on threads that take simulated time, and the sample trees and clocks that tests share. |
| engine/agenda_tests/ | Tests that play the threads' part, and end jobs in many orders. There's a file for each subject. |
| test/ | Scripts, which `stet test --scripts` builds and runs. They try real threads, peak memory and this page's examples. |
| slow/ | Checks of real times, which need four cores to themselves. Run `stet build slow/times.stet -o tmp/times && tmp/times`. |
| bench/ | The benchmark. Run `stet build bench/main.stet -o tmp/bench && tmp/bench`. |
| support/ | Helpers that all of those share, such as `Either`, which tries the same work on both runners. A script can't import a .tests file, so these are ordinary modules. |

Each file in engine/ begins by saying what it's for. Read start.stet, agenda.stet, job.stet and worker.stet in that order to follow a run, and script.stet to see how the proof works. `stet doc FILE --code` prints a file without its proof.
