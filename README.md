# heartbeat

Fork-join for Stet, with no grain size to guess. Say how a problem splits, right down to single items if you like, and how two results join. Each worker recurses on a stack of its own, and at every heartbeat offers its oldest waiting branch to idle threads. A `PacedRunner` finds its own beat, whether your leaves are cheap, slow or both. However the work is shared, you get the result, the list or text, and the error that plain recursion would give.

## Using it
In your project, run `stet add PATH/TO/THIS/FOLDER you/heartbeat`. Then, in package.stet, put the word `trusted` at the end of the package's line. That's because its threads come from `parallel.work_through`, which no narrower grant covers. The `uses` lists in heartbeat.stet show that it reaches nothing else, except that a paced run reads the monotonic clock.

```stet
import cores
import you/heartbeat { PacedRunner }

fn main() {
  runner = PacedRunner { threads: cores.count() }

  fib = runner.run(
    35,
    n => if n < 2 { :done(n) } else { :fork(n - 1, n - 2) },
    (a, b) => a + b,
  )

  multiples = runner.collect((0, 1_000_000), List<Int>(), ((start, end), edit out) => {
    middle = (start + end) / 2
    if end - start > 1 { return :fork((start, middle), (middle, end)) }
    if start % 300_000 == 0 { out.add(start) }
    :done
  })

  Console.print("{fib} {multiples}")  // 9227465 [0, 300000, 600000, 900000]
}
```

| Call | What it returns |
|-|-|
| `run(problem, split, join)` | The joined result. `split` returns `:done(result)` or `:fork(first, second)`. |
| `collect(problem, start, visit)` | `start`, with all that `visit` added. It's a List, a Text or an `Accumulator` of your own. |
| `run_and_collect(problem, start, split, join)` | Both, and how many heartbeats, offers and moves there were. |

A `Runner`, which has [a fixed beat](#when-a-fixed-beat-is-better), has the same three calls, and on either runner each can [take a limit](#a-limit-on-a-runs-calls). demo/main.stet uses one for a search, a text and a failure.

- **Joins are grouped exactly as the forks were.** So a merge sort keeps its cost, and even a sum of floats is the same on every run.
- **`split` and `join` are pure, and may fail.** They can read whatever they capture. A problem can't borrow, so let it hold indexes into what they capture, or an owned subtree. [Keep a shared `Frozen` out of it](#reading-a-large-list).
- **Split near the middle, all the way down.** A tree that's one long chain works at any depth, but gains little or nothing from threads. It soon meets the limits on running ahead, which are below. So do a grid's rows of more than about 250 cells, if each forks into its first cell and the rest. Such long rows may gain nothing from threads, so split them in halves too.
- **Branches after a failure may be started,** and run on [for a few calls](#how-soon-a-run-stops) after it's met. So don't rely on a failure to guard later branches. If a single call of your code there panics, fills memory or never returns, so does your program. One that forks forever is just paused.
- **A run stays on one thread** in a test, in a server's request, on a page and in a library for another language.

### Reading a large list
Let `split` capture the list, whether or not it's frozen, and give the problem just its indexes.

```stet
import cores
import you/heartbeat { PacedRunner }

fn main() {
  numbers = Frozen.of(List.filled_by(50_000_000, i => i))
  sum = PacedRunner { threads: cores.count() }.run(
    (0, numbers.size),
    ((start, end)) => {
      middle = (start + end) / 2
      if end - start > 1 { :fork((start, middle), (middle, end)) } else { :done(numbers[start]) }
    },
    (a, b) => a + b,
  )

  Console.print("{sum}")  // 1249999975000000
}
```

**If each problem holds the same `Frozen`, threads are far slower than none.** Every fork then copies it, and all the threads fight over its one count of references. The sum above takes 0.06 s on four threads. With the `Frozen` in the problem, it takes 0.5 s on one thread, and 4 s on four. The same goes for a tree whose branches share frozen nodes.

### A limit on a run's calls
`run_within`, `collect_within` and `run_and_collect_within` first take a *limit*, which is a number of calls from 0 up. A *call* is one call of `split`, and joins don't count. If your problem needs more, the run *gives up* and returns `none`. A failure of your own is still a failure.

```stet
import cores
import you/heartbeat { PacedRunner }

fn main() {
  runner = PacedRunner { threads: cores.count() }
  for size in [20, 90] {
    answer = runner.run_within(
      1_000_000,
      size,
      n => if n < 2 { :done(n) } else { :fork(n - 1, n - 2) },
      (a, b) => a + b,
    )

    match answer {
      some(fib) => Console.print("{fib}")  // 6765
      none => Console.print("gave up on {size}")  // gave up on 90
    }
  }
}
```

- **The calls that count are those that plain recursion would make,** up to its end or its first failure. So whether a run gives up never depends on the threads, the beat or the clock. You get a failure that's within the limit, and never one that's beyond it.
- **Each run has the whole limit.** One that needs no more ends as it would with none, and is about as quick and as well shared.
- **On one thread, no call is made beyond the limit.** On several, branches beyond it may be started, just like those after a failure. So don't rely on a limit to guard a call that would panic or never return.

### How soon a run stops
A run gives up or fails once the work that plain recursion would do is done, and its other threads have stopped. A branch that's [ahead](#how-far-threads-run-ahead) *checks in*, to learn whether it still counts. **Before its next check-in or heartbeat, it makes at most 16 calls, or three times as many as it has made so far.** So at the default beat, a branch that moves checks in after calls 16, 64, 256, 1,024 and 4,096. A check-in isn't a heartbeat. It offers nothing, reads no clock, and doesn't change when the next heartbeat comes.

- **With a core for each thread and long beats, stopping takes up to about four times as long as on one thread,** plus 16 slow calls. That holds however slow the later branches are, if they're evenly slow from their start. Cheap forks on the way down to a branch's first leaf count as calls that it has made. Collecting the primes below 10^15 by trial division gives up at a million calls in 0.07 s on one thread, and in about 0.2 s on four.
- **A branch that turns slow later may finish its beat,** which is up to 16,384 slow calls by default.
- **A short beat takes much longer on several threads.** They may all be working beyond the limit, and they take turns at their heartbeats. With `beat: 1`, Fibonacci of 90 gives up at a million calls in 0.14 s on one thread, 1 s on four and 15 to 20 s on 32.
- **So do more `threads` than you have cores.** At the default beat, cheap calls take up to 14 times as long on four cores. If later branches are slow, the work that counts waits its turn behind them, and that can take minutes. Once a run has made more calls than its limit, workers that are ahead pause until only 32 jobs are running.
- **Rarely, `parallel.work_through` leaves one thread asleep,** which has the same effect. It takes several very short jobs that end together, as when many small branches have just moved.

### How a paced run chooses its beats
A beat has from 1 to 16,384 calls. With `threads: 1`, every beat has 16,384, and the clock is never read. Otherwise:

1. **The first heartbeat** comes after 16,384 calls, or sooner if a look at the clock shows that the run has taken over 500 µs. It looks after calls 2, 6, 14 and so on. So if call n ends after that time, joins included, the heartbeat comes by the end of call 2n.
2. **The run stays on your thread** until it has taken 500 µs, or the beats that it has completed since the first come to 131,072 calls. Meanwhile it looks at the clock between beats, and its offers stand until they're taken back. Then it calls in the other threads, which can't read the clock, and it doesn't look again. The offers that are standing then move one heartbeat apart.
3. **A branch that moves starts with a beat of 1.** So does one that's taken back, if it was the only offer when it was made, or was made after a beat of 16,384. That holds for branches up to 32 offers away from the whole problem, while the run has at most 128 segments and offers. Any other starts with the next beat of the worker that offered it.
4. **Each beat is eight times the last,** counting the run's first as 1, unless the run has the credit for a shorter one. For 65,536, a worker that has just made an offer goes back to 1. Failing that, for 8,192, the beat grows by only an eighth and one call.
5. **Each call in those beats earns 1 credit.** If it was the time that called in the threads, the run also gets enough to go back to 1 another 64 times for each thread, up to 32 threads.
6. **A branch that moves has 64 beats in reserve,** for when the run has no credit. So has the whole problem, if it was the time that called in the threads. Each of those is half the last if the worker has just made an offer, and otherwise twice the last. They're used only where rule 3 would start that offer at 1.

**Its moves are rationed,** since it can't know what one costs. Its *allowance* is 128 moves for each of your `threads` but one, and 4,096 at most, so it's 384 on four threads. Beyond that, it moves at most one branch for each 16,384 calls that it has made.

These are its limits:
- **Slow calls that come after cheap ones in the same branch may go unshared until that beat ends,** which can be 16,384 calls later. Those that begin the run, or a branch that moves, are shared even if millions of cheap ones follow.
- **Even those may go unshared** if they're more than about 30 forks down, as in a large range that splits 9 to 1, since the cheap branches beside them then reach the limit on [segments](#how-far-threads-run-ahead). So may any slow calls once the run has spent its moves, which is likelier with more than eight threads.
- **A chain may gain nothing from threads.** Nor may a slow branch that's more than 32 links along a cheap one. A cheap chain that leans right can take over half as long again as on one thread.

### When a fixed beat is better
`Runner { threads }` has a heartbeat every 16,384 calls, or you can give it a `beat`, down to 1. Choose it if:
- **You make very many runs of cheap calls, each under a millisecond.** Before its first heartbeat, a paced run costs up to 3 µs more than a fixed one. That's about 0.3 µs with 20 leaves, and 1 to 2.2 µs with 8,192, which have to read the clock 14 times. After that, it takes up to half as long again as one thread would. A fixed beat gains from threads after about 50,000 leaves, and a paced one after about 300,000.
- **Your code mustn't read the clock,** or you want heartbeats at exact counts.
- **You know that you'll meet one of those limits,** as with a long chain of slow leaves, which needs `beat: 1`.

The default suits calls of up to a microsecond or so.

### An accumulator of your own
It has `empty`, `add` and `append`. This one keeps the largest `k` numbers, and `k` is a setting that's chosen at run time.

```stet
import cores
import you/heartbeat { Accumulator, PacedRunner }

data Best { k: Size, kept: List<Int> = [] }

Best is Accumulator {
  Item = Int

  // One with the same settings, and none of the contents.
  fn empty(self) -> Best { Best { k: @k } }

  fn add(edit self, take item: Int) {
    @kept.insert(@kept.partition_point(kept => kept >= item), item)
    @kept.truncate(@k)
  }

  // `later` has what was added after all that this one has.
  fn append(edit self, take later: Best) {
    for item in later.kept { Accumulator.add(edit self, item) }
  }
}

fn main() {
  runner = PacedRunner { threads: cores.count() }
  best = runner.collect((0, 1_000_000), Best { k: 3 }, ((start, end), edit out) => {
    middle = (start + end) / 2
    if end - start > 1 { return :fork((start, middle), (middle, end)) }
    out.add(start)
    :done
  })

  Console.print("{best.kept}")  // [999999, 999998, 999997]
}
```

- **Adding items to `empty()` and appending that has to be the same as adding them directly.** Nothing checks this, and if it isn't so, the answer changes when a branch moves.
- **`empty` is called once for each branch that moves, and once for a spare** that those are made from. The spare is made from your accumulator at the first heartbeat, so `add` mustn't change a setting. A run with `threads: 1`, or one that ends before then, has no spare.
- **If `append` just copies items to the end,** as a List's does, add `fn only_concatenates() -> Bool { true }`, so that each item is copied once at most.

**A large accumulator can make threads far slower than none,** since each move costs an `empty` and an `append`. For a histogram of a million bins, that's 8 MB and a millisecond or two. Ten million cheap leaves fill one in under 0.1 s, on one thread or split in halves on four. In a grid of long rows, or split 1 to 99, they take 1 to 2 s at the default fixed beat, and about twice as long paced.

**Its memory grows with `threads`, even if that's far more than can run.** A run may hold 16 accumulators for each thread, and 4,096 in all. Split in halves, that histogram peaks at 9 MB on one thread, about 100 MB on four, and over 1 GB with `threads: 64`. With `Int.max_value()` it can take over 20 GB, so pass `cores.count()`.

### How far threads run ahead
A branch that has moved is *ahead* until all that comes before it is done. A run on one thread wouldn't hold its results yet, so there are limits, and you set none of them.

| What | At most |
|-|-|
| Segments that are started and not yet rejoined | 16 for each thread at work, and 4,096 in all. After that, no branch moves. |
| Results and waiting branches in a segment that's ahead | 256. Its worker pauses there, even partway through a beat, until it's no longer ahead. |
| Accumulators in a segment that's ahead | One, or 256 pieces of a List, a Text or another that `only_concatenates`. |
| Offers from workers that are ahead, which no thread has taken | As many as there may be segments. After that, those workers skip their offers. |

So on four threads, a chain that leans left, as with `:fork(rest, last)`, keeps at most 64 of its leaves' results and accumulators, however long it is. With 800 KB in each, it peaks at about 60 MB.

- **The work that a sequential run would do next has no limit,** so a tree may be as deep as you like, and the answer never changes. Other threads may be idle meanwhile.
- **The limits count values, and not their bytes.** A branch that's ahead keeps all that it adds to a list, even if an earlier one then fails.

## Speed
A fork that isn't shared costs about what recursion does, and at most 1 or 2 ns more. A run that ends before its first heartbeat never touches a thread, and takes about 10 ns to set up, apart from any looks at the clock. These are the best times from bench/main.stet on four cores, with every problem split down to single items. The fixed beat is the default, and a slow leaf takes 0.4 ms. To run it, use `stet build bench/main.stet -o tmp/bench && tmp/bench`.

| Problem | Plain recursion | 1 thread | 4 threads, paced | 4 threads, fixed |
|-|-:|-:|-:|-:|
| fib(44) | 1,717 ms | 1,024 ms | 322 ms | 316 ms |
| Sum of 200 million numbers | 292 ms | 276 ms | 82 ms | 78 ms |
| Filter of 200 million numbers | 447 ms | 438 ms | 135 ms | 137 ms |
| Text of 40 million rows | 281 ms | 489 ms | 157 ms | 166 ms |
| Merge sort of 20 million numbers | 1,351 ms | 1,348 ms | 462 ms | 434 ms |
| Count of the ways to place 14 queens | 201 ms | 226 ms | 65 ms | 68 ms |
| 2,000 slow leaves | 807 ms | 803 ms | 201 ms | 788 ms |
| 100 million cheap leaves, and then 2,000 slow ones | 983 ms | 990 ms | 269 ms | 793 ms |
| 20,000 sums of 50,000 numbers | 1,290 ms | 1,262 ms | 1,632 ms | 1,063 ms |
| 5 million sums of 20 numbers | 143 ms | 124 ms | 821 ms | 121 ms |

- **The text is slower** because `out.add("row {n}")` builds each row before it adds it, where a plain Text appends the parts directly.
- **A run of only a few beats gains little from threads,** since it shares one branch at each. For the sums of 50,000 numbers, a fixed beat of 8,192 is about a fifth faster. [Check-ins](#how-soon-a-run-stops) add about 10 µs to such a run, or a tenth, which the table's fixed time for those sums leaves out.
- **Each call in your program adds 10 to 30 KB of machine code,** or more if the compiler inlines a large `split` or `join`. A paced call has a second copy of the hot loop, for its first beat.
- **On several threads, a list or a text needs room for its largest moved piece twice.** The 490 MB text above peaks at about 640 MB.

## What's proved
All of this covers both runners, apart from the part that's just about paced runs. The proofs run the real engine, with its jobs starting and ending in any order. A *segment* is a part of the work, cut off when a branch is offered. A *job* takes a segment to its next heartbeat or check-in, or rejoins two.

Three things are only tested, for every rule below:
- **The real threads,** which are `parallel.work_through` and the short functions in heartbeat.stet that call the engine.
- **That a run ends, and doesn't panic.** Nothing is proved about how long it takes, or how soon it stops after a failure or at its limit.
- **The counting of calls.** So it isn't proved that a run gives up just when it needs more than its limit, or that heartbeats come on time.

**A run ends as plain recursion would, unless it gives up.** For any `split`, `join`, beat, limit and number of threads, and whatever the clock says:
- It gives the same result, with the joins grouped in the same way.
- A List or a Text has what it started with, and then all that plain recursion would add, once each and in order.
- It fails only if plain recursion would, and then with the failure that plain recursion would meet first.
- A run with no limit never gives up. The proof would let one with a limit give up, however large the limit is.

That's `run_in_any_order` and `run_paced_in_any_order` in proved.stet, and "plain recursion" is `plain` in engine/recursion.stet. The proof stops here:
- **It's about problems on which plain recursion returns or fails,** and not those on which it would panic or fork forever.
- **With an accumulator of your own, it covers just the result and the failure,** and not what the accumulator holds.
- **It assumes that `split` does the same whatever its Output already holds.** An Output can't be read, so that's always so, but it's only proved for one small example.
- **That `Output.add` passes each item on is only tested,** apart from that example, since plain recursion adds through it too.

**A worker shares only its oldest branch, and only at a heartbeat.**
- At a heartbeat, if a thread is idle and a branch is waiting, the worker offers its oldest branch and keeps all the others, unless it's [ahead](#how-far-threads-run-ahead) and too many offers are already waiting. Otherwise it offers nothing.
- That branch is the last of the worker's remaining work in the sequential order.
- A run never has more branches on offer or moved than it has had heartbeats.

**Running ahead is held back, and that never leaves a run stuck.**
- No branch moves if that would make more than 16 segments for each running job, and a run never has more than 16 for each of your `threads`, or 4,096 in all.
- The work that a sequential run would do next is never left paused or on offer.
- If plain recursion ends, a run never stops with work left to do, apart from any that it has given up on.
- A worker that's told how many results and waiting branches it may hold never grows beyond that, and pauses for room only when it's within six of that number. Rejoining two segments when a join is due leaves no more results than the first had. That a segment that's ahead is told 256, and keeps to the limits on accumulators, is only tested.

**A paced run keeps to its ration of moves.** Whatever the tree and the clock, it has never moved more branches than its allowance, and one for each 16,384 calls that its jobs have reported. That those reports are right, and that each move is counted, is only tested.

**A paced run's first beat has its limits.** On several threads, the length that's worked out for it is never more than 16,384 calls. Its looks at the clock are planned so that one comes between call n and call 2n, unless the beat ends there. That a worker keeps to that plan is only tested.

**The parts that those rest on.**
- A run's segments stay in their order, and no two are given the same id.
- A worker's stack loses no waiting branch, and keeps them in order from oldest to newest.
- The count of running jobs, which tells whether a thread is idle, is always right.
- Rejoining puts off appending a piece of an accumulator only if that says `only_concatenates`.

## What's only tested
- The public calls match plain recursion, for Lists, Texts and other accumulators. The tests compare the two on generated trees, with the jobs ending in generated orders, and test/threads.stet checks trees of up to five million leaves on real threads.
- A run gives up just if plain recursion needs more calls than the limit. The tests try every limit on small trees with failures, with the jobs ending in generated orders, and test/limits.stet tries real threads.
- A run with a limit ends, even if its problem forks forever. On one thread it makes no call beyond the limit, and a limit that's just enough leaves the work shared as it was.
- A paced run has no heartbeat within 20 µs and 16,384 calls, and has one by call 2n if call n ends after a millisecond. On one thread, it never reads the clock. The tests use clocks that stand still or leap, and trees of four shapes.
- A paced run's later beats follow the rule above. A branch that moves starts at 1, and neither a slow start nor a chain keeps beats short. On 4 to 8 threads that take simulated time, slow leaves that begin a run or a branch that moves are shared.
- A branch that's ahead checks in as often as the rule above says. On threads that take simulated time, slow work after a limit or a failure makes a run at most four times as long, plus those 16 calls.
- Heartbeats come at exactly the `beat` that you ask for, even in a branch that has moved, and the first worker makes an offer for each of your other `threads`, and no more. Branches really move, even with just two threads.
- An accumulator of your own keeps its settings, and what it started with is counted once.
- An accumulator is split and rejoined once for each branch that moves, and at no other time, apart from the spare. Rejoining copies a list's or a text's items once at most.
- A run ends if plain recursion would, unless a branch after a failure goes wrong as described above. A failure stops later branches, even ones that fork forever.
- A segment that's ahead keeps to its limits. The tests draw trees made of chains, and keep the earliest job waiting for as long as any other can run. test/memory.stet checks the peak on real threads.
- The other threads keep busy during a slow leaf, if what follows it splits in halves.
- A run stays quick if you ask for far more threads than can really run, unless its accumulator is large or it has to give up.

That a run ends with every part rejoined is checked on each call. A type keeps each later paced beat from 1 to 16,384, and the `uses` lists keep a `Runner` from the clock. That an unshared fork costs almost nothing is only measured, by the benchmark. slow/times.stet checks the times of paced runs and of those with a limit, and is run by hand, since it needs four cores to itself.

## How it works
engine/worker.stet has the hot loop, engine/dive.stet keeps the newest frames of its stack in registers, and engine/agenda.stet decides what each thread does next, by the small moves in engine/shelves.stet. engine/pace.stet chooses a paced run's beats, and engine/meter.stet counts calls against a limit.

The proof gives each worker, part and job a *script*, which is what a sequential machine would do in its place. A job leaves a script that does the same, and the agenda only cuts scripts apart and puts them together in order. None of this costs anything at run time. `stet doc FILE --code` prints a file without it, and proving it all from scratch takes about a quarter of an hour on four cores.

| In engine/ | What it has |
|-|-|
| recursion.stet | Plain recursion |
| script.stet | Scripts, and when one can replace another |
| pile.stet, spot.stet | Why each step of the hot loop keeps to its script |
| rejoining.stet | Why two parts can be rejoined |
| ledger.stet, books.stet | Each segment's script, and what the agenda always keeps true |
| recording.stet | Why the agenda's report is what its script would give |
