# Reviews
These say what each review found on its day. The bugs of the second and third have since been fixed or warned of, and README.md says what holds now.

## 2027-01-08: a third review, of what problems hold and where runs are made
The code is as the second review found it, so that review's bug and four items are still open. From fresh projects on four cores, I tried:
- **Problems** that hold a `Frozen`, an owned tree, a list or a 256 KB array, and 27 shapes of tree, timed on 1 to 16 threads.
- **Accumulators of my own** that have a setting and depend on order, which the proof leaves out. 15,000 runs on real threads, with 3.5 million moves, matched plain recursion. Their trees had chains on both sides of 256 deep, and their limits were just enough or one short.
- **Other places to make a run:** a server's requests, a JavaScript library whose clock leaps or runs backward, `cores.map`, `cores.each`, tasks, a passed deadline, and `tasks.isolated` with a panic or a limit on memory.
- **Long and crowded use:** 6,000 runs in one process that return, fail or give up (a peak of 99 MB), and more threads or processes than cores.
- **A user's** `stet prove`, `stet prove deps` and `stet release`, which all passed.

No run gave a wrong answer, and none panicked unless my code did.

### Two bugs
In both, the answer is right, but four threads should take about as long as one, or less.

**1. A paced run over a grid takes over a minute where one thread takes 0.1 s, if its accumulator is a large histogram.** The grid has 10,000 rows of 1,000 cells. The rows split in halves, and a single row forks into its first cell and the rest. Each cell adds 1 to a bin. The histogram is a List of Ints, whose `empty` makes zeros and whose `append` adds bin to bin.

| Bins | 1 thread | 4 threads, paced | 4 threads, default fixed beat |
|-|-:|-:|-:|
| 1,000,000 | 0.11 s | 63 s, 74 s (over 50,000 moves) | 0.9 s (985 moves) |
| 65,536 | 0.11 s | 3.1 s, 3.3 s (over 30,000 moves) | 0.19 s (1,026 moves) |

With a million bins, it took 1.6 s on two paced threads, and under 0.1 s on four if a row splits in halves too. README.md leads with the paced runner, and the worst that it says of cheap chains is that they gain nothing, or take "over half as long again". The second review's item 3 is the same kind of slowness, at 20 times. This is about 600 times, on an ordinary way to walk an image.

**2. A problem that holds a `Frozen`, as README.md suggests, can be 8 to 14 times slower on four threads than on one.** The problem is `Piece { items: Frozen<List<Int>>, start, end }`, and it forks into `Piece { ..p, end: middle }` and `Piece { ..p, start: middle }`.

| Problem | 1 thread | 4 threads, paced |
|-|-:|-:|
| The sum of 50 million items | 0.33 s | 4.6 s |
| The sum of the products of all pairs of 40,000 items, with a leaf for each pair | 17 s | 131 s |

The first takes 0.36 s by plain recursion, 3.5 s on two threads and 4.3 s on four at the default fixed beat. If `split` captures the list instead, four threads take 0.035 s. A tree of `Frozen` nodes whose two children are the same node, 26 deep, also goes from 1.4 s to 9.9 s, though one with separate nodes does gain from threads. README.md says "let it hold indexes, an owned subtree or a `Frozen`", with no warning, and SPEC.md says that unshared forks must cost almost nothing.

### For the owner to decide
1. **A balanced tree gains little or nothing from threads if it ends in chains of more than about 256.** Take 1,000 rows that split as in bug 1, with cells of 5 to 15 µs and nothing collected. README.md's table of limits implies this, but its advice warns only of "a tree that's one long chain".
   - Rows of 200 take 3.0 s on one thread, and 0.76 s on four, paced.
   - Rows of 300 take 4.6 s and 3.4 s.
   - Rows of 1,000 take 4.8 s on both, and at the default fixed beat. With `beat: 1`, which README.md suggests for chains, they take 3.4 s.
2. **A run inside `tasks.isolated` stays on one thread.** fib(44) with `threads: 4` takes 1.3 s there, and 0.39 s outside. README.md's list of such places leaves it out, and it's what a user would reach for to survive a panic in a later branch, or to limit a run's time or memory.

## 2027-01-08: a second review, of paced runs and limits
I called the package from a fresh project, on four cores, two and one. About 100,000 runs on random trees of eight shapes, with failing splits and joins and some slow leaves, were compared with plain recursion. They used both runners, `threads` and `beat` from 1 to `Int.max_value()`, and limits at, just under and just over the calls needed. None gave a wrong result, list or failure, or gave up when it shouldn't have. I also tried README.md's examples, problems that fork forever, optional problems and results, giving up on an owned chain three million deep, deep recursion inside `split`, and sets and histograms as accumulators.

### One bug
**On several threads, giving up can take minutes where one thread takes milliseconds, if the calls beyond the limit are slower than those within it.** Each run below returns `none`, rightly. Leaves are numbered from 0 and split in halves, and a fixed beat is the default.

| Problem | Limit | 1 thread | 4 threads, paced | 4 threads, fixed |
|-|-:|-:|-:|-:|
| 100 million leaves. Those before 50,100,000 are cheap, and the rest take 10 ms each. | 2,000,000 | 2 ms | 35 s, 59 s | 87 s |
| The same, with 0.4 ms in place of 10 ms | 2,000,000 | 2 ms | 2.9 s | 3.2 s |
| Collect the primes below 10^15, with each leaf testing its number by trial division | 1,000,000 | 54 ms | 113 ms | 13 s |
| The same, below 10^17 | 1,000,000 | 45 ms | 304 ms | 106 s |

Each should give up in about the time that one thread takes, plus any single call that's under way. README.md says that giving up "may take as long as the limit's calls would on one thread", and longer only if `threads` is more than there are cores. The ticket wants a limit so as to "try something cheaper", and here the time is set by work that the limit rules out. README.md does say that such branches may be started, but warns only of calls that panic, fill memory or never return.

### For the owner to decide
1. **A failure can be reported just as late.** Of 2 million leaves, leaf 999,999 fails, and those from 1,100,000 take 0.4 ms. One thread reports it in 2 ms. Four take 1.2 s paced, and 3.4 s at the default beat. README.md allows this, since later branches "run until the first heartbeat", but doesn't say how long that can be.
2. **A paced run often doesn't share slow leaves at the very start of a large range.** Of 10 million leaves, the first 2,000 take 0.4 ms. One thread takes 0.8 s, and so did four in four tries out of six. With 10 ms leaves, both took 20 s. It's the same if they come at the start of the second half, or at the end. README.md's limits name only slow calls "in the middle of a long cheap stretch". Four leaves of 100 ms aren't shared either.
3. **A paced run can be far slower and larger than one thread if an accumulator is large.** This is within README.md's limits, which count values. Each leaf here adds 1 to a histogram of a million Ints.
   - With 10 million leaves that split 1 to 99, one thread takes 0.12 s, and four take 2.3 s.
   - With a million leaves that split in halves, one thread takes 18 ms and 9 MB. `threads: 64` takes 0.5 s and 1 GB, and `Int.max_value()` takes 9 s and 19 GB. With 10 million leaves, that last run was killed on a machine with 24 GB. README.md says that a run "stays quick" with far too many threads.
4. **With a short fixed beat, giving up is slower than README.md says, even if all calls are cheap.** fib(90) with a limit of a million and `beat: 1` takes 60 ms on one thread, 0.4 s on four and 11 s with `threads: 32`.

### What the claims permit
- **An engine that gave up on every run with a limit, or never did, would meet them.** They also don't say that a run ends. I found no input that does any of those.
- **They say nothing of how long anything takes, or of how well work is shared,** which is where the bug and all four items lie.

## 2027-01-08: an independent review
I read the spec, the engine and the claims, and called the package from a fresh project. That covered four shapes of tree, the smallest and largest `beat` and `threads`, results of 512 KB, `unique` problems a million deep, and a `split` and a `join` that fail with different types. I also tried several runs at once, a parallel loop inside `split`, a CPU limit, a Python library, and two minutes of generated tests. With an accumulator that keeps its rule, no run returned a wrong result, order or error.

### One bug, now fixed
**Time grew with the square of the input when `threads` was far more than could run.** With `Runner { threads: Int.max_value(), beat: 1 }` on one core, a left-leaning chain of 200,000 leaves took 37 s. It should be about as quick as with `threads: 4`, which takes 0.03 s. It now takes 0.13 s.

### For the owner to decide
The owner has since settled all four, and NOTES.md has the rules.
1. **A branch after a failure can bring the run down.** In each case below, one thread reports the failure.
   - Leaf 4,999,999 of 10 million fails, and the next divides by zero. On four threads the program panics.
   - If that next leaf loops forever, the run hangs.
   - If a later branch forks forever, it takes 2.9 GB in the half second before the failure is met. One thread takes 2 MB.
2. **A left-leaning chain can take far more memory on several threads.** With 4,000 slow leaves, `beat: 1` and an accumulator or a result of 800 KB, four threads take 1.5 GB, and one takes under 4 MB.
3. **An accumulator that holds a setting can give a wrong answer with no warning.** One that keeps the best `limit` of a million numbers, with a limit of 3 in `start` and 0 in `empty()`, finds 999,999 on one thread, and found 156,249 on four. It breaks a rule that users weren't told, which README.md now states.
4. **A right-leaning chain of leaves shares nothing if the beat is even,** since no branch is waiting at any heartbeat. With 2,000 slow leaves on four threads, `beat: 1` takes about a quarter of the time of `beat: 2`. SPEC.md allows that. Saving an unused heartbeat for the next fork would cure it, but offers would then come between heartbeats.

### What the claims permit
README.md's account of what's proved matches the claims. They leave these gaps:
- **An engine that panicked or hung would meet the main claim.** Only tests rule that out. I found no input that does either, apart from item 1.
- **`Output.add` could drop its item, the public methods could pass on the wrong beat, and an offer could move with no thread idle.** I planted each of those, and tests failed.
- **The proof takes it that `split` can't read its Output.** The compiler refused each of seven tries to print, compare, encode, replace or look inside one.
- **Nothing is proved of what a user's own accumulator holds.** Item 3 is the harm that this allows.
