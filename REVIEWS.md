# Reviews

## 2027-01-08: a second review, of paced runs and limits
I called the package from a fresh project, on four cores, two and one. About 100,000 runs on random trees of eight shapes, with failing splits and joins and some slow leaves, were compared with plain recursion. They used both runners, `threads` and `beat` from 1 to `Int.max_value()`, and limits at, just under and just over the calls needed. None gave a wrong result, list or failure, or gave up when it shouldn't have. I also tried README.md's examples, problems that fork forever, optional problems and results, giving up on an owned chain three million deep, deep recursion inside `split`, and sets and histograms as accumulators.

### One bug
**On several threads, giving up can take minutes where one thread takes milliseconds, if the calls beyond the limit are slower than those within it.** Each run below returns `none`, rightly. Leaves are numbered from 0 and split in halves, and a fixed beat is the default.

| Problem | Limit | 1 thread | 4 threads, paced | 4 threads, fixed |
|-|-:|-:|-:|-:|
| 100 million leaves. Those before 50,100,000 are cheap, and the rest take 10 ms each. | 2,000,000 | 2 ms | 35 s, 59 s | 87 s |
| The same, with 0.4 ms in place of 10 ms | 2,000,000 | 2 ms | 2.9 s | 3.2 s |
| Collect the primes below 10^15, with each leaf testing its number by trial division | 1,000,000 | 54 ms | 113 ms | 13 s |
| The same, below 10^17 | 1,000,000 | 45 ms | 304 ms | 106 s |

Each should give up in about the time that one thread takes, plus any single call that's under way. README.md says that giving up "may take as long as the limit's calls would on one thread", and longer only if `threads` is more than there are cores. The ticket wants a limit so as to "try something cheaper", and here the time is set by work that the limit rules out. README.md does say that such branches may be started, but warns only of calls that panic, fill memory or never return.

### For the owner to decide
1. **A failure can be reported just as late.** Of 2 million leaves, leaf 999,999 fails, and those from 1,100,000 take 0.4 ms. One thread reports it in 2 ms. Four take 1.2 s paced, and 3.4 s at the default beat. README.md allows this, since later branches "run until the first heartbeat", but doesn't say how long that can be.
2. **A paced run often doesn't share slow leaves at the very start of a large range.** Of 10 million leaves, the first 2,000 take 0.4 ms. One thread takes 0.8 s, and so did four in four tries out of six. With 10 ms leaves, both took 20 s. It's the same if they come at the start of the second half, or at the end. README.md's limits name only slow calls "in the middle of a long cheap stretch". Four leaves of 100 ms aren't shared either.
3. **A paced run can be far slower and larger than one thread if an accumulator is large.** This is within README.md's limits, which count values. Each leaf here adds 1 to a histogram of a million Ints.
   - With 10 million leaves that split 1 to 99, one thread takes 0.12 s, and four take 2.3 s.
   - With a million leaves that split in halves, one thread takes 18 ms and 9 MB. `threads: 64` takes 0.5 s and 1 GB, and `Int.max_value()` takes 9 s and 19 GB. With 10 million leaves, that last run was killed on a machine with 24 GB. README.md says that a run "stays quick" with far too many threads.
4. **With a short fixed beat, giving up is slower than README.md says, even if all calls are cheap.** fib(90) with a limit of a million and `beat: 1` takes 60 ms on one thread, 0.4 s on four and 11 s with `threads: 32`.

### What the claims permit
- **An engine that gave up on every run with a limit, or never did, would meet them.** They also don't say that a run ends. I found no input that does any of those.
- **They say nothing of how long anything takes, or of how well work is shared,** which is where the bug and all four items lie.

## 2027-01-08: an independent review
I read the spec, the engine and the claims, and called the package from a fresh project. That covered four shapes of tree, the smallest and largest `beat` and `threads`, results of 512 KB, `unique` problems a million deep, and a `split` and a `join` that fail with different types. I also tried several runs at once, a parallel loop inside `split`, a CPU limit, a Python library, and two minutes of generated tests. With an accumulator that keeps its rule, no run returned a wrong result, order or error.

### One bug, now fixed
**Time grew with the square of the input when `threads` was far more than could run.** With `Runner { threads: Int.max_value(), beat: 1 }` on one core, a left-leaning chain of 200,000 leaves took 37 s. It should be about as quick as with `threads: 4`, which takes 0.03 s. It now takes 0.13 s.

### For the owner to decide
The owner has since settled all four, and NOTES.md has the rules.
1. **A branch after a failure can bring the run down.** In each case below, one thread reports the failure.
   - Leaf 4,999,999 of 10 million fails, and the next divides by zero. On four threads the program panics.
   - If that next leaf loops forever, the run hangs.
   - If a later branch forks forever, it takes 2.9 GB in the half second before the failure is met. One thread takes 2 MB.
2. **A left-leaning chain can take far more memory on several threads.** With 4,000 slow leaves, `beat: 1` and an accumulator or a result of 800 KB, four threads take 1.5 GB, and one takes under 4 MB.
3. **An accumulator that holds a setting can give a wrong answer with no warning.** One that keeps the best `limit` of a million numbers, with a limit of 3 in `start` and 0 in `empty()`, finds 999,999 on one thread, and found 156,249 on four. It breaks a rule that users weren't told, which README.md now states.
4. **A right-leaning chain of leaves shares nothing if the beat is even,** since no branch is waiting at any heartbeat. With 2,000 slow leaves on four threads, `beat: 1` takes about a quarter of the time of `beat: 2`. SPEC.md allows that. Saving an unused heartbeat for the next fork would cure it, but offers would then come between heartbeats.

### What the claims permit
README.md's account of what's proved matches the claims. They leave these gaps:
- **An engine that panicked or hung would meet the main claim.** Only tests rule that out. I found no input that does either, apart from item 1.
- **`Output.add` could drop its item, the public methods could pass on the wrong beat, and an offer could move with no thread idle.** I planted each of those, and tests failed.
- **The proof takes it that `split` can't read its Output.** The compiler refused each of seven tries to print, compare, encode, replace or look inside one.
- **Nothing is proved of what a user's own accumulator holds.** Item 3 is the harm that this allows.
