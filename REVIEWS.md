# Reviews

## 2027-01-08: an independent review
I read the spec, the engine and the claims, and called the package from a fresh project. That covered four shapes of tree, the smallest and largest `beat` and `threads`, results of 512 KB, `unique` problems a million deep, and a `split` and a `join` that fail with different types. I also tried several runs at once, a parallel loop inside `split`, a CPU limit, a Python library, and two minutes of generated tests. With an accumulator that keeps its rule, no run returned a wrong result, order or error.

### One bug, now fixed
**Time grew with the square of the input when `threads` was far more than could run.** With `Runner { threads: Int.max_value(), beat: 1 }` on one core, a left-leaning chain of 200,000 leaves took 37 s. It should be about as quick as with `threads: 4`, which takes 0.03 s. It now takes 0.13 s.

### For the owner to decide
The owner has since settled all four, and NOTES.md has the rules.
1. **A branch after a failure can bring the run down.** In each case below, one thread reports the failure.
   - Leaf 4,999,999 of 10 million fails, and the next divides by zero. On four threads the program panics.
   - If that next leaf loops forever, the run hangs.
   - If a later branch forks forever, it takes 2.9 GB in the half second before the failure is met. One thread takes 2 MB.
2. **A left-leaning chain can take far more memory on several threads.** With 4,000 slow leaves, `beat: 1` and an accumulator or a result of 800 KB, four threads take 1.5 GB, and one takes under 4 MB.
3. **An accumulator that holds a setting can give a wrong answer with no warning.** One that keeps the best `limit` of a million numbers, with a limit of 3 in `start` and 0 in `empty()`, finds 999,999 on one thread, and found 156,249 on four. It breaks a rule that users weren't told, which README.md now states.
4. **A right-leaning chain of leaves shares nothing if the beat is even,** since no branch is waiting at any heartbeat. With 2,000 slow leaves on four threads, `beat: 1` takes about a quarter of the time of `beat: 2`. SPEC.md allows that. Saving an unused heartbeat for the next fork would cure it, but offers would then come between heartbeats.

### What the claims permit
README.md's account of what's proved matches the claims. They leave these gaps:
- **An engine that panicked or hung would meet the main claim.** Only tests rule that out. I found no input that does either, apart from item 1.
- **`Output.add` could drop its item, the public methods could pass on the wrong beat, and an offer could move with no thread idle.** I planted each of those, and tests failed.
- **The proof takes it that `split` can't read its Output.** The compiler refused each of seven tries to print, compare, encode, replace or look inside one.
- **Nothing is proved of what a user's own accumulator holds.** Item 3 is the harm that this allows.
