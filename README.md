# heartbeat

Fork-join for Stet, with no grain size to guess. Say how a problem splits, right down to single items if you like, and how two results join. Each worker recurses on a stack of its own, and at every heartbeat offers its oldest waiting branch to idle threads. However the work is shared, you get the result, the list or text, and the error that plain recursion would give.

## Using it
In your project, run `stet add PATH/TO/THIS/FOLDER you/heartbeat`. Then, in package.stet, put the word `trusted` at the end of the package's line. That's because its threads come from `parallel.work_through`, which no narrower grant covers. The `uses` lists in heartbeat.stet show that it reaches nothing else.

```stet
import cores
import you/heartbeat { Runner }

fn main() {
  runner = Runner { threads: cores.count() }

  fib = runner.run(
    35,
    n => if n < 2 { :done(n) } else { :fork(n - 1, n - 2) },
    (a, b) => a + b,
  )

  multiples = runner.collect((0, 1_000_000), List<Int>(), ((start, end), edit out) => {
    middle = (start + end) / 2
    if end - start > 1 { return :fork((start, middle), (middle, end)) }
    if start % 300_000 == 0 { out.add(start) }
    :done
  })

  Console.print("{fib} {multiples}")  // 9227465 [0, 300000, 600000, 900000]
}
```

| Call | What it returns |
|-|-|
| `run(problem, split, join)` | The joined result. `split` returns `:done(result)` or `:fork(first, second)`. |
| `collect(problem, start, visit)` | `start`, with all that `visit` added. It's a List, a Text or an `Accumulator` of your own. |
| `run_and_collect(problem, start, split, join)` | Both, and how many heartbeats, offers and moves there were. |

demo/main.stet has a search, a text and a failure.

- **Joins are grouped exactly as the forks were.** So a merge sort keeps its cost, and even a sum of floats is the same on every run.
- **An accumulator of your own** has `empty`, `add` and `append`. If its `append` just copies items to the end, as a List's does, give it `fn only_concatenates() -> Bool { true }` too, so that each item is copied once at most.
- **`split` and `join` are pure, and may fail.** They can read whatever they capture. A problem can't borrow, so let it hold indexes, an owned subtree or a `Frozen`.
- **A heartbeat comes every 16,384 calls of `split`.** If one call takes more than a microsecond or so, ask for a shorter beat, down to `Runner { threads, beat: 1 }`.
- **Split near the middle.** A tree that's one long chain works at any depth, but gets no faster.
- **Branches after a failure may be started,** and are dropped at their next heartbeat. If one of them panics first, so does the program.
- **A run stays on one thread** in a test, in a server's request, on a page and in a library for another language.

## Speed
A fork that isn't shared costs about what recursion does, and at most 1 or 2 ns more. A run that ends before its first heartbeat never touches a thread, and takes about 10 ns to set up. These are the best times from bench/main.stet on four cores, with every problem split down to single items. To run it, use `stet build bench/main.stet -o tmp/bench && tmp/bench`.

| Problem | Plain recursion | 1 thread | 4 threads |
|-|-:|-:|-:|
| fib(44) | 1,984 ms | 1,257 ms | 379 ms |
| Sum of 200 million numbers | 349 ms | 363 ms | 106 ms |
| Filter of 200 million numbers | 611 ms | 563 ms | 171 ms |
| Text of 40 million rows | 290 ms | 536 ms | 216 ms |
| Merge sort of 20 million numbers | 1,426 ms | 1,460 ms | 488 ms |
| Count of the ways to place 14 queens | 188 ms | 227 ms | 76 ms |
| 20,000 sums of 50,000 numbers | 1,193 ms | 1,593 ms | 1,168 ms |
| 5 million sums of 20 numbers | 131 ms | 153 ms | 151 ms |

- **The text is slower** because `out.add("row {n}")` builds each row before it adds it, where a plain Text appends the parts directly.
- **A run of only a few beats gains little from threads,** since it shares one branch at each. For the sums of 50,000 numbers, a beat of 8,192 is about a fifth faster.
- **Each call in your program adds 10 to 30 KB of machine code,** or more if the compiler inlines a large `split` or `join`.
- **On several threads, a list or a text needs room for its largest moved piece twice.** The 490 MB text above peaks at about 640 MB.

## What's proved
- At a heartbeat, if a thread is counted as idle and a branch is waiting, the worker offers the oldest branch on its stack and keeps all the others. Otherwise it offers nothing.
- A run never has more branches on offer or moved than it has had heartbeats.
- A worker's stack loses nothing, and gives up its oldest and newest items in the right order.

Those proofs are checked for the types that this folder's own code uses.

## What's only tested
- Results, accumulators and errors match plain recursion. The tests compare the two on generated trees, with the threads' jobs ending in generated orders, and test/threads.stet checks trees of up to five million leaves on real threads.
- At each heartbeat, a worker's stack has every waiting branch, including those that were kept in registers. The tests compare it with a plain worker's after every beat.
- An accumulator is split and rejoined once for each branch that moves, and at no other time. Rejoining copies a list's or a text's items once at most.
- A failure stops later branches, even endless ones.
- Heartbeats come at the right count, and idle threads are counted rightly.

That a run ends with every part rejoined is checked on each call.

## How it works
engine/worker.stet has the hot loop, engine/dive.stet keeps the newest frames of its stack in registers, and engine/agenda.stet decides what each thread does next.
