# heartbeat

Fork-join for Stet, with no grain size to guess. Say how a problem splits, right down to single items if you like, and how two results join. Each worker recurses on a stack of its own, and at every heartbeat offers its oldest waiting branch to idle threads. However the work is shared, you get the result, the list or text, and the error that plain recursion would give.

## Using it
In your project, run `stet add PATH/TO/THIS/FOLDER you/heartbeat`. Then, in package.stet, put the word `trusted` at the end of the package's line. That's because its threads come from `parallel.work_through`, which no narrower grant covers. The `uses` lists in heartbeat.stet show that it reaches nothing else.

```stet
import cores
import you/heartbeat { Runner }

fn main() {
  runner = Runner { threads: cores.count() }

  fib = runner.run(
    35,
    n => if n < 2 { :done(n) } else { :fork(n - 1, n - 2) },
    (a, b) => a + b,
  )

  multiples = runner.collect((0, 1_000_000), List<Int>(), ((start, end), edit out) => {
    middle = (start + end) / 2
    if end - start > 1 { return :fork((start, middle), (middle, end)) }
    if start % 300_000 == 0 { out.add(start) }
    :done
  })

  Console.print("{fib} {multiples}")  // 9227465 [0, 300000, 600000, 900000]
}
```

| Call | What it returns |
|-|-|
| `run(problem, split, join)` | The joined result. `split` returns `:done(result)` or `:fork(first, second)`. |
| `collect(problem, start, visit)` | `start`, with all that `visit` added. It's a List, a Text or an `Accumulator` of your own. |
| `run_and_collect(problem, start, split, join)` | Both, and how many heartbeats, offers and moves there were. |

demo/main.stet has a search, a text and a failure.

- **Joins are grouped exactly as the forks were.** So a merge sort keeps its cost, and even a sum of floats is the same on every run.
- **`split` and `join` are pure, and may fail.** They can read whatever they capture. A problem can't borrow, so let it hold indexes, an owned subtree or a `Frozen`.
- **A heartbeat comes every 16,384 calls of `split`.** If one call takes more than a microsecond or so, ask for a shorter beat, down to `Runner { threads, beat: 1 }`.
- **Split near the middle.** A tree that's one long chain works at any depth, but gets no faster.
- **Branches after a failure may be started,** and are dropped at their next heartbeat. If one of them panics first, so does the program.
- **A run stays on one thread** in a test, in a server's request, on a page and in a library for another language.

## Speed
A fork that isn't shared is a push and a pop, and costs 1 to 3 ns more than recursion does. These times are from bench/main.stet on four cores, with every problem split down to single items. To run it, use `stet build bench/main.stet -o tmp/bench && tmp/bench`.

| Problem | Plain recursion | 1 thread | 4 threads |
|-|-:|-:|-:|
| fib(42) | 870 ms | 1,252 ms | 383 ms |
| Sum of 100 million numbers | 217 ms | 469 ms | 148 ms |
| Filter of 100 million numbers | 379 ms | 613 ms | 236 ms |
| Merge sort of 10 million numbers | 734 ms | 746 ms | 292 ms |

## What's proved
- At a heartbeat, if a thread is counted as idle and a branch is waiting, the worker offers the oldest branch on its stack and keeps all the others. Otherwise it offers nothing.
- A run never has more branches on offer or moved than it has had heartbeats.
- A worker's stack loses nothing, and gives up its oldest and newest items in the right order.

Those proofs are checked for the types that this folder's own code uses.

## What's only tested
- Results, accumulators and errors match plain recursion. The tests compare the two on generated trees, with the threads' jobs ending in generated orders, and test/threads.stet checks trees of up to five million leaves on real threads.
- An accumulator is split and rejoined once for each branch that moves, and at no other time.
- A failure stops later branches, even endless ones.
- Heartbeats come at the right count, and idle threads are counted rightly.

That a run ends with every part rejoined is checked on each call.

## How it works
engine/worker.stet has the hot loop, and engine/agenda.stet decides what each thread does next.
