# Notes

## Open questions
None.

## Rules that must always hold
1. I get the result that a sequential run would give.
2. My accumulator ends as a sequential run would leave it. A list or a text has all that was added, once each and in the same order. One of my own keeps its settings, and what it started with is counted once.
3. If several branches fail, I get the error that a sequential run would meet first.
4. Nothing changes my result, my accumulator, my failure or whether I give up: not how the work is shared, how soon it's stopped, a limit that's large enough, or a clock that stands still, crawls or leaps. The clock decides only when heartbeats come, and when the other threads are called in.
5. My run ends if a sequential run would, or if it has a limit. Holding back never stops the work that a sequential run would do next.
6. A worker shares at most one branch for each heartbeat, and it's always its oldest.
7. My accumulator is split and rejoined only when a branch really moves, and a fork that isn't shared costs me almost nothing. A run may also make one spare accumulator, but none on one thread or before its first heartbeat.
8. Running ahead holds only a bounded number of results, accumulators and branches, however long it goes on. README.md gives the limits, which count values and not bytes.
9. A paced worker never makes more than 16,384 calls of `split` in one beat. A paced run that's over within 20 microseconds and that many calls has no heartbeat.
10. Whatever the tree, a paced run moves at most one branch for each 16,384 calls that it has made, beyond an allowance that depends only on its threads. README.md gives the allowance.

Rules 1 to 8 hold for both runners, and rules 1 to 3 are for runs that don't give up. A panic isn't a failure. Rules 3 and 5 are for problems where each single call of my code returns or fails, even in branches after a failure or beyond the limit.

## Other rules
- Looking at the clock, pausing for being too far ahead and stopping at the limit aren't heartbeats. So they aren't counted as such, and they offer nothing and make no spare.
- A worker that has paused starts a whole new beat when it goes on.
- A heartbeat with no branch waiting isn't saved for later. So a chain of leaves that leans right shares nothing if a fixed beat is even.
- A branch that's taken back while it's ahead starts its check-ins afresh, like one that moves.
- A run that asks for more than one thread makes its spare even if they never come, as in a test.
- A run that fails returns no accumulator, not even the part that came before the failure.
- A failure of `join` counts where a sequential run would make that join, which is straight after both of its branches. So a run makes the joins that follow the last call within its limit, and reports one that fails.
- A `split` that fails counts against the limit, like any other call.
- A run doesn't wait, so a cancel or a deadline doesn't end it early. A limit is the way to do that.
