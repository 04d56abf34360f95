# Notes

## Open questions
None.

## Rules that must always hold
1. I get the result that a sequential run would give, however the work was shared.
2. My list or text has everything that a sequential run would add, once each and in the same order.
3. If several branches fail, I get the error that a sequential run would meet first.
4. A worker shares at most one branch for each heartbeat, and it's always its oldest.
5. My accumulator is split and rejoined only when a branch really moves, and a fork that isn't shared costs me almost nothing. A run may also make one spare accumulator, but none on one thread or before its first heartbeat.
6. If a sequential run would end, mine does.
7. An accumulator of my own ends as it would on one thread, with its settings, and with what it started with counted once.
8. Running ahead holds only a bounded number of results, accumulators and branches, however long it goes on. README.md gives the limits, which count values and not bytes.
9. Holding back never stops the work that a sequential run would do next.
10. The clock decides only when heartbeats come, and when the other threads are called in. Whether it stands still, crawls or leaps, I get the result, the accumulator and the failure that a sequential run would give.
11. A paced worker never makes more than 16,384 calls of `split` in one beat.
12. A paced run that's over within 20 microseconds and 16,384 calls has no heartbeat.
13. A run with a limit always ends, so long as each single split and join does.
14. A limit that's large enough changes nothing in my result or my accumulator.
15. Whatever the tree, a paced run moves at most one branch for each 16,384 calls that it has made, beyond an allowance that depends only on its threads. README.md gives the allowance.
16. Stopping sooner never changes a result, an accumulator, a failure or whether a run gives up.

Rules 1 to 9, 13, 14 and 16 hold for both runners. Rules 1 to 3, 7 and 10 are for runs that don't give up. A panic isn't a failure. Rules 3 and 6 are for problems where each single call of the user's code returns or fails, even in branches after a failure.

## Other rules
- `beat` counts calls of `split`, which is SPEC.md's "fixed amount of work". Only a `Runner` has a fixed one.
- A paced run that has taken a millisecond by the end of its nth call, joins included, has its first heartbeat by the end of call 2n, unless it ends by then.
- The way that a paced run begins doesn't fix its pace. A slow start doesn't make cheap work slow, and slow leaves that begin the run, or a branch that moves, are shared however many cheap ones follow, within the limits in README.md.
- Looking at the clock isn't a heartbeat, and isn't counted as one.
- A `Runner` never reads the clock. Nor does a paced run with `threads: 1`, which is just like a `Runner`'s at the default beat.
- A heartbeat with no branch waiting isn't saved for later. So a chain of leaves that leans right shares nothing if a fixed beat is even.
- Users may be made to add the package as `trusted`.
- For the spare accumulator, "one thread" means `threads: 1`. A run that asks for more makes its spare even if they never come, as in a test.
- A run that fails returns no accumulator, not even the part that came before the failure.
- A failure of `join` counts where a sequential run would make that join, which is straight after both of its branches.
- A worker that runs out of work takes back an offer that no thread has taken, and that branch hasn't moved.
- A pause for being too far ahead isn't a heartbeat, and offers nothing. The worker starts a whole new beat when it goes on.
- A limit counts calls of `split`, from 0 up, and each run has the whole of it. A run gives up just if a sequential run would need more, whatever the threads, the beat and the clock.
- A problem that fails needs the calls up to its first failure, including a `split` that fails. So a failure beyond the limit is never reported, and one within it always is.
- A run that gives up returns no result and no accumulator, and that isn't a failure.
- On one thread, a run never makes more calls than its limit. It does make the joins that follow its last call, and reports one that fails.
- A limit that isn't reached leaves a run about as quick, and as well shared, as it would be with none.
- A branch that's taken back while it's ahead starts its check-ins afresh, like one that moves.
- Stopping at the limit isn't a heartbeat, so it offers nothing and makes no spare.
- A run doesn't wait, so a cancel or a deadline doesn't end it early. A limit is the way to do that.
