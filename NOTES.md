# Notes

## Open questions
- **Is rule 16 close enough, given that all channels share one disk?** While writes are failing, the store tries the disk only every 0.1 s, so a probation's failed write can hold up the next write by that long. If that's a cycle's first healthy SUBMIT, its timeout starts that much later. And within 0.1 s of the disk's return, it can decide whether a healthy SUBMIT is saved or gets `ERR down`. The store has no setting for that pause, so the voter accepts it.

## Rules that must always hold
1. Values from different cycles are never voted together.
2. A published result never changes, even after a crash or a power failure.
3. An excluded channel has no influence until it has adopted the voter's state and completed a clean probation. There's one exception: while none is healthy, those on probation judge each other, and decide when the safe state is published.
4. Without two healthy channels in agreement, the answer is the configured safe state.
5. One channel can't pull a voted pressure outside what the other two said, or move a valve against them.
6. A healthy channel that keeps being outvoted, or being the only one missing, is excluded. One that agrees, in time, never is. One that's wrong or missing only every other cycle can stay healthy, since each good cycle takes its strike off again, unless `strikes_to_exclude` is 1.
7. No other client can use up the connections that a channel or the operator needs, even one that has been refused and goes on sending. README.md gives the limit on new connections that have yet to say who they are.
8. Once tripped, every result is the safe state until the operator resets that very trip, even if the latch is switched off.
9. A removed channel's values count in no later result until it's restored and has completed a whole probation.
10. No operator's command changes a published result, or gets anything but the safe state without two healthy channels in agreement.
11. Every cycle is voted by the tolerances that the voter is running with when it publishes that cycle.
12. A change of config by itself moves no channel's standing.
13. A config that's refused changes nothing in the run.
14. A healthy channel that submits in time, and sends again within a timeout of each `ERR down`, is never called missing.
15. An `ERR down` to an observer, to the operator, or to a channel that's excluded or out never puts off a timeout.
16. While any channel is healthy, `ERR down` to a channel on probation changes neither what a result says nor when its timeout ends.
17. A channel on probation that submits in time, and sends again within a timeout of each `ERR down`, isn't excluded as late before the next cycle's result.

## Other rules that a user would notice
- Switching the latch off during a trip is accepted, and prevents only later trips. That trip stays until RESET, so a bench with no operator's token has to add one to get out of it.
- The state that a returning controller adopts is the latest published result: its cycle number, pressures and valve positions. The voter never sees a controller's inner state, such as an integrator. After a `held` result that's the safe values, even once the trip has been reset.
- Two channels have to agree on everything. If no two agree on every pressure and every valve, the whole answer is the safe state, and not just the points in dispute.
- When the last two healthy channels disagree, neither is excluded, and the answer is the safe state for as long as it lasts. Switching the bad one off gets it excluded, or the operator can remove it.
- If the last healthy channel dies or drifts, the others can't come back until it's mended or the operator removes it. Until then they get the safe state or `ERR pending`.
- When two of three healthy channels are missing, neither gets a strike. So STANDING calls two dead controllers `healthy`, while every result is the safe state.
- While any channel is healthy, a result that has all its healthy submissions never waits for one on probation, which may submit just after the result is out. So a controller that only echoes each voted STATE passes its probation.
- A client's pace isn't limited. One that sends requests as fast as it can delays every result, by about 0.2 s with 1,000 points.
- `ERR down` gives no extra time for a SUBMIT that repeats or contradicts a saved one, is early, or skips the cycle that a probation owes. Nor does it for a late probation once the next cycle has begun.
- While any channel is healthy, one probation's extra time does nothing for another probation.
- While any channel is healthy, a result doesn't wait for a probation's SUBMIT that's still being saved at the timeout. That SUBMIT still counts as in time.
- A waiting SUBMIT gives up with `ERR pending` at its usual time, even if the timeout has been put off.
- A late SUBMIT that arrives while its cycle's timeout is being saved waits for that, and counts only if the cycle is still open afterward.
- If a timeout runs out while the disk is down, the cycle ends as soon as that can be saved. Until then, a SUBMIT can still count, or get `ERR down` and a whole timeout with it.
- After the disk has been full, the voter may refuse writes for up to a second more.
- Cycle numbers count up from 1, and never skip.
- While any channel is healthy, a cycle's timeout starts with its first healthy submission, and nothing is published without one.
- A timeout that has stopped starts afresh with the next submission that would start one.
- The last healthy channel is never excluded, though it can be removed.
- A cycle in which no two channels agree adds no strike for those that submitted, and takes none off.
- When one of three healthy channels misses a cycle, the other two are held to `pair_tolerance` for it.
- A channel on probation may submit after the cycle's result, until that cycle's timeout or the end of its own extra time, unless none was healthy for that cycle. If the next cycle has begun by then, it has until that one's result, even if a REMOVE stops that one's timeout. Submitting for a later cycle than the one that it owes fails the probation, unless that SUBMIT is refused as `early`.
- A probation is judged against the healthy channels' own values, so it can go on while the answer is the safe state. That's how the voter recovers when only one healthy channel is left.
- A removed channel still judges a late probation for the one cycle that was published before the REMOVE, when it was healthy.
- A late probation goes by the `pair_tolerance` in force when it arrives, even if that cycle was voted by another. So after a tightening, the healthy channels' values can be too far apart for any to pass.
- The cycles in which channels vouch for each other trip a latching voter, like any `safe` result. So while none is healthy, a channel on probation can cause a trip.
- ADOPT has to arrive before the next result. After `ERR stale`, a controller asks for STATUS and tries again.
- ADOPT during a probation starts it over, and withdraws the channel's values for the open cycle. If none is healthy and no other has submitted, that stops the timeout. A channel rejoins with no strikes.
- `pair_tolerance` may equal `tolerance`, but can't be more. A difference of exactly the tolerance counts as agreement.
- A SUBMIT or an ADOPT that doesn't name each point once gets `ERR points`, even from a token that may not send it.
- A pressure with any digit but 0 after its third decimal place is refused, and never rounded.
- No cycle times out during a shutdown. After a restart, the open cycle keeps its submissions and gets a whole timeout again, and so does a late probation.
- Each channel and the operator may have 32 connections at once, and the observers 32 between them. That drops to a sixth of what the process has room for, if that's less. A HELLO beyond it gets `ERR full`, and those that are open carry on.
- A connection that's refused stays open for the client to read its error, until it has been silent for 2 s, and for 8 s at most. Only 32 may do so at once, or a twelfth of what the process has room for if that's less. The rest are closed as soon as the line is sent.
- A connection that has signed in is never closed for being idle. One whose SUBMIT is waiting counts until that has its reply, even if the client has gone.
- A result doesn't record the tolerances that it was voted by, and isn't voted again when they change.
- Results are never removed, so the data folder grows with the run.
- The voter exits with 2 for a bad option, config or TOKENS, or for data whose config differs in more than tolerances and `latch`.
