# Notes

## Rules that must always hold
1. **Cycles.** Values from different cycles are never voted together.
2. **Results.** A published result never changes, even after a crash or a power failure. Without two healthy channels in agreement, it's the configured safe state. No operator's command gets around either.
3. **Influence.** A channel that's excluded or removed has no influence until it has adopted the voter's state and completed a whole clean probation, and a removed one has to be restored first.
   - An `ERR down` to a channel that's excluded or out, to an observer or to the operator never puts off a timeout.
   - While any channel is healthy, `ERR down` to one on probation changes neither what a result says nor when its timeout ends, to within the 0.1 s that its failed write can hold up the next one. That pause can start a timeout 0.1 s later or, just as the disk returns, decide whether a healthy SUBMIT is saved or gets `ERR down`.
   - There's one exception. While none is healthy, those on probation judge each other, and decide when the safe state is published, which trips a latching voter.
4. **One bad channel** can't pull a voted pressure outside what the other two said, or move a valve against them.
5. **Exclusion.** A healthy channel that keeps being outvoted, or being the only one missing, is excluded. One that agrees, in time, never is. One that's wrong or missing only every other cycle can stay healthy, since each good cycle takes its strike off again, unless `strikes_to_exclude` is 1.
6. **Disk faults.** A channel that submits in time, and sends again within a timeout of each `ERR down`, isn't blamed. If it's healthy, it's never called missing. If it's on probation, it isn't excluded as late before the next cycle's result.
7. **Trips.** Once tripped, every result is the safe state until the operator resets that very trip, even if the latch is switched off.
8. **Config.** Every cycle is voted by the tolerances that the voter is running with when it publishes that cycle. A change of config by itself moves no channel's standing, and one that's refused changes nothing in the run.
9. **Connections.** No other client can use up the connections that a channel or the operator needs, even one that has been refused and goes on sending. README.md gives the limit on new connections that have yet to say who they are.

## Other rules that a user would notice
### Values
- `pair_tolerance` may equal `tolerance`, but can't be more. A difference of exactly the tolerance counts as agreement.
- A pressure with any digit but 0 after its third decimal place is refused, and never rounded.
- A SUBMIT or an ADOPT that doesn't name each point once gets `ERR points`, even from a token that may not send it.

### Strikes
- A cycle in which no two channels agree adds no strike for those that submitted, and takes none off. So when the last two healthy channels disagree, the answer is the safe state until the bad one is mended, is removed, or is switched off and excluded.
- When two of three healthy channels are missing, neither gets a strike. So STANDING calls two dead controllers `healthy`, while every result is the safe state.
- The last healthy channel is never excluded. If it dies or drifts, the others get the safe state or `ERR pending`, and can't come back until it's mended or removed.

### Probation
- STATE never has a controller's inner state, such as an integrator. After a `held` result it has the safe values, even once the trip has been reset.
- ADOPT during a probation starts it over, and withdraws the channel's values for the open cycle. If none is healthy and no other has submitted, that stops the timeout. A channel rejoins with no strikes.
- A probation is judged against the healthy channels' own values, so it can go on while the answer is the safe state. That's how the voter recovers when only one healthy channel is left.
- A channel on probation may submit after the cycle's result, until that cycle's timeout or the end of its own extra time, unless none was healthy for that cycle. If the next cycle has begun by then, it has until that one's result, even if a REMOVE stops that one's timeout. So a controller that only echoes each voted STATE passes its probation.
- Such a late submission is judged against the channels that were healthy in its cycle, even one that has since been removed. It goes by the `pair_tolerance` in force when it arrives, so after a tightening their values can be too far apart for any to pass.
- Submitting for a later cycle than the one that it owes fails a probation, unless that SUBMIT is refused as `early`.

### Timeouts and the disk
- While any channel is healthy, nothing is published without a healthy submission. A timeout that has stopped starts afresh with the next submission that would start one.
- No cycle times out during a shutdown. From the next start, the open cycle and a late probation get a whole timeout again, whether or not any controller has reconnected.
- `ERR down` gives no extra time for a SUBMIT that repeats or contradicts a saved one, is early, or skips the cycle that a probation owes. Nor does it for a late probation once the next cycle has begun.
- A waiting SUBMIT gives up with `ERR pending` at its usual time, even if the timeout has been put off.
- A SUBMIT that's still being saved at the timeout counts as in time. While any channel is healthy, the result doesn't wait for such a SUBMIT from a probation.
- A late SUBMIT that arrives while its cycle's timeout is being saved waits for that, and counts only if the cycle is still open afterward.
- If a timeout runs out while the disk is down, the cycle ends as soon as that can be saved. Until then, a SUBMIT can still count, or get `ERR down` and a whole timeout with it.
- After the disk has been full, the voter may refuse writes for up to a second more.

### Connections
- The observers have 32 connections between them. Their share, and each channel's and the operator's, drops to a sixth of what the process has room for, if that's less. A HELLO beyond it gets `ERR full`, and those that are open carry on.
- A connection that has signed in is never closed for being idle. One whose SUBMIT is waiting counts until that has its reply, even if the client has gone.
- A connection that's refused stays open for the client to read its error, until it has been silent for 2 s, and for 8 s at most. Only 32 may do so at once, or a twelfth of what the process has room for if that's less. The rest are closed as soon as the line is sent.
- A client's pace isn't limited. One that sends requests as fast as it can delays every result, by about 0.2 s with 1,000 points.

### Starting, and the data folder
- The voter exits with 2 for a bad option, config or TOKENS.
- Results are never removed, so the data folder grows with the run. A result doesn't record the tolerances that it was voted by.
