# Notes

## Open questions
SPEC.md is a brief, so these were decided here. Each is the owner's to overrule.
- **What is "the state that a returning controller must adopt"?** The latest published result: its cycle number, pressures and valve positions. The voter never sees a controller's inner state, such as an integrator.
- **Do two channels have to agree on everything?** Yes. If no two agree on every pressure and every valve, the whole answer is the safe state, and not just the points in dispute.
- **Who is at fault when the last two channels disagree?** Nobody can tell, so neither is excluded, and the answer is the safe state for as long as it lasts. Switching the bad one off gets it excluded.
- **Can the others come back if the last healthy channel dies or drifts?** No. A probation needs that channel to submit and agree, even if the two on probation agree with each other. Until it's mended, or a new data folder is used, they get the safe state or `ERR pending`. The alternative is to let those two vouch for each other.
- **Is a channel excluded while another is silent too?** No. When two of three healthy channels are missing, neither gets a strike, or one controller that ran on by itself could get both of the others excluded. So STANDING calls two dead controllers `healthy`, while every result is the safe state.
- **Does "no influence" cover timing?** Yes. A result never waits for a channel on probation, so that channel may submit just after the result is out. So a controller that only echoes each STATE passes its probation. The alternative is to count only values that come before the result, which fails an honest controller whenever it's the slowest.
- **Should a client's pace be limited?** It isn't. Clients share the processor, so one that sends requests as fast as it can delays every result, by about 0.2 s with 1,000 points.
- **Is a channel that's wrong or missing every other cycle in "lasting disagreement"?** No. Each good cycle takes its strike off again, so it's never excluded, unless `strikes_to_exclude` is 1. The alternative is to need several good cycles for each strike.
- **Is a channel blamed for a fault in the voter's own disk?** It can be. A SUBMIT that got `ERR down`, and wasn't saved, counts as missing unless it's sent again in time. That costs a strike or a probation, and can exclude a sound channel. The alternative is to give no strikes for such a cycle.
- **May cycle numbers skip?** No. They count up from 1, or one faulty controller could jump ahead and make the other two late for good.

## Rules that must always hold
1. Values from different cycles are never voted together.
2. A published result never changes, even after a crash or a power failure.
3. An excluded channel has no influence until it has adopted the voter's state and completed a clean probation.
4. Without two healthy channels in agreement, the answer is the configured safe state.
5. One channel can't pull a voted pressure outside what the other two said, or move a valve against them.
6. A channel that keeps being outvoted, or being the only one missing, is excluded. One that agrees, in time, never is.
7. No other client can use up the connections that a channel needs.

## Other rules that a user would notice
- A cycle's timeout starts with its first healthy submission. If no healthy channel submits, nothing is published.
- The last healthy channel is never excluded.
- A cycle in which no two channels agree adds no strike for those that submitted, and takes none off.
- When one of three healthy channels misses a cycle, the other two are held to `pair_tolerance` for it.
- A channel on probation may submit after the cycle's result, until that cycle's timeout. If the next cycle has begun by then, it has until that one's result. Submitting for a later cycle than the one that it owes fails the probation, unless that SUBMIT is refused as `early`.
- A probation is judged against the healthy channels' own values, so it can go on while the answer is the safe state. That's how the voter recovers when only one healthy channel is left.
- ADOPT has to arrive before the next result. After `ERR stale`, a controller asks for STATUS and tries again.
- ADOPT during a probation starts it over. A channel rejoins with no strikes.
- `pair_tolerance` may equal `tolerance`, but can't be more. A difference of exactly the tolerance counts as agreement.
- A pressure with any digit but 0 after its third decimal place is refused, and never rounded.
- No cycle times out during a shutdown. After a restart, the open cycle keeps its submissions and gets a whole timeout again.
- A channel may have 32 connections at once, and the observers 32 between them. That drops to a fifth of what the process has room for, if that's less. A HELLO beyond it gets `ERR full`, and those that are open carry on.
- A connection that has signed in is never closed for being idle. One whose SUBMIT is waiting counts until that has its reply, even if the client has gone.
- Results are never removed, so the data folder grows with the run.
- The voter exits with 2 for a bad option, config or TOKENS, or for data that belongs to another config.
