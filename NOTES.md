# Notes

## Open questions
SPEC.md is a brief, so these were decided here. Each is the owner's to overrule.
- **What is "the state that a returning controller must adopt"?** The latest published result: its cycle number, pressures and valve positions. The voter never sees a controller's inner state, such as an integrator.
- **Do two channels have to agree on everything?** Yes. If no two agree on every pressure and every valve, the whole answer is the safe state, and not just the points in dispute.
- **Who is at fault when the last two channels disagree?** Nobody can tell, so neither is excluded, and the answer is the safe state for as long as it lasts. Switching the bad one off gets it excluded.
- **Does "no influence" cover timing?** Yes. A result never waits for a channel on probation, so that channel may submit just after the result is out. The voter can't tell whether it worked out its values or copied them.
- **May cycle numbers skip?** No. They count up from 1, or one faulty controller could jump ahead and make the other two late for good.

## Rules that must always hold
1. Values from different cycles are never voted together.
2. A published result never changes, even after a crash or a power failure.
3. An excluded channel has no influence until it has adopted the voter's state and completed a clean probation.
4. Without two healthy channels in agreement, the answer is the configured safe state.
5. One channel can't pull a voted pressure outside what the other two said, or move a valve against them.
6. A channel that keeps disagreeing or stays silent is excluded, and one that agrees never is.
