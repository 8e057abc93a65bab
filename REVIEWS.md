# Reviews

## 2027-01-07, at 10a3da3
**No bug found.**

### What was tried, on the built voter
- The ticket's seven cases, and switching the latch off during a trip. Configs that are misspelled, cut short, doubled, too precise or out of range. After each refusal, STATUS was as before.
- 30 random runs of 400 steps against a model written for this review, with operator's commands, kills and changes of config, but no timeouts. Each began on the build from before the ticket.
- 30,000 cycles of 1,000 points, over four starts with different tolerances. The slowest cycle took 75 ms, memory stayed near 50 MB, and every third result was read back unchanged.
- 40 kills and shutdowns while six connections raced, over 60,000 cycles. No result that a client had seen changed.
- Odd numbers, half a line, a repeated token, 1,200 strangers, and floods from an observer and a removed channel. A flood made a cycle take up to 0.4 s, but cost no vote.
- A second voter, a port in use, a pause past the timeout, and a data folder that was linked, moved, deleted or damaged. All were safe, apart from the first case below.

### For the owner to decide
Each of these was seen. The first needs damage from outside, and NOTES.md already allows the rest. They use plant.json.

1. **A killed voter's log that's later cut short opens as a shorter run.** Publish 40 cycles, kill the voter, and cut `state.1` in half, as an unfinished copy might. It starts at cycle 18, and will publish another result for 19. It logs only that a few bytes were torn, or nothing if the cut is at the end of a line. After a clean shutdown, such a cut exits with 4, so stop the voter cleanly before you copy its folder.
2. **A restart with a half-filled cycle can trip the voter or exclude a channel.** The timeout runs from the start, whether or not any controller has reconnected. A submits, the voter is restarted with the latch on, and a second later the cycle is `safe` with `tripped=1`. With A and B in, and `strikes_to_exclude` 1, C is excluded. That matters more now that a restart is how you tune. A longer `--timeout` allows for it.
3. **A tightening can fail a late probation whatever it sends.** A and B publish 50 and 50.25, and the voter restarts with `pair_tolerance` 0.1. C, on probation, sends the voted 50.125 and is excluded.
4. **A trip outlasts the latch.** With the latch switched off and no operator's token, every vote stays `held`.
5. **A controller that only echoes each STATE passes its probation,** and is healthy after five cycles.
6. **A channel that's far off every other cycle is never excluded.** C sent 90 against 50 in 10 of 20 cycles, and was only `suspect:1/3`.
7. **Two dead controllers are called `healthy`.** They still were after ten cycles in which only A submitted, and every result was `safe`.
8. **If the last healthy channel dies, the other two can't come back** without the operator. They adopt and agree, and get `ERR pending`.
9. **A fault in the voter's own disk can exclude a sound channel.** With `strikes_to_exclude` 1, C got `ERR down`, didn't send again, and was excluded as `missing`.
